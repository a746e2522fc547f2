// Merges edits into actions, which are the level of the history that most readers want.
import ./entries { Kind }
import ./grouping { Grouping }
import ./options { Options }
import ./reversals { is_fair }
import ./summaries { summarize }
import ./rules {
  are_hidden_alike, fits_kind, has_only_sensitive_value, is_sensitive_round_trip, is_true_summary,
}
import ./timeline { Timeline }
import ./topics { Topic, topics_of_edits }

// Returns the groups of edits that are actions, and each one's kind.
pub fn group_actions(
  timeline: Timeline,
  edits: Grouping,
  undone: [List<Size>],
  options: Options,
) -> (Grouping, List<Kind>) {
  proved require edits.are_edits_of(timeline) and is_fair(undone, timeline, edits)
  claim result.0.is_faithful_to(timeline) and result.0.is_merged_from(edits)
  claim are_kinds_of(result.1, result.0, edits, undone, timeline)

  topics = topics_of_edits(timeline, edits, undone, options)
  actions = edits.merge(timeline, topics, options.session_gap)
  kinds = List.filled_by(actions.groups.size, group => {
    kind_of_action(timeline, topics[actions.parts[group][0]], actions.groups[group])
  })

  (actions, kinds)
}

// Each piece of a batch gets a summary of its own changes.
fn kind_of_action(timeline: Timeline, topic: Topic, positions: [Size]) -> Kind {
  proved require timeline.has_positions(positions)
  proved require are_hidden_alike(positions, timeline.changes, timeline.options)

  match topic {
    :session(record) => :session(record)
    :reversal(author) => :reversal(author)
    :bulk(field, value) => :bulk(field, value)
    :batch(_) => :batch(summarize(timeline, positions))
  }
}

// Whether there's a kind for each action, which is true of it and of each of its edits.
pub spec fn are_kinds_of(
  kinds: [Kind],
  actions: Grouping,
  edits: Grouping,
  undone: [List<Size>],
  timeline: Timeline,
) -> Bool {
  kinds.size == actions.groups.size and every group, kind in kinds {
    actions.parts[group].size > 0
      and (every part in actions.parts[group] {
        edits.groups.get(part) is some(positions)
          and undone.get(positions[positions.size - 1]) is some(reverted)
          and may_be_told_as(kind, positions, reverted, timeline)
      })
      and if kind is :batch(summary) {
        is_true_summary(summary, actions.groups[group], timeline.changes, timeline.options)
      }
  }
}

// Whether an edit with these changes, which undid the `reverted` ones, may be in such an action.
spec fn may_be_told_as(
  kind: Kind,
  positions: [Size],
  reverted: [Size],
  timeline: Timeline,
) -> Bool {
  changes = timeline.changes
  fits_kind(kind, positions, reverted, changes)
    and (if is_sensitive_round_trip(positions, changes, timeline.options) { kind is :session(_) })
    and if kind is :bulk(_, value) {
      has_only_sensitive_value(value, positions, changes, timeline.options)
    }
}
