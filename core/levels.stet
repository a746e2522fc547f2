// Proves the rules that depend on more than an entry's own changes: how the levels nest, what their
// kinds say and whom they accuse. `condense` uses a lemma for each level. There's no code here.
import ./accusations {
  edits_put_back, edits_revert_standing_work, edits_stay_whole, hidden_is_never_undone,
  reversals_revert_something, reverted_nests,
}
import ./actions { are_kinds_of }
import ./entries { Entry, Kind, describes, entries_nest, lists_undone }
import ./grouping { Grouping }
import ./reversals { is_fair, undoes_standing_work }
import ./rules {
  bulk_actions_name_sensitive_values, bury_no_sensitive_change, expands_to, have_true_kinds,
  have_true_summaries, hidden_accuses_nobody, is_in_one_field, reverts_as_parts_do,
  reverts_by_putting_back, reverts_standing_work, reverts_whole_edits,
  tells_round_trips_as_sessions,
}
import ./timeline { Timeline }

// A level's entries, and the groups that they describe.
pub spec data Level { entries: List<Entry>, grouping: Grouping }

pub spec fn Level.is_described(self, undone: [List<Size>], timeline: Timeline) -> Bool {
  @grouping.is_faithful_to(timeline)
    and describes(@entries, @grouping)
    and every entry in @entries { lists_undone(entry, undone) }
}

// Whether this is the level of edits, and `undone` has whole edits that they really put back.
pub spec fn Level.is_edits(self, undone: [List<Size>], timeline: Timeline) -> Bool {
  @is_described(undone, timeline)
    and @grouping.are_edits_of(timeline)
    and is_fair(undone, timeline, @grouping)
    and every reverted in undone { @grouping.are_whole_groups(reverted) }
}

pub proof fn edits_keep_rules(edits: Level, undone: [List<Size>], timeline: Timeline) {
  spec changes = timeline.changes

  require edits.is_edits(undone, timeline), undoes_standing_work(undone, timeline, edits.grouping)
  require every entry in edits.entries { entry.kind is :field_edit }

  claim every entry in edits.entries { is_in_one_field(entry, changes) }
  claim reverts_by_putting_back(edits.entries, changes)
  claim reverts_standing_work(edits.entries, changes)
  claim reverts_whole_edits(edits.entries, edits.entries)
  claim hidden_accuses_nobody(edits.entries, changes, timeline.options)

  edits_put_back(edits.entries, edits.grouping, undone, timeline)
  edits_revert_standing_work(edits.entries, edits.grouping, undone, timeline)
  edits_stay_whole(edits.entries, edits.entries, edits.grouping, undone)
  hidden_is_never_undone(edits.entries, edits.grouping, edits.grouping, undone, timeline)
}

pub proof fn actions_keep_rules(
  actions: Level,
  kinds: [Kind],
  edits: Level,
  undone: [List<Size>],
  timeline: Timeline,
) {
  spec changes = timeline.changes

  require edits.is_edits(undone, timeline), actions.is_described(undone, timeline)
  require actions.grouping.is_merged_from(edits.grouping)
  require are_kinds_of(kinds, actions.grouping, edits.grouping, undone, timeline)
  require every group, entry in actions.entries { entry.kind == kinds[group] }

  claim expands_to(actions.entries, edits.entries)
  claim bury_no_sensitive_change(actions.entries, edits.entries, changes, timeline.options)
  claim have_true_kinds(actions.entries, edits.entries, changes)
  claim reverts_whole_edits(actions.entries, edits.entries)
  claim reverts_as_parts_do(actions.entries, edits.entries)
  claim have_true_summaries(actions.entries, changes, timeline.options)
  claim hidden_accuses_nobody(actions.entries, changes, timeline.options)

  entries_nest(actions.entries, actions.grouping, edits.entries, edits.grouping)
  reverted_nests(actions.entries, edits.entries, undone)
  kinds_fit_entries(actions, kinds, edits, undone, timeline)
  bulk_values_are_named(actions, kinds, edits, undone, timeline)
  edits_stay_whole(actions.entries, edits.entries, edits.grouping, undone)
  reversals_revert_something(actions.entries, edits.entries, changes)
  hidden_is_never_undone(actions.entries, actions.grouping, edits.grouping, undone, timeline)
}

pub proof fn stretches_keep_rules(
  stretches: Level,
  actions: Level,
  edits: Level,
  undone: [List<Size>],
  timeline: Timeline,
) {
  require edits.is_edits(undone, timeline), actions.is_described(undone, timeline)
  require stretches.is_described(undone, timeline)
  require stretches.grouping.is_merged_from(actions.grouping)
  require every entry in stretches.entries { entry.kind is :stretch }

  claim expands_to(stretches.entries, actions.entries)
  claim reverts_whole_edits(stretches.entries, edits.entries)
  claim reverts_as_parts_do(stretches.entries, actions.entries)
  claim hidden_accuses_nobody(stretches.entries, timeline.changes, timeline.options)

  entries_nest(stretches.entries, stretches.grouping, actions.entries, actions.grouping)
  edits_stay_whole(stretches.entries, edits.entries, edits.grouping, undone)
  hidden_is_never_undone(stretches.entries, stretches.grouping, edits.grouping, undone, timeline)
}

// What's true of the groups' kinds is true of the entries that describe them.
proof fn kinds_fit_entries(
  actions: Level,
  kinds: [Kind],
  edits: Level,
  undone: [List<Size>],
  timeline: Timeline,
) {
  spec changes = timeline.changes

  require edits.is_edits(undone, timeline), describes(actions.entries, actions.grouping)
  require actions.grouping.is_merged_from(edits.grouping)
  require are_kinds_of(kinds, actions.grouping, edits.grouping, undone, timeline)
  require every group, entry in actions.entries { entry.kind == kinds[group] }

  claim have_true_kinds(actions.entries, edits.entries, changes)
  claim tells_round_trips_as_sessions(actions.entries, edits.entries, changes, timeline.options)
  claim have_true_summaries(actions.entries, changes, timeline.options)

  prove every index, entry in edits.entries {
    entry.changes == edits.grouping.groups[index]
      and undone.get(entry.changes[entry.changes.size - 1]) is some(found)
      and (every theirs in found { entry.reverted.has(theirs) })
      and every theirs in entry.reverted { found.has(theirs) }
  }
}

proof fn bulk_values_are_named(
  actions: Level,
  kinds: [Kind],
  edits: Level,
  undone: [List<Size>],
  timeline: Timeline,
) {
  require describes(actions.entries, actions.grouping)
  require actions.grouping.is_merged_from(edits.grouping)
  require are_kinds_of(kinds, actions.grouping, edits.grouping, undone, timeline)
  require every group, entry in actions.entries { entry.kind == kinds[group] }

  claim bulk_actions_name_sensitive_values(actions.entries, timeline.changes, timeline.options)

  prove every group, action in actions.entries {
    every position in action.changes {
      part = edits.grouping.group_of[position]
      actions.grouping.group_of[position] == group
        and action.parts.has(part)
        and edits.grouping.groups[part].has(position)
    }
  }
}
