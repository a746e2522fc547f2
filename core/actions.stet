// Merges edits into actions, which are the level of the history that most readers want.
import ./bulk { find_bulk_runs }
import ./entries { Kind }
import ./grouping { Grouping }
import ./options { Options }
import ./reversals { is_fair }
import ./rules { fits_kind }
import ./timeline { Timeline }

// Whether there's a kind for each edit, which is true of it.
pub spec fn are_kinds_of(
  kinds: [Kind],
  edits: Grouping,
  undone: [List<Size>],
  timeline: Timeline,
) -> Bool {
  kinds.size == edits.groups.size and every index, positions in edits.groups {
    undone.get(positions[positions.size - 1]) is some(reverted)
      and fits_kind(kinds[index], positions, reverted, timeline.changes)
  }
}

// Returns the kind of action that each edit is part of. An author's edits that get equal kinds
// are merged.
pub fn action_kinds(
  timeline: Timeline,
  edits: Grouping,
  undone: [List<Size>],
  options: Options,
) -> List<Kind> {
  proved require edits.are_edits_of(timeline) and is_fair(undone, timeline, edits)
  claim are_kinds_of(result, edits, undone, timeline)

  var kinds = edits.groups.map(positions => {
    last = positions[positions.size - 1]
    if undone[last].first() is some(reverted) {
      Kind.reversal(timeline.changes[reverted].author)
    } else {
      Kind.session(timeline.changes[last].record)
    }
  })

  gap = min(options.bulk_gap, options.session_gap)
  for run in find_bulk_runs(timeline, edits, gap, options.bulk_min_records) {
    // A run that does nothing but undo one person's work is better told as that. One that happens
    // to undo some work along the way stays whole.
    if kinds[run[0]] is :reversal(_) and run.all(index => kinds[index] == kinds[run[0]]) {
      continue
    }

    last = timeline.last_of(edits.groups[run[0]])
    for index in run { kinds[index] = :bulk(last.field, last.new_value) }
  }

  kinds
}
