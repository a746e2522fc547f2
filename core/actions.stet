// Merges edits into actions, which are the level of the history that most readers want.
import ./bulk { find_bulk_runs }
import ./entries { Kind }
import ./grouping { Grouping }
import ./options { Options }
import ./rules { is_action }
import ./timeline { Timeline }

// Returns the kind of action that each edit is part of. An author's edits that get equal kinds
// are merged.
pub fn action_kinds(
  timeline: Timeline,
  edits: Grouping,
  undone: [List<Size>],
  options: Options,
) -> List<Kind> {
  proved require edits.is_faithful_to(timeline) and undone.size == timeline.changes.size
  proved require every reverted in undone {
    every position in reverted { position < timeline.changes.size }
  }

  claim result.size == edits.groups.size
  claim every kind in result { is_action(kind) }

  var kinds = edits.groups.map(positions => {
    last = positions[positions.size - 1]
    if undone[last].first() is some(reverted) {
      Kind.reversal(timeline.changes[reverted].author)
    } else {
      Kind.session(timeline.changes[last].record)
    }
  })

  gap = min(options.bulk_gap, options.session_gap)
  for run in find_bulk_runs(timeline, edits, gap, options.bulk_min_records) {
    // A run that does nothing but undo one person's work is better told as that. One that happens
    // to undo some work along the way stays whole.
    if kinds[run[0]] is :reversal(_) and run.all(index => kinds[index] == kinds[run[0]]) {
      continue
    }

    last = timeline.last_of(edits.groups[run[0]])
    for index in run { kinds[index] = :bulk(last.field, last.new_value) }
  }

  kinds
}
