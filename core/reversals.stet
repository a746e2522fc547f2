// Finds the edits that put a field back to how it was before another person's work.
import ./grouping { Grouping }
import ./timeline { Timeline }

// One cell's latest changes. A turn is a run of one author's changes, however long it took.
type Turns {
  current: List<Size> = [],
  // What's left of the turn before. It's emptied once the current author has written over it,
  // since from then on they're only replacing their own work.
  previous: List<Size> = [],
}

spec fn Turns.is_within(self, timeline: Timeline) -> Bool {
  (every position in @current { position < timeline.changes.size })
    and every position in @previous { position < timeline.changes.size }
}

// For each change, returns another author's changes that it undid, oldest first. An edit is
// judged by where it ends up and not by what it passes through, so only its last change has any.
pub fn find_undone(timeline: Timeline, edits: Grouping) -> List<List<Size>> {
  proved require edits.is_faithful_to(timeline)
  claim result.size == timeline.changes.size
  claim every reverted in result {
    every position in reverted { position < timeline.changes.size }
  }

  var undone = List.filled(timeline.changes.size, List<Size>())
  var turns_in_cell = List.filled(timeline.cell_count, Turns {})
  for positions in edits.groups {
    invariant every turns in turns_in_cell { turns.is_within(timeline) }

    last = positions[positions.size - 1]
    undone[last] = turns_in_cell[timeline.cells[last]].add_edit(timeline, positions)
  }

  undone
}

// Takes in the cell's next edit, and returns the changes that it undid.
fn Turns.add_edit(edit self, timeline: Timeline, positions: [Size]) -> List<Size> {
  proved require timeline.has_positions(positions) and @is_within(timeline)
  claim @is_within(timeline) and every position in result { position < timeline.changes.size }

  first = timeline.first_of(positions)
  new_value = timeline.last_of(positions).new_value

  // Whoever made a missing change has already replaced the work that we know of.
  if timeline.follows_missing_change[positions[0]] { self = Turns {} }
  if first.old_value == new_value { return [] }

  if @current.first() is some(earlier) and timeline.changes[earlier].author != first.author {
    @previous = replace(edit @current, [])
  }

  @current.extend(positions)
  restored = @previous.find_last_where(earlier => timeline.changes[earlier].old_value == new_value)
  if restored is some(index) { return @previous.split_off(index) }
  @previous.clear()
  []
}
