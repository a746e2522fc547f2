// Finds the edits that put a field back to how it was before another person's work.
import ./grouping { Grouping }
import ./rules { has_effect, is_ascending, is_hidden, is_previous, leaves_standing, puts_back }
import ./timeline { Change, Timeline }

// One cell's latest changes. A turn is a run of one author's changes, however long it took.
type Turns {
  current: List<Size> = [],
  // What's left of the turn before. It's emptied once the current author has written over it,
  // since from then on they're only replacing their own work.
  previous: List<Size> = [],
  // The values that the current author has replaced while undoing that turn. Going back to one
  // undoes their own work, even if the other person also had it at some earlier time.
  replaced: Set<Text?> = Set(),
}

// Whether these could be a cell's turns just after its change at `latest`.
spec fn Turns.are_as_of(self, timeline: Timeline, latest: Int) -> Bool {
  if @current.is_empty() { return @previous.is_empty() }
  is_turn(timeline, @current, latest)
    and (@previous.is_empty()
      or (is_turn(timeline, @previous, latest)
        and timeline.changes[@previous[0]].author != timeline.changes[@current[0]].author))
}

// Whether these are one author's changes to the same cell as `latest`, which follow on from each
// other to the value that `latest` gave it.
pub spec fn is_turn(timeline: Timeline, turn: [Size], latest: Int) -> Bool {
  changes = timeline.changes
  0 <= latest < changes.size
    and turn.size > 0
    and (every position in turn { position <= latest })
    and (every position in turn {
      timeline.cells[position] == timeline.cells[latest]
        and changes[position].author == changes[turn[0]].author
    })
    and is_ascending(turn)
    and (every index in 1..turn.size {
      changes[turn[index]].old_value == changes[turn[index - 1]].new_value
    })
    and changes[turn[turn.size - 1]].new_value == changes[latest].new_value
}

spec fn Turns.are_whole(self, edits: Grouping) -> Bool {
  edits.are_whole_groups(@current) and edits.are_whole_groups(@previous)
}

// Whether these turns account for every edit to the cell since they began, up to `latest`.
spec fn Turns.cover_edits(self, timeline: Timeline, edits: Grouping, latest: Int) -> Bool {
  every start in 0..timeline.changes.size {
    if start <= latest
        and timeline.cells.get(latest) == timeline.cells[start]
        and begins_edit_with_effect(timeline, edits, start) {
      @cover(timeline.changes, start)
    }
  }
}

// Whether an edit that begins at `start` is by the author of the turn that it falls in, and the
// value that it replaced is remembered for as long as that matters.
spec fn Turns.cover(self, changes: [Change], start: Int) -> Bool {
  change = changes.get(start) else return false
  if @current.size > 0 and @current[0] <= start {
    return changes[@current[0]].author == change.author
      and (@previous.is_empty() or @replaced.has(change.old_value))
  }

  @previous.is_empty() or start < @previous[0] or changes[@previous[0]].author == change.author
}

// Whether this is the first change of an edit that didn't end as it began.
spec fn begins_edit_with_effect(timeline: Timeline, edits: Grouping, position: Int) -> Bool {
  // Without this, `take_undone` takes a long search, which an importer would have to repeat.
  opaque

  group = edits.group_of.get(position) else return false
  positions = edits.groups[group]
  positions[0] == position and has_effect(positions, timeline.changes)
}

// Whether the changes that this edit is said to have reverted, if any, were still standing.
pub spec fn was_standing(
  reverted: [Size],
  positions: [Size],
  timeline: Timeline,
  edits: Grouping,
) -> Bool {
  reverted.is_empty() or every other in 0..timeline.changes.size {
    if begins_edit_with_effect(timeline, edits, other) {
      leaves_standing(other, reverted[0], positions, timeline.changes)
    }
  }
}

// Whether each edit only undoes work that was still standing.
pub spec fn undoes_standing_work(
  undone: [List<Size>],
  timeline: Timeline,
  edits: Grouping,
) -> Bool {
  every position, reverted in undone {
    reverted.is_empty()
      or (edits.group_of.get(position) is some(group)
        and was_standing(reverted, edits.groups[group], timeline, edits))
  }
}

// Whether only an edit's last change undoes anything, and then the edit really did put it back, and
// its field isn't hidden.
pub spec fn is_fair(undone: [List<Size>], timeline: Timeline, edits: Grouping) -> Bool {
  undone.size == timeline.changes.size
    and edits.group_of.size == undone.size
    and every position, reverted in undone {
      positions = edits.groups[edits.group_of[position]]
      reverted.is_empty()
        or (position == positions[positions.size - 1]
          and not is_hidden(timeline.changes[position].field, timeline.options)
          and puts_back(positions, reverted, timeline.changes))
    }
}

// For each change, returns another author's changes that it undid, oldest first. An edit is
// judged by where it ends up and not by what it passes through, so only its last change has any.
pub fn find_undone(timeline: Timeline, edits: Grouping) -> List<List<Size>> {
  proved require edits.are_edits_of(timeline)
  claim is_fair(result, timeline, edits) and undoes_standing_work(result, timeline, edits)
  claim every reverted in result { edits.are_whole_groups(reverted) }

  var undone = List.filled(timeline.changes.size, List<Size>())
  var turns_in_cell = List.filled(timeline.cell_count, Turns {})
  spec var latest_in_cell = List.filled(timeline.cell_count, -1)
  for index, positions in edits.groups {
    invariant is_fair(undone, timeline, edits) and undoes_standing_work(undone, timeline, edits)
    invariant every reverted in undone { edits.are_whole_groups(reverted) }
    invariant every turns in turns_in_cell { turns.are_whole(edits) }
    invariant turns_in_cell.size == timeline.cell_count
      and latest_in_cell.size == timeline.cell_count
    invariant every cell, turns in turns_in_cell { turns.are_as_of(timeline, latest_in_cell[cell]) }
    invariant every cell, turns in turns_in_cell {
      turns.cover_edits(timeline, edits, latest_in_cell[cell])
    }

    invariant every cell, latest in latest_in_cell {
      latest == -1 or (timeline.cells.get(latest) == cell and edits.group_of[latest] < index)
    }

    invariant every position, group in edits.group_of {
      if group < index and not is_hidden(timeline.changes[position].field, timeline.options) {
        position <= latest_in_cell[timeline.cells[position]]
      }
    }

    // Nobody means to put back a stamp such as `updated_by`, and the reader couldn't see it anyway.
    last = positions[positions.size - 1]
    if timeline.is_hidden(last) { continue }

    proof edit_is_a_turn(timeline, edits, index)
    spec before = latest_in_cell[timeline.cells[last]]
    prove before == -1 or is_previous(timeline.changes, before, positions[0])
    undone[last] =
      turns_in_cell[timeline.cells[last]].add_edit(timeline, positions, edits, proof_only(before))
    spec latest_in_cell = latest_in_cell.with_item_at(timeline.cells[last], last)
  }

  undone
}

// Whether these changes are a whole edit, within which no other edit to their cell begins.
spec fn is_one_edit(timeline: Timeline, edits: Grouping, positions: [Size]) -> Bool {
  timeline.has_positions(positions)
    and every start in positions[0]..=positions[positions.size - 1] {
      if timeline.cells[start] == timeline.cells[positions[0]]
          and begins_edit_with_effect(timeline, edits, start) {
        start == positions[0] and has_effect(positions, timeline.changes)
      }
    }
}

// Nothing comes between an edit's changes, not even a missing one, so they follow on from each
// other.
pub proof fn edit_is_a_turn(timeline: Timeline, edits: Grouping, index: Int) {
  require edits.are_edits_of(timeline), 0 <= index < edits.groups.size

  spec positions = edits.groups[index]
  claim is_turn(timeline, positions, positions[positions.size - 1])
  claim is_one_edit(timeline, edits, positions) and edits.are_whole_groups(positions)

  prove every at in 1..positions.size {
    timeline.changes[positions[at]].old_value == timeline.changes[positions[at - 1]].new_value
  } by {
    // No other change to the cell lies between the two.
    prove is_previous(timeline.changes, positions[at - 1], positions[at])
  }
}

// Takes in the cell's next edit, and returns the changes that it undid. `before` is the position of
// the cell's change before that edit, or -1.
fn Turns.add_edit(
  edit self,
  timeline: Timeline,
  positions: [Size],
  edits: Grouping,
  before: ProofOnly<Int>,
) -> List<Size> {
  proved require positions.size > 0 and is_turn(timeline, positions, positions[positions.size - 1])
  proved require is_one_edit(timeline, edits, positions) and edits.are_whole_groups(positions)
  proved require edits.is_faithful_to(timeline) and @are_whole(edits)
  proved require @are_as_of(timeline, before) and @cover_edits(timeline, edits, before)
  proved require before == -1 or is_previous(timeline.changes, before, positions[0])
  claim @are_as_of(timeline, positions[positions.size - 1])
  claim @cover_edits(timeline, edits, positions[positions.size - 1])
  claim result.is_empty() or puts_back(positions, result, timeline.changes)
  claim was_standing(result, positions, timeline, edits)
  claim @are_whole(edits) and edits.are_whole_groups(result)

  // Whoever made a missing change has already replaced the work that we know of.
  if timeline.follows_missing_change[positions[0]] { self = Turns {} }

  first = timeline.first_of(positions)
  if first.old_value == timeline.last_of(positions).new_value { return [] }

  if @current.first() is some(earlier) and timeline.changes[earlier].author != first.author {
    self = Turns { previous: replace(edit @current, []) }
  }

  @current.extend(positions)
  @take_undone(timeline, positions, edits, before)
}

// Takes the edits that the current author's latest one undid out of the previous turn. A value that
// one of those only passed through isn't one to go back to, so it counts as the author's own.
fn Turns.take_undone(
  edit self,
  timeline: Timeline,
  positions: [Size],
  edits: Grouping,
  before: ProofOnly<Int>,
) -> List<Size> {
  proved require @end_with(timeline, positions, edits, before)
  proved require edits.is_faithful_to(timeline) and @are_whole(edits)
  claim @are_as_of(timeline, positions[positions.size - 1])
  claim @cover_edits(timeline, edits, positions[positions.size - 1])
  claim result.is_empty() or puts_back(positions, result, timeline.changes)
  claim was_standing(result, positions, timeline, edits)
  claim @are_whole(edits) and edits.are_whole_groups(result)

  new_value = timeline.last_of(positions).new_value
  restored = @previous.find_last_where(earlier => {
    edits.begins_group(earlier) and timeline.changes[earlier].old_value == new_value
  })

  if restored is some(index) and not @replaced.has(new_value) {
    @replaced.add(timeline.first_of(positions).old_value)
    proof puts_back_rest_of_turn(timeline, positions, @previous, index, before)
    proof splits_between_edits(timeline, edits, @previous, index, before)
    return @previous.split_off(index)
  }

  @previous.clear()
  []
}

// Whether this edit has just joined the current turn, and has yet to be taken out of the previous.
spec fn Turns.end_with(
  self,
  timeline: Timeline,
  positions: [Size],
  edits: Grouping,
  before: Int,
) -> Bool {
  if not has_effect(positions, timeline.changes) { return false }
  changes = timeline.changes
  first = positions[0]
  last = positions[positions.size - 1]
  is_turn(timeline, positions, last)
    and is_turn(timeline, @current, last)
    and @current[0] <= first
    and changes[@current[0]].author == changes[first].author
    and (@previous.is_empty()
      or (is_turn(timeline, @previous, before)
        and is_previous(changes, before, first)
        and changes[@previous[0]].author != changes[first].author
        and changes[before].new_value == changes[first].old_value))
    and every start in 0..=last {
      if start != first
          and timeline.cells[start] == timeline.cells[first]
          and begins_edit_with_effect(timeline, edits, start) {
        @cover(changes, start)
      }
    }
}

// An edit that goes back to a value from the other person's turn undoes that turn from there on.
proof fn puts_back_rest_of_turn(
  timeline: Timeline,
  positions: [Size],
  turn: [Size],
  from: Int,
  before: Int,
) {
  require positions.size > 0, is_turn(timeline, positions, positions[positions.size - 1])
  require is_turn(timeline, turn, before), is_previous(timeline.changes, before, positions[0])
  require 0 <= from < turn.size

  spec first = timeline.changes[positions[0]]
  spec last = timeline.changes[positions[positions.size - 1]]

  require timeline.changes[turn[0]].author != first.author
  require timeline.changes[before].new_value == first.old_value
  require timeline.changes[turn[from]].old_value == last.new_value,
    last.new_value != first.old_value

  claim puts_back(positions, turn[from..], timeline.changes)
}

// One cell's edits don't overlap, so cutting a turn where one of them begins leaves each whole.
proof fn splits_between_edits(
  timeline: Timeline,
  edits: Grouping,
  turn: [Size],
  at: Int,
  before: Int,
) {
  require edits.is_faithful_to(timeline), is_turn(timeline, turn, before)
  require edits.are_whole_groups(turn), 0 <= at < turn.size, edits.begins_group(turn[at])
  claim edits.are_whole_groups(turn[..at]) and edits.are_whole_groups(turn[at..])

  // The changes before the cut are just those of earlier edits.
  prove every index, position in turn {
    (index < at) == (edits.group_of[position] < edits.group_of[turn[at]])
  }
}
