// Puts the raw changes in order of time, and works out which of them touch the same thing.
//
// A *position* is a change's index in that order. A *cell* is one field of one record.

import ./matching { match_all }
import ./options { Options }
import ./rules {
  follows_missing, is_hidden, is_previous, is_same_field, is_save, is_sensitive, without_saves,
}

// One row of an audit log. A value is none if the field was unset, or its record didn't exist.
pub data Change {
  author: Text,
  time: Moment,
  record: Text,
  field: Text,
  old_value: Text?,
  new_value: Text?,
  // The caller's own name for this row, which is only passed through.
  id: Text = "",
}

pub type Timeline {
  pub readonly changes: List<Change>,
  // The cell that each change touches. Cells are numbered from 0, so that they can index a list.
  pub readonly cells: List<Size>,
  pub readonly cell_count: Size,
  // Whether each change starts from a value other than the one that its cell was last given. If it
  // does, the log is missing a change, which could be anyone's.
  pub readonly follows_missing_change: List<Bool>,
  // What the claims go by, when they say that a field is sensitive or hidden.
  pub readonly options: ProofOnly<Options>,
  // Whether each cell's field is sensitive, and whether it's hidden.
  sensitive_cells: List<Bool>,
  hidden_cells: List<Bool>,
}
  claim @cells.size == @changes.size and @follows_missing_change.size == @changes.size
  claim every position, follows in @follows_missing_change {
    follows == follows_missing(@changes, position)
  }
  claim every cell in @cells { cell < @cell_count }
  claim every a in 0..@changes.size {
    every b in 0..@changes.size {
      (@cells[a] == @cells[b]) == is_same_field(@changes[a], @changes[b])
    }
  }
  claim @sensitive_cells.size == @cell_count and @hidden_cells.size == @cell_count
  claim every position, change in @changes {
    @sensitive_cells[@cells[position]] == is_sensitive(change.field, @options)
      and @hidden_cells[@cells[position]] == is_hidden(change.field, @options)
  }

spec fn is_in_time_order(changes: [Change]) -> Bool {
  every b in 0..changes.size {
    every a in 0..b { changes[a].time <= changes[b].time }
  }
}

// Whether these are the given changes in order of time, with those that have the same time still in
// the order that they were given in. Only one list is.
pub spec fn is_timeline_of(changes: [Change], given: [Change]) -> Bool {
  is_permutation(changes, given)
    and is_in_time_order(changes)
    and keeps_ties(changes, given, (a, b) => a.time < b.time)
}

pub fn Timeline.new(take unsorted: List<Change>, options: Options = Options {}) -> Timeline {
  claim is_timeline_of(result.changes, old unsorted)
  claim result.options == options

  changes = unsorted.sorted_by(change => change.time)
  var latest_in_cell = Map<(Text, Text), Size>()
  var cells = List<Size>(), follows_missing_change = List<Bool>()
  for position, change in changes {
    invariant cells.size == position and follows_missing_change.size == position
    invariant every cell in 0..latest_in_cell.size {
      latest_in_cell.value_at(cell) < position and cells[latest_in_cell.value_at(cell)] == cell
    }

    invariant every done in 0..position {
      cells[done] < latest_in_cell.size and done <= latest_in_cell.value_at(cells[done])
    }

    invariant every done, follows in follows_missing_change {
      follows == follows_missing(changes, done)
    }

    invariant every done in 0..position {
      cells[done] < latest_in_cell.size
        and latest_in_cell.key_at(cells[done]) == (changes[done].record, changes[done].field)
    }

    cell = latest_in_cell.position_or_insert((change.record, change.field), position)
    previous = replace(edit latest_in_cell.value_at(cell), position)
    prove if previous == position {
      every earlier in 0..position { not is_previous(changes, earlier, position) }
    } else {
      is_previous(changes, previous, position)
    }

    cells.push(cell)
    follows_missing_change.push(
      previous != position and changes[previous].new_value != change.old_value
    )
  }

  fields = List.filled_by(latest_in_cell.size, cell => latest_in_cell.key_at(cell).1[..])
  sensitive_cells = match_all(fields, options.sensitive_fields)
  in_hidden_list = match_all(fields, options.hidden_fields)
  Timeline {
    changes,
    cells,
    cell_count: latest_in_cell.size,
    follows_missing_change,
    options: proof_only(options),
    hidden_cells: List.filled_by(
      fields.size,
      cell => in_hidden_list[cell] and not sensitive_cells[cell],
    ),
    sensitive_cells,
  }
}

// This and `Timeline.is_hidden` are for code. Claims use the spec functions of the same names,
// since an importer's `must not panic` can't rely on a claim that calls code with a guard.
pub fn Timeline.is_sensitive(self, position: Size) -> Bool {
  proved require position < @changes.size
  claim result == is_sensitive(@changes[position].field, @options)

  @sensitive_cells[@cells[position]]
}

pub fn Timeline.is_hidden(self, position: Size) -> Bool {
  proved require position < @changes.size
  claim result == is_hidden(@changes[position].field, @options)

  @hidden_cells[@cells[position]]
}

// Whether there are some positions, and each is that of a change.
pub spec fn Timeline.has_positions(self, positions: [Size]) -> Bool {
  positions.size > 0 and every position in positions { position < @changes.size }
}

pub fn Timeline.first_of(self, positions: [Size]) -> read Change {
  proved require @has_positions(positions)

  @changes[positions[0]]
}

pub fn Timeline.last_of(self, positions: [Size]) -> read Change {
  proved require @has_positions(positions)

  @changes[positions[positions.size - 1]]
}

// Whether this change's old and new values are the same.
pub fn Timeline.is_save(self, position: Size) -> Bool {
  proved require position < @changes.size
  claim result == is_save(@changes[position])

  @changes[position].old_value == @changes[position].new_value
}

pub fn Timeline.without_saves(self, positions: [Size]) -> List<Size> {
  proved require @has_positions(positions)
  claim result == without_saves(positions, @changes)

  positions.filter(position => not @is_save(position))
}
