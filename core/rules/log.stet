// Words for the changes in a log, which the rules share.
part of rules

pub spec fn is_same_field(a: Change, b: Change) -> Bool {
  a.record == b.record and a.field == b.field
}

// Whether `earlier` is the last change to the same field before `position`.
pub spec fn is_previous(changes: [Change], earlier: Int, position: Int) -> Bool {
  0 <= earlier < position < changes.size
    and is_same_field(changes[earlier], changes[position])
    and every between in earlier + 1..position {
      not is_same_field(changes[between], changes[position])
    }
}

// Whether this change starts from a value other than the one that its field was last given.
pub spec fn follows_missing(changes: [Change], position: Int) -> Bool {
  any earlier in 0..position {
    is_previous(changes, earlier, position)
      and changes[earlier].new_value != changes[position].old_value
  }
}

// A *save* is a change whose old and new values are the same.
pub spec fn is_save(change: Change) -> Bool { change.old_value == change.new_value }

pub spec fn without_saves(positions: [Size], changes: [Change]) -> [Size] {
  positions.filter(position => position < changes.size and not is_save(changes[position]))
}

// Whether an edit with these changes ends at a different value from the one that it began at.
pub spec fn has_effect(positions: [Size], changes: [Change]) -> Bool {
  if positions.is_empty() { return false }
  first = changes.get(positions[0]) else return false
  last = changes.get(positions[positions.size - 1]) else return false
  first.old_value != last.new_value
}

pub spec fn is_ascending(indexes: [Size]) -> Bool {
  every b in 0..indexes.size {
    every a in 0..b { indexes[a] < indexes[b] }
  }
}
