// Rule 6: what an edit may be said to have reverted, and what the entries above it then list.
part of rules

// Each edit that's said to have reverted some work really put it back.
pub spec fn reverts_by_putting_back(edits: [Entry], changes: [Change]) -> Bool {
  every entry in edits {
    entry.reverted.is_empty() or puts_back(entry.changes, entry.reverted, changes)
  }
}

// Whether an edit with these changes really put back what the `reverted` ones had replaced. Those
// are one other person's earlier changes to the same field. The edit began at the value that they
// left, and ended at a different one, which is what they'd found there.
pub spec fn puts_back(positions: [Size], reverted: [Size], changes: [Change]) -> Bool {
  opaque

  if positions.is_empty() or reverted.is_empty() { return false }
  first = changes.get(positions[0]) else return false
  last = changes.get(positions[positions.size - 1]) else return false
  their_first = changes.get(reverted[0]) else return false
  their_last = changes.get(reverted[reverted.size - 1]) else return false
  their_first.author != first.author
    and first.old_value == their_last.new_value
    and last.new_value == their_first.old_value
    and last.new_value != first.old_value
    and is_same_field(first, last)
    and every position in reverted {
      reverted[0] <= position <= reverted[reverted.size - 1] < positions[0]
        and is_same_field(changes[position], first)
        and changes[position].author == their_first.author
    }
}

// An edit only reverts work that was still standing. Since that work began, no third person has
// edited the field, and the edit's own author hasn't replaced the value that they now go back to.
// Edits that ended as they began don't count.
pub spec fn reverts_standing_work(edits: [Entry], changes: [Change]) -> Bool {
  every entry in edits {
    every other in edits {
      if entry.reverted.size > 0 and has_effect(other.changes, changes) {
        leaves_standing(other.changes[0], entry.reverted[0], entry.changes, changes)
      }
    }
  }
}

// Whether the edit that began at `other` still lets the one with these `positions` revert the work
// that began at `work`.
pub spec fn leaves_standing(other: Int, work: Int, positions: [Size], changes: [Change]) -> Bool {
  if positions.is_empty() { return false }
  last = changes.get(positions[positions.size - 1]) else return false
  theirs = changes.get(work) else return false
  between = changes.get(other) else return false
  if work < other < positions[0] and is_same_field(between, last) {
    between.author == theirs.author
      or (between.author == last.author and between.old_value != last.new_value)
  } else {
    true
  }
}

// An entry that reverted one of an edit's changes reverted them all.
pub spec fn reverts_whole_edits(level: [Entry], edits: [Entry]) -> Bool {
  every entry in level {
    every theirs in edits {
      every position in theirs.changes {
        if entry.reverted.has(position) {
          every other in theirs.changes { entry.reverted.has(other) }
        }
      }
    }
  }
}

// An entry has reverted just what its parts have.
pub spec fn reverts_as_parts_do(level: [Entry], below: [Entry]) -> Bool {
  every entry in level {
    (every part in entry.parts {
      part < below.size and every position in below[part].reverted { entry.reverted.has(position) }
    })
      and every position in entry.reverted {
        any part in entry.parts { below[part].reverted.has(position) }
      }
  }
}
