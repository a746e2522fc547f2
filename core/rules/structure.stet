// Rules 1, 2, 4 and 7: which changes an entry has, and how it expands.
part of rules

// Every change is in an entry, none is in two, and no entry lists one twice.
pub spec fn has_each_change_once(level: [Entry], changes: [Change]) -> Bool {
  (every position in 0..changes.size {
    any entry in level {
      any listed in entry.changes { listed == position }
    }
  })
    and (every b in 0..level.size {
      every a in 0..b {
        every position in level[a].changes { not level[b].changes.has(position) }
      }
    })
    and every entry in level { is_ascending(entry.changes) }
}

// The entries are in the order of their first changes.
pub spec fn is_in_starting_order(level: [Entry]) -> Bool {
  (every entry in level { entry.changes.size > 0 }) and every b in 0..level.size {
    every a in 0..b { level[a].changes[0] < level[b].changes[0] }
  }
}

// Nothing is combined across another author's edit, or a missing one that could have been theirs.
pub spec fn keeps_authors_apart(level: [Entry], changes: [Change]) -> Bool {
  never_combines_across_others(level, changes) and never_combines_across_missing(level, changes)
}

// If an entry has two changes to a field of a record, nobody else changed it in between.
pub spec fn never_combines_across_others(level: [Entry], changes: [Change]) -> Bool {
  every entry in level {
    every first in entry.changes {
      every last in entry.changes {
        every between in first..last {
          if last < changes.size
              and is_same_field(changes[first], changes[last])
              and is_same_field(changes[first], changes[between]) {
            changes[between].author == entry.author
          }
        }
      }
    }
  }
}

// If an entry has two changes to a field of a record, no change to it is missing in between.
pub spec fn never_combines_across_missing(level: [Entry], changes: [Change]) -> Bool {
  every entry in level {
    every first in entry.changes {
      every later in entry.changes {
        if first < later < changes.size and is_same_field(changes[first], changes[later]) {
          not follows_missing(changes, later)
        }
      }
    }
  }
}

// An entry has only changes that are in the log, and its author made them all.
pub spec fn credits_authors(level: [Entry], changes: [Change]) -> Bool {
  every entry in level {
    every position in entry.changes {
      position < changes.size and changes[position].author == entry.author
    }
  }
}

// An entry's parts are different entries of the level below, which between them have just its
// changes.
pub spec fn expands_to(level: [Entry], below: [Entry]) -> Bool {
  every entry in level {
    is_ascending(entry.parts)
      and (every part in entry.parts {
        part < below.size and every position in below[part].changes { entry.changes.has(position) }
      })
      and every position in entry.changes {
        any part in entry.parts { part < below.size and below[part].changes.has(position) }
      }
  }
}

// These are entries of the level below, and each of the whole's changes is in just one of
// them. They have no other changes.
pub spec fn are_parts_of(parts: [Entry], whole: Entry, below: [Entry]) -> Bool {
  (every part in parts {
    below.has(part) and every position in part.changes { whole.changes.has(position) }
  })
    and (every position in whole.changes {
      any part in parts { part.changes.has(position) }
    })
    and every b in 0..parts.size {
      every a in 0..b {
        every position in parts[a].changes { not parts[b].changes.has(position) }
      }
    }
}
