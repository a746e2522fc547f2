// The rules that hold at every level, in terms of just what a caller can see. These are only for
// claims, and share nothing with the code that makes the entries.
import ./entries { Entry, FieldChange, Kind }
import ./timeline { Change }

// Every change is in an entry, none is in two, and no entry lists one twice.
pub spec fn has_each_change_once(level: [Entry], changes: [Change]) -> Bool {
  (every position in 0..changes.size {
    any entry in level {
      any listed in entry.changes { listed == position }
    }
  })
    and (every b in 0..level.size {
      every a in 0..b {
        every position in level[a].changes { not level[b].changes.has(position) }
      }
    })
    and every entry in level {
      every b in 0..entry.changes.size {
        every a in 0..b { entry.changes[a] < entry.changes[b] }
      }
    }
}

// An entry has only real changes, and its author made them all.
pub spec fn credits_authors(level: [Entry], changes: [Change]) -> Bool {
  every entry in level {
    every position in entry.changes {
      position < changes.size and changes[position].author == entry.author
    }
  }
}

// If an entry has two changes to a field of a record, nobody else changed it in between.
pub spec fn never_combines_across_others(level: [Entry], changes: [Change]) -> Bool {
  every entry in level {
    every first in entry.changes {
      every last in entry.changes {
        every between in first..last {
          if last < changes.size
              and is_same_field(changes[first], changes[last])
              and is_same_field(changes[first], changes[between]) {
            changes[between].author == entry.author
          }
        }
      }
    }
  }
}

spec fn is_same_field(a: Change, b: Change) -> Bool { a.record == b.record and a.field == b.field }

// Whether `earlier` is the last change to the same field before `position`.
pub spec fn is_previous(changes: [Change], earlier: Int, position: Int) -> Bool {
  0 <= earlier < position < changes.size
    and is_same_field(changes[earlier], changes[position])
    and every between in earlier + 1..position {
      not is_same_field(changes[between], changes[position])
    }
}

// Whether this change starts from a value other than the one that its field was last given.
pub spec fn follows_missing(changes: [Change], position: Int) -> Bool {
  any earlier in 0..position {
    is_previous(changes, earlier, position)
      and changes[earlier].new_value != changes[position].old_value
  }
}

// If an entry has two changes to a field of a record, no change to it is missing in between.
pub spec fn never_combines_across_missing(level: [Entry], changes: [Change]) -> Bool {
  every entry in level {
    every first in entry.changes {
      every later in entry.changes {
        if first < later < changes.size and is_same_field(changes[first], changes[later]) {
          not follows_missing(changes, later)
        }
      }
    }
  }
}

// Each change to a sensitive field appears in its entry's fields, whatever the values were.
pub spec fn shows_sensitive(level: [Entry], changes: [Change], sensitive_fields: [Text]) -> Bool {
  every entry in level {
    every position in entry.changes {
      if position < changes.size and sensitive_fields.has(changes[position].field) {
        shows_as_sensitive(entry.fields, position, changes[position])
      }
    }
  }
}

// Whether this change is listed under its field, and that field is flagged as sensitive.
pub spec fn shows_as_sensitive(fields: [FieldChange], position: Int, change: Change) -> Bool {
  any shown in fields {
    shown.is_sensitive
      and shown.record == change.record
      and shown.field == change.field
      and any listed in shown.changes { listed == position }
  }
}

// An entry's parts are different entries of the level below, which between them have just its
// changes.
pub spec fn expands_to(level: [Entry], below: [Entry]) -> Bool {
  every entry in level {
    (every b in 0..entry.parts.size {
      every a in 0..b { entry.parts[a] < entry.parts[b] }
    })
      and (every part in entry.parts {
        part < below.size and every position in below[part].changes { entry.changes.has(position) }
      })
      and every position in entry.changes {
        any part in entry.parts { part < below.size and below[part].changes.has(position) }
      }
  }
}

// These are entries of the level below, and each of the whole's changes is in just one of
// them. They have no other changes.
pub spec fn are_parts_of(parts: [Entry], whole: Entry, below: [Entry]) -> Bool {
  (every part in parts {
    below.has(part) and every position in part.changes { whole.changes.has(position) }
  })
    and (every position in whole.changes {
      any part in parts { part.changes.has(position) }
    })
    and every b in 0..parts.size {
      every a in 0..b {
        every position in parts[a].changes { not parts[b].changes.has(position) }
      }
    }
}

pub spec fn is_action(kind: Kind) -> Bool { kind is :session(_) | :bulk(_, _) | :reversal(_) }
