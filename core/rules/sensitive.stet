// Rule 3: what every level shows of a sensitive field, and which actions may take an edit to one.
part of rules

pub spec fn tells_sensitive_changes(level: [Entry], changes: [Change], options: Options) -> Bool {
  shows_sensitive(level, changes, options) and shows_sensitive_values(level, changes, options)
}

// Each change to a sensitive field appears in its entry's fields, whatever the values were.
pub spec fn shows_sensitive(level: [Entry], changes: [Change], options: Options) -> Bool {
  every entry in level {
    every position in entry.changes {
      if position < changes.size and is_sensitive(changes[position].field, options) {
        shows_as_sensitive(entry.fields, position, changes[position])
      }
    }
  }
}

// Whether this change is listed under its field, and that field is flagged as sensitive.
pub spec fn shows_as_sensitive(fields: [FieldChange], position: Int, change: Change) -> Bool {
  any shown in fields {
    shown.is_sensitive
      and shown.record == change.record
      and shown.field == change.field
      and any listed in shown.changes { listed == position }
  }
}

// Each value that an entry changed a sensitive field to is listed under that field.
pub spec fn shows_sensitive_values(level: [Entry], changes: [Change], options: Options) -> Bool {
  opaque

  every entry in level {
    every position in entry.changes {
      if changes.get(position) is some(change) and is_sensitive_change(change, options) {
        any shown in entry.fields {
          is_about(shown, change) and shown.values.has(change.new_value)
        }
      }
    }
  }
}

// Whether this gives a sensitive field a value other than the one that it had.
pub spec fn is_sensitive_change(change: Change, options: Options) -> Bool {
  is_sensitive(change.field, options) and not is_save(change)
}

// No action that's told in bulk makes a change to a sensitive field look routine.
pub spec fn bury_no_sensitive_change(
  actions: [Entry],
  edits: [Entry],
  changes: [Change],
  options: Options,
) -> Bool {
  bulk_actions_name_sensitive_values(actions, changes, options)
    and tells_round_trips_as_sessions(actions, edits, changes, options)
}

// A bulk action only changes a sensitive field to the value that it names.
pub spec fn bulk_actions_name_sensitive_values(
  actions: [Entry],
  changes: [Change],
  options: Options,
) -> Bool {
  opaque

  every action in actions {
    if action.kind is :bulk(_, value) {
      has_only_sensitive_value(value, action.changes, changes, options)
    }
  }
}

// Whether none of these changes takes a sensitive field to any value but this one.
pub spec fn has_only_sensitive_value(
  value: Text?,
  positions: [Size],
  changes: [Change],
  options: Options,
) -> Bool {
  every position in positions {
    if changes.get(position) is some(change) and is_sensitive_change(change, options) {
      change.new_value == value
    }
  }
}

// A sensitive field that was changed and put straight back is told as part of a session.
pub spec fn tells_round_trips_as_sessions(
  actions: [Entry],
  edits: [Entry],
  changes: [Change],
  options: Options,
) -> Bool {
  every action in actions {
    every part in action.parts {
      if part < edits.size and is_sensitive_round_trip(edits[part].changes, changes, options) {
        action.kind is :session(_)
      }
    }
  }
}

// Whether an edit with these changes is to a sensitive field, and ends as it began, having held
// another value on the way.
pub spec fn is_sensitive_round_trip(
  positions: [Size],
  changes: [Change],
  options: Options,
) -> Bool {
  if positions.is_empty() { return false }
  first = changes.get(positions[0]) else return false
  is_sensitive(first.field, options)
    and not has_effect(positions, changes)
    and any position in positions {
      position < changes.size and changes[position].new_value != first.old_value
    }
}
