// Rule 5: each entry tells the truth, and so does each level when it's read in order.
part of rules

pub spec fn tells_the_truth(level: [Entry], changes: [Change], options: Options) -> Bool {
  (every entry in level { has_true_times_and_records(entry, changes) })
    and shows_true_values(level, changes)
    and shows_all_news(level, changes, options)
    and shows_only_news(level, changes, options)
    and keeps_fields_in_order(level, changes)
    and ends_at_final_values(level, changes, options)
}

// An entry has the times of its first and last changes, and each record that it touched, once.
pub spec fn has_true_times_and_records(entry: Entry, changes: [Change]) -> Bool {
  entry.changes.size > 0
    and (every position in entry.changes {
      position < changes.size and entry.records.has(changes[position].record)
    })
    and (every record in entry.records {
      any position in entry.changes { changes[position].record == record }
    })
    and entry.records.all_distinct(record => record)
    and entry.start == changes[entry.changes[0]].time
    and entry.end == changes[entry.changes[entry.changes.size - 1]].time
}

// Each of an entry's fields sums up what the entry did to it, and none is listed twice.
pub spec fn shows_true_values(level: [Entry], changes: [Change]) -> Bool {
  every entry in level {
    are_different_fields(entry.fields)
      and every shown in entry.fields { sums_up(shown, entry.changes, changes) }
  }
}

pub spec fn are_different_fields(fields: [FieldChange]) -> Bool {
  fields.all_distinct(shown => (shown.record, shown.field))
}

// Whether this lists just those of the positions that changed its field, oldest first, with the
// value before the first of them and the value after the last.
pub spec fn sums_up(shown: FieldChange, positions: [Size], changes: [Change]) -> Bool {
  listed = shown.changes
  listed.size > 0
    and (every position in listed {
      positions.has(position) and position < changes.size and is_about(shown, changes[position])
    })
    and (every position in positions {
      if position < changes.size and is_about(shown, changes[position]) { listed.has(position) }
    })
    and is_ascending(listed)
    and shown.old_value == changes[listed[0]].old_value
    and shown.new_value == changes[listed[listed.size - 1]].new_value
    and has_true_values(shown, changes)
}

// Whether a sensitive field lists just the values that it was changed to, in order. Any other lists
// none.
pub spec fn has_true_values(shown: FieldChange, changes: [Change]) -> Bool {
  opaque

  if not shown.is_sensitive { return shown.values.is_empty() }
  changed = without_saves(shown.changes, changes)
  shown.values.size == changed.size
    and every index, position in changed { shown.values[index] == changes[position].new_value }
}

pub spec fn is_about(shown: FieldChange, change: Change) -> Bool {
  shown.record == change.record and shown.field == change.field
}

// No entry leaves out a field that ends with news, unless it's hidden.
pub spec fn shows_all_news(level: [Entry], changes: [Change], options: Options) -> Bool {
  every entry in level { has_all_news(entry.fields, entry.changes, changes, options) }
}

// Whether each field that isn't hidden is listed if these changes leave it with a different
// value from the one that it had before them, or from the one that the log last gave it.
pub spec fn has_all_news(
  fields: [FieldChange],
  positions: [Size],
  changes: [Change],
  options: Options,
) -> Bool {
  every first in positions {
    every last in positions {
      if are_first_and_last(first, last, positions, changes)
          and not is_hidden(changes[first].field, options)
          and (changes[first].old_value != changes[last].new_value
            or follows_missing(changes, first)) {
        any shown in fields { is_about(shown, changes[first]) }
      }
    }
  }
}

// Whether these are the first and the last of the positions to change some field.
pub spec fn are_first_and_last(
  first: Int,
  last: Int,
  positions: [Size],
  changes: [Change],
) -> Bool {
  0 <= first <= last < changes.size
    and is_same_field(changes[first], changes[last])
    and every position in positions {
      if position < changes.size and is_same_field(changes[position], changes[first]) {
        first <= position <= last
      }
    }
}

// Only sensitive fields are flagged, and no field is listed unless it's news.
pub spec fn shows_only_news(level: [Entry], changes: [Change], options: Options) -> Bool {
  every entry in level {
    every shown in entry.fields {
      shown.is_sensitive == is_sensitive(shown.field, options) and is_news(shown, changes)
    }
  }
}

// A field is news if it's sensitive, ends at a new value or follows a missing change.
pub spec fn is_news(shown: FieldChange, changes: [Change]) -> Bool {
  shown.is_sensitive
    or shown.old_value != shown.new_value
    or (shown.changes.first() is some(first) and follows_missing(changes, first))
}

// No change to a field is listed ahead of an earlier one.
pub spec fn keeps_fields_in_order(level: [Entry], changes: [Change]) -> Bool {
  every b in 0..level.size {
    every a in 0..b {
      every earlier in level[a].changes {
        every later in level[b].changes {
          if earlier < changes.size
              and later < changes.size
              and is_same_field(changes[earlier], changes[later]) {
            earlier < later
          }
        }
      }
    }
  }
}

// Someone who reads all the entries' fields is left believing each field's last value in the log,
// unless it's hidden.
pub spec fn ends_at_final_values(level: [Entry], changes: [Change], options: Options) -> Bool {
  every first in 0..changes.size {
    every last in 0..changes.size {
      if is_first_in_field(changes, first)
          and is_last_in_field(changes, last)
          and is_same_field(changes[first], changes[last])
          and not is_hidden(changes[first].field, options) {
        value_read(level, level.size, changes[first]) == changes[last].new_value
      }
    }
  }
}

// What a reader believes that a field holds after `count` entries, given its first change. That's
// the last new value that they were shown, or else the one that it began with.
pub spec fn value_read(level: [Entry], count: Int, first: Change) -> Text? {
  decreases max(count, 0)

  if not 0 < count <= level.size { return first.old_value }
  if level[count - 1].fields.first_where(shown => is_about(shown, first)) is some(shown) {
    return shown.new_value
  }

  value_read(level, count - 1, first)
}

pub spec fn is_first_in_field(changes: [Change], position: Int) -> Bool {
  0 <= position < changes.size
    and every earlier in 0..position { not is_same_field(changes[earlier], changes[position]) }
}

pub spec fn is_last_in_field(changes: [Change], position: Int) -> Bool {
  0 <= position < changes.size and every later in position + 1..changes.size {
    not is_same_field(changes[later], changes[position])
  }
}
