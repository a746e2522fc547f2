// The rules that hold at every level, in terms of just what a caller can see. These are only for
// claims, and share nothing with the code that makes the entries.
import ./entries { Entry, FieldChange, Kind }
import ./options { Options }
import ./summaries { FieldSummary }
import ./timeline { Change }

// Every change is in an entry, none is in two, and no entry lists one twice.
pub spec fn has_each_change_once(level: [Entry], changes: [Change]) -> Bool {
  (every position in 0..changes.size {
    any entry in level {
      any listed in entry.changes { listed == position }
    }
  })
    and (every b in 0..level.size {
      every a in 0..b {
        every position in level[a].changes { not level[b].changes.has(position) }
      }
    })
    and every entry in level { is_ascending(entry.changes) }
}

// An entry has only changes that are in the log, and its author made them all.
pub spec fn credits_authors(level: [Entry], changes: [Change]) -> Bool {
  every entry in level {
    every position in entry.changes {
      position < changes.size and changes[position].author == entry.author
    }
  }
}

// If an entry has two changes to a field of a record, nobody else changed it in between.
pub spec fn never_combines_across_others(level: [Entry], changes: [Change]) -> Bool {
  every entry in level {
    every first in entry.changes {
      every last in entry.changes {
        every between in first..last {
          if last < changes.size
              and is_same_field(changes[first], changes[last])
              and is_same_field(changes[first], changes[between]) {
            changes[between].author == entry.author
          }
        }
      }
    }
  }
}

pub spec fn is_same_field(a: Change, b: Change) -> Bool {
  a.record == b.record and a.field == b.field
}

// Whether `earlier` is the last change to the same field before `position`.
pub spec fn is_previous(changes: [Change], earlier: Int, position: Int) -> Bool {
  0 <= earlier < position < changes.size
    and is_same_field(changes[earlier], changes[position])
    and every between in earlier + 1..position {
      not is_same_field(changes[between], changes[position])
    }
}

// Whether this change starts from a value other than the one that its field was last given.
pub spec fn follows_missing(changes: [Change], position: Int) -> Bool {
  any earlier in 0..position {
    is_previous(changes, earlier, position)
      and changes[earlier].new_value != changes[position].old_value
  }
}

// If an entry has two changes to a field of a record, no change to it is missing in between.
pub spec fn never_combines_across_missing(level: [Entry], changes: [Change]) -> Bool {
  every entry in level {
    every first in entry.changes {
      every later in entry.changes {
        if first < later < changes.size and is_same_field(changes[first], changes[later]) {
          not follows_missing(changes, later)
        }
      }
    }
  }
}

// Each change to a sensitive field appears in its entry's fields, whatever the values were.
pub spec fn shows_sensitive(level: [Entry], changes: [Change], options: Options) -> Bool {
  every entry in level {
    every position in entry.changes {
      if position < changes.size and is_sensitive(changes[position].field, options) {
        shows_as_sensitive(entry.fields, position, changes[position])
      }
    }
  }
}

// Whether this change is listed under its field, and that field is flagged as sensitive.
pub spec fn shows_as_sensitive(fields: [FieldChange], position: Int, change: Change) -> Bool {
  any shown in fields {
    shown.is_sensitive
      and shown.record == change.record
      and shown.field == change.field
      and any listed in shown.changes { listed == position }
  }
}

// Each value that an entry changed a sensitive field to is listed under that field.
pub spec fn shows_sensitive_values(level: [Entry], changes: [Change], options: Options) -> Bool {
  opaque

  every entry in level {
    every position in entry.changes {
      if changes.get(position) is some(change) and is_sensitive_change(change, options) {
        any shown in entry.fields {
          is_about(shown, change) and shown.values.has(change.new_value)
        }
      }
    }
  }
}

// Whether this gives a sensitive field a value other than the one that it had.
pub spec fn is_sensitive_change(change: Change, options: Options) -> Bool {
  is_sensitive(change.field, options) and not is_save(change)
}

// No entry shows a hidden field.
pub spec fn shows_none_hidden(level: [Entry], options: Options) -> Bool {
  every entry in level {
    every shown in entry.fields { not is_hidden(shown.field, options) }
  }
}

// An entry has only hidden fields' changes, or none of them.
pub spec fn keeps_hidden_apart(level: [Entry], changes: [Change], options: Options) -> Bool {
  opaque

  every entry in level {
    every a in entry.changes {
      every b in entry.changes {
        if a < changes.size and b < changes.size {
          is_hidden(changes[a].field, options) == is_hidden(changes[b].field, options)
        }
      }
    }
  }
}

// The items of `sensitive_fields` and of `hidden_fields` match in the same way.
pub spec fn is_matched(field: Str, items: [Text]) -> Bool {
  opaque

  any item in items { item_matches(item, field) }
}

pub spec fn is_sensitive(field: Str, options: Options) -> Bool {
  is_matched(field, options.sensitive_fields)
}

// A sensitive field always appears, so no item can hide one.
pub spec fn is_hidden(field: Str, options: Options) -> Bool {
  is_matched(field, options.hidden_fields) and not is_sensitive(field, options)
}

// Whether the item is the field's name, or is a `*` and then the end of that name.
pub spec fn item_matches(item: Str, field: Str) -> Bool {
  opaque

  start = field.size - (item.size - 1)
  item == field
    or (item.size > 0 and item[0] == '*' and start >= 0 and item.bytes[1..] == field.bytes[start..])
}

// The entries are in the order of their first changes.
pub spec fn is_in_starting_order(level: [Entry]) -> Bool {
  (every entry in level { entry.changes.size > 0 }) and every b in 0..level.size {
    every a in 0..b { level[a].changes[0] < level[b].changes[0] }
  }
}

// An entry has the times of its first and last changes, and each record that it touched, once.
pub spec fn has_true_times_and_records(entry: Entry, changes: [Change]) -> Bool {
  entry.changes.size > 0
    and (every position in entry.changes {
      position < changes.size and entry.records.has(changes[position].record)
    })
    and (every record in entry.records {
      any position in entry.changes { changes[position].record == record }
    })
    and entry.records.all_distinct(record => record)
    and entry.start == changes[entry.changes[0]].time
    and entry.end == changes[entry.changes[entry.changes.size - 1]].time
}

// Each of an entry's fields sums up what the entry did to it, and none is listed twice.
pub spec fn shows_true_values(level: [Entry], changes: [Change]) -> Bool {
  every entry in level {
    are_different_fields(entry.fields)
      and every shown in entry.fields { sums_up(shown, entry.changes, changes) }
  }
}

pub spec fn are_different_fields(fields: [FieldChange]) -> Bool {
  fields.all_distinct(shown => (shown.record, shown.field))
}

// Whether this lists just those of the positions that changed its field, oldest first, with the
// value before the first of them and the value after the last.
pub spec fn sums_up(shown: FieldChange, positions: [Size], changes: [Change]) -> Bool {
  listed = shown.changes
  listed.size > 0
    and (every position in listed {
      positions.has(position) and position < changes.size and is_about(shown, changes[position])
    })
    and (every position in positions {
      if position < changes.size and is_about(shown, changes[position]) { listed.has(position) }
    })
    and is_ascending(listed)
    and shown.old_value == changes[listed[0]].old_value
    and shown.new_value == changes[listed[listed.size - 1]].new_value
    and has_true_values(shown, changes)
}

// Whether a sensitive field lists just the values that it was changed to, in order. Any other lists
// none.
pub spec fn has_true_values(shown: FieldChange, changes: [Change]) -> Bool {
  opaque

  if not shown.is_sensitive { return shown.values.is_empty() }
  changed = without_saves(shown.changes, changes)
  shown.values.size == changed.size
    and every index, position in changed { shown.values[index] == changes[position].new_value }
}

pub spec fn is_about(shown: FieldChange, change: Change) -> Bool {
  shown.record == change.record and shown.field == change.field
}

pub spec fn is_ascending(indexes: [Size]) -> Bool {
  every b in 0..indexes.size {
    every a in 0..b { indexes[a] < indexes[b] }
  }
}

// No entry leaves out a field that ends with news, unless it's hidden.
pub spec fn shows_all_news(level: [Entry], changes: [Change], options: Options) -> Bool {
  every entry in level { has_all_news(entry.fields, entry.changes, changes, options) }
}

// Whether each field that isn't hidden is listed if these changes leave it with a different
// value from the one that it had before them, or from the one that the log last gave it.
pub spec fn has_all_news(
  fields: [FieldChange],
  positions: [Size],
  changes: [Change],
  options: Options,
) -> Bool {
  every first in positions {
    every last in positions {
      if are_first_and_last(first, last, positions, changes)
          and not is_hidden(changes[first].field, options)
          and (changes[first].old_value != changes[last].new_value
            or follows_missing(changes, first)) {
        any shown in fields { is_about(shown, changes[first]) }
      }
    }
  }
}

// Whether these are the first and the last of the positions to change some field.
pub spec fn are_first_and_last(
  first: Int,
  last: Int,
  positions: [Size],
  changes: [Change],
) -> Bool {
  0 <= first <= last < changes.size
    and is_same_field(changes[first], changes[last])
    and every position in positions {
      if position < changes.size and is_same_field(changes[position], changes[first]) {
        first <= position <= last
      }
    }
}

// Only sensitive fields are flagged, and no field is listed unless it's news.
pub spec fn shows_only_news(level: [Entry], changes: [Change], options: Options) -> Bool {
  every entry in level {
    every shown in entry.fields {
      shown.is_sensitive == is_sensitive(shown.field, options) and is_news(shown, changes)
    }
  }
}

// A field is news if it's sensitive, ends at a new value or follows a missing change.
pub spec fn is_news(shown: FieldChange, changes: [Change]) -> Bool {
  shown.is_sensitive
    or shown.old_value != shown.new_value
    or (shown.changes.first() is some(first) and follows_missing(changes, first))
}

// No change to a field is listed ahead of an earlier one.
pub spec fn keeps_fields_in_order(level: [Entry], changes: [Change]) -> Bool {
  every b in 0..level.size {
    every a in 0..b {
      every earlier in level[a].changes {
        every later in level[b].changes {
          if earlier < changes.size
              and later < changes.size
              and is_same_field(changes[earlier], changes[later]) {
            earlier < later
          }
        }
      }
    }
  }
}

// Someone who reads all the entries' fields is left believing each field's last value in the log,
// unless it's hidden.
pub spec fn ends_at_final_values(level: [Entry], changes: [Change], options: Options) -> Bool {
  every first in 0..changes.size {
    every last in 0..changes.size {
      if is_first_in_field(changes, first)
          and is_last_in_field(changes, last)
          and is_same_field(changes[first], changes[last])
          and not is_hidden(changes[first].field, options) {
        value_read(level, level.size, changes[first]) == changes[last].new_value
      }
    }
  }
}

// What a reader believes that a field holds after `count` entries, given its first change. That's
// the last new value that they were shown, or else the one that it began with.
pub spec fn value_read(level: [Entry], count: Int, first: Change) -> Text? {
  decreases max(count, 0)

  if not 0 < count <= level.size { return first.old_value }
  if level[count - 1].fields.first_where(shown => is_about(shown, first)) is some(shown) {
    return shown.new_value
  }

  value_read(level, count - 1, first)
}

pub spec fn is_first_in_field(changes: [Change], position: Int) -> Bool {
  0 <= position < changes.size
    and every earlier in 0..position { not is_same_field(changes[earlier], changes[position]) }
}

pub spec fn is_last_in_field(changes: [Change], position: Int) -> Bool {
  0 <= position < changes.size and every later in position + 1..changes.size {
    not is_same_field(changes[later], changes[position])
  }
}

// Whether an edit with these changes really put back what the `reverted` ones had replaced. Those
// are one other person's earlier changes to the same field. The edit began at the value that they
// left, and ended at a different one, which is what they'd found there.
pub spec fn puts_back(positions: [Size], reverted: [Size], changes: [Change]) -> Bool {
  opaque

  if positions.is_empty() or reverted.is_empty() { return false }
  first = changes.get(positions[0]) else return false
  last = changes.get(positions[positions.size - 1]) else return false
  their_first = changes.get(reverted[0]) else return false
  their_last = changes.get(reverted[reverted.size - 1]) else return false
  their_first.author != first.author
    and first.old_value == their_last.new_value
    and last.new_value == their_first.old_value
    and last.new_value != first.old_value
    and is_same_field(first, last)
    and every position in reverted {
      reverted[0] <= position <= reverted[reverted.size - 1] < positions[0]
        and is_same_field(changes[position], first)
        and changes[position].author == their_first.author
    }
}

// An edit only reverts work that was still standing. Since that work began, no third person has
// edited the field, and the edit's own author hasn't replaced the value that they now go back to.
// Edits that ended as they began don't count.
pub spec fn reverts_standing_work(edits: [Entry], changes: [Change]) -> Bool {
  every entry in edits {
    every other in edits {
      if entry.reverted.size > 0 and has_effect(other.changes, changes) {
        leaves_standing(other.changes[0], entry.reverted[0], entry.changes, changes)
      }
    }
  }
}

// Whether an edit with these changes ends at a different value from the one that it began at.
pub spec fn has_effect(positions: [Size], changes: [Change]) -> Bool {
  if positions.is_empty() { return false }
  first = changes.get(positions[0]) else return false
  last = changes.get(positions[positions.size - 1]) else return false
  first.old_value != last.new_value
}

// Whether the edit that began at `other` still lets the one with these `positions` revert the work
// that began at `work`.
pub spec fn leaves_standing(other: Int, work: Int, positions: [Size], changes: [Change]) -> Bool {
  if positions.is_empty() { return false }
  last = changes.get(positions[positions.size - 1]) else return false
  theirs = changes.get(work) else return false
  between = changes.get(other) else return false
  if work < other < positions[0] and is_same_field(between, last) {
    between.author == theirs.author
      or (between.author == last.author and between.old_value != last.new_value)
  } else {
    true
  }
}

// An entry that reverted one of an edit's changes reverted them all.
pub spec fn reverts_whole_edits(level: [Entry], edits: [Entry]) -> Bool {
  every entry in level {
    every theirs in edits {
      every position in theirs.changes {
        if entry.reverted.has(position) {
          every other in theirs.changes { entry.reverted.has(other) }
        }
      }
    }
  }
}

// An entry has reverted just what its parts have.
pub spec fn reverts_as_parts_do(level: [Entry], below: [Entry]) -> Bool {
  every entry in level {
    (every part in entry.parts {
      part < below.size and every position in below[part].reverted { entry.reverted.has(position) }
    })
      and every position in entry.reverted {
        any part in entry.parts { below[part].reverted.has(position) }
      }
  }
}

// No hidden change is said to have been reverted, and no entry that has one accuses anyone.
pub spec fn hidden_accuses_nobody(level: [Entry], changes: [Change], options: Options) -> Bool {
  opaque

  every entry in level {
    if entry.kind is :reversal(_) or not entry.reverted.is_empty() {
      are_not_hidden(entry.changes, changes, options)
        and are_not_hidden(entry.reverted, changes, options)
    }
  }
}

pub spec fn are_not_hidden(positions: [Size], changes: [Change], options: Options) -> Bool {
  every position in positions {
    position < changes.size and not is_hidden(changes[position].field, options)
  }
}

// All of an edit's changes are to one field of one record.
pub spec fn is_in_one_field(entry: Entry, changes: [Change]) -> Bool {
  every a in entry.changes {
    every b in entry.changes {
      a < changes.size and b < changes.size and is_same_field(changes[a], changes[b])
    }
  }
}

// What each action's kind says is true of every edit in it.
pub spec fn have_true_kinds(actions: [Entry], edits: [Entry], changes: [Change]) -> Bool {
  every action in actions {
    action.parts.size > 0 and every part in action.parts {
      part < edits.size
        and fits_kind(action.kind, edits[part].changes, edits[part].reverted, changes)
    }
  }
}

// Whether an edit with these changes, which undid the `reverted` ones, may be told as this kind.
pub spec fn fits_kind(kind: Kind, positions: [Size], reverted: [Size], changes: [Change]) -> Bool {
  if positions.is_empty() { return false }
  last = changes.get(positions[positions.size - 1]) else return false
  match kind {
    :session(record) => every position in positions {
      position < changes.size and changes[position].record == record
    }
    :bulk(field, value) => last.field == field and last.new_value == value
    :batch(_) => true
    :reversal(author) => reverted.size > 0 and every position in reverted {
      position < changes.size and changes[position].author == author
    }
    :field_edit | :stretch => false
  }
}

// A sensitive field that was changed and put straight back is told as part of a session.
pub spec fn tells_round_trips_as_sessions(
  actions: [Entry],
  edits: [Entry],
  changes: [Change],
  options: Options,
) -> Bool {
  every action in actions {
    every part in action.parts {
      if part < edits.size and is_sensitive_round_trip(edits[part].changes, changes, options) {
        action.kind is :session(_)
      }
    }
  }
}

// Whether an edit with these changes is to a sensitive field, and ends as it began, having held
// another value on the way.
pub spec fn is_sensitive_round_trip(
  positions: [Size],
  changes: [Change],
  options: Options,
) -> Bool {
  if positions.is_empty() { return false }
  first = changes.get(positions[0]) else return false
  is_sensitive(first.field, options)
    and not has_effect(positions, changes)
    and any position in positions {
      position < changes.size and changes[position].new_value != first.old_value
    }
}

// A bulk action only changes a sensitive field to the value that it names.
pub spec fn bulk_actions_name_sensitive_values(
  actions: [Entry],
  changes: [Change],
  options: Options,
) -> Bool {
  opaque

  every action in actions {
    if action.kind is :bulk(_, value) {
      has_only_sensitive_value(value, action.changes, changes, options)
    }
  }
}

// Whether none of these changes takes a sensitive field to any value but this one.
pub spec fn has_only_sensitive_value(
  value: Text?,
  positions: [Size],
  changes: [Change],
  options: Options,
) -> Bool {
  every position in positions {
    if changes.get(position) is some(change) and is_sensitive_change(change, options) {
      change.new_value == value
    }
  }
}

// Each batch's summary is true of its own changes, and has every sensitive field that they touched.
pub spec fn have_true_summaries(actions: [Entry], changes: [Change], options: Options) -> Bool {
  every action in actions {
    if action.kind is :batch(summary) {
      is_summary_of(summary, action.changes, changes, options)
        and names_sensitive(summary, action.changes, changes, options)
        and every listed in summary { listed.is_sensitive == is_sensitive(listed.field, options) }
    }
  }
}

pub spec fn names_sensitive(
  summary: [FieldSummary],
  positions: [Size],
  changes: [Change],
  options: Options,
) -> Bool {
  every position in positions {
    if position < changes.size and is_sensitive(changes[position].field, options) {
      any listed in summary { listed.field == changes[position].field }
    }
  }
}

// Whether this sums up each field that these changes changed, once, and no other but a
// sensitive one that they only saved. It leaves out those that are hidden.
pub spec fn is_summary_of(
  summary: [FieldSummary],
  positions: [Size],
  changes: [Change],
  options: Options,
) -> Bool {
  opaque

  changed = without_saves(positions, changes)
  summary.all_distinct(listed => listed.field)
    and (every position in changed {
      is_hidden(changes[position].field, options)
        or any listed in summary { listed.field == changes[position].field }
    })
    and every listed in summary {
      (is_field_summary_of(listed, changes_to_field(listed.field, changed, changes), changes)
          or is_summary_of_saves(listed, positions, changes))
        and not is_hidden(listed.field, options)
    }
}

// Whether this is flagged, has no records and no values, and names a field that these changes saved
// and never changed.
pub spec fn is_summary_of_saves(
  listed: FieldSummary,
  positions: [Size],
  changes: [Change],
) -> Bool {
  listed.is_sensitive
    and listed.record_count == 0
    and listed.values.is_empty()
    and (any position in positions {
      position < changes.size and changes[position].field == listed.field
    })
    and every position in positions {
      if position < changes.size and changes[position].field == listed.field {
        is_save(changes[position])
      }
    }
}

// Whether this names each value that these changes gave, once, and no other. Its counts are true,
// and the largest is first.
pub spec fn is_field_summary_of(listed: FieldSummary, in_field: [Size], changes: [Change]) -> Bool {
  opaque

  values = listed.values
  is_record_count(listed.record_count, in_field, changes)
    and values.all_distinct(counted => counted.value)
    and (every position in in_field {
      position < changes.size
        and any counted in values { counted.value == changes[position].new_value }
    })
    and (every counted in values {
      is_record_count(
        counted.record_count,
        changes_to_value(counted.value, in_field, changes),
        changes,
      )
    })
    and every b in 0..values.size {
      every a in 0..b { values[a].record_count >= values[b].record_count }
    }
}

// A *save* is a change whose old and new values are the same.
pub spec fn is_save(change: Change) -> Bool { change.old_value == change.new_value }

pub spec fn without_saves(positions: [Size], changes: [Change]) -> [Size] {
  positions.filter(position => position < changes.size and not is_save(changes[position]))
}

pub spec fn changes_to_field(field: Text, positions: [Size], changes: [Change]) -> [Size] {
  positions.filter(position => position < changes.size and changes[position].field == field)
}

pub spec fn changes_to_value(value: Text?, positions: [Size], changes: [Change]) -> [Size] {
  positions.filter(position => position < changes.size and changes[position].new_value == value)
}

// Whether there are some changes, and they're in just this many different records.
pub spec fn is_record_count(count: Int, positions: [Size], changes: [Change]) -> Bool {
  opaque

  positions.size > 0 and any records: [Text] {
    records.size == count and are_records_of(records, positions, changes)
  }
}

pub spec fn are_records_of(records: [Text], positions: [Size], changes: [Change]) -> Bool {
  records.all_distinct(record => record)
    and (every position in positions {
      position < changes.size and records.has(changes[position].record)
    })
    and every record in records {
      any position in positions { changes[position].record == record }
    }
}

// An entry's parts are different entries of the level below, which between them have just its
// changes.
pub spec fn expands_to(level: [Entry], below: [Entry]) -> Bool {
  every entry in level {
    is_ascending(entry.parts)
      and (every part in entry.parts {
        part < below.size and every position in below[part].changes { entry.changes.has(position) }
      })
      and every position in entry.changes {
        any part in entry.parts { part < below.size and below[part].changes.has(position) }
      }
  }
}

// These are entries of the level below, and each of the whole's changes is in just one of
// them. They have no other changes.
pub spec fn are_parts_of(parts: [Entry], whole: Entry, below: [Entry]) -> Bool {
  (every part in parts {
    below.has(part) and every position in part.changes { whole.changes.has(position) }
  })
    and (every position in whole.changes {
      any part in parts { part.changes.has(position) }
    })
    and every b in 0..parts.size {
      every a in 0..b {
        every position in parts[a].changes { not parts[b].changes.has(position) }
      }
    }
}

pub spec fn is_action(kind: Kind) -> Bool {
  kind is :session(_) | :bulk(_, _) | :batch(_) | :reversal(_)
}
