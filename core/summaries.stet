// Sums up a batch, so that a caller can word it without going through its changes.
import ./rules {
  are_records_of, changes_to_field, changes_to_value, is_field_summary_of, is_hidden,
  is_record_count, is_sensitive, is_summary_of, names_sensitive,
}
import ./timeline { Timeline }

// What a batch did to the field of this name, in whichever records.
pub data FieldSummary {
  field: Text,
  is_sensitive: Bool,
  // The number of different records in which it was changed. It's 0 for a sensitive field that was
  // only saved.
  record_count: Size,
  // Every value that it was changed to, even one that was later replaced. The one with the most
  // records is first, and ties are in the order that they first appeared.
  values: List<ValueCount>,
}

// A value, and the number of different records that were changed to it.
pub data ValueCount { value: Text?, record_count: Size }

// Lists the fields in the order that they were first changed, and then the sensitive ones that were
// only saved. A batch of hidden changes has nothing to list.
pub fn summarize(timeline: Timeline, positions: [Size]) -> List<FieldSummary> {
  proved require timeline.has_positions(positions)
  proved require every position in positions {
    is_hidden(timeline.changes[position].field, timeline.options)
      == is_hidden(timeline.changes[positions[0]].field, timeline.options)
  }

  claim is_summary_of(result, positions, timeline.changes, timeline.options)
  claim every listed in result {
    listed.is_sensitive == is_sensitive(listed.field, timeline.options)
  }

  claim names_sensitive(result, positions, timeline.changes, timeline.options)

  if timeline.is_hidden(positions[0]) { return [] }
  changed = summarize_changes(timeline, timeline.without_saves(positions))

  // A log may mask a secret as "***" to "***", so a save could really have changed it.
  saved = sensitive_fields_in(timeline, positions, Set.of(changed.map(listed => listed.field)))
  changed
    + saved.map(field => FieldSummary { field, is_sensitive: true, record_count: 0, values: [] })
}

fn summarize_changes(timeline: Timeline, real: [Size]) -> List<FieldSummary> {
  proved require every position in real { position < timeline.changes.size }

  spec changes = timeline.changes
  claim result.all_distinct(listed => listed.field)
  claim every position in real {
    any listed in result { listed.field == changes[position].field }
  }

  claim every listed in result {
    is_field_summary_of(listed, changes_to_field(listed.field, real, changes), changes)
      and listed.is_sensitive == is_sensitive(listed.field, timeline.options)
  }

  claim every listed in result {
    any position in real { changes[position].field == listed.field }
  }

  split_by_field(timeline, real).map(in_field => summarize_field(timeline, in_field))
}

// Names the sensitive fields that these changes touch, but for some, in the order that they first
// do.
fn sensitive_fields_in(timeline: Timeline, positions: [Size], but_for: Set<Text>) -> List<Text> {
  proved require timeline.has_positions(positions)
  claim result.all_distinct(field => field)
  claim every field in result {
    is_sensitive(field, timeline.options)
      and not but_for.has(field)
      and any position in positions { timeline.changes[position].field == field }
  }

  claim every position in positions {
    field = timeline.changes[position].field
    if is_sensitive(field, timeline.options) { but_for.has(field) or result.has(field) }
  }

  var fields = Set<Text>()
  for at, position in positions {
    invariant every name in fields {
      is_sensitive(name, timeline.options) and not but_for.has(name)
    }

    invariant every name in fields {
      any done in positions { timeline.changes[done].field == name }
    }

    invariant every done in positions[..at] {
      name = timeline.changes[done].field
      if is_sensitive(name, timeline.options) { but_for.has(name) or fields.has(name) }
    }

    field = timeline.changes[position].field
    if timeline.is_sensitive(position) and not but_for.has(field) { fields.add(field) }
  }

  fields.keys()
}

fn split_by_field(timeline: Timeline, positions: [Size]) -> List<List<Size>> {
  proved require every position in positions { position < timeline.changes.size }
  claim every in_field in result {
    timeline.has_positions(in_field)
      and in_field
        == changes_to_field(timeline.changes[in_field[0]].field, positions, timeline.changes)
  }

  claim every position in positions {
    any in_field in result { in_field.has(position) }
  }

  claim result.all_distinct(in_field => timeline.changes[in_field[0]].field)

  positions.group_by(position => timeline.changes[position].field).values()
}

fn summarize_field(timeline: Timeline, in_field: [Size]) -> FieldSummary {
  proved require timeline.has_positions(in_field)
  claim is_field_summary_of(result, in_field, timeline.changes)
  claim result.field == timeline.first_of(in_field).field
  claim result.is_sensitive == is_sensitive(result.field, timeline.options)

  var values = split_by_value(timeline, in_field).map(to_value => ValueCount {
    value: timeline.first_of(to_value).new_value,
    record_count: count_records(timeline, to_value),
  })

  values.sort_by(counted => -counted.record_count)
  FieldSummary {
    field: timeline.first_of(in_field).field,
    is_sensitive: timeline.is_sensitive(in_field[0]),
    record_count: count_records(timeline, in_field),
    values,
  }
}

fn split_by_value(timeline: Timeline, positions: [Size]) -> List<List<Size>> {
  proved require timeline.has_positions(positions)
  claim every to_value in result {
    timeline.has_positions(to_value)
      and to_value
        == changes_to_value(timeline.changes[to_value[0]].new_value, positions, timeline.changes)
  }

  claim every position in positions {
    any to_value in result { to_value.has(position) }
  }

  claim result.all_distinct(to_value => timeline.changes[to_value[0]].new_value)

  positions.group_by(position => timeline.changes[position].new_value).values()
}

fn count_records(timeline: Timeline, positions: [Size]) -> Size {
  proved require timeline.has_positions(positions)
  claim is_record_count(result, positions, timeline.changes)

  records = Set.of(positions.map(position => timeline.changes[position].record))
  prove are_records_of(records.keys(), positions, timeline.changes)
  records.size
}
