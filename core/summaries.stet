// Sums up a batch, so that a caller can word it without going through its changes.
import ./rules {
  are_records_of, changes_to_field, changes_to_value, is_field_summary_of, is_matched,
  is_record_count, is_summary_of, names_sensitive,
}
import ./timeline { Timeline }

// What a batch did to the field of this name, in whichever records.
pub data FieldSummary {
  field: Text,
  is_sensitive: Bool,
  // The number of different records in which it was changed. It's 0 for a sensitive field that was
  // only saved.
  record_count: Size,
  // Every value that it was changed to, even one that was later replaced. The one with the most
  // records is first, and ties are in the order that they first appeared.
  values: List<ValueCount>,
}

// A value, and the number of different records that were changed to it.
pub data ValueCount { value: Text?, record_count: Size }

// Lists the fields that aren't hidden, in the order that they were first changed. A change whose
// old and new values are the same isn't counted. Then come the sensitive fields that only had
// those.
pub fn summarize(timeline: Timeline, positions: [Size]) -> List<FieldSummary> {
  proved require timeline.has_positions(positions)
  claim is_summary_of(result, positions, timeline.changes, timeline.hidden_fields)
  claim every listed in result {
    listed.is_sensitive == is_matched(listed.field, timeline.sensitive_fields)
  }

  claim names_sensitive(result, positions, timeline.changes, timeline.sensitive_fields)

  changed = split_by_field(timeline, timeline.without_saves(positions))
    .filter(in_field => not timeline.is_hidden(in_field[0]))
    .map(in_field => summarize_field(timeline, in_field))
  changed + summarize_saves(timeline, positions)
}

// Lists the sensitive fields that were only saved, in the order that they first were. A log may
// mask a secret as "***" to "***", so one of these could really have changed.
fn summarize_saves(timeline: Timeline, positions: [Size]) -> List<FieldSummary> {
  proved require timeline.has_positions(positions)

  split_by_field(timeline, positions.filter(position => timeline.is_sensitive(position)))
    .filter(in_field => timeline.without_saves(in_field).is_empty())
    .map(in_field => FieldSummary {
      field: timeline.first_of(in_field).field,
      is_sensitive: true,
      record_count: 0,
      values: [],
    })
}

fn split_by_field(timeline: Timeline, positions: [Size]) -> List<List<Size>> {
  proved require every position in positions { position < timeline.changes.size }
  claim every in_field in result {
    timeline.has_positions(in_field)
      and in_field
        == changes_to_field(timeline.changes[in_field[0]].field, positions, timeline.changes)
  }

  claim every position in positions {
    any in_field in result { in_field.has(position) }
  }

  claim result.all_distinct(in_field => timeline.changes[in_field[0]].field)

  positions.group_by(position => timeline.changes[position].field).values()
}

fn summarize_field(timeline: Timeline, in_field: [Size]) -> FieldSummary {
  proved require timeline.has_positions(in_field)
  claim is_field_summary_of(result, in_field, timeline.changes)
  claim result.field == timeline.first_of(in_field).field
  claim result.is_sensitive == is_matched(result.field, timeline.sensitive_fields)

  var values = split_by_value(timeline, in_field).map(to_value => ValueCount {
    value: timeline.first_of(to_value).new_value,
    record_count: count_records(timeline, to_value),
  })

  values.sort_by(counted => -counted.record_count)
  FieldSummary {
    field: timeline.first_of(in_field).field,
    is_sensitive: timeline.is_sensitive(in_field[0]),
    record_count: count_records(timeline, in_field),
    values,
  }
}

fn split_by_value(timeline: Timeline, positions: [Size]) -> List<List<Size>> {
  proved require timeline.has_positions(positions)
  claim every to_value in result {
    timeline.has_positions(to_value)
      and to_value
        == changes_to_value(timeline.changes[to_value[0]].new_value, positions, timeline.changes)
  }

  claim every position in positions {
    any to_value in result { to_value.has(position) }
  }

  claim result.all_distinct(to_value => timeline.changes[to_value[0]].new_value)

  positions.group_by(position => timeline.changes[position].new_value).values()
}

fn count_records(timeline: Timeline, positions: [Size]) -> Size {
  proved require timeline.has_positions(positions)
  claim is_record_count(result, positions, timeline.changes)

  records = Set.of(positions.map(position => timeline.changes[position].record))
  prove are_records_of(records.keys(), positions, timeline.changes)
  records.size
}
