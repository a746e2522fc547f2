// Sums up a batch, so that a caller can word it without going through its changes.
import ./timeline { Timeline }

// What a batch did to the field of this name, in whichever records.
pub data FieldSummary {
  field: Text,
  is_sensitive: Bool,
  // The number of different records in which it was changed.
  record_count: Size,
  // Every value that it was changed to, even one that was later replaced. The one with the most
  // records is first, and ties are in the order that they first appeared.
  values: List<ValueCount>,
}

// A value, and the number of different records that were changed to it.
pub data ValueCount { value: Text?, record_count: Size }

// Lists the fields in the order that they were first changed. A change whose old and new values are
// the same is ignored.
pub fn summarize(
  timeline: Timeline,
  positions: [Size],
  sensitive_fields: Set<Text>,
) -> List<FieldSummary> {
  proved require timeline.has_positions(positions)

  changes = timeline.changes
  positions
    .filter(position => changes[position].old_value != changes[position].new_value)
    .group_by(position => changes[position].field)
    .values()
    .map(in_field => summarize_field(timeline, in_field, sensitive_fields))
}

fn summarize_field(
  timeline: Timeline,
  in_field: [Size],
  sensitive_fields: Set<Text>,
) -> FieldSummary {
  proved require timeline.has_positions(in_field)

  field = timeline.first_of(in_field).field
  var values = in_field
    .group_by(position => timeline.changes[position].new_value)
    .values()
    .map(to_value => ValueCount {
      value: timeline.first_of(to_value).new_value,
      record_count: count_records(timeline, to_value),
    })

  values.sort_by(counted => -counted.record_count)
  FieldSummary {
    field,
    is_sensitive: sensitive_fields.has(field),
    record_count: count_records(timeline, in_field),
    values,
  }
}

// These changes are all to one field, so each of their cells is in a different record.
fn count_records(timeline: Timeline, positions: [Size]) -> Size {
  proved require timeline.has_positions(positions)

  Set.of(positions.map(position => timeline.cells[position])).size
}
