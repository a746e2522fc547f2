// Sums up a batch, so that a caller can word it without going through its changes.
//
// A *save* is a change whose old and new values are the same.
part summary_lemmas

import ./rules {
  are_hidden_alike, are_records_of, are_value_counts_of, changes_to_field, changes_to_value,
  is_field_summary_of, is_hidden, is_listed_truly, is_record_count, is_save, is_sensitive,
  is_true_summary, without_saves,
}
import ./timeline { Change, Timeline }

// What a batch did to the field of this name, in whichever records.
pub data FieldSummary {
  field: Text,
  is_sensitive: Bool,
  // The number of different records in which it was changed. It's 0 for a sensitive field that was
  // only saved.
  record_count: Size,
  // Every value that it was changed to, even one that was later replaced. The one with the most
  // records is first, and ties are in the order that they first appeared.
  values: List<ValueCount>,
}

// A value, and the number of different records that were changed to it.
pub data ValueCount { value: Text?, record_count: Size }

// Lists the fields in the order that they were first changed, and then the sensitive ones that were
// only saved. A batch of hidden changes has nothing to list.
pub fn summarize(timeline: Timeline, positions: [Size]) -> List<FieldSummary> {
  proved require timeline.has_positions(positions)
  proved require are_hidden_alike(positions, timeline.changes, timeline.options)
  claim is_true_summary(result, positions, timeline.changes, timeline.options)

  if timeline.is_hidden(positions[0]) { return [] }
  listable = worth_listing(timeline, positions)
  by_field = split_by(timeline, listable, change => change.field)
  summary = by_field.map(in_field => summarize_field(timeline, in_field))
  proof summary_is_true(summary, by_field, listable, positions, timeline)
  summary
}

// Returns the changes that earn their field a place in the summary, in the summary's order. A log
// may mask a secret as "***" to "***", so a sensitive field's save could really be a change.
fn worth_listing(timeline: Timeline, positions: [Size]) -> List<Size> {
  proved require timeline.has_positions(positions)
  claim are_worth_listing(result, positions, timeline)

  changed = timeline.without_saves(positions)
  saved =
    positions.filter(position => timeline.is_sensitive(position) and timeline.is_save(position))

  prove every position in positions {
    if is_worth_listing(position, timeline) { changed.has(position) or saved.has(position) }
  }

  changed + saved
}

// Saves aren't counted, so a field that has nothing else gets no records and no values.
fn summarize_field(timeline: Timeline, in_field: [Size]) -> FieldSummary {
  proved require timeline.has_positions(in_field)
  claim sums_up_field(result, in_field, timeline)

  changed = timeline.without_saves(in_field)
  FieldSummary {
    field: timeline.first_of(in_field).field,
    is_sensitive: timeline.is_sensitive(in_field[0]),
    record_count: count_records(timeline, changed),
    values: count_values(timeline, changed),
  }
}

// Lists each value that these changes gave, with the one that has the most records first.
fn count_values(timeline: Timeline, positions: [Size]) -> List<ValueCount> {
  proved require every position in positions { position < timeline.changes.size }
  claim are_value_counts_of(result, positions, timeline.changes)
  claim if positions.is_empty() { result.is_empty() }

  by_value = split_by(timeline, positions, change => change.new_value)
  var values = by_value.map(to_value => ValueCount {
    value: timeline.first_of(to_value).new_value,
    record_count: count_records(timeline, to_value),
  })

  values.sort_by(counted => -counted.record_count)
  values
}

// Puts the changes that have the same key together, in the order that the keys first appear.
fn split_by<K: Key + Copy + Owned>(
  timeline: Timeline,
  positions: [Size],
  key: pure fn(Change) -> K,
) -> List<List<Size>> {
  spec changes = timeline.changes

  proved require every position in positions { position < changes.size }
  claim every alike in result {
    timeline.has_positions(alike)
      and alike == positions.filter(position => {
        position < changes.size and key(changes[position]) == key(changes[alike[0]])
      })
  }

  claim every position in positions {
    any alike in result { alike.has(position) }
  }

  claim if positions.is_empty() { result.is_empty() }
  claim result.all_distinct(alike => key(changes[alike[0]]))

  positions.group_by(position => key(timeline.changes[position])).values()
}

fn count_records(timeline: Timeline, positions: [Size]) -> Size {
  proved require every position in positions { position < timeline.changes.size }
  claim if positions.is_empty() {
    result == 0
  } else {
    is_record_count(result, positions, timeline.changes)
  }

  records = Set.of(positions.map(position => timeline.changes[position].record))
  prove are_records_of(records.keys(), positions, timeline.changes)
  records.size
}
