// Proves that a summary is true if each of its fields is. There's no code here.
part of summaries

spec fn is_worth_listing(position: Int, timeline: Timeline) -> Bool {
  timeline.changes.get(position) is some(change)
    and (not is_save(change) or is_sensitive(change.field, timeline.options))
}

// Whether `listable` has just those of the positions that are worth listing.
spec fn are_worth_listing(listable: [Size], positions: [Size], timeline: Timeline) -> Bool {
  (every position in listable {
    positions.has(position) and is_worth_listing(position, timeline)
  })
    and every position in positions {
      if is_worth_listing(position, timeline) { listable.has(position) }
    }
}

// Whether `in_field` has just those of the positions that are worth listing under some one field.
spec fn has_one_field_of(in_field: [Size], positions: [Size], timeline: Timeline) -> Bool {
  opaque

  if not timeline.has_positions(in_field) { return false }
  field = timeline.changes[in_field[0]].field
  (every position in in_field {
    positions.has(position)
      and is_worth_listing(position, timeline)
      and timeline.changes[position].field == field
  })
    and every position in positions {
      if is_worth_listing(position, timeline) and timeline.changes[position].field == field {
        in_field.has(position)
      }
    }
}

// Whether this names these changes' field, and counts those that aren't saves.
spec fn sums_up_field(listed: FieldSummary, in_field: [Size], timeline: Timeline) -> Bool {
  if not timeline.has_positions(in_field) { return false }
  changed = without_saves(in_field, timeline.changes)
  listed.field == timeline.changes[in_field[0]].field
    and listed.is_sensitive == is_sensitive(listed.field, timeline.options)
    and if changed.is_empty() {
      listed.record_count == 0 and listed.values.is_empty()
    } else {
      is_field_summary_of(listed, changed, timeline.changes)
    }
}

proof fn summary_is_true(
  summary: [FieldSummary],
  by_field: [List<Size>],
  listable: [Size],
  positions: [Size],
  timeline: Timeline,
) {
  spec changes = timeline.changes

  require timeline.has_positions(positions), summary.size == by_field.size
  require every position in positions { not is_hidden(changes[position].field, timeline.options) }
  require are_worth_listing(listable, positions, timeline)
  require every in_field in by_field {
    timeline.has_positions(in_field)
      and in_field == changes_to_field(changes[in_field[0]].field, listable, changes)
  }

  require every index, listed in summary { sums_up_field(listed, by_field[index], timeline) }
  require summary.all_distinct(listed => listed.field)
  require every position in listable {
    any in_field in by_field { in_field.has(position) }
  }

  claim is_true_summary(summary, positions, changes, timeline.options)

  prove every in_field in by_field { has_one_field_of(in_field, positions, timeline) }

  prove every index, listed in summary {
    is_listed_truly(listed, positions, changes) and not is_hidden(listed.field, timeline.options)
  } by {
    field_is_listed_truly(listed, by_field[index], positions, timeline)
  }
}

// What's true of a field's changes that are worth listing is true of all that the batch did to it.
proof fn field_is_listed_truly(
  listed: FieldSummary,
  in_field: [Size],
  positions: [Size],
  timeline: Timeline,
) {
  spec changes = timeline.changes

  require timeline.has_positions(positions), has_one_field_of(in_field, positions, timeline)
  require sums_up_field(listed, in_field, timeline)

  claim is_listed_truly(listed, positions, changes)

  ours = without_saves(in_field, changes)
  theirs = changes_to_field(listed.field, without_saves(positions, changes), changes)
  if ours.is_empty() { return }

  has_same_changes(in_field, positions, timeline)
  field_summary_ignores_order(listed, ours, theirs, changes)
}

// Apart from saves, all of a field's changes are worth listing.
proof fn has_same_changes(in_field: [Size], positions: [Size], timeline: Timeline) {
  spec changes = timeline.changes

  require timeline.has_positions(in_field), has_one_field_of(in_field, positions, timeline)

  spec field = changes[in_field[0]].field
  spec changed = without_saves(positions, changes)
  spec ours = without_saves(in_field, changes)
  spec theirs = changes_to_field(field, changed, changes)
  claim have_same_items(ours, theirs)

  prove every position in ours {
    positions.has(position) and not is_save(changes[position]) and changes[position].field == field
  }
}

proof fn field_summary_ignores_order(
  listed: FieldSummary,
  a: [Size],
  b: [Size],
  changes: [Change],
) {
  require have_same_items(a, b), is_field_summary_of(listed, a, changes)
  claim is_field_summary_of(listed, b, changes)

  prove every counted in listed.values {
    is_record_count(counted.record_count, changes_to_value(counted.value, b, changes), changes)
  } by {
    value_count_ignores_order(counted, a, b, changes)
  }
}

proof fn value_count_ignores_order(counted: ValueCount, a: [Size], b: [Size], changes: [Change]) {
  spec of_a = changes_to_value(counted.value, a, changes)
  spec of_b = changes_to_value(counted.value, b, changes)

  require have_same_items(a, b), is_record_count(counted.record_count, of_a, changes)

  claim is_record_count(counted.record_count, of_b, changes)

  prove every position in of_a {
    b.has(position) and changes[position].new_value == counted.value
  }

  prove every position in of_b {
    a.has(position) and changes[position].new_value == counted.value
  }
}

spec fn have_same_items(a: [Size], b: [Size]) -> Bool {
  (every position in a { b.has(position) }) and every position in b { a.has(position) }
}
