// Rule 8: what a batch's summary says. These are only about actions.
part of rules

// Each batch's summary is true of its own changes, and has every sensitive field that they touched.
pub spec fn have_true_summaries(actions: [Entry], changes: [Change], options: Options) -> Bool {
  every action in actions {
    if action.kind is :batch(summary) { is_true_summary(summary, action.changes, changes, options) }
  }
}

pub spec fn is_true_summary(
  summary: [FieldSummary],
  positions: [Size],
  changes: [Change],
  options: Options,
) -> Bool {
  is_summary_of(summary, positions, changes, options)
    and names_sensitive(summary, positions, changes, options)
    and every listed in summary { listed.is_sensitive == is_sensitive(listed.field, options) }
}

pub spec fn names_sensitive(
  summary: [FieldSummary],
  positions: [Size],
  changes: [Change],
  options: Options,
) -> Bool {
  every position in positions {
    if position < changes.size and is_sensitive(changes[position].field, options) {
      any listed in summary { listed.field == changes[position].field }
    }
  }
}

// Whether this sums up each field that was changed, once, and no other but a sensitive one that was
// only saved. It leaves out those that are hidden.
pub spec fn is_summary_of(
  summary: [FieldSummary],
  positions: [Size],
  changes: [Change],
  options: Options,
) -> Bool {
  opaque

  changed = without_saves(positions, changes)
  summary.all_distinct(listed => listed.field)
    and (every position in changed {
      is_hidden(changes[position].field, options)
        or any listed in summary { listed.field == changes[position].field }
    })
    and every listed in summary {
      is_listed_truly(listed, positions, changes) and not is_hidden(listed.field, options)
    }
}

// Whether this is true of what these changes did to its field.
pub spec fn is_listed_truly(listed: FieldSummary, positions: [Size], changes: [Change]) -> Bool {
  opaque

  changed = changes_to_field(listed.field, without_saves(positions, changes), changes)
  is_field_summary_of(listed, changed, changes) or is_summary_of_saves(listed, positions, changes)
}

// Whether this is flagged, has no records and no values, and names a field that these changes saved
// and never changed.
pub spec fn is_summary_of_saves(
  listed: FieldSummary,
  positions: [Size],
  changes: [Change],
) -> Bool {
  listed.is_sensitive
    and listed.record_count == 0
    and listed.values.is_empty()
    and (any position in positions {
      position < changes.size and changes[position].field == listed.field
    })
    and every position in positions {
      if position < changes.size and changes[position].field == listed.field {
        is_save(changes[position])
      }
    }
}

// Whether this has the true counts of these changes' records and values.
pub spec fn is_field_summary_of(listed: FieldSummary, in_field: [Size], changes: [Change]) -> Bool {
  is_record_count(listed.record_count, in_field, changes)
    and are_value_counts_of(listed.values, in_field, changes)
}

// Whether this names each value that these changes gave, once, and no other. Its counts are true,
// and the largest is first.
pub spec fn are_value_counts_of(values: [ValueCount], in_field: [Size], changes: [Change]) -> Bool {
  opaque

  values.all_distinct(counted => counted.value)
    and (every position in in_field {
      position < changes.size
        and any counted in values { counted.value == changes[position].new_value }
    })
    and (every counted in values {
      is_record_count(
        counted.record_count,
        changes_to_value(counted.value, in_field, changes),
        changes,
      )
    })
    and every b in 0..values.size {
      every a in 0..b { values[a].record_count >= values[b].record_count }
    }
}

pub spec fn changes_to_field(field: Text, positions: [Size], changes: [Change]) -> [Size] {
  positions.filter(position => position < changes.size and changes[position].field == field)
}

pub spec fn changes_to_value(value: Text?, positions: [Size], changes: [Change]) -> [Size] {
  positions.filter(position => position < changes.size and changes[position].new_value == value)
}

// Whether there are some changes, and they're in just this many different records.
pub spec fn is_record_count(count: Int, positions: [Size], changes: [Change]) -> Bool {
  opaque

  positions.size > 0 and any records: [Text] {
    records.size == count and are_records_of(records, positions, changes)
  }
}

pub spec fn are_records_of(records: [Text], positions: [Size], changes: [Change]) -> Bool {
  records.all_distinct(record => record)
    and (every position in positions {
      position < changes.size and records.has(changes[position].record)
    })
    and every record in records {
      any position in positions { changes[position].record == record }
    }
}
