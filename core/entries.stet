// Describes a group of changes as an entry that's ready to be worded.
import ./grouping { Grouping }
import ./options { Options }
import ./rules {
  are_different_fields, are_first_and_last, credits_authors, expands_to, has_all_news,
  has_each_change_once, has_true_times_and_records, is_about, is_ascending, is_hidden,
  is_in_starting_order, is_news, is_sensitive, keeps_authors_apart, keeps_hidden_apart,
  shows_as_sensitive, shows_none_hidden, shows_sensitive, shows_sensitive_values, shows_true_values,
  sums_up, tells_sensitive_changes, tells_the_truth, without_saves,
}
import ./story { story_is_true }
import ./summaries { FieldSummary }
import ./timeline { Change, Timeline }

pub type Kind =
  // A burst of changes to one field of one record, such as typing a title.
  | field_edit
  // One sitting's work on this record.
  | session(Text)
  // Setting this field to this value across many records.
  | bulk(Text, Text?)
  // One job across many records, with this summary of its changes.
  | batch(List<FieldSummary>)
  // Undoing this other author's work, in one record or many.
  | reversal(Text)
  // All that one author did in a stretch of time, in any records.
  | stretch

// Changes are given by their positions in `History.changes`, oldest first.
pub data Entry {
  kind: Kind,
  author: Text,
  // The times of its first and last changes.
  start: Moment,
  end: Moment,
  // Every record that it touched, in the order that it first did.
  records: List<Text>,
  // What it did to each field. One that ended as it began is left out, unless it's sensitive or
  // follows a change that's missing from the log. A hidden one is always left out. So an entry with
  // no fields has no news.
  fields: List<FieldChange>,
  // All of its changes, including those that `fields` leaves out.
  changes: List<Size>,
  // Other authors' changes that it undid. None is to a hidden field.
  reverted: List<Size>,
  // The entries that it was merged from, as indexes into the next level down. An edit has none.
  parts: List<Size>,
}

// What one entry did to one field of one record. The two values are only equal if it's sensitive,
// or if the log is missing the change that gave it that value.
pub data FieldChange {
  record: Text,
  field: Text,
  old_value: Text?,
  new_value: Text?,
  is_sensitive: Bool,
  // If it's sensitive, each value that the entry changed it to, in order and with repeats. A save
  // that left it as it was adds none. Any other field has none.
  values: List<Text?>,
  changes: List<Size>,
}

// Whether there's an entry for each group, with its changes and its parts.
pub spec fn describes(level: [Entry], grouping: Grouping) -> Bool {
  level.size == grouping.groups.size and every group, entry in level {
    entry.changes == grouping.groups[group] and entry.parts == grouping.parts[group]
  }
}

// Whether an entry's `reverted` has what its changes undid and nothing else, oldest first.
pub spec fn lists_undone(entry: Entry, undone: [List<Size>]) -> Bool {
  are_undone_by(entry.reverted, entry.changes, undone)
}

pub spec fn are_undone_by(reverted: [Size], positions: [Size], undone: [List<Size>]) -> Bool {
  (every position in positions {
    position < undone.size and every theirs in undone[position] { reverted.has(theirs) }
  })
    and (every theirs in reverted {
      any position in positions { undone[position].has(theirs) }
    })
    and every b in 0..reverted.size {
      every a in 0..b { reverted[a] <= reverted[b] }
    }
}

// Entries nest as the groups that they describe do.
pub proof fn entries_nest(level: [Entry], grouping: Grouping, below: [Entry], finer: Grouping) {
  require describes(level, grouping), describes(below, finer), grouping.is_merged_from(finer)
  claim expands_to(level, below)
}

// The kinds of a level whose entries all have the same one.
pub fn all_of_kind(grouping: Grouping, kind: Kind) -> List<Kind> {
  List.filled(grouping.groups.size, kind)
}

// Describes each group, as an entry of the kind that `kinds` has for it.
pub fn describe_all(
  timeline: Timeline,
  grouping: Grouping,
  undone: [List<Size>],
  kinds: [Kind],
) -> List<Entry> {
  proved require grouping.is_faithful_to(timeline) and undone.size == timeline.changes.size
  proved require kinds.size == grouping.groups.size
  claim describes(result, grouping)
  claim every group, entry in result { entry.kind == kinds[group] }
  claim every entry in result { lists_undone(entry, undone) }
  claim has_each_change_once(result, timeline.changes) and is_in_starting_order(result)
  claim keeps_authors_apart(result, timeline.changes)
  claim tells_sensitive_changes(result, timeline.changes, timeline.options)
  claim credits_authors(result, timeline.changes)
  claim tells_the_truth(result, timeline.changes, timeline.options)
  claim shows_none_hidden(result, timeline.options)
  claim keeps_hidden_apart(result, timeline.changes, timeline.options)

  var level = List<Entry>()
  for group, positions in grouping.groups {
    invariant level.size == group
    invariant every done, entry in level {
      entry.changes == grouping.groups[done]
        and entry.parts == grouping.parts[done]
        and entry.kind == kinds[done]
        and describes_own_changes(entry, undone, timeline)
    }

    parts = grouping.parts[group]
    level.push(describe(timeline, positions, parts, kinds[group], undone))
  }

  proof sensitive_values_are_shown(level, timeline.changes, timeline.options)
  proof story_is_true(level, grouping, timeline)
  level
}

proof fn sensitive_values_are_shown(level: [Entry], changes: [Change], options: Options) {
  require shows_sensitive(level, changes, options), shows_true_values(level, changes)
  claim shows_sensitive_values(level, changes, options)

  prove every entry in level {
    every shown in entry.fields {
      every position in without_saves(shown.changes, changes) {
        if shown.is_sensitive { shown.values.has(changes[position].new_value) }
      }
    }
  }
}

// What's true of an entry by itself, whatever else its level has.
spec fn describes_own_changes(entry: Entry, undone: [List<Size>], timeline: Timeline) -> Bool {
  changes = timeline.changes
  options = timeline.options
  lists_undone(entry, undone)
    and has_true_times_and_records(entry, changes)
    and entry.author == changes[entry.changes[0]].author
    and (every position in entry.changes {
      if is_sensitive(changes[position].field, options) {
        shows_as_sensitive(entry.fields, position, changes[position])
      }
    })
    and are_different_fields(entry.fields)
    and has_all_news(entry.fields, entry.changes, changes, options)
    and every shown in entry.fields {
      sums_up(shown, entry.changes, changes)
        and shown.is_sensitive == is_sensitive(shown.field, options)
        and is_news(shown, changes)
        and not is_hidden(shown.field, options)
    }
}

fn describe(
  timeline: Timeline,
  positions: [Size],
  parts: [Size],
  kind: Kind,
  undone: [List<Size>],
) -> Entry {
  proved require timeline.has_positions(positions) and is_ascending(positions)
  proved require undone.size == timeline.changes.size
  claim result.changes == positions and result.parts == parts and result.kind == kind
  claim describes_own_changes(result, undone, timeline)

  touched = touched_fields(timeline, positions)
  prove every first in positions {
    every last in positions {
      every shown in touched {
        if are_first_and_last(first, last, positions, timeline.changes)
            and is_about(shown, timeline.changes[first]) {
          shown.changes[0] == first and shown.changes[shown.changes.size - 1] == last
        }
      }
    }
  }

  prove every position in positions {
    if is_sensitive(timeline.changes[position].field, timeline.options) {
      shows_as_sensitive(touched, position, timeline.changes[position])
    }
  }

  prove every shown in touched {
    positions.has(shown.changes[0]) and timeline.changes[shown.changes[0]].record == shown.record
  }

  fields = news_in(timeline, touched)

  // Without these, the claim takes a long search, which an importer would have to repeat.
  prove has_all_news(fields, positions, timeline.changes, timeline.options)
  prove every position in positions {
    if is_sensitive(timeline.changes[position].field, timeline.options) {
      shows_as_sensitive(fields, position, timeline.changes[position])
    }
  }

  Entry {
    kind,
    author: timeline.first_of(positions).author,
    start: timeline.first_of(positions).time,
    end: timeline.last_of(positions).time,
    records: records_of(touched),
    fields,
    changes: positions,
    reverted: reverted_by(positions, undone),
    parts,
  }
}

fn reverted_by(positions: [Size], undone: [List<Size>]) -> List<Size> {
  proved require every position in positions { position < undone.size }
  claim are_undone_by(result, positions, undone)

  positions.flat_map(position => undone[position]).sorted()
}

fn records_of(fields: [FieldChange]) -> List<Text> {
  claim result.all_distinct(record => record)
  claim every field in fields { result.has(field.record) }
  claim every record in result {
    any field in fields { field.record == record }
  }

  Set.of(fields.map(field => field.record)).keys()
}

// Leaves out the fields that are hidden, or tell the reader nothing. After a missing change, even
// one that ended as it began has a value that they haven't been told of, and they'd go on believing
// the one before.
fn news_in(timeline: Timeline, fields: [FieldChange]) -> List<FieldChange> {
  proved require every field in fields {
    timeline.has_positions(field.changes) and is_about(field, timeline.changes[field.changes[0]])
  }

  proved require are_different_fields(fields)
  claim are_different_fields(result)
  claim every field in result {
    fields.has(field)
      and is_news(field, timeline.changes)
      and not is_hidden(field.field, timeline.options)
  }

  claim every field in fields {
    if is_news(field, timeline.changes) and not is_hidden(field.field, timeline.options) {
      result.has(field)
    }
  }

  fields.filter(field => {
    tells_something = field.is_sensitive
      or field.old_value != field.new_value
      or timeline.follows_missing_change[field.changes[0]]
    tells_something and not timeline.is_hidden(field.changes[0])
  })
}

// Sums up what these changes did to each cell, even if that was nothing in the end.
fn touched_fields(timeline: Timeline, positions: [Size]) -> List<FieldChange> {
  proved require timeline.has_positions(positions) and is_ascending(positions)
  claim are_different_fields(result)
  claim every shown in result {
    sums_up(shown, positions, timeline.changes)
      and shown.is_sensitive == is_sensitive(shown.field, timeline.options)
  }

  claim every position in positions {
    any shown in result { is_about(shown, timeline.changes[position]) }
  }

  split_by_cell(timeline, positions).map(in_cell => sum_up(timeline, in_cell))
}

fn split_by_cell(timeline: Timeline, positions: [Size]) -> List<List<Size>> {
  proved require timeline.has_positions(positions) and is_ascending(positions)
  claim every in_cell in result { is_one_cell_of(timeline, positions, in_cell) }
  claim every position in positions {
    any in_cell in result { in_cell.has(position) }
  }

  claim every b in 0..result.size {
    every a in 0..b { timeline.cells[result[a][0]] != timeline.cells[result[b][0]] }
  }

  positions.group_by(position => timeline.cells[position]).values()
}

// Whether `in_cell` has just those of the positions that are in some one cell, in order.
spec fn is_one_cell_of(timeline: Timeline, positions: [Size], in_cell: [Size]) -> Bool {
  timeline.has_positions(positions)
    and timeline.has_positions(in_cell)
    and is_ascending(in_cell)
    and (every position in in_cell {
      positions.has(position) and timeline.cells[position] == timeline.cells[in_cell[0]]
    })
    and every position in positions {
      if timeline.cells[position] == timeline.cells[in_cell[0]] { in_cell.has(position) }
    }
}

fn sum_up(timeline: Timeline, in_cell: [Size]) -> FieldChange {
  proved require timeline.has_positions(in_cell)

  first = timeline.first_of(in_cell)
  is_sensitive = timeline.is_sensitive(in_cell[0])
  FieldChange {
    record: first.record,
    field: first.field,
    old_value: first.old_value,
    new_value: timeline.last_of(in_cell).new_value,
    is_sensitive,
    values: if is_sensitive { values_given(timeline, in_cell) } else { [] },
    changes: in_cell,
  }
}

fn values_given(timeline: Timeline, positions: [Size]) -> List<Text?> {
  proved require timeline.has_positions(positions)

  timeline.without_saves(positions).map(position => timeline.changes[position].new_value)
}
