// A short way for tests to write down changes.
import ./timeline { Change }

// Makes a change from a row such as "12 ann t1.title Draft>Plan". That gives the time in seconds,
// the author, the record and field, and the old and new values. An empty value stands for none.
pub fn change_from(row: Str) -> Change {
  [seconds, author, cell, values] = row.words().list() else panic("a row has four words")
  (record, field) = cell.cut('.')
  (old_value, new_value) = values.cut('>')
  Change {
    author,
    time: Moment.from_seconds(seconds.to_int() else panic("a row begins with its time")),
    record,
    field: field else panic("a row names a field"),
    old_value: value_from(old_value),
    new_value: value_from(new_value else panic("a row has a new value")),
  }
}

pub fn changes_from(rows: [Text]) -> List<Change> { rows.map(row => change_from(row)) }

fn value_from(word: Str) -> Text? {
  if word.is_empty() { none } else { word }
}
