// Examples of which fields are sensitive, and of how they're shown.
import activity { Entry, FieldSummary, History, Options, ValueCount, condense }
import ../core/samples { changes_from }

fn history_of(rows: [Text], sensitive_fields: [Text], hidden_fields: [Text] = []) -> History {
  condense(changes_from(rows), Options { sensitive_fields, hidden_fields })
}

// Writes an entry's fields as the rows do, with a "!" after each that's sensitive.
fn fields_of(entry: Entry) -> List<Text> {
  entry.fields.map(shown => {
    flag = if shown.is_sensitive { "!" } else { "" }
    "{shown.record}.{shown.field} {shown.old_value else ""}>{shown.new_value else ""}{flag}"
  })
}

const token_rows: List<Text> = [
  "0 bob u1.api_token a>b",
  "1 bob u1.api_token b>a",
  "2 bob u1.api_Token >x",
  "2 bob u1.axb >x",
  "2 bob u1.a*b >x",
]

test "an item that begins with a star makes every field with that ending sensitive" {
  [session] = history_of(token_rows, ["*_token", "a*b"]).actions else panic("expected one action")
  expect session.kind == :session("u1")
  expect fields_of(session) == ["u1.api_token a>a!", "u1.api_Token >x", "u1.axb >x", "u1.a*b >x!"]
}

test "a field that both lists match is sensitive, and isn't hidden" {
  history = history_of(token_rows, ["*_token", "a*b"], ["*"])
  for level in [history.actions, history.overview] {
    expect level.flat_map(entry => fields_of(entry)) == ["u1.api_token a>a!", "u1.a*b >x!"]
  }
}

// Bob makes some guests users, and the last one is an admin for half a minute.
fn brief_admin(count: Size) -> List<Text> {
  List.filled_by(count, n => "{n + 1} bob u{n + 1}.role guest>user")
    + ["30 bob u{count}.role user>admin", "60 bob u{count}.role admin>user"]
}

test "a brief admin is left out of a bulk action, and told as a session" {
  history = history_of(brief_admin(4), ["role"])
  expect history.actions.map(entry => entry.kind) == [:bulk("role", "user"), :session("u4")]
  expect history.actions[0].records == ["u1", "u2", "u3"]
}

test "a brief admin among ten makes a batch, though every edit ends alike" {
  [batch] = history_of(brief_admin(10), ["role"]).actions else panic("expected one action")
  values: List<ValueCount> = [
    ValueCount { value: "user", record_count: 10 },
    ValueCount { value: "admin", record_count: 1 },
  ]
  expect batch.kind
    == :batch([FieldSummary { field: "role", is_sensitive: true, record_count: 10, values }])
  expect batch.records.size == 10 and batch.changes.size == 12
}

test "every level's fields mention a brief admin" {
  history = history_of(brief_admin(4), ["role"])
  for level in [history.edits, history.actions, history.overview] {
    expect level.any(entry => "{entry.fields}".contains("admin"))
  }
}
