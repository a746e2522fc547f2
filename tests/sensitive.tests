// Examples of which fields are sensitive, and of how they're shown.
import activity { Entry, History, Options, condense }
import ../core/samples { changes_from }

fn history_of(rows: [Text], sensitive_fields: [Text], hidden_fields: [Text] = []) -> History {
  condense(changes_from(rows), Options { sensitive_fields, hidden_fields })
}

// Writes an entry's fields as the rows do, with a "!" after each that's sensitive.
fn fields_of(entry: Entry) -> List<Text> {
  entry.fields.map(shown => {
    flag = if shown.is_sensitive { "!" } else { "" }
    "{shown.record}.{shown.field} {shown.old_value else ""}>{shown.new_value else ""}{flag}"
  })
}

const token_rows: List<Text> = [
  "0 bob u1.api_token a>b",
  "1 bob u1.api_token b>a",
  "2 bob u1.api_Token >x",
  "2 bob u1.axb >x",
  "2 bob u1.a*b >x",
]

test "an item that begins with a star makes every field with that ending sensitive" {
  [session] = history_of(token_rows, ["*_token", "a*b"]).actions else panic("expected one action")
  expect session.kind == :session("u1")
  expect fields_of(session) == ["u1.api_token a>a!", "u1.api_Token >x", "u1.axb >x", "u1.a*b >x!"]
}

test "a field that both lists match is sensitive, and isn't hidden" {
  history = history_of(token_rows, ["*_token", "a*b"], ["*"])
  for level in [history.actions, history.overview] {
    expect level.flat_map(entry => fields_of(entry)) == ["u1.api_token a>a!", "u1.a*b >x!"]
  }
}
