// Examples of which fields are sensitive, and of how they're shown.
import activity { FieldSummary, Options, ValueCount }
import ./examples { fields_of, history_of, kinds_in, positions_in }

fn sensitive_role() -> Options { Options { sensitive_fields: ["role"] } }

const token_rows: List<Text> = [
  "0 bob u1.api_token a>b",
  "1 bob u1.api_token b>a",
  "2 bob u1.api_Token >x",
  "2 bob u1.axb >x",
  "2 bob u1.a*b >x",
]

test "an item that begins with a star makes every field with that ending sensitive" {
  options = Options { sensitive_fields: ["*_token", "a*b"] }
  [session] = history_of(token_rows, options).actions else panic("expected one action")
  expect session.kind == :session("u1")
  expect fields_of(session)
    == ["u1.api_token a>a!b,a", "u1.api_Token >x", "u1.axb >x", "u1.a*b >x!x"]
}

test "a field that both lists match is sensitive, and isn't hidden" {
  options = Options { sensitive_fields: ["*_token", "a*b"], hidden_fields: ["*"] }
  history = history_of(token_rows, options)
  for level in [history.actions, history.overview] {
    expect level.map(entry => fields_of(entry)) == [["u1.api_token a>a!b,a", "u1.a*b >x!x"], []]
    expect positions_in(level) == [[0, 1, 4], [2, 3]]
  }

  expect history.actions.all(entry => entry.kind == :session("u1"))
}

// Bob makes some guests users, and the last one is an admin for half a minute.
fn brief_admin(count: Size) -> List<Text> {
  List.filled_by(count, n => "{n + 1} bob u{n + 1}.role guest>user")
    + ["30 bob u{count}.role user>admin", "60 bob u{count}.role admin>user"]
}

test "a brief admin is left out of a bulk action, and told as a session" {
  history = history_of(brief_admin(4), sensitive_role())
  expect kinds_in(history.actions) == [:bulk("role", "user"), :session("u4")]
  expect history.actions[0].records == ["u1", "u2", "u3"]
}

test "a brief admin among ten makes a batch, though every edit ends alike" {
  [batch] = history_of(brief_admin(10), sensitive_role()).actions else panic("expected one action")
  values: List<ValueCount> = [
    ValueCount { value: "user", record_count: 10 },
    ValueCount { value: "admin", record_count: 1 },
  ]
  expect batch.kind
    == :batch([FieldSummary { field: "role", is_sensitive: true, record_count: 10, values }])
  expect batch.records.size == 10 and batch.changes.size == 12
}

test "every level's fields mention a brief admin" {
  history = history_of(brief_admin(4), sensitive_role())
  for level in [history.edits, history.actions, history.overview] {
    expect level.flat_map(entry => fields_of(entry)) == [
      "u1.role guest>user!user",
      "u2.role guest>user!user",
      "u3.role guest>user!user",
      "u4.role guest>user!user,admin,user",
    ]
  }

  expect history.parts_of(history.actions[1]).size == 1 and history.overview.size == 1
}

test "a field that isn't sensitive is judged by where it ends, and lists no values" {
  history = history_of(brief_admin(4))
  expect history.actions is [bulk] and bulk.kind == :bulk("role", "user") and bulk.records.size == 4
  for entry in history.edits + history.actions + history.overview {
    expect entry.fields.all(shown => shown.values.is_empty())
  }
}

test "a brief admin doesn't count toward a bulk action, or bridge a pause in one" {
  expect kinds_in(history_of(brief_admin(3), sensitive_role()).actions)
    == [:session("u1"), :session("u2"), :session("u3")]

  rows: List<Text> = [
    "0 bob u1.role guest>user",
    "1 bob u2.role guest>user",
    "8 bob u3.role guest>admin",
    "9 bob u3.role admin>user",
    "16 bob u4.role guest>user",
  ]
  expect kinds_in(history_of(rows, sensitive_role()).actions)
    == [:session("u1"), :session("u2"), :session("u3"), :session("u4")]
}

test "a reversal lists the values that it passed through" {
  rows: List<Text> = [
    "0 ann u1.role user>guest",
    "600 bob u1.role guest>admin",
    "610 bob u1.role admin>admin",
    "630 bob u1.role admin>user",
  ]
  [session, reversal] =
    history_of(rows, sensitive_role()).actions else panic("expected two actions")
  expect session.author == "ann" and session.kind == :session("u1")
  expect reversal.author == "bob" and reversal.kind == :reversal("ann") and reversal.reverted == [0]
  expect fields_of(reversal) == ["u1.role guest>user!admin,user"]
}

test "a save adds no value, and doesn't keep an edit out of a bulk action" {
  rows: List<Text> = [
    "0 bob u1.role guest>guest",
    "1 bob u1.role guest>user",
    "2 bob u2.role guest>user",
    "3 bob u3.role user>user",
  ]
  [bulk] = history_of(rows, sensitive_role()).actions else panic("expected one action")
  expect bulk.kind == :bulk("role", "user")
  expect fields_of(bulk)
    == ["u1.role guest>user!user", "u2.role guest>user!user", "u3.role user>user!"]
}

test "unsetting a sensitive field gives it a value too" {
  history = history_of(["0 bob u1.role user>", "1 bob u1.role >user"], sensitive_role())
  expect history.actions[0].fields[0].values == [none, "user"]
}
