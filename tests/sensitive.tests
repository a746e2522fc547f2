// Examples of which fields are sensitive, of how they're shown, and of how they're kept out of bulk
// actions. What a batch's run and its summary do with one is in batches.tests.
import activity { FieldSummary, Kind, Options, ValueCount }
import ./examples { fields_of, history_of, kinds_in, positions_in, sensitive_role }

const token_rows: List<Text> = [
  "0 bob u1.api_token a>b",
  "1 bob u1.api_token b>a",
  "2 bob u1.api_Token >x",
  "2 bob u1.axb >x",
  "2 bob u1.a*b >x",
]

test "an item that begins with a star makes every field with that ending sensitive" {
  options = Options { sensitive_fields: ["*_token", "a*b"] }
  [session] = history_of(token_rows, options).actions else panic("expected one action")
  expect session.kind == :session("u1")
  expect fields_of(session)
    == ["u1.api_token a>a!b,a", "u1.api_Token >x", "u1.axb >x", "u1.a*b >x!x"]
}

test "a field that both lists match is sensitive, and isn't hidden" {
  options = Options { sensitive_fields: ["*_token", "a*b"], hidden_fields: ["*"] }
  history = history_of(token_rows, options)
  for level in [history.actions, history.overview] {
    expect level.map(entry => fields_of(entry)) == [["u1.api_token a>a!b,a", "u1.a*b >x!x"], []]
    expect positions_in(level) == [[0, 1, 4], [2, 3]]
  }

  expect history.actions.all(entry => entry.kind == :session("u1"))
}

test "a sensitive field appears even if an item matches it" {
  rows: List<Text> = ["0 ann t1.deleted_at >0", "1 ann t1.deleted_at 0>", "1 ann t1.updated_at >1"]
  hidden_fields: List<Text> = ["updated_at", each("deleted_at", "*_at", "*")]
  history = history_of(rows, Options { hidden_fields, sensitive_fields: ["deleted_at"] })
  level = each(history.edits, history.actions, history.overview)
  expect level.map(entry => fields_of(entry)) == [["t1.deleted_at >!0,unset"], []]
}

test "a field that's put straight back is left out, unless it's sensitive" {
  rows: List<Text> = [
    "1 ann t1.x a>b",
    "2 ann t1.x b>a",
    "3 ann t1.role user>admin",
    "4 ann t1.role admin>user",
  ]
  history = history_of(rows, Options { sensitive_fields: ["role"] })
  expect positions_in(history.edits) == [[0, 1], [2, 3]]
  expect history.edits.map(entry => fields_of(entry)) == [[], ["t1.role user>user!admin,user"]]
}

test "a sensitive field that's put back later in the session still appears" {
  history = history_of(
    [
      "0 ann u1.role user>admin",
      "1 ann u1.name a>b",
      "900 ann u1.role admin>user",
      "901 ann u1.name b>a",
    ],
    Options { sensitive_fields: ["role"] },
  )
  expect history.actions.map(entry => fields_of(entry)) == [["u1.role user>user!admin,user"]]
  expect history.actions[0].fields[0].changes == [0, 2]
}

test "a sensitive field that's put back hours later still appears in the overview" {
  rows: List<Text> = ["0 ann u1.role user>admin", "7200 ann u1.role admin>user"]
  expect history_of(rows).overview.map(entry => fields_of(entry)) == [[]]

  history = history_of(rows, Options { sensitive_fields: ["role"] })
  expect history.actions.size == 2
  expect history.overview.map(entry => fields_of(entry)) == [["u1.role user>user!admin,user"]]
}

// Ann makes three users admins in this field, and puts each straight back.
fn brief_promotions(field: Str) -> List<Text> {
  List.filled_by(
    6,
    n => "{n} ann u{n / 2 + 1}.{field} {if n % 2 == 0 { "user>admin" } else { "admin>user" }}",
  )
}

test "making three users admins and putting each straight back is three sessions" {
  history = history_of(brief_promotions("role"), sensitive_role())
  expect kinds_in(history.actions) == [Kind.session("u1"), :session("u2"), :session("u3")]
  expect positions_in(history.actions) == [[0, 1], [2, 3], [4, 5]]
  expect history.actions.map(entry => fields_of(entry)) == [
    ["u1.role user>user!admin,user"],
    ["u2.role user>user!admin,user"],
    ["u3.role user>user!admin,user"],
  ]
}

test "a field that isn't sensitive counts toward a bulk action, even if it's put straight back" {
  history = history_of(brief_promotions("mode"), sensitive_role())
  [entry] = history.actions else panic("expected one action")
  expect entry.kind == :bulk("mode", "user")
  expect entry.records.size == 3 and entry.changes.size == 6 and entry.fields.is_empty()
}

test "a bulk action leaves out a sensitive field that's put back, but not one that's only saved" {
  rows: List<Text> = [
    "0 ann u1.role guest>user",
    "1 ann u2.role user>admin",
    "2 ann u2.role admin>user",
    "3 ann u3.role user>user",
    "4 ann u4.role guest>user",
  ]
  history = history_of(rows, sensitive_role())
  expect kinds_in(history.actions) == [Kind.bulk("role", "user"), :session("u2")]
  expect history.actions[0].records == ["u1", "u3", "u4"]
}

test "a sensitive field that's put straight back doesn't bridge a pause in a bulk action" {
  rows: List<Text> = [
    "0 ann u1.role guest>user",
    "1 ann u2.role guest>user",
    "8 ann u3.role user>admin",
    "9 ann u3.role admin>user",
    "16 ann u4.role guest>user",
  ]
  expect kinds_in(history_of(rows, sensitive_role()).actions)
    == [Kind.session("u1"), :session("u2"), :session("u3"), :session("u4")]
}

// Bob makes some guests users, and the last one is an admin for half a minute.
fn brief_admin(count: Size) -> List<Text> {
  List.filled_by(count, n => "{n + 1} bob u{n + 1}.role guest>user")
    + ["30 bob u{count}.role user>admin", "60 bob u{count}.role admin>user"]
}

test "a brief admin is left out of a bulk action, and told as a session" {
  history = history_of(brief_admin(4), sensitive_role())
  expect kinds_in(history.actions) == [:bulk("role", "user"), :session("u4")]
  expect history.actions[0].records == ["u1", "u2", "u3"]
}

test "a brief admin among ten makes a batch, though every edit ends alike" {
  [batch] = history_of(brief_admin(10), sensitive_role()).actions else panic("expected one action")
  values: List<ValueCount> = [
    ValueCount { value: "user", record_count: 10 },
    ValueCount { value: "admin", record_count: 1 },
  ]
  expect batch.kind
    == :batch([FieldSummary { field: "role", is_sensitive: true, record_count: 10, values }])
  expect batch.records.size == 10 and batch.changes.size == 12
}

test "every level's fields mention a brief admin" {
  history = history_of(brief_admin(4), sensitive_role())
  for level in [history.edits, history.actions, history.overview] {
    expect level.flat_map(entry => fields_of(entry)) == [
      "u1.role guest>user!user",
      "u2.role guest>user!user",
      "u3.role guest>user!user",
      "u4.role guest>user!user,admin,user",
    ]
  }

  expect history.parts_of(history.actions[1]).size == 1 and history.overview.size == 1
}

test "a field that isn't sensitive is judged by where it ends, and lists no values" {
  history = history_of(brief_admin(4))
  expect history.actions is [bulk] and bulk.kind == :bulk("role", "user") and bulk.records.size == 4
  for entry in history.edits + history.actions + history.overview {
    expect entry.fields.all(shown => shown.values.is_empty())
  }
}

test "a brief admin doesn't count toward a bulk action, or bridge a pause in one" {
  expect kinds_in(history_of(brief_admin(3), sensitive_role()).actions)
    == [:session("u1"), :session("u2"), :session("u3")]

  rows: List<Text> = [
    "0 bob u1.role guest>user",
    "1 bob u2.role guest>user",
    "8 bob u3.role guest>admin",
    "9 bob u3.role admin>user",
    "16 bob u4.role guest>user",
  ]
  expect kinds_in(history_of(rows, sensitive_role()).actions)
    == [:session("u1"), :session("u2"), :session("u3"), :session("u4")]
}

test "a reversal lists the values that it passed through" {
  rows: List<Text> = [
    "0 ann u1.role user>guest",
    "600 bob u1.role guest>admin",
    "610 bob u1.role admin>admin",
    "630 bob u1.role admin>user",
  ]
  [session, reversal] =
    history_of(rows, sensitive_role()).actions else panic("expected two actions")
  expect session.author == "ann" and session.kind == :session("u1")
  expect reversal.author == "bob" and reversal.kind == :reversal("ann") and reversal.reverted == [0]
  expect fields_of(reversal) == ["u1.role guest>user!admin,user"]
}

test "a save adds no value, and doesn't keep an edit out of a bulk action" {
  rows: List<Text> = [
    "0 bob u1.role guest>guest",
    "1 bob u1.role guest>user",
    "2 bob u2.role guest>user",
    "3 bob u3.role user>user",
  ]
  [bulk] = history_of(rows, sensitive_role()).actions else panic("expected one action")
  expect bulk.kind == :bulk("role", "user")
  expect fields_of(bulk)
    == ["u1.role guest>user!user", "u2.role guest>user!user", "u3.role user>user!"]
}

test "unsetting a sensitive field gives it a value too" {
  history = history_of(["0 bob u1.role user>", "1 bob u1.role >user"], sensitive_role())
  expect history.actions[0].fields[0].values == [none, "user"]
}

test "a value on the way only keeps an edit out of a bulk action if the field is sensitive" {
  rows: List<Text> = [
    "0 ann t1.status open>held",
    "100 ann t1.status held>closed",
    "110 ann t2.status open>closed",
    "120 ann t3.status open>closed",
  ]
  [bulk] = history_of(rows).actions else panic("expected one action")
  expect bulk.kind == :bulk("status", "closed") and bulk.records.size == 3
  expect bulk.changes.size == 4

  history = history_of(rows, Options { sensitive_fields: ["status"] })
  expect kinds_in(history.actions) == [:session("t1"), :session("t2"), :session("t3")]
  expect fields_of(history.actions[0]) == ["t1.status open>closed!held,closed"]
}

test "a stretch shows a sensitive field that both lists match, apart from its hidden stamp" {
  history = history_of(
    ["0 cat u1.role user>admin", "7200 cat u1.role admin>user", "7200 cat u1.role_at >7200"],
    Options { sensitive_fields: ["*le"], hidden_fields: ["*_at", "role"] },
  )
  expect kinds_in(history.actions) == List.filled(3, Kind.session("u1"))
  expect positions_in(history.overview) == [[0, 1], [2]]
  expect history.overview.map(entry => fields_of(entry)) == [["u1.role user>user!admin,user"], []]
}
