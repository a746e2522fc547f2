import ./core/samples { changes_from }

fn history_of(rows: [Text], options: Options = Options {}) -> History {
  condense(changes_from(rows), options)
}

fn positions_in(level: [Entry]) -> List<List<Size>> { level.map(entry => entry.changes) }

// Writes an entry's fields as the rows do, with a "!" after each that's sensitive.
fn fields_of(entry: Entry) -> List<Text> {
  entry.fields.map(shown => {
    flag = if shown.is_sensitive { "!" } else { "" }
    "{shown.record}.{shown.field} {shown.old_value else ""}>{shown.new_value else ""}{flag}"
  })
}

test "no changes make an empty history" {
  history = history_of([])
  expect history.edits.is_empty() and history.actions.is_empty()
}

test "four hundred keystrokes are one edit, which expands back to them" {
  typed =
    changes_from(List.filled_by(400, n => "{n} ann t1.title {"a".repeat(n)}>{"a".repeat(n + 1)}"))
  history = condense(typed)
  [entry] = history.edits else panic("expected one edit")
  expect entry.author == "ann" and entry.records == ["t1"]
  expect entry.start == Moment.from_seconds(0) and entry.end == Moment.from_seconds(399)
  expect fields_of(entry) == ["t1.title >{"a".repeat(400)}"]
  expect history.changes_of(entry) == typed
}

test "an edit ends at a pause" {
  rows: List<Text> = ["0 ann t1.x >a", "120 ann t1.x a>b", "241 ann t1.x b>c"]
  expect positions_in(history_of(rows).edits) == [[0, 1], [2]]
  expect positions_in(history_of(rows, Options { edit_gap: 0s }).edits) == [[0], [1], [2]]
}

test "an edit outlasts a change to another field, but not one to the same field elsewhere" {
  expect positions_in(history_of(["1 ann t1.x >a", "2 ann t1.y >b", "3 ann t1.x a>c"]).edits)
    == [[0, 2], [1]]
  expect positions_in(history_of(["1 ann t1.x >a", "2 ann t2.x >b", "3 ann t1.x a>c"]).edits)
    == [[0], [1], [2]]
}

test "a field that's put straight back is left out, unless it's sensitive" {
  rows: List<Text> = [
    "1 ann t1.x a>b",
    "2 ann t1.x b>a",
    "3 ann t1.role user>admin",
    "4 ann t1.role admin>user",
  ]
  history = history_of(rows, Options { sensitive_fields: ["role"] })
  expect positions_in(history.edits) == [[0, 1], [2, 3]]
  expect history.edits.map(entry => fields_of(entry)) == [[], ["t1.role user>user!"]]
}

test "clearing a field differs from making it empty" {
  change = Change {
    author: "ann",
    time: Moment.epoch(),
    record: "t1",
    field: "x",
    old_value: "",
    new_value: none,
  }

  expect condense([change]).edits[0].fields.size == 1
}

test "a caller's ids come back in order of time" {
  var changes = changes_from(["2 ann t1.x b>c", "1 ann t1.x a>b"])
  changes[0].id = "later"
  changes[1].id = "earlier"
  history = condense(changes)
  expect history.changes_of(history.edits[0]).map(change => change.id) == ["earlier", "later"]
}

test "a session is one author's work on one record, and expands to its edits" {
  history = history_of([
    "0 ann t1.title >a",
    "10 bob t1.owner >bob",
    "20 ann t2.body >b",
    "600 ann t1.body >c",
    "1200 ann t1.title a>d",
  ])
  expect history.actions.map(entry => entry.kind)
    == [Kind.session("t1"), :session("t1"), :session("t2")]
  expect positions_in(history.actions) == [[0, 3, 4], [1], [2]]
  expect fields_of(history.actions[0]) == ["t1.title >d", "t1.body >c"]

  parts = history.parts_of(history.actions[0])
  expect positions_in(parts) == [[0], [3], [4]] and history.parts_of(parts[0]).is_empty()
}

test "a session ends at a pause, even one that an edit would allow" {
  rows: List<Text> = ["0 ann t1.x >a", "60 ann t1.x a>b", "1860 ann t1.y >c", "3661 ann t1.y c>d"]
  expect positions_in(history_of(rows).actions) == [[0, 1, 2], [3]]
  expect history_of(rows, Options { session_gap: 30s }).actions.size == 4
}

test "another author's edit splits a session only if the first author goes back to that field" {
  before: List<Text> = ["0 ann t1.title >a", "10 bob t1.title a>b", "20 ann t1.body >c"]
  expect positions_in(history_of(before).actions) == [[0, 2], [1]]
  expect positions_in(history_of(before + ["30 ann t1.title b>d"]).actions) == [[0, 2], [1], [3]]
}

test "a sensitive field that's put back later in the session still appears" {
  history = history_of(
    [
      "0 ann u1.role user>admin",
      "1 ann u1.name a>b",
      "900 ann u1.role admin>user",
      "901 ann u1.name b>a",
    ],
    Options { sensitive_fields: ["role"] },
  )
  expect history.actions.map(entry => fields_of(entry)) == [["u1.role user>user!"]]
  expect history.actions[0].fields[0].changes == [0, 2]
}

test "reverting one person's work in several records is one entry, apart from other work" {
  history = history_of([
    "0 ann t2.title a>b",
    "1 ann t1.title c>d",
    "2 cat t3.title e>f",
    "100 bob t1.title d>c",
    "200 bob t1.body >g",
    "300 bob t2.title b>a",
    "400 bob t3.title f>e",
  ])
  by_bob = history.actions.filter(entry => entry.author == "bob")
  expect by_bob.map(entry => entry.kind) == [Kind.reversal("ann"), :session("t1"), :reversal("cat")]
  expect by_bob.map(entry => entry.reverted) == [[0, 1], [], [2]]
  expect fields_of(by_bob[0]) == ["t1.title d>c", "t2.title b>a"]
  expect history.parts_of(by_bob[0]).map(entry => entry.reverted) == [[1], [0]]
}
