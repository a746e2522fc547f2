// Examples of edits, sessions, bulk actions, reversals and stretches, and of expanding them.
// Sensitive fields, hidden fields and batches each have a file in tests/.
import ./core/samples { changes_from }
import ./tests/examples {
  fields_of, history_of, kinds_in, positions_in, reverted_in, sensitive_role,
}

test "no changes make an empty history" {
  history = history_of([])
  expect history.edits.is_empty() and history.actions.is_empty() and history.overview.is_empty()
}

test "four hundred keystrokes are one edit, which expands back to them" {
  typed =
    changes_from(List.filled_by(400, n => "{n} ann t1.title {"a".repeat(n)}>{"a".repeat(n + 1)}"))
  history = condense(typed)
  [entry] = history.edits else panic("expected one edit")
  expect entry.author == "ann" and entry.records == ["t1"] and entry.parts.is_empty()
  expect entry.start == Moment.from_seconds(0) and entry.end == Moment.from_seconds(399)
  expect fields_of(entry) == ["t1.title >{"a".repeat(400)}"]
  expect history.changes_of(entry) == typed
}

test "an edit ends at a pause" {
  rows: List<Text> = ["0 ann t1.x >a", "120 ann t1.x a>b", "241 ann t1.x b>c"]
  expect positions_in(history_of(rows).edits) == [[0, 1], [2]]
  expect positions_in(history_of(rows, Options { edit_gap: 0s }).edits) == [[0], [1], [2]]
}

test "an edit outlasts a change to another field, but not one to the same field elsewhere" {
  expect positions_in(history_of(["1 ann t1.x >a", "2 ann t1.y >b", "3 ann t1.x a>c"]).edits)
    == [[0, 2], [1]]
  expect positions_in(history_of(["1 ann t1.x >a", "2 ann t2.x >b", "3 ann t1.x a>c"]).edits)
    == [[0], [1], [2]]
}

test "a field that ends as it began is shown if a missing change gave it that value" {
  cleared = history_of(["0 bob t1.x >green", "1 bob t1.x >"])
  for level in [cleared.edits, cleared.actions, cleared.overview] {
    expect level.map(entry => fields_of(entry)) == [["t1.x >green"], ["t1.x >"]]
  }

  history = history_of(["0 ann t1.x a>b", "1 bob t1.x c>d", "2 bob t1.x d>c", "3 cat t1.x c>c"])
  expect history.actions.map(entry => fields_of(entry)) == [["t1.x a>b"], ["t1.x c>c"], []]
}

test "clearing a field differs from making it empty" {
  change = Change {
    author: "ann",
    time: Moment.epoch(),
    record: "t1",
    field: "x",
    old_value: "",
    new_value: none,
  }

  expect condense([change]).edits[0].fields.size == 1
}

test "a caller's ids come back in order of time" {
  var changes = changes_from(["2 ann t1.x b>c", "1 ann t1.x a>b"])
  changes[0].id = "later"
  changes[1].id = "earlier"
  history = condense(changes)
  expect history.changes_of(history.edits[0]).map(change => change.id) == ["earlier", "later"]
}

test "ties are taken as given, so a log that's read newest first has to be reversed" {
  typing: List<Text> = ["0 ann t1.x b>c", "0 ann t1.x a>b"]
  expect history_of(typing).actions.map(entry => fields_of(entry)) == [["t1.x b>c"], ["t1.x a>b"]]
  expect history_of(typing.reversed()).actions.map(entry => fields_of(entry)) == [["t1.x a>c"]]

  undoing: List<Text> = ["0 bob t1.x b>a", "0 ann t1.x a>b"]
  expect kinds_in(history_of(undoing).actions) == [Kind.session("t1"), :reversal("bob")]
  expect kinds_in(history_of(undoing.reversed()).actions) == [Kind.session("t1"), :reversal("ann")]
}

test "a session is one author's work on one record, and expands to its edits" {
  history = history_of([
    "0 ann t1.title >a",
    "10 bob t1.owner >bob",
    "20 ann t2.body >b",
    "600 ann t1.body >c",
    "1200 ann t1.title a>d",
  ])
  expect history.actions.map(entry => entry.kind)
    == [Kind.session("t1"), :session("t1"), :session("t2")]
  expect positions_in(history.actions) == [[0, 3, 4], [1], [2]]
  expect fields_of(history.actions[0]) == ["t1.title >d", "t1.body >c"]

  parts = history.parts_of(history.actions[0])
  expect positions_in(parts) == [[0], [3], [4]] and history.parts_of(parts[0]).is_empty()
}

test "a session ends at a pause, even one that an edit would allow" {
  rows: List<Text> = ["0 ann t1.x >a", "60 ann t1.x a>b", "1860 ann t1.y >c", "3661 ann t1.y c>d"]
  expect positions_in(history_of(rows).actions) == [[0, 1, 2], [3]]
  expect history_of(rows, Options { session_gap: 30s }).actions.size == 4
}

test "another author's edit splits a session only if the first author goes back to that field" {
  before: List<Text> = ["0 ann t1.title >a", "10 bob t1.title a>b", "20 ann t1.body >c"]
  expect positions_in(history_of(before).actions) == [[0, 2], [1]]
  expect positions_in(history_of(before + ["30 ann t1.title b>d"]).actions) == [[0, 2], [1], [3]]
}

test "reverting one person's work in several records is one entry, apart from other work" {
  history = history_of([
    "0 ann t2.title a>b",
    "1 ann t1.title c>d",
    "2 cat t3.title e>f",
    "100 bob t1.title d>c",
    "200 bob t1.body >g",
    "300 bob t2.title b>a",
    "400 bob t3.title f>e",
  ])
  by_bob = history.actions.filter(entry => entry.author == "bob")
  expect by_bob.map(entry => entry.kind) == [Kind.reversal("ann"), :session("t1"), :reversal("cat")]
  expect by_bob.map(entry => entry.reverted) == [[0, 1], [], [2]]
  expect fields_of(by_bob[0]) == ["t1.title d>c", "t2.title b>a"]
  expect history.parts_of(by_bob[0]).map(entry => entry.reverted) == [[1], [0]]
}

// Ann types a title in one edit, and goes a letter too far.
const typo: List<Text> = [
  "0 ann t1.title P>Pl",
  "1 ann t1.title Pl>Plan",
  "2 ann t1.title Plan>Plann",
]

test "fixing someone's typo isn't reverting their work" {
  history = history_of(typo + ["600 bob t1.title Plann>Plan"], sensitive_role())
  expect kinds_in(history.actions) == [Kind.session("t1"), :session("t1")]
  expect history.actions.map(entry => entry.author) == ["ann", "bob"]
  for level in [history.edits, history.actions, history.overview] {
    expect reverted_in(level) == [[], []]
  }
}

test "work can be reverted a whole edit at a time" {
  rows = typo + [
    "300 ann t1.title Plann>Plann_B",
    "301 ann t1.title Plann_B>Plann_B2",
    "600 bob t1.title Plann_B2>Plann",
    "900 bob t1.title Plann>P",
  ]
  history = history_of(rows, sensitive_role())
  expect reverted_in(history.edits) == [[], [], [3, 4], [0, 1, 2]]
  expect kinds_in(history.actions) == [Kind.session("t1"), :reversal("ann")]
  expect history.actions.map(entry => entry.author) == ["ann", "bob"]
}

test "a value that the other person only passed through is the author's own" {
  trimmed = typo + ["600 bob t1.title Plann>Plan"]
  later = history_of(trimmed + ["900 bob t1.title Plan>P"], sensitive_role())
  expect kinds_in(later.actions) == [Kind.session("t1"), :session("t1")]
  expect reverted_in(later.edits) == [[], [], []]

  at_once = history_of(trimmed + ["601 bob t1.title Plan>P"], sensitive_role())
  expect kinds_in(at_once.actions) == [Kind.session("t1"), :reversal("ann")]
  expect reverted_in(at_once.edits) == [[], [0, 1, 2]]
}

test "an edit is reverted from its start, even if it passed through that value again" {
  history = history_of(
    [
      "0 ann t1.status open>closed",
      "1 ann t1.status closed>open",
      "2 ann t1.status open>closed",
      "600 bob t1.status closed>open",
    ],
    sensitive_role(),
  )
  expect kinds_in(history.actions) == [Kind.session("t1"), :reversal("ann")]
  expect reverted_in(history.actions) == [[], [0, 1, 2]]
}

// Makes the same change to the status of records t0, t1 and so on, a second apart.
fn sweep(start: Int, author: Str, count: Size, values: Str) -> List<Text> {
  List.filled_by(count, n => "{start + n} {author} t{n}.status {values}")
}

test "one change across many records is a bulk action, whatever their old values" {
  history = history_of(
    sweep(0, "ann", 50, "open>closed")
      + ["50 ann u1.status >closed", "51 ann u2.status closed>closed"]
  )
  [entry] = history.actions else panic("expected one action")
  expect entry.kind == :bulk("status", "closed")
  expect entry.records.size == 52 and entry.fields.size == 51 and history.parts_of(entry).size == 52
}

test "a bulk action takes enough different records, with no long pause" {
  three = sweep(0, "ann", 3, "open>closed")
  expect history_of(three).actions.size == 1
  expect history_of(three, Options { bulk_min_records: 4 }).actions.size == 3
  expect history_of(three, Options { bulk_gap: 1s }).actions.size == 1
  expect history_of(three, Options { bulk_gap: 999ms }).actions.size == 3

  two_records = history_of(sweep(0, "ann", 2, "open>closed") + ["2 ann t0.status closed>closed"])
  expect kinds_in(two_records.actions) == [Kind.session("t0"), :session("t1")]
}

test "a session's gap caps a bulk action's, and a stretch's gap doesn't" {
  rows = List.filled_by(3, n => "{n * 5} ann t{n + 1}.status open>closed")
  within = history_of(rows, Options { session_gap: 5s, stretch_gap: 0s })
  expect kinds_in(within.actions) == [:bulk("status", "closed")] and within.overview.size == 1

  beyond = history_of(rows, Options { session_gap: 4s, stretch_gap: 0s })
  expect kinds_in(beyond.actions) == [:session("t1"), :session("t2"), :session("t3")]
  expect beyond.overview.size == 3
}

test "typing the same first letter in several records isn't a bulk action" {
  history = history_of([
    "0 ann t1.title >B",
    "1 ann t1.title B>Be",
    "2 ann t2.title >B",
    "3 ann t2.title B>By",
    "4 ann t3.title >B",
    "5 ann t3.title B>Bo",
  ])
  expect kinds_in(history.actions) == [Kind.session("t1"), :session("t2"), :session("t3")]
}

test "bulk actions that are interleaved are told apart" {
  rows = List.filled_by(8, n => "{n} bot t{n}.priority >{if n % 2 == 0 { "high" } else { "low" }}")
  expect kinds_in(history_of(rows).actions)
    == [Kind.bulk("priority", "high"), :bulk("priority", "low")]
}

test "the pages of a bulk action are one entry" {
  pages = List.filled_by(9, n => "{n / 3 * 300} ann t{n}.status open>closed")
  expect positions_in(history_of(pages).actions) == [[0, 1, 2, 3, 4, 5, 6, 7, 8]]
}

test "a bulk action and its quick correction are both shown" {
  history = history_of(sweep(0, "ann", 5, "open>closed") + sweep(5, "ann", 5, "closed>open"))
  expect kinds_in(history.actions) == [Kind.bulk("status", "closed"), :bulk("status", "open")]
}

test "a bulk action doesn't keep a last record that its author changes again at once" {
  reopened = List.filled_by(4, n => "{60 + n} ann t{3 - n}.status closed>open")
  history = history_of(sweep(0, "ann", 4, "open>closed") + reopened)
  expect kinds_in(history.actions) == [Kind.bulk("status", "closed"), :bulk("status", "open")]
  expect history.actions.map(entry => entry.records)
    == [["t0", "t1", "t2"], ["t3", "t2", "t1", "t0"]]
}

test "a session isn't combined across its own author's bulk change to the field" {
  history =
    history_of(["0 ann t1.status a>b"] + sweep(1, "ann", 3, "b>c") + ["9 ann t1.status c>a"])
  expect positions_in(history.actions) == [[0], [1, 2, 3], [4]]
}

test "undoing another person's bulk action is one reversal, even to different values" {
  history = history_of(
    sweep(0, "ann", 4, "open>closed")
      + ["4 ann u1.status new>closed"]
      + sweep(60, "bob", 4, "closed>open")
      + ["64 bob u1.status closed>new"]
  )
  expect kinds_in(history.actions) == [Kind.bulk("status", "closed"), :reversal("ann")]
  expect history.actions[1].reverted == history.actions[0].changes
}

test "a bulk action that undoes some work along the way stays whole, and says what it undid" {
  history = history_of(["0 ann t0.status closed>open"] + sweep(60, "bob", 4, "open>closed"))
  expect kinds_in(history.actions) == [Kind.session("t0"), :bulk("status", "closed")]
  expect history.actions[1].reverted == [0]
}

test "a bulk action is split by an edit to a record that it has yet to reach" {
  rows = sweep(0, "ann", 6, "open>closed")
  expect history_of(rows + ["2 bob t0.status closed>held"]).actions.size == 2

  history = history_of(rows + ["2 bob t4.status held>open"])
  expect positions_in(history.actions) == [[0, 1, 2, 4], [3], [5, 6]]
  expect history.actions[2].kind == :bulk("status", "closed")
}

test "the overview has a stretch for each author's day, which expands to its actions" {
  history = history_of(
    ["0 ann u1.title >a", "60 bob u2.title >b", "7200 ann u2.title b>"]
      + sweep(10_000, "ann", 3, "open>closed")
      + ["86400 ann u1.title a>c"]
  )
  expect positions_in(history.overview) == [[0], [1], [2, 3, 4, 5], [6]]

  stretch = history.overview[2]
  expect stretch.kind == :stretch and stretch.reverted == [1]
  expect stretch.records == ["u2", "t0", "t1", "t2"]
  expect kinds_in(history.parts_of(stretch)) == [Kind.reversal("bob"), :bulk("status", "closed")]
}

test "by default, a bulk action may pause for ten seconds and a stretch for four hours" {
  bulk: List<Text> = ["0 ann t1.x >a", "10 ann t2.x >a"]
  expect kinds_in(history_of(bulk + ["20 ann t3.x >a"]).actions) == [Kind.bulk("x", "a")]
  expect history_of(bulk + ["21 ann t3.x >a"]).actions.size == 3

  day: List<Text> = ["0 ann t1.x >a", "14400 ann t1.y >b", "28801 ann t1.z >c"]
  expect positions_in(history_of(day).overview) == [[0, 1], [2]]
}

test "times that are ages apart, or before 1970, are only far apart" {
  history = history_of(["576460752303 ann t1.x b>c", "-576460752303 ann t1.x a>b"])
  expect history.overview.map(entry => fields_of(entry)) == [["t1.x a>b"], ["t1.x b>c"]]
}

test "an entry whose indexes don't fit a history is refused" {
  short = history_of(["0 ann t1.x >a", "1 ann t1.x a>b"])
  long = history_of(["0 ann t1.x >a", "1 ann t2.x >b", "2 ann t2.x b>c"])
  expect long.can_expand(long.actions[0]) and not short.can_expand(long.actions[0])
  expect not short.can_expand(Entry { ..long.edits[0], changes: [2] })
  expect not short.can_expand(Entry { ..long.actions[0], parts: [1] })
  expect not short.can_expand(Entry { ..long.overview[0], changes: [0] })
}

test "an entry from an older history still expands if it hasn't changed" {
  older = history_of(["0 ann t1.x >a"])
  newer = history_of(["0 ann t1.x >a", "5 bob t1.x a>b"])
  expect newer.changes_of(older.actions[0]) == older.changes
  expect newer.parts_of(older.actions[0]) == older.edits
}

test "an entry from an older history is refused, even if its indexes fit" {
  older = history_of(["10 ann t1.title a>b"])
  newer = history_of(["10 ann t1.title a>b", "5 bob u1.role user>admin"])
  for entry in [older.edits[0], older.actions[0], older.overview[0]] {
    expect older.can_expand(entry) and not newer.can_expand(entry)
  }
}
