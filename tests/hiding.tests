// Examples of what `hidden_fields` leaves out, and of how hidden changes are grouped.
import activity { Entry, History, Options }
import ../core/samples { changes_from }
import ./examples { history_of, kinds_in, positions_in }

// Writes each entry as the names of its fields, with a "!" after each that's sensitive.
fn shown_in(level: [Entry]) -> List<Text> {
  level.map(entry => {
    entry.fields.map(shown => "{shown.field}{if shown.is_sensitive { "!" } else { "" }}").join(" ")
  })
}

test "a hidden field is left out at every level, and has entries of its own" {
  rows: List<Text> = ["0 ann t1.title A>B", "0 ann t1.updated_at >0"]
  history = history_of(rows, Options { hidden_fields: ["updated_at"] })
  expect shown_in(each(history.edits, history.actions, history.overview)) == ["title", ""]
  for index, session in history.actions {
    expect session.kind == :session("t1")
      and session.changes == [index]
      and session.parts == [index]
  }

  plain = history_of(rows)
  expect shown_in(plain.edits) == ["title", "updated_at"]
  expect shown_in(plain.actions + plain.overview) == ["title updated_at", "title updated_at"]
}

test "an entry that has only hidden fields is still there, and expands" {
  rows: List<Text> = [
    "0 ann t1.status open>closed",
    "0 ann t1.updated_at >0",
    "600 bob t1.status closed>open",
    "600 bob t1.updated_at 0>600",
  ]

  history = history_of(rows, Options { hidden_fields: ["updated_at"] })
  expect history.actions.map(entry => entry.author) == ["ann", "ann", "bob", "bob"]
  expect kinds_in(history.actions)
    == [:session("t1"), :session("t1"), :reversal("ann"), :session("t1")]
  expect shown_in(history.actions) == ["status", "", "status", ""]
  expect history.actions[2].reverted == [0]
  expect history.changes_of(history.actions[3]) == changes_from(rows[3..])
  expect history.actions[3].records == ["t1"]
  expect shown_in(history.overview) == ["status", "", "status", ""]
  expect history.overview[3].author == "bob" and history.overview[3].changes == [3]
  expect history.parts_of(history.overview[3]) == [history.actions[3]]
}

// Ann sets each of these fields in one sitting.
fn sitting(fields: [Text], hidden_fields: [Text]) -> History {
  history_of(fields.map(field => "0 ann t1.{field} >x"), Options { hidden_fields })
}

// Returns the fields that such a sitting shows.
fn shown_of(fields: [Text], hidden_fields: [Text]) -> List<Text> {
  sitting(fields, hidden_fields).actions.flat_map(entry => entry.fields).map(shown => shown.field)
}

const everyday_names: List<Text> = [
  "seen_at", "_at", "format", "etag", "etag2", "my_etag", "Seen_AT", "a*b", "axb", "seen_at_home",
]

const everyday_items: List<Text> = ["*_at", "etag", "a*b", "etag", "nothing"]
const odd_names: List<Text> = ["", "a", "a*", "*a", "ab", "café"]

test "an item matches a whole name, or its ending if the item begins with a star" {
  expect shown_of(everyday_names, everyday_items)
    == ["format", "etag2", "my_etag", "Seen_AT", "axb", "seen_at_home"]
}

test "only an item's first star is special, and an empty item only matches an empty name" {
  expect shown_of(odd_names, ["*"]).is_empty()
  expect shown_of(odd_names, ["**"]) == ["", "a", "*a", "ab", "café"]
  expect shown_of(odd_names, ["**a"]) == ["", "a", "a*", "ab", "café"]
  expect shown_of(odd_names, ["a*"]) == ["", "a", "*a", "ab", "café"]
  expect shown_of(odd_names, [""]) == ["a", "a*", "*a", "ab", "café"]
  expect shown_of(odd_names, ["*é"]) == ["", "a", "a*", "*a", "ab"]
}

test "a sitting's hidden fields make one session, and its other fields make another" {
  sittings = [sitting(everyday_names, everyday_items)]
    + ["*", "**", "**a", "a*", "", "*é"].map(item => sitting(odd_names, [item]))
  for history in sittings {
    shown = history.actions.sum(session => session.fields.size)
    expect history.actions.all(session => session.kind == :session("t1"))
    expect history.actions.map(session => Int(session.changes.size)).sorted()
      == [shown, history.changes.size - shown].filter(count => count > 0).sorted()
  }
}

test "a hidden field still makes a bulk action, but not a reversal" {
  rows: List<Text> = [
    "0 bob t1.synced no>yes",
    "1 bob t2.synced no>yes",
    "2 bob t3.synced no>yes",
    "600 ann t1.synced yes>no",
  ]

  history = history_of(rows, Options { hidden_fields: ["synced"] })
  [bulk, session] = history.actions else panic("expected two actions")
  expect bulk.kind == :bulk("synced", "yes") and bulk.records == ["t1", "t2", "t3"]
  expect session.author == "ann" and session.kind == :session("t1") and session.reverted.is_empty()
  expect shown_in(history.actions) == ["", ""]
}

test "a hidden field is left out even after a missing change" {
  history =
    history_of(["0 ann t1.etag a>b", "1 ann t1.etag c>c"], Options { hidden_fields: ["etag"] })
  expect kinds_in(history.actions) == [:session("t1"), :session("t1")]
  expect shown_in(each(history.edits, history.actions, history.overview)) == ["", ""]
}

test "a hidden stamp doesn't join a ticket's closing to its reopening a week later" {
  stamps = List.filled_by(503, n => "{1200 * (n + 1)} ann t1.seen_at {n}>{n + 1}")
  history = history_of(
    stamps + ["0 ann t1.status open>closed", "604800 ann t1.status closed>open"],
    Options { hidden_fields: ["seen_at"] },
  )

  expect shown_in(history.actions) == ["status", "", "status"]
  expect history.actions.all(entry => entry.kind == :session("t1"))
  expect history.actions.map(entry => entry.changes.size) == [1, 503, 1]
  expect history.actions
      .flat_map(entry => entry.fields)
      .map(shown => (shown.old_value, shown.new_value))
    == [("open", "closed"), ("closed", "open")]
  expect history.overview.map(entry => entry.parts) == [[0], [1], [2]]
  expect shown_in(history.overview) == ["status", "", "status"]
}

test "a hidden stamp that goes back to an old value accuses nobody" {
  rows: List<Text> = [
    "0 ann t1.title A>B",
    "0 ann t1.updated_by bob>ann",
    "600 bob t1.status open>closed",
    "600 bob t1.updated_by ann>bob",
  ]

  history = history_of(rows, Options { hidden_fields: ["updated_by"] })
  expect history.actions.all(entry => entry.kind == :session("t1"))
  for level in [history.edits, history.actions, history.overview] {
    expect positions_in(level) == [[0], [1], [2], [3]]
    expect shown_in(level) == ["title", "", "status", ""]
    expect level.all(entry => entry.reverted.is_empty())
  }

  expect history_of(rows).actions.last() is some(last)
    and last.kind == :reversal("ann")
    and last.changes == [3]
    and last.reverted == [1]
}

test "putting back a hidden field in many records is a bulk action that undid nothing" {
  rows = List.filled_by(3, n => "0 ann t{n}.synced no>yes")
    + List.filled_by(3, n => "600 bob t{n}.synced yes>no")
  history = history_of(rows, Options { hidden_fields: ["synced"] })
  expect kinds_in(history.actions) == [:bulk("synced", "yes"), :bulk("synced", "no")]
  expect history.actions.all(entry => entry.reverted.is_empty())
}
