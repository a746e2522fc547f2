// Examples of the limits that README.md warns of.
import activity { Kind, Options }
import ./examples { fields_of, history_of, kinds_in, positions_in, reverted_in }

test "deleting a record a year later is called a reversal" {
  history = history_of([
    "0 ann t1.title >A",
    "0 ann t1.status >open",
    "600 cat t1.status open>closed",
    "31536000 bob t1.title A>",
    "31536000 bob t1.status closed>",
  ])
  expect history.actions.map(entry => entry.author) == ["ann", "cat", "bob", "bob"]
  expect kinds_in(history.actions)
    == [:session("t1"), :session("t1"), :reversal("ann"), :session("t1")]
  expect positions_in(history.actions) == [[0, 1], [2], [3], [4]]
  expect reverted_in(history.actions) == [[], [], [0], []]
  expect reverted_in(history.overview.filter(entry => entry.author == "bob")) == [[0]]
}

test "rows that come twice cut a bulk action to pieces" {
  history = history_of([1, 1, 2, 2, 3, 3].map(n => "{n} ann t{n}.status open>closed"))
  expect kinds_in(history.actions) == List.filled(4, Kind.bulk("status", "closed"))
  for level in [history.actions, history.overview] {
    expect positions_in(level) == [[0], [1, 2], [3, 4], [5]]
  }
}

test "rows that lack their old values aren't combined" {
  history = history_of(["0 ann t1.title >P", "1 ann t1.title >Pl", "2 ann t1.title >Plan"])
  expect positions_in(each(history.edits, history.actions, history.overview)) == [[0], [1], [2]]
}

test "a field that two workers both keep changing breaks up their jobs, unless it's hidden" {
  rows = List.filled_by(20, n => n + 1).flat_map(n => {
    author = if n % 2 == 1 { "ann" } else { "bob" }
    step: List<Text> = ["{n} {author} p{n}.price 0>{n}", "{n} {author} job.done {n - 1}>{n}"]
    step
  })

  broken = history_of(rows)
  expect broken.actions.size == 20 and broken.actions.all(entry => entry.kind is :batch(_))
  expect broken.overview.size == 20 and broken.actions[0].changes == [0, 1, 4]

  whole = history_of(rows, Options { hidden_fields: ["done"] })
  batches = whole.actions.filter(entry => entry.kind is :batch(_))
  expect batches.map(entry => entry.records.size) == [10, 10]

  others = whole.actions.filter(entry => entry.kind is not :batch(_))
  expect kinds_in(others) == List.filled(20, Kind.session("job"))
  expect others.all(entry => entry.fields.is_empty())
}

test "a bulk action's records include those that already had the value" {
  history = history_of([
    "0 ann t2.status closed>open",
    "600 bob t1.status closed>closed",
    "601 bob t2.status open>closed",
    "602 bob t3.status closed>closed",
  ])
  [session, bulk] = history.actions else panic("expected two actions")
  expect session.author == "ann" and session.kind == :session("t2")
  expect bulk.kind == :bulk("status", "closed") and bulk.records == ["t1", "t2", "t3"]
  expect fields_of(bulk) == ["t2.status open>closed"] and bulk.reverted == [0]
}

test "masked saves with nothing beside them read as a bulk action that sets the mask" {
  rows = List.filled_by(10, n => "{n + 1} ann u{n + 1}.password ***>***")
  [bulk] = history_of(rows, Options { sensitive_fields: ["password"] }).actions
    else panic("expected one action")
  expect bulk.kind == :bulk("password", "***")
  expect fields_of(bulk) == List.filled_by(10, n => "u{n + 1}.password ***>***!")
}
