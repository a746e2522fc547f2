// Examples of which edits make a batch, and of its summary.
import activity { Entry, History, Options, condense }
import ../core/samples { changes_from }
import ./examples { history_of, reverted_in }

fn small_batches() -> Options { Options { sensitive_fields: ["role"], batch_min_records: 3 } }

// Writes each action as its author, its kind and its records.
fn actions_of(history: History) -> List<Text> {
  history.actions.map(entry => {
    kind = match entry.kind {
      :session(_) => "session"
      :bulk(_, _) => "bulk"
      :batch(_) => "batch"
      :reversal(_) => "reversal"
      :field_edit | :stretch => panic("that's not an action")
    }

    "{entry.author} {kind} {entry.records.join(" ")}"
  })
}

// Writes a batch's summary with a line for each field, and a "!" after one that's sensitive.
fn summary_of(entry: Entry) -> List<Text> {
  :batch(summary) = entry.kind else panic("expected a batch")
  summary.map(listed => {
    flag = if listed.is_sensitive { "!" } else { "" }
    values = listed.values.map(counted => "{counted.value else "unset"} in {counted.record_count}")
    "{listed.field}{flag} in {listed.record_count}: {values.join(", ")}"
  })
}

fn closing(count: Size) -> List<Text> {
  List.filled_by(count, n => n + 1).flat_map(n => {
    rows: List<Text> = ["{n} bob t{n}.status open>closed", "{n} bob t{n}.closed_at >{n}"]
    rows
  })
}

test "closing 400 tickets with a closing time is one batch, which expands to its edits" {
  history = history_of(closing(400))
  [entry] = history.actions else panic("expected one action")
  times = List.filled_by(400, n => "{n + 1} in 1").join(", ")
  expect summary_of(entry) == ["status in 400: closed in 400", "closed_at in 400: {times}"]
  expect entry.records.size == 400 and entry.changes.size == 800 and entry.fields.size == 800
  expect history.parts_of(entry) == history.edits and history.edits.size == 800
  expect history.changes_of(entry) == history.changes
  expect history.overview is [stretch] and history.parts_of(stretch) == [entry]
}

test "a hidden field doesn't turn a bulk action into a batch, but may have a batch of its own" {
  [bulk, stamps] = history_of(closing(400), Options { hidden_fields: ["*_at"] }).actions
    else panic("expected two actions")
  expect bulk.kind == :bulk("status", "closed")
  expect bulk.records.size == 400 and bulk.changes.size == 400 and bulk.fields.size == 400
  expect summary_of(stamps).is_empty()
  expect stamps.records.size == 400 and stamps.changes.size == 400 and stamps.fields.is_empty()
}

test "a batch of only hidden fields has an empty summary" {
  [entry] = history_of(closing(400), Options { hidden_fields: ["*"] }).actions
    else panic("expected one action")
  expect summary_of(entry).is_empty()
  expect entry.records.size == 400 and entry.changes.size == 800 and entry.fields.is_empty()
}

test "a sensitive field stays in a summary even if an item matches it" {
  rows: List<Text> = ["0 bob u1.role >user", "0 bob u2.role >admin", "0 bob u3.name >Cat"]
  options = Options { ..small_batches(), hidden_fields: ["*"] }
  expect actions_of(history_of(rows, options))
    == ["bob session u1", "bob session u2", "bob session u3"]

  history = history_of(rows + ["0 bob u4.role >user"], options)
  expect actions_of(history) == ["bob batch u1 u2 u4", "bob session u3"]
  expect summary_of(history.actions[0]) == ["role! in 3: user in 2, admin in 1"]
}

test "by default, a batch takes ten records" {
  expect actions_of(history_of(closing(9)))
    == ["bob bulk t1 t2 t3 t4 t5 t6 t7 t8 t9"] + List.filled_by(9, n => "bob session t{n + 1}")
  expect actions_of(history_of(closing(10))) == ["bob batch t1 t2 t3 t4 t5 t6 t7 t8 t9 t10"]
}

// Bob raises the prices of p1, p2 and so on at these times, each to a different value.
fn raises(times: [Int]) -> List<Text> {
  List.filled_by(times.size, n => "{times[n]} bob p{n + 1}.price 10>{n + 11}")
}

test "a pause of over two seconds ends a run, and each run is judged by itself" {
  expect actions_of(history_of(raises([0, 2, 4, 7, 8, 9]), small_batches()))
    == ["bob batch p1 p2 p3", "bob batch p4 p5 p6"]
  expect actions_of(history_of(raises([0, 2, 5, 7, 8, 9]), small_batches()))
    == ["bob session p1", "bob session p2", "bob batch p3 p4 p5 p6"]
}

test "a batch's gap can be set, up to a session's" {
  rows = raises([0, 5, 10])
  patient = Options { ..small_batches(), batch_gap: 5s }
  expect actions_of(history_of(rows, patient)) == ["bob batch p1 p2 p3"]
  expect actions_of(history_of(rows, Options { ..patient, session_gap: 4s }))
    == ["bob session p1", "bob session p2", "bob session p3"]
}

test "a pause is measured from when an edit began, and a batch takes the edit whole" {
  typing: List<Text> = ["0 bob p1.name a>b", "3 bob p1.name b>c"]
  expect actions_of(
    history_of(typing + ["3 bob p2.price 1>2", "4 bob p3.price 1>3"], small_batches())
  ) == ["bob session p1", "bob session p2", "bob session p3"]
  expect actions_of(
    history_of(typing + ["1 bob p2.price 1>2", "2 bob p3.price 1>3"], small_batches())
  ) == ["bob batch p1 p2 p3"]
}

test "a batch counts records, and not fields" {
  rows: List<Text> = ["0 bob p1.x >a", "0 bob p1.y >b", "0 bob p2.x >c", "0 bob p2.y >d"]
  expect actions_of(history_of(rows, small_batches())) == ["bob session p1", "bob session p2"]
}

test "a sensitive field that's put straight back isn't in a batch, and doesn't bridge a pause" {
  rows: List<Text> = [
    "0 bob u1.name a>b",
    "1 bob u2.name a>c",
    "2 bob u3.role user>admin",
    "3 bob u3.role admin>user",
  ]
  expect actions_of(history_of(rows + ["4 bob u4.name a>d"], small_batches()))
    == ["bob session u1", "bob session u2", "bob session u3", "bob session u4"]
  expect actions_of(history_of(rows + ["3 bob u4.name a>d"], small_batches()))
    == ["bob batch u1 u2 u4", "bob session u3"]
}

test "a reversal isn't in a batch, though what's changed along with it may be" {
  history = history_of(
    raises([0, 1, 2]) + [
      "600 ann p1.price 11>10",
      "600 ann p1.updated_at >600",
      "601 ann p2.price 12>10",
      "601 ann p2.updated_at >601",
      "602 ann p3.price 13>10",
      "602 ann p3.updated_at >602",
    ],
    small_batches(),
  )
  expect actions_of(history)
    == ["bob batch p1 p2 p3", "ann reversal p1 p2 p3", "ann batch p1 p2 p3"]
  expect reverted_in(history.actions) == [[], [0, 1, 2], []]
  expect history.actions[2].fields.all(shown => shown.field == "updated_at")
  expect summary_of(history.actions[2]) == ["updated_at in 3: 600 in 1, 601 in 1, 602 in 1"]
}

test "a batch takes a bulk action's edits if its run does anything else, and says what they undid" {
  rows: List<Text> = [
    "0 ann t1.status open>closed",
    "600 bob t1.status closed>open",
    "601 bob t2.status new>open",
    "602 bob t3.status new>open",
    "610 bob t4.status new>open",
  ]
  expect actions_of(history_of(rows, small_batches())) == ["ann session t1", "bob bulk t1 t2 t3 t4"]

  history = history_of(rows + ["602 bob t3.note >a"], small_batches())
  expect actions_of(history) == ["ann session t1", "bob batch t1 t2 t3", "bob bulk t4"]
  expect reverted_in(history.actions) == [[], [0], []]
}

test "someone else's edit or a missing change splits a batch, and the pieces are batches" {
  start: List<Text> = ["0 bob p1.price 10>11", "1 bob p2.price 20>22"]
  interrupted =
    history_of(start + ["1 ann p3.price 30>35", "2 bob p3.price 35>33"], small_batches())
  expect actions_of(interrupted) == ["bob batch p1 p2", "ann session p3", "bob batch p3"]
  expect summary_of(interrupted.actions[0]) == ["price in 2: 11 in 1, 22 in 1"]
  expect summary_of(interrupted.actions[2]) == ["price in 1: 33 in 1"]
  expect actions_of(
    history_of(start + ["2 bob p3.price 30>33", "3 bob p1.price 12>13"], small_batches())
  ) == ["bob batch p1 p2 p3", "bob batch p1"]
}

test "an edit that a batch leaves out splits it, if the batch then comes to that field" {
  history = history_of(
    [
      "0 bob u1.role guest>user",
      "1 bob u2.role user>admin",
      "1 bob u2.role admin>user",
      "2 bob u3.role guest>user",
      "3 bob u2.role user>guest",
    ],
    small_batches(),
  )
  expect actions_of(history) == ["bob batch u1 u3", "bob session u2", "bob batch u2"]
}

test "a summary has each value that a field was changed to, even one that was replaced" {
  history = history_of(
    [
      "0 bob u1.role guest>admin",
      "1 bob u2.role guest>user",
      "2 bob u3.role guest>owner",
      "2 bob u3.role owner>user",
      "3 bob u4.role user>user",
      "4 bob u5.role guest>",
    ],
    small_batches(),
  )
  expect actions_of(history) == ["bob batch u1 u2 u3 u4 u5"]
  expect history.actions[0].fields.map(shown => shown.is_sensitive) == List.filled(5, true)
  expect summary_of(history.actions[0])
    == ["role! in 4: user in 2, admin in 1, owner in 1, unset in 1"]
}

test "making three users admins and then putting them all back is a batch that says so" {
  history = history_of(
    List.filled_by(
      6,
      n => "{n} bob u{n % 3 + 1}.role {if n < 3 { "user>admin" } else { "admin>user" }}",
    ),
    small_batches(),
  )
  expect actions_of(history) == ["bob batch u1 u2 u3"]
  expect history.actions[0].fields.size == 3
    and history.actions[0].fields.all(
      shown => shown.is_sensitive and shown.old_value == "user" and shown.new_value == "user"
    )
  expect summary_of(history.actions[0]) == ["role! in 3: admin in 3, user in 3"]
}

test "a summary counts records and not changes, and tells unset from empty text" {
  var log = changes_from([
    "0 bob t1.x a>b",
    "0 bob t1.x b>a",
    "0 bob t1.x a>b",
    "0 bob t2.x a>",
    "0 bob t3.x a>",
    "0 bob t4.x a>",
  ])
  log[3].new_value = ""
  expect summary_of(condense(log, small_batches()).actions[0])
    == ["x in 4: unset in 2, b in 1, a in 1,  in 1"]
}

test "a save that changes nothing has no say in a summary's counts, or in its order" {
  saves: List<Text> = ["0 bob t1.x b>b", "0 bob t2.role c>c", "0 bob t3.y d>d"]
  expect summary_of(history_of(saves, Options { batch_min_records: 3 }).actions[0]).is_empty()
  expect summary_of(history_of(saves, small_batches()).actions[0]) == ["role! in 0: "]

  history = history_of(saves + ["1 bob t4.y >e", "1 bob t5.x >a", "1 bob t6.x >b"], small_batches())
  expect summary_of(history.actions[0])
    == ["y in 1: e in 1", "x in 2: a in 1, b in 1", "role! in 0: "]
}

// Ann resets ten passwords, which the log masks. The last was this before.
fn resets(last_password: Str) -> List<Text> {
  List.filled_by(10, n => n + 1).flat_map(n => {
    rows: List<Text> = [
      "{n} ann u{n}.password {if n == 10 { last_password } else { "***" }}>***",
      "{n} ann u{n}.plan free>free",
      "{n} ann u{n}.reset_at >{n}",
    ]
    rows
  })
}

fn reset_times() -> Text {
  "reset_at in 10: {List.filled_by(10, n => "{n + 1} in 1").join(", ")}"
}

test "a summary names a sensitive field that was only saved, with no records and no values" {
  [entry] = history_of(resets("***"), Options { sensitive_fields: ["password"] }).actions
    else panic("expected one action")
  expect summary_of(entry) == [reset_times(), "password! in 0: "]
}

test "a sensitive field's saves don't count, if it was also changed" {
  [entry] = history_of(resets(""), Options { sensitive_fields: ["password"] }).actions
    else panic("expected one action")
  expect summary_of(entry) == [reset_times(), "password! in 1: *** in 1"]
}

test "a batch of password resets names the password, even if their stamps are hidden" {
  options = Options { sensitive_fields: ["password"], hidden_fields: ["*_at"] }
  [saves, stamps] = history_of(resets("***"), options).actions else panic("expected two actions")
  expect saves.changes.size == 20 and summary_of(saves) == ["password! in 0: "]
  expect stamps.changes.size == 10 and stamps.fields.is_empty() and summary_of(stamps).is_empty()
}

test "sensitive fields that were only saved come last, in the order that they were first saved" {
  rows: List<Text> = [
    "0 bob u1.pin a>a",
    "0 bob u1.role a>a",
    "0 bob u2.key a>a",
    "0 bob u3.pin a>a",
    "0 bob u3.name a>b",
    "0 bob u3.role a>b",
  ]
  options = Options { ..small_batches(), sensitive_fields: ["key", "role", "pin"] }
  expect summary_of(history_of(rows, options).actions[0])
    == ["name in 1: b in 1", "role! in 1: b in 1", "pin! in 0: ", "key! in 0: "]
}
