import system { FakeLog, FakeStdout }

test "1,259 changes read as six actions" {
  var stdout = FakeStdout.new()
  with Console = edit stdout, Log = FakeLog.new() { main() }
  expect stdout.out.utf8_lossy() == """
    Ann worked on ticket 7 (36 changes)
      Ann edited ticket 7 (36 changes)
        title: "" to "Printer jams on every second page"
        priority: "low" to "urgent"
    Bob worked on 801 records (1,201 changes)
      Bob set status to "closed" in 400 records (400 changes)
      Bob reverted Ann's work in ticket 7 (1 change)
        priority: "urgent" to "low"
      Bob changed 400 records: status to "closed", and closed_at to 400 different values (800 changes)
    Cat worked on 11 records (22 changes)
      Cat edited user Dan (2 changes)
        role: changed to "admin", and put back to "agent"
      Cat changed 10 records: reset_at to 10 different values, and password saved (it may have changed) (20 changes)

    """
}

// Words each field of each action, in a log where the role is sensitive.
fn details_of(log: [Change]) -> List<Text> {
  history = activity.condense(log, Options { sensitive_fields: ["role"] })
  history.actions.flat_map(action => action.fields.map(shown => detail(shown, history.changes)))
}

test "saving a value that a missing change had set isn't changing it and putting it back" {
  log = [
    change(0s, "Ann", "ticket 7", "owner", "nobody", "Cat"),
    change(1s, "Bob", "ticket 7", "owner", "Dan", "Dan"),
  ]

  expect details_of(log) == [`owner: "nobody" to "Cat"`, `owner: left as "Dan"`]
}

test "each value that a sensitive field passed through is named, and no other field's" {
  log = ["role", "team"].flat_map(field => {
    steps: List<Change> = [
      change(0s, "Cat", "Dan", field, "a", "b"),
      change(1s, "Cat", "Dan", field, "b", "c"),
      change(2s, "Cat", "Dan", field, "c", "b"),
    ]
    steps
  })

  expect details_of(log) == [`role: "a" to "b", to "c", to "b"`, `team: "a" to "b"`]
}

fn headlines_of(log: [Change]) -> List<Text> {
  history = activity.condense(log, Options { sensitive_fields: ["role"] })
  history.actions.map(action => headline(action))
}

test "a batch names each value of a sensitive field, and says if a field missed some records" {
  users = List.filled_by(400, n => change(0s, "Cat", "user {n}", "role", "", "agent"))
  odd_ones = [
    change(1s, "Cat", "user 7", "role", "agent", "admin"),
    change(1s, "Cat", "user 7", "role", "admin", "guest"),
    change(1s, "Cat", "user 8", "team", "", "sales"),
  ]

  expect headlines_of(users + odd_ones) == [
    `Cat changed 400 records: role to "agent" in 400, to "admin" in 1, to "guest" in 1, `
      + `and team to "sales" in 1 (403 changes)`,
  ]
}

test "a batch that changed nothing isn't said to have" {
  saves = List.filled_by(10, n => change(0s, "Cat", "user {n}", "name", "{n}", "{n}"))
  expect headlines_of(saves) == ["Cat saved 10 records with nothing changed (10 changes)"]
}

test "a batch that only saved a sensitive field names it, and isn't said to have changed it" {
  saves = List.filled_by(10, n => change(0s, "Cat", "user {n}", "role", "{n}", "{n}"))
  expect headlines_of(saves)
    == ["Cat saved 10 records: role saved (it may have changed) (10 changes)"]
}

type Role = agent | admin

test "a field is only said to have been changed if it was" (first: Role, saved: List<Role>) {
  if saved.is_empty() { return }
  roles = [first] + saved
  log = List.filled_by(
    saved.size,
    n => change(0s, "Cat", "Dan", "role", roles[n].name, saved[n].name),
  )

  [said] = details_of(log) else panic("a sensitive field always appears")
  expect said.contains("left as") == saved.all(role => role == first)
  expect said.contains("admin") == roles.has(:admin)
  expect said.contains("put back") == (saved.last() == first and saved.any(role => role != first))
}
