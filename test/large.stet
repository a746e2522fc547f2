// Condenses logs of the shapes that could be slow, at a hundred times the thousands of changes that
// the package is for. It checks how many entries each level has, and prints the time taken.
import activity { Change, Options }

const size = 300_000

const bookkeeping: List<Text> = [
  "*_at", "*_on", "*_by", "*_hash", "*_count", "*_token",
  "*_cache", "*_version", "etag", "synced", "revision", "checksum",
]

const secrets: List<Text> = [
  "*_key", "*_secret", "*_password", "*_pin", "*_role", "*_salary",
  "*_iban", "*_ssn", "*_scope", "*_grant", "*_otp", "*_seed",
]

fn change(after: Duration, author: Str, record: Str, field: Str, from: Int, to: Int) -> Change {
  Change {
    author,
    time: Moment.epoch() + after,
    record,
    field,
    old_value: "{from}",
    new_value: "{to}",
  }
}

fn check(
  name: Str,
  expected: (Int, Int, Int),
  nth: fn(Int) -> Change,
  hidden_fields: [Text] = [],
  sensitive_fields: [Text] = ["role"],
) {
  log = List.filled_by(size, n => nth(n))
  start = Clock.monotonic()
  history = activity.condense(log, Options { sensitive_fields, hidden_fields })
  Console.print("{name}: {Clock.monotonic() - start}")

  counts = (Int(history.edits.size), Int(history.actions.size), Int(history.overview.size))
  if counts != expected { panic("{name} gave {counts} entries, and not {expected}") }
}

fn main() {
  check("typing", (1, 1, 1), n => change(n * 1s, "ann", "t1", "title", n, n + 1))
  check("typing, newest first", (1, 1, 1), n => change(-n * 1s, "ann", "t1", "title", n + 1, n))
  check("one bulk action", (size, 1, 1), n => change(0s, "ann", "t{n}", "role", 0, 1))
  check("an import", (size, 1, 1), n => change(0s, "ann", "t{n}", "title", 0, n + 1))
  check("a slow import", (size, size, 1), n => change(n * 3s, "ann", "t{n}", "title", 0, n + 1))
  check(
    "a batch of many fields",
    (size, 1, 1),
    n => change(0s, "ann", "t{n}", "field {n}", 0, n + 1),
  )
  check(
    "a batch of many fields, which a dozen items don't hide",
    (size, 1, 1),
    n => change(0s, "ann", "t{n}", "field {n}", 0, n + 1),
    bookkeeping,
  )
  check(
    "an import with hidden timestamps",
    (size, 2, 2),
    n => change(0s, "ann", "t{n / 2}", if n % 2 == 0 { "title" } else { "updated_at" }, 0, n + 1),
    bookkeeping,
  )
  check(
    "a batch of many fields, which a dozen items in each list don't match",
    (size, 1, 1),
    n => change(0s, "ann", "t{n}", "field {n}", 0, n + 1),
    bookkeeping,
    secrets,
  )
  check(
    "a batch of many fields, with thousands of sensitive names",
    (size, 1, 1),
    n => change(0s, "ann", "t{n}", "field {n}", 0, n + 1),
    sensitive_fields: List.filled_by(5000, n => "field {n * 60}"),
  )
  check(
    "a batch that only saves many sensitive fields",
    (size, 1, 1),
    n => change(0s, "ann", "t{n}", "{n}_key", 0, 0),
    bookkeeping,
    secrets,
  )
  check(
    "typing in a sensitive field",
    (1, 1, 1),
    n => change(n * 1s, "ann", "t1", "api_key", n, n + 1),
    bookkeeping,
    secrets,
  )
  check(
    "many batches",
    (size, size / 10, 1),
    n => change(n / 10 * 3s, "ann", "t{n}", "x", 0, n + 1),
  )
  check(
    "a batch that missing changes cut to pieces",
    (size, size - 9, size - 9),
    n => change(0s, "ann", "t{min(n, 9)}", "title", 0, n + 1),
  )

  check("one wide record", (size, 1, 1), n => change(0s, "ann", "t1", "field {n}", 0, 1))
  check("a crowd", (size, size, size), n => change(n * 1s, "user {n}", "t1", "title", n, n + 1))
  check(
    "an edit war",
    (size, size, size),
    n => change(n * 1s, "user {n % 2}", "t1", "role", n % 2, 1 - n % 2),
  )

  half = size / 2
  check("a long turn, undone a step at a time", (size, 2, 2), n => {
    if n < half {
      change(n * 5m, "ann", "t1", "title", n, n + 1)
    } else {
      change(n * 5m, "bob", "t1", "title", size - n, size - n - 1)
    }
  })

  check("a long edit, trimmed a letter at a time", (half + 1, 2, 2), n => {
    if n < half {
      change(n * 1s, "ann", "t1", "title", n, n + 1)
    } else {
      change(n * 5m, "bob", "t1", "title", size - n, size - n - 1)
    }
  })

  check(
    "roles that are put straight back",
    (half, half, 1),
    n => change(0s, "ann", "u{n / 2}", "role", n % 2, 1 - n % 2),
  )
  check(
    "roles that pass through another value",
    (half, 1, 1),
    n => change(0s, "ann", "u{n / 2}", "role", n % 2, n % 2 + 1),
  )
}
