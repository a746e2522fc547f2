// A program that uses the package. It makes up a morning at a help desk, and words its history.
import activity { Change, Entry, FieldChange, FieldSummary, Options }

fn change(after: Duration, author: Str, record: Str, field: Str, from: Str, to: Str) -> Change {
  Change { author, time: Moment.epoch() + after, record, field, old_value: from, new_value: to }
}

fn audit_log() -> List<Change> {
  var log = List<Change>()
  title = "Printer jams on every second page"
  for n in 0..title.size {
    log.push(change(n * 300ms, "Ann", "ticket 7", "title", title[..n], title[..n + 1]))
  }

  log.push(change(5m, "Ann", "ticket 7", "priority", "low", "urgent"))
  log.push(change(6m, "Ann", "ticket 7", "owner", "nobody", "Cat"))
  log.push(change(7m, "Ann", "ticket 7", "owner", "Cat", "nobody"))
  for n in 100..500 {
    log.push(change(20m + n * 20ms, "Bob", "ticket {n}", "status", "stale", "closed"))
  }

  log.push(change(45m, "Bob", "ticket 7", "priority", "urgent", "low"))
  for n in 500..900 {
    log.push(change(60m + n * 1s, "Bob", "ticket {n}", "status", "open", "closed"))
    log.push(change(60m + n * 1s, "Bob", "ticket {n}", "closed_at", "", "{n}"))
  }

  log.push(change(90m, "Cat", "user Dan", "role", "agent", "admin"))
  log.push(change(91m, "Cat", "user Dan", "role", "admin", "agent"))
  for n in 0..10 {
    log.push(change(95m + n * 1s, "Cat", "user {n}", "password", "***", "***"))
    log.push(change(95m + n * 1s, "Cat", "user {n}", "reset_at", "", "{n}"))
  }

  log
}

fn headline(entry: Entry) -> Text {
  place = if entry.records is [record] { record } else { "{entry.records.size} records" }
  deed = match entry.kind {
    :field_edit | :session(_) => "edited {place}"
    :bulk(field, value) => "set {field} to {quoted(value)} in {place}"
    :batch([]) => "saved {place} with nothing changed"
    :batch(summary) => {
      outcomes = summary.map(listed => outcome(listed, entry.records.size))
      verb = if summary.all(listed => listed.record_count == 0) { "saved" } else { "changed" }
      "{verb} {place}: {outcomes.join(", and ")}"
    }
    :reversal(author) => "reverted {author}'s work in {place}"
    :stretch => "worked on {place}"
  }

  "{entry.author} {deed} ({entry.changes.size.with_noun("change", "changes")})"
}

// Words what a batch of this many records did to one field.
fn outcome(listed: FieldSummary, batch_size: Size) -> Text {
  // The log may mask this field's values, and then it can't show whether they changed.
  if listed.record_count == 0 { return "{listed.field} saved (it may have changed)" }

  // An odd one out is just what a reader of a sensitive field is looking for, so name every value.
  if listed.is_sensitive and listed.values.size > 1 {
    counts = listed.values.map(counted => "{quoted(counted.value)} in {counted.record_count}")
    return "{listed.field} to {counts.join(", to ")}"
  }

  values = if listed.values is [only] {
    quoted(only.value)
  } else {
    "{listed.values.size} different values"
  }

  share = if listed.record_count < batch_size { " in {listed.record_count}" } else { "" }
  "{listed.field} to {values}{share}"
}

fn detail(shown: FieldChange, changes: [Change]) -> Text {
  // A row may save a field without changing it.
  if shown.changes.all(position => changes[position].new_value == shown.old_value) {
    return "{shown.field}: left as {quoted(shown.new_value)}"
  }

  // Only a sensitive field lists its values. The last is the one that it ends at.
  passed = shown.values.first_items(max(shown.values.size - 1, 0)).map(value => quoted(value))
  detour = if passed.is_empty() { "" } else { " to {passed.join(", to ")}," }
  if shown.old_value == shown.new_value {
    return "{shown.field}: changed{detour} and put back to {quoted(shown.new_value)}"
  }

  "{shown.field}: {quoted(shown.old_value)}{detour} to {quoted(shown.new_value)}"
}

fn quoted(value: Text?) -> Text {
  if value is some(text) { "\"{text}\"" } else { "nothing" }
}

fn main() {
  history = activity.condense(audit_log(), Options { sensitive_fields: ["role", "password"] })
  for stretch in history.overview {
    Console.print(headline(stretch))
    for action in history.parts_of(stretch) {
      Console.print("  {headline(action)}")

      // These headlines already say what became of the fields.
      if action.kind is :bulk(_, _) | :batch(_) { continue }
      for shown in action.fields { Console.print("    {detail(shown, history.changes)}") }
    }
  }
}
