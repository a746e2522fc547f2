// A program that uses the package. It makes up a morning at a help desk, and words its history.
import activity { Change, Entry, FieldChange, Options }

fn change(after: Duration, author: Str, record: Str, field: Str, from: Str, to: Str) -> Change {
  Change { author, time: Moment.epoch() + after, record, field, old_value: from, new_value: to }
}

fn audit_log() -> List<Change> {
  var log = List<Change>()
  title = "Printer jams on every second page"
  for n in 0..title.size {
    log.push(change(n * 300ms, "Ann", "ticket 7", "title", title[..n], title[..n + 1]))
  }

  log.push(change(5m, "Ann", "ticket 7", "priority", "low", "urgent"))
  log.push(change(6m, "Ann", "ticket 7", "owner", "nobody", "Cat"))
  log.push(change(7m, "Ann", "ticket 7", "owner", "Cat", "nobody"))
  for n in 100..500 {
    log.push(change(20m + n * 20ms, "Bob", "ticket {n}", "status", "stale", "closed"))
  }

  log.push(change(45m, "Bob", "ticket 7", "priority", "urgent", "low"))
  log.push(change(90m, "Cat", "user Dan", "role", "agent", "admin"))
  log.push(change(91m, "Cat", "user Dan", "role", "admin", "agent"))
  log
}

fn headline(entry: Entry) -> Text {
  place = if entry.records is [record] { record } else { "{entry.records.size} records" }
  deed = match entry.kind {
    :field_edit | :session(_) => "edited {place}"
    :bulk(field, value) => "set {field} to {quoted(value)} in {place}"
    :batch(_) => "changed {place}"
    :reversal(author) => "reverted {author}'s work in {place}"
    :stretch => "worked on {place}"
  }

  "{entry.author} {deed} ({entry.changes.size.with_noun("change", "changes")})"
}

fn detail(shown: FieldChange, changes: [Change]) -> Text {
  // A row may save a field without changing it.
  if shown.changes.all(position => changes[position].new_value == shown.old_value) {
    return "{shown.field}: left as {quoted(shown.new_value)}"
  }

  if shown.old_value == shown.new_value {
    return "{shown.field}: changed, and put back to {quoted(shown.new_value)}"
  }

  "{shown.field}: {quoted(shown.old_value)} to {quoted(shown.new_value)}"
}

fn quoted(value: Text?) -> Text {
  if value is some(text) { "\"{text}\"" } else { "nothing" }
}

fn main() {
  history = activity.condense(audit_log(), Options { sensitive_fields: ["role"] })
  for stretch in history.overview {
    Console.print(headline(stretch))
    for action in history.parts_of(stretch) {
      Console.print("  {headline(action)}")

      // A bulk action's headline already names its field and value.
      if action.kind is :bulk(_, _) { continue }
      for shown in action.fields { Console.print("    {detail(shown, history.changes)}") }
    }
  }
}
