# activity
This package turns an audit log into a history that people can read. You give it raw field changes. It groups them into editing sessions, recognizes one change or one job across many records, and notices when someone reverted another person's work. Each entry is plain data for you to word, and expands back to the changes behind it. The package does no input or output.

## Condensing a log
Add the package to a program with `stet add PATH/TO/THIS/FOLDER audit/activity`, and pass your changes to `condense`.

```stet
import audit/activity { Change, Options }

fn change(second: Int, author: Str, field: Str, from: Str, to: Str) -> Change {
  time = Moment.from_seconds(second)
  Change { author, time, record: "ticket 7", field, old_value: from, new_value: to }
}

fn main() {
  log = [
    change(1, "Ann", "title", "P", "Pl"),
    change(2, "Ann", "title", "Pl", "Plan"),
    change(3, "Ann", "access", "private", "public"),
    change(4, "Ann", "access", "public", "private"),
    change(4, "Ann", "updated_at", "0", "4"),
    change(60, "Bob", "title", "Plan", "P"),
  ]

  options = Options { sensitive_fields: ["access"], hidden_fields: ["*_at"] }
  history = activity.condense(log, options)
  for entry in history.actions {
    if entry.fields.is_empty() { continue }  // It has nothing to tell the reader.

    deed = match entry.kind {
      :session(record) => "edited {record}"
      :bulk(field, _) => "set {field} in {entry.fields.size} records"
      :batch(summary) => "worked on {summary.size} fields across {entry.records.size} records"
      :reversal(author) => "reverted {author}'s work"
      :field_edit | :stretch => panic("those are in the other levels")
    }

    fields = entry.fields.map(shown => shown.field).join(", ")
    Console.print("{entry.author} {deed}: {fields} ({history.changes_of(entry).size} raw)")
  }
}
```
```
Ann edited ticket 7: title, access (4 raw)
Bob reverted Ann's work: title (1 raw)
```

Changes may come in any order, so long as those with the same time are in the order that they happened. A value is text, or none if the field was unset. You can give a change an `id`, to find your own row again. Read the [limits](#limits) before you use a real log. For a longer example, run `stet run demo/main.stet`.

## Reading the history
A history has three levels, and each tells the whole story.

| Level | An entry's `kind` | What it is |
|-|-|-|
| `overview` | `:stretch` | What one author did until they took a long break |
| `actions` | `:session(record)` | One author's sitting at one record |
| | `:bulk(field, value)` | One author quickly giving a field the same value in many records |
| | `:batch(summary)` | One author's quick job across many records, with any fields and values |
| | `:reversal(author)` | Putting fields back to how they were before that other author's edits |
| `edits` | `:field_edit` | An *edit*, which is a burst of changes to one field, such as typing a title |

An entry has its `author`, its `start` and `end`, and the `records` that it touched. Its `fields` give each field's `old_value` and `new_value`. One that ended as it began is left out, unless it's sensitive or follows a [missing change](#limits), so skip any entry that has no `fields`.

`history.parts_of(entry)` returns the entries one level down, and `history.changes_of(entry)` returns the raw changes. An entry's `reverted` lists the changes that it undid, as positions in `history.changes`, which is your log in order of time.

### Sensitive and hidden fields
A field in `sensitive_fields` always appears, even if it was changed and put straight back. It's flagged with `is_sensitive`, and its `values` list each value that the entry changed it to, in order. An edit that changes it to any value but the one that it ends at is never in a bulk action. If that edit also ends as it began, it's always in a session.

A field in `hidden_fields`, such as a stamp that every write updates, never appears unless it's also sensitive. Hidden changes are grouped among themselves, into entries with no `fields`, and never alter what else is shown.

An item of either list matches the field of just that name, in any record. If it begins with `*`, it matches every name that ends with the rest of it, so `*_at` covers `updated_at`.

### Batches
Closing 400 tickets with a closing time, or importing a file, is one batch. A *run* is one author's edits, for as long as each begins within `batch_gap` of when the one before began. A run is a batch if it reaches `batch_min_records` records, unless its edits all set the same field to the same value, as in a bulk action. Reversals keep their own entries.

A batch's summary lets you write "Bob changed 400 records: status to closed, and closed_at to 400 different values." It has a `FieldSummary` for each field name, with a `record_count` and with `values` that count the records for each value. A *save*, which is a change whose old and new values are the same, isn't counted. A sensitive field that was only saved is still listed, with a count of 0.

## Options
| Option | Default | Meaning |
|-|-|-|
| `sensitive_fields` | None | The fields that always appear |
| `hidden_fields` | None | The fields that never appear, unless they're sensitive |
| `edit_gap` | 2 minutes | The longest pause within an edit |
| `session_gap` | 30 minutes | The longest pause within an action, which also caps `edit_gap`, `bulk_gap` and `batch_gap` |
| `bulk_gap` | 10 seconds | The longest pause between the records of a bulk action |
| `bulk_min_records` | 3 | The fewest records that make a bulk action |
| `batch_gap` | 2 seconds | The longest time between the starts of a run's edits |
| `batch_min_records` | 10 | The fewest records that make a batch |
| `stretch_gap` | 4 hours | The longest pause between the actions of a stretch |

NOTES.md has the finer rules, such as just what counts as a reversal.

## Limits
**What you pass in**
- Changes with the same time are taken as given, so reverse a log that you read newest first. Otherwise there's no error, but typing isn't condensed, a field can end at the wrong value, and the history can swap who reverted whom.
- If a change starts from a value other than its field's last one, it follows a *missing change*. Nothing on that field is combined or counted as reverted across one. A row that comes twice, or lacks its old value, can count as following one, which undoes the condensing. So remove repeats, and fill in old values.
- Names and values are compared exactly, and unset differs from empty text. A record's name has to be unique across your tables.

**What an entry may say**
- Deleting a record, or an ordinary step back such as restocking, can be called a reversal, however much later it comes.
- A field that two workers both keep changing breaks their jobs into pieces, unless it's hidden.
- A job that pauses for longer than `batch_gap` is judged a run at a time. Raise the gap if your jobs pause between pages.
- A bulk action's `records` include those that already had the value, so `records` can overstate what changed.
- A summary counts values that were later replaced, so their counts can add up to more than the field's. Only the entry's `fields` say where a record ended up.
- A summary is empty if its batch has only hidden changes, so don't word that as "nothing changed" when you hide fields.

**Secrets**
- Sensitive values are flagged and not masked, so decide what your reader may see. Hiding keeps no secret either, since a hidden entry still expands, and its kind may name the field and its value.
- If your log masks a password as `***` to `***`, a reset looks just like a save. So don't word it as "unchanged", and take its counts as the least that they could be.
- Masked saves with nothing else beside them can read as a bulk action that sets the field to the mask.

**Panics, time and memory**
- `parts_of` and `changes_of` check on every call that the entry is one of that history's own, unaltered, and panic if it isn't. So mask values in a copy. `Options` panics if a gap is negative, or if a number of records is under 2.
- A log of 300,000 changes with short values takes about a second, and up to about 2.5 KB of memory for each change. Long values can take about six times their size in the log, or eight if they're sensitive.

## What's proved
For any log and options, `condense` ends and doesn't panic, unless memory runs out. The following are proved of what it returns. A "field" is one field of one record, except in a summary.

- **Nothing is lost.** `history.changes` has exactly your changes, in order of time, with ties as you gave them. At each level, every change is in exactly one entry, which names its author, and entries are in the order that they began.
- **Nothing is combined across someone else.** No other author's change to a field, and no missing one, lies between an entry's changes to it.
- **Sensitive fields always appear,** flagged, with exactly the values that they were changed to. No other field is flagged or lists values. A bulk action changes one to no value but the one that it names, and an edit that changes one and puts it straight back is in a session.
- **Hidden fields never appear** in `fields` or in a summary. An entry has only hidden changes or none, and they're never in a reversal or in any `reverted`.
- **The history tells the truth.** An entry's times, records and fields are those of its changes, and a field is only left out for the reasons above. No change to a field is listed ahead of an earlier one, and reading a level in order leaves each field that isn't hidden at its last value.
- **An entry's kind is true.** An edit stays in one field. Each edit in a session is in the named record, each in a bulk action ends at the named field and value, and each in a reversal undid the named author's work.
- **Nobody is wrongly said to have reverted work.** An edit only reverts whole edits, by the last other person to edit that field, and it puts back what they replaced. It never goes back to a value that its own author has replaced since. Edits that ended as they began don't count here. An action or a stretch lists just what its edits reverted.
- **A batch's summary is true.** Apart from hidden fields, it names just the fields and values that the batch changed, once each, and the sensitive fields that it only saved. Its counts are true, and a field's most common value is first.
- **Entries expand.** `parts_of` an action or a stretch returns entries that have each of its changes once, and no others. `changes_of` returns exactly an entry's changes, oldest first. Neither panics on one of that history's own entries.

The proofs stop at the log. They can't tell that your times are right, or that a change is missing if the values don't show it.

## What's only tested
All of the above would hold if nothing were condensed and no reversal were ever noticed. The following are tested by examples, and by comparing generated logs with a slow version.

- The right changes are grouped, and the gaps are applied. That includes where an edit begins and ends, so the proofs about edits are about those that were found.
- Bulk actions and batches are noticed, have enough records, and take the right edits.
- Reversals are noticed, go back to the right edit, and list each change that they undid once. None reaches across a missing change, or past a value of its author's own.
- Hidden changes never alter the other entries.
- An entry's `records`, `fields`, `reverted` and parts are in the right order, and so are a summary's fields and its tied values.
