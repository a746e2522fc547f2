# activity
Condenses thousands of raw field changes into a short history of sessions, bulk actions, batches and reversals. Each entry is plain data for you to word, and expands back to the changes behind it. The package does no input or output.

Add it to a program with `stet add PATH/TO/THIS/FOLDER audit/activity`, and then:

```stet
import audit/activity { Change, Options }

fn change(second: Int, author: Str, field: Str, from: Str, to: Str) -> Change {
  time = Moment.from_seconds(second)
  Change { author, time, record: "ticket 7", field, old_value: from, new_value: to }
}

fn main() {
  log = [
    change(1, "Ann", "title", "P", "Pl"),
    change(2, "Ann", "title", "Pl", "Plan"),
    change(3, "Ann", "access", "private", "public"),
    change(4, "Ann", "access", "public", "private"),
    change(60, "Bob", "title", "Plan", "P"),
  ]

  history = activity.condense(log, Options { sensitive_fields: ["access"] })
  for entry in history.actions {
    deed = match entry.kind {
      :session(record) => "edited {record}"
      :bulk(field, _) => "set {field} in {entry.records.size} records"
      :batch(summary) => "changed {summary.size} fields across {entry.records.size} records"
      :reversal(author) => "reverted {author}'s work"
      :field_edit | :stretch => panic("those are in the other levels")
    }

    fields = entry.fields.map(shown => shown.field).join(", ")
    Console.print("{entry.author} {deed}: {fields} ({history.changes_of(entry).size} raw)")
  }
}
```
```
Ann edited ticket 7: title, access (4 raw)
Bob reverted Ann's work: title (1 raw)
```

demo/main.stet is a longer example, which you can run with `stet run demo/main.stet`.

## Changes
A `Change` has an `author`, a `time`, a `record`, a `field`, an `old_value` and a `new_value`. A value is text, or none if the field was unset. You can also give it an `id`, to find your own row again.

Changes may come in any order, **but pass those that have the same time in the order that they happened.** Names and values are compared exactly, and a record's name has to be unique across your tables.

**If you read your log newest first, reverse it before you pass it in,** or sort it by time and then by row number. Many logs only keep whole seconds, so they're full of ties, and those are taken as given. Otherwise each second's changes are read backwards, with no error: typing isn't condensed, a field can end at the wrong value, and the history can swap who reverted whom.

## Levels
Each level tells the whole story, with its entries in the order that they began.

| Level | An entry's `kind` | What it is |
|-|-|-|
| `history.overview` | `:stretch` | What one author did until they took a long break |
| `history.actions` | `:session(record)` | One author's sitting at one record |
| | `:bulk(field, value)` | One author quickly giving a field the same value in many records |
| | `:batch(summary)` | One author's quick job across many records, with any fields and values |
| | `:reversal(author)` | Putting fields back to how they were before that other author's edits |
| `history.edits` | `:field_edit` | A burst of changes to one field, such as typing a title |

`history.parts_of(entry)` returns the entries one level down, and `history.changes_of(entry)` the raw changes. They panic unless it's one of that history's own entries, unaltered. So if you condense again, expand the new history's entries, and if you mask values, do it in a copy.

| An entry's | Holds |
|-|-|
| `author`, `start`, `end` | Who, and the times of its first and last changes |
| `records` | Every record that it touched |
| `fields` | Each field's `record`, `field`, `old_value`, `new_value`, `is_sensitive`, [`values`](#sensitive-fields) and `changes`. One that ended as it began is left out unless it's sensitive, or the log is missing the change that gave it that value. A [hidden field](#hidden-fields) is always left out. So you can skip an entry that has none |
| `changes` | All its changes, as positions in `history.changes`, which is your log in order of time |
| `reverted` | The positions of other people's changes that it undid |
| `parts` | Its parts, as indexes into the next level down |

## Sensitive fields
A field that an item of `sensitive_fields` matches always appears, and is flagged, even if it was changed and put straight back.

An item matches the field of just that name, in whichever record. One that begins with `*` matches every field whose name ends with the rest of it, so `*_token` covers `api_token` and `reset_token`. Anywhere else, `*` is an ordinary character. Case matters, and an item may be repeated or match nothing.

- **Its `values` has each value that the entry changed it to,** in order and with repeats, at every level. So a role that goes from guest to user, to admin and back to user lists user, admin and user. A save that left it as it was adds none, and a field that isn't sensitive lists none.
- **A bulk action only changes it to the value that it names.** An edit that changed it to any value but the one that it ends at is in a session, unless a reversal or a batch takes it.

Sensitive values are flagged and not masked, in `values` and in a batch's summary too, so decide what your reader may see.

## Batches
Closing 400 tickets with a closing time, raising 400 prices or importing a file is one action, a batch.

A *run* is one author's edits, for as long as each begins at most `batch_gap` after the one before began. Edits to hidden fields have runs of their own. It's a batch if it reaches `batch_min_records` different records, unless its edits all leave the same field at the same value, and none changed a sensitive field to another on the way. A batch takes the whole run, even edits that would otherwise be a bulk action, and its `reverted` lists whatever they undid.

- Two kinds of edit are left out of runs, and keep their own entries: those in a `:reversal`, and a sensitive field that's changed and put straight back in one edit.
- **A job that pauses for longer than `batch_gap` is judged a run at a time.** Each run that's big enough is a batch of its own, and the rest are told as sessions and bulk actions. If your jobs pause between pages, raise `batch_gap`.
- Someone else's edit or a missing change can split a batch, as it can a bulk action. The pieces are still batches, however small.

Each batch or piece has a summary of its own changes, so you can word it without going through them: "Bob changed 400 records: status to closed, and closed_at to 400 different values." demo/main.stet does that. The summary is a list with a `FieldSummary` for each field name that isn't hidden, in the order that they were first changed. Any sensitive fields that were only saved come last, in the order that they first were.

| A `FieldSummary`'s | Holds |
|-|-|
| `field`, `is_sensitive` | The field's name, and whether it's sensitive |
| `record_count` | The number of records in which it was changed |
| `values` | A `ValueCount` for every value that it was changed to, with the `value` and the `record_count` of different records that were changed to it. The one with the most records is first, and ties are in the order that they first appeared |

Unset is a value, and differs from empty text. A value that was later replaced counts too, so one admin among 400 new users is in plain sight even if they were demoted a moment later. That also means that the values' counts can add up to more than the field's, and that the summary doesn't say where a record ended up. The entry's `fields` do. A change whose old and new values are the same isn't counted, so a summary can be empty.

**The log can't show whether a masked value changed.** If it gives a password as "\*\*\*" to "\*\*\*", a reset looks just like a save that changed nothing. It adds no value to a field's `values`, and isn't counted in a summary. A sensitive field that a batch only saved is still in its summary, flagged, with a `record_count` of 0 and no `values`. So don't word that as "unchanged", and take a masked field's counts as the least that they could be. The entry's `fields` have every record in which it was saved.

## Hidden fields
Most systems stamp every save with fields that nobody wants to read. List those in `hidden_fields`, and they're left out of every entry's `fields`, at every level, and out of every batch's summary.

```stet
history = activity.condense(log, Options { hidden_fields: ["*_at", "etag"] })
```

Items match just as they do for [sensitive fields](#sensitive-fields), so `*_at` covers `updated_at` and `synced_at`.

- **A sensitive field is never hidden,** even if an item matches it. If `deleted_at` is in `sensitive_fields`, `*_at` hides the other timestamps, and that one still appears, in summaries too.
- **Hidden changes never alter what else is shown.** At every level, an entry has only hidden fields' changes, or none of them. Those with none are just what the log would give without the hidden changes, apart from positions and indexes. So a stamp can't keep a session going, or turn a bulk action into a batch.
- **Hidden changes have entries of their own, so skip any entry that has no `fields`.** They're grouped among themselves by the usual rules. If such an entry is a batch, its summary is empty, so don't word that as "nothing changed" when you hide fields.
- **A hidden field never accuses anyone.** It's never in a reversal, or in any `reverted`, even if `updated_by` goes back to an earlier name.
- Those entries still have their `changes` and `records`, they still expand, and `:bulk(field, value)` may name a hidden field. So hiding tidies a history, and doesn't keep a value secret.
- The reader isn't told a hidden field's last value, even after a missing change.

## Options
| Option | Default | Meaning |
|-|-|-|
| `sensitive_fields` | None | The names of the fields that always appear, in whichever record, or `*` and the end of a name |
| `hidden_fields` | None | The names of the fields that never appear unless they're sensitive, or `*` and the end of a name |
| `edit_gap` | 2 minutes | The longest pause within an edit |
| `session_gap` | 30 minutes | The longest pause within an action. It also caps `edit_gap`, `bulk_gap` and `batch_gap` |
| `bulk_gap` | 10 seconds | The longest pause between records, for a change to be seen as a bulk action |
| `bulk_min_records` | 3 | The fewest records that make a bulk action |
| `batch_gap` | 2 seconds | The longest time from the start of one edit to the start of the next, within a batch's run |
| `batch_min_records` | 10 | The fewest records that make a batch |
| `stretch_gap` | 4 hours | The longest pause between the actions of a stretch |

NOTES.md has the finer rules, such as just what counts as a reversal.

## What's proved
For any log and options, `condense` ends and doesn't panic, unless memory runs out. These are proved of what it returns, at every level. A "field" here is one field of one record, except in a batch's summary. An "edit" is an entry of `history.edits`. Where an edit begins and ends is only tested, so the rules about edits are proved of the edits that were found.

- **Order.** `history.changes` has exactly your changes, in order of time, with ties in the order that you gave them. Entries are in the order of their first changes.
- **Nothing is lost.** Every change belongs to exactly one entry, and that entry names its author.
- **Nothing is combined across someone else.** If an entry has two changes to a field, no other author's change to it lies between them, and the values show no change missing between them.
- **Sensitive fields always appear.** A field is sensitive just when an item of `sensitive_fields` is its name, or is `*` and then the end of its name. If an entry has a change to one, the field is in its `fields` and flagged, whatever the values were and whatever `hidden_fields` has. No other field is flagged.
- **Every value that a sensitive field was changed to is shown.** Its `values` are exactly the new values of the entry's changes to it, in order, leaving out those whose old and new values are the same. No other field lists any.
- **A bulk action changes a sensitive field to no value but the one that it names.**
- **A sensitive edit that ends as it began is kept out of bulk actions and batches,** if the field held another value on the way. So an edit that takes a role from user to admin and back is part of a `:session` on its record. A change that's put back in a separate edit may be in a bulk action or a batch.
- **Hidden fields never appear in an entry's `fields` or a batch's summary.** A field is hidden just when it isn't sensitive, and an item of `hidden_fields` matches it in the same way.
- **Hidden changes keep to themselves, and accuse nobody.** An entry has only hidden changes, or none. One that has them isn't a reversal and has nothing in `reverted`, and no entry's `reverted` has one.
- **An entry tells the truth.** Each of its `fields` is listed once, with all of the entry's changes to it, the value before the first and the value after the last. A field is left out just when it's hidden, or when it ended as it began, isn't sensitive and doesn't follow a missing change. Its `start`, `end` and `records` are those of its changes.
- **A level tells the truth.** No change to a field is listed ahead of an earlier one, and reading the entries' `fields` in order leaves each field that isn't hidden at the last value that the log gives it.
- **A reversal puts back what another person replaced.** An edit's `reverted` has only one other person's earlier changes to that field. The edit began at the value that they left, and ended at the different one that they'd found. An action or a stretch lists just what its edits do.
- **A reversal undoes whole edits.** If an entry's `reverted` has one of an edit's changes, it has them all. So deleting the last letter that someone typed isn't a reversal, unless that letter was an edit of its own, as it is after a long pause.
- **A reversal only undoes the last other person's work.** If Bob's edit reverted Ann's work, no third person has edited the field since that work began. Nor is Bob taking back his own: none of his edits since then began at the value that he goes back to. Edits that ended as they began don't count.
- **An entry's kind is true.** An edit stays in one field. Each edit in a `:reversal` undid the named author's work, each in a `:bulk` left the named field at the named value, and each in a `:session` is in the named record.
- **A batch's summary is true.** It names each field that the batch changed, unless it's hidden, and each value that it changed that field to, once, and no others. Each count is the number of different records that were so changed, and the values are in order of their counts, largest first. Changes whose old and new values are the same don't count. It also names each sensitive field that the batch only saved, with no records and no values, and no other field. Just the sensitive fields are flagged.
- **Entries expand.** `parts_of` an action or a stretch returns entries of the next level down, which have each of its changes once and no others. `changes_of` returns exactly an entry's changes, oldest first. Neither panics on one of that history's own entries.

The proofs stop at the log. They can't tell that your times are right, that you passed ties in the order that they happened, or that a change is missing if the values don't show it.

**Only tested.** All of the above would hold if nothing were condensed and no reversal were ever noticed. The rest is tested by examples, and by comparing generated logs, in any order, with a slow version:
- which changes are grouped, and how the gaps are applied
- that a bulk action is noticed, and that it has enough records. An edit that changed a sensitive field to a value that it doesn't end at doesn't count toward those, or bridge a pause
- which runs are batches, that a batch takes its whole run and nothing from a reversal, and that other edits keep their kinds
- that hidden changes never alter what else is shown, so the other entries are just what the log would give without them
- that a real reversal is noticed, that it goes back to the latest edit that began at its value, and that it lists each edit that it undid, once, and none that ended as it began
- that no work counts as reverted across a missing change, or after the edit's author has put a value of their own in the field
- the order of an entry's `records`, `fields` and `reverted`, and of what `parts_of` returns
- the order of a summary's fields, and of values whose counts tie

**Checked at run time.** `Options` panics if a gap is negative, or if `bulk_min_records` or `batch_min_records` is under 2. `parts_of` and `changes_of` look the entry up on every call, and panic if the history doesn't have it. That lookup is proved to be exact.

A log of 300,000 changes with short values takes about a second, even if it's one batch and every value is different, and up to about 2.5 KB of memory for each change. A dozen starred items in each list, or thousands of exact names, make little difference. Each level keeps its own copy of the values that it shows, so long ones can take up to about six times their size in the log, or eight if they're sensitive.
