# activity
Condenses thousands of raw field changes into a short history of sessions, bulk actions and reversals. Each entry is plain data for you to word, and expands back to the changes behind it. The package does no input or output.

Add it to a program with `stet add PATH/TO/THIS/FOLDER audit/activity`, and then:

```stet
import audit/activity { Change, Options }

fn change(second: Int, author: Str, field: Str, from: Str, to: Str) -> Change {
  time = Moment.from_seconds(second)
  Change { author, time, record: "ticket 7", field, old_value: from, new_value: to }
}

fn main() {
  log = [
    change(1, "Ann", "title", "P", "Pl"),
    change(2, "Ann", "title", "Pl", "Plan"),
    change(3, "Ann", "access", "private", "public"),
    change(4, "Ann", "access", "public", "private"),
    change(60, "Bob", "title", "Plan", "P"),
  ]

  history = activity.condense(log, Options { sensitive_fields: ["access"] })
  for entry in history.actions {
    deed = match entry.kind {
      :session(record) => "edited {record}"
      :bulk(field, _) => "set {field} in {entry.records.size} records"
      :reversal(author) => "reverted {author}'s work"
      :field_edit | :stretch => panic("those are in the other levels")
    }

    fields = entry.fields.map(shown => shown.field).join(", ")
    Console.print("{entry.author} {deed}: {fields} ({history.changes_of(entry).size} raw)")
  }
}
```
```
Ann edited ticket 7: title, access (4 raw)
Bob reverted Ann's work: title (1 raw)
```

demo/main.stet is a longer example, which you can run with `stet run demo/main.stet`.

## Changes
A `Change` has an `author`, a `time`, a `record`, a `field`, an `old_value` and a `new_value`. A value is text, or none if the field was unset. You can also give it an `id`, to find your own row again.

Changes may come in any order, **but pass those that have the same time in the order that they happened.** Names and values are compared exactly, and a record's name has to be unique across your tables.

## Levels
Each level tells the whole story, with its entries in the order that they began.

| Level | An entry's `kind` | What it is |
|-|-|-|
| `history.overview` | `:stretch` | What one author did until they took a long break |
| `history.actions` | `:session(record)` | One author's sitting at one record |
| | `:bulk(field, value)` | One author quickly giving a field the same value in many records |
| | `:reversal(author)` | Putting fields back to how they were before that other author's work |
| `history.edits` | `:field_edit` | A burst of changes to one field, such as typing a title |

`history.parts_of(entry)` returns the entries one level down, and `history.changes_of(entry)` the raw changes. Give them only that history's own entries.

| An entry's | Holds |
|-|-|
| `author`, `start`, `end` | Who, and the times of its first and last changes |
| `records` | Every record that it touched |
| `fields` | Each field's `record`, `field`, `old_value`, `new_value`, `is_sensitive` and `changes`. One that ended as it began is left out unless it's sensitive, or the log is missing the change that gave it that value. So you can hide an entry that has none |
| `changes` | All its changes, as positions in `history.changes`, which is your log in order of time |
| `reverted` | The positions of other people's changes that it undid |
| `parts` | Its parts, as indexes into the next level down |

Sensitive values are flagged and not masked, so decide what your reader may see.

## Options
| Option | Default | Meaning |
|-|-|-|
| `sensitive_fields` | None | The names of the fields that always appear, in whichever record |
| `edit_gap` | 2 minutes | The longest pause within an edit |
| `session_gap` | 30 minutes | The longest pause within an action. It also caps `edit_gap` and `bulk_gap` |
| `bulk_gap` | 10 seconds | The longest pause between records, for a change to be seen as a bulk action |
| `bulk_min_records` | 3 | The fewest records that make a bulk action |
| `stretch_gap` | 4 hours | The longest pause between the actions of a stretch |

NOTES.md has the finer rules, such as just what counts as a reversal.

## What's proved
For any log and options, when `condense` returns:
- `history.changes` has exactly your changes, in order of time.
- Every change belongs to exactly one entry at each level, and that entry names its author.
- If an entry has two changes to a field of a record, no other author's change to it lies between them in `history.changes`.
- At each level, every change to a sensitive field is listed in its entry's `fields` and flagged, whatever the values were.
- An action's or a stretch's `parts` have exactly its changes between them.

These would also hold if nothing were condensed. The rest is only tested, by examples and by comparing generated logs with a slow version: which changes are grouped, what counts as a bulk action or a reversal, the order of entries and of ties, the values and times that an entry shows, `parts_of` and `changes_of`. Indexes are checked at run time, and so is that no gap is negative and `bulk_min_records` is at least 2.

A log of 300,000 changes takes under a second, and up to about 2 KB of memory for each change.
