# Notes

## Open questions
None.

## Rules that must always hold
1. No change is lost or counted twice: each belongs to exactly one entry at each level.
2. My changes to a field of a record are never combined across someone else's edit to it.
3. A sensitive field always appears, even when it was changed and put straight back, and every entry
   shows each value that it changed one to. No bulk action changes one to a value that it doesn't
   name. An edit that changes one and puts it straight back is never in a bulk action or a batch.
4. Nobody's work is shown under another person's name.
5. The short history tells the truth: reading any level's entries in order takes each field that
   isn't hidden through values that it really had, to the one that it ended with.
6. Nobody is said to have reverted work unless they put back what another person had replaced, and
   nobody is said to have reverted just part of an edit.
7. Expanding an entry gives whole entries of the next level down, with exactly its changes.
8. A batch's summary names every value that the batch changed a field to, and no other, with true
   counts. It leaves out hidden fields, and names every sensitive field that the batch touched.
9. Hidden changes keep to entries of their own, which show nothing and still expand. They're never
   in a reversal or in any `reverted`, and the other entries are just what the log would give
   without them, apart from positions and indexes. A sensitive field never counts as hidden, even if
   an item of `hidden_fields` matches it. The items of both lists match in the same way.

## Other rules
These are the ones that neither SPEC.md nor README.md gives.

### Sensitive and hidden fields
- A `*` is an ordinary character anywhere but at the start of an item. An item may be repeated, or
  match nothing.
- A sensitive field's `values` keep their repeats, and a save adds none.
- Hidden changes are grouped by the usual rules, with runs of their own. A hidden field isn't shown
  even after a missing change.

### Where an entry ends
- An edit ends when its author goes on to the same field of another record, as well as at a pause.
- A session, a stretch, a bulk action or a batch is split when it comes to a field that a later
  entry has changed, and until then it may go on with other fields. That entry may be another
  author's. It may also be the author's own bulk action or batch, or an edit that their batch leaves
  out.
- The pieces of a bulk action or a batch keep its kind, however small or alike their edits are.
  Later work only joins the latest piece, and its pause is measured from that piece's end.
- Bulk actions that set the same field to the same value within a session's gap are one entry, and
  so are one author's reversals of the same person's work. Two runs are never one batch.

### Bulk actions and batches
- Bulk actions and reversals are judged by where an edit ends up, so a status that goes from open to
  held to closed in one edit is set to closed. Only sensitive fields have exceptions.
- A sensitive edit that's kept out of a bulk action or a batch doesn't count toward its records, or
  bridge a pause in it. Nor does a reversal's edit, in a batch.
- An edit that changes a sensitive field to a value that it doesn't end at, and doesn't end as it
  began, may be in a reversal or a batch. It lets a run be a batch even if every edit ends alike.
- A save counts toward a bulk action or a batch, and is in its `records`, even if it's sensitive.
- A bulk action is about one field, so setting two fields across many records is two of them,
  unless it's a batch.
- A bulk action doesn't keep a last record that its author changes again at once, since that's one
  edit. If Ann closes four tickets and a minute later reopens them, last first, she closed three.
- A bulk action whose every edit undoes the same person's work is a reversal. Any other stays a bulk
  action, even if its other edits changed nothing, and lists what it undid in `reverted`.
- Bulk actions and reversals are found first. A batch then takes whole edits from sessions and bulk
  actions, however long each went on, and lists what they undid in `reverted`. Every other edit
  keeps its kind, even if that leaves a bulk action with too few records, or with only edits that
  undid someone's work.
- Each piece of a batch has a summary of its own changes. Its fields are in the order that they were
  first changed, and then come the sensitive ones that were only saved, in the order that they first
  were. Values with the same count are in the order that they first appeared.
- A save has no say in the order of the fields and values that were changed, and isn't counted even
  if it follows a missing change. So a batch of saves has an empty summary, unless one is sensitive.

### Reversals
- A reversal goes back to the value at which one of the other person's edits began, and if several
  did, to the latest that still stands. `reverted` has every change of that edit, and of their later
  edits to the field that still stand.
- It may undo just someone's latest edits, and may go on a step at a time. Once its author has put a
  value of their own in the field, or taken back one of their steps, going back to an older value
  isn't a reversal. A value that the other person only passed through counts as the author's own.
- Undoing your own work isn't a reversal, even if it goes back to a value that the other person
  once had too. An edit that ends as it began isn't one either, and is never reverted.
