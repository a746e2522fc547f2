# Notes

## Open questions
None.

## Rules that must always hold
1. No change is lost or counted twice: each belongs to exactly one entry at each level.
2. My changes to a field are never combined across someone else's edit to it.
3. A sensitive field always appears, even when it was changed and put straight back, and even if an
   item of `hidden_fields` matches it. It never counts as hidden. The items of both lists match in
   the same way.
4. Nobody's work is shown under another person's name.
5. The short history tells the truth: reading any level's entries in order takes each field that
   isn't hidden through values that it really had, to the one that it ended with.
6. Nobody is said to have reverted work unless they put back what another person had replaced.
7. Expanding an entry gives whole entries of the next level down, with exactly its changes.
8. Nobody is said to have reverted just part of one of my edits.
9. A sensitive field that was changed and put straight back in one edit is never told as part of a
   bulk action or a batch.
10. A batch's summary names every value that the batch changed a field to, and no other, with true
    counts. It leaves out hidden fields, and names every sensitive field that the batch touched.
11. At every level, an entry has only hidden fields' changes, or none of them. One that has them
    shows nothing, in `fields` or in a summary, and still expands.
12. Changes to hidden fields never alter what else I'm shown. The other entries are just what the
    log would give without those changes, apart from positions and indexes.
13. Every entry shows each value that it changed a sensitive field to, and no bulk action changes
    one to a value that it doesn't name.
14. Changes to hidden fields never accuse anyone: none is in a reversal, or in any `reverted`.

## Other rules
- "The same field" is that field of that record. If Bob changes a title between two of Ann's changes
  to it, hers are never in one entry. Her session may still go on with other fields.
- Changes with the same time are taken as given, since their values can't always settle their order.
- Sensitive values are flagged and not masked. The caller decides what to print.
- A change is never listed ahead of the one that it replaced. So another author's edit can split a
  session, a stretch, a bulk action or a batch. An author's own bulk action or batch can split their
  session, and an edit that their batch leaves out can split it, if it then comes to that field.
  The pieces of a bulk action or a batch keep its kind, however small or alike their edits are.
  Later work only joins the latest piece, and its pause is measured from that piece's end.
- If a change starts from a value other than the one its field was last given, a change is missing
  from the log. Nothing is combined across it on that field, and no earlier work counts as reverted.
- A field that ends as it began is shown after a missing change, unless it's hidden. If the log has
  Ann's a to b and then Bob's c to c, leaving Bob's out would leave the reader believing b.
- An edit also ends when its author goes on to the same field of another record.
- An edit to a sensitive field that ends as it began, having held another value on the way, is part
  of a session on its record. It doesn't count toward the records of a bulk action or a batch, or
  bridge a pause in one. A save that never changed the value does, and so does any edit to a field
  that isn't sensitive.
- Any other edit that changed a sensitive field to a value that it doesn't end at is kept out of
  bulk actions in the same way, but not out of reversals or batches.
- Otherwise, bulk actions and reversals are judged by where an edit ends up, and not by what it
  passes through. So a status that goes from open to held to closed in one edit is set to closed.
- A bulk action doesn't keep a last record that its author changes again at once, since that's one
  edit. If Ann closes four tickets and a minute later reopens them, last first, she closed three.
- A bulk action is about one field, so setting two fields across many records is two of them,
  unless it's a batch.
- A record that already had the value is in a bulk action's `records`, but not in its `fields`
  unless the field is sensitive, or isn't hidden and a missing change gave it that value.
- Bulk actions that set the same field to the same value within a session's gap are one entry, and
  so are one author's reversals of the same person's work.
- A reversal undoes the work of the last other person to change the field. Rolling back past
  several people isn't one.
- A reversal has no time limit, so reopening a ticket a year after someone closed it is one.
- A reversal undoes whole edits. It goes back to the value at which one of the other person's edits
  began, and if several did, to the latest that still stands. `reverted` has every change of that
  edit, and of their later edits to the field that still stand. Edits that ended as they began
  don't count.
- A reversal may undo just someone's latest edits, and may go on a step at a time. Once its author
  has put a value of their own in the field, or taken back one of their steps, going back to an
  older value isn't a reversal. A value that the other person only passed through counts as the
  author's own.
- Undoing your own work isn't a reversal, even if it goes back to a value that the other person
  once had too. Nor is an edit that ends as it began.
- A bulk action whose every edit undoes the same person's work is a reversal. Any other stays a bulk
  action, even if its other edits changed nothing, and lists what it undid in `reverted`.
- Bulk actions and reversals are found first, as if there were no batches. A batch then takes edits
  from sessions and bulk actions, but never from a reversal. Every other edit keeps its kind, even
  if that leaves a bulk action with too few records, or with only edits that undid someone's work.
- A batch's pauses are measured from when one edit began to when the next began. It takes each edit
  whole, however long that went on.
- Two runs are never one batch, however alike they are.
- A change whose old and new values are the same counts toward a batch's run, and is in its
  `records`. It has no say in the summary's counts, or in the order of the fields and values that
  were changed, even if it's sensitive or follows a missing change.
