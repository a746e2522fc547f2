# Notes

## Open questions
- **How far does "across another author's edit to the same field" reach?** We take it to be about
  that field of that record. If Bob changes a title between two of Ann's changes to it, hers are
  never in one entry. Her session may still go on with other fields.
- **Is rolling back several people at once a reversal?** We say no. A reversal undoes the work of
  the last other person to change the field. A status that goes from open to started to closed and
  back to open, through three people, looks just like a rollback, and we'd rather not accuse anyone.
- **Should a reversal have a time limit?** There's none, so reopening a ticket a year after someone
  closed it is a reversal. The entry says which changes it undid, so the caller can see how old
  they were.
- **Should a sensitive field's values be masked?** They aren't. The spec only says that the field
  always appears, so the entry flags it, and the caller decides what to print.

## Rules that must always hold
1. No change is lost or counted twice: each belongs to exactly one entry at each level.
2. My changes to a field are never combined across someone else's edit to it.
3. A sensitive field always appears, even when it was changed and put straight back.
4. Nobody's work is shown under another person's name.
5. The short history tells the truth: reading any level's entries in order takes each field through
   values that it really had, to the one that it ended with.
6. Nobody is said to have reverted work unless they put back what another person had replaced.
7. Expanding an entry gives whole entries of the next level down, with exactly its changes.
