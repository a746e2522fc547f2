# Reviews

## 2027-01-07, at cda94fe
**No bug found.** I tried these from a separate program that imports the package:
- Logs with a known answer: jobs that cross, run side by side or happen to undo someone's work, two people in one record, repeated rows, missing changes, ties, the furthest times, the smallest and largest options, and hidden items that are empty, `**` or not ASCII.
- 30,000 random logs, with and without hidden fields, and with times shifted and authors renamed. Hiding changed only `fields` and summaries, no change was lost, and none was reverted twice.
- Seventeen runs of 300,000 changes. They took 0.1 to 1.8 s, or 5 s with 1,000 starred items. Three million took 11 s. Peak memory was up to 2.3 KB a change, or 6.3 times the size of long values, which is about what README.md says.
- README.md's example, the demo and slow/importer.sh.

### For the owner to decide
Each of these follows README.md or the finer rules of NOTES.md, but could hurt a user. The worst is first. Times are in seconds, and other options are the defaults.

1. **A brief admin can still read as "set role to user".** `role` is sensitive. Bob changes it from guest to user in u1, u2 and u3, at 0, 1 and 2. He makes u3 an admin at 30, and puts it back at 60. The only action is a bulk action that sets role to user, and no level's `fields` has "admin". That's because u3's three changes are one edit, which doesn't end as it began. Rule 9 reads as if it forbade this, though the finer rules allow it. A session or a reversal can hide such a value too. Should every value that a sensitive field held be shown, as in a batch's summary?
2. **`*` works in `hidden_fields`, but not in `sensitive_fields`.** With `*_token` as sensitive, Bob changes `api_token` from a to b at 0, and back at 1. His session has no `fields`, and nothing warns the caller. With `*_token` in both lists, every change to it is hidden. Should such an item match, or be refused?
3. **A log that's passed newest first can swap who reverted whom.** In one second, Ann closes t1 and Bob reopens it. Given Bob's row first, the history says that Ann reverted Bob, and leaves t1 closed. README.md warns of this, but the package gives no sign.
4. **A hidden stamp can accuse someone.** `updated_by` is hidden. At 0, Ann changes t1's title, and its updated_by from bob to ann. At 600, Bob changes its status, and updated_by back. That's a reversal of Ann's work with no `fields`, which a caller can skip. But Bob's stretch shows status and has her stamp in `reverted`, so a caller who words that says that he undid her work. Should hidden fields count in `reverted`?
5. **A hidden stamp can break up what's shown.** `etag` is hidden. Two authors go through 400 records side by side, one setting price and the other stock. Each save changes etag, and they take turns to be first. The result is 401 batches and 401 stretches. The ticket does ask that grouping stay the same.
6. **A masked secret is missing from a batch's summary.** `password` is sensitive, and the log gives it as `***` to `***`. Ann resets ten, a second apart, and each save changes a hidden `updated_at`. The batch's `fields` flag all ten, but its summary is empty, so a caller who words a batch from its summary never mentions them.
7. **Fixing a typo can still be a reversal.** Ann types "a" at 0, "ab" at 1 and "abb" at 200. Bob corrects it to "ab" at 900, and is said to have reverted her work, since her last letter is an edit of its own. The same happens with no pause, if she changes another record's title just before that letter.
8. **Hiding doesn't always hide.** A bulk action's kind still has a hidden field's name and value, as the ticket asks. A sensitive `deleted_at` is shown despite `*_at`, which is the open question in NOTES.md.
