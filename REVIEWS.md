# Reviews

## 2027-01-07, at cda94fe
**No bug found.** I tried these from a separate program that imports the package:
- Logs with a known answer: jobs that cross, run side by side or happen to undo someone's work, two people in one record, repeated rows, missing changes, ties, the furthest times, the smallest and largest options, and hidden items that are empty, `**` or not ASCII.
- 30,000 random logs, with and without hidden fields, and with times shifted and authors renamed. Hiding changed only `fields` and summaries, no change was lost, and none was reverted twice.
- Seventeen runs of 300,000 changes. They took 0.1 to 1.8 s, or 5 s with 1,000 starred items. Three million took 11 s. Peak memory was up to 2.3 KB a change, or 6.3 times the size of long values, which is about what README.md says.
- README.md's example, the demo and slow/importer.sh.

### For the owner to decide
Each of these follows README.md or the finer rules of NOTES.md, but could hurt a user. The worst is first. Times are in seconds, and other options are the defaults.

1. **A brief admin can still read as "set role to user".** `role` is sensitive. Bob changes it from guest to user in u1, u2 and u3, at 0, 1 and 2. He makes u3 an admin at 30, and puts it back at 60. The only action is a bulk action that sets role to user, and no level's `fields` has "admin". That's because u3's three changes are one edit, which doesn't end as it began. Rule 9 reads as if it forbade this, though the finer rules allow it. A session or a reversal can hide such a value too. Should every value that a sensitive field held be shown, as in a batch's summary?
2. **`*` works in `hidden_fields`, but not in `sensitive_fields`.** With `*_token` as sensitive, Bob changes `api_token` from a to b at 0, and back at 1. His session has no `fields`, and nothing warns the caller. With `*_token` in both lists, every change to it is hidden. Should such an item match, or be refused?
3. **A log that's passed newest first can swap who reverted whom.** In one second, Ann closes t1 and Bob reopens it. Given Bob's row first, the history says that Ann reverted Bob, and leaves t1 closed. README.md warns of this, but the package gives no sign.
4. **A hidden stamp can accuse someone.** `updated_by` is hidden. At 0, Ann changes t1's title, and its updated_by from bob to ann. At 600, Bob changes its status, and updated_by back. That's a reversal of Ann's work with no `fields`, which a caller can skip. But Bob's stretch shows status and has her stamp in `reverted`, so a caller who words that says that he undid her work. Should hidden fields count in `reverted`?
5. **A hidden stamp can break up what's shown.** `etag` is hidden. Two authors go through 400 records side by side, one setting price and the other stock. Each save changes etag, and they take turns to be first. The result is 401 batches and 401 stretches. The ticket does ask that grouping stay the same.
6. **A masked secret is missing from a batch's summary.** `password` is sensitive, and the log gives it as `***` to `***`. Ann resets ten, a second apart, and each save changes a hidden `updated_at`. The batch's `fields` flag all ten, but its summary is empty, so a caller who words a batch from its summary never mentions them.
7. **Fixing a typo can still be a reversal.** Ann types "a" at 0, "ab" at 1 and "abb" at 200. Bob corrects it to "ab" at 900, and is said to have reverted her work, since her last letter is an edit of its own. The same happens with no pause, if she changes another record's title just before that letter.
8. **Hiding doesn't always hide.** A bulk action's kind still has a hidden field's name and value, as the ticket asks. A sensitive `deleted_at` is shown despite `*_at`, which is the open question in NOTES.md.

## 2027-01-07, at 5eda9ad
**No bug found.** I looked where the review above didn't, from separate programs that import the package:
- A second version in Python, which follows NOTES.md's rules, agreed on every entry of every level. It was given 650,000 small logs, which cover five edits to one field by three authors, and four changes across three records, in every combination of a few values and pauses. It was also given 6,000 random logs of up to 1,000 changes and 60 records, with missing changes and pauses a microsecond either side of each gap. It shares any mistake in the rules themselves.
- A release build, a JavaScript build and a WebAssembly build each agreed with it on 2,000 more. `stet release` passes for the package, and for a program that adds it.
- Sixteen more shapes of 200,000 changes, such as long names that differ only in the middle, one edit that undoes all the others, and 100,000 sensitive fields. Each took at most about a second, or 6 s in JavaScript. Expanding every entry took at most 0.4 s more. Values of 1 MB were no trouble, and 200,000 calls in a row stayed within 14 MB.
- A caller's mistakes. Bad options and an altered entry panic, as README.md says, and building or changing a `History` doesn't compile.
- About thirty everyday stories, such as deleting records, running a job again, rolling one back, and a bot that follows a job.

### For the owner to decide
These are besides the eight above, which still stand. Each follows the written rules, but could hurt a user. The worst is first. Times are in seconds, and other options are the defaults.

9. **A hidden stamp can make real changes vanish from the short history.** `seen_at` is hidden, and is changed under Ann's name on t1 every 20 minutes for a week. She closes t1 at 0, and reopens it a week later. The stamps bridge the pause, so there's one session and one stretch, both with no `fields`, which a caller skips. Only `history.edits` shows that t1 was closed. Without the stamps there are two sessions, and both show status. Should a hidden field keep a session or a stretch going?
10. **Deleting a record, or an ordinary step back, is called reverting someone.** Ann creates t1 with a title and a status, and Cat later changes the status. A year on, Bob deletes t1, which unsets both. That's two actions: a reversal of Ann's work for the title, and a session for the status. Likewise, if Ann's sale takes stock from 5 to 4 and Bob's delivery takes it to 5, he reverted her. A caller can't mark a field as one that's never reverted.
11. **Rows that come twice, or have no old value, undo the condensing.** Each counts as following a missing change. If every row of Ann's closing of 400 tickets is delivered twice in a row, there are 401 bulk actions and 401 stretches. One such field is enough, even if it's hidden: 20 changes to a title, five minutes apart, are one session, but with an `updated_at` whose old value isn't logged, 19 sessions and 19 stretches show the title. README.md doesn't tell callers to remove repeats or fill in old values.
12. **Sharing one field breaks a job into hundreds of pieces.** Two workers take turns to change 400 records, ten a second, and each adds one to the job's progress count after each record. That's 400 batches and 400 stretches. If a bot changes each record's state between two steps of Bob's import of 400, there are 801 actions and 801 stretches. These follow from rule 2, but the overview is then no shorter than the actions.
13. **A bulk action's `records` can overstate it.** Bob runs a job again, which saves "closed" in 400 tickets, 399 of which were closed already. It's a bulk action with 400 `records` and one of `fields`. README.md's example and the demo both word it from `records`, so they'd say that he set status in 400, and the demo wouldn't name the one that changed.
