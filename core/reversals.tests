import ./edits { group_edits }
import ./samples { changes_from }

// Returns the position of each change that undid others, with theirs.
fn reversals(rows: [Text]) -> List<(Int, List<Size>)> {
  timeline = Timeline(changes_from(rows))
  undone = find_undone(timeline, group_edits(timeline, 2m))
  List
    .filled_by(undone.size, position => (Int(position), undone[position]))
    .filter(pair => pair.1.size > 0)
}

test "putting back another person's change is a reversal, however late" {
  expect reversals(["0 ann t1.x a>b", "99999999 bob t1.x b>a"]) == [(1, [0])]
}

test "deleting what another person created is a reversal" {
  expect reversals(["0 ann t1.x >a", "1 bob t1.x a>"]) == [(1, [0])]
}

test "undoing your own change, or making a new one, isn't" {
  expect reversals(["0 ann t1.x a>b", "999 ann t1.x b>a"]).is_empty()
  expect reversals(["0 ann t1.x a>b", "1 bob t1.x b>c"]).is_empty()
  expect reversals(["0 ann t1.x a>b", "1 bob t2.x b>a"]).is_empty()
}

test "one reversal can undo several edits, but not just the last change of one" {
  expect reversals(["0 ann t1.x a>b", "9000 ann t1.x b>c", "9001 bob t1.x c>a"]) == [(2, [0, 1])]
  expect reversals(["0 ann t1.x a>b", "1 ann t1.x b>c", "2 bob t1.x c>b"]).is_empty()
}

test "work can be undone an edit at a time" {
  expect reversals(["0 ann t1.x a>b", "200 ann t1.x b>c", "201 bob t1.x c>b", "999 bob t1.x b>a"])
    == [(2, [1]), (3, [0])]
}

test "a reversal goes back to the latest edit that began at its value, and not to a later change" {
  rows: List<Text> = ["0 ann t1.x a>b", "200 ann t1.x b>a", "400 ann t1.x a>c"]
  expect reversals(rows + ["600 ann t1.x c>a", "601 ann t1.x a>d", "999 bob t1.x d>a"])
    == [(5, [2, 3, 4])]
}

test "taking back your own reversal isn't another one, even if they'd had that value before" {
  expect reversals([
    "0 ann t1.status open>closed",
    "600 ann t1.status closed>open",
    "1200 bob t1.status open>closed",
    "1800 bob t1.status closed>open",
  ]) == [(2, [1])]

  // Bob only takes back his second step, so he doesn't end at the value that Ann left.
  expect reversals([
    "0 ann t1.x b>a",
    "200 ann t1.x a>b",
    "400 ann t1.x b>c",
    "600 bob t1.x c>b",
    "1200 bob t1.x b>a",
    "1800 bob t1.x a>b",
  ]) == [(3, [2]), (4, [1])]
}

test "an edit is judged by where it ends up" {
  expect reversals(["0 ann t1.x a>abc", "1 bob t1.x abc>ab", "2 bob t1.x ab>a"]) == [(2, [0])]
  expect reversals(["0 ann t1.x a>ab", "1 bob t1.x ab>a", "2 bob t1.x a>ac"]).is_empty()

  // Bob's first edit only passes through "a", so his second doesn't take it back.
  rows: List<Text> = ["0 ann t1.x a>b", "200 ann t1.x b>c", "201 bob t1.x c>a", "202 bob t1.x a>b"]
  expect reversals(rows + ["999 bob t1.x b>a"]) == [(3, [1]), (4, [0])]
}

test "each blow of an edit war reverts the one before" {
  expect reversals(["0 ann t1.x a>b", "1 bob t1.x b>a", "2 ann t1.x a>b"]) == [(1, [0]), (2, [1])]
}

test "work that was already replaced can't be reverted" {
  expect reversals(["0 ann t1.x a>b", "1 cat t1.x b>c", "2 bob t1.x c>a"]).is_empty()
  expect reversals(["0 ann t1.x a>b", "1 bob t1.x b>c", "999 bob t1.x c>a"]).is_empty()
  expect reversals(["0 ann t1.x a>b", "1 bob t1.x z>a"]).is_empty()
}

test "an edit that changes nothing doesn't hide a reversal, and isn't one" {
  expect reversals(["0 ann t1.x a>b", "1 cat t1.x b>b", "2 bob t1.x b>a"]) == [(2, [0])]
  expect reversals(["0 ann t1.x a>b", "1 ann t1.x b>a", "2 bob t1.x a>a"]).is_empty()
}

test "an edit that ended as it began isn't reverted, and isn't one to go back to" {
  rows: List<Text> = ["0 ann t1.x a>b", "200 ann t1.x b>c", "201 ann t1.x c>b"]
  expect reversals(rows + ["999 bob t1.x b>a"]) == [(3, [0])]
  expect reversals(rows + ["999 bob t1.x b>c"]).is_empty()
}
