import ./samples { changes_from }

test "changes are put in order of time, and ties keep their order" {
  timeline = Timeline(changes_from(["9 cat t1.x c>d", "5 bob t1.x a>b", "5 ann t1.x b>c"]))
  expect timeline.changes.map(change => change.author) == ["bob", "ann", "cat"]
}

test "a cell is one field of one record" {
  timeline = Timeline(changes_from([
    "1 ann a.bc >x",
    "2 ann ab.c >x",
    "3 ann a.c >x",
    "4 bob a.bc x>y",
  ]))
  expect timeline.cells == [0, 1, 2, 0] and timeline.cell_count == 3
}

test "a change that starts from an unexpected value follows a missing one" {
  timeline =
    Timeline(changes_from(["1 ann t1.x a>b", "2 ann t1.x b>c", "3 ann t1.x z>d", "4 ann t2.x z>d"]))
  expect timeline.follows_missing_change == [false, false, true, false]
}
