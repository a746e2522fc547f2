import ./samples { changes_from }

// Merges as much as the rules allow, with a gap of a minute.
fn merged(rows: [Text]) -> List<List<Size>> {
  timeline = Timeline(changes_from(rows))
  Grouping.singles(timeline).merge_by_author(timeline, 1m).groups
}

test "authors who work side by side each get their own group" {
  expect merged(["1 ann t1.x >a", "2 bob t1.y >b", "3 ann t1.x a>c"]) == [[0, 2], [1]]
}

test "a pause of exactly the gap doesn't end a group, and a longer one does" {
  expect merged(["0 ann t1.x >a", "60 ann t1.x a>b", "121 ann t1.x b>c"]) == [[0, 1], [2]]
}

test "changes aren't merged across another author's edit to the field" {
  expect merged(["1 ann t1.x >a", "1 bob t1.x a>b", "1 ann t1.x b>c"]) == [[0], [1], [2]]
}

test "a change isn't listed ahead of the one that it replaced" {
  expect merged(["1 ann t1.y >a", "2 bob t1.x >b", "3 ann t1.x b>c"]) == [[0], [1], [2]]
}

test "changes aren't merged across one that's missing from the log" {
  expect merged(["1 ann t1.x a>b", "2 ann t1.x c>a"]) == [[0], [1]]
}

test "a pause is measured from the latest change of any part" {
  timeline =
    Timeline(changes_from(["0 ann t1.x >a", "1 ann t1.y >b", "50 ann t1.x a>c", "100 ann t1.z >d"]))
  by_cell = Grouping.singles(timeline).merge(timeline, timeline.cells, 1m)
  expect by_cell.groups == [[0, 2], [1], [3]]

  whole = by_cell.merge(timeline, [0, 0, 0], 1m)
  expect whole.groups == [[0, 1, 2, 3]] and whole.parts == [[0, 1, 2]]
}
