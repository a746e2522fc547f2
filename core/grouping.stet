// Every level of the history is made by merging the groups of the level below it. The levels only
// choose which groups they'd like to merge. This module decides which they may, so that a new kind
// of entry can't break the rules.
import ./rules { is_ascending, is_hidden }
import ./timeline { Timeline }

// Splits a timeline's changes into groups, which are in the order of their first changes.
pub type Grouping {
  // The positions of each group's changes.
  pub readonly groups: List<List<Size>>,
  // The group of the change at each position.
  pub readonly group_of: List<Size>,
  // The groups of the level below that each group was merged from.
  pub readonly parts: List<List<Size>>,
}
  claim is_inverse(@groups, @group_of)
  claim @parts.size == @groups.size
  claim are_in_starting_order(@groups)

// Whether no list is empty, and each starts later than those before it.
pub spec fn are_in_starting_order(lists: [List<Size>]) -> Bool {
  (every list in lists { list.size > 0 }) and every b in 0..lists.size {
    every a in 0..b { lists[a][0] < lists[b][0] }
  }
}

// Whether each list has just the indexes that carry its label, in order and once each.
pub spec fn is_inverse(lists: [List<Size>], labels: [Size]) -> Bool {
  (every index, label in labels { label < lists.size and lists[label].has(index) })
    and (every label, list in lists {
      every index in list { labels.get(index) == label }
    })
    and every list in lists { is_ascending(list) }
}

// Each group has one author, and only hidden changes or none. A cell's changes never go back to an
// earlier group, so a group that has two changes to a cell also has every change to it in between.
// After a missing change, they go on to a later group.
pub spec fn Grouping.is_faithful_to(self, timeline: Timeline) -> Bool {
  @group_of.size == timeline.changes.size and every b in 0..@group_of.size {
    every a in 0..b {
      (if @group_of[a] == @group_of[b] {
        timeline.changes[a].author == timeline.changes[b].author
          and is_hidden(timeline.changes[a].field, timeline.options)
            == is_hidden(timeline.changes[b].field, timeline.options)
      })
        and (if timeline.cells[a] == timeline.cells[b] {
          may_follow(timeline, @group_of[a], @group_of[b], b)
        })
    }
  }
}

// Whether the change at this position may be in `group`, if its cell was changed in `earlier`.
pub spec fn may_follow(timeline: Timeline, earlier: Int, group: Int, position: Int) -> Bool {
  earlier < group or (earlier == group and timeline.follows_missing_change.get(position) == false)
}

// Each group has all the changes of its parts, and no others.
pub spec fn Grouping.is_merged_from(self, finer: Grouping) -> Bool {
  @group_of.size == finer.group_of.size
    and (every position, group in @group_of { @parts[group].has(finer.group_of[position]) })
    and (every group, parts in @parts {
      every part in parts {
        part < finer.groups.size
          and every position in finer.groups[part] { @group_of[position] == group }
      }
    })
    and every parts in @parts { is_ascending(parts) }
}

// Whether each group's changes are all to one cell.
pub spec fn Grouping.are_edits_of(self, timeline: Timeline) -> Bool {
  @is_faithful_to(timeline) and every a, group in @group_of {
    every b, other in @group_of {
      if group == other { timeline.cells[a] == timeline.cells[b] }
    }
  }
}

// Whether these positions have all of each group that they have any of.
pub spec fn Grouping.are_whole_groups(self, positions: [Size]) -> Bool {
  every position in positions {
    position < @group_of.size
      and every other in @groups[@group_of[position]] { positions.has(other) }
  }
}

// Puts each change in a group of its own.
pub fn Grouping.singles(timeline: Timeline) -> Grouping {
  claim result.is_faithful_to(timeline)
  claim result.groups.size == timeline.changes.size
    and every position, group in result.group_of { group == position }

  count = timeline.changes.size
  group_of = List.filled_by(count, position => Size(position))
  Grouping { groups: invert(group_of, count), group_of, parts: List.filled(count, List<Size>()) }
}

// Keeps the groups, but forgets what they were merged from.
pub fn Grouping.without_parts(take self) -> Grouping {
  parts = List.filled(@groups.size, List<Size>())
  Grouping { ..self, parts }
}

// Whether the change at this position is the first of its group.
pub fn Grouping.begins_group(self, position: Size) -> Bool {
  require position < @group_of.size

  @groups[@group_of[position]][0] == position
}

// A merged group, while more parts may still join it.
type Draft { author: Text, is_hidden: Bool, end: Moment }

// Merges the groups that have the same author and topic, but never hidden changes with others. It
// starts a new group after a pause that's longer than `gap`, and wherever joining would take a
// change past another one to the same cell.
pub fn Grouping.merge<Topic: Key + Copy + Owned>(
  self,
  timeline: Timeline,
  topics: [Topic],
  gap: Duration,
) -> Grouping {
  require topics.size == @groups.size
  proved require @is_faithful_to(timeline)
  claim result.is_faithful_to(timeline) and result.is_merged_from(self)
  claim every parts in result.parts {
    every part in parts { topics[part] == topics[parts[0]] }
  }

  claim every parts in result.parts { parts.size > 0 }

  var drafts = List<Draft>(), labels = List<Size>()
  var latest_on_topic = Map<(Text, Bool, Topic), Size>()
  var latest_in_cell = List<Size>.filled(timeline.cell_count, 0)
  spec var first_parts = List<Int>()
  for part, positions in @groups {
    invariant labels.size == part and latest_in_cell.size == timeline.cell_count
    invariant every latest in latest_in_cell { latest <= drafts.size }
    invariant every key, label in latest_on_topic {
      label < drafts.size and drafts[label].author == key.0 and drafts[label].is_hidden == key.1
    }

    // Labels are first used in order.
    invariant first_parts.size == drafts.size
    invariant every label, first_part in first_parts {
      0 <= first_part < part and labels[first_part] == label
    }

    invariant every done, label in labels { label < drafts.size and first_parts[label] <= done }
    invariant every b in 0..first_parts.size {
      every a in 0..b { first_parts[a] < first_parts[b] }
    }

    // A label has the topic of the first part that was given it.
    invariant every key, label in latest_on_topic { topics[first_parts[label]] == key.2 }
    invariant every done, label in labels { topics[first_parts[label]] == topics[done] }

    // Each change so far is in a group of its own author's, and no later than its cell's latest.
    invariant every position, done in @group_of {
      if done < part {
        labels[done] < drafts.size
          and drafts[labels[done]].author == timeline.changes[position].author
          and drafts[labels[done]].is_hidden
            == is_hidden(timeline.changes[position].field, timeline.options)
          and labels[done] <= latest_in_cell[timeline.cells[position]]
      }
    }

    // So far, no cell's changes go back to an earlier group.
    invariant every b in 0..@group_of.size {
      every a in 0..b {
        if timeline.cells[a] == timeline.cells[b] and @group_of[b] < part {
          may_follow(timeline, labels[@group_of[a]], labels[@group_of[b]], b)
        }
      }
    }

    first = timeline.first_of(positions)
    end = timeline.last_of(positions).time
    is_hidden = timeline.is_hidden(positions[0])
    edit label = latest_on_topic.get_or_insert((first.author, is_hidden, topics[part]), drafts.size)
    joins = label < drafts.size
      and first.time - drafts[label].end <= gap
      and keeps_order(timeline, positions, label, latest_in_cell)

    if joins {
      drafts[label].end = max(drafts[label].end, end)
    } else {
      label = drafts.size
      drafts.push(Draft { author: first.author, is_hidden, end })
      spec first_parts = first_parts + [part]
    }

    labels.push(label)
    mark_cells(timeline, positions, label, edit latest_in_cell)
  }

  group_of = @group_of.map(part => labels[part])
  groups = invert(group_of, drafts.size)
  prove every label, first_part in first_parts {
    groups[label].size > 0 and groups[label][0] == @groups[first_part][0]
  } by {
    spec start = @groups[first_part][0]
    prove @group_of[start] == first_part and group_of[start] == label
    prove groups[label].has(start)
    spec found = groups[label][0]
    prove found <= start and group_of[found] == label
    prove first_part <= @group_of[found]
    prove @groups[@group_of[found]].has(found)
    prove start <= @groups[@group_of[found]][0] <= found
  }

  Grouping { groups, group_of, parts: invert(labels, drafts.size) }
}

// Merges as `merge` does, for groups that have no topics to keep them apart.
pub fn Grouping.merge_by_author(self, timeline: Timeline, gap: Duration) -> Grouping {
  proved require @is_faithful_to(timeline)
  claim result.is_faithful_to(timeline) and result.is_merged_from(self)

  @merge(timeline, List.filled(@groups.size, 0), gap)
}

// Whether these changes can join a group without jumping ahead of an earlier change to one of their
// cells. A change that's missing from the log counts too, since it may be another author's.
fn keeps_order(timeline: Timeline, positions: [Size], group: Size, latest_in_cell: [Size]) -> Bool {
  proved require timeline.has_positions(positions) and latest_in_cell.size == timeline.cell_count

  positions.all(position => {
    latest = latest_in_cell[timeline.cells[position]]
    if timeline.follows_missing_change[position] { latest < group } else { latest <= group }
  })
}

// Notes that this group is now the latest to have changed each of these changes' cells.
fn mark_cells(timeline: Timeline, positions: [Size], group: Size, edit latest_in_cell: List<Size>) {
  proved require timeline.has_positions(positions) and latest_in_cell.size == timeline.cell_count
  claim latest_in_cell.size == old latest_in_cell.size
  claim every position in positions { latest_in_cell[timeline.cells[position]] == group }
  claim every cell, latest in latest_in_cell {
    latest == (old latest_in_cell)[cell]
      or (latest == group and any position in positions { timeline.cells[position] == cell })
  }

  for position in positions { latest_in_cell[timeline.cells[position]] = group }
}

// Lists the indexes that carry each label.
fn invert(labels: [Size], label_count: Size) -> List<List<Size>> {
  proved require every label in labels { label < label_count }
  claim result.size == label_count and is_inverse(result, labels)

  var lists = List.filled(label_count, List<Size>())
  for index, label in labels { lists[label].push(index) }
  lists
}
