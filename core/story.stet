// Proves that reading a level in order leaves each field that isn't hidden at the value that it
// ended with. There's no code here.
import ./entries { Entry, describes }
import ./grouping { Grouping }
import ./rules {
  are_first_and_last, ends_at_final_values, follows_missing, is_about, is_first_in_field, is_hidden,
  is_last_in_field, is_previous, is_same_field, keeps_fields_in_order, shows_all_news,
  shows_true_values, value_read,
}
import ./timeline { Timeline }

pub spec fn is_truthful(level: [Entry], grouping: Grouping, timeline: Timeline) -> Bool {
  describes(level, grouping)
    and grouping.is_faithful_to(timeline)
    and shows_true_values(level, timeline.changes)
}

pub proof fn story_is_true(level: [Entry], grouping: Grouping, timeline: Timeline) {
  spec options = timeline.options

  require is_truthful(level, grouping, timeline)
  require shows_all_news(level, timeline.changes, options)

  claim keeps_fields_in_order(level, timeline.changes)
  claim ends_at_final_values(level, timeline.changes, options)

  changes = timeline.changes
  prove every first in 0..changes.size {
    every last in 0..changes.size {
      if is_first_in_field(changes, first)
          and is_last_in_field(changes, last)
          and is_same_field(changes[first], changes[last])
          and not is_hidden(changes[first].field, options) {
        value_read(level, level.size, changes[first]) == changes[last].new_value
      }
    }
  } by {
    reads_latest(level, grouping, timeline, level.size, first, last)
  }
}

// After `count` entries, a reader believes the latest change to the field that those entries have.
proof fn reads_latest(
  level: [Entry],
  grouping: Grouping,
  timeline: Timeline,
  count: Int,
  first: Int,
  latest: Int,
) {
  spec options = timeline.options

  require is_truthful(level, grouping, timeline), is_first_in_field(timeline.changes, first)
  require shows_all_news(level, timeline.changes, options)
  require not is_hidden(timeline.changes[first].field, options)
  require 0 <= latest < timeline.changes.size, timeline.cells[latest] == timeline.cells[first]
  require grouping.group_of[latest] < count <= level.size
  require every later in latest + 1..timeline.changes.size {
    if timeline.cells[later] == timeline.cells[first] { grouping.group_of[later] >= count }
  }

  claim value_read(level, count, timeline.changes[first]) == timeline.changes[latest].new_value

  decreases count

  changes = timeline.changes
  cell = timeline.cells[first]
  entry = level[count - 1]
  if entry.fields.first_where(shown => is_about(shown, changes[first])) is some(shown) {
    last = shown.changes[shown.changes.size - 1]
    prove entry.changes.has(last) and timeline.cells[last] == cell
    prove shown.changes.has(latest)
    return
  }

  if grouping.group_of[latest] < count - 1 {
    reads_latest(level, grouping, timeline, count - 1, first, latest)
    return
  }

  // The entry leaves the field out, so it ended at the value that the reader already believes.
  prove entry.changes.has(latest)
  start = entry.changes.first_where(position => timeline.cells.get(position) == cell) else return
  prove are_first_and_last(start, latest, entry.changes, changes)
  prove changes[start].old_value == changes[latest].new_value
    and not follows_missing(changes, start)
  if timeline.cells[..start].find_last_where(other => other == cell) is some(previous) {
    // No change is missing, so the field began at the value that an earlier entry left.
    prove is_previous(changes, previous, start)
    reads_latest(level, grouping, timeline, count - 1, first, previous)
  } else {
    reads_nothing_yet(level, grouping, timeline, count - 1, first)
  }
}

// No entry mentions a field before the one that has its first change.
proof fn reads_nothing_yet(
  level: [Entry],
  grouping: Grouping,
  timeline: Timeline,
  count: Int,
  first: Int,
) {
  require is_truthful(level, grouping, timeline), is_first_in_field(timeline.changes, first)
  require 0 <= count <= grouping.group_of[first]
  claim value_read(level, count, timeline.changes[first]) == timeline.changes[first].old_value
  decreases count

  if count == 0 { return }
  reads_nothing_yet(level, grouping, timeline, count - 1, first)
}
