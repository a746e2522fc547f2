// Finds the edits that make one change across many records.
import ./detours { Route, are_routes_of }
import ./grouping { Grouping }
import ./rules { has_only_sensitive_value }
import ./timeline { Timeline }

// One author's edits that give a field the same value, without a pause.
type Run { edits: List<Size>, end: Moment }

// Whether there are some edits, which all give the same field the same value.
pub spec fn is_run(timeline: Timeline, edits: Grouping, run: [Size]) -> Bool {
  if run.is_empty() { return false }
  positions = edits.groups.get(run[0]) else return false
  last = timeline.changes.get(positions[positions.size - 1]) else return false
  every index in run { sets(timeline, edits, index, last.field, last.new_value) }
}

// Whether this edit ends by giving the field this value, and gives a sensitive field no other.
pub spec fn sets(
  timeline: Timeline,
  edits: Grouping,
  index: Int,
  field: Text,
  value: Text?,
) -> Bool {
  positions = edits.groups.get(index) else return false
  last = timeline.changes.get(positions[positions.size - 1]) else return false
  last.field == field
    and last.new_value == value
    and has_only_sensitive_value(value, positions, timeline.changes, timeline.options)
}

// Returns the edits of each run that reaches at least `min_records` different records. Runs may
// overlap in time, as when one job sets a priority to high on some records and low on others.
pub fn find_bulk_runs(
  timeline: Timeline,
  edits: Grouping,
  routes: [Route],
  gap: Duration,
  min_records: Int,
) -> List<List<Size>> {
  proved require edits.are_edits_of(timeline) and are_routes_of(routes, edits, timeline)
  claim every run in result { is_run(timeline, edits, run) }

  var runs = List<Run>()
  var latest_run = Map<(Text, Text, Text?), Size>()
  for index, positions in edits.groups {
    invariant every run in runs { is_run(timeline, edits, run.edits) }

    invariant every key, run in latest_run {
      run < runs.size and sets(timeline, edits, runs[run].edits[0], key.1, key.2)
    }

    start = timeline.first_of(positions).time
    last = timeline.last_of(positions)

    if routes[index] is not :direct { continue }

    edit run = latest_run.get_or_insert((last.author, last.field, last.new_value), runs.size)
    if run < runs.size and start - runs[run].end <= gap {
      runs[run].edits.push(index)
      runs[run].end = last.time
    } else {
      run = runs.size
      runs.push(Run { edits: [index], end: last.time })
    }
  }

  runs.map(run => run.edits).filter(run => record_count(timeline, edits, run) >= min_records)
}

// A run's edits are all to one field, so each of its cells is in a different record.
fn record_count(timeline: Timeline, edits: Grouping, run: [Size]) -> Size {
  proved require edits.is_faithful_to(timeline)
  proved require every index in run { index < edits.groups.size }

  Set.of(run.map(index => timeline.cells[edits.groups[index][0]])).size
}
