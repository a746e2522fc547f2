// Finds the edits that make one change across many records.
import ./detours { Route, are_routes_of }
import ./grouping { Grouping }
import ./options { Options }
import ./rules { has_only_sensitive_value }
import ./runs { RunLimits, find_runs }
import ./timeline { Timeline }

// Whether there are some edits, which all give the same field the same value.
pub spec fn is_one_change(timeline: Timeline, edits: Grouping, run: [Size]) -> Bool {
  if run.is_empty() { return false }
  positions = edits.groups.get(run[0]) else return false
  last = timeline.changes.get(positions[positions.size - 1]) else return false
  every index in run { sets(timeline, edits, index, last.field, last.new_value) }
}

// Whether this edit ends by giving the field this value, and gives a sensitive field no other.
pub spec fn sets(
  timeline: Timeline,
  edits: Grouping,
  index: Int,
  field: Text,
  value: Text?,
) -> Bool {
  positions = edits.groups.get(index) else return false
  last = timeline.changes.get(positions[positions.size - 1]) else return false
  last.field == field
    and last.new_value == value
    and has_only_sensitive_value(value, positions, timeline.changes, timeline.options)
}

// Returns each run in which one author gives a field the same value, with no detours. One job may
// have several, as when it sets a priority to high on some records and low on others.
pub fn find_bulk_runs(
  timeline: Timeline,
  edits: Grouping,
  routes: [Route],
  options: Options,
) -> List<List<Size>> {
  proved require edits.is_faithful_to(timeline) and are_routes_of(routes, edits, timeline)
  claim every run in result { is_one_change(timeline, edits, run) }

  keys = List.filled_by(edits.groups.size, index => {
    last = timeline.last_of(edits.groups[index])
    if routes[index] is :direct {
      some((last.author[..], last.field[..], last.new_value.map(value => value[..])))
    } else {
      none
    }
  })

  limits = RunLimits {
    gap: min(options.bulk_gap, options.session_gap),
    measured_from: :end,
    min_records: options.bulk_min_records,
  }

  find_runs(timeline, edits, keys, limits)
}
