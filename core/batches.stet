// Finds the edits that make one job across many records, whatever their fields and values.
import ./detours { Route }
import ./grouping { Grouping }
import ./options { Options }
import ./runs { RunLimits, find_runs }
import ./timeline { Timeline }
import ./topics { Topic }

// Returns each run of one author's edits that does more than a bulk action could tell. Edits to
// hidden fields have runs of their own. `topics` has what each edit would be without batches.
pub fn find_batch_runs(
  timeline: Timeline,
  edits: Grouping,
  routes: [Route],
  topics: [Topic],
  options: Options,
) -> List<List<Size>> {
  proved require edits.is_faithful_to(timeline)
  proved require routes.size == edits.groups.size and topics.size == edits.groups.size
  claim every run in result {
    every index in run { index < routes.size and routes[index] is not :round_trip }
  }

  keys = List.filled_by(edits.groups.size, index => {
    // These are worth an entry of their own, even in the middle of a job.
    if topics[index] is :reversal(_) or routes[index] is :round_trip { return none }
    first = edits.groups[index][0]
    some((timeline.changes[first].author[..], timeline.is_hidden(first)))
  })

  limits = RunLimits {
    gap: min(options.batch_gap, options.session_gap),
    measured_from: :start,
    min_records: options.batch_min_records,
  }

  find_runs(timeline, edits, keys, limits).filter(run => is_varied(timeline, edits, routes, run))
}

// Whether these edits make a detour, or don't all leave the same field at the same value.
fn is_varied(timeline: Timeline, edits: Grouping, routes: [Route], run: [Size]) -> Bool {
  proved require edits.is_faithful_to(timeline) and routes.size == edits.groups.size
  proved require run.size > 0 and every index in run { index < edits.groups.size }

  sample = timeline.last_of(edits.groups[run[0]])
  run.any(index => {
    last = timeline.last_of(edits.groups[index])
    last.field != sample.field or last.new_value != sample.new_value or routes[index] is not :direct
  })
}
