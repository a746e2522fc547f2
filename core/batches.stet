// Finds the edits that make one job across many records, whatever their fields and values.
import ./detours { Route, are_routes_of }
import ./entries { Kind }
import ./grouping { Grouping }
import ./options { Options }
import ./rules { is_sensitive_round_trip, is_true_summary }
import ./runs { RunLimits, find_runs }
import ./summaries { summarize }
import ./timeline { Timeline }

// What an edit is merged by. Batches are numbered, so that two runs are never one entry.
pub type Topic = batch(Size) | unbatched(Kind)

// Returns each edit's topic, given the kind of action that it would be part of without batches.
pub fn action_topics(
  timeline: Timeline,
  edits: Grouping,
  routes: [Route],
  kinds: [Kind],
  options: Options,
) -> List<Topic> {
  proved require edits.are_edits_of(timeline) and kinds.size == edits.groups.size
  proved require are_routes_of(routes, edits, timeline)
  claim result.size == kinds.size
  claim every index, topic in result {
    match topic {
      :batch(_) =>
        not is_sensitive_round_trip(edits.groups[index], timeline.changes, timeline.options)
      :unbatched(kind) => kind == kinds[index]
    }
  }

  var topics = kinds.map(kind => Topic.unbatched(kind))
  for number, run in find_batch_runs(timeline, edits, routes, kinds, options) {
    for index in run { topics[index] = :batch(number) }
  }

  topics
}

// Returns each run of one author's edits that does more than a bulk action could tell. Edits to
// hidden fields have runs of their own.
fn find_batch_runs(
  timeline: Timeline,
  edits: Grouping,
  routes: [Route],
  kinds: [Kind],
  options: Options,
) -> List<List<Size>> {
  proved require edits.is_faithful_to(timeline)
  proved require routes.size == edits.groups.size and kinds.size == edits.groups.size
  claim every run in result {
    every index in run { index < routes.size and routes[index] is not :round_trip }
  }

  keys = List.filled_by(edits.groups.size, index => {
    // These are worth an entry of their own, even in the middle of a job.
    if kinds[index] is :reversal(_) or routes[index] is :round_trip { return none }
    first = edits.groups[index][0]
    some((timeline.changes[first].author[..], timeline.is_hidden(first)))
  })

  limits = RunLimits {
    gap: min(options.batch_gap, options.session_gap),
    measured_from: :start,
    min_records: options.batch_min_records,
  }

  find_runs(timeline, edits, keys, limits).filter(run => is_varied(timeline, edits, routes, run))
}

// Whether these edits make a detour, or don't all leave the same field at the same value.
fn is_varied(timeline: Timeline, edits: Grouping, routes: [Route], run: [Size]) -> Bool {
  proved require edits.is_faithful_to(timeline) and routes.size == edits.groups.size
  proved require run.size > 0 and every index in run { index < edits.groups.size }

  sample = timeline.last_of(edits.groups[run[0]])
  run.any(index => {
    last = timeline.last_of(edits.groups[index])
    last.field != sample.field or last.new_value != sample.new_value or routes[index] is not :direct
  })
}

// Returns the kind of each action, given the topics that its edits were merged by. Each piece of a
// batch gets a summary of its own.
pub fn kinds_of_actions(timeline: Timeline, actions: Grouping, topics: [Topic]) -> List<Kind> {
  proved require actions.is_faithful_to(timeline)
  proved require every parts in actions.parts { parts.size > 0 and parts[0] < topics.size }
  claim result.size == actions.groups.size
  claim every group, kind in result {
    match topics[actions.parts[group][0]] {
      :batch(_) => kind is :batch(summary)
        and is_true_summary(summary, actions.groups[group], timeline.changes, timeline.options)
      :unbatched(other) => kind == other
    }
  }

  List.filled_by(actions.groups.size, group => match topics[actions.parts[group][0]] {
    :batch(_) => Kind.batch(summarize(timeline, actions.groups[group]))
    :unbatched(kind) => kind
  })
}
