// Finds the edits that make one job across many records, whatever their fields and values.
import ./detours { Route, are_routes_of }
import ./entries { Kind }
import ./grouping { Grouping }
import ./options { Options }
import ./rules { is_sensitive_round_trip, is_true_summary }
import ./summaries { summarize }
import ./timeline { Timeline }

// What an edit is merged by. Batches are numbered, so that two runs are never one entry.
pub type Topic = batch(Size) | unbatched(Kind)

// Some of one author's edits, each of which began soon after the one before. Edits to hidden fields
// have runs of their own.
type Run { edits: List<Size>, latest_start: Moment }

// Returns each edit's topic, given the kind of action that it would be part of without batches.
pub fn action_topics(
  timeline: Timeline,
  edits: Grouping,
  routes: [Route],
  kinds: [Kind],
  options: Options,
) -> List<Topic> {
  proved require edits.are_edits_of(timeline) and kinds.size == edits.groups.size
  proved require are_routes_of(routes, edits, timeline)
  claim result.size == kinds.size
  claim every index, topic in result {
    match topic {
      :batch(_) =>
        not is_sensitive_round_trip(edits.groups[index], timeline.changes, timeline.options)
      :unbatched(kind) => kind == kinds[index]
    }
  }

  var topics = kinds.map(kind => Topic.unbatched(kind))
  gap = min(options.batch_gap, options.session_gap)
  for number, run in find_runs(timeline, edits, routes, kinds, gap) {
    if is_batch(timeline, edits, routes, run.edits, options.batch_min_records) {
      for index in run.edits { topics[index] = :batch(number) }
    }
  }

  topics
}

fn find_runs(
  timeline: Timeline,
  edits: Grouping,
  routes: [Route],
  kinds: [Kind],
  gap: Duration,
) -> List<Run> {
  proved require edits.are_edits_of(timeline) and kinds.size == edits.groups.size
  proved require routes.size == edits.groups.size
  claim every run in result {
    run.edits.size > 0
      and every index in run.edits { index < routes.size and routes[index] is not :round_trip }
  }

  var runs = List<Run>()
  var latest_run = Map<(Text, Bool), Size>()
  for index, positions in edits.groups {
    first = timeline.first_of(positions)

    // These are worth an entry of their own, even in the middle of a job.
    if kinds[index] is :reversal(_) or routes[index] is :round_trip { continue }

    edit run = latest_run.get_or_insert((first.author, timeline.is_hidden(positions[0])), runs.size)
    if run < runs.size and first.time - runs[run].latest_start <= gap {
      runs[run].edits.push(index)
      runs[run].latest_start = first.time
    } else {
      run = runs.size
      runs.push(Run { edits: [index], latest_start: first.time })
    }
  }

  runs
}

// Whether a run has enough records, and does more than a bulk action could tell.
fn is_batch(
  timeline: Timeline,
  edits: Grouping,
  routes: [Route],
  run: [Size],
  min_records: Int,
) -> Bool {
  proved require edits.is_faithful_to(timeline) and routes.size == edits.groups.size
  proved require run.size > 0 and every index in run { index < edits.groups.size }

  sample = timeline.last_of(edits.groups[run[0]])
  is_varied = run.any(index => {
    last = timeline.last_of(edits.groups[index])
    last.field != sample.field or last.new_value != sample.new_value or routes[index] is not :direct
  })

  is_varied
    and Set.of(run.map(index => timeline.first_of(edits.groups[index]).record)).size >= min_records
}

// Returns the kind of each action, given the topics that its edits were merged by. Each piece of a
// batch gets a summary of its own.
pub fn kinds_of_actions(timeline: Timeline, actions: Grouping, topics: [Topic]) -> List<Kind> {
  proved require actions.is_faithful_to(timeline)
  proved require every parts in actions.parts { parts.size > 0 and parts[0] < topics.size }
  claim result.size == actions.groups.size
  claim every group, kind in result {
    match topics[actions.parts[group][0]] {
      :batch(_) => kind is :batch(summary)
        and is_true_summary(summary, actions.groups[group], timeline.changes, timeline.options)
      :unbatched(other) => kind == other
    }
  }

  List.filled_by(actions.groups.size, group => match topics[actions.parts[group][0]] {
    :batch(_) => Kind.batch(summarize(timeline, actions.groups[group]))
    :unbatched(kind) => kind
  })
}
