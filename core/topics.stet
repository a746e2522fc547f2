// Decides which action each edit is to be part of. That's its *topic*, and actions.stet merges the
// edits that have the same one.
import ./batches { find_batch_runs }
import ./bulk { find_bulk_runs, sets }
import ./detours { routes_of_edits }
import ./entries { Kind }
import ./grouping { Grouping }
import ./options { Options }
import ./reversals { is_fair }
import ./rules { fits_kind, is_sensitive_round_trip }
import ./timeline { Timeline }

// This is an action's kind, except that a batch has no summary until its edits are merged. It has a
// number, so that two runs are never one entry.
pub type Topic = session(Text) | reversal(Text) | bulk(Text, Text?) | batch(Size)

// Whether the edit at this index may be told as part of such an action.
pub spec fn Topic.suits(
  self,
  index: Int,
  edits: Grouping,
  undone: [List<Size>],
  timeline: Timeline,
) -> Bool {
  positions = edits.groups.get(index) else return false
  reverted = undone.get(positions[positions.size - 1]) else return false
  changes = timeline.changes
  is_round_trip = is_sensitive_round_trip(positions, changes, timeline.options)
  match self {
    :session(record) => fits_kind(Kind.session(record), positions, reverted, changes)
    :reversal(author) =>
      fits_kind(Kind.reversal(author), positions, reverted, changes) and not is_round_trip
    :bulk(field, value) => sets(timeline, edits, index, field, value) and not is_round_trip
    :batch(_) => not is_round_trip
  }
}

// Each edit starts out in a session or a reversal. A bulk action may then take it, and a batch may
// take it last of all.
pub fn topics_of_edits(
  timeline: Timeline,
  edits: Grouping,
  undone: [List<Size>],
  options: Options,
) -> List<Topic> {
  proved require edits.are_edits_of(timeline) and is_fair(undone, timeline, edits)
  claim result.size == edits.groups.size
  claim every index, topic in result { topic.suits(index, edits, undone, timeline) }

  var topics =
    List.filled_by(edits.groups.size, index => lone_topic(timeline, edits, undone, index))
  routes = routes_of_edits(timeline, edits)
  for run in find_bulk_runs(timeline, edits, routes, options) {
    // A run that does nothing but undo one person's work is better told as that. One that happens
    // to undo some work along the way stays whole.
    if topics[run[0]] is :reversal(_) and run.all(index => topics[index] == topics[run[0]]) {
      continue
    }

    last = timeline.last_of(edits.groups[run[0]])
    for index in run { topics[index] = :bulk(last.field, last.new_value) }
  }

  for number, run in find_batch_runs(timeline, edits, routes, topics, options) {
    for index in run { topics[index] = :batch(number) }
  }

  topics
}

// The topic of an edit that no run takes.
fn lone_topic(timeline: Timeline, edits: Grouping, undone: [List<Size>], index: Size) -> Topic {
  proved require edits.are_edits_of(timeline) and is_fair(undone, timeline, edits)
  proved require index < edits.groups.size
  claim result.suits(index, edits, undone, timeline)

  positions = edits.groups[index]
  last = positions[positions.size - 1]
  if undone[last].first() is some(theirs) { return :reversal(timeline.changes[theirs].author) }
  :session(timeline.changes[last].record)
}
