// Finds runs of edits across many records, which both bulk actions and batches are made from.
import ./grouping { Grouping }
import ./timeline { Timeline }

// What the edits of a run have to meet, besides having the same key.
pub data RunLimits {
  // The longest pause before an edit begins.
  gap: Duration,
  // Whether that's measured from the start or the end of the edit before.
  measured_from: Edge,
  // The fewest different records.
  min_records: Int,
}

pub type Edge = start | end

// A run, while more edits may still join it.
type Draft { edits: List<Size>, paused_at: Moment }

// Whether there are some edits, which all have the same key.
pub spec fn is_run<K: Equal>(run: [Size], keys: [K?]) -> Bool {
  run.size > 0 and every index in run {
    index < keys.size
      and run[0] < keys.size
      and keys[index] is not none
      and keys[index] == keys[run[0]]
  }
}

// Returns the edits of each run, given a key for each edit. One that has none is in no run, and
// doesn't bridge a pause in one. Runs with different keys may overlap in time.
pub fn find_runs<K: Key + Copy>(
  timeline: Timeline,
  edits: Grouping,
  keys: [K?],
  limits: RunLimits,
) -> List<List<Size>> {
  proved require edits.is_faithful_to(timeline) and keys.size == edits.groups.size
  claim every run in result { is_run(run, keys) }

  var drafts = List<Draft>()
  var latest_with_key = Map<K, Size>()
  for index, positions in edits.groups {
    invariant every draft in drafts { is_run(draft.edits, keys) }
    invariant every known, at in latest_with_key {
      at < drafts.size and keys[drafts[at].edits[0]] == known
    }

    key = keys[index] else continue
    start = timeline.first_of(positions).time
    paused_at = match limits.measured_from {
      :start => start
      :end => timeline.last_of(positions).time
    }

    edit latest = latest_with_key.get_or_insert(key, drafts.size)
    if latest < drafts.size and start - drafts[latest].paused_at <= limits.gap {
      drafts[latest].edits.push(index)
      drafts[latest].paused_at = paused_at
    } else {
      latest = drafts.size
      drafts.push(Draft { edits: [index], paused_at })
    }
  }

  drafts
    .filter(draft => reaches_records(timeline, edits, draft.edits, limits.min_records))
    .map(draft => draft.edits)
}

// Whether these edits are in at least this many different records.
fn reaches_records(timeline: Timeline, edits: Grouping, run: [Size], count: Int) -> Bool {
  proved require edits.is_faithful_to(timeline)
  proved require every index in run { index < edits.groups.size }

  if run.size < count { return false }

  var records = Set<Str>()
  for index in run {
    records.add(timeline.first_of(edits.groups[index]).record)
    if records.size >= count { return true }
  }

  false
}
