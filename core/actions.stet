// Merges edits into actions, which are the level of the history that most readers want.
import ./bulk { find_bulk_runs, is_one_change, sets }
import ./detours { Route, are_routes_of }
import ./entries { Entry, Kind, describes }
import ./grouping { Grouping }
import ./options { Options }
import ./reversals { is_fair }
import ./rules {
  bulk_actions_name_sensitive_values, fits_kind, has_effect, has_only_sensitive_value,
  is_sensitive_round_trip, puts_back,
}
import ./timeline { Timeline }

// Whether there's a kind for each edit, which is true of it.
pub spec fn are_kinds_of(
  kinds: [Kind],
  edits: Grouping,
  undone: [List<Size>],
  timeline: Timeline,
) -> Bool {
  kinds.size == edits.groups.size and every index, positions in edits.groups {
    undone.get(positions[positions.size - 1]) is some(reverted)
      and fits_kind(kinds[index], positions, reverted, timeline.changes)
  }
}

// Whether each edit that changes a sensitive field and puts it straight back is part of a session.
pub spec fn puts_round_trips_in_sessions(
  kinds: [Kind],
  edits: Grouping,
  timeline: Timeline,
) -> Bool {
  kinds.size == edits.groups.size and every index, positions in edits.groups {
    if is_sensitive_round_trip(positions, timeline.changes, timeline.options) {
      kinds[index] is :session(_)
    }
  }
}

// Whether each edit in a bulk action gives a sensitive field no value but the one that it names.
pub spec fn keeps_detours_out_of_bulk(kinds: [Kind], edits: Grouping, timeline: Timeline) -> Bool {
  opaque

  kinds.size == edits.groups.size and every index, positions in edits.groups {
    if kinds[index] is :bulk(_, value) {
      has_only_sensitive_value(value, positions, timeline.changes, timeline.options)
    }
  }
}

// Whether each action but a batch has the kind that each of its edits was given.
pub spec fn keeps_kinds(actions: [Entry], kinds: [Kind]) -> Bool {
  every action in actions {
    every part in action.parts {
      part < kinds.size and (action.kind is :batch(_) or action.kind == kinds[part])
    }
  }
}

pub proof fn bulk_values_are_named(
  level: [Entry],
  actions: Grouping,
  edits: Grouping,
  kinds: [Kind],
  timeline: Timeline,
) {
  require describes(level, actions), actions.is_merged_from(edits), keeps_kinds(level, kinds)
  require keeps_detours_out_of_bulk(kinds, edits, timeline)
  claim bulk_actions_name_sensitive_values(level, timeline.changes, timeline.options)

  prove every group, action in level {
    every position in action.changes {
      actions.group_of[position] == group
        and action.parts.has(edits.group_of[position])
        and edits.groups[edits.group_of[position]].has(position)
    }
  }
}

// Returns the kind of action that each edit is part of, unless a batch takes it.
pub fn action_kinds(
  timeline: Timeline,
  edits: Grouping,
  routes: [Route],
  undone: [List<Size>],
  options: Options,
) -> List<Kind> {
  proved require edits.are_edits_of(timeline) and is_fair(undone, timeline, edits)
  proved require are_routes_of(routes, edits, timeline)
  claim are_kinds_of(result, edits, undone, timeline)
  claim every kind in result { kind is not :batch(_) }
  claim puts_round_trips_in_sessions(result, edits, timeline)
  claim keeps_detours_out_of_bulk(result, edits, timeline)

  var kinds = lone_kinds(timeline, edits, undone)
  for run in find_bulk_runs(timeline, edits, routes, options) {
    // A run that does nothing but undo one person's work is better told as that. One that happens
    // to undo some work along the way stays whole.
    if kinds[run[0]] is :reversal(_) and run.all(index => kinds[index] == kinds[run[0]]) {
      continue
    }

    mark_as_bulk(timeline, edits, run, edit kinds)
  }

  kinds
}

fn mark_as_bulk(timeline: Timeline, edits: Grouping, run: [Size], edit kinds: List<Kind>) {
  proved require edits.is_faithful_to(timeline)
    and is_one_change(timeline, edits, run)
    and kinds.size == edits.groups.size
  claim kinds.size == edits.groups.size
  claim every index, kind in kinds {
    kind == (old kinds)[index]
      or (run.has(index)
        and kind is :bulk(field, value)
        and sets(timeline, edits, index, field, value))
  }

  last = timeline.last_of(edits.groups[run[0]])
  for index in run { kinds[index] = :bulk(last.field, last.new_value) }
}

fn lone_kinds(timeline: Timeline, edits: Grouping, undone: [List<Size>]) -> List<Kind> {
  proved require edits.are_edits_of(timeline) and is_fair(undone, timeline, edits)
  claim are_kinds_of(result, edits, undone, timeline)
  claim every kind in result { kind is :session(_) | :reversal(_) }
  claim every index, positions in edits.groups {
    has_effect(positions, timeline.changes) or result[index] is :session(_)
  }

  edits.groups.map(
    positions => lone_kind(timeline, positions, undone[positions[positions.size - 1]])
  )
}

// The kind of action that an edit is part of, unless it's in a bulk run.
fn lone_kind(timeline: Timeline, positions: [Size], reverted: [Size]) -> Kind {
  proved require is_judged_fairly(timeline, positions, reverted)
  claim fits_kind(result, positions, reverted, timeline.changes)
    and result is :session(_) | :reversal(_)
  claim has_effect(positions, timeline.changes) or result is :session(_)

  if reverted.first() is some(position) { return :reversal(timeline.changes[position].author) }
  :session(timeline.last_of(positions).record)
}

// Whether these changes are all to one cell, and really put back any that they're said to.
spec fn is_judged_fairly(timeline: Timeline, positions: [Size], reverted: [Size]) -> Bool {
  timeline.has_positions(positions)
    and (every position in positions { timeline.cells[position] == timeline.cells[positions[0]] })
    and (reverted.is_empty() or puts_back(positions, reverted, timeline.changes))
}
