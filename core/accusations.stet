// Proves that the entries accuse just those whom `find_undone` does. There's no code here.
import ./entries { Entry, describes, lists_undone }
import ./grouping { Grouping }
import ./reversals { is_fair, undoes_standing_work, was_standing }
import ./rules {
  expands_to, have_true_kinds, hidden_accuses_nobody, is_hidden, puts_back, reverts_as_parts_do,
  reverts_by_putting_back, reverts_standing_work, reverts_whole_edits,
}
import ./timeline { Change, Timeline }

pub proof fn edits_put_back(
  level: [Entry],
  edits: Grouping,
  undone: [List<Size>],
  timeline: Timeline,
) {
  require describes(level, edits), is_fair(undone, timeline, edits)
  require every entry in level { lists_undone(entry, undone) }
  claim reverts_by_putting_back(level, timeline.changes)

  prove every index, entry in level {
    if not entry.reverted.is_empty() { puts_back(entry.changes, entry.reverted, timeline.changes) }
  } by {
    spec found = undone[entry.changes[entry.changes.size - 1]]
    prove every position in entry.changes { edits.group_of[position] == index }
    prove every position in entry.reverted { found.has(position) }
    prove entry.reverted.has(found[0]) and entry.reverted.has(found[found.size - 1])
  }
}

pub proof fn edits_revert_standing_work(
  level: [Entry],
  edits: Grouping,
  undone: [List<Size>],
  timeline: Timeline,
) {
  require describes(level, edits), is_fair(undone, timeline, edits)
  require undoes_standing_work(undone, timeline, edits)
  require every entry in level { lists_undone(entry, undone) }
  claim reverts_standing_work(level, timeline.changes)

  prove every index, entry in level {
    if not entry.reverted.is_empty() {
      was_standing(entry.reverted, entry.changes, timeline, edits)
    }
  } by {
    prove every position in entry.changes { edits.group_of[position] == index }
  }
}

pub proof fn edits_stay_whole(
  level: [Entry],
  edit_entries: [Entry],
  edits: Grouping,
  undone: [List<Size>],
) {
  require describes(edit_entries, edits), every entry in level { lists_undone(entry, undone) }
  require every reverted in undone { edits.are_whole_groups(reverted) }
  claim reverts_whole_edits(level, edit_entries)
}

pub proof fn hidden_is_never_undone(
  level: [Entry],
  grouping: Grouping,
  edits: Grouping,
  undone: [List<Size>],
  timeline: Timeline,
) {
  require describes(level, grouping), grouping.is_faithful_to(timeline)
  require edits.are_edits_of(timeline), is_fair(undone, timeline, edits)
  require every entry in level { lists_undone(entry, undone) }
  require every entry in level {
    if entry.kind is :reversal(_) { not entry.reverted.is_empty() }
  }

  claim hidden_accuses_nobody(level, timeline.changes, timeline.options)

  prove every position, reverted in undone {
    every theirs in reverted {
      theirs < undone.size and timeline.cells[theirs] == timeline.cells[position]
    }
  }

  prove every entry in level {
    every theirs in entry.reverted {
      theirs < undone.size and not is_hidden(timeline.changes[theirs].field, timeline.options)
    }
  }

  prove every entry in level {
    if not entry.reverted.is_empty() {
      any position in entry.changes {
        not is_hidden(timeline.changes[position].field, timeline.options)
      }
    }
  }
}

pub proof fn reversals_revert_something(actions: [Entry], edits: [Entry], changes: [Change]) {
  require have_true_kinds(actions, edits, changes), reverts_as_parts_do(actions, edits)
  claim every entry in actions {
    if entry.kind is :reversal(_) { not entry.reverted.is_empty() }
  }
}

pub proof fn reverted_nests(level: [Entry], below: [Entry], undone: [List<Size>]) {
  require expands_to(level, below)
  require (every entry in level { lists_undone(entry, undone) }),
    every entry in below { lists_undone(entry, undone) }
  claim reverts_as_parts_do(level, below)
}
