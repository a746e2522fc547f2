// Checks what must never happen to a reader, without regard to how the changes were grouped.
import activity { Change, Entry, History, Options, condense }
import ./logs {
  Items, Job, Lists, Order, Settings, Steps, Tour, Tussle, in_order, log_from, matched_by,
  options_from, options_of_job, steps_of_job, steps_of_tour, steps_of_tussle,
}

fn levels_of(history: History) -> List<List<Entry>> {
  [history.edits, history.actions, history.overview]
}

fn cell_of(change: Change) -> (Text, Text) { (change.record, change.field) }

test "reading any level in order tells each field's true story, even if the log has holes" (
  steps: Steps,
  settings: Settings?,
  has_holes: Bool,
) {
  logged = steps.filter(step => has_holes or step is not :set_without_logging(_, _, _))
  history = condense(log_from(logged), options_from(settings))

  var first_values = Map<(Text, Text), Text?>(), final_values = Map<(Text, Text), Text?>()
  var after_holes = Set<Size>()
  for position, change in history.changes {
    _ = first_values.get_or_insert(cell_of(change), change.old_value)
    edit value = final_values.get_or_insert(cell_of(change), change.old_value)
    if value != change.old_value { after_holes.add(position) }
    value = change.new_value
  }

  for level in levels_of(history) {
    var values = copy first_values
    for entry in level {
      for shown in entry.fields {
        edit value = values[(shown.record, shown.field)]
        expect shown.old_value == history.changes[shown.changes[0]].old_value
        expect (shown.old_value != value) == after_holes.has(shown.changes[0])
        expect history.changes_of(entry).any(change => {
          cell_of(change) == (shown.record, shown.field) and change.new_value == shown.new_value
        })

        value = shown.new_value
      }
    }

    expect values == final_values
    expect level.map(entry => entry.start).is_sorted()
  }
}

test "an entry's changes to a field follow on from each other, even if the log has holes" (
  steps: Steps,
  settings: Settings?,
) {
  history = condense(log_from(steps), options_from(settings))
  for level in levels_of(history) {
    for entry in level {
      for _, changes in history.changes_of(entry).group_by(change => cell_of(change)) {
        expect every i in 1..changes.size { changes[i].old_value == changes[i - 1].new_value }
      }
    }
  }
}

test "nobody is accused of a reversal that they didn't make" (steps: Steps, settings: Settings?) {
  history = condense(log_from(steps), options_from(settings))
  for entry in history.edits.filter(entry => not entry.reverted.is_empty()) {
    undone = entry.reverted.map(position => history.changes[position])
    [shown] = entry.fields else panic("a reversal changes its field")
    expect undone.all(
      change => change.author != entry.author and cell_of(change) == (shown.record, shown.field)
    )
    expect entry.reverted.all(position => position < entry.changes[0])
    expect shown.old_value == undone.last()?.new_value and shown.new_value == undone[0].old_value
  }

  for entry in history.actions {
    if entry.kind is :reversal(author) {
      expect history.parts_of(entry).all(part => not part.reverted.is_empty())
      expect entry.reverted.all(position => history.changes[position].author == author)
    }
  }
}

test "whoever is said to have reverted work has left the field other than they found it" (
  tussle: Tussle,
) {
  history = condense(log_from(steps_of_tussle(tussle)))
  for entry in history.actions.filter(entry => entry.kind is :reversal(_)) {
    expect entry.fields is [shown] and shown.old_value != shown.new_value
  }

  reverted = history.edits.flat_map(entry => entry.reverted)
  expect Set.of(reverted).size == reverted.size
}

test "whoever is said to have reverted work did something that the reader can see" (
  job: Job,
  lists: Lists,
) {
  history = condense(log_from(steps_of_job(job)), options_of_job(job, lists))
  for entry in history.edits.filter(entry => not entry.reverted.is_empty()) {
    expect not entry.fields.is_empty()
  }

  for entry in history.actions + history.overview {
    for theirs in history.edits.filter(theirs => entry.reverted.has(theirs.changes[0])) {
      expect not theirs.fields.is_empty()
    }
  }
}

test "nobody is said to have reverted just part of an edit" (tussle: Tussle) {
  history = condense(log_from(steps_of_tussle(tussle)))
  for level in levels_of(history) {
    for entry in level {
      for theirs in history.edits {
        undone = theirs.changes.filter(position => entry.reverted.has(position))
        expect undone.is_empty() or undone == theirs.changes
      }
    }
  }
}

test "a bulk action never hides that a sensitive field was changed and put back" (tour: Tour) {
  history = condense(log_from(steps_of_tour(tour)), Options { sensitive_fields: ["role"] })
  for entry in history.actions.filter(entry => entry.kind is :bulk(_, _)) {
    for shown in entry.fields.filter(shown => shown.old_value == shown.new_value) {
      expect shown.changes.all(position => history.changes[position].new_value == shown.old_value)
    }
  }
}

test "each value that a sensitive field is given can be read without expanding anything" (
  tour: Tour,
  settings: Settings?,
) {
  options = Options { ..options_from(settings), sensitive_fields: ["role"] }
  history = condense(log_from(steps_of_tour(tour)), options)
  for entry in levels_of(history).flat_map(level => level) {
    for change in history.changes_of(entry).filter(change => change.old_value != change.new_value) {
      expect entry.fields.any(
        shown => shown.record == change.record and shown.values.has(change.new_value)
      )
      if entry.kind is :bulk(_, value) { expect value == change.new_value }
    }
  }
}

test "a batch never hides that a sensitive field was changed and put straight back" (job: Job) {
  history = condense(log_from(steps_of_job(job)), options_of_job(job))
  for entry in history.actions.filter(entry => entry.kind is :batch(_)) {
    for part in history.parts_of(entry) {
      if part.fields is [shown] and shown.is_sensitive and shown.old_value == shown.new_value {
        expect history.changes_of(part).all(change => change.new_value == shown.old_value)
      }
    }
  }
}

test "a batch's summary flags each field that its fields do" (job: Job, lists: Lists) {
  history = condense(log_from(steps_of_job(job)), options_of_job(job, lists))
  for entry in history.actions {
    :batch(summary) = entry.kind else continue
    expect Set.of(summary.filter(listed => listed.is_sensitive).map(listed => listed.field))
      == Set.of(entry.fields.filter(shown => shown.is_sensitive).map(shown => shown.field))
  }
}

test "a batch never hides a reversal, or changes how an edit outside it is told" (job: Job) {
  log = log_from(steps_of_job(job))
  history = condense(log, options_of_job(job))
  unbatched = condense(log, Options { ..options_of_job(job), batch_min_records: Int.max_value() })
  expect history.edits == unbatched.edits
  for entry in history.actions {
    for other in unbatched.actions.filter(other => other.parts.any(part => entry.parts.has(part))) {
      expect if entry.kind is :batch(_) {
        other.kind is not :reversal(_)
      } else {
        entry.kind == other.kind
      }
    }
  }

  if not history.actions.any(entry => entry.kind is :batch(_)) {
    expect levels_of(history) == levels_of(unbatched)
  }
}

test "an item protects a field just as its exact name would" (job: Job, lists: Lists) {
  log = log_from(steps_of_job(job))
  options = options_of_job(job, lists)
  by_name = Options { ..options, sensitive_fields: matched_by(lists.sensitive) }
  expect levels_of(condense(log, options)) == levels_of(condense(log, by_name))
}

test "hidden changes alter nothing else" (steps: Steps, settings: Settings?, items: Items) {
  expect_told_apart(log_from(steps), options_from(settings, hidden: items), matched_by(items))
}

test "hidden changes alter nothing else about a job" (job: Job, items: Items, is_sensitive: Bool) {
  lists = Lists { sensitive: if is_sensitive { [:role] } else { [] }, hidden: items }
  expect_told_apart(log_from(steps_of_job(job)), options_of_job(job, lists), matched_by(items))
}

test "no stamps that are added to a job alter how it's told" (job: Job, stamping: Job) {
  stamps =
    log_from(steps_of_job(stamping)).map(change => Change { ..change, field: "{change.field}_at" })
  options = Options { ..options_of_job(job), hidden_fields: ["*_at"] }
  expect_told_apart(log_from(steps_of_job(job)) + stamps, options, ["title_at", "role_at"])
}

// Compares a history with those of its hidden changes alone, and of its other changes alone.
fn expect_told_apart(log: [Change], options: Options, matched: [Text]) {
  hidden = matched.filter(field => not options.sensitive_fields.has(field))
  history = condense(log, options)
  for wants_hidden in [false, true] {
    kept = history.changes.map(change => hidden.has(change.field) == wants_hidden)
    alone = condense(
      log.filter(change => hidden.has(change.field) == wants_hidden),
      if wants_hidden { options } else { Options { ..options, hidden_fields: [] } },
    )

    var kept_below = List<Bool>()
    for index, level in levels_of(history) {
      entries = level.filter(entry => entry.changes.any(position => kept[position]))
      expect entries.map(entry => renumbered(entry, kept, kept_below)) == levels_of(alone)[index]
      for at, entry in entries {
        twin = levels_of(alone)[index][at]
        expect history.changes_of(entry) == alone.changes_of(twin)
        expect history.parts_of(entry).map(part => history.changes_of(part))
          == alone.parts_of(twin).map(part => alone.changes_of(part))
        if wants_hidden {
          expect entry.fields.is_empty() and entry.kind is not :batch([_, ..])
        }
      }

      kept_below = level.map(entry => kept[entry.changes[0]])
    }
  }
}

// Gives an entry the positions and indexes that it would have among just what's kept.
fn renumbered(take entry: Entry, kept: [Bool], kept_below: [Bool]) -> Entry {
  for edit shown in entry.fields { shown.changes = ranks(shown.changes, kept) }
  entry.changes = ranks(entry.changes, kept)
  entry.reverted = ranks(entry.reverted, kept)
  entry.parts = ranks(entry.parts, kept_below)
  entry
}

fn ranks(indexes: [Size], kept: [Bool]) -> List<Size> {
  indexes.map(index => kept[..index].count(is_kept => is_kept))
}

test "expanding the overview all the way gives each raw change once" (
  steps: Steps,
  settings: Settings?,
) {
  log = log_from(steps)
  history = condense(log, options_from(settings))
  expanded = history.overview
    .flat_map(stretch => history.parts_of(stretch))
    .flat_map(action => history.parts_of(action))
    .flat_map(entry => history.changes_of(entry))
  expect expanded.sorted_by(change => change.id) == log.sorted_by(change => change.id)
}

test "a log may come in any order, so long as its ties are in order" (steps: Steps, seed: u8) {
  log = log_from(steps)
  for order in [Order.newest_first, :shuffled_keeping_ties(seed)] {
    history = condense(in_order(log, order))
    expect history.changes == log and levels_of(history) == levels_of(condense(log))
  }
}
