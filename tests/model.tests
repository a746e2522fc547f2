// Compares the package with a slow version, which keeps no state and looks back over the whole log
// for each decision. It calls nothing of the package's.
import activity { Change, Entry, FieldChange, FieldSummary, Kind, Options, ValueCount, condense }
import ./logs {
  Items, Job, Lists, Order, Settings, Steps, Tour, Tussle, in_order, log_from, options_from,
  options_of_job, steps_of_job, steps_of_tour, steps_of_tussle,
}

// The positions of some changes, and the indexes of the groups that they came from.
data Group {
  kind: Kind,
  changes: List<Size>,
  parts: List<Size> = [],
  reverted: List<Size> = [],
  // In a batch, the position at which its run began.
  run: Size? = none,
}

type Model { log: List<Change>, options: Options }

// Puts each change after the last one so far that's no later than it.
fn oldest_first(given: [Change]) -> List<Change> {
  var log = List<Change>()
  for change in given {
    log.insert(log.count(other => other.time <= change.time), change)
  }

  log
}

fn Model.first(self, group: Group) -> read Change { @log[group.changes[0]] }
fn Model.last(self, group: Group) -> read Change { @log[group.changes[group.changes.size - 1]] }

fn Model.is_same_cell(self, a: Int, b: Int) -> Bool {
  @log[a].record == @log[b].record and @log[a].field == @log[b].field
}

// Hidden changes are only grouped among themselves.
fn Model.may_go_together(self, a: Group, b: Group) -> Bool {
  @first(a).author == @first(b).author
    and @is_hidden(@first(a).field) == @is_hidden(@first(b).field)
}

fn Model.previous_in_cell(self, position: Int) -> Int? {
  for earlier in reverse 0..position {
    if @is_same_cell(earlier, position) { return earlier }
  }

  none
}

fn Model.follows_hole(self, position: Int) -> Bool {
  @previous_in_cell(position) is some(earlier)
    and @log[earlier].new_value != @log[position].old_value
}

fn Model.edits(self) -> List<Group> {
  var edits = List<Group>()
  for position, change in @log {
    previous = @log[..position].find_last_where(
      other => other.author == change.author and other.field == change.field
    )
    if previous is some(earlier)
        and @previous_in_cell(position) == earlier
        and not @follows_hole(position)
        and change.time - @log[earlier].time <= min(@options.edit_gap, @options.session_gap) {
      for edit group in edits {
        if group.changes.has(earlier) { group.changes.push(position) }
      }
    } else {
      edits.push(Group { kind: :field_edit, changes: [position] })
    }
  }

  for index in 0..edits.size {
    edits[index].reverted = @reverted_by(edits[index], edits[..index])
  }

  edits
}

fn Model.has_effect(self, group: Group) -> Bool {
  @first(group).old_value != @last(group).new_value
}

fn Model.reverted_by(self, latest: Group, earlier: [Group]) -> List<Size> {
  if @is_hidden(@first(latest).field) { return [] }
  if not @has_effect(latest) or @follows_hole(latest.changes[0]) { return [] }

  // Walk back over the author's own reversals, unless this edit takes one of them back, and then
  // over one other person's edits.
  var theirs = List<Group>()
  for _, group in reverse earlier {
    if not @is_same_cell(group.changes[0], latest.changes[0]) { continue }
    if @has_effect(group) {
      author = @first(group).author
      if theirs.first() is some(later) and @first(later).author != author { break }
      if author != @first(latest).author {
        theirs.insert(0, group)
      } else if group.reverted.is_empty() or @first(group).old_value == @last(latest).new_value {
        return []
      }
    }

    if @follows_hole(group.changes[0]) { break }
  }

  standing = theirs.filter(group => not earlier.any(other => other.reverted.has(group.changes[0])))
  from = standing.find_last_where(group => @first(group).old_value == @last(latest).new_value)
    else return []
  standing[from..].flat_map(group => group.changes)
}

fn Model.lone_kind(self, group: Group) -> Kind {
  position = group.reverted.first() else return :session(@first(group).record)
  :reversal(@log[position].author)
}

// The values that these changes gave a sensitive field, if they changed it.
fn Model.sensitive_values(self, positions: [Size]) -> List<Text?> {
  positions
    .map(position => @log[position])
    .filter(change => @is_sensitive(change.field) and change.old_value != change.new_value)
    .map(change => change.new_value)
}

fn Model.may_be_in_bulk(self, group: Group) -> Bool {
  @sensitive_values(group.changes).all(value => value == @last(group).new_value)
}

fn Model.may_be_in_run(self, group: Group) -> Bool {
  not @is_sensitive(@first(group).field)
    or @has_effect(group)
    or group.changes.all(position => @log[position].old_value == @log[position].new_value)
}

fn Model.action_kind(self, group: Group, edits: [Group]) -> Kind {
  if not @may_be_in_bulk(group) { return @lone_kind(group) }

  made = @last(group)
  alike = edits.filter(other => {
    change = @last(other)
    change.author == made.author
      and change.field == made.field
      and change.new_value == made.new_value
      and @may_be_in_bulk(other)
  })

  var run = List<Group>()
  for other in alike {
    gap = min(@options.bulk_gap, @options.session_gap)
    if not run.any(member => @first(other).time - @last(member).time <= gap) {
      if run.has(group) { break }
      run.clear()
    }

    run.push(other)
  }

  lone = @lone_kind(group)
  is_wide = Set.of(run.map(member => @first(member).record)).size >= @options.bulk_min_records
  is_one_reversal = lone is :reversal(_) and run.all(member => @lone_kind(member) == lone)
  if is_wide and not is_one_reversal { :bulk(made.field, made.new_value) } else { lone }
}

// The edits of the run that this edit is in, or no edits if it's left out. Each has the kind that
// it would otherwise be told as.
fn Model.run_of(self, group: Group, edits: [Group]) -> List<Group> {
  kept = edits.filter(other => {
    @may_go_together(other, group) and other.kind is not :reversal(_) and @may_be_in_run(other)
  })

  var from = kept.find(group) else return []
  var to = from
  while from > 0 and @is_soon_after(kept[from], kept[from - 1]) { from -= 1 }
  while to + 1 < kept.size and @is_soon_after(kept[to + 1], kept[to]) { to += 1 }
  copy kept[from..to + 1]
}

fn Model.is_soon_after(self, later: Group, earlier: Group) -> Bool {
  pause = @first(later).time - @first(earlier).time
  pause <= @options.batch_gap and pause <= @options.session_gap
}

fn Model.batched(self, group: Group, edits: [Group]) -> Group {
  run = @run_of(group, edits)
  records = Set.of(run.map(member => @first(member).record))
  outcomes = Set.of(run.map(member => (@last(member).field, @last(member).new_value)))
  is_one_change = outcomes.size == 1 and run.all(member => @may_be_in_bulk(member))
  if records.size < @options.batch_min_records or is_one_change { return group }
  Group { ..group, kind: :batch([]), run: run[0].changes[0] }
}

// Each part has the kind of entry that it's to be merged into.
fn Model.merge(self, parts: [Group], gap: Duration) -> List<Group> {
  var groups = List<Group>()
  for index, part in parts {
    latest = groups.find_last_where(group => {
      group.kind == part.kind and group.run == part.run and @may_go_together(group, part)
    })

    if latest is some(at) and @can_join(part, groups[at], groups[at + 1..], gap) {
      groups[at].changes = (groups[at].changes + part.changes).sorted()
      groups[at].reverted = (groups[at].reverted + part.reverted).sorted()
      groups[at].parts.push(index)
    } else {
      groups.push(Group { ..part, parts: [index] })
    }
  }

  groups
}

fn Model.can_join(self, part: Group, group: Group, later: [Group], gap: Duration) -> Bool {
  @first(part).time - @last(group).time <= gap and part.changes.all(position => {
    earlier = @previous_in_cell(position) else return true
    not later.any(other => other.changes.has(earlier))
      and not (@follows_hole(position) and group.changes.has(earlier))
  })
}

fn is_listed(field: Str, items: [Text]) -> Bool {
  items.has(field) or any start in 0..=field.size { items.has("*{field[start..]}") }
}

fn Model.is_sensitive(self, field: Str) -> Bool { is_listed(field, @options.sensitive_fields) }

fn Model.is_hidden(self, field: Str) -> Bool {
  is_listed(field, @options.hidden_fields) and not @is_sensitive(field)
}

fn Model.summary(self, group: Group) -> List<FieldSummary> {
  changes = group.changes
    .map(position => @log[position])
    .filter(change => change.old_value != change.new_value)
  var summary = List<FieldSummary>()
  for change in changes {
    if @is_hidden(change.field) or summary.any(listed => listed.field == change.field) { continue }
    in_field = changes.filter(other => other.field == change.field)
    summary.push(FieldSummary {
      field: change.field,
      is_sensitive: @is_sensitive(change.field),
      record_count: records_in(in_field),
      values: values_in(in_field),
    })
  }

  for position in group.changes {
    field = @log[position].field
    if @is_sensitive(field) and not summary.any(listed => listed.field == field) {
      summary.push(FieldSummary { field, is_sensitive: true, record_count: 0, values: [] })
    }
  }

  summary
}

// Puts each value after the last one so far that has at least as many records.
fn values_in(changes: [Change]) -> List<ValueCount> {
  var values = List<ValueCount>()
  for change in changes {
    if values.any(listed => listed.value == change.new_value) { continue }
    record_count = records_in(changes.filter(other => other.new_value == change.new_value))
    at = values.count(listed => listed.record_count >= record_count)
    values.insert(at, ValueCount { value: change.new_value, record_count })
  }

  values
}

fn records_in(changes: [Change]) -> Size {
  var records = List<Text>()
  for change in changes { records.push_unique(change.record) }
  records.size
}

fn Model.entry(self, group: Group) -> Entry {
  var records = List<Text>(), fields = List<FieldChange>()
  for position in group.changes {
    change = @log[position]
    records.push_unique(change.record)
    changes = group.changes.filter(other => @is_same_cell(other, position))
    new_value = @log[changes[changes.size - 1]].new_value
    is_sensitive = @is_sensitive(change.field)
    is_shown = is_sensitive or change.old_value != new_value or @follows_hole(position)
    if changes[0] == position and is_shown and not @is_hidden(change.field) {
      fields.push(FieldChange {
        record: change.record,
        field: change.field,
        old_value: change.old_value,
        new_value,
        is_sensitive,
        values: @sensitive_values(changes),
        changes,
      })
    }
  }

  Entry {
    kind: if group.kind is :batch(_) { :batch(@summary(group)) } else { group.kind },
    author: @first(group).author,
    start: @first(group).time,
    end: @last(group).time,
    records,
    fields,
    changes: group.changes,
    reverted: group.reverted,
    parts: group.parts,
  }
}

test "every level matches the slow version" (steps: Steps, settings: Settings?, order: Order) {
  expect_as_modeled(in_order(log_from(steps), order), options_from(settings))
}

test "a tussle over one field matches the slow version" (tussle: Tussle) {
  expect_as_modeled(log_from(steps_of_tussle(tussle)), Options {})
}

test "a tour of the records matches the slow version" (tour: Tour, is_sensitive: Bool) {
  options = Options { sensitive_fields: [if is_sensitive { "role" } else { "title" }] }
  expect_as_modeled(log_from(steps_of_tour(tour)), options)
}

test "a tour that's long enough for a batch matches the slow version" (tour: Tour) {
  options = Options { sensitive_fields: ["role"], batch_min_records: 3 }
  expect_as_modeled(log_from(steps_of_tour(tour)), options)
}

test "a job matches the slow version" (job: Job) {
  expect_as_modeled(log_from(steps_of_job(job)), options_of_job(job))
}

test "hidden fields match the slow version" (steps: Steps, settings: Settings?, items: Items) {
  expect_as_modeled(log_from(steps), options_from(settings, hidden: items))
}

test "a job with hidden fields matches the slow version" (job: Job, items: Items) {
  lists = Lists { sensitive: [:role], hidden: items }
  expect_as_modeled(log_from(steps_of_job(job)), options_of_job(job, lists))
}

test "any items in either list match the slow version" (job: Job, lists: Lists) {
  expect_as_modeled(log_from(steps_of_job(job)), options_of_job(job, lists))
}

fn expect_as_modeled(given: [Change], options: Options) {
  model = Model { log: oldest_first(given), options }
  edits = model.edits()
  unbatched = edits.map(group => Group { ..group, kind: model.action_kind(group, edits) })
  batched = unbatched.map(group => model.batched(group, unbatched))
  actions = model.merge(batched, model.options.session_gap)
  in_stretches = actions.map(group => Group { ..group, kind: :stretch, run: none })
  overview = model.merge(in_stretches, model.options.stretch_gap)

  history = condense(given, model.options)
  expect history.changes == model.log
  expect history.edits == edits.map(group => model.entry(group))
  expect history.actions == actions.map(group => model.entry(group))
  expect history.overview == overview.map(group => model.entry(group))
}
