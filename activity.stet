// Condenses raw field changes into a short history of sessions, bulk actions, batches and
// reversals.

pub module

must not panic

import ./core/accusations {
  edits_put_back, edits_revert_standing_work, edits_stay_whole, hidden_is_never_undone,
  reversals_revert_something, reverted_nests,
}
import ./core/actions { group_actions, kinds_fit_entries }
import ./core/edits { group_edits }
import ./core/entries { describe_all, entries_nest }
import ./core/options
import ./core/reversals { find_undone }
import ./core/rules {
  are_parts_of, bulk_actions_name_sensitive_values, credits_authors, ends_at_final_values,
  expands_to, has_each_change_once, has_true_times_and_records, have_true_kinds,
  have_true_summaries, hidden_accuses_nobody, is_action, is_in_one_field, is_in_starting_order,
  keeps_fields_in_order, keeps_hidden_apart, never_combines_across_missing,
  never_combines_across_others, puts_back, reverts_as_parts_do, reverts_standing_work,
  reverts_whole_edits, shows_all_news, shows_none_hidden, shows_only_news, shows_sensitive,
  shows_sensitive_values, shows_true_values, tells_round_trips_as_sessions,
}
import ./core/story { story_is_true }
import ./core/summaries
import ./core/timeline { Timeline, is_timeline_of }

pub type Change = timeline.Change
pub type Options = options.Options
pub type Gap = options.Gap
pub type RecordCount = options.RecordCount
pub type Entry = entries.Entry
pub type Kind = entries.Kind
pub type FieldChange = entries.FieldChange
pub type FieldSummary = summaries.FieldSummary
pub type ValueCount = summaries.ValueCount

// Each level tells the whole story, with its entries in the order that they began.
pub type History {
  // The raw changes, oldest first. Entries refer to them by their positions here.
  pub readonly changes: List<Change>,
  // Bursts of changes to one field.
  pub readonly edits: List<Entry>,
  // Sessions, bulk actions, batches and reversals, made of edits.
  pub readonly actions: List<Entry>,
  // Stretches of each author's work, made of actions.
  pub readonly overview: List<Entry>,
}
  // Rules 1, 4 and 7, as NOTES.md numbers them. The others are claimed of `condense`.
  claim every level in [@edits, @actions, @overview] { has_each_change_once(level, @changes) }
  claim every level in [@edits, @actions, @overview] { credits_authors(level, @changes) }
  claim expands_to(@overview, @actions) and expands_to(@actions, @edits)
  // An entry is found by its first change, and its kind says which level it's in.
  claim every level in [@edits, @actions, @overview] { is_in_starting_order(level) }
  claim every entry in @edits { entry.kind is :field_edit and entry.parts.is_empty() }
  claim every entry in @actions { is_action(entry.kind) }
  claim every entry in @overview { entry.kind is :stretch }

spec fn History.levels(self) -> [List<Entry>] { [@edits, @actions, @overview] }

spec fn History.owns(self, entry: Entry) -> Bool {
  @edits.has(entry) or @actions.has(entry) or @overview.has(entry)
}

// The changes may be in any order, but those that have the same time are taken to have happened in
// the order given.
pub fn condense(take changes: List<Change>, options: Options = Options {}) -> History {
  claim terminates

  // "Between" and "earlier" below are about this order, which leaves ties as they were given.
  claim is_timeline_of(result.changes, old changes)

  // Rule 2: nothing is combined across another author's edit, or one that could have been theirs.
  claim every level in result.levels() { never_combines_across_others(level, result.changes) }
  claim every level in result.levels() { never_combines_across_missing(level, result.changes) }

  // Rule 3: a sensitive field always appears. Any other only does if there's something to tell.
  claim every level in result.levels() {
    shows_sensitive(level, result.changes, options)
      and shows_only_news(level, result.changes, options)
  }

  // Rule 9: hidden changes have entries of their own, which show nothing. The claims below excuse
  // no other field. That the other entries don't depend on those changes is only tested.
  claim every level in result.levels() { shows_none_hidden(level, options) }
  claim every level in result.levels() { keeps_hidden_apart(level, result.changes, options) }

  // Rule 5: each entry tells the truth, and so does each level when it's read in order.
  claim every level in result.levels() {
    shows_true_values(level, result.changes) and shows_all_news(level, result.changes, options)
  }

  claim every level in result.levels() {
    keeps_fields_in_order(level, result.changes)
      and ends_at_final_values(level, result.changes, options)
  }

  claim every level in result.levels() {
    every entry in level { has_true_times_and_records(entry, result.changes) }
  }

  // Rule 6: nobody is wrongly said to have reverted work, by an entry's `reverted` or by its kind.
  // That a real reversal is noticed is only tested.
  claim every entry in result.edits {
    entry.reverted.is_empty() or puts_back(entry.changes, entry.reverted, result.changes)
  }

  claim reverts_standing_work(result.edits, result.changes)
  claim every entry in result.edits { is_in_one_field(entry, result.changes) }
  claim have_true_kinds(result.actions, result.edits, result.changes)
  claim reverts_as_parts_do(result.overview, result.actions)
    and reverts_as_parts_do(result.actions, result.edits)

  // Rule 6: nobody is said to have reverted just part of an edit.
  claim every level in result.levels() { reverts_whole_edits(level, result.edits) }

  // Rule 3: a sensitive field that's put straight back is never lost in a bulk action or a batch.
  claim tells_round_trips_as_sessions(result.actions, result.edits, result.changes, options)

  // Rule 8: a batch's summary names just the values that it changed a field to, with true counts.
  // It also names every sensitive field that the batch touched.
  claim have_true_summaries(result.actions, result.changes, options)

  // Rule 3: each value that a sensitive field is changed to is shown, and a bulk action names it.
  claim every level in result.levels() { shows_sensitive_values(level, result.changes, options) }

  claim bulk_actions_name_sensitive_values(result.actions, result.changes, options)

  // Rule 9: a hidden field is never in a reversal, or in any `reverted`.
  claim every level in result.levels() { hidden_accuses_nobody(level, result.changes, options) }

  timeline = Timeline(changes, options)
  edits = group_edits(timeline, min(options.edit_gap, options.session_gap))
  undone = find_undone(timeline, edits)
  (actions, kind_of_action) = group_actions(timeline, edits, undone, options)
  one_topic = List.filled(actions.groups.size, Kind.stretch)
  overview = actions.merge(timeline, one_topic, options.stretch_gap)

  kind_of_edit = List.filled(edits.groups.size, Kind.field_edit)
  kind_of_stretch = List.filled(overview.groups.size, Kind.stretch)
  edit_entries = describe_all(timeline, edits, undone, kind_of_edit)
  action_entries = describe_all(timeline, actions, undone, kind_of_action)
  stretch_entries = describe_all(timeline, overview, undone, kind_of_stretch)

  proof story_is_true(edit_entries, edits, timeline)
  proof story_is_true(action_entries, actions, timeline)
  proof story_is_true(stretch_entries, overview, timeline)

  proof edits_put_back(edit_entries, edits, undone, timeline)
  proof edits_revert_standing_work(edit_entries, edits, undone, timeline)
  proof kinds_fit_entries(
    action_entries, actions, kind_of_action, edit_entries, edits, undone, timeline,
  )

  proof edits_stay_whole(edit_entries, edit_entries, edits, undone)
  proof edits_stay_whole(action_entries, edit_entries, edits, undone)
  proof edits_stay_whole(stretch_entries, edit_entries, edits, undone)

  // Each level was merged from the one below it.
  proof entries_nest(stretch_entries, overview, action_entries, actions)
  proof entries_nest(action_entries, actions, edit_entries, edits)
  proof reverted_nests(stretch_entries, action_entries, undone)
  proof reverted_nests(action_entries, edit_entries, undone)

  proof reversals_revert_something(action_entries, edit_entries, timeline.changes)
  proof hidden_is_never_undone(edit_entries, edits, edits, undone, timeline)
  proof hidden_is_never_undone(action_entries, actions, edits, undone, timeline)
  proof hidden_is_never_undone(stretch_entries, overview, edits, undone, timeline)
  History {
    changes: timeline.changes,
    edits: edit_entries,
    actions: action_entries,
    overview: stretch_entries,
  }
}

// Returns the entries one level down that make up one of this history's entries. An edit has none.
pub fn History.parts_of(self, entry: Entry) -> List<Entry> {
  require @can_expand(entry)
  claim @owns(entry)  // This keeps the check above from being loosened.
  claim if @overview.has(entry) { are_parts_of(result, entry, @actions) }
  claim if @actions.has(entry) { are_parts_of(result, entry, @edits) }
  claim if @edits.has(entry) { result.is_empty() }

  match entry.kind {
    :field_edit => []
    :session(_) | :bulk(_, _) | :batch(_) | :reversal(_) => entry.parts.map(part => @edits[part])
    :stretch => entry.parts.map(part => @actions[part])
  }
}

// Returns the raw changes behind one of this history's entries, oldest first.
pub fn History.changes_of(self, entry: Entry) -> List<Change> {
  require @can_expand(entry)
  claim @owns(entry)  // This keeps the check above from being loosened.
  claim result.size == entry.changes.size
  claim every index, position in entry.changes { @changes.get(position) == result[index] }

  entry.changes.map(position => @changes[position])
}

// Whether this is one of the history's own entries. Another's indexes would lead to other changes.
fn History.can_expand(self, entry: Entry) -> Bool {
  claim result == @owns(entry)

  match entry.kind {
    :field_edit => has_entry(@edits, entry)
    :session(_) | :bulk(_, _) | :batch(_) | :reversal(_) => has_entry(@actions, entry)
    :stretch => has_entry(@overview, entry)
  }
}

fn has_entry(level: [Entry], entry: Entry) -> Bool {
  proved require is_in_starting_order(level)
  claim result == level.has(entry)

  first = entry.changes.first() else return false
  level.get(level.partition_point(other => other.changes[0] < first)) is some(found)
    and found == entry
}
