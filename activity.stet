// Condenses raw field changes into a short history of sessions, bulk actions, batches and
// reversals.

pub module

must not panic

import ./core/actions { group_actions }
import ./core/edits { group_edits }
import ./core/entries { all_of_kind, describe_all }
import ./core/levels { Level, actions_keep_rules, edits_keep_rules, stretches_keep_rules }
import ./core/options
import ./core/reversals { find_undone }
import ./core/rules {
  are_parts_of, bury_no_sensitive_change, credits_authors, expands_to, has_each_change_once,
  have_true_kinds, have_true_summaries, is_action, is_in_one_field, is_in_starting_order,
  keeps_authors_apart, reverts_as_parts_do, reverts_by_putting_back, reverts_standing_work,
  reverts_whole_edits, sets_hidden_aside, tells_sensitive_changes, tells_the_truth,
}
import ./core/summaries
import ./core/timeline { Timeline, is_timeline_of }

pub type Change = timeline.Change
pub type Options = options.Options
pub type Gap = options.Gap
pub type RecordCount = options.RecordCount
pub type Entry = entries.Entry
pub type Kind = entries.Kind
pub type FieldChange = entries.FieldChange
pub type FieldSummary = summaries.FieldSummary
pub type ValueCount = summaries.ValueCount

// Each level tells the whole story, with its entries in the order that they began.
pub type History {
  // The raw changes, oldest first. Entries refer to them by their positions here.
  pub readonly changes: List<Change>,
  // Bursts of changes to one field.
  pub readonly edits: List<Entry>,
  // Sessions, bulk actions, batches and reversals, made of edits.
  pub readonly actions: List<Entry>,
  // Stretches of each author's work, made of actions.
  pub readonly overview: List<Entry>,
}
  // Rules 1, 4 and 7, as NOTES.md numbers them. The others are claimed of `condense`.
  claim every level in [@edits, @actions, @overview] { has_each_change_once(level, @changes) }
  claim every level in [@edits, @actions, @overview] { credits_authors(level, @changes) }
  claim expands_to(@overview, @actions) and expands_to(@actions, @edits)
  // An entry is found by its first change, and its kind says which level it's in.
  claim every level in [@edits, @actions, @overview] { is_in_starting_order(level) }
  claim every entry in @edits { entry.kind is :field_edit and entry.parts.is_empty() }
  claim every entry in @actions { is_action(entry.kind) }
  claim every entry in @overview { entry.kind is :stretch }

spec fn History.levels(self) -> [List<Entry>] { [@edits, @actions, @overview] }

spec fn History.owns(self, entry: Entry) -> Bool {
  @edits.has(entry) or @actions.has(entry) or @overview.has(entry)
}

// The changes may be in any order, but those that have the same time are taken to have happened in
// the order given.
pub fn condense(take changes: List<Change>, options: Options = Options {}) -> History {
  claim terminates

  // "Between" and "earlier" in the rules are about this order, which leaves ties as they were
  // given.
  claim is_timeline_of(result.changes, old changes)

  // Rule 2: nothing is combined across someone else's edit.
  claim every level in result.levels() { keeps_authors_apart(level, result.changes) }

  // Rule 3: a sensitive field always appears, with each value that it was changed to.
  claim every level in result.levels() { tells_sensitive_changes(level, result.changes, options) }
  claim bury_no_sensitive_change(result.actions, result.edits, result.changes, options)

  // Rule 5: each level tells the truth, and so does each entry's kind.
  claim every level in result.levels() { tells_the_truth(level, result.changes, options) }
  claim every entry in result.edits { is_in_one_field(entry, result.changes) }
  claim have_true_kinds(result.actions, result.edits, result.changes)

  // Rule 6: nobody is wrongly said to have reverted work. Noticing a reversal is only tested.
  claim reverts_by_putting_back(result.edits, result.changes)
  claim reverts_standing_work(result.edits, result.changes)
  claim every level in result.levels() { reverts_whole_edits(level, result.edits) }
  claim reverts_as_parts_do(result.overview, result.actions)
    and reverts_as_parts_do(result.actions, result.edits)

  // Rule 8: a batch's summary is true.
  claim have_true_summaries(result.actions, result.changes, options)

  // Rule 9: hidden changes keep to themselves. That they alter no other entry is only tested.
  claim every level in result.levels() { sets_hidden_aside(level, result.changes, options) }

  timeline = Timeline(changes, options)
  edits = group_edits(timeline, min(options.edit_gap, options.session_gap))
  undone = find_undone(timeline, edits)
  (actions, kinds) = group_actions(timeline, edits, undone, options)
  stretches = actions.merge_by_author(timeline, options.stretch_gap)

  // The entries are made last, so that they reuse the memory that grouping needed.
  edit_entries = describe_all(timeline, edits, undone, all_of_kind(edits, :field_edit))
  action_entries = describe_all(timeline, actions, undone, kinds)
  overview = describe_all(timeline, stretches, undone, all_of_kind(stretches, :stretch))

  spec edit_level = Level { entries: edit_entries, grouping: edits }
  spec action_level = Level { entries: action_entries, grouping: actions }
  spec stretch_level = Level { entries: overview, grouping: stretches }
  proof edits_keep_rules(edit_level, undone, timeline)
  proof actions_keep_rules(action_level, kinds, edit_level, undone, timeline)
  proof stretches_keep_rules(stretch_level, action_level, edit_level, undone, timeline)
  History { changes: timeline.changes, edits: edit_entries, actions: action_entries, overview }
}

// Returns the entries one level down that make up one of this history's entries. An edit has none.
pub fn History.parts_of(self, entry: Entry) -> List<Entry> {
  require @can_expand(entry)
  claim @owns(entry)  // This keeps the check above from being loosened.
  claim if @overview.has(entry) { are_parts_of(result, entry, @actions) }
  claim if @actions.has(entry) { are_parts_of(result, entry, @edits) }
  claim if @edits.has(entry) { result.is_empty() }

  match entry.kind {
    :field_edit => []
    :session(_) | :bulk(_, _) | :batch(_) | :reversal(_) => entry.parts.map(part => @edits[part])
    :stretch => entry.parts.map(part => @actions[part])
  }
}

// Returns the raw changes behind one of this history's entries, oldest first.
pub fn History.changes_of(self, entry: Entry) -> List<Change> {
  require @can_expand(entry)
  claim @owns(entry)  // This keeps the check above from being loosened.
  claim result.size == entry.changes.size
  claim every index, position in entry.changes { @changes.get(position) == result[index] }

  entry.changes.map(position => @changes[position])
}

// Whether this is one of the history's own entries. Another's indexes would lead to other changes.
fn History.can_expand(self, entry: Entry) -> Bool {
  claim result == @owns(entry)

  match entry.kind {
    :field_edit => has_entry(@edits, entry)
    :session(_) | :bulk(_, _) | :batch(_) | :reversal(_) => has_entry(@actions, entry)
    :stretch => has_entry(@overview, entry)
  }
}

fn has_entry(level: [Entry], entry: Entry) -> Bool {
  proved require is_in_starting_order(level)
  claim result == level.has(entry)

  first = entry.changes.first() else return false
  level.get(level.partition_point(other => other.changes[0] < first)) is some(found)
    and found == entry
}
