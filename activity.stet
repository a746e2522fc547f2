// Condenses raw field changes into a short history of sessions, bulk actions and reversals.

pub module

import ./core/edits { group_edits }
import ./core/entries { describe_all }
import ./core/options
import ./core/rules {
  credits_authors, has_each_change_once, never_combines_across_others, shows_sensitive,
}
import ./core/timeline { Timeline, is_in_time_order }

pub type Change = timeline.Change
pub type Options = options.Options
pub type Gap = options.Gap
pub type Entry = entries.Entry
pub type Kind = entries.Kind
pub type FieldChange = entries.FieldChange

// Each level tells the whole story, with its entries in the order that they began.
pub type History {
  // The raw changes, oldest first. Entries refer to them by their positions here.
  pub readonly changes: List<Change>,
  // Bursts of changes to one field.
  pub readonly edits: List<Entry>,
}

spec fn History.levels(self) -> [List<Entry>] { [@edits] }

// The changes may be in any order, but those that have the same time are taken to have happened in
// the order given.
pub fn condense(take changes: List<Change>, options: Options = Options {}) -> History {
  claim is_permutation(result.changes, old changes) and is_in_time_order(result.changes)
  claim every level in result.levels() { has_each_change_once(level, result.changes) }
  claim every level in result.levels() { credits_authors(level, result.changes) }
  claim every level in result.levels() { never_combines_across_others(level, result.changes) }
  claim every level in result.levels() {
    shows_sensitive(level, result.changes, options.sensitive_fields)
  }

  timeline = Timeline(changes)
  edits = group_edits(timeline, options.edit_gap)

  History {
    edits: describe_all(
      timeline,
      edits,
      List.filled(edits.groups.size, Kind.field_edit),
      options.sensitive_fields,
    ),
    changes: timeline.changes,
  }
}

// Returns the raw changes behind one of this history's entries, oldest first.
pub fn History.changes_of(self, entry: Entry) -> List<Change> {
  entry.changes.map(position => @changes[position])
}
