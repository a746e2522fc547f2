// What an entry's kind says of it. Each of these is about just the edits or just the actions.
part of rules

// All of an edit's changes are to one field of one record.
pub spec fn is_in_one_field(entry: Entry, changes: [Change]) -> Bool {
  every a in entry.changes {
    every b in entry.changes {
      a < changes.size and b < changes.size and is_same_field(changes[a], changes[b])
    }
  }
}

pub spec fn is_action(kind: Kind) -> Bool {
  kind is :session(_) | :bulk(_, _) | :batch(_) | :reversal(_)
}

// What each action's kind says is true of every edit in it.
pub spec fn have_true_kinds(actions: [Entry], edits: [Entry], changes: [Change]) -> Bool {
  every action in actions {
    action.parts.size > 0 and every part in action.parts {
      part < edits.size
        and fits_kind(action.kind, edits[part].changes, edits[part].reverted, changes)
    }
  }
}

// Whether an edit with these changes, which undid the `reverted` ones, may be told as this kind.
pub spec fn fits_kind(kind: Kind, positions: [Size], reverted: [Size], changes: [Change]) -> Bool {
  if positions.is_empty() { return false }
  last = changes.get(positions[positions.size - 1]) else return false
  match kind {
    :session(record) => every position in positions {
      position < changes.size and changes[position].record == record
    }
    :bulk(field, value) => last.field == field and last.new_value == value
    :batch(_) => true
    :reversal(author) => reverted.size > 0 and every position in reverted {
      position < changes.size and changes[position].author == author
    }
    :field_edit | :stretch => false
  }
}
