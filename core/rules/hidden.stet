// Rule 9: what every level does with hidden changes.
part of rules

pub spec fn sets_hidden_aside(level: [Entry], changes: [Change], options: Options) -> Bool {
  shows_none_hidden(level, options)
    and keeps_hidden_apart(level, changes, options)
    and hidden_accuses_nobody(level, changes, options)
}

// No entry shows a hidden field.
pub spec fn shows_none_hidden(level: [Entry], options: Options) -> Bool {
  every entry in level {
    every shown in entry.fields { not is_hidden(shown.field, options) }
  }
}

// An entry has only hidden fields' changes, or none of them.
pub spec fn keeps_hidden_apart(level: [Entry], changes: [Change], options: Options) -> Bool {
  opaque

  every entry in level { are_hidden_alike(entry.changes, changes, options) }
}

pub spec fn are_hidden_alike(positions: [Size], changes: [Change], options: Options) -> Bool {
  every a in positions {
    every b in positions {
      if a < changes.size and b < changes.size {
        is_hidden(changes[a].field, options) == is_hidden(changes[b].field, options)
      }
    }
  }
}

// No hidden change is said to have been reverted, and no entry that has one accuses anyone.
pub spec fn hidden_accuses_nobody(level: [Entry], changes: [Change], options: Options) -> Bool {
  opaque

  every entry in level {
    if entry.kind is :reversal(_) or not entry.reverted.is_empty() {
      are_not_hidden(entry.changes, changes, options)
        and are_not_hidden(entry.reverted, changes, options)
    }
  }
}

pub spec fn are_not_hidden(positions: [Size], changes: [Change], options: Options) -> Bool {
  every position in positions {
    position < changes.size and not is_hidden(changes[position].field, options)
  }
}
