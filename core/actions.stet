// Merges edits into actions, which are the level of the history that most readers want.
import ./entries { Kind }
import ./grouping { Grouping }
import ./timeline { Timeline }

// Returns the kind of action that each edit is part of. An author's edits that get equal kinds
// are merged.
pub fn action_kinds(timeline: Timeline, edits: Grouping, undone: [List<Size>]) -> List<Kind> {
  edits.groups.map(positions => {
    last = positions[positions.size - 1]
    if undone[last].first() is some(reverted) {
      Kind.reversal(timeline.changes[reverted].author)
    } else {
      Kind.session(timeline.changes[last].record)
    }
  })
}
