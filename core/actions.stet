// Merges edits into actions, which are the level of the history that most readers want.
import ./entries { Kind }
import ./grouping { Grouping }
import ./timeline { Timeline }

// Returns the kind of action that each edit is part of. An author's edits that get equal kinds
// are merged.
pub fn action_kinds(timeline: Timeline, edits: Grouping) -> List<Kind> {
  edits.groups.map(positions => Kind.session(timeline.first_of(positions).record))
}
