// Finds the edits, which are the finest level of the history.
import ./grouping { Grouping }
import ./timeline { Timeline }

// An edit is a burst of one author's changes to one cell. It ends when they pause, or go on to the
// same field of another record. Without that, a bulk action and its quick correction would turn
// into one edit for each record, and neither would be seen.
pub fn group_edits(timeline: Timeline, gap: Duration) -> Grouping {
  claim result.are_edits_of(timeline)
  claim every parts in result.parts { parts.is_empty() }

  Grouping.singles(timeline).merge(timeline, arrivals(timeline), gap).without_parts()
}

// For each change, returns the position at which its author last came to that record's field from
// the same field of another record.
fn arrivals(timeline: Timeline) -> List<Size> {
  claim result.size == timeline.changes.size
  claim every position, arrival in result {
    timeline.cells.get(arrival) == timeline.cells[position]
  }

  var latest_arrival = Map<(Text, Text), Size>(), found = List<Size>()
  for position, change in timeline.changes {
    // Without this, the guard on `cells[arrival]` is only proved some of the time.
    invariant every _, arrival in latest_arrival { arrival < position }

    edit arrival = latest_arrival.get_or_insert((change.author, change.field), position)
    if timeline.cells[arrival] != timeline.cells[position] { arrival = position }
    found.push(arrival)
  }

  found
}
