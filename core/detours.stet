// Finds the edits to a sensitive field that would read as routine if they were told along with many
// others.
//
// An edit makes a *detour* if it changes a sensitive field to a value that it doesn't end at, as in
// guest, admin, user. A bulk action only names the value that its edits end at, so it takes none.
//
// A *round trip* is a detour that also ends as it began, as in user, admin, user. A batch's summary
// names every value, so it takes the other detours. But a round trip is always part of a session.
import ./grouping { Grouping }
import ./reversals { edit_is_a_turn, is_turn }
import ./rules { has_only_sensitive_value, is_sensitive_round_trip }
import ./timeline { Timeline }

// An edit to a field that isn't sensitive is always direct.
pub type Route = direct | detour | round_trip

// Whether there's a route for each edit, which is the one that it took.
pub spec fn are_routes_of(routes: [Route], edits: Grouping, timeline: Timeline) -> Bool {
  routes.size == edits.groups.size
    and every index, positions in edits.groups { is_route_of(routes[index], positions, timeline) }
}

pub spec fn is_route_of(route: Route, positions: [Size], timeline: Timeline) -> Bool {
  if positions.is_empty() { return false }
  changes = timeline.changes
  last = changes.get(positions[positions.size - 1]) else return false
  (route is :direct)
      == has_only_sensitive_value(last.new_value, positions, changes, timeline.options)
    and (route is :round_trip) == is_sensitive_round_trip(positions, changes, timeline.options)
}

pub fn routes_of_edits(timeline: Timeline, edits: Grouping) -> List<Route> {
  proved require edits.are_edits_of(timeline)
  claim are_routes_of(result, edits, timeline)

  prove every index, positions in edits.groups {
    is_turn(timeline, positions, positions[positions.size - 1])
  } by {
    edit_is_a_turn(timeline, edits, index)
  }

  edits.groups.map(positions => route_of(timeline, positions))
}

fn route_of(timeline: Timeline, positions: [Size]) -> Route {
  proved require positions.size > 0 and is_turn(timeline, positions, positions[positions.size - 1])
  claim is_route_of(result, positions, timeline)

  if not timeline.is_sensitive(positions[0]) { return :direct }

  end_value = timeline.last_of(positions).new_value
  strays = positions.any(position => {
    not timeline.is_save(position) and timeline.changes[position].new_value != end_value
  })

  if not strays { return :direct }
  if timeline.first_of(positions).old_value == end_value { :round_trip } else { :detour }
}
