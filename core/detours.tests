import ./edits { group_edits }
import ./options { Options }
import ./samples { changes_from }

// Returns the route of one edit, which makes these changes to a field.
fn route_through(field: Str, steps: [Text]) -> Route {
  log = changes_from(steps.map(step => "0 ann u1.{field} {step}"))
  timeline = Timeline(log, Options { sensitive_fields: ["role"] })
  [route] = routes_of_edits(timeline, group_edits(timeline, 2m)) else panic("expected one edit")
  route
}

test "a round trip is a detour that ends as it began" {
  expect route_through("role", ["guest>user"]) == :direct
  expect route_through("role", ["guest>admin", "admin>user"]) == :detour
  expect route_through("role", ["user>admin", "admin>user"]) == :round_trip
}

test "a save is no detour" {
  expect route_through("role", ["user>user"]) == :direct
  expect route_through("role", ["guest>guest", "guest>user"]) == :direct
}

test "a field that isn't sensitive makes no detours" {
  expect route_through("mode", ["guest>admin", "admin>user"]) == :direct
  expect route_through("mode", ["user>admin", "admin>user"]) == :direct
}
