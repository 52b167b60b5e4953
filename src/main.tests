// Runs the real server on a simulated network, disk and clock. The two tests here find every route
// by themselves, and scenes/ has the rest, by subject.
import server/access_test { Customer }
import server/request_search
import server/scenarios
import ./boat { Detection, Equipment }
import ./currents { Flow, Patch }
import ./round { OtherSweep }
import ./round_routes { Conditions }
import ./samples { boat_with, flowing, just, sonar }
import ./scenes/helpers { deep_search, flight, open_search, sign_up, sure_of }

pub fn with_server(scene: fn()) { scenarios.run(main, scene) }

pub fn with_stopped_server(variables: [Text], scene: fn()) {
  scenarios.run(main, autostart: false, settings: variables, scene)
}

// Each map has two items, so that a route is caught if it only checks the first.
fn deep_conditions(sought: Str, patches: [Patch]) -> Conditions {
  var current = flowing(60, 500, 0, patches), expected = flowing(80, 50, 0, patches)
  current.flows["deep"] = Flow { east_mm_s: 0, north_mm_s: 0, patches }
  expected.flows["deep"] = current.flows["deep"]
  equipment = Equipment { ..sonar, detects: Map.of_pairs([("deep", 10), (sought, 75)]) }
  Conditions { currents: [current], forecast: [expected], boat: boat_with(80, [equipment]) }
}

// The tests know a leak by the team's name, so that's put in a scenario's.
fn set_up_team(name: Str) -> Customer {
  (lead, pilot, spare) = (sign_up(name), sign_up("{name}pilot"), sign_up("{name}spare"))
  sunk = "{name} sank"
  searches = List.filled_by(2, _ => {
    search = open_search(lead, ["{name}pilot"], deep_search.replace("bottom", sunk))
    expect search.seal(sure_of(sunk, 1, 0)).status() == 204
    expect search.by(pilot).seal(sure_of("surface", 0, 0)).status() == 204
    search
  })

  conditions = deep_conditions(sunk, [])
  detects: Detection = Map.of_pairs([("deep", 10), ("surface", 75)])

  // This doesn't have the team's name, so that it can only be in the reply if it was stored.
  patch = Patch { area: just(1, 1), east_mm_s: 20, north_mm_s: 0 }
  tried = deep_conditions("surface", [patch, patch])

  closed = searches[0]
  spare_seat = closed.add_pilot("{name}spare")
  expect closed.open_round(1, conditions).status() == 201
  expect closed.report(proposed: [1, 2]).status() == 204
  expect closed.by(pilot).report([OtherSweep { ..flight, detects, minute: 30 }]).status() == 204
  expect closed.by(pilot).trial(tried).status() == 200
  expect closed.open_round(2, conditions).status() == 201
  expect closed.by(pilot).get("/map?minute=30").status() == 200
  expect closed.get("/rounds/1").status() == 200

  Customer { people: [lead, pilot], leavers: [(spare, lead.new_request("DELETE", spare_seat, ""))] }
}

test "each route keeps teams apart" with scenarios {
  set_time_limit(5m)

  // Accounts belong to no team, so a lead may name any member as a pilot.
  access_test.run(with_server, set_up_team, [:shared_input("POST /searches/:id/pilots", "name")])
}

test "no sequence of requests breaks a rule" (seed: request_search.Seed) with scenarios {
  set_time_limit(5m)
  request_search.run(with_server, seed, set_up_team)
}
