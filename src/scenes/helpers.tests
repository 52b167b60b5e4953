// What the scenes of several subjects use: one helper for each kind of request, and then sample
// bodies and searches.
import json
import server/scenarios { Reply, TestClient, anonymous, as_user, kill, start }
import ../boat { Boat, BoatMinutes, Detection, Equipment, Percent }
import ../currents { Period }
import ../grid { Area, Coordinate, Offset, Position }
import ../opinion { Belief, Mark, Opinion }
import ../report { Report }
import ../round { OtherSweep }
import ../round_routes { Conditions }
import ../samples { all_of, boat_with, flowing, just, small_grid }

pub fn restart() {
  kill()
  start([])
}

pub fn send_login(client: TestClient, route: Str, name: Str) -> Reply {
  client.post(route, "name={name}&password={name}+password", :form)
}

pub fn sign_up(name: Str) -> TestClient {
  as_user(name).with_login(send_login(anonymous(), "/join", name))
}

// Sends one caller's requests about one search.
pub data SearchClient { caller: TestClient, path: Text }

// The search has these members as its pilots, and the lead is the caller.
pub fn open_search(lead: TestClient, pilots: [Str] = [], body: Str = small_search) -> SearchClient {
  id = lead.post("/searches", body).text_at("id")
  search = SearchClient { caller: lead, path: "/searches/{id}" }
  for name in pilots { _ = search.add_pilot(name) }
  search
}

pub fn SearchClient.by(self, caller: TestClient) -> SearchClient { SearchClient { ..self, caller } }

// `rest` follows the search's own path.
pub fn SearchClient.get(self, rest: Str = "") -> Reply { @caller.get("{@path}{rest}") }

pub fn SearchClient.post(self, rest: Str, body: Str) -> Reply {
  @caller.post("{@path}{rest}", body)
}

// Returns the path of the new pilot's seat.
pub fn SearchClient.add_pilot(self, name: Str) -> Text {
  added = @post("/pilots", json.object().put("name", name).finish())
  "{@path}/pilots/{added.text_at("id")}"
}

pub fn SearchClient.seal(self, opinion: Str) -> Reply { @caller.put("{@path}/opinion", opinion) }

// Round 1 is opened by closing the opinions.
pub fn SearchClient.open_round(self, number: Int, conditions: Conditions) -> Reply {
  route: Text = if number == 1 { "/close" } else { "/rounds/{number - 1}/next" }
  @post(route, json.encode(conditions))
}

pub fn SearchClient.trial(self, conditions: Conditions) -> Reply {
  @post("/trial", json.encode(conditions))
}

pub fn SearchClient.report(
  self,
  other: [OtherSweep] = [],
  proposed: [Int] = [],
  round: Int = 1,
) -> Reply {
  @post("/rounds/{round}/empty-sweeps", json.encode(Report { proposed, other }))
}

// Each of the wide grid's cells that has odds, from the southwest, and then the surface's odds of
// being off the grid.
pub fn SearchClient.odds(self) -> Text { odds_in(@get("/map").body) }

pub fn odds_in(map_json: Str) -> Text {
  map = json.parse(map_json)
  listed(map.at("rows"), map.at("scenarios").item(0).at("off_grid").float())
}

// The same, for one scenario at a minute.
pub fn SearchClient.odds_at(self, minute: Int, scenario: Str = "surface") -> Text {
  map = json.parse(@get("/map?minute={minute}").body)
  layer = map.at("scenarios").item(position_of(scenario))
  listed(layer.at("rows"), layer.at("off_grid").float())
}

pub fn SearchClient.probability(self, scenario: Str) -> F64 {
  json.parse(@get("/map").body)
    .at("scenarios")
    .item(position_of(scenario))
    .at("probability")
    .float()
}

fn position_of(scenario: Str) -> Int {
  if scenario == "surface" { 0 } else { 1 }
}

fn listed(rows: json.Node, off_grid: F64) -> Text {
  var parts = List<Text>()
  for row in 0..12 {
    for column in 0..20 {
      probability = rows.item(row).item(column).float()
      if probability > 0.0 { parts.push("{probability.to_fixed(4)} at ({column}, {row})") }
    }
  }

  if off_grid > 0.0 { parts.push("{off_grid.to_fixed(4)} off") }
  parts.join(", ")
}

pub const small_search = `
  {
    "name": "Unit 412",
    "grid": {"columns": 4, "rows": 3, "cell_meters": 1800},
    "scenarios": [{"name": "surface", "drifts": true}, {"name": "bottom", "drifts": false}]
  }
  `

// The small search, with a second scenario that drifts.
pub const deep_search = `
  {
    "name": "Unit 412",
    "grid": {"columns": 4, "rows": 3, "cell_meters": 1800},
    "scenarios": [
      {"name": "surface", "drifts": true},
      {"name": "deep", "drifts": true},
      {"name": "bottom", "drifts": false}
    ]
  }
  `

pub const wide_search = `
  {
    "name": "Unit 412",
    "grid": {"columns": 20, "rows": 12, "cell_meters": 1000},
    "scenarios": [{"name": "surface", "drifts": true}, {"name": "bottom", "drifts": false}]
  }
  `

// An opinion that gives these scenarios equal weights, and marks the same area for each.
pub fn marking(area: Area, names: [Str]) -> Text {
  beliefs = names.map(scenario => Belief { scenario, weight: 1, marks: [Mark { area }] })
  json.encode(Opinion { beliefs })
}

pub fn sure_of(scenario: Str, column: Coordinate, row: Coordinate) -> Text {
  marking(just(column, row), [scenario])
}

// On the small grid, the boat has just the time to sweep the next cell twice.
pub fn with_sonar(currents: [Period] = []) -> Conditions {
  Conditions { currents, boat: boat_with(80) }
}

// That's one of the small grid's cells.
pub const one_cell_east: List<Period> = [flowing(60, 500)]

pub fn misspelled_sonar() -> Conditions {
  var conditions = with_sonar()
  conditions.boat.equipment[0].detects = Map.of_pairs([("botom", 75)])
  conditions
}

pub fn lookout_from(column: Offset, row: Offset, minutes: BoatMinutes) -> Boat {
  detects: Detection = Map.of_pairs([("surface", 60)])
  equipment = Equipment { name: "lookout", minutes_per_cell: 12, detects }
  Boat { home: Position { column, row }, knots: 10, minutes, equipment: [equipment] }
}

// The boat stays home.
pub fn drifting(currents: [Period]) -> Conditions {
  Conditions { currents, boat: lookout_from(8, -24, 0) }
}

// The boat has just the time to sweep (8, 5), as the odds from (5, 5) pass through it.
pub fn just_in_time() -> Conditions {
  Conditions { currents: [], forecast: [flowing(200, 500)], boat: lookout_from(8, -24, 200) }
}

// The surface's odds leave the grid from (18, 5), and the forecast brings them back.
pub fn turning_tide() -> Conditions {
  Conditions {
    currents: [flowing(200, 500)],
    forecast: [flowing(300, -500)],
    boat: lookout_from(18, 5, 300),
  }
}

// It covers the small grid, and gives no minute.
pub const flight = OtherSweep {
  name: "flight",
  area: all_of(small_grid),
  detects: Map.of_pairs([("surface", 75)]),
}

pub fn flight_over(
  area: Area,
  minute: Int,
  scenario: Str = "surface",
  percent: Percent = 80,
) -> OtherSweep {
  OtherSweep {
    name: "flight at {minute}",
    area,
    detects: Map.of_pairs([(scenario, percent)]),
    minute,
  }
}

// Ann is sure that it floated from the southwest corner, and Bo that it sank one cell to the east.
pub fn divided_team() -> (TestClient, TestClient, SearchClient) {
  (ann, bo) = (sign_up("ann"), sign_up("bo"))
  search = open_search(ann, ["bo"])
  expect search.seal(sure_of("surface", 0, 0)).status() == 204
  expect search.by(bo).seal(sure_of("bottom", 1, 0)).status() == 204
  (ann, bo, search)
}

// A search on the wide grid, whose one opinion is that the glider floated from a cell of row 5 or
// sank there, with equal odds.
pub fn afloat_or_sunk(column: Coordinate) -> SearchClient {
  search = open_search(sign_up("ann"), body: wide_search)
  expect search.seal(marking(just(column, 5), ["surface", "bottom"])).status() == 204
  search
}

// A search whose surface odds go east from (5, 5), at 3 cells in 100 minutes. The boat stays home.
pub fn drifting_east() -> SearchClient {
  search = afloat_or_sunk(5)
  expect search.open_round(1, Conditions { ..just_in_time(), boat: lookout_from(8, -24, 0) })
      .status()
    == 201
  search
}
