// Runs the built server on real sockets and files, with the largest grid, opinion, voyage and
// report that it allows, and nearly the most drifting, both straight and in circles. Then it does
// the same with odds in every cell that's followed outside the grid, and a trial first.
import exec
import json { Json, RawJson }
import settings
import unix
import web

pub data Joined is Json { token: Text }
pub data Opened is Json { id: Text }
pub data Sweep is Json { number: Int }
pub data Round is Json { sweeps: List<Sweep>, home_minute: Int }
pub data Odds is Json { probability: F64, off_grid: F64 }
pub data SearchMap is Json { scenarios: List<Odds> }
data Trial is Json { round: RawJson, map: RawJson }

fn SearchMap.probabilities(self) -> List<F64> { @scenarios.map(odds => odds.probability) }

const week = 10_080
const whole_grid = `{"west": 0, "east": 99, "south": 0, "north": 99}`

// Returns `count` copies of some JSON with commas between, each with its own number in place of #.
pub fn copies(count: Int, template: Str) -> Text {
  List.filled_by(count, i => template.replace("#", "{i}")).join(",")
}

pub fn largest_search() -> Text {
  `{"name": "Unit 412", "grid": {"columns": 100, "rows": 100, "cell_meters": 1000}, "scenarios": [$]}`.replace(
    "$",
    copies(8, `{"name": "case #", "drifts": true}`),
  )
}

pub fn largest_opinion() -> Text {
  marks = copies(100, `{"area": $, "weight": 1000}`.replace("$", whole_grid))
  belief = `{"scenario": "case #", "weight": 1000, "marks": [$]}`.replace("$", marks)
  `{"beliefs": [$]}`.replace("$", copies(8, belief))
}

fn most_patches() -> Text {
  copies(2_800, `{"area": $, "east_mm_s": 1, "north_mm_s": 3}`.replace("$", whole_grid))
}

// The whole grid goes around at top speed. The hidden patches put an edge between every two cells.
pub fn longest_paths() -> Text {
  hidden =
    `{"area": {"west": #, "east": #, "south": #, "north": #}, "east_mm_s": 0, "north_mm_s": 0}`
  eddy = `
    {"area": {"west": 50, "east": 99, "south": 50, "north": 99}, "east_mm_s": -10000, "north_mm_s": 10000},
    {"area": {"west": 0, "east": 49, "south": 50, "north": 99}, "east_mm_s": -10000, "north_mm_s": -10000},
    {"area": {"west": 0, "east": 49, "south": 0, "north": 49}, "east_mm_s": 10000, "north_mm_s": -10000},
    {"area": {"west": 50, "east": 99, "south": 0, "north": 49}, "east_mm_s": 10000, "north_mm_s": 10000}
    `
  "{copies(100, hidden)},{eddy}"
}

pub fn period(minutes: Int, east: Int, north: Int, patches: Str = "") -> Text {
  flow = `"case #": {` + "{speeds(east, north)}, \"patches\": [{patches}]" + `}`
  `{"minutes": ` + "{minutes}" + `, "flows": {` + copies(8, flow) + `}}`
}

pub fn speeds(east: Int, north: Int) -> Text { "\"east_mm_s\": {east}, \"north_mm_s\": {north}" }

// Spreads an even map over 200 by 200 cells of 600 meters, with the grid in their middle. Odds that
// leave the grid for water that's twice as fast end up twice as far apart.
pub fn spreading() -> List<Text> {
  slow_east = `{"area": ` + whole_grid + `, ` + speeds(5_000, 0) + `}`
  slow_north = `{"area": ` + whole_grid + `, ` + speeds(0, 5_000) + `}`
  [
    period(200, 10_000, 0, slow_east),
    period(100, -10_000, 0),  // This puts the west half on the grid.
    period(200, 0, 10_000, slow_north),
    period(200, -5_000, -10_000),  // And this the east half.
    period(200, 0, 10_000, slow_north),
    period(250, 2_000, -6_000),
  ]
}

pub fn largest_conditions(periods: [Text]) -> Text {
  boat =
    `{"home": {"column": 0, "row": 0}, "knots": 100, "minutes": 10080, "equipment": [$]}`.replace(
      "$",
      copies(8, `{"name": "sensor #", "minutes_per_cell": 1, "detects": {"case #": 50}}`),
    )
  `{"currents": [` + periods.join(",") + `], "boat": ` + boat + `}`
}

pub fn largest_report() -> Text {
  detects = copies(7, `"case #": 99`)
  sweep = `{"name": "flight #", "area": ` + whole_grid + `, "detects": {` + detects + `}}`
  `{"other": [$]}`.replace("$", copies(200, sweep))
}

// Starts the server, and waits until it says that it's ready.
pub fn start() -> exec.Child {
  program = settings.program("PROGRAM") else panic("PROGRAM isn't set")
  options = exec.Start { output: :pipe, error: :inherit, overrides: exec.any_environment() }
  :started(server) = exec.start(program, options) else panic("the server didn't start")
  if Exec.stream(server, :output)?.next() is none { panic("the server didn't start") }
  server
}

pub fn send(api: web.Client, method: Str, path: Url, body: Str) {
  _ = api.request(path, web.Request { method, body: :bytes("application/json", body) })
}

// Opens the round after `previous`, which has to give exactly what its trial did.
pub fn try_then_open(api: web.Client, id: Str, previous: Int, conditions: Str) {
  trial = api.post_json<Trial>("/searches/{id}/trial", conditions)
  round = api.post_json<RawJson>("/searches/{id}/rounds/{previous}/next", conditions)
  map = api.get_json<RawJson>("/searches/{id}/map")
  if round != trial.round or map != trial.map { panic("the trial showed something else") }
}

fn fill_the_margin(api: web.Client) {
  search = largest_search().replace(`"cell_meters": 1000`, `"cell_meters": 600`)
  id = api.post_json<Opened>("/searches", search).id
  send(api, "PUT", "/searches/{id}/opinion", largest_opinion())
  boat_stays_home = largest_conditions(spreading()).replace(`"minutes": 10080`, `"minutes": 0`)
  send(api, "POST", "/searches/{id}/close", boat_stays_home)
  send(api, "POST", "/searches/{id}/rounds/1/empty-sweeps", largest_report())

  // With four times the cells to follow, this is as long as the eddy may run.
  circling = largest_conditions([period(312, 10_000, 0, longest_paths())])
  before = api.get_json<SearchMap>("/searches/{id}/map").scenarios[7]
  try_then_open(api, id, 1, circling)
  after = api.get_json<SearchMap>("/searches/{id}/map").scenarios[7]
  if (before.off_grid / before.probability - 0.75).abs() > 1e-6 { panic("the odds didn't spread") }
  if after.probability != before.probability { panic("an eddy changed the scenarios' odds") }
}

fn main() {
  url = settings.url("URL") else panic("URL isn't set")
  var api = web.Client { site: web.site(url), timeout: 2m }, server = start()
  token = api.post_json<Joined>("/join", `{"name": "ann", "password": "a long password"}`).token
  api.auth = web.bearer_from_secret(copy token, url)

  id = api.post_json<Opened>("/searches", largest_search()).id
  send(api, "PUT", "/searches/{id}/opinion", largest_opinion())
  patched = largest_conditions([period(2083, 10_000, 0, most_patches())])
  round = api.post_json<Round>("/searches/{id}/close", patched)
  if round.home_minute > week or round.sweeps.size < week / 2 { panic("the week is badly used") }
  send(api, "POST", "/searches/{id}/rounds/1/empty-sweeps", largest_report())

  // The report is really on the disk. Of the seven scenarios that the flights could detect, all
  // that's left is the 0.4995% of each that drifted off the grid.
  _ = exec.stop(server, :kill, 0s)
  server = start()
  map = api.get_json<SearchMap>("/searches/{id}/map")
  if (map.scenarios[7].probability - 1.0 / (1.0 + 7.0 * 0.004_994_514)).abs() > 1e-6 {
    panic("the report is lost")
  }

  // It's a little shorter than closing's, since 201 cells outside the grid now have odds.
  circling = largest_conditions([period(2041, 10_000, 0, longest_paths())])
  send(api, "POST", "/searches/{id}/rounds/1/next", circling)
  if api.get_json<SearchMap>("/searches/{id}/map").probabilities() != map.probabilities() {
    panic("an eddy changed the scenarios' odds")
  }

  fill_the_margin(api)

  // On Windows, :term is a kill.
  stopped = exec.stop(server, :term, 10s)
  if stopped is not :exited(0) and Process.system() is not :windows {
    panic("the server didn't stop cleanly")
  }
}
