// Runs the built server on the largest grid with three forecasts: a busy day's, whose requests each
// get 10 seconds, the heaviest that's allowed when every cell outside the grid has odds, and one
// that gathers the whole map under hundreds of sweeps.
import exec
import json { Json }
import random
import settings
import web
import ./run {
  Joined, Opened, Round, SearchMap, copies, largest_conditions, largest_opinion, largest_report,
  largest_search, longest_paths, period, send, speeds, spreading, start, try_then_open,
}

// Each hour's flows differ, and have 10 patches. No speed is over 500.
fn busy_hour(hour: Int) -> Text {
  patches = List.filled_by(10, at => {
    (west, south) = ((hour * 7 + at * 29) % 70, (hour * 13 + at * 17) % 70)
    area = "\"west\": {west}, \"east\": {west + 30}, \"south\": {south}, \"north\": {south + 30}"
    flow = speeds((hour * 131 + at * 377) % 1001 - 500, (hour * 457 + at * 211) % 1001 - 500)
    `{"area": {` + area + `}, ` + flow + `}`
  })

  period(60, 500 - hour * 90, hour * 70 - 400, patches.join(","))
}

fn open_everywhere(api: web.Client, search: Str) -> Text {
  id = api.post_json<Opened>("/searches", search).id
  send(api, "PUT", "/searches/{id}/opinion", largest_opinion())
  id
}

fn busy_day(api: web.Client) {
  id = open_everywhere(api, largest_search())
  lookout = `{"name": "lookout", "minutes_per_cell": 12, "detects": {$}}`.replace(
    "$",
    copies(8, `"case #": 60`),
  )
  boat =
    `{"home": {"column": 50, "row": 50}, "knots": 10, "minutes": 720, "equipment": [$]}`.replace(
      "$",
      lookout,
    )
  forecast = List.filled_by(12, hour => busy_hour(hour)).join(",")
  conditions = `{"currents": [], "forecast": [` + forecast + `], "boat": ` + boat + `}`
  send(api, "POST", "/searches/{id}/close", conditions)
  _ = api.get_json<SearchMap>("/searches/{id}/map?minute=720")

  numbers = api.get_json<Round>("/searches/{id}/rounds/1").sweeps.map(sweep => sweep.number)
  if numbers.size < 20 { panic("the day is badly used") }
  report = json.object().put("proposed", numbers).finish()
  send(api, "POST", "/searches/{id}/rounds/1/empty-sweeps", report)

  var rng = random.new(8)
  flights = List.filled_by(200, at => {
    (west, south) = (rng.below(100), rng.below(100))
    area = area_json(west, rng.between(west, 99), south, rng.between(south, 99))
    flight("flight {at}", area, rng.below(721), copies(8, `"case #": 60`))
  })

  report_flights(api, id, flights)
}

fn area_json(west: Int, east: Int, south: Int, north: Int) -> Text {
  json.object().put("west", west).put("east", east).put("south", south).put("north", north).finish()
}

fn flight(name: Str, area: Str, minute: Int, detects: Str) -> Text {
  `{`
    + "\"name\": \"{name}\", \"area\": {area}, \"minute\": {minute}"
    + `, "detects": {`
    + detects
    + `}}`
}

fn report_flights(api: web.Client, id: Str, flights: [Text]) {
  body = `{"other": [$]}`.replace("$", flights.join(","))
  send(api, "POST", "/searches/{id}/rounds/1/empty-sweeps", body)
}

// Within 90 minutes, every square of seven scenarios lies over the grid's four central cells. The
// eighth stays where it is.
fn gathered_map(api: web.Client) {
  id = open_everywhere(
    api,
    largest_search().replace(`"case 7", "drifts": true`, `"case 7", "drifts": false`),
  )
  quarters = [(0, 0), (0, 50), (50, 0), (50, 50)].map(((west, south)) => {
    area = area_json(west, west + 49, south, south + 49)
    `{"area": ` + area + `, ` + speeds(10_000 - 400 * west, 10_000 - 400 * south) + `}`
  })

  sink = copies(7, `"case #": {` + speeds(0, 0) + `, "patches": [` + quarters.join(",") + `]}`)
  equipment = `
    {"name": "lookout", "minutes_per_cell": 1, "detects": {$}},
    {"name": "sonar", "minutes_per_cell": 10, "detects": {"case 7": 80}}
    `.replace("$", copies(7, `"case #": 1`))
  conditions: Text = `{"currents": [], "forecast": [{"minutes": 1440, "flows": {`
    + sink
    + `}}], "boat": `
    + `{"home": {"column": 50, "row": 50}, "knots": 10, "minutes": 1440, "equipment": [`
    + equipment
    + `]}}`

  // The planner tires of the crowded cells, and goes on with the sonar.
  round = api.post_json<Round>("/searches/{id}/close", conditions)
  if round.home_minute < 1400 or round.sweeps.size < 400 { panic("the day is badly used") }

  // These all cover the same quarter of each square.
  for first in [0, 200] {
    report_flights(api, id, List.filled_by(200, at => {
      flight(
        "flight {first + at}",
        area_json(0, 49, 0, 49),
        100 + first + at,
        copies(7, `"case #": 1`),
      )
    }))
  }

  left = 0.75 + 0.25 * 0.99.powi(400)
  map = api.get_json<SearchMap>("/searches/{id}/map")
  if (map.scenarios[7].probability - 1.0 / (1.0 + 7.0 * left)).abs() > 1e-6 {
    panic("the flights didn't clear just their quarter")
  }
}

// The eddy strands the squares from its corners on the grid's edges, half outside, and flights only
// count against that half until it gets there. In the northeast, those are the squares whose two
// distances from the center add up to over 50, and they go north at 0.031 rows a minute.
fn squares_left_overhanging() -> F64 {
  var left = 0.0
  for row in 0..50 {
    var inside = 1.0
    for flights in 0..200 {
      center = min(F64(row) + 0.5 + 0.031 * F64(130 + 50 * flights), 50.0)
      now_inside = min(50.5 - center, 1.0)
      left += F64(4 * row) * (inside - now_inside) * 0.01.powi(flights)
      inside = now_inside
    }
  }

  left
}

fn heaviest_week(api: web.Client) {
  id = open_everywhere(api, largest_search().replace(`"cell_meters": 1000`, `"cell_meters": 600`))

  // This is as fast as the eddy may turn for a week.
  eddy = period(10_080, 0, 0, longest_paths().replace("10000", "310"))
  conditions =
    largest_conditions(spreading()).replace(`"boat"`, `"forecast": [` + eddy + `], "boat"`)
  round = api.post_json<Round>("/searches/{id}/close", conditions)
  if round.home_minute > 10_080 or round.sweeps.size < 5_040 { panic("the week is badly used") }

  // Each flight has a minute of its own.
  flights = largest_report().split_text(`"area"`).list()
  report =
    List.filled_by(200, at => "{flights[at]}\"minute\": {10_080 - 50 * at}, \"area\"").join("")
  send(api, "POST", "/searches/{id}/rounds/1/empty-sweeps", report + flights[200])

  // Of the seven scenarios that they could detect, three quarters were outside the grid.
  map = api.get_json<SearchMap>("/searches/{id}/map?minute=10080")
  left = 0.75 + squares_left_overhanging() / 40_000.0
  if (map.scenarios[7].probability - 1.0 / (1.0 + 7.0 * left)).abs() > 1e-6 {
    panic("the flights didn't count")
  }

  try_then_open(api, id, 1, conditions.replace(spreading().join(","), ""))
}

fn main() {
  url = settings.url("URL") else panic("URL isn't set")
  var api = web.Client { site: web.site(url), timeout: 10s }, server = start()
  token = api.post_json<Joined>("/join", `{"name": "ann", "password": "a long password"}`).token
  api.auth = web.bearer_from_secret(copy token, url)

  busy_day(api)
  api.timeout = 5m
  heaviest_week(api)
  gathered_map(api)
  _ = exec.stop(server, :term, 10s)
}
