// Runs the built server on the largest grid with two forecasts: a busy day's, whose requests each
// get 10 seconds, and the heaviest that's allowed when every cell outside the grid has odds.
import exec
import json { Json }
import settings
import web
import ./run {
  Joined, Opened, Round, SearchMap, copies, largest_conditions, largest_opinion, largest_report,
  largest_search, longest_paths, period, send, speeds, spreading, start, try_then_open,
}

// Each hour's flows differ, and have 10 patches. No speed is over 500.
fn busy_hour(hour: Int) -> Text {
  patches = List.filled_by(10, at => {
    (west, south) = ((hour * 7 + at * 29) % 70, (hour * 13 + at * 17) % 70)
    area = "\"west\": {west}, \"east\": {west + 30}, \"south\": {south}, \"north\": {south + 30}"
    flow = speeds((hour * 131 + at * 377) % 1001 - 500, (hour * 457 + at * 211) % 1001 - 500)
    `{"area": {` + area + `}, ` + flow + `}`
  })

  period(60, 500 - hour * 90, hour * 70 - 400, patches.join(","))
}

fn open_everywhere(api: web.Client, search: Str) -> Text {
  id = api.post_json<Opened>("/searches", search).id
  send(api, "PUT", "/searches/{id}/opinion", largest_opinion())
  id
}

fn busy_day(api: web.Client) {
  id = open_everywhere(api, largest_search())
  lookout = `{"name": "lookout", "minutes_per_cell": 12, "detects": {$}}`.replace(
    "$",
    copies(8, `"case #": 60`),
  )
  boat =
    `{"home": {"column": 50, "row": 50}, "knots": 10, "minutes": 720, "equipment": [$]}`.replace(
      "$",
      lookout,
    )
  forecast = List.filled_by(12, hour => busy_hour(hour)).join(",")
  conditions = `{"currents": [], "forecast": [` + forecast + `], "boat": ` + boat + `}`
  send(api, "POST", "/searches/{id}/close", conditions)
  _ = api.get_json<SearchMap>("/searches/{id}/map?minute=720")

  numbers = api.get_json<Round>("/searches/{id}/rounds/1").sweeps.map(sweep => sweep.number)
  if numbers.size < 20 { panic("the day is badly used") }
  report = json.object().put("proposed", numbers).finish()
  send(api, "POST", "/searches/{id}/rounds/1/empty-sweeps", report)
}

fn heaviest_week(api: web.Client) {
  id = open_everywhere(api, largest_search().replace(`"cell_meters": 1000`, `"cell_meters": 600`))

  // This is as fast as the eddy may turn for a week.
  eddy = period(10_080, 0, 0, longest_paths().replace("10000", "310"))
  conditions =
    largest_conditions(spreading()).replace(`"boat"`, `"forecast": [` + eddy + `], "boat"`)
  round = api.post_json<Round>("/searches/{id}/close", conditions)
  if round.home_minute > 10_080 or round.sweeps.size < 5_040 { panic("the week is badly used") }

  // Each flight has a minute of its own.
  flights = largest_report().split_text(`"area"`).list()
  report =
    List.filled_by(200, at => "{flights[at]}\"minute\": {10_080 - 50 * at}, \"area\"").join("")
  send(api, "POST", "/searches/{id}/rounds/1/empty-sweeps", report + flights[200])

  // Of the seven scenarios that they could detect, only the three quarters outside the grid are
  // left.
  map = api.get_json<SearchMap>("/searches/{id}/map?minute=10080")
  if (map.scenarios[7].probability - 1.0 / (1.0 + 7.0 * 0.75)).abs() > 1e-6 {
    panic("the flights didn't count")
  }

  try_then_open(api, id, 1, conditions.replace(spreading().join(","), ""))
}

fn main() {
  url = settings.url("URL") else panic("URL isn't set")
  var api = web.Client { site: web.site(url), timeout: 10s }, server = start()
  token = api.post_json<Joined>("/join", `{"name": "ann", "password": "a long password"}`).token
  api.auth = web.bearer_from_secret(copy token, url)

  busy_day(api)
  api.timeout = 5m
  heaviest_week(api)
  _ = exec.stop(server, :term, 10s)
}
