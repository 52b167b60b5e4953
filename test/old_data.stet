// Runs the built server on old_data/, which was saved before opinions were counted, odds were
// followed outside the grid or rounds had forecasts. There Ann marked (18, 5) for the surface, and
// closed with 200 minutes at 500 mm/s east, which left it all five cells off the grid.
import exec
import io
import json { Json }
import web
import ./support/bodies { Conditions }
import ./support/built_server { Round, SearchMap, open_round, sign_in, start }

const old_files = embed "old_data/"

data Search is Json { id: Text, round: Int, opinion_count: Int?? }
data Page is Json { searches: List<Search> }

const ebb = `
  {
    "currents": [{"minutes": 200, "flows": {"surface": {"east_mm_s": -500, "north_mm_s": 0}}}],
    "boat": {
      "home": {"column": 10, "row": 5}, "knots": 10, "minutes": 120,
      "equipment": [{"name": "lookout", "minutes_per_cell": 10, "detects": {"surface": 60}}]
    }
  }
  `

// Returns the id of Ann's search, once it has checked that.
fn check_round(api: web.Client, round: Int) -> Text {
  search = api.get_json<Page>("/searches").searches[0]
  if search.round != round { panic("the search is at the wrong round") }
  if search.opinion_count is not some(none) { panic("the count isn't null") }
  shown = api.get_json<Round>("/searches/{search.id}/rounds/{round}")
  if shown.forecast_minutes != 0 { panic("the round has a forecast") }
  map = api.get_json<SearchMap>("/searches/{search.id}/map")
  if map.scenarios[0].off_grid != 1.0 { panic("the odds aren't all off the grid") }
  search.id
}

fn main() {
  io.make_folders("data")
  for (name, contents) in old_files { io.save("data/{name}", contents) }

  server = start()
  api = sign_in("/login", 30s)
  id = check_round(api, 1)
  _ = open_round(api, id, 2, json.decode<Conditions>(ebb))
  _ = check_round(api, 2)
  _ = exec.stop(server, :term, 10s)
}
