// Starts the built server for a script, and sends it requests.
import exec
import json { Json, RawJson }
import settings
import web
import /src/opinion { Opinion }
import ./bodies { Conditions, NewSearch, Report }

// Starts the server, and waits until it says that it's ready.
pub fn start(variables: [exec.EnvVar] = []) -> exec.Child {
  program = settings.program("PROGRAM") else panic("PROGRAM isn't set")
  options = exec.Start {
    settings: variables,
    output: :pipe,
    error: :inherit,
    overrides: exec.any_environment(),
  }

  :started(server) = exec.start(program, options) else panic("the server didn't start")
  if Exec.stream(server, :output)?.next() is none { panic("the server didn't start") }
  server
}

data Session is Json { token: Text }

// Returns a client that's signed in as Ann. `route` is /join, or /login if she has an account.
pub fn sign_in(route: Url, timeout: Duration) -> web.Client {
  url = settings.url("URL") else panic("URL isn't set")
  var api = web.Client { site: web.site(url), timeout }
  token = api.post_json<Session>(route, `{"name": "ann", "password": "ann password"}`).token
  api.auth = web.bearer_from_secret(copy token, url)
  api
}

data Opened is Json { id: Text }
pub data Sweep is Json { number: Int }
pub data Round is Json { sweeps: List<Sweep>, home_minute: Int, forecast_minutes: Int, chance: F64 }
pub data Odds is Json { probability: F64, off_grid: F64 }
pub data SearchMap is Json { scenarios: List<Odds> }
pub data Trial is Json { round: RawJson, map: RawJson }

// Opens a search, seals its one opinion, and returns its id.
pub fn open_search(api: web.Client, search: NewSearch, opinion: Opinion) -> Text {
  id = api.post_json<Opened>("/searches", json.encode(search)).id
  send(api, "PUT", "/searches/{id}/opinion", json.encode(opinion))
  id
}

// Round 1 is opened by closing the opinions.
pub fn open_round(api: web.Client, id: Str, number: Int, conditions: Conditions) -> RawJson {
  body = json.encode(conditions)
  if number == 1 { return api.post_json<RawJson>("/searches/{id}/close", body) }

  api.post_json<RawJson>("/searches/{id}/rounds/{number - 1}/next", body)
}

pub fn try_out(api: web.Client, id: Str, conditions: Conditions) -> Trial {
  api.post_json<Trial>("/searches/{id}/trial", json.encode(conditions))
}

// Opens a round, which has to give exactly what its trial did.
pub fn try_then_open(api: web.Client, id: Str, number: Int, conditions: Conditions) {
  trial = try_out(api, id, conditions)
  round = open_round(api, id, number, conditions)
  map = api.get_json<RawJson>("/searches/{id}/map")
  if round != trial.round or map != trial.map { panic("the trial showed something else") }
}

// The report is for round 1.
pub fn send_report(api: web.Client, id: Str, report: Report) {
  send(api, "POST", "/searches/{id}/rounds/1/empty-sweeps", json.encode(report))
}

fn send(api: web.Client, method: Str, path: Url, body: Str) {
  _ = api.request(path, web.Request { method, body: :bytes("application/json", body) })
}
