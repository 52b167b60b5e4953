// Runs the built server on real sockets and files, with the largest grid, opinion, voyage and
// report that it allows, and nearly the most drifting, both straight and in circles. Then it does
// the same with odds in every cell that's followed outside the grid, and a trial first.
import exec
import unix
import web
import /src/currents { Patch, PeriodMinutes }
import ./support/bodies {
  Conditions, eddy, everywhere, fastest_boat, largest_opinion, largest_report, largest_search,
  period, spreading, week,
}
import ./support/built_server {
  Round, SearchMap, open_round, open_search, send_report, sign_in, start, try_then_open,
}

fn probabilities(map: SearchMap) -> List<F64> { map.scenarios.map(odds => odds.probability) }

// Its patches nearly fill the 2 MiB that a request may have.
fn most_patches() -> Conditions {
  patches = List.filled(3_250, Patch { area: everywhere, east_mm_s: 1, north_mm_s: 3 })
  Conditions { currents: [period(2083, 10_000, 0, patches)], boat: fastest_boat(week) }
}

fn circling(minutes: PeriodMinutes) -> Conditions {
  Conditions { currents: [period(minutes, 10_000, 0, eddy(10_000))], boat: fastest_boat(week) }
}

fn fill_the_margin(api: web.Client) {
  id = open_search(api, largest_search(600), largest_opinion())
  _ = open_round(api, id, 1, Conditions { currents: spreading(), boat: fastest_boat(0) })
  send_report(api, id, largest_report())

  // With four times the cells to follow, 312 minutes is as long as the eddy may run.
  before = api.get_json<SearchMap>("/searches/{id}/map").scenarios[7]
  try_then_open(api, id, 2, circling(312))
  after = api.get_json<SearchMap>("/searches/{id}/map").scenarios[7]
  if (before.off_grid / before.probability - 0.75).abs() > 1e-6 { panic("the odds didn't spread") }
  if after.probability != before.probability { panic("an eddy changed the scenarios' odds") }
}

fn main() {
  var server = start()
  api = sign_in("/join", 2m)
  id = open_search(api, largest_search(1000), largest_opinion())
  round = open_round(api, id, 1, most_patches()).decode<Round>()
  if round.home_minute > week or round.sweeps.size < week / 2 { panic("the week is badly used") }
  send_report(api, id, largest_report())

  // The report is really on the disk. Of the seven scenarios that the flights could detect, all
  // that's left is the 0.4995% of each that drifted off the grid.
  _ = exec.stop(server, :kill, 0s)
  server = start()
  map = api.get_json<SearchMap>("/searches/{id}/map")
  if (map.scenarios[7].probability - 1.0 / (1.0 + 7.0 * 0.004_994_514)).abs() > 1e-6 {
    panic("the report is lost")
  }

  // It's a little shorter than closing's, since 201 cells outside the grid now have odds.
  _ = open_round(api, id, 2, circling(2041))
  if probabilities(api.get_json<SearchMap>("/searches/{id}/map")) != probabilities(map) {
    panic("an eddy changed the scenarios' odds")
  }

  fill_the_margin(api)

  // On Windows, :term is a kill.
  stopped = exec.stop(server, :term, 10s)
  if stopped is not :exited(0) and Process.system() is not :windows {
    panic("the server didn't stop cleanly")
  }
}
