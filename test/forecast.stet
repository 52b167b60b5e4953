// Runs the built server on the largest grid with three forecasts: a busy day's, whose requests each
// get 10 seconds, the heaviest that's allowed when every cell outside the grid has odds, and one
// that gathers the whole map under hundreds of sweeps.
import exec
import random
import web
import /src/boat { Boat, Equipment }
import /src/currents { Patch, Period }
import /src/grid { Area, Position }
import ./support/bodies {
  Conditions, Flight, Report, cases, detecting, eddy, fastest_boat, largest_opinion, largest_report,
  largest_search, period, sink, southwest, spreading, week,
}
import ./support/built_server {
  Round, SearchMap, open_round, open_search, send_report, sign_in, start, try_then_open,
}

const middle = Position { column: 50, row: 50 }

// Each hour's flows differ, and have 10 patches. No speed is over 500.
fn busy_hour(hour: Int) -> Period {
  patches = List.filled_by(10, at => {
    (west, south) = ((hour * 7 + at * 29) % 70, (hour * 13 + at * 17) % 70)
    Patch {
      area: Area { west, east: west + 30, south, north: south + 30 },
      east_mm_s: (hour * 131 + at * 377) % 1001 - 500,
      north_mm_s: (hour * 457 + at * 211) % 1001 - 500,
    }
  })

  period(60, 500 - hour * 90, hour * 70 - 400, patches)
}

fn busy_day(api: web.Client) {
  id = open_search(api, largest_search(1000), largest_opinion())
  detects = detecting(cases(8), 60)
  lookout = Equipment { name: "lookout", minutes_per_cell: 12, detects }
  boat = Boat { home: middle, knots: 10, minutes: 720, equipment: [lookout] }
  forecast = List.filled_by(12, hour => busy_hour(hour))
  _ = open_round(api, id, 1, Conditions { forecast, boat })
  _ = api.get_json<SearchMap>("/searches/{id}/map?minute=720")

  proposed = api.get_json<Round>("/searches/{id}/rounds/1").sweeps.map(sweep => sweep.number)
  if proposed.size < 20 { panic("the day is badly used") }
  send_report(api, id, Report { proposed })

  var rng = random.new(8)
  other = List.filled_by(200, at => {
    (west, south) = (rng.below(100), rng.below(100))
    area = Area { west, east: rng.between(west, 99), south, north: rng.between(south, 99) }
    Flight { name: "flight {at}", area, detects, minute: rng.below(721) }
  })

  send_report(api, id, Report { other })
}

// Within 90 minutes, every square of seven scenarios lies over the grid's four central cells. The
// eighth stays where it is.
fn gathered_map(api: web.Client) {
  var search = largest_search(1000)
  search.scenarios[7].drifts = false
  id = open_search(api, search, largest_opinion())

  detects = detecting(cases(7), 1)
  lookout = Equipment { name: "lookout", minutes_per_cell: 1, detects }
  sonar = Equipment { name: "sonar", minutes_per_cell: 10, detects: detecting(["case 7"], 80) }
  boat = Boat { home: middle, knots: 10, minutes: 1440, equipment: [lookout, sonar] }
  gathering = Period { minutes: 1440, flows: Map.of(cases(7), name => (name, sink)) }

  // The planner tires of the crowded cells, and goes on with the sonar.
  round = open_round(api, id, 1, Conditions { forecast: [gathering], boat }).decode<Round>()
  if round.home_minute < 1400 or round.sweeps.size < 400 { panic("the day is badly used") }

  // These all cover the same quarter of each square.
  for first in [0, 200] {
    other = List.filled_by(200, at => {
      Flight { name: "flight {first + at}", area: southwest, detects, minute: 100 + first + at }
    })

    send_report(api, id, Report { other })
  }

  left = 0.75 + 0.25 * 0.99.powi(400)
  map = api.get_json<SearchMap>("/searches/{id}/map")
  if (map.scenarios[7].probability - 1.0 / (1.0 + 7.0 * left)).abs() > 1e-6 {
    panic("the flights didn't clear just their quarter")
  }
}

// The eddy strands the squares from its corners on the grid's edges, half outside, and flights only
// count against that half until it gets there. In the northeast, those are the squares whose two
// distances from the center add up to over 50, and they go north at 0.031 rows a minute.
fn squares_left_overhanging() -> F64 {
  var left = 0.0
  for row in 0..50 {
    var inside = 1.0
    for flights in 0..200 {
      center = min(F64(row) + 0.5 + 0.031 * F64(130 + 50 * flights), 50.0)
      now_inside = min(50.5 - center, 1.0)
      left += F64(4 * row) * (inside - now_inside) * 0.01.powi(flights)
      inside = now_inside
    }
  }

  left
}

fn heaviest_week(api: web.Client) {
  id = open_search(api, largest_search(600), largest_opinion())

  // This is as fast as the eddy may turn for a week.
  conditions = Conditions { forecast: [period(week, 0, 0, eddy(310))], boat: fastest_boat(week) }
  round = open_round(api, id, 1, Conditions { ..conditions, currents: spreading() }).decode<Round>()
  if round.home_minute > week or round.sweeps.size < week / 2 { panic("the week is badly used") }

  // Each flight has a minute of its own.
  var report = largest_report()
  for at, edit flight in report.other { flight.minute = week - 50 * at }
  send_report(api, id, report)

  // Of the seven scenarios that they could detect, three quarters were outside the grid.
  map = api.get_json<SearchMap>("/searches/{id}/map?minute=10080")
  left = 0.75 + squares_left_overhanging() / 40_000.0
  if (map.scenarios[7].probability - 1.0 / (1.0 + 7.0 * left)).abs() > 1e-6 {
    panic("the flights didn't count")
  }

  try_then_open(api, id, 2, conditions)
}

fn main() {
  var server = start(), api = sign_in("/join", 10s)

  busy_day(api)
  api.timeout = 5m
  heaviest_week(api)
  gathered_map(api)
  _ = exec.stop(server, :term, 10s)
}
