// Which odds an empty sweep lowers, while a forecast moves them.
import tasks
import server/scenarios
import ../boat { Percent }
import ../grid { Area }
import ../main { with_server }
import ../round { OtherSweep }
import ../round_routes { Conditions }
import ../samples { flowing, just }
import ./helpers {
  SearchClient, afloat_or_sunk, drifting, drifting_east, flight_over, just_in_time, restart,
  turning_tide,
}

fn three_flights() -> List<OtherSweep> {
  [
    flight_over(just(5, 5), 100),
    flight_over(just(6, 5), 50),
    flight_over(just(5, 5), 200, "bottom", 50),
  ]
}

// At minute 50, the first three cover the west half of the surface's square, and the last its east.
fn four_passes() -> List<OtherSweep> {
  List.filled_by(4, at => {
    OtherSweep { ..flight_over(just(if at < 3 { 6 } else { 7 }, 5), 50), name: "pass {at}" }
  })
}

fn report_by(search: SearchClient, way: Str, sweeps: [OtherSweep]) {
  replies = match way {
    "backward" => sweeps.reversed().map(sweep => search.report([sweep]))
    "together" => [search.report(sweeps)]
    else =>
      simulate(only: [], () => tasks.map_index(sweeps.size, at => search.report([sweeps[at]])))
  }

  expect replies.all(reply => reply.status() == 204)
}

test "a sweep counts against the odds that are in its water at its minute" with scenarios {
  with_server(() => {
    search = afloat_or_sunk(5)
    expect search.open_round(1, just_in_time()).status() == 201
    surface = ["0.5000", "0.3750", "0.5455"]
    for at, sweep in three_flights() {
      expect search.report([sweep]).status() == 204
      expect search.odds_at(0) == "{surface[at]} at (5, 5)"
      expect search.get("/rounds/1").int_at("other_sweeps.{at}.minute") == sweep.minute
    }
  })
}

test "sweeps give the same map in any order, in one report, or all at once" with scenarios {
  way = each("backward", "together", "at once")
  with_server(() => {
    search = afloat_or_sunk(5)
    expect search.open_round(1, just_in_time()).status() == 201
    report_by(search, way, three_flights())
    expect search.odds_at(0) == "0.5455 at (5, 5)"
  })
}

test "odds that straddle two cells are wholly swept by an area that has both" with scenarios {
  with_server(() => {
    search = afloat_or_sunk(5)
    expect search.open_round(1, just_in_time()).status() == 201
    both = Area { west: 6, east: 7, south: 5, north: 5 }
    expect search.report([flight_over(both, 50)]).status() == 204
    expect search.odds_at(0) == "0.1667 at (5, 5)"
  })
}

test "a sweep lowers odds that began the round outside the grid" with scenarios {
  with_server(() => {
    search = afloat_or_sunk(18)
    expect search.open_round(1, turning_tide()).status() == 201
    expect search.odds_at(0) == "0.5000 off"
    expect search.report([flight_over(just(18, 5), 200)]).status() == 204
    expect search.odds_at(0) == "0.1667 off" and search.odds_at(200) == "0.1667 at (18, 5)"
  })
}

test "a sweep never lowers odds that are off for good" with scenarios {
  with_server(() => {
    search = afloat_or_sunk(18)
    far = Conditions {
      ..turning_tide(),
      currents: [flowing(200, 5000)],
      forecast: [flowing(300, -5000)],
    }

    expect search.open_round(1, far).status() == 201
    expect search.report([flight_over(just(18, 5), 200)]).status() == 204
    expect search.odds_at(200) == "0.5000 off"
  })
}

test "sweeping half of a square again and again leaves its other half alone" with scenarios {
  with_server(() => {
    (search, surface) = (drifting_east(), ["0.3750", "0.3421", "0.3351", "0.0942"])
    for at, sweep in four_passes() {
      expect search.report([sweep]).status() == 204
      expect search.odds_at(0) == "{surface[at]} at (5, 5)"
      restart()
    }
  })
}

test "sweeps of a square's parts leave the same odds however they're reported" with scenarios {
  way = each("backward", "together", "at once")
  with_server(() => {
    search = drifting_east()
    report_by(search, way, four_passes())
    expect search.odds_at(0) == "0.0942 at (5, 5)"
  })
}

test "a square's swept part travels with it, though maps spread what's left evenly" with scenarios {
  (column, surface, half) = each((9, "0.3421", "0.1711"), (10, "0.1667", "0.0833"))
  with_server(() => {
    search = drifting_east()
    sweeps = [flight_over(just(6, 5), 50), flight_over(just(column, 5), 150)]
    expect search.report(sweeps).status() == 204
    expect search.odds_at(0) == "{surface} at (5, 5)"
    expect search.odds_at(50) == "{half} at (6, 5), {half} at (7, 5)"
    expect search.open_round(2, drifting([flowing(50, 500)])).status() == 201
    expect search.odds_at(0) == "{half} at (6, 5), {half} at (7, 5)"
  })
}

test "overlapping sweeps of a square's quarters count within their round, and not in the next"
    with scenarios {
  with_server(() => {
    search = afloat_or_sunk(5)
    diagonal = Conditions { ..drifting([]), forecast: [flowing(100, 500, 500)] }
    expect search.open_round(1, diagonal).status() == 201

    // At minute 50, the surface's square lies over the four cells from (6, 6) to (7, 7).
    sweeps: List<(Text, Area, Percent, F64)> = [
      ("a", Area { west: 6, east: 6, south: 6, north: 7 }, 80, 0.375),
      ("b", Area { west: 6, east: 7, south: 6, north: 6 }, 50, 0.3103),
      ("c", Area { west: 6, east: 7, south: 6, north: 7 }, 60, 0.1525),
      ("d", just(7, 7), 90, 0.0826),
    ]

    for (name, area, percent, left) in sweeps {
      sweep = OtherSweep { ..flight_over(area, 50, "surface", percent), name }
      expect search.report([sweep]).status() == 204
      expect search.probability("surface").is_near(left, 1e-4)
    }

    first_round = search.get("/rounds/1").body
    expect search.open_round(2, drifting([])).status() == 201
    again = OtherSweep { ..flight_over(just(5, 5), 0, "surface", 50), name: "a", minute: none }
    expect search.report([again], round: 2).status() == 204
    expect search.probability("surface").is_near(0.0431, 1e-4)
    expect search.get("/rounds/1").body == first_round
  })
}
