// These tests run the real server on a simulated network, disk and clock.
import json
import sim
import tasks
import server/access_test { Customer }
import server/request_search
import server/scenarios { Reply, TestClient, anonymous }
import ./boat { Detection, Equipment, Percent }
import ./currents { Flow, Patch, Period, PeriodMinutes }
import ./grid { Area, Cell, Coordinate }
import ./opinion { Opinion }
import ./plain_search { PlainMap, scenario_names }
import ./report { Report }
import ./round { OtherSweep }
import ./round_routes { Conditions }
import ./samples { any_area, any_belief, boat_with, flowing, just, sonar }
import ./scenes/helpers {
  SearchClient, afloat_or_sunk, deep_search, divided_team, drifting, drifting_east, flight,
  flight_over, just_in_time, lookout_from, marking, misspelled_sonar, odds_in, one_cell_east,
  open_search, restart, sign_up, sure_of, turning_tide, wide_search, with_sonar,
}

pub fn with_server(scene: fn()) { scenarios.run(main, scene) }

pub fn with_stopped_server(variables: [Text], scene: fn()) {
  scenarios.run(main, autostart: false, settings: variables, scene)
}

test "closing reveals the pooled map, and fixes the opinions" with scenarios {
  with_server(() => {
    (ann, bo) = (sign_up("ann"), sign_up("bo"))
    search = open_search(ann, ["bo"])
    expect search.open_round(1, with_sonar()).text_at("error") == "no_opinions"
    expect search.seal(sure_of("surface", 0, 0)).status() == 204
    expect search.by(bo).seal(sure_of("bottom", 3, 2)).status() == 204
    expect search.get("/map").text_at("error") == "sealed"
    expect search.by(bo).open_round(1, with_sonar()).status() == 403

    for _ in 0..2 {
      expect search.by(ann.with_header("idempotency-key", "k")).open_round(1, with_sonar()).status()
        == 201
    }

    expect search.open_round(1, with_sonar()).status() == 409
    expect search.by(bo).seal(sure_of("surface", 0, 0)).text_at("error") == "closed"

    map = search.by(bo).get("/map")
    expect map.json_at("rows") == "[[0.5,0,0,0],[0,0,0,0],[0,0,0,0.5]]"
    expect map.json_at("scenarios.1.rows") == "[[0,0,0,0],[0,0,0,0],[0,0,0,0.5]]"
    expect map.json_at("likeliest.1") == `{"cell":{"column":3,"row":2},"probability":0.5}`
  })
}

test "an opinion that races with closing is pooled or refused, and can't hold it up"
    with scenarios {
  with_server(() => {
    (ann, bo) = (sign_up("ann"), sign_up("bo"))
    search = open_search(ann, ["bo"])
    expect search.seal(sure_of("surface", 0, 0)).status() == 204
    replies = simulate(only: [], () => tasks.map_index(2, i => {
      if i == 0 {
        search.open_round(1, with_sonar())
      } else {
        search.by(bo).seal(sure_of("bottom", 3, 2))
      }
    }))

    expect replies[0].status() == 201
    expected = if replies[1].status() == 204 { "0.5" } else { "0" }
    expect search.get("/map").json_at("rows.2.3") == expected
  })
}

test "a closing that stopped short of round 1 is finished by sending it again" with scenarios {
  with_server(() => {
    (ann, bo, search) = divided_team()
    prying = ann.with_header("idempotency-key", "used")
    _ = open_search(prying)
    expect search.by(prying).open_round(1, with_sonar(one_cell_east)).status() == 409
    restart()

    expect search.by(bo).seal(sure_of("bottom", 3, 2)).text_at("error") == "closed"
    expect search.by(bo).get("/map").text_at("error") == "sealed"
      and search.by(bo).get().int_at("round") == 0
    expect search.by(bo).report([flight]).text_at("error") == "wrong_round"
    expect search.by(bo).open_round(1, with_sonar()).status() == 403

    statuses = simulate(only: [], () => {
      tasks.map_index(2, _ => search.open_round(1, with_sonar(one_cell_east)).status())
    })

    expect statuses.sorted() == [201, 409]
    expect search.by(bo).get("/map").json_at("rows.0") == "[0,1,0,0]"
  })
}

test "closing moves the drifting scenario, and not the other" with scenarios {
  with_server(() => {
    (_, _, search) = divided_team()
    _ = search.open_round(1, with_sonar(one_cell_east))
    expect search.get("/map").json_at("rows.0") == "[0,1,0,0]"
  })
}

test "currents that don't suit the search leave it open" with scenarios {
  with_server(() => {
    (_, _, search) = divided_team()
    jet = Patch {
      area: Area { west: 0, east: 3, south: 0, north: 0 },
      east_mm_s: 10_000,
      north_mm_s: 0,
    }

    too_wide = Patch { ..jet, area: Area { ..jet.area, east: 4 } }
    east = Flow { east_mm_s: 500, north_mm_s: 0 }
    wrong_scenario = [Period { minutes: 60, flows: Map.of_pairs([("bottom", east)]) }]
    off_grid = [flowing(527_040, 0, 0, [too_wide])]
    century = List.filled(100, flowing(527_040, 0, 0, [jet]))

    expect search.open_round(1, with_sonar(wrong_scenario)).text_at("field") == "currents[0].flows"
    expect search.open_round(1, with_sonar(off_grid)).text_at("field") == "currents[0].flows"
    expect search.open_round(1, with_sonar(century)).text_at("field") == "currents"
    expect search.get("/map").text_at("error") == "sealed"
    expect search.seal(sure_of("bottom", 3, 2)).status() == 204
  })
}

test "closing proposes sweeps that fit the boat's minutes" with scenarios {
  with_server(() => {
    (_, bo, search) = divided_team()
    expect search.by(bo).get().int_at("round") == 0
      and search.by(bo).get("/rounds/1").status() == 404
    misspelled = search.open_round(1, misspelled_sonar())
    expect misspelled.text_at("field") == "boat.equipment[0].detects"

    round = search.open_round(1, with_sonar())
    expect round.json_at("sweeps.1")
      == `{"number":2,"cell":{"column":1,"row":0},"equipment":"sonar","start_minute":40,"end_minute":70,"is_reported":false}`
    expect round.int_at("home_minute") == 80 and round.json_at("chance") == "0.46875"
    expect search.by(bo).get().int_at("round") == 1
      and search.by(bo).get("/rounds/1").body == round.body
  })
}

test "two requests for the next round drift the map once" with scenarios {
  with_server(() => {
    (_, bo, search) = divided_team()
    next = with_sonar(one_cell_east)
    expect search.open_round(2, next).text_at("error") == "wrong_round"
    expect search.open_round(1, with_sonar(one_cell_east)).status() == 201
    expect search.by(bo).open_round(2, next).status() == 403

    statuses =
      simulate(only: [], () => tasks.map_index(2, _ => search.open_round(2, next).status()))
    expect statuses.sorted() == [201, 409]
    expect search.by(bo).get("/map").json_at("rows.0") == "[0,0.5,0.5,0]"
    expect search.by(bo).get("/rounds/2").int_at("drift_minutes") == 60
  })
}

fn surface_to_bottom_odds(search: SearchClient) -> Text {
  (search.probability("surface") / search.probability("bottom")).to_fixed(3)
}

test "each empty sweep counts against just what it could have detected" with scenarios {
  with_server(() => {
    (_, bo, search) = divided_team()

    // Both scenarios are now in the cell that gets swept.
    _ = search.open_round(1, with_sonar(one_cell_east))
    expect search.by(bo).report(proposed: [1]).status() == 204
    expect surface_to_bottom_odds(search) == "4.000"
    expect search.by(bo).report([flight]).status() == 204
    expect surface_to_bottom_odds(search) == "1.000"

    round = search.get("/rounds/1")
    expect round.json_at("sweeps.0.is_reported") == "true"
    expect round.json_at("sweeps.1.is_reported") == "false"
    expect round.text_at("other_sweeps.0.name") == "flight"
    expect round.int_at("other_sweeps.0.minute") == 0
  })
}

test "the next round looks somewhere else" with scenarios {
  with_server(() => {
    (_, _, search) = divided_team()
    expect search.seal(sure_of("bottom", 0, 1)).status() == 204
    expect search.open_round(1, with_sonar()).json_at("sweeps.0.cell") == `{"column":1,"row":0}`
    expect search.report(proposed: [1, 2]).status() == 204
    next = search.open_round(2, with_sonar())
    expect next.json_at("sweeps.0.cell") == `{"column":0,"row":1}`
    expect search.report([flight]).text_at("error") == "wrong_round"
  })
}

test "a report with a repeated or impossible sweep changes nothing" with scenarios {
  with_server(() => {
    (_, bo, search) = divided_team()
    expect search.by(bo).report([flight]).text_at("error") == "wrong_round"
    _ = search.open_round(1, with_sonar())
    expect search.report([flight]).status() == 204

    pilot = search.by(bo)
    for repeat in [pilot.report([flight]), pilot.report(proposed: [2, 1, 1])] {
      expect repeat.text_at("error") == "already_reported"
    }

    expect pilot.report(proposed: List.filled(201, 1)).status() == 400
    for bad in [`{}`, `{"proposed": [1, 3]}`, `{"proposed": [0]}`] {
      expect pilot.post("/rounds/1/empty-sweeps", bad).status() == 400
    }

    impossible = [
      OtherSweep { ..flight, detects: Map.of_pairs([("sky", 75)]) },
      OtherSweep { ..flight, minute: 1 },
      OtherSweep { ..flight, area: Area { ..flight.area, east: 4 } },
    ]

    for sweep in impossible { expect pilot.report([sweep]).status() == 400 }
    expect surface_to_bottom_odds(search) == "0.250"
  })
}

test "sweeps that two pilots report at the same time each count once" with scenarios {
  with_server(() => {
    (ann, bo, search) = divided_team()
    _ = search.open_round(1, with_sonar())
    reports = [(ann, 1), (bo, 1), (bo, 2)]
    statuses = simulate(only: [], () => {
      tasks.map_index(3, i => search.by(reports[i].0).report(proposed: [reports[i].1]).status())
    })

    expect statuses.sorted() == [204, 204, 409]
    expect surface_to_bottom_odds(search) == "16.000"
  })
}

test "a report that races with the next round is either counted or refused" with scenarios {
  with_server(() => {
    (_, bo, search) = divided_team()
    _ = search.open_round(1, with_sonar())
    replies = simulate(only: [], () => tasks.map_index(2, i => {
      if i == 0 { search.open_round(2, with_sonar()) } else { search.by(bo).report([flight]) }
    }))

    expected = if replies[1].status() == 204 { "0.250" } else { "1.000" }
    expect surface_to_bottom_odds(search) == expected
  })
}

test "whatever fails, what was acknowledged is kept, and a retry doesn't count twice"
    with scenarios {
  with_server(() => {
    (_, bo, search) = divided_team()
    (closed, reported) = simulate(
      () => (search.open_round(1, with_sonar(one_cell_east)), search.by(bo).report([flight]))
    )

    (closed_again, reported_again) =
      (search.open_round(1, with_sonar(one_cell_east)), search.by(bo).report([flight]))
    if closed.end is :status(201) { expect closed_again.text_at("error") == "closed" }
    if reported.end is :status(204) { expect reported_again.text_at("error") == "already_reported" }
    expect search.get("/map").json_at("scenarios.0.rows.0") == "[0,0.2,0,0]"
  })
}

// A search on the wide grid, whose one opinion is that the glider floated from a cell of row 5.
fn adrift_from(column: Coordinate, lead: TestClient) -> SearchClient {
  search = open_search(lead, body: wide_search)
  expect search.seal(sure_of("surface", column, 5)).status() == 204
  search
}

// The boat has two hours, from the middle of the grid.
fn after(current: Period) -> Conditions {
  var boat = lookout_from(10, 5, 120)
  boat.equipment[0].minutes_per_cell = 10
  Conditions { currents: [current], boat }
}

test "a tide brings back odds that were off the grid when a round opened" with scenarios {
  with_server(() => {
    search = adrift_from(18, sign_up("ann"))
    expect search.open_round(1, after(flowing(200, 500))).status() == 201
    expect search.odds() == "1.0000 off"
    expect search.open_round(2, after(flowing(200, -500))).status() == 201
    expect search.odds() == "1.0000 at (18, 5)"
  })
}

test "odds outside the grid escape a sweep, and come back after a restart" with scenarios {
  with_server(() => {
    search = adrift_from(18, sign_up("ann"))
    expect search.open_round(1, after(flowing(50, 500))).status() == 201
    expect search.odds() == "0.5000 at (19, 5), 0.5000 off"
    area = Area { west: 0, east: 19, south: 0, north: 11 }
    sweep = OtherSweep { name: "flight", area, detects: Map.of_pairs([("surface", 80)]) }
    expect search.report([sweep]).status() == 204
    expect search.odds() == "0.1667 at (19, 5), 0.8333 off"

    restart()
    expect search.open_round(2, after(flowing(100, -500))).status() == 201
    expect search.odds() == "0.1667 at (16, 5), 0.8333 at (17, 5)"
  })
}

test "the share that's over 50 columns out stays off for good" with scenarios {
  with_server(() => {
    search = adrift_from(19, sign_up("ann"))
    expect search.open_round(1, after(flowing(840, 1000))).status() == 201
    expect search.odds() == "1.0000 off"
    expect search.open_round(2, after(flowing(1000, -1000))).status() == 201
    expect search.odds() == "0.6000 at (9, 5), 0.4000 off"
  })
}

test "odds drift on outside the grid, meet its patches, and are swept once they're back"
    with scenarios {
  with_server(() => {
    search = adrift_from(0, sign_up("ann"))
    expect search.open_round(1, after(flowing(100, -500))).status() == 201
    expect search.odds() == "1.0000 off"
    expect search.open_round(2, after(flowing(100, 0, 500))).status() == 201
    expect search.odds() == "1.0000 off"
    expect search.get("/rounds/2").int_at("sweeps.size") == 0

    area = Area { west: 0, east: 0, south: 0, north: 11 }
    slow = Patch { area, east_mm_s: 50, north_mm_s: 0 }
    expect search.open_round(3, after(flowing(200, 500, 0, [slow]))).status() == 201
    expect search.odds() == "0.8500 at (0, 8), 0.1500 off"

    round = search.get("/rounds/3")
    expect round.int_at("sweeps.size") > 0
    for at in 0..round.int_at("sweeps.size") {
      expect round.json_at("sweeps.{at}.cell") == `{"column":0,"row":8}`
    }
  })
}

test "currents that closing accepts may be too long once there are odds outside to follow"
    with scenarios {
  with_server(() => {
    // This is 833,328 steps, and each of the 240 cells may take 833,333.
    slack = Patch { area: just(0, 0), east_mm_s: 0, north_mm_s: 0 }
    longest = with_sonar(List.filled(2, flowing(347_220, 10_000, 0, [slack])))
    ann = sign_up("ann")
    (near, far) = (adrift_from(19, ann), adrift_from(19, ann))
    expect far.open_round(1, longest).status() == 201
    expect far.open_round(2, longest).status() == 201

    expect near.open_round(1, after(flowing(100, 500))).status() == 201
    expect near.odds() == "1.0000 off"
    expect near.open_round(2, longest).text_at("field") == "currents"
    expect near.trial(longest).text_at("field") == "currents"
  })
}

test "a round shows its forecast's length, and the forecast doesn't move the map" with scenarios {
  with_server(() => {
    search = afloat_or_sunk(5)
    round = search.open_round(1, just_in_time())
    expect round.int_at("forecast_minutes") == 200 and round.int_at("drift_minutes") == 0
    expect search.odds() == "1.0000 at (5, 5)"

    restart()
    expect search.get("/rounds/1").body == round.body
  })
}

test "a forecast may be left out or empty" with scenarios {
  with_server(() => {
    search = afloat_or_sunk(5)
    empty = json.encode(Conditions { ..just_in_time(), forecast: [] })
    left_out = empty.replace(`"forecast":[],`, "")
    expect left_out != empty
    for (route, body) in [("close", left_out), ("rounds/1/next", empty)] {
      round = search.post("/{route}", body)
      expect round.int_at("forecast_minutes") == 0 and round.int_at("sweeps.size") == 0
    }
  })
}

test "a bad forecast leaves the search as it was" with scenarios {
  with_server(() => {
    search = afloat_or_sunk(5)
    off_grid = Patch { area: just(20, 0), east_mm_s: 0, north_mm_s: 0 }
    bad = [
      (flowing(199, 500), "forecast"),
      (flowing(10_081, 500), "forecast"),
      (Period { minutes: 200, flows: Map() }, "forecast[0].flows"),
      (flowing(200, 500, 0, [off_grid]), "forecast[0].flows"),
    ]

    for (period, field) in bad {
      refusal = search.open_round(1, Conditions { ..just_in_time(), forecast: [period] })
      expect refusal.status() == 400 and refusal.text_at("field") == field
      expect search.seal(marking(just(5, 5), ["surface", "bottom"])).status() == 204
    }

    week = Conditions { ..just_in_time(), forecast: [flowing(10_080, 500)] }
    expect search.open_round(1, week).int_at("forecast_minutes") == 10_080
    for (period, field) in bad {
      next = Conditions { ..week, currents: week.forecast, forecast: [period] }
      expect search.open_round(2, next).text_at("field") == field
    }

    expect search.odds() == "1.0000 at (5, 5)"
  })
}

// It goes east, slowly over column 6, and then west. The first part may be cut into several.
fn out_and_back(first_minutes: [PeriodMinutes]) -> Conditions {
  area = Area { west: 6, east: 6, south: 0, north: 11 }
  slow = Patch { area, east_mm_s: 100, north_mm_s: 0 }
  forecast = first_minutes.map(minutes => flowing(minutes, 500, 0, [slow])) + [flowing(100, -500)]
  Conditions { currents: [], forecast, boat: lookout_from(0, 0, 0) }
}

test "the map at a minute follows the forecast's patches and periods" with scenarios {
  first_minutes: List<PeriodMinutes> = each([100], [30, 70])
  with_server(() => {
    search = afloat_or_sunk(5)
    expect search.open_round(1, out_and_back(first_minutes)).status() == 201
    expect search.odds_at(100) == "0.5000 at (6, 5)"
    expect search.odds_at(150) == "0.2500 at (4, 5), 0.2500 at (5, 5)"
    expect search.odds_at(200) == "0.5000 at (3, 5)"
    expect search.odds_at(200, "bottom") == "0.5000 at (5, 5)"
    expect search.odds_at(0) == "0.5000 at (5, 5)"

    expect search.report([flight_over(just(3, 5), 200)]).status() == 204
    expect search.odds_at(0) == "0.1667 at (5, 5)"
  })
}

test "the map at a minute is for the team, after closing, and within the forecast" with scenarios {
  with_server(() => {
    (search, stranger) = (afloat_or_sunk(5), sign_up("bo"))
    sealed = search.get("/map?minute=50")
    expect sealed.status() == 409 and sealed.text_at("error") == "sealed"
    expect search.by(stranger).get("/map?minute=50").status() == 404

    expect search.open_round(1, just_in_time()).status() == 201
    for minute in ["50", "201"] {
      expect search.by(stranger).get("/map?minute={minute}").status() == 404
    }

    for minute in ["-1", "1.5", "201", "", "soon"] {
      refusal = search.get("/map?minute={minute}")
      expect refusal.status() == 400 and refusal.text_at("field") == "minute"
    }
  })
}

fn three_flights() -> List<OtherSweep> {
  [
    flight_over(just(5, 5), 100),
    flight_over(just(6, 5), 50),
    flight_over(just(5, 5), 200, "bottom", 50),
  ]
}

test "a sweep counts against the odds that are in its water at its minute" with scenarios {
  with_server(() => {
    search = afloat_or_sunk(5)
    expect search.open_round(1, just_in_time()).status() == 201
    surface = ["0.5000", "0.3750", "0.5455"]
    for at, sweep in three_flights() {
      expect search.report([sweep]).status() == 204
      expect search.odds_at(0) == "{surface[at]} at (5, 5)"
      expect search.get("/rounds/1").int_at("other_sweeps.{at}.minute") == sweep.minute
    }
  })
}

fn report_by(search: SearchClient, way: Str, sweeps: [OtherSweep]) {
  replies = match way {
    "backward" => sweeps.reversed().map(sweep => search.report([sweep]))
    "together" => [search.report(sweeps)]
    else =>
      simulate(only: [], () => tasks.map_index(sweeps.size, at => search.report([sweeps[at]])))
  }

  expect replies.all(reply => reply.status() == 204)
}

test "sweeps give the same map in any order, in one report, or all at once" with scenarios {
  way = each("backward", "together", "at once")
  with_server(() => {
    search = afloat_or_sunk(5)
    expect search.open_round(1, just_in_time()).status() == 201
    report_by(search, way, three_flights())
    expect search.odds_at(0) == "0.5455 at (5, 5)"
  })
}

test "odds that straddle two cells are wholly swept by an area that has both" with scenarios {
  with_server(() => {
    search = afloat_or_sunk(5)
    expect search.open_round(1, just_in_time()).status() == 201
    both = Area { west: 6, east: 7, south: 5, north: 5 }
    expect search.report([flight_over(both, 50)]).status() == 204
    expect search.odds_at(0) == "0.1667 at (5, 5)"
  })
}

// At minute 50, the first three cover the west half of the surface's square, and the last its east.
fn four_passes() -> List<OtherSweep> {
  List.filled_by(4, at => {
    OtherSweep { ..flight_over(just(if at < 3 { 6 } else { 7 }, 5), 50), name: "pass {at}" }
  })
}

test "sweeping half of a square again and again leaves its other half alone" with scenarios {
  with_server(() => {
    (search, surface) = (drifting_east(), ["0.3750", "0.3421", "0.3351", "0.0942"])
    for at, sweep in four_passes() {
      expect search.report([sweep]).status() == 204
      expect search.odds_at(0) == "{surface[at]} at (5, 5)"
      restart()
    }
  })
}

test "sweeps of a square's parts leave the same odds however they're reported" with scenarios {
  way = each("backward", "together", "at once")
  with_server(() => {
    search = drifting_east()
    report_by(search, way, four_passes())
    expect search.odds_at(0) == "0.0942 at (5, 5)"
  })
}

test "a square's swept part travels with it, though maps spread what's left evenly" with scenarios {
  (column, surface, half) = each((9, "0.3421", "0.1711"), (10, "0.1667", "0.0833"))
  with_server(() => {
    search = drifting_east()
    sweeps = [flight_over(just(6, 5), 50), flight_over(just(column, 5), 150)]
    expect search.report(sweeps).status() == 204
    expect search.odds_at(0) == "{surface} at (5, 5)"
    expect search.odds_at(50) == "{half} at (6, 5), {half} at (7, 5)"
    expect search.open_round(2, drifting([flowing(50, 500)])).status() == 201
    expect search.odds_at(0) == "{half} at (6, 5), {half} at (7, 5)"
  })
}

test "a misspelled minute is refused, and doesn't show the map of minute 0" with scenarios {
  with_server(() => {
    search = drifting_east()
    misspelled = [
      ("minutes=100", "minutes"),
      ("minute=100&minutes=100", "minutes"),
      ("Minute=100", "Minute"),
    ]
    for (query, field) in misspelled {
      refusal = search.get("/map?{query}")
      expect refusal.status() == 400 and refusal.text_at("field") == field
    }

    later = search.get("/map?minute=100")
    expect odds_in(later.body) == "0.5000 at (5, 5), 0.5000 at (8, 5)"
    expect search.odds() == "1.0000 at (5, 5)"
  })
}

test "the map's query takes no other name, and the first is the one that's refused" (
  _seed: sim.Seed,
) with scenarios {
  with_server(() => {
    search = drifting_east()
    names: List<Text> = ["at", "MINUTE", "minute ", "minute[]", "from", "id", "minüte", "a&b=c", ""]
    for _ in 0..10 {
      unknown = List.filled_by(1 + Sim.below(3), _ => sim.one_of(names))
      var pairs = unknown.map(name => "{name.percent_encode()}={sim.one_of(["100", ""])}")
      pairs.insert(Sim.below(pairs.size + 1), sim.one_of(["", "minute=100", "minute=soon"]))
      query = pairs.join("&")
      refusal = search.get("/map?{query}")
      field = json.parse(refusal.body).at("field").opt_text()
      expect refusal.status() == 400 and field == if unknown[0] == "" { none } else { unknown[0] }
      expect search.get("/rounds/1?{query}").status() == 200
    }
  })
}

test "the boat sweeps all four cells that a square lies over, and states its true chance"
    with scenarios {
  reports_all = each(true, false)
  with_server(() => {
    search = afloat_or_sunk(5)
    forecast = [flowing(50, 500, 500), flowing(430, 0)]
    round =
      search.open_round(1, Conditions { currents: [], forecast, boat: lookout_from(6, -10, 480) })
    cells = List.filled_by(round.int_at("sweeps.size"), at => {
      (round.int_at("sweeps.{at}.cell.column"), round.int_at("sweeps.{at}.cell.row"))
    })

    chance = json.parse(round.body).at("chance").float()
    expect [(6, 6), (7, 6), (6, 7), (7, 7)].all(cell => cells.has(cell)) and chance >= 0.48

    numbers = List.filled_by(cells.size, at => at + 1)
    if reports_all {
      expect search.report([], numbers).status() == 204
      expect search.probability("surface").is_near((0.5 - chance) / (1.0 - chance), 1e-6)
    } else {
      expect search.report([], numbers.filter(number => cells[number - 1] == (6, 6))).status()
        == 204
      expect 3.0 / 7.0 <= search.probability("surface") <= 0.4595
    }
  })
}

test "a sweep lowers odds that began the round outside the grid" with scenarios {
  with_server(() => {
    search = afloat_or_sunk(18)
    expect search.open_round(1, turning_tide()).status() == 201
    expect search.odds_at(0) == "0.5000 off"
    expect search.report([flight_over(just(18, 5), 200)]).status() == 204
    expect search.odds_at(0) == "0.1667 off" and search.odds_at(200) == "0.1667 at (18, 5)"
  })
}

test "the boat meets the odds, and its sweep counts where they began" with scenarios {
  with_server(() => {
    search = afloat_or_sunk(5)
    round = search.open_round(1, just_in_time())
    expect round.json_at("sweeps")
      == `[{"number":1,"cell":{"column":8,"row":5},"equipment":"lookout","start_minute":94,"end_minute":106,"is_reported":false}]`
    expect round.int_at("home_minute") == 200
    expect json.parse(round.body).at("chance").float().is_near(0.3, 1e-9)

    restart()
    for minute in [none, some(201), some(-1)] {
      untimed = OtherSweep { ..flight_over(just(5, 5), 0), minute }
      expect search.report([untimed], [1]).status() == 400
    }

    expect search.report([], [1]).status() == 204
    expect search.odds_at(0) == "0.2857 at (5, 5)"
    expect search.odds_at(50) == "0.1429 at (6, 5), 0.1429 at (7, 5)"
    expect search.odds_at(200) == "0.2857 at (11, 5)"
    for minute in [0, 50, 200] {
      expect search.odds_at(minute, "bottom") == "0.7143 at (5, 5)"
    }

    expect search.report([], [1]).status() == 409

    // Only the next round's currents move the saved map, though they aren't what was forecast.
    expect search.open_round(2, drifting([flowing(200, 250)])).status() == 201
    expect search.odds() == "0.7143 at (5, 5), 0.2857 at (8, 5)"
    expect search.get("/map?minute=1").status() == 400
  })
}

test "the boat waits for odds that the tide brings back" with scenarios {
  with_server(() => {
    round = json.parse(afloat_or_sunk(18).open_round(1, turning_tide()).body)
    expect round.at("chance").float() >= 0.45
    for sweep in round.at("sweeps").items() {
      expect (sweep.at("start_minute").int() + sweep.at("end_minute").int()) / 2 >= 134
    }
  })
}

test "a sweep never lowers odds that are off for good" with scenarios {
  with_server(() => {
    search = afloat_or_sunk(18)
    far = Conditions {
      ..turning_tide(),
      currents: [flowing(200, 5000)],
      forecast: [flowing(300, -5000)],
    }

    expect search.open_round(1, far).status() == 201
    expect search.report([flight_over(just(18, 5), 200)]).status() == 204
    expect search.odds_at(200) == "0.5000 off"
  })
}

// A search that's at round 1, with all of its odds still at (5, 5).
fn ready_for_trials() -> SearchClient {
  search = afloat_or_sunk(5)
  expect search.open_round(1, drifting([])).status() == 201
  search
}

test "a trial shows what a boat would find, and opens no round" with scenarios {
  with_server(() => {
    search = ready_for_trials()
    trial = search.trial(just_in_time())
    expect trial.status() == 200 and trial.int_at("round.number") == 2
    expect trial.int_at("round.forecast_minutes") == 200
    expect json.parse(trial.body).at("round").at("chance").float().is_near(0.3, 1e-9)
    expect trial.json_at("round.sweeps")
      == `[{"number":1,"cell":{"column":8,"row":5},"equipment":"lookout","start_minute":94,"end_minute":106,"is_reported":false}]`
    expect odds_in(trial.json_at("map")) == "1.0000 at (5, 5)"

    var slower = just_in_time()
    slower.boat.knots = 9
    too_slow = search.trial(slower)
    expect too_slow.json_at("round.sweeps") == "[]" and too_slow.json_at("round.chance") == "0"

    expect_only_round_1(search)
    restart()
    expect_only_round_1(search)
  })
}

fn expect_only_round_1(search: SearchClient) {
  expect search.get().int_at("round") == 1 and search.get("/rounds/2").status() == 404
  refusal = search.report(proposed: [1], round: 2)
  expect refusal.status() == 409 and refusal.text_at("error") == "wrong_round"
  expect search.get("/map?minute=1").status() == 400
}

test "a trial's currents don't move the search's map" with scenarios {
  with_server(() => {
    search = ready_for_trials()
    mistyped = search.trial(drifting([flowing(400, 5000)]))
    expect odds_in(mistyped.json_at("map")) == "0.5000 at (5, 5), 0.5000 off"
    for _ in 0..2 {
      trial = search.trial(drifting([flowing(400, 500)]))
      expect trial.int_at("round.drift_minutes") == 400
      expect odds_in(trial.json_at("map")) == "0.5000 at (5, 5), 0.5000 at (17, 5)"
    }

    expect search.odds() == "1.0000 at (5, 5)"
  })
}

test "opening a round gives just what its trial showed" with scenarios {
  with_server(() => {
    search = ready_for_trials()
    conditions = Conditions {
      currents: [flowing(100, 250)],
      forecast: [flowing(300, 500)],
      boat: lookout_from(0, 0, 300),
    }

    trial = search.trial(conditions)
    expect trial.int_at("round.sweeps.size") > 0
    expect search.open_round(2, conditions).body == trial.json_at("round")
    expect search.get("/map").body == trial.json_at("map")
    expect search.trial(conditions).int_at("round.number") == 3
  })
}

test "a trial takes in the sweeps so far, and leaves the round open for more" with scenarios {
  with_server(() => {
    (search, bo) = (ready_for_trials(), sign_up("bo"))
    _ = search.add_pilot("bo")
    tide = drifting([flowing(200, 500)])
    expect odds_in(search.trial(tide).json_at("map")) == "0.5000 at (5, 5), 0.5000 at (11, 5)"

    expect search.by(bo).report([flight_over(just(5, 5), 0)]).status() == 204
    expect odds_in(search.trial(tide).json_at("map")) == "0.8333 at (5, 5), 0.1667 at (11, 5)"
  })
}

test "anyone on the team may ask for a trial, and nobody else" with scenarios {
  with_server(() => {
    (search, bo, cy) = (ready_for_trials(), sign_up("bo"), sign_up("cy"))
    seat = search.add_pilot("bo")
    trial = search.by(bo).trial(just_in_time())
    expect trial.status() == 200 and trial.body == search.trial(just_in_time()).body
    expect search.by(bo).open_round(2, just_in_time()).status() == 403

    expect search.caller.delete(seat).status() == 204
    misspelled = json.encode(just_in_time()).replace("surface", "sky")
    for outsider in [bo, cy] {
      expect search.by(outsider).trial(just_in_time()).status() == 404
      expect search.by(outsider).post("/trial", misspelled).status() == 404
    }

    expect search.by(anonymous()).trial(just_in_time()).status() == 401
  })
}

test "a trial refuses a bad body just as opening a round does" with scenarios {
  with_server(() => {
    search = ready_for_trials()
    good = json.encode(just_in_time())
    bad: List<(Text, Text)> = [
      (json.encode(Conditions { ..just_in_time(), forecast: [flowing(199, 500)] }), "forecast"),
      (json.encode(drifting([Period { minutes: 200, flows: Map() }])), "currents[0].flows"),
      (good.replace(`"surface":60`, `"sky":60`), "boat.equipment[0].detects"),
      (
        good.replace(`"minutes_per_cell":12`, `"minutes_per_cell":0`),
        "boat.equipment[0].minutes_per_cell",
      ),
    ]

    for (body, field) in bad {
      refusal = search.post("/trial", body)
      expect refusal.status() == 400 and refusal.text_at("field") == field
      expect refusal.body == search.post("/rounds/1/next", body).body
    }
  })
}

test "there's no trial until round 1 has opened" with scenarios {
  with_server(() => {
    (ann, bo, search) = divided_team()
    for pilot in [ann, bo] {
      refusal = search.by(pilot).trial(with_sonar())
      expect refusal.status() == 409 and refusal.text_at("error") == "sealed"
    }

    expect search.by(bo).trial(misspelled_sonar()).text_at("field") == "boat.equipment[0].detects"
    expect search.by(bo).seal(sure_of("bottom", 3, 2)).status() == 204

    // This closing stops short of round 1.
    prying = ann.with_header("idempotency-key", "used")
    _ = open_search(prying)
    expect search.by(prying).open_round(1, with_sonar()).text_at("error") == "key_reused"
    expect search.trial(with_sonar()).text_at("error") == "sealed"

    expect search.open_round(1, with_sonar()).status() == 201
      and search.by(bo).trial(with_sonar()).status() == 200
  })
}

test "a trial that races with a report and the next round shows one moment, and disturbs neither"
    with scenarios {
  with_server(() => {
    (search, tide) = (ready_for_trials(), drifting([flowing(200, 500)]))
    replies = simulate(only: [], () => tasks.map_index(3, i => {
      if i < 2 { return search.trial(tide) }
      expect search.report([flight_over(just(5, 5), 0)]).status() == 204
      search.open_round(2, tide)
    }))

    moments: List<(Int, Text)> = [
      (2, "0.5000 at (5, 5), 0.5000 at (11, 5)"),
      (2, "0.8333 at (5, 5), 0.1667 at (11, 5)"),
      (3, "0.8333 at (5, 5), 0.1667 at (17, 5)"),
    ]

    for trial in replies[..2] {
      expect moments.has((trial.int_at("round.number"), odds_in(trial.json_at("map"))))
    }

    expect replies[2].status() == 201 and search.odds() == moments[1].1
  })
}

test "trials don't use up rounds, and there's none of a round that couldn't open" with scenarios {
  with_server(() => {
    search = ready_for_trials()
    for number in 2..=200 {
      expect search.trial(drifting([])).int_at("round.number") == number
      expect search.open_round(number, drifting([])).int_at("number") == number
    }

    refusal = search.trial(drifting([]))
    expect refusal.status() == 409 and refusal.text_at("error") == "too_many_rounds"
    expect search.open_round(201, drifting([])).status() == 409

    unforecast = Conditions { ..just_in_time(), forecast: [flowing(199, 500)] }
    expect search.trial(unforecast).text_at("field") == "forecast"
    expect search.open_round(201, unforecast).text_at("field") == "forecast"
  })
}

test "a trial neither repeats an answer for an idempotency key, nor uses one up" with scenarios {
  with_server(() => {
    plain = ready_for_trials()
    search = plain.by(plain.caller.with_header("idempotency-key", "k"))
    expect search.trial(drifting([])).int_at("round.number") == 2
    expect search.open_round(2, just_in_time()).status() == 201
    expect search.trial(drifting([])).int_at("round.number") == 3
  })
}

// The search in README.md, with both of its opinions sealed.
fn readme_search() -> SearchClient {
  (ann, bo) = (sign_up("ann"), sign_up("bo"))
  search = open_search(ann, ["bo"], wide_search)
  anns = `
    {"beliefs": [
      {"scenario": "surface", "weight": 3, "marks": [{"area": {"west": 5, "east": 9, "south": 4, "north": 7}}]},
      {"scenario": "bottom", "weight": 1, "marks": [{"area": {"west": 4, "east": 10, "south": 3, "north": 8}}]}
    ]}
    `
  bos = `
    {"beliefs": [{"scenario": "bottom", "weight": 1, "marks": [
      {"area": {"west": 7, "east": 8, "south": 5, "north": 6}, "weight": 4},
      {"area": {"west": 2, "east": 2, "south": 9, "north": 9}, "weight": 1}
    ]}]}
    `
  expect search.seal(anns).status() == 204
  expect search.by(bo).seal(bos).status() == 204
  search
}

const readme_conditions = `
  {
    "currents": [{"minutes": 720, "flows": {"surface": {
      "east_mm_s": 110, "north_mm_s": 40,
      "patches": [{"area": {"west": 12, "east": 19, "south": 0, "north": 11}, "east_mm_s": 20, "north_mm_s": -60}]
    }}}],
    "forecast": [
      {"minutes": 240, "flows": {"surface": {"east_mm_s": 150, "north_mm_s": 30}}},
      {"minutes": 240, "flows": {"surface": {"east_mm_s": -90, "north_mm_s": 10}}}
    ],
    "boat": {
      "home": {"column": -5, "row": 0}, "knots": 9.5, "minutes": 480,
      "equipment": [
        {"name": "sonar", "minutes_per_cell": 25, "detects": {"bottom": 80}},
        {"name": "lookout", "minutes_per_cell": 8, "detects": {"surface": 60}}
      ]
    }
  }
  `

fn described(sweep: json.Node) -> Text {
  (column, row) = (sweep.at("cell").at("column").int(), sweep.at("cell").at("row").int())
  (from, to) = (sweep.at("start_minute").int(), sweep.at("end_minute").int())
  "{sweep.at("equipment").text()} at ({column}, {row}) from {from} to {to}"
}

test "the search in README.md gets a known plan, with its forecast and without" with scenarios {
  (has_forecast, last_row, home_minute, chance) =
    each((true, 7, 476, 0.6074), (false, 5, 474, 0.6283))
  with_server(() => {
    var given = json.decode<Conditions>(readme_conditions)
    if not has_forecast { given.forecast = [] }

    round = json.parse(readme_search().open_round(1, given).body)
    sweeps = round.at("sweeps").items().map(sweep => described(sweep))
    expect sweeps.size == 21 and sweeps.count(sweep => sweep.starts_with("sonar")) == 5
    expect sweeps[0] == "sonar at (2, 9) from 39 to 64"
    expect sweeps[20] == "lookout at (11, {last_row}) from 408 to 416"
    expect round.at("home_minute").int() == home_minute
    expect round.at("chance").float().is_near(chance, 1e-4)
  })
}

test "overlapping sweeps of a square's quarters count within their round, and not in the next"
    with scenarios {
  with_server(() => {
    search = afloat_or_sunk(5)
    diagonal = Conditions { ..drifting([]), forecast: [flowing(100, 500, 500)] }
    expect search.open_round(1, diagonal).status() == 201

    // At minute 50, the surface's square lies over the four cells from (6, 6) to (7, 7).
    sweeps: List<(Text, Area, Percent, F64)> = [
      ("a", Area { west: 6, east: 6, south: 6, north: 7 }, 80, 0.375),
      ("b", Area { west: 6, east: 7, south: 6, north: 6 }, 50, 0.3103),
      ("c", Area { west: 6, east: 7, south: 6, north: 7 }, 60, 0.1525),
      ("d", just(7, 7), 90, 0.0826),
    ]

    for (name, area, percent, left) in sweeps {
      sweep = OtherSweep { ..flight_over(area, 50, "surface", percent), name }
      expect search.report([sweep]).status() == 204
      expect search.probability("surface").is_near(left, 1e-4)
    }

    first_round = search.get("/rounds/1").body
    expect search.open_round(2, drifting([])).status() == 201
    again = OtherSweep { ..flight_over(just(5, 5), 0, "surface", 50), name: "a", minute: none }
    expect search.report([again], round: 2).status() == 204
    expect search.probability("surface").is_near(0.0431, 1e-4)
    expect search.get("/rounds/1").body == first_round
  })
}

test "the likeliest cells that tie are listed row by row, from the southwest" with scenarios {
  with_server(() => {
    ann = sign_up("ann")
    search = open_search(ann, body: wide_search)
    twelve_cells = Area { west: 2, east: 5, south: 1, north: 3 }
    expect search.seal(marking(twelve_cells, ["bottom"])).status() == 204
    expect search.open_round(1, with_sonar()).status() == 201

    map = json.parse(search.get("/map").body)
    cells = map.at("likeliest").items().map(likely => likely.at("cell").decode<Cell>())
    expect cells.map(cell => Int(cell.column)) == [2, 3, 4, 5, 2, 3, 4, 5, 2, 3]
    expect cells.map(cell => Int(cell.row)) == [1, 1, 1, 1, 2, 2, 2, 2, 3, 3]
  })
}

test "two pieces of equipment with the same name leave the search open" with scenarios {
  with_server(() => {
    search = afloat_or_sunk(5)
    var twins = just_in_time()
    twins.boat.equipment = twins.boat.equipment + twins.boat.equipment
    refusal = search.open_round(1, twins)
    expect refusal.status() == 400 and refusal.text_at("field") == "boat.equipment[1].name"
    expect search.seal(marking(just(6, 5), ["surface", "bottom"])).status() == 204
  })
}

fn some_scenarios() -> List<Text> {
  certain = sim.one_of(scenario_names)
  scenario_names.filter(name => name == certain or Sim.below(2) == 1)
}

fn any_detection() -> Detection {
  Map.of(some_scenarios(), name => (name, 99 - Sim.below(100)))
}

// A search on the server, and what it should hold.
data Mirrored {
  search: SearchClient,
  model: PlainMap,
  number: Int = 0,
  equipment: List<Equipment> = [],
  reported: Set<Text> = Set(),
  forecast_minutes: Int = 0,
  tolerance: F64 = 1e-9,
}

// Each pilot may revise their opinion, and the lead may have none.
fn mirrored_search(team: [TestClient]) -> Mirrored {
  search = open_search(team[0], ["bo", "cy"], deep_search)

  var opinions = Map<Int, Opinion>()
  for _ in 0..=Sim.below(5) {
    pilot = Sim.below(3)
    opinion = Opinion { beliefs: some_scenarios().map(name => any_belief(name)) }
    expect search.by(team[pilot]).seal(json.encode(opinion)).status() == 204
    opinions[pilot] = opinion
  }

  Mirrored { search, model: PlainMap(opinions.values()) }
}

// The pilot tries it out first.
fn Mirrored.open_any_round(edit self, pilot: TestClient) {
  var tide = Period { minutes: 600, flows: Map() }
  for name in ["deep", "surface"] {
    // A far move leaves only some of the grid's cells close enough to be followed.
    moves: List<Int> = if Sim.below(6) == 5 { [0, 52, -52] } else { [0, 1, -1] }
    (east, north) = (sim.one_of(moves), sim.one_of(moves))
    tide.flows[name] = Flow { east_mm_s: 50 * east, north_mm_s: 50 * north }
    @model.carry(name, east, north)
  }

  var forecast = List<Period>()
  @model.forecast = Map()
  if Sim.below(2) == 1 {
    @tolerance = 1e-4  // A share is rounded to millionths, of which a sweep may leave a hundredth.
    forecast.push(Period { minutes: 200, flows: Map() })
    for name in ["deep", "surface"] {
      (east, north) = (sim.one_of([1, -1, 0, 2]), sim.one_of([0, 1, -1]))
      forecast[0].flows[name] = Flow { east_mm_s: 300 * east, north_mm_s: 300 * north }
      @model.forecast[name] = (east, north)
    }
  }

  @forecast_minutes = 200 * forecast.size
  @equipment = ["sonar", "radio"].map(name => Equipment {
    name,
    minutes_per_cell: 20,
    detects: any_detection(),
  })

  conditions = Conditions { currents: [tide], forecast, boat: boat_with(200, @equipment) }
  trial = @search.by(pilot).trial(conditions)
  round = @search.open_round(@number + 1, conditions)
  expect round.status() == 201
  if @number == 0 {
    expect trial.text_at("error") == "sealed"
  } else {
    expect trial.json_at("round") == round.body
    expect trial.json_at("map") == @search.by(pilot).get("/map").body
  }

  @number += 1
  @reported = Set()
}

// The report may repeat a sweep, or name one that the plan lacks, and then none of it counts.
fn Mirrored.send_any_report(edit self, pilot: TestClient) {
  report = Report {
    proposed: List.filled_by(1 + Sim.below(2), _ => 1 + Sim.below(6)),
    other: List.filled_by(Sim.below(3), _ => {
      minute = Sim.below(@forecast_minutes + 1)
      OtherSweep {
        name: "flight {Sim.below(6)}",
        area: any_area(),
        detects: any_detection(),
        minute,
      }
    }),
  }

  shown = @search.by(pilot).get("/rounds/{@number}")
  status = @search.by(pilot).report(report.other, report.proposed, @number).status()
  var after = copy self
  expect status == after.take_report(report, shown)
  if status == 204 { self = after }
}

// Returns the status that the report should get. It goes by the sweeps that the pilot was shown.
fn Mirrored.take_report(edit self, report: Report, shown: Reply) -> Int {
  for number in report.proposed {
    if number > shown.int_at("sweeps.size") { return 400 }
    if not @reported.add("sweep {number}") { return 409 }
    sweep = "sweeps.{number - 1}"
    cell = just(shown.int_at("{sweep}.cell.column"), shown.int_at("{sweep}.cell.row"))
    minute = (shown.int_at("{sweep}.start_minute") + shown.int_at("{sweep}.end_minute")) / 2
    for item in @equipment {
      if item.name == shown.text_at("{sweep}.equipment") {
        @model.sweep(cell, item.detects, minute)
      }
    }
  }

  for sweep in report.other {
    if not @reported.add(sweep.name) { return 409 }
    @model.sweep(sweep.area, sweep.detects, sweep.minute else 0)
  }

  204
}

fn Mirrored.is_about(self, shown: json.Node, probability: F64) -> Bool {
  shown.float().is_near(probability, @tolerance) and (shown.float() > 0.0) == (probability > 0.0)
}

fn Mirrored.expect_same_map(self, pilot: TestClient) {
  map = json.parse(@search.by(pilot).get("/map").body)
  var combined = List.filled(12, 0.0)
  for i, name in scenario_names {
    layer = map.at("scenarios").item(i)
    cells = List.filled_by(12, at => @model.in_cell(name, at % 4, at / 4))
    expect layer.at("name").text() == name
    expect @is_about(layer.at("off_grid"), @model.off_grid(name))
    expect @is_about(layer.at("probability"), cells.sum() + @model.off_grid(name))
    for at, probability in cells {
      expect @is_about(layer.at("rows").item(at / 4).item(at % 4), probability)
      combined[at] += probability
    }
  }

  for at, probability in combined {
    expect @is_about(map.at("rows").item(at / 4).item(at % 4), probability)
  }

  ranked = combined.filter(probability => probability > 0.0).sorted_by(probability => -probability)
  expect map.at("likeliest").items().count() == min(ranked.size, 10)
  for rank, probability in ranked.first_items(10) {
    likely = map.at("likeliest").item(rank)
    at = likely.at("cell").at("row").int() * 4 + likely.at("cell").at("column").int()
    expect @is_about(likely.at("probability"), probability)
    expect @is_about(likely.at("probability"), combined[at])
  }
}

fn Mirrored.expect_same_map_later(self, pilot: TestClient) {
  minute = Sim.below(@forecast_minutes + 1)
  map = json.parse(@search.by(pilot).get("/map?minute={minute}").body)
  for i, name in scenario_names {
    for at in 0..12 {
      shown = map.at("scenarios").item(i).at("rows").item(at / 4).item(at % 4).float()
      expect shown.is_near(@model.in_area(name, just(at % 4, at / 4), minute), @tolerance)
    }
  }
}

test "two searches each agree with a plain model, from opinions to their last sweeps" (
  _seed: sim.Seed,
) with scenarios {
  set_time_limit(2m)
  with_server(() => {
    team = [sign_up("ann"), sign_up("bo"), sign_up("cy")]
    var searches = [mirrored_search(team), mirrored_search(team)]
    for _ in 0..12 {
      edit search = searches[Sim.below(2)]
      if search.number == 0 or Sim.below(4) == 3 {
        search.open_any_round(team[Sim.below(3)])
      } else {
        search.send_any_report(team[Sim.below(3)])
      }

      if Sim.below(12) == 11 { restart() }

      search.expect_same_map(team[Sim.below(3)])
      search.expect_same_map_later(team[0])
    }
  })
}

// Each map has two items, so that a route is caught if it only checks the first.
fn deep_conditions(sought: Str, patches: [Patch]) -> Conditions {
  var current = flowing(60, 500, 0, patches), expected = flowing(80, 50, 0, patches)
  current.flows["deep"] = Flow { east_mm_s: 0, north_mm_s: 0, patches }
  expected.flows["deep"] = current.flows["deep"]
  equipment = Equipment { ..sonar, detects: Map.of_pairs([("deep", 10), (sought, 75)]) }
  Conditions { currents: [current], forecast: [expected], boat: boat_with(80, [equipment]) }
}

// One team, for the two tests below, which find every route by themselves. They know a leak by the
// team's name, so that's put in a scenario's.
fn set_up_team(name: Str) -> Customer {
  (lead, pilot, spare) = (sign_up(name), sign_up("{name}pilot"), sign_up("{name}spare"))
  sunk = "{name} sank"
  searches = List.filled_by(2, _ => {
    search = open_search(lead, ["{name}pilot"], deep_search.replace("bottom", sunk))
    expect search.seal(sure_of(sunk, 1, 0)).status() == 204
    expect search.by(pilot).seal(sure_of("surface", 0, 0)).status() == 204
    search
  })

  conditions = deep_conditions(sunk, [])
  detects: Detection = Map.of_pairs([("deep", 10), ("surface", 75)])

  // This doesn't have the team's name, so that it can only be in the reply if it was stored.
  patch = Patch { area: just(1, 1), east_mm_s: 20, north_mm_s: 0 }
  tried = deep_conditions("surface", [patch, patch])

  closed = searches[0]
  spare_seat = closed.add_pilot("{name}spare")
  expect closed.open_round(1, conditions).status() == 201
  expect closed.report(proposed: [1, 2]).status() == 204
  expect closed.by(pilot).report([OtherSweep { ..flight, detects, minute: 30 }]).status() == 204
  expect closed.by(pilot).trial(tried).status() == 200
  expect closed.open_round(2, conditions).status() == 201
  expect closed.by(pilot).get("/map?minute=30").status() == 200
  expect closed.get("/rounds/1").status() == 200

  Customer { people: [lead, pilot], leavers: [(spare, lead.new_request("DELETE", spare_seat, ""))] }
}

test "each route keeps teams apart" with scenarios {
  set_time_limit(5m)

  // Accounts belong to no team, so a lead may name any member as a pilot.
  access_test.run(with_server, set_up_team, [:shared_input("POST /searches/:id/pilots", "name")])
}

test "no sequence of requests breaks a rule" (seed: request_search.Seed) with scenarios {
  set_time_limit(5m)
  request_search.run(with_server, seed, set_up_team)
}
