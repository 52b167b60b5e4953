// The sweeps that a round proposes.
import json
import server/scenarios
import ../main { with_server }
import ../round { OtherSweep }
import ../round_routes { Conditions }
import ../samples { flowing, just }
import ./helpers {
  SearchClient, afloat_or_sunk, divided_team, drifting, flight, flight_over, just_in_time,
  lookout_from, misspelled_sonar, open_search, restart, sign_up, sure_of, turning_tide, wide_search,
  with_sonar,
}

// The search in README.md, with both of its opinions sealed.
fn readme_search() -> SearchClient {
  (ann, bo) = (sign_up("ann"), sign_up("bo"))
  search = open_search(ann, ["bo"], wide_search)
  anns = `
    {"beliefs": [
      {"scenario": "surface", "weight": 3, "marks": [{"area": {"west": 5, "east": 9, "south": 4, "north": 7}}]},
      {"scenario": "bottom", "weight": 1, "marks": [{"area": {"west": 4, "east": 10, "south": 3, "north": 8}}]}
    ]}
    `
  bos = `
    {"beliefs": [{"scenario": "bottom", "weight": 1, "marks": [
      {"area": {"west": 7, "east": 8, "south": 5, "north": 6}, "weight": 4},
      {"area": {"west": 2, "east": 2, "south": 9, "north": 9}, "weight": 1}
    ]}]}
    `
  expect search.seal(anns).status() == 204
  expect search.by(bo).seal(bos).status() == 204
  search
}

const readme_conditions = `
  {
    "currents": [{"minutes": 720, "flows": {"surface": {
      "east_mm_s": 110, "north_mm_s": 40,
      "patches": [{"area": {"west": 12, "east": 19, "south": 0, "north": 11}, "east_mm_s": 20, "north_mm_s": -60}]
    }}}],
    "forecast": [
      {"minutes": 240, "flows": {"surface": {"east_mm_s": 150, "north_mm_s": 30}}},
      {"minutes": 240, "flows": {"surface": {"east_mm_s": -90, "north_mm_s": 10}}}
    ],
    "boat": {
      "home": {"column": -5, "row": 0}, "knots": 9.5, "minutes": 480,
      "equipment": [
        {"name": "sonar", "minutes_per_cell": 25, "detects": {"bottom": 80}},
        {"name": "lookout", "minutes_per_cell": 8, "detects": {"surface": 60}}
      ]
    }
  }
  `

fn described(sweep: json.Node) -> Text {
  (column, row) = (sweep.at("cell").at("column").int(), sweep.at("cell").at("row").int())
  (from, to) = (sweep.at("start_minute").int(), sweep.at("end_minute").int())
  "{sweep.at("equipment").text()} at ({column}, {row}) from {from} to {to}"
}

test "closing proposes sweeps that fit the boat's minutes" with scenarios {
  with_server(() => {
    (_, bo, search) = divided_team()
    expect search.by(bo).get().int_at("round") == 0
      and search.by(bo).get("/rounds/1").status() == 404
    misspelled = search.open_round(1, misspelled_sonar())
    expect misspelled.text_at("field") == "boat.equipment[0].detects"

    round = search.open_round(1, with_sonar())
    expect round.json_at("sweeps.1")
      == `{"number":2,"cell":{"column":1,"row":0},"equipment":"sonar","start_minute":40,"end_minute":70,"is_reported":false}`
    expect round.int_at("home_minute") == 80 and round.json_at("chance") == "0.46875"
    expect search.by(bo).get().int_at("round") == 1
      and search.by(bo).get("/rounds/1").body == round.body
  })
}

test "the next round looks somewhere else" with scenarios {
  with_server(() => {
    (_, _, search) = divided_team()
    expect search.seal(sure_of("bottom", 0, 1)).status() == 204
    expect search.open_round(1, with_sonar()).json_at("sweeps.0.cell") == `{"column":1,"row":0}`
    expect search.report(proposed: [1, 2]).status() == 204
    next = search.open_round(2, with_sonar())
    expect next.json_at("sweeps.0.cell") == `{"column":0,"row":1}`
    expect search.report([flight]).text_at("error") == "wrong_round"
  })
}

test "the search in README.md gets a known plan, with its forecast and without" with scenarios {
  (has_forecast, last_row, home_minute, chance) =
    each((true, 7, 476, 0.6074), (false, 5, 474, 0.6283))
  with_server(() => {
    var given = json.decode<Conditions>(readme_conditions)
    if not has_forecast { given.forecast = [] }

    round = json.parse(readme_search().open_round(1, given).body)
    sweeps = round.at("sweeps").items().map(sweep => described(sweep))
    expect sweeps.size == 21 and sweeps.count(sweep => sweep.starts_with("sonar")) == 5
    expect sweeps[0] == "sonar at (2, 9) from 39 to 64"
    expect sweeps[20] == "lookout at (11, {last_row}) from 408 to 416"
    expect round.at("home_minute").int() == home_minute
    expect round.at("chance").float().is_near(chance, 1e-4)
  })
}

test "the boat meets the odds, and its sweep counts where they began" with scenarios {
  with_server(() => {
    search = afloat_or_sunk(5)
    round = search.open_round(1, just_in_time())
    expect round.json_at("sweeps")
      == `[{"number":1,"cell":{"column":8,"row":5},"equipment":"lookout","start_minute":94,"end_minute":106,"is_reported":false}]`
    expect round.int_at("home_minute") == 200
    expect json.parse(round.body).at("chance").float().is_near(0.3, 1e-9)

    restart()
    for minute in [none, some(201), some(-1)] {
      untimed = OtherSweep { ..flight_over(just(5, 5), 0), minute }
      expect search.report([untimed], [1]).status() == 400
    }

    expect search.report([], [1]).status() == 204
    expect search.odds_at(0) == "0.2857 at (5, 5)"
    expect search.odds_at(50) == "0.1429 at (6, 5), 0.1429 at (7, 5)"
    expect search.odds_at(200) == "0.2857 at (11, 5)"
    for minute in [0, 50, 200] {
      expect search.odds_at(minute, "bottom") == "0.7143 at (5, 5)"
    }

    expect search.report([], [1]).status() == 409

    // Only the next round's currents move the saved map, though they aren't what was forecast.
    expect search.open_round(2, drifting([flowing(200, 250)])).status() == 201
    expect search.odds() == "0.7143 at (5, 5), 0.2857 at (8, 5)"
    expect search.get("/map?minute=1").status() == 400
  })
}

test "the boat waits for odds that the tide brings back" with scenarios {
  with_server(() => {
    round = json.parse(afloat_or_sunk(18).open_round(1, turning_tide()).body)
    expect round.at("chance").float() >= 0.45
    for sweep in round.at("sweeps").items() {
      expect (sweep.at("start_minute").int() + sweep.at("end_minute").int()) / 2 >= 134
    }
  })
}

test "the boat sweeps all four cells that a square lies over, and states its true chance"
    with scenarios {
  reports_all = each(true, false)
  with_server(() => {
    search = afloat_or_sunk(5)
    forecast = [flowing(50, 500, 500), flowing(430, 0)]
    round =
      search.open_round(1, Conditions { currents: [], forecast, boat: lookout_from(6, -10, 480) })
    cells = List.filled_by(round.int_at("sweeps.size"), at => {
      (round.int_at("sweeps.{at}.cell.column"), round.int_at("sweeps.{at}.cell.row"))
    })

    chance = json.parse(round.body).at("chance").float()
    expect [(6, 6), (7, 6), (6, 7), (7, 7)].all(cell => cells.has(cell)) and chance >= 0.48

    numbers = List.filled_by(cells.size, at => at + 1)
    if reports_all {
      expect search.report([], numbers).status() == 204
      expect search.probability("surface").is_near((0.5 - chance) / (1.0 - chance), 1e-6)
    } else {
      expect search.report([], numbers.filter(number => cells[number - 1] == (6, 6))).status()
        == 204
      expect 3.0 / 7.0 <= search.probability("surface") <= 0.4595
    }
  })
}
