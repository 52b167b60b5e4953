// Reading the map, now or at a minute of the forecast.
import json
import sim
import server/scenarios
import ../currents { Patch, PeriodMinutes }
import ../grid { Area, Cell }
import ../main { with_server }
import ../round_routes { Conditions }
import ../samples { flowing, just }
import ./helpers {
  afloat_or_sunk, drifting_east, flight_over, just_in_time, lookout_from, marking, odds_in,
  open_search, sign_up, wide_search, with_sonar,
}

// It goes east, slowly over column 6, and then west. The first part may be cut into several.
fn out_and_back(first_minutes: [PeriodMinutes]) -> Conditions {
  area = Area { west: 6, east: 6, south: 0, north: 11 }
  slow = Patch { area, east_mm_s: 100, north_mm_s: 0 }
  forecast = first_minutes.map(minutes => flowing(minutes, 500, 0, [slow])) + [flowing(100, -500)]
  Conditions { currents: [], forecast, boat: lookout_from(0, 0, 0) }
}

test "the likeliest cells that tie are listed row by row, from the southwest" with scenarios {
  with_server(() => {
    ann = sign_up("ann")
    search = open_search(ann, body: wide_search)
    twelve_cells = Area { west: 2, east: 5, south: 1, north: 3 }
    expect search.seal(marking(twelve_cells, ["bottom"])).status() == 204
    expect search.open_round(1, with_sonar()).status() == 201

    map = json.parse(search.get("/map").body)
    cells = map.at("likeliest").items().map(likely => likely.at("cell").decode<Cell>())
    expect cells.map(cell => Int(cell.column)) == [2, 3, 4, 5, 2, 3, 4, 5, 2, 3]
    expect cells.map(cell => Int(cell.row)) == [1, 1, 1, 1, 2, 2, 2, 2, 3, 3]
  })
}

test "the map at a minute follows the forecast's patches and periods" with scenarios {
  first_minutes: List<PeriodMinutes> = each([100], [30, 70])
  with_server(() => {
    search = afloat_or_sunk(5)
    expect search.open_round(1, out_and_back(first_minutes)).status() == 201
    expect search.odds_at(100) == "0.5000 at (6, 5)"
    expect search.odds_at(150) == "0.2500 at (4, 5), 0.2500 at (5, 5)"
    expect search.odds_at(200) == "0.5000 at (3, 5)"
    expect search.odds_at(200, "bottom") == "0.5000 at (5, 5)"
    expect search.odds_at(0) == "0.5000 at (5, 5)"

    expect search.report([flight_over(just(3, 5), 200)]).status() == 204
    expect search.odds_at(0) == "0.1667 at (5, 5)"
  })
}

test "the map at a minute is for the team, after closing, and within the forecast" with scenarios {
  with_server(() => {
    (search, stranger) = (afloat_or_sunk(5), sign_up("bo"))
    sealed = search.get("/map?minute=50")
    expect sealed.status() == 409 and sealed.text_at("error") == "sealed"
    expect search.by(stranger).get("/map?minute=50").status() == 404

    expect search.open_round(1, just_in_time()).status() == 201
    for minute in ["50", "201"] {
      expect search.by(stranger).get("/map?minute={minute}").status() == 404
    }

    for minute in ["-1", "1.5", "201", "", "soon"] {
      refusal = search.get("/map?minute={minute}")
      expect refusal.status() == 400 and refusal.text_at("field") == "minute"
    }
  })
}

test "a misspelled minute is refused, and doesn't show the map of minute 0" with scenarios {
  with_server(() => {
    search = drifting_east()
    misspelled = [
      ("minutes=100", "minutes"),
      ("minute=100&minutes=100", "minutes"),
      ("Minute=100", "Minute"),
    ]
    for (query, field) in misspelled {
      refusal = search.get("/map?{query}")
      expect refusal.status() == 400 and refusal.text_at("field") == field
    }

    later = search.get("/map?minute=100")
    expect odds_in(later.body) == "0.5000 at (5, 5), 0.5000 at (8, 5)"
    expect search.odds() == "1.0000 at (5, 5)"
  })
}

test "the map's query takes no other name, and the first is the one that's refused" (
  _seed: sim.Seed,
) with scenarios {
  with_server(() => {
    search = drifting_east()
    names: List<Text> = ["at", "MINUTE", "minute ", "minute[]", "from", "id", "minüte", "a&b=c", ""]
    for _ in 0..10 {
      unknown = List.filled_by(1 + Sim.below(3), _ => sim.one_of(names))
      var pairs = unknown.map(name => "{name.percent_encode()}={sim.one_of(["100", ""])}")
      pairs.insert(Sim.below(pairs.size + 1), sim.one_of(["", "minute=100", "minute=soon"]))
      query = pairs.join("&")
      refusal = search.get("/map?{query}")
      field = json.parse(refusal.body).at("field").opt_text()
      expect refusal.status() == 400 and field == if unknown[0] == "" { none } else { unknown[0] }
      expect search.get("/rounds/1?{query}").status() == 200
    }
  })
}
