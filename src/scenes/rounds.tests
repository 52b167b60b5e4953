// Closing the opinions, and opening later rounds.
import tasks
import server/scenarios
import ../currents { Flow, Patch, Period }
import ../grid { Area }
import ../main { with_server }
import ../samples { flowing, just }
import ./helpers {
  afloat_or_sunk, divided_team, flight, just_in_time, marking, one_cell_east, open_search, restart,
  sign_up, sure_of, with_sonar,
}

test "closing reveals the pooled map, and fixes the opinions" with scenarios {
  with_server(() => {
    (ann, bo) = (sign_up("ann"), sign_up("bo"))
    search = open_search(ann, ["bo"])
    expect search.open_round(1, with_sonar()).text_at("error") == "no_opinions"
    expect search.seal(sure_of("surface", 0, 0)).status() == 204
    expect search.by(bo).seal(sure_of("bottom", 3, 2)).status() == 204
    expect search.get("/map").text_at("error") == "sealed"
    expect search.by(bo).open_round(1, with_sonar()).status() == 403

    for _ in 0..2 {
      expect search.by(ann.with_header("idempotency-key", "k")).open_round(1, with_sonar()).status()
        == 201
    }

    expect search.open_round(1, with_sonar()).status() == 409
    expect search.by(bo).seal(sure_of("surface", 0, 0)).text_at("error") == "closed"

    map = search.by(bo).get("/map")
    expect map.json_at("rows") == "[[0.5,0,0,0],[0,0,0,0],[0,0,0,0.5]]"
    expect map.json_at("scenarios.1.rows") == "[[0,0,0,0],[0,0,0,0],[0,0,0,0.5]]"
    expect map.json_at("likeliest.1") == `{"cell":{"column":3,"row":2},"probability":0.5}`
  })
}

test "an opinion that races with closing is pooled or refused, and can't hold it up"
    with scenarios {
  with_server(() => {
    (ann, bo) = (sign_up("ann"), sign_up("bo"))
    search = open_search(ann, ["bo"])
    expect search.seal(sure_of("surface", 0, 0)).status() == 204
    replies = simulate(only: [], () => tasks.map_index(2, i => {
      if i == 0 {
        search.open_round(1, with_sonar())
      } else {
        search.by(bo).seal(sure_of("bottom", 3, 2))
      }
    }))

    expect replies[0].status() == 201
    expected = if replies[1].status() == 204 { "0.5" } else { "0" }
    expect search.get("/map").json_at("rows.2.3") == expected
  })
}

test "a closing that stopped short of round 1 is finished by sending it again" with scenarios {
  with_server(() => {
    (ann, bo, search) = divided_team()
    prying = ann.with_header("idempotency-key", "used")
    _ = open_search(prying)
    expect search.by(prying).open_round(1, with_sonar(one_cell_east)).status() == 409
    restart()

    expect search.by(bo).seal(sure_of("bottom", 3, 2)).text_at("error") == "closed"
    expect search.by(bo).get("/map").text_at("error") == "sealed"
      and search.by(bo).get().int_at("round") == 0
    expect search.by(bo).report([flight]).text_at("error") == "wrong_round"
    expect search.by(bo).open_round(1, with_sonar()).status() == 403

    statuses = simulate(only: [], () => {
      tasks.map_index(2, _ => search.open_round(1, with_sonar(one_cell_east)).status())
    })

    expect statuses.sorted() == [201, 409]
    expect search.by(bo).get("/map").json_at("rows.0") == "[0,1,0,0]"
  })
}

test "currents that don't suit the search leave it open" with scenarios {
  with_server(() => {
    (_, _, search) = divided_team()
    jet = Patch {
      area: Area { west: 0, east: 3, south: 0, north: 0 },
      east_mm_s: 10_000,
      north_mm_s: 0,
    }

    too_wide = Patch { ..jet, area: Area { ..jet.area, east: 4 } }
    east = Flow { east_mm_s: 500, north_mm_s: 0 }
    wrong_scenario = [Period { minutes: 60, flows: Map.of_pairs([("bottom", east)]) }]
    off_grid = [flowing(527_040, 0, 0, [too_wide])]
    century = List.filled(100, flowing(527_040, 0, 0, [jet]))

    expect search.open_round(1, with_sonar(wrong_scenario)).text_at("field") == "currents[0].flows"
    expect search.open_round(1, with_sonar(off_grid)).text_at("field") == "currents[0].flows"
    expect search.open_round(1, with_sonar(century)).text_at("field") == "currents"
    expect search.get("/map").text_at("error") == "sealed"
    expect search.seal(sure_of("bottom", 3, 2)).status() == 204
  })
}

test "two pieces of equipment with the same name leave the search open" with scenarios {
  with_server(() => {
    search = afloat_or_sunk(5)
    var twins = just_in_time()
    twins.boat.equipment = twins.boat.equipment + twins.boat.equipment
    refusal = search.open_round(1, twins)
    expect refusal.status() == 400 and refusal.text_at("field") == "boat.equipment[1].name"
    expect search.seal(marking(just(6, 5), ["surface", "bottom"])).status() == 204
  })
}

test "two requests for the next round drift the map once" with scenarios {
  with_server(() => {
    (_, bo, search) = divided_team()
    next = with_sonar(one_cell_east)
    expect search.open_round(2, next).text_at("error") == "wrong_round"
    expect search.open_round(1, with_sonar(one_cell_east)).status() == 201
    expect search.by(bo).open_round(2, next).status() == 403

    statuses =
      simulate(only: [], () => tasks.map_index(2, _ => search.open_round(2, next).status()))
    expect statuses.sorted() == [201, 409]
    expect search.by(bo).get("/map").json_at("rows.0") == "[0,0.5,0.5,0]"
    expect search.by(bo).get("/rounds/2").int_at("drift_minutes") == 60
  })
}
