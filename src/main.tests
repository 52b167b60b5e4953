// These tests run the real server on a simulated network, disk and clock.
import json
import sim
import tasks
import server/access_test { Customer }
import server/request_search
import server/scenarios {
  Reply, TestClient, anonymous, as_user, checkpoint, count_files_containing,
  count_writes_containing, day, kill, run_command, set_disk_fault, start, wait,
}
import server/two_worlds
import ./boat { Boat, BoatMinutes, Detection, Equipment, Percent }
import ./currents { Flow, Patch, Period, PeriodMinutes, Speed }
import ./grid { Area, Cell, Coordinate, Offset, Position }
import ./opinion { Belief, Mark, Opinion }
import ./plain_search { PlainMap, scenario_names }
import ./report { Report }
import ./round { OtherSweep }
import ./round_routes { Conditions }
import ./samples { any_area, any_belief, boat_with, flowing, just }

fn with_server(scene: fn()) { scenarios.run(main, scene) }

fn sign_up(name: Str) -> TestClient {
  as_user(name).with_login(anonymous().post("/join", "name={name}&password={name}+password", :form))
}

const small_search = `
  {
    "name": "Unit 412",
    "grid": {"columns": 4, "rows": 3, "cell_meters": 1800},
    "scenarios": [{"name": "surface", "drifts": true}, {"name": "bottom", "drifts": false}]
  }
  `

// An opinion that one scenario is certain, and began in one cell.
fn sure_of(scenario: Str, column: Coordinate, row: Coordinate) -> Text {
  mark = Mark { area: Area { west: column, east: column, south: row, north: row } }
  json.encode(Opinion { beliefs: [Belief { scenario, weight: 1, marks: [mark] }] })
}

// Opens a search with these members as its pilots, and returns its path.
fn open_search(lead: TestClient, pilots: [Str] = []) -> Text {
  path = "/searches/{lead.post("/searches", small_search).text_at("id")}"
  for name in pilots { _ = add_pilot(lead, path, name) }
  path
}

// Returns the path of the new pilot's seat.
fn add_pilot(lead: TestClient, path: Str, name: Str) -> Text {
  added = lead.post("{path}/pilots", json.object().put("name", name).finish())
  "{path}/pilots/{added.text_at("id")}"
}

test "a member opens a search" with scenarios {
  with_server(() => {
    expect anonymous().post("/searches", small_search).status() == 401
    opened = sign_up("ann").post("/searches", small_search)
    expect opened.status() == 201 and opened.text_at("scenarios.1.name") == "bottom"
  })
}

test "a search needs a grid and distinct scenarios" with scenarios {
  with_server(() => {
    ann = sign_up("ann")
    no_rows = ann.post("/searches", small_search.replace(`"rows": 3`, `"rows": 0`))
    expect no_rows.status() == 400 and no_rows.text_at("field") == "grid.rows"
    twins = ann.post("/searches", small_search.replace("surface", "bottom"))
    expect twins.status() == 400 and twins.text_at("field") == "scenarios"
  })
}

test "an old session needs the password to delete the account" with scenarios {
  with_server(() => {
    ann = sign_up("ann")
    wait(day)
    expect ann.delete("/me").status() == 403
    expect ann.call("DELETE", "/me", `{"password":"ann password"}`).status() == 204
  })
}

const right_code = "north-sea-unit-412"

fn send_login(client: TestClient, route: Str, name: Str) -> Reply {
  client.post(route, "name={name}&password={name}+password", :form)
}

fn with_code(code: Str) -> TestClient { anonymous().with_header("Join-Code", code) }

test "once a join code is set, signing up needs it, and logging in doesn't" with scenarios {
  with_server(() => {
    expect send_login(with_code("ignored"), "/join", "ann").status() == 200
    since = checkpoint()
    start(["JOIN_CODE={right_code}"])
    expect send_login(anonymous(), "/login", "ann").status() == 200

    wrong_codes: List<Text> = ["North-Sea-Unit-412", "north-sea-unit-41", "{right_code}2", ""]
    for stranger in [anonymous()] + wrong_codes.map(code => with_code(code)) {
      for name in ["bo", "ann", ""] {
        refusal = send_login(stranger, "/join", name)
        expect refusal.status() == 403 and refusal.text_at("error") == "bad_code"
        expect not refusal.contains(right_code)
      }
    }

    expect send_login(anonymous(), "/login", "bo").status() == 401
    joined = send_login(with_code(right_code).with_header("idempotency-key", "k"), "/join", "bo")
    expect as_user("bo").with_login(joined).get("/searches").status() == 200
    expect send_login(anonymous().with_header("idempotency-key", "k"), "/join", "bo").status()
      == 403
    expect send_login(with_code(right_code), "/join", "ann").status() == 409

    wait(1m)
    expect not joined.contains(right_code) and since.places_reached(right_code).is_empty()
    expect count_writes_containing(right_code) == 0
  })
}

// test/join_code.stet tries an empty code.
test "a malformed join code stops the server before it touches its data" with scenarios {
  code = each("short", " {right_code}", "{right_code}\n", "north_sea_unit_412")
  scenarios.run(main, autostart: false, settings: ["JOIN_CODE={code}"], () => {
    ended = run_command("")
    expect ended.exit_code == 2
    expect ended.stderr.contains("JOIN_CODE: must be 16 to 100 ASCII letters, digits or hyphens")
    expect not (ended.stdout + ended.stderr).contains(code.trim())
    expect count_files_containing("") == 0

    start(["JOIN_CODE={right_code}"])
    expect count_files_containing("") > 0
  })
}

test "only the team sees a search, and only its lead manages it" with scenarios {
  with_server(() => {
    (ann, bo, cy) = (sign_up("ann"), sign_up("bo"), sign_up("cy"))
    path = open_search(ann, ["bo"])
    expect bo.get(path).text_at("name") == "Unit 412"
    expect bo.get("/searches").int_at("searches.size") == 1
    expect cy.get(path).status() == 404 and cy.get("/searches").int_at("searches.size") == 0
    expect bo.post("{path}/pilots", `{"name":"cy"}`).status() == 403
    expect ann.post("{path}/pilots", `{"name":"nobody"}`).status() == 400
    expect ann.post("{path}/pilots", `{"name":"ann"}`).status() == 409

    cys_seat = add_pilot(ann, path, "cy")
    anns_seat = "{path}/pilots/{cy.get("{path}/pilots").text_at("pilots.0.id")}"
    expect bo.delete(cys_seat).status() == 403 and ann.delete(anns_seat).status() == 409
    expect cy.delete(cys_seat).status() == 204 and cy.get(path).status() == 404

    expect bo.delete(path).status() == 403
    expect ann.delete(path).status() == 204 and bo.get(path).status() == 404
  })
}

test "a deleted account takes its seats and the searches that it led" with scenarios {
  with_server(() => {
    (ann, bo) = (sign_up("ann"), sign_up("bo"))
    (anns, bos) = (open_search(ann, ["bo"]), open_search(bo, ["ann"]))
    expect ann.delete("/me").status() == 204
    wait(1m)
    expect bo.get(anns).status() == 404
    expect bo.get("{bos}/pilots").int_at("pilots.size") == 1
  })
}

test "a pilot reads back and revises only their own opinion" with scenarios {
  with_server(() => {
    (ann, bo) = (sign_up("ann"), sign_up("bo"))
    path = open_search(ann, ["bo"])
    expect bo.put("{path}/opinion", sure_of("surface", 0, 0)).status() == 204
    expect bo.put("{path}/opinion", sure_of("bottom", 3, 2)).status() == 204
    expect bo.get("{path}/opinion").body == sure_of("bottom", 3, 2)
    expect ann.get("{path}/opinion").status() == 404

    team = ann.get("{path}/pilots")
    expect team.json_at("pilots.0.has_opinion") == "false"
    expect team.json_at("pilots.1.has_opinion") == "true"
  })
}

test "an opinion has to fit the search" with scenarios {
  with_server(() => {
    ann = sign_up("ann")
    path = "{open_search(ann)}/opinion"
    expect ann.put(path, sure_of("stolen", 0, 0)).text_at("field") == "beliefs[0].scenario"
    expect ann.put(path, sure_of("bottom", 4, 0)).text_at("field") == "beliefs[0].marks[0].area"
    expect ann.put(path, sure_of("bottom", 0, 3)).text_at("field") == "beliefs[0].marks[0].area"
    expect ann.put(path, `{"beliefs": []}`).status() == 400

    once = json.decode<Opinion>(sure_of("bottom", 0, 0)).beliefs
    twice = json.encode(Opinion { beliefs: once + once })
    expect ann.put(path, twice).text_at("field") == "beliefs[1].scenario"
  })
}

test "not even the lead can tell what a pilot thinks, short of closing" with scenarios {
  two_worlds.run(
    with_server,
    worlds => {
      (ann, bo, cy) = (sign_up("ann"), sign_up("bo"), sign_up("cy"))
      path = open_search(ann, ["bo", "cy"])
      _ = worlds.secretly_either(
        owner: bo,
        outsiders: [ann, cy, anonymous()],
        () => bo.put("{path}/opinion", sure_of("surface", 0, 0)),
        () => bo.put("{path}/opinion", sure_of("bottom", 3, 2)),
      )

      for outsider in [ann, cy, anonymous()] {
        _ = report(outsider, path, flight)
        _ = outsider.post("{path}/trial", conditions("[]"))
      }
    },
    except: ["POST /searches/:id/close"],
  )
}

const one_cell_east = `[{"minutes": 60, "flows": {"surface": {"east_mm_s": 500, "north_mm_s": 0}}}]`

// It has just the time to sweep the next cell twice.
const sonar_boat = `
  {
    "home": {"column": 0, "row": 0}, "knots": 6, "minutes": 80,
    "equipment": [{"name": "sonar", "minutes_per_cell": 30, "detects": {"bottom": 75}}]
  }
  `

fn conditions(currents: Str) -> Text {
  `{"currents": ` + currents + `, "boat": ` + sonar_boat + `}`
}

fn close(lead: TestClient, path: Str, currents: Str = "[]") -> Reply {
  lead.post("{path}/close", conditions(currents))
}

test "closing reveals the pooled map, and fixes the opinions" with scenarios {
  with_server(() => {
    (ann, bo) = (sign_up("ann"), sign_up("bo"))
    path = open_search(ann, ["bo"])
    expect close(ann, path).text_at("error") == "no_opinions"
    expect ann.put("{path}/opinion", sure_of("surface", 0, 0)).status() == 204
    expect bo.put("{path}/opinion", sure_of("bottom", 3, 2)).status() == 204
    expect ann.get("{path}/map").text_at("error") == "sealed"
    expect close(bo, path).status() == 403

    for _ in 0..2 {
      expect close(ann.with_header("idempotency-key", "k"), path).status() == 201
    }

    expect close(ann, path).status() == 409
    expect bo.put("{path}/opinion", sure_of("surface", 0, 0)).text_at("error") == "closed"

    map = bo.get("{path}/map")
    expect map.json_at("rows") == "[[0.5,0,0,0],[0,0,0,0],[0,0,0,0.5]]"
    expect map.json_at("scenarios.1.rows") == "[[0,0,0,0],[0,0,0,0],[0,0,0,0.5]]"
    expect map.json_at("likeliest.1") == `{"cell":{"column":3,"row":2},"probability":0.5}`
  })
}

test "the lead can't drop an opinion by removing its pilot" with scenarios {
  with_server(() => {
    (ann, bo) = (sign_up("ann"), sign_up("bo"))
    path = open_search(ann)
    seat = add_pilot(ann, path, "bo")
    expect bo.put("{path}/opinion", sure_of("bottom", 3, 2)).status() == 204
    expect ann.delete(seat).status() == 204
    _ = close(ann, path)
    expect ann.get("{path}/map").json_at("rows.2.3") == "1"
  })
}

test "a removed pilot can no longer revise an opinion, or see the map" with scenarios {
  with_server(() => {
    (ann, bo) = (sign_up("ann"), sign_up("bo"))
    path = open_search(ann)
    seat = add_pilot(ann, path, "bo")
    expect bo.put("{path}/opinion", sure_of("bottom", 3, 2)).status() == 204
    expect ann.delete(seat).status() == 204
    expect bo.put("{path}/opinion", sure_of("bottom", 0, 0)).status() == 404
    expect close(ann, path).status() == 201
    expect bo.get("{path}/map").status() == 404 and report(bo, path, flight).status() == 404
  })
}

test "a deleted account's opinion is left out of a pool, but not taken out of one" with scenarios {
  with_server(() => {
    (ann, bo) = (sign_up("ann"), sign_up("bo"))
    (early, late) = (open_search(ann, ["bo"]), open_search(ann, ["bo"]))
    for path in [early, late] {
      expect ann.put("{path}/opinion", sure_of("surface", 0, 0)).status() == 204
      expect bo.put("{path}/opinion", sure_of("bottom", 1, 0)).status() == 204
    }

    expect close(ann, early).status() == 201
    expect bo.delete("/me").status() == 204
    wait(1m)
    expect ann.post("{early}/rounds/1/next", conditions("[]")).status() == 201
    expect close(ann, late).status() == 201
    expect ann.get("{early}/map").json_at("rows.0") == "[0.5,0.5,0,0]"
    expect ann.get("{late}/map").json_at("rows.0") == "[1,0,0,0]"
  })
}

test "even after closing, the lead can't tell which pilot said what" with scenarios {
  set_time_limit(5m)
  two_worlds.run(with_server, worlds => {
    (ann, bo, cy) = (sign_up("ann"), sign_up("bo"), sign_up("cy"))
    path = open_search(ann, ["bo", "cy"])
    _ = worlds.secretly_either(
      owner: bo,
      outsiders: [ann, anonymous()],
      () => disagree(bo, cy, path),
      () => disagree(cy, bo, path),
    )

    expect close(ann, path, one_cell_east).status() == 201
    expect report(ann, path, flight).status() == 204
    expect ann.post("{path}/trial", conditions(one_cell_east)).status() == 200
    expect ann.post("{path}/rounds/1/next", conditions("[]")).status() == 201
    expect ann.get("{path}/rounds/2").status() == 200
  })
}

fn disagree(hopeful: TestClient, gloomy: TestClient, path: Str) -> Reply {
  expect hopeful.put("{path}/opinion", sure_of("surface", 0, 0)).status() == 204
  gloomy.put("{path}/opinion", sure_of("bottom", 1, 0))
}

test "an opinion that races with closing is pooled or refused, and can't hold it up"
    with scenarios {
  with_server(() => {
    (ann, bo) = (sign_up("ann"), sign_up("bo"))
    path = open_search(ann, ["bo"])
    expect ann.put("{path}/opinion", sure_of("surface", 0, 0)).status() == 204
    replies = simulate(only: [], () => tasks.map_index(2, i => {
      if i == 0 { close(ann, path) } else { bo.put("{path}/opinion", sure_of("bottom", 3, 2)) }
    }))

    expect replies[0].status() == 201
    expected = if replies[1].status() == 204 { "0.5" } else { "0" }
    expect ann.get("{path}/map").json_at("rows.2.3") == expected
  })
}

// Ann is sure that it floated from the southwest corner, and Bo that it sank one cell to the east.
fn divided_team() -> (TestClient, TestClient, Text) {
  (ann, bo) = (sign_up("ann"), sign_up("bo"))
  path = open_search(ann, ["bo"])
  expect ann.put("{path}/opinion", sure_of("surface", 0, 0)).status() == 204
  expect bo.put("{path}/opinion", sure_of("bottom", 1, 0)).status() == 204
  (ann, bo, path)
}

// How long a round takes to plan shows where the odds are. A used key is only noticed after that.
test "the lead can't time a plan on the opinions, and then revise their own" with scenarios {
  with_server(() => {
    (ann, _, path) = divided_team()
    prying = ann.with_header("idempotency-key", "used")
    _ = open_search(prying)
    expect close(prying, path).text_at("error") == "key_reused"
    expect ann.put("{path}/opinion", sure_of("bottom", 3, 2)).status() == 409
  })
}

test "a closing that stopped short of round 1 is finished by sending it again" with scenarios {
  with_server(() => {
    (ann, bo, path) = divided_team()
    prying = ann.with_header("idempotency-key", "used")
    _ = open_search(prying)
    expect close(prying, path, one_cell_east).status() == 409
    kill()
    start([])

    expect bo.put("{path}/opinion", sure_of("bottom", 3, 2)).text_at("error") == "closed"
    expect bo.get("{path}/map").text_at("error") == "sealed" and bo.get(path).int_at("round") == 0
    expect report(bo, path, flight).text_at("error") == "wrong_round"
    expect close(bo, path).status() == 403

    statuses = simulate(only: [], () => {
      tasks.map_index(2, _ => close(ann, path, one_cell_east).status())
    })

    expect statuses.sorted() == [201, 409]
    expect bo.get("{path}/map").json_at("rows.0") == "[0,1,0,0]"
  })
}

test "closing moves the drifting scenario, and not the other" with scenarios {
  with_server(() => {
    (ann, _, path) = divided_team()
    _ = close(ann, path, one_cell_east)
    expect ann.get("{path}/map").json_at("rows.0") == "[0,1,0,0]"
  })
}

test "currents that don't suit the search leave it open" with scenarios {
  with_server(() => {
    (ann, _, path) = divided_team()
    patch = `{"area": {"west": 0, "east": 3, "south": 0, "north": 0}, "east_mm_s": 10000, "north_mm_s": 0}`
    year = `{"minutes": 527040, "flows": {"surface": {"east_mm_s": 0, "north_mm_s": 0, "patches": [`
      + patch
      + `]}}}`
    wrong_scenario = one_cell_east.replace("surface", "bottom")
    off_grid = "[{year}]".replace(`"east": 3`, `"east": 4`)
    century = "[{List.filled(100, year).join(",")}]"

    expect close(ann, path, wrong_scenario).text_at("field") == "currents[0].flows"
    expect close(ann, path, off_grid).text_at("field") == "currents[0].flows"
    expect close(ann, path, century).text_at("field") == "currents"
    expect ann.get("{path}/map").text_at("error") == "sealed"
    expect ann.put("{path}/opinion", sure_of("bottom", 3, 2)).status() == 204
  })
}

test "closing proposes sweeps that fit the boat's minutes" with scenarios {
  with_server(() => {
    (ann, bo, path) = divided_team()
    expect bo.get(path).int_at("round") == 0 and bo.get("{path}/rounds/1").status() == 404
    misspelled = ann.post("{path}/close", conditions("[]").replace("bottom", "botom"))
    expect misspelled.text_at("field") == "boat.equipment[0].detects"

    round = close(ann, path)
    expect round.json_at("sweeps.1")
      == `{"number":2,"cell":{"column":1,"row":0},"equipment":"sonar","start_minute":40,"end_minute":70,"is_reported":false}`
    expect round.int_at("home_minute") == 80 and round.json_at("chance") == "0.46875"
    expect bo.get(path).int_at("round") == 1 and bo.get("{path}/rounds/1").body == round.body
  })
}

test "two requests for the next round drift the map once" with scenarios {
  with_server(() => {
    (ann, bo, path) = divided_team()
    (next, body) = ("{path}/rounds/1/next", conditions(one_cell_east))
    expect ann.post(next, body).text_at("error") == "wrong_round"
    expect close(ann, path, one_cell_east).status() == 201
    expect bo.post(next, body).status() == 403

    statuses = simulate(only: [], () => tasks.map_index(2, _ => ann.post(next, body).status()))
    expect statuses.sorted() == [201, 409]
    expect bo.get("{path}/map").json_at("rows.0") == "[0,0.5,0.5,0]"
    expect bo.get("{path}/rounds/2").int_at("drift_minutes") == 60
  })
}

fn report(client: TestClient, path: Str, body: Str) -> Reply {
  client.post("{path}/rounds/1/empty-sweeps", body)
}

const flight = `
  {"other": [{
    "name": "flight", "area": {"west": 0, "east": 3, "south": 0, "north": 2}, "detects": {"surface": 75}
  }]}
  `

fn surface_to_bottom_odds(client: TestClient, path: Str) -> Text {
  map = json.parse(client.get("{path}/map").body)
  surface = map.at("scenarios").item(0).at("probability").float()
  bottom = map.at("scenarios").item(1).at("probability").float()
  (surface / bottom).to_fixed(3)
}

test "each empty sweep counts against just what it could have detected" with scenarios {
  with_server(() => {
    (ann, bo, path) = divided_team()
    _ = close(ann, path, one_cell_east)  // Both scenarios are now in the cell that gets swept.
    expect report(bo, path, `{"proposed": [1]}`).status() == 204
    expect surface_to_bottom_odds(ann, path) == "4.000"
    expect report(bo, path, flight).status() == 204
    expect surface_to_bottom_odds(ann, path) == "1.000"

    round = ann.get("{path}/rounds/1")
    expect round.json_at("sweeps.0.is_reported") == "true"
    expect round.json_at("sweeps.1.is_reported") == "false"
    expect round.text_at("other_sweeps.0.name") == "flight"
    expect round.int_at("other_sweeps.0.minute") == 0
  })
}

test "the next round looks somewhere else" with scenarios {
  with_server(() => {
    (ann, _, path) = divided_team()
    expect ann.put("{path}/opinion", sure_of("bottom", 0, 1)).status() == 204
    expect close(ann, path).json_at("sweeps.0.cell") == `{"column":1,"row":0}`
    expect report(ann, path, `{"proposed": [1, 2]}`).status() == 204
    next = ann.post("{path}/rounds/1/next", conditions("[]"))
    expect next.json_at("sweeps.0.cell") == `{"column":0,"row":1}`
    expect report(ann, path, flight).text_at("error") == "wrong_round"
  })
}

test "a report with a repeated or impossible sweep changes nothing" with scenarios {
  with_server(() => {
    (ann, bo, path) = divided_team()
    expect report(bo, path, flight).text_at("error") == "wrong_round"
    _ = close(ann, path)
    expect report(ann, path, flight).status() == 204

    for repeat in [flight, `{"proposed": [2, 1, 1]}`] {
      expect report(bo, path, repeat).text_at("error") == "already_reported"
    }

    too_long = json.object().put("proposed", List.filled(201, 1)).finish()
    expect report(bo, path, too_long).status() == 400
    for bad in [`{}`, `{"proposed": [1, 3]}`, `{"proposed": [0]}`] {
      expect report(bo, path, bad).status() == 400
    }

    expect report(bo, path, flight.replace("surface", "sky")).status() == 400
    expect report(bo, path, flight.replace(`"area"`, `"minute": 1, "area"`)).status() == 400
    expect report(bo, path, flight.replace(`"east": 3`, `"east": 4`)).status() == 400
    expect surface_to_bottom_odds(ann, path) == "0.250"
  })
}

test "sweeps that two pilots report at the same time each count once" with scenarios {
  with_server(() => {
    (ann, bo, path) = divided_team()
    _ = close(ann, path)
    reports = [(ann, `{"proposed": [1]}`), (bo, `{"proposed": [1]}`), (bo, `{"proposed": [2]}`)]
    statuses = simulate(only: [], () => {
      tasks.map_index(3, i => report(reports[i].0, path, reports[i].1).status())
    })

    expect statuses.sorted() == [204, 204, 409]
    expect surface_to_bottom_odds(ann, path) == "16.000"
  })
}

test "a report that races with the next round is either counted or refused" with scenarios {
  with_server(() => {
    (ann, bo, path) = divided_team()
    _ = close(ann, path)
    replies = simulate(only: [], () => tasks.map_index(2, i => {
      if i == 0 {
        ann.post("{path}/rounds/1/next", conditions("[]"))
      } else {
        report(bo, path, flight)
      }
    }))

    expected = if replies[1].status() == 204 { "0.250" } else { "1.000" }
    expect surface_to_bottom_odds(ann, path) == expected
  })
}

test "whatever fails, what was acknowledged is kept, and a retry doesn't count twice"
    with scenarios {
  with_server(() => {
    (ann, bo, path) = divided_team()
    (closed, reported) = simulate(() => (close(ann, path, one_cell_east), report(bo, path, flight)))

    (closed_again, reported_again) = (close(ann, path, one_cell_east), report(bo, path, flight))
    if closed.end is :status(201) { expect closed_again.text_at("error") == "closed" }
    if reported.end is :status(204) { expect reported_again.text_at("error") == "already_reported" }
    expect ann.get("{path}/map").json_at("scenarios.0.rows.0") == "[0,0.2,0,0]"
  })
}

const wide_search = `
  {
    "name": "Unit 412",
    "grid": {"columns": 20, "rows": 12, "cell_meters": 1000},
    "scenarios": [{"name": "surface", "drifts": true}, {"name": "bottom", "drifts": false}]
  }
  `

fn open_wide_search(lead: TestClient) -> Text {
  "/searches/{lead.post("/searches", wide_search).text_at("id")}"
}

// Each pilot's name and role, with a star if they have an opinion.
fn roster(client: TestClient, path: Str) -> Text {
  team = client.get("{path}/pilots")
  List
    .filled_by(team.int_at("pilots.size"), at => {
      star = if team.json_at("pilots.{at}.has_opinion") == "true" { "*" } else { "" }
      "{team.text_at("pilots.{at}.name")} {team.text_at("pilots.{at}.role")}{star}"
    })
    .join(", ")
}

// Each cell that has odds, from the southwest, and then the surface's odds of being off the grid.
fn odds(client: TestClient, path: Str) -> Text { odds_in(client.get("{path}/map").body) }

fn odds_in(map_json: Str) -> Text {
  map = json.parse(map_json)
  listed(map.at("rows"), map.at("scenarios").item(0).at("off_grid").float())
}

fn listed(rows: json.Node, off_grid: F64) -> Text {
  var parts = List<Text>()
  for row in 0..12 {
    for column in 0..20 {
      probability = rows.item(row).item(column).float()
      if probability > 0.0 { parts.push("{probability.to_fixed(4)} at ({column}, {row})") }
    }
  }

  if off_grid > 0.0 { parts.push("{off_grid.to_fixed(4)} off") }
  parts.join(", ")
}

data ThinnedTeam { path: Text, ann: TestClient, bo: TestClient, cy: TestClient, di: TestClient }

// Only Ann and Bo are left. Cy, Di and Ed agreed with Ann, and Fay gave no opinion.
fn thinned_team() -> ThinnedTeam {
  (fay, ed, di) = (sign_up("fay"), sign_up("ed"), sign_up("di"))
  (cy, bo, ann) = (sign_up("cy"), sign_up("bo"), sign_up("ann"))
  path = open_wide_search(ann)
  seats = Map.of(["bo", "cy", "di", "ed", "fay"], name => (Text(name), add_pilot(ann, path, name)))
  expect bo.put("{path}/opinion", sure_of("bottom", 8, 8)).status() == 204
  for pilot in [ann, cy, di, ed] {
    expect pilot.put("{path}/opinion", sure_of("bottom", 1, 1)).status() == 204
  }

  for name in ["cy", "di", "fay"] { expect ann.delete(seats[name]).status() == 204 }
  expect ed.delete(seats["ed"]).status() == 204 and fay.get(path).status() == 404
  ThinnedTeam { path, ann, bo, cy, di }
}

test "a former pilot is listed while their opinion counts, but has no access" with scenarios {
  with_server(() => {
    ThinnedTeam { path, ann, bo, cy, di: _ } = thinned_team()
    expect roster(bo, path) == "ann lead*, bo pilot*, cy former*, di former*, ed former*"
    expect cy.get(path).status() == 404 and cy.get("{path}/pilots").status() == 404
    expect cy.get("/searches").int_at("searches.size") == 0
    cys_id = bo.get("{path}/pilots").text_at("pilots.2.id")
    expect ann.delete("{path}/pilots/{cys_id}").status() == 404

    expect ann.post("{path}/pilots", `{"name":"cy"}`).text_at("role") == "pilot"
    expect ann.post("{path}/pilots", `{"name":"fay"}`).status() == 201
    expect close(ann, path).status() == 201
    expect roster(cy, path) == "ann lead*, bo pilot*, cy pilot*, di former*, ed former*, fay pilot"
    expect odds(bo, path) == "0.8000 at (1, 1), 0.2000 at (8, 8)"
  })
}

test "a search counts its sealed opinions, whoever is still on the team" with scenarios {
  with_server(() => {
    ThinnedTeam { path, ann, bo, cy: _, di: _ } = thinned_team()
    expect ann.post("/searches", wide_search).int_at("opinion_count") == 0
    expect bo.put("{path}/opinion", sure_of("bottom", 9, 9)).status() == 204
    expect bo.get(path).int_at("opinion_count") == 5
    page = bo.get("/searches")
    expect page.int_at("searches.0.opinion_count") == 5 and not page.contains(`"next"`)
  })
}

test "the count of pooled opinions outlasts an author's account" with scenarios {
  with_server(() => {
    ThinnedTeam { path, ann, bo, cy: _, di } = thinned_team()
    expect close(ann, path).status() == 201
    expect di.delete("/me").status() == 204
    wait(1m)
    kill()
    start([])
    expect roster(bo, path) == "ann lead*, bo pilot*, cy former*, ed former*"
    expect bo.get(path).int_at("opinion_count") == 5

    expect ann.post("{path}/rounds/1/next", conditions("[]")).status() == 201
    expect bo.get(path).int_at("opinion_count") == 5
    expect odds(bo, path) == "0.8000 at (1, 1), 0.2000 at (8, 8)"
  })
}

test "an opinion stops counting the moment that its author's account is deleted" with scenarios {
  with_server(() => {
    ThinnedTeam { path, ann, bo, cy: _, di } = thinned_team()
    set_disk_fault(:slow(1s))  // This keeps any clean-up in the background from finishing first.
    expect di.delete("/me").status() == 204
    expect bo.get(path).int_at("opinion_count") == 4
    expect close(ann, path).status() == 201
    expect bo.get(path).int_at("opinion_count") == 4
    expect odds(bo, path) == "0.7500 at (1, 1), 0.2500 at (8, 8)"
  })
}

test "an account that's deleted during closing is in both the pool and its count, or in neither"
    with scenarios {
  with_server(() => {
    (ann, bo, path) = divided_team()
    replies = simulate(only: [], () => {
      tasks.map_index(2, i => if i == 0 { close(ann, path) } else { bo.delete("/me") })
    })

    expect replies[1].status() == 204
    if replies[0].status() != 201 {
      expect replies[0].text_at("error") == "changed" and close(ann, path).status() == 201
    }

    shown = (ann.get(path).int_at("opinion_count"), ann.get("{path}/map").json_at("rows.0"))
    expect shown == (2, "[0.5,0.5,0,0]") or shown == (1, "[1,0,0,0]")
  })
}

const lookout_boat = `
  {
    "home": {"column": 10, "row": 5}, "knots": 10, "minutes": 120,
    "equipment": [{"name": "lookout", "minutes_per_cell": 10, "detects": {"surface": 60}}]
  }
  `

// A search on the wide grid, whose one opinion is that the glider floated from a cell of row 5.
data Adrift { lead: TestClient, path: Text }

fn adrift_from(column: Coordinate) -> Adrift {
  lead = sign_up("ann")
  path = open_wide_search(lead)
  expect lead.put("{path}/opinion", sure_of("surface", column, 5)).status() == 204
  Adrift { lead, path }
}

fn eastward(east_mm_s: Speed) -> Flow { Flow { east_mm_s, north_mm_s: 0 } }

// Opens the next round after one period of this flow, and returns the odds.
fn Adrift.after(self, minutes: PeriodMinutes, flow: Flow) -> Text {
  number = @lead.get(@path).int_at("round")
  route = if number == 0 { "{@path}/close" } else { "{@path}/rounds/{number}/next" }
  period = Period { minutes, flows: Map.of_pairs([("surface", flow)]) }
  body = json.encode(Conditions { currents: [period], boat: json.decode<Boat>(lookout_boat) })
  expect @lead.post(route, body).status() == 201
  odds(@lead, @path)
}

test "a tide brings back odds that were off the grid when a round opened" with scenarios {
  with_server(() => {
    search = adrift_from(18)
    expect search.after(200, eastward(500)) == "1.0000 off"
    expect search.after(200, eastward(-500)) == "1.0000 at (18, 5)"
  })
}

test "odds outside the grid escape a sweep, and come back after a restart" with scenarios {
  with_server(() => {
    search = adrift_from(18)
    expect search.after(50, eastward(500)) == "0.5000 at (19, 5), 0.5000 off"
    area = Area { west: 0, east: 19, south: 0, north: 11 }
    sweep = OtherSweep { name: "flight", area, detects: Map.of_pairs([("surface", 80)]) }
    expect report(search.lead, search.path, json.encode(Report { other: [sweep] })).status() == 204
    expect odds(search.lead, search.path) == "0.1667 at (19, 5), 0.8333 off"

    kill()
    start([])
    expect search.after(100, eastward(-500)) == "0.1667 at (16, 5), 0.8333 at (17, 5)"
  })
}

test "the share that's over 50 columns out stays off for good" with scenarios {
  with_server(() => {
    search = adrift_from(19)
    expect search.after(840, eastward(1000)) == "1.0000 off"
    expect search.after(1000, eastward(-1000)) == "0.6000 at (9, 5), 0.4000 off"
  })
}

test "odds drift on outside the grid, meet its patches, and are swept once they're back"
    with scenarios {
  with_server(() => {
    search = adrift_from(0)
    expect search.after(100, eastward(-500)) == "1.0000 off"
    expect search.after(100, Flow { east_mm_s: 0, north_mm_s: 500 }) == "1.0000 off"
    expect search.lead.get("{search.path}/rounds/2").int_at("sweeps.size") == 0

    area = Area { west: 0, east: 0, south: 0, north: 11 }
    slowed = Flow { ..eastward(500), patches: [Patch { area, east_mm_s: 50, north_mm_s: 0 }] }
    expect search.after(200, slowed) == "0.8500 at (0, 8), 0.1500 off"

    round = search.lead.get("{search.path}/rounds/3")
    expect round.int_at("sweeps.size") > 0
    for at in 0..round.int_at("sweeps.size") {
      expect round.json_at("sweeps.{at}.cell") == `{"column":0,"row":8}`
    }
  })
}

test "currents that closing accepts may be too long once there are odds outside to follow"
    with scenarios {
  with_server(() => {
    // This is 833,328 steps, and each of the 240 cells may take 833,333.
    slack = Patch { area: just(0, 0), east_mm_s: 0, north_mm_s: 0 }
    longest = Period {
      minutes: 347_220,
      flows: Map.of_pairs([("surface", Flow { ..eastward(10_000), patches: [slack] })]),
    }

    body = conditions(json.encode([longest, longest]))
    near = adrift_from(19)
    far = open_wide_search(near.lead)
    expect near.lead.put("{far}/opinion", sure_of("surface", 19, 5)).status() == 204
    expect near.lead.post("{far}/close", body).status() == 201
    expect near.lead.post("{far}/rounds/1/next", body).status() == 201

    expect near.after(100, eastward(500)) == "1.0000 off"
    expect near.lead.post("{near.path}/rounds/1/next", body).text_at("field") == "currents"
    expect near.lead.post("{near.path}/trial", body).text_at("field") == "currents"
  })
}

// A search on the wide grid, whose one opinion is that the glider floated from a cell of row 5 or
// sank there, with equal odds.
fn afloat_or_sunk(column: Coordinate) -> Adrift {
  search = adrift_from(column)
  expect search.revise(column).status() == 204
  search
}

fn Adrift.revise(self, column: Coordinate) -> Reply {
  marks: List<Mark> = [Mark { area: just(column, 5) }]
  beliefs = ["surface", "bottom"].map(scenario => Belief { scenario, weight: 1, marks })
  @lead.put("{@path}/opinion", json.encode(Opinion { beliefs: copy beliefs }))
}

fn lookout_from(column: Offset, row: Offset, minutes: BoatMinutes) -> Boat {
  detects: Detection = Map.of_pairs([("surface", 60)])
  equipment = Equipment { name: "lookout", minutes_per_cell: 12, detects }
  Boat { home: Position { column, row }, knots: 10, minutes, equipment: [equipment] }
}

// The boat has just the time to sweep (8, 5), as the odds from (5, 5) pass through it.
fn just_in_time() -> Conditions {
  Conditions { currents: [], forecast: [flowing(200, 500)], boat: lookout_from(8, -24, 200) }
}

fn Adrift.close(self, conditions: Conditions) -> Reply {
  @lead.post("{@path}/close", json.encode(conditions))
}

test "a round shows its forecast's length, and the forecast doesn't move the map" with scenarios {
  with_server(() => {
    search = afloat_or_sunk(5)
    round = search.close(just_in_time())
    expect round.int_at("forecast_minutes") == 200 and round.int_at("drift_minutes") == 0
    expect odds(search.lead, search.path) == "1.0000 at (5, 5)"

    kill()
    start([])
    expect search.lead.get("{search.path}/rounds/1").body == round.body
  })
}

test "a forecast may be left out or empty" with scenarios {
  with_server(() => {
    search = afloat_or_sunk(5)
    empty = json.encode(Conditions { ..just_in_time(), forecast: [] })
    left_out = empty.replace(`"forecast":[],`, "")
    expect left_out != empty
    for (route, body) in [("close", left_out), ("rounds/1/next", empty)] {
      round = search.lead.post("{search.path}/{route}", body)
      expect round.int_at("forecast_minutes") == 0 and round.int_at("sweeps.size") == 0
    }
  })
}

test "a bad forecast leaves the search as it was" with scenarios {
  with_server(() => {
    search = afloat_or_sunk(5)
    off_grid = Patch { area: just(20, 0), east_mm_s: 0, north_mm_s: 0 }
    bad = [
      (flowing(199, 500), "forecast"),
      (flowing(10_081, 500), "forecast"),
      (Period { minutes: 200, flows: Map() }, "forecast[0].flows"),
      (flowing(200, 500, 0, [off_grid]), "forecast[0].flows"),
    ]

    for (period, field) in bad {
      refusal = search.close(Conditions { ..just_in_time(), forecast: [period] })
      expect refusal.status() == 400 and refusal.text_at("field") == field
      expect search.revise(5).status() == 204
    }

    week = Conditions { ..just_in_time(), forecast: [flowing(10_080, 500)] }
    expect search.close(week).int_at("forecast_minutes") == 10_080
    for (period, field) in bad {
      body = json.encode(Conditions { ..week, currents: week.forecast, forecast: [period] })
      expect search.lead.post("{search.path}/rounds/1/next", body).text_at("field") == field
    }

    expect odds(search.lead, search.path) == "1.0000 at (5, 5)"
  })
}

// Each cell where a scenario has odds at that minute, and then its odds of being off the grid.
fn Adrift.odds_at(self, minute: Int, scenario: Str = "surface") -> Text {
  map = json.parse(@lead.get("{@path}/map?minute={minute}").body)
  layer = map.at("scenarios").item(if scenario == "surface" { 0 } else { 1 })
  listed(layer.at("rows"), layer.at("off_grid").float())
}

// It goes east, slowly over column 6, and then west. The first part may be cut into several.
fn out_and_back(first_minutes: [PeriodMinutes]) -> Conditions {
  area = Area { west: 6, east: 6, south: 0, north: 11 }
  slow = Patch { area, east_mm_s: 100, north_mm_s: 0 }
  forecast = first_minutes.map(minutes => flowing(minutes, 500, 0, [slow])) + [flowing(100, -500)]
  Conditions { currents: [], forecast, boat: lookout_from(0, 0, 0) }
}

test "the map at a minute follows the forecast's patches and periods" with scenarios {
  first_minutes: List<PeriodMinutes> = each([100], [30, 70])
  with_server(() => {
    search = afloat_or_sunk(5)
    expect search.close(out_and_back(first_minutes)).status() == 201
    expect search.odds_at(100) == "0.5000 at (6, 5)"
    expect search.odds_at(150) == "0.2500 at (4, 5), 0.2500 at (5, 5)"
    expect search.odds_at(200) == "0.5000 at (3, 5)"
    expect search.odds_at(200, "bottom") == "0.5000 at (5, 5)"
    expect search.odds_at(0) == "0.5000 at (5, 5)"

    expect search.report([flight_over(just(3, 5), 200)]).status() == 204
    expect search.odds_at(0) == "0.1667 at (5, 5)"
  })
}

test "the map at a minute is for the team, after closing, and within the forecast" with scenarios {
  with_server(() => {
    (search, stranger) = (afloat_or_sunk(5), sign_up("bo"))
    map = "{search.path}/map"
    sealed = search.lead.get("{map}?minute=50")
    expect sealed.status() == 409 and sealed.text_at("error") == "sealed"
    expect stranger.get("{map}?minute=50").status() == 404

    expect search.close(just_in_time()).status() == 201
    for minute in ["50", "201"] { expect stranger.get("{map}?minute={minute}").status() == 404 }
    for minute in ["-1", "1.5", "201", "", "soon"] {
      refusal = search.lead.get("{map}?minute={minute}")
      expect refusal.status() == 400 and refusal.text_at("field") == "minute"
    }
  })
}

fn flight_over(
  area: Area,
  minute: Int,
  scenario: Str = "surface",
  percent: Percent = 80,
) -> OtherSweep {
  OtherSweep {
    name: "flight at {minute}",
    area,
    detects: Map.of_pairs([(scenario, percent)]),
    minute,
  }
}

fn Adrift.report(self, other: [OtherSweep], proposed: [Int] = []) -> Reply {
  report(@lead, @path, json.encode(Report { proposed, other }))
}

fn three_flights() -> List<OtherSweep> {
  [
    flight_over(just(5, 5), 100),
    flight_over(just(6, 5), 50),
    flight_over(just(5, 5), 200, "bottom", 50),
  ]
}

test "a sweep counts against the odds that are in its water at its minute" with scenarios {
  with_server(() => {
    search = afloat_or_sunk(5)
    expect search.close(just_in_time()).status() == 201
    surface = ["0.5000", "0.3750", "0.5455"]
    for at, sweep in three_flights() {
      expect search.report([sweep]).status() == 204
      expect search.odds_at(0) == "{surface[at]} at (5, 5)"
      expect search.lead.get("{search.path}/rounds/1").int_at("other_sweeps.{at}.minute")
        == sweep.minute
    }
  })
}

fn Adrift.report_by(self, way: Str, sweeps: [OtherSweep]) {
  replies = match way {
    "backward" => sweeps.reversed().map(sweep => @report([sweep]))
    "together" => [@report(sweeps)]
    else => simulate(only: [], () => tasks.map_index(sweeps.size, at => @report([sweeps[at]])))
  }

  expect replies.all(reply => reply.status() == 204)
}

test "sweeps give the same map in any order, in one report, or all at once" with scenarios {
  way = each("backward", "together", "at once")
  with_server(() => {
    search = afloat_or_sunk(5)
    expect search.close(just_in_time()).status() == 201
    search.report_by(way, three_flights())
    expect search.odds_at(0) == "0.5455 at (5, 5)"
  })
}

test "odds that straddle two cells are wholly swept by an area that has both" with scenarios {
  with_server(() => {
    search = afloat_or_sunk(5)
    expect search.close(just_in_time()).status() == 201
    both = Area { west: 6, east: 7, south: 5, north: 5 }
    expect search.report([flight_over(both, 50)]).status() == 204
    expect search.odds_at(0) == "0.1667 at (5, 5)"
  })
}

// A search whose surface odds go east from (5, 5), at 3 cells in 100 minutes. The boat stays home.
fn drifting_east() -> Adrift {
  search = afloat_or_sunk(5)
  expect search.close(Conditions { ..just_in_time(), boat: lookout_from(8, -24, 0) }).status()
    == 201
  search
}

// At minute 50, the first three cover the west half of the surface's square, and the last its east.
fn four_passes() -> List<OtherSweep> {
  List.filled_by(4, at => {
    OtherSweep { ..flight_over(just(if at < 3 { 6 } else { 7 }, 5), 50), name: "pass {at}" }
  })
}

test "sweeping half of a square again and again leaves its other half alone" with scenarios {
  with_server(() => {
    (search, surface) = (drifting_east(), ["0.3750", "0.3421", "0.3351", "0.0942"])
    for at, sweep in four_passes() {
      expect search.report([sweep]).status() == 204
      expect search.odds_at(0) == "{surface[at]} at (5, 5)"
      kill()
      start([])
    }
  })
}

test "sweeps of a square's parts leave the same odds however they're reported" with scenarios {
  way = each("backward", "together", "at once")
  with_server(() => {
    search = drifting_east()
    search.report_by(way, four_passes())
    expect search.odds_at(0) == "0.0942 at (5, 5)"
  })
}

test "a square's swept part travels with it, though maps spread what's left evenly" with scenarios {
  (column, surface, half) = each((9, "0.3421", "0.1711"), (10, "0.1667", "0.0833"))
  with_server(() => {
    search = drifting_east()
    sweeps = [flight_over(just(6, 5), 50), flight_over(just(column, 5), 150)]
    expect search.report(sweeps).status() == 204
    expect search.odds_at(0) == "{surface} at (5, 5)"
    expect search.odds_at(50) == "{half} at (6, 5), {half} at (7, 5)"
    expect search.open_next(drifting([flowing(50, 500)])).status() == 201
    expect search.odds_at(0) == "{half} at (6, 5), {half} at (7, 5)"
  })
}

test "a misspelled minute is refused, and doesn't show the map of minute 0" with scenarios {
  with_server(() => {
    search = drifting_east()
    misspelled = [
      ("minutes=100", "minutes"),
      ("minute=100&minutes=100", "minutes"),
      ("Minute=100", "Minute"),
    ]
    for (query, field) in misspelled {
      refusal = search.lead.get("{search.path}/map?{query}")
      expect refusal.status() == 400 and refusal.text_at("field") == field
    }

    later = search.lead.get("{search.path}/map?minute=100")
    expect odds_in(later.body) == "0.5000 at (5, 5), 0.5000 at (8, 5)"
    expect odds(search.lead, search.path) == "1.0000 at (5, 5)"
  })
}

test "the map's query takes no other name, and the first is the one that's refused" (
  _seed: sim.Seed,
) with scenarios {
  with_server(() => {
    search = drifting_east()
    names: List<Text> = ["at", "MINUTE", "minute ", "minute[]", "from", "id", "minüte", "a&b=c", ""]
    for _ in 0..10 {
      unknown = List.filled_by(1 + Sim.below(3), _ => sim.one_of(names))
      var pairs = unknown.map(name => "{name.percent_encode()}={sim.one_of(["100", ""])}")
      pairs.insert(Sim.below(pairs.size + 1), sim.one_of(["", "minute=100", "minute=soon"]))
      query = pairs.join("&")
      refusal = search.lead.get("{search.path}/map?{query}")
      field = json.parse(refusal.body).at("field").opt_text()
      expect refusal.status() == 400 and field == if unknown[0] == "" { none } else { unknown[0] }
      expect search.lead.get("{search.path}/rounds/1?{query}").status() == 200
    }
  })
}

fn Adrift.surface_probability(self) -> F64 {
  json.parse(@lead.get("{@path}/map").body).at("scenarios").item(0).at("probability").float()
}

test "the boat sweeps all four cells that a square lies over, and states its true chance"
    with scenarios {
  reports_all = each(true, false)
  with_server(() => {
    search = afloat_or_sunk(5)
    forecast = [flowing(50, 500, 500), flowing(430, 0)]
    round = search.close(Conditions { currents: [], forecast, boat: lookout_from(6, -10, 480) })
    cells = List.filled_by(round.int_at("sweeps.size"), at => {
      (round.int_at("sweeps.{at}.cell.column"), round.int_at("sweeps.{at}.cell.row"))
    })

    chance = json.parse(round.body).at("chance").float()
    expect [(6, 6), (7, 6), (6, 7), (7, 7)].all(cell => cells.has(cell)) and chance >= 0.48

    numbers = List.filled_by(cells.size, at => at + 1)
    if reports_all {
      expect search.report([], numbers).status() == 204
      expect search.surface_probability().is_near((0.5 - chance) / (1.0 - chance), 1e-6)
    } else {
      expect search.report([], numbers.filter(number => cells[number - 1] == (6, 6))).status()
        == 204
      expect 3.0 / 7.0 <= search.surface_probability() <= 0.4595
    }
  })
}

// The surface's odds leave the grid from (18, 5), and the forecast brings them back.
fn turning_tide() -> Conditions {
  Conditions {
    currents: [flowing(200, 500)],
    forecast: [flowing(300, -500)],
    boat: lookout_from(18, 5, 300),
  }
}

test "a sweep lowers odds that began the round outside the grid" with scenarios {
  with_server(() => {
    search = afloat_or_sunk(18)
    expect search.close(turning_tide()).status() == 201
    expect search.odds_at(0) == "0.5000 off"
    expect search.report([flight_over(just(18, 5), 200)]).status() == 204
    expect search.odds_at(0) == "0.1667 off" and search.odds_at(200) == "0.1667 at (18, 5)"
  })
}

test "the boat meets the odds, and its sweep counts where they began" with scenarios {
  with_server(() => {
    search = afloat_or_sunk(5)
    round = search.close(just_in_time())
    expect round.json_at("sweeps")
      == `[{"number":1,"cell":{"column":8,"row":5},"equipment":"lookout","start_minute":94,"end_minute":106,"is_reported":false}]`
    expect round.int_at("home_minute") == 200
    expect json.parse(round.body).at("chance").float().is_near(0.3, 1e-9)

    kill()
    start([])
    for minute in [none, some(201), some(-1)] {
      untimed = OtherSweep { ..flight_over(just(5, 5), 0), minute }
      expect search.report([untimed], [1]).status() == 400
    }

    expect search.report([], [1]).status() == 204
    expect search.odds_at(0) == "0.2857 at (5, 5)"
    expect search.odds_at(50) == "0.1429 at (6, 5), 0.1429 at (7, 5)"
    expect search.odds_at(200) == "0.2857 at (11, 5)"
    for minute in [0, 50, 200] {
      expect search.odds_at(minute, "bottom") == "0.7143 at (5, 5)"
    }

    expect search.report([], [1]).status() == 409

    // Only the next round's currents move the saved map, though they aren't what was forecast.
    expect search.after(200, eastward(250)) == "0.7143 at (5, 5), 0.2857 at (8, 5)"
    expect search.lead.get("{search.path}/map?minute=1").status() == 400
  })
}

test "the boat waits for odds that the tide brings back" with scenarios {
  with_server(() => {
    round = json.parse(afloat_or_sunk(18).close(turning_tide()).body)
    expect round.at("chance").float() >= 0.45
    for sweep in round.at("sweeps").items() {
      expect (sweep.at("start_minute").int() + sweep.at("end_minute").int()) / 2 >= 134
    }
  })
}

test "a sweep never lowers odds that are off for good" with scenarios {
  with_server(() => {
    search = afloat_or_sunk(18)
    far = Conditions {
      ..turning_tide(),
      currents: [flowing(200, 5000)],
      forecast: [flowing(300, -5000)],
    }

    expect search.close(far).status() == 201
    expect search.report([flight_over(just(18, 5), 200)]).status() == 204
    expect search.odds_at(200) == "0.5000 off"
  })
}

// A search that's at round 1, with all of its odds still at (5, 5).
fn ready_for_trials() -> Adrift {
  search = afloat_or_sunk(5)
  expect search.close(drifting([])).status() == 201
  search
}

// The boat stays home.
fn drifting(currents: [Period]) -> Conditions {
  Conditions { currents, boat: lookout_from(8, -24, 0) }
}

fn Adrift.trial(self, conditions: Conditions) -> Reply {
  @lead.post("{@path}/trial", json.encode(conditions))
}

fn Adrift.open_next(self, conditions: Conditions) -> Reply {
  @lead.post("{@path}/rounds/{@lead.get(@path).int_at("round")}/next", json.encode(conditions))
}

test "a trial shows what a boat would find, and opens no round" with scenarios {
  with_server(() => {
    search = ready_for_trials()
    trial = search.trial(just_in_time())
    expect trial.status() == 200 and trial.int_at("round.number") == 2
    expect trial.int_at("round.forecast_minutes") == 200
    expect json.parse(trial.body).at("round").at("chance").float().is_near(0.3, 1e-9)
    expect trial.json_at("round.sweeps")
      == `[{"number":1,"cell":{"column":8,"row":5},"equipment":"lookout","start_minute":94,"end_minute":106,"is_reported":false}]`
    expect odds_in(trial.json_at("map")) == "1.0000 at (5, 5)"

    var slower = just_in_time()
    slower.boat.knots = 9
    too_slow = search.trial(slower)
    expect too_slow.json_at("round.sweeps") == "[]" and too_slow.json_at("round.chance") == "0"

    search.expect_only_round_1()
    kill()
    start([])
    search.expect_only_round_1()
  })
}

fn Adrift.expect_only_round_1(self) {
  expect @lead.get(@path).int_at("round") == 1 and @lead.get("{@path}/rounds/2").status() == 404
  refusal = @lead.post("{@path}/rounds/2/empty-sweeps", `{"proposed": [1]}`)
  expect refusal.status() == 409 and refusal.text_at("error") == "wrong_round"
  expect @lead.get("{@path}/map?minute=1").status() == 400
}

test "a trial's currents don't move the search's map" with scenarios {
  with_server(() => {
    search = ready_for_trials()
    mistyped = search.trial(drifting([flowing(400, 5000)]))
    expect odds_in(mistyped.json_at("map")) == "0.5000 at (5, 5), 0.5000 off"
    for _ in 0..2 {
      trial = search.trial(drifting([flowing(400, 500)]))
      expect trial.int_at("round.drift_minutes") == 400
      expect odds_in(trial.json_at("map")) == "0.5000 at (5, 5), 0.5000 at (17, 5)"
    }

    expect odds(search.lead, search.path) == "1.0000 at (5, 5)"
  })
}

test "opening a round gives just what its trial showed" with scenarios {
  with_server(() => {
    search = ready_for_trials()
    conditions = Conditions {
      currents: [flowing(100, 250)],
      forecast: [flowing(300, 500)],
      boat: lookout_from(0, 0, 300),
    }

    trial = search.trial(conditions)
    expect trial.int_at("round.sweeps.size") > 0
    expect search.open_next(conditions).body == trial.json_at("round")
    expect search.lead.get("{search.path}/map").body == trial.json_at("map")
    expect search.trial(conditions).int_at("round.number") == 3
  })
}

test "a trial takes in the sweeps so far, and leaves the round open for more" with scenarios {
  with_server(() => {
    (search, bo) = (ready_for_trials(), sign_up("bo"))
    _ = add_pilot(search.lead, search.path, "bo")
    tide = drifting([flowing(200, 500)])
    expect odds_in(search.trial(tide).json_at("map")) == "0.5000 at (5, 5), 0.5000 at (11, 5)"

    flown = json.encode(Report { other: [flight_over(just(5, 5), 0)] })
    expect report(bo, search.path, flown).status() == 204
    expect odds_in(search.trial(tide).json_at("map")) == "0.8333 at (5, 5), 0.1667 at (11, 5)"
  })
}

test "anyone on the team may ask for a trial, and nobody else" with scenarios {
  with_server(() => {
    (search, bo, cy) = (ready_for_trials(), sign_up("bo"), sign_up("cy"))
    seat = add_pilot(search.lead, search.path, "bo")
    (route, body) = ("{search.path}/trial", json.encode(just_in_time()))
    trial = bo.post(route, body)
    expect trial.status() == 200 and trial.body == search.trial(just_in_time()).body
    expect bo.post("{search.path}/rounds/1/next", body).status() == 403

    expect search.lead.delete(seat).status() == 204
    for outsider in [bo, cy] {
      expect outsider.post(route, body).status() == 404
      expect outsider.post(route, body.replace("surface", "sky")).status() == 404
    }

    expect anonymous().post(route, body).status() == 401
  })
}

test "a trial refuses a bad body just as opening a round does" with scenarios {
  with_server(() => {
    search = ready_for_trials()
    good = json.encode(just_in_time())
    bad: List<(Text, Text)> = [
      (json.encode(Conditions { ..just_in_time(), forecast: [flowing(199, 500)] }), "forecast"),
      (json.encode(drifting([Period { minutes: 200, flows: Map() }])), "currents[0].flows"),
      (good.replace(`"surface":60`, `"sky":60`), "boat.equipment[0].detects"),
      (
        good.replace(`"minutes_per_cell":12`, `"minutes_per_cell":0`),
        "boat.equipment[0].minutes_per_cell",
      ),
    ]

    for (body, field) in bad {
      refusal = search.lead.post("{search.path}/trial", body)
      expect refusal.status() == 400 and refusal.text_at("field") == field
      expect refusal.body == search.lead.post("{search.path}/rounds/1/next", body).body
    }
  })
}

test "there's no trial until round 1 has opened" with scenarios {
  with_server(() => {
    (ann, bo, path) = divided_team()
    (route, body) = ("{path}/trial", conditions("[]"))
    for pilot in [ann, bo] {
      refusal = pilot.post(route, body)
      expect refusal.status() == 409 and refusal.text_at("error") == "sealed"
    }

    expect bo.post(route, body.replace("bottom", "botom")).text_at("field")
      == "boat.equipment[0].detects"
    expect bo.put("{path}/opinion", sure_of("bottom", 3, 2)).status() == 204

    // This closing stops short of round 1.
    prying = ann.with_header("idempotency-key", "used")
    _ = open_search(prying)
    expect close(prying, path).text_at("error") == "key_reused"
    expect ann.post(route, body).text_at("error") == "sealed"

    expect close(ann, path).status() == 201 and bo.post(route, body).status() == 200
  })
}

test "a trial that races with a report and the next round shows one moment, and disturbs neither"
    with scenarios {
  with_server(() => {
    (search, tide) = (ready_for_trials(), drifting([flowing(200, 500)]))
    replies = simulate(only: [], () => tasks.map_index(3, i => {
      if i < 2 { return search.trial(tide) }
      expect search.report([flight_over(just(5, 5), 0)]).status() == 204
      search.open_next(tide)
    }))

    moments: List<(Int, Text)> = [
      (2, "0.5000 at (5, 5), 0.5000 at (11, 5)"),
      (2, "0.8333 at (5, 5), 0.1667 at (11, 5)"),
      (3, "0.8333 at (5, 5), 0.1667 at (17, 5)"),
    ]

    for trial in replies[..2] {
      expect moments.has((trial.int_at("round.number"), odds_in(trial.json_at("map"))))
    }

    expect replies[2].status() == 201 and odds(search.lead, search.path) == moments[1].1
  })
}

test "trials don't use up rounds, and there's none of a round that couldn't open" with scenarios {
  with_server(() => {
    search = ready_for_trials()
    for number in 2..=200 {
      expect search.trial(drifting([])).int_at("round.number") == number
      expect search.open_next(drifting([])).int_at("number") == number
    }

    refusal = search.trial(drifting([]))
    expect refusal.status() == 409 and refusal.text_at("error") == "too_many_rounds"
    expect search.open_next(drifting([])).status() == 409

    unforecast = Conditions { ..just_in_time(), forecast: [flowing(199, 500)] }
    expect search.trial(unforecast).text_at("field") == "forecast"
    expect search.open_next(unforecast).text_at("field") == "forecast"
  })
}

test "a trial neither repeats an answer for an idempotency key, nor uses one up" with scenarios {
  with_server(() => {
    plain = ready_for_trials()
    search = Adrift { ..plain, lead: plain.lead.with_header("idempotency-key", "k") }
    expect search.trial(drifting([])).int_at("round.number") == 2
    expect search.open_next(just_in_time()).status() == 201
    expect search.trial(drifting([])).int_at("round.number") == 3
  })
}

// The search in README.md, with both of its opinions sealed.
fn readme_search() -> Adrift {
  (ann, bo) = (sign_up("ann"), sign_up("bo"))
  path = open_wide_search(ann)
  _ = add_pilot(ann, path, "bo")
  anns = `
    {"beliefs": [
      {"scenario": "surface", "weight": 3, "marks": [{"area": {"west": 5, "east": 9, "south": 4, "north": 7}}]},
      {"scenario": "bottom", "weight": 1, "marks": [{"area": {"west": 4, "east": 10, "south": 3, "north": 8}}]}
    ]}
    `
  bos = `
    {"beliefs": [{"scenario": "bottom", "weight": 1, "marks": [
      {"area": {"west": 7, "east": 8, "south": 5, "north": 6}, "weight": 4},
      {"area": {"west": 2, "east": 2, "south": 9, "north": 9}, "weight": 1}
    ]}]}
    `
  expect ann.put("{path}/opinion", anns).status() == 204
  expect bo.put("{path}/opinion", bos).status() == 204
  Adrift { lead: ann, path }
}

const readme_conditions = `
  {
    "currents": [{"minutes": 720, "flows": {"surface": {
      "east_mm_s": 110, "north_mm_s": 40,
      "patches": [{"area": {"west": 12, "east": 19, "south": 0, "north": 11}, "east_mm_s": 20, "north_mm_s": -60}]
    }}}],
    "forecast": [
      {"minutes": 240, "flows": {"surface": {"east_mm_s": 150, "north_mm_s": 30}}},
      {"minutes": 240, "flows": {"surface": {"east_mm_s": -90, "north_mm_s": 10}}}
    ],
    "boat": {
      "home": {"column": -5, "row": 0}, "knots": 9.5, "minutes": 480,
      "equipment": [
        {"name": "sonar", "minutes_per_cell": 25, "detects": {"bottom": 80}},
        {"name": "lookout", "minutes_per_cell": 8, "detects": {"surface": 60}}
      ]
    }
  }
  `

fn described(sweep: json.Node) -> Text {
  (column, row) = (sweep.at("cell").at("column").int(), sweep.at("cell").at("row").int())
  (from, to) = (sweep.at("start_minute").int(), sweep.at("end_minute").int())
  "{sweep.at("equipment").text()} at ({column}, {row}) from {from} to {to}"
}

test "the search in README.md gets a known plan, with its forecast and without" with scenarios {
  (has_forecast, last_row, home_minute, chance) =
    each((true, 7, 476, 0.6074), (false, 5, 474, 0.6283))
  with_server(() => {
    var given = json.decode<Conditions>(readme_conditions)
    if not has_forecast { given.forecast = [] }

    round = json.parse(readme_search().close(given).body)
    sweeps = round.at("sweeps").items().map(sweep => described(sweep))
    expect sweeps.size == 21 and sweeps.count(sweep => sweep.starts_with("sonar")) == 5
    expect sweeps[0] == "sonar at (2, 9) from 39 to 64"
    expect sweeps[20] == "lookout at (11, {last_row}) from 408 to 416"
    expect round.at("home_minute").int() == home_minute
    expect round.at("chance").float().is_near(chance, 1e-4)
  })
}

test "overlapping sweeps of a square's quarters count within their round, and not in the next"
    with scenarios {
  with_server(() => {
    search = afloat_or_sunk(5)
    diagonal = Conditions { ..drifting([]), forecast: [flowing(100, 500, 500)] }
    expect search.close(diagonal).status() == 201

    // At minute 50, the surface's square lies over the four cells from (6, 6) to (7, 7).
    sweeps: List<(Text, Area, Percent, F64)> = [
      ("a", Area { west: 6, east: 6, south: 6, north: 7 }, 80, 0.375),
      ("b", Area { west: 6, east: 7, south: 6, north: 6 }, 50, 0.3103),
      ("c", Area { west: 6, east: 7, south: 6, north: 7 }, 60, 0.1525),
      ("d", just(7, 7), 90, 0.0826),
    ]

    for (name, area, percent, left) in sweeps {
      sweep = OtherSweep { ..flight_over(area, 50, "surface", percent), name }
      expect search.report([sweep]).status() == 204
      expect search.surface_probability().is_near(left, 1e-4)
    }

    first_round = search.lead.get("{search.path}/rounds/1").body
    expect search.open_next(drifting([])).status() == 201
    again = OtherSweep { ..flight_over(just(5, 5), 0, "surface", 50), name: "a", minute: none }
    body = json.encode(Report { other: [again] })
    expect search.lead.post("{search.path}/rounds/2/empty-sweeps", body).status() == 204
    expect search.surface_probability().is_near(0.0431, 1e-4)
    expect search.lead.get("{search.path}/rounds/1").body == first_round
  })
}

test "the likeliest cells that tie are listed row by row, from the southwest" with scenarios {
  with_server(() => {
    ann = sign_up("ann")
    path = open_wide_search(ann)
    mark = Mark { area: Area { west: 2, east: 5, south: 1, north: 3 } }
    opinion = Opinion { beliefs: [Belief { scenario: "bottom", weight: 1, marks: [mark] }] }
    expect ann.put("{path}/opinion", json.encode(opinion)).status() == 204
    expect close(ann, path).status() == 201

    map = json.parse(ann.get("{path}/map").body)
    cells = map.at("likeliest").items().map(likely => likely.at("cell").decode<Cell>())
    expect cells.map(cell => Int(cell.column)) == [2, 3, 4, 5, 2, 3, 4, 5, 2, 3]
    expect cells.map(cell => Int(cell.row)) == [1, 1, 1, 1, 2, 2, 2, 2, 3, 3]
  })
}

test "two pieces of equipment with the same name leave the search open" with scenarios {
  with_server(() => {
    search = afloat_or_sunk(5)
    var twins = just_in_time()
    twins.boat.equipment = twins.boat.equipment + twins.boat.equipment
    refusal = search.close(twins)
    expect refusal.status() == 400 and refusal.text_at("field") == "boat.equipment[1].name"
    expect search.revise(6).status() == 204
  })
}

test "a member's searches come in pages of a size that they choose" with scenarios {
  with_server(() => {
    ann = sign_up("ann")
    paths = List.filled_by(3, _ => open_wide_search(ann))
    first = ann.get("/searches?limit=2")
    second = ann.get("/searches?limit=2&from={first.text_at("next").percent_encode()}")
    expect first.int_at("searches.size") == 2 and second.int_at("searches.size") == 1
    expect not second.contains(`"next"`)

    ids = [
      first.text_at("searches.0.id"),
      first.text_at("searches.1.id"),
      second.text_at("searches.0.id"),
    ]
    expect ids.map(id => "/searches/{id}").sorted() == paths.sorted()
    for limit in [0, 201] {
      refusal = ann.get("/searches?limit={limit}")
      expect refusal.status() == 400 and refusal.text_at("field") == "limit"
    }
  })
}

test "logging out ends the session, and logging in again shows the same searches" with scenarios {
  with_server(() => {
    ann = sign_up("ann")
    path = open_wide_search(ann)
    expect ann.post("/logout", "").status() == 204 and ann.get("/searches").status() == 401

    back = as_user("ann").with_login(send_login(anonymous(), "/login", "ann"))
    expect "/searches/{back.get("/searches").text_at("searches.0.id")}" == path
  })
}

fn with_deep_drift(search: Str) -> Text {
  search.replace(`{"name": "bottom"`, `{"name": "deep", "drifts": true}, {"name": "bottom"`)
}

fn some_scenarios() -> List<Text> {
  certain = sim.one_of(scenario_names)
  scenario_names.filter(name => name == certain or Sim.below(2) == 1)
}

fn any_detection() -> Detection {
  Map.of(some_scenarios(), name => (name, 99 - Sim.below(100)))
}

// A search on the server, and what it should hold.
data Mirrored {
  path: Text,
  model: PlainMap,
  number: Int = 0,
  equipment: List<Equipment> = [],
  reported: Set<Text> = Set(),
  forecast_minutes: Int = 0,
  tolerance: F64 = 1e-9,
}

// Each pilot may revise their opinion, and the lead may have none.
fn mirrored_search(team: [TestClient]) -> Mirrored {
  path = "/searches/{team[0].post("/searches", with_deep_drift(small_search)).text_at("id")}"
  for name in ["bo", "cy"] { _ = add_pilot(team[0], path, name) }

  var opinions = Map<Int, Opinion>()
  for _ in 0..=Sim.below(5) {
    pilot = Sim.below(3)
    opinion = Opinion { beliefs: some_scenarios().map(name => any_belief(name)) }
    expect team[pilot].put("{path}/opinion", json.encode(opinion)).status() == 204
    opinions[pilot] = opinion
  }

  Mirrored { path, model: PlainMap(opinions.values()) }
}

// The pilot tries it out first.
fn Mirrored.open_round(edit self, lead: TestClient, pilot: TestClient) {
  var tide = Period { minutes: 600, flows: Map() }
  for name in ["deep", "surface"] {
    // A far move leaves only some of the grid's cells close enough to be followed.
    moves: List<Int> = if Sim.below(6) == 5 { [0, 52, -52] } else { [0, 1, -1] }
    (east, north) = (sim.one_of(moves), sim.one_of(moves))
    tide.flows[name] = Flow { east_mm_s: 50 * east, north_mm_s: 50 * north }
    @model.carry(name, east, north)
  }

  var forecast = List<Period>()
  @model.forecast = Map()
  if Sim.below(2) == 1 {
    @tolerance = 1e-4  // A share is rounded to millionths, of which a sweep may leave a hundredth.
    forecast.push(Period { minutes: 200, flows: Map() })
    for name in ["deep", "surface"] {
      (east, north) = (sim.one_of([1, -1, 0, 2]), sim.one_of([0, 1, -1]))
      forecast[0].flows[name] = Flow { east_mm_s: 300 * east, north_mm_s: 300 * north }
      @model.forecast[name] = (east, north)
    }
  }

  @forecast_minutes = 200 * forecast.size
  @equipment = ["sonar", "radio"].map(name => Equipment {
    name,
    minutes_per_cell: 20,
    detects: any_detection(),
  })

  route = if @number == 0 { "{@path}/close" } else { "{@path}/rounds/{@number}/next" }
  body = json.encode(Conditions { currents: [tide], forecast, boat: boat_with(200, @equipment) })
  (trial, round) = (pilot.post("{@path}/trial", body), lead.post(route, body))
  expect round.status() == 201
  if @number == 0 {
    expect trial.text_at("error") == "sealed"
  } else {
    expect trial.json_at("round") == round.body
    expect trial.json_at("map") == pilot.get("{@path}/map").body
  }

  @number += 1
  @reported = Set()
}

// The report may repeat a sweep, or name one that the plan lacks, and then none of it counts.
fn Mirrored.report(edit self, pilot: TestClient) {
  report = Report {
    proposed: List.filled_by(1 + Sim.below(2), _ => 1 + Sim.below(6)),
    other: List.filled_by(Sim.below(3), _ => {
      minute = Sim.below(@forecast_minutes + 1)
      OtherSweep {
        name: "flight {Sim.below(6)}",
        area: any_area(),
        detects: any_detection(),
        minute,
      }
    }),
  }

  shown = pilot.get("{@path}/rounds/{@number}")
  status = pilot.post("{@path}/rounds/{@number}/empty-sweeps", json.encode(report)).status()
  var after = copy self
  expect status == after.take_report(report, shown)
  if status == 204 { self = after }
}

// Returns the status that the report should get. It goes by the sweeps that the pilot was shown.
fn Mirrored.take_report(edit self, report: Report, shown: Reply) -> Int {
  for number in report.proposed {
    if number > shown.int_at("sweeps.size") { return 400 }
    if not @reported.add("sweep {number}") { return 409 }
    sweep = "sweeps.{number - 1}"
    cell = just(shown.int_at("{sweep}.cell.column"), shown.int_at("{sweep}.cell.row"))
    minute = (shown.int_at("{sweep}.start_minute") + shown.int_at("{sweep}.end_minute")) / 2
    for item in @equipment {
      if item.name == shown.text_at("{sweep}.equipment") {
        @model.sweep(cell, item.detects, minute)
      }
    }
  }

  for sweep in report.other {
    if not @reported.add(sweep.name) { return 409 }
    @model.sweep(sweep.area, sweep.detects, sweep.minute else 0)
  }

  204
}

fn Mirrored.is_about(self, shown: json.Node, probability: F64) -> Bool {
  shown.float().is_near(probability, @tolerance) and (shown.float() > 0.0) == (probability > 0.0)
}

fn Mirrored.expect_same_map(self, pilot: TestClient) {
  map = json.parse(pilot.get("{@path}/map").body)
  var combined = List.filled(12, 0.0)
  for i, name in scenario_names {
    layer = map.at("scenarios").item(i)
    cells = List.filled_by(12, at => @model.in_cell(name, at % 4, at / 4))
    expect layer.at("name").text() == name
    expect @is_about(layer.at("off_grid"), @model.off_grid(name))
    expect @is_about(layer.at("probability"), cells.sum() + @model.off_grid(name))
    for at, probability in cells {
      expect @is_about(layer.at("rows").item(at / 4).item(at % 4), probability)
      combined[at] += probability
    }
  }

  for at, probability in combined {
    expect @is_about(map.at("rows").item(at / 4).item(at % 4), probability)
  }

  ranked = combined.filter(probability => probability > 0.0).sorted_by(probability => -probability)
  expect map.at("likeliest").items().count() == min(ranked.size, 10)
  for rank, probability in ranked.first_items(10) {
    likely = map.at("likeliest").item(rank)
    at = likely.at("cell").at("row").int() * 4 + likely.at("cell").at("column").int()
    expect @is_about(likely.at("probability"), probability)
    expect @is_about(likely.at("probability"), combined[at])
  }
}

fn Mirrored.expect_same_map_later(self, pilot: TestClient) {
  minute = Sim.below(@forecast_minutes + 1)
  map = json.parse(pilot.get("{@path}/map?minute={minute}").body)
  for i, name in scenario_names {
    for at in 0..12 {
      shown = map.at("scenarios").item(i).at("rows").item(at / 4).item(at % 4).float()
      expect shown.is_near(@model.in_area(name, just(at % 4, at / 4), minute), @tolerance)
    }
  }
}

test "two searches each agree with a plain model, from opinions to their last sweeps" (
  _seed: sim.Seed,
) with scenarios {
  set_time_limit(2m)
  with_server(() => {
    team = [sign_up("ann"), sign_up("bo"), sign_up("cy")]
    var searches = [mirrored_search(team), mirrored_search(team)]
    for _ in 0..12 {
      edit search = searches[Sim.below(2)]
      if search.number == 0 or Sim.below(4) == 3 {
        search.open_round(team[0], team[Sim.below(3)])
      } else {
        search.report(team[Sim.below(3)])
      }

      if Sim.below(12) == 11 {
        kill()
        start([])
      }

      search.expect_same_map(team[Sim.below(3)])
      search.expect_same_map_later(team[0])
    }
  })
}

// One team, for the two tests below, which find every route by themselves. They know a leak by the
// team's name, so that's put in a scenario's.
fn set_up_team(name: Str) -> Customer {
  (lead, pilot, spare) = (sign_up(name), sign_up("{name}pilot"), sign_up("{name}spare"))
  sunk = "{name} sank"
  search = with_deep_drift(small_search).replace("bottom", sunk)
  paths = List.filled_by(2, _ => {
    path = "/searches/{lead.post("/searches", search).text_at("id")}"
    _ = add_pilot(lead, path, "{name}pilot")
    expect lead.put("{path}/opinion", sure_of(sunk, 1, 0)).status() == 204
    expect pilot.put("{path}/opinion", sure_of("surface", 0, 0)).status() == 204
    path
  })

  // Each list and map has two items, so that a route is caught if it only checks the first.
  two_flows =
    one_cell_east.replace(`"surface"`, `"deep": {"east_mm_s": 0, "north_mm_s": 0}, "surface"`)
  body = conditions(two_flows).replace(`"bottom"`, `"deep": 10, "bottom"`).replace("bottom", sunk)
  forecast = two_flows.replace("60", "80").replace("500", "50")
  with_forecast = body.replace(`"boat"`, `"forecast": ` + forecast + `, "boat"`)
  wide_flight =
    flight.replace(`"surface"`, `"deep": 10, "surface"`).replace(`"area"`, `"minute": 30, "area"`)

  // This doesn't have the team's name, so that it can only be in the reply if it was stored.
  patch = json.encode(Patch { area: just(1, 1), east_mm_s: 20, north_mm_s: 0 })
  tried = with_forecast
    .replace(sunk, "surface")
    .replace(`"north_mm_s": 0`, "\"north_mm_s\": 0, \"patches\": [{patch}, {patch}]")

  closed = paths[0]
  spare_seat = add_pilot(lead, closed, "{name}spare")
  expect lead.post("{closed}/close", with_forecast).status() == 201
  expect report(lead, closed, `{"proposed": [1, 2]}`).status() == 204
  expect report(pilot, closed, wide_flight).status() == 204
  expect pilot.post("{closed}/trial", tried).status() == 200
  expect lead.post("{closed}/rounds/1/next", with_forecast).status() == 201
  expect pilot.get("{closed}/map?minute=30").status() == 200
  expect lead.get("{closed}/rounds/1").status() == 200

  Customer { people: [lead, pilot], leavers: [(spare, lead.new_request("DELETE", spare_seat, ""))] }
}

test "each route keeps teams apart" with scenarios {
  set_time_limit(5m)

  // Accounts belong to no team, so a lead may name any member as a pilot.
  access_test.run(with_server, set_up_team, [:shared_input("POST /searches/:id/pilots", "name")])
}

test "no sequence of requests breaks a rule" (seed: request_search.Seed) with scenarios {
  set_time_limit(5m)
  request_search.run(with_server, seed, set_up_team)
}
