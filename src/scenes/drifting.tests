// How the currents move the map as a round opens, on the grid and outside it.
import server/scenarios { TestClient }
import ../currents { Patch, Period }
import ../grid { Area, Coordinate }
import ../main { with_server }
import ../round { OtherSweep }
import ../round_routes { Conditions }
import ../samples { flowing, just }
import ./helpers {
  SearchClient, divided_team, lookout_from, one_cell_east, open_search, restart, sign_up, sure_of,
  wide_search, with_sonar,
}

// A search on the wide grid, whose one opinion is that the glider floated from a cell of row 5.
fn adrift_from(column: Coordinate, lead: TestClient) -> SearchClient {
  search = open_search(lead, body: wide_search)
  expect search.seal(sure_of("surface", column, 5)).status() == 204
  search
}

// The boat has two hours, from the middle of the grid.
fn after(current: Period) -> Conditions {
  var boat = lookout_from(10, 5, 120)
  boat.equipment[0].minutes_per_cell = 10
  Conditions { currents: [current], boat }
}

test "closing moves the drifting scenario, and not the other" with scenarios {
  with_server(() => {
    (_, _, search) = divided_team()
    _ = search.open_round(1, with_sonar(one_cell_east))
    expect search.get("/map").json_at("rows.0") == "[0,1,0,0]"
  })
}

test "a tide brings back odds that were off the grid when a round opened" with scenarios {
  with_server(() => {
    search = adrift_from(18, sign_up("ann"))
    expect search.open_round(1, after(flowing(200, 500))).status() == 201
    expect search.odds() == "1.0000 off"
    expect search.open_round(2, after(flowing(200, -500))).status() == 201
    expect search.odds() == "1.0000 at (18, 5)"
  })
}

test "odds outside the grid escape a sweep, and come back after a restart" with scenarios {
  with_server(() => {
    search = adrift_from(18, sign_up("ann"))
    expect search.open_round(1, after(flowing(50, 500))).status() == 201
    expect search.odds() == "0.5000 at (19, 5), 0.5000 off"
    area = Area { west: 0, east: 19, south: 0, north: 11 }
    sweep = OtherSweep { name: "flight", area, detects: Map.of_pairs([("surface", 80)]) }
    expect search.report([sweep]).status() == 204
    expect search.odds() == "0.1667 at (19, 5), 0.8333 off"

    restart()
    expect search.open_round(2, after(flowing(100, -500))).status() == 201
    expect search.odds() == "0.1667 at (16, 5), 0.8333 at (17, 5)"
  })
}

test "the share that's over 50 columns out stays off for good" with scenarios {
  with_server(() => {
    search = adrift_from(19, sign_up("ann"))
    expect search.open_round(1, after(flowing(840, 1000))).status() == 201
    expect search.odds() == "1.0000 off"
    expect search.open_round(2, after(flowing(1000, -1000))).status() == 201
    expect search.odds() == "0.6000 at (9, 5), 0.4000 off"
  })
}

test "odds drift on outside the grid, meet its patches, and are swept once they're back"
    with scenarios {
  with_server(() => {
    search = adrift_from(0, sign_up("ann"))
    expect search.open_round(1, after(flowing(100, -500))).status() == 201
    expect search.odds() == "1.0000 off"
    expect search.open_round(2, after(flowing(100, 0, 500))).status() == 201
    expect search.odds() == "1.0000 off"
    expect search.get("/rounds/2").int_at("sweeps.size") == 0

    area = Area { west: 0, east: 0, south: 0, north: 11 }
    slow = Patch { area, east_mm_s: 50, north_mm_s: 0 }
    expect search.open_round(3, after(flowing(200, 500, 0, [slow]))).status() == 201
    expect search.odds() == "0.8500 at (0, 8), 0.1500 off"

    round = search.get("/rounds/3")
    expect round.int_at("sweeps.size") > 0
    for at in 0..round.int_at("sweeps.size") {
      expect round.json_at("sweeps.{at}.cell") == `{"column":0,"row":8}`
    }
  })
}

test "currents that closing accepts may be too long once there are odds outside to follow"
    with scenarios {
  with_server(() => {
    // This is 833,328 steps, and each of the 240 cells may take 833,333.
    slack = Patch { area: just(0, 0), east_mm_s: 0, north_mm_s: 0 }
    longest = with_sonar(List.filled(2, flowing(347_220, 10_000, 0, [slack])))
    ann = sign_up("ann")
    (near, far) = (adrift_from(19, ann), adrift_from(19, ann))
    expect far.open_round(1, longest).status() == 201
    expect far.open_round(2, longest).status() == 201

    expect near.open_round(1, after(flowing(100, 500))).status() == 201
    expect near.odds() == "1.0000 off"
    expect near.open_round(2, longest).text_at("field") == "currents"
    expect near.trial(longest).text_at("field") == "currents"
  })
}
