// Runs the built server on the largest grid with a forecast, where its planner is short of time and
// memory, and checks that its plans are still good.
import exec
import random { Rng }
import web
import /src/boat { Boat, Equipment, SweepMinutes }
import /src/currents { Flow, Period, PeriodMinutes, Speed }
import /src/grid { Area, CellMeters, Grid, Position }
import /src/opinion { Belief, Mark, Opinion, Weight }
import /src/search { Scenario }
import ./support/bodies { Conditions, NewSearch, everywhere, just, sink }
import ./support/built_server { Round, open_round, open_search, sign_in, start, try_out }

fn belief(scenario: Str, weight: Weight, areas: [Area]) -> Belief {
  Belief { scenario, weight, marks: areas.map(area => Mark { area }) }
}

fn lookout(minutes_per_cell: SweepMinutes) -> Equipment {
  Equipment { name: "lookout", minutes_per_cell, detects: Map.of_pairs([("surface", 60)]) }
}

fn sonar(scenarios: [Text]) -> Equipment {
  Equipment { name: "sonar", minutes_per_cell: 25, detects: Map.of(scenarios, name => (name, 80)) }
}

fn surface_flow(minutes: PeriodMinutes, flow: Flow) -> Period {
  Period { minutes, flows: Map.of_pairs([("surface", flow)]) }
}

// It runs east and west by turns.
fn tide(periods: Int, minutes: PeriodMinutes, speed: Speed) -> List<Period> {
  List.filled_by(periods, at => {
    surface_flow(minutes, Flow {
      east_mm_s: if at % 2 == 0 { speed } else { -speed },
      north_mm_s: 0,
    })
  })
}

// A search that's ready for trials, in which only "surface" drifts.
data Search { api: read web.Client, id: Text }

fn Search.new(api: web.Client, cell_meters: CellMeters, beliefs: [Belief]) -> Search {
  scenarios =
    beliefs.map(belief => Scenario { name: belief.scenario, drifts: belief.scenario == "surface" })
  search = NewSearch { grid: Grid { columns: 100, rows: 100, cell_meters }, scenarios }
  id = open_search(api, search, Opinion { beliefs })
  moored = Boat {
    home: Position { column: 0, row: 0 },
    knots: 1,
    minutes: 0,
    equipment: [lookout(1)],
  }

  _ = open_round(api, id, 1, Conditions { boat: moored })
  Search { api, id }
}

fn Search.chance(self, forecast: [Period], boat: Boat) -> F64 {
  try_out(@api, @id, Conditions { forecast, boat }).round.decode<Round>().chance
}

fn Search.expect_at_least(self, least: F64, forecast: [Period], boat: Boat) {
  chance = @chance(forecast, boat)
  if chance >= least { return }

  Log.line("{boat.minutes} minutes get {chance}, and should get {least}")
  panic("a plan is poor")
}

fn far_cell_in_a_tide(api: web.Client) {
  beliefs = [belief("surface", 1, [everywhere]), belief("bottom", 9, [just(80, 80)])]
  home = Position { column: 0, row: 0 }
  slow = Boat { home, knots: 6, minutes: 2880, equipment: [lookout(2), sonar(["bottom"])] }
  Search(api, 2000, beliefs).expect_at_least(0.85, tide(8, 360, 250), slow)
  fast = Boat { home, knots: 10, minutes: 4320, equipment: [lookout(3), sonar(["bottom"])] }
  Search(api, 5000, beliefs).expect_at_least(0.85, tide(12, 360, 500), fast)
}

fn more_minutes_in_fast_water(api: web.Client) {
  others = List.filled_by(7, at => "case {at}")
  beliefs = others.map(name => belief(name, 1, [everywhere]))
  search = Search(api, 100, [belief("surface", 63, [just(10, 50)])] + beliefs)
  (home, equipment) = (Position { column: 10, row: 50 }, [lookout(8), sonar(others)])
  for minutes in [720, 1440, 2880, 10_080] {
    search.expect_at_least(0.8, tide(1, minutes, 1000), Boat {
      home,
      knots: 10,
      minutes,
      equipment: copy equipment,
    })
  }
}

fn any_spot(edit rng: Rng) -> Area {
  (west, south, size) = (rng.below(96), rng.below(96), rng.below(3))
  Area { west, east: west + size, south, north: south + size }
}

// A boat could sail any plan that it would get with less equipment or fewer minutes.
fn no_far_worse_than_lesser_boats(api: web.Client, edit rng: Rng) {
  sunk = List.filled_by(rng.between(3, 7), at => "case {at}")
  beliefs = sunk.map(name => belief(name, 1, [any_spot(edit rng), everywhere]))
  afloat = belief("surface", rng.between(5, 30), [any_spot(edit rng), any_spot(edit rng)])
  search = Search(api, rng.between(100, 300), [afloat] + beliefs)
  forecast = tide(28, 360, rng.between(500, 2000))
  boat = Boat {
    home: Position { column: rng.below(100), row: rng.below(100) },
    knots: 6,
    minutes: 1440 * rng.between(2, 7),
    equipment: [lookout(rng.between(1, 8)), sonar(sunk)],
  }

  lesser_boats = boat.equipment.map(item => Boat { ..boat, equipment: [item] })
    + [Boat { ..boat, minutes: boat.minutes / 4 }]
  best = lesser_boats.map(lesser => search.chance(forecast, lesser)).max() else 0.0
  search.expect_at_least(best - 0.1, forecast, boat)
}

// An even map is gathered in 9 minutes, just in time for a sweep of (50, 50) by a boat that sails
// straight there, and is then carried off. That sweep covers a quarter of every square.
fn as_good_as_one_sweep(api: web.Client, edit rng: Rng) {
  home = Position { column: 50, row: -rng.between(200, 1400) }
  boat = Boat { home, knots: 1, minutes: 10_080, equipment: [lookout(2)] }
  grid = Grid { columns: 100, rows: 100, cell_meters: 100 }
  minute = boat.travel_minutes(grid, home, Position { column: 50, row: 50 }) + 1
  forecast = tide(1, minute - 9, 0) + [surface_flow(9, sink)] + tide(1, 10_080 - minute, 10_000)
  search = Search(api, 100, [belief("surface", 1, [everywhere])])
  search.expect_at_least(0.25 * 0.6 - 0.01, forecast, boat)
}

fn main() {
  server = start()
  api = sign_in("/join", 2m)

  far_cell_in_a_tide(api)
  more_minutes_in_fast_water(api)
  var rng = random.new(29)
  for _ in 0..4 { no_far_worse_than_lesser_boats(api, edit rng) }
  for _ in 0..4 { as_good_as_one_sweep(api, edit rng) }
  _ = exec.stop(server, :term, 10s)
}
