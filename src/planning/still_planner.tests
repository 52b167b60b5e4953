import random
import sim
import ../boat { Equipment }
import ../grid { Area, Position, center_of }
import ../samples {
  all_of, any_lure, around, boat_with, lesser_boats, lookout, map_with, marked, nowhere, only_at,
  sonar,
}
import ../search_map { Mass }

test "each cell is swept with equipment that can detect what may be there" {
  proposed = plan(map_with(only_at(1, 50), only_at(2, 50)), boat_with(200, [sonar, lookout]))
  used = Set.of(proposed.sweeps.map(sweep => (sweep.cell.column, sweep.equipment)))
  expect used.size == 2 and used.has((1, 1)) and used.has((2, 0))
}

test "a second sweep of a cell only counts what the first would miss" {
  proposed = plan(map_with(nowhere, only_at(1, 100)), boat_with(80))
  expect proposed.sweeps.size == 2 and proposed.home_minute == 80
  expect proposed.chance == 0.75 + 0.25 * 0.75
}

test "the boat stays home if it can reach nothing that it could detect" {
  (map, minutes) = each(
    (map_with(nowhere, only_at(1, 100)), 49),
    (map_with(nowhere, only_at(0, 100)), 0),
    (map_with(only_at(1, 100), nowhere), 600),
  )
  proposed = plan(map, boat_with(minutes))
  expect proposed.sweeps.is_empty() and proposed.home_minute == 0 and proposed.chance == 0.0
}

test "the boat comes home early once a cell is swept out" {
  // Each sweep leaves a quarter, so the eleventh would have under a millionth of the first's
  // chance.
  expect plan(map_with(nowhere, only_at(1, 100)), boat_with(6000)).sweeps.size == 10
}

test "a long trip to rich cells beats lingering near home" {
  grid = Grid { columns: 40, rows: 1, cell_meters: 1800 }
  sunk: List<Mass> = List.filled_by(40, at => if at < 20 { 1 } else { 6 })
  proposed = plan(map_with(List.filled(40, 0), sunk, grid), boat_with(720))

  // That's 195 minutes out, seven sweeps of 30 with six legs of 10, and 253 minutes back.
  expect proposed.sweeps.map(sweep => sweep.cell.column) == [20, 21, 22, 23, 24, 25, 26]
  expect proposed.home_minute == 718
}

// The largest grid, with some odds everywhere, but most afloat near home or sunk in a far area.
fn near_and_far(far: Area, far_weight: Int) -> SearchMap {
  grid = Grid { columns: 100, rows: 100, cell_meters: 10_000 }
  near = Area { west: 0, east: 4, south: 0, north: 4 }
  afloat = marked(grid, [(all_of(grid), 10), (near, 90)])
  map_with(afloat, marked(grid, [(all_of(grid), 45), (far, far_weight)]), grid)
}

fn well_equipped() -> Boat {
  equipment = [
    Equipment { name: "sonar", minutes_per_cell: 120, detects: Map.of_pairs([("bottom", 80)]) },
    Equipment { name: "lookout", minutes_per_cell: 2, detects: Map.of_pairs([("surface", 60)]) },
    Equipment { name: "radio", minutes_per_cell: 1, detects: Map.of_pairs([("surface", 80)]) },
  ]

  Boat { ..boat_with(10_080, equipment), knots: 8 }
}

test "quick equipment doesn't keep the boat from four far cells that have most of the odds" {
  map = near_and_far(Area { west: 80, east: 81, south: 80, north: 81 }, 855)
  expect plan(map, well_equipped()).chance >= 0.72
}

fn expect_no_far_worse_than_lesser_boats(map: SearchMap, boat: Boat) {
  chance = plan(map, boat).chance
  for lesser in lesser_boats(boat) { expect chance >= plan(map, lesser).chance - 0.1 }
}

test "on the largest grid, more equipment or more minutes never make a plan far worse" {
  set_time_limit(5m)
  var rng = random.new(each(0..24))
  (west, south) = (rng.between(70, 82), rng.between(70, 82))
  far = Area { west, east: west + rng.below(3), south, north: south + rng.below(3) }
  var boat = well_equipped()
  boat.equipment[0].minutes_per_cell = rng.between(60, 180)
  expect_no_far_worse_than_lesser_boats(near_and_far(far, rng.between(200, 900)), boat)
}

test "with little time to spare, more equipment or more minutes never make a plan far worse" (
  _seed: sim.Seed,
) {
  set_time_limit(2m)
  (map, boat) = any_lure()
  expect_no_far_worse_than_lesser_boats(map, boat)
}

test "the boat doesn't sweep a rich cell again when that would cost it another" {
  grid = Grid { columns: 40, rows: 12, cell_meters: 1800 }
  (first, second) = (Cell { column: 1, row: 3 }, Cell { column: 38, row: 1 })
  lures = [(Cell { column: 0, row: 0 }, 12), (first, 7), (second, 30)]
  afloat = marked(grid, lures.map(((cell, weight)) => (around(cell, grid), weight)))
  sunk = marked(grid, [(first.area(), 32), (second.area(), 35)])
  boat = boat_with(882, [sonar, Equipment { ..lookout, minutes_per_cell: 2 }])
  expect_no_far_worse_than_lesser_boats(map_with(afloat, sunk, grid), boat)
}

type Few = Int where 0 <= it <= 9
type Nearby = Int where -3 <= it <= 6
type Minutes = Int where 0 <= it <= 400

// At 6 knots, on the small grid.
fn sailing_minutes(from: Position, to: Position) -> F64 {
  cells = F64((to.column - from.column).pow(2) + (to.row - from.row).pow(2)).sqrt()
  cells * 1800.0 / (6.0 * 1852.0) * 60.0
}

test "a plan can be sailed, has the chance that it says, and beats any single sweep" (
  floating: [Few; 12],
  sunk: [Few; 12],
  column: Nearby,
  row: Nearby,
  minutes: Minutes,
) {
  var map = map_with(floating.map(mass => Mass(mass)), sunk.map(mass => Mass(mass)))
  map.layers[0].lost = 1
  home = Position { column, row }
  proposed = plan(map, Boat { ..boat_with(minutes, [lookout, sonar]), home })

  // Here the equipment at each position detects just the scenario at that position.
  (sweep_minutes, detected) = ([10.0, 30.0], [0.5, 0.75])
  var clock = 0.0, position = home
  for sweep in proposed.sweeps {
    swept = Position { column: sweep.cell.column, row: sweep.cell.row }
    clock += sailing_minutes(position, swept) + sweep_minutes[sweep.equipment]
    position = swept
  }

  expect clock + sailing_minutes(position, home) <= F64(minutes)

  var chance = 0.0
  for kind, layer in map.layers {
    for at, mass in layer.cells {
      (cell, prior) = (Cell { column: at % 4, row: at / 4 }, F64(mass) / F64(map.total()))
      passes = proposed.sweeps.count(sweep => sweep.cell == cell and sweep.equipment == kind)
      expect passes == 0 or mass > 0
      chance += prior * (1.0 - (1.0 - detected[kind]).powi(passes))

      round_trip = 2.0 * (sailing_minutes(home, center_of(cell)) + 0.01).ceil()
      if round_trip + sweep_minutes[kind] <= F64(minutes) {
        expect proposed.chance >= prior * detected[kind]
      }
    }
  }

  expect (proposed.chance - chance).abs() < 1e-12
}
