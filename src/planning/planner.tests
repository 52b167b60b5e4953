// Plans with a forecast. still_planner.tests has those without one.
import sim
import ../boat { Equipment }
import ../currents { PeriodMinutes }
import ../grid { Area, Grid, Position, center_of }
import ../plain_square { Pass, chance_missed }
import ../samples {
  any_flowing, any_lure, boat_with, flowing, forecast_of, lesser_boats, lookout, map_with, nowhere,
  only_at, small_grid, sonar,
}
import ../search { Scenario }
import ../search_map { Layer, Mass, Parcel }
import ../voyage { Sweep }

test "a forecast changes no plan if the boat can detect nothing that it moves" {
  (speed, equipment) = each((500, sonar), (0, lookout))
  (map, boat) =
    (map_with(List.filled_by(12, at => 1 + at % 5), only_at(2)), boat_with(200, [equipment]))
  expect plan(map, forecast_of([flowing(200, speed)]), boat) == still_planner.plan(map, boat)
}

// The water only moves once the boat is home.
fn slack_for(minutes: PeriodMinutes) -> Forecast {
  forecast_of([flowing(minutes, 0), flowing(1, 1)])
}

test "the boat catches odds that cross the grid in a minute" {
  var map = map_with(nowhere, nowhere, Grid { ..small_grid, cell_meters: 100 })
  map.layers[0].nearby = Frozen.of([Parcel { center: Position { column: -3, row: 1 }, mass: 1 }])
  forecast = forecast_of([flowing(500, 0), flowing(500, 10_000)])
  proposed = plan(map, forecast, boat_with(1000, [lookout]))
  expect proposed.sweeps.map(sweep => (sweep.cell.column, sweep.minute())) == [(3, 501)]
  expect proposed.chance.is_near(0.5, 1e-9)
}

test "the boat uses its sonar while it waits for the tide" {
  var map = map_with(nowhere, only_at(0))
  map.layers[0].nearby = Frozen.of([Parcel { center: Position { column: -4, row: 0 }, mass: 100 }])
  proposed = plan(map, forecast_of([flowing(300, 500)]), boat_with(300, [lookout, sonar]))
  expect proposed.sweeps[0].equipment == 1 and proposed.chance > 0.95
}

test "the boat doesn't go out of its way for under a millionth of its best chance" {
  var afloat = only_at(0).map(mass => Mass(mass * 1_000_000))
  afloat[11] = 1
  proposed = plan(map_with(afloat, nowhere), slack_for(900), boat_with(900, [lookout]))

  // Each sweep leaves a half, so the 21st would have under a millionth of the first's chance.
  expect proposed.sweeps.size == 20 and proposed.home_minute == 200
}

test "in still water, a long trip to rich cells still beats lingering near home" {
  grid = Grid { columns: 40, rows: 1, cell_meters: 1800 }
  afloat: List<Mass> = List.filled_by(40, at => if at < 20 { 1 } else { 6 })
  map = map_with(afloat, List.filled(40, 0), grid)
  boat = boat_with(720, [Equipment { ..lookout, minutes_per_cell: 30 }])
  proposed = plan(map, slack_for(720), boat)
  expect proposed.chance >= still_planner.plan(map, boat).chance - 1e-12
}

// The plain model's chance that the sweeps find a glider that begins anywhere in an area, in a
// steady current to the east.
fn plain_chance(sweeps: [Sweep], start: Area, cells_a_minute: F64, detected: F64) -> F64 {
  var found = 0.0
  for row in start.south..=start.north {
    for column in start.west..=start.east {
      found += 1.0 - chance_missed(sweeps.map(sweep => Pass {
        area: sweep.cell.area(),
        center: (
          F64(column) + cells_a_minute * F64((sweep.start_minute + sweep.end_minute) / 2),
          F64(row),
        ),
        detected,
      }))
    }
  }

  found / F64(start.cell_count())
}

test "on a ten-hour trip in a current, aiming ahead more than doubles the chance" {
  grid = Grid { columns: 60, rows: 40, cell_meters: 1000 }
  marked = Area { west: 10, east: 14, south: 14, north: 17 }
  afloat: List<Mass> = List.filled_by(2400, at => if marked.has(grid.cell_at(at)) { 1 } else { 0 })
  map = map_with(afloat, List.filled(2400, 0), grid)
  watch = Equipment { ..lookout, minutes_per_cell: 12, detects: Map.of_pairs([("surface", 60)]) }
  boat = Boat { home: Position { column: 0, row: 5 }, knots: 10, minutes: 600, equipment: [watch] }

  proposed = plan(map, forecast_of([flowing(600, 250)]), boat)
  expect proposed.chance >= 0.6
  expect proposed.chance.is_near(plain_chance(proposed.sweeps, marked, 0.015, 0.6), 1e-5)
  expect plain_chance(still_planner.plan(map, boat).sweeps, marked, 0.015, 0.6)
    .is_near(0.235, 0.005)
}

// Where the center of a cell's square is at a minute, by the map that the team would be shown.
fn center_at(minute: Int, start: Position, scenario: Scenario, forecast: Forecast) -> (F64, F64) {
  var layer = Layer { scenario, cells: nowhere }
  if start.column < 0 {
    layer.nearby = Frozen.of([Parcel { center: start, mass: 1_000_000_000 }])
  } else {
    layer.cells[start.row * 4 + start.column] = 1_000_000_000
  }

  then = forecast.map_at(SearchMap { grid: small_grid, layers: [layer] }, minute)
  parcels = then.layers[0].parcels(small_grid)
  east = parcels.sum(parcel => parcel.mass * parcel.center.column)
  north = parcels.sum(parcel => parcel.mass * parcel.center.row)
  (F64(east) / 1e9, F64(north) / 1e9)
}

test "a plan has the chance that it says, and does as well as any single sweep" (_seed: sim.Seed) {
  var map = map_with(
    List.filled_by(12, _ => 1_000_000 * Sim.below(4)),
    List.filled_by(12, _ => 1_000_000 * Sim.below(2)),
  )
  outside = Position { column: -1 - Sim.below(3), row: Sim.below(3) }
  map.layers[0].nearby = Frozen.of([Parcel { center: outside, mass: 5_000_000 }])
  map.layers[0].lost = 1_000_000

  forecast = forecast_of(List.filled_by(2, _ => any_flowing(40 + Sim.below(40))))
  home = Position { column: Sim.below(6) - 1, row: Sim.below(5) - 1 }
  watch = Equipment { ..lookout, minutes_per_cell: 1 + Sim.below(10) }
  boat = Boat { ..boat_with(forecast.minutes() - Sim.below(80), [watch, sonar]), home }
  proposed = plan(map, forecast, boat)

  // Each parcel is drifted by itself, as a map at a minute is. Here the equipment at each position
  // detects just the scenario at that position.
  (detected, total) = ([0.5, 0.75], F64(map.total()))
  var chance = 0.0
  for kind, layer in map.layers {
    for parcel in layer.parcels(small_grid) {
      passes = proposed.sweeps.filter(sweep => sweep.equipment == kind).map(sweep => Pass {
        area: sweep.cell.area(),
        center: center_at(
          (sweep.start_minute + sweep.end_minute) / 2,
          parcel.center,
          layer.scenario,
          forecast,
        ),
        detected: detected[kind],
      })

      chance += F64(parcel.mass) / total * (1.0 - chance_missed(passes))
    }
  }

  expect proposed.chance.is_near(chance, 1e-5)

  // The planner aims by rounded shares.
  kind = Sim.below(2)
  minutes = boat.equipment[kind].minutes_per_cell
  for start in 0..=boat.minutes - minutes {
    then = forecast.map_at(map, start + minutes / 2)
    for at, mass in then.layers[kind].cells {
      travel = boat.travel_minutes(small_grid, home, center_of(small_grid.cell_at(at)))
      if travel <= start and start + minutes + travel <= boat.minutes {
        expect proposed.chance >= F64(mass) / total * detected[kind] - 1.0 / 255.0
      }
    }
  }
}

test "with little time to spare, more equipment or more minutes never make a plan far worse" (
  _seed: sim.Seed,
) {
  set_time_limit(2m)
  (map, boat) = any_lure()
  forecast = forecast_of([flowing(boat.minutes, 20 - Sim.below(40), 10)])
  chance = plan(map, forecast, boat).chance
  for lesser in lesser_boats(boat) { expect chance >= plan(map, forecast, lesser).chance - 0.1 }
}

test "given time, the boat finds a glider in any part of a square, wherever that has come to rest" (
  _seed: sim.Seed,
) {
  (east, north) = (500 - Sim.below(1000), 500 - Sim.below(1000))
  forecast = forecast_of([flowing(30, east, north), flowing(570, 0)])
  boat = Boat { ..boat_with(600, [lookout]), home: Position { column: 1, row: -3 } }
  passes = plan(map_with(only_at(5), nowhere), forecast, boat).sweeps.map(sweep => Pass {
    area: sweep.cell.area(),
    center: (1.0 + F64(east) / 1000.0, 1.0 + F64(north) / 1000.0),
    detected: 0.5,
  })

  expect chance_missed(passes) < 0.03
}
