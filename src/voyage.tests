import ./samples { boat_with, small_grid }

test "a leg is a straight line, rounded up to whole minutes" {
  // At 6 knots, 1,800 m take 9.7 minutes, and 9,000 m take 48.6.
  (column, row, minutes) = each((0, 0, 0), (1, 0, 10), (0, -1, 10), (1, 1, 14), (-3, 4, 49))
  boat = boat_with(60)
  expect boat.travel_minutes(small_grid, boat.home, Position { column, row }) == minutes
}

test "the longest leg at the lowest speed doesn't overflow" {
  boat = Boat { ..boat_with(60), knots: 0.1 }
  grid = Grid { ..small_grid, cell_meters: 100_000 }
  from = Position { column: -10_000, row: -10_000 }
  expect boat.travel_minutes(grid, from, Position { column: 10_000, row: 10_000 }) == 916_337_082
}

test "a sweep that fits to the minute is taken" {
  var voyage = Voyage(boat_with(50), small_grid)
  cell = Cell { column: 1, row: 0 }
  expect voyage.add(cell, 0)
  expect voyage.sweeps == [Sweep { cell, equipment: 0, start_minute: 10, end_minute: 40 }]
  expect voyage.home_minute == 50
}

test "a sweep is refused if there's no time to get home" {
  var voyage = Voyage(boat_with(49), small_grid)
  expect not voyage.add(Cell { column: 1, row: 0 }, 0)
  expect voyage.sweeps.is_empty() and voyage.home_minute == 0
}

test "the boat may wait for a sweep, but that counts toward its minutes" {
  var voyage = Voyage(boat_with(100), small_grid)
  cell = Cell { column: 1, row: 0 }
  expect voyage.add(cell, 0, earliest: 5) and voyage.sweeps[0].start_minute == 10
  expect not voyage.add(cell, 0, earliest: 61)
  expect voyage.add(cell, 0, earliest: 60) and voyage.home_minute == 100
}
