import sim
import ./currents { Flow, Patch, Speed }
import ./exact_drift
import ./grid { Area, Coordinate }
import ./samples { all_of, any_area, flowing, just, map_with, small_grid }
import ./search { Scenario }

// Where 1,000 of surface mass ends up, from column 1 of row 1.
fn drifted(periods: [Period]) -> Layer {
  start: List<Mass> = [0, 0, 0, 0, 0, 1000, 0, 0, 0, 0, 0, 0]
  drift(map_with(start, start), periods).layers[0]
}

test "a steady current carries the surface case by its speed and time" {
  expect drifted([]).cells[5] == 1000
  expect drifted([flowing(120, 500, 0)]).cells[7] == 1000
  expect drifted([flowing(60, 0, 500)]).cells[9] == 1000
  expect drifted([flowing(30, -1000, -1000)]).cells[0] == 1000
}

test "part of a cell's move is shared among the cells that it overlaps" {
  expect drifted([flowing(60, 250, 100)]).cells == [0, 0, 0, 0, 0, 400, 400, 0, 0, 100, 100, 0]
}

test "a tide that comes back leaves no smear, even from beyond the edge" {
  expect drifted([flowing(370, 777, -333), flowing(370, -777, 333)]).cells[5] == 1000
}

test "however far a current goes, one that undoes it leads back to the start" {
  grid = Grid { ..small_grid, cell_meters: 1 }
  out = List.filled(7_000, flowing(527_040, 9999, 0))
  back = List.filled(14_000, flowing(263_520, -9999, 0))
  start: List<Mass> = [0, 0, 0, 0, 0, 1000, 0, 0, 0, 0, 0, 0]
  expect drift(map_with(start, start, grid), out + back).layers[0].cells == start
}

test "what crosses an edge is counted as off the grid" {
  half_out = drifted([flowing(90, -500, 0)])
  expect half_out.cells[4] == 500 and half_out.off_grid() == 500
  (east, north) = each((10_000, 0), (-10_000, 0), (0, 10_000), (0, -10_000))
  expect drifted([flowing(527_040, east, north)]).off_grid() == 1000
}

test "odds come back from 50 cells beyond any edge or corner, and no farther" {
  // Each list has the moves that end in the last cells that are followed, and those just past them.
  (columns, rows) = (each(-51, 0, 52, -52, 53), each(-51, 0, 51, -52, 52))
  is_followed = -51 <= columns <= 52 and -51 <= rows <= 51

  // In 200 minutes, each 150 mm/s crosses one cell.
  away = drifted([flowing(200, 150 * columns, 150 * rows)])
  map = SearchMap { grid: small_grid, layers: [away] }
  back = drift(map, [flowing(200, -150 * columns, -150 * rows)]).layers[0]
  expect (back.cells[5], back.off_grid()) == if is_followed { (1000, 0) } else { (0, 1000) }
}

test "only the cells outside the grid that have odds are kept, once each" {
  map = drift(map_with(List.filled(12, 1000), List.filled(12, 0)), [flowing(30, -500, 0)])
  outside = List.filled_by(3, row => Parcel { center: Position { column: -1, row }, mass: 500 })
  expect map.layers[0].nearby.value == outside

  // Column -1 keeps half of its own, and gets half of column 0's.
  further = drift(map, [flowing(30, -500, 0)]).layers[0].nearby.value
  expect further.size == 6
  expect further.all(parcel => parcel.mass == if parcel.center.column == -1 { 750 } else { 250 })
}

test "a fast current can't jump over slack water, and the later patch wins" {
  jet = Patch { area: all_of(small_grid), east_mm_s: 9000, north_mm_s: 0 }
  slack = Patch { area: just(2, 1), east_mm_s: 0, north_mm_s: 0 }
  expect drifted([flowing(600, 0, 0, [jet, slack])]).cells[6] >= 500
  expect drifted([flowing(600, 0, 0, [slack, jet])]).cells[6] == 0
}

test "each drifting scenario goes with its own flow" {
  is_patched = each(false, true)
  northward = Patch { area: all_of(small_grid), east_mm_s: 0, north_mm_s: 500 }
  deep_flows = if is_patched {
    [
      Flow { east_mm_s: 0, north_mm_s: 0, patches: [northward] },
      Flow { east_mm_s: -500, north_mm_s: 0 },
    ]
  } else {
    [Flow { east_mm_s: 0, north_mm_s: 500 }, Flow { east_mm_s: -500, north_mm_s: 0 }]
  }

  // The deep flow changes between the periods, though the surface's doesn't.
  var periods = List.filled(2, flowing(60, 500, 0))
  for at, flow in deep_flows { periods[at].flows["deep"] = flow }

  floating = drifted([])
  deep = Layer { ..floating, scenario: Scenario { name: "deep", drifts: true } }
  moved = drift(SearchMap { grid: small_grid, layers: [floating, deep] }, periods)
  expect moved.layers[0].cells[7] == 1000 and moved.layers[1].cells[8] == 1000
}

type Gentle = Int where -500 <= it <= 500

test "the center of mass moves with the water" (east: Gentle, north: Gentle, is_patched: Bool) {
  patch = Patch { area: all_of(small_grid), east_mm_s: east, north_mm_s: north }
  layer = drifted([if is_patched { flowing(60, 0, 0, [patch]) } else { flowing(60, east, north) }])
  var columns = 0, rows = 0
  for at, mass in layer.cells {
    columns += mass * (at % 4)
    rows += mass * (at / 4)
  }

  // Two halves are each rounded from west to east, and just one from south to north.
  expect (columns - (1000 + 2 * east)).abs() <= 1 and rows == 1000 + 2 * north
}

const wide_grid = Grid { columns: 20, rows: 12, cell_meters: 1000 }

// A patch over some of the wide grid's columns, from its south edge to its north.
fn band(west: Coordinate, east: Coordinate, east_mm_s: Speed, north_mm_s: Speed) -> Patch {
  Patch { area: Area { west, east, south: 0, north: 11 }, east_mm_s, north_mm_s }
}

// Where 1,000 of mass ends up from one of the wide grid's cells, as (column, row, mass).
fn landings(column: Coordinate, row: Coordinate, periods: [Period]) -> List<(Int, Int, Int)> {
  var start: List<Mass> = List.filled(wide_grid.cell_count(), 0)
  start[wide_grid.index_of(Cell { column, row })] = 1000

  var found = List<(Int, Int, Int)>()
  for at, mass in drift(map_with(start, start, wide_grid), periods).layers[0].cells {
    cell = wide_grid.cell_at(at)
    if mass > 0 { found.push((cell.column, cell.row, mass)) }
  }

  found
}

test "slow water holds the glider for as long as it takes to cross" {
  expect landings(2, 5, [flowing(480, 500, 0, [band(5, 5, 50, 0)])]) == [(7, 5, 600), (8, 5, 400)]
  expect landings(8, 5, [flowing(480, -500, 0, [band(5, 5, -50, 0)])]) == [(2, 5, 400), (3, 5, 600)]
  expect landings(2, 1, [flowing(480, 500, 0, [band(5, 5, 50, 300)])]) == [(7, 7, 600), (8, 7, 400)]
}

test "eight periods of an hour lead where one of eight hours does" {
  hours = List.filled(8, flowing(60, 500, 0, [band(5, 5, 50, 0)]))
  expect landings(2, 5, hours) == [(7, 5, 600), (8, 5, 400)]
}

test "in water that all runs east, a longer drift ends further east" {
  slow = [band(5, 5, 50, 0)]
  expect landings(2, 5, [flowing(360, 1000, 0, slow)]) == [(5, 5, 545), (6, 5, 455)]
  expect landings(2, 5, [flowing(450, 1000, 0, slow)]) == [(10, 5, 1000)]
}

test "the glider slides along an edge where two currents meet" {
  expect landings(2, 1, [flowing(480, 500, 100, [band(5, 19, -500, 100)])])
    == [(4, 3, 60), (5, 3, 60), (4, 4, 440), (5, 4, 440)]
}

test "slack water stops the glider at its edge, but not a path that only touches its corner" {
  slack = [Patch { area: just(4, 1), east_mm_s: 0, north_mm_s: 0 }]
  expect landings(2, 1, [flowing(500, 69, 0, slack)]) == [(3, 1, 500), (4, 1, 500)]

  // The band changes no speed, but the time to reach it has to be rounded.
  expect landings(2, 1, [flowing(500, 69, 23, [band(3, 3, 69, 23)] + slack)])
    == landings(2, 1, [flowing(500, 69, 23)])
}

test "currents that spiral into a corner hold the glider there" {
  inward = [
    Patch { area: just(3, 3), east_mm_s: -500, north_mm_s: each(400, 499) },
    Patch { area: just(2, 3), east_mm_s: -500, north_mm_s: -500 },
    Patch { area: just(2, 2), east_mm_s: 500, north_mm_s: -500 },
    Patch { area: just(3, 2), east_mm_s: 500, north_mm_s: 500 },
  ]

  expect landings(3, 3, [flowing(527_040, 0, 0, inward)])
    == [(2, 2, 250), (3, 2, 250), (2, 3, 250), (3, 3, 250)]
}

test "a lap that just touches another corner can leave by it" {
  clockwise = [
    Patch { area: just(1, 1), east_mm_s: -100, north_mm_s: 100 },
    Patch { area: just(1, 2), east_mm_s: 850, north_mm_s: 100 },
    Patch { area: just(2, 2), east_mm_s: 100, north_mm_s: -100 },
    Patch { area: just(2, 1), east_mm_s: -100, north_mm_s: -850 },
  ]

  expect drifted([flowing(627, 50, -300, clockwise)]).off_grid() == 1000
}

test "an error that each tide would magnify tenfold doesn't build up" {
  // It takes 10,000 seconds to leave the band, and then goes 1,300 meters.
  tide = [flowing(210, 500, 0, [band(5, 5, 50, 0)]), flowing(60, -500, 0)]
  expect landings(5, 5, List.filled_by(200, at => tide[at % 2])) == [(5, 5, 1000)]
}

// Round speeds often lead exactly to edges and corners, and mixed scales magnify any error.
fn any_pace() -> Speed {
  if Sim.below(2) == 0 { return sim.one_of([50, 100, 300, 500]) }
  1 + Sim.below(sim.one_of([1000, 30, 10_000]))
}

fn any_speed() -> Speed { any_pace() * sim.one_of([1, -1, 1, -1, 0]) }

// Four patches that go around the corner northeast of the small grid's cell (1, 1).
fn any_whirl() -> List<Patch> {
  spin = sim.one_of([1, -1])
  paces: List<Int> = match Sim.below(3) {
    0 => List.filled_by(8, _ => 400 + Sim.below(200))
    1 => [any_pace(), any_pace()]
    else => [any_pace()]
  }

  [(2, 2, -1, 1), (1, 2, -1, -1), (1, 1, 1, -1), (2, 1, 1, 1)].map(
    ((column, row, east, north)) => Patch {
      area: just(column, row),
      east_mm_s: spin * east * sim.one_of(paces),
      north_mm_s: spin * north * sim.one_of(paces),
    }
  )
}

fn any_period() -> Period {
  (east, north) = (any_speed(), any_speed())
  var patches = List<Patch>()
  for _ in 0..Sim.below(5) {
    (east_mm_s, north_mm_s) = match Sim.below(4) {
      0 => (east.sign() * any_pace(), north.sign() * any_pace())
      1 => (any_speed(), north)
      2 => (east, any_speed())
      else => (any_speed(), any_speed())
    }

    patches.push(Patch { area: any_area(), east_mm_s, north_mm_s })
  }

  if Sim.below(4) == 3 { patches += any_whirl() }
  flowing(1 + Sim.below(sim.one_of([100, 1000])), east, north, patches)
}

fn any_periods() -> List<Period> { List.filled_by(1 + Sim.below(3), _ => any_period()) }

// The promise is a hundredth of a cell. These drifts magnify little, so they have to do much
// better.
fn Point.is_near(self, other: Point) -> Bool {
  (@east - other.east).hypot(@north - other.north) < 1e-6
}

// The small grid's cells, and then some that may be outside it.
fn any_starts() -> List<Position> {
  around = List.filled_by(4, _ => {
    reach = sim.one_of([2, 50])
    Position { column: Sim.below(4 + 2 * reach) - reach, row: Sim.below(3 + 2 * reach) - reach }
  })

  List.filled_by(12, at => Position { column: at % 4, row: at / 4 }) + around
}

test "drift ends where the currents lead, wherever they settle the path" (_seed: sim.Seed) {
  (periods, starts) = (any_periods(), any_starts())
  for at, end in destinations(small_grid, "surface", periods, starts) {
    (east, north) = exact_drift.destination(small_grid, starts[at], periods) else continue
    expect end.is_near(Point { east, north })
  }
}

// Adds a patch that changes nothing, which keeps a period from being joined to its neighbors.
fn reworded(original: Period) -> Period {
  flow = original.flow_of("surface")
  idle = Patch { area: any_area(), east_mm_s: flow.east_mm_s, north_mm_s: flow.north_mm_s }
  flowing(original.minutes, flow.east_mm_s, flow.north_mm_s, [idle] + flow.patches)
}

test "cutting periods into shorter ones changes no path, settled or not" (_seed: sim.Seed) {
  is_reworded = each(false, true)
  periods = any_periods()
  var pieces = List<Period>()
  for whole in periods {
    var left: Int = whole.minutes
    while left > 0 {
      minutes = left - Sim.below(left)
      piece = Period { ..whole, minutes }
      pieces.push(if is_reworded { reworded(piece) } else { piece })
      left -= minutes
    }
  }

  starts = any_starts()
  ends = destinations(small_grid, "surface", periods, starts)
  for at, end in destinations(small_grid, "surface", pieces, starts) {
    expect end.is_near(ends[at])
  }
}

// Water that's the same everywhere moves everything alike, so the order of its periods is free.
test "currents that cancel out change no path, at any scale" (_seed: sim.Seed) {
  is_reworded = each(false, true)
  grid = Grid { ..small_grid, cell_meters: sim.one_of([1, 7, 1800, 100_000]) }
  out = List.filled_by(1 + Sim.below(300), _ => {
    flowing(527_040 - Sim.below(527_040), 10_000 - Sim.below(10_000), Sim.below(10_000) - 10_000)
  })

  back = out.map(earlier => {
    flow = earlier.flow_of("surface")
    flowing(earlier.minutes, -flow.east_mm_s, -flow.north_mm_s)
  })

  (east, north) = (any_speed(), any_speed())
  periods = out + [flowing(1, east, north)] + back
  worded = if is_reworded { periods.map(original => reworded(original)) } else { periods }
  cell_mm = F64(grid.cell_meters * 1000)
  starts = any_starts()
  for at, end in destinations(grid, "surface", worded, starts) {
    expect end.is_near(Point {
      east: F64(starts[at].column) + F64(60 * east) / cell_mm,
      north: F64(starts[at].row) + F64(60 * north) / cell_mm,
    })
  }
}
