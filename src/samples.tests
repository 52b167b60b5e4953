// Values that several modules' tests use.
import sim
import ./boat { Boat, BoatMinutes, Equipment }
import ./currents { Flow, Patch, Period, PeriodMinutes, Speed }
import ./forecast { Forecast }
import ./grid { Area, Cell, Coordinate, Grid, Position, center_of }
import ./opinion { Belief, Mark }
import ./search { Scenario, Search }
import ./search_map { Layer, Mass, SearchMap }

pub const surface = Scenario { name: "surface", drifts: true }
pub const bottom = Scenario { name: "bottom", drifts: false }

// A current of 500 mm/s crosses one of these cells in an hour.
pub const small_grid = Grid { columns: 4, rows: 3, cell_meters: 1800 }

pub fn search_on(grid: Grid) -> Search {
  Search { name: "Unit 412", grid, scenarios: [surface, bottom] }
}

pub fn map_with(floating: [Mass], sunk: [Mass], grid: Grid = small_grid) -> SearchMap {
  SearchMap {
    grid,
    layers: [Layer { scenario: surface, cells: floating }, Layer { scenario: bottom, cells: sunk }],
  }
}

// The small grid's cells, with no odds.
pub const nowhere: List<Mass> = List.filled(12, 0)

pub fn only_at(index: Int, mass: Mass = 100) -> List<Mass> {
  List.filled_by(12, at => if at == index { mass } else { 0 })
}

pub fn just(column: Coordinate, row: Coordinate) -> Area {
  Area { west: column, east: column, south: row, north: row }
}

pub fn all_of(grid: Grid) -> Area {
  Area { west: 0, east: grid.columns - 1, south: 0, north: grid.rows - 1 }
}

// Cells that have each weight spread evenly over its area.
pub fn marked(grid: Grid, marks: [(Area, Int)]) -> List<Mass> {
  List.filled_by(grid.cell_count(), at => marks.sum(((area, weight)) => {
    if area.has(grid.cell_at(at)) { weight * 1_000_000_000 / area.cell_count() } else { 0 }
  }))
}

// Draws any area of the small grid.
pub fn any_area() -> Area {
  (west, south) = (Sim.below(4), Sim.below(3))
  Area { west, east: west + Sim.below(4 - west), south, north: south + Sim.below(3 - south) }
}

pub fn any_belief(scenario: Str) -> Belief {
  marks =
    List.filled_by(1 + Sim.below(4), _ => Mark { area: any_area(), weight: 1 + Sim.below(1000) })
  Belief { scenario, weight: 1 + Sim.below(1000), marks }
}

pub const sonar = Equipment {
  name: "sonar",
  minutes_per_cell: 30,
  detects: Map.of_pairs([("bottom", 75)]),
}

pub const lookout = Equipment {
  name: "lookout",
  minutes_per_cell: 10,
  detects: Map.of_pairs([("surface", 50)]),
}

// It takes 10 minutes from one of the small grid's cells to the next.
pub fn boat_with(minutes: BoatMinutes, equipment: [Equipment] = [sonar]) -> Boat {
  Boat { home: Position { column: 0, row: 0 }, knots: 6, minutes, equipment }
}

// Draws a search with two rich cells on the bottom, and a boat that has little more than the time
// to visit both. Its quick lookout can find lesser odds around each, and around its home.
pub fn any_lure() -> (SearchMap, Boat) {
  grid = Grid { columns: 40, rows: 12, cell_meters: 1800 }
  first = Cell { column: 15 - Sim.below(15), row: 11 - Sim.below(12) }
  second = Cell { column: 39 - Sim.below(15), row: Sim.below(12) }
  afloat = [Cell { column: 0, row: 0 }, first, second].map(cell => {
    (around(cell, grid), 30 - Sim.below(30))
  })

  sunk = [first, second].map(cell => (cell.area(), 20 + Sim.below(20)))
  watch = Equipment { ..lookout, minutes_per_cell: 1 + Sim.below(3) }
  var boat = boat_with(0, [sonar, watch])
  stops = [boat.home, center_of(first), center_of(second), boat.home]
  travel = List.filled_by(3, at => boat.travel_minutes(grid, stops[at], stops[at + 1])).sum()
  boat.minutes = travel + 60 + Sim.below(180)
  (map_with(marked(grid, afloat), marked(grid, sunk), grid), boat)
}

pub fn around(cell: Cell, grid: Grid) -> Area {
  Area {
    west: max(cell.column - 1, 0),
    east: min(cell.column + 1, grid.columns - 1),
    south: max(cell.row - 1, 0),
    north: min(cell.row + 1, grid.rows - 1),
  }
}

// A boat could sail any plan of these.
pub fn lesser_boats(boat: Boat) -> List<Boat> {
  boat.equipment.map(item => Boat { ..boat, equipment: [item] })
    + [9, 5].map(tenths => Boat { ..boat, minutes: boat.minutes * tenths / 10 })
}

// A period in which only the surface drifts.
pub fn flowing(
  minutes: PeriodMinutes,
  east_mm_s: Speed,
  north_mm_s: Speed = 0,
  patches: [Patch] = [],
) -> Period {
  Period { minutes, flows: Map.of_pairs([("surface", Flow { east_mm_s, north_mm_s, patches })]) }
}

fn any_speed() -> Speed { sim.one_of([1, -1]) * Sim.below(sim.one_of([1000, 4000])) }

// Draws one that may have patches on the small grid.
pub fn any_flowing(minutes: PeriodMinutes) -> Period {
  patches = List.filled_by(Sim.below(3), _ => {
    Patch { area: any_area(), east_mm_s: any_speed(), north_mm_s: any_speed() }
  })

  flowing(minutes, any_speed(), any_speed(), patches)
}

pub fn forecast_of(periods: [Period]) -> Forecast { Forecast { periods: Frozen.of(copy periods) } }
