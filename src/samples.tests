// Values that several modules' tests use.
import sim
import ./boat { Boat, BoatMinutes, Equipment, Position }
import ./currents { Flow, Patch, Period, PeriodMinutes, Speed }
import ./forecast { Forecast }
import ./grid { Area, Coordinate, Grid }
import ./opinion { Belief, Mark }
import ./search { Scenario, Search }
import ./search_map { Layer, Mass, SearchMap }

pub const surface = Scenario { name: "surface", drifts: true }
pub const bottom = Scenario { name: "bottom", drifts: false }

// A current of 500 mm/s crosses one of these cells in an hour.
pub const small_grid = Grid { columns: 4, rows: 3, cell_meters: 1800 }

pub fn search_on(grid: Grid) -> Search {
  Search { name: "Unit 412", grid, scenarios: [surface, bottom] }
}

pub fn map_with(floating: [Mass], sunk: [Mass], grid: Grid = small_grid) -> SearchMap {
  SearchMap {
    grid,
    layers: [Layer { scenario: surface, cells: floating }, Layer { scenario: bottom, cells: sunk }],
  }
}

pub fn just(column: Coordinate, row: Coordinate) -> Area {
  Area { west: column, east: column, south: row, north: row }
}

pub fn all_of(grid: Grid) -> Area {
  Area { west: 0, east: grid.columns - 1, south: 0, north: grid.rows - 1 }
}

// Cells that have each weight spread evenly over its area.
pub fn marked(grid: Grid, marks: [(Area, Int)]) -> List<Mass> {
  List.filled_by(grid.cell_count(), at => marks.sum(((area, weight)) => {
    if area.has(grid.cell_at(at)) { weight * 1_000_000_000 / area.cell_count() } else { 0 }
  }))
}

// Draws any area of the small grid.
pub fn any_area() -> Area {
  (west, south) = (Sim.below(4), Sim.below(3))
  Area { west, east: west + Sim.below(4 - west), south, north: south + Sim.below(3 - south) }
}

pub fn any_belief(scenario: Str) -> Belief {
  marks =
    List.filled_by(1 + Sim.below(4), _ => Mark { area: any_area(), weight: 1 + Sim.below(1000) })
  Belief { scenario, weight: 1 + Sim.below(1000), marks }
}

pub const sonar = Equipment {
  name: "sonar",
  minutes_per_cell: 30,
  detects: Map.of_pairs([("bottom", 75)]),
}

pub const lookout = Equipment {
  name: "lookout",
  minutes_per_cell: 10,
  detects: Map.of_pairs([("surface", 50)]),
}

// It takes 10 minutes from one of the small grid's cells to the next.
pub fn boat_with(minutes: BoatMinutes, equipment: [Equipment] = [sonar]) -> Boat {
  Boat { home: Position { column: 0, row: 0 }, knots: 6, minutes, equipment }
}

// A period in which only the surface drifts.
pub fn flowing(
  minutes: PeriodMinutes,
  east_mm_s: Speed,
  north_mm_s: Speed = 0,
  patches: [Patch] = [],
) -> Period {
  Period { minutes, flows: Map.of_pairs([("surface", Flow { east_mm_s, north_mm_s, patches })]) }
}

fn any_speed() -> Speed { sim.one_of([1, -1]) * Sim.below(sim.one_of([1000, 4000])) }

// Draws one that may have patches on the small grid.
pub fn any_flowing(minutes: PeriodMinutes) -> Period {
  patches = List.filled_by(Sim.below(3), _ => {
    Patch { area: any_area(), east_mm_s: any_speed(), north_mm_s: any_speed() }
  })

  flowing(minutes, any_speed(), any_speed(), patches)
}

pub fn forecast_of(periods: [Period]) -> Forecast { Forecast { periods: Frozen.of(copy periods) } }
