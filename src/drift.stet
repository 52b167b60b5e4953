// Moves the drifting scenarios with the currents.
//
// Each cell's mass travels as one parcel through all of the periods, and is only then put back on
// the grid. Doing that after each step would smear the map, even where a tide comes straight back.
import ./axis { one_mm, ticks_per_second }
import ./currents { Period }
import ./grid { Cell, Grid }
import ./search_map { Layer, Mass, SearchMap, mass_of }
import ./track { Place, follow }
import ./water { Water }

// A position or a move, in cells. Whole numbers are the centers of cells.
data Point { east: F64, north: F64 }

// The periods have to have passed `currents.check_against`.
pub fn drift(map: SearchMap, periods: [Period]) -> SearchMap {
  claim result.grid == map.grid and result.layers.size == map.layers.size
  claim every at, layer in map.layers {
    result.layers[at].scenario == layer.scenario and mass_of(result.layers[at]) == mass_of(layer)
  }

  claim every at, layer in map.layers { layer.scenario.drifts or result.layers[at] == layer }

  // What's off the grid stays off it.
  claim every at, layer in map.layers { result.layers[at].off_grid >= layer.off_grid }

  layers = map.layers.map(layer => drift_layer(layer, map.grid, periods))
  SearchMap { grid: map.grid, layers }
}

fn drift_layer(layer: Layer, grid: Grid, periods: [Period]) -> Layer {
  claim result.scenario == layer.scenario and mass_of(result) == mass_of(layer)
  claim layer.scenario.drifts or result == layer
  claim result.off_grid >= layer.off_grid

  if not layer.scenario.drifts { return layer }

  ends = destinations(grid, layer.scenario.name, periods)
  var moved = Layer { ..layer, cells: List.filled(grid.cell_count(), 0) }
  for at, mass in layer.cells {
    invariant mass_of(moved) == layer.off_grid + layer.cells[..at].sum()
    invariant moved.off_grid >= layer.off_grid

    land(edit moved, grid, ends[at], mass)
  }

  moved
}

// Returns where the center of each cell ends up.
fn destinations(grid: Grid, scenario: Str, periods: [Period]) -> List<Point> {
  if periods.all(period => period.flow_of(scenario).patches.is_empty()) {
    carry_evenly(grid, scenario, periods)
  } else {
    carry_through_patches(grid, scenario, periods)
  }
}

// With no edges to meet, every cell makes the same move, which adds up exactly in millimeters.
fn carry_evenly(grid: Grid, scenario: Str, periods: [Period]) -> List<Point> {
  east_mm = periods.sum(period => period.flow_of(scenario).east_mm_s * period.minutes * 60)
  north_mm = periods.sum(period => period.flow_of(scenario).north_mm_s * period.minutes * 60)
  cell_mm = F64(grid.cell_meters * 1000)
  List.filled_by(grid.cell_count(), at => {
    cell = grid.cell_at(at)
    Point {
      east: F64(cell.column) + F64(east_mm) / cell_mm,
      north: F64(cell.row) + F64(north_mm) / cell_mm,
    }
  })
}

fn carry_through_patches(grid: Grid, scenario: Str, periods: [Period]) -> List<Point> {
  side = grid.cell_meters * 1000 * one_mm
  var places = List.filled_by(grid.cell_count(), at => {
    cell = grid.cell_at(at)
    Place { east: cell.column * side + side / 2, north: cell.row * side + side / 2 }
  })

  // Periods with the same flow are joined, so that how they were cut can't even change the
  // rounding.
  for run in periods.chunks_by(period => period.flow_of(scenario)) {
    water = Water(run[0].flow_of(scenario), side)
    ticks = run.sum(period => period.minutes) * 60 * ticks_per_second
    for edit place in places { place = follow(water, place, ticks) }
  }

  places.map(place => Point {
    east: F64(place.east) / F64(side) - 0.5,
    north: F64(place.north) / F64(side) - 0.5,
  })
}

// Returns none if the point is off the grid.
fn index_under(point: Point, grid: Grid) -> Int? {
  (from_west, from_south) = (point.east + 0.5, point.north + 0.5)
  if not (0.0 <= from_west < F64(grid.columns) and 0.0 <= from_south < F64(grid.rows)) {
    return none
  }

  grid.index_of(Cell { column: whole_part(from_west), row: whole_part(from_south) })
}

fn whole_part(small: F64) -> Int { small.to_int() else panic("a small number fits in an Int") }

// Shares a cell-sized parcel among the four cells that it overlaps.
fn land(edit layer: Layer, grid: Grid, center: Point, mass: Mass) {
  claim layer.scenario == old layer.scenario and mass_of(layer) == mass_of(old layer) + mass

  (west, south) = (center.east.floor(), center.north.floor())
  (southern, northern) = split(mass, center.north - south)
  (southwest, southeast) = split(southern, center.east - west)
  (northwest, northeast) = split(northern, center.east - west)
  deposit(edit layer, grid, Point { east: west, north: south }, southwest)
  deposit(edit layer, grid, Point { east: west + 1.0, north: south }, southeast)
  deposit(edit layer, grid, Point { east: west, north: south + 1.0 }, northwest)
  deposit(edit layer, grid, Point { east: west + 1.0, north: south + 1.0 }, northeast)
}

// Returns the rest of a mass, and a fraction of it. Rounding the fraction to millionths keeps the
// floats' tiny errors from leaking mass into the next cell.
fn split(mass: Mass, fraction: F64) -> (Mass, Mass) {
  claim result.0 + result.1 == mass

  millionths = whole_part((fraction * 1e6).round())
  part = mass.mul_div(millionths, 1_000_000, :half_even) else panic("a fraction is at most 1")
  (mass - part, part)
}

fn deposit(edit layer: Layer, grid: Grid, point: Point, mass: Mass) {
  claim layer.scenario == old layer.scenario and mass_of(layer) == mass_of(old layer) + mass

  if index_under(point, grid) is some(at) {
    layer.cells[at] += mass
  } else {
    layer.off_grid += mass
  }
}
