// Moves the drifting scenarios with the currents.
//
// Each cell's mass travels as one parcel through all of the periods, and is only then put back on
// the grid. Doing that after each step would smear the map, even where a tide comes straight back.
import ./axis { Units, one_mm, ticks_per_second }
import ./currents { Period }
import ./grid { Cell, Grid, Position }
import ./search_map { Layer, Mass, Parcel, SearchMap, mass_of }
import ./track { Place, follow }
import ./water { Water }

// Odds are followed for this many columns and rows beyond each edge of the grid.
pub const margin = 50

// A position or a move, in cells. Whole numbers are the centers of cells.
pub data Point { east: F64, north: F64 }

// The periods have to have passed `currents.check_against`.
pub fn drift(map: SearchMap, periods: [Period]) -> SearchMap {
  claim result.grid == map.grid and result.layers.size == map.layers.size
  claim every at, layer in map.layers {
    result.layers[at].scenario == layer.scenario and mass_of(result.layers[at]) == mass_of(layer)
  }

  claim every at, layer in map.layers { layer.scenario.drifts or result.layers[at] == layer }

  // What was too far out to follow never comes back.
  claim every at, layer in map.layers { result.layers[at].lost >= layer.lost }

  layers = map.layers.map(layer => drift_layer(layer, map.grid, periods))
  SearchMap { grid: map.grid, layers }
}

fn drift_layer(layer: Layer, grid: Grid, periods: [Period]) -> Layer {
  claim result.scenario == layer.scenario and mass_of(result) == mass_of(layer)
  claim layer.scenario.drifts or result == layer
  claim result.lost >= layer.lost

  if not layer.scenario.drifts { return layer }

  parcels = layer.parcels(grid)
  ends = destinations(grid, layer.scenario.name, periods, parcels.map(parcel => parcel.center))
  var landed = Landed { cells: List.filled(grid.cell_count(), 0), lost: layer.lost }
  for at, parcel in parcels {
    invariant total_in(landed) == layer.lost + parcels[..at].sum(earlier => earlier.mass)
    invariant landed.lost >= layer.lost

    land(edit landed, grid, ends[at], parcel.mass)
  }

  nearby = Frozen.of(landed.nearby.map((center, mass) => Parcel { center, mass }))
  Layer { scenario: layer.scenario, cells: landed.cells, lost: landed.lost, nearby }
}

// Returns where the center of each of these cells ends up.
fn destinations(grid: Grid, scenario: Str, periods: [Period], starts: [Position]) -> List<Point> {
  if periods.all(period => period.flow_of(scenario).patches.is_empty()) {
    carry_evenly(grid, scenario, periods, starts)
  } else {
    carry_through_patches(grid, scenario, periods, starts)
  }
}

// With no edges to meet, every cell makes the same move, which adds up exactly in millimeters.
fn carry_evenly(grid: Grid, scenario: Str, periods: [Period], starts: [Position]) -> List<Point> {
  east_mm = periods.sum(period => period.flow_of(scenario).east_mm_s * period.minutes * 60)
  north_mm = periods.sum(period => period.flow_of(scenario).north_mm_s * period.minutes * 60)
  cell_mm = F64(grid.cell_meters * 1000)
  starts.map(cell => Point {
    east: F64(cell.column) + F64(east_mm) / cell_mm,
    north: F64(cell.row) + F64(north_mm) / cell_mm,
  })
}

fn carry_through_patches(
  grid: Grid,
  scenario: Str,
  periods: [Period],
  starts: [Position],
) -> List<Point> {
  side = side_of(grid)
  var places = starts.map(cell => place_of(cell, side))

  // Periods with the same flow are joined, so that how they were cut can't even change the
  // rounding.
  for run in periods.chunks_by(period => period.flow_of(scenario)) {
    water = Water(run[0].flow_of(scenario), side)
    ticks = run.sum(period => period.minutes) * 60 * ticks_per_second
    for edit place in places { place = follow(water, place, ticks) }
  }

  places.map(place => point_of(place, side))
}

pub fn side_of(grid: Grid) -> Units { grid.cell_meters * 1000 * one_mm }

pub fn place_of(cell: Position, side: Units) -> Place {
  Place { east: cell.column * side + side / 2, north: cell.row * side + side / 2 }
}

pub fn point_of(place: Place, side: Units) -> Point {
  Point { east: F64(place.east) / F64(side) - 0.5, north: F64(place.north) / F64(side) - 0.5 }
}

fn whole_part(small: F64) -> Int { small.to_int() else panic("a small number fits in an Int") }

// The parts of a layer, while its parcels are being shared out.
data Landed { cells: List<Mass>, lost: Mass, nearby: Map<Position, Mass> = Map() }

spec fn total_in(landed: Landed) -> Int {
  landed.cells.sum() + landed.nearby.values().sum() + landed.lost
}

// Shares a cell-sized parcel among the four cells that it overlaps.
fn land(edit landed: Landed, grid: Grid, center: Point, mass: Mass) {
  claim total_in(landed) == total_in(old landed) + mass

  (west, south) = (center.east.floor(), center.north.floor())
  (southern, northern) = split(mass, center.north - south)
  (southwest, southeast) = split(southern, center.east - west)
  (northwest, northeast) = split(northern, center.east - west)
  (column, row) = (whole_part(west), whole_part(south))
  deposit(edit landed, grid, column, row, southwest)
  deposit(edit landed, grid, column + 1, row, southeast)
  deposit(edit landed, grid, column, row + 1, northwest)
  deposit(edit landed, grid, column + 1, row + 1, northeast)
}

// Returns the rest of a mass, and a fraction of it. Rounding the fraction to millionths keeps the
// floats' tiny errors from leaking mass into the next cell.
fn split(mass: Mass, fraction: F64) -> (Mass, Mass) {
  claim result.0 + result.1 == mass

  millionths = whole_part((fraction * 1e6).round())
  part = mass.mul_div(millionths, 1_000_000, :half_even) else panic("a fraction is at most 1")
  (mass - part, part)
}

// How many cells lie between a column or a row and the grid's own, counting itself.
spec fn cells_beyond(line: Int, count: Int) -> Int { max(0, max(-line, line - (count - 1))) }

fn deposit(edit landed: Landed, grid: Grid, column: Int, row: Int, mass: Mass) {
  claim total_in(landed) == total_in(old landed) + mass

  // Odds are given up exactly when they land over 50 columns or rows from the grid.
  claim landed.lost - old landed.lost
    == if max(cells_beyond(column, grid.columns), cells_beyond(row, grid.rows)) > 50 {
      mass
    } else {
      0
    }

  if 0 <= column < grid.columns and 0 <= row < grid.rows {
    landed.cells[grid.index_of(Cell { column, row })] += mass
  } else if not (-margin <= column < grid.columns + margin
      and -margin <= row < grid.rows + margin) {
    landed.lost += mass
  } else if mass > 0 {
    landed.nearby.get_or_insert(Position { column, row }, 0) += mass
  }
}
