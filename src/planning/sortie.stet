// Finds the best trip straight to one cell for one sweep, which any plan should about match.
//
// It goes by each sweep's own minute, which a large map's frames can't. To save following every
// square to every minute, a sweep is first given all the odds that could have drifted to it.
import ../boat { Boat }
import ../grid { Cell, Grid, center_of }
import ../swarm { Swarm }
import ../voyage { Sweep }
import ./quarry { Quarry }

// A sweep has to beat a chance by this much to be worth looking for.
const least_gain = 0.005

// Odds are counted for this many columns and rows beyond each edge of the grid.
const border = 30

// Returns none unless there's one that beats `chance`.
pub fn better_than(chance: F64, quarries: [Quarry], grid: Grid, boat: Boat) -> Sweep? {
  var scouts = quarries.map(quarry => Scout(quarry)), best: Sweep? = none
  var bar = chance + least_gain
  for sweep in sorties(grid, boat).sorted_by(sweep => sweep.minute()) {
    for edit scout in scouts { scout.swarm.wait_until(sweep.minute()) }
    if most_chance(scouts, sweep) <= bar { continue }

    for edit scout in scouts {
      if scout.quarry.detection[sweep.equipment] > 0.0 and scout.range() > 0 { scout.count() }
    }

    exact = most_chance(scouts, sweep)
    if exact > bar { (best, bar) = (some(sweep), exact + least_gain) }
  }

  best
}

// Every sweep that fits, if the boat starts it on arriving.
fn sorties(grid: Grid, boat: Boat) -> List<Sweep> {
  var sweeps = List<Sweep>()
  for at in 0..grid.cell_count() {
    cell = grid.cell_at(at)
    start_minute = boat.travel_minutes(grid, boat.home, center_of(cell))
    for equipment, item in boat.equipment {
      end_minute = start_minute + item.minutes_per_cell
      if end_minute + start_minute <= boat.minutes {
        sweeps.push(Sweep { cell, equipment, start_minute, end_minute })
      }
    }
  }

  sweeps
}

// It's the sweep's own chance if the odds have just been counted.
fn most_chance(scouts: [Scout], sweep: Sweep) -> F64 {
  scouts.sum(scout => scout.odds_near(sweep.cell) * scout.quarry.detection[sweep.equipment])
}

// Where a quarry's odds were when they were last counted.
data Scout {
  quarry: read Quarry,
  swarm: Swarm,
  reach: F64 = 0.0,  // the swarm's, at the time
  // By row and column, from the border's corner, the odds to the south and west of each line.
  sums: List<List<F64>> = [],
}

fn Scout.new(quarry: Quarry) -> Scout {
  var scout = Scout { quarry, swarm: Swarm(quarry.course) }
  scout.count()
  scout
}

fn Scout.count(edit self) {
  course = @quarry.course
  (columns, rows) = (course.grid.columns + 2 * border, course.grid.rows + 2 * border)
  @reach = @swarm.reach
  @sums = List.filled(rows + 1, List.filled(columns + 1, 0.0))
  for at, start in course.starts {
    center = @swarm.find(at)
    (east, north) = (center.east + F64(border), center.north + F64(border))
    west = east.floor().to_int(-1, columns - 1) else continue
    south = north.floor().to_int(-1, rows - 1) else continue
    for row in max(south, 0)..min(south + 2, rows) {
      for column in max(west, 0)..min(west + 2, columns) {
        share = (1.0 - (east - F64(column)).abs()) * (1.0 - (north - F64(row)).abs())
        @sums[row + 1][column + 1] += @quarry.odds[start.parcel] * share
      }
    }
  }

  for row in 1..=rows {
    var in_row = 0.0
    for column in 1..=columns {
      in_row += @sums[row][column]
      @sums[row][column] = @sums[row - 1][column] + in_row
    }
  }
}

// The most columns or rows that any odds could have crossed since they were counted.
fn Scout.range(self) -> Int {
  (@swarm.reach - @reach).ceil().to_int() else panic("a week's drift fits in an Int")
}

// There are no more odds than this in the cell now.
fn Scout.odds_near(self, cell: Cell) -> F64 {
  range = @range()
  if range > border { return 1.0 }

  (west, south) = (cell.column + border - range, cell.row + border - range)
  (east, north) = (west + 2 * range + 1, south + 2 * range + 1)
  @sums[north][east] - @sums[north][west] - @sums[south][east] + @sums[south][west]
}
