// What both planners use to try a voyage that keeps to the richer sweeps.
//
// Left to itself, a greedy boat lingers over poor sweeps until it's too late for rich ones that are
// far away, and quick equipment makes that worse. Nobody knows ahead where "poor" begins, so
// several bars are tried.
import ../boat { Boat, Position, center_of }
import ../grid { Cell, Grid }
import ../voyage { Sweep }

// A shortlist has the sweeps whose worth is over one of these parts of the best one's.
pub const shortlist_bars: List<F64> = List.filled_by(9, at => 0.25.powi(at + 1))

// A sweep's chance per minute, among neighbors that are as good as it is.
pub fn worth_of(chance: F64, minutes: Int, hop_minutes: Int) -> F64 {
  chance / F64(minutes + hop_minutes)
}

// The time from one cell to the next.
pub fn hop_minutes(boat: Boat, grid: Grid) -> Int {
  boat.travel_minutes(grid, Position { column: 0, row: 0 }, Position { column: 1, row: 0 })
}

// A far cell can also lure the boat into spending nearly all of its time on travel. So if a try
// goes beyond this many minutes from home, its shortlist is tried again without such cells.
pub fn near_range(boat: Boat) -> Int { boat.minutes / 3 }

pub fn stays_near(sweeps: [Sweep], boat: Boat, grid: Grid) -> Bool {
  range = near_range(boat)
  sweeps.all(sweep => boat.travel_minutes(grid, boat.home, center_of(sweep.cell)) <= range)
}

const districts_per_side = 4

// The boat goes home early once every sweep's chance is this small a part of the best that it had.
pub const negligible = 1e-6

// `chance` is the probability that one of these sweeps finds the glider.
pub data Plan { boat: Boat, sweeps: List<Sweep>, home_minute: Int, chance: F64 }

pub fn district_of(cell: Cell, grid: Grid) -> (Int, Int) {
  (cell.column * districts_per_side / grid.columns, cell.row * districts_per_side / grid.rows)
}
