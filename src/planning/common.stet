// What the two planners share.
import ../boat { Boat, percent_detected }
import ../grid { Cell, Grid, Position, center_of }
import ../search { Scenario }
import ../voyage { Sweep }

// `chance` is the probability that one of these sweeps finds the glider.
pub data Plan { boat: Boat, sweeps: List<Sweep>, home_minute: Int, chance: F64 }

// The boat goes home early once every sweep's chance is this small a part of the best that it had.
pub const negligible = 1e-6

// By equipment, the probability that a sweep detects a glider that's in the swept water.
pub fn detection_of(scenario: Scenario, boat: Boat) -> List<F64> {
  boat.equipment.map(item => F64(percent_detected(item.detects, scenario)) / 100.0)
}

// How long one boat takes to sail and sweep on one grid.
pub type Timetable {
  grid: Grid,
  legs: List<Int>,  // by how many rows and columns a leg crosses, in the order of the cells
  home_legs: List<Int>,  // by cell
  pub readonly hop: Int,  // the minutes from one cell to the next
  pub readonly quickest: Int,  // the fewest minutes that a sweep takes
}

pub fn Timetable.new(boat: Boat, grid: Grid) -> Timetable {
  centers = List.filled_by(grid.cell_count(), at => center_of(grid.cell_at(at)))
  corner = Position { column: 0, row: 0 }
  Timetable {
    grid,
    legs: centers.map(center => boat.travel_minutes(grid, corner, center)),
    home_legs: centers.map(center => boat.travel_minutes(grid, center, boat.home)),
    hop: boat.travel_minutes(grid, corner, Position { column: 1, row: 0 }),
    quickest: boat.equipment.map(item => item.minutes_per_cell).min()
      else panic("a boat has equipment"),
  }
}

pub fn Timetable.minutes_home(self, cell: Cell) -> Int { @home_legs[@grid.index_of(cell)] }

// `previous` is none if the boat is still at home.
pub fn Timetable.minutes_to(self, cell: Cell, previous: Cell?) -> Int {
  from = previous else return @minutes_home(cell)
  @legs[(cell.row - from.row).abs() * @grid.columns + (cell.column - from.column).abs()]
}

// A sweep's chance per minute, among neighbors that are as good as it is.
pub fn Timetable.worth_of(self, chance: F64, minutes: Int) -> F64 { chance / F64(minutes + @hop) }

const districts_per_side = 4

// A planner tries starting from the best sweep in each district.
pub fn district_of(cell: Cell, grid: Grid) -> (Int, Int) {
  (cell.column * districts_per_side / grid.columns, cell.row * districts_per_side / grid.rows)
}

// A shortlist has the sweeps whose worth is over one of these parts of the best one's.
//
// Left to itself, a greedy boat lingers over poor sweeps until it's too late for rich ones that are
// far away, and quick equipment makes that worse. Nobody knows ahead where "poor" begins, so
// several bars are tried.
pub const shortlist_bars: List<F64> = List.filled_by(9, at => 0.25.powi(at + 1))

// A far cell can also lure the boat into spending nearly all of its time on travel. So if a try
// goes beyond this many minutes from home, its shortlist is tried again without such cells.
pub fn near_range(boat: Boat) -> Int { boat.minutes / 3 }

pub fn Timetable.are_within(self, range: Int, sweeps: [Sweep]) -> Bool {
  sweeps.all(sweep => @minutes_home(sweep.cell) <= range)
}
