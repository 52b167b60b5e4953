// A trip from the boat's home and back. It only accepts sweeps that fit, so a planner can be as
// clever as it likes, and needs no proof of its own.
import ./boat { Boat, can_sail, waiting_is_harmless }
import ./grid { Cell, Grid, Position, center_of }

// One pass over a cell. `equipment` is a position in the boat's list, and the minutes count from
// leaving home.
pub data Sweep { cell: Cell, equipment: Size, start_minute: Int, end_minute: Int }

// The one minute at which it counts.
pub fn Sweep.minute(self) -> Int { (@start_minute + @end_minute) / 2 }

// Whether the boat can sail out, make each sweep in turn, and be home within its minutes.
pub spec fn fits(boat: Boat, grid: Grid, sweeps: [Sweep], home_minute: Int) -> Bool {
  (every i in 0..sweeps.size { can_follow(boat, grid, sweeps.get(i - 1), sweeps[i]) })
    and can_reach(boat, grid, sweeps.last(), boat.home, home_minute)
    and home_minute <= boat.minutes
}

spec fn can_follow(boat: Boat, grid: Grid, previous: Sweep?, sweep: Sweep) -> Bool {
  can_reach(boat, grid, previous, place_of(sweep), sweep.start_minute)
    and boat.equipment.get(sweep.equipment) is some(item)
    and sweep.end_minute - sweep.start_minute == item.minutes_per_cell
}

spec fn can_reach(boat: Boat, grid: Grid, previous: Sweep?, to: Position, minute: Int) -> Bool {
  match previous {
    some(sweep) => can_sail(boat, grid, place_of(sweep), to, minute - sweep.end_minute)
    none => can_sail(boat, grid, boat.home, to, minute)
  }
}

// Where claims take a sweep to be. It's kept apart from `center_of`, so that it checks that.
spec fn place_of(sweep: Sweep) -> Position {
  Position { column: sweep.cell.column, row: sweep.cell.row }
}

pub type Voyage {
  pub readonly boat: Boat,
  pub readonly grid: Grid,
  pub readonly sweeps: List<Sweep> = [],
  pub readonly home_minute: Int = 0,
}
  claim fits(@boat, @grid, @sweeps, @home_minute)

pub fn Voyage.new(take boat: Boat, grid: Grid) -> Voyage { Voyage { boat, grid } }

// When the boat is free to go on.
pub fn Voyage.free_minute(self) -> Int { @sweeps.last()?.end_minute else 0 }

// Adds a sweep at the end, which waits for the minute `earliest` if it has to. Returns false if the
// boat couldn't then get home in time.
pub fn Voyage.add(edit self, cell: Cell, equipment: Size, earliest: Int = 0) -> Bool {
  require equipment < @boat.equipment.size

  from = if @sweeps.last() is some(last) { center_of(last.cell) } else { @boat.home }
  arrival = @free_minute() + @boat.travel_minutes(@grid, from, center_of(cell))
  start_minute = max(arrival, earliest)
  proof waiting_is_harmless(
    @boat,
    @grid,
    from,
    center_of(cell),
    arrival - @free_minute(),
    start_minute - @free_minute(),
  )
  end_minute = start_minute + @boat.equipment[equipment].minutes_per_cell
  home_minute = end_minute + @boat.travel_minutes(@grid, center_of(cell), @boat.home)
  if home_minute > @boat.minutes { return false }

  @sweeps.push(Sweep { cell, equipment, start_minute, end_minute })
  @home_minute = home_minute
  true
}
