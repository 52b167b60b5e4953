// Which odds will be in which cells during a voyage, as a series of frames for a planner to aim by.
//
// There's a frame for each minute unless the map is large. Then each stands for several, and
// shows the middle one. So it's only a guide, and the plan's chance is worked out without it.
import ../drift { Point }
import ../grid { Cell, Grid }
import ../swarm { Course, Swarm }
import ../swath { swath_in }
import ./sketch { Outline }

const most_bytes = 200_000_000
const most_close_bytes = 60_000_000
const part_bytes = 6
const spot_bytes = 28  // with the two numbers that the planner keeps for it

// One parcel's part in a cell. `course` is a position in the list that the outlook was made from.
pub data Part { course: u8, parcel: u16, outline: Outline }

// A cell that has odds, and where they are in its frame's parts.
pub data Spot { column: u8, row: u8, first: u32, end: u32 }

pub fn Spot.cell(self) -> Cell { Cell { column: @column, row: @row } }

// It stands for the minutes from `first` to `last`, including both.
pub data Frame { first: Int, last: Int, spots: List<Spot>, parts: List<Part> }

pub fn Frame.minute_shown(self) -> Int { (@first + @last) / 2 }

pub fn Frame.parts_in(self, spot: Spot) -> [Part] { @parts[spot.first..spot.end] }

// Returns frames for every minute before `minutes`, in order.
pub fn frames_of(
  courses: [Course],
  grid: Grid,
  minutes: Int,
  bytes: Int = most_bytes,
) -> List<Frame> {
  frames_every(span_of(courses, grid, minutes, bytes), courses, grid, minutes)
}

// Whether `frames_of` leaves more time between frames than `close_frames_of` would.
pub fn is_blurred(courses: [Course], grid: Grid, minutes: Int) -> Bool {
  span_of(courses, grid, minutes, most_bytes) > max(1, half_cell_minutes(courses, grid))
}

// Returns frames that the odds move at most half a cell between, or else one for each minute. They
// stop short of `minutes` if there's no room for more.
pub fn close_frames_of(
  courses: [Course],
  grid: Grid,
  minutes: Int,
  bytes: Int = most_close_bytes,
) -> List<Frame> {
  span = max(1, min(half_cell_minutes(courses, grid), minutes))
  frames_every(span, courses, grid, min(minutes, bytes / frame_bytes(courses, grid) * span))
}

fn frames_every(span: Int, courses: [Course], grid: Grid, minutes: Int) -> List<Frame> {
  var swarms = courses.map(course => Swarm(course)), frames = List<Frame>()
  var by_cell = List.filled(grid.cell_count(), List<Part>())
  for first in 0..minutes by span {
    var frame = Frame { first, last: min(first + span, minutes) - 1, spots: [], parts: [] }
    for number, edit swarm in swarms {
      swarm.wait_until(frame.minute_shown())
      for at, start in courses[number].starts {
        spread(edit by_cell, grid, swarm.find(at), u8(number), u16(start.parcel))
      }
    }

    frame.gather(edit by_cell, grid)
    frames.push(frame)
  }

  frames
}

// How many minutes a frame stands for. Frames take time as well as memory, so they only get over a
// quarter of `bytes` if the odds could otherwise move more than half a cell between two of them.
fn span_of(courses: [Course], grid: Grid, minutes: Int, bytes: Int) -> Int {
  shortest = max(1, (minutes * frame_bytes(courses, grid)).ceil_div(bytes))
  longest = max(1, (4 * minutes * frame_bytes(courses, grid)).ceil_div(bytes))
  half_cell_minutes(courses, grid).clamp(shortest, longest)
}

fn frame_bytes(courses: [Course], grid: Grid) -> Int {
  most_parts = 4 * courses.sum(course => course.starts.size)
  most_parts * part_bytes + min(most_parts, grid.cell_count()) * spot_bytes
}

// The least time in which any of the squares could move half a cell.
fn half_cell_minutes(courses: [Course], grid: Grid) -> Int {
  speeds = courses.filter(course => not course.starts.is_empty()).map(course => course.fastest())
  fastest = speeds.filter(speed => speed > 0).max() else return Int.max_value()
  grid.cell_meters * 500 / (fastest * 60)
}

// Adds a parcel to each of the grid's cells that it overlaps.
fn spread(edit by_cell: [List<Part>], grid: Grid, center: Point, course: u8, parcel: u16) {
  west = center.east.floor().to_int(-1, grid.columns - 1) else return
  south = center.north.floor().to_int(-1, grid.rows - 1) else return
  for row in max(south, 0)..min(south + 2, grid.rows) {
    for column in max(west, 0)..min(west + 2, grid.columns) {
      cell = Cell { column, row }
      swath = swath_in(cell.area(), center)
      if swath.share() > 0 {
        by_cell[grid.index_of(cell)].push(Part { course, parcel, outline: Outline(swath) })
      }
    }
  }
}

// Moves the parts into the frame, which leaves `by_cell` ready for the next.
fn Frame.gather(edit self, edit by_cell: [List<Part>], grid: Grid) {
  @parts.reserve(by_cell.sum(parts => parts.size))
  @spots.reserve(by_cell.count(parts => not parts.is_empty()))
  for at, edit parts in by_cell {
    if parts.is_empty() { continue }

    (cell, first) = (grid.cell_at(at), u32(@parts.size))
    @parts.extend(parts)
    @spots.push(Spot { column: u8(cell.column), row: u8(cell.row), first, end: u32(@parts.size) })
    parts.clear()
  }
}
