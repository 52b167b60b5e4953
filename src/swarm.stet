// Follows one scenario's odds through a forecast, and says where they are at each minute.
//
// Each cell's odds travel as a cell-sized square, as they do in drift.stet. A square is only moved
// when it's asked for or the flow changes, since most are nowhere near any one sweep.
import ./axis { Units, ticks_per_second }
import ./currents { Flow }
import ./drift { Point, place_of, point_of, side_of }
import ./forecast { Forecast }
import ./grid { Area, Grid, Position }
import ./search_map { Layer }
import ./swath { Swath, swath_in }
import ./track { Place, follow }
import ./water { Water }

// `parcel` is a position in the layer's `parcels`.
pub data Start { parcel: Size, center: Position }

// Periods in a row that have the same flow.
pub data Spell { minutes: Int, flow: Flow }

// All that decides where a layer's odds go. A sweep changes none of it, since it never changes
// which cells have odds.
pub data Course { grid: Grid, starts: List<Start>, spells: List<Spell> }

pub fn Course.new(layer: Layer, grid: Grid, forecast: Forecast) -> Course {
  var starts = List<Start>()
  for at, parcel in layer.parcels(grid) {
    if parcel.mass > 0 { starts.push(Start { parcel: at, center: parcel.center }) }
  }

  Course { grid, starts, spells: spells_of(layer, forecast) }
}

// In millimeters a second, along either axis.
pub fn Course.fastest(self) -> Int { @spells.map(spell => spell.flow.fastest()).max() else 0 }

fn spells_of(layer: Layer, forecast: Forecast) -> List<Spell> {
  if not forecast.moves(layer) {
    return [Spell { minutes: forecast.minutes(), flow: Flow { east_mm_s: 0, north_mm_s: 0 } }]
  }

  name = layer.scenario.name
  forecast.periods
    .chunks_by(period => period.flow_of(name))
    .map(run => Spell { minutes: run.sum(period => period.minutes), flow: run[0].flow_of(name) })
}

// Where a square was when it was last moved.
data Square { place: Place, minute: Int }

// Where a square was last seen, and the swarm's `reach` at the time.
data Sighting { center: Point, reach: F64 }

// Currents can gather thousands of squares in one place, and then they all make the same move.
data Move { from: Square, to: Square, center: Point }

pub type Swarm {
  course: Course,
  side: Units,
  squares: List<Square>,      // in the order of the course's starts
  sightings: List<Sighting>,  // in the same order
  water: Water,
  last_move: Move? = none,
  spell: Size = 0,
  spell_start: Int = 0,
  minute: Int = 0,
  // the most columns or rows that anything could have crossed by now
  pub readonly reach: F64 = 0.0,
}

pub fn Swarm.new(take course: Course) -> Swarm {
  side = side_of(course.grid)
  squares = course.starts.map(start => Square { place: place_of(start.center, side), minute: 0 })
  sightings = squares.map(square => Sighting { center: point_of(square.place, side), reach: 0.0 })
  water = Water(course.spells[0].flow, side)
  Swarm { course, side, squares, sightings, water }
}

// The minute has to be within the forecast.
pub fn Swarm.wait_until(edit self, minute: Int) {
  require minute >= @minute

  loop {
    spell_end = @spell_start + @course.spells[@spell].minutes
    @pass(min(minute, spell_end) - @minute)
    if minute <= spell_end { return }

    for at in 0..@squares.size { @move(at) }
    @spell += 1
    @spell_start = spell_end
    @water = Water(@course.spells[@spell].flow, @side)
  }
}

fn Swarm.pass(edit self, minutes: Int) {
  most_mm = @course.spells[@spell].flow.fastest() * minutes * 60
  @reach += F64(most_mm) / F64(@course.grid.cell_meters * 1000)
  @minute += minutes
}

fn Swarm.move(edit self, at: Size) {
  square = @squares[at]
  ticks = (@minute - square.minute) * 60 * ticks_per_second
  @squares[at] = Square { place: follow(@water, square.place, ticks), minute: @minute }
}

// Stops following the last of the squares.
pub fn Swarm.drop_last(edit self) {
  _ = @squares.pop()
  _ = @sightings.pop()
}

// The center of the square from the course's start at this position.
pub fn Swarm.find(edit self, at: Size) -> Point {
  from = @squares[at]
  if @last_move is some(last) and last.from == from and last.to.minute == @minute {
    @squares[at] = last.to
    @sightings[at] = Sighting { center: last.center, reach: @reach }
    return last.center
  }

  @move(at)
  center = point_of(@squares[at].place, @side)
  @last_move = Move { from, to: @squares[at], center }
  @sightings[at] = Sighting { center, reach: @reach }
  center
}

// The squares that lie partly in an area, by their positions in the course's starts, in rising
// order. Each comes with the part of it that's there.
pub fn Swarm.swaths_in(edit self, area: Area) -> List<(Size, Swath)> {
  (west, east) = (F64(area.west), F64(area.east))
  (south, north) = (F64(area.south), F64(area.north))
  var found = List<(Size, Swath)>()
  for at in 0..@sightings.size {
    Sighting { center, reach } = @sightings[at]
    range = @reach - reach + 1.0
    is_in_range =
      west - range < center.east < east + range and south - range < center.north < north + range
    if not is_in_range { continue }

    swath = swath_in(area, @find(at))
    if swath.share() > 0 { found.push((at, swath)) }
  }

  found
}
