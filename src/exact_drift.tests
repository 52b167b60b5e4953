// A slow model of where the currents lead, in exact fractions. It goes a cell at a time, and shares
// no code with the drift that it checks.
import big { Integer }
import ./currents { Flow, Period }
import ./grid { Grid, Position }

// A path that spirals into a corner has no last leg.
const max_legs = 120

// It's in its lowest terms, and `bottom` is positive.
data Fraction { top: Integer, bottom: Integer }

fn reduced(top: Integer, bottom: Integer) -> Fraction {
  common = Integer.from_sign_and_magnitude(bottom.negative, top.magnitude.gcd(bottom.magnitude))
  Fraction { top: quotient(top, common), bottom: quotient(bottom, common) }
}

fn quotient(top: Integer, bottom: Integer) -> Integer {
  top.div_rounded(bottom, :floor) else panic("nothing is divided by zero")
}

fn fraction(top: Int, bottom: Int = 1) -> Fraction {
  reduced(Integer.from_int(top), Integer.from_int(bottom))
}

fn Fraction.plus(self, other: Fraction) -> Fraction {
  reduced(@top.mul(other.bottom).add(other.top.mul(@bottom)), @bottom.mul(other.bottom))
}

fn Fraction.minus(self, other: Fraction) -> Fraction {
  @plus(Fraction { ..other, top: other.top.neg() })
}

fn Fraction.times(self, other: Fraction) -> Fraction {
  reduced(@top.mul(other.top), @bottom.mul(other.bottom))
}

fn Fraction.floor(self) -> Int { quotient(@top, @bottom).to_int() else panic("it's small") }

fn Fraction.float(self) -> F64 { @top.divide_to_float(@bottom) else panic("it's small") }

// Returns the column and row where a cell's center ends up on the surface. Returns none if the
// currents may not settle that, or if the path has too many legs.
pub fn destination(grid: Grid, start: Position, periods: [Period]) -> (F64, F64)? {
  // This is east and north of the grid's southwest corner, in cells.
  var point = [fraction(2 * start.column + 1, 2), fraction(2 * start.row + 1, 2)], legs = 0
  cell_mm = grid.cell_meters * 1000
  for period in periods {
    flow = period.flows.get("surface") else panic("each period has the surface's flow")
    var left = fraction(period.minutes * 60)
    while not left.top.is_zero() {
      legs += 1
      if legs > max_legs { return none }

      speeds = try speeds_at(point, flow)
      var seconds = left
      for axis, speed in speeds {
        if speed == 0 { continue }
        (low, high) = cells_touching(point[axis])
        edge = fraction(if speed > 0 { high + 1 } else { low })
        to_edge = edge.minus(point[axis]).times(fraction(cell_mm, speed))
        if to_edge.minus(seconds).top.negative { seconds = to_edge }
      }

      for axis, speed in speeds {
        point[axis] = point[axis].plus(seconds.times(fraction(speed, cell_mm)))
      }

      left = left.minus(seconds)
    }
  }

  (point[0].float() - 0.5, point[1].float() - 0.5)
}

// The columns or rows on each side of an edge, or else the same one twice.
fn cells_touching(coordinate: Fraction) -> (Int, Int) {
  high = coordinate.floor()
  (if coordinate == fraction(high) { high - 1 } else { high }, high)
}

fn speeds_at(point: [Fraction; 2], flow: Flow) -> [Int; 2]? {
  (west, east) = cells_touching(point[0])
  (south, north) = cells_touching(point[1])
  (southwest, southeast) = (speeds_in(west, south, flow), speeds_in(east, south, flow))
  (northwest, northeast) = (speeds_in(west, north, flow), speeds_in(east, north, flow))
  if southwest == northwest and southeast == northeast { return between(southwest, southeast, 0) }
  if southwest == southeast and northwest == northeast { return between(southwest, northwest, 1) }
  none
}

// `across` is the axis that leads from the `low` water to the `high`.
fn between(low: [Int; 2], high: [Int; 2], across: Int) -> [Int; 2]? {
  if low == high or (low[across] > 0 and high[across] > 0) { return high }
  if low[across] < 0 and high[across] < 0 { return low }

  along = 1 - across
  if not (low[across] > 0 and high[across] < 0 and low[along] == high[along]) { return none }
  var sliding = [0, 0]
  sliding[along] = low[along]
  sliding
}

fn speeds_in(column: Int, row: Int, flow: Flow) -> [Int; 2] {
  for patch in reverse flow.patches {
    area = patch.area
    if area.west <= column <= area.east and area.south <= row <= area.north {
      return [patch.east_mm_s, patch.north_mm_s]
    }
  }

  [flow.east_mm_s, flow.north_mm_s]
}
