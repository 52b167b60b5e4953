// A rough picture of what a voyage has left of one scenario's squares, for a planner to aim by.
//
// A square's odds are one number until a sweep cuts it. From then on they're held by 64 points, no
// two of which share a column or a row.
import ../swath { Extent, Swath, full_side }

const point_count = 64
const side = 127

// A swath, in 127ths of a square's side.
pub data Outline { across: i8, up: i8 }

pub fn Outline.new(swath: Swath) -> Outline {
  Outline { across: rounded(swath.across), up: rounded(swath.up) }
}

// A sliver isn't rounded away, since it may be all that the boat can reach.
fn rounded(extent: Extent) -> i8 {
  i8(Int(extent).sign() * max(1, (Int(extent).abs() * side + full_side / 2) / full_side))
}

pub fn Outline.share(self) -> F64 { F64((Int(@across) * Int(@up)).abs()) / F64(side * side) }

// It has a bit for each point that's inside.
fn Outline.points(self) -> u64 {
  points_across[Int(@across) + side] & points_up[Int(@up) + side]
}

// A point's row is its column with the bits reversed, which spreads them evenly.
const points_across: List<u64> = points_by_extent(point => point)
const points_up: List<u64> = points_by_extent(point => Int(u8(point).reverse_bits()) / 4)

fn points_by_extent(line_of: fn(Int) -> Int) -> List<u64> {
  List.filled_by(2 * side + 1, at => {
    var points: u64 = 0
    for point in 0..point_count {
      (extent, place) = (F64(at - side), (F64(line_of(point)) + 0.5) * F64(side) / F64(point_count))
      if place < extent or place > F64(side) + extent { points |= u64(1) << point }
    }

    points
  })
}

pub type Sketch {
  odds: List<F64>,  // probabilities, by parcel
  // By parcel, where a cut square is in `left`, counting from 1. The rest have 0.
  places: List<u16>,
  left: List<[F32; point_count]> = [],  // what each point has left of its part of `odds`
}

pub fn Sketch.new(take odds: List<F64>) -> Sketch {
  Sketch { places: List.filled(odds.size, 0), odds }
}

pub fn Sketch.odds_in(self, parcel: Size, outline: Outline) -> F64 {
  place = @places[parcel]
  if place == 0 { return @odds[parcel] * outline.share() }

  var sum: F32 = 0.0, points = outline.points()
  while points != 0 {
    sum += @left[place - 1][points.trailing_zeros()]
    points &= points - 1
  }

  @odds[parcel] * F64(sum) / F64(point_count)
}

// Takes out what a sweep would have found, and returns that.
pub fn Sketch.sweep(edit self, parcel: Size, outline: Outline, detected: F64) -> F64 {
  found = @odds_in(parcel, outline) * detected
  if found == 0.0 { return found }

  var points = outline.points()
  if points == u64.max_value() {
    @odds[parcel] *= 1.0 - detected
    return found
  }

  if @places[parcel] == 0 {
    @left.push([1.0; point_count])
    @places[parcel] = u16(@left.size)
  }

  edit left = @left[@places[parcel] - 1]
  while points != 0 {
    left[points.trailing_zeros()] *= F32(1.0 - detected)
    points &= points - 1
  }

  found
}
