// The part of a cell-sized square that a sweep covers, and what several sweeps leave of one.
//
// An area is at least as wide and as tall as a square, so the part always reaches a corner of it.
import ./drift { Point }
import ./grid { Area }

pub const full_side = 1_000_000_000

// How far a part reaches from the west or the south side, or if it's negative, from the other.
pub type Extent = i32 where -full_side <= it <= full_side

pub data Swath { across: Extent, up: Extent }

// It has no width or no height if the square is outside the area.
pub fn swath_in(area: Area, center: Point) -> Swath {
  Swath {
    across: extent_in(area.west, area.east, center.east),
    up: extent_in(area.south, area.north, center.north),
  }
}

fn extent_in(low: Int, high: Int, center: F64) -> Extent {
  length = min(center, F64(high)) - max(center, F64(low)) + 1.0
  if length <= 0.0 { return 0 }

  units = (length * F64(full_side) + 0.5).to_int(0, full_side) else panic("a part fits its square")
  i32(if center < F64(low) and units < full_side { -units } else { units })
}

// Where an extent ends, measured from the west or the south side.
pub fn edge_of(extent: Extent) -> Int {
  if extent < 0 { full_side + extent } else { extent }
}

// A part of a square's area, or of its odds, in millionths. Rounding to those keeps the floats'
// tiny errors from leaking odds into the next cell.
pub const whole = 1_000_000
pub type Share = u32 where it <= whole

// Its share of the square's area.
pub fn Swath.share(self) -> Share {
  millionth = full_side * full_side / whole
  u32(((Int(@across) * Int(@up)).abs() + millionth / 2) / millionth)
}

// One pass's part of a square, and the percent chance that it detects a glider that's in that part.
// `pass` is its position in a list of them. There can be millions of cuts, so the fields are small.
pub data Cut { swath: Swath, percent: u8, pass: u16 }

pub fn Cut.detected(self) -> F64 { F64(@percent) / 100.0 }

// The chance that all of the cuts miss a glider that's anywhere in the square, with equal odds.
//
// A line crosses the square from west to east, and each cut starts or stops applying at its edge.
// That takes n log n steps, where n cuts can make n² different parts.
pub fn left_after(take cuts: List<Cut>) -> F64 {
  missed = merge_repeats(edit cuts)
  var line = Line(cuts, missed), order = List.filled_by(cuts.size, at => at)
  order.sort_by_int(at => edge_of(cuts[at].swath.across))

  var left = 0.0, reached = 0
  for at in order {
    across = cuts[at].swath.across
    left += line.left() * length_of(edge_of(across) - reached)
    reached = edge_of(across)
    line.set(at, band_of(cuts, missed, at, across < 0))
  }

  left + line.left() * length_of(full_side - reached)
}

fn length_of(units: Int) -> F64 { F64(units) / F64(full_side) }

// Joins the cuts that have the same part, and sorts them from south to north by their edges.
// Returns the chance that each of those that remain misses the glider, along with its repeats.
fn merge_repeats(edit cuts: List<Cut>) -> List<F64> {
  cuts.sort_by_int(cut => edge_of(cut.swath.up) * 4 * full_side + cut.swath.across)
  var missed = List.filled(cuts.size, 1.0), kept = 0
  for at in 0..cuts.size {
    if kept == 0 or cuts[kept - 1].swath != cuts[at].swath {
      cuts[kept] = cuts[at]
      kept += 1
    }

    missed[kept - 1] *= 1.0 - cuts[at].detected()
  }

  cuts.truncate(kept)
  missed.truncate(kept)
  missed
}

// A stretch of the line. `left` is what remains of it after the cuts whose edges are in it, and
// those also multiply all that's to its south and to its north.
data Band { left: F64 = 0.0, south: F64 = 1.0, north: F64 = 1.0 }

// The stretch that ends at a cut's edge.
fn band_of(cuts: [Cut], missed: [F64], at: Size, applies: Bool) -> Band {
  start = if at == 0 { 0 } else { edge_of(cuts[at - 1].swath.up) }
  (up, factor) = (cuts[at].swath.up, if applies { missed[at] } else { 1.0 })
  length = length_of(edge_of(up) - start)
  if up < 0 {
    Band { left: length, north: factor }
  } else {
    Band { left: length * factor, south: factor }
  }
}

fn Band.followed_by(self, next: Band) -> Band {
  Band {
    left: @left * next.south + next.left * @north,
    south: @south * next.south,
    north: @north * next.north,
  }
}

// A line from south to north, as a binary tree. Band n joins bands 2n and 2n + 1, and the second
// half of the list has the cuts' own.
type Line { bands: List<Band> }

// The line at the square's west side.
fn Line.new(cuts: [Cut], missed: [F64]) -> Line {
  var leaves = 1
  while leaves <= cuts.size { leaves *= 2 }

  var bands = List.filled(2 * leaves, Band {})
  for at, cut in cuts {
    bands[leaves + at] = band_of(cuts, missed, at, cut.swath.across >= 0)
  }

  last_edge = if cuts.last() is some(last) { edge_of(last.swath.up) } else { 0 }
  bands[leaves + cuts.size] = Band { left: length_of(full_side - last_edge) }
  for at in reverse 1..leaves { bands[at] = bands[2 * at].followed_by(bands[2 * at + 1]) }
  Line { bands }
}

fn Line.left(self) -> F64 { @bands[1].left }

fn Line.set(edit self, cut: Size, band: Band) {
  var at = @bands.size / 2 + cut
  @bands[at] = band
  while at > 1 {
    at /= 2
    @bands[at] = @bands[2 * at].followed_by(@bands[2 * at + 1])
  }
}
