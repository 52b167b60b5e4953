// Drift in one direction, east or north, from one patch's edge to the next.
//
// Time and distance are whole numbers of tiny units. A float isn't precise enough, because an error
// grows up to 10,000 times whenever the glider leaves slow water for fast.

pub type Ticks = i128
pub type Units = i128
pub type UnitsPerTick = Int where -20_000 <= it <= 20_000

// This is 20 factorial, so that a crossing at a round speed takes a whole number of ticks.
pub const ticks_per_second: Ticks = 2_432_902_008_176_640_000

// It's even, so that the average of two currents is whole.
pub const one_mm_s: UnitsPerTick = 2
pub const one_mm: Units = one_mm_s * ticks_per_second

// What's this close to an edge is on it, so that rounding can't make a path miss a corner.
const hair: Units = one_mm / 1_000_000_000

// Where the edges of patches cross the axis, in rising order.
pub data Axis { edges: List<Units> }

// An axis is divided into bands. Band 0 is all that's below the first edge, band 1 is that edge
// itself, band 2 is what's between it and the second, and so on.
pub data Location { at: Units, band: Int }

pub fn is_edge(band: Int) -> Bool { band % 2 == 1 }

pub fn Axis.band_count(self) -> Int { 2 * @edges.size + 1 }

pub fn Axis.locate(self, at: Units) -> Location {
  next = @edges.partition_point(edge => edge < at - hair)
  if @edges.get(next) is some(edge) and edge <= at + hair { return @on_edge(next) }
  Location { at, band: 2 * next }
}

// Returns none if there's no edge ahead.
pub fn Axis.ticks_to_edge(self, from: Location, speed: UnitsPerTick) -> Ticks? {
  if speed == 0 { return none }
  edge = try @edges.get(edge_ahead(from, speed))
  ((edge - from.at).abs() + speed.abs() - 1) / speed.abs()
}

// `ticks` can't be more than `ticks_to_edge`.
pub fn Axis.advance(self, from: Location, speed: UnitsPerTick, ticks: Ticks) -> Location {
  if speed == 0 { return from }
  (at, next) = (from.at + speed * ticks, edge_ahead(from, speed))
  if @edges.get(next) is some(edge) and (edge - at).abs() <= hair { return @on_edge(next) }
  Location { at, band: 2 * next + 1 - speed.sign() }
}

fn Axis.on_edge(self, index: Int) -> Location {
  Location { at: @edges[index], band: 2 * index + 1 }
}

// The index is out of range if there's no edge ahead.
fn edge_ahead(from: Location, speed: UnitsPerTick) -> Int {
  if speed > 0 { (from.band + 1) / 2 } else { from.band / 2 - 1 }
}
