// How one flow moves the glider at every place, including the edges and corners of its patches.
import ./axis { Axis, Units, UnitsPerTick, is_edge, one_mm, one_mm_s }
import ./currents { Flow, Patch, Speed }

pub data Velocity { east: UnitsPerTick, north: UnitsPerTick }

// It has a velocity for each pair of its axes' bands.
pub type Water {
  pub readonly cell: Units,  // the length of a cell's side
  pub readonly east: Axis,
  pub readonly north: Axis,
  velocities: List<Velocity>,
}

// The axes start at the grid's southwest corner.
pub fn Water.new(flow: Flow, cell: Units) -> Water {
  east = axis_of(flow.patches.flat_map(patch => [patch.area.west, patch.area.east + 1]), cell)
  north = axis_of(flow.patches.flat_map(patch => [patch.area.south, patch.area.north + 1]), cell)
  elsewhere = velocity_of(flow.east_mm_s, flow.north_mm_s)
  velocities = List.filled(east.band_count() * north.band_count(), elsewhere)
  var water = Water { cell, east, north, velocities }
  for patch in flow.patches { water.lay(patch) }
  water.settle_edges()
  water.settle_corners()
  water
}

pub fn Water.velocity(self, x: Int, y: Int) -> Velocity { @velocities[y * @east.band_count() + x] }

fn Water.set(edit self, x: Int, y: Int, velocity: Velocity) {
  @velocities[y * @east.band_count() + x] = velocity
}

fn axis_of(lines: [Int], cell: Units) -> Axis {
  Axis { edges: Set.of(lines).keys().sorted().map(line => line * cell) }
}

fn velocity_of(east_mm_s: Speed, north_mm_s: Speed) -> Velocity {
  Velocity { east: east_mm_s * one_mm_s, north: north_mm_s * one_mm_s }
}

fn Water.lay(edit self, patch: Patch) {
  (area, velocity) = (patch.area, velocity_of(patch.east_mm_s, patch.north_mm_s))
  (west, east) = (@east.locate(area.west * @cell), @east.locate((area.east + 1) * @cell))
  (south, north) = (@north.locate(area.south * @cell), @north.locate((area.north + 1) * @cell))
  for y in south.band + 1..north.band by 2 {
    for x in west.band + 1..east.band by 2 { @set(x, y, velocity) }
  }
}

fn Water.settle_edges(edit self) {
  for y in 0..@north.band_count() {
    for x in 0..@east.band_count() {
      if is_edge(x) and not is_edge(y) {
        @set(x, y, between(@velocity(x - 1, y), @velocity(x + 1, y), (1, 0)))
      } else if is_edge(y) and not is_edge(x) {
        @set(x, y, between(@velocity(x, y - 1), @velocity(x, y + 1), (0, 1)))
      }
    }
  }
}

// The velocity on an edge. `across` points from the `low` side of it to the `high`.
fn between(low: Velocity, high: Velocity, across: (Int, Int)) -> Velocity {
  low_pushes = low.east * across.0 + low.north * across.1 > 0
  high_pushes = high.east * across.0 + high.north * across.1 < 0
  match (low_pushes, high_pushes) {
    (true, true) => Velocity {
      east: (low.east + high.east) / 2 * across.1,
      north: (low.north + high.north) / 2 * across.0,
    }
    (true, false) => high
    (false, true) => low
    (false, false) => faster(low, high)
  }
}

// A way out of a corner is an edge that leads along itself, or water that leads into itself.
fn Water.settle_corners(edit self) {
  for y in 1..@north.band_count() by 2 {
    for x in 1..@east.band_count() by 2 {
      var fastest = Velocity { east: 0, north: 0 }
      for way in [(1, 0), (1, 1), (0, 1), (-1, 1), (-1, 0), (-1, -1), (0, -1), (1, -1)] {
        beyond = @velocity(x + way.0, y + way.1)
        if beyond.heading() == way { fastest = faster(fastest, beyond) }
      }

      @set(x, y, fastest)
    }
  }
}

pub fn Velocity.heading(self) -> (Int, Int) { (@east.sign(), @north.sign()) }

// A tie goes to the one that runs more to the east, and then to the north.
fn faster(a: Velocity, b: Velocity) -> Velocity {
  if rank(a) > rank(b) { a } else { b }
}

fn rank(velocity: Velocity) -> (Int, Int, Int) {
  (east, north) = (velocity.east, velocity.north)
  (east * east + north * north, east, north)
}
