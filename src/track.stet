// Follows a point through one flow, in straight legs that end where the water may change.
import ./axis { Ticks, Units, is_edge }
import ./water { Water }
import ./whirl

// This is measured from the grid's southwest corner.
pub data Place { east: Units, north: Units }

pub fn follow(water: Water, start: Place, ticks: Ticks) -> Place {
  var x = water.east.locate(start.east), y = water.north.locate(start.north), left = ticks
  while left > 0 {
    velocity = water.velocity(x.band, y.band)
    to_x_edge = water.east.ticks_to_edge(x, velocity.east) else left
    to_y_edge = water.north.ticks_to_edge(y, velocity.north) else left
    leg = min(left, min(to_x_edge, to_y_edge))
    x = water.east.advance(x, velocity.east, leg)
    y = water.north.advance(y, velocity.north, leg)
    left -= leg

    is_east_of_corner = is_edge(y.band) and is_edge(x.band - 1)
    if is_east_of_corner and whirl.around(water, x.band - 1, y.band) is some(found) {
      // Laps this close to a corner can't touch another edge, even with rounding. Wider ones are
      // followed leg by leg, and `currents.check_against` limits how many of those there can be.
      room = water.cell / 100 * 99
      corner = water.east.edges[x.band / 2 - 1]
      (radius, rest) = found.after_laps(x.at - corner, room, left)
      x = water.east.locate(corner + radius)
      left = rest
    }
  }

  Place { east: x.at, north: y.at }
}
