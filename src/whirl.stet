// Four currents that go around one corner. Its laps can be as short as you like, and a path that
// spirals in makes infinitely many, so they're added up as a geometric series and not followed.
import ./axis { Ticks, Units }
import ./water { Water }

// A lap starts and ends due east of the corner, and that distance is its radius. All laps have the
// same shape, so these describe the one that starts at a radius of 1.
pub type Whirl {
  growth: F64,  // how much further out it ends, which is negative if it spirals in
  lap_ticks: F64,
  reach: F64,  // the furthest that it gets from the corner
}

// Returns none unless the water goes around the corner in these bands.
pub fn around(water: Water, x: Int, y: Int) -> Whirl? {
  spin = water.velocity(x + 1, y).north.sign()
  if spin == 0 { return none }

  // The radius is `gained / lost`. Those are whole, so that a closed lap has no growth at all.
  var gained = 1, lost = 1, lap_ticks = 0.0, reach = 1.0
  quarters = [(1, spin), (-1, spin), (-1, -spin), (1, -spin)]
  for at, quarter in quarters {
    velocity = water.velocity(x + quarter.0, y + quarter.1)
    if velocity.heading() != quarters[(at + 1) % 4] { return none }

    (east, north) = (velocity.east.abs(), velocity.north.abs())
    (inward, outward) = if at % 2 == 0 { (east, north) } else { (north, east) }
    lost *= inward
    lap_ticks += F64(gained) / F64(lost)
    gained *= outward
    reach = max(reach, F64(gained) / F64(lost))
  }

  Whirl { growth: F64(gained - lost) / F64(lost), lap_ticks, reach }
}

// Makes all the whole laps that fit in `ticks` and stay within `room` of the corner. Returns the
// new radius, and the ticks that are left.
pub fn Whirl.after_laps(self, radius: Units, room: Units, ticks: Ticks) -> (Units, Ticks) {
  require radius > 0

  first_lap = F64(radius) * @lap_ticks
  laps_at_that_pace = F64(ticks) / first_lap
  room_to_grow = F64(room) / @reach / F64(radius) - 1.0
  if laps_at_that_pace < 1.0 or room_to_grow <= 0.0 { return (radius, ticks) }
  if @growth == 0.0 {
    return (radius, left_of(ticks, laps_at_that_pace.floor() * first_lap))
  }

  // A lap's time and its growth are both in proportion to its radius, so that changes steadily.
  most_growth = min(@growth * laps_at_that_pace, room_to_grow)
  if most_growth <= -1.0 { return (0, 0) }  // It reaches the corner, which has no way out.

  laps = (most_growth.log1p() / @growth.log1p()).floor()
  exponent = laps * @growth.log1p()
  (i128(F64(radius) * exponent.exp()), left_of(ticks, exponent.expm1() / @growth * first_lap))
}

// Laps that just fill the time may round to slightly more than it.
fn left_of(ticks: Ticks, spent: F64) -> Ticks { max(ticks - i128(spent), 0) }
