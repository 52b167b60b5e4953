import ./axis { one_mm, ticks_per_second }
import ./currents { Flow, Patch, Speed }
import ./samples { just }

const cell = 100_000_000 * one_mm

// Starts 7 mm east of a corner that the water goes around, counterclockwise.
// Returns how many millimeters east and north of that corner it ends.
fn circled(first_north_mm_s: Speed, time: Duration) -> (F64, F64) {
  patches = [
    Patch { area: just(1, 1), east_mm_s: -9999, north_mm_s: first_north_mm_s },
    Patch { area: just(0, 1), east_mm_s: -9999, north_mm_s: -9999 },
    Patch { area: just(0, 0), east_mm_s: 9999, north_mm_s: -9999 },
  ]

  water = Water(Flow { east_mm_s: 9999, north_mm_s: 9999, patches }, cell)
  end = follow(
    water,
    Place { east: cell + 7 * one_mm, north: cell },
    time.seconds() * ticks_per_second,
  )
  (F64(end.east - cell) / F64(one_mm), F64(end.north - cell) / F64(one_mm))
}

test "billions of tiny laps end at the right point of the last one" {
  // That's 315,328,464,000 mm east or west, at 28 a lap, which leaves 4.
  (east, north) = circled(9999, 365 * 24h)
  expect east.is_near(3.0, 0.001) and north.is_near(4.0, 0.001)
}

test "a slow spiral widens steadily" {
  // It gains 1 mm a second, for a quarter of the time.
  (east, north) = circled(10_000, 24h)
  expect (east.abs() + north.abs()).is_near(21_607.0, 3.0)
}

test "a slow spiral narrows steadily, until it reaches the corner" {
  (east, north) = circled(9998, 24s)
  expect (east.abs() + north.abs()).is_near(1.0, 0.001)
  expect circled(9998, 29s) == (0.0, 0.0)
}
