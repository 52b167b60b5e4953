import ./samples { just }

type Speeds = (Speed, Speed)

// Four cells that meet at the corner in bands (3, 3).
fn quarters(southwest: Speeds, southeast: Speeds, northwest: Speeds, northeast: Speeds) -> Water {
  var patches = List<Patch>()
  for at, (east_mm_s, north_mm_s) in [southwest, southeast, northwest, northeast] {
    patches.push(Patch { area: just(at % 2, at / 2), east_mm_s, north_mm_s })
  }

  Water(Flow { east_mm_s: 0, north_mm_s: 0, patches }, 1000 * one_mm)
}

test "on an edge, the glider takes the faster side that doesn't push it back, or else slides" {
  (west, east, expected) = each(
    ((500, 1), (50, 2), (50, 2)),
    ((-50, 1), (-500, 2), (-50, 1)),
    ((500, 100), (0, 0), (0, 0)),
    ((500, 100), (-50, -20), (0, 40)),
    ((-500, 0), (50, 0), (-500, 0)),
    ((0, -300), (0, 200), (0, -300)),
    ((-500, 0), (500, 0), (500, 0)),
  )

  expect quarters(west, east, west, east).velocity(3, 2) == velocity_of(expected.0, expected.1)
  south = (west.1, west.0)
  north = (east.1, east.0)
  expect quarters(south, south, north, north).velocity(2, 3) == velocity_of(expected.1, expected.0)
}

test "at a corner, the glider takes the fastest way out, or else stays" {
  expect quarters((9, 9), (0, 0), (0, 0), (5, 5)).velocity(3, 3) == velocity_of(5, 5)
  expect quarters((-1, -1), (3, -3), (-2, 2), (1, 1)).velocity(3, 3) == velocity_of(3, -3)
  expect quarters((5, 5), (-5, 5), (5, 2), (-5, 4)).velocity(3, 3) == velocity_of(0, 3)
  expect quarters((5, 5), (-5, 5), (5, -5), (-5, -5)).velocity(3, 3) == velocity_of(0, 0)
  expect quarters((5, -5), (5, 5), (-5, -5), (-5, 9)).velocity(3, 3) == velocity_of(0, 0)
}

type Faint = Int where -2 <= it <= 2

test "an edge is no different where a distant patch lines up with it" (
  west: (Faint, Faint),
  east: (Faint, Faint),
) {
  water = quarters(west, east, west, east)
  expect water.velocity(3, 3) == water.velocity(3, 2)
}
