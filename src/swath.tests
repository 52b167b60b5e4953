import sim
import ./plain_square { Pass, chance_missed }

test "a square's share of an area is how much of it lies there" {
  (east, north, share) = each(
    (1.0, 1.0, 1_000_000),
    (1.5, 1.0, 1_000_000),
    (0.25, 1.0, 250_000),
    (2.5, 0.5, 250_000),
    (3.0 - 1e-12, 1.0, 0),
    (-5.0, -5.0, 0),
  )

  area = Area { west: 1, east: 2, south: 1, north: 1 }
  expect swath_in(area, Point { east, north }).share() == share
}

test "what cuts leave of a square is the chance that they all miss a glider in it" (
  _seed: sim.Seed,
) {
  // With few steps, edges often meet.
  (area, steps) = (Area { west: 1, east: 1, south: 1, north: 2 }, sim.one_of([2, 5, 1000]))
  percents = List.filled_by(Sim.below(30), _ => 99 - Sim.below(100))
  passes = percents.map(percent => Pass {
    area,
    center: (
      F64(Sim.below(2 * steps + 1)) / F64(steps),
      F64(Sim.below(3 * steps + 1)) / F64(steps),
    ),
    detected: F64(percent) / 100.0,
  })

  cuts = List.filled_by(passes.size, at => Cut {
    swath: swath_in(area, Point { east: passes[at].center.0, north: passes[at].center.1 }),
    percent: u8(percents[at]),
    pass: u16(at),
  })

  expect (left_after(cuts) / chance_missed(passes)).is_near(1.0, 1e-9)
}
