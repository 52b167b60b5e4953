import sim
import ../swath { Cut, left_after }

fn any_extent() -> Extent {
  i32(sim.one_of([1, -1]) * (full_side - Sim.below(full_side)))
}

test "a sketch has about as much left of a square as there is" (_seed: sim.Seed) {
  cuts = List.filled_by(Sim.below(8), at => Cut {
    swath: Swath { across: any_extent(), up: any_extent() },
    percent: u8(99 - Sim.below(100)),
    pass: u16(at),
  })

  var sketch = Sketch([1.0])
  for cut in cuts { _ = sketch.sweep(0, Outline(cut.swath), cut.detected()) }
  all = Outline(Swath { across: full_side, up: full_side })
  expect sketch.odds_in(0, all).is_near(left_after(cuts), 0.1)
}

test "sweeping a quarter of a square leaves the other three as they were" {
  half: Extent = full_side / 2
  quarters = [(half, half), (half, -half), (-half, half), (-half, -half)].map(
    ((across, up)) => Outline(Swath { across, up })
  )
  swept = each(0..4)
  var sketch = Sketch([1.0])
  for _ in 0..2 { _ = sketch.sweep(0, quarters[swept], 0.5) }
  for at, quarter in quarters {
    expect sketch.odds_in(0, quarter) == if at == swept { 0.0625 } else { 0.25 }
  }
}
