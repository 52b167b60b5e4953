const axis = Axis { edges: [0, 10 * one_mm] }

test "each edge is a band of its own" {
  expect [-1, 0, 1, 10, 11].map(mm => axis.locate(mm * one_mm).band) == [0, 1, 2, 3, 4]
  expect axis.locate(each(-hair, hair)) == Location { at: 0, band: 1 }
}

test "a move ends on the next edge, or in the band before it" (speed: UnitsPerTick) {
  start = axis.locate(each(-1, 0, 1, 10, 11) * one_mm)
  ahead = axis.edges.filter(edge => (edge - start.at) * speed > 0)
  ticks = axis.ticks_to_edge(start, speed) else {
    expect ahead.is_empty()
    return
  }

  nearest = if speed > 0 { ahead[0] } else { ahead[ahead.size - 1] }
  expect axis.advance(start, speed, ticks) == axis.locate(nearest)
  expect axis.advance(start, speed, ticks / 2) == axis.locate(start.at + speed * (ticks / 2))
}
