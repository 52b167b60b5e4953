import sim
import ./grid { Position }
import ./samples { all_of, any_area, just, map_with, small_grid, sonar }

const even: List<Mass> = List.filled(12, 1_000_000_000_000)

test "sonar shifts the odds from the bottom to the surface" {
  map = after_empty_sweep(map_with(even, even), Cover { area: all_of(small_grid) }, sonar.detects)
  expect map.layers[0].total() * 5 == map.total() * 4
}

test "a sweep that can detect nothing changes no odds" {
  map = after_empty_sweep(map_with(even, even), Cover { area: just(0, 0) }, Map.of_pairs([
    ("bottom", 0),
  ]))
  expect map.layers.all(layer => layer.cells.all(mass => mass * 24 == map.total()))
}

test "a thousand sweeps of everything leave the odds as they were" {
  var map = map_with(even, even.map(mass => 3 * mass))
  both: Detection = Map.of_pairs([("surface", 97), ("bottom", 97)])
  for _ in 0..1000 {
    map = after_empty_sweep(map, Cover { area: all_of(small_grid) }, both)
  }

  expect (F64(map.layers[0].total()) / F64(map.total()) - 0.25).abs() < 1e-9
}

test "a cell that's swept down to a billionth recovers when the other is swept as hard" {
  (percent, passes) = each((99, 5), (80, 13), (37, 45))
  two_cells: List<Mass> = List.filled_by(12, at => if at < 2 { 10_000_000_000_000 } else { 0 })
  var map = map_with(List.filled(12, 0), two_cells)
  for column in 0..2 {
    for _ in 0..passes {
      map = after_empty_sweep(map, Cover { area: just(column, 0) }, Map.of_pairs([
        ("bottom", percent),
      ]))
    }
  }

  expect (F64(map.layers[1].cells[0]) / F64(map.total())).is_near(0.5, 1e-5)
}

type SweepCount = Int where 0 <= it <= 4

test "sweeps follow Bayes' rule" (count: SweepCount) {
  var map = map_with(even, even)
  map.layers[0].lost = even[0]
  map.layers[0].nearby =
    Frozen.of([Parcel { center: Position { column: -1, row: 0 }, mass: even[0] }])

  // Everything starts out equally likely, so each cell's odds are the chance that it was missed.
  var missed = List.filled(2, List.filled(12, 1.0))
  for _ in 0..count {
    area = any_area()
    percents: List<Percent> = [Sim.below(100), Sim.below(100)]
    map = after_empty_sweep(map, Cover { area }, Map.of_pairs([
      ("surface", percents[0]),
      ("bottom", percents[1]),
    ]))
    for scenario, percent in percents {
      for row in area.south..=area.north {
        for column in area.west..=area.east {
          missed[scenario][row * 4 + column] *= 1.0 - F64(percent) / 100.0
        }
      }
    }
  }

  all_missed = missed[0].sum() + missed[1].sum() + 2.0
  for mass in [map.layers[0].lost, map.layers[0].nearby.value[0].mass] {
    expect (F64(mass) / F64(map.total()) - 1.0 / all_missed).abs() < 1e-10
  }

  for scenario, layer in map.layers {
    for at, mass in layer.cells {
      expect (F64(mass) / F64(map.total()) - missed[scenario][at] / all_missed).abs() < 1e-10
    }
  }
}

test "odds that drifted lose by their share of the swept water, wherever they began" {
  var map = map_with(even, even)
  map.layers[0].lost = even[0]
  map.layers[0].nearby = Frozen.of(List.filled_by(2, row => {
    Parcel { center: Position { column: -1, row }, mass: even[0] }
  }))

  // They're those of the grid's last two cells, and of the first outside it.
  shares = Shares { first: 10, run: [250_000, 1_000_000, 500_000] }
  both: Detection = Map.of_pairs([("surface", 80), ("bottom", 50)])
  after = after_empty_sweep(map, Cover { area: just(0, 0), drifted: [shares, none] }, both)

  unswept = after.layers[0].lost
  percents = after.layers.map(layer => {
    layer.parcels(small_grid).map(parcel => parcel.mass * 100 / unswept)
  })

  expect percents[0] == List.filled(10, 100) + [80, 20, 60, 100]
  expect percents[1] == [50] + List.filled(11, 100)
}
