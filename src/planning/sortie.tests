import sim
import ../boat { Equipment }
import ../grid { Position }
import ../samples { any_flowing, boat_with, forecast_of, lookout, map_with, small_grid, sonar }
import ../search_map { Parcel }
import ../voyage { Voyage }
import ./quarry { chance_of, quarries_of }

test "no trip straight to one sweep is much better than the one that's found" (_seed: sim.Seed) {
  grid = Grid { ..small_grid, cell_meters: sim.one_of([1800, 300, 20]) }
  var map =
    map_with(List.filled_by(12, _ => Sim.below(9)), List.filled_by(12, _ => Sim.below(3)), grid)
  outside = Position { column: -1 - Sim.below(50), row: Sim.below(3) }
  map.layers[0].nearby = Frozen.of([Parcel { center: outside, mass: 1 + Sim.below(20) }])

  forecast = forecast_of(List.filled_by(3, _ => any_flowing(1 + Sim.below(40))))
  both = Equipment {
    ..lookout,
    minutes_per_cell: 1 + Sim.below(9),
    detects: Map.of_pairs([("surface", 90), ("bottom", 30)]),
  }

  home = Position { column: Sim.below(6) - 1, row: Sim.below(5) - 1 }
  boat = Boat { ..boat_with(forecast.minutes(), [both, sonar]), home }
  (quarries, to_beat) = (quarries_of(map, forecast, boat), F64(Sim.below(20)) / 100.0)

  var chance = to_beat
  if better_than(to_beat, quarries, grid, boat) is some(found) {
    chance = chance_of(quarries, boat, [found])
    expect chance > to_beat
  }

  for at in 0..12 {
    for equipment in 0..2 {
      var voyage = Voyage(boat, grid)
      if voyage.add(grid.cell_at(at), equipment) {
        expect chance_of(quarries, boat, voyage.sweeps) <= chance + 0.01
      }
    }
  }
}
