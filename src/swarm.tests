import sim
import ./currents { Period }
import ./exact_drift
import ./grid { center_of }
import ./samples { any_area, any_flowing, flowing, forecast_of, just, small_grid, surface }
import ./search_map { Parcel }
import ./swath { Share, whole }

fn swarm_of(layer: Layer, periods: [Period]) -> Swarm {
  Swarm(Course(layer, small_grid, forecast_of(periods)))
}

// Each parcel that's partly in the area, and its share.
fn Swarm.shares_in(edit self, area: Area) -> List<(Size, Share)> {
  @swaths_in(area).map(((start, swath)) => (@course.starts[start].parcel, swath.share()))
}

test "odds that a forecast takes over 50 cells out can come back within it" {
  layer = Layer { scenario: surface, cells: [0, 0, 0, 0, 0, 1, 0, 0, 0, 0, 0, 0] }
  var swarm = swarm_of(layer, [flowing(600, 10_000), flowing(600, -10_000)])
  swarm.wait_until(600)
  expect swarm.swaths_in(just(1, 1)).is_empty()
  swarm.wait_until(1200)
  expect swarm.shares_in(just(1, 1)) == [(5, whole)]
}

// How much of a square that's centered here lies between two columns or rows, including them.
fn part_between(center: F64, low: Int, high: Int) -> F64 {
  var part = 0.0
  for line in low..=high { part += max(0.0, 1.0 - (center - F64(line)).abs()) }
  part
}

test "at each minute, an area holds the odds that an exact model puts there" (_seed: sim.Seed) {
  outside = Position { column: -1 - Sim.below(3), row: Sim.below(5) - 1 }
  layer = Layer {
    scenario: surface,
    cells: List.filled_by(12, _ => 2 - Sim.below(3)),
    nearby: Frozen.of([Parcel { center: outside, mass: 1 }]),
  }

  starts = List.filled_by(12, at => center_of(small_grid.cell_at(at))) + [outside]
  periods = List.filled_by(1 + Sim.below(3), _ => any_flowing(1 + Sim.below(100)))
  var swarm = swarm_of(layer, periods), period_start = 0
  for number, period in periods {
    first = 1 + Sim.below(period.minutes)
    for minutes in [first, first + Sim.below(period.minutes - first + 1)] {
      area = any_area()
      swarm.wait_until(period_start + minutes)
      found = swarm.shares_in(area)
      so_far = periods.first_items(number) + [Period { ..period, minutes }]
      for at, start in starts {
        (east, north) = exact_drift.destination(small_grid, start, so_far) else continue
        part =
          part_between(east, area.west, area.east) * part_between(north, area.south, area.north)
        share = found.first_where(((parcel, _)) => parcel == at)?.1 else 0
        expect (F64(share) / 1e6).is_near(if layer.cells.get(at) == 0 { 0.0 } else { part }, 1e-6)
      }
    }

    period_start += period.minutes
  }
}
