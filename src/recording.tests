import error
import sim
import ./currents { Period }
import ./exact_drift
import ./forecast { Forecast }
import ./grid { center_of }
import ./plain_square { chance_missed }
import ./round { open_round }
import ./samples {
  any_area, any_flowing, boat_with, forecast_of, just, map_with, search_on, small_grid,
}
import ./search_map { Mass }

test "a round takes at most 500 other sweeps" {
  even: List<Mass> = List.filled(12, 1000)
  (opened_map, opened_round) = open_round(map_with(even, even), [], Forecast {}, boat_with(0))
  var map = opened_map, round = opened_round
  flight = OtherSweep { name: "one too many", area: just(0, 0), detects: Map() }
  search = search_on(small_grid)
  for batch in 0..5 {
    other = List.filled_by(100, i => OtherSweep { ..flight, name: "flight {batch}.{i}" })
    if batch == 4 {
      too_many = Report { other: other + [flight] }
      expect record(edit round, edit map, search, too_many) fails error.Error { status: 409, .. }
    }

    record(edit round, edit map, search, Report { other })
  }

  expect record(edit round, edit map, search, Report { other: [flight] }) fails error.Error {
    status: 409,
    ..,
  }
}

// Each minute comes up several times, so that sweeps repeat as well as overlap.
fn any_flights(minutes: Int) -> List<OtherSweep> {
  times = List.filled_by(1 + Sim.below(6), _ => 1 + Sim.below(minutes))
  List.filled_by(1 + Sim.below(16), at => OtherSweep {
    name: "flight {at}",
    area: any_area(),
    detects: Map.of_pairs([("surface", 99 - Sim.below(100))]),
    minute: sim.one_of(times),
  })
}

// Returns none if the exact model can't tell where the square goes.
fn passes_over(start: Size, period: Period, flights: [OtherSweep]) -> List<plain_square.Pass>? {
  var passes = List<plain_square.Pass>()
  for flight in flights {
    so_far = [Period { ..period, minutes: flight.minute_made() }]
    center = try exact_drift.destination(small_grid, center_of(small_grid.cell_at(start)), so_far)
    passes.push(plain_square.Pass {
      area: flight.area,
      center,
      detected: F64(flight.detects["surface"]) / 100.0,
    })
  }

  passes
}

test "however sweeps are reported, a cell keeps the odds that they'd all miss a glider from it" (
  _seed: sim.Seed,
) {
  even: List<Mass> = List.filled(12, 1_000_000_000_000)
  period = any_flowing(1 + Sim.below(60))
  (opened_map, opened_round) =
    open_round(map_with(even, even), [], forecast_of([period]), boat_with(0))
  var map = opened_map, round = opened_round
  flights = any_flights(period.minutes)
  for other in flights.chunks(1 + Sim.below(flights.size)) {
    record(edit round, edit map, search_on(small_grid), Report { other })
  }

  for at, mass in map.layers[0].cells {
    passes = passes_over(at, period, flights) else continue
    expect (F64(mass) / F64(map.layers[1].cells[at])).is_near(chance_missed(passes), 1e-5)
  }
}
