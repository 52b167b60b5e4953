import ./samples { boat_with, just, map_with, search_on, small_grid }
import ./search_map { Mass }

test "a round takes at most 500 other sweeps" {
  even: List<Mass> = List.filled(12, 1000)
  (opened_map, opened_round) = open_round(map_with(even, even), [], Forecast {}, boat_with(0))
  var map = opened_map, round = opened_round
  flight = OtherSweep { name: "one too many", area: just(0, 0), detects: Map() }
  search = search_on(small_grid)
  for batch in 0..5 {
    other = List.filled_by(100, i => OtherSweep { ..flight, name: "flight {batch}.{i}" })
    if batch == 4 {
      too_many = Report { other: other + [flight] }
      expect round.record(edit map, search, too_many) fails error.Error { status: 409, .. }
    }

    round.record(edit map, search, Report { other })
  }

  expect round.record(edit map, search, Report { other: [flight] }) fails error.Error {
    status: 409,
    ..,
  }
}
