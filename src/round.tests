import ./samples { boat_with, just, map_with }
import ./search_map { Mass }

test "a round takes at most 500 other sweeps" {
  even: List<Mass> = List.filled(12, 1000)
  (opened_map, opened_round) = open_round(map_with(even, even), [], Forecast {}, boat_with(0))
  var map = opened_map, round = opened_round
  flight = OtherSweep { name: "one too many", area: just(0, 0), detects: Map() }
  for i in 0..500 {
    round.record_other(edit map, OtherSweep { ..flight, name: "flight {i}" })
  }

  expect round.record_other(edit map, flight) fails error.Error { status: 409, .. }
}
