import error
import ./currents { Patch }
import ./grid { Grid, Position }
import ./samples { boat_with, flowing, forecast_of, just, search_on, surface }
import ./search_map { Parcel }

test "the limit on work counts every cell that the currents could give odds" {
  (side, nearby_count, has_currents, most_minutes) = each(
    (100, 0, false, 5_000),
    (100, 2_500, false, 4_000),
    (100, 0, true, 1_250),
    (100, 2_500, true, 1_250),
    (50, 0, true, 5_000),
    (50, 625, true, 4_000),
  )

  // The flow crosses two cells a minute.
  search = search_on(Grid { columns: side, rows: side, cell_meters: 300 })
  slack = Patch { area: just(0, 0), east_mm_s: 0, north_mm_s: 0 }
  nearby = List.filled_by(nearby_count, at => {
    Parcel { center: Position { column: -1 - at % 50, row: at / 50 }, mass: 1 }
  })

  layers = [
    Layer { scenario: surface, cells: List.filled(side * side, 0), nearby: Frozen.of(nearby) },
  ]
  earlier: List<Period> = if has_currents { [flowing(1, 0)] } else { [] }
  longest = forecast_of([flowing(most_minutes, 10_000, 0, [slack])])
  expect longest.check_against(search, layers, earlier, boat_with(0)) succeeds

  too_long = forecast_of(longest.periods.value + [flowing(1, 0)])
  expect too_long.check_against(search, layers, earlier, boat_with(0)) fails error.Error {
    status: 400,
    ..,
  }
}
