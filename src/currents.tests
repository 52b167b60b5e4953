import error
import ./grid { Position }
import ./samples { bottom, just, search_on, small_grid, surface }
import ./search_map { Parcel }

const still = Flow { east_mm_s: 0, north_mm_s: 0 }

fn period(minutes: PeriodMinutes, flow: Flow, names: [Text] = ["surface"]) -> Period {
  Period { minutes, flows: Map.of(names, name => (name, flow)) }
}

test "every period has a flow for just the drifting scenarios, with its patches on the grid" {
  good = period(60, still)
  beyond = Patch { area: just(0, 3), east_mm_s: 0, north_mm_s: 0 }
  bad = each(
    period(60, still, []),
    period(60, still, ["bottom"]),
    period(60, still, ["surface", "bottom"]),
    period(60, Flow { ..still, patches: [Patch { ..beyond, area: just(0, 2) }, beyond] }),
  )

  expect check_against([good, good], search_on(small_grid)) succeeds
  expect check_against([good, bad], search_on(small_grid)) fails error.Error { status: 400, .. }
}

test "on the largest grid, patched flows may cross 10,000 cells at their fastest speed" {
  search = search_on(Grid { columns: 100, rows: 100, cell_meters: 600 })
  slack = Patch { area: just(0, 0), east_mm_s: 0, north_mm_s: 0 }
  fast = each(10_000, -10_000)  // a cell a minute
  flow = each(
    Flow { ..still, east_mm_s: fast, patches: [slack] },
    Flow { ..still, north_mm_s: fast, patches: [slack] },
    Flow { ..still, patches: [slack, Patch { ..slack, east_mm_s: fast }] },
    Flow { ..still, patches: [slack, Patch { ..slack, north_mm_s: fast }] },
  )

  half = period(5_000, flow)
  expect check_against([half, half], search) succeeds
  expect check_against([half, half, period(1, flow)], search) fails error.Error { status: 400, .. }
  expect check_against([period(527_040, Flow { ..flow, patches: [] })], search) succeeds
}

test "each cell outside the grid that has odds adds to the work of its own scenario's flows" {
  grid = Grid { columns: 100, rows: 100, cell_meters: 600 }
  slack = Patch { area: just(0, 0), east_mm_s: 0, north_mm_s: 0 }
  flow = Flow { ..still, east_mm_s: 10_000, patches: [slack] }
  (scenario, count, most_minutes) = each(
    (surface, 0, 10_000),
    (surface, 1, 9_999),
    (surface, 2_500, 8_000),
    (bottom, 2_500, 10_000),
  )

  nearby = List.filled_by(count, at => {
    Parcel { center: Position { column: -1 - at % 50, row: at / 50 }, mass: 1 }
  })

  layers = [Layer { scenario, cells: List.filled(10_000, 0), lost: 1, nearby: Frozen.of(nearby) }]
  expect check_against([period(most_minutes, flow)], search_on(grid), layers) succeeds
  expect check_against(
    [period(most_minutes + 1, flow)],
    search_on(grid),
    layers,
  ) fails error.Error { status: 400, .. }
}
