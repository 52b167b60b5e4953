import error
import ./samples { just, search_on, small_grid }

const still = Flow { east_mm_s: 0, north_mm_s: 0 }

fn period(minutes: PeriodMinutes, flow: Flow, names: [Text] = ["surface"]) -> Period {
  Period { minutes, flows: Map.of(names, name => (name, flow)) }
}

test "every period has a flow for just the drifting scenarios, with its patches on the grid" {
  good = period(60, still)
  beyond = Patch { area: just(0, 3), east_mm_s: 0, north_mm_s: 0 }
  bad = each(
    period(60, still, []),
    period(60, still, ["bottom"]),
    period(60, still, ["surface", "bottom"]),
    period(60, Flow { ..still, patches: [Patch { ..beyond, area: just(0, 2) }, beyond] }),
  )

  expect check_against([good, good], search_on(small_grid)) succeeds
  expect check_against([good, bad], search_on(small_grid)) fails error.Error { status: 400, .. }
}

test "on the largest grid, patched flows may cross 10,000 cells at their fastest speed" {
  search = search_on(Grid { columns: 100, rows: 100, cell_meters: 600 })
  slack = Patch { area: just(0, 0), east_mm_s: 0, north_mm_s: 0 }
  fast = each(10_000, -10_000)  // a cell a minute
  flow = each(
    Flow { ..still, east_mm_s: fast, patches: [slack] },
    Flow { ..still, north_mm_s: fast, patches: [slack] },
    Flow { ..still, patches: [slack, Patch { ..slack, east_mm_s: fast }] },
    Flow { ..still, patches: [slack, Patch { ..slack, north_mm_s: fast }] },
  )

  half = period(5_000, flow)
  expect check_against([half, half], search) succeeds
  expect check_against([half, half, period(1, flow)], search) fails error.Error { status: 400, .. }
  expect check_against([period(527_040, Flow { ..flow, patches: [] })], search) succeeds
}
