// The currents that are expected during a round, from its opening, which is the boat's minute 0.
import ./boat { Boat }
import ./currents { Period }
import ./drift { margin }
import ./search { Search, check_input }
import ./search_map { Layer, SearchMap }

const max_minutes = 7 * 24 * 60

// A round that has no forecast has one with no periods.
pub data Forecast { periods: Frozen<List<Period>> = Frozen.of([]) }

pub fn Forecast.is_given(self) -> Bool { @periods.size > 0 }

pub fn Forecast.minutes(self) -> Int { @periods.sum(period => period.minutes) }

pub fn Forecast.moves(self, layer: Layer) -> Bool { @is_given() and layer.scenario.drifts }

// Whether a minute is one of those from its start to its end.
pub fn Forecast.reaches(self, minute: Int) -> Bool { 0 <= minute <= @minutes() }

// Where a map of minute 0 will have drifted to.
pub fn Forecast.map_at(self, map: SearchMap, minute: Int) -> SearchMap {
  drift.drift(map, @first_minutes(minute))
}

fn Forecast.first_minutes(self, minutes: Int) -> List<Period> {
  var periods = List<Period>(), left = minutes
  for period in @periods.value {
    if left <= 0 { break }
    periods.push(Period { ..period, minutes: min(period.minutes, left) })
    left -= period.minutes
  }

  periods
}

// Fails with 400 unless it suits the search and the boat. `layers` are those of the saved map, and
// `earlier` are the currents that will move it first. The work is counted for all the cells that
// those could give odds, so a refusal gives away nothing about the sealed opinions.
pub fn Forecast.check_against(
  self,
  search: Search,
  layers: [Layer],
  earlier: [Period],
  boat: Boat,
) {
  // Every minute of the voyage is forecast, and nothing past a week.
  claim if succeeds and @periods.size > 0 {
    boat.minutes <= @periods.sum(period => period.minutes) <= 10_080
  }

  if not @is_given() { return }

  is_right_length = boat.minutes <= @minutes() <= max_minutes
  check_input(is_right_length, "forecast", "must last from the boat's minutes to a week")

  spread = if earlier.is_empty() { 1 } else { 4 }  // Drift shares a cell's odds among four.
  most_cells = (search.grid.columns + 2 * margin) * (search.grid.rows + 2 * margin)
  var cell_steps = 0
  for i, period in @periods.value {
    period.check_against(search, "forecast[{i}].flows")
    for name, flow in period.flows {
      cells = min(spread * currents.cells_followed(search.grid, layers, name), most_cells)
      cell_steps += flow.step_count(period.minutes, search.grid) * cells
    }
  }

  is_affordable = cell_steps <= currents.max_cell_steps
  check_input(is_affordable, "forecast", "is too much work to follow, so plan a shorter round")
}
