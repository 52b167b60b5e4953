// The currents that the team supplies, as periods that follow one another.
import json { Json }
import ./grid { Area, Grid }
import ./search { Name, Search, check_input }
import ./search_map { Layer }

// Following every cell through this many steps in all takes a few seconds.
pub const max_cell_steps = 200_000_000

pub type Speed = Int where -10_000 <= it <= 10_000  // in millimeters a second
pub type PeriodMinutes = Int where 1 <= it <= 366 * 24 * 60

pub data Patch is Json { area: Area, east_mm_s: Speed, north_mm_s: Speed }

// How one scenario moves. Patches override it in their areas, and a later patch wins.
pub data Flow is Json { east_mm_s: Speed, north_mm_s: Speed, patches: List<Patch> = [] }

// Each drifting scenario has its own flow, since the surface moves differently from deep water.
pub data Period is Json { minutes: PeriodMinutes, flows: Map<Name, Flow> }

pub fn Period.flow_of(self, scenario: Str) -> read Flow {
  @flows.get(scenario) else panic("each period has a flow for each drifting scenario")
}

// Its top speed along either axis, in any of its water.
pub fn Flow.fastest(self) -> Int {
  in_patches = @patches.map(patch => max(patch.east_mm_s.abs(), patch.north_mm_s.abs())).max()
  max(in_patches else 0, max(@east_mm_s.abs(), @north_mm_s.abs()))
}

// Measures the work of following a flow, in steps of half a cell at its fastest speed. A path can
// only meet a few edges in each, apart from the laps that whirl.stet adds up.
pub fn Flow.step_count(self, minutes: PeriodMinutes, grid: Grid) -> Int {
  if @patches.is_empty() { return 1 }
  max(1, (@fastest() * minutes * 60).ceil_div(grid.cell_meters * 500))
}

// How many of a scenario's cells there are to follow, on the grid and outside it.
pub fn cells_followed(grid: Grid, layers: [Layer], scenario: Str) -> Int {
  nearby = layers.sum(layer => if layer.scenario.name == scenario { layer.nearby.size } else { 0 })
  grid.cell_count() + nearby
}

// Fails with a 400 that names the field, unless its flows suit the search.
pub fn Period.check_against(self, search: Search, field: Str) {
  drifting = search.scenarios.filter(scenario => scenario.drifts)
  is_complete = @flows.size == drifting.size and drifting.all(scenario => @flows.has(scenario.name))
  check_input(is_complete, field, "must name each drifting scenario, and no other")

  is_on_grid = @flows.all((_, flow) => flow.patches.all(patch => search.grid.covers(patch.area)))
  check_input(is_on_grid, field, "has a patch that runs off the grid")
}

// Fails with 400 unless the currents suit the search, and the layers of its saved map. There are
// none at closing, so a refusal then gives away nothing about the sealed opinions.
pub fn check_against(periods: [Period], search: Search, layers: [Layer] = []) {
  var cell_steps = 0
  for i, period in periods {
    period.check_against(search, "currents[{i}].flows")
    for name, flow in period.flows {
      cells = cells_followed(search.grid, layers, name)
      cell_steps += flow.step_count(period.minutes, search.grid) * cells
      is_affordable = cell_steps <= max_cell_steps
      check_input(is_affordable, "currents", "run too long for one round, so send them in several")
    }
  }
}
