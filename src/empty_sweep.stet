// Updates the map by Bayes' rule, after a sweep that found nothing.
import ./boat { Detection, Percent, percent_detected }
import ./grid { Area, Cell, Grid, lies_in }
import ./search_map { Layer, Mass, Parcel, SearchMap, mass_of, off_grid_of, total_of }

// A map is scaled back up toward this, so that many sweeps don't wear away its precision.
const full_mass = 1_000_000_000_000_000

spec fn could_detect(detects: Detection, layer: Layer) -> Bool {
  detects.get(layer.scenario.name) is some(percent) and percent > 0
}

spec fn could_find(area: Area, detects: Detection, layer: Layer, cell: Cell) -> Bool {
  could_detect(detects, layer) and lies_in(cell, area)
}

// Whether `now` is at least as large a part of `after` as `was` is of `before`.
spec fn is_no_less_likely(now: Int, after: SearchMap, was: Int, before: SearchMap) -> Bool {
  now * total_of(before) >= was * total_of(after)
}

// The percent chance that a sweep misses a glider of this layer's scenario that's in this cell.
spec fn miss_percent(area: Area, detects: Detection, layer: Layer, cell: Cell) -> Int {
  if lies_in(cell, area) { 100 - (detects.get(layer.scenario.name) else 0) } else { 100 }
}

spec fn percent_rounded_up(mass: Int, percent: Int) -> Int { (mass * percent + 99) / 100 }

// Bayes' rule: each cell's odds are multiplied by the chance that the sweep missed a glider there.
// Only proportions matter, so the whole map may also be multiplied by one factor.
pub spec fn follows_bayes(
  before: SearchMap,
  area: Area,
  detects: Detection,
  after: SearchMap,
) -> Bool {
  any factor: Mass {
    factor >= 1 and follows_bayes_at_scale(before, area, detects, after, factor)
  }
}

spec fn follows_bayes_at_scale(
  before: SearchMap,
  area: Area,
  detects: Detection,
  after: SearchMap,
  factor: Int,
) -> Bool {
  after.grid == before.grid
    and after.layers.size == before.layers.size
    and every i, layer in before.layers {
      after.layers[i].scenario == layer.scenario
        and is_scaled_off_grid(layer, after.layers[i], factor)
        and every at, mass in layer.cells {
          missed = miss_percent(area, detects, layer, before.grid.cell_at(at))
          after.layers[i].cells[at] == factor * percent_rounded_up(mass, missed)
        }
    }
}

spec fn is_scaled_off_grid(before: Layer, after: Layer, factor: Int) -> Bool {
  after.lost == factor * before.lost
    and after.nearby.size == before.nearby.size
    and every at, parcel in before.nearby.value {
      after.nearby[at].center == parcel.center and after.nearby[at].mass == factor * parcel.mass
    }
}

pub fn after_empty_sweep(map: SearchMap, area: Area, detects: Detection) -> SearchMap {
  claim follows_bayes(map, area, detects, result)
  claim result.grid == map.grid and result.layers.size == map.layers.size
  claim every i, layer in map.layers { result.layers[i].scenario == layer.scenario }

  // A scenario that the equipment couldn't have detected loses no odds.
  claim every i, layer in map.layers {
    could_detect(detects, layer)
      or is_no_less_likely(mass_of(result.layers[i]), result, mass_of(layer), map)
  }

  // Nor does any of its cells, or any cell that wasn't swept.
  claim every i, layer in map.layers {
    every at, mass in layer.cells {
      could_find(area, detects, layer, map.grid.cell_at(at))
        or is_no_less_likely(result.layers[i].cells[at], result, mass, map)
    }
  }

  // Nor does what's off the grid, even if it could have been detected.
  claim every i, layer in map.layers {
    is_no_less_likely(off_grid_of(result.layers[i]), result, off_grid_of(layer), map)
  }

  // The next sweep rounds a cell up by less than 1, so this keeps that a tiny part of the map.
  claim total_of(result) >= 500_000_000_000_000

  // What was possible stays possible, and nothing else becomes so.
  claim every i, layer in map.layers {
    every at, mass in layer.cells { (result.layers[i].cells[at] > 0) == (mass > 0) }
  }

  missed = discount(map, area, detects)
  factor = max(1, full_mass / missed.total())
  scaled = scale(missed, factor)
  prove follows_bayes_at_scale(map, area, detects, scaled, factor)
  prove every layer in map.layers {
    is_no_less_likely(factor * mass_of(layer), scaled, mass_of(layer), map)
  } by {
    // The sweep only took from the total, so what it spared is now a larger part of it.
    spared_odds_rise(mass_of(layer), factor, total_of(map), total_of(missed))
  }

  prove every mass: Mass { is_no_less_likely(factor * mass, scaled, mass, map) } by {
    spared_odds_rise(mass, factor, total_of(map), total_of(missed))  // The same goes for any mass.
  }

  scaled
}

proof fn spared_odds_rise(mass: Int, factor: Int, total: Int, total_left: Int) {
  require mass >= 0, factor >= 0, total_left <= total
  claim factor * mass * total >= mass * (factor * total_left)
}

// One scenario in one cell, by their positions in a map.
pub data Case { layer: Size, cell: Size }

spec fn mass_at(map: SearchMap, case: Case) -> Int {
  map.layers.get(case.layer)?.cells.get(case.cell) else 0
}

spec fn loses_odds(before: SearchMap, after: SearchMap, case: Case, against: Case) -> Bool {
  mass_at(after, case) * mass_at(before, against) < mass_at(before, case) * mass_at(after, against)
}

// A sweep is never wasted: a case that it could have found loses odds against any that it couldn't.
// Rounding up can only hide that if the mass is under 100.
pub proof fn a_swept_case_loses_odds(
  before: SearchMap,
  area: Area,
  detects: Detection,
  after: SearchMap,
  swept: Case,
  spared: Case,
) {
  require follows_bayes(before, area, detects, after)
  require mass_at(before, swept) >= 100, mass_at(before, spared) > 0
  require could_find(area, detects, before.layers[swept.layer], before.grid.cell_at(swept.cell))
  require not could_find(
    area,
    detects,
    before.layers[spared.layer],
    before.grid.cell_at(spared.cell),
  )
  claim loses_odds(before, after, swept, spared)

  prove every factor: Mass {
    if factor >= 1 and follows_bayes_at_scale(before, area, detects, after, factor) {
      loses_odds(before, after, swept, spared)
    }
  } by {
    prove mass_at(after, spared) == factor * mass_at(before, spared)
    prove mass_at(after, swept) < factor * mass_at(before, swept)
  }
}

fn discount(map: SearchMap, area: Area, detects: Detection) -> SearchMap {
  claim result.grid == map.grid and result.layers.size == map.layers.size
  claim every i, layer in map.layers {
    result.layers[i]
      == discount_layer(layer, map.grid, area, percent_detected(detects, layer.scenario))
  }

  claim follows_bayes_at_scale(map, area, detects, result, 1)
  claim 0 <= total_of(result) <= total_of(map)

  layers = map.layers.map(layer => {
    discount_layer(layer, map.grid, area, percent_detected(detects, layer.scenario))
  })

  SearchMap { grid: map.grid, layers }
}

fn discount_layer(layer: Layer, grid: Grid, area: Area, detected: Percent) -> Layer {
  require layer.cells.size == grid.cell_count()
  claim result.scenario == layer.scenario and result.cells.size == layer.cells.size
  claim result.lost == layer.lost and result.nearby == layer.nearby
  claim if detected == 0 { result == layer }
  claim every at, mass in layer.cells {
    if lies_in(grid.cell_at(at), area) {
      result.cells[at] == percent_rounded_up(mass, 100 - detected)
    }
  }

  claim every at, mass in layer.cells {
    (result.cells[at] > 0) == (mass > 0)
      and (lies_in(grid.cell_at(at), area) or result.cells[at] == mass)
  }

  claim mass_of(result) <= mass_of(layer)

  if detected == 0 { return layer }

  cells: List<Mass> = List.filled_by(layer.cells.size, at => {
    if area.has(grid.cell_at(at)) {
      part_missed(layer.cells[at], detected)
    } else {
      layer.cells[at]
    }
  })

  Layer { ..layer, cells }
}

fn part_missed(mass: Mass, detected: Percent) -> Mass {
  claim result == percent_rounded_up(mass, 100 - detected)
  claim result <= mass and (result > 0) == (mass > 0)

  (mass * (100 - detected)).ceil_div(100)
}

// The factor is a whole number, so this changes no odds at all.
fn scale(map: SearchMap, factor: Mass) -> SearchMap {
  claim result.grid == map.grid and result.layers.size == map.layers.size
  claim every i, layer in map.layers { result.layers[i] == scale_layer(layer, factor) }
  claim total_of(result) == factor * total_of(map)

  SearchMap { grid: map.grid, layers: map.layers.map(layer => scale_layer(layer, factor)) }
}

fn scale_layer(layer: Layer, factor: Mass) -> Layer {
  claim result.scenario == layer.scenario and result.cells.size == layer.cells.size
  claim every at, mass in layer.cells { result.cells[at] == factor * mass }
  claim is_scaled_off_grid(layer, result, factor)
  claim off_grid_of(result) == factor * off_grid_of(layer)
  claim mass_of(result) == factor * mass_of(layer)

  if factor == 1 { return layer }

  Layer {
    ..layer,
    cells: layer.cells.map(mass => factor * mass),
    lost: factor * layer.lost,
    nearby: Frozen.of(layer.nearby.map(parcel => Parcel { ..parcel, mass: factor * parcel.mass })),
  }
}
