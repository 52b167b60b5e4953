// Updates the map by Bayes' rule, after a sweep that found nothing.
import ./boat { Detection, Percent, percent_detected }
import ./grid { Area, Grid, lies_in }
import ./search_map { Layer, Mass, SearchMap, mass_of, total_of }

// A map is scaled back up toward this, so that many sweeps don't wear away its precision.
const full_mass = 1_000_000_000_000_000

spec fn could_detect(detects: Detection, layer: Layer) -> Bool {
  detects.get(layer.scenario.name) is some(percent) and percent > 0
}

// Whether `now` is at least as large a part of `after` as `was` is of `before`.
spec fn is_no_less_likely(now: Int, after: SearchMap, was: Int, before: SearchMap) -> Bool {
  now * total_of(before) >= was * total_of(after)
}

pub fn after_empty_sweep(map: SearchMap, area: Area, detects: Detection) -> SearchMap {
  claim result.grid == map.grid and result.layers.size == map.layers.size
  claim every i, layer in map.layers { result.layers[i].scenario == layer.scenario }

  // A scenario that the equipment couldn't have detected loses no odds.
  claim every i, layer in map.layers {
    could_detect(detects, layer)
      or is_no_less_likely(mass_of(result.layers[i]), result, mass_of(layer), map)
  }

  // Nor does any of its cells, or any cell that wasn't swept.
  claim every i, layer in map.layers {
    every at, mass in layer.cells {
      (could_detect(detects, layer) and lies_in(map.grid.cell_at(at), area))
        or is_no_less_likely(result.layers[i].cells[at], result, mass, map)
    }
  }

  // What was possible stays possible, and nothing else becomes so.
  claim every i, layer in map.layers {
    every at, mass in layer.cells { (result.layers[i].cells[at] > 0) == (mass > 0) }
  }

  missed = discount(map, area, detects)
  factor = max(1, full_mass / missed.total())
  scale(missed, factor)
}

fn discount(map: SearchMap, area: Area, detects: Detection) -> SearchMap {
  claim result.grid == map.grid and result.layers.size == map.layers.size
  claim every i, layer in map.layers {
    result.layers[i]
      == discount_layer(layer, map.grid, area, percent_detected(detects, layer.scenario))
  }

  claim 0 <= total_of(result) <= total_of(map)

  layers = map.layers.map(layer => {
    discount_layer(layer, map.grid, area, percent_detected(detects, layer.scenario))
  })

  SearchMap { grid: map.grid, layers }
}

fn discount_layer(layer: Layer, grid: Grid, area: Area, detected: Percent) -> Layer {
  require layer.cells.size == grid.cell_count()
  claim result.scenario == layer.scenario and result.cells.size == layer.cells.size
  claim if detected == 0 { result == layer }
  claim every at, mass in layer.cells {
    (result.cells[at] > 0) == (mass > 0)
      and (lies_in(grid.cell_at(at), area) or result.cells[at] == mass)
  }

  claim mass_of(result) <= mass_of(layer)

  if detected == 0 { return layer }

  cells: List<Mass> = List.filled_by(layer.cells.size, at => {
    if area.has(grid.cell_at(at)) {
      part_missed(layer.cells[at], detected)
    } else {
      layer.cells[at]
    }
  })

  Layer { ..layer, cells }
}

fn part_missed(mass: Mass, detected: Percent) -> Mass {
  claim result <= mass and (result > 0) == (mass > 0)

  (mass * (100 - detected)).ceil_div(100)
}

// The factor is a whole number, so this changes no odds at all.
fn scale(map: SearchMap, factor: Mass) -> SearchMap {
  claim result.grid == map.grid and result.layers.size == map.layers.size
  claim every i, layer in map.layers { result.layers[i] == scale_layer(layer, factor) }
  claim total_of(result) == factor * total_of(map)

  SearchMap { grid: map.grid, layers: map.layers.map(layer => scale_layer(layer, factor)) }
}

fn scale_layer(layer: Layer, factor: Mass) -> Layer {
  claim result.scenario == layer.scenario and result.cells.size == layer.cells.size
  claim every at, mass in layer.cells { result.cells[at] == factor * mass }
  claim mass_of(result) == factor * mass_of(layer)

  Layer {
    ..layer,
    cells: layer.cells.map(mass => factor * mass),
    off_grid: factor * layer.off_grid,
  }
}
