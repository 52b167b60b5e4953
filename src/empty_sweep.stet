// Updates the map by Bayes' rule, after a sweep that found nothing.
import ./boat { Detection, Percent, percent_detected }
import ./cover { Cover, Shares, cell_share, nearby_share, shares_in }
import ./grid { Area, Grid }
import ./search_map { Layer, Mass, Parcel, SearchMap, mass_of, off_grid_of, total_of }
import ./swath { Share, whole }

// A map is scaled back up toward this, so that many sweeps don't wear away its precision.
const full_mass = 1_000_000_000_000_000

// One of a report's sweeps, whether or not it was proposed.
pub data EmptySweep { area: Area, minute: Int, detects: Detection }

spec fn could_detect(detects: Detection, layer: Layer) -> Bool {
  detects.get(layer.scenario.name) is some(percent) and percent > 0
}

// A share times a percent, so in hundred-millionths.
spec fn chance_of(share: Int, detects: Detection, layer: Layer) -> Int {
  share * (detects.get(layer.scenario.name) else 0)
}

// Whether `now` is at least as large a part of `after` as `was` is of `before`.
spec fn is_no_less_likely(now: Int, after: SearchMap, was: Int, before: SearchMap) -> Bool {
  now * total_of(before) >= was * total_of(after)
}

// What's left of some odds that a sweep had this chance of finding, rounded up.
spec fn odds_missed(mass: Int, chance: Int) -> Int {
  (mass * (100_000_000 - chance) + 99_999_999) / 100_000_000
}

// Bayes' rule: each cell's odds are multiplied by the chance that the sweep missed a glider that
// was there at minute 0. Only proportions matter, so the whole map may also be multiplied by one
// factor.
pub spec fn follows_bayes(
  before: SearchMap,
  cover: Cover,
  detects: Detection,
  after: SearchMap,
) -> Bool {
  any factor: Mass {
    factor >= 1 and follows_bayes_at_scale(before, cover, detects, after, factor)
  }
}

spec fn follows_bayes_at_scale(
  before: SearchMap,
  cover: Cover,
  detects: Detection,
  after: SearchMap,
  factor: Int,
) -> Bool {
  after.grid == before.grid
    and after.layers.size == before.layers.size
    and every i, layer in before.layers {
      (drifted, now) = (shares_in(cover, i), after.layers[i])
      now.scenario == layer.scenario
        and now.lost == factor * layer.lost
        and (every at, mass in layer.cells {
          share = cell_share(cover.area, drifted, before.grid, at)
          now.cells[at] == factor * odds_missed(mass, chance_of(share, detects, layer))
        })
        and now.nearby.size == layer.nearby.size
        and every at, parcel in layer.nearby.value {
          share = nearby_share(drifted, before.grid, at)
          now.nearby[at].center == parcel.center
            and now.nearby[at].mass
              == factor * odds_missed(parcel.mass, chance_of(share, detects, layer))
        }
    }
}

spec fn is_scaled_off_grid(before: Layer, after: Layer, factor: Int) -> Bool {
  after.lost == factor * before.lost
    and after.nearby.size == before.nearby.size
    and every at, parcel in before.nearby.value {
      after.nearby[at].center == parcel.center and after.nearby[at].mass == factor * parcel.mass
    }
}

pub fn after_empty_sweep(map: SearchMap, cover: Cover, detects: Detection) -> SearchMap {
  claim follows_bayes(map, cover, detects, result)

  // A scenario that the equipment couldn't have detected loses no odds.
  claim every i, layer in map.layers {
    could_detect(detects, layer)
      or is_no_less_likely(mass_of(result.layers[i]), result, mass_of(layer), map)
  }

  // Nor does any of its cells, or any cell whose odds weren't in the swept water.
  claim every i, layer in map.layers {
    every at, mass in layer.cells {
      (could_detect(detects, layer)
          and cell_share(cover.area, shares_in(cover, i), map.grid, at) > 0)
        or is_no_less_likely(result.layers[i].cells[at], result, mass, map)
    }
  }

  // The same goes for the cells outside the grid.
  claim every i, layer in map.layers {
    every at, parcel in layer.nearby.value {
      (could_detect(detects, layer) and nearby_share(shares_in(cover, i), map.grid, at) > 0)
        or is_no_less_likely(result.layers[i].nearby[at].mass, result, parcel.mass, map)
    }
  }

  // What's off the grid for good loses no odds, and nor does anything off it that didn't drift.
  claim every i, layer in map.layers {
    is_no_less_likely(result.layers[i].lost, result, layer.lost, map)
      and (shares_in(cover, i) is not none
        or is_no_less_likely(off_grid_of(result.layers[i]), result, off_grid_of(layer), map))
  }

  // The next sweep rounds a cell up by less than 1, so this keeps that a tiny part of the map.
  claim total_of(result) >= 500_000_000_000_000

  // What was possible stays possible, and nothing else becomes so.
  claim every i, layer in map.layers {
    (every at, mass in layer.cells { (result.layers[i].cells[at] > 0) == (mass > 0) })
      and every at, parcel in layer.nearby.value {
        (result.layers[i].nearby[at].mass > 0) == (parcel.mass > 0)
      }
  }

  missed = discount(map, cover, detects)
  factor = max(1, full_mass / missed.total())
  scaled = scale(missed, factor)
  prove follows_bayes_at_scale(map, cover, detects, scaled, factor)
  prove every layer in map.layers {
    is_no_less_likely(factor * mass_of(layer), scaled, mass_of(layer), map)
  } by {
    // The sweep only took from the total, so what it spared is now a larger part of it.
    spared_odds_rise(mass_of(layer), factor, total_of(map), total_of(missed))
  }

  prove every mass: Mass { is_no_less_likely(factor * mass, scaled, mass, map) } by {
    spared_odds_rise(mass, factor, total_of(map), total_of(missed))  // The same goes for any mass.
  }

  scaled
}

proof fn spared_odds_rise(mass: Int, factor: Int, total: Int, total_left: Int) {
  require mass >= 0, factor >= 0, total_left <= total
  claim factor * mass * total >= mass * (factor * total_left)
}

// One scenario in one cell, by their positions in a map.
pub data Case { layer: Size, cell: Size }

spec fn mass_at(map: SearchMap, case: Case) -> Int {
  map.layers.get(case.layer)?.cells.get(case.cell) else 0
}

spec fn loses_odds(before: SearchMap, after: SearchMap, case: Case, against: Case) -> Bool {
  mass_at(after, case) * mass_at(before, against) < mass_at(before, case) * mass_at(after, against)
}

spec fn chance_at(map: SearchMap, cover: Cover, detects: Detection, case: Case) -> Int {
  layer = map.layers.get(case.layer) else return 0
  chance_of(
    cell_share(cover.area, shares_in(cover, case.layer), map.grid, case.cell),
    detects,
    layer,
  )
}

// A sweep is never wasted: a case that it could have found loses odds against any that it couldn't.
// Rounding up can only hide that if it would take less than one unit of mass. Of a cell that's
// wholly swept, that means that the mass is under 100.
pub proof fn a_swept_case_loses_odds(
  before: SearchMap,
  cover: Cover,
  detects: Detection,
  after: SearchMap,
  swept: Case,
  spared: Case,
) {
  require follows_bayes(before, cover, detects, after)
  require mass_at(before, swept) * chance_at(before, cover, detects, swept) >= 100_000_000
  require mass_at(before, spared) > 0, chance_at(before, cover, detects, spared) == 0
  claim loses_odds(before, after, swept, spared)

  prove every factor: Mass {
    if factor >= 1 and follows_bayes_at_scale(before, cover, detects, after, factor) {
      loses_odds(before, after, swept, spared)
    }
  } by {
    prove mass_at(after, spared) == factor * mass_at(before, spared)
    prove mass_at(after, swept) < factor * mass_at(before, swept)
  }
}

fn discount(map: SearchMap, cover: Cover, detects: Detection) -> SearchMap {
  claim result.grid == map.grid and result.layers.size == map.layers.size
  claim every i, layer in map.layers {
    detected = percent_detected(detects, layer.scenario)
    result.layers[i] == discount_layer(layer, map.grid, cover.area, shares_in(cover, i), detected)
  }

  claim follows_bayes_at_scale(map, cover, detects, result, 1)
  claim 0 <= total_of(result) <= total_of(map)

  layers = List.filled_by(map.layers.size, i => {
    (layer, drifted) = (map.layers[i], cover.drifted.get(i) else none)
    discount_layer(layer, map.grid, cover.area, drifted, percent_detected(detects, layer.scenario))
  })

  SearchMap { grid: map.grid, layers }
}

fn discount_layer(
  layer: Layer,
  grid: Grid,
  area: Area,
  drifted: Shares?,
  detected: Percent,
) -> Layer {
  require layer.cells.size == grid.cell_count()
  claim result.scenario == layer.scenario and result.cells.size == layer.cells.size
  claim result.lost == layer.lost and result.nearby.size == layer.nearby.size
  claim if detected == 0 { result == layer }
  claim if drifted is none { result.nearby == layer.nearby }
  claim every at, mass in layer.cells {
    result.cells[at] == odds_missed(mass, cell_share(area, drifted, grid, at) * detected)
      and (result.cells[at] > 0) == (mass > 0)
  }

  claim every at, parcel in layer.nearby.value {
    now = result.nearby[at]
    now.center == parcel.center
      and now.mass == odds_missed(parcel.mass, nearby_share(drifted, grid, at) * detected)
      and (now.mass > 0) == (parcel.mass > 0)
  }

  claim mass_of(result) <= mass_of(layer)

  if detected == 0 { return layer }

  if drifted is some(shares) { return discount_drifted(layer, shares, detected) }

  cells: List<Mass> = List.filled_by(layer.cells.size, at => {
    if area.has(grid.cell_at(at)) {
      part_missed(layer.cells[at], whole, detected)
    } else {
      layer.cells[at]
    }
  })

  Layer { ..layer, cells }
}

fn discount_drifted(layer: Layer, shares: Shares, detected: Percent) -> Layer {
  cells: List<Mass> =
    List.filled_by(layer.cells.size, at => part_missed(layer.cells[at], shares.of(at), detected))
  nearby = List.filled_by(layer.nearby.size, at => {
    parcel = layer.nearby[at]
    Parcel { ..parcel, mass: part_missed(parcel.mass, shares.of(layer.cells.size + at), detected) }
  })

  Layer { ..layer, cells, nearby: Frozen.of(nearby) }
}

fn part_missed(mass: Mass, share: Share, detected: Percent) -> Mass {
  claim result == odds_missed(mass, share * detected)
  claim result <= mass and (result > 0) == (mass > 0)

  // The mass is taken in two parts, so that neither product overflows.
  (chance, certain) = (Int(share) * detected, whole * 100)
  mass - mass / certain * chance - mass % certain * chance / certain
}

// The factor is a whole number, so this changes no odds at all.
fn scale(map: SearchMap, factor: Mass) -> SearchMap {
  claim result.grid == map.grid and result.layers.size == map.layers.size
  claim every i, layer in map.layers { result.layers[i] == scale_layer(layer, factor) }
  claim total_of(result) == factor * total_of(map)

  SearchMap { grid: map.grid, layers: map.layers.map(layer => scale_layer(layer, factor)) }
}

fn scale_layer(layer: Layer, factor: Mass) -> Layer {
  claim result.scenario == layer.scenario and result.cells.size == layer.cells.size
  claim every at, mass in layer.cells { result.cells[at] == factor * mass }
  claim is_scaled_off_grid(layer, result, factor)
  claim off_grid_of(result) == factor * off_grid_of(layer)
  claim mass_of(result) == factor * mass_of(layer)

  if factor == 1 { return layer }

  Layer {
    ..layer,
    cells: layer.cells.map(mass => factor * mass),
    lost: factor * layer.lost,
    nearby: Frozen.of(layer.nearby.map(parcel => Parcel { ..parcel, mass: factor * parcel.mass })),
  }
}
