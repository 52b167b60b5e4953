// Pools opinions into a map by adding them up. Multiplying them would let one pilot veto a cell.
part proofs/equal_say

import ./grid { Area, Cell, Grid, cells_of, is_within, lies_in }
import ./opinion { Belief, Mark, Opinion, Weight, is_about }
import ./search { Scenario, Search }
import ./search_map { Layer, Mass, SearchMap }

// The mass that each pilot shares out. Rounding up adds less than a millionth to it.
const say = 10_000_000_000_000

spec fn considers_possible(opinion: Opinion, scenario: Scenario, cell: Cell) -> Bool {
  any belief in opinion.beliefs { marks_cell(belief, scenario, cell) }
}

spec fn marks_cell(belief: Belief, scenario: Scenario, cell: Cell) -> Bool {
  belief.scenario == scenario.name and any mark in belief.marks { lies_in(cell, mark.area) }
}

// `parts` out of `all_parts` of a whole, rounded up.
spec fn portion(whole: Int, parts: Int, all_parts: Int) -> Int {
  if all_parts < 1 { 0 } else { (whole * parts + all_parts - 1) / all_parts }
}

spec fn size_of(area: Area) -> Int { (area.east + 1 - area.west) * (area.north + 1 - area.south) }

// A pilot's say is divided among their beliefs by weight, then among each one's marks by weight,
// and then evenly among each mark's cells.
spec fn belief_mass(opinion: Opinion, belief: Belief) -> Int {
  portion(say, belief.weight, opinion.beliefs.sum(other => other.weight))
}

spec fn mark_mass(whole: Int, belief: Belief, mark: Mark) -> Int {
  portion(whole, mark.weight, belief.marks.sum(other => other.weight))
}

spec fn mark_gives(whole: Int, belief: Belief, mark: Mark, cell: Cell) -> Int {
  if lies_in(cell, mark.area) {
    portion(mark_mass(whole, belief, mark), 1, size_of(mark.area))
  } else {
    0
  }
}

spec fn belief_gives(whole: Int, belief: Belief, cell: Cell) -> Int {
  belief.marks.sum(mark => mark_gives(whole, belief, mark, cell))
}

spec fn opinion_gives(opinion: Opinion, scenario: Scenario, cell: Cell) -> Int {
  opinion.beliefs.sum(belief => {
    if belief.scenario == scenario.name {
      belief_gives(belief_mass(opinion, belief), belief, cell)
    } else {
      0
    }
  })
}

// Whether the map holds what each of these opinions gives it, and nothing else.
pub spec fn is_pool_of(map: SearchMap, search: Search, opinions: [Opinion]) -> Bool {
  map.grid == search.grid
    and map.layers.map(layer => layer.scenario) == search.scenarios
    and every layer in map.layers {
      layer.lost == 0 and layer.nearby.size == 0 and every at, mass in layer.cells {
        mass
          == opinions.sum(opinion => opinion_gives(opinion, layer.scenario, map.grid.cell_at(at)))
      }
    }
}

// All that one opinion gives the map.
spec fn say_of(opinion: Opinion, search: Search) -> Int {
  search.scenarios.sum(
    scenario => cells_of(search.grid).sum(cell => opinion_gives(opinion, scenario, cell))
  )
}

// Whatever two pilots write, neither has over a millionth more of a say than the other.
pub proof fn pilots_have_an_equal_say(search: Search, mine: Opinion, theirs: Opinion) {
  require is_about(mine, search), is_about(theirs, search)
  claim say_of(mine, search) > 0
  claim 1_000_000 * say_of(theirs, search) <= 1_000_001 * say_of(mine, search)

  say_is_shared_out(mine, search)    // Mine is at least `say`.
  say_is_shared_out(theirs, search)  // Theirs is under a millionth more than `say`.
}

pub fn pool(search: Search, opinions: [Opinion]) -> SearchMap {
  claim is_pool_of(result, search, opinions)

  // A cell that any pilot considered possible is never erased, and no other gets any odds.
  claim every layer in result.layers {
    every at, mass in layer.cells {
      (mass > 0) == any opinion in opinions {
        considers_possible(opinion, layer.scenario, search.grid.cell_at(at))
      }
    }
  }

  layers = search.scenarios.map(scenario => pool_layer(search.grid, scenario, opinions))
  SearchMap { grid: search.grid, layers }
}

fn pool_layer(grid: Grid, scenario: Scenario, opinions: [Opinion]) -> Layer {
  claim result.scenario == scenario and result.cells.size == grid.cell_count()
  claim every at, mass in result.cells {
    (mass > 0)
      == any opinion in opinions { considers_possible(opinion, scenario, grid.cell_at(at)) }
  }

  claim result.lost == 0 and result.nearby.size == 0
  claim every at, mass in result.cells {
    mass == opinions.sum(opinion => opinion_gives(opinion, scenario, grid.cell_at(at)))
  }

  var stakes = List<Stake>()
  for at, opinion in opinions {
    invariant every cell: Cell {
      staked_on(cell, stakes)
        == opinions[..at].sum(earlier => opinion_gives(earlier, scenario, cell))
    }

    invariant every cell: Cell {
      is_staked(cell, stakes) == any i in 0..at { considers_possible(opinions[i], scenario, cell) }
    }

    stakes += stakes_on(scenario, opinion)
  }

  Layer {
    scenario,
    cells: List.filled_by(grid.cell_count(), at => mass_in(grid.cell_at(at), stakes)),
  }
}

type Allotment = Int where 1 <= it <= say

// What one mark adds to each cell of its area.
data Stake { area: Area, per_cell: Allotment }

spec fn is_staked(cell: Cell, stakes: [Stake]) -> Bool {
  any stake in stakes { lies_in(cell, stake.area) }
}

spec fn staked_on(cell: Cell, stakes: [Stake]) -> Int {
  stakes.sum(stake => if lies_in(cell, stake.area) { stake.per_cell } else { 0 })
}

fn mass_in(cell: Cell, stakes: [Stake]) -> Mass {
  claim result == staked_on(cell, stakes)
  claim (result > 0) == is_staked(cell, stakes)

  stakes.sum(stake => if stake.area.has(cell) { stake.per_cell } else { 0 })
}

fn stakes_on(scenario: Scenario, opinion: Opinion) -> List<Stake> {
  claim every cell: Cell {
    staked_on(cell, result) == opinion_gives(opinion, scenario, cell)
  }

  claim every cell: Cell {
    is_staked(cell, result) == considers_possible(opinion, scenario, cell)
  }

  all_weights = opinion.beliefs.sum(belief => belief.weight)
  var stakes = List<Stake>()
  for at, belief in opinion.beliefs {
    invariant every cell: Cell {
      is_staked(cell, stakes) == any i in 0..at { marks_cell(opinion.beliefs[i], scenario, cell) }
    }

    if belief.scenario == scenario.name {
      stakes += spread(allotment_of(say, belief.weight, all_weights), belief)
    }
  }

  stakes
}

fn spread(allotment: Allotment, belief: Belief) -> List<Stake> {
  claim every cell: Cell {
    staked_on(cell, result) == belief_gives(allotment, belief, cell)
  }

  claim every cell: Cell {
    is_staked(cell, result) == any mark in belief.marks { lies_in(cell, mark.area) }
  }

  all_weights = belief.marks.sum(mark => mark.weight)
  belief.marks.map(mark => Stake {
    area: mark.area,
    per_cell: allotment_of(allotment, mark.weight, all_weights).ceil_div(mark.area.cell_count()),
  })
}

fn allotment_of(whole: Allotment, weight: Weight, all_weights: Int) -> Allotment {
  require weight <= all_weights
  claim result == portion(whole, weight, all_weights)

  (whole * weight).ceil_div(all_weights)
}
