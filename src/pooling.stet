// Pools opinions into a map by adding them up. Multiplying them would let one pilot veto a cell.
import ./grid { Area, Cell, Grid, lies_in }
import ./opinion { Belief, Opinion, Weight }
import ./search { Scenario, Search }
import ./search_map { Layer, Mass, SearchMap }

// The mass that each pilot shares out. Rounding up adds less than a millionth to it.
const say = 10_000_000_000_000

spec fn considers_possible(opinion: Opinion, scenario: Scenario, cell: Cell) -> Bool {
  any belief in opinion.beliefs {
    belief.scenario == scenario.name and any mark in belief.marks { lies_in(cell, mark.area) }
  }
}

pub fn pool(search: Search, opinions: [Opinion]) -> SearchMap {
  claim result.grid == search.grid
  claim result.layers.map(layer => layer.scenario) == search.scenarios

  // A cell that any pilot considered possible is never erased, and no other gets any odds.
  claim every layer in result.layers {
    every at, mass in layer.cells {
      (mass > 0) == any opinion in opinions {
        considers_possible(opinion, layer.scenario, search.grid.cell_at(at))
      }
    }
  }

  layers = search.scenarios.map(scenario => pool_layer(search.grid, scenario, opinions))
  SearchMap { grid: search.grid, layers }
}

fn pool_layer(grid: Grid, scenario: Scenario, opinions: [Opinion]) -> Layer {
  claim result.scenario == scenario and result.cells.size == grid.cell_count()
  claim every at, mass in result.cells {
    (mass > 0)
      == any opinion in opinions { considers_possible(opinion, scenario, grid.cell_at(at)) }
  }

  stakes = opinions.flat_map(opinion => stakes_on(scenario, opinion))
  Layer {
    scenario,
    cells: List.filled_by(grid.cell_count(), at => mass_in(grid.cell_at(at), stakes)),
  }
}

type Share = Int where 1 <= it <= say

// What one mark adds to each cell of its area.
data Stake { area: Area, per_cell: Share }

spec fn is_staked(cell: Cell, stakes: [Stake]) -> Bool {
  any stake in stakes { lies_in(cell, stake.area) }
}

fn mass_in(cell: Cell, stakes: [Stake]) -> Mass {
  claim (result > 0) == is_staked(cell, stakes)

  stakes.sum(stake => if stake.area.has(cell) { stake.per_cell } else { 0 })
}

fn stakes_on(scenario: Scenario, opinion: Opinion) -> List<Stake> {
  claim every cell: Cell {
    is_staked(cell, result) == considers_possible(opinion, scenario, cell)
  }

  all_weights = opinion.beliefs.sum(belief => belief.weight)
  opinion.beliefs
    .filter(belief => belief.scenario == scenario.name)
    .flat_map(belief => spread(share_of(say, belief.weight, all_weights), belief))
}

fn spread(share: Share, belief: Belief) -> List<Stake> {
  claim every cell: Cell {
    is_staked(cell, result) == any mark in belief.marks { lies_in(cell, mark.area) }
  }

  all_weights = belief.marks.sum(mark => mark.weight)
  belief.marks.map(mark => Stake {
    area: mark.area,
    per_cell: share_of(share, mark.weight, all_weights).ceil_div(mark.area.cell_count()),
  })
}

fn share_of(whole: Share, weight: Weight, all_weights: Int) -> Share {
  require weight <= all_weights

  (whole * weight).ceil_div(all_weights)
}
