// The odds of each scenario in each cell.
//
// Odds are kept as whole numbers, called masses, and a cell's probability is its mass over the
// map's total. Unlike a float, a mass that's always rounded up can't underflow to zero.
import ./grid { Grid }
import ./search { Scenario }

pub type Mass = Int where 0 <= it

// One scenario's part of the map. `off_grid` is what currents have carried over the edge.
pub data Layer { scenario: Scenario, cells: List<Mass>, off_grid: Mass = 0 }

pub spec fn mass_of(layer: Layer) -> Int { layer.cells.sum() + layer.off_grid }

pub fn Layer.total(self) -> Int {
  claim result == mass_of(self)

  @cells.sum() + @off_grid
}

pub data SearchMap { grid: Grid, layers: List<Layer> }
  where every layer in layers { layer.cells.size == grid.cell_count() }

pub spec fn total_of(map: SearchMap) -> Int { map.layers.sum(layer => mass_of(layer)) }

pub fn SearchMap.total(self) -> Int {
  claim result == total_of(self)

  @layers.sum(layer => layer.total())
}
