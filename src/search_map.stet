// The odds of each scenario in each cell.
//
// Odds are kept as whole numbers, called masses, and a cell's probability is its mass over the
// map's total. Unlike a float, a mass that's always rounded up can't underflow to zero.
import bytes { Bytes }
import ./grid { Grid, Position, center_of }
import ./search { Scenario }

pub type Mass = Int where 0 <= it

// The odds in one cell, which may be outside the grid.
pub data Parcel { center: Position, mass: Mass }

// One scenario's part of the map.
pub data Layer {
  scenario: Scenario,
  cells: List<Mass>,
  lost: Mass = 0,  // what's off the grid for good
  // The cells outside the grid that have odds, which may drift back. There can be three times as
  // many as on it, so they're shared, or each sweep of a report would copy them.
  nearby: Frozen<List<Parcel>> = Frozen.of([]),
}

pub Layer is Bytes { lost as "off_grid" }

// The grid's cells in order, and then those outside it.
pub fn Layer.parcels(self, grid: Grid) -> List<Parcel> {
  on_grid = List.filled_by(@cells.size, at => {
    Parcel { center: center_of(grid.cell_at(at)), mass: @cells[at] }
  })

  on_grid + @nearby.value
}

pub spec fn off_grid_of(layer: Layer) -> Int {
  layer.nearby.sum(parcel => parcel.mass) + layer.lost
}

pub fn Layer.off_grid(self) -> Int {
  claim result == off_grid_of(self)

  @nearby.sum(parcel => parcel.mass) + @lost
}

pub spec fn mass_of(layer: Layer) -> Int { layer.cells.sum() + off_grid_of(layer) }

pub fn Layer.total(self) -> Int {
  claim result == mass_of(self)

  @cells.sum() + @off_grid()
}

pub data SearchMap { grid: Grid, layers: List<Layer> }
  where every layer in layers { layer.cells.size == grid.cell_count() }

pub spec fn total_of(map: SearchMap) -> Int { map.layers.sum(layer => mass_of(layer)) }

pub fn SearchMap.total(self) -> Int {
  claim result == total_of(self)

  @layers.sum(layer => layer.total())
}
