// The grid of square cells that a team lays over its chart. Column 0 and row 0 meet at the
// southwest corner.
import json { Json }

pub const max_side = 100

pub type Side = Int where 1 <= it <= max_side
pub type Coordinate = Int where 0 <= it < max_side
pub type CellMeters = Int where 1 <= it <= 100_000

pub data Grid is Json { columns: Side, rows: Side, cell_meters: CellMeters }

// A rectangle of cells. Each field is the outermost column or row that it includes.
pub data Area { west: Coordinate, east: Coordinate, south: Coordinate, north: Coordinate }
  where west <= east and south <= north, "must have west <= east and south <= north"

pub Area is Json

pub fn Grid.covers(self, area: Area) -> Bool { area.east < @columns and area.north < @rows }
