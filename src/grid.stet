// The grid of square cells that a team lays over its chart. Column 0 and row 0 meet at the
// southwest corner.
import json { Json }

pub const max_side = 100

pub type Side = Int where 1 <= it <= max_side
pub type Coordinate = Int where 0 <= it < max_side
pub type CellMeters = Int where 1 <= it <= 100_000

pub data Grid is Json { columns: Side, rows: Side, cell_meters: CellMeters }

pub data Cell is Json { column: Coordinate, row: Coordinate }

// The center of a cell, where the grid is continued beyond its edges.
pub data Position is Json { column: Offset, row: Offset }
pub type Offset = Int where -10_000 <= it <= 10_000

pub fn center_of(cell: Cell) -> Position { Position { column: cell.column, row: cell.row } }

pub fn Grid.cell_count(self) -> Int { @columns * @rows }

pub fn Grid.has(self, cell: Cell) -> Bool { cell.column < @columns and cell.row < @rows }

// A list with an item for each cell goes row by row, from the southwest corner.
pub fn Grid.index_of(self, cell: Cell) -> Int {
  require @has(cell)
  claim 0 <= result < @cell_count()

  cell.row * @columns + cell.column
}

pub fn Grid.cell_at(self, index: Int) -> Cell {
  require 0 <= index < @cell_count()
  claim @has(result) and @index_of(result) == index

  Cell { column: index % @columns, row: index / @columns }
}

// A rectangle of cells. Each field is the outermost column or row that it includes.
pub data Area { west: Coordinate, east: Coordinate, south: Coordinate, north: Coordinate }
  where west <= east and south <= north, "must have west <= east and south <= north"

pub Area is Json

pub fn Cell.area(self) -> Area {
  Area { west: @column, east: @column, south: @row, north: @row }
}

pub fn Grid.covers(self, area: Area) -> Bool { area.east < @columns and area.north < @rows }

pub fn Area.cell_count(self) -> Int { (@east - @west + 1) * (@north - @south + 1) }

pub fn Area.has(self, cell: Cell) -> Bool {
  @west <= cell.column <= @east and @south <= cell.row <= @north
}

// What claims mean by a cell of an area. It's kept apart from `Area.has`, so that it checks that.
pub spec fn lies_in(cell: Cell, area: Area) -> Bool {
  not (cell.column < area.west
    or cell.column > area.east
    or cell.row < area.south
    or cell.row > area.north)
}

pub spec fn is_within(area: Area, grid: Grid) -> Bool {
  area.east + 1 <= grid.columns and area.north + 1 <= grid.rows
}

pub spec fn cells_of(grid: Grid) -> List<Cell> {
  range_list(0, grid.cell_count()).map(at => grid.cell_at(at))
}
