// Why an opinion adds up to one `say`, apart from rounding. The lemmas add up a mark's cells, then
// a belief's marks, and then the opinion's beliefs.
part of pooling

// Counts an area's cells that come before this row and column.
proof fn count_cells_before(grid: Grid, area: Area, row: Int, column: Int) {
  require is_within(area, grid), 0 <= row < grid.rows, 0 <= column <= grid.columns
  decreases (row, column)
  claim row * grid.columns + column <= cells_of(grid).size
  claim cells_of(grid)[..row * grid.columns + column].count(cell => lies_in(cell, area))
    == overlap(row, area.south, area.north) * (area.east + 1 - area.west)
      + if area.south <= row <= area.north { overlap(column, area.west, area.east) } else { 0 }

  if column > 0 {
    count_cells_before(grid, area, row, column - 1)
    prove row * grid.columns + column <= grid.cell_count()
    prove cells_of(grid)[row * grid.columns + column - 1] == Cell { column: column - 1, row }
  } else if row > 0 {
    count_cells_before(grid, area, row - 1, grid.columns)
  }
}

// How many of `first..=last` are below `end`.
spec fn overlap(end: Int, first: Int, last: Int) -> Int {
  if end <= first { 0 } else if end <= last { end - first } else { last + 1 - first }
}

proof fn sum_over_area(cells: [Cell], area: Area, per_cell: Int) {
  claim cells.sum(cell => if lies_in(cell, area) { per_cell } else { 0 })
    == per_cell * cells.count(cell => lies_in(cell, area))
}

proof fn portion_rounds_up(whole: Int, parts: Int, all_parts: Int) {
  require whole >= 0, parts >= 0, all_parts >= 1
  claim portion(whole, parts, all_parts) >= 0
  claim whole * parts <= portion(whole, parts, all_parts) * all_parts < whole * parts + all_parts
}

proof fn some_portions<T: Exact>(whole: Int, items: [T], weight: fn(T) -> Int, all_parts: Int) {
  require whole >= 0, all_parts >= 1, every item in items { weight(item) >= 1 }
  claim whole * items.sum(weight)
    <= items.sum(item => portion(whole, weight(item), all_parts)) * all_parts
    <= whole * items.sum(weight) + items.size * all_parts

  if items.last() is some(last) {
    some_portions(whole, items[..items.size - 1], weight, all_parts)
  }
}

proof fn all_portions<T: Exact>(whole: Int, items: [T], weight: fn(T) -> Int) {
  require whole >= 0, items.size >= 1, every item in items { weight(item) >= 1 }
  claim whole
    <= items.sum(item => portion(whole, weight(item), items.sum(weight)))
    <= whole + items.size

  some_portions(whole, items, weight, items.sum(weight))
}

spec fn mark_total(whole: Int, belief: Belief, mark: Mark, grid: Grid) -> Int {
  cells_of(grid).sum(cell => mark_gives(whole, belief, mark, cell))
}

// Each of up to 10,000 cells is rounded up.
proof fn mark_is_shared_out(whole: Int, belief: Belief, mark: Mark, grid: Grid) {
  require whole >= 0, is_within(mark.area, grid)
  claim 0 <= mark_total(whole, belief, mark, grid) - mark_mass(whole, belief, mark) < 10_000

  spec mass = mark_mass(whole, belief, mark)
  count_cells_before(grid, mark.area, grid.rows - 1, grid.columns)
  prove cells_of(grid).count(cell => lies_in(cell, mark.area)) == size_of(mark.area)
  sum_over_area(cells_of(grid), mark.area, portion(mass, 1, size_of(mark.area)))
  prove 1 <= size_of(mark.area) <= 10_000
  portion_rounds_up(mass, 1, size_of(mark.area))
}

spec fn belief_total(whole: Int, belief: Belief, grid: Grid) -> Int {
  cells_of(grid).sum(cell => belief_gives(whole, belief, cell))
}

// It has up to 100 marks.
proof fn belief_is_shared_out(whole: Int, belief: Belief, grid: Grid) {
  require whole >= 0, every mark in belief.marks { is_within(mark.area, grid) }
  claim whole <= belief_total(whole, belief, grid) <= whole + 1_000_000

  sum_by_rows_or_columns(
    cells_of(grid),
    belief.marks,
    (cell, mark) => mark_gives(whole, belief, mark, cell),
    cell => belief_gives(whole, belief, cell),
    mark => mark_total(whole, belief, mark, grid),
  )
  prove every mark in belief.marks {
    0 <= mark_total(whole, belief, mark, grid) - mark_mass(whole, belief, mark) <= 9_999
  } by {
    mark_is_shared_out(whole, belief, mark, grid)
  }

  sums_stay_close(
    belief.marks,
    mark => mark_total(whole, belief, mark, grid),
    mark => mark_mass(whole, belief, mark),
    9_999,
  )
  all_portions(whole, belief.marks, mark => mark.weight)
}

proof fn sums_stay_close<T: Exact>(items: [T], high: fn(T) -> Int, low: fn(T) -> Int, gap: Int) {
  require every item in items { 0 <= high(item) - low(item) <= gap }
  claim 0 <= items.sum(high) - items.sum(low) <= gap * items.size
}

spec fn total_for(scenario: Scenario, opinion: Opinion, belief: Belief, grid: Grid) -> Int {
  if belief.scenario == scenario.name {
    belief_total(belief_mass(opinion, belief), belief, grid)
  } else {
    0
  }
}

proof fn layer_adds_up_by_belief(opinion: Opinion, scenario: Scenario, grid: Grid) {
  claim cells_of(grid).sum(cell => opinion_gives(opinion, scenario, cell))
    == opinion.beliefs.sum(belief => total_for(scenario, opinion, belief, grid))

  sum_by_rows_or_columns(
    cells_of(grid),
    opinion.beliefs,
    (cell, belief) => if belief.scenario == scenario.name {
      belief_gives(belief_mass(opinion, belief), belief, cell)
    } else {
      0
    },
    cell => opinion_gives(opinion, scenario, cell),
    belief => total_for(scenario, opinion, belief, grid),
  )
}

// Each belief names exactly one of the scenarios.
proof fn say_adds_up_by_belief(opinion: Opinion, search: Search) {
  require is_about(opinion, search)
  claim say_of(opinion, search) == opinion.beliefs.sum(
    belief => belief_total(belief_mass(opinion, belief), belief, search.grid)
  )

  spec grid = search.grid
  prove every scenario in search.scenarios {
    cells_of(grid).sum(cell => opinion_gives(opinion, scenario, cell))
      == opinion.beliefs.sum(belief => total_for(scenario, opinion, belief, grid))
  } by {
    layer_adds_up_by_belief(opinion, scenario, grid)
  }

  sum_by_rows_or_columns(
    search.scenarios,
    opinion.beliefs,
    (scenario, belief) => total_for(scenario, opinion, belief, grid),
    scenario => cells_of(grid).sum(cell => opinion_gives(opinion, scenario, cell)),
    belief => belief_total(belief_mass(opinion, belief), belief, grid),
  )
}

// It has up to 8 beliefs.
proof fn say_is_shared_out(opinion: Opinion, search: Search) {
  require is_about(opinion, search)
  claim say <= say_of(opinion, search) <= say + 8 * 1_000_001

  say_adds_up_by_belief(opinion, search)
  prove every belief in opinion.beliefs {
    0
      <= belief_total(belief_mass(opinion, belief), belief, search.grid)
        - belief_mass(opinion, belief)
      <= 1_000_000
  } by {
    belief_is_shared_out(belief_mass(opinion, belief), belief, search.grid)
  }

  sums_stay_close(
    opinion.beliefs,
    belief => belief_total(belief_mass(opinion, belief), belief, search.grid),
    belief => belief_mass(opinion, belief),
    1_000_000,
  )
  all_portions(say, opinion.beliefs, belief => belief.weight)
}
