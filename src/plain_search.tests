// A plain model of a search's map in floats, on 4 columns and 3 rows. It shares no logic with the
// server, and only knows currents that carry a scenario by whole cells.
import ./boat { Detection }
import ./grid { Area }
import ./opinion { Opinion }

// The first two drift.
pub const scenario_names: List<Text> = ["surface", "deep", "bottom"]

// Each key is a scenario, a column and a row, which may be up to 50 beyond the grid's.
pub type PlainMap { cells: Map<(Text, Int, Int), F64> = Map(), gone: Map<Text, F64> = Map() }

pub fn PlainMap.new(opinions: [Opinion]) -> PlainMap {
  var map = PlainMap {}
  for opinion in opinions {
    for belief in opinion.beliefs {
      of_belief = F64(belief.weight) / F64(opinion.beliefs.sum(other => other.weight))
      for mark in belief.marks {
        of_mark = F64(mark.weight) / F64(belief.marks.sum(other => other.weight))
        places = places_in(mark.area)
        for (column, row) in places {
          map.cells.get_or_insert((belief.scenario, column, row), 0.0) += of_belief * of_mark
            / F64(places.size)
        }
      }
    }
  }

  map
}

fn places_in(area: Area) -> List<(Int, Int)> {
  var places = List<(Int, Int)>()
  for column in area.west..=area.east {
    for row in area.south..=area.north { places.push((column, row)) }
  }

  places
}

pub fn PlainMap.carry(edit self, drifting: Str, east: Int, north: Int) {
  var moved = Map<(Text, Int, Int), F64>()
  for (scenario, column, row), odds in @cells {
    if scenario != drifting {
      moved[(scenario, column, row)] = odds
    } else if -50 <= column + east <= 53 and -50 <= row + north <= 52 {
      moved[(scenario, column + east, row + north)] = odds
    } else {
      @gone.get_or_insert(scenario, 0.0) += odds
    }
  }

  @cells = moved
}

pub fn PlainMap.sweep(edit self, area: Area, detects: Detection) {
  for scenario, percent in detects {
    for (column, row) in places_in(area) {
      @cells.get_or_insert((scenario, column, row), 0.0) *= 1.0 - F64(percent) / 100.0
    }
  }
}

fn PlainMap.total(self) -> F64 { @cells.values().sum() + @gone.values().sum() }

pub fn PlainMap.in_cell(self, scenario: Str, column: Int, row: Int) -> F64 {
  (@cells.get((scenario, column, row)) else 0.0) / @total()
}

pub fn PlainMap.off_grid(self, scenario: Str) -> F64 {
  var sum = @gone.get(scenario) else 0.0
  for (name, column, row), odds in @cells {
    if name == scenario and not (0 <= column < 4 and 0 <= row < 3) { sum += odds }
  }

  sum / @total()
}
