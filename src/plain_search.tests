// A plain model of a search's map in floats, on 4 columns and 3 rows. It shares no logic with the
// server, and only knows currents that carry a scenario by whole cells, and steady forecasts.
import ./boat { Detection }
import ./grid { Area }
import ./opinion { Opinion }
import ./plain_square { Pass, chance_missed }

// The first two drift.
pub const scenario_names: List<Text> = ["surface", "deep", "bottom"]

// Each key is a scenario, a column and a row, which may be up to 50 beyond the grid's.
pub type PlainMap {
  cells: Map<(Text, Int, Int), F64> = Map(),
  gone: Map<Text, F64> = Map(),
  // By scenario, in hundredths of a cell a minute to the east and to the north.
  pub forecast: Map<Text, (Int, Int)> = Map(),
  passes: Map<(Text, Int, Int), List<Pass>> = Map(),  // this round's, over each cell's square
}

pub fn PlainMap.new(opinions: [Opinion]) -> PlainMap {
  var map = PlainMap {}
  for opinion in opinions {
    for belief in opinion.beliefs {
      of_belief = F64(belief.weight) / F64(opinion.beliefs.sum(other => other.weight))
      for mark in belief.marks {
        of_mark = F64(mark.weight) / F64(belief.marks.sum(other => other.weight))
        places = places_in(mark.area)
        for (column, row) in places {
          map.cells.get_or_insert((belief.scenario, column, row), 0.0) += of_belief * of_mark
            / F64(places.size)
        }
      }
    }
  }

  map
}

fn places_in(area: Area) -> List<(Int, Int)> {
  var places = List<(Int, Int)>()
  for column in area.west..=area.east {
    for row in area.south..=area.north { places.push((column, row)) }
  }

  places
}

pub fn PlainMap.carry(edit self, drifting: Str, east: Int, north: Int) {
  var moved = Map<(Text, Int, Int), F64>()
  for (scenario, column, row), odds in @cells {
    if scenario != drifting {
      moved[(scenario, column, row)] = odds
    } else if -50 <= column + east <= 53 and -50 <= row + north <= 52 {
      moved[(scenario, column + east, row + north)] = odds
    } else {
      @gone.get_or_insert(scenario, 0.0) += odds
    }
  }

  @cells = moved
  @passes = Map()
}

// How much of the square that began in a cell lies in an area at that minute.
fn PlainMap.share(self, start: (Text, Int, Int), area: Area, minute: Int) -> F64 {
  (east, north) = @forecast.get(start.0) else (0, 0)
  ten_thousandths = places_in(area).sum(((column, row)) => {
    width = 100 - (100 * (start.1 - column) + east * minute).abs()
    height = 100 - (100 * (start.2 - row) + north * minute).abs()
    max(width, 0) * max(height, 0)
  })

  F64(ten_thousandths) / 10_000.0
}

pub fn PlainMap.sweep(edit self, area: Area, detects: Detection, minute: Int) {
  for start in @cells.keys() {
    if @share(start, area, minute) == 0.0 { continue }

    (east, north) = @forecast.get(start.0) else (0, 0)
    center = (F64(start.1) + F64(east * minute) / 100.0, F64(start.2) + F64(north * minute) / 100.0)
    edit passes = @passes.get_or_insert(start, [])
    missed_so_far = chance_missed(passes)
    passes.push(Pass { area, center, detected: F64(detects.get(start.0) else 0) / 100.0 })
    @cells[start] *= chance_missed(passes) / missed_so_far
  }
}

pub fn PlainMap.in_area(self, scenario: Str, area: Area, minute: Int) -> F64 {
  var sum = 0.0
  for start, odds in @cells {
    if start.0 == scenario { sum += odds * @share(start, area, minute) }
  }

  sum / @total()
}

fn PlainMap.total(self) -> F64 { @cells.values().sum() + @gone.values().sum() }

pub fn PlainMap.in_cell(self, scenario: Str, column: Int, row: Int) -> F64 {
  (@cells.get((scenario, column, row)) else 0.0) / @total()
}

pub fn PlainMap.off_grid(self, scenario: Str) -> F64 {
  var sum = @gone.get(scenario) else 0.0
  for (name, column, row), odds in @cells {
    if name == scenario and not (0 <= column < 4 and 0 <= row < 3) { sum += odds }
  }

  sum / @total()
}
