// Proposes sweeps for one voyage, during which the odds stay put.
//
// The boat keeps taking the sweep with the best chance per minute, counting the travel to it. By
// itself that would linger over poor cells near home, so it's also tried from the best cell in each
// district of the grid, and from the best voyage on a shortlist. The plan is a good one, but may
// not be the best.
import ../boat { Boat }
import ../grid { Cell, Grid }
import ../search_map { SearchMap }
import ../voyage { Sweep, Voyage, fits }
import ./common {
  Plan, Timetable, detection_of, district_of, near_range, negligible, shortlist_bars,
}

// A few seconds' worth. A long voyage with many choices gets fewer tries.
const comparison_budget = 500_000_000

// The same, for each shortlist.
const shortlist_budget = 30_000_000

pub fn plan(map: SearchMap, boat: Boat) -> Plan {
  claim result.boat == boat and fits(boat, map.grid, result.sweeps, result.home_minute)

  timetable = Timetable(boat, map.grid)
  prospects = Prospects(map, boat, timetable)
  comparisons_per_try = 1 + prospects.choices.size * (boat.minutes / timetable.quickest)
  tries = max(1, comparison_budget / comparisons_per_try)

  var best = sail(prospects, boat, [])
  starts = prospects.best_of_each_district()
  openings: List<List<Stop>> = starts.first_items(tries).map(start => [start.stop()])
  for opening in openings + [best_opening(prospects, boat)] {
    other = sail(prospects, boat, opening)
    if other.chance > best.chance { best = other }
  }

  best
}

// The best voyage that keeps to a shortlist, or else the best single sweep.
fn best_opening(prospects: Prospects, boat: Boat) -> List<Stop> {
  likeliest = prospects.choices.max_by(choice => choice.chance) else return []
  var best: List<Stop> = [likeliest.stop()], best_chance = likeliest.chance
  most_worth = prospects.choices.map(choice => prospects.worth(choice)).max() else return best
  for bar in shortlist_bars {
    for range in [boat.minutes, near_range(boat)] {
      listed = prospects.shortlist(bar * most_worth, range)
      if listed.choices.size.pow(2) > shortlist_budget { break }

      other = best_on(listed, boat, best)
      if other.chance > best_chance {
        best = other.sweeps.map(sweep => Stop { cell: sweep.cell, equipment: sweep.equipment })
        best_chance = other.chance
      }

      if prospects.timetable.are_within(near_range(boat), other.sweeps) { break }
    }
  }

  best
}

// It tries going on from `so_far`, and starting afresh in each district.
fn best_on(listed: Prospects, boat: Boat, so_far: [Stop]) -> Plan {
  var best = sail(listed, boat, so_far), comparisons = 0
  for start in listed.best_of_each_district() {
    other = sail(listed, boat, [start.stop()])
    comparisons += listed.choices.size * other.sweeps.size
    if other.chance > best.chance { best = other }
    if comparisons > shortlist_budget { break }
  }

  best
}

// The boat makes the opening's sweeps, which have to fit, and then chooses its own.
fn sail(take prospects: Prospects, boat: Boat, opening: [Stop]) -> Plan {
  claim result.boat == boat and fits(boat, old prospects.grid, result.sweeps, result.home_minute)

  var voyage = Voyage(boat, prospects.grid)
  loop {
    minutes_left = boat.minutes - voyage.free_minute()
    stop = opening.get(voyage.sweeps.size)
      else prospects.best_after(voyage.sweeps.last()?.cell, minutes_left)?.stop()
      else break
    if not voyage.add(stop.cell, stop.equipment) { panic("a choice leaves time to get home") }
    prospects.assume_empty(stop)
  }

  Plan { boat, sweeps: voyage.sweeps, home_minute: voyage.home_minute, chance: prospects.covered }
}

data Stop { cell: Cell, equipment: Size }

// A sweep that the boat could make, and its chance of finding the glider if none has so far.
data Choice { cell: Cell, equipment: Size, minutes: Int, minutes_home: Int, chance: F64 }

fn Choice.stop(self) -> Stop { Stop { cell: @cell, equipment: @equipment } }

// What's left to search, part of the way through a voyage.
type Prospects {
  grid: Grid,
  timetable: read Timetable,
  unsearched: List<F64>,       // probabilities, by cell and scenario
  detection: List<List<F64>>,  // probabilities, by scenario and equipment
  choices: List<Choice> = [],  // those within the boat's range, in the order of the cells
  least_chance: F64 = 0.0,
  least_worth: F64 = 0.0,
  covered: F64 = 0.0,
}

fn Prospects.new(map: SearchMap, boat: Boat, timetable: Timetable) -> Prospects {
  claim result.grid == map.grid

  (grid, total) = (map.grid, F64(map.total()))
  cells = List.filled_by(grid.cell_count(), at => grid.cell_at(at))
  var prospects = Prospects {
    grid,
    timetable,
    unsearched: cells.flat_map(cell => {
      map.layers.map(layer => F64(layer.cells[grid.index_of(cell)]) / total)
    }),
    detection: map.layers.map(layer => detection_of(layer.scenario, boat)),
  }

  for cell in cells {
    minutes_home = timetable.minutes_home(cell)
    for equipment, item in boat.equipment {
      (minutes, chance) = (item.minutes_per_cell, prospects.chance_of(cell, equipment))
      if chance > 0.0 and minutes + 2 * minutes_home <= boat.minutes {
        prospects.choices.push(Choice { cell, equipment, minutes, minutes_home, chance })
        prospects.least_chance = max(prospects.least_chance, chance * negligible)
      }
    }
  }

  prospects
}

fn Prospects.chance_of(self, cell: Cell, equipment: Size) -> F64 {
  first = @grid.index_of(cell) * @detection.size
  var chance = 0.0
  for scenario, detection in @detection {
    chance += @unsearched[first + scenario] * detection[equipment]
  }

  chance
}

fn Prospects.worth(self, choice: Choice) -> F64 {
  @timetable.worth_of(choice.chance, choice.minutes)
}

// Only the sweeps that are worth over `least_worth`, and are within `range` minutes of home.
fn Prospects.shortlist(self, least_worth: F64, range: Int) -> Prospects {
  choices = @choices.filter(choice => @worth(choice) > least_worth and choice.minutes_home <= range)
  Prospects { ..self, choices, least_worth }
}

// The next sweep only happens if this one finds nothing.
fn Prospects.assume_empty(edit self, swept: Stop) {
  @covered += @chance_of(swept.cell, swept.equipment)
  (index, scenarios) = (@grid.index_of(swept.cell), @detection.size)
  for scenario, detection in @detection {
    @unsearched[index * scenarios + scenario] *= 1.0 - detection[swept.equipment]
  }

  first = @choices.partition_point(choice => @grid.index_of(choice.cell) < index)
  for at in first..@choices.size {
    if @choices[at].cell != swept.cell { break }
    @choices[at].chance = @chance_of(swept.cell, @choices[at].equipment)
  }
}

// The best chance per minute among the sweeps that leave time to get home. `previous` is none if
// the boat is still at home.
fn Prospects.best_after(self, previous: Cell?, minutes_left: Int) -> Choice? {
  var best: Choice? = none, best_rate = 0.0
  for choice in @choices {
    // Most choices would lose even with no travel.
    if choice.chance <= best_rate * F64(choice.minutes) or choice.chance <= @least_chance {
      continue
    }

    minutes = @timetable.minutes_to(choice.cell, previous) + choice.minutes
    if choice.chance > best_rate * F64(minutes)
        and minutes + choice.minutes_home <= minutes_left
        and @worth(choice) > @least_worth {
      best = choice
      best_rate = choice.chance / F64(minutes)
    }
  }

  best
}

// Each district's best sweep with each piece of equipment, if travel were free, from the best to
// the worst.
fn Prospects.best_of_each_district(self) -> List<Choice> {
  var best = Map<((Int, Int), Size), Choice>()
  for choice in @choices.sorted_by(choice => -choice.chance / F64(choice.minutes)) {
    if choice.chance <= @least_chance { continue }
    key = (district_of(choice.cell, @grid), choice.equipment)
    if not best.has(key) { best[key] = choice }
  }

  best.values()
}
