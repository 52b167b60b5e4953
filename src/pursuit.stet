// Proposes sweeps for one voyage, during which the odds move with a forecast.
//
// As in planner.stet, the boat keeps taking the sweep with the best chance per minute, and that's
// tried from several starts. Here a sweep has a minute as well as a cell, and waiting for it counts
// as travel does. Any wait is then filled with the best sweeps that fit in it.
import ./boat { Boat, Position, center_of, percent_detected }
import ./forecast { Forecast }
import ./grid { Cell, Grid }
import ./history { Look, each_history }
import ./outlook { Frame, Spot, frames_of }
import ./planner { Plan, district_of, negligible }
import ./search_map { Layer, SearchMap }
import ./sketch { Sketch }
import ./swarm { Course }
import ./swath { Cut, left_after }
import ./voyage { Sweep, Voyage, fits }

// A few seconds' worth of looking at spots and their parts. There are no more tries once a fifth of
// it is used, and a try that needs all of it for itself ends there.
const work_budget = 1_000_000_000

// Working out a plan's chance follows each part of each swept spot, which costs this much more.
const work_per_swept_part = 20

pub fn plan(map: SearchMap, forecast: Forecast, boat: Boat) -> Plan {
  claim result.boat == boat and fits(boat, map.grid, result.sweeps, result.home_minute)
  claim if forecast.periods.size == 0 { identical(result, planner.plan(map, boat)) }

  if not forecast.is_given() { return planner.plan(map, boat) }

  sought = map.layers.filter(layer => is_sought(layer, boat))
  quarries = sought.map(layer => Quarry(layer, map, forecast, boat))
  if quarries.all(quarry => quarry.course.fastest() == 0) { return planner.plan(map, boat) }

  voyage = best_voyage(Chart(quarries, map.grid, boat), quarries.map(quarry => Sketch(quarry.odds)))

  var chance = 0.0
  for quarry in quarries { chance += quarry.chance_of(voyage.sweeps) }
  Plan { boat, sweeps: voyage.sweeps, home_minute: voyage.home_minute, chance }
}

fn is_sought(layer: Layer, boat: Boat) -> Bool {
  layer.total() > layer.lost
    and boat.equipment.any(item => percent_detected(item.detects, layer.scenario) > 0)
}

// A scenario that the boat could detect.
data Quarry {
  course: Course,
  odds: List<F64>,       // probabilities, by parcel
  detection: List<F64>,  // probabilities, by equipment
}

fn Quarry.new(layer: Layer, map: SearchMap, forecast: Forecast, boat: Boat) -> Quarry {
  total = F64(map.total())
  Quarry {
    course: Course(layer, map.grid, forecast),
    odds: layer.parcels(map.grid).map(parcel => F64(parcel.mass) / total),
    detection: boat.equipment.map(
      item => F64(percent_detected(item.detects, layer.scenario)) / 100.0
    ),
  }
}

// The probability that this is what happened, and that one of the sweeps finds the glider.
fn Quarry.chance_of(self, sweeps: [Sweep]) -> F64 {
  useful = sweeps.filter(sweep => @detection[sweep.equipment] > 0.0)
  looks = useful.map(sweep => Look { area: sweep.cell.area(), minute: sweep.minute() })
  missed = useful.map(sweep => 1.0 - @detection[sweep.equipment])
  var chance = 0.0
  each_history(@course, looks, (parcel, hits) => {
    cuts = hits.map(hit => Cut { swath: hit.swath, missed: missed[hit.look] })
    chance += @odds[parcel] * (1.0 - left_after(cuts))
  })

  chance
}

// What every try has in common.
data Chart {
  grid: Grid,
  boat: Boat,
  frames: List<Frame>,
  detection: List<List<F64>>,  // by quarry and equipment
  quickest: Int,  // the fewest minutes that a sweep takes
  leg_minutes: List<Int>,  // by how many rows and columns a leg crosses, in the order of the cells
  minutes_home: List<Int>,  // by cell
}

fn Chart.new(quarries: [Quarry], grid: Grid, boat: Boat) -> Chart {
  centers = List.filled_by(grid.cell_count(), at => center_of(grid.cell_at(at)))
  corner = Position { column: 0, row: 0 }
  Chart {
    grid,
    boat,
    frames: frames_of(quarries.map(quarry => quarry.course), grid, boat.minutes),
    detection: quarries.map(quarry => quarry.detection),
    quickest: boat.equipment.map(item => item.minutes_per_cell).min()
      else panic("a boat has equipment"),
    leg_minutes: centers.map(center => boat.travel_minutes(grid, corner, center)),
    minutes_home: centers.map(center => boat.travel_minutes(grid, center, boat.home)),
  }
}

// `previous` is none if the boat is still at home.
fn Chart.minutes_to(self, cell: Cell, previous: Cell?) -> Int {
  from = previous else return @minutes_home[@grid.index_of(cell)]
  @leg_minutes[(cell.row - from.row).abs() * @grid.columns + (cell.column - from.column).abs()]
}

// The last minute at which the boat can leave a cell, and be on time for `goal` and for home.
fn Chart.deadline_at(self, cell: Cell, goal: Choice?) -> Int {
  for_home = @boat.minutes - @minutes_to(cell, none)
  later = goal else return for_home
  min(for_home, later.start_minute - @minutes_to(cell, later.spot.cell()))
}

// When to start a sweep so that it counts during this frame, or none if it can't. If the boat has
// to wait anyway, it waits for the minute that the frame shows.
fn start_in(frame: Frame, arrival: Int, minutes: Int, deadline: Int) -> Int? {
  (first, shown) = (frame.first - minutes / 2, frame.minute_shown() - minutes / 2)
  last = min(frame.last - minutes / 2, deadline - minutes)
  if max(arrival, first) > last { return none }
  if arrival >= first { arrival } else { min(shown, last) }
}

// By equipment, the chance that a sweep of a spot finds the glider.
fn Chart.chances_in(self, frame: Frame, spot: Spot, unsearched: [Sketch]) -> [F64; 8] {
  var odds = [0.0; 8], chances = [0.0; 8]
  for part in frame.parts_in(spot) {
    odds[part.course] += unsearched[part.course].odds_in(part.parcel, part.outline)
  }

  for quarry, detection in @detection {
    for equipment, detected in detection { chances[equipment] += odds[quarry] * detected }
  }

  chances
}

// A sweep that the boat could make.
data Choice { frame: Size, spot: Spot, equipment: Size, start_minute: Int }

// What's left to search, part of the way through a voyage.
data Prospects {
  unsearched: List<Sketch>,  // by quarry
  // By frame and spot, the best chance that a sweep had when it was last looked at. Chances only
  // fall, so most spots can be passed over without adding up their parts.
  bounds: List<List<F64>> = [],
  most_chance: F64 = 0.0,  // of any sweep that the boat could have made
  covered: F64 = 0.0,
  work: Int = 0,
}

fn Prospects.least_chance(self) -> F64 { @most_chance * negligible }

fn best_voyage(chart: Chart, take unsearched: List<Sketch>) -> Voyage {
  claim result.boat == chart.boat and result.grid == chart.grid

  var fresh = Prospects { unsearched }
  starts = fresh.survey(chart)

  var best = sail(fresh, chart, none)
  var work = best.work
  for start in starts {
    if work > work_budget / 5 { break }
    other = sail(fresh, chart, start)
    work += other.work
    if other.covered > best.covered { best = other }
  }

  best.voyage
}

// Sets the bounds, and returns the sweeps that are worth starting with. Those are each district's
// best with each piece of equipment, by what the rest of the voyage would cover at the same rate,
// and then the one with the best chance of all.
fn Prospects.survey(edit self, chart: Chart) -> List<Choice> {
  var by_district = Map<((Int, Int), Size), (F64, Choice)>(), likeliest: Choice? = none
  for number, frame in chart.frames {
    var bounds = List.filled(frame.spots.size, 0.0)
    for at, spot in frame.spots {
      (cell, chances) = (spot.cell(), chart.chances_in(frame, spot, @unsearched))
      (arrival, deadline) = (chart.minutes_to(cell, none), chart.deadline_at(cell, none))
      for equipment, item in chart.boat.equipment {
        (chance, minutes) = (chances[equipment], item.minutes_per_cell)
        start_minute = start_in(frame, arrival, minutes, deadline) else continue
        if chance == 0.0 { continue }

        bounds[at] = max(bounds[at], chance)
        choice = Choice { frame: number, spot, equipment, start_minute }
        if chance > @most_chance { (@most_chance, likeliest) = (chance, some(choice)) }

        promise = chance / F64(minutes) * F64(deadline - start_minute)
        key = (district_of(cell, chart.grid), equipment)
        edit best = by_district.get_or_insert(key, (promise, choice))
        if promise > best.0 { best = (promise, choice) }
      }
    }

    @bounds.push(bounds)
  }

  var starts = by_district.values().sorted_by(best => -best.0).map(best => best.1)
  if likeliest is some(choice) { starts.push(choice) }
  starts
}

data Try { voyage: Voyage, covered: F64, work: Int }

fn sail(take prospects: Prospects, chart: Chart, start: Choice?) -> Try {
  claim result.voyage.boat == chart.boat and result.voyage.grid == chart.grid

  // Each goal comes before the one under it, in the time that the boat would have spent waiting.
  var voyage = Voyage(chart.boat, chart.grid), goals = List<Choice>()
  if start is some(choice) { goals.push(choice) }
  while prospects.work <= work_budget {
    if prospects.best_before(goals.last(), chart, voyage) is some(choice) {
      goals.push(choice)
      continue
    }

    // The sweeps that filled its wait may have left it nothing to find.
    next = goals.pop() else break
    chances = chart.chances_in(chart.frames[next.frame], next.spot, prospects.unsearched)
    if chances[next.equipment] <= prospects.least_chance() { continue }

    if not voyage.add(next.spot.cell(), next.equipment, next.start_minute) {
      panic("a choice leaves time to get home")
    }

    prospects.assume_empty(chart, next)
  }

  copied = prospects.bounds.sum(bounds => bounds.size)
  Try { voyage, covered: prospects.covered, work: prospects.work + copied }
}

// The next sweep only happens if this one finds nothing.
fn Prospects.assume_empty(edit self, chart: Chart, swept: Choice) {
  parts = chart.frames[swept.frame].parts_in(swept.spot)
  for part in parts {
    detected = chart.detection[part.course][swept.equipment]
    @covered += @unsearched[part.course].sweep(part.parcel, part.outline, detected)
  }

  @work += parts.size * work_per_swept_part
}

// The best chance per minute among the sweeps that could come next, without delaying `goal`. Once
// it has one, it looks only as far ahead as this sweep's part of the budget allows.
fn Prospects.best_before(edit self, goal: Choice?, chart: Chart, voyage: Voyage) -> Choice? {
  (previous, now) = (voyage.sweeps.last()?.cell, voyage.free_minute())
  free_minutes = (goal?.start_minute else chart.boat.minutes) - now
  most_sweeps = 1 + (chart.boat.minutes - now) / chart.quickest
  work_limit = @work + (work_budget / 2 - @work) / most_sweeps
  least_chance = @least_chance()

  var best: Choice? = none, best_rate = 0.0
  soonest = now + chart.quickest / 2
  for number in chart.frames.partition_point(frame => frame.last < soonest)..chart.frames.size {
    frame = chart.frames[number]
    least_minutes = max(frame.first - soonest, 0) + chart.quickest
    is_too_late = least_minutes > free_minutes or @most_chance <= best_rate * F64(least_minutes)
    if is_too_late or (best is not none and @work > work_limit) { break }

    @work += frame.spots.size
    for at, spot in frame.spots {
      bound = @bounds[number][at]
      if bound <= best_rate * F64(least_minutes) or bound <= least_chance { continue }

      arrival = now + chart.minutes_to(spot.cell(), previous)
      if bound <= best_rate * F64(arrival - now + chart.quickest) { continue }

      deadline = chart.deadline_at(spot.cell(), goal)
      if arrival + chart.quickest > deadline or arrival + chart.quickest / 2 > frame.last {
        continue
      }

      chances = chart.chances_in(frame, spot, @unsearched)
      @bounds[number][at] = min(bound, chances.max() else 0.0)
      @work += frame.parts_in(spot).size + chart.detection.size * chart.boat.equipment.size
      for equipment, item in chart.boat.equipment {
        (chance, minutes) = (chances[equipment], item.minutes_per_cell)
        start_minute = start_in(frame, arrival, minutes, deadline) else continue
        rate = chance / F64(start_minute + minutes - now)
        if rate > best_rate and chance > least_chance {
          best = Choice { frame: number, spot, equipment, start_minute }
          best_rate = rate
        }
      }
    }
  }

  best
}
