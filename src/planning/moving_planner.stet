// Proposes sweeps for one voyage, during which the odds move with a forecast.
//
// As in still_planner.stet, the boat keeps taking the sweep with the best chance per minute, and
// that's tried from several starts. Here a sweep has a minute as well as a cell, and waiting for it
// counts as travel does. Any wait is then filled with the best sweeps that fit in it.
//
// On a large map that's only a rough look, with time for few tries. So the likeliest squares also
// get a close one by themselves, and the plan is built around them if that finds more. The same
// goes for the best single sweep.
import ../boat { Boat }
import ../grid { Cell, Grid }
import ../voyage { Sweep, Voyage, fits }
import ./common { Plan, Timetable, district_of, near_range, negligible, shortlist_bars }
import ./outlook { Frame, Spot, close_frames_of, frames_of }
import ./quarry { Quarry, chance_of }
import ./sketch { Sketch }
import ./sortie

// A few seconds' worth of looking at spots and their parts. There are no more tries once a fifth of
// it is used. A try that needs all of it for itself leaves the crowded spots, and ends at twice it.
const work_budget = 1_000_000_000
const crowd = 1_000

// The same, for each shortlist.
const shortlist_budget = 50_000_000

// One of more squares than this is the last, and is only tried if the whole map's frames are
// blurred.
const long_shortlist = 5_000

// Working out a plan's chance follows each part of each swept spot, which costs this much more.
const work_per_swept_part = 20

pub fn plan(quarries: [Quarry], grid: Grid, boat: Boat) -> Plan {
  claim result.boat == boat and fits(boat, grid, result.sweeps, result.home_minute)

  frames = frames_of(quarries.map(quarry => quarry.course), grid, boat.minutes)
  chart = Chart(quarries, frames, grid, boat)
  var fresh = Prospects(quarries, work_budget)
  starts = fresh.survey(chart, boat.minutes)

  var best = plan_of(best_try(fresh, chart, starts).voyage, quarries)
  if opening_better_than(best.chance, quarries, grid, boat) is some(close) {
    other = plan_of(close.filled_in(fresh, chart).voyage, quarries)
    if other.chance > best.chance { best = other }
  }

  if sortie.better_than(best.chance, quarries, grid, boat) is some(sweep) {
    best = plan_of(sail(fresh, chart, [sweep]).voyage, quarries)
  }

  best
}

fn plan_of(voyage: Voyage, quarries: [Quarry]) -> Plan {
  claim identical(result.boat, voyage.boat)
  claim result.sweeps == voyage.sweeps and result.home_minute == voyage.home_minute

  chance = chance_of(quarries, voyage.sweeps)
  Plan { boat: voyage.boat, sweeps: voyage.sweeps, home_minute: voyage.home_minute, chance }
}

// The best voyage that keeps to a shortlist of the squares, if one beats `chance`. The fewer those
// are, the longer they can be followed closely.
fn opening_better_than(chance: F64, quarries: [Quarry], grid: Grid, boat: Boat) -> Try? {
  is_blurred = outlook.is_blurred(quarries.map(quarry => quarry.course), grid, boat.minutes)
  var chart = Chart(quarries, [], grid, boat)
  worth_per_odds = quarries.map(quarry => {
    largest(List.filled_by(boat.equipment.size, at => {
      chart.timetable.worth_of(quarry.detection[at], boat.equipment[at].minutes_per_cell)
    }))
  })

  most_worth =
    largest(List.filled_by(quarries.size, at => largest(quarries[at].odds) * worth_per_odds[at]))

  var best: Try? = none, charted = 0
  for bar in shortlist_bars {
    least_worth = bar * most_worth
    shortlist =
      List.filled_by(quarries.size, at => quarries[at].above(least_worth / worth_per_odds[at]))
    squares = shortlist.sum(quarry => quarry.course.starts.size)
    if charted > long_shortlist or (squares > long_shortlist and not is_blurred) { break }

    to_beat = max(chance, best?.covered else 0.0)
    if shortlist.sum(quarry => quarry.total()) <= 1.001 * to_beat { continue }

    if squares > charted {
      chart.frames = close_frames_of(shortlist.map(quarry => quarry.course), grid, boat.minutes)
      charted = squares
    }

    for range in [boat.minutes, near_range(boat)] {
      var fresh = Prospects(quarries, shortlist_budget, least_worth)
      starts = fresh.survey(chart, range)
      best = best.map(so_far => so_far.filled_in(fresh, chart))
      other = best_try(fresh, chart, starts)
      if other.covered > (best?.covered else 0.0) { best = copy other }
      if chart.timetable.are_within(near_range(boat), other.voyage.sweeps) { break }
    }
  }

  if (best?.covered else 0.0) > chance { best } else { none }
}

fn largest(numbers: [F64]) -> F64 { numbers.max() else 0.0 }

// What every try has in
data Chart {
  grid: Grid,
  boat: Boat,
  timetable: Timetable,
  frames: List<Frame>,
  detection: List<List<F64>>,  // by quarry and equipment
}

fn Chart.new(quarries: [Quarry], take frames: List<Frame>, grid: Grid, boat: Boat) -> Chart {
  detection = quarries.map(quarry => quarry.detection)
  Chart { grid, boat, timetable: Timetable(boat, grid), frames, detection }
}

// The last minute at which the boat can leave a cell, and be on time for `goal` and for home.
fn Chart.deadline_at(self, cell: Cell, goal: Sweep?) -> Int {
  for_home = @boat.minutes - @timetable.minutes_home(cell)
  later = goal else return for_home
  min(for_home, later.start_minute - @timetable.minutes_to(cell, later.cell))
}

// When to start a sweep so that it counts during this frame, or none if it can't. If the boat has
// to wait anyway, it waits for the minute that the frame shows.
fn start_in(frame: Frame, arrival: Int, minutes: Int, deadline: Int) -> Int? {
  (first, shown) = (frame.first - minutes / 2, frame.minute_shown() - minutes / 2)
  last = min(frame.last - minutes / 2, deadline - minutes)
  if max(arrival, first) > last { return none }
  if arrival >= first { arrival } else { min(shown, last) }
}

// By equipment, the chance that a sweep of a spot finds the glider.
fn Chart.chances_in(self, frame: Frame, spot: Spot, unsearched: [Sketch]) -> [F64; 8] {
  var odds = [0.0; 8], chances = [0.0; 8]
  for part in frame.parts_in(spot) {
    odds[part.course] += unsearched[part.course].odds_in(part.parcel, part.outline)
  }

  for quarry, detection in @detection {
    for equipment, detected in detection { chances[equipment] += odds[quarry] * detected }
  }

  chances
}

// A sweep that the boat could make.
data Choice { frame: Size, spot: Spot, equipment: Size, start_minute: Int }

// What's left to search, part of the way through a voyage.
data Prospects {
  unsearched: List<Sketch>,  // by quarry
  budget: Int,
  least_worth: F64,
  // By frame and spot, the best chance that a sweep had when it was last looked at. Chances only
  // fall, so most spots can be passed over without adding up their parts.
  bounds: List<List<F64>> = [],
  most_chance: F64 = 0.0,  // of any sweep that the boat could have made
  covered: F64 = 0.0,
  work: Int = 0,
}

fn Prospects.new(quarries: [Quarry], budget: Int, least_worth: F64 = 0.0) -> Prospects {
  Prospects { unsearched: quarries.map(quarry => Sketch(quarry.odds)), budget, least_worth }
}

fn best_try(fresh: Prospects, chart: Chart, starts: [Choice]) -> Try {
  claim identical(result.voyage.boat, chart.boat) and result.voyage.grid == chart.grid

  var best = sail(fresh, chart, [])
  var work = best.work
  for start in starts {
    if work > fresh.budget / 5 { break }
    var prospects = copy fresh
    first = prospects.assume_empty(chart, start)
    if prospects.covered <= fresh.most_chance * negligible { continue }

    other = sail(prospects, chart, [first])
    work += other.work
    if other.covered > best.covered { best = other }
  }

  best
}

// Sets the bounds, and returns the sweeps that are worth starting with. Those are each district's
// best with each piece of equipment, by what the rest of the voyage would cover at the same rate,
// and then the one with the best chance of all. It rules out cells over `range` minutes from home.
fn Prospects.survey(edit self, chart: Chart, range: Int) -> List<Choice> {
  var by_district = Map<((Int, Int), Size), (F64, Choice)>(), likeliest: Choice? = none
  for number, frame in chart.frames {
    var bounds = List.filled(frame.spots.size, 0.0)
    for at, spot in frame.spots {
      (cell, chances) = (spot.cell(), chart.chances_in(frame, spot, @unsearched))
      (arrival, deadline) = (chart.timetable.minutes_to(cell, none), chart.deadline_at(cell, none))
      if arrival > range { continue }

      for equipment, item in chart.boat.equipment {
        (chance, minutes) = (chances[equipment], item.minutes_per_cell)
        start_minute = start_in(frame, arrival, minutes, deadline) else continue
        if chart.timetable.worth_of(chance, minutes) <= @least_worth { continue }

        bounds[at] = max(bounds[at], chance)
        choice = Choice { frame: number, spot, equipment, start_minute }
        if chance > @most_chance { (@most_chance, likeliest) = (chance, some(choice)) }

        promise = chance / F64(minutes) * F64(deadline - start_minute)
        key = (district_of(cell, chart.grid), equipment)
        edit best = by_district.get_or_insert(key, (promise, choice))
        if promise > best.0 { best = (promise, choice) }
      }
    }

    @bounds.push(bounds)
  }

  var starts = by_district.values().sorted_by(best => -best.0).map(best => best.1)
  if likeliest is some(choice) { starts.push(choice) }
  starts
}

data Try { voyage: Voyage, unsearched: List<Sketch>, covered: F64, work: Int }

// The same sweeps, and any others on this chart that fit around them.
fn Try.filled_in(self, fresh: Prospects, chart: Chart) -> Try {
  sail(Prospects { ..fresh, unsearched: @unsearched, covered: @covered }, chart, @voyage.sweeps)
}

// The boat makes the booked sweeps, which have to fit, and chooses its own around them.
fn sail(take prospects: Prospects, chart: Chart, booked: [Sweep]) -> Try {
  claim identical(result.voyage.boat, chart.boat) and result.voyage.grid == chart.grid

  // Each goal comes before the one under it, in the time that the boat would have spent waiting.
  var voyage = Voyage(chart.boat, chart.grid), goals = booked.reversed()
  loop {
    if prospects.best_before(goals.last(), chart, voyage) is some(choice) {
      goals.push(prospects.assume_empty(chart, choice))
      continue
    }

    next = goals.pop() else break
    if not voyage.add(next.cell, next.equipment, next.start_minute) {
      panic("a choice leaves time to get home")
    }
  }

  work = prospects.work + prospects.bounds.sum(bounds => bounds.size)  // Those were copied.
  Try { voyage, unsearched: prospects.unsearched, covered: prospects.covered, work }
}

// Other sweeps only matter if this one finds nothing.
fn Prospects.assume_empty(edit self, chart: Chart, swept: Choice) -> Sweep {
  Choice { frame, spot, equipment, start_minute } = swept
  parts = chart.frames[frame].parts_in(spot)
  for part in parts {
    detected = chart.detection[part.course][equipment]
    @covered += @unsearched[part.course].sweep(part.parcel, part.outline, detected)
  }

  @work += parts.size * work_per_swept_part
  end_minute = start_minute + chart.boat.equipment[equipment].minutes_per_cell
  Sweep { cell: spot.cell(), equipment, start_minute, end_minute }
}

// The best chance per minute among the sweeps that could come next, without delaying `goal`. Once
// it has one, it looks only as far ahead as this sweep's part of the budget allows.
fn Prospects.best_before(edit self, goal: Sweep?, chart: Chart, voyage: Voyage) -> Choice? {
  (previous, now) = (voyage.sweeps.last()?.cell, voyage.free_minute())
  free_minutes = (goal?.start_minute else chart.boat.minutes) - now
  travel = if goal is some(sweep) { chart.timetable.minutes_to(sweep.cell, previous) } else { 0 }
  if travel + chart.timetable.quickest > free_minutes or @work > 2 * @budget { return none }

  most_sweeps = 1 + (chart.boat.minutes - now) / chart.timetable.quickest
  work_limit = @work + (@budget / 2 - @work) / most_sweeps
  least_chance = max(
    @most_chance * negligible,
    @least_worth * F64(chart.timetable.quickest + chart.timetable.hop),
  )

  var best: Choice? = none, best_rate = 0.0
  soonest = now + chart.timetable.quickest / 2
  for number in chart.frames.partition_point(frame => frame.last < soonest)..chart.frames.size {
    frame = chart.frames[number]
    least_minutes = max(frame.first - soonest, 0) + chart.timetable.quickest
    is_too_late = least_minutes > free_minutes or @most_chance <= best_rate * F64(least_minutes)
    if is_too_late or (best is not none and @work > work_limit) { break }

    @work += 1 + frame.spots.size
    for at, spot in frame.spots {
      bound = @bounds[number][at]
      if bound <= best_rate * F64(least_minutes) or bound <= least_chance { continue }

      arrival = now + chart.timetable.minutes_to(spot.cell(), previous)
      if bound <= best_rate * F64(arrival - now + chart.timetable.quickest) { continue }

      deadline = chart.deadline_at(spot.cell(), goal)
      if arrival + chart.timetable.quickest > deadline
          or arrival + chart.timetable.quickest / 2 > frame.last {
        continue
      }

      if @work > @budget and frame.parts_in(spot).size > crowd { continue }

      chances = chart.chances_in(frame, spot, @unsearched)
      @bounds[number][at] = min(bound, chances.max() else 0.0)
      @work += frame.parts_in(spot).size + chart.detection.size * chart.boat.equipment.size
      for equipment, item in chart.boat.equipment {
        (chance, minutes) = (chances[equipment], item.minutes_per_cell)
        start_minute = start_in(frame, arrival, minutes, deadline) else continue
        rate = chance / F64(start_minute + minutes - now)
        if rate > best_rate
            and chance > least_chance
            and chart.timetable.worth_of(chance, minutes) > @least_worth {
          best = Choice { frame: number, spot, equipment, start_minute }
          best_rate = rate
        }
      }
    }
  }

  best
}
