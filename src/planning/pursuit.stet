// Tries out voyages for moving_planner.stet, on frames that show where the odds will be.
//
// As in still_planner.stet, the boat keeps taking the sweep with the best chance per minute, and
// that's tried from several starts. Here a sweep has a minute as well as a cell, and waiting for it
// counts as travel does. Any wait is then filled with the best sweeps that fit in it.
import ../boat { Boat }
import ../grid { Cell, Grid }
import ../voyage { Sweep, Voyage }
import ./common { Timetable, district_of, negligible }
import ./outlook { Frame, Spot }
import ./quarry { Quarry }
import ./sketch { Sketch }

// A spot is crowded if it has more parts than this.
const crowd = 1_000

// Working out a plan's chance follows each part of each swept spot, which costs this much more.
const work_per_swept_part = 20

// What every try has in common.
pub data Chart {
  grid: Grid,
  boat: Boat,
  timetable: Timetable,
  frames: List<Frame>,
  detection: List<List<F64>>,  // by quarry and equipment
}

pub fn Chart.new(quarries: [Quarry], take frames: List<Frame>, grid: Grid, boat: Boat) -> Chart {
  detection = quarries.map(quarry => quarry.detection)
  Chart { grid, boat, timetable: Timetable(boat, grid), frames, detection }
}

// The last minute at which the boat can leave a cell, and be on time for `goal` and for home.
fn Chart.deadline_at(self, cell: Cell, goal: Sweep?) -> Int {
  for_home = @boat.minutes - @timetable.minutes_home(cell)
  later = goal else return for_home
  min(for_home, later.start_minute - @timetable.minutes_to(cell, later.cell))
}

// When to start a sweep so that it counts during this frame, or none if it can't. If the boat has
// to wait anyway, it waits for the minute that the frame shows.
fn start_in(frame: Frame, arrival: Int, minutes: Int, deadline: Int) -> Int? {
  (first, shown) = (frame.first - minutes / 2, frame.minute_shown() - minutes / 2)
  last = min(frame.last - minutes / 2, deadline - minutes)
  if max(arrival, first) > last { return none }
  if arrival >= first { arrival } else { min(shown, last) }
}

// By equipment, the chance that a sweep of a spot finds the glider.
fn Chart.chances_in(self, frame: Frame, spot: Spot, unsearched: [Sketch]) -> [F64; 8] {
  var odds = [0.0; 8], chances = [0.0; 8]
  for part in frame.parts_in(spot) {
    odds[part.course] += unsearched[part.course].odds_in(part.parcel, part.outline)
  }

  for quarry, detection in @detection {
    for equipment, detected in detection { chances[equipment] += odds[quarry] * detected }
  }

  chances
}

// A sweep that the boat could make, of a spot in one of the chart's frames.
pub data Aim { frame: Size, spot: Spot, equipment: Size, start_minute: Int }

// What's left to search, part of the way through a voyage.
pub type Pursuit {
  unsearched: List<Sketch>,  // by quarry
  // For work, which is looking at spots and their parts. There are no more tries once a fifth of it
  // is used. A try that needs all of it for itself leaves the crowded spots, and ends at twice it.
  budget: Int,
  least_worth: F64,
  // By frame and spot, the best chance that a sweep had when it was last looked at. Chances only
  // fall, so most spots can be passed over without adding up their parts.
  bounds: List<List<F64>> = [],
  most_chance: F64 = 0.0,  // of any sweep that the boat could have made
  covered: F64 = 0.0,
  work: Int = 0,
}

pub fn Pursuit.new(quarries: [Quarry], budget: Int, least_worth: F64 = 0.0) -> Pursuit {
  Pursuit { unsearched: quarries.map(quarry => Sketch(quarry.odds)), budget, least_worth }
}

pub fn best_try(fresh: Pursuit, chart: Chart, starts: [Aim]) -> Try {
  claim identical(result.voyage.boat, chart.boat) and result.voyage.grid == chart.grid

  var best = sail(fresh, chart, [])
  var work = best.work
  for start in starts {
    if work > fresh.budget / 5 { break }
    var pursuit = copy fresh
    first = pursuit.assume_empty(chart, start)
    if pursuit.covered <= fresh.most_chance * negligible { continue }

    other = sail(pursuit, chart, [first])
    work += other.work
    if other.covered > best.covered { best = other }
  }

  best
}

// Sets the bounds, and returns the sweeps that are worth starting with. Those are each district's
// best with each piece of equipment, by what the rest of the voyage would cover at the same rate,
// and then the one with the best chance of all. It rules out cells over `range` minutes from home.
pub fn Pursuit.survey(edit self, chart: Chart, range: Int) -> List<Aim> {
  var by_district = Map<((Int, Int), Size), (F64, Aim)>(), likeliest: Aim? = none
  for number, frame in chart.frames {
    var bounds = List.filled(frame.spots.size, 0.0)
    for at, spot in frame.spots {
      (cell, chances) = (spot.cell(), chart.chances_in(frame, spot, @unsearched))
      (arrival, deadline) = (chart.timetable.minutes_to(cell, none), chart.deadline_at(cell, none))
      if arrival > range { continue }

      for equipment, item in chart.boat.equipment {
        (chance, minutes) = (chances[equipment], item.minutes_per_cell)
        start_minute = start_in(frame, arrival, minutes, deadline) else continue
        if chart.timetable.worth_of(chance, minutes) <= @least_worth { continue }

        bounds[at] = max(bounds[at], chance)
        aim = Aim { frame: number, spot, equipment, start_minute }
        if chance > @most_chance { (@most_chance, likeliest) = (chance, some(aim)) }

        promise = chance / F64(minutes) * F64(deadline - start_minute)
        key = (district_of(cell, chart.grid), equipment)
        edit best = by_district.get_or_insert(key, (promise, aim))
        if promise > best.0 { best = (promise, aim) }
      }
    }

    @bounds.push(bounds)
  }

  var starts = by_district.values().sorted_by(best => -best.0).map(best => best.1)
  if likeliest is some(aim) { starts.push(aim) }
  starts
}

pub data Try { voyage: Voyage, unsearched: List<Sketch>, covered: F64, work: Int }

// The same sweeps, and any others on this chart that fit around them.
pub fn Try.filled_in(self, fresh: Pursuit, chart: Chart) -> Try {
  sail(Pursuit { ..fresh, unsearched: @unsearched, covered: @covered }, chart, @voyage.sweeps)
}

// The boat makes the booked sweeps, which have to fit, and chooses its own around them.
pub fn sail(take pursuit: Pursuit, chart: Chart, booked: [Sweep]) -> Try {
  claim identical(result.voyage.boat, chart.boat) and result.voyage.grid == chart.grid

  // Each goal comes before the one under it, in the time that the boat would have spent waiting.
  var voyage = Voyage(chart.boat, chart.grid), goals = booked.reversed()
  loop {
    if pursuit.best_before(goals.last(), chart, voyage) is some(aim) {
      goals.push(pursuit.assume_empty(chart, aim))
      continue
    }

    next = goals.pop() else break
    if not voyage.add(next.cell, next.equipment, next.start_minute) {
      panic("a chosen sweep leaves time to get home")
    }
  }

  work = pursuit.work + pursuit.bounds.sum(bounds => bounds.size)  // Those were copied.
  Try { voyage, unsearched: pursuit.unsearched, covered: pursuit.covered, work }
}

// Other sweeps only matter if this one finds nothing.
fn Pursuit.assume_empty(edit self, chart: Chart, swept: Aim) -> Sweep {
  Aim { frame, spot, equipment, start_minute } = swept
  parts = chart.frames[frame].parts_in(spot)
  for part in parts {
    detected = chart.detection[part.course][equipment]
    @covered += @unsearched[part.course].sweep(part.parcel, part.outline, detected)
  }

  @work += parts.size * work_per_swept_part
  end_minute = start_minute + chart.boat.equipment[equipment].minutes_per_cell
  Sweep { cell: spot.cell(), equipment, start_minute, end_minute }
}

// The best chance per minute among the sweeps that could come next, without delaying `goal`. Once
// it has one, it looks only as far ahead as this sweep's part of the budget allows.
fn Pursuit.best_before(edit self, goal: Sweep?, chart: Chart, voyage: Voyage) -> Aim? {
  (previous, now) = (voyage.sweeps.last()?.cell, voyage.free_minute())
  free_minutes = (goal?.start_minute else chart.boat.minutes) - now
  travel = if goal is some(sweep) { chart.timetable.minutes_to(sweep.cell, previous) } else { 0 }
  if travel + chart.timetable.quickest > free_minutes or @work > 2 * @budget { return none }

  most_sweeps = 1 + (chart.boat.minutes - now) / chart.timetable.quickest
  work_limit = @work + (@budget / 2 - @work) / most_sweeps
  least_chance = max(
    @most_chance * negligible,
    @least_worth * F64(chart.timetable.quickest + chart.timetable.hop),
  )

  var best: Aim? = none, best_rate = 0.0
  soonest = now + chart.timetable.quickest / 2
  for number in chart.frames.partition_point(frame => frame.last < soonest)..chart.frames.size {
    frame = chart.frames[number]
    least_minutes = max(frame.first - soonest, 0) + chart.timetable.quickest
    is_too_late = least_minutes > free_minutes or @most_chance <= best_rate * F64(least_minutes)
    if is_too_late or (best is not none and @work > work_limit) { break }

    @work += 1 + frame.spots.size
    for at, spot in frame.spots {
      bound = @bounds[number][at]
      if bound <= best_rate * F64(least_minutes) or bound <= least_chance { continue }

      arrival = now + chart.timetable.minutes_to(spot.cell(), previous)
      if bound <= best_rate * F64(arrival - now + chart.timetable.quickest) { continue }

      deadline = chart.deadline_at(spot.cell(), goal)
      if arrival + chart.timetable.quickest > deadline
          or arrival + chart.timetable.quickest / 2 > frame.last {
        continue
      }

      if @work > @budget and frame.parts_in(spot).size > crowd { continue }

      chances = chart.chances_in(frame, spot, @unsearched)
      @bounds[number][at] = min(bound, chances.max() else 0.0)
      @work += frame.parts_in(spot).size + chart.detection.size * chart.boat.equipment.size
      for equipment, item in chart.boat.equipment {
        (chance, minutes) = (chances[equipment], item.minutes_per_cell)
        start_minute = start_in(frame, arrival, minutes, deadline) else continue
        rate = chance / F64(start_minute + minutes - now)
        if rate > best_rate
            and chance > least_chance
            and chart.timetable.worth_of(chance, minutes) > @least_worth {
          best = Aim { frame: number, spot, equipment, start_minute }
          best_rate = rate
        }
      }
    }
  }

  best
}
