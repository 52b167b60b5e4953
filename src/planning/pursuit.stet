// Tries out voyages for moving_planner.stet, on frames that show where the odds will be.
//
// As in still_planner.stet, the boat keeps taking the sweep with the best chance per minute, and
// that's tried from several starts. Here a sweep has a minute as well as a cell, and waiting for it
// counts as travel does. Any wait is then filled with the best sweeps that fit in it.
import ../boat { Boat, max_equipment }
import ../grid { Cell, Grid }
import ../search { max_scenarios }
import ../voyage { Sweep, Voyage }
import ./common { Timetable, district_of, negligible }
import ./outlook { Frame, Spot }
import ./quarry { Quarry }
import ./sketch { Sketch }

// A spot is crowded if it has more parts than this.
const crowd = 1_000

// Working out a plan's chance follows each part of each swept spot, which costs this much more.
const work_per_swept_part = 20

// What every try has in common.
pub data Chart {
  grid: Grid,
  boat: Boat,
  timetable: Timetable,
  frames: List<Frame>,
  detection: List<List<F64>>,  // by quarry and equipment
}

pub fn Chart.new(quarries: [Quarry], take frames: List<Frame>, grid: Grid, boat: Boat) -> Chart {
  detection = quarries.map(quarry => quarry.detection)
  Chart { grid, boat, timetable: Timetable(boat, grid), frames, detection }
}

// The last minute at which the boat can leave a cell, and be on time for `goal` and for home.
fn Chart.deadline_at(self, cell: Cell, goal: Sweep?) -> Int {
  for_home = @boat.minutes - @timetable.minutes_home(cell)
  later = goal else return for_home
  min(for_home, later.start_minute - @timetable.minutes_to(cell, later.cell))
}

// When to start a sweep so that it counts during this frame, or none if it can't. If the boat has
// to wait anyway, it waits for the minute that the frame shows.
fn start_in(frame: Frame, arrival: Int, minutes: Int, deadline: Int) -> Int? {
  (first, shown) = (frame.first - minutes / 2, frame.minute_shown() - minutes / 2)
  last = min(frame.last - minutes / 2, deadline - minutes)
  if max(arrival, first) > last { return none }
  if arrival >= first { arrival } else { min(shown, last) }
}

// By equipment, the chance that a sweep of a spot finds the glider. It's called for millions of
// spots, so it uses arrays of the largest sizes that a search allows, where lists would allocate.
fn Chart.chances_in(self, frame: Frame, spot: Spot, unsearched: [Sketch]) -> [F64; max_equipment] {
  var odds = [0.0; max_scenarios], chances = [0.0; max_equipment]
  for part in frame.parts_in(spot) {
    odds[part.course] += unsearched[part.course].odds_in(part.parcel, part.outline)
  }

  for quarry, detection in @detection {
    for equipment, detected in detection { chances[equipment] += odds[quarry] * detected }
  }

  chances
}

// A sweep that the boat could make, of a spot in one of the chart's frames.
pub data Aim { frame: Size, spot: Spot, equipment: Size, start_minute: Int }

// What's left to search, part of the way through a voyage.
pub type Pursuit {
  unsearched: List<Sketch>,  // by quarry
  // For work, which is looking at spots and their parts. There are no more tries once a fifth of it
  // is used. A try that needs all of it for itself leaves the crowded spots, and ends at twice it.
  budget: Int,
  least_worth: F64,
  // By frame and spot, the best chance that a sweep had when it was last looked at. Chances only
  // fall, so most spots can be passed over without adding up their parts.
  bounds: List<List<F64>> = [],
  most_chance: F64 = 0.0,  // of any sweep that the boat could have made
  covered: F64 = 0.0,
  work: Int = 0,
}

pub fn Pursuit.new(quarries: [Quarry], budget: Int, least_worth: F64 = 0.0) -> Pursuit {
  Pursuit { unsearched: quarries.map(quarry => Sketch(quarry.odds)), budget, least_worth }
}

pub fn best_try(fresh: Pursuit, chart: Chart, starts: [Aim]) -> Try {
  claim identical(result.voyage.boat, chart.boat) and result.voyage.grid == chart.grid

  var best = sail(fresh, chart, [])
  var work = best.work
  for start in starts {
    if work > fresh.budget / 5 { break }
    var pursuit = copy fresh
    first = pursuit.assume_empty(chart, start)
    if pursuit.covered <= fresh.most_chance * negligible { continue }

    other = sail(pursuit, chart, [first])
    work += other.work
    if other.covered > best.covered { best = other }
  }

  best
}

// Sets the bounds, and returns the sweeps that are worth starting with. Those are each district's
// best with each piece of equipment, by what the rest of the voyage would cover at the same rate,
// and then the one with the best chance of all. It rules out cells over `range` minutes from home.
pub fn Pursuit.survey(edit self, chart: Chart, range: Int) -> List<Aim> {
  var by_district = Map<((Int, Int), Size), (F64, Aim)>(), likeliest: Aim? = none
  for number, frame in chart.frames {
    var bounds = List.filled(frame.spots.size, 0.0)
    for at, spot in frame.spots {
      (cell, chances) = (spot.cell(), chart.chances_in(frame, spot, @unsearched))
      (arrival, deadline) = (chart.timetable.minutes_to(cell, none), chart.deadline_at(cell, none))
      if arrival > range { continue }

      for equipment, item in chart.boat.equipment {
        (chance, minutes) = (chances[equipment], item.minutes_per_cell)
        start_minute = start_in(frame, arrival, minutes, deadline) else continue
        if chart.timetable.worth_of(chance, minutes) <= @least_worth { continue }

        bounds[at] = max(bounds[at], chance)
        aim = Aim { frame: number, spot, equipment, start_minute }
        if chance > @most_chance { (@most_chance, likeliest) = (chance, some(aim)) }

        promise = chance / F64(minutes) * F64(deadline - start_minute)
        key = (district_of(cell, chart.grid), equipment)
        edit best = by_district.get_or_insert(key, (promise, aim))
        if promise > best.0 { best = (promise, aim) }
      }
    }

    @bounds.push(bounds)
  }

  var starts = by_district.values().sorted_by(best => -best.0).map(best => best.1)
  if likeliest is some(aim) { starts.push(aim) }
  starts
}

pub data Try { voyage: Voyage, unsearched: List<Sketch>, covered: F64, work: Int }

// The same sweeps, and any others on this chart that fit around them.
pub fn Try.filled_in(self, fresh: Pursuit, chart: Chart) -> Try {
  sail(Pursuit { ..fresh, unsearched: @unsearched, covered: @covered }, chart, @voyage.sweeps)
}

// The boat makes the booked sweeps, which have to fit, and chooses its own around them.
pub fn sail(take pursuit: Pursuit, chart: Chart, booked: [Sweep]) -> Try {
  claim identical(result.voyage.boat, chart.boat) and result.voyage.grid == chart.grid

  // Each goal comes before the one under it, in the time that the boat would have spent waiting.
  var voyage = Voyage(chart.boat, chart.grid), goals = booked.reversed()
  loop {
    if chart.gap_before(goals.last(), voyage) is some(gap)
        and pursuit.best_in(gap, chart) is some(aim) {
      goals.push(pursuit.assume_empty(chart, aim))
      continue
    }

    next = goals.pop() else break
    if not voyage.add(next.cell, next.equipment, next.start_minute) {
      panic("a chosen sweep leaves time to get home")
    }
  }

  work = pursuit.work + pursuit.bounds.sum(bounds => bounds.size)  // Those were copied.
  Try { voyage, unsearched: pursuit.unsearched, covered: pursuit.covered, work }
}

// Other sweeps only matter if this one finds nothing.
fn Pursuit.assume_empty(edit self, chart: Chart, swept: Aim) -> Sweep {
  Aim { frame, spot, equipment, start_minute } = swept
  parts = chart.frames[frame].parts_in(spot)
  for part in parts {
    detected = chart.detection[part.course][equipment]
    @covered += @unsearched[part.course].sweep(part.parcel, part.outline, detected)
  }

  @work += parts.size * work_per_swept_part
  end_minute = start_minute + chart.boat.equipment[equipment].minutes_per_cell
  Sweep { cell: spot.cell(), equipment, start_minute, end_minute }
}

// The time from the end of a voyage's last sweep until its next goal, or until it has to be home.
data Gap { previous: Cell?, start: Int, minutes: Int, goal: Sweep? }

// Returns none if no sweep could fit in it.
fn Chart.gap_before(self, goal: Sweep?, voyage: Voyage) -> Gap? {
  (previous, start) = (voyage.sweeps.last()?.cell, voyage.free_minute())
  minutes = (goal?.start_minute else @boat.minutes) - start
  travel = if goal is some(sweep) { @timetable.minutes_to(sweep.cell, previous) } else { 0 }
  if travel + @timetable.quickest > minutes { return none }

  Gap { previous, start, minutes, goal }
}

// The first minute at which a sweep in the gap could count.
fn Chart.soonest_in(self, gap: Gap) -> Int { gap.start + @timetable.quickest / 2 }

// The least of the gap that a sweep would use up, if it's to count during this frame.
fn Chart.least_minutes(self, gap: Gap, frame: Frame) -> Int {
  max(frame.first - @soonest_in(gap), 0) + @timetable.quickest
}

// The best sweep for a gap so far, and its chance per minute.
data Best { aim: Aim? = none, rate: F64 = 0.0 }

fn Best.is_as_good_as(self, chance: F64, minutes: Int) -> Bool { chance <= @rate * F64(minutes) }

// The best chance per minute among the sweeps that fit in the gap. Once it has one, it looks only
// as far ahead as this sweep's part of the budget allows.
fn Pursuit.best_in(edit self, gap: Gap, chart: Chart) -> Aim? {
  if @work > 2 * @budget { return none }

  most_sweeps = 1 + (chart.boat.minutes - gap.start) / chart.timetable.quickest
  work_limit = @work + (@budget / 2 - @work) / most_sweeps
  first = chart.frames.partition_point(frame => frame.last < chart.soonest_in(gap))

  var best = Best {}
  for number in first..chart.frames.size {
    least_minutes = chart.least_minutes(gap, chart.frames[number])
    is_too_late = least_minutes > gap.minutes or best.is_as_good_as(@most_chance, least_minutes)
    if is_too_late or (best.aim is not none and @work > work_limit) { break }

    @scan_frame(edit best, number, gap, chart)
  }

  best.aim
}

// A sweep with no more chance than this is negligible, or isn't on the shortlist.
fn Pursuit.least_chance(self, timetable: Timetable) -> F64 {
  max(@most_chance * negligible, @least_worth * F64(timetable.quickest + timetable.hop))
}

// When the boat could get to a spot, and when it would have to leave. `frame` and `spot` are
// positions in the chart.
data Visit { frame: Size, spot: Size, arrival: Int, deadline: Int }

// Weighs each of a frame's spots that can't be ruled out, with the cheapest tests first.
fn Pursuit.scan_frame(edit self, edit best: Best, number: Size, gap: Gap, chart: Chart) {
  frame = chart.frames[number]
  quickest = chart.timetable.quickest
  (least_minutes, least_chance) = (chart.least_minutes(gap, frame), @least_chance(chart.timetable))
  @work += 1 + frame.spots.size
  for at, spot in frame.spots {
    bound = @bounds[number][at]
    if best.is_as_good_as(bound, least_minutes) or bound <= least_chance { continue }

    travel = chart.timetable.minutes_to(spot.cell(), gap.previous)
    if best.is_as_good_as(bound, travel + quickest) { continue }

    (arrival, deadline) = (gap.start + travel, chart.deadline_at(spot.cell(), gap.goal))
    if arrival + quickest > deadline or arrival + quickest / 2 > frame.last { continue }
    if @work > @budget and frame.parts_in(spot).size > crowd { continue }

    @weigh(edit best, Visit { frame: number, spot: at, arrival, deadline }, gap, chart)
  }
}

// Adds up what's left in a spot, and tries each piece of equipment on it.
fn Pursuit.weigh(edit self, edit best: Best, visit: Visit, gap: Gap, chart: Chart) {
  frame = chart.frames[visit.frame]
  spot = frame.spots[visit.spot]
  chances = chart.chances_in(frame, spot, @unsearched)
  edit bound = @bounds[visit.frame][visit.spot]
  bound = min(bound, chances.max() else 0.0)
  @work += frame.parts_in(spot).size + chart.detection.size * chart.boat.equipment.size

  for equipment, item in chart.boat.equipment {
    (chance, minutes) = (chances[equipment], item.minutes_per_cell)
    start_minute = start_in(frame, visit.arrival, minutes, visit.deadline) else continue
    rate = chance / F64(start_minute + minutes - gap.start)
    if rate > best.rate
        and chance > @least_chance(chart.timetable)
        and chart.timetable.worth_of(chance, minutes) > @least_worth {
      best = Best { aim: Aim { frame: visit.frame, spot, equipment, start_minute }, rate }
    }
  }
}
