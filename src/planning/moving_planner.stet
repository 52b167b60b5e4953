// Proposes sweeps for one voyage, during which the odds move with a forecast.
//
// pursuit.stet first tries voyages on the whole map. On a large one that's only a rough look, with
// time for few tries. So the likeliest squares also get a close one by themselves, and the plan is
// built around them if that finds more. The same goes for the best single sweep.
import ../boat { Boat }
import ../grid { Grid }
import ../swarm { Course }
import ../voyage { Voyage, fits }
import ./common { Plan, near_range, shortlist_bars }
import ./outlook { close_frames_of, frames_of }
import ./pursuit { Chart, Pursuit, Try, best_try, sail }
import ./quarry { Quarry, chance_of }
import ./sortie

// A few seconds' worth of a pursuit's work.
const work_budget = 1_000_000_000

// The same, for each shortlist.
const shortlist_budget = 50_000_000

// One of more squares than this is the last, and is only tried if the whole map's frames are
// blurred.
const long_shortlist = 5_000

// A voyage can find no more than all of a shortlist's odds. If those are within a thousandth of the
// best chance so far, there's too little to gain for the time that its frames and tries would take.
const least_headroom = 1.001

pub fn plan(quarries: [Quarry], grid: Grid, boat: Boat) -> Plan {
  claim result.boat == boat and fits(boat, grid, result.sweeps, result.home_minute)

  frames = frames_of(courses_of(quarries), grid, boat.minutes)
  chart = Chart(quarries, frames, grid, boat)
  var fresh = Pursuit(quarries, work_budget)
  starts = fresh.survey(chart, boat.minutes)

  var best = plan_of(best_try(fresh, chart, starts).voyage, quarries)
  if close_look(best.chance, quarries, grid, boat) is some(close) {
    other = plan_of(close.filled_in(fresh, chart).voyage, quarries)
    if other.chance > best.chance { best = other }
  }

  if sortie.better_than(best.chance, quarries, grid, boat) is some(sweep) {
    best = plan_of(sail(fresh, chart, [sweep]).voyage, quarries)
  }

  best
}

fn plan_of(voyage: Voyage, quarries: [Quarry]) -> Plan {
  claim identical(result.boat, voyage.boat)
  claim result.sweeps == voyage.sweeps and result.home_minute == voyage.home_minute

  chance = chance_of(quarries, voyage.boat, voyage.sweeps)
  Plan { boat: voyage.boat, sweeps: voyage.sweeps, home_minute: voyage.home_minute, chance }
}

// The best voyage that keeps to a shortlist of the squares, if one beats `chance`. The fewer those
// are, the longer they can be followed closely.
fn close_look(chance: F64, quarries: [Quarry], grid: Grid, boat: Boat) -> Try? {
  is_blurred = outlook.is_blurred(courses_of(quarries), grid, boat.minutes)
  var best: Try? = none, chart = Chart(quarries, [], grid, boat), charted = 0
  for bar in shortlist_bars {
    shortlist = Shortlist(quarries, chart, bar)
    squares = shortlist.square_count()
    if charted > long_shortlist or (squares > long_shortlist and not is_blurred) { break }
    if shortlist.odds() <= least_headroom * max(chance, covered_by(best)) { continue }

    if squares > charted {
      chart.frames = close_frames_of(courses_of(shortlist.quarries), grid, boat.minutes)
      charted = squares
    }

    improve(edit best, quarries, chart, shortlist.least_worth)
  }

  if covered_by(best) > chance { best } else { none }
}

// Adds sweeps that are worth over `least_worth` to the best try, and then sees if a new try with
// only such sweeps does better.
fn improve(edit best: Try?, quarries: [Quarry], chart: Chart, least_worth: F64) {
  near = near_range(chart.boat)
  for range in [chart.boat.minutes, near] {
    var fresh = Pursuit(quarries, shortlist_budget, least_worth)
    starts = fresh.survey(chart, range)
    best = best.map(so_far => so_far.filled_in(fresh, chart))
    other = best_try(fresh, chart, starts)
    if other.covered > covered_by(best) { best = copy other }
    if chart.timetable.are_within(near, other.voyage.sweeps) { break }
  }
}

fn covered_by(best: Try?) -> F64 { best?.covered else 0.0 }

fn courses_of(quarries: [Quarry]) -> List<Course> { quarries.map(quarry => quarry.course) }

// Its quarries only follow the squares in which a sweep could be worth over `least_worth`.
data Shortlist { least_worth: F64, quarries: List<Quarry> }

// `bar` is a part of what the richest square's best sweep is worth.
fn Shortlist.new(quarries: [Quarry], chart: Chart, bar: F64) -> Shortlist {
  rates = quarries.map(quarry => worth_per_odds(quarry, chart))
  most_worth = largest(List.filled_by(quarries.size, at => largest(quarries[at].odds) * rates[at]))
  least_worth = bar * most_worth
  Shortlist {
    least_worth,
    quarries: List.filled_by(quarries.size, at => quarries[at].above(least_worth / rates[at])),
  }
}

// What a sweep of a whole square is worth with the best equipment, for each unit of its odds.
fn worth_per_odds(quarry: Quarry, chart: Chart) -> F64 {
  largest(List.filled_by(chart.boat.equipment.size, at => {
    chart.timetable.worth_of(quarry.detection[at], chart.boat.equipment[at].minutes_per_cell)
  }))
}

fn Shortlist.square_count(self) -> Int { @quarries.sum(quarry => quarry.course.starts.size) }

fn Shortlist.odds(self) -> F64 { @quarries.sum(quarry => quarry.total()) }

fn largest(numbers: [F64]) -> F64 { numbers.max() else 0.0 }
