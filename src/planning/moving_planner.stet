// Proposes sweeps for one voyage, during which the odds move with a forecast.
//
// pursuit.stet first tries voyages on the whole map. On a large one that's only a rough look, with
// time for few tries. So the likeliest squares also get a close one by themselves, and the plan is
// built around them if that finds more. The same goes for the best single sweep.
import ../boat { Boat }
import ../grid { Grid }
import ../voyage { Voyage, fits }
import ./common { Plan, near_range, shortlist_bars }
import ./outlook { close_frames_of, frames_of }
import ./pursuit { Chart, Pursuit, Try, best_try, sail }
import ./quarry { Quarry, chance_of }
import ./sortie

// A few seconds' worth of a pursuit's work.
const work_budget = 1_000_000_000

// The same, for each shortlist.
const shortlist_budget = 50_000_000

// One of more squares than this is the last, and is only tried if the whole map's frames are
// blurred.
const long_shortlist = 5_000

pub fn plan(quarries: [Quarry], grid: Grid, boat: Boat) -> Plan {
  claim result.boat == boat and fits(boat, grid, result.sweeps, result.home_minute)

  frames = frames_of(quarries.map(quarry => quarry.course), grid, boat.minutes)
  chart = Chart(quarries, frames, grid, boat)
  var fresh = Pursuit(quarries, work_budget)
  starts = fresh.survey(chart, boat.minutes)

  var best = plan_of(best_try(fresh, chart, starts).voyage, quarries)
  if opening_better_than(best.chance, quarries, grid, boat) is some(close) {
    other = plan_of(close.filled_in(fresh, chart).voyage, quarries)
    if other.chance > best.chance { best = other }
  }

  if sortie.better_than(best.chance, quarries, grid, boat) is some(sweep) {
    best = plan_of(sail(fresh, chart, [sweep]).voyage, quarries)
  }

  best
}

fn plan_of(voyage: Voyage, quarries: [Quarry]) -> Plan {
  claim identical(result.boat, voyage.boat)
  claim result.sweeps == voyage.sweeps and result.home_minute == voyage.home_minute

  chance = chance_of(quarries, voyage.sweeps)
  Plan { boat: voyage.boat, sweeps: voyage.sweeps, home_minute: voyage.home_minute, chance }
}

// The best voyage that keeps to a shortlist of the squares, if one beats `chance`. The fewer those
// are, the longer they can be followed closely.
fn opening_better_than(chance: F64, quarries: [Quarry], grid: Grid, boat: Boat) -> Try? {
  is_blurred = outlook.is_blurred(quarries.map(quarry => quarry.course), grid, boat.minutes)
  var chart = Chart(quarries, [], grid, boat)
  worth_per_odds = quarries.map(quarry => {
    largest(List.filled_by(boat.equipment.size, at => {
      chart.timetable.worth_of(quarry.detection[at], boat.equipment[at].minutes_per_cell)
    }))
  })

  most_worth =
    largest(List.filled_by(quarries.size, at => largest(quarries[at].odds) * worth_per_odds[at]))

  var best: Try? = none, charted = 0
  for bar in shortlist_bars {
    least_worth = bar * most_worth
    shortlist =
      List.filled_by(quarries.size, at => quarries[at].above(least_worth / worth_per_odds[at]))
    squares = shortlist.sum(quarry => quarry.course.starts.size)
    if charted > long_shortlist or (squares > long_shortlist and not is_blurred) { break }

    to_beat = max(chance, best?.covered else 0.0)
    if shortlist.sum(quarry => quarry.total()) <= 1.001 * to_beat { continue }

    if squares > charted {
      chart.frames = close_frames_of(shortlist.map(quarry => quarry.course), grid, boat.minutes)
      charted = squares
    }

    for range in [boat.minutes, near_range(boat)] {
      var fresh = Pursuit(quarries, shortlist_budget, least_worth)
      starts = fresh.survey(chart, range)
      best = best.map(so_far => so_far.filled_in(fresh, chart))
      other = best_try(fresh, chart, starts)
      if other.covered > (best?.covered else 0.0) { best = copy other }
      if chart.timetable.are_within(near_range(boat), other.voyage.sweeps) { break }
    }
  }

  if (best?.covered else 0.0) > chance { best } else { none }
}

fn largest(numbers: [F64]) -> F64 { numbers.max() else 0.0 }
