// One trip of the boat. Rounds are numbered from 1, and the first opens when opinions close.
import error
import json { Json }
import ./boat { Boat, Detection, check_detection, names_only_scenarios, percent_detected }
import ./cover { Cover }
import ./currents { Period }
import ./drift
import ./empty_sweep { after_empty_sweep, follows_bayes }
import ./forecast { Forecast }
import ./grid { Area, is_within }
import ./history { Look }
import ./planning/common { Plan }
import ./planning/planner
import ./search { Name, Search, check_input }
import ./search_map { SearchMap }
import ./tracing { Pass, Question, Tracing, covers_of }
import ./voyage { fits }

const max_other_sweeps = 500

// Other writers wait while a report updates the map, so a longer one has to be sent in parts.
const max_report_size = 200

pub type RoundNumber = Int where 1 <= it

// A sweep that wasn't proposed, such as an aircraft's, or one made in worse weather than planned.
pub data OtherSweep is Json { name: Name, area: Area, detects: Detection, minute: Int? = none }

// Only a round that has no forecast takes a sweep that doesn't give its minute.
pub fn OtherSweep.minute_made(self) -> Int { @minute else 0 }

spec fn suits(sweep: OtherSweep, search: Search, forecast: Forecast) -> Bool {
  is_within(sweep.area, search.grid)
    and names_only_scenarios(sweep.detects, search)
    and match sweep.minute {
      some(minute) => 0 <= minute <= forecast.periods.sum(period => period.minutes)
      none => forecast.periods.size == 0
    }
}

fn OtherSweep.check_against(self, search: Search, forecast: Forecast) {
  claim succeeds == suits(self, search, forecast)

  check_input(search.grid.covers(@area), "other", "has an area that runs off the grid")
  check_detection(@detects, search, "other")
  is_timed = if @minute is some(minute) {
    forecast.reaches(minute)
  } else {
    not forecast.is_given()
  }

  check_input(is_timed, "other", "needs a minute from 0 to the round's forecast_minutes")
}

// Sweeps that found nothing. `proposed` has the numbers of those that were made as the round
// proposed them.
pub data Report is Json { proposed: List<Int> = [], other: List<OtherSweep> = [] }

pub data Round {
  drift_minutes: Int,  // how long the currents ran before this round
  plan: Plan,
  reported: List<Int> = [],  // the plan's sweeps that came up empty, numbered from 1
  other_sweeps: List<OtherSweep> = [],
  forecast: Forecast = Forecast {},
}

// Whether `map` is where the currents took `start`, and `round` is a new one that's planned on it.
pub spec fn is_opened_from(
  start: SearchMap,
  periods: [Period],
  forecast: Forecast,
  boat: Boat,
  map: SearchMap,
  round: Round,
) -> Bool {
  map == drift.drift(start, periods)
    and identical(round.plan, planner.plan(map, forecast, boat))
    and round.plan.boat == boat
    and fits(boat, start.grid, round.plan.sweeps, round.plan.home_minute)
    and round.drift_minutes == periods.sum(period => period.minutes)
    and identical(round.forecast, forecast)
    and round.reported.size == 0
    and round.other_sweeps.size == 0
}

// Moves the map on, and proposes sweeps for where the glider may be when the boat gets there.
pub fn open_round(
  map: SearchMap,
  periods: [Period],
  forecast: Forecast,
  boat: Boat,
) -> (SearchMap, Round) {
  claim is_opened_from(map, periods, forecast, boat, result.0, result.1)
  claim fits(boat, map.grid, result.1.plan.sweeps, result.1.plan.home_minute)

  moved = drift.drift(map, periods)
  plan = planner.plan(moved, forecast, boat)
  (moved, Round { drift_minutes: periods.sum(period => period.minutes), plan, forecast })
}

// One of a report's sweeps, whether or not it was proposed.
data EmptySweep { look: Look, detects: Detection }

fn EmptySweep.pass_over(self, map: SearchMap) -> Pass {
  claim result.look == @look and result.percents.size == map.layers.size
  claim every at, layer in map.layers {
    result.percents[at] == (@detects.get(layer.scenario.name) else 0)
  }

  Pass {
    look: @look,
    percents: map.layers.map(layer => percent_detected(@detects, layer.scenario)),
  }
}

// Whether it has just the cell and the equipment that the plan lists under this number, and counts
// halfway through.
spec fn is_as_proposed(empty: EmptySweep, plan: Plan, number: Int) -> Bool {
  sweep = plan.sweeps.get(number - 1) else return false
  equipment = plan.boat.equipment.get(sweep.equipment) else return false
  (column, row) = (sweep.cell.column, sweep.cell.row)
  empty.look.area == Area { west: column, east: column, south: row, north: row }
    and empty.look.minute == (sweep.start_minute + sweep.end_minute) / 2
    and identical(empty.detects, equipment.detects)
}

spec fn is_as_reported(empty: EmptySweep, sweep: OtherSweep) -> Bool {
  empty.look.area == sweep.area
    and empty.look.minute == (sweep.minute else 0)
    and identical(empty.detects, sweep.detects)
}

spec fn lists_each(sweeps: [EmptySweep], plan: Plan, report: Report) -> Bool {
  sweeps.size == report.proposed.size + report.other.size
    and (every at, number in report.proposed { is_as_proposed(sweeps[at], plan, number) })
    and every at, sweep in report.other { is_as_reported(sweeps[report.proposed.size + at], sweep) }
}

// Whether the map took in each of these sweeps once, in order, and nothing else.
spec fn counts_each(
  before: SearchMap,
  sweeps: [EmptySweep],
  covers: [Cover],
  after: SearchMap,
) -> Bool {
  decreases sweeps.size

  sweep = sweeps.last() else return after == before
  cover = covers.get(sweeps.size - 1) else return false
  any earlier: SearchMap {
    counts_each(before, sweeps[..sweeps.size - 1], covers, earlier)
      and follows_bayes(earlier, cover, sweep.detects, after)
  }
}

// Whether the map took in a report's sweeps where the round's forecast and its earlier sweeps have
// left its odds, and the round now lists them.
pub spec fn is_recorded(
  report: Report,
  old_map: SearchMap,
  old_round: Round,
  map: SearchMap,
  round: Round,
) -> Bool {
  sweeps = old_round.sweeps_in(report)
  so_far = Report { proposed: old_round.reported, other: old_round.other_sweeps }
  earlier = old_round.sweeps_in(so_far)
  question = Question(
    old_map,
    old_round.forecast,
    earlier.map(sweep => sweep.pass_over(old_map)),
    sweeps.map(sweep => sweep.pass_over(old_map)),
  )

  lists_each(sweeps, old_round.plan, report)
    and lists_each(earlier, old_round.plan, so_far)
    and counts_each(old_map, sweeps, covers_of(question), map)
    and round.reported == old_round.reported + report.proposed
    and identical(round.other_sweeps, old_round.other_sweeps + report.other)
    and identical(round.plan, old_round.plan)
    and identical(round.forecast, old_round.forecast)
    and round.drift_minutes == old_round.drift_minutes
}

// Whether a report is within the limits, and each of its sweeps is possible and new.
pub spec fn is_acceptable(report: Report, search: Search, round: Round) -> Bool {
  1 <= report.proposed.size + report.other.size <= 200
    and (every at, number in report.proposed {
      is_new_in(round.plan, number, round.reported + report.proposed[..at])
    })
    and every at, sweep in report.other {
      suits(sweep, search, round.forecast)
        and may_join(sweep, round.other_sweeps + report.other[..at])
    }
}

spec fn is_new_in(plan: Plan, number: Int, reported: [Int]) -> Bool {
  1 <= number <= plan.sweeps.size and not reported.has(number)
}

spec fn may_join(sweep: OtherSweep, listed: [OtherSweep]) -> Bool {
  listed.size < 500 and every earlier in listed { earlier.name != sweep.name }
}

// Once a sweep is recorded, any report that repeats its number or its name is refused.
pub proof fn no_sweep_counts_twice(report: Report, search: Search, round: Round) {
  require is_acceptable(report, search, round)
  claim every number in report.proposed { not round.reported.has(number) }
  claim every sweep in report.other {
    every earlier in round.other_sweeps { earlier.name != sweep.name }
  }
}

// Does the slow part of recording a report. The answer holds until another is recorded, and then
// passing it as `ready` saves most of the work.
pub fn Round.trace(
  self,
  map: SearchMap,
  search: Search,
  report: Report,
  ready: Tracing?,
) -> Tracing {
  @check(search, report)
  Tracing(@question_for(map, @sweeps_in(report)), ready)
}

// `ready` saves time if it's from `trace`, and makes no other difference.
pub fn Round.record(
  edit self,
  edit map: SearchMap,
  search: Search,
  report: Report,
  ready: Tracing? = none,
) {
  claim succeeds == is_acceptable(report, search, old self)
  claim if succeeds { is_recorded(report, old map, old self, map, self) }
  claim if fails { map == old map and identical(self, old self) }

  @check(search, report)
  sweeps = @sweeps_in(report)
  covers = Tracing(@question_for(map, sweeps), ready).covers
  count_each(edit map, sweeps, covers.value)
  @reported += report.proposed
  @other_sweeps += report.other
}

fn count_each(edit map: SearchMap, sweeps: [EmptySweep], covers: [Cover]) {
  claim counts_each(old map, sweeps, covers, map)

  for at, sweep in sweeps {
    invariant counts_each(old map, sweeps[..at], covers, map)

    spec earlier = map
    map = after_empty_sweep(map, covers[at], sweep.detects)
    prove identical(sweeps[..at + 1][..at], sweeps[..at])
    prove counts_each(old map, sweeps[..at], covers, earlier)
      and follows_bayes(earlier, covers[at], sweep.detects, map)
  }
}

fn Round.check(self, search: Search, report: Report) {
  claim succeeds == is_acceptable(report, search, self)

  size = report.proposed.size + report.other.size
  error.check(1 <= size <= max_report_size, "a report has 1 to {max_report_size} sweeps")

  for at, number in report.proposed {
    is_listed = 1 <= number <= @plan.sweeps.size
    check_input(is_listed, "proposed", "has a number that isn't in this round")
    if @reported.has(number) or report.proposed[..at].has(number) { fail already_reported() }
  }

  // An other sweep's name tells it from the rest of the round's.
  for at, sweep in report.other {
    sweep.check_against(search, @forecast)
    if has_name(@other_sweeps, sweep.name) or has_name(report.other[..at], sweep.name) {
      fail already_reported()
    }

    if @other_sweeps.size + at >= max_other_sweeps {
      fail error.conflict("this round has too many other sweeps", code: "round_full")
    }
  }
}

fn has_name(sweeps: [OtherSweep], name: Str) -> Bool { sweeps.any(sweep => sweep.name == name) }

// The report has to have passed `check`.
fn Round.sweeps_in(self, report: Report) -> List<EmptySweep> {
  claim lists_each(result, @plan, report)

  proposed = report.proposed.map(number => {
    sweep = @plan.sweeps[number - 1]
    look = Look { area: sweep.cell.area(), minute: sweep.minute() }
    EmptySweep { look, detects: @plan.boat.equipment[sweep.equipment].detects }
  })

  other = report.other.map(sweep => EmptySweep {
    look: Look { area: sweep.area, minute: sweep.minute_made() },
    detects: sweep.detects,
  })

  proposed + other
}

fn Round.question_for(self, map: SearchMap, sweeps: [EmptySweep]) -> Question {
  earlier = @sweeps_in(Report { proposed: @reported, other: @other_sweeps })
  Question(
    map,
    @forecast,
    earlier.map(sweep => sweep.pass_over(map)),
    sweeps.map(sweep => sweep.pass_over(map)),
  )
}

fn already_reported() -> error.Error {
  error.conflict("one of those sweeps has already been reported", code: "already_reported")
}
