// One trip of the boat. Rounds are numbered from 1, and the first opens when opinions close.
import error
import json { Json }
import ./boat { Boat, Detection, check_detection, names_only_scenarios }
import ./cover { Cover }
import ./currents { Period }
import ./drift
import ./empty_sweep { after_empty_sweep, follows_bayes }
import ./forecast { Forecast }
import ./grid { Area, is_within }
import ./planner { Plan }
import ./search { Name, Search, check_input }
import ./search_map { SearchMap }
import ./voyage { fits }

const max_other_sweeps = 500

// Other writers wait while a report updates the map, so a longer one has to be sent in parts.
const max_report_size = 200

pub type RoundNumber = Int where 1 <= it

// A sweep that wasn't proposed, such as an aircraft's, or one made in worse weather than planned.
pub data OtherSweep is Json { name: Name, area: Area, detects: Detection }

spec fn suits(sweep: OtherSweep, search: Search) -> Bool {
  is_within(sweep.area, search.grid) and names_only_scenarios(sweep.detects, search)
}

fn OtherSweep.check_against(self, search: Search) {
  claim succeeds == suits(self, search)

  check_input(search.grid.covers(@area), "other", "has an area that runs off the grid")
  check_detection(@detects, search, "other")
}

// Sweeps that found nothing. `proposed` has the numbers of those that were made as the round
// proposed them.
pub data Report is Json { proposed: List<Int> = [], other: List<OtherSweep> = [] }

pub data Round {
  drift_minutes: Int,  // how long the currents ran before this round
  plan: Plan,
  reported: List<Int> = [],  // the plan's sweeps that came up empty, numbered from 1
  other_sweeps: List<OtherSweep> = [],
  forecast: Forecast = Forecast {},
}

// Whether `map` is where the currents took `start`, and `round` is a new one that's planned on it.
pub spec fn is_opened_from(
  start: SearchMap,
  periods: [Period],
  forecast: Forecast,
  boat: Boat,
  map: SearchMap,
  round: Round,
) -> Bool {
  map == drift.drift(start, periods)
    and identical(round.plan, planner.plan(map, boat))
    and round.plan.boat == boat
    and fits(boat, start.grid, round.plan.sweeps, round.plan.home_minute)
    and round.drift_minutes == periods.sum(period => period.minutes)
    and identical(round.forecast, forecast)
    and round.reported.size == 0
    and round.other_sweeps.size == 0
}

// Moves the map on, and proposes sweeps for where the glider may be by now.
pub fn open_round(
  map: SearchMap,
  periods: [Period],
  forecast: Forecast,
  boat: Boat,
) -> (SearchMap, Round) {
  claim is_opened_from(map, periods, forecast, boat, result.0, result.1)
  claim fits(boat, map.grid, result.1.plan.sweeps, result.1.plan.home_minute)

  moved = drift.drift(map, periods)
  plan = planner.plan(moved, boat)
  (moved, Round { drift_minutes: periods.sum(period => period.minutes), plan, forecast })
}

// Whether the map took in one sweep of just the cell, and with just the equipment, that the plan
// lists under this number.
spec fn counts_proposed(before: SearchMap, plan: Plan, number: Int, after: SearchMap) -> Bool {
  sweep = plan.sweeps.get(number - 1) else return false
  equipment = plan.boat.equipment.get(sweep.equipment) else return false
  (column, row) = (sweep.cell.column, sweep.cell.row)
  swept = Area { west: column, east: column, south: row, north: row }
  follows_bayes(before, Cover { area: swept }, equipment.detects, after)
}

// Whether the map took in each of these sweeps once, in order, and nothing else.
spec fn counts_each(
  before: SearchMap,
  plan: Plan,
  proposed: [Int],
  other: [OtherSweep],
  after: SearchMap,
) -> Bool {
  decreases proposed.size + other.size

  if other.last() is some(sweep) {
    any earlier: SearchMap {
      counts_each(before, plan, proposed, other[..other.size - 1], earlier)
        and follows_bayes(earlier, Cover { area: sweep.area }, sweep.detects, after)
    }
  } else if proposed.last() is some(number) {
    any earlier: SearchMap {
      counts_each(before, plan, proposed[..proposed.size - 1], [], earlier)
        and counts_proposed(earlier, plan, number, after)
    }
  } else {
    after == before
  }
}

// Whether the map took in a report's sweeps, and the round now lists them.
pub spec fn is_recorded(
  report: Report,
  old_map: SearchMap,
  old_round: Round,
  map: SearchMap,
  round: Round,
) -> Bool {
  counts_each(old_map, old_round.plan, report.proposed, report.other, map)
    and round.reported == old_round.reported + report.proposed
    and identical(round.other_sweeps, old_round.other_sweeps + report.other)
    and identical(round.plan, old_round.plan)
    and identical(round.forecast, old_round.forecast)
    and round.drift_minutes == old_round.drift_minutes
}

// Whether a report is within the limits, and each of its sweeps is possible and new.
pub spec fn is_acceptable(report: Report, search: Search, round: Round) -> Bool {
  1 <= report.proposed.size + report.other.size <= 200
    and (every at, number in report.proposed {
      is_new_in(round.plan, number, round.reported + report.proposed[..at])
    })
    and every at, sweep in report.other {
      suits(sweep, search) and may_join(sweep, round.other_sweeps + report.other[..at])
    }
}

spec fn is_new_in(plan: Plan, number: Int, reported: [Int]) -> Bool {
  1 <= number <= plan.sweeps.size and not reported.has(number)
}

spec fn may_join(sweep: OtherSweep, listed: [OtherSweep]) -> Bool {
  listed.size < 500 and every earlier in listed { earlier.name != sweep.name }
}

// Once a sweep is recorded, any report that repeats its number or its name is refused.
pub proof fn no_sweep_counts_twice(report: Report, search: Search, round: Round) {
  require is_acceptable(report, search, round)
  claim every number in report.proposed { not round.reported.has(number) }
  claim every sweep in report.other {
    every earlier in round.other_sweeps { earlier.name != sweep.name }
  }
}

// If it fails, part of the report may have been recorded, so don't save the round or the map.
pub fn Round.record(edit self, edit map: SearchMap, search: Search, report: Report) {
  claim succeeds == is_acceptable(report, search, old self)
  claim if succeeds { is_recorded(report, old map, old self, map, self) }

  size = report.proposed.size + report.other.size
  error.check(1 <= size <= max_report_size, "a report has 1 to {max_report_size} sweeps")

  for at, number in report.proposed {
    invariant @reported == old @reported + report.proposed[..at]
    invariant counts_each(old map, @plan, report.proposed[..at], [], map)
    invariant every i in 0..at {
      is_new_in(@plan, report.proposed[i], old @reported + report.proposed[..i])
    }

    @record_proposed(edit map, number)
  }

  for at, sweep in report.other {
    invariant identical(@other_sweeps, old @other_sweeps + report.other[..at])
    invariant counts_each(old map, @plan, report.proposed, report.other[..at], map)
    invariant every i in 0..at {
      suits(report.other[i], search)
        and may_join(report.other[i], old @other_sweeps + report.other[..i])
    }

    sweep.check_against(search)
    @record_other(edit map, sweep)
  }
}

// Records that one of the plan's sweeps found nothing.
fn Round.record_proposed(edit self, edit map: SearchMap, number: Int) {
  claim succeeds == is_new_in(old @plan, number, old @reported)
  claim @reported == if succeeds { old @reported + [number] } else { old @reported }
  claim identical(self, Round { ..old self, reported: @reported })
  claim if succeeds { counts_proposed(old map, @plan, number, map) } else { map == old map }

  check_input(1 <= number <= @plan.sweeps.size, "proposed", "has a number that isn't in this round")
  if @reported.has(number) { fail already_reported() }

  sweep = @plan.sweeps[number - 1]
  map = after_empty_sweep(
    map,
    Cover { area: sweep.cell.area() },
    @plan.boat.equipment[sweep.equipment].detects,
  )
  @reported.push(number)
}

// Records that some other sweep found nothing. Its name tells it from the round's other sweeps.
fn Round.record_other(edit self, edit map: SearchMap, sweep: OtherSweep) {
  claim succeeds == may_join(sweep, old @other_sweeps)
  claim identical(
    @other_sweeps,
    if succeeds { old @other_sweeps + [sweep] } else { old @other_sweeps },
  )
  claim identical(self, Round { ..old self, other_sweeps: @other_sweeps })
  claim if succeeds {
    follows_bayes(old map, Cover { area: sweep.area }, sweep.detects, map)
  } else {
    map == old map
  }

  if @other_sweeps.any(earlier => earlier.name == sweep.name) { fail already_reported() }
  if @other_sweeps.size >= max_other_sweeps {
    fail error.conflict("this round has too many other sweeps", code: "round_full")
  }

  map = after_empty_sweep(map, Cover { area: sweep.area }, sweep.detects)
  @other_sweeps.push(sweep)
}

fn already_reported() -> error.Error {
  error.conflict("one of those sweeps has already been reported", code: "already_reported")
}
