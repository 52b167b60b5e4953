// A report of sweeps that found nothing, and which reports a round accepts.
import error
import json { Json }
import ./boat { check_detection, names_only_scenarios }
import ./forecast { Forecast }
import ./grid { is_within }
import ./planning/common { Plan }
import ./round { OtherSweep, Round }
import ./search { Search, check_input }

const max_other_sweeps = 500

// Other writers wait while a report updates the map, so a longer one has to be sent in parts.
const max_report_size = 200

// `proposed` has the numbers of the sweeps that were made as the round proposed them.
pub data Report is Json { proposed: List<Int> = [], other: List<OtherSweep> = [] }

// Whether a report is within the limits, and each of its sweeps is possible and new.
pub spec fn is_acceptable(report: Report, search: Search, round: Round) -> Bool {
  1 <= report.proposed.size + report.other.size <= 200
    and (every at, number in report.proposed {
      is_new_in(round.plan, number, round.reported + report.proposed[..at])
    })
    and every at, sweep in report.other {
      suits(sweep, search, round.forecast)
        and may_join(sweep, round.other_sweeps + report.other[..at])
    }
}

spec fn is_new_in(plan: Plan, number: Int, reported: [Int]) -> Bool {
  1 <= number <= plan.sweeps.size and not reported.has(number)
}

spec fn may_join(sweep: OtherSweep, listed: [OtherSweep]) -> Bool {
  listed.size < 500 and every earlier in listed { earlier.name != sweep.name }
}

spec fn suits(sweep: OtherSweep, search: Search, forecast: Forecast) -> Bool {
  is_within(sweep.area, search.grid)
    and names_only_scenarios(sweep.detects, search)
    and match sweep.minute {
      some(minute) => 0 <= minute <= forecast.periods.sum(period => period.minutes)
      none => forecast.periods.size == 0
    }
}

// Once a sweep is recorded, any report that repeats its number or its name is refused.
pub proof fn no_sweep_counts_twice(report: Report, search: Search, round: Round) {
  require is_acceptable(report, search, round)
  claim every number in report.proposed { not round.reported.has(number) }
  claim every sweep in report.other {
    every earlier in round.other_sweeps { earlier.name != sweep.name }
  }
}

pub fn check_report(report: Report, search: Search, round: Round) {
  claim succeeds == is_acceptable(report, search, round)

  size = report.proposed.size + report.other.size
  error.check(1 <= size <= max_report_size, "a report has 1 to {max_report_size} sweeps")

  for at, number in report.proposed {
    is_listed = 1 <= number <= round.plan.sweeps.size
    check_input(is_listed, "proposed", "has a number that isn't in this round")
    if round.reported.has(number) or report.proposed[..at].has(number) { fail already_reported() }
  }

  // An other sweep's name tells it from the rest of the round's.
  for at, sweep in report.other {
    check_other(sweep, search, round.forecast)
    if has_name(round.other_sweeps, sweep.name) or has_name(report.other[..at], sweep.name) {
      fail already_reported()
    }

    if round.other_sweeps.size + at >= max_other_sweeps {
      fail error.conflict("this round has too many other sweeps", code: "round_full")
    }
  }
}

fn check_other(sweep: OtherSweep, search: Search, forecast: Forecast) {
  claim succeeds == suits(sweep, search, forecast)

  check_input(search.grid.covers(sweep.area), "other", "has an area that runs off the grid")
  check_detection(sweep.detects, search, "other")
  is_timed = if sweep.minute is some(minute) {
    forecast.reaches(minute)
  } else {
    not forecast.is_given()
  }

  check_input(is_timed, "other", "needs a minute from 0 to the round's forecast_minutes")
}

fn has_name(sweeps: [OtherSweep], name: Str) -> Bool { sweeps.any(sweep => sweep.name == name) }

fn already_reported() -> error.Error {
  error.conflict("one of those sweeps has already been reported", code: "already_reported")
}
