// Records a report: the map takes in each of its sweeps, and the round lists them.
import ./cover { Cover }
import ./empty_sweep { EmptySweep, after_empty_sweep, follows_bayes }
import ./grid { Area }
import ./planning/common { Plan }
import ./report { Report, check_report, is_acceptable }
import ./round { OtherSweep, Round }
import ./search { Search }
import ./search_map { SearchMap }
import ./tracing { SweptWater, Tracing, covers_of }

// Whether it has just the cell and the equipment that the plan lists under this number, and counts
// halfway through.
spec fn is_as_proposed(empty: EmptySweep, plan: Plan, number: Int) -> Bool {
  sweep = plan.sweeps.get(number - 1) else return false
  equipment = plan.boat.equipment.get(sweep.equipment) else return false
  (column, row) = (sweep.cell.column, sweep.cell.row)
  empty.area == Area { west: column, east: column, south: row, north: row }
    and empty.minute == (sweep.start_minute + sweep.end_minute) / 2
    and identical(empty.detects, equipment.detects)
}

spec fn is_as_reported(empty: EmptySweep, sweep: OtherSweep) -> Bool {
  empty.area == sweep.area
    and empty.minute == (sweep.minute else 0)
    and identical(empty.detects, sweep.detects)
}

spec fn lists_each(sweeps: [EmptySweep], plan: Plan, report: Report) -> Bool {
  sweeps.size == report.proposed.size + report.other.size
    and (every at, number in report.proposed { is_as_proposed(sweeps[at], plan, number) })
    and every at, sweep in report.other { is_as_reported(sweeps[report.proposed.size + at], sweep) }
}

// Whether the map took in each of these sweeps once, in order, and nothing else.
spec fn counts_each(
  before: SearchMap,
  sweeps: [EmptySweep],
  covers: [Cover],
  after: SearchMap,
) -> Bool {
  decreases sweeps.size

  sweep = sweeps.last() else return after == before
  cover = covers.get(sweeps.size - 1) else return false
  any earlier: SearchMap {
    counts_each(before, sweeps[..sweeps.size - 1], covers, earlier)
      and follows_bayes(earlier, cover, sweep.detects, after)
  }
}

// Whether the map took in a report's sweeps where the round's forecast and its earlier sweeps have
// left its odds, and the round now lists them.
pub spec fn is_recorded(
  report: Report,
  old_map: SearchMap,
  old_round: Round,
  map: SearchMap,
  round: Round,
) -> Bool {
  sweeps = sweeps_in(old_round, report)
  so_far = Report { proposed: old_round.reported, other: old_round.other_sweeps }
  earlier = sweeps_in(old_round, so_far)
  covers = covers_of(SweptWater(old_map, old_round.forecast, earlier, sweeps))

  lists_each(sweeps, old_round.plan, report)
    and lists_each(earlier, old_round.plan, so_far)
    and counts_each(old_map, sweeps, covers, map)
    and round.reported == old_round.reported + report.proposed
    and identical(round.other_sweeps, old_round.other_sweeps + report.other)
    and identical(round.plan, old_round.plan)
    and identical(round.forecast, old_round.forecast)
    and round.drift_minutes == old_round.drift_minutes
}

// Does the slow part of recording a report. The answer holds until another is recorded, and then
// passing it as `ready` saves most of the work.
pub fn trace(
  round: Round,
  map: SearchMap,
  search: Search,
  report: Report,
  ready: Tracing?,
) -> Tracing {
  check_report(report, search, round)
  Tracing(water_swept(round, map, sweeps_in(round, report)), ready)
}

// `ready` saves time if it's from `trace`, and makes no other difference.
pub fn record(
  edit round: Round,
  edit map: SearchMap,
  search: Search,
  report: Report,
  ready: Tracing? = none,
) {
  claim succeeds == is_acceptable(report, search, old round)
  claim if succeeds { is_recorded(report, old map, old round, map, round) }
  claim if fails { map == old map and identical(round, old round) }

  check_report(report, search, round)
  sweeps = sweeps_in(round, report)
  covers = Tracing(water_swept(round, map, sweeps), ready).covers
  count_each(edit map, sweeps, covers.value)
  round.reported += report.proposed
  round.other_sweeps += report.other
}

fn count_each(edit map: SearchMap, sweeps: [EmptySweep], covers: [Cover]) {
  claim counts_each(old map, sweeps, covers, map)

  for at, sweep in sweeps {
    invariant counts_each(old map, sweeps[..at], covers, map)

    spec earlier = map
    map = after_empty_sweep(map, covers[at], sweep.detects)
    prove identical(sweeps[..at + 1][..at], sweeps[..at])
    prove counts_each(old map, sweeps[..at], covers, earlier)
      and follows_bayes(earlier, covers[at], sweep.detects, map)
  }
}

// The report has to have passed `check_report`.
fn sweeps_in(round: Round, report: Report) -> List<EmptySweep> {
  claim lists_each(result, round.plan, report)

  proposed = report.proposed.map(number => {
    sweep = round.plan.sweeps[number - 1]
    detects = round.plan.boat.equipment[sweep.equipment].detects
    EmptySweep { area: sweep.cell.area(), minute: sweep.minute(), detects }
  })

  other = report.other.map(sweep => EmptySweep {
    area: sweep.area,
    minute: sweep.minute_made(),
    detects: sweep.detects,
  })

  proposed + other
}

fn water_swept(round: Round, map: SearchMap, sweeps: [EmptySweep]) -> SweptWater {
  earlier = sweeps_in(round, Report { proposed: round.reported, other: round.other_sweeps })
  SweptWater(map, round.forecast, earlier, sweeps)
}
