// One trip of the boat. Rounds are numbered from 1, and the first opens when opinions close.
import error
import json { Json }
import ./boat { Boat, Detection, check_detection }
import ./currents { Period }
import ./drift
import ./empty_sweep { after_empty_sweep, follows_bayes }
import ./grid { Area }
import ./planner { Plan }
import ./search { Name, Search, check_input }
import ./search_map { SearchMap }
import ./voyage { fits }

const max_other_sweeps = 500

pub type RoundNumber = Int where 1 <= it

// A sweep that wasn't proposed, such as an aircraft's, or one made in worse weather than planned.
pub data OtherSweep is Json { name: Name, area: Area, detects: Detection }

pub fn OtherSweep.check_against(self, search: Search) {
  check_input(search.grid.covers(@area), "other", "has an area that runs off the grid")
  check_detection(@detects, search, "other")
}

pub data Round {
  drift_minutes: Int,  // how long the currents ran before this round
  plan: Plan,
  reported: List<Int> = [],  // the plan's sweeps that came up empty, numbered from 1
  other_sweeps: List<OtherSweep> = [],
}

// Moves the map on, and proposes sweeps for where the glider may be by now.
pub fn open_round(map: SearchMap, periods: [Period], boat: Boat) -> (SearchMap, Round) {
  claim fits(boat, map.grid, result.1.plan.sweeps, result.1.plan.home_minute)

  moved = drift.drift(map, periods)
  plan = planner.plan(moved, boat)
  (moved, Round { drift_minutes: periods.sum(period => period.minutes), plan })
}

// Whether the map took in one sweep of just the cell, and with just the equipment, that the plan
// lists under this number.
spec fn counts_proposed(before: SearchMap, plan: Plan, number: Int, after: SearchMap) -> Bool {
  sweep = plan.sweeps.get(number - 1) else return false
  equipment = plan.boat.equipment.get(sweep.equipment) else return false
  (column, row) = (sweep.cell.column, sweep.cell.row)
  swept = Area { west: column, east: column, south: row, north: row }
  follows_bayes(before, swept, equipment.detects, after)
}

// Records that one of the plan's sweeps found nothing.
pub fn Round.record_proposed(edit self, edit map: SearchMap, number: Int) {
  // Each of the plan's sweeps is taken the first time, and never again.
  claim succeeds == (1 <= number <= (old @plan).sweeps.size and not (old @reported).has(number))
  claim @reported == if succeeds { old @reported + [number] } else { old @reported }
  claim identical(self, Round { ..old self, reported: @reported })
  claim if succeeds { counts_proposed(old map, @plan, number, map) } else { map == old map }

  check_input(1 <= number <= @plan.sweeps.size, "proposed", "has a number that isn't in this round")
  if @reported.has(number) { fail already_reported() }

  sweep = @plan.sweeps[number - 1]
  map = after_empty_sweep(map, sweep.cell.area(), @plan.boat.equipment[sweep.equipment].detects)
  @reported.push(number)
}

// Records that some other sweep found nothing. Its name tells it from the round's other sweeps.
pub fn Round.record_other(edit self, edit map: SearchMap, sweep: OtherSweep) {
  // While there's room, each name is taken the first time, and never again.
  claim succeeds
    == ((old @other_sweeps).size < 500
      and every earlier in old @other_sweeps { earlier.name != sweep.name })
  claim identical(
    @other_sweeps,
    if succeeds { old @other_sweeps + [sweep] } else { old @other_sweeps },
  )
  claim identical(self, Round { ..old self, other_sweeps: @other_sweeps })
  claim if succeeds {
    follows_bayes(old map, sweep.area, sweep.detects, map)
  } else {
    map == old map
  }

  if @other_sweeps.any(earlier => earlier.name == sweep.name) { fail already_reported() }
  if @other_sweeps.size >= max_other_sweeps {
    fail error.conflict("this round has too many other sweeps", code: "round_full")
  }

  map = after_empty_sweep(map, sweep.area, sweep.detects)
  @other_sweeps.push(sweep)
}

fn already_reported() -> error.Error {
  error.conflict("one of those sweeps has already been reported", code: "already_reported")
}
