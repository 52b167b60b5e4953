// One trip of the boat. Rounds are numbered from 1, and the first opens when opinions close.
import ./boat { Boat }
import ./currents { Period }
import ./drift
import ./planner { Plan }
import ./search_map { SearchMap }
import ./voyage { fits }

// `drift_minutes` is how long the currents ran before this round.
pub data Round { drift_minutes: Int, plan: Plan }

// Moves the map on, and proposes sweeps for where the glider may be by now.
pub fn open_round(map: SearchMap, periods: [Period], boat: Boat) -> (SearchMap, Round) {
  claim fits(boat, map.grid, result.1.plan.sweeps, result.1.plan.home_minute)

  moved = drift.drift(map, periods)
  plan = planner.plan(moved, boat)
  (moved, Round { drift_minutes: periods.sum(period => period.minutes), plan })
}
