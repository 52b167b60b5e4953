// One trip of the boat. Rounds are numbered from 1, and the first opens when opinions close.
import json { Json }
import ./boat { Boat, Detection }
import ./currents { Period }
import ./drift
import ./forecast { Forecast }
import ./grid { Area }
import ./planning/common { Plan }
import ./planning/planner
import ./search { Name }
import ./search_map { SearchMap }
import ./voyage { fits }

pub type RoundNumber = Int where 1 <= it

// A sweep that wasn't proposed, such as an aircraft's, or one made in worse weather than planned.
pub data OtherSweep is Json { name: Name, area: Area, detects: Detection, minute: Int? = none }

// Only a round that has no forecast takes a sweep that doesn't give its minute.
pub fn OtherSweep.minute_made(self) -> Int { @minute else 0 }

pub data Round {
  drift_minutes: Int,  // how long the currents ran before this round
  plan: Plan,
  reported: List<Int> = [],  // the plan's sweeps that came up empty, numbered from 1
  other_sweeps: List<OtherSweep> = [],
  forecast: Forecast = Forecast {},
}

// Whether `map` is where the currents took `start`, and `round` is a new one that's planned on it.
pub spec fn is_opened_from(
  start: SearchMap,
  periods: [Period],
  forecast: Forecast,
  boat: Boat,
  map: SearchMap,
  round: Round,
) -> Bool {
  map == drift.drift(start, periods)
    and identical(round.plan, planner.plan(map, forecast, boat))
    and round.plan.boat == boat
    and fits(boat, start.grid, round.plan.sweeps, round.plan.home_minute)
    and round.drift_minutes == periods.sum(period => period.minutes)
    and identical(round.forecast, forecast)
    and round.reported.size == 0
    and round.other_sweeps.size == 0
}

// Moves the map on, and proposes sweeps for where the glider may be when the boat gets there.
pub fn open_round(
  map: SearchMap,
  periods: [Period],
  forecast: Forecast,
  boat: Boat,
) -> (SearchMap, Round) {
  claim is_opened_from(map, periods, forecast, boat, result.0, result.1)

  moved = drift.drift(map, periods)
  plan = planner.plan(moved, forecast, boat)
  (moved, Round { drift_minutes: periods.sum(period => period.minutes), plan, forecast })
}
