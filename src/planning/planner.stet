// Chooses which of the two planners proposes a round's sweeps.
//
// moving_planner.stet is used if the forecast moves odds that the boat could detect. Otherwise
// still_planner.stet is, which has far less to work out.
import ../boat { Boat }
import ../forecast { Forecast }
import ../search_map { SearchMap }
import ../voyage { fits }
import ./common { Plan }
import ./moving_planner
import ./quarry { quarries_of }
import ./still_planner

pub fn plan(map: SearchMap, forecast: Forecast, boat: Boat) -> Plan {
  claim result.boat == boat and fits(boat, map.grid, result.sweeps, result.home_minute)
  claim if forecast.periods.size == 0 { identical(result, still_planner.plan(map, boat)) }

  if forecast.is_given() {
    quarries = quarries_of(map, forecast, boat)
    if quarries.any(quarry => quarry.course.fastest() > 0) {
      return moving_planner.plan(quarries, map.grid, boat)
    }
  }

  still_planner.plan(map, boat)
}
