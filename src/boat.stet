// The boat that's available for a round, and what it carries.
import json { Json }
import ./grid { Grid, Position }
import ./search { Name, Scenario, Search, check_input }

// No equipment is perfect, so an empty sweep never rules a cell out altogether.
pub type Percent = Int where 0 <= it <= 99

// By scenario, the chance that one sweep detects a glider that's in the swept cell.
pub type Detection = Map<Name, Percent>

// A scenario that isn't listed can't be detected.
pub fn percent_detected(detects: Detection, scenario: Scenario) -> Percent {
  detects.get(scenario.name) else 0
}

pub spec fn names_only_scenarios(detects: Detection, search: Search) -> Bool {
  every name, _ in detects {
    any scenario in search.scenarios { scenario.name == name }
  }
}

// A misspelled scenario would pass for one that can't be detected, so it fails with 400.
pub fn check_detection(detects: Detection, search: Search, field: Str) {
  claim succeeds == names_only_scenarios(detects, search)

  is_known = detects.all((name, _) => search.has_scenario(name))
  check_input(is_known, field, "names a scenario that isn't in this search")
}

const max_minutes = 7 * 24 * 60
pub const max_equipment = 8

pub type BoatMinutes = Int where 0 <= it <= max_minutes
pub type SweepMinutes = Int where 1 <= it <= max_minutes
pub type Tenths = Decimal(1)
pub type Knots = Tenths where 0.1 <= it <= 100

pub data Equipment is Json { name: Name, minutes_per_cell: SweepMinutes, detects: Detection }
pub type EquipmentList = List<Equipment> where 1 <= it.size <= max_equipment

pub data Boat is Json {
  home: Position,
  knots: Knots,
  minutes: BoatMinutes,
  equipment: EquipmentList,
}

pub fn Boat.check_against(self, search: Search) {
  // A round shows equipment by name, so no two pieces may share one.
  claim succeeds == every i, item in @equipment {
    names_only_scenarios(item.detects, search)
      and every earlier in @equipment[..i] { earlier.name != item.name }
  }

  for i, item in @equipment {
    is_first = @equipment[..i].all(earlier => earlier.name != item.name)
    check_input(is_first, "boat.equipment[{i}].name", "is listed twice")
    check_detection(item.detects, search, "boat.equipment[{i}].detects")
  }
}

// At a tenth of a knot, a boat covers 1,852 meters in 600 minutes. Both sides are squared, so that
// nothing is rounded.
pub spec fn can_sail(boat: Boat, grid: Grid, from: Position, to: Position, minutes: Int) -> Bool {
  reach = minutes * boat.knots.units * 1852
  east = (to.column - from.column) * grid.cell_meters
  north = (to.row - from.row) * grid.cell_meters
  minutes >= 0 and reach * reach >= 600 * 600 * (east * east + north * north)
}

pub proof fn waiting_is_harmless(
  boat: Boat,
  grid: Grid,
  from: Position,
  to: Position,
  minutes: Int,
  longer: Int,
) {
  require can_sail(boat, grid, from, to, minutes), longer >= minutes
  claim can_sail(boat, grid, from, to, longer)

  squares_rise(minutes * boat.knots.units * 1852, longer * boat.knots.units * 1852)
}

proof fn squares_rise(low: Int, high: Int) {
  require 0 <= low <= high
  claim low * low <= high * high
}

const meters_per_nautical_mile = 1852

// The time for a straight leg, rounded up to whole minutes.
pub fn Boat.travel_minutes(self, grid: Grid, from: Position, to: Position) -> Int {
  claim can_sail(self, grid, from, to, result)
  claim if from == to { result == 0 }

  east = (to.column - from.column) * grid.cell_meters
  north = (to.row - from.row) * grid.cell_meters
  meters = square_root_up(east * east + north * north)
  minutes = (meters * 60 * 10).ceil_div(@knots.units * meters_per_nautical_mile)
  proof reaches_further(minutes * @knots.units * 1852, meters, east * east + north * north)
  minutes
}

proof fn reaches_further(reach: Int, meters: Int, square: Int) {
  require reach >= 600 * meters >= 0, meters * meters >= square
  claim reach * reach >= 600 * 600 * square
}

fn square_root_up(square: Int) -> Int {
  require square >= 0
  claim result >= 0 and result * result >= square
  claim if square == 0 { result == 0 }

  root = square.isqrt()
  if root * root == square { root } else { root + 1 }
}
