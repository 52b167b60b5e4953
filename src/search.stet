// What a search is about: where to look, and what may have happened to the glider.
import error
import json { Json }
import ./grid { Grid }

pub const max_scenarios = 8

pub type Name = Text where 1 <= it.size <= 100

// One account of what happened, such as floating on the surface or lying on the bottom.
pub data Scenario is Json { name: Name, drifts: Bool }

pub type Scenarios = List<Scenario>
  where 1 <= it.size <= max_scenarios and have_distinct_names(it),
    "must list 1 to 8 scenarios, with different names"

fn have_distinct_names(scenarios: [Scenario]) -> Bool {
  scenarios.all(scenario => scenarios.count(other => other.name == scenario.name) == 1)
}

pub data Search { name: Name, grid: Grid, scenarios: Scenarios }

pub fn Search.has_scenario(self, name: Str) -> Bool {
  @scenarios.any(scenario => scenario.name == name)
}

// Fails with a 400 that names the field, unless `is_valid`.
pub fn check_input(is_valid: Bool, field: Str, message: Literal) {
  _ = error.check_field(field, if is_valid { some(()) } else { none }, message)
}
