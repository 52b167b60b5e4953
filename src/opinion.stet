// One pilot's view of what happened to the glider.
import json { Json }
import ./grid { Area, is_within }
import ./search { Name, Search, check_input, max_scenarios }

// Weights only matter in proportion to the others in the same list.
pub type Weight = Int where 1 <= it <= 1_000

// Somewhere that a scenario could have begun. Its weight is spread evenly over the area.
pub data Mark is Json { area: Area, weight: Weight = 1 }
pub type Marks = List<Mark> where 1 <= it.size <= 100

pub data Belief is Json { scenario: Name, weight: Weight, marks: Marks }
pub type Beliefs = List<Belief> where 1 <= it.size <= max_scenarios

// A pilot leaves out the scenarios that they think impossible.
pub data Opinion is Json { beliefs: Beliefs }

pub spec fn is_about(opinion: Opinion, search: Search) -> Bool {
  every i, belief in opinion.beliefs {
    (any scenario in search.scenarios { scenario.name == belief.scenario })
      and (every earlier in opinion.beliefs[..i] { earlier.scenario != belief.scenario })
      and every mark in belief.marks { is_within(mark.area, search.grid) }
  }
}

// Fails with 400 unless this opinion is about the search's scenarios and grid.
pub fn Opinion.check_against(self, search: Search) {
  claim succeeds == is_about(self, search)

  for i, belief in @beliefs {
    field = "beliefs[{i}]"
    check_input(search.has_scenario(belief.scenario), "{field}.scenario", "isn't in this search")
    is_first = @beliefs[..i].all(earlier => earlier.scenario != belief.scenario)
    check_input(is_first, "{field}.scenario", "is listed twice")
    for j, mark in belief.marks {
      check_input(search.grid.covers(mark.area), "{field}.marks[{j}].area", "runs off the grid")
    }
  }
}
