import sim
import ./opinion { Mark }
import ./samples { all_of, any_area, any_belief, just, search_on, small_grid }

fn belief_in(scenario: Str, weight: Weight, area: Area) -> Belief {
  Belief { scenario, weight, marks: [Mark { area, weight }] }
}

test "larger numbers don't make a pilot louder" {
  loud = Opinion { beliefs: [belief_in("surface", 1000, just(0, 0))] }
  quiet = Opinion { beliefs: [belief_in("bottom", 1, just(1, 2))] }
  map = pool(search_on(small_grid), [loud, quiet])
  expect map.layers[0].cells[0] * 2 == map.total()
  expect map.layers[1].cells[9] * 2 == map.total()
}

test "the faintest hunch survives 99 pilots who disagree" {
  grid = Grid { columns: 100, rows: 100, cell_meters: 1 }
  sure = belief_in("surface", 1000, just(0, 0))
  marks = List.filled(99, Mark { area: just(0, 0), weight: 1000 }) + [Mark { area: all_of(grid) }]
  doubter = Opinion { beliefs: [sure, Belief { scenario: "bottom", weight: 1, marks }] }
  map = pool(search_on(grid), List.filled(99, Opinion { beliefs: [sure] }) + [doubter])
  expect map.layers[1].cells.all(mass => mass > 0)
}

// One pilot's own probability for a scenario and a cell, worked out plainly.
fn probability(opinion: Opinion, scenario: Str, column: Int, row: Int) -> F64 {
  var sum = 0.0
  for belief in opinion.beliefs.filter(belief => belief.scenario == scenario) {
    for mark in belief.marks {
      Area { west, east, south, north } = mark.area
      if west <= column <= east and south <= row <= north {
        of_scenario = F64(belief.weight) / F64(opinion.beliefs.sum(other => other.weight))
        of_mark = F64(mark.weight) / F64(belief.marks.sum(other => other.weight))
        sum += of_scenario * of_mark / F64(east + 1 - west) / F64(north + 1 - south)
      }
    }
  }

  sum
}

type PilotCount = Int where 1 <= it <= 6

test "the map is the average of the pilots' own probabilities" (pilots: PilotCount) {
  opinions = List.filled_by(pilots, _ => {
    scenarios = ["bottom", "surface"]
    Opinion { beliefs: scenarios[Sim.below(2)..].map(name => any_belief(name)) }
  })

  map = pool(search_on(small_grid), opinions)
  expect map == pool(search_on(small_grid), opinions.reversed())
  for layer in map.layers {
    for at, mass in layer.cells {
      sum = opinions.sum(opinion => probability(opinion, layer.scenario.name, at % 4, at / 4))
      expect (F64(mass) / F64(map.total()) - sum / F64(pilots)).abs() < 1e-10
    }
  }
}
