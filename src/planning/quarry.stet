// A scenario that the boat could detect, in a round that has a forecast.
import ../boat { Boat, percent_detected }
import ../forecast { Forecast }
import ../history { Pass, each_history }
import ../search { Scenario }
import ../search_map { Layer, SearchMap }
import ../swarm { Course }
import ../swath { left_after }
import ../voyage { Sweep }
import ./common { detection_of }

pub data Quarry {
  scenario: Scenario,
  course: Course,
  odds: List<F64>,       // probabilities, by parcel
  detection: List<F64>,  // probabilities, by equipment
}

pub fn quarries_of(map: SearchMap, forecast: Forecast, boat: Boat) -> List<Quarry> {
  total = F64(map.total())
  map.layers.filter(layer => is_sought(layer, boat)).map(layer => Quarry {
    scenario: layer.scenario,
    course: Course(layer, map.grid, forecast),
    odds: layer.parcels(map.grid).map(parcel => F64(parcel.mass) / total),
    detection: detection_of(layer.scenario, boat),
  })
}

fn is_sought(layer: Layer, boat: Boat) -> Bool {
  layer.total() > layer.lost
    and boat.equipment.any(item => percent_detected(item.detects, layer.scenario) > 0)
}

// The probability that one of the sweeps finds the glider.
pub fn chance_of(quarries: [Quarry], boat: Boat, sweeps: [Sweep]) -> F64 {
  var chance = 0.0
  for quarry in quarries {
    percents = boat.equipment.map(item => percent_detected(item.detects, quarry.scenario))
    passes = sweeps.filter(sweep => percents[sweep.equipment] > 0).map(sweep => {
      Pass { area: sweep.cell.area(), minute: sweep.minute(), percent: percents[sweep.equipment] }
    })

    each_history(quarry.course, [], passes, (parcel, history) => {
      chance += quarry.odds[parcel] * (1.0 - left_after(history.new))
    })
  }

  chance
}

// The same quarry, but only following the squares that have more odds than this.
pub fn Quarry.above(self, odds: F64) -> Quarry {
  starts = @course.starts.filter(start => @odds[start.parcel] > odds)
  Quarry { ..self, course: Course { ..@course, starts } }
}

// The odds of the squares that it follows.
pub fn Quarry.total(self) -> F64 { @course.starts.sum(start => @odds[start.parcel]) }
