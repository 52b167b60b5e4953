// Works out what each of a report's sweeps covered, by following the odds through the forecast.
//
// That takes two steps for each scenario that drifts. The first finds how much of each square's
// area lay in the swept water. The second finds how much of its odds did, which differs once
// another sweep of the round has lowered just a part of the square.
import ./boat { percent_detected }
import ./cover { Cover, Shares, shares_in }
import ./empty_sweep { EmptySweep }
import ./forecast { Forecast }
import ./grid { Area }
import ./history { Pass, each_history }
import ./search { Scenario }
import ./search_map { SearchMap }
import ./swarm { Course, Start, Swarm }
import ./swath { Cut, Share, Swath, left_after, whole }

// A float can't tell what's left of a square below this, so it's taken to keep that much.
const least_left = 1e-300

// Where one layer's odds go, and a pass over them for each of the report's sweeps.
pub data DriftingLayer { course: Course, passes: List<Pass> }

// The water that a report swept, the odds that drift through it, and what's been swept before.
// That's all that its covers depend on.
pub data SweptWater {
  areas: List<Area>,             // by sweep
  layers: List<DriftingLayer?>,  // with none for a layer that stays put
  earlier: List<List<Pass>>,     // by layer, the round's passes that the map has already taken in
}

pub fn SweptWater.new(
  map: SearchMap,
  forecast: Forecast,
  earlier: [EmptySweep],
  new: [EmptySweep],
) -> SweptWater {
  claim result.areas == new.map(sweep => sweep.area)

  // A scenario that doesn't drift, or any in a round with no forecast, is swept where it is.
  claim result.layers.size == map.layers.size
  claim every at, layer in map.layers {
    (result.layers[at] is not none) == (layer.scenario.drifts and forecast.periods.size > 0)
  }

  claim result.earlier.size == map.layers.size
  claim every at, layer in map.layers {
    are_passes_of(result.earlier[at], earlier, layer.scenario)
      and if result.layers[at] is some(drifting) {
        are_passes_of(drifting.passes, new, layer.scenario)
      }
  }

  layers: List<DriftingLayer?> = map.layers.map(layer => {
    if not forecast.moves(layer) { return none }

    course = Course(layer, map.grid, forecast)
    some(DriftingLayer { course, passes: passes_of(new, layer.scenario) })
  })

  SweptWater {
    areas: new.map(sweep => sweep.area),
    layers,
    earlier: map.layers.map(layer => passes_of(earlier, layer.scenario)),
  }
}

spec fn are_passes_of(passes: [Pass], sweeps: [EmptySweep], scenario: Scenario) -> Bool {
  passes.size == sweeps.size and every at, sweep in sweeps {
    (passes[at].area, passes[at].minute) == (sweep.area, sweep.minute)
      and passes[at].percent == (sweep.detects.get(scenario.name) else 0)
  }
}

fn passes_of(sweeps: [EmptySweep], scenario: Scenario) -> List<Pass> {
  claim are_passes_of(result, sweeps, scenario)

  sweeps.map(sweep => Pass {
    area: sweep.area,
    minute: sweep.minute,
    percent: percent_detected(sweep.detects, scenario),
  })
}

// A cover for each of the report's sweeps. Their minutes have to be within the forecast.
pub spec fn covers_of(swept: SweptWater) -> List<Cover> {
  covers_from(swept, area_shares_by_layer(swept.layers))
}

// Covers that were worked out ahead of time, which can take seconds.
pub type Tracing {
  swept: SweptWater,
  area_shares: Frozen<List<List<Shares>>>,
  pub readonly covers: Frozen<List<Cover>>,
}
  claim @area_shares.value == area_shares_by_layer(@swept.layers)
  claim @covers.value == covers_of(@swept)

// It only does the work that `ready` hasn't. If other reports have been saved since, that's just
// the second step.
pub fn Tracing.new(take swept: SweptWater, ready: Tracing?) -> Tracing {
  claim result.swept == old swept

  if ready is some(tracing) and tracing.swept == swept { return tracing }

  area_shares = match ready {
    some(tracing) if tracing.swept.layers == swept.layers => tracing.area_shares
    else => Frozen.of(area_shares_by_layer(swept.layers))
  }

  covers = Frozen.of(covers_from(swept, area_shares.value))
  Tracing { swept, area_shares, covers }
}

fn area_shares_by_layer(layers: [DriftingLayer?]) -> List<List<Shares>> {
  layers.map(layer => {
    if layer is some(drifting) { area_shares_of(drifting.course, drifting.passes) } else { [] }
  })
}

// By pass, how much of each square's area lay in the swept water.
fn area_shares_of(course: Course, passes: [Pass]) -> List<Shares> {
  var swarm = Swarm(course), shares = List.filled(passes.size, Shares {})
  for at in List.filled_by(passes.size, at => at).sorted_by(at => passes[at].minute) {
    swarm.wait_until(passes[at].minute)
    shares[at] = shares_of(swarm.swaths_in(passes[at].area), course.starts)
  }

  shares
}

fn shares_of(swaths: [(Size, Swath)], starts: [Start]) -> Shares {
  (last, _) = swaths.last() else return Shares {}
  first = starts[swaths[0].0].parcel
  var run = List.filled(starts[last].parcel - first + 1, Share(0))
  for (start, swath) in swaths { run[starts[start].parcel - first] = swath.share() }

  Shares { first, run }
}

fn covers_from(swept: SweptWater, area_shares: [List<Shares>]) -> List<Cover> {
  claim result.size == swept.areas.size
  claim every at, cover in result {
    cover.area == swept.areas[at] and every number, layer in swept.layers {
      (shares_in(cover, number) is none) == (layer is none)
    }
  }

  var by_layer = List.filled_by(swept.layers.size, number => {
    layer = swept.layers[number] else return List<Shares>()
    odds_shares_of(layer, swept.earlier[number], area_shares[number])
  })

  var covers = List<Cover>()
  for at, area in swept.areas {
    var drifted = List<Shares?>()
    for number, layer in swept.layers {
      drifted.push(if layer is none { none } else { replace(edit by_layer[number][at], Shares {}) })
    }

    covers.push(Cover { area, drifted })
  }

  covers
}

// By pass, how much of the odds that each square has left lay in the swept water.
fn odds_shares_of(layer: DriftingLayer, earlier: [Pass], area_shares: [Shares]) -> List<Shares> {
  detecting = earlier.filter(pass => pass.percent > 0)

  // In any other square, the odds still lie evenly when it's divided, so the two shares are equal.
  starts = layer.course.starts.filter(start => may_be_divided_twice(start, detecting, area_shares))

  var odds_shares = copy area_shares
  each_history(Course { ..layer.course, starts }, detecting, layer.passes, (parcel, history) => {
    old_cuts = history.earlier.filter(cut => divides(cut.swath.share()))
    new_cuts =
      history.new.filter(cut => cut.percent > 0 and divides(area_shares[cut.pass].of(parcel)))

    // Only what the new cuts leave between them matters, so each takes all that it can of the loss.
    var left = left_by(old_cuts + new_cuts) / left_by(old_cuts)
    for cut in new_cuts {
      share = nearest_share((1.0 - left) / cut.detected())
      odds_shares[cut.pass].set(parcel, share)
      left /= 1.0 - F64(share) / F64(whole) * cut.detected()
    }
  })

  odds_shares
}

// Whether a sweep's edge ran through the square. One that covers all of it lowers each part alike,
// so it has no bearing on the others.
fn divides(area_share: Share) -> Bool { 0 < area_share < whole }

// Whether a new pass divides the square, and another pass may too. Where the earlier ones fell
// isn't saved, so any of them may have.
fn may_be_divided_twice(start: Start, earlier: [Pass], area_shares: [Shares]) -> Bool {
  times = area_shares.count(shares => divides(shares.of(start.parcel)))
  times >= 2 or (times == 1 and not earlier.is_empty())
}

fn left_by(take cuts: List<Cut>) -> F64 { max(left_after(cuts), least_left) }

fn nearest_share(fraction: F64) -> Share {
  u32((fraction * F64(whole) + 0.5).to_int_clamped(0, whole))
}
