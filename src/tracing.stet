// Works out what each of a report's sweeps covered, by following the odds through the forecast.
import ./boat { Percent }
import ./cover { Cover, Shares, shares_in }
import ./forecast { Forecast }
import ./history { Hit, Look, by_minute, each_history }
import ./search_map { SearchMap }
import ./swarm { Course, Overlap, Start, Swarm }
import ./swath { Cut, Share, left_after, whole }

// A float can't tell what's left of a square below this, so it's taken to keep that much.
const least_left = 1e-300

// One sweep. `percents` is what it detects, by layer.
pub data Pass { look: Look, percents: List<Percent> }

// All that the covers depend on. `courses` goes by layer, and has none for one that stays put.
// `earlier` are the sweeps of this round that the map has already taken in.
pub data Question { courses: List<Course?>, earlier: List<Pass>, passes: List<Pass> }

pub fn Question.new(
  map: SearchMap,
  forecast: Forecast,
  take earlier: List<Pass>,
  take passes: List<Pass>,
) -> Question {
  claim result.earlier == old earlier and result.passes == old passes

  // A scenario that doesn't drift, or any in a round with no forecast, is swept where it is.
  claim result.courses.size == map.layers.size
  claim every at, layer in map.layers {
    (result.courses[at] is not none) == (layer.scenario.drifts and forecast.periods.size > 0)
  }

  courses: List<Course?> = map.layers.map(layer => {
    if forecast.moves(layer) { some(Course(layer, map.grid, forecast)) } else { none }
  })

  Question { courses, earlier, passes }
}

// A cover for each pass. Their minutes have to be within the forecast.
pub spec fn covers_of(question: Question) -> List<Cover> {
  covers_from(question, shares_by_area(question.courses, question.passes))
}

// By layer and pass, how much of each square lay in the swept water.
fn shares_by_area(courses: [Course?], passes: [Pass]) -> List<List<Shares>> {
  looks = passes.map(pass => pass.look)
  courses.map(course => if course is some(moving) { trace(moving, looks) } else { [] })
}

fn trace(course: Course, looks: [Look]) -> List<Shares> {
  var swarm = Swarm(course), shares = List.filled(looks.size, Shares {})
  for at in by_minute(looks) {
    swarm.wait_until(looks[at].minute)
    shares[at] = shares_of(swarm.overlaps(looks[at].area), course.starts)
  }

  shares
}

fn shares_of(overlaps: [Overlap], starts: [Start]) -> Shares {
  last = overlaps.last() else return Shares {}
  first = starts[overlaps[0].start].parcel
  var run = List.filled(starts[last.start].parcel - first + 1, Share(0))
  for overlap in overlaps {
    run[starts[overlap.start].parcel - first] = overlap.swath.share()
  }

  Shares { first, run }
}

fn covers_from(question: Question, take by_layer: List<List<Shares>>) -> List<Cover> {
  claim result.size == question.passes.size
  claim every at, cover in result {
    cover.area == question.passes[at].look.area and every layer, course in question.courses {
      (shares_in(cover, layer) is none) == (course is none)
    }
  }

  for layer, course in question.courses {
    if course is some(moving) {
      allow_for_overlaps(edit by_layer[layer], question, moving, layer)
    }
  }

  var covers = List<Cover>()
  for at, pass in question.passes {
    var drifted = List<Shares?>()
    for layer, course in question.courses {
      drifted.push(if course is none { none } else { replace(edit by_layer[layer][at], Shares {}) })
    }

    covers.push(Cover { area: pass.look.area, drifted })
  }

  covers
}

// Whether a sweep's edge ran through the square. One that covers all of it lowers each part alike,
// so it has no bearing on the others.
fn is_cut(share: Share) -> Bool { 0 < share < whole }

// Once a square has been cut, its odds no longer lie evenly, so a share of its area isn't the same
// share of its odds. This corrects the passes' shares of the squares that are cut more than once.
fn allow_for_overlaps(edit shares: [Shares], question: Question, course: Course, layer: Size) {
  earlier = question.earlier.filter(pass => pass.percents[layer] > 0)
  passes = question.passes + earlier
  detected = passes.map(pass => F64(pass.percents[layer]) / 100.0)
  fewest_cuts = if earlier.is_empty() { 2 } else { 1 }
  starts = course.starts.filter(start => {
    shares.count(of_pass => is_cut(of_pass.of(start.parcel))) >= fewest_cuts
  })

  each_history(Course { ..course, starts }, passes.map(pass => pass.look), (parcel, hits) => {
    old_hits = hits.filter(hit => hit.look >= shares.size and is_cut(hit.swath.share()))
    new_hits = hits.filter(hit => {
      hit.look < shares.size and detected[hit.look] > 0.0 and is_cut(shares[hit.look].of(parcel))
    })

    // Only what they leave between them matters, so each takes all that it can of the loss.
    var left = left_by(old_hits + new_hits, detected) / left_by(old_hits, detected)
    for hit in new_hits {
      share = nearest_share((1.0 - left) / detected[hit.look])
      shares[hit.look].set(parcel, share)
      left /= 1.0 - F64(share) / F64(whole) * detected[hit.look]
    }
  })
}

fn left_by(hits: [Hit], detected: [F64]) -> F64 {
  cuts = hits.map(hit => Cut { swath: hit.swath, missed: 1.0 - detected[hit.look] })
  max(left_after(cuts), least_left)
}

fn nearest_share(fraction: F64) -> Share {
  u32((fraction * F64(whole) + 0.5).to_int_clamped(0, whole))
}

// Covers that were worked out ahead of time, which can take seconds.
pub type Tracing {
  question: Question,
  by_area: Frozen<List<List<Shares>>>,
  pub readonly covers: Frozen<List<Cover>>,
}
  claim @by_area.value == shares_by_area(@question.courses, @question.passes)
  claim @covers.value == covers_of(@question)

// It only does the work that `ready` hasn't. If other reports have been saved since, that's just
// for the squares that this one cuts.
pub fn Tracing.new(take question: Question, ready: Tracing?) -> Tracing {
  claim result.question == old question

  if ready is some(tracing) and tracing.question == question { return tracing }

  by_area = match ready {
    some(tracing)
      if tracing.question.courses == question.courses
        and tracing.question.passes == question.passes => tracing.by_area
    else => Frozen.of(shares_by_area(question.courses, question.passes))
  }

  covers = Frozen.of(covers_from(question, by_area.value))
  Tracing { question, by_area, covers }
}
