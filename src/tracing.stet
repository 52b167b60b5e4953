// Works out what each of a report's sweeps covered, by following the odds through the forecast.
import ./cover { Cover, Shares, shares_in }
import ./forecast { Forecast }
import ./history { Look, by_minute }
import ./search_map { SearchMap }
import ./swarm { Course, Overlap, Start, Swarm }
import ./swath { Share }

// All that the covers depend on. `courses` goes by layer, and has none for one that stays put.
pub data Question { courses: List<Course?>, looks: List<Look> }

pub fn Question.new(map: SearchMap, forecast: Forecast, take looks: List<Look>) -> Question {
  // A scenario that doesn't drift, or any in a round with no forecast, is swept where it is.
  claim result.looks == old looks and result.courses.size == map.layers.size
  claim every at, layer in map.layers {
    (result.courses[at] is not none) == (layer.scenario.drifts and forecast.periods.size > 0)
  }

  courses: List<Course?> = map.layers.map(layer => {
    if forecast.moves(layer) { some(Course(layer, map.grid, forecast)) } else { none }
  })

  Question { courses, looks }
}

// Returns a cover for each look. Their minutes have to be within the forecast.
pub fn covers_of(question: Question) -> List<Cover> {
  claim result.size == question.looks.size
  claim every at, cover in result {
    cover.area == question.looks[at].area and every layer, course in question.courses {
      (shares_in(cover, layer) is none) == (course is none)
    }
  }

  var by_layer = question.courses.map(course => course.map(found => trace(found, question.looks)))
  var covers = List<Cover>()
  for at, look in question.looks {
    var drifted = List<Shares?>()
    for edit traced in by_layer {
      drifted.push(
        if edit traced is some(shares) { replace(edit shares[at], Shares {}) } else { none }
      )
    }

    covers.push(Cover { area: look.area, drifted })
  }

  covers
}

fn trace(course: Course, looks: [Look]) -> List<Shares> {
  var swarm = Swarm(course), shares = List.filled(looks.size, Shares {})
  for at in by_minute(looks) {
    swarm.wait_until(looks[at].minute)
    shares[at] = shares_of(swarm.overlaps(looks[at].area), course.starts)
  }

  shares
}

fn shares_of(overlaps: [Overlap], starts: [Start]) -> Shares {
  last = overlaps.last() else return Shares {}
  first = starts[overlaps[0].start].parcel
  var run = List.filled(starts[last.start].parcel - first + 1, Share(0))
  for overlap in overlaps {
    run[starts[overlap.start].parcel - first] = overlap.swath.share()
  }

  Shares { first, run }
}

// Covers that were worked out ahead of time, which can take seconds.
pub type Tracing { question: Question, covers: Frozen<List<Cover>> }
  claim @covers.value == covers_of(@question)

pub fn Tracing.new(take question: Question) -> Tracing {
  covers = Frozen.of(covers_of(question))
  Tracing { question, covers }
}

// It only does the work if `ready` doesn't answer the same question.
pub fn answer(question: Question, ready: Tracing?) -> Frozen<List<Cover>> {
  claim result.value == covers_of(question)

  if ready is some(tracing) and tracing.question == question { return tracing.covers }
  Frozen.of(covers_of(question))
}
