// Which of a round's sweeps passed over each square, and over what part of it.
import ./grid { Area }
import ./swarm { Course, Swarm }
import ./swath { Swath }

// Currents can gather every square under every sweep, so they may have to be taken in batches.
const most_hits = 6_000_000

// Where and when a sweep was made.
pub data Look { area: Area, minute: Int }

// `look` is a position in a list of them.
pub data Hit { look: u16, swath: Swath }

// The odds are followed once, so looks have to be visited in this order.
pub fn by_minute(looks: [Look]) -> List<Size> {
  List.filled_by(looks.size, at => Size(at)).sorted_by(at => looks[at].minute)
}

// Calls `visit` with each parcel that any look reached, and all of its hits.
pub fn each_history(course: Course, looks: [Look], visit: fn(Size, [Hit]), room: Int = most_hits) {
  var done = 0, batch = course.starts.size
  while done < course.starts.size {
    starts = course.starts[done..].first_items(batch)
    part = Course { grid: course.grid, starts, spells: copy course.spells }
    histories = first_histories(part, looks, room)
    for at, hits in histories {
      if not hits.is_empty() { visit(starts[at].parcel, hits) }
    }

    done += histories.size
    batch = histories.size + histories.size / 8
  }
}

// The hits of as many of the course's first starts as there's room for, and of at least one.
fn first_histories(take course: Course, looks: [Look], room: Int) -> List<List<Hit>> {
  var histories = List.filled(course.starts.size, List<Hit>()), swarm = Swarm(course), count = 0
  for look in by_minute(looks) {
    swarm.wait_until(looks[look].minute)
    for overlap in swarm.overlaps(looks[look].area) {
      histories[overlap.start].push(Hit { look: u16(look), swath: overlap.swath })
      count += 1
    }

    while count > room and histories.size > 1 {
      count -= histories.pop()?.size else panic("there's more than one")
      swarm.drop_last()
    }
  }

  histories
}
