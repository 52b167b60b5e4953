// Which of a round's sweeps passed over each of a scenario's squares, and over what part of it.
import ./boat { Percent }
import ./grid { Area }
import ./swarm { Course, Swarm }
import ./swath { Cut }

// Currents can gather every square under every sweep, so they may have to be taken in batches.
const most_cuts = 6_000_000

// A planned or reported sweep, as it bears on one scenario, which it detects at this percent.
pub data Pass { area: Area, minute: Int, percent: Percent }

// The cuts in one square. `earlier` are by the passes that the map has already taken in, and `new`
// by those that are being planned or reported.
pub data History { earlier: List<Cut> = [], new: List<Cut> = [] }

fn History.size(self) -> Int { @earlier.size + @new.size }

// Calls `visit` with each parcel that any pass reached, and its square's history.
pub fn each_history(
  course: Course,
  earlier: [Pass],
  new: [Pass],
  visit: fn(Size, History),
  room: Int = most_cuts,
) {
  turns = (turns_of(new, true) + turns_of(earlier, false)).sorted_by(turn => turn.pass.minute)
  var done = 0, batch = course.starts.size
  while done < course.starts.size {
    starts = course.starts[done..].first_items(batch)
    part = Course { grid: course.grid, starts, spells: copy course.spells }
    histories = first_histories(part, turns, room)
    for at, history in histories {
      if history.size() > 0 { visit(starts[at].parcel, history) }
    }

    done += histories.size
    batch = histories.size + histories.size / 8
  }
}

// The odds are followed once, so the passes of both lists take turns in the order of their minutes.
data Turn { pass: Pass, position: u16, is_new: Bool }

fn turns_of(passes: [Pass], is_new: Bool) -> List<Turn> {
  List.filled_by(passes.size, at => Turn { pass: passes[at], position: u16(at), is_new })
}

// Those of as many of the course's first starts as there's room for, and of at least one.
fn first_histories(take course: Course, turns: [Turn], room: Int) -> List<History> {
  var histories = List.filled(course.starts.size, History {}), swarm = Swarm(course), count = 0
  for turn in turns {
    swarm.wait_until(turn.pass.minute)
    for (start, swath) in swarm.swaths_in(turn.pass.area) {
      cut = Cut { swath, percent: u8(turn.pass.percent), pass: turn.position }
      if turn.is_new { histories[start].new.push(cut) } else { histories[start].earlier.push(cut) }
      count += 1
    }

    while count > room and histories.size > 1 {
      count -= histories.pop()?.size() else panic("there's more than one")
      swarm.drop_last()
    }
  }

  histories
}
