import ../samples { flowing, forecast_of, map_with, small_grid }
import ../search_map { Mass }

// Both scenarios start in (2, 1), and the surface goes east at a cell an hour.
fn frames_within(bytes: Int) -> List<Frame> {
  start: List<Mass> = [0, 0, 0, 0, 0, 0, 1, 0, 0, 0, 0, 0]
  forecast = forecast_of([flowing(150, 500)])
  courses = map_with(start, start).layers.map(layer => Course(layer, small_grid, forecast))
  frames_of(courses, small_grid, 150, bytes)
}

// Each part's column, course and extent across its square, in 127ths.
fn Frame.contents(self) -> List<(Int, Int, Int)> {
  @spots.flat_map(spot => {
    @parts_in(spot).map(part => (Int(spot.column), Int(part.course), Int(part.outline.across)))
  })
}

test "each minute's frame has the odds that are on the grid by then" {
  frames = frames_within(most_bytes)
  expect frames.size == 150
  expect frames[0].contents() == [(2, 0, 127), (2, 1, 127)]
  expect frames[12].contents() == [(2, 0, 102), (2, 1, 127), (3, 0, -25)]
  expect frames[108].contents() == [(2, 1, 127), (3, 0, 25)]
  expect frames[120].contents() == [(2, 1, 127)]
}

test "short of memory, a frame stands for several minutes, and shows the middle one" {
  frames = frames_within(1_060)
  expect frames.map(frame => (frame.first, frame.last))
    == [(0, 38), (39, 77), (78, 116), (117, 149)]
  expect frames[1].contents() == frames_within(most_bytes)[58].contents()
}

test "frames are closer together in faster water, as far as memory allows" {
  (speed, span) = each((0, 44), (100, 44), (500, 30), (1000, 15), (10_000, 11))
  start: List<Mass> = [0, 0, 0, 0, 0, 0, 1, 0, 0, 0, 0, 0]
  course = Course(map_with(start, start).layers[0], small_grid, forecast_of([flowing(110, speed)]))
  expect span_of([course], small_grid, 110, 1_360) == span
}

test "close frames keep up with the odds, and stop where memory runs out" {
  cases: List<(Int, Int, List<Int>)> = [
    (0, 136, [109]),
    (500, 1000, [29, 59, 89, 109]),
    (10_000, 272, [0, 1]),
  ]
  (speed, bytes, last_minutes) = each(cases)
  start: List<Mass> = [0, 0, 0, 0, 0, 0, 1, 0, 0, 0, 0, 0]
  course = Course(map_with(start, start).layers[0], small_grid, forecast_of([flowing(110, speed)]))
  expect close_frames_of([course], small_grid, 110, bytes).map(frame => frame.last) == last_minutes
}
