import sim
import ./samples { any_area, any_flowing, forecast_of, small_grid, surface }
import ./search_map { Layer }

fn histories_within(
  room: Int,
  course: Course,
  earlier: [Pass],
  new: [Pass],
) -> List<(Size, History)> {
  var histories = List<(Size, History)>()
  each_history(course, earlier, new, (parcel, history) => histories.push((parcel, history)), room)
  histories
}

fn any_passes(count: Int) -> List<Pass> {
  List.filled_by(count, _ => Pass { area: any_area(), minute: Sim.below(61), percent: 50 })
}

test "taking squares in batches changes none of their cuts" (_seed: sim.Seed) {
  layer = Layer { scenario: surface, cells: List.filled_by(12, _ => 2 - Sim.below(3)) }
  course = Course(layer, small_grid, forecast_of([any_flowing(30), any_flowing(30)]))
  (earlier, new) = (any_passes(Sim.below(4)), any_passes(1 + Sim.below(10)))
  expect histories_within(Sim.below(20), course, earlier, new)
    == histories_within(most_cuts, course, earlier, new)
}
