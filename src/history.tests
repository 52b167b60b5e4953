import sim
import ./samples { any_area, any_flowing, forecast_of, small_grid, surface }
import ./search_map { Layer }

fn histories_within(room: Int, course: Course, looks: [Look]) -> List<(Size, List<Hit>)> {
  var histories = List<(Size, List<Hit>)>()
  each_history(course, looks, (parcel, hits) => histories.push((parcel, copy hits)), room)
  histories
}

test "taking squares in batches changes none of their hits" (_seed: sim.Seed) {
  layer = Layer { scenario: surface, cells: List.filled_by(12, _ => 2 - Sim.below(3)) }
  course = Course(layer, small_grid, forecast_of([any_flowing(30), any_flowing(30)]))
  looks = List.filled_by(1 + Sim.below(10), _ => Look { area: any_area(), minute: Sim.below(61) })
  expect histories_within(Sim.below(20), course, looks)
    == histories_within(most_hits, course, looks)
}
