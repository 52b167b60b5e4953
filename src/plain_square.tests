// A plain model of one cell's odds during a round, as a glider that's anywhere in its square with
// equal odds. It shares no logic with the server.
import ./grid { Area }

// A sweep, and the column and row where the square's center was at its minute.
pub data Pass { area: Area, center: (F64, F64), detected: F64 }

// The chance that every pass misses the glider.
pub fn chance_missed(passes: [Pass]) -> F64 {
  across = stretches(passes.flat_map(pass => edges(pass.area.west, pass.area.east, pass.center.0)))
  up = stretches(passes.flat_map(pass => edges(pass.area.south, pass.area.north, pass.center.1)))
  var chance = 0.0
  for (east, width) in across {
    for (north, height) in up {
      var missed = 1.0
      for pass in passes {
        if pass.covers(east, north) { missed *= 1.0 - pass.detected }
      }

      chance += width * height * missed
    }
  }

  chance
}

// Whether it passed over a glider that's this far from the square's center.
fn Pass.covers(self, east: F64, north: F64) -> Bool {
  F64(@area.west) - 0.5 < @center.0 + east < F64(@area.east) + 0.5
    and F64(@area.south) - 0.5 < @center.1 + north < F64(@area.north) + 0.5
}

fn edges(low: Int, high: Int, center: F64) -> List<F64> {
  [F64(low) - 0.5 - center, F64(high) + 0.5 - center]
}

// The middle and the length of each stretch that the edges cut a square's side into.
fn stretches(cuts: [F64]) -> List<(F64, F64)> {
  lines = (cuts.filter(cut => -0.5 < cut < 0.5) + [-0.5, 0.5]).sorted_by(line => line)
  List.filled_by(
    lines.size - 1,
    at => ((lines[at] + lines[at + 1]) / 2.0, lines[at + 1] - lines[at]),
  )
}
