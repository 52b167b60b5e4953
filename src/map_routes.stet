// The search map, as probabilities.
import json { Json }
import url
import server/http { Request, SignedIn }
import server/verbs { Verbs }
import ./access
import ./grid { Cell, Grid }
import ./search { check_input }
import ./search_map { Mass, SearchMap }
import ./state { database, State }

const likeliest_count = 10

pub fn add_routes(edit router: http.Router<Text>) {
  router.with(http.Options { time_limit: 2m }, group => group.read("GET /searches/:id/map", show))
}

data When is http.Query { minute: Int = 0 }

data LikelyCell { cell: Cell, probability: F64 }
data ScenarioView { name: Text, probability: F64, off_grid: F64, rows: List<List<F64>> }

pub data MapView is Json {
  likeliest: List<LikelyCell>,
  rows: List<List<F64>>,
  scenarios: List<ScenarioView>,
}

fn show(caller: SignedIn<Text>, request: Request, id: Str, when: http.Later<When>) -> MapView {
  check_query_names(request)
  minute = when.read().minute
  database.read(request, state => map_for(state, caller, id, minute))
}

// The library ignores a name that it doesn't know, so a misspelled one would show minute 0.
fn check_query_names(request: Request) {
  for param in url.parse_query(request.target().cut('?').1 else "") {
    check_input(param.name == "minute", param.name, "isn't known, since the map only takes minute")
  }
}

pub fn map_for(state: State, caller: SignedIn<Text>, id: Str, minute: Int) -> MapView {
  // Only the team sees the map, and only once opinions are closed.
  claim if succeeds {
    state.seats.has((id, caller.id)) and state.map_of(id) is not none
  }

  // They see it at every minute of the current round's forecast, and at no other.
  claim if state.seats.has((id, caller.id)) and state.map_of(id) is not none {
    succeeds
      == (minute == 0
        or (state.round_of(id, state.current_round(id)) is some(round)
          and 0 <= minute <= round.forecast.periods.sum(period => period.minutes)))
  }

  viewer = access.teammate(state, caller, id)
  map = viewer.map(state)
  if minute == 0 { return view(map) }

  forecast = viewer.round(state, state.current_round(id)).forecast
  check_input(forecast.reaches(minute), "minute", "must be from 0 to the round's forecast_minutes")
  view(forecast.map_at(map, minute))
}

pub fn view(map: SearchMap) -> MapView {
  total = map.total()
  combined: List<Mass> =
    List.filled_by(map.grid.cell_count(), at => map.layers.sum(layer => layer.cells[at]))
  possible = List.filled_by(combined.size, at => at).filter(at => combined[at] > 0)
  ranked = possible.sorted_by(at => -combined[at])

  MapView {
    likeliest: ranked.first_items(likeliest_count).map(at => LikelyCell {
      cell: map.grid.cell_at(at),
      probability: probability(combined[at], total),
    }),
    rows: rows_of(combined, map.grid, total),
    scenarios: map.layers.map(layer => ScenarioView {
      name: layer.scenario.name,
      probability: probability(layer.total(), total),
      off_grid: probability(layer.off_grid(), total),
      rows: rows_of(layer.cells, map.grid, total),
    }),
  }
}

fn rows_of(cells: [Mass], grid: Grid, total: Int) -> List<List<F64>> {
  cells.chunks(grid.columns).map(row => row.map(mass => probability(mass, total)))
}

fn probability(mass: Int, total: Int) -> F64 { F64(mass) / F64(total) }
