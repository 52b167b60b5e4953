// Opening and reading searches.
import json { Json }
import server/http { Created, Reply, Request, Response, SignedIn }
import server/private_rows { Private }
import server/verbs { Verbs }
import ./grid { Grid }
import ./search { Name, Scenarios, Search }
import ./state { database }

pub fn add_routes(edit router: http.Router<Text>) { router.write("POST /searches", open) }

data NewSearch is Json { name: Name, grid: Grid, scenarios: Scenarios }
data SearchView is Json { id: Text, name: Name, grid: Grid, scenarios: Scenarios }

fn open(caller: SignedIn<Text>, request: Request, new: NewSearch) -> Response {
  NewSearch { name, grid, scenarios } = new
  database.write(request, caller, (state, tx) => {
    id = tx.new_id()
    state.searches.insert(id, Private(id, Search { name, grid, scenarios }))
    Created(SearchView { id, name, grid, scenarios }).respond()
  })
}
