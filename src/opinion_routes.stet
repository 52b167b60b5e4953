// A pilot's own sealed opinion. No route shows one to anyone else.
import error
import server/http { Request, Response, SignedIn }
import server/private_rows { Private }
import server/verbs { Verbs }
import ./access
import ./opinion { Opinion }
import ./state { database, State }

pub fn add_routes(edit router: http.Router<Text>) {
  router.read("GET /searches/:id/opinion", show)
  router.with(http.Options { max_body: 256 << 10 }, group => {
    // allow(mass-assignment): the pilot sets every field of their opinion.
    group.write("PUT /searches/:id/opinion", seal)
  })
}

fn show(caller: SignedIn<Text>, request: Request, id: Str) -> Opinion {
  database.read(request, state => opinion_for(state, caller, id))
}

pub fn opinion_for(state: State, caller: SignedIn<Text>, id: Str) -> Opinion {
  claim succeeds
    == (state.seats.has((id, caller.id)) and state.opinion_of(id, caller.id) is not none)
  claim if succeeds { state.opinion_of(id, caller.id) == result }

  error.found(access.teammate(state, caller, id).own_opinion(state))
}

fn seal(caller: SignedIn<Text>, request: Request, id: Str, opinion: Opinion) -> Response {
  database.write(request, caller, (state, tx) => {
    search = access.teammate(state, caller, id).search(state)
    if state.is_closed(id) { fail error.conflict("opinions are closed", code: "closed") }
    opinion.check_against(search)
    state.opinions.put((id, tx.user_id), Private(tx.user_id, opinion))
    http.empty(204)
  })
}
