// A pilot's own sealed opinion. No route shows one to anyone else.
import error
import server/http { Request, Response, SignedIn }
import server/private_rows { Private }
import server/verbs { Verbs }
import ./access
import ./opinion { Opinion, is_about }
import ./state { database, State }

pub fn add_routes(edit router: http.Router<Text>) {
  router.read("GET /searches/:id/opinion", show)
  router.with(http.Options { max_body: 256 << 10 }, group => {
    // allow(mass-assignment): the pilot sets every field of their opinion.
    group.write("PUT /searches/:id/opinion", seal)
  })
}

fn show(caller: SignedIn<Text>, request: Request, id: Str) -> Opinion {
  database.read(request, state => opinion_for(state, caller, id))
}

pub fn opinion_for(state: State, caller: SignedIn<Text>, id: Str) -> Opinion {
  claim succeeds
    == (state.seats.has((id, caller.id)) and state.opinion_of(id, caller.id) is not none)
  claim if succeeds { state.opinion_of(id, caller.id) == result }

  error.found(access.teammate(state, caller, id).own_opinion(state))
}

fn seal(caller: SignedIn<Text>, request: Request, id: Str, opinion: Opinion) -> Response {
  database.write(request, caller, (state, tx) => {
    save_opinion(edit state, caller, tx.user_id, id, opinion)
    http.empty(204)
  })
}

// `author` is the change's user. That's the caller, but the proof of `State.rules` can't know it.
pub fn save_opinion(
  edit state: State,
  caller: SignedIn<Text>,
  author: Str,
  id: Str,
  opinion: Opinion,
) {
  // Until closing, a teammate's opinion is taken whenever it's about this search.
  claim succeeds
    == ((old state).seats.has((id, caller.id))
      and not (old state).closing.has(id)
      and not (old state).maps.has(id)
      and (old state).search_of(id) is some(search)
      and is_about(opinion, search))

  // It goes in its author's row, and nowhere else.
  claim if succeeds { state.opinion_of(id, author) == opinion }
  claim state.opinions.differs_only_at(old state.opinions, (id, author))
  claim identical(state, State { ..old state, opinions: state.opinions })

  search = access.teammate(state, caller, id).search(state)
  if state.is_closed(id) { fail error.conflict("opinions are closed", code: "closed") }
  opinion.check_against(search)
  state.opinions.put((id, author), Private(author, opinion))
}
