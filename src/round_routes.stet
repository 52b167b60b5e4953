// Closing the opinions.
import error
import json { Json }
import server/http { Request, Response, SignedIn }
import server/private_rows { Private }
import server/verbs { Verbs }
import ./access
import ./currents { Period }
import ./drift
import ./search_map { SearchMap }
import ./state { database, State }

pub fn add_routes(edit router: http.Router<Text>) {
  router.with(http.Options { max_body: 2 << 20 }, group => {
    group.write("POST /searches/:id/close", close)
  })
}

data Conditions is Json { currents: List<Period> }

// The work may be long, so it's done on a snapshot, where it doesn't hold up other writers. It's
// saved only if what it started from hasn't changed.
fn close(caller: SignedIn<Text>, request: Request, id: Str, conditions: Conditions) -> Response {
  snapshot = database.state()
  prepared = request.compute(() => prepare(snapshot.value, caller, id, conditions))
  database.write(request, caller, (state, _) => {
    _ = access.lead(state, caller, id)
    map = prepared else fail error.conflict("opinions are closed", code: "closed")
    if not have_same_evidence(state, snapshot.value, id) {
      fail error.conflict("the search changed meanwhile, so try again", code: "changed")
    }

    state.maps.put(id, Private(id, map))
    http.empty(204)
  })
}

// Returns none if it's too late. The write refuses that, since a retry that has the same
// idempotency key has to reach it to get its first reply.
fn prepare(state: State, caller: SignedIn<Text>, id: Str, conditions: Conditions) -> SearchMap? {
  lead = access.lead(state, caller, id)
  if state.is_closed(id) { return none }
  currents.check_against(conditions.currents, lead.search(state))
  drift.drift(lead.pool_opinions(state), conditions.currents)
}

fn have_same_evidence(a: State, b: State, id: Str) -> Bool {
  a.maps.get(id) == b.maps.get(id)
    and a.opinions.all().under(id).values() == b.opinions.all().under(id).values()
}
