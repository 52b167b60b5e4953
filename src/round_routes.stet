// Opening and reading rounds. Closing the opinions opens the first.
import error
import json { Json }
import server/http { Created, Reply, Request, Response, SignedIn }
import server/private_rows { Private }
import server/verbs { Verbs }
import ./access
import ./boat { Boat }
import ./currents { Period }
import ./grid { Cell }
import ./round { OtherSweep, Round, RoundNumber, open_round }
import ./search_map { SearchMap }
import ./state { database, State }

pub fn add_routes(edit router: http.Router<Text>) {
  router.read("GET /searches/:id/rounds/:number", show)
  router.with(http.Options { max_body: 2 << 20, time_limit: 2m }, group => {
    group.write("POST /searches/:id/close", close)
    group.write("POST /searches/:id/rounds/:number/next", open_next)
  })
}

data Conditions is Json { currents: List<Period>, boat: Boat }

fn close(caller: SignedIn<Text>, request: Request, id: Str, conditions: Conditions) -> Response {
  open_after(0, caller, request, id, conditions)
}

// The path names the round that's ending, so a request that's sent twice can't drift the map twice.
fn open_next(
  caller: SignedIn<Text>,
  request: Request,
  id: Str,
  number: RoundNumber,
  conditions: Conditions,
) -> Response {
  open_after(number, caller, request, id, conditions)
}

// The work may be long, so it's done on a snapshot, where it doesn't hold up other writers. It's
// saved only if what it started from hasn't changed.
fn open_after(
  previous: Int,
  caller: SignedIn<Text>,
  request: Request,
  id: Str,
  conditions: Conditions,
) -> Response {
  snapshot = database.state()
  prepared = request.compute(() => prepare(snapshot.value, previous, caller, id, conditions))
  database.write(request, caller, (state, _) => {
    _ = access.lead(state, caller, id)
    state.check_round_is(id, previous)
    (map, round) = prepared else fail changed_meanwhile()
    if not have_same_evidence(state, snapshot.value, id) { fail changed_meanwhile() }

    state.maps.put(id, Private(id, map))
    state.rounds.insert((id, previous + 1), Private(id, round))
    Created(view(previous + 1, round)).respond()
  })
}

// Returns none if `previous` isn't the current round. That's left for the write to refuse, since a
// retry with the same idempotency key has to reach it to get its first reply.
fn prepare(
  state: State,
  previous: Int,
  caller: SignedIn<Text>,
  id: Str,
  conditions: Conditions,
) -> (SearchMap, Round)? {
  lead = access.lead(state, caller, id)
  if state.current_round(id) != previous { return none }

  search = lead.search(state)
  currents.check_against(conditions.currents, search)
  conditions.boat.check_against(search)
  map = if state.is_closed(id) { lead.map(state) } else { lead.pool_opinions(state) }
  open_round(map, conditions.currents, conditions.boat)
}

fn have_same_evidence(a: State, b: State, id: Str) -> Bool {
  a.maps.get(id) == b.maps.get(id)
    and a.opinions.all().under(id).values() == b.opinions.all().under(id).values()
}

fn changed_meanwhile() -> error.Error {
  error.conflict("the search changed meanwhile, so try again", code: "changed")
}

data SweepView {
  number: Int,
  cell: Cell,
  equipment: Text,
  start_minute: Int,
  end_minute: Int,
  is_reported: Bool,
}

data RoundView is Json {
  number: Int,
  drift_minutes: Int,
  boat: Boat,
  sweeps: List<SweepView>,
  home_minute: Int,
  chance: F64,
  other_sweeps: List<OtherSweep>,
}

fn show(caller: SignedIn<Text>, request: Request, id: Str, number: RoundNumber) -> RoundView {
  database.read(
    request,
    state => view(number, access.teammate(state, caller, id).round(state, number)),
  )
}

fn view(number: Int, round: Round) -> RoundView {
  (plan, reported) = (round.plan, Set.of(round.reported))
  var sweeps = List<SweepView>()
  for at, sweep in plan.sweeps {
    sweeps.push(SweepView {
      number: at + 1,
      cell: sweep.cell,
      equipment: plan.boat.equipment[sweep.equipment].name,
      start_minute: sweep.start_minute,
      end_minute: sweep.end_minute,
      is_reported: reported.has(at + 1),
    })
  }

  RoundView {
    number,
    drift_minutes: round.drift_minutes,
    boat: plan.boat,
    sweeps,
    home_minute: plan.home_minute,
    chance: plan.chance,
    other_sweeps: round.other_sweeps,
  }
}
