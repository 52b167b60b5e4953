// Opening, trying out and reading rounds. Closing the opinions opens the first.
import error
import json { Json }
import server/http { Created, Reply, Request, Response, SignedIn }
import server/private_rows { Private }
import server/verbs { Verbs }
import ./access
import ./boat { Boat }
import ./currents { Period }
import ./forecast { Forecast }
import ./grid { Cell }
import ./map_routes { MapView }
import ./pooling { is_pool_of }
import ./round { OtherSweep, Round, RoundNumber, is_opened_from, open_round }
import ./search { Search }
import ./search_map { Layer, SearchMap }
import ./state { database, max_rounds, State }

pub fn add_routes(edit router: http.Router<Text>) {
  router.read("GET /searches/:id/rounds/:number", show)
  router.with(http.Options { max_body: 2 << 20, time_limit: 5m, memory: 768 << 20 }, group => {
    group.read("POST /searches/:id/trial", try_out)
    group.write("POST /searches/:id/close", close)
    group.write("POST /searches/:id/rounds/:number/next", open_next)
  })
}

pub data Conditions is Json { currents: List<Period>, forecast: List<Period> = [], boat: Boat }

fn Conditions.as_forecast(self) -> Forecast { Forecast { periods: Frozen.of(@forecast) } }

fn Conditions.check_against(self, search: Search, layers: [Layer]) {
  currents.check_against(@currents, search, layers)
  @boat.check_against(search)
  @as_forecast().check_against(search, layers, @currents, @boat)
}

fn Conditions.open_from(self, map: SearchMap) -> (SearchMap, Round) {
  open_round(map, @currents, @as_forecast(), @boat)
}

// The opinions are closed in a change of their own, before they're pooled. That's the opposite of
// the order that `request.compute` asks for, so the request may fail with the search closed and no
// round open. Sending it again then finishes the job.
fn close(caller: SignedIn<Text>, request: Request, id: Str, conditions: Conditions) -> Response {
  database.change(caller, (state, _) => close_opinions(edit state, caller, id, conditions))
  open_after(0, caller, request, id, conditions)
}

// It does nothing if they're closed already, so that a retry gets through.
pub fn close_opinions(edit state: State, caller: SignedIn<Text>, id: Str, conditions: Conditions) {
  claim if succeeds { state.is_closed(id) }
  claim state.closing.differs_only_at(old state.closing, id)
  claim identical(state, State { ..old state, closing: state.closing })

  lead = access.lead(state, caller, id)
  if state.is_closed(id) { return }

  conditions.check_against(lead.search(state), [])
  if state.opinions.count_under(id) == 0 { fail no_opinions() }
  state.closing.insert(id, ())
}

// The path names the round that's ending, so a request that's sent twice can't drift the map twice.
fn open_next(
  caller: SignedIn<Text>,
  request: Request,
  id: Str,
  number: RoundNumber,
  conditions: Conditions,
) -> Response {
  open_after(number, caller, request, id, conditions)
}

// The work may be long, so it's done on a snapshot, where it doesn't hold up other writers. It's
// saved only if what it started from hasn't changed.
fn open_after(
  previous: Int,
  caller: SignedIn<Text>,
  request: Request,
  id: Str,
  conditions: Conditions,
) -> Response {
  snapshot = database.state()
  prepared = request.compute(() => prepare(snapshot.value, previous, caller, id, conditions))
  database.write(request, caller, (state, _) => {
    Created(save_round(edit state, snapshot.value, previous, caller, id, prepared)).respond()
  })
}

spec fn is_starting_map(start: SearchMap, state: State, id: Str) -> Bool {
  if state.maps.has(id) { return state.map_of(id) == start }
  state.search_of(id) is some(search) and is_pool_of(start, search, state.opinions_on(id))
}

// Returns none unless opinions are closed and `previous` is the current round. That's left for the
// write to refuse, since a retry with the same idempotency key has to reach it to get its first
// reply.
pub fn prepare(
  state: State,
  previous: Int,
  caller: SignedIn<Text>,
  id: Str,
  conditions: Conditions,
) -> (SearchMap, Round)? {
  claim if succeeds {
    (result is not none) == (state.is_closed(id) and state.current_round(id) == previous)
  }

  // The first round starts from the pool of all the sealed opinions, and each later one from the
  // saved map, with its sweeps.
  claim if succeeds and result is some((map, round)) {
    any start: SearchMap {
      is_starting_map(start, state, id)
        and is_opened_from(
          start,
          conditions.currents,
          conditions.as_forecast(),
          conditions.boat,
          map,
          round,
        )
    }
  }

  // The round keeps the request's forecast, which lasts from the boat's minutes to a week.
  claim if succeeds and result is some((_, round)) {
    minutes = conditions.forecast.sum(period => period.minutes)
    identical(round.forecast.periods.value, conditions.forecast)
      and (conditions.forecast.size == 0 or conditions.boat.minutes <= minutes <= 10_080)
  }

  lead = access.lead(state, caller, id)
  if not state.is_closed(id) or state.current_round(id) != previous { return none }

  conditions.check_against(lead.search(state), saved_layers(state, lead, id))
  conditions.open_from(starting_map(state, lead, id))
}

fn saved_layers(state: State, viewer: access.Teammate, id: Str) -> List<Layer> {
  if state.maps.has(id) { viewer.map(state).layers } else { [] }
}

fn starting_map(state: State, lead: access.Teammate, id: Str) -> SearchMap {
  proved require state.is_closed(lead.search_id())

  if state.maps.has(id) { return lead.map(state) }

  // The last author may have deleted their account since closing.
  if state.opinions.count_under(id) == 0 { fail no_opinions() }
  lead.pool_opinions(state)
}

fn no_opinions() -> error.Error {
  error.conflict("nobody has given an opinion", code: "no_opinions")
}

pub fn save_round(
  edit state: State,
  snapshot: State,
  previous: Int,
  caller: SignedIn<Text>,
  id: Str,
  prepared: (SearchMap, Round)?,
) -> RoundView {
  claim if succeeds {
    prepared is some((map, round))
      and state.map_of(id) == map
      and identical(state.round_of(id, previous + 1), some(round))
  }

  // The first round records how many opinions it was planned from.
  claim if succeeds and not snapshot.maps.has(id) {
    state.opinion_count(id) == snapshot.opinions_on(id).size
  }

  // If nothing has changed, the lead isn't refused.
  claim if identical(old state, snapshot)
      and snapshot.seats.row((id, caller.id)) == :lead
      and snapshot.current_round(id) == previous
      and prepared is not none {
    succeeds
  }

  // No report that arrived during the planning is lost, and no deleted opinion is pooled.
  claim if succeeds {
    (old state).opinions_on(id) == snapshot.opinions_on(id)
      and (old state).map_of(id) == snapshot.map_of(id)
  }

  _ = access.lead(state, caller, id)
  state.check_round_is(id, previous)
  (map, round) = prepared else fail changed_meanwhile()
  if not have_same_evidence(state, snapshot, id) { fail changed_meanwhile() }

  if not state.maps.has(id) { state.pooled.put(id, state.opinions.count_under(id)) }
  state.closing.remove(id)
  state.maps.put(id, Private(id, map))
  state.rounds.insert((id, previous + 1), Private(id, round))
  view(previous + 1, round)
}

fn have_same_evidence(a: State, b: State, id: Str) -> Bool {
  a.maps.get(id) == b.maps.get(id)
    and a.opinions.all().under(id).values() == b.opinions.all().under(id).values()
}

fn changed_meanwhile() -> error.Error {
  error.conflict("the search changed meanwhile, so try again", code: "changed")
}

pub data TrialView is Json { round: RoundView, map: MapView }

// It's a POST for the sake of its body, but a `read`, so it can't save anything.
fn try_out(caller: SignedIn<Text>, request: Request, id: Str, conditions: Conditions) -> TrialView {
  database.read(request, state => trial_for(state, caller, id, conditions))
}

// A trial only starts from a saved map, and never from the opinions, so there's none of round 1.
pub fn trial_for(
  state: State,
  caller: SignedIn<Text>,
  id: Str,
  conditions: Conditions,
) -> TrialView {
  // Only the team gets one, and only of a round from the second to the last that could open.
  claim if succeeds {
    state.seats.has((id, caller.id))
      and state.map_of(id) is not none
      and result.round.number == state.current_round(id) + 1
      and result.round.number <= 200
  }

  viewer = access.teammate(state, caller, id)
  conditions.check_against(viewer.search(state), saved_layers(state, viewer, id))
  number = state.current_round(id) + 1
  if number > max_rounds {
    fail error.conflict("this search can't have another round", code: "too_many_rounds")
  }

  (map, round) = conditions.open_from(viewer.map(state))
  TrialView { round: view(number, round), map: map_routes.view(map) }
}

data SweepView {
  number: Int,
  cell: Cell,
  equipment: Text,
  start_minute: Int,
  end_minute: Int,
  is_reported: Bool,
}

pub data RoundView is Json {
  number: Int,
  drift_minutes: Int,
  forecast_minutes: Int,
  boat: Boat,
  sweeps: List<SweepView>,
  home_minute: Int,
  chance: F64,
  other_sweeps: List<OtherSweep>,
}

fn show(caller: SignedIn<Text>, request: Request, id: Str, number: RoundNumber) -> RoundView {
  database.read(request, state => round_for(state, caller, id, number))
}

pub fn round_for(state: State, caller: SignedIn<Text>, id: Str, number: RoundNumber) -> RoundView {
  view(number, access.teammate(state, caller, id).round(state, number))
}

fn view(number: Int, round: Round) -> RoundView {
  // The team is shown the voyage that fits, under the numbers that a report uses.
  claim result.boat == round.plan.boat and result.home_minute == round.plan.home_minute
  claim result.sweeps.size == round.plan.sweeps.size
  claim every at, sweep in round.plan.sweeps {
    shown = result.sweeps[at]
    shown.number == at + 1
      and shown.cell == sweep.cell
      and round.plan.boat.equipment.get(sweep.equipment)?.name == shown.equipment
      and (shown.start_minute, shown.end_minute) == (sweep.start_minute, sweep.end_minute)
      and shown.is_reported == round.reported.has(shown.number)
  }

  (plan, reported) = (round.plan, Set.of(round.reported))
  var sweeps = List<SweepView>()
  for at, sweep in plan.sweeps {
    sweeps.push(SweepView {
      number: at + 1,
      cell: sweep.cell,
      equipment: plan.boat.equipment[sweep.equipment].name,
      start_minute: sweep.start_minute,
      end_minute: sweep.end_minute,
      is_reported: reported.has(at + 1),
    })
  }

  RoundView {
    number,
    drift_minutes: round.drift_minutes,
    forecast_minutes: round.forecast.minutes(),
    boat: plan.boat,
    sweeps,
    home_minute: plan.home_minute,
    chance: plan.chance,
    other_sweeps: round.other_sweeps.map(sweep => OtherSweep {
      ..sweep,
      minute: sweep.minute_made(),
    }),
  }
}
