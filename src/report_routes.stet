// Reporting sweeps that found nothing.
import error
import server/http { Request, Response, SignedIn }
import server/private_rows { Private }
import server/slots
import server/verbs { Verbs }
import ./access
import ./recording { is_recorded }
import ./report { Report, is_acceptable }
import ./round { RoundNumber }
import ./state { database, State }
import ./tracing { Tracing }

// It allows for a queue of the heaviest reports on one search.
const time_limit = 10m

pub fn add_routes(edit router: http.Router<Text>) {
  options = http.Options { max_body: 256 << 10, cpu: 5s, time_limit, memory: 768 << 20 }
  router.with(options, group => {
    group.write("POST /searches/:id/rounds/:number/empty-sweeps", report_empty)
  })
}

// Following the odds may be slow, so it's done on a snapshot, where it doesn't hold up other
// writers. Reports that are saved meanwhile change what's left for this one to find, so those on a
// search take turns to catch up and be saved.
fn report_empty(
  caller: SignedIn<Text>,
  request: Request,
  id: Str,
  number: RoundNumber,
  report: Report,
) -> Response {
  snapshot = database.state()
  first = request.compute(() => trace_report(snapshot.value, caller, id, number, report, none))

  // Someone who isn't on the team mustn't learn from the wait that the search exists.
  if first is none {
    return write_report(caller, request, id, number, report, none)
  }

  slots.run_when_free("reports on {id}", () => 1, time_limit, () => {
    latest = database.state()
    ready = request.compute(() => trace_report(latest.value, caller, id, number, report, first))
    write_report(caller, request, id, number, report, ready)
  }) else fail error.new(503, code: "busy")
}

fn write_report(
  caller: SignedIn<Text>,
  request: Request,
  id: Str,
  number: RoundNumber,
  report: Report,
  ready: Tracing?,
) -> Response {
  database.write(request, caller, (state, _) => {
    save_report(edit state, caller, id, number, report, ready)
    http.empty(204)
  })
}

// Returns none for a report that would be refused. That's left for the write to do, since a retry
// with the same idempotency key has to reach it to get its first reply.
pub fn trace_report(
  state: State,
  caller: SignedIn<Text>,
  id: Str,
  number: RoundNumber,
  report: Report,
  ready: Tracing?,
) -> Tracing? {
  if number != state.current_round(id) { return none }

  reporter = access.teammate(state, caller, id) catch _ { return none }
  search = reporter.search(state)
  round = reporter.round(state, number) catch _ { return none }
  recording.trace(round, reporter.map(state), search, report, ready) catch _ { none }
}

pub fn save_report(
  edit state: State,
  caller: SignedIn<Text>,
  id: Str,
  number: RoundNumber,
  report: Report,
  ready: Tracing?,
) {
  claim succeeds
    == ((old state).seats.has((id, caller.id))
      and number == (old state).current_round(id)
      and (old state).map_of(id) is not none
      and (old state).search_of(id) is some(search)
      and (old state).round_of(id, number) is some(round)
      and is_acceptable(report, search, round))

  claim if succeeds {
    (old state).map_of(id) is some(old_map)
      and (old state).round_of(id, number) is some(old_round)
      and state.map_of(id) is some(map)
      and state.round_of(id, number) is some(round)
      and is_recorded(report, old_map, old_round, map, round)
  }

  claim state.maps.differs_only_at(old state.maps, id)
  claim state.rounds.differs_only_at(old state.rounds, (id, number))

  reporter = access.teammate(state, caller, id)
  state.check_round_is(id, number)
  var map = reporter.map(state), round = reporter.round(state, number)
  recording.record(edit round, edit map, reporter.search(state), report, ready)
  state.maps.put(id, Private(id, map))
  state.rounds.put((id, number), Private(id, round))
}
