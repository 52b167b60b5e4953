// Reporting sweeps that found nothing.
import server/http { Request, Response, SignedIn }
import server/private_rows { Private }
import server/verbs { Verbs }
import ./access
import ./round { Report, RoundNumber }
import ./state { database }

pub fn add_routes(edit router: http.Router<Text>) {
  router.with(http.Options { max_body: 256 << 10, cpu: 5s }, group => {
    group.write("POST /searches/:id/rounds/:number/empty-sweeps", report_empty)
  })
}

fn report_empty(
  caller: SignedIn<Text>,
  request: Request,
  id: Str,
  number: RoundNumber,
  report: Report,
) -> Response {
  database.write(request, caller, (state, _) => {
    reporter = access.teammate(state, caller, id)
    state.check_round_is(id, number)
    var map = reporter.map(state), round = reporter.round(state, number)
    round.record(edit map, reporter.search(state), report)
    state.maps.put(id, Private(id, map))
    state.rounds.put((id, number), Private(id, round))
    http.empty(204)
  })
}
