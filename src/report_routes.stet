// Reporting sweeps that found nothing.
import error
import json { Json }
import server/http { Request, Response, SignedIn }
import server/private_rows { Private }
import server/verbs { Verbs }
import ./access
import ./round { OtherSweep, RoundNumber }
import ./state { database }

// Other writers wait while a report updates the map, so a longer one has to be sent in parts.
const max_report_size = 200

pub fn add_routes(edit router: http.Router<Text>) {
  router.with(http.Options { max_body: 256 << 10, cpu: 5s }, group => {
    group.write("POST /searches/:id/rounds/:number/empty-sweeps", report_empty)
  })
}

// `proposed` has the numbers of sweeps that were made as the round proposed them.
data Report is Json { proposed: List<Int> = [], other: List<OtherSweep> = [] }

fn report_empty(
  caller: SignedIn<Text>,
  request: Request,
  id: Str,
  number: RoundNumber,
  report: Report,
) -> Response {
  database.write(request, caller, (state, _) => {
    reporter = access.teammate(state, caller, id)
    state.check_round_is(id, number)
    size = report.proposed.size + report.other.size
    error.check(1 <= size <= max_report_size, "a report has 1 to {max_report_size} sweeps")

    search = reporter.search(state)
    var map = reporter.map(state), round = reporter.round(state, number)
    for sweep in report.proposed { round.record_proposed(edit map, sweep) }
    for sweep in report.other {
      sweep.check_against(search)
      round.record_other(edit map, sweep)
    }

    state.maps.put(id, Private(id, map))
    state.rounds.put((id, number), Private(id, round))
    http.empty(204)
  })
}
