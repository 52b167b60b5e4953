// Where the Glider Went: pools pilots' sealed opinions about a lost glider into a search map.
//
// The server. accounts.stet and the modules named *_routes are the API. state.stet has the stored
// data, access.stet says who may see it, and join_code.stet who may sign up. The rest is pure.
//
// What a team sends. That's in search.stet, grid.stet, opinion.stet, currents.stet, forecast.stet,
// boat.stet and report.stet, each with its checks.
//
// The map. search_map.stet holds the odds, and pooling.stet makes them from the opinions. As
// round.stet opens a round, drift.stet moves them along the paths that track.stet follows, with
// axis.stet, water.stet and whirl.stet.
//
// A forecast. swarm.stet follows each cell's square through it, history.stet lists the sweeps that
// pass over a square, and swath.stet works out what those leave of it.
//
// Plans. voyage.stet keeps the sweeps within the boat's minutes, and planning/ proposes them:
// - planner.stet chooses between the two planners, and common.stet has what they share.
// - still_planner.stet is for odds that stay put during the round.
// - moving_planner.stet is for odds that a forecast moves. quarry.stet has those that the boat
//   could detect, and outlook.stet shows where they'll be. pursuit.stet tries out voyages, with
//   sketch.stet for what each has left, and sortie.stet finds the best single sweep.
//
// Reports. recording.stet takes one in. tracing.stet finds what each of its sweeps covered, as
// cover.stet describes, and empty_sweep.stet then lowers those odds.
//
// Proofs. Most are beside their code. In proofs/, secrecy.stet shows that replies give no opinion
// away, and true_trial.stet that a trial shows the round that would open. Both compare replies by
// outcome.stet. equal_say.stet shows that every pilot has an equal say.

import cores
import settings
import system
import server/account
import server/auth
import server/config
import server/http
import server/members
import server/private_rows
import server/saved_state
import server/slots
import ./access
import ./accounts
import ./empty_sweep
import ./join_code
import ./map_routes
import ./opinion_routes
import ./proofs/secrecy
import ./proofs/true_trial
import ./recording
import ./report_routes
import ./round_routes
import ./search_routes
import ./state { database }

// Only these functions can unlock a Private row.
claim never uses private_rows.read_as except [
  access.teammate,
  access.Teammate.own_opinion,
  access.Teammate.pool_opinions,
]

// An opinion only comes out in its author's own GET, or in the pool at closing.
claim never uses access.Teammate.own_opinion except [opinion_routes.show]
claim never uses access.Teammate.pool_opinions except [round_routes.prepare]
claim never uses round_routes.prepare except [round_routes.open_after]

// A sweep only reaches a map as part of a report, which its round records.
claim never uses empty_sweep.after_empty_sweep except [recording.record]
claim never uses recording.record except [report_routes.save_report]

// Every kind of sign-up with a password goes through this function of the library.
claim never uses account.sign_up_with_rules except [accounts.join]

fn add_routes(edit router: http.Router<Text>) {
  accounts.add_routes(edit router)
  search_routes.add_routes(edit router)
  opinion_routes.add_routes(edit router)
  round_routes.add_routes(edit router)
  report_routes.add_routes(edit router)
  map_routes.add_routes(edit router)
  router.health("/healthz", () => true)
}

fn sign_in(request: http.SignInRequest) -> auth.SignIn<Text> {
  members.identify_caller(request, database.members())
}

// HOSTS lists the names that the server answers to, DATA is the folder for its data, and JOIN_CODE
// is what a sign-up has to send.
fn main() {
  system.private_file_modes()  // so that this machine's other users can't read what it saves
  host = settings.host("HOST") else "127.0.0.1"
  port = settings.port("PORT") else 8080
  code = join_code.from_settings()

  http_config = http.Config {
    max_body: 65_536,
    logged_params: ["id"],  // The log shows each write's :id, so it mustn't be a secret.
  }

  // Check the settings first, since opening the data may upgrade it, and that can't be undone.
  http_config.validate(host)
  with saved_state.Store = database.open(),
      settings.Given = settings.give(code),
      slots.Slots = slots.SlotTable.new() {
    // Up to four cores serve requests. They share what's provided above, and each has its own
    // copy of anything that's created inside this call.
    cores.each(config.core_count(port), _ => {
      http.serve(
        host,
        port,
        http_config,
        sign_in,
        http.coded_errors,
        add_routes,
        store: database.upkeep(),
      )
    })
  }
}
