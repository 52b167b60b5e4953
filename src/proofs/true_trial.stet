// Proves that a trial shows what the lead would get by sending its body. Nothing calls this code.
import server/http { SignedIn }
import ../map_routes
import ../round_routes { Conditions, TrialView }
import ../state { State }
import ./outcome { outcome }

// From round 1 until the last, any teammate's trial has the reply to opening the next round and the
// map that they'd then see, or else the same refusal.
pub fn trial_matches_opening(
  state: State,
  pilot: SignedIn<Text>,
  lead: SignedIn<Text>,
  id: Str,
  conditions: Conditions,
) -> ProofOnly<Bool> {
  proved require state.seats.has((id, pilot.id)) and state.seats.row((id, lead.id)) == :lead
  proved require state.maps.has(id) and state.current_round(id) < 200
  claim result

  tried = outcome(() => round_routes.trial_for(state, pilot, id, conditions))
  opened = outcome(() => {
    previous = state.current_round(id)
    prepared = round_routes.prepare(state, previous, lead, id, conditions)
    var after = copy state

    // allow(lost-edit): it's a dry run.
    round = round_routes.save_round(edit after, state, previous, lead, id, prepared)
    TrialView { round, map: map_routes.map_for(after, pilot, id, 0) }
  })

  proof_only(identical(tried, opened))
}
