// Proves that replies don't depend on what another pilot's opinion says, except through the pool
// that closing saves. Each proof answers a request twice, with one opinion swapped in between.
//
// Nothing calls this code. Add a proof for each new route that shows stored data.
import error
import server/http { SignedIn }
import server/members { Members }
import server/private_rows { Private }
import ../map_routes
import ../opinion { Opinion }
import ../opinion_routes
import ../report { Report }
import ../report_routes
import ../round { RoundNumber }
import ../round_routes { Conditions }
import ../search_routes { Wanted }
import ../state { State }
import ./outcome { outcome }

// Something else that one pilot might have written.
pub data Swap { search: Text, author: Text, opinion: Opinion }

// The team may know who has given an opinion, so this only replaces one.
fn swapped(state: State, swap: Swap) -> State {
  var other = copy state
  key = (swap.search, swap.author)
  if other.opinions.has(key) { other.opinions.put(key, Private(swap.author, swap.opinion)) }
  other
}

// Whether the swap makes no difference to an answer, or to a refusal.
fn is_hidden_from<T>(
  state: State,
  swap: Swap,
  answer: fn(State) -> T fails error.Error,
) -> ProofOnly<Bool> fails nothing {
  other = swapped(state, swap)
  here = outcome(() => answer(state))
  there = outcome(() => answer(other))
  proof_only(identical(here, there))
}

pub fn hidden_from_searches(
  state: State,
  swap: Swap,
  caller: SignedIn<Text>,
  wanted: Wanted,
) -> ProofOnly<Bool> {
  claim result

  is_hidden_from(state, swap, world => search_routes.searches_for(world, caller, wanted))
}

pub fn hidden_from_search(
  state: State,
  swap: Swap,
  caller: SignedIn<Text>,
  id: Str,
) -> ProofOnly<Bool> {
  claim result

  is_hidden_from(state, swap, world => search_routes.search_for(world, caller, id))
}

pub fn hidden_from_team(
  state: State,
  swap: Swap,
  caller: SignedIn<Text>,
  id: Str,
  accounts: Members,
) -> ProofOnly<Bool> {
  claim result

  // The list of pilots walks the opinions' keys, which a swap leaves as they were.
  other = swapped(state, swap)
  (here, there) = (state.opinions.keys_in(:under(id)), other.opinions.keys_in(:under(id)))
  prove every key in here { other.opinions.has(key) and there.has(key) }
  prove every key in there { state.opinions.has(key) and here.has(key) }
  proof same_members_sorted(here, there, (a, b) => a < b)

  is_hidden_from(state, swap, world => search_routes.team_for(world, accounts, caller, id))
}

pub fn hidden_from_own_opinion(
  state: State,
  swap: Swap,
  caller: SignedIn<Text>,
  id: Str,
) -> ProofOnly<Bool> {
  claim result

  if caller.id == swap.author { return proof_only(true) }
  is_hidden_from(state, swap, world => opinion_routes.opinion_for(world, caller, id))
}

pub fn hidden_from_map(
  state: State,
  swap: Swap,
  caller: SignedIn<Text>,
  id: Str,
  minute: Int,
) -> ProofOnly<Bool> {
  claim result

  is_hidden_from(state, swap, world => map_routes.map_for(world, caller, id, minute))
}

pub fn hidden_from_round(
  state: State,
  swap: Swap,
  caller: SignedIn<Text>,
  id: Str,
  number: RoundNumber,
) -> ProofOnly<Bool> {
  claim result

  is_hidden_from(state, swap, world => round_routes.round_for(world, caller, id, number))
}

pub fn hidden_from_trial(
  state: State,
  swap: Swap,
  caller: SignedIn<Text>,
  id: Str,
  conditions: Conditions,
) -> ProofOnly<Bool> {
  claim result

  is_hidden_from(state, swap, world => round_routes.trial_for(world, caller, id, conditions))
}

pub fn hidden_from_sealing(
  state: State,
  swap: Swap,
  caller: SignedIn<Text>,
  id: Str,
  opinion: Opinion,
) -> ProofOnly<Bool> {
  claim result

  is_hidden_from(state, swap, world => {
    var after = copy world

    // allow(lost-edit): it's a dry run, of which only the refusal matters.
    opinion_routes.save_opinion(edit after, caller, caller.id, id, opinion)
  })
}

// Nor does the swap change the map or the round that a report saves.
pub fn hidden_from_report(
  state: State,
  swap: Swap,
  caller: SignedIn<Text>,
  id: Str,
  number: RoundNumber,
  report: Report,
) -> ProofOnly<Bool> {
  claim result

  is_hidden_from(state, swap, world => {
    var after = copy world
    ready = report_routes.trace_report(world, caller, id, number, report, none)
    report_routes.save_report(edit after, caller, id, number, report, ready)
    (after.maps, after.rounds)
  })
}

// Only the first round is planned from the opinions, and only once they're closed.
pub fn hidden_from_other_planning(
  state: State,
  swap: Swap,
  caller: SignedIn<Text>,
  id: Str,
  previous: Int,
  conditions: Conditions,
) -> ProofOnly<Bool> {
  claim result

  if state.closing.has(id) and not state.maps.has(id) { return proof_only(true) }
  is_hidden_from(
    state,
    swap,
    world => round_routes.prepare(world, previous, caller, id, conditions),
  )
}

// The lead can't probe the opinions with conditions that are refused, and leave the search open.
pub fn hidden_from_closing(
  state: State,
  swap: Swap,
  caller: SignedIn<Text>,
  id: Str,
  conditions: Conditions,
) -> ProofOnly<Bool> {
  claim result

  is_hidden_from(state, swap, world => {
    var after = copy world

    // allow(lost-edit): it's a dry run.
    round_routes.close_opinions(edit after, caller, id, conditions)
    after.is_closed(id)
  })
}

// Nor does a refusal to plan the first round give anything away.
pub fn hidden_from_refused_planning(
  state: State,
  swap: Swap,
  caller: SignedIn<Text>,
  id: Str,
  conditions: Conditions,
) -> ProofOnly<Bool> {
  claim result

  is_hidden_from(
    state,
    swap,
    world => round_routes.prepare(world, 0, caller, id, conditions) is none,
  )
}
