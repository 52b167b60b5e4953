// Who may see and do what. Handlers look inside rows only through these functions.
import error
import server/http { SignedIn }
import server/private_rows { Private, Reader }
import ./opinion { Opinion }
import ./pooling
import ./round { Round }
import ./search { Search }
import ./search_map { SearchMap }
import ./state { Role, State }

// A signed-in member who is on one search's team.
pub check Teammate { team: Reader, member: Text, role: Role }

pub spec fn Teammate.search_id(self) -> Text { @team.owner }

// Anyone who isn't on the team gets 404, as if the search didn't exist.
pub fn teammate(state: State, caller: SignedIn<Text>, id: Str) -> Teammate {
  claim succeeds == state.seats.has((id, caller.id))
  claim if succeeds { result.team.owner == id and result.member == caller.id }

  role = error.found(state.seats.get((id, caller.id)))
  Teammate { team: private_rows.read_as(id), member: caller.id, role }
}

pub fn lead(state: State, caller: SignedIn<Text>, id: Str) -> Teammate {
  viewer = teammate(state, caller, id)
  if viewer.role is not :lead { fail only_the_lead() }
  viewer
}

fn only_the_lead() -> error.Error {
  error.forbidden("only the lead may do that", code: "lead_only")
}

// The lead may remove any pilot, and a pilot may leave.
pub fn Teammate.permit_removal(self, member: Str) {
  match (@role, member == @member) {
    (:lead, true) => fail error.conflict("the lead can't leave the search", code: "is_lead")
    (:pilot, false) => fail only_the_lead()
    (:lead, false) | (:pilot, true) => {}
  }
}

pub fn Teammate.search(self, state: State) -> Search {
  state.searches.get(@team.owner)?.read(@team) else panic("a seat belongs to a search")
}

pub fn Teammate.own_opinion(self, state: State) -> Opinion? {
  claim before private_rows.read_as(owner) { owner == @member }

  state.opinions.get((@team.owner, @member))?.read(private_rows.read_as(@member))
}

// The only place where other pilots' opinions are unsealed. Nothing but their pool comes out,
// not even a refusal.
pub fn Teammate.pool_opinions(self, state: State) -> SearchMap fails nothing {
  // While opinions can still change, even the time that some work on them takes would say too much.
  proved require state.is_closed(@team.owner)
  claim state.search_of(@team.owner) is some(search)
    and pooling.is_pool_of(result, search, state.opinions_on(@team.owner))

  // Nobody is left out, even if they're no longer on the team.
  claim every author: Text {
    if state.opinion_of(@team.owner, author) is some(opinion) {
      state.opinions_on(@team.owner).has(opinion)
    }
  }

  sealed = state.opinions.all().under(@team.owner).values()
  opinions: List<Opinion> = sealed.map(row => {
    row.read(private_rows.read_as(row.owner)) else panic("a row's owner can read it")
  })

  pooling.pool(@search(state), opinions)
}

pub fn Teammate.map(self, state: State) -> SearchMap {
  state.maps.get(@team.owner)?.read(@team)
    else fail error.conflict("there's no map until closing opens round 1", code: "sealed")
}

pub fn Teammate.round(self, state: State, number: Int) -> Round {
  error.found(state.rounds.get((@team.owner, number))?.read(@team))
}
