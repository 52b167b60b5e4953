// Opening, reading and deleting searches, and choosing their teams.
import error
import json { Json }
import server/http { Created, Reply, Request, Response, SignedIn }
import server/members { Member, Members }
import server/private_rows { Private }
import server/verbs { Verbs }
import ./access
import ./grid { Grid }
import ./search { Name, Scenarios, Search }
import ./state { database, State }

pub fn add_routes(edit router: http.Router<Text>) {
  router.write("POST /searches", open)
  router.read("GET /searches", list)
  router.read("GET /searches/:id", show)
  router.write("DELETE /searches/:id", delete)
  router.read("GET /searches/:id/pilots", list_pilots)
  router.write("POST /searches/:id/pilots", add_pilot)
  router.write("DELETE /searches/:id/pilots/:pilot", remove_pilot)
}

data NewSearch is Json { name: Name, grid: Grid, scenarios: Scenarios }

pub data SearchView {
  id: Text,
  name: Name,
  grid: Grid,
  scenarios: Scenarios,
  round: Int,
  opinion_count: Int?,
}

pub SearchView is Json { writes_null = true }

fn view(state: State, id: Str, search: Search) -> SearchView {
  SearchView {
    id,
    name: search.name,
    grid: search.grid,
    scenarios: search.scenarios,
    round: state.current_round(id),
    opinion_count: state.opinion_count(id),
  }
}

fn open(caller: SignedIn<Text>, request: Request, new: NewSearch) -> Response {
  search = Search { name: new.name, grid: new.grid, scenarios: new.scenarios }
  database.write(request, caller, (state, tx) => {
    id = tx.new_id()
    state.searches.insert(id, Private(id, search))
    state.seats.insert((id, tx.user_id), :lead)
    Created(view(state, id, search)).respond()
  })
}

type PageSize = Int where 1 <= it <= 200
pub data Wanted is http.Query { from: Text = "", limit: PageSize = 50 }
pub data SearchPage is Json { searches: List<SearchView>, next: Text? }

fn list(caller: SignedIn<Text>, request: Request, wanted: Wanted) -> SearchPage {
  database.read(request, state => searches_for(state, caller, wanted))
}

pub fn searches_for(state: State, caller: SignedIn<Text>, wanted: Wanted) -> SearchPage {
  seats = state.seats.all_with_key(it => it.member, caller.id)
  page = seats.page(wanted.from, wanted.limit, ((id, _), _) => Text(id))
  SearchPage { searches: page.items.map(id => search_for(state, caller, id)), next: page.next }
}

fn show(caller: SignedIn<Text>, request: Request, id: Str) -> SearchView {
  database.read(request, state => search_for(state, caller, id))
}

pub fn search_for(state: State, caller: SignedIn<Text>, id: Str) -> SearchView {
  claim succeeds == state.seats.has((id, caller.id))
  claim if succeeds and not state.maps.has(id) {
    result.opinion_count == state.opinions.count_in(:under(id))
  }

  claim if succeeds and state.maps.has(id) { result.opinion_count == state.pooled.row(id) }

  view(state, id, access.teammate(state, caller, id).search(state))
}

fn delete(caller: SignedIn<Text>, request: Request, id: Str) -> Response {
  database.write(request, caller, (state, _) => {
    _ = access.lead(state, caller, id)
    state.remove_search(id)
    http.empty(204)
  })
}

data NewPilot is Json { name: Text }

// A former pilot has no seat, and so no access, but their opinion still counts.
type ListedRole = lead | pilot | former

data PilotView is Json { id: Text, name: Text, role: ListedRole, has_opinion: Bool }
pub data TeamView is Json { pilots: List<PilotView> }

fn pilot_view(state: State, id: Str, member: Member) -> PilotView {
  role: ListedRole = match state.seats.get((id, member.id)) {
    some(:lead) => :lead
    some(:pilot) => :pilot
    none => :former
  }

  has_opinion = state.opinions.has((id, member.id))
  PilotView { id: member.id, name: member.name, role, has_opinion }
}

fn list_pilots(caller: SignedIn<Text>, request: Request, id: Str) -> TeamView {
  members = database.members()
  database.read(request, state => team_for(state, members.value, caller, id))
}

// The keys of the team's seats, and of its former pilots' opinions.
fn listed_keys(state: State, id: Str) -> List<(Text, Text)> {
  claim every author: Text {
    if state.opinions.has((id, author)) { result.has((id, author)) }
  }

  // The proof in proofs/secrecy.stet sees only the claims here, so it needs the whole list.
  claim result
    == state.seats.keys_in(:under(id))
      + state.opinions.keys_in(:under(id)).filter(key => not state.seats.has(key))

  former = state.opinions.keys_in(:under(id)).filter(key => not state.seats.has(key))
  state.seats.keys_in(:under(id)) + former
}

pub fn team_for(state: State, accounts: Members, caller: SignedIn<Text>, id: Str) -> TeamView {
  _ = access.teammate(state, caller, id)

  // A deleted account keeps its seat for a moment.
  listed = listed_keys(state, id).filter_map(((_, pilot)) => accounts.get(pilot))
  pilots = listed.map(member => pilot_view(state, id, member))
  TeamView { pilots: pilots.sorted_by(pilot => pilot.name[..]) }
}

// Everyone on the team can see the author of each opinion, unless that account is gone.
pub proof fn no_author_is_hidden(
  state: State,
  accounts: Members,
  caller: SignedIn<Text>,
  id: Str,
  author: Str,
) {
  require state.seats.has((id, caller.id)), state.opinions.has((id, author))
  claim if accounts.get(author) is some(member) {
    team_for(state, accounts, caller, id) returns team
      and any pilot in team.pilots { pilot.id == member.id and pilot.name == member.name }
  }

  if listed_keys(state, id) returns keys { prove keys.has((id, author)) }
}

fn add_pilot(caller: SignedIn<Text>, request: Request, id: Str, new: NewPilot) -> Response {
  database.write(request, caller, (state, tx) => {
    _ = access.lead(state, caller, id)
    member = error.check_field("name", tx.members.by_name(new.name), "isn't a member's name")
    if state.seats.has((id, member.id)) {
      fail error.conflict("they're already on the team", code: "on_team")
    }

    state.seats.insert((id, member.id), :pilot)
    Created(pilot_view(state, id, member)).respond()
  })
}

fn remove_pilot(caller: SignedIn<Text>, request: Request, id: Str, pilot: Str) -> Response {
  database.write(request, caller, (state, tx) => {
    access.teammate(state, caller, id).permit_removal(pilot)
    if not state.seats.has((id, pilot)) { fail error.not_found() }
    state.seats.remove((id, pilot))
    tx.withhold_stored_responses(pilot)
    http.empty(204)
  })
}
