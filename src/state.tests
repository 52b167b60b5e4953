// These tests break each rule on purpose. The routes never do, so nothing else would notice if a
// rule were weakened.
import ./grid { Area, CellMeters, Grid }
import ./opinion { Belief, Mark, Weight }
import ./planning/common { Plan }
import ./samples { boat_with }
import ./search { Scenario }

fn open_search(edit state: State, id: Str, lead: Str, name: Str = "Unit 412") {
  search = Search {
    name,
    grid: Grid { columns: 1, rows: 1, cell_meters: 100 },
    scenarios: [Scenario { name: "bottom", drifts: false }],
  }

  state.searches.put(id, Private(id, search))
  state.seats.put((id, lead), :lead)
}

fn seal(edit state: State, author: Str, weight: Weight = 1) {
  mark = Mark { area: Area { west: 0, east: 0, south: 0, north: 0 } }
  opinion = Opinion { beliefs: [Belief { scenario: "bottom", weight, marks: [mark] }] }
  state.opinions.put(("s", author), Private(author, opinion))
}

// Ann leads search "s", and Bo is a pilot who has given an opinion.
fn collecting() -> State {
  var state = State {}
  open_search(edit state, "s", "ann")
  state.seats.put(("s", "bo"), :pilot)
  seal(edit state, "bo")
  state
}

fn State.allows(self, member: Str, make_edit: fn(edit State)) -> Bool {
  var after = copy self, tx = saved_state.fake_tx(member, Moment.epoch())
  make_edit(edit after)
  saved_state.run_rules(self, after, edit tx)
  tx.broken_rule is none
}

test "a search is opened or deleted by its lead, and never edited" {
  expect collecting().allows("ann", state => state.remove_search("s"))
  expect not collecting().allows("bo", state => state.searches.remove("s"))
  expect not collecting().allows("bo", state => open_search(edit state, "t", "ann"))
  expect not collecting().allows("ann", state => open_search(edit state, "s", "ann", "Renamed"))
}

test "only the lead chooses the team, though a pilot may leave it" {
  expect collecting().allows("ann", state => state.seats.put(("s", "cy"), :pilot))
  expect collecting().allows("bo", state => state.seats.remove(("s", "bo")))
  expect not collecting().allows("cy", state => state.seats.put(("s", "cy"), :pilot))
  expect not collecting().allows("bo", state => state.seats.put(("s", "bo"), :lead))
}

test "a member leads at most 50 searches, and a team has at most 50 seats" {
  (total, is_allowed) = each((50, true), (51, false))
  expect is_allowed == collecting().allows("ann", state => {
    for i in 1..total { open_search(edit state, "s{i}", "ann") }
  })

  expect is_allowed == collecting().allows("ann", state => {
    for i in 2..total { state.seats.put(("s", "pilot {i}"), :pilot) }
  })
}

test "a former pilot takes none of the seats" {
  var state = collecting()
  state.seats.remove(("s", "bo"))
  expect state.allows("ann", after => {
    for i in 1..50 { after.seats.put(("s", "pilot {i}"), :pilot) }
  })
}

test "only its author changes an opinion" {
  expect collecting().allows("bo", state => seal(edit state, "bo", 2))
  expect not collecting().allows("ann", state => seal(edit state, "bo", 2))
  expect not collecting().allows("ann", state => state.opinions.remove(("s", "bo")))
}

test "a search has at most 100 opinions" {
  (others, is_allowed) = each((99, true), (100, false))
  var full = collecting()
  for i in 1..others { seal(edit full, "pilot {i}") }
  expect is_allowed == full.allows("ann", state => seal(edit state, "ann"))
}

test "an opinion is deleted with its author's account, or with its search" {
  member = each("ann", "bo")
  var state = collecting(), tx = saved_state.fake_tx(member, Moment.epoch())
  state.remove_member(edit tx, member)
  expect state.opinions.size() == 0
}

fn put_map(edit state: State, cell_meters: CellMeters = 100) {
  map = SearchMap { grid: Grid { columns: 1, rows: 1, cell_meters }, layers: [] }
  if not state.maps.has("s") { state.pooled.put("s", 1) }
  state.maps.put("s", Private("s", map))
}

fn closed() -> State {
  var state = collecting()
  put_map(edit state)
  state
}

fn awaiting_map() -> State {
  var state = collecting()
  state.closing.put("s", ())
  state
}

test "no opinion is added or revised after closing" {
  before = each(awaiting_map(), closed())
  expect not before.allows("ann", state => seal(edit state, "ann"))
  expect not before.allows("bo", state => seal(edit state, "bo", 2))
}

test "only the lead closes the opinions, and they stay closed until there's a map" {
  expect collecting().allows("ann", state => state.closing.put("s", ()))
  expect not collecting().allows("bo", state => state.closing.put("s", ()))
  expect not awaiting_map().allows("ann", state => state.closing.remove("s"))
  expect awaiting_map().allows("ann", state => state.remove_search("s"))
  expect awaiting_map().allows("ann", state => {
    state.closing.remove("s")
    put_map(edit state)
  })
}

test "the lead closes a search for good, and only its team changes the map" {
  expect collecting().allows("ann", state => put_map(edit state))
  expect not collecting().allows("bo", state => put_map(edit state))
  expect closed().allows("bo", state => put_map(edit state, 200))
  expect not closed().allows("cy", state => put_map(edit state, 200))
  expect not closed().allows("ann", state => state.maps.remove("s"))
  expect closed().allows("ann", state => state.remove_search("s"))
}

test "opinions are counted as they're pooled, and the count never changes" {
  count: Int? = each(none, some(0), some(1), some(2))
  expect (count == 1) == awaiting_map().allows("ann", state => {
    put_map(edit state)
    if count is some(number) { state.pooled.put("s", number) } else { state.pooled.remove("s") }
  })

  expect not awaiting_map().allows("ann", state => state.pooled.put("s", 1))
  expect not closed().allows("ann", state => state.pooled.put("s", 2))
  expect not closed().allows("ann", state => state.pooled.remove("s"))
}

fn put_round(edit state: State, number: Int, drift_minutes: Int = 0) {
  plan = Plan { boat: boat_with(0), sweeps: [], home_minute: 0, chance: 0.0 }
  state.rounds.put(("s", number), Private("s", Round { drift_minutes, plan }))
}

fn at_round(current: Int) -> State {
  var state = closed()
  for number in 1..=current { put_round(edit state, number) }
  state
}

test "the lead opens rounds in order, and past rounds never change" {
  expect not collecting().allows("ann", state => put_round(edit state, 1))
  expect not awaiting_map().allows("ann", state => put_round(edit state, 1))
  expect at_round(2).allows("ann", state => put_round(edit state, 3))
  expect not at_round(2).allows("ann", state => put_round(edit state, 4))
  expect not at_round(2).allows("bo", state => put_round(edit state, 3))
  expect at_round(2).allows("bo", state => put_round(edit state, 2, 60))
  expect not at_round(2).allows("cy", state => put_round(edit state, 2, 60))
  expect not at_round(2).allows("ann", state => put_round(edit state, 1, 60))
  expect not at_round(2).allows("ann", state => state.rounds.remove(("s", 2)))
}

test "a search has at most 200 rounds" {
  expect at_round(199).allows("ann", state => put_round(edit state, 200))
  expect not at_round(200).allows("ann", state => put_round(edit state, 201))
}
