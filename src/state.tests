// These tests break each rule on purpose. The routes never do, so nothing else would notice if a
// rule were weakened.
import ./grid { Grid }
import ./search { Scenario }

fn open_search(edit state: State, id: Str, lead: Str, name: Str = "Unit 412") {
  search = Search {
    name,
    grid: Grid { columns: 1, rows: 1, cell_meters: 100 },
    scenarios: [Scenario { name: "bottom", drifts: false }],
  }

  state.searches.put(id, Private(id, search))
  state.seats.put((id, lead), :lead)
}

// Ann leads search "s", and Bo is a pilot on it.
fn collecting() -> State {
  var state = State {}
  open_search(edit state, "s", "ann")
  state.seats.put(("s", "bo"), :pilot)
  state
}

fn State.allows(self, member: Str, make_edit: fn(edit State)) -> Bool {
  var after = copy self, tx = saved_state.fake_tx(member, Moment.epoch())
  make_edit(edit after)
  saved_state.run_rules(self, after, edit tx)
  tx.broken_rule is none
}

test "a search is opened or deleted by its lead, and never edited" {
  expect collecting().allows("ann", state => state.remove_search("s"))
  expect not collecting().allows("bo", state => state.searches.remove("s"))
  expect not collecting().allows("bo", state => open_search(edit state, "t", "ann"))
  expect not collecting().allows("ann", state => open_search(edit state, "s", "ann", "Renamed"))
}

test "only the lead chooses the team, though a pilot may leave it" {
  expect collecting().allows("ann", state => state.seats.put(("s", "cy"), :pilot))
  expect collecting().allows("bo", state => state.seats.remove(("s", "bo")))
  expect not collecting().allows("cy", state => state.seats.put(("s", "cy"), :pilot))
  expect not collecting().allows("bo", state => state.seats.put(("s", "bo"), :lead))
}

test "a member leads at most 50 searches, and a team has at most 50 seats" {
  (total, is_allowed) = each((50, true), (51, false))
  expect is_allowed == collecting().allows("ann", state => {
    for i in 1..total { open_search(edit state, "s{i}", "ann") }
  })

  expect is_allowed == collecting().allows("ann", state => {
    for i in 2..total { state.seats.put(("s", "pilot {i}"), :pilot) }
  })
}
