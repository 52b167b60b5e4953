// The stored data, and the rules that every change to it has to pass.
import server/private_rows { Private }
import server/saved_state { Tx }
import server/store
import ./search { Search }

const max_searches_led = 50
const max_team_size = 50

pub type Role = lead | pilot

pub data SeatIndexes { member: store.Index<Text>, lead: store.Index<Text> }

pub SeatIndexes is store.Indexes<(Text, Text), Role> {
  fn add_keys(edit self, key: (Text, Text), role: Role) {
    (_, member) = key
    @member.add(member)
    if role is :lead { @lead.add(member) }
  }
}

// Every key begins with a search's id. A Private row can only be read through access.stet.
pub type State {
  pub searches: store.Table<Text, Private<Search>> = store.Table(),
  // Who is on each team, by search and member.
  pub seats: store.Table<(Text, Text), Role, store.InMemory, SeatIndexes> = store.Table(),
}

pub State is store.Tables

pub const database = saved_state.Database<State>.new()

fn State.is_lead(self, id: Str, member: Str) -> Bool { @seats.get((id, member)) is some(:lead) }

pub fn State.remove_search(edit self, id: Str) {
  State { searches: _, seats: _ } = self  // A new table won't compile until it's listed here.
  @searches.remove(id)
  _ = @seats.remove_range(:under(id))
}

// Deletes what a removed member leaves behind. The library calls it as that member.
pub fn State.remove_member(edit self, edit tx: Tx, _member_id: Str) {
  for (id, member) in @seats.all_with_key(it => it.member, tx.user_id).keys() {
    if @is_lead(id, member) { @remove_search(id) } else { @seats.remove((id, member)) }
  }
}

pub State is saved_state.Stored {
  keeps_members = true

  fn rules(before: State, after: State, edit tx: Tx) {
    State { searches: _, seats: _ } = after  // A new table won't compile until it's listed here.
    guard_teams(before, after, edit tx)
    guard_quotas(before, after, edit tx)
  }
}

fn guard_teams(before: State, after: State, edit tx: Tx) {
  // Opinions and maps only make sense on the grid and scenarios that they were made for.
  by_lead = after.searches.all_changes(before.searches, (id, was, now) => match (was, now) {
    (none, _) => after.is_lead(id, tx.user_id)
    (_, none) => before.is_lead(id, tx.user_id)
    else => false
  })

  tx.guard_rule("a search is opened or deleted by its lead, and never edited", by_lead)

  chosen_by_lead = after.seats.all_changes(before.seats, ((id, member), _, now) => {
    is_leaving = member == tx.user_id and now is none
    is_leaving or before.is_lead(id, tx.user_id) or not before.searches.has(id)
  })

  tx.guard_rule("only the lead chooses the team, though a pilot may leave it", chosen_by_lead)
}

fn guard_quotas(before: State, after: State, edit tx: Tx) {
  tx.guard_rule(
    "a member leads a limited number of searches",
    after.seats.count_by(it => it.lead, tx.user_id) <= max_searches_led,
    message: "You lead too many searches. Delete one first.",
  )

  tx.guard_rule(
    "a team has a limited size",
    after.seats.all_changes(
      before.seats,
      ((id, _), _, _) => after.seats.count_under(id) <= max_team_size,
    ),
    message: "The team is full.",
  )
}
