// The stored data, and the rules that every change to it has to pass.
import error
import server/private_rows { Private, read_as }
import server/saved_state { Tx }
import server/store
import ./opinion { Opinion }
import ./round { Round }
import ./search { Search }
import ./search_map { SearchMap }

const max_searches_led = 50
pub const max_rounds = 200
const max_team_size = 50
const max_opinions = 100  // More than a team has, since an opinion stays when its pilot goes.

pub type Role = lead | pilot

pub data SeatIndexes { member: store.Index<Text>, lead: store.Index<Text> }

pub SeatIndexes is store.Indexes<(Text, Text), Role> {
  fn add_keys(edit self, key: (Text, Text), role: Role) {
    (_, member) = key
    @member.add(member)
    if role is :lead { @lead.add(member) }
  }
}

pub data OpinionIndexes { author: store.Index<Text> }

pub OpinionIndexes is store.Indexes<(Text, Text), Private<Opinion>> {
  fn add_keys(edit self, key: (Text, Text), _opinion: Private<Opinion>) {
    (_, author) = key
    @author.add(author)
  }
}

// Every key begins with a search's id. A Private row can only be read through access.stet.
pub type State {
  pub searches: store.Table<Text, Private<Search>> = store.Table(),
  // Who is on each team, by search and member.
  pub seats: store.Table<(Text, Text), Role, store.InMemory, SeatIndexes> = store.Table(),
  // By search and author. These rows belong to their authors, and not to the team.
  pub opinions: store.Table<(Text, Text), Private<Opinion>, store.InMemory, OpinionIndexes> =
    store.Table(),
  // The searches whose opinions are closed, but whose first round isn't saved yet.
  pub closing: store.Table<Text, ()> = store.Table(),
  // How many opinions went into each first round. Searches that an older release pooled have none.
  pub pooled: store.Table<Text, Int> = store.Table(),
  // A search has a map from its first round on.
  pub maps: store.Table<Text, Private<SearchMap>> = store.Table(),
  // By search and number.
  pub rounds: store.Table<(Text, Int), Private<Round>> = store.Table(),
}

pub State is store.Tables

pub const database = saved_state.Database<State>.new()

// Claims may look inside any row, since they never run.
pub spec fn State.search_of(self, id: Str) -> Search? { @searches.row(id)?.read(read_as(id)) }

pub spec fn State.opinions_on(self, id: Str) -> List<Opinion> {
  @opinions.all().under(id).values().filter_map(row => row.read(read_as(row.owner)))
}

pub spec fn State.opinion_of(self, id: Str, author: Str) -> Opinion? {
  @opinions.row((id, author))?.read(read_as(author))
}

pub spec fn State.map_of(self, id: Str) -> SearchMap? { @maps.row(id)?.read(read_as(id)) }

pub spec fn State.round_of(self, id: Str, number: Int) -> Round? {
  @rounds.row((id, number))?.read(read_as(id))
}

fn State.is_lead(self, id: Str, member: Str) -> Bool { @seats.get((id, member)) is some(:lead) }

pub fn State.is_closed(self, id: Str) -> Bool { @closing.has(id) or @maps.has(id) }

// How many opinions count, or none if they were pooled by a release that didn't record that.
pub fn State.opinion_count(self, id: Str) -> Int? {
  if @maps.has(id) { @pooled.get(id) } else { @opinions.count_under(id) }
}

// This is 0 until closing has opened the first round.
pub fn State.current_round(self, id: Str) -> Int { @rounds.count_under(id) }

// Fails with 409 unless the search is at this round. Pass 0 for one that has had no round yet.
pub fn State.check_round_is(self, id: Str, number: Int) {
  if number == @current_round(id) { return }
  if number == 0 { fail error.conflict("opinions are closed", code: "closed") }
  fail error.conflict("that isn't the current round", code: "wrong_round")
}

pub fn State.remove_search(edit self, id: Str) {
  // A new table won't compile until it's listed here.
  State { searches: _, seats: _, opinions: _, closing: _, pooled: _, maps: _, rounds: _ } = self
  @searches.remove(id)
  @closing.remove(id)
  @pooled.remove(id)
  @maps.remove(id)
  _ = @seats.remove_range(:under(id))
  _ = @opinions.remove_range(:under(id))
  _ = @rounds.remove_range(:under(id))
}

pub fn State.remove_opinions_by(edit self, author: Str) {
  for key in @opinions.all_with_key(it => it.author, author).keys() { @opinions.remove(key) }
}

// Deletes what a removed member leaves behind. The library calls it as that member.
pub fn State.remove_member(edit self, edit tx: Tx, _member_id: Str) {
  @remove_opinions_by(tx.user_id)
  for (id, member) in @seats.all_with_key(it => it.member, tx.user_id).keys() {
    if @is_lead(id, member) { @remove_search(id) } else { @seats.remove((id, member)) }
  }
}

pub State is saved_state.Stored {
  keeps_members = true

  fn rules(before: State, after: State, edit tx: Tx) {
    // A new table won't compile until it's listed here.
    State { searches, seats: _, opinions, closing, pooled, maps, rounds } = after

    by_author = opinions.all_changes(before.opinions, ((id, author), _, now) => match now {
      some(opinion) => author == tx.user_id and opinion.owner == author
      none => author == tx.user_id or not after.searches.has(id)
    })

    kept_by_author =
      tx.keeps_rule("only its author changes an opinion, while its search exists", by_author)
    proved require kept_by_author

    in_time = opinions.all_changes(before.opinions, ((id, _), _, now) => {
      now is none or not before.is_closed(id)
    })

    kept_in_time = tx.keeps_rule("no opinion is added or revised after closing", in_time)
    proved require kept_in_time

    // Opinions and maps only make sense on the grid and scenarios that they were made for.
    is_fixed = searches.all_changes(before.searches, (_, was, now) => was is none or now is none)
    kept_fixed = tx.keeps_rule("a search is never edited", is_fixed)
    proved require kept_fixed

    stays_closed =
      closing.all_changes(before.closing, (id, _, _) => after.is_closed(id) or not searches.has(id))
    keeps_map =
      maps.all_changes(before.maps, (id, _, now) => now is not none or not searches.has(id))
    kept_closed = tx.keeps_rule("closing is final", stays_closed and keeps_map)
    proved require kept_closed

    is_counted = maps.all_changes(before.maps, (id, was, _) => {
      was is not none or pooled.get(id) == before.opinions.count_under(id)
    })

    count_stays = pooled.all_changes(before.pooled, (id, _, now) => {
      if now is none { not searches.has(id) } else { maps.has(id) and not before.maps.has(id) }
    })

    kept_count =
      tx.keeps_rule("opinions are counted once, as they're pooled", is_counted and count_stays)
    proved require kept_count

    in_order = rounds.all_changes(before.rounds, ((id, number), was, now) => match (was, now) {
      (none, _) => number == before.current_round(id) + 1 and maps.has(id)
      (_, none) => not searches.has(id)
      else => number == before.current_round(id)
    })

    kept_in_order =
      tx.keeps_rule("rounds open in order from closing, and past ones never change", in_order)
    proved require kept_in_order

    guard_roles(before, after, edit tx)
    guard_quotas(before, after, edit tx)
  }
}

// These aren't proved, since a proof can't know that a change's user is the caller whose role a
// route checked.
fn guard_roles(before: State, after: State, edit tx: Tx) {
  by_lead = after.searches.all_changes(before.searches, (id, was, _) => {
    if was is none { after.is_lead(id, tx.user_id) } else { before.is_lead(id, tx.user_id) }
  })

  tx.guard_rule("a search is opened or deleted by its lead", by_lead)

  chosen_by_lead = after.seats.all_changes(before.seats, ((id, member), _, now) => {
    is_leaving = member == tx.user_id and now is none
    is_leaving or before.is_lead(id, tx.user_id) or not before.searches.has(id)
  })

  tx.guard_rule("only the lead chooses the team, though a pilot may leave it", chosen_by_lead)

  closed_by_lead =
    after.closing.all_changes(before.closing, (id, _, _) => before.is_lead(id, tx.user_id))
  tx.guard_rule("only the lead closes the opinions", closed_by_lead)

  by_team = after.maps.all_changes(before.maps, (id, was, _) => {
    if was is none { before.is_lead(id, tx.user_id) } else { before.seats.has((id, tx.user_id)) }
  })

  tx.guard_rule("the lead makes the map, and only its team changes it", by_team)

  rounds_by_team = after.rounds.all_changes(before.rounds, ((id, _), was, _) => {
    if was is none { before.is_lead(id, tx.user_id) } else { before.seats.has((id, tx.user_id)) }
  })

  tx.guard_rule("the lead opens a round, and only its team changes it", rounds_by_team)
}

fn guard_quotas(before: State, after: State, edit tx: Tx) {
  tx.guard_rule(
    "a member leads a limited number of searches",
    after.seats.count_by(it => it.lead, tx.user_id) <= max_searches_led,
    message: "You lead too many searches. Delete one first.",
  )

  tx.guard_rule(
    "a team has a limited size",
    after.seats.all_changes(
      before.seats,
      ((id, _), _, _) => after.seats.count_under(id) <= max_team_size,
    ),
    message: "The team is full.",
  )

  tx.guard_rule(
    "a search has a limited number of opinions",
    after.opinions.all_changes(
      before.opinions,
      ((id, _), _, _) => after.opinions.count_under(id) <= max_opinions,
    ),
    message: "This search has too many opinions.",
  )

  tx.guard_rule(
    "a search has a limited number of rounds",
    after.rounds.all_changes(before.rounds, ((_, number), _, _) => number <= max_rounds),
    message: "This search has too many rounds.",
  )
}
