// The stored data, and the rules that every change to it has to pass.
import server/private_rows { Private }
import server/saved_state { Tx }
import server/store
import ./search { Search }

pub type State { pub searches: store.Table<Text, Private<Search>> = store.Table() }
pub State is store.Tables

pub const database = saved_state.Database<State>.new()

pub State is saved_state.Stored {
  keeps_members = true

  fn rules(before: State, after: State, edit tx: Tx) {
    State { searches } = after  // A new table won't compile until it's listed here.

    by_member = searches.all_changes(before.searches, (_, _, _) => tx.user_id != "")
    tx.guard_rule("only a member opens a search", by_member)
  }
}
