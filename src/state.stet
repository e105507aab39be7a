// The stored data, and the rules that every change to it has to pass.
import server/saved_state { Tx }
import server/store
import ./walk { Walk }

pub type State { pub walks: store.Table<Text, Walk> = store.Table() }
pub State is store.Tables

pub const database = saved_state.Database<State>.new()

pub State is saved_state.Stored {
  fn rules(before: State, after: State, edit tx: Tx) {
    // A new table won't compile until it's listed here.
    State { walks } = after

    // Other rows name a checkpoint by its position in the route.
    walks_are_fixed = walks.all_old_rows(before.walks, _ => false)
    tx.guard_rule("a walk is never changed or removed", walks_are_fixed)
  }
}
