// The stored data, and the rules that every change to it has to pass.
import server/saved_state { Tx }
import server/store
import ./walk { Walk }
import ./walker { Badge, Walker }

pub const max_walkers = 20_000  // in one walk

// Apart from the walks themselves, each row's key begins with its walk's name.
pub type State {
  pub walks: store.Table<Text, Walk> = store.Table(),
  pub walkers: store.Table<(Text, Int), Walker> = store.Table(),
}

pub State is store.Tables

pub const database = saved_state.Database<State>.new()

// Returns a badge's row, or a blank one if it's new. Returns none if the walk has no room for it.
pub fn State.walker_or_new(self, walk: Str, badge: Badge) -> Walker? {
  if @walkers.get((walk, badge)) is some(known) { return known }
  if @walkers.count_under(walk) < max_walkers { Walker {} } else { none }
}

pub State is saved_state.Stored {
  fn rules(before: State, after: State, edit tx: Tx) {
    // A new table won't compile until it's listed here.
    State { walks, walkers } = after

    // Other rows name a checkpoint by its position in the route.
    walks_are_fixed = walks.all_old_rows(before.walks, _ => false)
    tx.guard_rule("a walk is never changed or removed", walks_are_fixed)

    nobody_is_removed = walkers.all_changes(before.walkers, (_, _, now) => now is not none)
    tx.guard_rule("a walker is never removed", nobody_is_removed)
  }
}
