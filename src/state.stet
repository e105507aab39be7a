// The stored data, and the rules that every change to it has to pass.
import error
import server/saved_state { Tx }
import server/store
import ./phone { Phone }
import ./walk { Walk }
import ./walker { Badge, Walker }

pub const max_walkers = 20_000  // in one walk

pub const marshal_role = 0
pub const coordinator_role = 1

pub data PhoneIndexes { walk: store.Index<Text>, key_hash: store.Index<Text> }

pub PhoneIndexes is store.Indexes<Text, Phone> {
  fn add_keys(edit self, _id: Text, phone: Phone) {
    @walk.add(phone.walk)
    @key_hash.add_unique(phone.key_hash)
  }
}

pub type State {
  pub walks: store.Table<Text, Walk> = store.Table(),  // by name
  pub walkers: store.Table<(Text, Int), Walker> = store.Table(),  // by walk and badge
  pub phones: store.Table<Text, Phone, store.InMemory, PhoneIndexes> = store.Table(),  // by id
}

pub State is store.Tables

pub const database = saved_state.Database<State>.new()

pub fn State.walkers_in(self, walk: Str) -> List<Walker> { @walkers.all().under(walk).values() }

// Returns a badge's row, or a blank one if it's new. Returns none if the walk has no room for it.
pub fn State.walker_or_new(self, walk: Str, badge: Badge) -> Walker? {
  if @walkers.get((walk, badge)) is some(known) { return known }
  if @walkers.count_under(walk) < max_walkers { Walker {} } else { none }
}

pub State is saved_state.Stored {
  // A key may be revoked while a request that used it is under way.
  fn check_caller(self, user: saved_state.AppUser, _now: Moment) {
    if user.key_hash is not none and not @phones.has(user.id) {
      fail error.new(401, code: "key_revoked")
    }
  }

  fn rules(before: State, after: State, edit tx: Tx) {
    // A new table won't compile until it's listed here.
    State { walks, walkers, phones: _ } = after

    // Other rows name a checkpoint by its position in the route.
    walks_are_fixed = walks.all_old_rows(before.walks, _ => false)
    tx.guard_rule("a walk is never changed or removed", walks_are_fixed)

    nobody_is_removed = walkers.all_changes(before.walkers, (_, _, now) => now is not none)
    tx.guard_rule("a walker is never removed", nobody_is_removed)

    reports_are_kept = walkers.all_changes(before.walkers, (_, was, now) => {
      (some(earlier), some(later)) = (was, now) else return true
      later.accounts_for(earlier)
        and (later.struck == earlier.struck or tx.role == coordinator_role)
    })

    tx.guard_rule("a report is kept unless the coordinator strikes it", reports_are_kept)
  }
}
