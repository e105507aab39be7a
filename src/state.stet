// The stored data, and the rules that every change to it has to pass.
part proofs/renaming

import error
import server/saved_state { Tx }
import server/store
import ./course { is_at_or_beyond }
import ./loops { Loops }
import ./phone { Phone }
import ./picture { Picture }
import ./plan { Plan }
import ./refusals { Refusals }
import ./route { Checkpoint, Route, start }
import ./walker { Badge, Sighting, Walker }
import ./whereabouts { is_to_come }

pub const max_walkers = 20_000  // in one walk

pub const marshal_role = 0
pub const coordinator_role = 1

pub data PhoneIndexes { walk: store.Index<Text>, key_hash: store.Index<Text> }

pub PhoneIndexes is store.Indexes<Text, Phone> {
  fn add_keys(edit self, _id: Text, phone: Phone) {
    @walk.add(phone.walk)
    @key_hash.add_unique(phone.key_hash)
  }
}

pub type State {
  pub walks: store.Table<Text, Plan> = store.Table(),  // by name
  pub walkers: store.Table<(Text, Int), Walker> = store.Table(),  // by walk and badge
  pub phones: store.Table<Text, Phone, store.InMemory, PhoneIndexes> = store.Table(),  // by id
  pub refusals: store.Table<(Text, Int), Refusals> = store.Table(),  // by walk and checkpoint
  pub loops: store.Table<Text, Loops> = store.Table(),  // by walk

  // When each checkpoint closed, by walk and position. It's private, so only `close` adds to it.
  closings: store.Table<(Text, Int), Moment> = store.Table(),
}

pub State is store.Tables

pub const database = saved_state.Database<State>.new()

spec fn State.has_phone(self, walk: Str, checkpoint: Checkpoint) -> Bool {
  any id: Text {
    @phones.row(id) is some(phone) and phone.walk == walk and phone.checkpoint == checkpoint
  }
}

// One of this checkpoint's phones hasn't uploaded within the walk's own offline time.
spec fn State.has_silent_phone(self, walk: Str, checkpoint: Checkpoint, now: Moment) -> Bool {
  @walks.row(walk) is some(plan) and any id: Text {
    @phones.row(id) is some(phone)
      and phone.walk == walk
      and phone.checkpoint == checkpoint
      and not phone.was_heard_within(plan.timing.offline_minutes, now)
  }
}

pub spec fn State.is_closed(self, walk: Str, checkpoint: Checkpoint) -> Bool {
  @closings.row((walk, checkpoint)) is not none
}

// A refused scan stands against the checkpoint.
pub spec fn State.has_refusal(self, walk: Str, checkpoint: Checkpoint) -> Bool {
  @refusals.row((walk, checkpoint)) is some(refusals)
    and (refusals.listed != [] or refusals.has_more)
}

// What "offline" means, in terms of the stored rows.
pub spec fn State.is_offline(self, walk: Str, checkpoint: Checkpoint, now: Moment) -> Bool {
  @is_closed(walk, checkpoint)
    or @has_refusal(walk, checkpoint)
    or not @has_phone(walk, checkpoint)
    or @has_silent_phone(walk, checkpoint, now)
}

// No stored walker who could still reach the checkpoint is unaccounted for.
pub spec fn State.awaits_nobody(self, walk: Str, checkpoint: Checkpoint) -> Bool {
  @walks.row(walk) is some(plan) and every badge: Int {
    if @walkers.row((walk, badge)) is some(walker) { not is_to_come(walker, plan, checkpoint) }
  }
}

// No refused scan stands at the checkpoint, or at one that leads to it.
pub spec fn State.awaits_no_scan(self, walk: Str, checkpoint: Checkpoint) -> Bool {
  @walks.row(walk) is some(plan) and every origin: Checkpoint {
    if origin < plan.route.names.size
        and is_at_or_beyond(plan.route.stretches, origin, checkpoint) {
      not @has_refusal(walk, origin)
    }
  }
}

pub spec fn State.awaits_nothing(self, walk: Str, checkpoint: Checkpoint) -> Bool {
  @awaits_nobody(walk, checkpoint) and @awaits_no_scan(walk, checkpoint)
}

// Nobody else can set out, or has done so on a phone that's gone silent. The start waits for its
// phones, and every other checkpoint waits for the start.
pub spec fn State.knows_its_starters(self, walk: Str, checkpoint: Checkpoint, now: Moment) -> Bool {
  if checkpoint == start {
    not @has_silent_phone(walk, start, now)
  } else {
    @is_closed(walk, start)
  }
}

// Returns the walk's walkers, in the order of their badges. Marshals' replies are made from these,
// so their names and phone numbers are left out.
pub fn State.walkers_in(self, walk: Str) -> List<Walker> {
  claim result.size == @walkers.count_in(:under(walk))
  claim @walkers.keys_in(:under(walk)) returns _
    and every at, key in @walkers.keys_in(:under(walk)) {
      @walkers.row(key) is some(stored) and result[at] == stored.unnamed()
    }

  claim every badge: Int {
    if @walkers.row((walk, badge)) is some(walker) { result.has(walker.unnamed()) }
  }

  claim every walker in result {
    any badge: Int {
      @walkers.row((walk, badge)) is some(stored) and stored.unnamed() == walker
    }
  }

  @walkers.keys_in(:under(walk))
    .map(key => (@walkers.get(key) else panic("its key was just listed")).unnamed())
}

fn State.phones_in(self, walk: Str) -> List<Phone> {
  claim every phone in result {
    phone.walk == walk and any id: Text { @phones.row(id) == phone }
  }

  claim every id: Text {
    if @phones.row(id) is some(phone) and phone.walk == walk { result.has(phone) }
  }

  @phones.all_with_key(it => it.walk, walk).values()
}

pub fn State.refusals_at(self, walk: Str, checkpoint: Checkpoint) -> Refusals {
  @refusals.get((walk, checkpoint)) else Refusals {}
}

pub fn State.loops_in(self, walk: Str) -> Loops { @loops.get(walk) else Loops {} }

// Returns the checkpoints that a refused scan stands against.
fn State.with_refusals(self, walk: Str, route: Route) -> List<Checkpoint> {
  claim every checkpoint: Checkpoint {
    result.has(checkpoint) == (checkpoint < route.names.size and @has_refusal(walk, checkpoint))
  }

  route.checkpoints().filter(checkpoint => not @refusals_at(walk, checkpoint).is_empty())
}

// Fails with 404 if there's no such walk.
pub fn State.picture(self, walk: Str, now: Moment) -> Picture {
  claim fails == (@walks.row(walk) is none)
  claim if succeeds { @walks.row(walk) == result.course.plan and result.now == now }
  claim if succeeds { result.walkers.size == @walkers.count_in(:under(walk)) }
  claim if succeeds { result.walkers == @walkers_in(walk) }
  claim if succeeds { result.loops == @loops_in(walk) }
  claim if succeeds {
    every badge: Int {
      if @walkers.row((walk, badge)) is some(walker) { result.walkers.has(walker.unnamed()) }
    }
  }

  claim if succeeds {
    every walker in result.walkers {
      any badge: Int {
        @walkers.row((walk, badge)) is some(stored) and stored.unnamed() == walker
      }
    }
  }

  claim if succeeds {
    every checkpoint: Checkpoint {
      if checkpoint < result.route().names.size {
        result.closed.has(checkpoint) == @is_closed(walk, checkpoint)
          and result.refused.has(checkpoint) == @has_refusal(walk, checkpoint)
          and result.silent.has(checkpoint) == @has_silent_phone(walk, checkpoint, now)
          and result.offline.has(checkpoint) == @is_offline(walk, checkpoint, now)
      }
    }
  }

  claim if succeeds {
    every checkpoint in result.refused { checkpoint < result.route().names.size }
  }

  plan = error.found(@walks.get(walk))
  walkers = @walkers_in(walk)
  phones = @phones_in(walk)
  closed = plan.route.checkpoints().filter(checkpoint => @closings.has((walk, checkpoint)))
  Picture(plan, walkers, phones, closed, @with_refusals(walk, plan.route), now, @loops_in(walk))
}

// Fails with 409 unless the checkpoint is cleared to close.
pub fn State.close(edit self, walk: Str, checkpoint: Checkpoint, now: Moment) {
  claim if succeeds {
    @awaits_nothing(walk, checkpoint) and @is_closed(walk, checkpoint)
  }

  claim if succeeds and not (old self).is_closed(walk, checkpoint) {
    (old self).knows_its_starters(walk, checkpoint, now)
  }

  // Nothing else holds it up.
  claim if (old self).awaits_nothing(walk, checkpoint)
      and (old self).knows_its_starters(walk, checkpoint, now) {
    succeeds
  }

  picture = @picture(walk, now)
  prove every walker: Walker {
    is_to_come(walker.unnamed(), picture.course.plan, checkpoint)
      == is_to_come(walker, picture.course.plan, checkpoint)
  }

  if picture.standing(checkpoint) is :closed { return }
  if picture.obstacle(checkpoint) is some(obstacle) {
    fail error.conflict("{obstacle.reason}", code: "{obstacle}")
  }

  @closings.put((walk, checkpoint), now)
}

pub fn State.reopen(edit self, walk: Str, checkpoint: Checkpoint) {
  @closings.remove((walk, checkpoint))
}

// Returns a badge's row, or a blank one if it's new. Returns none if the walk has no room for it.
pub fn State.walker_or_new(self, walk: Str, badge: Badge) -> Walker? {
  if @walkers.get((walk, badge)) is some(known) { return known }
  if @walkers.count_under(walk) < max_walkers { Walker {} } else { none }
}

// Returns whether a change is one that this phone may make. It may add reports, switches and
// refusals at its own checkpoint, close or reopen that checkpoint, and be heard from.
fn is_own_work(before: State, after: State, id: Str) -> Bool {
  State { walks, walkers, phones, refusals, loops, closings } = after
  own = before.phones.get(id) else return false

  only_reports = walkers.all_changes(before.walkers, ((walk, _), was, now) => {
    (earlier, later) = (was else Walker {}, now else return false)
    walk == own.walk
      and later.entry == earlier.entry
      and later.is_no_show == earlier.is_no_show
      and later.loop_history.differs_only_at(own.checkpoint, earlier.loop_history)
      and later.sightings.all(
        each => each.checkpoint == own.checkpoint or earlier.sightings.has(each)
      )
      and later.withdrawals.all(
        each => each.checkpoint == own.checkpoint or earlier.withdrawals.has(each)
      )
  })

  only_contact = phones.all_changes(before.phones, (changed, _, now) => {
    changed == id and now is some(phone) and phone == Phone { ..own, last_heard: phone.last_heard }
  })

  only_reports
    and only_contact
    and walks.all_changes(before.walks, (_, _, _) => false)
    and loops.all_changes(before.loops, (_, _, _) => false)
    and refusals.all_changes(
      before.refusals,
      ((walk, checkpoint), _, _) => walk == own.walk and checkpoint == own.checkpoint,
    )
    and closings.all_changes(
      before.closings,
      ((walk, checkpoint), _, _) => walk == own.walk and checkpoint == own.checkpoint,
    )
}

pub State is saved_state.Stored {
  // A key may be revoked while a request that used it is under way.
  fn check_caller(self, user: saved_state.AppUser, _now: Moment) {
    if user.key_hash is not none and not @phones.has(user.id) {
      fail error.new(401, code: "key_revoked")
    }
  }

  fn rules(before: State, after: State, edit tx: Tx) {
    // A new table won't compile until it's listed here.
    State { walks, walkers, phones, refusals, loops, closings } = after

    // Other rows name a checkpoint by its position in the route.
    walks_are_fixed = walks.all_old_rows(before.walks, _ => false)
    kept_walks_are_fixed = tx.keeps_rule("a walk is never changed or removed", walks_are_fixed)
    proved require kept_walks_are_fixed

    // Walkers name a loop by its position in the list.
    loops_are_fixed = loops.all_changes(before.loops, (_, was, now) => {
      (earlier, later) = (was else return true, now else return false)
      later.listed.first_items(earlier.listed.size) == earlier.listed
    })

    kept_loops_are_fixed = tx.keeps_rule("a loop is never changed or removed", loops_are_fixed)
    proved require kept_loops_are_fixed

    nobody_is_removed = walkers.all_changes(before.walkers, (_, _, now) => now is not none)
    kept_nobody_is_removed = tx.keeps_rule("a walker is never removed", nobody_is_removed)
    proved require kept_nobody_is_removed

    reports_are_kept = walkers.all_changes(before.walkers, (_, was, now) => {
      (some(earlier), some(later)) = (was, now) else return true
      later.accounts_for(earlier)
        and (later.struck == earlier.struck or tx.role >= coordinator_role)
    })

    kept_reports_are_kept =
      tx.keeps_rule("a report is kept unless the coordinator strikes it", reports_are_kept)
    proved require kept_reports_are_kept

    refusals_stand = refusals.all_changes(before.refusals, ((walk, checkpoint), was, now) => {
      (earlier, later) = (was else return true, now else Refusals {})
      (later.has_more or not earlier.has_more) and earlier.listed.all(refusal => {
        later.lists(refusal.badge, refusal.at)
          or (walkers.get((walk, refusal.badge)) is some(walker)
            and Checkpoint.of(checkpoint) is some(here)
            and walker.has_taken(:seen(Sighting { checkpoint: here, at: refusal.at })))
      })
    })

    kept_refusals_stand = tx.keeps_rule(
      "a refused scan stands until it's accepted or the coordinator dismisses it",
      tx.role >= coordinator_role or refusals_stand,
    )
    proved require kept_refusals_stand

    // Whoever a badge is newly given to is an entrant, even if it was someone else's before.
    entrants_are_expected = walkers.all_changes(before.walkers, (_, was, now) => {
      later = now else return true
      was?.entry?.name == later.entry?.name or not later.is_no_show
    })

    kept_entrants_are_expected =
      tx.keeps_rule("a new entrant is never a no-show", entrants_are_expected)
    proved require kept_entrants_are_expected

    start_closes_first = closings.all_changes(before.closings, ((walk, checkpoint), was, now) => {
      if was is not none or now is none { return true }
      if checkpoint != start { return closings.has((walk, start)) }
      limit = 1m * (walks.get(walk) else return false).timing.offline_minutes
      phones.all_with_key(it => it.walk, walk).values().all(phone => {
        phone.checkpoint != start or not phone.is_silent(tx.now, limit)
      })
    })

    kept_start_closes_first = tx.keeps_rule(
      "the start closes first, and not while a phone there is silent",
      start_closes_first,
    )
    proved require kept_start_closes_first

    stays_at_post = tx.role >= coordinator_role or is_own_work(before, after, tx.user_id)
    kept_stays_at_post =
      tx.keeps_rule("a marshal acts only for their own checkpoint", stays_at_post)
    proved require kept_stays_at_post
  }
}
