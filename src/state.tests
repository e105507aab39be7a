// These tests break each rule in `State.rules` on purpose. The routes never do, so nothing else
// would notice if a rule were weakened or removed.
import ./choice { Call }
import ./loops { Loop }
import ./refusals { Refusal }
import ./route { start }
import ./samples { lake_loops, lakes, long, mill, minute, ridge, seen, withdrew }
import ./walker { Entry, Sighting, Withdrawal }

const key = ("lakes", 1)

// Returns a state with just this walk.
pub fn state_of(walk: Str, plan: Plan) -> State {
  var state = State {}
  state.walks.insert(walk, plan)
  state
}

// Returns whether the rules allow this edit to a walk whose one walker started on the long loop and
// then withdrew. The caller's phone is at the mill, where their scan was refused, along with too
// many to list.
fn is_allowed(role: Int, make_edit: fn(edit State)) -> Bool {
  var before = state_of("lakes", lakes())
  before.loops.insert("lakes", lake_loops())
  var walker = withdrew(seen([(start, 0)]), 10)
  _ = walker.switch_at(walker.sightings[0], long)
  before.walkers.insert(key, walker)
  before.phones.insert("someone", Phone {
    walk: "lakes",
    checkpoint: mill,
    label: "Cy",
    key_hash: "cy",
  })

  before.refusals.insert(("lakes", mill), Refusals {
    listed: [Refusal { badge: 1, at: minute(25), reason: :in_future }],
    has_more: true,
  })

  var after = copy before, tx = saved_state.fake_tx("someone", minute(20), role)
  make_edit(edit after)
  saved_state.run_rules(before, after, edit tx)
  tx.broken_rule is none
}

fn may_edit_walker(role: Int, make_edit: fn(edit Walker)) -> Bool {
  is_allowed(role, state => { _ = state.walkers.update(key, make_edit) })
}

test "a walk is never changed or removed" {
  expect is_allowed(coordinator_role, state => state.walks.insert("coast", lakes()))
  expect not is_allowed(coordinator_role, state => state.walks.remove("lakes"))
}

fn may_edit_loops(role: Int, make_edit: fn(edit List<Loop>)) -> Bool {
  is_allowed(role, state => {
    _ = state.loops.update("lakes", known => make_edit(edit known.listed))
  })
}

test "only the coordinator adds a loop, and it's never changed or removed" {
  role = each(marshal_role, coordinator_role)
  expect may_edit_loops(role, listed => listed.push(Loop { ..listed[0], name: "family" }))
    == (role == coordinator_role)
  expect not may_edit_loops(role, listed => listed.reverse())
  expect not may_edit_loops(role, listed => listed.truncate(1))
  expect not is_allowed(role, state => state.loops.remove("lakes"))
}

test "a walker is never removed" {
  expect not is_allowed(coordinator_role, state => state.walkers.remove(key))
}

test "a report is kept unless the coordinator strikes it" {
  expect not may_edit_walker(coordinator_role, walker => walker.sightings.clear())
  expect not may_edit_walker(coordinator_role, walker => walker.withdrawals.clear())

  role = each(marshal_role, coordinator_role)
  may_strike = may_edit_walker(role, walker => { _ = walker.strike(:withdrew(minute(10))) })
  expect may_strike == (role == coordinator_role)
}

test "a new entrant is never a no-show" {
  is_no_show = each(true, false)
  may_enter = is_allowed(coordinator_role, state => {
    state.walkers.insert(("lakes", 2), Walker { ..seen([]), is_no_show })
  })

  expect may_enter == not is_no_show

  name = each("Ann", "Bea")
  may_correct = may_edit_walker(coordinator_role, walker => {
    walker.entry = Entry { name, phone: "555 0100" }
    walker.is_no_show = is_no_show
  })

  expect may_correct == (name == "Ann" or not is_no_show)
}

// Returns whether the start may close at minute 20, with a phone that was last heard at this one.
fn may_close_start(walk: Str, checkpoint: Checkpoint, heard: Int) -> Bool {
  is_allowed(coordinator_role, state => {
    phone = Phone { walk, checkpoint, label: "Bo", key_hash: "", last_heard: minute(heard) }
    state.phones.insert("bo", phone)
    state.closings.put(("lakes", start), minute(20))
  })
}

test "the start closes first, and not while a phone there is silent" {
  expect may_close_start("lakes", start, heard: 10)
  expect not may_close_start("lakes", start, heard: 9)
  expect may_close_start("lakes", mill, heard: 9) and may_close_start("coast", start, heard: 9)

  first = each("lakes", "coast")
  may_close_mill = is_allowed(coordinator_role, state => {
    if first == "coast" { state.walks.insert("coast", lakes()) }
    state.closings.put((first, start), minute(20))
    state.closings.put(("lakes", mill), minute(20))
  })

  expect may_close_mill == (first == "lakes")
}

fn is_only_for_coordinator(make_edit: fn(edit State)) -> Bool {
  is_allowed(coordinator_role, make_edit) and not is_allowed(marshal_role, make_edit)
}

test "a refused scan stands until it's accepted or the coordinator dismisses it" {
  expect is_only_for_coordinator(state => state.refusals.remove(("lakes", mill)))
  expect is_only_for_coordinator(state => {
    _ = state.refusals.update(("lakes", mill), refusals => { refusals.has_more = false })
  })

  (badge, n) = (each(1, 2), each(24, 25))
  may_end = is_allowed(marshal_role, state => {
    var walker = state.walkers.get(("lakes", badge)) else Walker {}
    walker.sightings.push(Sighting { checkpoint: mill, at: minute(n) })
    state.walkers.put(("lakes", badge), walker)
    _ = state.refusals.update(("lakes", mill), refusals => refusals.listed.clear())
  })

  expect may_end == (badge == 1 and n == 25)
}

test "a marshal acts only for their own checkpoint" {
  checkpoint = each(mill, ridge)
  sighting = Sighting { checkpoint, at: minute(15) }
  expect may_edit_walker(marshal_role, walker => walker.sightings.push(sighting))
    == (checkpoint == mill)
  expect may_edit_walker(marshal_role, walker => walker.withdrawals.push(Withdrawal {
    checkpoint,
    at: minute(15),
  })) == (checkpoint == mill)

  expect may_edit_walker(marshal_role, walker => { _ = walker.loop_history.add(sighting, long) })
    == (checkpoint == mill)
  expect not may_edit_walker(marshal_role, walker => walker.loop_history.switches.clear())
  expect not may_edit_walker(marshal_role, walker => walker.withdrawals.push(Withdrawal {
    checkpoint: none,
    at: minute(15),
  }))

  expect is_allowed(marshal_role, state => {
    _ = state.phones.update("someone", phone => { phone.last_heard = minute(20) })
  })

  expect is_only_for_coordinator(state => state.walks.insert("coast", lakes()))
  expect is_only_for_coordinator(state => state.walkers.insert(("coast", 1), Walker {
    withdrawals: [Withdrawal { checkpoint: mill, at: minute(15) }],
  }))

  expect is_only_for_coordinator(state => state.walkers.insert(("lakes", 2), Walker {
    entry: Entry { name: "Bo" },
  }))

  expect is_only_for_coordinator(state => {
    _ = state.walkers.update(key, walker => { walker.is_no_show = true })
  })

  expect is_only_for_coordinator(state => {
    _ = state.walkers.update(key, walker => { walker.loop_history.registered = long })
  })

  expect is_only_for_coordinator(state => {
    call = Call { at: minute(15), loop: long }
    _ = state.walkers.update(key, walker => { walker.loop_history.call = call })
  })

  expect is_only_for_coordinator(state => state.closings.put(("lakes", start), minute(20)))
  expect is_only_for_coordinator(state => state.refusals.put(("lakes", ridge), Refusals {
    has_more: true,
  }))

  expect is_only_for_coordinator(state => state.phones.remove("someone"))
  expect is_only_for_coordinator(state => {
    _ = state.phones.update("someone", phone => { phone.checkpoint = ridge })
  })

  expect is_only_for_coordinator(state => {
    state.phones.insert("bo", Phone {
      walk: "lakes",
      checkpoint: mill,
      label: "Cy",
      key_hash: "bo",
    })
  })
}
