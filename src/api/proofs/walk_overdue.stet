// What the overdue list's reply says about the stored data.
part of walk_overdue

// It has the alarm's time, and the names of just the checkpoints that the alarm flags.
spec fn OverdueWalker.shows(self, raised: Alarm, route: Route) -> Bool {
  @overdue_since == raised.since
    and @offline_checkpoints.size == raised.offline.size
    and every at, checkpoint in raised.offline {
      route.names.get(checkpoint) is some(name) and name == @offline_checkpoints[at]
    }
}

// It has the badge of the walker at this position in the picture, and shows this alarm.
pub spec fn OverdueWalker.shows_badge_and_alarm(
  self,
  found: (Size, Alarm),
  state: State,
  walk: Str,
  picture: Picture,
) -> Bool {
  state.walkers.keys_in(:under(walk)).get(found.0) is some(key)
    and @badge == key.1
    and @shows(found.1, picture.route())
}

// There is one entry for each of these alarms, in the same order.
pub spec fn show_just_these_alarms(
  entries: [OverdueWalker],
  found: [(Size, Alarm)],
  state: State,
  walk: Str,
  picture: Picture,
) -> Bool {
  entries.size == found.size
    and every i, listed in entries { listed.shows_badge_and_alarm(found[i], state, walk, picture) }
}

// It has just the stored walkers who have an alarm.
spec fn OverdueList.has_just_the_overdue(
  self,
  state: State,
  walk: Str,
  picture: Picture,
  pace: Pace,
) -> Bool {
  has_all = every badge: Int {
    if state.walkers.row((walk, badge)) is some(walker) {
      alarm(walker, picture, pace) returns _
        and (alarm(walker, picture, pace) is none or @overdue.any(listed => listed.badge == badge))
    }
  }

  has_all and every listed in @overdue {
    state.walkers.row((walk, listed.badge)) is some(walker)
      and alarm(walker, picture, pace) is some(raised)
      and listed.shows(raised, picture.route())
  }
}

// The overdue list has everyone who is past the `overdue_after` on their own page, and nobody
// sooner.
pub proof fn overdue_on_time(state: State, walk: Str, badge: Badge, now: Moment) {
  claim if overdue_list(state, walk, now) returns list {
    if walker_view(state, walk, badge, now) returns view {
      list.overdue.any(listed => listed.badge == badge)
        == (view.overdue_after is some(deadline) and now > deadline)
    }
  }
}

// The harm to rule out: someone who is still out has gone quiet for far too long, and isn't listed.
pub proof fn nobody_quiet_is_left_off(state: State, walk: Str, badge: Int, now: Moment) {
  claim if overdue_list(state, walk, now) returns list
      and state.walks.row(walk) is some(plan)
      and state.walkers.row((walk, badge)) is some(walker)
      and walking_from(walker, Course(plan)) is some(last)
      and is_surely_late(last, plan, now) {
    list.overdue.any(listed => listed.badge == badge)
  }
}

// The opposite harm: a search is started for someone who is safe, or who has only just been seen.
pub proof fn nobody_is_listed_early(state: State, walk: Str, now: Moment, listed: OverdueWalker) {
  claim if overdue_list(state, walk, now) returns list and list.overdue.has(listed) {
    state.walks.row(walk) is some(plan)
      and state.walkers.row((walk, listed.badge)) is some(walker)
      and not has_finished(walker, plan)
      and not has_withdrawn(walker, plan)
      and every sighting in walker.sightings {
        now - sighting.at > 1m * plan.timing.grace_minutes or is_too_soon(walker, sighting, plan)
      }
  }
}

// Each offline checkpoint that a listed walker could still reach, or was last seen at, is flagged.
pub proof fn offline_is_flagged(
  state: State,
  walk: Str,
  now: Moment,
  listed: OverdueWalker,
  checkpoint: Checkpoint,
) {
  claim if overdue_list(state, walk, now) returns list
      and list.overdue.has(listed)
      and state.walks.row(walk) is some(plan)
      and state.walkers.row((walk, listed.badge)) is some(walker)
      and plan.route.names.get(checkpoint) is some(name)
      and state.is_offline(walk, checkpoint, now)
      and (is_to_come(walker, plan, checkpoint)
        or last_believed(walker, Course(plan))?.checkpoint == checkpoint) {
    listed.offline_checkpoints.has(name)
  }

  // The picture has it as offline, so the walker's alarm does, and the reply shows the alarm.
  if overdue_list(state, walk, now) returns list
      and list.overdue.has(listed)
      and state.picture(walk, now) returns picture
      and state.walkers.row((walk, listed.badge)) is some(walker)
      and checkpoint < picture.route().names.size {
    prove picture.offline.has(checkpoint) == state.is_offline(walk, checkpoint, now)
    prove alarm(walker, picture, picture.pace()) is some(raised)
      and listed.shows(raised, picture.route())
      and if raised.offline.has(checkpoint) {
        listed.offline_checkpoints.has(picture.route().names[checkpoint])
      }
  }
}

// The picture's walkers are the stored ones without their names, which no alarm depends on.
proof fn alarms_are_of_stored_walkers(
  state: State,
  walk: Str,
  picture: Picture,
  pace: Pace,
  found: [(Size, Alarm)],
  list: OverdueList,
) {
  require state.walkers_in(walk) returns _ and picture.walkers == state.walkers_in(walk)
  require alarms(picture, pace) returns _ and found == alarms(picture, pace)
  require show_just_these_alarms(list.overdue, found, state, walk, picture)
  claim list.has_just_the_overdue(state, walk, picture, pace)

  keys = state.walkers.keys_in(:under(walk))
  prove every at, key in keys {
    key.0 == walk
      and state.walkers.row(key) is some(stored)
      and alarm(stored, picture, pace) returns _
      and alarm(stored, picture, pace) == alarm(picture.walkers[at], picture, pace)
  } by {
    if state.walkers.row(key) is some(stored) { alarm_ignores_names(stored, picture, pace) }
  }

  prove every badge: Int {
    if state.walkers.row((walk, badge)) is not none { keys.has((walk, badge)) }
  }

  prove every at, key in keys {
    alarm(picture.walkers[at], picture, pace) is none
      or list.overdue.any(listed => listed.badge == key.1)
  }

  prove every listed in list.overdue {
    state.walkers.row((walk, listed.badge)) is some(walker)
      and alarm(walker, picture, pace) is some(raised)
      and listed.shows(raised, picture.route())
  }
}
