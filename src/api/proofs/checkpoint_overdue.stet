// How a checkpoint's overdue list compares with the walk's.
part of checkpoint_overdue

// It counts the alarms that concern the checkpoint, and shows the first 100.
spec fn CheckpointOverdueList.is_drawn_from(
  self,
  found: [(Size, Alarm)],
  here: Checkpoint,
  state: State,
  walk: Str,
  picture: Picture,
) -> Bool {
  concerning = found.filter(each => each.1.concerns[here])
  @total == concerning.size
    and show_just_these_alarms(
      @overdue,
      concerning[..min(concerning.size, 100)],
      state,
      walk,
      picture,
    )
}

// The checkpoint waits for this stored walker, or their last sighting was there.
pub spec fn concerns_checkpoint(state: State, walk: Str, badge: Int, here: Checkpoint) -> Bool {
  state.walks.row(walk) is some(plan)
    and state.walkers.row((walk, badge)) is some(walker)
    and (is_to_come(walker, plan, here) or any last in walker.sightings {
      last.checkpoint == here and is_last_believed(walker, last, plan)
    })
}

// A checkpoint counts just those on the walk's list who concern it, and shows the first 100 of
// them in the same order.
pub proof fn is_part_of_the_walks_list(
  state: State,
  walk: Str,
  here: Checkpoint,
  role: Int,
  now: Moment,
) {
  claim if overdue_list(state, walk, now) returns list
      and checkpoint_overdue_list(state, walk, here, role, now) returns own_list {
    concerning = list.overdue.filter(listed => concerns_checkpoint(state, walk, listed.badge, here))
    own_list.total == concerning.size
      and own_list.overdue.size == min(concerning.size, 100)
      and every i, listed in own_list.overdue { listed.badge == concerning[i].badge }
  }

  if overdue_list(state, walk, now) returns list
      and checkpoint_overdue_list(state, walk, here, role, now) returns _
      and state.picture(walk, now) returns picture {
    pace = picture.pace()
    found = alarms(picture, pace)
    keys = state.walkers.keys_in(:under(walk))
    prove every i, listed in list.overdue {
      found[i].1.concerns[here] == concerns_checkpoint(state, walk, listed.badge, here)
    } by {
      alarm_concerns_the_same_checkpoints(state, walk, picture, pace, found[i], listed, here)
    }

    filters_line_up(
      found,
      list.overdue,
      each => each.1.concerns[here],
      listed => concerns_checkpoint(state, walk, listed.badge, here),
      (each, listed) => keys.get(each.0)?.1 == listed.badge,
    )
  }
}

// The harm to rule out: someone is overdue, and not even the finish is told.
pub proof fn finish_counts_everyone(state: State, walk: Str, route: Route, role: Int, now: Moment) {
  require state.walks.row(walk)?.route == route and has_no_dead_end(route)
  require every badge: Int {
    if state.walkers.row((walk, badge)) is some(walker) {
      every sighting in walker.sightings { sighting.checkpoint <= route.finish() }
    }
  }

  claim if overdue_list(state, walk, now) returns list
      and checkpoint_overdue_list(state, walk, route.finish(), role, now) returns own_list {
    own_list.total == list.overdue.size
  }

  is_part_of_the_walks_list(state, walk, route.finish(), role, now)
  if overdue_list(state, walk, now) returns list {
    prove every listed in list.overdue {
      concerns_checkpoint(state, walk, listed.badge, route.finish())
    } by {
      if state.walkers.row((walk, listed.badge)) is some(walker)
          and state.picture(walk, now) returns picture {
        alarm_concerns_the_finish(walker, picture, picture.pace())
      }
    }

    filter_all(
      list.overdue,
      listed => concerns_checkpoint(state, walk, listed.badge, route.finish()),
    )
  }
}

proof fn alarm_concerns_the_finish(walker: Walker, picture: Picture, pace: Pace) {
  spec route = picture.route()

  require has_no_dead_end(route)
  require every sighting in walker.sightings { sighting.checkpoint <= route.finish() }

  claim if alarm(walker, picture, pace) returns found and found is not none {
    is_to_come(walker, picture.course.plan, route.finish())
  }

  if alarm(walker, picture, pace) returns found and found is some(raised) {
    all_lead_to_the_finish(route, raised.last.checkpoint)
  }
}

// An alarm is made from the picture, but concerns the same checkpoints as its stored walker.
proof fn alarm_concerns_the_same_checkpoints(
  state: State,
  walk: Str,
  picture: Picture,
  pace: Pace,
  found: (Size, Alarm),
  listed: OverdueWalker,
  here: Checkpoint,
) {
  require state.walkers_in(walk) returns _ and picture.walkers == state.walkers_in(walk)
  require state.walks.row(walk) == picture.course.plan
  require alarms(picture, pace) returns _ and alarms(picture, pace).has(found)
  require listed.shows_badge_and_alarm(found, state, walk, picture)
  claim found.1.concerns[here] == concerns_checkpoint(state, walk, listed.badge, here)

  key = state.walkers.keys_in(:under(walk))[found.0]
  prove key == (walk, listed.badge)
  if state.walkers.row(key) is some(stored) {
    alarm_ignores_names(stored, picture, pace)
    prove alarm(stored, picture, pace) == found.1
    prove is_last_believed(stored, found.1.last, picture.course.plan)
  }
}

// If two lists match item by item, and two filters keep the same places, what's left matches too.
proof fn filters_line_up<X: Exact, Y: Exact>(
  xs: [X],
  ys: [Y],
  keeps_x: fn(X) -> Bool,
  keeps_y: fn(Y) -> Bool,
  matches: fn(X, Y) -> Bool,
) {
  require xs.size == ys.size
  require every i, x in xs { keeps_x(x) == keeps_y(ys[i]) and matches(x, ys[i]) }
  claim xs.filter(keeps_x).size == ys.filter(keeps_y).size
  claim every i, x in xs.filter(keeps_x) { ys.filter(keeps_y).get(i) is some(y) and matches(x, y) }

  if xs.size > 0 {
    filters_line_up(xs[..xs.size - 1], ys[..ys.size - 1], keeps_x, keeps_y, matches)
  }
}
