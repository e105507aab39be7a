// How a checkpoint's overdue list compares with the walk's.
part of walkers

// The checkpoint waits for this stored walker, or their last sighting was there.
pub spec fn is_near(state: State, walk: Str, badge: Int, here: Checkpoint) -> Bool {
  state.walks.row(walk) is some(plan)
    and state.walkers.row((walk, badge)) is some(walker)
    and (is_to_come(walker, plan, here) or any last in walker.sightings {
      last.checkpoint == here and is_last_believed(walker, last, plan)
    })
}

// A checkpoint counts just those on the walk's list who are near it, and shows the first 100 of
// them in the same order.
pub proof fn nearby_is_part_of_the_list(
  state: State,
  walk: Str,
  here: Checkpoint,
  role: Int,
  now: Moment,
) {
  claim if overdue_list(state, walk, now) returns list
      and nearby_list(state, walk, here, role, now) returns nearby {
    near = list.overdue.filter(listed => is_near(state, walk, listed.badge, here))
    nearby.total == near.size
      and nearby.overdue.size == min(near.size, 100)
      and every i, listed in nearby.overdue { listed.badge == near[i].badge }
  }

  if overdue_list(state, walk, now) returns list
      and nearby_list(state, walk, here, role, now) returns _
      and state.picture(walk, now) returns picture {
    pace = picture.pace()
    found = alarms(picture, pace)
    keys = state.walkers.keys_in(:under(walk))
    prove every i, listed in list.overdue {
      found[i].1.is_near[here] == is_near(state, walk, listed.badge, here)
    } by {
      alarm_is_near(state, walk, picture, pace, found[i], listed, here)
    }

    filters_line_up(
      found,
      list.overdue,
      each => each.1.is_near[here],
      listed => is_near(state, walk, listed.badge, here),
      (each, listed) => keys.get(each.0)?.1 == listed.badge,
    )
  }
}

// The harm to rule out: someone is overdue, and not even the finish is told.
pub proof fn finish_counts_everyone(state: State, walk: Str, route: Route, role: Int, now: Moment) {
  require state.walks.row(walk)?.route == route and has_no_dead_end(route)
  require every badge: Int {
    if state.walkers.row((walk, badge)) is some(walker) {
      every sighting in walker.sightings { sighting.checkpoint <= route.finish() }
    }
  }

  claim if overdue_list(state, walk, now) returns list
      and nearby_list(state, walk, route.finish(), role, now) returns nearby {
    nearby.total == list.overdue.size
  }

  nearby_is_part_of_the_list(state, walk, route.finish(), role, now)
  if overdue_list(state, walk, now) returns list {
    prove every listed in list.overdue { is_near(state, walk, listed.badge, route.finish()) } by {
      if state.walkers.row((walk, listed.badge)) is some(walker)
          and state.picture(walk, now) returns picture {
        finish_is_near(walker, picture, picture.pace())
      }
    }

    filter_all(list.overdue, listed => is_near(state, walk, listed.badge, route.finish()))
  }
}

proof fn finish_is_near(walker: Walker, picture: Picture, pace: Pace) {
  spec route = picture.route()

  require has_no_dead_end(route)
  require every sighting in walker.sightings { sighting.checkpoint <= route.finish() }

  claim if alarm(walker, picture, pace) returns found and found is not none {
    is_to_come(walker, picture.course.plan, route.finish())
  }

  if alarm(walker, picture, pace) returns found and found is some(raised) {
    all_lead_to_the_finish(route, raised.last.checkpoint)
  }
}

// An alarm is made from the picture, but is near the same checkpoints as its stored walker.
proof fn alarm_is_near(
  state: State,
  walk: Str,
  picture: Picture,
  pace: Pace,
  found: (Size, Alarm),
  listed: OverdueWalker,
  here: Checkpoint,
) {
  require state.walkers_in(walk) returns _ and picture.walkers == state.walkers_in(walk)
  require state.walks.row(walk) == picture.course.plan
  require alarms(picture, pace) returns _ and alarms(picture, pace).has(found)
  require listed.is_for(found, state, walk, picture)
  claim found.1.is_near[here] == is_near(state, walk, listed.badge, here)

  key = state.walkers.keys_in(:under(walk))[found.0]
  prove key == (walk, listed.badge)
  if state.walkers.row(key) is some(stored) {
    alarm_ignores_names(stored, picture, pace)
    prove alarm(stored, picture, pace) == found.1
    prove is_last_believed(stored, found.1.last, picture.course.plan)
  }
}

// If two lists match item by item, and two filters keep the same places, what's left matches too.
proof fn filters_line_up<X: Exact, Y: Exact>(
  xs: [X],
  ys: [Y],
  keeps_x: fn(X) -> Bool,
  keeps_y: fn(Y) -> Bool,
  matches: fn(X, Y) -> Bool,
) {
  require xs.size == ys.size
  require every i, x in xs { keeps_x(x) == keeps_y(ys[i]) and matches(x, ys[i]) }
  claim xs.filter(keeps_x).size == ys.filter(keeps_y).size
  claim every i, x in xs.filter(keeps_x) { ys.filter(keeps_y).get(i) is some(y) and matches(x, y) }

  if xs.size > 0 {
    filters_line_up(xs[..xs.size - 1], ys[..ys.size - 1], keeps_x, keeps_y, matches)
  }
}
