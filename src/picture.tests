// These walk made-up people round made-up routes, and compare the picture with what really
// happened.
import ./forecast { Window, forecast, likely_stretch, outlook }
import ./histories { Drawn, state_after, walk }
import ./overdue { alarm, overdue_after }
import ./samples { Spot, all_paths, every_loop, minute, plan_of, registered_for }
import ./status { tally }
import ./too_soon { last_believed }
import ./walker { Entry, Sighting }
import ./whereabouts { missed_scans }

type SmallCount = Int where 0 <= it <= 90

test "the ways agree with a list of every path" (pairs: List<(Spot, Spot)>) {
  route = plan_of(pairs).route
  course = Course(plan_of(pairs))
  for from in 0..6 {
    for to in 0..6 {
      paths = if from == to { List<List<Int>>() } else { all_paths(route, from, to) }
      expect course.leads(from, to) == not paths.is_empty()
      for middle in from + 1..to {
        is_on_all = not paths.is_empty() and paths.all(path => path.has(middle))
        expect course.must_pass(from, middle, to) == is_on_all
      }
    }
  }
}

data Visit { minutes_later: SmallCount, is_uploaded: Bool }
data Person { choice: SmallCount, visits: [Visit; 6] }

test "no checkpoint is cleared ahead of anyone, whichever scans are missing" (
  pairs: List<(Spot, Spot)>,
  person: Person,
  progress: Spot,
) {
  plan = plan_of(pairs)
  paths = all_paths(plan.route, 0, 5)
  path = paths[person.choice % paths.size]
  passed = path.first_items(progress + 1)

  var walker = Walker { entry: Entry { name: "Ann" } }, clock = 0
  for i, checkpoint in passed {
    clock += person.visits[i].minutes_later
    if person.visits[i].is_uploaded {
      _ = walker.record(:seen(Sighting { checkpoint, at: minute(clock) }))
    }
  }

  picture = Picture(plan, [walker], [], [start], [], minute(clock + 24 * 60))
  for ahead in path[passed.size..] { expect picture.standing(ahead) == :open }
  expect missed_scans(walker, picture.course).all(missed => passed.has(missed))
  if passed.size < path.size and walker.has_started() {
    expect alarm(walker, picture, picture.pace()) is not none
  }
}

// It has a walker for each of the six badges, even if nothing was reported of them.
fn picture_of(plan: Plan, history: [Drawn]) -> Picture {
  state = state_after(plan, history, tick: 30m)
  walkers = List.filled_by(6, i => state.walkers.get((walk, i + 1)) else Walker {})
  Picture(plan, walkers, [], [], [], minute(160))
}

test "late and repeated uploads give the same picture" (
  pairs: List<(Spot, Spot)>,
  delayed: List<(Drawn, SmallCount)>,
) {
  (plan, history) = (plan_of(pairs), delayed.map(((drawn, _)) => drawn))
  as_uploaded = delayed.sorted_by(((_, delay)) => delay).map(((drawn, _)) => drawn)
  on_time = picture_of(plan, history.sorted_by(drawn => drawn.ticks))
  late = picture_of(plan, as_uploaded + history)
  (pace, late_pace) = (on_time.pace(), late.pace())
  expect tally(late.walkers, late.course) == tally(on_time.walkers, on_time.course)
    and late.to_come == on_time.to_come
  expect outlook(late, late_pace) == outlook(on_time, pace)
  for i, walker in on_time.walkers {
    expect alarm(late.walkers[i], late, late_pace) == alarm(walker, on_time, pace)
  }

  // Everyone who is out is awaited at the finish, and is counted on some stretch.
  (out, headcounts) =
    (tally(late.walkers, late.course).still_out, outlook(late, late_pace).headcounts)
  expect late.to_come[5] == out
  expect headcounts.sum(count => count.at_least) <= out <= headcounts.sum(count => count.at_most)
}

test "a refused scan holds up just the checkpoints on a path from it" (
  pairs: List<(Spot, Spot)>,
  origin: Spot,
  is_closed: Bool,
) {
  plan = plan_of(pairs)
  closed = if is_closed { plan.route.checkpoints() } else { List<Checkpoint>() }
  (before, after) = (
    Picture(plan, [], [], closed, [], minute(0)),
    Picture(plan, [], [], closed, [origin], minute(0)),
  )
  for checkpoint in 0..6 {
    if all_paths(plan.route, origin, checkpoint).is_empty() {
      expect after.standing(checkpoint) == before.standing(checkpoint)
    } else {
      expect after.obstacle(checkpoint) == :scan_was_refused
      expect after.standing(checkpoint) == if is_closed { :needed_again } else { :open }
    }
  }
}

// Returns the walk with no loops and then with them, where these checkpoints are online.
fn without_and_with_loops(
  plan: Plan,
  history: [Drawn],
  picks: [SmallCount?; 6],
  online: [Spot],
) -> (Picture, Picture) {
  (known, now) = (every_loop(plan), minute(160))
  phones = online.map(checkpoint => Phone {
    walk: "",
    checkpoint,
    label: "Bo",
    key_hash: "",
    last_heard: now,
  })

  plain = picture_of(plan, history).walkers
    .map(walker => Walker { ..walker, entry: Entry { name: "Ann" } })
  choosers = List.filled_by(6, i => match picks[i] {
    some(pick) => registered_for(pick % known.listed.size, plain[i])
    none => plain[i]
  })

  (
    Picture(plan, plain, phones, [start], [], now),
    Picture(plan, choosers, phones, [start], [], now, known),
  )
}

test "loops only bring alarms forward, and change no count, standing, pace, flag or possibility" (
  pairs: List<(Spot, Spot)>,
  history: List<Drawn>,
  picks: [SmallCount?; 6],
  online: List<Spot>,
) {
  plan = plan_of(pairs)
  (before, after) = without_and_with_loops(plan, history, picks, online)
  (pace, new_pace) = (before.pace(), after.pace())
  counts = tally(after.walkers, after.course)
  expect counts == tally(before.walkers, before.course) and new_pace.usual == pace.usual
  expect after.to_come == before.to_come and after.offline == before.offline
  for checkpoint in 0..6 {
    expect after.standing(checkpoint) == before.standing(checkpoint)
  }

  for i, walker in after.walkers {
    plain = before.walkers[i]
    expect missed_scans(walker, after.course) == missed_scans(plain, before.course)
    expect forecast(walker, after, new_pace)?.stretches == forecast(plain, before, pace)?.stretches
    raised = alarm(plain, before, pace) else continue
    expect alarm(walker, after, new_pace) is some(sooner)
      and sooner.since <= raised.since
      and sooner.offline == raised.offline
  }

  (was, ahead) = (outlook(before, pace), outlook(after, new_pace))
  expect ahead.headcounts.map(count => (count.at_least, count.at_most))
    == was.headcounts.map(count => (count.at_least, count.at_most))
  expect ahead.headcounts.sum(count => count.likely) + ahead.unplaced == counts.still_out
}

test "on any route, a walker's alarm, arrivals and likely stretch agree with a walk along their loop" (
  pairs: List<(Spot, Spot)>,
  lengths: [SmallCount; 15],
  history: List<Drawn>,
  picks: [SmallCount?; 6],
  online: List<Spot>,
) {
  var plan = plan_of(pairs)
  for at, edit stretch in plan.route.stretches { stretch.meters = 100 + 100 * lengths[at] }

  (before, after) = without_and_with_loops(plan, history, picks, online)
  pace = after.pace()
  var likely_to_come = [0; 6]
  for i, walker in after.walkers {
    chosen =
      picks[i].map(pick => after.loops.listed[pick % after.loops.listed.size].checkpoints) else []
    is_following =
      chosen != [] and chosen.has(last_believed(walker, after.course)?.checkpoint else start)
    for checkpoint in 0..6 {
      if awaited_at(walker, after.course)[checkpoint]
          and (chosen.has(checkpoint) or not is_following) {
        likely_to_come[checkpoint] += 1
      }
    }

    found = forecast(walker, after, pace)
    expect likely_stretch(walker, after, pace) == found?.likely
    if not is_following or found is none {
      expect found == forecast(before.walkers[i], before, pace) and found?.likely is none
      expect overdue_after(walker, after, pace) == overdue_after(before.walkers[i], before, pace)
      continue
    }

    last = last_believed(walker, after.course) else panic("they're out")
    (stops, times) =
      (chosen.filter(stop => stop >= last.checkpoint), pace.times_for(walker, after.course))
    legs = List.filled_by(
      stops.size - 1,
      n => plan.route.find_stretch(stops[n], stops[n + 1]) else panic("it's a path"),
    )
    due = List.filled_by(legs.size, n => last.at + 1us * legs[..=n].sum(leg => times[leg].micros()))
    expect overdue_after(walker, after, pace) == last.at + times[legs[0]] * 3 / 2 + 15m
    for checkpoint in 0..6 {
      expect found?.arrivals[checkpoint]
        == stops[1..].find(checkpoint).map(n => Window { earliest: due[n], latest: due[n] })
    }

    var on = 0
    while on < legs.size - 1 and not online.has(stops[on + 1]) and due[on] < after.now { on += 1 }
    expect found?.likely == legs[on]
  }

  expect after.likely_to_come[..6] == likely_to_come[..]
}
