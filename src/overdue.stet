// Who is overdue.
part proofs/unnamed_alarm

import ./choice { followed_loop }
import ./course { Course }
import ./pace { Pace }
import ./picture { Picture }
import ./plan { Plan }
import ./route { Checkpoint, max_checkpoints }
import ./status { status_of, walking_from }
import ./too_soon { last_believed }
import ./walker { Sighting, Walker }
import ./whereabouts { awaited_at, is_to_come }

// Even on the slowest ground and at the slowest pace that's predicted, this is too long for any way
// on from the sighting: four and a half times its planned time, and the grace period.
pub spec fn is_surely_late(last: Sighting, plan: Plan, now: Moment) -> Bool {
  late_by = now.micros() - last.at.micros() - plan.timing.grace_minutes * 60_000_000
  late_by > 0 and every stretch in plan.route.stretches {
    if stretch.from == last.checkpoint {
      2 * late_by > 9 * stretch.meters * plan.timing.minutes_per_km * 60_000
    }
  }
}

// Returns the checkpoint that comes after this sighting on the walker's loop, if they follow one.
fn heading(walker: Walker, last: Sighting, picture: Picture) -> Checkpoint? {
  claim match followed_loop(walker, picture.loops, picture.course) {
    some(followed) => result == followed.next_after(last.checkpoint)
    none => result is none
  }

  (try followed_loop(walker, picture.loops, picture.course)).next_after(last.checkpoint)
}

// Returns how long a walker may go unseen after this sighting, on their way to `next`. If that's
// none they may take any way on, so they get the time for the slowest.
fn allowance(
  walker: Walker,
  last: Sighting,
  next: Checkpoint?,
  course: Course,
  pace: Pace,
) -> Duration {
  claim result >= 1m * course.plan.timing.grace_minutes
  claim every now: Moment {
    if is_surely_late(last, course.plan, now) { now - last.at > result }
  }

  // It's one and a half times the longest that they're expected to take, and the grace period.
  spec expected = pace.times_for(walker, course)
  spec grace = 1m * course.plan.timing.grace_minutes
  claim every at, stretch in course.plan.route.stretches {
    if stretch.from == last.checkpoint and (next is none or next == stretch.to) {
      result >= expected[at] * 3 / 2 + grace
    }
  }

  claim result == grace or any at, stretch in course.plan.route.stretches {
    stretch.from == last.checkpoint
      and (next is none or next == stretch.to)
      and result == expected[at] * 3 / 2 + grace
  }

  times = pace.times_for(walker, course)
  var slowest = 0s
  for at, stretch in course.plan.route.stretches {
    may_be_their_way = match next {
      some(checkpoint) => stretch.to == checkpoint
      none => true  // With no loop to follow, they could be heading anywhere.
    }

    if stretch.from == last.checkpoint and may_be_their_way { slowest = max(slowest, times[at]) }
  }

  slowest * 3 / 2 + 1m * course.plan.timing.grace_minutes
}

// Returns the last moment at which a walker isn't overdue, or none unless they're still out.
pub fn overdue_after(walker: Walker, picture: Picture, pace: Pace) -> Moment? {
  claim (result is not none) == (status_of(walker, picture.course) is :out)
  claim if result is some(deadline) {
    last_believed(walker, picture.course) is some(last)
      and deadline
        == last.at + allowance(walker, last, heading(walker, last, picture), picture.course, pace)
  }

  // The harm to rule out: a loop gives someone longer than they'd have with none.
  claim if result is some(deadline) and last_believed(walker, picture.course) is some(last) {
    if allowance(walker, last, none, picture.course, pace) returns longest {
      deadline <= last.at + longest
    }
  }

  last = try walking_from(walker, picture.course)
  last.at + allowance(walker, last, heading(walker, last, picture), picture.course, pace)
}

// An alarm concerns the checkpoints that its walker could still reach, and the one where they were
// last seen, at which they may have withdrawn. `offline` has those whose silence might explain it.
pub data Alarm {
  last: Sighting,
  since: Moment,
  concerns: [Bool; max_checkpoints],
  offline: List<Checkpoint>,
}

// Returns none unless the walker is overdue. An offline checkpoint never holds back an alarm, since
// a walker can be in trouble just as well while a phone has no signal.
pub fn alarm(walker: Walker, picture: Picture, pace: Pace) -> Alarm? {
  claim match overdue_after(walker, picture, pace) {
    some(deadline) if picture.now > deadline => result?.since == deadline
    else => result is none
  }

  claim if walking_from(walker, picture.course) is some(last) {
    if is_surely_late(last, picture.course.plan, picture.now) { result is not none }
  }

  claim if result is some(raised) {
    status_of(walker, picture.course) is :out
      and raised.last == last_believed(walker, picture.course)
  }

  claim if result is some(raised) {
    every checkpoint: Checkpoint {
      raised.offline.has(checkpoint)
        == (picture.offline.has(checkpoint)
          and (checkpoint == raised.last.checkpoint
            or is_to_come(walker, picture.course.plan, checkpoint)))
    }
  }

  claim if result is some(raised) {
    every checkpoint: Checkpoint {
      raised.concerns[checkpoint]
        == (checkpoint == raised.last.checkpoint
          or is_to_come(walker, picture.course.plan, checkpoint))
    }
  }

  last = try walking_from(walker, picture.course)
  allowed = allowance(walker, last, heading(walker, last, picture), picture.course, pace)
  if picture.now - last.at <= allowed { return none }

  var concerns = awaited_at(walker, picture.course)
  concerns[last.checkpoint] = true
  offline = picture.offline.filter(checkpoint => concerns[checkpoint])
  Alarm { last, since: last.at + allowed, concerns, offline }
}

// Returns each overdue walker's position in the picture, and their alarm. The longest overdue is
// first, and those who tie are in the picture's order.
pub fn alarms(picture: Picture, pace: Pace) -> List<(Size, Alarm)> {
  claim every at, walker in picture.walkers {
    alarm(walker, picture, pace) returns _
      and (alarm(walker, picture, pace) is none or result.any(each => each.0 == at))
  }

  claim every each in result {
    picture.walkers.get(each.0) is some(walker) and alarm(walker, picture, pace) == each.1
  }

  var found = List<(Size, Alarm)>()
  for at, walker in picture.walkers {
    invariant every done in 0..at {
      alarm(picture.walkers[done], picture, pace) returns _
        and (alarm(picture.walkers[done], picture, pace) is none
          or found.any(each => each.0 == done))
    }

    found.push((at, alarm(walker, picture, pace) else continue))
  }

  found.sort_by(((_, raised)) => raised.since)
  found
}
