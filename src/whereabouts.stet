// Where a walker has been, and where they could still go.
part proofs/upload_order, proofs/withdrawals

import ./route { Checkpoint, max_checkpoints, start }
import ./plan { Plan }
import ./status { has_finished, has_withdrawn, status_of }
import ./too_soon { believed_sightings, is_believed, is_too_soon, last_believed }
import ./walker { Report, Sighting, Walker, Withdrawal, in_time_order }
import ./course { Course, is_at_or_beyond, is_way, ways_join }

// The walker has since been seen further along.
spec fn is_settled(sighting: Sighting, walker: Walker, plan: Plan) -> Bool {
  any other in walker.sightings {
    other.at > sighting.at
      and is_way(plan.route.stretches, sighting.checkpoint, other.checkpoint)
      and not is_too_soon(walker, other, plan)
  }
}

spec fn is_unsettled(sighting: Sighting, walker: Walker, plan: Plan) -> Bool {
  is_believed(walker, sighting, plan) and not is_settled(sighting, walker, plan)
}

// The walker isn't accounted for, and could reach the checkpoint. One who hasn't been seen at all
// could be anywhere, since the start may have missed them.
pub spec fn is_to_come(walker: Walker, plan: Plan, checkpoint: Checkpoint) -> Bool {
  if not walker.has_started() { return walker.entry is not none and not walker.is_no_show }
  if has_finished(walker, plan) or has_withdrawn(walker, plan) { return false }
  any sighting in walker.sightings {
    is_unsettled(sighting, walker, plan)
      and is_way(plan.route.stretches, sighting.checkpoint, checkpoint)
  }
}

// Returns the sightings that a walker may be walking on from. That's usually just their last one.
// But if sightings conflict, as when they're on two branches, there's no telling which is a
// mistake, so both count.
pub fn unsettled(walker: Walker, course: Course) -> List<Sighting> {
  claim every sighting: Sighting {
    result.has(sighting) == is_unsettled(sighting, walker, course.plan)
  }

  believed = believed_sightings(walker, course)
  believed.filter(sighting => not believed.any(other => {
    other.at > sighting.at and course.leads(sighting.checkpoint, other.checkpoint)
  }))
}

// Returns whether each checkpoint has to wait for this walker.
pub fn awaited_at(walker: Walker, course: Course) -> [Bool; max_checkpoints] {
  claim every checkpoint: Checkpoint {
    result[checkpoint] == is_to_come(walker, course.plan, checkpoint)
  }

  status = status_of(walker, course)
  if status is not :out { return [status is :not_started; max_checkpoints] }

  origins = unsettled(walker, course)
  var is_awaited = [false; max_checkpoints]
  for checkpoint in 0..max_checkpoints {
    is_awaited[checkpoint] = origins.any(origin => course.leads(origin.checkpoint, checkpoint))
  }

  is_awaited
}

// Once a walker is seen beyond everywhere that they were seen before, only the checkpoints ahead of
// them wait for them, whichever scans they missed on the way.
pub proof fn later_sighting_settles(walker: Walker, plan: Plan, last: Sighting, other: Checkpoint) {
  require is_believed(walker, last, plan)
  require every earlier in walker.sightings {
    earlier == last
      or is_too_soon(walker, earlier, plan)
      or (earlier.at < last.at
        and is_way(plan.route.stretches, earlier.checkpoint, last.checkpoint))
  }

  claim if is_to_come(walker, plan, other) { is_way(plan.route.stretches, last.checkpoint, other) }
  claim if other <= last.checkpoint { not is_to_come(walker, plan, other) }
}

// The harm to rule out: a checkpoint ahead of someone's latest sighting stops waiting for them,
// though they've neither withdrawn nor been seen at the finish.
pub proof fn nobody_is_left_behind(
  walker: Walker,
  course: Course,
  last: Sighting,
  ahead: Checkpoint,
) {
  require is_believed(walker, last, course.plan)
  require every other in walker.sightings {
    other.at <= last.at or is_too_soon(walker, other, course.plan)
  }

  require every withdrawal in walker.withdrawals { withdrawal.at < last.at }
  require last.checkpoint < course.plan.route.finish()
    and is_way(course.plan.route.stretches, last.checkpoint, ahead)
  claim awaited_at(walker, course)[ahead]
}

// The harm to rule out: the finish scans someone who is only setting out, and that gets them
// counted as safe. By `order_is_ignored`, it doesn't matter which report came first.
pub proof fn early_finish_hides_nobody(
  before: Walker,
  early: Sighting,
  course: Course,
  after: Walker,
) {
  require is_too_soon(before, early, course.plan)
  require after == Walker { ..before, sightings: after.sightings }
    and after.sightings == before.sightings + [early]
  claim are_alike(before, after, course)
}

// The harm to rule out: a mistyped badge, withdrawn somewhere that its wearer can't have walked to,
// gets them counted as safe. By `order_is_ignored`, it doesn't matter which report came first.
pub proof fn stray_withdrawal_hides_nobody(
  before: Walker,
  stray: Withdrawal,
  origin: Sighting,
  course: Course,
  after: Walker,
) {
  require is_unsettled(origin, before, course.plan)
  require stray.checkpoint is some(there)
    and there != origin.checkpoint
    and not is_way(course.plan.route.stretches, origin.checkpoint, there)
  require after.sightings == before.sightings and after.withdrawals == before.withdrawals + [stray]
  claim status_of(after, course) == status_of(before, course)
  claim every checkpoint: Checkpoint {
    is_to_come(after, course.plan, checkpoint) == is_to_come(before, course.plan, checkpoint)
  }
}

// The harm to rule out: someone names one loop and walks another, and it stops waiting for them.
pub proof fn loops_hide_nobody(plain: Walker, chooser: Walker, course: Course) {
  require chooser == Walker { ..plain, loop_history: chooser.loop_history }
  claim are_alike(plain, chooser, course)
}

// Returns the checkpoints that a walker must have passed, but wasn't scanned at.
pub fn missed_scans(walker: Walker, course: Course) -> List<Checkpoint> {
  stops =
    [start] + in_time_order(believed_sightings(walker, course)).map(sighting => sighting.checkpoint)
  course.plan.route.checkpoints().filter(checkpoint => {
    if walker.sightings.any(sighting => sighting.checkpoint == checkpoint) { return false }
    if checkpoint == start { return stops.size > 1 }
    any i in 1..stops.size { course.must_pass(stops[i - 1], checkpoint, stops[i]) }
  })
}
