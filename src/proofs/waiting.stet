// Proves which checkpoints wait for a walker who has been seen. Nothing calls this code.
part of whereabouts

// Once a walker is seen beyond everywhere that they were seen before, only the checkpoints ahead of
// them wait for them, whichever scans they missed on the way.
pub proof fn later_sighting_settles(walker: Walker, plan: Plan, last: Sighting, other: Checkpoint) {
  require is_believed(walker, last, plan)
  require every earlier in walker.sightings {
    earlier == last
      or is_too_soon(walker, earlier, plan)
      or (earlier.at < last.at
        and is_way(plan.route.stretches, earlier.checkpoint, last.checkpoint))
  }

  claim if is_to_come(walker, plan, other) { is_way(plan.route.stretches, last.checkpoint, other) }
  claim if other <= last.checkpoint { not is_to_come(walker, plan, other) }
}

// The harm to rule out: a checkpoint ahead of someone's latest sighting stops waiting for them,
// though they've neither withdrawn nor been seen at the finish.
pub proof fn nobody_is_left_behind(
  walker: Walker,
  course: Course,
  last: Sighting,
  ahead: Checkpoint,
) {
  require is_believed(walker, last, course.plan)
  require every other in walker.sightings {
    other.at <= last.at or is_too_soon(walker, other, course.plan)
  }

  require every withdrawal in walker.withdrawals { withdrawal.at < last.at }
  require last.checkpoint < course.plan.route.finish()
    and is_way(course.plan.route.stretches, last.checkpoint, ahead)
  claim awaited_at(walker, course)[ahead]
}
