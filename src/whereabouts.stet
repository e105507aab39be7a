// Where a walker has been, and where they could still go.
part proofs/no_difference, proofs/waiting, proofs/withdrawals

import ./course { Course, is_at_or_beyond, is_way, ways_join }
import ./plan { Plan }
import ./route { Checkpoint, max_checkpoints, start }
import ./status { has_finished, has_withdrawn, status_of }
import ./too_soon { believed_sightings, is_believed, is_too_soon, last_believed }
import ./walker { Report, Sighting, Walker, Withdrawal, in_time_order }

// The walker has since been seen further along.
spec fn is_settled(sighting: Sighting, walker: Walker, plan: Plan) -> Bool {
  any other in walker.sightings {
    other.at > sighting.at
      and is_way(plan.route.stretches, sighting.checkpoint, other.checkpoint)
      and not is_too_soon(walker, other, plan)
  }
}

spec fn is_unsettled(sighting: Sighting, walker: Walker, plan: Plan) -> Bool {
  is_believed(walker, sighting, plan) and not is_settled(sighting, walker, plan)
}

// The walker isn't accounted for, and could reach the checkpoint. One who hasn't been seen at all
// could be anywhere, since the start may have missed them.
pub spec fn is_to_come(walker: Walker, plan: Plan, checkpoint: Checkpoint) -> Bool {
  if not walker.has_started() { return walker.entry is not none and not walker.is_no_show }
  if has_finished(walker, plan) or has_withdrawn(walker, plan) { return false }
  any sighting in walker.sightings {
    is_unsettled(sighting, walker, plan)
      and is_way(plan.route.stretches, sighting.checkpoint, checkpoint)
  }
}

// Returns the sightings that a walker may be walking on from. That's usually just their last one.
// But if sightings conflict, as when they're on two branches, there's no telling which is a
// mistake, so both count.
pub fn unsettled(walker: Walker, course: Course) -> List<Sighting> {
  claim every sighting: Sighting {
    result.has(sighting) == is_unsettled(sighting, walker, course.plan)
  }

  believed = believed_sightings(walker, course)
  believed.filter(sighting => not believed.any(other => {
    other.at > sighting.at and course.leads(sighting.checkpoint, other.checkpoint)
  }))
}

// Returns whether each checkpoint has to wait for this walker.
pub fn awaited_at(walker: Walker, course: Course) -> [Bool; max_checkpoints] {
  claim every checkpoint: Checkpoint {
    result[checkpoint] == is_to_come(walker, course.plan, checkpoint)
  }

  status = status_of(walker, course)
  if status is not :out { return [status is :not_started; max_checkpoints] }

  origins = unsettled(walker, course)
  var is_awaited = [false; max_checkpoints]
  for checkpoint in 0..max_checkpoints {
    is_awaited[checkpoint] = origins.any(origin => course.leads(origin.checkpoint, checkpoint))
  }

  is_awaited
}

// Returns the checkpoints that a walker must have passed, but wasn't scanned at.
pub fn missed_scans(walker: Walker, course: Course) -> List<Checkpoint> {
  stops =
    [start] + in_time_order(believed_sightings(walker, course)).map(sighting => sighting.checkpoint)
  course.plan.route.checkpoints().filter(checkpoint => {
    if walker.sightings.any(sighting => sighting.checkpoint == checkpoint) { return false }
    if checkpoint == start { return stops.size > 1 }
    any i in 1..stops.size { course.must_pass(stops[i - 1], checkpoint, stops[i]) }
  })
}
