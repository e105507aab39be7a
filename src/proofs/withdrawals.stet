// Proves that a withdrawal is ruled out by just the sightings that aren't settled. Nothing calls
// this code.
part of whereabouts

// The harm to rule out: a mistyped badge, withdrawn somewhere that its wearer can't have walked to,
// gets them counted as safe. By `order_is_ignored`, it doesn't matter which report came first.
pub proof fn stray_withdrawal_hides_nobody(
  before: Walker,
  stray: Withdrawal,
  origin: Sighting,
  course: Course,
  after: Walker,
) {
  require is_unsettled(origin, before, course.plan)
  require stray.checkpoint is some(there)
    and there != origin.checkpoint
    and not is_way(course.plan.route.stretches, origin.checkpoint, there)
  require after.sightings == before.sightings and after.withdrawals == before.withdrawals + [stray]
  claim status_of(after, course) == status_of(before, course)
  claim every checkpoint: Checkpoint {
    is_to_come(after, course.plan, checkpoint) == is_to_come(before, course.plan, checkpoint)
  }
}

// The harm to rule out: someone really drops out on their way, and is still searched for.
pub proof fn withdrawal_on_the_way_counts(
  walker: Walker,
  plan: Plan,
  there: Checkpoint,
  at: Moment,
) {
  require walker.withdrawals.has(Withdrawal { checkpoint: there, at })
  require every sighting in walker.sightings {
    sighting.at <= at or is_too_soon(walker, sighting, plan)
  }

  require is_on_the_way(there, walker, plan)
  claim has_withdrawn(walker, plan)

  prove every sighting in walker.sightings {
    if is_believed(walker, sighting, plan) {
      is_at_or_beyond(plan.route.stretches, sighting.checkpoint, there)
    }
  } by {
    settled_leads_there_too(walker, plan, sighting, there)
  }
}

spec fn is_on_the_way(there: Checkpoint, walker: Walker, plan: Plan) -> Bool {
  every origin in walker.sightings {
    if is_unsettled(origin, walker, plan) {
      is_at_or_beyond(plan.route.stretches, origin.checkpoint, there)
    }
  }
}

proof fn settled_leads_there_too(
  walker: Walker,
  plan: Plan,
  sighting: Sighting,
  there: Checkpoint,
) {
  require is_on_the_way(there, walker, plan) and is_believed(walker, sighting, plan)
  claim is_at_or_beyond(plan.route.stretches, sighting.checkpoint, there)
  decreases max_checkpoints - sighting.checkpoint

  prove every other in walker.sightings {
    if is_believed(walker, other, plan)
        and is_way(plan.route.stretches, sighting.checkpoint, other.checkpoint) {
      is_way(plan.route.stretches, sighting.checkpoint, there)
    }
  } by {
    settled_leads_there_too(walker, plan, other, there)
    ways_join(plan.route.stretches, sighting.checkpoint, other.checkpoint, there)
  }
}
