// Proves that only the sightings that aren't settled can rule out a withdrawal. Nothing calls this.
part of whereabouts

// The harm to rule out: someone really drops out on their way, and is still searched for.
pub proof fn withdrawal_on_the_way_counts(
  walker: Walker,
  plan: Plan,
  there: Checkpoint,
  at: Moment,
) {
  require walker.withdrawals.has(Withdrawal { checkpoint: there, at })
  require every sighting in walker.sightings {
    sighting.at <= at or is_too_soon(walker, sighting, plan)
  }

  require is_on_the_way(there, walker, plan)
  claim has_withdrawn(walker, plan)

  prove every sighting in walker.sightings {
    if is_believed(walker, sighting, plan) {
      is_at_or_beyond(plan.route.stretches, sighting.checkpoint, there)
    }
  } by {
    settled_leads_there_too(walker, plan, sighting, there)
  }
}

spec fn is_on_the_way(there: Checkpoint, walker: Walker, plan: Plan) -> Bool {
  every origin in walker.sightings {
    if is_unsettled(origin, walker, plan) {
      is_at_or_beyond(plan.route.stretches, origin.checkpoint, there)
    }
  }
}

proof fn settled_leads_there_too(
  walker: Walker,
  plan: Plan,
  sighting: Sighting,
  there: Checkpoint,
) {
  require is_on_the_way(there, walker, plan) and is_believed(walker, sighting, plan)
  claim is_at_or_beyond(plan.route.stretches, sighting.checkpoint, there)
  decreases max_checkpoints - sighting.checkpoint

  prove every other in walker.sightings {
    if is_believed(walker, other, plan)
        and is_way(plan.route.stretches, sighting.checkpoint, other.checkpoint) {
      is_way(plan.route.stretches, sighting.checkpoint, there)
    }
  } by {
    settled_leads_there_too(walker, plan, other, there)
    ways_join(plan.route.stretches, sighting.checkpoint, other.checkpoint, there)
  }
}
