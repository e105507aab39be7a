// Proves that only the sightings that aren't settled can rule out a withdrawal. Nothing calls this.
part of whereabouts

// The harm to rule out: someone really drops out on their way, and is still searched for.
pub proof fn withdrawal_on_the_way_counts(
  walker: Walker,
  walk: Walk,
  there: Checkpoint,
  at: Moment,
) {
  require walker.withdrawals.has(Withdrawal { checkpoint: there, at })
  require every sighting in walker.sightings {
    sighting.at <= at or walker.is_too_soon(sighting, walk)
  }

  require is_on_the_way(there, walker, walk)
  claim walker.has_withdrawn(walk)

  prove every sighting in walker.sightings {
    if walker.was_seen(sighting, walk) {
      is_at_or_beyond(walk.route.stretches, sighting.checkpoint, there)
    }
  } by {
    settled_leads_there_too(walker, walk, sighting, there)
  }
}

spec fn is_on_the_way(there: Checkpoint, walker: Walker, walk: Walk) -> Bool {
  every origin in walker.sightings {
    if is_unsettled(origin, walker, walk) {
      is_at_or_beyond(walk.route.stretches, origin.checkpoint, there)
    }
  }
}

proof fn settled_leads_there_too(
  walker: Walker,
  walk: Walk,
  sighting: Sighting,
  there: Checkpoint,
) {
  require is_on_the_way(there, walker, walk) and walker.was_seen(sighting, walk)
  claim is_at_or_beyond(walk.route.stretches, sighting.checkpoint, there)
  decreases max_checkpoints - sighting.checkpoint

  prove every other in walker.sightings {
    if walker.was_seen(other, walk)
        and is_way(walk.route.stretches, sighting.checkpoint, other.checkpoint) {
      is_way(walk.route.stretches, sighting.checkpoint, there)
    }
  } by {
    settled_leads_there_too(walker, walk, other, there)
    ways_join(walk.route.stretches, sighting.checkpoint, other.checkpoint, there)
  }
}
