// Lemmas about the ways between checkpoints.
part of course

pub proof fn ways_join(stretches: [Stretch], from: Checkpoint, middle: Checkpoint, to: Checkpoint) {
  require is_way(stretches, from, middle) and is_at_or_beyond(stretches, middle, to)
  claim is_way(stretches, from, to)
  decreases max_checkpoints - from

  if stretches.first_where(each => each.from == from and is_way(stretches, each.to, middle))
      is some(next) {
    ways_join(stretches, next.to, middle, to)
  }
}

pub proof fn all_lead_to_the_finish(route: Route, from: Checkpoint) {
  require has_no_dead_end(route) and from <= route.finish()
  claim is_at_or_beyond(route.stretches, from, route.finish())
  decreases max_checkpoints - from

  if route.stretches.first_where(stretch => stretch.from == from) is some(next) {
    all_lead_to_the_finish(route, next.to)
  }
}
