// Which of a walker's sightings are believed. That's all of them, except for a finish that's too
// soon: before their earliest sighting at the start, plus a quarter of the planned time of the
// shortest way. Where the start and the finish share a field, that's how it looks when the finish
// scans someone who is only setting out.
//
// Replies show all of `walker.sightings`. Whatever is decided goes by `believed_sightings`.
import ./course { Course, is_time_to_finish }
import ./plan { Plan }
import ./route { start }
import ./walker { Sighting, Walker }

// It's at the finish, and even at four times the planned pace, they couldn't have got there from
// any of their sightings at the start.
pub spec fn is_too_soon(walker: Walker, sighting: Sighting, plan: Plan) -> Bool {
  sighting.checkpoint == plan.route.finish()
    and (any first in walker.sightings { first.checkpoint == start })
    and every first in walker.sightings {
      if first.checkpoint == start {
        not is_time_to_finish(plan, start, 4 * (sighting.at.micros() - first.at.micros()))
      }
    }
}

pub spec fn is_believed(walker: Walker, sighting: Sighting, plan: Plan) -> Bool {
  walker.sightings.has(sighting) and not is_too_soon(walker, sighting, plan)
}

pub spec fn is_last_believed(walker: Walker, last: Sighting, plan: Plan) -> Bool {
  is_believed(walker, last, plan) and every other in walker.sightings {
    other.at < last.at
      or (other.at == last.at and other.checkpoint >= last.checkpoint)
      or is_too_soon(walker, other, plan)
  }
}

// Returns the time of their earliest sighting at the start.
pub fn set_out_at(walker: Walker) -> Moment? {
  claim match result {
    some(at) => walker.sightings.has(Sighting { checkpoint: start, at })
      and every other in walker.sightings { other.checkpoint != start or at <= other.at }
    none => every other in walker.sightings { other.checkpoint != start }
  }

  var earliest: Moment? = none
  for sighting in walker.sightings {
    if sighting.checkpoint == start { earliest = min(sighting.at, earliest else sighting.at) }
  }

  earliest
}

// This is the rule as it's run, and `is_too_soon` is the rule as claims state it. `set_out` is the
// walker's `set_out_at`, which the caller finds once for all of their sightings.
pub fn comes_too_soon(sighting: Sighting, set_out: Moment?, course: Course) -> Bool {
  sighting.checkpoint == course.plan.route.finish()
    and set_out is some(first)
    and 4 * (sighting.at - first).micros() < course.shortest_way_micros
}

pub fn believed_sightings(walker: Walker, course: Course) -> List<Sighting> {
  claim every sighting: Sighting {
    result.has(sighting) == is_believed(walker, sighting, course.plan)
  }

  set_out = set_out_at(walker)
  walker.sightings.filter(sighting => not comes_too_soon(sighting, set_out, course))
}

pub fn last_believed(walker: Walker, course: Course) -> Sighting? {
  claim (result is none) == walker.sightings.is_empty()
  claim if result is some(last) { is_last_believed(walker, last, course.plan) }

  // Only a finish can be too soon, so for most walkers nothing has to be copied.
  last = try walker.sightings.max_by(sighting => sighting.order())
  if last.checkpoint != course.plan.route.finish() { return last }
  if not comes_too_soon(last, set_out_at(walker), course) { return last }
  try believed_sightings(walker, course).max_by(sighting => sighting.order())
}
