// Proves that the order of a walker's sightings doesn't change their choice. Nothing calls this
// code.
part of choice

// A sighting as it's uploaded, with the loop that it carries if the walk has that loop.
pub data Carried { sighting: Sighting, loop: LoopId? }

// It carries a loop, and hasn't been struck.
spec fn Carried.switches(self, walker: Walker) -> Bool {
  @loop is not none and (walker.sightings.has(@sighting) or not walker.struck.has(:seen(@sighting)))
}

// The later history has what the walker's had, and the switches of just these uploads.
spec fn adds_switches(later: LoopHistory, walker: Walker, uploads: [Carried]) -> Bool {
  earlier = walker.loop_history
  later.registered == earlier.registered
    and later.call == earlier.call
    and every sighting: Sighting {
      later.has_switch(sighting)
        == (earlier.has_switch(sighting)
          or any each in uploads { each.switches(walker) and each.sighting == sighting })
    }
    and every sighting: Sighting, id: LoopId {
      later.agrees_on(sighting, id)
        == (earlier.agrees_on(sighting, id) and every each in uploads {
          if each.switches(walker) and each.sighting == sighting { each.loop == id }
        })
    }
}

// Returns the walker once these sightings have come in, or none if one of them is refused.
fn after_uploads(walker: Walker, uploads: [Carried]) -> Walker? {
  claim if result is some(later) { adds_switches(later.loop_history, walker, uploads) }
  claim if result is some(later) {
    every sighting: Sighting {
      later.sightings.has(sighting)
        == (walker.sightings.has(sighting)
          or (not walker.struck.has(:seen(sighting))
            and any each in uploads { each.sighting == sighting }))
    }
  }

  var later = copy walker
  for next in uploads {
    if later.record(:seen(next.sighting)) is :too_many_reports { return none }
    if next.loop is some(id) { _ = later.switch_at(next.sighting, id) }
  }

  later
}

// The same sightings and switches, in any order and with any repeats, give the same choice. That's
// unless one is refused: see rule 5 in NOTES.md.
pub proof fn order_keeps_choice(
  walker: Walker,
  on_time: [Carried],
  late: [Carried],
  course: Course,
) {
  require every each: Carried { on_time.has(each) == late.has(each) }
  claim if after_uploads(walker, on_time) is some(a) and after_uploads(walker, late) is some(b) {
    chosen_loop(a, course) == chosen_loop(b, course)
  }

  if after_uploads(walker, on_time) is some(a) and after_uploads(walker, late) is some(b) {
    only_switches_matter(a, b, course)
  }
}

proof fn only_switches_matter(a: Walker, b: Walker, course: Course) {
  spec first = a.loop_history
  spec second = b.loop_history

  require first.registered == second.registered and first.call == second.call
  require every each: Sighting { a.sightings.has(each) == b.sightings.has(each) }
  require every each: Sighting { first.has_switch(each) == second.has_switch(each) }
  require every each: Sighting, id: LoopId {
    first.agrees_on(each, id) == second.agrees_on(each, id)
  }

  claim chosen_loop(a, course) == chosen_loop(b, course)

  prove every each: Sighting {
    is_too_soon(a, each, course.plan) == is_too_soon(b, each, course.plan)
  }

  prove every at: Moment {
    has_switch_at(a, course.plan, at) == has_switch_at(b, course.plan, at)
  }

  prove every at: Moment, id: LoopId {
    agrees_at(a, course.plan, at, id) == agrees_at(b, course.plan, at, id)
  }
}
