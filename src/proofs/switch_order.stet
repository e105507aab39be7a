// Proves that the order of a walker's sightings doesn't change their choice. Nothing calls this
// code.
part of choice

// A sighting as it's uploaded, with the loop that it carries if the walk has that loop.
pub data Carried { sighting: Sighting, loop: LoopId? }

// It carries a loop, and hasn't been struck.
spec fn Carried.switches(self, walker: Walker) -> Bool {
  @loop is not none and (walker.sightings.has(@sighting) or not walker.struck.has(:seen(@sighting)))
}

// The later history has what the walker's had, and the switches of just these uploads.
spec fn adds_switches(later: LoopHistory, walker: Walker, uploads: [Carried]) -> Bool {
  earlier = walker.loop_history
  later.registered == earlier.registered
    and every at: Moment {
      later.has_switch_at(at)
        == (earlier.has_switch_at(at)
          or any each in uploads { each.switches(walker) and each.sighting.at == at })
    }
    and every at: Moment, id: LoopId {
      later.agrees_on(at, id)
        == (earlier.agrees_on(at, id) and every each in uploads {
          if each.switches(walker) and each.sighting.at == at { each.loop == id }
        })
    }
}

// Returns the walker once these sightings have come in, or none if one of them is refused.
fn after_uploads(walker: Walker, uploads: [Carried]) -> Walker? {
  claim if result is some(later) { adds_switches(later.loop_history, walker, uploads) }

  var later = copy walker
  for next in uploads {
    invariant every each: Sighting {
      if walker.struck.has(:seen(each)) { later.sightings.has(each) == walker.sightings.has(each) }
    }

    if later.record(:seen(next.sighting)) is :too_many_reports { return none }
    if next.loop is some(id) { _ = later.switch_at(next.sighting, id) }
  }

  later
}

// The same sightings and switches, in any order and with any repeats, give the same choice. That's
// unless one is refused: see rule 5 in NOTES.md.
pub proof fn order_keeps_choice(walker: Walker, on_time: [Carried], late: [Carried]) {
  require every each: Carried { on_time.has(each) == late.has(each) }
  claim if after_uploads(walker, on_time) is some(a) and after_uploads(walker, late) is some(b) {
    a.loop_history.choice() == b.loop_history.choice()
  }

  if after_uploads(walker, on_time) is some(a) and after_uploads(walker, late) is some(b) {
    only_switches_matter(a.loop_history, b.loop_history)
  }
}

proof fn only_switches_matter(a: LoopHistory, b: LoopHistory) {
  require a.registered == b.registered
  require every at: Moment { a.has_switch_at(at) == b.has_switch_at(at) }
  require every at: Moment, id: LoopId { a.agrees_on(at, id) == b.agrees_on(at, id) }
  claim a.choice() == b.choice()
}
