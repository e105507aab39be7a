// Which loop a walker has chosen, and whether they follow it. A choice is worked out from the times
// of their switches, so those may arrive in any order.
part proofs/switch_order

import ./course { Course }
import ./loops { Loop, LoopId, Loops }
import ./plan { Plan }
import ./route { Checkpoint }
import ./too_soon { comes_too_soon, is_too_soon, last_believed, set_out_at }
import ./walker { Report, Sighting, Walker }

// `loop` is none once the sighting has carried two different loops, since those tie and disagree.
pub data Switch { sighting: Sighting, loop: LoopId? }

// A switch that a walker called in. `loop` is none if they're no longer on any.
pub data Call { at: Moment, loop: LoopId? }

// What has been said about one walker's loop.
pub data LoopHistory {
  registered: LoopId? = none,
  switches: List<Switch> = [],  // one for each sighting that has carried a loop
  call: Call? = none,
}

pub spec fn LoopHistory.has_switch(self, sighting: Sighting) -> Bool {
  any each in @switches { each.sighting == sighting }
}

// The sighting has carried no loop but this one.
pub spec fn LoopHistory.agrees_on(self, sighting: Sighting, id: LoopId) -> Bool {
  every each in @switches { each.sighting != sighting or each.loop == id }
}

// Returns whether that made any difference.
pub fn LoopHistory.add(edit self, sighting: Sighting, chosen: LoopId) -> Bool {
  claim result or self == old self
  claim @registered == old @registered and @call == old @call
  claim every other: Switch {
    if other.sighting != sighting { @switches.has(other) == (old @switches).has(other) }
  }

  claim every other: Sighting {
    @has_switch(other) == ((old self).has_switch(other) or other == sighting)
  }

  claim every other: Sighting, id: LoopId {
    @agrees_on(other, id)
      == ((old self).agrees_on(other, id) and (other != sighting or id == chosen))
  }

  place = @switches.find_where(each => each.sighting == sighting) else {
    @switches.push(Switch { sighting, loop: chosen })
    return true
  }

  disagrees = @switches[place].loop is some(earlier) and earlier != chosen
  if disagrees { @switches[place].loop = none }
  disagrees
}

// They switched at this time, by a call or at a sighting that isn't too soon.
spec fn has_switch_at(walker: Walker, plan: Plan, at: Moment) -> Bool {
  walker.loop_history.call?.at == at or any each in walker.loop_history.switches {
    each.sighting.at == at and not is_too_soon(walker, each.sighting, plan)
  }
}

// None of the switches at this time was to anything but this loop.
spec fn agrees_at(walker: Walker, plan: Plan, at: Moment, id: LoopId) -> Bool {
  (walker.loop_history.call?.at != at or walker.loop_history.call?.loop == id)
    and every each in walker.loop_history.switches {
      each.sighting.at != at or each.loop == id or is_too_soon(walker, each.sighting, plan)
    }
}

// A finish that's too soon has no say in arrivals or alarms, so its switch doesn't count.
pub fn chosen_loop(walker: Walker, course: Course) -> LoopId? {
  spec plan = course.plan
  claim if any at: Moment { has_switch_at(walker, plan, at) } {
    any at: Moment {
      has_switch_at(walker, plan, at)
        and (every other: Moment { other <= at or not has_switch_at(walker, plan, other) })
        and every id: LoopId { (result == id) == agrees_at(walker, plan, at, id) }
    }
  } else {
    result == walker.loop_history.registered
  }

  LoopHistory { registered, switches, call } = walker.loop_history
  set_out = set_out_at(walker)
  prove every each: Sighting {
    comes_too_soon(each, set_out, course) == is_too_soon(walker, each, plan)
  }

  var made = switches.filter_map(each => {
    if comes_too_soon(each.sighting, set_out, course) { return none }
    (each.sighting.at, each.loop)
  })

  if call is some(called) { made.push((called.at, called.loop)) }

  (latest, chosen) = made.max_by(((at, _)) => at) else return registered

  prove has_switch_at(walker, plan, latest)
  if made.any(((at, other)) => at == latest and other != chosen) { none } else { chosen }
}

// Returns the walker's choice, unless their last sighting is off it.
pub fn followed_loop(walker: Walker, known: Loops, course: Course) -> read Loop? {
  claim match chosen_loop(walker, course) {
    some(id)
      if known.listed.get(id) is some(way)
        and (walker.sightings == []
          or last_believed(walker, course) is some(last)
            and way.checkpoints.has(last.checkpoint)) => result == way
    else => result is none
  }

  chosen = known.listed[try chosen_loop(walker, course)]
  if last_believed(walker, course) is some(last) and not chosen.checkpoints.has(last.checkpoint) {
    return none
  }

  chosen
}

// Returns whether the two are the same, apart from switches that were made at this checkpoint.
pub fn LoopHistory.differs_only_at(self, here: Checkpoint, other: LoopHistory) -> Bool {
  @registered == other.registered
    and @call == other.call
    and @switches.all(each => each.sighting.checkpoint == here or other.switches.has(each))
    and other.switches.all(each => each.sighting.checkpoint == here or @switches.has(each))
}
