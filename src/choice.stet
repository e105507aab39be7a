// Which loop a walker has chosen, and whether they follow it. A choice is worked out from the times
// of their switches, so those may arrive in any order.
part proofs/switch_order

import ./loops { Loop, LoopId, Loops }
import ./route { Checkpoint }
import ./walker { Report, Sighting, Walker }

// `loop` is none once the sighting has carried two different loops, since those tie and disagree.
pub data Switch { sighting: Sighting, loop: LoopId? }

// A switch that a walker called in. `loop` is none if they're no longer on any.
pub data Call { at: Moment, loop: LoopId? }

// What has been said about one walker's loop.
pub data LoopHistory {
  registered: LoopId? = none,
  switches: List<Switch> = [],  // one for each sighting that has carried a loop
  call: Call? = none,
}

pub spec fn LoopHistory.has_switch_at(self, at: Moment) -> Bool {
  @call?.at == at or any each in @switches { each.sighting.at == at }
}

// No switch at this time was to anything but this loop.
pub spec fn LoopHistory.agrees_on(self, at: Moment, id: LoopId) -> Bool {
  (@call?.at != at or @call?.loop == id)
    and every each in @switches { each.sighting.at != at or each.loop == id }
}

pub spec fn LoopHistory.is_latest(self, at: Moment) -> Bool {
  @has_switch_at(at) and every other: Moment {
    if @has_switch_at(other) { other <= at }
  }
}

// Returns whether that made any difference.
pub fn LoopHistory.add(edit self, sighting: Sighting, chosen: LoopId) -> Bool {
  claim result or self == old self
  claim @registered == old @registered and @call == old @call
  claim every other: Switch {
    if other.sighting != sighting { @switches.has(other) == (old @switches).has(other) }
  }

  claim every at: Moment {
    @has_switch_at(at) == ((old self).has_switch_at(at) or at == sighting.at)
  }

  claim every at: Moment, id: LoopId {
    @agrees_on(at, id) == ((old self).agrees_on(at, id) and (at != sighting.at or id == chosen))
  }

  place = @switches.find_where(each => each.sighting == sighting) else {
    @switches.push(Switch { sighting, loop: chosen })
    return true
  }

  disagrees = @switches[place].loop is some(earlier) and earlier != chosen
  if disagrees { @switches[place].loop = none }
  disagrees
}

pub fn LoopHistory.choice(self) -> LoopId? {
  claim if @switches == [] and @call is none {
    result == @registered
  } else {
    any at: Moment {
      @is_latest(at) and every id: LoopId { (result == id) == @agrees_on(at, id) }
    }
  }

  var made = @switches.map(each => (each.sighting.at, each.loop))
  if @call is some(call) { made.push((call.at, call.loop)) }

  (latest, chosen) = made.max_by(((at, _)) => at) else return @registered
  if made.any(((at, other)) => at == latest and other != chosen) { none } else { chosen }
}

// Returns the walker's choice, unless their last sighting is off it.
pub fn followed_loop(walker: Walker, known: Loops) -> read Loop? {
  claim match walker.loop_history.choice() {
    some(id)
      if known.listed.get(id) is some(way)
        and (walker.sightings == []
          or walker.last_sighting() is some(last) and way.checkpoints.has(last.checkpoint)) =>
            result == way
    else => result is none
  }

  chosen = known.listed[try walker.loop_history.choice()]
  if walker.last_sighting() is some(last) and not chosen.checkpoints.has(last.checkpoint) {
    return none
  }

  chosen
}

// Returns whether the two are the same, apart from switches that were made at this checkpoint.
pub fn LoopHistory.differs_only_at(self, here: Checkpoint, other: LoopHistory) -> Bool {
  @registered == other.registered
    and @call == other.call
    and @switches.all(each => each.sighting.checkpoint == here or other.switches.has(each))
    and other.switches.all(each => each.sighting.checkpoint == here or @switches.has(each))
}
