// What is stored about one badge: who wears it, and what has been reported of them.
import server/store
import ./choice { LoopHistory }
import ./loops { LoopId }
import ./route { Checkpoint, start }
import ./plan { Plan }
import ./course { Course, is_time_to_finish }

pub const max_reports = 200  // about one badge

pub type Badge = Int where 1 <= it <= 999_999_999

// What a report gives as its badge. It may be a typo, or some other barcode.
pub type ScannedBadge = Int where -999_999_999_999_999 <= it <= 999_999_999_999_999

pub type PersonName = Text where 1 <= it.size <= 200
pub type PhoneNumber = Text where 1 <= it.size <= 40
pub data Entry { name: PersonName, phone: PhoneNumber? = none }

pub data Sighting { checkpoint: Checkpoint, at: Moment }

// It has no checkpoint if the coordinator took it by a call, or it was saved before they were kept.
pub data Withdrawal { checkpoint: Checkpoint?, at: Moment }

pub type Report = seen(Sighting) | withdrew(Withdrawal)

pub fn Report.at(self) -> Moment {
  match self {
    :seen(sighting) => sighting.at
    :withdrew(withdrawal) => withdrawal.at
  }
}

// What the coordinator sets aside: one sighting, or every withdrawal with this time.
pub type Strike = seen(Sighting) | withdrew(Moment)

pub fn Report.struck_by(self) -> Strike {
  match self {
    :seen(sighting) => :seen(sighting)
    :withdrew(withdrawal) => :withdrew(withdrawal.at)
  }
}

// A badge that's scanned is tracked even if it has no entry, since someone may be wearing it.
pub data Walker {
  entry: Entry? = none,
  sightings: List<Sighting> = [],
  withdrawals: List<Withdrawal> = [],
  struck: List<Strike> = [],  // These are kept so that uploading one again doesn't bring it back.
  is_no_show: Bool = false,   // This is only the coordinator's belief, so any report overrides it.
  loop_history: LoopHistory = LoopHistory {},
}

pub Walker is store.Row {
  version = 2

  fn upgrade(take old: WalkerV1) -> Walker {
    Walker {
      entry: old.entry,
      sightings: old.sightings,
      withdrawals: old.withdrawals.map(at => Withdrawal { checkpoint: none, at }),
      struck: old.struck,
      is_no_show: old.is_no_show,
    }
  }
}

// A walker as they were saved before withdrawals had a checkpoint.
data WalkerV1 {
  entry: Entry? = none,
  sightings: List<Sighting> = [],
  withdrawals: List<Moment> = [],
  struck: List<Strike> = [],
  is_no_show: Bool = false,
}

pub WalkerV1 is store.Row

// Returns the walker with nothing left of their entry but that they have one.
pub fn Walker.unnamed(take self) -> Walker {
  claim Walker { ..result, entry: old @entry } == old self
  claim (result.entry is none) == ((old @entry) is none)

  Walker { ..self, entry: if @entry is none { none } else { Entry { name: "?" } } }
}

// A badge's no-show mark says nothing about someone who's newly given it.
pub fn Walker.enter(edit self, take entry: Entry) {
  if @entry?.name != entry.name { @is_no_show = false }
  @entry = entry
}

pub fn Walker.has(self, report: Report) -> Bool {
  match report {
    :seen(sighting) => @sightings.has(sighting)
    :withdrew(withdrawal) => @withdrawals.has(withdrawal)
  }
}

// Returns whether the report was accepted, even if it has since been struck.
pub fn Walker.has_taken(self, report: Report) -> Bool {
  @has(report) or @struck.has(report.struck_by())
}

// Returns whether each report that an earlier version had is still here, or has been struck.
pub fn Walker.accounts_for(self, earlier: Walker) -> Bool {
  earlier.sightings.all(sighting => @has_taken(:seen(sighting)))
    and earlier.withdrawals.all(withdrawal => @has_taken(:withdrew(withdrawal)))
}

pub type Receipt = recorded | repeated | too_many_reports

pub fn Walker.record(edit self, report: Report) -> Receipt {
  claim if result is :recorded { @has(report) } else { self == old self }
  claim (result is :repeated) == ((old self).has(report) or @struck.has(report.struck_by()))
  claim if result is :too_many_reports { @sightings.size + @withdrawals.size >= 200 }
  claim self == Walker { ..old self, sightings: @sightings, withdrawals: @withdrawals }
  claim every other: Report {
    if other != report { @has(other) == (old self).has(other) }
  }

  if @has_taken(report) { return :repeated }
  if @sightings.size + @withdrawals.size >= max_reports { return :too_many_reports }
  match report {
    :seen(sighting) => @sightings.push(sighting)
    :withdrew(withdrawal) => @withdrawals.push(withdrawal)
  }

  :recorded
}

// Adds the switch that a sighting carries, unless that was refused or struck. Returns whether it
// made any difference.
pub fn Walker.switch_at(edit self, sighting: Sighting, chosen: LoopId) -> Bool {
  claim self == Walker { ..old self, loop_history: @loop_history }
  claim @loop_history.differs_only_at(sighting.checkpoint, old @loop_history)

  if not @sightings.has(sighting) { return false }
  @loop_history.add(sighting, chosen)
}

// Sets aside what was reported by mistake. Returns false if there has never been such a report.
pub fn Walker.strike(edit self, strike: Strike) -> Bool {
  claim result == @struck.has(strike)
  claim every report: Report {
    @has(report) == ((old self).has(report) and report.struck_by() != strike)
  }

  is_reported = match strike {
    :seen(sighting) => @sightings.has(sighting)
    :withdrew(at) => @withdrawals.any(each => each.at == at)
  }

  if not is_reported { return @struck.has(strike) }
  match strike {
    :seen(sighting) => {
      @sightings.retain(each => each != sighting)
      @loop_history.switches.retain(each => each.sighting != sighting)
    }
    :withdrew(at) => @withdrawals.retain(each => each.at != at)
  }

  @struck.push(strike)
  true
}

// Of two sightings at the same time, the one nearer the start counts as the later. That's the
// cautious reading, since it leaves the walker with further to go.
fn Sighting.order(self) -> (Int, Int) { (@at.micros(), -@checkpoint) }

// Returns all of their sightings, from first to last. That includes any that isn't believed, so
// it's only for showing.
pub fn Walker.all_sightings(self) -> List<Sighting> {
  @sightings.sorted_by(sighting => sighting.order())
}

// It's at the finish, and sooner after each of their sightings at the start than anyone could walk.
pub spec fn Walker.is_too_soon(self, sighting: Sighting, plan: Plan) -> Bool {
  sighting.checkpoint == plan.route.finish()
    and (any first in @sightings { first.checkpoint == start })
    and every first in @sightings {
      if first.checkpoint == start {
        not is_time_to_finish(plan, start, sighting.at.micros() - first.at.micros())
      }
    }
}

pub spec fn Walker.was_seen(self, sighting: Sighting, plan: Plan) -> Bool {
  @sightings.has(sighting) and not @is_too_soon(sighting, plan)
}

// Returns the time of their earliest sighting at the start.
pub fn Walker.set_out(self) -> Moment? {
  claim match result {
    some(at) => @sightings.has(Sighting { checkpoint: start, at })
      and every other in @sightings { other.checkpoint != start or at <= other.at }
    none => every other in @sightings { other.checkpoint != start }
  }

  var earliest: Moment? = none
  for sighting in @sightings {
    if sighting.checkpoint == start { earliest = min(sighting.at, earliest else sighting.at) }
  }

  earliest
}

// Where the start and the finish share a field, the finish may scan someone who is setting out.
pub fn Sighting.is_believed(self, set_out: Moment?, course: Course) -> Bool {
  @checkpoint != course.plan.route.finish()
    or (@at - (set_out else return true)).micros() >= course.least_micros
}

// Returns the sightings that have a say in where they are.
pub fn Walker.believed(self, course: Course) -> List<Sighting> {
  claim every sighting: Sighting { result.has(sighting) == @was_seen(sighting, course.plan) }

  set_out = @set_out()
  @sightings.filter(sighting => sighting.is_believed(set_out, course))
}

// Returns the believed sightings, from first to last.
pub fn Walker.trail(self, course: Course) -> List<Sighting> {
  var trail = @believed(course)
  trail.sort_by(sighting => sighting.order())
  trail
}

// Returns the last that's believed.
pub fn Walker.last_sighting(self, course: Course) -> Sighting? {
  claim (result is none) == @sightings.is_empty()
  claim if result is some(last) { @is_last(last, course.plan) }

  // Only a finish can be too soon, so for most walkers nothing has to be copied.
  last = try @sightings.max_by(sighting => sighting.order())
  if last.checkpoint != course.plan.route.finish() or last.is_believed(@set_out(), course) {
    return last
  }

  try @believed(course).max_by(sighting => sighting.order())
}

pub spec fn Walker.is_last(self, last: Sighting, plan: Plan) -> Bool {
  @was_seen(last, plan) and every other in @sightings {
    other.at < last.at
      or (other.at == last.at and other.checkpoint >= last.checkpoint)
      or @is_too_soon(other, plan)
  }
}

// Any report shows that they set out, even if the start missed them.
pub fn Walker.has_started(self) -> Bool { @sightings.size + @withdrawals.size > 0 }
