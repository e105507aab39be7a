// What is stored about one badge: who wears it, and what has been reported of them.
import server/store
import ./choice { LoopHistory }
import ./loops { LoopId }
import ./route { Checkpoint }

pub const max_reports = 200  // about one badge

pub type Badge = Int where 1 <= it <= 999_999_999

// What a report gives as its badge. It may be a typo, or some other barcode.
pub type ScannedBadge = Int where -999_999_999_999_999 <= it <= 999_999_999_999_999

pub type PersonName = Text where 1 <= it.size <= 200
pub type PhoneNumber = Text where 1 <= it.size <= 40
pub data Entry { name: PersonName, phone: PhoneNumber? = none }

pub data Sighting { checkpoint: Checkpoint, at: Moment }

// Of two sightings at the same time, the one nearer the start counts as the later. That's the
// cautious reading, since it leaves the walker with further to go.
pub fn Sighting.order(self) -> (Int, Int) { (@at.micros(), -@checkpoint) }

pub fn in_time_order(take sightings: List<Sighting>) -> List<Sighting> {
  var sorted = sightings
  sorted.sort_by(sighting => sighting.order())
  sorted
}

// It has no checkpoint if the coordinator took it by a call, or it was saved before they were kept.
pub data Withdrawal { checkpoint: Checkpoint?, at: Moment }

pub type Report = seen(Sighting) | withdrew(Withdrawal)

pub fn Report.at(self) -> Moment {
  match self {
    :seen(sighting) => sighting.at
    :withdrew(withdrawal) => withdrawal.at
  }
}

// What the coordinator sets aside: one sighting, or every withdrawal with this time.
pub type Strike = seen(Sighting) | withdrew(Moment)

pub fn Report.struck_by(self) -> Strike {
  match self {
    :seen(sighting) => :seen(sighting)
    :withdrew(withdrawal) => :withdrew(withdrawal.at)
  }
}

// A badge that's scanned is tracked even if it has no entry, since someone may be wearing it.
pub data Walker {
  entry: Entry? = none,
  sightings: List<Sighting> = [],  // as they came, with any that too_soon.stet doesn't believe
  withdrawals: List<Withdrawal> = [],
  struck: List<Strike> = [],  // These are kept so that uploading one again doesn't bring it back.
  is_no_show: Bool = false,   // This is only the coordinator's belief, so any report overrides it.
  loop_history: LoopHistory = LoopHistory {},
}

pub Walker is store.Row {
  version = 2

  fn upgrade(take old: WalkerV1) -> Walker {
    Walker {
      entry: old.entry,
      sightings: old.sightings,
      withdrawals: old.withdrawals.map(at => Withdrawal { checkpoint: none, at }),
      struck: old.struck,
      is_no_show: old.is_no_show,
    }
  }
}

// A walker as they were saved before withdrawals had a checkpoint.
data WalkerV1 {
  entry: Entry? = none,
  sightings: List<Sighting> = [],
  withdrawals: List<Moment> = [],
  struck: List<Strike> = [],
  is_no_show: Bool = false,
}

pub WalkerV1 is store.Row

// Returns the walker with nothing left of their entry but that they have one.
pub fn Walker.unnamed(take self) -> Walker {
  claim Walker { ..result, entry: old @entry } == old self
  claim (result.entry is none) == ((old @entry) is none)

  Walker { ..self, entry: if @entry is none { none } else { Entry { name: "?" } } }
}

// A badge's no-show mark says nothing about someone who's newly given it.
pub fn Walker.enter(edit self, take entry: Entry) {
  if @entry?.name != entry.name { @is_no_show = false }
  @entry = entry
}

pub fn Walker.has(self, report: Report) -> Bool {
  match report {
    :seen(sighting) => @sightings.has(sighting)
    :withdrew(withdrawal) => @withdrawals.has(withdrawal)
  }
}

// Returns whether the report was accepted, even if it has since been struck.
pub fn Walker.has_taken(self, report: Report) -> Bool {
  @has(report) or @struck.has(report.struck_by())
}

// Returns whether each report that an earlier version had is still here, or has been struck.
pub fn Walker.accounts_for(self, earlier: Walker) -> Bool {
  earlier.sightings.all(sighting => @has_taken(:seen(sighting)))
    and earlier.withdrawals.all(withdrawal => @has_taken(:withdrew(withdrawal)))
}

pub type Receipt = recorded | repeated | too_many_reports

pub fn Walker.record(edit self, report: Report) -> Receipt {
  claim if result is :recorded { @has(report) } else { self == old self }
  claim (result is :repeated) == ((old self).has(report) or @struck.has(report.struck_by()))
  claim if result is :too_many_reports { @sightings.size + @withdrawals.size >= 200 }
  claim self == Walker { ..old self, sightings: @sightings, withdrawals: @withdrawals }
  claim every other: Report {
    if other != report { @has(other) == (old self).has(other) }
  }

  if @has_taken(report) { return :repeated }
  if @sightings.size + @withdrawals.size >= max_reports { return :too_many_reports }
  match report {
    :seen(sighting) => @sightings.push(sighting)
    :withdrew(withdrawal) => @withdrawals.push(withdrawal)
  }

  :recorded
}

// Adds the switch that a sighting carries, unless that was refused or struck. Returns whether it
// made any difference.
pub fn Walker.switch_at(edit self, sighting: Sighting, chosen: LoopId) -> Bool {
  claim self == Walker { ..old self, loop_history: @loop_history }
  claim @loop_history.differs_only_at(sighting.checkpoint, old @loop_history)

  if not @sightings.has(sighting) { return false }
  @loop_history.add(sighting, chosen)
}

// Sets aside what was reported by mistake. Returns false if there has never been such a report.
pub fn Walker.strike(edit self, strike: Strike) -> Bool {
  claim result == @struck.has(strike)
  claim every report: Report {
    @has(report) == ((old self).has(report) and report.struck_by() != strike)
  }

  is_reported = match strike {
    :seen(sighting) => @sightings.has(sighting)
    :withdrew(at) => @withdrawals.any(each => each.at == at)
  }

  if not is_reported { return @struck.has(strike) }
  match strike {
    :seen(sighting) => {
      @sightings.retain(each => each != sighting)
      @loop_history.switches.retain(each => each.sighting != sighting)
    }
    :withdrew(at) => @withdrawals.retain(each => each.at != at)
  }

  @struck.push(strike)
  true
}

// Any report shows that they set out, even if the start missed them.
pub fn Walker.has_started(self) -> Bool { @sightings.size + @withdrawals.size > 0 }
