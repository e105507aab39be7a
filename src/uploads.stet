// Decides what becomes of each report that comes in, and whether its phone counts as heard.
part proofs/refused_scans

import json { Json }
import ./course { is_way }
import ./loops { LoopId }
import ./refusals { Reason, Refusal }
import ./route { Checkpoint }
import ./state { State }
import ./walker { Badge, Report, ScannedBadge, Sighting, Withdrawal }

// How far a phone's clock may be ahead. A report from the future would put off a walker's alarm.
const clock_tolerance = 2m

pub fn is_in_future(at: Moment, now: Moment) -> Bool { at > now + clock_tolerance }

pub type Outcome = recorded | repeated | refused(Reason)

spec fn is_bad(badge: ScannedBadge) -> Bool { not 1 <= badge <= 999_999_999 }

// The report is stored, or was and has been struck.
pub spec fn is_kept(state: State, walk: Str, badge: ScannedBadge, report: Report) -> Bool {
  state.walkers.row((walk, badge)) is some(walker)
    and (walker.has(report) or walker.struck.has(report.struck_by()))
}

// There's no room for another report about this badge.
pub spec fn is_full(state: State, walk: Str, badge: ScannedBadge) -> Bool {
  match state.walkers.row((walk, badge)) {
    some(walker) => walker.sightings.size + walker.withdrawals.size >= 200
    none => state.walkers.count_in(:under(walk)) >= 20_000
  }
}

// A refusal stands for this sighting, by name or as one of those that there was no room to list.
spec fn stands(state: State, walk: Str, badge: ScannedBadge, sighting: Sighting) -> Bool {
  state.refusals.row((walk, sighting.checkpoint)) is some(refusals)
    and (refusals.has_more or refusals.lists(badge, sighting.at))
}

spec fn is_kept_or_stands(
  state: State,
  walk: Str,
  badge: ScannedBadge,
  sighting: Sighting,
) -> Bool {
  is_kept(state, walk, badge, :seen(sighting)) or stands(state, walk, badge, sighting)
}

fn try_to_keep(
  edit state: State,
  walk: Str,
  badge: ScannedBadge,
  report: Report,
  now: Moment,
  chosen: LoopId?,
) -> Outcome {
  claim if result is :recorded | :repeated { is_kept(state, walk, badge, report) }
  claim every other_badge: ScannedBadge, other: Report {
    if is_kept(old state, walk, other_badge, other) { is_kept(state, walk, other_badge, other) }
  }

  claim (result is :refused(:bad_badge)) == is_bad(badge)
  claim if is_bad(badge) { identical(state, old state) }
  claim (result is :refused(:in_future)) == (report.at() > now + 2m and not is_bad(badge))
  claim if result is :refused(:too_many_walkers | :too_many_reports) {
    is_full(state, walk, badge)
      and not is_kept(state, walk, badge, report)
      and (result is :refused(:too_many_walkers)) == (state.walkers.row((walk, badge)) is none)
  }

  claim every other_badge: ScannedBadge {
    if is_full(old state, walk, other_badge) { is_full(state, walk, other_badge) }
  }

  valid = Badge.of(badge) else return :refused(:bad_badge)
  if is_in_future(report.at(), now) { return :refused(:in_future) }
  var walker = state.walker_or_new(walk, valid) else return :refused(:too_many_walkers)
  receipt = walker.record(report)
  has_switched = report is :seen(sighting) and chosen is some(id) and walker.switch_at(sighting, id)
  if receipt is :recorded or has_switched { state.walkers.put((walk, badge), walker) }
  match receipt {
    :recorded => :recorded
    :repeated => :repeated
    :too_many_reports => :refused(:too_many_reports)
  }
}

// A sighting that's refused stands against its checkpoint. A withdrawal needn't, since without it
// nobody more is counted as safe. `chosen` is the loop that a sighting switches to, if any.
pub fn save(
  edit state: State,
  walk: Str,
  badge: ScannedBadge,
  report: Report,
  now: Moment,
  chosen: LoopId? = none,
) -> Outcome {
  claim match report {
    :seen(sighting) => if result is :refused(_) {
      stands(state, walk, badge, sighting)
    } else {
      not state.refusals_at(walk, sighting.checkpoint).lists(badge, sighting.at)
    }
    else => identical(state.refusals, old state.refusals)
  }

  claim every other_badge: ScannedBadge, other: Sighting {
    if is_kept_or_stands(old state, walk, other_badge, other) {
      is_kept_or_stands(state, walk, other_badge, other)
    }
  }

  outcome = try_to_keep(edit state, walk, badge, report, now, chosen)
  :seen(Sighting { checkpoint, at }) = report else return outcome
  if outcome is :refused(reason) {
    var refusals = state.refusals_at(walk, checkpoint)
    refusals.add(Refusal { badge, at, reason })
    state.refusals.put((walk, checkpoint), refusals)
  } else {
    _ = state.refusals.update((walk, checkpoint), refusals => refusals.remove(badge, at))
  }

  outcome
}

pub data Scan { badge: ScannedBadge, at: Moment }
pub type Scans = List<Scan> where it.size <= 1000, "must have at most 1000 reports"
pub data LoopScan { badge: ScannedBadge, at: Moment, loop: Text? = none }
pub type LoopScans = List<LoopScan> where it.size <= 1000, "must have at most 1000 reports"
pub data Upload is Json { sightings: LoopScans = [], withdrawals: Scans = [] }

pub data Uploaded is Json {
  recorded: Int = 0,
  repeated: Int = 0,
  refused: List<Refusal> = [],
  unknown_loops: List<Text> = [],
}

spec fn Uploaded.refuses(self, badge: ScannedBadge, at: Moment) -> Bool {
  any refusal in @refused { refusal.badge == badge and refusal.at == at }
}

// One of an upload's reports, with the loop that it switches to if the walk has that loop.
data Incoming { badge: ScannedBadge, report: Report, chosen: LoopId? = none }

// A report that's refused doesn't hold up the others, since each may be someone's last sighting.
fn save_upload(
  edit state: State,
  walk: Str,
  here: Checkpoint,
  upload: Upload,
  now: Moment,
) -> Uploaded {
  // Nothing is dropped without the phone being told.
  claim every scan in upload.sightings {
    is_kept(state, walk, scan.badge, :seen(Sighting { checkpoint: here, at: scan.at }))
      or result.refuses(scan.badge, scan.at)
  }

  claim every scan in upload.withdrawals {
    is_kept(state, walk, scan.badge, :withdrew(Withdrawal { checkpoint: here, at: scan.at }))
      or result.refuses(scan.badge, scan.at)
  }

  // No sighting is forgotten, from this upload or an earlier one.
  claim every scan in upload.sightings {
    is_kept_or_stands(state, walk, scan.badge, Sighting { checkpoint: here, at: scan.at })
  }

  claim every badge: ScannedBadge, sighting: Sighting {
    if is_kept_or_stands(old state, walk, badge, sighting) {
      is_kept_or_stands(state, walk, badge, sighting)
    }
  }

  // And nothing is refused without cause.
  claim every refusal in result.refused {
    is_bad(refusal.badge) or refusal.at > now + 2m or is_full(state, walk, refusal.badge)
  }

  known = state.loops_in(walk)
  sightings = upload.sightings.map(scan => Incoming {
    badge: scan.badge,
    report: :seen(Sighting { checkpoint: here, at: scan.at }),
    chosen: if scan.loop is some(name) { known.find(name) } else { none },
  })

  withdrawals = upload.withdrawals.map(scan => Incoming {
    badge: scan.badge,
    report: :withdrew(Withdrawal { checkpoint: here, at: scan.at }),
  })

  incoming = sightings + withdrawals
  named = Set.of(upload.sightings.filter_map(scan => scan.loop))
  var reply = Uploaded {
    unknown_loops: named.keys().filter(name => known.find(name) is none).sorted(),
  }

  for done, Incoming { badge, report, chosen } in incoming {
    invariant every each in incoming[..done] {
      is_kept(state, walk, each.badge, each.report) or reply.refuses(each.badge, each.report.at())
    }

    invariant every each in incoming[..done] {
      if each.report is :seen(sighting) { is_kept_or_stands(state, walk, each.badge, sighting) }
    }

    match save(edit state, walk, badge, report, now, chosen) {
      :recorded => reply.recorded += 1
      :repeated => reply.repeated += 1
      :refused(reason) => reply.refused.push(Refusal { badge, at: report.at(), reason })
    }
  }

  reply
}

// Saves an upload, and notes that its phone was heard. The coordinator has no phone, so what they
// enter from a radio call doesn't bring a checkpoint online.
pub fn receive(
  edit state: State,
  walk: Str,
  here: Checkpoint,
  caller_id: Str,
  upload: Upload,
  now: Moment,
) -> Uploaded {
  reply = save_upload(edit state, walk, here, upload, now)
  if not reply.shows_wrong_clock() {
    _ = state.phones.update(caller_id, phone => { phone.last_heard = now })
  }

  reply
}

// Only this stops a phone being heard, so that its checkpoint is flagged until the clock is put
// right. A bad badge, or a full walk or badge, says nothing against the phone.
fn Uploaded.shows_wrong_clock(self) -> Bool {
  @refused.any(refusal => refusal.reason is :in_future)
}
