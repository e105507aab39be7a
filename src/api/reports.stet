// Taking sightings and withdrawals.
part proofs/refusals

import error
import json { Json }
import server/http { Request, Response, SignedIn }
import server/verbs { Verbs }
import ../access
import ../access { Coordinator }
import ../loops { LoopId }
import ../refusals { Reason, Refusal }
import ../route { Checkpoint }
import ../state { database, State }
import ../walker { Badge, Report, ScannedBadge, Sighting, Withdrawal }
import ../course { is_way }

// How far a phone's clock may be ahead. A report from the future would put off a walker's alarm.
pub const clock_tolerance = 2m

pub fn add_routes(edit router: http.Router<Text>) {
  router.write("POST /walks/:walk/checkpoints/:checkpoint/reports", upload)
  router.write("POST /walks/:walk/walkers/:badge/withdrawals", withdraw)
}

pub type Outcome = recorded | repeated | refused(Reason)

spec fn is_bad(badge: ScannedBadge) -> Bool { not 1 <= badge <= 999_999_999 }

// The report is stored, or was and has been struck.
pub spec fn is_kept(state: State, walk: Str, badge: ScannedBadge, report: Report) -> Bool {
  state.walkers.row((walk, badge)) is some(walker)
    and (walker.has(report) or walker.struck.has(report.struck_by()))
}

// There's no room for another report about this badge.
pub spec fn is_full(state: State, walk: Str, badge: ScannedBadge) -> Bool {
  match state.walkers.row((walk, badge)) {
    some(walker) => walker.sightings.size + walker.withdrawals.size >= 200
    none => state.walkers.count_in(:under(walk)) >= 20_000
  }
}

// A refusal stands for this sighting, by name or as one of those that there was no room to list.
spec fn stands(state: State, walk: Str, badge: ScannedBadge, sighting: Sighting) -> Bool {
  state.refusals.row((walk, sighting.checkpoint)) is some(refusals)
    and (refusals.has_more or refusals.lists(badge, sighting.at))
}

spec fn is_kept_or_stands(
  state: State,
  walk: Str,
  badge: ScannedBadge,
  sighting: Sighting,
) -> Bool {
  is_kept(state, walk, badge, :seen(sighting)) or stands(state, walk, badge, sighting)
}

fn try_to_keep(
  edit state: State,
  walk: Str,
  badge: ScannedBadge,
  report: Report,
  now: Moment,
  chosen: LoopId?,
) -> Outcome {
  claim if result is :recorded | :repeated { is_kept(state, walk, badge, report) }
  claim every other_badge: ScannedBadge, other: Report {
    if is_kept(old state, walk, other_badge, other) { is_kept(state, walk, other_badge, other) }
  }

  claim (result is :refused(:bad_badge)) == is_bad(badge)
  claim if is_bad(badge) { identical(state, old state) }
  claim (result is :refused(:in_future)) == (report.at() > now + 2m and not is_bad(badge))
  claim if result is :refused(:too_many_walkers | :too_many_reports) {
    is_full(state, walk, badge)
      and not is_kept(state, walk, badge, report)
      and (result is :refused(:too_many_walkers)) == (state.walkers.row((walk, badge)) is none)
  }

  claim every other_badge: ScannedBadge {
    if is_full(old state, walk, other_badge) { is_full(state, walk, other_badge) }
  }

  valid = Badge.of(badge) else return :refused(:bad_badge)
  if report.at() > now + clock_tolerance { return :refused(:in_future) }
  var walker = state.walker_or_new(walk, valid) else return :refused(:too_many_walkers)
  receipt = walker.record(report)
  has_switched = report is :seen(sighting) and chosen is some(id) and walker.switch_at(sighting, id)
  if receipt is :recorded or has_switched { state.walkers.put((walk, badge), walker) }
  match receipt {
    :recorded => :recorded
    :repeated => :repeated
    :too_many_reports => :refused(:too_many_reports)
  }
}

// A sighting that's refused stands against its checkpoint. A withdrawal needn't, since without it
// nobody more is counted as safe. `chosen` is the loop that a sighting switches to, if any.
pub fn save(
  edit state: State,
  walk: Str,
  badge: ScannedBadge,
  report: Report,
  now: Moment,
  chosen: LoopId? = none,
) -> Outcome {
  claim match report {
    :seen(sighting) => if result is :refused(_) {
      stands(state, walk, badge, sighting)
    } else {
      not state.refusals_at(walk, sighting.checkpoint).lists(badge, sighting.at)
    }
    else => identical(state.refusals, old state.refusals)
  }

  claim every other_badge: ScannedBadge, other: Sighting {
    if is_kept_or_stands(old state, walk, other_badge, other) {
      is_kept_or_stands(state, walk, other_badge, other)
    }
  }

  outcome = try_to_keep(edit state, walk, badge, report, now, chosen)
  :seen(Sighting { checkpoint, at }) = report else return outcome
  if outcome is :refused(reason) {
    var refusals = state.refusals_at(walk, checkpoint)
    refusals.add(Refusal { badge, at, reason })
    state.refusals.put((walk, checkpoint), refusals)
  } else {
    _ = state.refusals.update((walk, checkpoint), refusals => refusals.remove(badge, at))
  }

  outcome
}

pub data Scan { badge: ScannedBadge, at: Moment }
pub type Scans = List<Scan> where it.size <= 1000, "must have at most 1000 reports"
data LoopScan { badge: ScannedBadge, at: Moment, loop: Text? = none }
type LoopScans = List<LoopScan> where it.size <= 1000, "must have at most 1000 reports"
data Upload is Json { sightings: LoopScans = [], withdrawals: Scans = [] }

data Uploaded is Json {
  recorded: Int = 0,
  repeated: Int = 0,
  refused: List<Refusal> = [],
  unknown_loops: List<Text> = [],
}

spec fn Uploaded.refuses(self, badge: ScannedBadge, at: Moment) -> Bool {
  any refusal in @refused { refusal.badge == badge and refusal.at == at }
}

// A report that's refused doesn't hold up the others, since each may be someone's last sighting.
fn save_upload(
  edit state: State,
  walk: Str,
  here: Checkpoint,
  body: Upload,
  now: Moment,
) -> Uploaded {
  // Nothing is dropped without the phone being told.
  claim every scan in body.sightings {
    is_kept(state, walk, scan.badge, :seen(Sighting { checkpoint: here, at: scan.at }))
      or result.refuses(scan.badge, scan.at)
  }

  claim every scan in body.withdrawals {
    is_kept(state, walk, scan.badge, :withdrew(Withdrawal { checkpoint: here, at: scan.at }))
      or result.refuses(scan.badge, scan.at)
  }

  // No sighting is forgotten, from this upload or an earlier one.
  claim every scan in body.sightings {
    is_kept_or_stands(state, walk, scan.badge, Sighting { checkpoint: here, at: scan.at })
  }

  claim every badge: ScannedBadge, sighting: Sighting {
    if is_kept_or_stands(old state, walk, badge, sighting) {
      is_kept_or_stands(state, walk, badge, sighting)
    }
  }

  // And nothing is refused without cause.
  claim every refusal in result.refused {
    is_bad(refusal.badge) or refusal.at > now + 2m or is_full(state, walk, refusal.badge)
  }

  known = state.loops_in(walk)
  sightings: List<(ScannedBadge, Report, LoopId?)> = body.sightings.map(scan => {
    chosen = if scan.loop is some(name) { known.find(name) } else { none }
    (scan.badge, :seen(Sighting { checkpoint: here, at: scan.at }), chosen)
  })

  withdrawals: List<(ScannedBadge, Report, LoopId?)> = body.withdrawals.map(
    scan => (scan.badge, :withdrew(Withdrawal { checkpoint: here, at: scan.at }), none)
  )

  reports = sightings + withdrawals
  named = Set.of(body.sightings.filter_map(scan => scan.loop))
  var reply = Uploaded {
    unknown_loops: named.keys().filter(name => known.find(name) is none).sorted(),
  }

  for done, (badge, report, chosen) in reports {
    invariant every i in 0..done {
      is_kept(state, walk, reports[i].0, reports[i].1)
        or reply.refuses(reports[i].0, reports[i].1.at())
    }

    invariant every i in 0..done {
      if reports[i].1 is :seen(sighting) { is_kept_or_stands(state, walk, reports[i].0, sighting) }
    }

    match save(edit state, walk, badge, report, now, chosen) {
      :recorded => reply.recorded += 1
      :repeated => reply.repeated += 1
      :refused(reason) => reply.refused.push(Refusal { badge, at: report.at(), reason })
    }
  }

  reply
}

fn upload(
  caller: SignedIn<Text>,
  request: Request,
  walk: Str,
  checkpoint: Str,
  body: Upload,
) -> Response {
  database.write(request, caller, (state, tx) => {
    here = access.checkpoint_for(state, tx.user_id, tx.role, walk, checkpoint)
    reply = save_upload(edit state, walk, here, body, tx.now)

    // A phone whose scans aren't getting in is as good as offline. The coordinator has no phone, so
    // what they enter from a radio call doesn't count as contact either.
    if not reply.refused.any(refusal => refusal.reason is :in_future) {
      _ = state.phones.update(tx.user_id, phone => { phone.last_heard = tx.now })
    }

    http.json_of(200, reply)
  })
}

data Call is Json { at: Moment }

// This is for a walker who drops out between checkpoints, and calls to say so.
fn withdraw(
  coordinator: Coordinator,
  request: Request,
  walk: Str,
  badge: Badge,
  body: Call,
) -> Response {
  database.write(request, coordinator, (state, tx) => {
    _ = error.found(state.walkers.get((walk, badge)))
    match save(
      edit state,
      walk,
      badge,
      :withdrew(Withdrawal { checkpoint: none, at: body.at }),
      tx.now,
    ) {
      :recorded | :repeated => http.empty(204)
      :refused(reason) => fail error.conflict(code: "{reason}")
    }
  })
}
