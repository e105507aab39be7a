// Taking sightings and withdrawals.
import error
import json { Json }
import server/http { Request, Response, SignedIn }
import server/verbs { Verbs }
import ../access
import ../access { Coordinator }
import ../state { database, State }
import ../walker { Badge, Report, Sighting }

// How far a phone's clock may be ahead. A report from the future would put off a walker's alarm.
const clock_tolerance = 2m

pub fn add_routes(edit router: http.Router<Text>) {
  router.write("POST /walks/:walk/checkpoints/:checkpoint/reports", upload)
  router.write("POST /walks/:walk/walkers/:badge/withdrawals", withdraw)
}

type Outcome = recorded | repeated | in_future | too_many_walkers | too_many_reports

fn save(edit state: State, walk: Str, badge: Badge, report: Report, now: Moment) -> Outcome {
  if report.at() > now + clock_tolerance { return :in_future }
  var walker = state.walker_or_new(walk, badge) else return :too_many_walkers
  match walker.record(report) {
    :recorded => {
      state.walkers.put((walk, badge), walker)
      :recorded
    }
    :repeated => :repeated
    :too_many_reports => :too_many_reports
  }
}

data Scan { badge: Badge, at: Moment }
type Scans = List<Scan> where it.size <= 1000, "must have at most 1000 reports"
data Upload is Json { sightings: Scans = [], withdrawals: Scans = [] }

data Refusal { badge: Badge, at: Moment, reason: Outcome }
data Uploaded is Json { recorded: Int = 0, repeated: Int = 0, refused: List<Refusal> = [] }

// A report that's refused doesn't hold up the others, since each may be someone's last sighting.
fn upload(
  caller: SignedIn<Text>,
  request: Request,
  walk: Str,
  checkpoint: Str,
  body: Upload,
) -> Response {
  database.write(request, caller, (state, tx) => {
    here = access.checkpoint_for(state, caller, walk, checkpoint)
    reports = body.sightings.map(
      scan => (scan.badge, Report.seen(Sighting { checkpoint: here, at: scan.at }))
    ) + body.withdrawals.map(scan => (scan.badge, Report.withdrew(scan.at)))

    var reply = Uploaded {}
    for (badge, report) in reports {
      match save(edit state, walk, badge, report, tx.now) {
        :recorded => reply.recorded += 1
        :repeated => reply.repeated += 1
        reason => reply.refused.push(Refusal { badge, at: report.at(), reason })
      }
    }

    // A phone whose scans aren't getting in is as good as offline. The coordinator has no phone, so
    // what they enter from a radio call doesn't count as contact either.
    if not reply.refused.any(refusal => refusal.reason is :in_future) {
      _ = state.phones.update(tx.user_id, phone => { phone.last_heard = tx.now })
    }

    http.json_of(200, reply)
  })
}

data Withdrawal is Json { at: Moment }

// This is for a walker who drops out between checkpoints, and calls to say so.
fn withdraw(
  coordinator: Coordinator,
  request: Request,
  walk: Str,
  badge: Badge,
  body: Withdrawal,
) -> Response {
  database.write(request, coordinator, (state, tx) => {
    _ = error.found(state.walkers.get((walk, badge)))
    match save(edit state, walk, badge, :withdrew(body.at), tx.now) {
      :recorded | :repeated => http.empty(204)
      reason => fail error.conflict(code: "{reason}")
    }
  })
}
