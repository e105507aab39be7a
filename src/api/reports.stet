// Taking a checkpoint's upload, and a call from a walker who withdraws.
import error
import json { Json }
import server/http { Request, Response, SignedIn }
import server/verbs { Verbs }
import ../access
import ../access { Coordinator }
import ../state { database }
import ../uploads { Upload }
import ../walker { Badge, Report, Withdrawal }

pub fn add_routes(edit router: http.Router<Text>) {
  router.write("POST /walks/:walk/checkpoints/:checkpoint/reports", upload)
  router.write("POST /walks/:walk/walkers/:badge/withdrawals", withdraw)
}

fn upload(
  caller: SignedIn<Text>,
  request: Request,
  walk: Str,
  checkpoint: Str,
  body: Upload,
) -> Response {
  database.write(request, caller, (state, tx) => {
    here = access.checkpoint_for(state, tx.user_id, tx.role, walk, checkpoint)
    http.json_of(200, uploads.receive(edit state, walk, here, tx.user_id, body, tx.now))
  })
}

data NewWithdrawal is Json { at: Moment }

// This is for a walker who drops out between checkpoints, and calls to say so.
fn withdraw(
  coordinator: Coordinator,
  request: Request,
  walk: Str,
  badge: Badge,
  body: NewWithdrawal,
) -> Response {
  database.write(request, coordinator, (state, tx) => {
    _ = error.found(state.walkers.get((walk, badge)))
    report = Report.withdrew(Withdrawal { checkpoint: none, at: body.at })
    match uploads.save(edit state, walk, badge, report, tx.now) {
      :recorded | :repeated => http.empty(204)
      :refused(reason) => fail error.conflict(code: "{reason}")
    }
  })
}
