// Showing the coordinator the refused scans that stand against a checkpoint, and dismissing them.
import error
import json { Json }
import server/http { Request, Response }
import server/verbs { Verbs }
import ../access { Coordinator }
import ../refusals { Refusal, Refusals }
import ../state { database }
import ../uploads { Scans }

pub fn add_routes(edit router: http.Router<Text>) {
  router.read("GET /walks/:walk/checkpoints/:checkpoint/refusals", list)
  router.write("POST /walks/:walk/checkpoints/:checkpoint/dismissals", dismiss)
}

data RefusalList is Json { refusals: List<Refusal>, has_more: Bool }

fn list(_: Coordinator, request: Request, walk: Str, checkpoint: Str) -> RefusalList {
  database.read(request, state => {
    here = error.found(state.walks.get(walk)?.route.find(checkpoint))
    Refusals { listed, has_more } = state.refusals_at(walk, here)
    RefusalList { refusals: listed, has_more }
  })
}

data Dismissal is Json { sightings: Scans = [], more: Bool = false }

fn Dismissal.apply_to(self, edit refusals: Refusals) {
  // Just what the coordinator named is dismissed.
  claim refusals.has_more == ((old refusals).has_more and not @more)
  claim every refusal: Refusal {
    refusals.listed.has(refusal)
      == ((old refusals).listed.has(refusal)
        and every scan in @sightings { scan.badge != refusal.badge or scan.at != refusal.at })
  }

  refusals.listed.retain(refusal => not @sightings.any(scan => refusal.is_of(scan.badge, scan.at)))
  if @more { refusals.has_more = false }
}

fn dismiss(
  coordinator: Coordinator,
  request: Request,
  walk: Str,
  checkpoint: Str,
  body: Dismissal,
) -> Response {
  database.write(request, coordinator, (state, _) => {
    here = error.found(state.walks.get(walk)?.route.find(checkpoint))
    _ = state.refusals.update((walk, here), refusals => body.apply_to(edit refusals))
    http.empty(204)
  })
}
