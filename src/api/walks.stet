// Setting up a walk.
import error
import json { Json }
import server/http { Created, Reply, Request, Response }
import server/verbs { Verbs }
import ../access { Coordinator }
import ../route { Name, NamedStretch, Route }
import ../state { database }
import ../walk { Timing, Walk }

pub fn add_routes(edit router: http.Router<Text>) { router.write("POST /walks", create) }

data Plan is Json {
  name: Name,
  checkpoints: List<Name>,
  stretches: List<NamedStretch>,
  timing: Timing = Timing {},
}

fn create(coordinator: Coordinator, request: Request, plan: Plan) -> Response {
  route = Route(plan.checkpoints, plan.stretches) catch problem {
    fail error.bad_request("{problem.reason}", code: "{problem}")
  }

  database.write(request, coordinator, (state, _) => {
    if state.walks.has(plan.name) { fail error.conflict("a walk has that name", code: "taken") }
    state.walks.insert(plan.name, Walk { route, timing: plan.timing })
    Created(plan).respond()
  })
}
