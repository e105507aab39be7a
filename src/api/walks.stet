// Setting up a walk.
import error
import json { Json }
import server/http { Created, Reply, Request, Response }
import server/verbs { Verbs }
import ../access { Coordinator }
import ../plan { Plan, Timing }
import ../route { Name, NamedStretch, Route }
import ../state { database }

pub fn add_routes(edit router: http.Router<Text>) { router.write("POST /walks", create) }

data NewWalk is Json {
  name: Name,
  checkpoints: List<Name>,
  stretches: List<NamedStretch>,
  timing: Timing = Timing {},
}

fn create(coordinator: Coordinator, request: Request, new: NewWalk) -> Response {
  route = Route(new.checkpoints, new.stretches) catch problem {
    fail error.bad_request("{problem.reason}", code: "{problem}")
  }

  database.write(request, coordinator, (state, _) => {
    if state.walks.has(new.name) { fail error.conflict("a walk has that name", code: "taken") }
    state.walks.insert(new.name, Plan { route, timing: new.timing })
    Created(new).respond()
  })
}
