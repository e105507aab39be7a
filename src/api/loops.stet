// Adding and listing loops, and taking a call from a walker who switches.
import error
import json { Json }
import server/http { Request, Response }
import server/verbs { Verbs }
import ../access { Coordinator }
import ../choice { Call }
import ../loops { Loop, LoopId, Loops }
import ../route { Name, Route }
import ../state { database, State }
import ../uploads { is_in_future }
import ../walker { Badge }

pub fn add_routes(edit router: http.Router<Text>) {
  router.write("PUT /walks/:walk/loops/:name", add)
  router.write("PUT /walks/:walk/walkers/:badge/switch", switch)
}

data NewLoop is Json { checkpoints: List<Text> }

fn add(
  coordinator: Coordinator,
  request: Request,
  walk: Str,
  name: Str,
  body: NewLoop,
) -> Response {
  database.write(request, coordinator, (state, _) => {
    route = error.found(state.walks.get(walk)).route
    loop_name = error.check_field(
      "name",
      Name.of(name),
      "must be 1 to 32 lower-case letters, digits or hyphens",
    )

    new = Loop.through(loop_name, body.checkpoints, route) else fail error.bad_request(
      "a loop goes by stretches from the start to the finish",
      code: "bad_loop",
    )

    var known = state.loops_in(walk)
    known.add(new) catch problem { fail error.conflict("{problem.reason}", code: "{problem}") }
    state.loops.put(walk, known)
    http.empty(204)
  })
}

data NewSwitch is Json { at: Moment, loop: Text? = none }

fn switch(
  coordinator: Coordinator,
  request: Request,
  walk: Str,
  badge: Badge,
  body: NewSwitch,
) -> Response {
  database.write(request, coordinator, (state, tx) => {
    var walker = error.found(state.walkers.get((walk, badge)))
    chosen = body.loop.map(name => loop_named(state, walk, name))
    if is_in_future(body.at, tx.now) { fail error.conflict(code: "in_future") }

    walker.loop_history.call = Call { at: body.at, loop: chosen }
    state.walkers.put((walk, badge), walker)
    http.empty(204)
  })
}

// Fails with 400 if the walk has no such loop.
pub fn loop_named(state: State, walk: Str, name: Str) -> LoopId {
  state.loops_in(walk).find(name)
    else fail error.bad_request("this walk has no such loop", code: "unknown_loop")
}

pub data LoopView { name: Text, checkpoints: List<Text> }

// Returns the loops in the order of their names.
pub fn loop_views(known: Loops, route: Route) -> List<LoopView> {
  known.listed.sorted_by(each => each.name[..]).map(each => LoopView {
    name: each.name,
    checkpoints: each.checkpoints.map(checkpoint => Text(route.names[checkpoint])),
  })
}
