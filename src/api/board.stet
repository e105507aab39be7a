// The coordinator's view of a whole walk.
import error
import json { Json }
import server/http { Request }
import server/verbs { Verbs }
import ../access { Coordinator }
import ../state { database }
import ../walker { Tally, tally }

pub fn add_routes(edit router: http.Router<Text>) { router.read("GET /walks/:walk", show) }

data Board is Json { counts: Tally }

fn show(_: Coordinator, request: Request, walk: Str) -> Board {
  database.read(request, state => {
    route = error.found(state.walks.get(walk)).route
    Board { counts: tally(state.walkers_in(walk), route.finish()) }
  })
}
