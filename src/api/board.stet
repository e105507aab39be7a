// The coordinator's view of a whole walk.
import json { Json }
import server/http { Request }
import server/verbs { Verbs }
import ../access { Coordinator }
import ../state { database }
import ../walker { Tally, tally }
import ./checkpoints { CheckpointView }

pub fn add_routes(edit router: http.Router<Text>) { router.read("GET /walks/:walk", show) }

data Board is Json { counts: Tally, checkpoints: List<CheckpointView> }

fn show(_: Coordinator, request: Request, walk: Str) -> Board {
  now = Clock.now()
  database.read(request, state => {
    picture = state.picture(walk, now)
    route = picture.ways.route
    Board {
      counts: tally(picture.walkers, route.finish()),
      checkpoints: route.checkpoints().map(checkpoint => checkpoints.view(picture, checkpoint)),
    }
  })
}
