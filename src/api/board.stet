// The coordinator's view of a whole walk.
import json { Json }
import server/http { Request }
import server/verbs { Verbs }
import ../access { Coordinator }
import ../forecast { Headcount, outlook }
import ../pace { Pace }
import ../state { database, State }
import ../status { Tally, tally }
import ./checkpoints { CheckpointView }
import ./loops { LoopView, loop_views }

pub fn add_routes(edit router: http.Router<Text>) { router.read("GET /walks/:walk", show) }

data StretchView { from: Text, to: Text, meters: Int, usual_seconds: Int, walkers: Headcount }

data Board is Json {
  counts: Tally,
  checkpoints: List<CheckpointView>,
  stretches: List<StretchView>,
  unplaced: Int,
  loops: List<LoopView>,
}

fn show(_: Coordinator, request: Request, walk: Str) -> Board {
  now = Clock.now()
  database.read(request, state => board(state, walk, now))
}

fn board(state: State, walk: Str, now: Moment) -> Board {
  claim fails == (state.walks.row(walk) is none)
  claim if succeeds {
    state.picture(walk, now) returns picture
      and result.counts == tally(state.walkers_in(walk), picture.course)
  }

  claim if succeeds {
    result.stretches.sum(stretch => stretch.walkers.likely) + result.unplaced
      == result.counts.still_out
  }

  picture = state.picture(walk, now)
  route = picture.route()
  pace = picture.pace()
  ahead = outlook(picture, pace)
  stretches = List.filled_by(route.stretches.size, at => StretchView {
    from: route.names[route.stretches[at].from],
    to: route.names[route.stretches[at].to],
    meters: route.stretches[at].meters,
    usual_seconds: pace.usual[at].seconds(),
    walkers: ahead.headcounts[at],
  })

  Board {
    counts: tally(picture.walkers, picture.course),
    checkpoints: route.checkpoints()
      .map(checkpoint => checkpoints.view(picture, ahead, checkpoint)),
    stretches,
    unplaced: ahead.unplaced,
    loops: loop_views(picture.loops, route),
  }
}
