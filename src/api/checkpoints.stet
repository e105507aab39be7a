// What a marshal sees of their checkpoint, and closing it.
import json { Json }
import server/http { Request, Response, SignedIn }
import server/rules
import server/verbs { Verbs }
import ../access
import ../forecast { Outlook, Window, outlook }
import ../pace { Pace }
import ../picture { Obstacle, Picture, Standing }
import ../route { Checkpoint }
import ../state { database, State }
import ../walker { Walker }
import ../whereabouts { is_to_come }
import ./loops { LoopView, loop_views }

pub fn add_routes(edit router: http.Router<Text>) {
  router.read("GET /walks/:walk/checkpoints/:checkpoint", show)
  router.write("POST /walks/:walk/checkpoints/:checkpoint/close", close)
  router.write("POST /walks/:walk/checkpoints/:checkpoint/reopen", reopen)
}

pub data CheckpointView {
  name: Text,
  standing: Standing,
  open_because: Obstacle?,
  still_to_come: Int,
  likely_to_come: Int,
  expected: Window?,
  is_offline: Bool,
  loops: List<LoopView>,
}

pub CheckpointView is Json { writes_null = true }

pub fn view(picture: Picture, ahead: Outlook, checkpoint: Checkpoint) -> CheckpointView {
  standing = picture.standing(checkpoint)
  CheckpointView {
    name: picture.route().names[checkpoint],
    standing,
    open_because: if standing is :open { picture.obstacle(checkpoint) } else { none },
    still_to_come: picture.to_come[checkpoint],
    likely_to_come: picture.likely_to_come[checkpoint],
    expected: ahead.arrivals[checkpoint],
    is_offline: picture.offline.has(checkpoint),
    loops: loop_views(picture.loops, picture.route()),
  }
}

fn show(caller: SignedIn<Text>, request: Request, walk: Str, checkpoint: Str) -> CheckpointView {
  now = Clock.now()
  database.read(request, state => {
    here = access.checkpoint_for(state, caller.id, caller.role, walk, checkpoint)
    look_at(state, walk, here, now)
  })
}

// privacy.stet's proof covers this, so put anything more that a marshal is to see here.
pub fn look_at(state: State, walk: Str, here: Checkpoint, now: Moment) -> CheckpointView {
  claim fails == (state.walks.row(walk) is none)
  claim if succeeds {
    state.walks.row(walk) is some(plan)
      and result.still_to_come
        == state.walkers_in(walk).count(walker => is_to_come(walker, plan, here))
  }

  claim if succeeds { result.is_offline == state.is_offline(walk, here, now) }
  claim if succeeds {
    match result.standing {
      :may_close => state.awaits_nothing(walk, here) and state.knows_its_starters(walk, here, now)
      :closed => state.awaits_nothing(walk, here) and state.is_closed(walk, here)
      :needed_again => not state.awaits_nothing(walk, here) and state.is_closed(walk, here)
      :open => not state.is_closed(walk, here)
        and not (state.awaits_nothing(walk, here) and state.knows_its_starters(walk, here, now))
    }
  }

  picture = state.picture(walk, now)
  prove (picture.to_come[here] == 0)
    == every walker in picture.walkers { not is_to_come(walker, picture.course.plan, here) }
  prove every walker: Walker {
    is_to_come(walker.unnamed(), picture.course.plan, here)
      == is_to_come(walker, picture.course.plan, here)
  }

  // So the picture and the stored rows agree on what holds the checkpoint open.
  prove (picture.to_come[here] == 0) == state.awaits_nobody(walk, here)
  prove picture.is_held(here) == not state.awaits_no_scan(walk, here)
  view(picture, outlook(picture, picture.pace()), here)
}

// A repeat is checked afresh, since an earlier "yes" may no longer be true.
fn close(caller: SignedIn<Text>, request: Request, walk: Str, checkpoint: Str) -> Response {
  database.write(request, rules.caller(caller).ignore_idempotency_key(), (state, tx) => {
    here = access.checkpoint_for(state, tx.user_id, tx.role, walk, checkpoint)
    state.close(walk, here, tx.now)
    http.empty(204)
  })
}

fn reopen(caller: SignedIn<Text>, request: Request, walk: Str, checkpoint: Str) -> Response {
  database.write(request, caller, (state, tx) => {
    state.reopen(walk, access.checkpoint_for(state, tx.user_id, tx.role, walk, checkpoint))
    http.empty(204)
  })
}
