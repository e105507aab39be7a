// A checkpoint's overdue list: the part of the walk's that it waits for, or was the last to see.
part proofs/checkpoint_overdue

import json { Json }
import server/http { Request, SignedIn }
import server/verbs { Verbs }
import ../access
import ../course { all_lead_to_the_finish }
import ../overdue { Alarm, alarm, alarm_ignores_names, alarms }
import ../pace { Pace }
import ../picture { Picture }
import ../route { Checkpoint, Route, has_no_dead_end }
import ../state { database, State }
import ../too_soon { is_last_believed }
import ../walker { Walker }
import ../whereabouts { is_to_come }
import ./walk_overdue {
  OverdueWalker, add_names, overdue_list, overdue_views, show_just_these_alarms,
}

pub fn add_routes(edit router: http.Router<Text>) {
  router.read("GET /walks/:walk/checkpoints/:checkpoint/overdue", list)
}

const max_shown = 100  // in one reply, since a phone's signal is often poor

pub data CheckpointOverdueList is Json { overdue: List<OverdueWalker>, total: Int }

fn list(
  caller: SignedIn<Text>,
  request: Request,
  walk: Str,
  checkpoint: Str,
) -> CheckpointOverdueList {
  now = Clock.now()
  database.read(request, state => {
    here = access.checkpoint_for(state, caller.id, caller.role, walk, checkpoint)
    checkpoint_overdue_list(state, walk, here, caller.role, now)
  })
}

// privacy.stet's proof covers this, so put anything more that a marshal is to see here.
pub fn checkpoint_overdue_list(
  state: State,
  walk: Str,
  here: Checkpoint,
  role: Int,
  now: Moment,
) -> CheckpointOverdueList {
  claim fails == (state.walks.row(walk) is none)
  claim if succeeds {
    state.picture(walk, now) returns picture
      and result.is_drawn_from(alarms(picture, picture.pace()), here, state, walk, picture)
  }

  picture = state.picture(walk, now)
  pace = picture.pace()
  concerning = alarms(picture, pace).filter(((_, raised)) => raised.concerns[here])
  var overdue = overdue_views(state, walk, concerning.first_items(max_shown), picture, pace)
  if access.sees_names(role) { add_names(edit overdue, state, walk) }
  CheckpointOverdueList { overdue, total: concerning.size }
}
