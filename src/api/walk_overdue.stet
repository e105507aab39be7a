// The walk's overdue list, for the coordinator.
part proofs/walk_overdue

import json { Json }
import server/http { Request }
import server/verbs { Verbs }
import ../access { Coordinator }
import ../course { Course }
import ../forecast { likely_stretch }
import ../overdue { Alarm, alarm, alarm_ignores_names, alarms, is_surely_late }
import ../pace { Pace }
import ../picture { Picture }
import ../route { Checkpoint, Route }
import ../state { database, State }
import ../status { has_finished, has_withdrawn, walking_from }
import ../too_soon { is_too_soon, last_believed }
import ../walker { Badge, Walker, in_time_order }
import ../whereabouts { is_to_come }
import ./walker_page { walker_view }
import ./walker_views {
  ReportView, StretchEnds, checkpoint_withdrawals, choice_name, sighting_view, stretch_ends,
}

pub fn add_routes(edit router: http.Router<Text>) {
  // The longest list is about 350 MB, and under the usual limit the coordinator would get none of
  // it.
  router.with(
    http.Options { memory: 2 << 30 },
    group => group.read("GET /walks/:walk/overdue", list),
  )
}

pub data OverdueWalker {
  badge: Int,
  name: Text?,
  phone: Text?,
  loop: Text?,
  likely_stretch: StretchEnds?,
  overdue_since: Moment,
  last_sightings: List<ReportView>,  // up to three, with the latest first
  offline_checkpoints: List<Text>,
  checkpoint_withdrawals: List<ReportView>,
}

pub OverdueWalker is Json { writes_null = true }
pub data OverdueList is Json { overdue: List<OverdueWalker> }

fn overdue_view(
  badge: Int,
  walker: Walker,
  raised: Alarm,
  picture: Picture,
  pace: Pace,
) -> OverdueWalker {
  claim result.badge == badge and result.shows(raised, picture.route())

  route = picture.route()
  OverdueWalker {
    badge,
    name: none,
    phone: none,
    loop: choice_name(walker, picture),
    likely_stretch: likely_stretch(walker, picture, pace).map(at => stretch_ends(at, route)),
    overdue_since: raised.since,
    last_sightings: in_time_order(walker.sightings)
      .last_items(3)
      .reversed()
      .map(each => sighting_view(each, route)),
    offline_checkpoints: raised.offline.map(checkpoint => Text(route.names[checkpoint])),
    checkpoint_withdrawals: checkpoint_withdrawals(walker, route),
  }
}

// These have no names or phone numbers, since the picture doesn't.
pub fn overdue_views(
  state: State,
  walk: Str,
  found: [(Size, Alarm)],
  picture: Picture,
  pace: Pace,
) -> List<OverdueWalker> {
  claim show_just_these_alarms(result, found, state, walk, picture)

  keys = state.walkers.keys_in(:under(walk))
  found.map(((at, raised)) => overdue_view(keys[at].1, picture.walkers[at], raised, picture, pace))
}

pub fn add_names(edit entries: List<OverdueWalker>, state: State, walk: Str) {
  claim entries.size == (old entries).size
  claim every at, listed in entries {
    OverdueWalker { ..(old entries)[at], name: listed.name, phone: listed.phone } == listed
  }

  for edit listed in entries {
    walker = state.walkers.get((walk, listed.badge)) else panic("only stored walkers are listed")
    listed.name = walker.entry?.name
    listed.phone = walker.entry?.phone
  }
}

// This isn't in pages, so that nobody is missed for being on the second one.
fn list(_: Coordinator, request: Request, walk: Str) -> OverdueList {
  now = Clock.now()
  database.read(request, state => overdue_list(state, walk, now))
}

pub fn overdue_list(state: State, walk: Str, now: Moment) -> OverdueList {
  claim fails == (state.walks.row(walk) is none)
  claim if succeeds {
    state.picture(walk, now) returns picture
      and result.has_just_the_overdue(state, walk, picture, picture.pace())
  }

  claim if succeeds {
    state.picture(walk, now) returns picture
      and show_just_these_alarms(
        result.overdue,
        alarms(picture, picture.pace()),
        state,
        walk,
        picture,
      )
  }

  picture = state.picture(walk, now)
  pace = picture.pace()
  found = alarms(picture, pace)
  var overdue = overdue_views(state, walk, found, picture, pace)
  add_names(edit overdue, state, walk)
  proof alarms_are_of_stored_walkers(state, walk, picture, pace, found, OverdueList { overdue })
  OverdueList { overdue }
}
