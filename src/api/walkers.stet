// What the coordinator sees of individual walkers, and a marshal of the overdue ones near them.
part proofs/nearby, proofs/overdue

import error
import json { Json }
import server/http { Request, SignedIn }
import server/verbs { Verbs }
import ../access { Coordinator }
import ../choice { chosen_loop }
import ../forecast { Window, forecast, likely_stretch }
import ../overdue { Alarm, alarm, alarm_ignores_names, alarms, is_surely_late, overdue_after }
import ../pace { Pace }
import ../picture { Picture }
import ../route { Checkpoint, Route, has_no_dead_end }
import ../state { database, State }
import ../status { Status, has_finished, has_withdrawn, status_of, walking_from }
import ../too_soon { is_last_believed, is_too_soon, last_believed }
import ../walker { Badge, Sighting, Walker, in_time_order }
import ../course { Course, all_lead_to_the_finish }
import ../whereabouts { awaited_at, is_to_come, missed_scans }
import ./loops { loop_named }

pub fn add_routes(edit router: http.Router<Text>) {
  // The longest list is about 350 MB, and under the usual limit the coordinator would get none of
  // it.
  router.with(
    http.Options { memory: 2 << 30 },
    group => group.read("GET /walks/:walk/overdue", list_overdue),
  )
  router.read("GET /walks/:walk/checkpoints/:checkpoint/overdue", list_nearby)
  router.read("GET /walks/:walk/walkers", list)
  router.read("GET /walks/:walk/walkers/:badge", show)
}

data SightingView { checkpoint: Text, at: Moment }

fn sighting_view(sighting: Sighting, route: Route) -> SightingView {
  SightingView { checkpoint: route.names[sighting.checkpoint], at: sighting.at }
}

data WithdrawalView { checkpoint: Text, at: Moment }

// Returns those that were made at a checkpoint, whether or not they count, by time and then place.
fn checkpoint_withdrawals(walker: Walker, route: Route) -> List<WithdrawalView> {
  walker.withdrawals
    .filter_map(withdrawal => (withdrawal.at, try withdrawal.checkpoint))
    .sorted()
    .map(((at, checkpoint)) => WithdrawalView { checkpoint: route.names[checkpoint], at })
}

data StretchEnds { from: Text, to: Text }

fn stretch_ends(at: Size, route: Route) -> StretchEnds {
  StretchEnds {
    from: route.names[route.stretches[at].from],
    to: route.names[route.stretches[at].to],
  }
}

fn choice_name(walker: Walker, picture: Picture) -> Text? {
  Text(picture.loops.listed[try chosen_loop(walker, picture.course)].name)
}

data OverdueWalker {
  badge: Int,
  name: Text?,
  phone: Text?,
  loop: Text?,
  likely_stretch: StretchEnds?,
  overdue_since: Moment,
  last_sightings: List<SightingView>,  // up to three, with the latest first
  offline_checkpoints: List<Text>,
  checkpoint_withdrawals: List<WithdrawalView>,
}

OverdueWalker is Json { writes_null = true }
data OverdueList is Json { overdue: List<OverdueWalker> }

// It has the alarm's time, and the names of just the checkpoints that the alarm flags.
spec fn OverdueWalker.shows(self, raised: Alarm, route: Route) -> Bool {
  @overdue_since == raised.since
    and @offline_checkpoints.size == raised.offline.size
    and every at, checkpoint in raised.offline {
      route.names.get(checkpoint) is some(name) and name == @offline_checkpoints[at]
    }
}

// It has the badge of the walker at this position in the picture, and shows this alarm.
spec fn OverdueWalker.is_for(
  self,
  found: (Size, Alarm),
  state: State,
  walk: Str,
  picture: Picture,
) -> Bool {
  state.walkers.keys_in(:under(walk)).get(found.0) is some(key)
    and @badge == key.1
    and @shows(found.1, picture.route())
}

spec fn are_for(
  entries: [OverdueWalker],
  found: [(Size, Alarm)],
  state: State,
  walk: Str,
  picture: Picture,
) -> Bool {
  entries.size == found.size
    and every i, listed in entries { listed.is_for(found[i], state, walk, picture) }
}

// It has just the stored walkers who have an alarm.
spec fn OverdueList.has_just_the_overdue(
  self,
  state: State,
  walk: Str,
  picture: Picture,
  pace: Pace,
) -> Bool {
  has_all = every badge: Int {
    if state.walkers.row((walk, badge)) is some(walker) {
      alarm(walker, picture, pace) returns _
        and (alarm(walker, picture, pace) is none or @overdue.any(listed => listed.badge == badge))
    }
  }

  has_all and every listed in @overdue {
    state.walkers.row((walk, listed.badge)) is some(walker)
      and alarm(walker, picture, pace) is some(raised)
      and listed.shows(raised, picture.route())
  }
}

fn overdue_view(
  badge: Int,
  walker: Walker,
  raised: Alarm,
  picture: Picture,
  pace: Pace,
) -> OverdueWalker {
  claim result.badge == badge and result.shows(raised, picture.route())

  route = picture.route()
  OverdueWalker {
    badge,
    name: none,
    phone: none,
    loop: choice_name(walker, picture),
    likely_stretch: likely_stretch(walker, picture, pace).map(at => stretch_ends(at, route)),
    overdue_since: raised.since,
    last_sightings: in_time_order(walker.sightings)
      .last_items(3)
      .reversed()
      .map(each => sighting_view(each, route)),
    offline_checkpoints: raised.offline.map(checkpoint => Text(route.names[checkpoint])),
    checkpoint_withdrawals: checkpoint_withdrawals(walker, route),
  }
}

// These have no names or phone numbers, since the picture doesn't.
fn overdue_views(
  state: State,
  walk: Str,
  found: [(Size, Alarm)],
  picture: Picture,
  pace: Pace,
) -> List<OverdueWalker> {
  claim are_for(result, found, state, walk, picture)

  keys = state.walkers.keys_in(:under(walk))
  found.map(((at, raised)) => overdue_view(keys[at].1, picture.walkers[at], raised, picture, pace))
}

fn add_names(edit entries: List<OverdueWalker>, state: State, walk: Str) {
  claim entries.size == (old entries).size
  claim every at, listed in entries {
    OverdueWalker { ..(old entries)[at], name: listed.name, phone: listed.phone } == listed
  }

  for edit listed in entries {
    walker = state.walkers.get((walk, listed.badge)) else panic("only stored walkers are listed")
    listed.name = walker.entry?.name
    listed.phone = walker.entry?.phone
  }
}

// This isn't in pages, so that nobody is missed for being on the second one.
fn list_overdue(_: Coordinator, request: Request, walk: Str) -> OverdueList {
  now = Clock.now()
  database.read(request, state => overdue_list(state, walk, now))
}

fn overdue_list(state: State, walk: Str, now: Moment) -> OverdueList {
  claim fails == (state.walks.row(walk) is none)
  claim if succeeds {
    state.picture(walk, now) returns picture
      and result.has_just_the_overdue(state, walk, picture, picture.pace())
  }

  claim if succeeds {
    state.picture(walk, now) returns picture
      and are_for(result.overdue, alarms(picture, picture.pace()), state, walk, picture)
  }

  picture = state.picture(walk, now)
  pace = picture.pace()
  found = alarms(picture, pace)
  var overdue = overdue_views(state, walk, found, picture, pace)
  add_names(edit overdue, state, walk)
  proof alarms_are_of_stored_walkers(state, walk, picture, pace, found, OverdueList { overdue })
  OverdueList { overdue }
}

const max_nearby = 100  // in one reply, since a phone's signal is often poor

pub data NearbyList is Json { overdue: List<OverdueWalker>, total: Int }

// It counts the alarms that are near the checkpoint, and shows the first 100.
spec fn NearbyList.is_drawn_from(
  self,
  found: [(Size, Alarm)],
  here: Checkpoint,
  state: State,
  walk: Str,
  picture: Picture,
) -> Bool {
  near = found.filter(each => each.1.is_near[here])
  @total == near.size and are_for(@overdue, near[..min(near.size, 100)], state, walk, picture)
}

fn list_nearby(caller: SignedIn<Text>, request: Request, walk: Str, checkpoint: Str) -> NearbyList {
  now = Clock.now()
  database.read(request, state => {
    here = access.checkpoint_for(state, caller.id, caller.role, walk, checkpoint)
    nearby_list(state, walk, here, caller.role, now)
  })
}

// Returns the part of the walk's overdue list that's near this checkpoint.
pub fn nearby_list(
  state: State,
  walk: Str,
  here: Checkpoint,
  role: Int,
  now: Moment,
) -> NearbyList {
  claim fails == (state.walks.row(walk) is none)
  claim if succeeds {
    state.picture(walk, now) returns picture
      and result.is_drawn_from(alarms(picture, picture.pace()), here, state, walk, picture)
  }

  picture = state.picture(walk, now)
  pace = picture.pace()
  near = alarms(picture, pace).filter(((_, raised)) => raised.is_near[here])
  var overdue = overdue_views(state, walk, near.first_items(max_nearby), picture, pace)
  if access.sees_names(role) { add_names(edit overdue, state, walk) }
  NearbyList { overdue, total: near.size }
}

type PageSize = Int where 1 <= it <= 1000

// `awaited_at` names a checkpoint, and lists the walkers who are keeping it open.
data Wanted is http.Query {
  status: Status? = none,
  awaited_at: Text? = none,
  loop: Text? = none,
  cursor: Text = "",
  limit: PageSize = 200,
}

data ListedWalker { badge: Int, name: Text?, status: Status, last_sighting: SightingView? }
ListedWalker is Json { writes_null = true }

data WalkerList { walkers: List<ListedWalker>, next: Text? }
WalkerList is Json { writes_null = true }

fn list(_: Coordinator, request: Request, walk: Str, wanted: Wanted) -> WalkerList {
  database.read(request, state => {
    course = Course(error.found(state.walks.get(walk)))
    waiting = wanted.awaited_at.map(name => {
      error.check_field(
        "awaited_at",
        course.plan.route.find(name),
        "must be one of the walk's checkpoints",
      )
    })

    chosen = wanted.loop.map(name => loop_named(state, walk, name))
    page = state.walkers.all()
      .under(walk)
      .page(wanted.cursor, wanted.limit, ((_, badge), walker) => {
        status = status_of(walker, course)
        if wanted.status is some(only) and status != only { return none }
        if waiting is some(checkpoint) and not awaited_at(walker, course)[checkpoint] {
          return none
        }

        if chosen is not none and chosen_loop(walker, course) != chosen { return none }
        last_sighting =
          in_time_order(walker.sightings).last().map(last => sighting_view(last, course.plan.route))
        ListedWalker { badge, name: walker.entry?.name, status, last_sighting }
      })

    WalkerList { walkers: page.items, next: page.next }
  })
}

data Arrival { checkpoint: Text, earliest: Moment, latest: Moment }

data WalkerView {
  badge: Int,
  name: Text?,
  phone: Text?,
  status: Status,
  loop: Text?,
  sightings: List<SightingView>,
  withdrawals: List<Moment>,  // with each time once
  checkpoint_withdrawals: List<WithdrawalView>,
  missed_scans: List<Text>,
  possible_stretches: List<StretchEnds> = [],
  likely_stretch: StretchEnds? = none,
  expected: List<Arrival> = [],
  overdue_after: Moment? = none,
}

WalkerView is Json { writes_null = true }

fn show(_: Coordinator, request: Request, walk: Str, badge: Badge) -> WalkerView {
  now = Clock.now()
  database.read(request, state => walker_view(state, walk, badge, now))
}

fn walker_view(state: State, walk: Str, badge: Badge, now: Moment) -> WalkerView {
  claim if succeeds {
    state.walkers.row((walk, badge)) is some(walker)
      and state.picture(walk, now) returns picture
      and result.overdue_after == overdue_after(walker, picture, picture.pace())
  }

  walker = error.found(state.walkers.get((walk, badge)))
  picture = state.picture(walk, now)
  route = picture.route()
  var view = WalkerView {
    badge,
    name: walker.entry?.name,
    phone: walker.entry?.phone,
    status: status_of(walker, picture.course),
    loop: choice_name(walker, picture),
    sightings: in_time_order(walker.sightings).map(sighting => sighting_view(sighting, route)),
    withdrawals: Set.of(walker.withdrawals.map(withdrawal => withdrawal.at)).keys().sorted(),
    checkpoint_withdrawals: checkpoint_withdrawals(walker, route),
    missed_scans: missed_scans(walker, picture.course).map(missed => Text(route.names[missed])),
  }

  pace = picture.pace()
  view.overdue_after = overdue_after(walker, picture, pace)
  ahead = forecast(walker, picture, pace) else return view
  view.possible_stretches = ahead.stretches.map(at => stretch_ends(at, route))
  view.likely_stretch = ahead.likely.map(at => stretch_ends(at, route))
  for checkpoint, name in route.names {
    some(Window { earliest, latest }) = ahead.arrivals[checkpoint] else continue
    view.expected.push(Arrival { checkpoint: name, earliest, latest })
  }

  view
}
