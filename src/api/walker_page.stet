// What the coordinator sees of one walker.
import error
import json { Json }
import server/http { Request }
import server/verbs { Verbs }
import ../access { Coordinator }
import ../forecast { Window, forecast }
import ../overdue { overdue_after }
import ../state { database, State }
import ../status { Status, status_of }
import ../walker { Badge, in_time_order }
import ../whereabouts { missed_scans }
import ./walker_views {
  ReportView, StretchEnds, checkpoint_withdrawals, choice_name, sighting_view, stretch_ends,
}

pub fn add_routes(edit router: http.Router<Text>) {
  router.read("GET /walks/:walk/walkers/:badge", show)
}

pub data Arrival { checkpoint: Text, earliest: Moment, latest: Moment }

pub data WalkerView {
  badge: Int,
  name: Text?,
  phone: Text?,
  status: Status,
  loop: Text?,
  sightings: List<ReportView>,
  withdrawals: List<Moment>,  // with each time once
  checkpoint_withdrawals: List<ReportView>,
  missed_scans: List<Text>,
  possible_stretches: List<StretchEnds> = [],
  likely_stretch: StretchEnds? = none,
  expected: List<Arrival> = [],
  overdue_after: Moment? = none,
}

WalkerView is Json { writes_null = true }

fn show(_: Coordinator, request: Request, walk: Str, badge: Badge) -> WalkerView {
  now = Clock.now()
  database.read(request, state => walker_view(state, walk, badge, now))
}

pub fn walker_view(state: State, walk: Str, badge: Badge, now: Moment) -> WalkerView {
  claim if succeeds {
    state.walkers.row((walk, badge)) is some(walker)
      and state.picture(walk, now) returns picture
      and result.overdue_after == overdue_after(walker, picture, picture.pace())
  }

  walker = error.found(state.walkers.get((walk, badge)))
  picture = state.picture(walk, now)
  route = picture.route()
  var view = WalkerView {
    badge,
    name: walker.entry?.name,
    phone: walker.entry?.phone,
    status: status_of(walker, picture.course),
    loop: choice_name(walker, picture),
    sightings: in_time_order(walker.sightings).map(sighting => sighting_view(sighting, route)),
    withdrawals: Set.of(walker.withdrawals.map(withdrawal => withdrawal.at)).keys().sorted(),
    checkpoint_withdrawals: checkpoint_withdrawals(walker, route),
    missed_scans: missed_scans(walker, picture.course).map(missed => Text(route.names[missed])),
  }

  pace = picture.pace()
  view.overdue_after = overdue_after(walker, picture, pace)
  ahead = forecast(walker, picture, pace) else return view
  view.possible_stretches = ahead.stretches.map(at => stretch_ends(at, route))
  view.likely_stretch = ahead.likely.map(at => stretch_ends(at, route))
  for checkpoint, name in route.names {
    some(Window { earliest, latest }) = ahead.arrivals[checkpoint] else continue
    view.expected.push(Arrival { checkpoint: name, earliest, latest })
  }

  view
}
