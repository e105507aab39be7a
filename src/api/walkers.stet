// What the coordinator sees of individual walkers.
import error
import json { Json }
import server/http { Request }
import server/verbs { Verbs }
import ../access { Coordinator }
import ../forecast { Window, forecast }
import ../overdue { Alarm, alarm, allowance }
import ../pace { Pace }
import ../route { Route }
import ../state { database }
import ../walker { Badge, Sighting, Status, Walker }
import ../ways { Ways }
import ../whereabouts { awaited_at, missed_scans }

pub fn add_routes(edit router: http.Router<Text>) {
  router.read("GET /walks/:walk/overdue", list_overdue)
  router.read("GET /walks/:walk/walkers", list)
  router.read("GET /walks/:walk/walkers/:badge", show)
}

data SightingView { checkpoint: Text, at: Moment }

fn sighting_view(sighting: Sighting, route: Route) -> SightingView {
  SightingView { checkpoint: route.names[sighting.checkpoint], at: sighting.at }
}

data OverdueWalker {
  badge: Int,
  name: Text?,
  phone: Text?,
  overdue_since: Moment,
  last_sightings: List<SightingView>,  // up to three, with the latest first
  offline_checkpoints: List<Text>,
}

OverdueWalker is Json { writes_null = true }
data OverdueList is Json { overdue: List<OverdueWalker> }

fn overdue_view(badge: Int, walker: Walker, raised: Alarm, route: Route) -> OverdueWalker {
  OverdueWalker {
    badge,
    name: walker.entry?.name,
    phone: walker.entry?.phone,
    overdue_since: raised.since,
    last_sightings: walker.trail().last_items(3).reversed().map(each => sighting_view(each, route)),
    offline_checkpoints: raised.offline.map(checkpoint => Text(route.names[checkpoint])),
  }
}

// This isn't in pages, so that nobody is missed for being on the second one.
fn list_overdue(_: Coordinator, request: Request, walk: Str) -> OverdueList {
  now = Clock.now()
  database.read(request, state => {
    picture = state.picture(walk, now)
    pace = Pace(picture.walk(), picture.walkers)
    var found = List<OverdueWalker>()
    for row in state.walkers.all().under(walk) {
      ((_, badge), walker) = (row.key(), row.value())
      raised = alarm(walker, picture, pace) else continue
      found.push(overdue_view(badge, walker, raised, picture.ways.route))
    }

    found.sort_by(each => each.overdue_since)
    OverdueList { overdue: found }
  })
}

type PageSize = Int where 1 <= it <= 1000

// `awaited_at` names a checkpoint, and lists the walkers who are keeping it open.
data Wanted is http.Query {
  status: Status? = none,
  awaited_at: Text? = none,
  cursor: Text = "",
  limit: PageSize = 200,
}

data ListedWalker { badge: Int, name: Text?, status: Status, last_sighting: SightingView? }
ListedWalker is Json { writes_null = true }

data WalkerList { walkers: List<ListedWalker>, next: Text? }
WalkerList is Json { writes_null = true }

fn list(_: Coordinator, request: Request, walk: Str, wanted: Wanted) -> WalkerList {
  database.read(request, state => {
    ways = Ways(error.found(state.walks.get(walk)).route)
    waiting = wanted.awaited_at.map(name => {
      error.check_field(
        "awaited_at",
        ways.route.find(name),
        "must be one of the walk's checkpoints",
      )
    })

    page = state.walkers.all()
      .under(walk)
      .page(wanted.cursor, wanted.limit, ((_, badge), walker) => {
        status = walker.status(ways.route.finish())
        if wanted.status is some(only) and status != only { return none }
        if waiting is some(checkpoint) and not awaited_at(walker, ways)[checkpoint] { return none }
        last_sighting = walker.last_sighting().map(last => sighting_view(last, ways.route))
        ListedWalker { badge, name: walker.entry?.name, status, last_sighting }
      })

    WalkerList { walkers: page.items, next: page.next }
  })
}

data StretchEnds { from: Text, to: Text }
data Arrival { checkpoint: Text, earliest: Moment, latest: Moment }

data WalkerView {
  badge: Int,
  name: Text?,
  phone: Text?,
  status: Status,
  sightings: List<SightingView>,
  withdrawals: List<Moment>,
  missed_scans: List<Text>,
  possible_stretches: List<StretchEnds> = [],
  expected: List<Arrival> = [],
  overdue_after: Moment? = none,
}

WalkerView is Json { writes_null = true }

fn show(_: Coordinator, request: Request, walk: Str, badge: Badge) -> WalkerView {
  now = Clock.now()
  database.read(request, state => {
    walker = error.found(state.walkers.get((walk, badge)))
    picture = state.picture(walk, now)
    route = picture.ways.route
    var view = WalkerView {
      badge,
      name: walker.entry?.name,
      phone: walker.entry?.phone,
      status: walker.status(route.finish()),
      sightings: walker.trail().map(sighting => sighting_view(sighting, route)),
      withdrawals: walker.withdrawals.sorted(),
      missed_scans: missed_scans(walker, picture.ways).map(missed => Text(route.names[missed])),
    }

    pace = Pace(picture.walk(), picture.walkers)
    ahead = forecast(walker, picture, pace) else return view
    view.overdue_after = ahead.last.at + allowance(walker, ahead.last, pace)
    view.possible_stretches = ahead.stretches.map(at => StretchEnds {
      from: route.names[route.stretches[at].from],
      to: route.names[route.stretches[at].to],
    })

    for checkpoint, name in route.names {
      some(Window { earliest, latest }) = ahead.arrivals[checkpoint] else continue
      view.expected.push(Arrival { checkpoint: name, earliest, latest })
    }

    view
  })
}
