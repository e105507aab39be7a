// What the coordinator sees of individual walkers.
import json { Json }
import server/http { Request }
import server/verbs { Verbs }
import ../access { Coordinator }
import ../overdue { Alarm, alarm }
import ../pace { Pace }
import ../route { Route }
import ../state { database }
import ../walker { Sighting, Walker }

pub fn add_routes(edit router: http.Router<Text>) {
  router.read("GET /walks/:walk/overdue", list_overdue)
}

data SightingView { checkpoint: Text, at: Moment }

fn sighting_view(sighting: Sighting, route: Route) -> SightingView {
  SightingView { checkpoint: route.names[sighting.checkpoint], at: sighting.at }
}

data OverdueWalker {
  badge: Int,
  name: Text?,
  phone: Text?,
  overdue_since: Moment,
  last_sightings: List<SightingView>,  // up to three, with the latest first
  offline_checkpoints: List<Text>,
}

OverdueWalker is Json { writes_null = true }
data OverdueList is Json { overdue: List<OverdueWalker> }

fn overdue_view(badge: Int, walker: Walker, raised: Alarm, route: Route) -> OverdueWalker {
  OverdueWalker {
    badge,
    name: walker.entry?.name,
    phone: walker.entry?.phone,
    overdue_since: raised.since,
    last_sightings: walker.trail().last_items(3).reversed().map(each => sighting_view(each, route)),
    offline_checkpoints: raised.offline.map(checkpoint => Text(route.names[checkpoint])),
  }
}

// This isn't in pages, so that nobody is missed for being on the second one.
fn list_overdue(_: Coordinator, request: Request, walk: Str) -> OverdueList {
  now = Clock.now()
  database.read(request, state => {
    picture = state.picture(walk, now)
    pace = Pace(picture.walk(), picture.walkers)
    var found = List<OverdueWalker>()
    for row in state.walkers.all().under(walk) {
      ((_, badge), walker) = (row.key(), row.value())
      raised = alarm(walker, picture, pace) else continue
      found.push(overdue_view(badge, walker, raised, picture.ways.route))
    }

    found.sort_by(each => each.overdue_since)
    OverdueList { overdue: found }
  })
}
