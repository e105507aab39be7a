// The coordinator's list of a walk's walkers, a page at a time.
import error
import json { Json }
import server/http { Request }
import server/verbs { Verbs }
import ../access { Coordinator }
import ../choice { chosen_loop }
import ../course { Course }
import ../state { database }
import ../status { Status, status_of }
import ../walker { in_time_order }
import ../whereabouts { awaited_at }
import ./loops { loop_named }
import ./walker_views { ReportView, sighting_view }

pub fn add_routes(edit router: http.Router<Text>) { router.read("GET /walks/:walk/walkers", list) }

type PageSize = Int where 1 <= it <= 1000

// `awaited_at` names a checkpoint, and lists the walkers who are keeping it open.
data Wanted is http.Query {
  status: Status? = none,
  awaited_at: Text? = none,
  loop: Text? = none,
  cursor: Text = "",
  limit: PageSize = 200,
}

data ListedWalker { badge: Int, name: Text?, status: Status, last_sighting: ReportView? }
ListedWalker is Json { writes_null = true }

data WalkerList { walkers: List<ListedWalker>, next: Text? }
WalkerList is Json { writes_null = true }

fn list(_: Coordinator, request: Request, walk: Str, wanted: Wanted) -> WalkerList {
  database.read(request, state => {
    course = Course(error.found(state.walks.get(walk)))
    waiting = wanted.awaited_at.map(name => {
      error.check_field(
        "awaited_at",
        course.plan.route.find(name),
        "must be one of the walk's checkpoints",
      )
    })

    chosen = wanted.loop.map(name => loop_named(state, walk, name))
    page = state.walkers.all()
      .under(walk)
      .page(wanted.cursor, wanted.limit, ((_, badge), walker) => {
        status = status_of(walker, course)
        if wanted.status is some(only) and status != only { return none }
        if waiting is some(checkpoint) and not awaited_at(walker, course)[checkpoint] {
          return none
        }

        if chosen is not none and chosen_loop(walker, course) != chosen { return none }
        last_sighting =
          in_time_order(walker.sightings).last().map(last => sighting_view(last, course.plan.route))
        ListedWalker { badge, name: walker.entry?.name, status, last_sighting }
      })

    WalkerList { walkers: page.items, next: page.next }
  })
}
