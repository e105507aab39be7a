// The coordinator's corrections: a report that was a mistake, and an entrant who never came.
import error
import json { Json }
import server/http { Request, Response }
import server/verbs { Verbs }
import ../access { Coordinator }
import ../state { database }
import ../walker { Badge, Sighting, Strike }

pub fn add_routes(edit router: http.Router<Text>) {
  router.write("POST /walks/:walk/walkers/:badge/strikes", strike)
  router.write("PUT /walks/:walk/walkers/:badge/no-show", set_no_show)
}

data WrongSighting { checkpoint: Text, at: Moment }
data WrongWithdrawal { at: Moment }
type Mistake = sighting(WrongSighting) | withdrawal(WrongWithdrawal)
Mistake is Json { tag = :member("kind") }

fn strike(
  coordinator: Coordinator,
  request: Request,
  walk: Str,
  badge: Badge,
  mistake: Mistake,
) -> Response {
  database.write(request, coordinator, (state, _) => {
    wrong: Strike = match mistake {
      :sighting(WrongSighting { checkpoint: name, at }) => {
        checkpoint = error.found(state.walks.get(walk)?.route.find(name))
        :seen(Sighting { checkpoint, at })
      }
      :withdrawal(WrongWithdrawal { at }) => :withdrew(at)
    }

    var walker = error.found(state.walkers.get((walk, badge)))
    if not walker.strike(wrong) { fail error.not_found() }
    state.walkers.put((walk, badge), walker)
    http.empty(204)
  })
}

data NoShow is Json { is_no_show: Bool }

fn set_no_show(
  coordinator: Coordinator,
  request: Request,
  walk: Str,
  badge: Badge,
  body: NoShow,
) -> Response {
  database.write(request, coordinator, (state, _) => {
    var walker = error.found(state.walkers.get((walk, badge)))
    if body.is_no_show and walker.has_started() {
      fail error.conflict("this walker has set out", code: "has_started")
    }

    walker.is_no_show = body.is_no_show
    state.walkers.put((walk, badge), walker)
    http.empty(204)
  })
}
