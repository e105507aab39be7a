// Registering walkers.
import error
import json { Json }
import server/http { Request, Response }
import server/verbs { Verbs }
import ../access { Coordinator }
import ../state { database, State }
import ../walker { Badge, Entry, PersonName, PhoneNumber, Walker }
import ./loops { loop_named }

pub fn add_routes(edit router: http.Router<Text>) {
  router.write("POST /walks/:walk/walkers", register)
  router.write("PUT /walks/:walk/walkers/:badge/entry", correct)
}

data NewWalker { badge: Badge, name: PersonName, phone: PhoneNumber? = none, loop: Text? = none }
type NewWalkers = List<NewWalker> where it.size <= 1000, "must have at most 1000 walkers"
data Registration is Json { walkers: NewWalkers }

// A badge that's given to two people would hide one of them, so that refuses the whole list.
fn register(coordinator: Coordinator, request: Request, walk: Str, body: Registration) -> Response {
  database.write(request, coordinator, (state, _) => {
    _ = error.found(state.walks.get(walk))
    for NewWalker { badge, name, phone, loop: loop_name } in body.walkers {
      chosen = loop_name.map(given => loop_named(state, walk, given))
      var walker = state.walker_or_new(walk, badge)
        else fail error.conflict("this walk is full", code: "too_many_walkers")

      entry = Entry { name, phone }
      if walker.entry is some(holder) and holder != entry {
        fail error.conflict("badge {badge} is someone else's", code: "badge_taken")
      }

      walker.enter(entry)
      if chosen is not none { walker.loop_history.registered = chosen }
      state.walkers.put((walk, badge), walker)
    }

    http.empty(204)
  })
}

// `phone` is none if it's left out, and `some(none)` if it's null.
data Correction is Json { name: PersonName, phone: PhoneNumber?? = none }

fn correct(
  coordinator: Coordinator,
  request: Request,
  walk: Str,
  badge: Badge,
  body: Correction,
) -> Response {
  database.write(request, coordinator, (state, _) => {
    var walker = error.found(state.walkers.get((walk, badge)))

    // There's no telling whether it's the same person, so their number is neither kept nor erased.
    if body.phone is none and walker.entry?.phone is not none {
      fail error.bad_request(
        "send their phone number again, or null to erase it",
        code: "phone_needed",
      )
    }

    walker.enter(Entry { name: body.name, phone: body.phone else none })
    state.walkers.put((walk, badge), walker)
    http.empty(204)
  })
}
