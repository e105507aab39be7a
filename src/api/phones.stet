// Giving out and taking back the keys of marshals' phones.
import codec
import error
import json { Json }
import server/auth
import server/http { Request, Response }
import server/verbs { Verbs }
import ../access { Coordinator }
import ../phone { Label, Phone }
import ../state { database }

const max_phones = 1000  // in one walk

pub fn add_routes(edit router: http.Router<Text>) {
  router.write("POST /walks/:walk/checkpoints/:checkpoint/phones", issue)
  router.read("GET /walks/:walk/phones", list)
  router.write("DELETE /walks/:walk/phones/:id", revoke)
}

data NewPhone is Json { label: Label }

fn issue(
  coordinator: Coordinator,
  request: Request,
  walk: Str,
  checkpoint: Str,
  new: NewPhone,
) -> Response {
  database.write(request, coordinator, (state, tx) => {
    at = error.found(state.walks.get(walk)?.route.find(checkpoint))
    if state.phones.count_by(it => it.walk, walk) >= max_phones {
      fail error.conflict("this walk has too many phones", code: "too_many_phones")
    }

    (id, key) = ("phone-{tx.new_id()}", auth.new_token())
    phone = Phone { walk, checkpoint: at, label: new.label, key_hash: codec.hex(key.hash) }
    state.phones.insert(id, phone)
    http.json(201, json.object().put("id", id).finish()).with_token("key", key)
  })
}

data PhoneView { id: Text, checkpoint: Text, label: Text, last_heard: Moment? }
PhoneView is Json { writes_null = true }
data PhoneList is Json { phones: List<PhoneView> }

fn list(_: Coordinator, request: Request, walk: Str) -> PhoneList {
  database.read(request, state => {
    names = error.found(state.walks.get(walk)).route.names
    phones = state.phones.all_with_key(it => it.walk, walk).to_list().map(((id, phone)) => {
      Phone { checkpoint, label, last_heard, .. } = phone
      PhoneView { id, checkpoint: names[checkpoint], label, last_heard }
    })

    PhoneList { phones }
  })
}

fn revoke(coordinator: Coordinator, request: Request, walk: Str, id: Str) -> Response {
  database.write(request, coordinator, (state, _) => {
    if error.found(state.phones.get(id)).walk != walk { fail error.not_found() }
    state.phones.remove(id)
    http.empty(204)
  })
}
