// Who is calling, and what they may do.
import codec
import error
import server/auth
import server/config
import server/http
import ./route { Checkpoint }
import ./state { coordinator_role, database, marshal_role, State }

// A handler that takes one of these is only for the coordinator.
pub type Coordinator = http.Staff<Text>

// The coordinator's token is a setting. A marshal signs in as their phone, by its stored key.
pub fn sign_in(coordinator_token: config.Tokens, request: http.SignInRequest) -> auth.SignIn<Text> {
  if auth.verify_token(request.bearer(), coordinator_token) is some(proof) {
    return auth.by_proof(proof, coordinator_role)
  }

  auth.by_hash(request.bearer(), hash => {
    (id, _) = database.state().phones.find(it => it.key_hash, codec.hex(hash)) else return :unknown
    :found(id, marshal_role)
  })
}

// Returns whether a caller may be sent walkers' names and phone numbers.
pub fn sees_names(role: Int) -> Bool { role >= coordinator_role }

// Returns the checkpoint that a path names, if the caller may see it and act for it. In a change,
// pass `tx`'s id and role, since those are what `State.rules` is proved for.
pub fn checkpoint_for(state: State, id: Str, role: Int, walk: Str, name: Str) -> Checkpoint {
  claim if succeeds and role < coordinator_role {
    state.phones.row(id) is some(phone) and phone.walk == walk and phone.checkpoint == result
  }

  found = state.walks.get(walk)?.route.find(name)
  if role >= coordinator_role { return error.found(found) }
  if state.phones.get(id) is some(phone) and phone.walk == walk and found == phone.checkpoint {
    return phone.checkpoint
  }

  fail error.forbidden("this key is for another checkpoint", code: "wrong_checkpoint")
}
