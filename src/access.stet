// Who is calling, and what they may do.
import codec
import server/auth
import server/config
import server/http
import ./state { coordinator_role, database, marshal_role }

// A handler that takes one of these is only for the coordinator.
pub type Coordinator = http.Staff<Text>

// The coordinator's token is a setting. A marshal signs in as their phone, by its stored key.
pub fn sign_in(coordinator_token: config.Tokens, request: http.SignInRequest) -> auth.SignIn<Text> {
  if auth.verify_token(request.bearer(), coordinator_token) is some(proof) {
    return auth.by_proof(proof, coordinator_role)
  }

  auth.by_hash(request.bearer(), hash => {
    (id, _) = database.state().phones.find(it => it.key_hash, codec.hex(hash)) else return :unknown
    :found(id, marshal_role)
  })
}
