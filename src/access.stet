// Who is calling, and what they may do.
import server/auth
import server/config
import server/http

pub const coordinator_role = 1

// A handler that takes one of these is only for the coordinator.
pub type Coordinator = http.Staff<Text>

pub fn sign_in(coordinator_token: config.Tokens, request: http.SignInRequest) -> auth.SignIn<Text> {
  auth.by_proof(auth.verify_token(request.bearer(), coordinator_token), coordinator_role)
}
