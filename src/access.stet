// Who is calling, and what they may do.
import server/auth
import server/config
import server/http

pub const engineer_rank = 3

pub type Engineer = http.Staff<Text>

pub fn sign_in(engineers: config.Tokens, request: http.SignInRequest) -> auth.SignIn<Text> {
  auth.by_proof(auth.verify_token(request.bearer(), engineers), engineer_rank)
}
