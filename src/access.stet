// Who is calling, and what they may do. Engineers' tokens come from a setting, and everyone else
// has a key that an engineer issued.
import codec
import server/auth
import server/config
import server/http
import server/verbs
import ./state { Role, database }

// A rank that may read may do more than one that only posts. Among those that post, it says
// nothing.
const sensor_rank = 0
const driver_rank = 1
const coordinator_rank = 2
pub const engineer_rank = 3

table rank_of(role: Role) -> Int {
  :sensor      => sensor_rank
  :driver      => driver_rank
  :coordinator => coordinator_rank
}

pub type Engineer = http.Staff<Text>

// A coordinator or an engineer.
pub type Reader = verbs.HasRole<Text, coordinator_rank>

pub fn sign_in(engineers: config.Tokens, request: http.SignInRequest) -> auth.SignIn<Text> {
  if auth.verify_token(request.bearer(), engineers) is some(engineer) {
    return auth.by_proof(engineer, engineer_rank)
  }

  auth.by_hash(request.bearer(), hash => {
    (name, key) = database.state().keys.find(it => it.hash, codec.hex(hash)) else return :unknown
    :found("{key.role.name}:{name}", rank_of(key.role))
  })
}
