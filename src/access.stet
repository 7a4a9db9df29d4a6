// Who is calling, and what they may do. Engineers' tokens come from a setting, and everyone else
// has a key that an engineer issued.
import codec
import error
import server/auth
import server/config
import server/http
import server/verbs
import ./network { Id }
import ./state { Role, database }

// A higher rank reads all that a lower one does, but only an engineer posts in another's place.
const sensor_rank = 0
const driver_rank = 1
const coordinator_rank = 2
pub const engineer_rank = 3

table rank_of(role: Role) -> Int {
  :sensor      => sensor_rank
  :driver      => driver_rank
  :coordinator => coordinator_rank
}

// No key passes for an engineer's token.
claim every role: Role { rank_of(role) < engineer_rank }

pub type Engineer = http.Staff<Text>

// A coordinator or an engineer.
pub type Reader = verbs.HasRole<Text, coordinator_rank>

// A driver or an engineer.
pub check Driver { pub caller: http.SignedIn<Text> }

pub Driver is verbs.Caller<Text> {
  checks = ["engineer-or-driver"]

  fn admit(take by: http.SignedIn<Text>, _given: (), edit _tx: verbs.NoDatabase) -> Driver {
    if by.role != engineer_rank and by.role != driver_rank { fail error.forbidden() }

    Driver { caller: by }
  }
}

// Someone who may post the readings of the meter or tank in the path.
pub check Sensor { pub caller: http.SignedIn<Text>, pub id: Id }

pub data SensorPath { id: Id }

pub Sensor is verbs.Caller<Text> {
  checks = ["engineer-or-this-sensor"]

  fn admit(take by: http.SignedIn<Text>, given: SensorPath, edit _tx: verbs.NoDatabase) -> Sensor {
    if by.role != engineer_rank and not key_names(by, given.id) { fail error.forbidden() }

    Sensor { caller: by, id: given.id }
  }
}

fn key_names(caller: http.SignedIn<Text>, sensor: Id) -> Bool {
  name = caller.id.strip_prefix("{Role.sensor.name}:") else return false

  // It may have been revoked since the caller signed in.
  key = database.state().keys.get(Id(name)) else fail error.new(401, code: "key_revoked")
  key.sensors.has(sensor)
}

pub fn sign_in(engineers: config.Tokens, request: http.SignInRequest) -> auth.SignIn<Text> {
  if auth.verify_token(request.bearer(), engineers) is some(engineer) {
    return auth.by_proof(engineer, engineer_rank)
  }

  auth.by_hash(request.bearer(), hash => {
    (name, key) = database.state().keys.find(it => it.hash, codec.hex(hash)) else return :unknown
    :found("{key.role.name}:{name}", rank_of(key.role))
  })
}
