// Issuing and revoking the keys of coordinators, drivers and sensors.
import codec
import error
import json { Json }
import server/auth
import server/http { Request, Response }
import server/verbs { Verbs }
import /src/access { Engineer }
import /src/network { Id }
import /src/state { AccessKey, Role, database }

pub fn add_routes(edit router: http.Router<Text>) {
  router.read("GET /keys", list)
  router.write("POST /keys", issue)
  router.write("DELETE /keys/:name", revoke)
}

data Holder is Json { name: Id, role: Role, sensors: List<Id> = [] }
data Holders is Json { keys: List<Holder> }

fn list(_: Engineer, request: Request) -> Holders {
  keys = database.read(request, state => state.keys.all().to_list())
  Holders { keys: keys.map(((name, key)) => Holder { name, role: key.role, sensors: key.sensors }) }
}

fn issue(caller: Engineer, request: Request, holder: Holder) -> Response {
  if (holder.role is :sensor) == holder.sensors.is_empty() {
    fail error.with_field(
      error.bad_request("is needed for a sensor's key, and no other"),
      "sensors",
    )
  }

  database.write(request, caller, (state, _) => {
    if state.keys.has(holder.name) { fail error.conflict(code: "name_taken") }

    token = auth.new_token()
    key = AccessKey { hash: codec.hex(token.hash), role: holder.role, sensors: holder.sensors }
    state.keys.insert(holder.name, key)
    http.json_of(201, holder).with_token("key", token)
  })
}

fn revoke(caller: Engineer, request: Request, name: Id) -> Response {
  database.write(request, caller, (state, _) => {
    if not state.keys.has(name) { fail error.not_found() }

    state.keys.remove(name)
    http.empty(204)
  })
}
