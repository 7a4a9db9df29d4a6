// Describing the network, and how it has changed.
import error
import json { Json }
import time
import server/http { Request, Response }
import server/verbs { Verbs }
import /src/access { Engineer, Reader }
import /src/calendar { Day }
import /src/network { Flaw, Network }
import /src/state { database }

pub fn add_routes(edit router: http.Router<Text>) {
  router.read("GET /networks", list)
  router.read("GET /networks/:day", show)

  // allow(mass-assignment): Engineers are meant to set every field of a network.
  router.with(http.Options { max_body: 2 << 20 }, group => group.write("PUT /networks/:day", put))
}

data Versions is Json { effective_from: List<time.Date> }

fn list(_: Reader, request: Request) -> Versions {
  Versions { effective_from: database.read(request, state => state.networks.all().keys()) }
}

fn show(_: Reader, request: Request, day: Day) -> Network {
  error.found(database.read(request, state => state.network_on(day)))
}

fn put(caller: Engineer, request: Request, day: Day, described: Network) -> Response {
  if described.flaw() is some(flaw) { fail refusal(flaw) }

  database.write(request, caller, (state, _) => {
    state.networks.put(day, described)
    http.empty(204)
  })
}

fn refusal(flaw: Flaw) -> error.Error {
  reason: error.Sentence = match flaw.kind {
    :repeated_id => "has an id that's already in use"
    :not_a_source_or_zone => "must be a source or a zone"
    :not_a_destination => "must be another zone, a district or an outlet"
    :not_a_zone => "must be a zone"
    :calibration_not_rising => "must rise in both level and liters"
  }

  error.with_field(error.bad_request(reason, code: "{flaw.kind}"), flaw.field)
}
