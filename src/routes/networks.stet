// Describing the network, and how it has changed.
import error
import json { Json }
import time
import server/http { Request, Response }
import server/verbs { Verbs }
import /src/access { Engineer, Reader }
import /src/calendar { Day }
import /src/network { Flaw, Network }
import /src/state { State, database }
import ./refusals

pub fn add_routes(edit router: http.Router<Text>) {
  router.read("GET /networks", list)
  router.read("GET /networks/:day", show)
  router.write("DELETE /networks/:day", remove)

  // allow(mass-assignment): Engineers are meant to set every field of a network.
  router.with(http.Options { max_body: 2 << 20 }, group => group.write("PUT /networks/:day", put))
}

data Versions is Json { effective_from: List<time.Date> }

fn list(_: Reader, request: Request) -> Versions {
  Versions { effective_from: database.read(request, state => state.networks.all().keys()) }
}

fn show(_: Reader, request: Request, day: Day) -> Network {
  error.found(database.read(request, state => state.network_on(day)))
}

fn put(caller: Engineer, request: Request, day: Day, described: Network) -> Response {
  if described.flaw() is some(flaw) { fail refusal(flaw) }

  database.write(request, caller, (state, _) => {
    replace_network(edit state, day, described)
    http.empty(204)
  })
}

fn remove(caller: Engineer, request: Request, day: Day) -> Response {
  database.write(request, caller, (state, _) => {
    if not state.networks.has(day) { fail error.not_found() }

    replace_network(edit state, day, none)
    http.empty(204)
  })
}

// Refuses a change that would leave a delivery without its place. Its water would otherwise drop
// out of a balance.
fn replace_network(edit state: State, day: Day, replacement: Network?) {
  former_places = state.places_on(day)
  match replacement {
    some(described) => state.networks.put(day, described)
    none => state.networks.remove(day)
  }

  places = state.places_on(day)
  next_change = state.networks.all().after(day).limit(1).keys().pop()
  for id, place in former_places {
    if places.get(id) == some(place) { continue }

    trips = state.deliveries.all_by(it => it.stop).under(id).from((id, day))
    affected = if next_change is some(end) { trips.before((id, end)) } else { trips }
    if affected.limit(1).count() > 0 {
      conflict = error.conflict("is used by a delivery on those days", code: "place_in_use")
      fail error.with_field(conflict, id)
    }
  }
}

fn refusal(flaw: Flaw) -> error.Error {
  reason: error.Sentence = match flaw.kind {
    :repeated_id => "has an id that's already in use"
    :not_a_source_or_zone => "must be a source or a zone"
    :not_a_destination => "must be another zone, a district or an outlet"
    :not_a_zone => "must be a zone"
    :calibration_not_rising => "must rise in both level and liters"
  }

  refusals.invalid(flaw.field, reason)
}
