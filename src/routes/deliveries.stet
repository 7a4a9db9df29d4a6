// Truck deliveries. Each is known by its ticket, so that it counts once however often it's sent.
import error
import json { Json }
import server/http { Request, Response }
import server/verbs { Verbs }
import /src/access { Driver, Engineer, Reader }
import /src/calendar { Day }
import /src/delivery { Delivery, Load, Trip }
import /src/network { Id, Place }
import /src/state { State, database }
import ./refusals

const max_deliveries_per_day = 5_000

pub fn add_routes(edit router: http.Router<Text>) {
  router.write("POST /deliveries", post)
  router.read("GET /deliveries", list)
  router.write("DELETE /deliveries/:ticket", void)
}

data Posted is Json {
  ticket: Id,
  truck: Id,
  from: Id,
  to: Id,
  liters: Load,
  loaded_at: Moment?,
  delivered_at: Moment,
}

data DeliveryView is Json {
  ticket: Id,
  truck: Id,
  from: Text,
  to: Text,
  liters: Load,
  loaded_at: Moment,
  delivered_at: Moment,
  posted_by: Text,
  is_void: Bool,
}

fn view(ticket: Id, delivery: Delivery) -> DeliveryView {
  Trip { truck, from, to, liters, loaded_at, delivered_at } = delivery.trip
  DeliveryView {
    ticket,
    truck,
    from: from.id(),
    to: to.id(),
    liters,
    loaded_at,
    delivered_at,
    posted_by: delivery.posted_by,
    is_void: delivery.is_void,
  }
}

fn post(driver: Driver, request: Request, posted: Posted) -> Response {
  database.write(request, driver.caller, (state, tx) => {
    trip = trip_of(posted, state, tx.now)
    if state.deliveries.get(posted.ticket) is some(earlier) {
      if earlier.trip != trip {
        fail error.conflict("that ticket is for a different delivery", code: "ticket_used")
      }

      return http.json_of(200, view(posted.ticket, earlier))
    }

    if not has_room(state, trip, max_deliveries_per_day) {
      fail error.conflict(
        "a day has at most {max_deliveries_per_day} deliveries",
        code: "too_many_deliveries",
      )
    }

    delivery = Delivery { trip, posted_by: tx.user_id }
    state.deliveries.insert(posted.ticket, delivery)
    http.json_of(201, view(posted.ticket, delivery))
  })
}

// The reports of both its days read a delivery, so it needs room on both.
fn has_room(state: State, trip: Trip, daily_limit: Int) -> Bool {
  days = [calendar.day_of(trip.loaded_at), calendar.day_of(trip.delivered_at)]
  days.all(day => state.deliveries.count_by(it => it.counted_day, day) < daily_limit)
}

// It's the network, and not the driver, that says whether a load came from a source.
fn trip_of(posted: Posted, state: State, now: Moment) -> Trip {
  delivered_at = posted.delivered_at
  loaded_at = posted.loaded_at else delivered_at
  if not calendar.has_happened(delivered_at, now) { fail refusals.wrong_clock("delivered_at") }
  if not calendar.has_happened(loaded_at, now) { fail refusals.wrong_clock("loaded_at") }
  if loaded_at > delivered_at {
    fail refusals.invalid("loaded_at", "can't be after delivered_at")
  }

  from = place_at(state, posted.from, loaded_at, "from")
  to = place_at(state, posted.to, delivered_at, "to")
  if not from.can_give() { fail refusals.invalid("from", "must be a source or a zone") }
  if not to.can_receive() {
    fail refusals.invalid("to", "must be a zone, a district or an outlet")
  }

  Trip { truck: posted.truck, from, to, liters: posted.liters, loaded_at, delivered_at }
}

fn place_at(state: State, id: Id, moment: Moment, field: Str) -> Place {
  places = state.places_on(calendar.day_of(moment))
  places.get(id) else fail refusals.invalid(field, "isn't in the network on that day")
}

data OnDay is http.Query { date: Day }
data Deliveries is Json { deliveries: List<DeliveryView> }

fn list(_: Reader, request: Request, wanted: OnDay) -> Deliveries {
  refusals.check_names(request, wanted)
  rows = database.read(request, state => state.deliveries_on(wanted.date))
  Deliveries { deliveries: rows.map(((ticket, delivery)) => view(ticket, delivery)) }
}

fn void(caller: Engineer, request: Request, ticket: Id) -> Response {
  database.write(request, caller, (state, _) => {
    if not state.deliveries.update(ticket, delivery => { delivery.is_void = true }) {
      fail error.not_found()
    }

    http.empty(204)
  })
}
