import tasks
import server/scenarios { Reply }
import /src/fixtures { moment, small_camp_json }
import /src/scenes { engineer, key_holder, with_small_camp }

with scenarios

const ticket = `
  {"ticket":"t-1","truck":"blue","from":"station","to":"hospital","liters":8000,
   "loaded_at":"2027-02-10T23:30:00+03:00","delivered_at":"2027-02-11T00:30:00+03:00"}
  `

fn listed(day: Str = "2027-02-11") -> Reply { engineer().get("/deliveries?date={day}") }

test "a driver's delivery is listed on the days that it was loaded and delivered" {
  with_small_camp(() => {
    sami = key_holder(`{"name":"sami","role":"driver"}`)
    expect sami.post("/deliveries", ticket).status() == 201
    expect listed("2027-02-10").text_at("deliveries.0.posted_by") == "driver:sami"
    expect listed("2027-02-11").text_at("deliveries.0.to") == "hospital"
    expect listed("2027-02-12").int_at("deliveries.size") == 0
  })
}

test "a ticket that's sent by several callers at once counts once" {
  with_small_camp(() => {
    statuses = simulate(only: [], () => {
      tasks.map_index(3, _ => engineer().post("/deliveries", ticket).status())
    })

    expect statuses.sorted() == [200, 200, 201]
    expect engineer().post("/deliveries", ticket.replace("8000", "9000")).status() == 409
    expect listed().int_at("deliveries.size") == 1
  })
}

test "whatever fails, an accepted delivery is kept, and a retry doesn't double it" {
  with_small_camp(() => {
    first = simulate(() => engineer().post("/deliveries", ticket))
    if first.end is :status(201) { expect listed().int_at("deliveries.size") == 1 }

    expect engineer().post("/deliveries", ticket).text_at("ticket") == "t-1"
    expect listed().int_at("deliveries.size") == 1
  })
}

test "a repeat doesn't bring back a void delivery" {
  with_small_camp(() => {
    expect engineer().delete("/deliveries/t-1").status() == 404
    expect engineer().post("/deliveries", ticket).status() == 201
    expect engineer().delete("/deliveries/t-1").status() == 204
    expect engineer().post("/deliveries", ticket).json_at("is_void") == "true"
  })
}

test "an impossible trip is refused" {
  with_small_camp(() => {
    for (right, wrong, field) in [
      ("station", "district-1", "from"),
      ("station", "nowhere", "from"),
      ("2027-02-10", "2027-01-31", "from"),
      ("hospital", "well", "to"),
      ("8000", "0", "liters"),
      ("2027-02-10", "2027-02-11", "loaded_at"),
      ("2027-02-11", "2027-03-02", "delivered_at"),
    ] {
      reply = engineer().post("/deliveries", ticket.replace(right, wrong))
      expect reply.status() == 400
      expect reply.text_at("field") == field
    }
  })
}

test "a place can't be removed or change its kind on a day that a delivery used it" {
  with_small_camp(() => {
    expect engineer().post("/deliveries", ticket).status() == 201
    without = small_camp_json.replace(`["hospital"]`, "[]")
    as_source = without.replace(`["well"]`, `["well", "hospital"]`)
    expect engineer().put("/networks/2027-02-01", without).text_at("error") == "place_in_use"
    expect engineer().put("/networks/2027-02-11", as_source).text_at("error") == "place_in_use"
    expect engineer().delete("/networks/2027-02-01").text_at("error") == "place_in_use"

    expect engineer().put("/networks/2027-02-12", without).status() == 204
    expect engineer().put("/networks/2027-02-11", small_camp_json).status() == 204
    expect engineer().put("/networks/2027-02-01", without).status() == 204
    expect engineer().delete("/networks/2027-02-11").text_at("error") == "place_in_use"

    expect engineer().delete("/deliveries/t-1").status() == 204
    expect engineer().delete("/networks/2027-02-11").status() == 204
    expect engineer().delete("/networks/2027-02-11").status() == 404
  })
}

// Posts a load that's loaded and delivered at noon on these days of February.
fn post_load(number: Int, loaded_on: Int, delivered_on: Int) -> Reply {
  engineer().post("/deliveries", json.encode(Posted {
    ticket: "t-{number}",
    truck: "blue",
    from: "well",
    to: "east",
    liters: 1,
    loaded_at: moment("2027-02-{loaded_on}T12:00"),
    delivered_at: moment("2027-02-{delivered_on}T12:00"),
  }))
}

test "a day's 5,001st delivery is refused, whether it's loaded or delivered that day" {
  set_time_limit(120s)
  with_small_camp(() => {
    expect post_load(1, 10, 11).status() == 201
    expect post_load(2, 11, 12).status() == 201
    for number in 3..5_000 { expect post_load(number, 11, 11).status() == 201 }

    // Three drivers try for the last place at once.
    statuses = tasks.map_index(3, at => post_load(5_000 + at, 11, 11).status())
    expect statuses.sorted() == [201, 409, 409]

    for (loaded_on, delivered_on) in [(11, 11), (10, 11), (11, 12)] {
      reply = post_load(6_000, loaded_on, delivered_on)
      expect reply.status() == 409
      expect reply.text_at("error") == "too_many_deliveries"
    }

    // A full day still takes a repeat, and a load that's only on the road.
    expect post_load(3, 11, 11).status() == 200
    expect post_load(6_000, 10, 12).status() == 201

    // Voiding one makes room for one.
    expect engineer().delete("/deliveries/t-3").status() == 204
    expect post_load(6_001, 11, 11).status() == 201
    expect post_load(6_002, 11, 11).status() == 409
  })
}

type DayOfMonth = Int where 10 <= it <= 12
data DrawnLoad { days: [DayOfMonth; 2], is_void: Bool }

fn DrawnLoad.trip(self) -> Trip {
  Trip {
    truck: "blue",
    from: :source("well"),
    to: :zone("east"),
    liters: 1,
    loaded_at: moment("2027-02-{min(@days[0], @days[1])}T12:00"),
    delivered_at: moment("2027-02-{max(@days[0], @days[1])}T12:00"),
  }
}

test "only loads that still count can keep another one out" (loads: List<DrawnLoad>) {
  var state = State(), standing = List<DrawnLoad>()
  for at, load in loads {
    fits = load.days.all(day => standing.count(other => other.days.has(day)) < 2)
    expect has_room(state, load.trip(), daily_limit: 2) == fits
    if not fits { continue }

    state.deliveries.insert("t-{at}", Delivery { trip: load.trip(), posted_by: "sami" })
    if load.is_void {
      expect state.deliveries.update("t-{at}", delivery => { delivery.is_void = true })
    } else {
      standing.push(load)
    }
  }
}
