import tasks
import server/scenarios { Reply }
import /src/fixtures { small_camp_json }
import /src/scenes { engineer, key_holder, with_small_camp }

with scenarios

const ticket = `
  {"ticket":"t-1","truck":"blue","from":"station","to":"hospital","liters":8000,
   "loaded_at":"2027-02-10T23:30:00+03:00","delivered_at":"2027-02-11T00:30:00+03:00"}
  `

fn listed(day: Str = "2027-02-11") -> Reply { engineer().get("/deliveries?date={day}") }

test "a driver's delivery is listed on the days that it was loaded and delivered" {
  with_small_camp(() => {
    sami = key_holder(`{"name":"sami","role":"driver"}`)
    expect sami.post("/deliveries", ticket).status() == 201
    expect listed("2027-02-10").text_at("deliveries.0.posted_by") == "driver:sami"
    expect listed("2027-02-11").text_at("deliveries.0.to") == "hospital"
    expect listed("2027-02-12").int_at("deliveries.size") == 0
  })
}

test "a ticket that's sent by several callers at once counts once" {
  with_small_camp(() => {
    statuses = simulate(only: [], () => {
      tasks.map_index(3, _ => engineer().post("/deliveries", ticket).status())
    })

    expect statuses.sorted() == [200, 200, 201]
    expect engineer().post("/deliveries", ticket.replace("8000", "9000")).status() == 409
    expect listed().int_at("deliveries.size") == 1
  })
}

test "whatever fails, an accepted delivery is kept, and a retry doesn't double it" {
  with_small_camp(() => {
    first = simulate(() => engineer().post("/deliveries", ticket))
    if first.end is :status(201) { expect listed().int_at("deliveries.size") == 1 }

    expect engineer().post("/deliveries", ticket).text_at("ticket") == "t-1"
    expect listed().int_at("deliveries.size") == 1
  })
}

test "a repeat doesn't bring back a void delivery" {
  with_small_camp(() => {
    expect engineer().delete("/deliveries/t-1").status() == 404
    expect engineer().post("/deliveries", ticket).status() == 201
    expect engineer().delete("/deliveries/t-1").status() == 204
    expect engineer().post("/deliveries", ticket).json_at("is_void") == "true"
  })
}

test "an impossible trip is refused" {
  with_small_camp(() => {
    for (right, wrong, field) in [
      ("station", "district-1", "from"),
      ("station", "nowhere", "from"),
      ("2027-02-10", "2027-01-31", "from"),
      ("hospital", "well", "to"),
      ("8000", "0", "liters"),
      ("2027-02-10", "2027-02-11", "loaded_at"),
      ("2027-02-11", "2027-03-02", "delivered_at"),
    ] {
      reply = engineer().post("/deliveries", ticket.replace(right, wrong))
      expect reply.status() == 400
      expect reply.text_at("field") == field
    }
  })
}

test "a place can't be removed or change its kind on a day that a delivery used it" {
  with_small_camp(() => {
    expect engineer().post("/deliveries", ticket).status() == 201
    without = small_camp_json.replace(`["hospital"]`, "[]")
    as_source = without.replace(`["well"]`, `["well", "hospital"]`)
    expect engineer().put("/networks/2027-02-01", without).text_at("error") == "place_in_use"
    expect engineer().put("/networks/2027-02-11", as_source).text_at("error") == "place_in_use"
    expect engineer().delete("/networks/2027-02-01").text_at("error") == "place_in_use"

    expect engineer().put("/networks/2027-02-12", without).status() == 204
    expect engineer().put("/networks/2027-02-11", small_camp_json).status() == 204
    expect engineer().put("/networks/2027-02-01", without).status() == 204
    expect engineer().delete("/networks/2027-02-11").text_at("error") == "place_in_use"

    expect engineer().delete("/deliveries/t-1").status() == 204
    expect engineer().delete("/networks/2027-02-11").status() == 204
    expect engineer().delete("/networks/2027-02-11").status() == 404
  })
}
