import server/scenarios { anonymous, kill, start }
import /src/fixtures { small_camp_json }
import /src/scenes { engineer, with_small_camp }

with scenarios

test "each day has the network that was in effect, even after a crash" {
  with_small_camp(() => {
    grown = small_camp_json.replace(`"population": 1000`, `"population": 1500`)
    expect engineer().put("/networks/2027-02-10", grown).status() == 204
    kill()
    start([])

    expect engineer().get("/networks").body == `{"effective_from":["2027-02-01","2027-02-10"]}`
    expect engineer().get("/networks/2027-01-31").status() == 404
    expect engineer().get("/networks/2027-02-09").int_at("districts.0.population") == 1000
    expect engineer().get("/networks/2027-02-10").int_at("districts.0.population") == 1500
    expect anonymous().get("/networks").status() == 401
  })
}

test "a flawed network is refused, and the reply names the field" {
  with_small_camp(() => {
    for (right, wrong, field) in [
      (`["hospital"]`, `["east"]`, "outlets[0]"),
      (`"id": "tower"`, `"id": "bore"`, "tanks[0]"),
      (`"from": "well"`, `"from": "nowhere"`, "meters[0].from"),
      (`"from": "east"`, `"from": "district-1"`, "meters[3].from"),
      (`"to": "east"`, `"to": "well"`, "meters[1].to"),
      (`"to": "east"`, `"to": "station"`, "meters[1].to"),
      (`"zone": "station"`, `"zone": "district-1"`, "tanks[0].zone"),
      (`"level_mm": 4000`, `"level_mm": 0`, "tanks[0].calibration"),
      (`"population": 1000`, `"population": 0`, "districts[0].population"),
      (`["well"]`, `["Well 1"]`, "sources[0]"),
    ] {
      reply = engineer().put("/networks/2027-02-01", small_camp_json.replace(right, wrong))
      expect reply.status() == 400
      expect reply.text_at("field") == field
    }
  })
}

fn with_max_pause(minutes: Str) -> Text {
  small_camp_json.replace(`"id": "taps-1"`, `"id": "taps-1", "max_pause_minutes": ` + minutes)
}

fn saved_max_pauses() -> List<Int> {
  reply = engineer().get("/networks/2027-02-01")
  List.filled_by(4, at => reply.int_at("meters.{at}.max_pause_minutes"))
}

test "a meter's longest pause is a whole number of minutes up to 120, and 0 unless it's given" {
  with_small_camp(() => {
    expect saved_max_pauses() == [0, 0, 0, 0]
    expect engineer().put("/networks/2027-02-01", with_max_pause("120")).status() == 204
    for wrong in ["121", "-1", "1.5", `"5"`, "null"] {
      reply = engineer().put("/networks/2027-02-01", with_max_pause(wrong))
      expect reply.status() == 400
      expect reply.text_at("field") == "meters[2].max_pause_minutes"
    }

    kill()
    start([])
    expect saved_max_pauses() == [0, 0, 120, 0]
  })
}
