// Helpers for scenes, which run the real server on a simulated network, disk and clock. Each starts
// at about noon on 2027-03-01, camp time.
import json
import time
import server/scenarios { TestClient, as_user }
import ./fixtures { moment, small_camp_json }
import ./main as program
import ./network { Network }

pub fn engineer() -> TestClient {
  as_user("lina").with_header("authorization", "Bearer [REDACTED]")
}

// Issues the key that this JSON describes, and returns a client that holds it.
pub fn key_holder(holder: Str) -> TestClient {
  reply = engineer().post("/keys", holder)
  expect reply.status() == 201
  as_user(reply.text_at("name")).with_login(reply, token_at: "key")
}

fn with_network(first_day: Str, network_json: Str, scene: fn()) {
  scenarios.run(program.main, settings: ["ENGINEER_TOKENS=lina:[REDACTED]"], () => {
    expect engineer().put("/networks/{first_day}", network_json).status() == 204
    scene()
  })
}

// Runs a scene on a server that has had the small camp's network since 2027-02-01.
pub fn with_small_camp(scene: fn()) { with_network("2027-02-01", small_camp_json, scene) }

// The same, where the network's first day was yesterday.
pub fn with_new_camp(scene: fn()) { with_network("2027-02-28", small_camp_json, scene) }

// Runs a scene on a server that has had this network since 2026-03-01.
pub fn since_march(network: Network, scene: fn()) {
  with_network("2026-03-01", json.encode(network), scene)
}

// Posts readings that were taken at even intervals.
pub fn post_evenly(path: Str, field: Str, first: Str, interval: Duration, values: [Int]) {
  readings = List.filled_by(values.size, at => {
    json.object().put("at", moment(first) + interval * at).put(field, values[at]).finish()
  })

  expect engineer().post(path, `{"readings":[` + readings.join(",") + "]}").status() == 200
}

// Reads a meter once a day from 2026-03-01. Takes what it counted between each two readings.
pub fn post_march(meter: Str, counts: [Int], read_at: Str = "00:00") {
  totals = List.filled_by(counts.size + 1, days => counts[..days].sum())
  post_evenly("/meters/{meter}/readings", "total_liters", "2026-03-01T{read_at}", 24h, totals)
}

// Takes what each meter counted on every day from 2026-03-01.
pub fn post_steady(day_count: Int, counts: [(Str, Int)]) {
  for (meter, liters) in counts { post_march(meter, List.filled(day_count, liters)) }
}

// Reads a meter each minute from the start of 2026-03-01. Takes its total at each minute.
pub fn post_dial(meter: Str, day_count: Int, liters_at: fn(Int) -> Int) {
  totals = List.filled_by(day_count * 1_440 + 1, liters_at)
  post_evenly("/meters/{meter}/readings", "total_liters", "2026-03-01T00:00", 1m, totals)
}

// Posts a reading for each hour of some days, from the start of 2027-02-20.
fn post_hourly(path: Str, field: Str, day_count: Int, value_at: fn(Int) -> Int) {
  post_evenly(path, field, "2027-02-20T00:00", 1h, List.filled_by(day_count * 24 + 1, value_at))
}

// Each day's water passes in its first four hours.
pub fn post_daily_flows(meter: Str, daily: [Int]) {
  post_hourly("/meters/{meter}/readings", "total_liters", daily.size, hour => {
    daily[..hour / 24].sum() + (daily.get(hour / 24) else 0) * min(hour % 24, 4) / 4
  })
}

// Takes the liters through bore, trunk, taps-1 and taps-2 on each day from 2027-02-20.
pub fn post_days(days: [[Int; 4]], silent: Str = "", tower_rise_mm: Int = 0) {
  for at, meter in ["bore", "trunk", "taps-1", "taps-2"] {
    if meter != silent { post_daily_flows(meter, days.map(day => day[at])) }
  }

  post_hourly("/tanks/tower/readings", "level_mm", days.size, hour => tower_rise_mm * hour / 24)
}

// Posts a load that's delivered at noon. It says when it was loaded only if that day is given.
pub fn post_truck(
  ticket: Str,
  from: Str,
  to: Str,
  liters: Int,
  delivered_on: time.Date,
  loaded_on: time.Date? = none,
) {
  var body = json.object()
    .put("ticket", ticket)
    .put("truck", "blue")
    .put("from", from)
    .put("to", to)
    .put("liters", liters)
    .put("delivered_at", moment("{delivered_on}T12:00"))
  if loaded_on is some(day) { body = body.put("loaded_at", moment("{day}T11:00")) }

  expect engineer().post("/deliveries", body.finish()).status() == 201
}

pub fn report_fault(sensor: Str, first_day: time.Date, last_day: time.Date?) {
  var body = json.object()
  if last_day is some(day) { body = body.put("last_day", day) }

  expect engineer().put("/faults/{sensor}/{first_day}", body.finish()).status() == 204
}

pub fn put_network(first_day: time.Date, network: Network) {
  expect engineer().put("/networks/{first_day}", json.encode(network)).status() == 204
}

pub fn area_summary(day: Str) -> Text {
  report = json.parse(engineer().get("/balance?date={day}").body)
  var lines = List<Text>()
  for area in report.at("areas").items() {
    zones = area.at("zones").decode<List<Text>>().join("+")
    lines.push("{zones} {area.at("verdict").text()} {area.at("unexplained_liters").int()}")
  }

  lines.join(", ")
}

// Each row of /period for the first 30 days of March, with its unexplained and surplus liters.
pub fn month_rows() -> List<Text> {
  reply = engineer().get("/period?from=2026-03-01&to=2026-03-30")
  json.parse(reply.body).at("areas").items().map(row => {
    zones = row.at("zones").decode<List<Text>>().join("+")
    liters = "{row.at("unexplained_liters").int()} {row.at("surplus_liters").int()}"
    "{zones} {row.at("verdict").text()} {liters}"
  })
}
