// Scenes in which a sound meter between zones mustn't be failed, since the merge would hide
// something. Day 1 is 2026-03-01.
import json
import server/scenarios { Reply }
import /src/fixtures { line_camp }
import /src/network { District, Meter, Network }
import /src/scenes { area_summary, engineer, post_march, since_march }

with scenarios

//   well --bore--> station --trunk--> east --taps-1--> d1
//                     '--taps-2--> d2
fn forked_camp() -> Network {
  var camp = line_camp()
  camp.districts.push(District { id: "d2", population: 2000 })
  camp.meters[2].id = "taps-1"
  camp.meters.push(Meter { id: "taps-2", from: "station", to: "d2" })
  camp
}

// Takes what each meter counted on every day.
fn post_steady(day_count: Int, counts: [(Str, Int)]) {
  for (meter, liters) in counts { post_march(meter, List.filled(day_count, liters)) }
}

// Each meter that failed on day 1, and why.
fn failures() -> Text {
  json.parse(engineer().get("/balance?date=2026-03-01").body)
    .at("meters")
    .items()
    .filter(meter => meter.at("failure").opt_text() is not none)
    .map(meter => "{meter.at("id").text()} {meter.at("failure").text()}")
    .join(", ")
}

// Each row of the first 30 days, with its unexplained and surplus liters.
fn month_rows() -> List<Text> {
  reply = engineer().get("/period?from=2026-03-01&to=2026-03-30")
  json.parse(reply.body).at("areas").items().map(row => {
    zones = row.at("zones").decode<List<Text>>().join("+")
    liters = "{row.at("unexplained_liters").int()} {row.at("surplus_liters").int()}"
    "{zones} {row.at("verdict").text()} {liters}"
  })
}

test "a leak is reported next to a large zone that has a little to spare" {
  since_march(forked_camp(), () => {
    post_steady(30, [
      ("bore", 499_400),
      ("taps-2", 400_000),
      ("trunk", 100_000),
      ("taps-1", 89_500),
    ])

    reply = engineer().get("/losses?date=2026-03-30")
    expect reply.int_at("losses.size") == 1 and reply.json_at("losses.0.zones") == `["east"]`
    expect reply.int_at("losses.0.unexplained_liters") == 315_000
    expect reply.json_at("losses.0.unchecked_meters") == "[]"
    expect month_rows() == ["east loss 315000 0", "station balanced -18000 0"]
  })
}

test "a balanced neighbor cancels a loss only with half of it to spare" {
  (bore, failed, areas) = each(
    (493_001, "", "station balanced -6999, east loss 14000"),
    (493_000, "trunk contradicted", "station+east balanced 7000"),
  )

  since_march(forked_camp(), () => {
    post_steady(1, [("bore", bore), ("taps-2", 400_000), ("trunk", 100_000), ("taps-1", 86_000)])
    expect failures() == failed
    expect area_summary("2026-03-01") == areas
  })
}
