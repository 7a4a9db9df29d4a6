// Scenes for /balance. faults.tests has the days that a reported fault reaches, and
// coarse_dials.tests a coarse dial's limit.
import server/scenarios
import /src/fixtures { forked_camp, line_camp }
import /src/network { Meter }
import /src/scenes {
  area_summary, engineer, post_days, post_daily_flows, post_steady, post_truck, since_march,
  with_small_camp,
}

with scenarios

test "a day's balance counts pipes, tanks and trucks, and only new water as supply" {
  with_small_camp(() => {
    post_days([[100_000, 50_000, 30_000, 40_000]], tower_rise_mm: 200)
    day = fixtures.date("2027-02-20")
    post_truck("between-zones", "station", "east", 10_000, day)
    post_truck("from-source", "well", "district-1", 7_000, day)
    post_truck("to-outlet", "east", "hospital", 3_000, day)
    post_truck("mistake", "well", "east", 99_000, day)
    expect engineer().delete("/deliveries/mistake").status() == 204

    report = json.decode<BalanceReport>(engineer().get("/balance?date=2027-02-20").body)
    expect report.camp == CampView {
      supply_liters: 107_000,
      to_districts_liters: 77_000,
      to_outlets_liters: 3_000,
      on_trucks_change_liters: 0,
      storage_change_liters: 10_000,
      unexplained_liters: 17_000,
      is_complete: true,
    }

    expect report.areas[0] == AreaView {
      zones: ["station"],
      inflow_liters: 100_000,
      outflow_liters: 90_000,
      storage_change_liters: 10_000,
      unexplained_liters: 0,
      verdict: :balanced,
    }

    expect area_summary("2027-02-20") == "station balanced 0, east loss 17000"
  })
}

test "zones are merged until the late readings of the meter between them arrive" {
  with_small_camp(() => {
    post_days([[100_000, 60_000, 40_000, 40_000]], silent: "trunk")
    expect area_summary("2027-02-20") == "station+east loss 20000"
    reply = engineer().get("/balance?date=2027-02-20")
    expect reply.json_at("meters.1") == `{"id":"trunk","failure":"silent"}`
    expect reply.json_at("camp.is_complete") == "true"

    post_daily_flows("trunk", [60_000])
    expect area_summary("2027-02-20") == "station balanced 0, east loss 20000"
  })
}

test "a meter that keeps posting the same total doesn't put a loss on the zone before it" {
  with_small_camp(() => {
    post_days([[100_000, 0, 40_000, 60_000]])
    expect area_summary("2027-02-20") == "station+east balanced 0"
    expect engineer().get("/balance?date=2027-02-20").text_at("meters.1.failure")
      == "possibly_stuck"
  })
}

// Each meter that failed on 2026-03-01, and why.
fn failures() -> Text {
  json.parse(engineer().get("/balance?date=2026-03-01").body)
    .at("meters")
    .items()
    .filter(meter => meter.at("failure").opt_text() is not none)
    .map(meter => "{meter.at("id").text()} {meter.at("failure").text()}")
    .join(", ")
}

test "a balanced neighbor cancels a loss only with half of it to spare" {
  (bore, failed, summary) = each(
    (493_001, "", "station balanced -6999, east loss 14000"),
    (493_000, "trunk contradicted", "station+east balanced 7000"),
  )

  since_march(forked_camp(), () => {
    post_steady(1, [("bore", bore), ("taps-2", 400_000), ("trunk", 100_000), ("taps-1", 86_000)])
    expect failures() == failed
    expect area_summary("2026-03-01") == summary
  })
}

test "a closed valve is believed unless the zone before it is missing half of the surplus" {
  (bore, is_believed) = each((400_000, true), (414_999, true), (415_000, false))
  var camp = forked_camp()
  camp.meters.push(Meter { id: "bore-2", from: "well", to: "east" })
  since_march(camp, () => {
    post_steady(1, [("bore", bore), ("taps-2", 400_000), ("trunk", 0)])
    post_steady(1, [("bore-2", 40_000), ("taps-1", 70_000)])
    expect failures() == if is_believed { "" } else { "trunk possibly_stuck" }
    if not is_believed { return }

    expect area_summary("2026-03-01") == "station balanced {bore - 400_000}, east surplus -30000"
    worst = engineer().get("/districts?date=2026-03-01")
    expect (worst.text_at("districts.0.id"), worst.text_at("districts.0.standing"))
      == ("d1", "unknown")
    expect worst.int_at("districts.0.doubtful_liters") == 30_000
  })
}

test "an idle meter from a source doesn't stop a closed valve from being believed" {
  var camp = forked_camp()
  camp.meters.push(Meter { id: "bore-2", from: "well", to: "east" })
  camp.meters.push(Meter { id: "standby", from: "well", to: "station" })
  since_march(camp, () => {
    post_steady(1, [("bore", 400_000), ("standby", 0), ("taps-2", 400_000), ("trunk", 0)])
    post_steady(1, [("bore-2", 40_000), ("taps-1", 70_000)])
    expect failures() == ""
    expect area_summary("2026-03-01") == "station balanced 0, east surplus -30000"

    worst = engineer().get("/districts?date=2026-03-01")
    expect (worst.text_at("districts.0.id"), worst.text_at("districts.0.standing"))
      == ("d1", "unknown")
  })
}

test "two stuck meters in a row are both failed, though the zone between them is missing nothing" {
  var camp = line_camp()
  camp.zones = ["station", "main", "east"]
  camp.meters[1].to = "main"
  camp.meters.push(Meter { id: "spur", from: "main", to: "east" })
  since_march(camp, () => {
    post_steady(1, [("bore", 70_000), ("trunk", 0), ("spur", 0), ("taps", 70_000)])
    expect failures() == "trunk possibly_stuck, spur possibly_stuck"
    expect area_summary("2026-03-01") == "station+main+east balanced 0"
  })
}
