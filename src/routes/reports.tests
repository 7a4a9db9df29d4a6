import server/scenarios
import /src/fixtures
import /src/scenes {
  area_summary, engineer, post_days, post_daily_flows, post_truck, with_small_camp,
}

with scenarios

test "a day's balance counts pipes, tanks and trucks, and only new water as supply" {
  with_small_camp(() => {
    post_days([[100_000, 50_000, 30_000, 40_000]], tower_rise_mm: 200)
    post_truck("between-zones", "station", "east", 10_000, fixtures.date("2027-02-20"))
    post_truck("from-source", "well", "district-1", 7_000, fixtures.date("2027-02-20"))
    post_truck("to-outlet", "east", "hospital", 3_000, fixtures.date("2027-02-20"))
    post_truck("mistake", "well", "east", 99_000, fixtures.date("2027-02-20"))
    expect engineer().delete("/deliveries/mistake").status() == 204

    report = json.decode<BalanceReport>(engineer().get("/balance?date=2027-02-20").body)
    expect report.camp == CampView {
      supply_liters: 107_000,
      to_districts_liters: 77_000,
      to_outlets_liters: 3_000,
      on_trucks_change_liters: 0,
      storage_change_liters: 10_000,
      unexplained_liters: 17_000,
      is_complete: true,
    }

    expect report.areas[0] == AreaView {
      zones: ["station"],
      inflow_liters: 100_000,
      outflow_liters: 90_000,
      storage_change_liters: 10_000,
      unexplained_liters: 0,
      verdict: :balanced,
    }

    expect area_summary("2027-02-20") == "station balanced 0, east loss 17000"
  })
}

test "zones are merged until the late readings of the meter between them arrive" {
  with_small_camp(() => {
    post_days([[100_000, 60_000, 40_000, 40_000]], silent: "trunk")
    expect area_summary("2027-02-20") == "station+east loss 20000"
    reply = engineer().get("/balance?date=2027-02-20")
    expect reply.json_at("meters.1") == `{"id":"trunk","failure":"silent"}`
    expect reply.json_at("camp.is_complete") == "true"

    post_daily_flows("trunk", [60_000])
    expect area_summary("2027-02-20") == "station balanced 0, east loss 20000"
  })
}

test "a report is about a day that has ended and had a network" {
  with_small_camp(() => {
    for path in ["/balance", "/districts", "/losses"] {
      expect engineer().get(path).text_at("date") == "2027-02-28"
      expect engineer().get("{path}?date=2027-03-01").status() == 400
      expect engineer().get("{path}?date=0000-01-01").status() == 400
      expect engineer().get("{path}?date=2027-01-31").status() == 404
    }
  })
}

test "a day with no readings is unknown" {
  with_small_camp(() => {
    expect area_summary("2027-02-28") == "station+east unknown 0"
    expect engineer().get("/balance").json_at("camp.is_complete") == "false"
    expect engineer().get("/losses").json_at("unjudged_zones") == `["station","east"]`
  })
}

test "a meter that keeps posting the same total doesn't put a loss on the zone before it" {
  with_small_camp(() => {
    post_days([[100_000, 0, 40_000, 60_000]])
    expect area_summary("2027-02-20") == "station+east balanced 0"
    expect engineer().get("/balance?date=2027-02-20").text_at("meters.1.failure")
      == "possibly_stuck"
  })
}
