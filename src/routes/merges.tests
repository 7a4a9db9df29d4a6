// Scenes in which a sound meter between zones mustn't be failed, since the merge would hide
// something. Day 1 is 2026-03-01.
import json
import server/scenarios
import /src/fixtures { forked_camp, line_camp, tower_in }
import /src/network { District, Meter, Network }
import /src/scenes {
  area_summary, engineer, month_rows, post_evenly, post_march, post_steady, since_march,
}

with scenarios

// Each meter that failed on day 1, and why.
fn failures() -> Text {
  json.parse(engineer().get("/balance?date=2026-03-01").body)
    .at("meters")
    .items()
    .filter(meter => meter.at("failure").opt_text() is not none)
    .map(meter => "{meter.at("id").text()} {meter.at("failure").text()}")
    .join(", ")
}

test "a balanced neighbor cancels a loss only with half of it to spare" {
  (bore, failed, areas) = each(
    (493_001, "", "station balanced -6999, east loss 14000"),
    (493_000, "trunk contradicted", "station+east balanced 7000"),
  )

  since_march(forked_camp(), () => {
    post_steady(1, [("bore", bore), ("taps-2", 400_000), ("trunk", 100_000), ("taps-1", 86_000)])
    expect failures() == failed
    expect area_summary("2026-03-01") == areas
  })
}

test "a closed valve is believed unless the zone before it is missing half of the surplus" {
  (bore, is_believed) = each((400_000, true), (414_999, true), (415_000, false))
  var camp = forked_camp()
  camp.meters.push(Meter { id: "bore-2", from: "well", to: "east" })
  since_march(camp, () => {
    post_steady(1, [("bore", bore), ("taps-2", 400_000), ("trunk", 0)])
    post_steady(1, [("bore-2", 40_000), ("taps-1", 70_000)])
    expect failures() == if is_believed { "" } else { "trunk possibly_stuck" }
    if not is_believed { return }

    expect area_summary("2026-03-01") == "station balanced {bore - 400_000}, east surplus -30000"
    worst = engineer().get("/districts?date=2026-03-01")
    expect (worst.text_at("districts.0.id"), worst.text_at("districts.0.standing"))
      == ("d1", "unknown")
    expect worst.int_at("districts.0.doubtful_liters") == 30_000
  })
}

test "two stuck meters in a row are both failed, though the zone between them is missing nothing" {
  var camp = line_camp()
  camp.zones = ["station", "main", "east"]
  camp.meters[1].to = "main"
  camp.meters.push(Meter { id: "spur", from: "main", to: "east" })
  since_march(camp, () => {
    post_steady(1, [("bore", 70_000), ("trunk", 0), ("spur", 0), ("taps", 70_000)])
    expect failures() == "trunk possibly_stuck, spur possibly_stuck"
    expect area_summary("2026-03-01") == "station+main+east balanced 0"
  })
}

test "a stuck tank gauge behind a valve that's often closed makes its row doubtful" {
  camp = Network { ..forked_camp(), tanks: [tower_in("east")] }
  since_march(camp, () => {
    filled = List.filled_by(30, day => if day % 3 == 0 { 150_000 } else { 0 })
    post_march("bore", filled.map(liters => 400_000 + liters))
    post_march("trunk", filled)
    post_steady(30, [("taps-2", 400_000), ("taps-1", 50_000)])
    post_evenly("/tanks/tower/readings", "level_mm", "2026-03-01T00:00", 24h, [1_000; 31])
    expect month_rows() == ["east doubtful 1000000 1000000", "station balanced 0 0"]
  })
}
