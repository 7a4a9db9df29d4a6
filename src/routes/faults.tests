import server/scenarios
import /src/fixtures { date, line_camp, march }
import /src/network { Mark, Network, Tank }
import /src/scenes {
  area_summary, engineer, post_days, post_evenly, post_march, post_steady, report_fault,
  since_march, with_small_camp,
}

with scenarios

const apart = "station balanced 0, east loss 20000"
const merged = "station+east loss 20000"

fn three_days() -> List<Text> { ["20", "21", "22"].map(day => area_summary("2027-02-{day}")) }

test "a meter that's reported faulty merges its zones on just those days" {
  with_small_camp(() => {
    post_days(List.filled(3, [100_000, 60_000, 40_000, 40_000]))
    expect engineer().put("/faults/trunk/2027-02-21", `{"note":"air in it"}`).status() == 204
    expect three_days() == [apart, merged, merged]
    expect engineer().get("/faults").text_at("faults.0.note") == "air in it"

    expect engineer().put("/faults/trunk/2027-02-21", `{"last_day":"2027-02-21"}`).status() == 204
    expect three_days() == [apart, merged, apart]

    expect engineer().delete("/faults/trunk/2027-02-21").status() == 204
    expect three_days() == [apart, apart, apart]
  })
}

test "a tank that's reported faulty leaves its zone unknown" {
  with_small_camp(() => {
    post_days([[150_000, 60_000, 40_000, 60_000]])
    report_fault("tower", date("2027-02-01"), last_day: none)
    expect area_summary("2027-02-20") == "station unknown 50000, east balanced 0"
  })
}

test "a fault needs a known sensor, and days that are in order" {
  with_small_camp(() => {
    expect engineer().put("/faults/other/2027-02-21", `{}`).status() == 404
    expect engineer().put("/faults/trunk/2027-02-21", `{"last_day":"2027-02-20"}`).status() == 400
    expect engineer().delete("/faults/trunk/2027-02-21").status() == 404
  })
}

fn camp_read_by_hand() -> Network {
  var camp = line_camp()
  for edit meter in camp.meters { meter.max_gap_minutes = 1_500 }
  camp
}

// One meter or tank in the balance of a day in March, as JSON.
fn sensor_on(day: Int, path: Str) -> Text {
  engineer().get("/balance?date={march(day)}").json_at(path)
}

// The district's standing on a day in March, and its days below target.
fn standing_on(day: Int) -> (Text, Int) {
  reply = engineer().get("/districts?date={march(day)}")
  (reply.text_at("districts.0.standing"), reply.int_at("districts.0.consecutive_days_below_target"))
}

test "a stuck meter's readings don't spoil the days next to its fault, until that's withdrawn" {
  since_march(camp_read_by_hand(), () => {
    for meter in ["bore", "trunk"] { post_march(meter, [80_000; 7], read_at: "12:00") }
    post_march("taps", [80_000, 80_000, 0, 0, 80_000, 80_000, 80_000], read_at: "12:00")
    report_fault("taps", march(4), march(5))

    for day in 3..=6 {
      expect area_summary("{march(day)}") == "station balanced 0, east unknown 80000"
      expect sensor_on(day, "meters.2") == `{"id":"taps","failure":"reported_faulty"}`
      expect standing_on(day) == ("unknown", 0)
    }

    for day in [2, 7] {
      expect sensor_on(day, "meters.2") == `{"id":"taps","liters":80000}`
      expect standing_on(day) == ("met", 0)
    }

    expect engineer().get("/faults").json_at("faults")
      == `[{"sensor":"taps","first_day":"2026-03-04","last_day":"2026-03-05","note":""}]`

    expect engineer().delete("/faults/taps/2026-03-04").status() == 204
    expect sensor_on(3, "meters.2") == `{"id":"taps","liters":40000}`
  })
}

test "a tank and a meter between zones fail on the days next to their faults too" {
  var camp = camp_read_by_hand()
  calibration = [Mark { level_mm: 0, liters: 0 }, Mark { level_mm: 4_000, liters: 200_000 }]
  camp.tanks = [Tank { id: "tower", zone: "east", calibration, max_gap_minutes: 1_500 }]
  since_march(camp, () => {
    for meter in camp.meters { post_march(meter.id, [80_000; 7], read_at: "12:00") }
    post_evenly("/tanks/tower/readings", "level_mm", "2026-03-01T12:00", 24h, [1_000; 8])
    for sensor in ["tower", "trunk"] { report_fault(sensor, march(4), march(4)) }

    for day in 3..=5 {
      expect sensor_on(day, "meters.1") == `{"id":"trunk","failure":"reported_faulty"}`
      expect sensor_on(day, "tanks.0") == `{"id":"tower","failure":"reported_faulty"}`
      expect area_summary("{march(day)}") == "station+east unknown 0"
    }

    for day in [2, 6] {
      expect area_summary("{march(day)}") == "station balanced 0, east balanced 0"
    }
  })
}

test "a reading exactly at midnight still serves the sound day on either side of a fault" {
  since_march(line_camp(), () => {
    post_steady(7, [("bore", 80_000), ("trunk", 80_000), ("taps", 80_000)])
    report_fault("taps", march(4), march(5))

    for day in 1..=7 {
      expect sensor_on(day, "meters.2")
        == if day is 4 | 5 {
          `{"id":"taps","failure":"reported_faulty"}`
        } else {
          `{"id":"taps","liters":80000}`
        }
    }
  })
}
