// Hours of supply through meters whose totals stand still between their steps.
import json
import server/scenarios
import /src/fixtures { line_camp }
import /src/network { Network, PauseMinutes }
import /src/scenes { engineer, post_evenly, post_march, since_march }

with scenarios

fn camp_with(max_pause: PauseMinutes) -> Network {
  var camp = line_camp()
  camp.meters[2].max_pause_minutes = max_pause
  camp
}

// Reads the taps each minute for three days. Takes the cubic meters that they show at each minute.
fn post_dial(dial_at: fn(Int) -> Int) {
  for meter in ["bore", "trunk"] { post_march(meter, [60_000; 3]) }

  totals = List.filled_by(3 * 1_440 + 1, minute => 1_000 * dial_at(minute))
  post_evenly("/meters/taps/readings", "total_liters", "2026-03-01T00:00", 1m, totals)
}

fn hours_on(day: Str) -> Text {
  engineer().get("/districts?date={day}").json_at("districts.0.hours_of_supply")
}

fn report_faulty(meter: Str, day: Str) {
  fault = json.object().put("last_day", day).finish()
  expect engineer().put("/faults/{meter}/{day}", fault).status() == 204
}

test "a coarse dial shows a whole day of supply if its pauses are short enough" {
  (max_pause, hours) = each((19, "24.00"), (18, "1.20"), (0, "1.20"))
  since_march(camp_with(max_pause), () => {
    post_dial(minute => minute / 20)
    expect hours_on("2026-03-02") == hours
    expect engineer().get("/districts?date=2026-03-02").int_at("districts.0.piped_liters") == 72_000
  })
}

test "each day gets its part of a pause across midnight, unless the other is reported faulty" {
  since_march(camp_with(30), () => {
    post_dial(minute => [23 * 60 + 46, 1_440 + 15, 1_440 + 6 * 60].count(step => step <= minute))
    expect (hours_on("2026-03-01"), hours_on("2026-03-02")) == ("0.25", "0.26")

    (faulty, other, hours) =
      each(("2026-03-01", "2026-03-02", "0.03"), ("2026-03-02", "2026-03-01", "0.01"))
    report_faulty("taps", faulty)
    expect hours_on(other) == hours
  })
}
