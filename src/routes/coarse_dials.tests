// Scenes for the speed limit of a meter that counts in whole cubic meters and is read each minute.
import server/scenarios
import /src/network { District, Meter, Network, PauseMinutes }
import /src/scenes { engineer, post_dial, since_march }

with scenarios

// The district needs 140,000 liters a day.
fn dial_camp(max_pause_minutes: PauseMinutes) -> Network {
  Network {
    sources: ["well"],
    zones: [],
    districts: [District { id: "d1", population: 4_000 }],
    meters: [
      Meter { id: "dial", from: "well", to: "d1", max_liters_per_hour: 20_000, max_pause_minutes },
    ],
  }
}

// The meter's liters, or its failure.
fn measured(day: Str = "2026-03-01") -> Text {
  reply = engineer().get("/balance?date={day}")
  reply.text_at(if reply.contains("failure") { "meters.0.failure" } else { "meters.0.liters" })
}

test "a coarse dial at a quarter of its limit works, and its short district gets its loads" {
  since_march(dial_camp(30), () => {
    post_dial("dial", 1, minute => minute / 12 * 1_000)
    expect measured() == "120000"

    reply = engineer().get("/districts?date=2026-03-01")
    expect reply.text_at("districts.0.standing") == "below"
    expect (reply.int_at("districts.0.needed_liters"), reply.int_at("needed_loads")) == (20_000, 3)
  })
}

test "a coarse dial's rise may be up to 1,000 liters over its limit" {
  (extra, expected) = each((333, "120333"), (334, "too_fast"))
  since_march(dial_camp(30), () => {
    post_dial("dial", 1, minute => minute / 12 * 1_000 + if minute >= 600 { extra } else { 0 })
    expect measured() == expected
  })
}

test "a coarse dial's day may be up to 1,000 liters over its limit, and only that day fails" {
  (minutes, expected) = each((481, "481000"), (482, "too_fast"))
  since_march(dial_camp(30), () => {
    post_dial("dial", 3, minute => (minute - 1_440).clamp(0, minutes) * 1_000)
    expect ["2026-03-01", "2026-03-02", "2026-03-03"].map(day => measured(day))
      == ["0", expected, "0"]
  })
}

test "a coarse dial that counts too much in a day keeps another failure that it has" {
  since_march(dial_camp(30), () => {
    post_dial("dial", 2, minute => minute * 1_000 - if minute == 1_000 { 1_001 } else { 0 })
    expect engineer().delete("/meters/dial/readings/2026-03-02T21:00:00Z").status() == 204
    expect (measured("2026-03-01"), measured("2026-03-02")) == ("ran_backward", "silent")
  })
}

test "a meter with no pause is held to its limit at each reading" {
  since_march(dial_camp(0), () => {
    post_dial("dial", 1, minute => minute / 12 * 1_000)
    expect measured() == "too_fast"
  })
}
