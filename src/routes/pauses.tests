// Hours of supply through meters whose totals stand still between their rises.
import json
import random { Rng }
import server/scenarios
import /src/fixtures { line_camp, march, moment }
import /src/made_up_camp { day_count }
import /src/network { District, Meter, Network, PauseMinutes }
import /src/scenes {
  engineer, post_dial, post_evenly, post_steady, put_network, report_fault, since_march,
}

with scenarios

fn camp_with_pause(max_pause: PauseMinutes) -> Network {
  var camp = line_camp()
  camp.meters[2].max_pause_minutes = max_pause
  camp
}

fn hours_on(day: Int) -> Text {
  engineer().get("/districts?date={march(day)}").json_at("districts.0.hours_of_supply")
}

test "a coarse dial shows a whole day of supply if its pauses are short enough" {
  (max_pause, hours) = each((19, "24.00"), (18, "1.20"), (0, "1.20"))
  since_march(camp_with_pause(max_pause), () => {
    post_steady(3, [("bore", 60_000), ("trunk", 60_000)])
    post_dial("taps", 3, minute => minute / 20 * 1_000)
    expect hours_on(2) == hours
    expect engineer().get("/districts?date=2026-03-02").int_at("districts.0.piped_liters") == 72_000
  })
}

test "each day gets its part of a pause across midnight, unless the other is reported faulty" {
  since_march(camp_with_pause(30), () => {
    rises_at = [23 * 60 + 46, 1_440 + 15, 1_440 + 6 * 60]
    post_steady(3, [("bore", 60_000), ("trunk", 60_000)])
    post_dial("taps", 3, minute => rises_at.count(rise => rise <= minute) * 1_000)
    expect (hours_on(1), hours_on(2)) == ("0.25", "0.26")

    (faulty, other, hours) = each((1, 2, "0.03"), (2, 1, "0.01"))
    report_fault("taps", march(faulty), march(faulty))
    expect hours_on(other) == hours
  })
}

test "a pause that only begins or ends at midnight counts next to a faulty day" {
  rises_at = each(0, 1)
  since_march(camp_with_pause(19), () => {
    post_steady(3, [("bore", 60_000), ("trunk", 60_000)])
    post_dial("taps", 3, minute => (minute + 20 - rises_at) / 20 * 1_000)
    for day in [march(1), march(3)] { report_fault("taps", day, day) }
    expect hours_on(2) == "24.00"
  })
}

test "each day judges a pause across midnight by its own network" {
  since_march(camp_with_pause(0), () => {
    post_steady(3, [("bore", 60_000), ("trunk", 60_000)])
    post_dial("taps", 3, minute => (minute + 10) / 20 * 1_000)
    put_network(march(2), camp_with_pause(19))
    expect (hours_on(1), hours_on(2)) == ("1.20", "24.00")
  })
}

test "a pause may follow a rise from a reading that's a week old" {
  since_march(camp_with_pause(60), () => {
    for (at, total) in [
      ("01T12:00", 0),
      ("08T23:30", 1),
      ("09T00:15", 1),
      ("09T00:30", 2),
      ("10T00:00", 2),
    ] {
      post_evenly("/meters/taps/readings", "total_liters", "2026-03-{at}", 1m, [total])
    }

    expect hours_on(9) == "0.50"
  })
}

// The next test draws a week of readings, and asks of each minute whether water flowed in it. Time
// is in minutes from the start of 2026-03-01, and goes in ticks so that many cases are ties.
const tick = 5
const district_count = 12

data Taken { minute: Int, total: Int }
data Dial { meter: Meter, taken: List<Taken>, faulty_day: Int }

// It's read a few times around most midnights, and is silent in between.
fn draw_readings(edit rng: Rng) -> List<Taken> {
  var taken: List<Taken> = [Taken { minute: -5_000, total: 100 }], total = 100
  for day in 0..=day_count {
    if rng.below(5) == 0 { continue }

    var minute = day * 1_440 - 15 * rng.below(11)
    for _ in 0..3 + rng.below(14) {
      total += match rng.below(40) {
        0 => -1
        1..=14 => 1
        else => 0
      }

      taken.push(Taken { minute, total })
      minute += [5, 10, 15, 15, 15, 15, 15, 15, 30, 30, 75, 90][rng.below(12)]
    }
  }

  taken
}

// Some districts have two meters.
fn draw_dial(edit rng: Rng, number: Int) -> Dial {
  meter = Meter {
    id: "tap-{number}",
    from: "well",
    to: "district-{number % district_count}",
    max_gap_minutes: 2_880,
    max_pause_minutes: [0, 29, 30, 60, 120, 120][rng.below(6)],
  }

  Dial { meter, taken: draw_readings(edit rng), faulty_day: rng.below(day_count + 2) }
}

fn Dial.post(self) {
  readings = @taken.map(each => {
    at = moment("2026-03-01T00:00") + 1m * each.minute
    json.object().put("at", at).put("total_liters", each.total).finish()
  })

  body = `{"readings":[` + readings.join(",") + "]}"
  expect engineer().post("/meters/{@meter.id}/readings", body).status() == 200
  report_fault(@meter.id, march(@faulty_day + 1), march(@faulty_day + 1))
}

// Returns none if the total rose between readings that are too far apart to tell.
fn Dial.is_supplying(self, minute: Int) -> Bool? {
  var start = @taken.find_last_where(each => each.minute <= minute) else panic("it's silent")
  var end = start + 1
  total = @taken[start].total
  if @taken[end].total > total {
    return if @taken[end].minute - @taken[start].minute <= 75 { true } else { none }
  }

  while @taken.get(start - 1)?.total == total { start -= 1 }
  while @taken.get(end + 1)?.total == total { end += 1 }
  (from, to) = (@taken[start].minute, @taken[end].minute)
  @taken.get(start - 1) is some(earlier)
    and @taken.get(end + 1) is some(later)
    and earlier.total < total < later.total
    and to - from <= @meter.max_pause_minutes
    and (to <= @faulty_day * 1_440 or from >= (@faulty_day + 1) * 1_440)
}

fn hundredths_of_hours(dials: [Dial], day: Int) -> Int? {
  var minutes = 0
  for minute in day * 1_440..(day + 1) * 1_440 by tick {
    answers = dials.map(dial => dial.is_supplying(minute))
    if answers.has(none) { return none }
    if answers.has(true) { minutes += tick }
  }

  minutes * 100 / 60
}

test "hours of supply are the minutes in which some meter rose or briefly paused" (seed: u64) {
  set_time_limit(120s)
  var rng = random.new(seed)
  dials = List.filled_by(district_count + 4, number => draw_dial(edit rng, number))
  camp = Network {
    sources: ["well"],
    zones: [],
    districts: List.filled_by(district_count, at => District {
      id: "district-{at}",
      population: 1,
    }),
    meters: dials.map(dial => copy dial.meter),
  }

  since_march(camp, () => {
    for dial in dials { dial.post() }
    for day in 0..day_count {
      report = json.parse(engineer().get("/districts?date={march(day + 1)}").body)
      for view in report.at("districts").items() {
        id = view.at("id").text()
        own = dials.filter(dial => dial.meter.to == id)
        expected = if view.at("is_complete").bool() { hundredths_of_hours(own, day) } else { none }
        expect view.at("hours_of_supply").opt_float() == expected.map(units => F64(units) / 100.0)
      }
    }
  })
}
