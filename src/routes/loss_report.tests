// Scenes for /losses.
import server/scenarios
import /src/fixtures {
  forked_camp, line_camp, march, one_zone_camp, put_readings, readings_of, tower_in,
}
import /src/made_up_taps { Taps, ZoneNumber, state_with_taps }
import /src/network { LossRule, Meter, SensorKind }
import /src/scenes {
  area_summary, engineer, month_rows, post_days, post_march, post_steady, report_fault, since_march,
  with_small_camp,
}

with scenarios

fn loss_views(query: Str) -> List<LossView> {
  json.decode<LossReport>(engineer().get("/losses?{query}").body).losses
}

test "a leak is reported from its third day until it's mended" {
  with_small_camp(() => {
    leaking = [100_000, 60_000, 40_000, 40_000]
    post_days([leaking, leaking, leaking, leaking, [100_000, 60_000, 40_000, 60_000]])

    expect loss_views("date=2027-02-21").is_empty()
    expect loss_views("date=2027-02-22") == [
      LossView {
        zones: ["east"],
        days_with_loss: 3,
        first_day: fixtures.date("2027-02-20"),
        last_day: fixtures.date("2027-02-22"),
        unexplained_liters: 60_000,
        idle_meters: [],
        unchecked_meters: [],
      },
    ]

    expect loss_views("date=2027-02-23")[0].days_with_loss == 4
    expect loss_views("date=2027-02-23&days=3")[0].days_with_loss == 3
    expect engineer().get("/losses?date=2027-02-23&days=2").text_at("field") == "days"
    expect loss_views("date=2027-02-24").is_empty()
  })
}

test "a leak is reported next to a large zone that has a little to spare" {
  since_march(forked_camp(), () => {
    post_steady(30, [
      ("bore", 499_400),
      ("taps-2", 400_000),
      ("trunk", 100_000),
      ("taps-1", 89_500),
    ])

    reply = engineer().get("/losses?date=2026-03-30")
    expect reply.int_at("losses.size") == 1 and reply.json_at("losses.0.zones") == `["east"]`
    expect reply.int_at("losses.0.unexplained_liters") == 315_000
    expect reply.json_at("losses.0.unchecked_meters") == "[]"
    expect month_rows() == ["east loss 315000 0", "station balanced -18000 0"]
  })
}

test "a leak beyond a silent meter is put on both zones together" {
  with_small_camp(() => {
    post_days(List.filled(3, [100_000, 60_000, 40_000, 40_000]), silent: "trunk")
    expect loss_views("date=2027-02-22").map(view => view.zones.join("+")) == ["east+station"]
  })
}

test "the largest loss comes first, and names a meter out of it that counted nothing" {
  with_small_camp(() => {
    post_days(List.filled(3, [120_000, 60_000, 40_000, 0]))
    views = loss_views("date=2027-02-22")
    expect views.map(view => "{view.zones[0]}:{view.idle_meters.join(",")}")
      == ["east:taps-2", "station:"]
  })
}

test "a mended leak isn't moved to two zones because the sound one's meter goes silent" {
  since_march(line_camp(), () => {
    // The station leaks for five days. East shares the first with it, and is then found sound.
    post_march("bore", List.filled(5, 100_000) + [80_000])
    post_march("trunk", [80_000; 6])
    post_march("taps", [80_000; 5])
    report_fault("trunk", march(1), march(1))

    expect loss_views("date=2026-03-05").map(view => view.zones.join("+")) == ["station"]
    expect area_summary("2026-03-06") == "station balanced 0, east unknown 80000"
    expect loss_views("date=2026-03-06") == []
  })
}

test "a leak is reported on its third day, though the meters on its two sides fail in turn" {
  var camp = line_camp()
  camp.zones.push("far")
  camp.meters.push(Meter { id: "spur", from: "east", to: "far" })
  since_march(camp, () => {
    post_steady(3, [("bore", 100_000), ("trunk", 100_000), ("taps", 80_000), ("spur", 0)])
    for (meter, day) in [("trunk", 1), ("spur", 2), ("trunk", 3)] {
      report_fault(meter, march(day), march(day))
    }

    expect loss_views("date=2026-03-02") == []
    expect loss_views("date=2026-03-03")
        .map(view => (view.zones.join("+"), view.unexplained_liters))
      == [("east+far+station", 60_000)]
  })
}

test "a loss doesn't name an idle meter that lies inside it" {
  var camp = line_camp()
  camp.meters.push(Meter { id: "bypass", from: "station", to: "east" })
  since_march(camp, () => {
    post_steady(3, [("bore", 100_000), ("bypass", 0), ("taps", 0)])
    expect loss_views("date=2026-03-03")[0].idle_meters == ["taps"]
  })
}

// Each loss's zones, days, liters and first and last days of the month, then the unjudged zones.
fn loss_summary(day: Str) -> Text {
  report = json.decode<LossReport>(engineer().get("/losses?date={day}").body)
  found = report.losses.map(view => {
    figures = "{view.days_with_loss} {view.unexplained_liters}"
    "{view.zones.join("+")} {figures} {view.first_day.day}-{view.last_day.day}"
  })

  "[{found.join(", ")}] unjudged [{report.unjudged_zones.join(", ")}]"
}

// The station leaks for six days, and its inlet sticks during the fourth and the fifth.
fn post_stuck_inlet() {
  post_march("bore", [90_000, 90_000, 90_000, 30_000, 0, 90_000, 60_000])
  post_steady(7, [("trunk", 60_000), ("taps", 60_000)])
}

test "a stuck inlet meter doesn't clear a leak" {
  since_march(line_camp(), () => {
    post_stuck_inlet()
    expect loss_summary("2026-03-04") == "[station 3 90000 1-3] unjudged [station]"
    expect loss_summary("2026-03-05") == "[station 3 90000 1-3] unjudged [station]"
    expect loss_summary("2026-03-06") == "[station 4 120000 1-6] unjudged []"
    expect loss_summary("2026-03-07") == "[] unjudged []"
  })
}

test "a surplus that a leaking zone shares with its neighbor doesn't clear the leak" {
  since_march(line_camp(), () => {
    post_stuck_inlet()
    report_fault("trunk", march(4), march(4))
    expect loss_summary("2026-03-04") == "[station 3 90000 1-3] unjudged [station, east]"
  })
}

test "a leak is reported in a zone that's supplied on two days in three" {
  since_march(one_zone_camp(), () => {
    supplied = List.filled_by(30, day => if day % 3 == 2 { 0 } else { 200_000 })
    post_march("bore", supplied)
    post_march("taps", supplied.map(liters => liters / 2))
    expect loss_summary("2026-03-30") == "[east 20 2000000 1-29] unjudged [east]"
    expect area_summary("2026-03-30") == "east balanced 0"

    month = engineer().get("/period?from=2026-03-01&to=2026-03-30")
    expect month.int_at("areas.0.days_balanced") == 10
  })
}

test "a day clears a leak only if it had more water than the rule's liters" {
  (trickle, expected) = each((500, "[east 3 300000 1-3] unjudged [east]"), (501, "[] unjudged []"))
  since_march(one_zone_camp(), () => {
    post_march("bore", [200_000, 200_000, 200_000, trickle])
    post_march("taps", [100_000, 100_000, 100_000, trickle])
    expect loss_summary("2026-03-04") == expected
  })
}

// What came in and what was drawn from the tank, what of that was lost, and that day's rule.
type Hundreds = Int where 0 <= it <= 3
data LeanDay { piped: Hundreds, drawn: Hundreds, is_all_lost: Bool, rule_liters: Hundreds }
type LeanDays = List<LeanDay> where 1 <= it.size <= 6

test "a run of losses ends only on a day that had enough water to show one" (days: LeanDays) {
  var camp = one_zone_camp(), state = State(), run = 0, came = 0, left = 0, level = 4_000
  camp.tanks = [tower_in("east")]
  for (kind, id, value) in [
    (SensorKind.meter, "bore", 0),
    (:meter, "taps", 0),
    (SensorKind.tank, "tower", level),
  ] {
    put_readings(edit state, kind, id, readings_of([(0, value)]))
  }

  for at, day in days {
    date = calendar.plus_days(fixtures.date("2027-02-10"), at)
    camp.loss_rule = LossRule { liters: 100 * day.rule_liters, days: 1 }
    state.networks.put(date, camp)

    water = 100 * (day.piped + day.drawn)
    came += 100 * day.piped
    left += if day.is_all_lost { 0 } else { water }
    level -= 2 * day.drawn
    for (kind, id, value) in [
      (SensorKind.meter, "bore", came),
      (SensorKind.meter, "taps", left),
      (SensorKind.tank, "tower", level),
    ] {
      put_readings(edit state, kind, id, readings_of([(1_440 * (at + 1), value)]))
    }

    can_show_loss = water > camp.loss_rule.liters
    if can_show_loss {
      run = if day.is_all_lost { run + 1 } else { 0 }
    }

    report = loss_report(state, date, 30)
    expect report.losses.sum(loss => loss.days_with_loss) == run
    expect report.unjudged_zones.is_empty() == can_show_loss
  }
}

// The one loss on 2026-03-03, which has lasted three days: its zones, its liters, and its idle and
// unchecked meters.
fn named_meters() -> Text {
  reply = engineer().get("/losses?date=2026-03-03")
  expect reply.int_at("losses.size") == 1 and reply.int_at("losses.0.days_with_loss") == 3
  ["zones", "unexplained_liters", "idle_meters", "unchecked_meters"]
    .map(field => reply.json_at("losses.0.{field}"))
    .join(" ")
}

test "a loss names the meter between it and a zone with a silent tank" {
  (silent, trunk, blamed) = each(("east", 30_000, "station"), ("station", 90_000, "east"))
  var camp = line_camp()
  camp.tanks = [tower_in(silent)]
  since_march(camp, () => {
    post_steady(3, [("bore", 60_000), ("trunk", trunk), ("taps", 60_000)])
    expect named_meters() == "[\"{blamed}\"] 90000 [] [\"trunk\"]"
  })
}

test "a loss names the meter from a large zone that has as much water to spare" {
  (to_outlet, unchecked) = each((582_000, `["trunk"]`), (571_200, "[]"))
  var camp = line_camp()
  camp.outlets = ["hospital"]
  camp.meters.push(Meter { id: "ward", from: "station", to: "hospital" })
  since_march(camp, () => {
    post_steady(3, [("bore", 600_000), ("trunk", 30_000), ("taps", 24_000), ("ward", to_outlet)])
    expect named_meters() == `["east"] 18000 [] ` + unchecked
  })
}

test "where nothing leaks, a loss names the meter between zones that miscounted" (
  taps: Taps,
  counted: u8,
  percent: Percent,
  silent_tank: ZoneNumber?,
) {
  wrong = Id(each("inlet-1", "inlet-2"))
  day = fixtures.date("2027-02-11")
  var state = state_with_taps(taps, [1, 1], silent_inlet: if wrong == "inlet-1" { 1 } else { 2 })
  put_readings(edit state, :meter, wrong, readings_of([(1440, 0), (2880, counted)]))

  var camp = state.network_on(day) else panic("no network")
  camp.loss_rule = LossRule { percent, liters: 0, days: 1 }
  if silent_tank is some(zone) { camp.tanks = [tower_in("zone-{zone}")] }

  state.networks.put(day, camp)
  for view in loss_report(state, day, 1).losses { expect view.unchecked_meters.has(wrong) }
}

test "an idle meter out of a loss can be unchecked too, but not an idle one into it" {
  var camp = line_camp()
  camp.meters.push(Meter { id: "back", from: "east", to: "station" })
  camp.meters.push(Meter { id: "bore-2", from: "well", to: "east" })
  camp.meters.push(Meter { id: "bypass", from: "station", to: "east" })
  since_march(camp, () => {
    post_steady(3, [("trunk", 0), ("back", 0)])
    post_steady(3, [("bore", 7_000), ("bypass", 1_000), ("bore-2", 600_000), ("taps", 613_000)])
    expect named_meters() == `["station"] 18000 ["trunk"] ["trunk","bypass"]`

    // Every meter is silent by now, and the list goes by the loss's last day.
    expect loss_views("date=2026-03-05")[0].unchecked_meters == ["trunk", "bypass"]
  })
}
