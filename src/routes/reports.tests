import server/scenarios
import /src/fixtures { line_camp, march, put_readings, readings_of, small_camp_json, tower_in }
import /src/network { LossRule, Meter, Network, Percent, SensorKind }
import /src/scenes {
  area_summary, engineer, post_days, post_daily_flows, post_march, post_steady, post_truck,
  report_fault, since_march, with_small_camp,
}

with scenarios

test "a day's balance counts pipes, tanks and trucks, and only new water as supply" {
  with_small_camp(() => {
    post_days([[100_000, 50_000, 30_000, 40_000]], tower_rise_mm: 200)
    post_truck("between-zones", "station", "east", 10_000, fixtures.date("2027-02-20"))
    post_truck("from-source", "well", "district-1", 7_000, fixtures.date("2027-02-20"))
    post_truck("to-outlet", "east", "hospital", 3_000, fixtures.date("2027-02-20"))
    post_truck("mistake", "well", "east", 99_000, fixtures.date("2027-02-20"))
    expect engineer().delete("/deliveries/mistake").status() == 204

    report = json.decode<BalanceReport>(engineer().get("/balance?date=2027-02-20").body)
    expect report.camp == CampView {
      supply_liters: 107_000,
      to_districts_liters: 77_000,
      to_outlets_liters: 3_000,
      on_trucks_change_liters: 0,
      storage_change_liters: 10_000,
      unexplained_liters: 17_000,
      is_complete: true,
    }

    expect report.areas[0] == AreaView {
      zones: ["station"],
      inflow_liters: 100_000,
      outflow_liters: 90_000,
      storage_change_liters: 10_000,
      unexplained_liters: 0,
      verdict: :balanced,
    }

    expect area_summary("2027-02-20") == "station balanced 0, east loss 17000"
  })
}

test "zones are merged until the late readings of the meter between them arrive" {
  with_small_camp(() => {
    post_days([[100_000, 60_000, 40_000, 40_000]], silent: "trunk")
    expect area_summary("2027-02-20") == "station+east loss 20000"
    reply = engineer().get("/balance?date=2027-02-20")
    expect reply.json_at("meters.1") == `{"id":"trunk","failure":"silent"}`
    expect reply.json_at("camp.is_complete") == "true"

    post_daily_flows("trunk", [60_000])
    expect area_summary("2027-02-20") == "station balanced 0, east loss 20000"
  })
}

test "a report is about a day that has ended and had a network" {
  with_small_camp(() => {
    for path in ["/balance", "/districts", "/losses"] {
      expect engineer().get(path).text_at("date") == "2027-02-28"
      expect engineer().get("{path}?date=2027-03-01").status() == 400
      expect engineer().get("{path}?date=0000-01-01").status() == 400
      expect engineer().get("{path}?date=2027-01-31").status() == 404
    }
  })
}

test "a day with no readings is unknown" {
  with_small_camp(() => {
    expect area_summary("2027-02-28") == "station+east unknown 0"
    expect engineer().get("/balance").json_at("camp.is_complete") == "false"
    expect engineer().get("/losses").json_at("unjudged_zones") == `["station","east"]`
  })
}

test "a meter that keeps posting the same total doesn't put a loss on the zone before it" {
  with_small_camp(() => {
    post_days([[100_000, 0, 40_000, 60_000]])
    expect area_summary("2027-02-20") == "station+east balanced 0"
    expect engineer().get("/balance?date=2027-02-20").text_at("meters.1.failure")
      == "possibly_stuck"
  })
}

fn district_views(day: Str) -> List<DistrictView> {
  json.decode<DistrictReport>(engineer().get("/districts?date={day}").body).districts
}

test "the district that has been short for longest comes first" {
  with_small_camp(() => {
    post_days([
      [110_000, 70_000, 30_000, 70_000],
      [90_000, 50_000, 40_000, 50_000],
      [100_000, 60_000, 40_000, 60_000],
    ])
    post_truck("top-up", "station", "district-1", 5_000, fixtures.date("2027-02-20"))

    expect district_views("2027-02-22")[0] == DistrictView {
      id: "district-2",
      population: 2000,
      piped_liters: 60_000,
      trucked_liters: 0,
      doubtful_liters: 0,
      is_complete: true,
      percent_of_supply: 60.0,
      liters_per_person: 30.0,
      target_liters_per_person: 35,
      hours_of_supply: 4.0,
      standing: :below,
      consecutive_days_below_target: 2,
      days_unknown: 0,
      may_be_longer: false,
      needed_liters: 10_000,
      needed_loads: 2,
    }

    expect district_views("2027-02-20").all(view => view.standing is :met)
  })
}

test "a meter that goes silent neither ends a shortfall nor adds to it" {
  with_small_camp(() => {
    post_days(List.filled(2, [90_000, 50_000, 40_000, 50_000]))
    view = district_views("2027-02-24")[0]
    expect view.standing == :unknown and not view.is_complete
    expect view.hours_of_supply is none and view.percent_of_supply is none
    expect (view.consecutive_days_below_target, view.days_unknown) == (2, 3)
  })
}

test "new arrivals don't change the days before they came" {
  with_small_camp(() => {
    post_days(List.filled(3, [110_000, 70_000, 40_000, 70_000]))
    grown = small_camp_json.replace(`"population": 1000`, `"population": 1600`)
    expect engineer().put("/networks/2027-02-22", grown).status() == 204
    view = district_views("2027-02-22")[0]
    expect view.liters_per_person == 25.0 and view.consecutive_days_below_target == 1
  })
}

test "a shortfall of over a year says that it was cut off" {
  with_small_camp(() => {
    unserved = `{"sources":[],"zones":[],"meters":[],"districts":[{"id":"far","population":9}]}`
    expect engineer().put("/networks/2026-01-01", unserved).status() == 204
    for (day, expected) in [("2026-12-31", (365, false)), ("2027-01-31", (366, true))] {
      view = district_views(day)[0]
      expect (view.consecutive_days_below_target, view.may_be_longer) == expected
    }
  })
}

test "a meter that's swapped for one with a higher total doesn't end a shortfall" {
  since_march(line_camp(), () => {
    post_steady(4, [("bore", 60_000), ("trunk", 60_000)])
    post_march("taps", [60_000, 60_000, 9_060_000, 60_000])

    third = district_views("2026-03-03")[0]
    expect third.standing == :unknown and third.doubtful_liters == 9_000_000
    expect third.piped_liters == 9_060_000 and third.is_complete
    expect (third.consecutive_days_below_target, third.days_unknown) == (2, 1)

    fourth = district_views("2026-03-04")[0]
    expect fourth.standing == :below and fourth.doubtful_liters == 0
    expect (fourth.consecutive_days_below_target, fourth.days_unknown) == (3, 1)
  })
}

// Each district's standing and doubtful liters on that day.
fn doubts() -> Text {
  district_views("2026-03-01")
    .sorted_by(view => copy view.id)
    .map(view => "{view.id} {view.standing.name} {view.doubtful_liters}")
    .join(", ")
}

test "a district meets its target only once trucks make up for its doubtful liters" {
  since_march(line_camp(), () => {
    post_steady(1, [("bore", 60_000), ("trunk", 60_000), ("taps", 80_000)])
    expect doubts() == "d1 unknown 20000"
    expect district_views("2026-03-01")[0].liters_per_person == 40.0

    post_truck("nearly", "well", "d1", 9_999, march(1))
    expect doubts() == "d1 unknown 20000"
    post_truck("enough", "well", "d1", 1, march(1))
    expect doubts() == "d1 met 20000"
  })
}

test "trucked liters aren't doubtful, even from a zone with a surplus" {
  since_march(line_camp(), () => {
    post_steady(1, [("bore", 0), ("trunk", 0), ("taps", 1_000)])
    post_truck("from-east", "east", "d1", 70_000, march(1))
    expect doubts() == "d1 met 1000"
  })
}

test "an overcount within the loss rule's tolerance raises no doubt" {
  since_march(line_camp(), () => {
    post_steady(1, [("bore", 66_000), ("trunk", 66_000), ("taps", 72_000)])
    expect area_summary("2026-03-01") == "station balanced 0, east balanced -6000"
    expect doubts() == "d1 met 0"
  })
}

test "a district that's short even with its doubtful liters is below its target" {
  since_march(line_camp(), () => {
    post_steady(1, [("bore", 40_000), ("trunk", 40_000), ("taps", 60_000)])
    expect doubts() == "d1 below 20000"
  })
}

test "a surplus further upstream raises no doubt" {
  since_march(line_camp(), () => {
    post_steady(1, [("bore", 0), ("trunk", 80_000), ("taps", 80_000)])
    expect area_summary("2026-03-01") == "station surplus -80000, east balanced 0"
    expect doubts() == "d1 met 0"
  })
}

test "a surplus is held against each district that its area feeds" {
  var camp = line_camp()
  camp.districts.push(District { id: "d2", population: 100 })
  camp.meters.push(Meter { id: "taps-2", from: "east", to: "d2" })
  since_march(camp, () => {
    post_steady(1, [("bore", 85_000), ("trunk", 85_000), ("taps", 100_000)])
    post_march("taps-2", [5_000])
    expect doubts() == "d1 met 20000, d2 unknown 5000"
  })
}

test "a silent meter beyond a closed valve doesn't make a short district look well supplied" {
  var camp = line_camp()
  camp.zones.push("far")
  camp.outlets = ["hospital"]
  camp.meters.push(Meter { id: "valve", from: "east", to: "far" })
  camp.meters.push(Meter { id: "silent", from: "far", to: "hospital" })
  since_march(camp, () => {
    post_steady(1, [("bore", 60_000), ("trunk", 60_000), ("taps", 9_060_000)])
    post_march("valve", [0])
    expect doubts() == "d1 unknown 9000000"
  })
}

// The next test makes up what really reached each district, and how much more its meters counted.
type ZoneNumber = Int where 0 <= it < 3
type DistrictNumber = Int where 0 <= it < 2
type Need = Int where 1 <= it <= 300
data Tap { zone: ZoneNumber, district: DistrictNumber, liters: u8, overcount: u8 }
type Taps = List<Tap> where it.size <= 8

// The zones are in a row. Nothing leaks, and no difference is tolerated. No water flows on
// 2027-02-10, and the taps run on the 11th.
fn state_with_taps(taps: [Tap], needs: [Need; 2], silent_inlet: ZoneNumber?) -> State {
  var counts = List<(Meter, Int)>()
  for zone in 0..3 {
    from = if zone == 0 { "well" } else { "zone-{zone - 1}" }
    passed = taps.filter(tap => tap.zone >= zone).sum(tap => Int(tap.liters))
    counts.push((Meter { id: "inlet-{zone}", from, to: "zone-{zone}" }, passed))
  }

  for at, tap in taps {
    meter = Meter { id: "tap-{at}", from: "zone-{tap.zone}", to: "district-{tap.district}" }
    counts.push((meter, Int(tap.liters) + tap.overcount))
  }

  var state = State()
  state.networks.put(fixtures.date("2027-02-10"), Network {
    sources: ["well"],
    zones: ["zone-0", "zone-1", "zone-2"],
    districts: List.filled_by(2, at => {
      District { id: "district-{at}", population: needs[at], target_liters_per_person: 1 }
    }),
    meters: counts.map(((meter, _)) => copy meter),
    loss_rule: LossRule { percent: 0, liters: 0 },
  })

  for (meter, liters) in counts {
    // The first inlet always posts, since no area is judged if a meter on its edge has failed.
    if silent_inlet is some(zone) and zone > 0 and meter.id == "inlet-{zone}" { continue }

    put_readings(edit state, :meter, meter.id, readings_of([(0, 0), (1440, 0), (2880, liters)]))
  }

  state
}

test "meters that count too much never make a short district look well supplied" (
  taps: Taps,
  needs: [Need; 2],
  silent_inlet: ZoneNumber?,
) {
  state = state_with_taps(taps, needs, silent_inlet)
  report = district_report(state, fixtures.date("2027-02-11"), truck_liters: 8_000)
  for number, need in needs {
    view =
      report.districts.first_where(each => each.id == "district-{number}") else panic("no view")
    own = taps.filter(tap => tap.district == number)
    received = own.sum(tap => Int(tap.liters))
    if received < need {
      expect view.standing is not :met and view.needed_liters != 0
      expect view.consecutive_days_below_target + view.days_unknown == 2
    }

    if view.needed_liters is some(liters) { expect liters <= max(need - received, 0) }

    // Nor is it called short unless its own meters say so, or doubted by more than was overcounted.
    expect (view.standing is :below) == (received + own.sum(tap => Int(tap.overcount)) < need)
    if view.piped_liters - taps.sum(tap => Int(tap.overcount)) >= need {
      expect view.standing is :met
    }
  }
}

fn DistrictReport.without_loads(self) -> DistrictReport {
  views = @districts.map(view => DistrictView { ..view, needed_loads: none })
  DistrictReport { ..self, needed_loads: 0, districts: views }
}

test "the size of the truck changes nothing but the counts of loads" (
  taps: Taps,
  needs: [Need; 2],
  silent_inlet: ZoneNumber?,
  truck_liters: Load,
) {
  (state, day) = (state_with_taps(taps, needs, silent_inlet), fixtures.date("2027-02-11"))
  expect district_report(state, day, truck_liters).without_loads()
    == district_report(state, day, truck_liters: 1).without_loads()
}

fn loss_views(query: Str) -> List<LossView> {
  json.decode<LossReport>(engineer().get("/losses?{query}").body).losses
}

test "a leak is reported from its third day until it's mended" {
  with_small_camp(() => {
    leaking = [100_000, 60_000, 40_000, 40_000]
    post_days([leaking, leaking, leaking, leaking, [100_000, 60_000, 40_000, 60_000]])

    expect loss_views("date=2027-02-21").is_empty()
    expect loss_views("date=2027-02-22") == [
      LossView {
        zones: ["east"],
        days_with_loss: 3,
        first_day: fixtures.date("2027-02-20"),
        last_day: fixtures.date("2027-02-22"),
        unexplained_liters: 60_000,
        idle_meters: [],
        unchecked_meters: [],
      },
    ]

    expect loss_views("date=2027-02-23")[0].days_with_loss == 4
    expect loss_views("date=2027-02-23&days=3")[0].days_with_loss == 3
    expect engineer().get("/losses?date=2027-02-23&days=2").text_at("field") == "days"
    expect loss_views("date=2027-02-24").is_empty()
  })
}

test "a leak beyond a silent meter is put on both zones together" {
  with_small_camp(() => {
    post_days(List.filled(3, [100_000, 60_000, 40_000, 40_000]), silent: "trunk")
    expect loss_views("date=2027-02-22").map(view => view.zones.join("+")) == ["east+station"]
  })
}

test "the largest loss comes first, and names a meter out of it that counted nothing" {
  with_small_camp(() => {
    post_days(List.filled(3, [120_000, 60_000, 40_000, 0]))
    views = loss_views("date=2027-02-22")
    expect views.map(view => "{view.zones[0]}:{view.idle_meters.join(",")}")
      == ["east:taps-2", "station:"]
  })
}

test "a mended leak isn't moved to two zones because the sound one's meter goes silent" {
  since_march(line_camp(), () => {
    // The station leaks for five days. East shares the first with it, and is then found sound.
    post_march("bore", List.filled(5, 100_000) + [80_000])
    post_march("trunk", [80_000; 6])
    post_march("taps", [80_000; 5])
    report_fault("trunk", march(1), march(1))

    expect loss_views("date=2026-03-05").map(view => view.zones.join("+")) == ["station"]
    expect area_summary("2026-03-06") == "station balanced 0, east unknown 80000"
    expect loss_views("date=2026-03-06") == []
  })
}

test "a leak is reported on its third day, though the meters on its two sides fail in turn" {
  var camp = line_camp()
  camp.zones.push("far")
  camp.meters.push(Meter { id: "spur", from: "east", to: "far" })
  since_march(camp, () => {
    post_steady(3, [("bore", 100_000), ("trunk", 100_000), ("taps", 80_000), ("spur", 0)])
    for (meter, day) in [("trunk", 1), ("spur", 2), ("trunk", 3)] {
      report_fault(meter, march(day), march(day))
    }

    expect loss_views("date=2026-03-02") == []
    expect loss_views("date=2026-03-03")
        .map(view => (view.zones.join("+"), view.unexplained_liters))
      == [("east+far+station", 60_000)]
  })
}

test "a loss doesn't name an idle meter that lies inside it" {
  var camp = line_camp()
  camp.meters.push(Meter { id: "bypass", from: "station", to: "east" })
  since_march(camp, () => {
    post_steady(3, [("bore", 100_000), ("bypass", 0), ("taps", 0)])
    expect loss_views("date=2026-03-03")[0].idle_meters == ["taps"]
  })
}

// Each loss's zones, days, liters and first and last days of the month, then the unjudged zones.
fn loss_summary(day: Str) -> Text {
  report = json.decode<LossReport>(engineer().get("/losses?date={day}").body)
  found = report.losses.map(view => {
    figures = "{view.days_with_loss} {view.unexplained_liters}"
    "{view.zones.join("+")} {figures} {view.first_day.day}-{view.last_day.day}"
  })

  "[{found.join(", ")}] unjudged [{report.unjudged_zones.join(", ")}]"
}

// The station leaks for six days, and its inlet sticks during the fourth and the fifth.
fn post_stuck_inlet() {
  post_march("bore", [90_000, 90_000, 90_000, 30_000, 0, 90_000, 60_000])
  post_steady(7, [("trunk", 60_000), ("taps", 60_000)])
}

test "a stuck inlet meter doesn't clear a leak" {
  since_march(line_camp(), () => {
    post_stuck_inlet()
    expect loss_summary("2026-03-04") == "[station 3 90000 1-3] unjudged [station]"
    expect loss_summary("2026-03-05") == "[station 3 90000 1-3] unjudged [station]"
    expect loss_summary("2026-03-06") == "[station 4 120000 1-6] unjudged []"
    expect loss_summary("2026-03-07") == "[] unjudged []"
  })
}

test "a surplus that a leaking zone shares with its neighbor doesn't clear the leak" {
  since_march(line_camp(), () => {
    post_stuck_inlet()
    report_fault("trunk", march(4), march(4))
    expect loss_summary("2026-03-04") == "[station 3 90000 1-3] unjudged [station, east]"
  })
}

//   well --bore--> east --taps--> d1
fn one_zone_camp() -> Network {
  meters = [
    Meter { id: "bore", from: "well", to: "east" },
    Meter { id: "taps", from: "east", to: "d1" },
  ]

  Network { ..line_camp(), zones: ["east"], meters }
}

test "a leak is reported in a zone that's supplied on two days in three" {
  since_march(one_zone_camp(), () => {
    supplied = List.filled_by(30, day => if day % 3 == 2 { 0 } else { 200_000 })
    post_march("bore", supplied)
    post_march("taps", supplied.map(liters => liters / 2))
    expect loss_summary("2026-03-30") == "[east 20 2000000 1-29] unjudged [east]"
    expect area_summary("2026-03-30") == "east balanced 0"

    month = engineer().get("/period?from=2026-03-01&to=2026-03-30")
    expect month.int_at("areas.0.days_balanced") == 10
  })
}

test "a day clears a leak only if it had more water than the rule's liters" {
  (trickle, expected) = each((500, "[east 3 300000 1-3] unjudged [east]"), (501, "[] unjudged []"))
  since_march(one_zone_camp(), () => {
    post_march("bore", [200_000, 200_000, 200_000, trickle])
    post_march("taps", [100_000, 100_000, 100_000, trickle])
    expect loss_summary("2026-03-04") == expected
  })
}

// What came in and what was drawn from the tank, what of that was lost, and that day's rule.
type Hundreds = Int where 0 <= it <= 3
data LeanDay { piped: Hundreds, drawn: Hundreds, is_all_lost: Bool, rule_liters: Hundreds }
type LeanDays = List<LeanDay> where 1 <= it.size <= 6

test "a run of losses ends only on a day that had enough water to show one" (days: LeanDays) {
  var camp = one_zone_camp(), state = State(), run = 0, came = 0, left = 0, level = 4_000
  camp.tanks = [tower_in("east")]
  for (kind, id, value) in [
    (SensorKind.meter, "bore", 0),
    (:meter, "taps", 0),
    (SensorKind.tank, "tower", level),
  ] {
    put_readings(edit state, kind, id, readings_of([(0, value)]))
  }

  for at, day in days {
    date = calendar.plus_days(fixtures.date("2027-02-10"), at)
    camp.loss_rule = LossRule { liters: 100 * day.rule_liters, days: 1 }
    state.networks.put(date, camp)

    water = 100 * (day.piped + day.drawn)
    came += 100 * day.piped
    left += if day.is_all_lost { 0 } else { water }
    level -= 2 * day.drawn
    for (kind, id, value) in [
      (SensorKind.meter, "bore", came),
      (SensorKind.meter, "taps", left),
      (SensorKind.tank, "tower", level),
    ] {
      put_readings(edit state, kind, id, readings_of([(1_440 * (at + 1), value)]))
    }

    can_show_loss = water > camp.loss_rule.liters
    if can_show_loss {
      run = if day.is_all_lost { run + 1 } else { 0 }
    }

    report = loss_report(state, date, 30)
    expect report.losses.sum(loss => loss.days_with_loss) == run
    expect report.unjudged_zones.is_empty() == can_show_loss
  }
}

// The one loss on 2026-03-03, which has lasted three days: its zones, its liters, and its idle and
// unchecked meters.
fn named_meters() -> Text {
  reply = engineer().get("/losses?date=2026-03-03")
  expect reply.int_at("losses.size") == 1 and reply.int_at("losses.0.days_with_loss") == 3
  ["zones", "unexplained_liters", "idle_meters", "unchecked_meters"]
    .map(field => reply.json_at("losses.0.{field}"))
    .join(" ")
}

test "a loss names the meter between it and a zone with a silent tank" {
  (silent, trunk, blamed) = each(("east", 30_000, "station"), ("station", 90_000, "east"))
  var camp = line_camp()
  camp.tanks = [tower_in(silent)]
  since_march(camp, () => {
    post_steady(3, [("bore", 60_000), ("trunk", trunk), ("taps", 60_000)])
    expect named_meters() == "[\"{blamed}\"] 90000 [] [\"trunk\"]"
  })
}

test "a loss names the meter from a large zone that has as much water to spare" {
  (to_outlet, unchecked) = each((582_000, `["trunk"]`), (571_200, "[]"))
  var camp = line_camp()
  camp.outlets = ["hospital"]
  camp.meters.push(Meter { id: "ward", from: "station", to: "hospital" })
  since_march(camp, () => {
    post_steady(3, [("bore", 600_000), ("trunk", 30_000), ("taps", 24_000), ("ward", to_outlet)])
    expect named_meters() == `["east"] 18000 [] ` + unchecked
  })
}

test "where nothing leaks, a loss names the meter between zones that miscounted" (
  taps: Taps,
  counted: u8,
  percent: Percent,
  silent_tank: ZoneNumber?,
) {
  wrong = Id(each("inlet-1", "inlet-2"))
  day = fixtures.date("2027-02-11")
  var state = state_with_taps(taps, [1, 1], silent_inlet: if wrong == "inlet-1" { 1 } else { 2 })
  put_readings(edit state, :meter, wrong, readings_of([(1440, 0), (2880, counted)]))

  var camp = state.network_on(day) else panic("no network")
  camp.loss_rule = LossRule { percent, liters: 0, days: 1 }
  if silent_tank is some(zone) { camp.tanks = [tower_in("zone-{zone}")] }

  state.networks.put(day, camp)
  for view in loss_report(state, day, 1).losses { expect view.unchecked_meters.has(wrong) }
}

test "an idle meter out of a loss can be unchecked too, but not an idle one into it" {
  var camp = line_camp()
  camp.meters.push(Meter { id: "back", from: "east", to: "station" })
  camp.meters.push(Meter { id: "bore-2", from: "well", to: "east" })
  camp.meters.push(Meter { id: "bypass", from: "station", to: "east" })
  since_march(camp, () => {
    post_steady(3, [("trunk", 0), ("back", 0)])
    post_steady(3, [("bore", 7_000), ("bypass", 1_000), ("bore-2", 600_000), ("taps", 613_000)])
    expect named_meters() == `["station"] 18000 ["trunk"] ["trunk","bypass"]`

    // Every meter is silent by now, and the list goes by the loss's last day.
    expect loss_views("date=2026-03-05")[0].unchecked_meters == ["trunk", "bypass"]
  })
}
