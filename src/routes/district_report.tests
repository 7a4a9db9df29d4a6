// Scenes for /districts. shortfalls.tests has its runs of days against a plain count, and
// pauses.tests its hours of supply.
import server/scenarios { Reply }
import /src/fixtures { direct_camp, line_camp, march, one_zone_camp, small_camp_json, tower_in }
import /src/made_up_taps { Need, Taps, ZoneNumber, state_with_taps }
import /src/network { Meter, Network }
import /src/scenes {
  area_summary, engineer, post_days, post_evenly, post_march, post_steady, post_truck, put_network,
  report_fault, since_march, with_small_camp,
}

with scenarios

fn district_views(day: Str) -> List<DistrictView> {
  json.decode<DistrictReport>(engineer().get("/districts?date={day}").body).districts
}

test "the district that has been short for longest comes first" {
  with_small_camp(() => {
    post_days([
      [110_000, 70_000, 30_000, 70_000],
      [90_000, 50_000, 40_000, 50_000],
      [100_000, 60_000, 40_000, 60_000],
    ])
    post_truck("top-up", "station", "district-1", 5_000, fixtures.date("2027-02-20"))

    expect district_views("2027-02-22")[0] == DistrictView {
      id: "district-2",
      population: 2000,
      piped_liters: 60_000,
      trucked_liters: 0,
      doubtful_liters: 0,
      is_complete: true,
      percent_of_supply: 60.0,
      liters_per_person: 30.0,
      target_liters_per_person: 35,
      hours_of_supply: 4.0,
      standing: :below,
      consecutive_days_below_target: 2,
      days_unknown: 0,
      may_be_longer: false,
      needed_liters: 10_000,
      needed_loads: 2,
    }

    expect district_views("2027-02-20").all(view => view.standing is :met)
  })
}

test "a meter that goes silent neither ends a shortfall nor adds to it" {
  with_small_camp(() => {
    post_days(List.filled(2, [90_000, 50_000, 40_000, 50_000]))
    view = district_views("2027-02-24")[0]
    expect view.standing == :unknown and not view.is_complete
    expect view.hours_of_supply is none and view.percent_of_supply is none
    expect (view.consecutive_days_below_target, view.days_unknown) == (2, 3)
  })
}

test "new arrivals don't change the days before they came" {
  with_small_camp(() => {
    post_days(List.filled(3, [110_000, 70_000, 40_000, 70_000]))
    grown = small_camp_json.replace(`"population": 1000`, `"population": 1600`)
    expect engineer().put("/networks/2027-02-22", grown).status() == 204
    view = district_views("2027-02-22")[0]
    expect view.liters_per_person == 25.0 and view.consecutive_days_below_target == 1
  })
}

test "a shortfall of over a year says that it was cut off" {
  with_small_camp(() => {
    unserved = `{"sources":[],"zones":[],"meters":[],"districts":[{"id":"far","population":9}]}`
    expect engineer().put("/networks/2026-01-01", unserved).status() == 204
    for (day, expected) in [("2026-12-31", (365, false)), ("2027-01-31", (366, true))] {
      view = district_views(day)[0]
      expect (view.consecutive_days_below_target, view.may_be_longer) == expected
    }
  })
}

test "a share is of the day's new water, so it can be over 100% while a tank is drawn down" {
  since_march(Network { ..one_zone_camp(), tanks: [tower_in("east")] }, () => {
    post_steady(1, [("bore", 20_000), ("taps", 70_000)])
    post_evenly("/tanks/tower/readings", "level_mm", "2026-03-01T00:00", 24h, [3_000, 2_000])
    expect area_summary("2026-03-01") == "east balanced 0"

    view = district_views("2026-03-01")[0]
    expect view.standing == :met and view.percent_of_supply == some(350.0)
  })
}

// README.md warns of this.
test "readings that are missing around midnight, within the gap, can make a district short" {
  since_march(direct_camp(), () => {
    post_evenly("/meters/taps/readings", "total_liters", "2026-03-01T00:00", 20h, [0, 0])
    post_evenly("/meters/taps/readings", "total_liters", "2026-03-02T02:00", 1h, [72_000])

    view = district_views("2026-03-01")[0]
    expect (view.piped_liters, view.is_complete, view.standing) == (48_000, true, :below)
    expect (view.needed_liters, view.needed_loads) == (22_000, 3)
  })
}

test "a meter that's swapped for one with a higher total doesn't end a shortfall" {
  since_march(line_camp(), () => {
    post_steady(4, [("bore", 60_000), ("trunk", 60_000)])
    post_march("taps", [60_000, 60_000, 9_060_000, 60_000])

    third = district_views("2026-03-03")[0]
    expect third.standing == :unknown and third.doubtful_liters == 9_000_000
    expect third.piped_liters == 9_060_000 and third.is_complete
    expect (third.consecutive_days_below_target, third.days_unknown) == (2, 1)

    fourth = district_views("2026-03-04")[0]
    expect fourth.standing == :below and fourth.doubtful_liters == 0
    expect (fourth.consecutive_days_below_target, fourth.days_unknown) == (3, 1)
  })
}

// Each district's standing and doubtful liters on that day.
fn doubts() -> Text {
  district_views("2026-03-01")
    .sorted_by(view => copy view.id)
    .map(view => "{view.id} {view.standing.name} {view.doubtful_liters}")
    .join(", ")
}

test "a district meets its target only once trucks make up for its doubtful liters" {
  since_march(line_camp(), () => {
    post_steady(1, [("bore", 60_000), ("trunk", 60_000), ("taps", 80_000)])
    expect doubts() == "d1 unknown 20000"
    expect district_views("2026-03-01")[0].liters_per_person == 40.0

    post_truck("nearly", "well", "d1", 9_999, march(1))
    expect doubts() == "d1 unknown 20000"
    post_truck("enough", "well", "d1", 1, march(1))
    expect doubts() == "d1 met 20000"
  })
}

test "trucked liters aren't doubtful, even from a zone with a surplus" {
  since_march(line_camp(), () => {
    post_steady(1, [("bore", 0), ("trunk", 0), ("taps", 1_000)])
    post_truck("from-east", "east", "d1", 70_000, march(1))
    expect doubts() == "d1 met 1000"
  })
}

// README.md warns of this.
test "a mistyped load can make a district met, though the zone that it left has a surplus" {
  var camp = one_zone_camp()
  camp.districts.push(District { id: "d2", population: 2_000 })
  since_march(camp, () => {
    post_steady(1, [("bore", 48_000), ("taps", 40_000)])
    post_truck("mistyped", "east", "d2", 80_000, march(1))
    expect area_summary("2026-03-01") == "east surplus -72000"
    expect doubts() == "d1 below 40000, d2 met 0"
    expect needed() == "d1 30000 4, d2 0 0, camp 4"
  })
}

test "an overcount within the loss rule's tolerance raises no doubt" {
  since_march(line_camp(), () => {
    post_steady(1, [("bore", 66_000), ("trunk", 66_000), ("taps", 72_000)])
    expect area_summary("2026-03-01") == "station balanced 0, east balanced -6000"
    expect doubts() == "d1 met 0"
  })
}

test "a district that's short even with its doubtful liters is below its target" {
  since_march(line_camp(), () => {
    post_steady(1, [("bore", 40_000), ("trunk", 40_000), ("taps", 60_000)])
    expect doubts() == "d1 below 20000"
  })
}

test "a surplus further upstream raises no doubt" {
  since_march(line_camp(), () => {
    post_steady(1, [("bore", 0), ("trunk", 80_000), ("taps", 80_000)])
    expect area_summary("2026-03-01") == "station surplus -80000, east balanced 0"
    expect doubts() == "d1 met 0"
  })
}

test "a surplus is held against each district that its area feeds" {
  var camp = line_camp()
  camp.districts.push(District { id: "d2", population: 100 })
  camp.meters.push(Meter { id: "taps-2", from: "east", to: "d2" })
  since_march(camp, () => {
    post_steady(1, [("bore", 85_000), ("trunk", 85_000), ("taps", 100_000)])
    post_march("taps-2", [5_000])
    expect doubts() == "d1 met 20000, d2 unknown 5000"
  })
}

test "a silent meter beyond a closed valve doesn't make a short district look well supplied" {
  var camp = line_camp()
  camp.zones.push("far")
  camp.outlets = ["hospital"]
  camp.meters.push(Meter { id: "valve", from: "east", to: "far" })
  camp.meters.push(Meter { id: "silent", from: "far", to: "hospital" })
  since_march(camp, () => {
    post_steady(1, [("bore", 60_000), ("trunk", 60_000), ("taps", 9_060_000)])
    post_march("valve", [0])
    expect doubts() == "d1 unknown 9000000"
  })
}

test "meters that count too much never make a short district look well supplied" (
  taps: Taps,
  needs: [Need; 2],
  silent_inlet: ZoneNumber?,
) {
  state = state_with_taps(taps, needs, silent_inlet)
  report = district_report(state, fixtures.date("2027-02-11"), truck_liters: 8_000)
  for number, need in needs {
    view =
      report.districts.first_where(each => each.id == "district-{number}") else panic("no view")
    own = taps.filter(tap => tap.district == number)
    received = own.sum(tap => Int(tap.liters))
    if received < need {
      expect view.standing is not :met and view.needed_liters != 0
      expect view.consecutive_days_below_target + view.days_unknown == 2
    }

    if view.needed_liters is some(liters) { expect liters <= max(need - received, 0) }

    // Nor is it called short unless its own meters say so, or doubted by more than was overcounted.
    expect (view.standing is :below) == (received + own.sum(tap => Int(tap.overcount)) < need)
    if view.piped_liters - taps.sum(tap => Int(tap.overcount)) >= need {
      expect view.standing is :met
    }
  }
}

fn DistrictReport.without_loads(self) -> DistrictReport {
  views = @districts.map(view => DistrictView { ..view, needed_loads: none })
  DistrictReport { ..self, needed_loads: 0, districts: views }
}

test "the size of the truck changes nothing but the counts of loads" (
  taps: Taps,
  needs: [Need; 2],
  silent_inlet: ZoneNumber?,
  truck_liters: Load,
) {
  (state, day) = (state_with_taps(taps, needs, silent_inlet), fixtures.date("2027-02-11"))
  expect district_report(state, day, truck_liters).without_loads()
    == district_report(state, day, truck_liters: 1).without_loads()
}

// The scenes below are about what each district still needed.
//
//   well --bore--> station --taps-1--> d1, whose target is 70,000 liters a day
//                     '------taps-2--> d2, whose target is 20,000
fn two_district_camp() -> Network {
  Network {
    sources: ["well"],
    zones: ["station"],
    districts: [
      District { id: "d1", population: 2_000 },
      District { id: "d2", population: 1_000, target_liters_per_person: 20 },
    ],
    meters: [
      Meter { id: "bore", from: "well", to: "station" },
      Meter { id: "taps-1", from: "station", to: "d1" },
      Meter { id: "taps-2", from: "station", to: "d2" },
    ],
  }
}

// Posts the same counts for days 1 and 2. The overcount is what the taps count beyond the bore.
fn post_counts(taps_1: Int = 60_000, taps_2: Int = 20_000, overcount: Int = 0) {
  post_steady(2, [("bore", taps_1 + taps_2 - overcount), ("taps-1", taps_1), ("taps-2", taps_2)])
}

fn districts_reply(day: Int = 1, query: Str = "") -> Reply {
  engineer().get("/districts?date={march(day)}{query}")
}

// Shows a field that's left out as "?".
fn figure(view: json.Node, field: Str) -> Text {
  if view.at(field).opt_int() is some(number) { "{number}" } else { "?" }
}

// Each district's needed liters and loads, by id, and then the camp's order.
fn needed(day: Int = 1, query: Str = "") -> Text {
  reply = json.parse(districts_reply(day, query).body)
  lines = reply.at("districts").items().map(view => {
    "{view.at("id").text()} {figure(view, "needed_liters")} {figure(view, "needed_loads")}"
  })

  left_out = if reply.at("districts_unknown").opt_int() is some(count) {
    " without {count}"
  } else {
    ""
  }

  "{lines.sorted().join(", ")}, camp {reply.at("needed_loads").int()}{left_out}"
}

test "a district needs what its liters leave of its target" {
  since_march(two_district_camp(), () => {
    post_counts()
    expect needed() == "d1 10000 2, d2 0 0, camp 2"
  })
}

test "loads are rounded up, and a truck holds 1 to 100,000 liters" {
  since_march(two_district_camp(), () => {
    post_counts()
    for (size, loads) in [(10_000, 1), (9_999, 2), (1, 10_000), (100_000, 1)] {
      expect needed(query: "&truck_liters={size}") == "d1 10000 {loads}, d2 0 0, camp {loads}"
    }

    for size in ["0", "100001", "-1", "2.5", "big", ""] {
      reply = districts_reply(query: "&truck_liters={size}")
      expect reply.status() == 400 and reply.text_at("field") == "truck_liters"
    }

    stray = engineer().get("/balance?truck_liters=big")
    expect stray.status() == 400 and stray.text_at("field") == "truck_liters"
  })
}

test "a truck holds 8,000 liters unless another size is given" {
  since_march(two_district_camp(), () => {
    post_counts(62_000, 11_999)
    expect needed() == "d1 8000 1, d2 8001 2, camp 3"
  })
}

test "each district that's one liter short needs a load of its own" {
  since_march(two_district_camp(), () => {
    post_counts(69_999, 19_999)
    expect needed() == "d1 1 1, d2 1 1, camp 2"
  })
}

test "one district's spare water doesn't help another" {
  since_march(two_district_camp(), () => {
    post_counts(taps_2: 50_000)
    expect needed() == "d1 10000 2, d2 0 0, camp 2"
  })
}

test "a load lessens the need of the day that it arrives, unless it's void" {
  since_march(two_district_camp(), () => {
    post_counts()
    post_truck("same-day", "well", "d1", 8_000, march(1))
    expect needed() == "d1 2000 1, d2 0 0, camp 1"
    expect engineer().delete("/deliveries/same-day").status() == 204
    expect needed() == "d1 10000 2, d2 0 0, camp 2"

    post_truck("overnight", "well", "d1", 8_000, march(2), loaded_on: march(1))
    expect needed(day: 1) == "d1 10000 2, d2 0 0, camp 2"
    expect needed(day: 2) == "d1 2000 1, d2 0 0, camp 1"
  })
}

test "each day's need goes by its own districts and populations" {
  var grown = two_district_camp()
  grown.districts[0].population = 3_000
  grown.districts.push(District { id: "d3", population: 100 })
  since_march(two_district_camp(), () => {
    post_counts()
    put_network(march(2), grown)
    expect needed(day: 2) == "d1 45000 6, d2 0 0, d3 3500 1, camp 7"
    expect needed(day: 1) == "d1 10000 2, d2 0 0, camp 2"
  })
}

test "the largest need is counted in the smallest loads" {
  districts = List.filled_by(200, at => {
    District { id: "d{at}", population: 10_000_000, target_liters_per_person: 10_000 }
  })

  since_march(Network { sources: [], zones: [], districts, meters: [] }, () => {
    expect districts_reply(query: "&truck_liters=1").int_at("needed_loads") == 20_000_000_000_000
  })
}

test "a failed meter leaves a district's need untold, unless the rest was enough" {
  since_march(two_district_camp(), () => {
    post_counts(taps_2: 19_000)
    expect needed(day: 3) == "d1 ? ?, d2 ? ?, camp 0 without 2"

    report_fault("taps-1", march(1), last_day: none)
    post_truck("nearly", "well", "d1", 69_999, march(1))
    expect needed() == "d1 ? ?, d2 1000 1, camp 1 without 1"
    post_truck("enough", "well", "d1", 1, march(1))
    expect needed() == "d1 0 0, d2 1000 1, camp 1"
  })
}

test "doubtful liters never bring a district's need down to nothing" {
  since_march(two_district_camp(), () => {
    post_counts(taps_2: 40_000, overcount: 20_000)
    expect districts_reply().int_at("districts.0.doubtful_liters") == 20_000
    expect needed() == "d1 10000 2, d2 0 0, camp 2"

    post_truck("as-counted", "well", "d1", 10_000, march(1))
    expect needed() == "d1 ? ?, d2 0 0, camp 0 without 1"
    post_truck("for-the-doubt", "well", "d1", 20_000, march(1))
    expect needed() == "d1 0 0, d2 0 0, camp 0"
  })
}
