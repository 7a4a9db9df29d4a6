// Scenes for /period. miscounted_week.tests compares it with a plain sum of the daily reports.
import server/scenarios { Reply }
import /src/fixtures { forked_camp, line_camp, march, tower_in }
import /src/network { LossRule, Meter, Network }
import /src/scenes {
  engineer, key_holder, month_rows, post_evenly, post_march, post_steady, post_truck, put_network,
  report_fault, since_march,
}

with scenarios

fn period(first: Int = 1, last: Int = 10, query: Str = "") -> Reply {
  engineer().get("/period?from={march(first)}&to={march(last)}{query}")
}

// Some fields of one part of a report, as JSON with spaces between them.
fn figures(reply: Reply, path: Str, fields: [Str]) -> Text {
  fields.map(field => reply.json_at("{path}.{field}")).join(" ")
}

// Each row's zones, verdict and unexplained and allowed liters.
fn rows(reply: Reply) -> List<Text> {
  List.filled_by(reply.int_at("areas.size"), at => {
    zones = json.decode<List<Text>>(reply.json_at("areas.{at}.zones")).join("+")
    liters = figures(reply, "areas.{at}", ["unexplained_liters", "allowed_liters"])
    "{zones} {reply.text_at("areas.{at}.verdict")} {liters}"
  })
}

// A row's balanced, loss, surplus and unknown days.
fn day_counts(reply: Reply, row: Int) -> Text {
  figures(reply, "areas.{row}", ["days_balanced", "days_loss", "days_surplus", "days_unknown"])
}

fn suspects(reply: Reply) -> List<Text> {
  List.filled_by(reply.int_at("areas.size"), at => reply.json_at("areas.{at}.suspect_meters"))
}

test "a steady leak within each day's tolerance shows over ten days" {
  since_march(line_camp(), () => {
    post_steady(10, [("bore", 65_000), ("trunk", 60_000), ("taps", 60_000)])
    expect engineer().get("/losses?date={march(10)}").json_at("losses") == "[]"

    reply = period()
    expect (reply.text_at("from"), reply.text_at("to")) == ("2026-03-01", "2026-03-10")
    expect reply.json_at("camp")
      == json.object()
        .put("supply_liters", 650_000)
        .put("to_districts_liters", 600_000)
        .put("to_outlets_liters", 0)
        .put("on_trucks_change_liters", 0)
        .put("storage_change_liters", 0)
        .put("unexplained_liters", 50_000)
        .put("days_incomplete", 0)
        .finish()

    expect figures(reply, "districts.0", ["days_below", "shortfall_liters", "liters_per_person"])
      == "10 100000 30.0"

    expect reply.json_at("areas.0")
      == json.object()
        .put("zones", ["station"])
        .put("days_balanced", 10)
        .put("days_loss", 0)
        .put("days_surplus", 0)
        .put("days_unknown", 0)
        .put("inflow_liters", 650_000)
        .put("outflow_liters", 600_000)
        .put("storage_change_liters", 0)
        .put("unexplained_liters", 50_000)
        .put("surplus_liters", 0)
        .put("allowed_liters", 32_500)
        .put("idle_meters", List<Text>())
        .put("suspect_meters", List<Text>())
        .put("verdict", "loss")
        .finish()

    expect rows(reply) == ["station loss 50000 32500", "east balanced 0 30000"]
    expect rows(period(query: "&percent=8"))[0] == "station balanced 50000 52000"
    expect rows(period(query: "&percent=0"))[0] == "station loss 50000 5000"
    expect rows(period(1, 2)) == ["station unknown 10000 6500", "east unknown 0 6000"]
  })
}

test "a difference that's just the allowance is balanced, either way" {
  (last_bore, row) = each(
    (61_500, "station balanced 1500 1500"),
    (61_501, "station loss 1501 1500"),
    (58_500, "station balanced -1500 1500"),
    (58_499, "station surplus -1501 1500"),
  )

  since_march(line_camp(), () => {
    post_march("bore", [60_000, 60_000, last_bore])
    post_steady(10, [("trunk", 60_000), ("taps", 60_000)])
    expect rows(period(1, 3, "&percent=0")).has(row)
  })
}

test "a row's water includes each day's fall in storage, and its rule is the last day's" {
  camp = Network { ..line_camp(), tanks: [tower_in("station")] }
  since_march(camp, () => {
    post_march("bore", [55_010, 75_000, 65_000])
    post_steady(10, [("trunk", 60_000), ("taps", 60_000)])
    post_evenly("/tanks/tower/readings", "level_mm", "2026-03-01T00:00", 24h, [900, 700, 900, 900])
    stricter = Network { ..camp, loss_rule: LossRule { percent: 1, liters: 3_300, days: 1 } }
    put_network(march(3), stricter)

    expect rows(period(1, 2))[0] == "station unknown 10010 7000"
    expect rows(period(1, 3)) == ["station loss 15010 10250", "east balanced 0 9900"]
    expect day_counts(period(1, 3), 0) == "2 1 0 0"
  })
}

test "a meter that counts a little too little is suspected, and its zone isn't called leaky" {
  since_march(line_camp(), () => {
    post_steady(10, [("bore", 60_000), ("trunk", 56_000), ("taps", 60_000)])
    expect rows(period()) == ["station doubtful 40000 30000", "east surplus -40000 28000"]
    expect suspects(period()) == [`["trunk"]`, "[]"]

    // A row that's balanced or unknown has no suspects.
    expect suspects(period(query: "&percent=7")) == ["[]", "[]"]
    expect suspects(period(1, 2)) == ["[]", "[]"]
  })
}

test "a meter into a zone with a silent tank is suspected" {
  since_march(Network { ..line_camp(), tanks: [tower_in("east")] }, () => {
    post_steady(10, [("bore", 60_000), ("trunk", 56_000), ("taps", 60_000)])
    reply = period()
    expect rows(reply) == ["station doubtful 40000 30000", "east unknown 0 0"]
    expect suspects(reply) == [`["trunk"]`, "[]"]
    expect day_counts(reply, 1) == "0 0 0 10" and reply.int_at("camp.days_incomplete") == 10

    fields = ["inflow_liters", "outflow_liters", "storage_change_liters", "surplus_liters"]
    expect figures(reply, "areas.1", fields) == "0 0 0 0"
  })
}

test "a meter is suspect only if the water to spare beyond it brings a row within its allowance" {
  (last_taps, verdict) = each((57_000, "doubtful"), (56_999, "loss"))
  since_march(line_camp(), () => {
    post_steady(10, [("bore", 60_000), ("trunk", 56_000)])
    post_march("taps", List.filled(9, 57_000) + [last_taps])
    expect rows(period())[0] == "station {verdict} 40000 30000"
  })
}

test "a meter that a new network reverses is suspected for the days in both directions" {
  (last_taps, verdict, listed) = each((61_000, "doubtful", `["trunk"]`), (60_999, "loss", "[]"))
  var camp = forked_camp()
  camp.meters.push(Meter { id: "bore-2", from: "well", to: "east" })
  var reversed = copy camp
  reversed.meters[1] = Meter { id: "trunk", from: "east", to: "station" }
  since_march(camp, () => {
    put_network(march(3), reversed)
    post_march("trunk", [10_000; 4])
    post_march("bore", [100_000, 100_000, 90_000, 90_000])
    post_march("taps-2", [84_000, 84_000, 94_000, 94_000])
    post_march("bore-2", [50_000, 50_000, 70_000, 70_000])
    post_march("taps-1", [61_000, 61_000, 61_000, last_taps])
    expect rows(period(1, 4))[0] == "station {verdict} 24000 20000"
    expect suspects(period(1, 4))[0] == listed
  })
}

test "a meter into a leaking zone isn't suspected for the days when it counted nothing" {
  (counted, listed) = each((0, "[]"), (1, `["back"]`))
  var camp = Network { ..line_camp(), tanks: [tower_in("east")] }
  camp.meters[1].to = "d1"
  camp.meters.push(Meter { id: "back", from: "east", to: "station" })
  since_march(camp, () => {
    post_steady(10, [("bore", 65_000), ("trunk", 60_000), ("taps", 60_000)])
    post_march("back", [counted; 10])
    expect suspects(period())[0] == listed
  })
}

test "a day on which the inlet undercounts leaves a leak in doubt, until the fault is reported" {
  since_march(line_camp(), () => {
    post_march("bore", List.filled(4, 65_000) + [30_000] + List.filled(5, 65_000))
    post_steady(10, [("trunk", 60_000), ("taps", 60_000)])
    expect rows(period())[0] == "station doubtful 45000 29250"
    expect day_counts(period(), 0) == "9 0 1 0" and suspects(period())[0] == "[]"
    expect period().int_at("areas.0.surplus_liters") == 30_000

    report_fault("bore", march(5), march(5))
    expect rows(period())[0] == "station loss 45000 29250"
    expect day_counts(period(), 0) == "9 0 0 1"
    expect period().int_at("areas.0.surplus_liters") == 0
    expect figures(period(), "camp", ["supply_liters", "days_incomplete"]) == "585000 1"
  })
}

test "a stuck tank gauge behind a valve that's often closed makes its row doubtful" {
  camp = Network { ..forked_camp(), tanks: [tower_in("east")] }
  since_march(camp, () => {
    filled = List.filled_by(30, day => if day % 3 == 0 { 150_000 } else { 0 })
    post_march("bore", filled.map(liters => 400_000 + liters))
    post_march("trunk", filled)
    post_steady(30, [("taps-2", 400_000), ("taps-1", 50_000)])
    post_evenly("/tanks/tower/readings", "level_mm", "2026-03-01T00:00", 24h, [1_000; 31])
    expect month_rows() == ["east doubtful 1000000 1000000", "station balanced 0 0"]
  })
}

test "zones that were merged on some days have a row of their own for those" {
  since_march(line_camp(), () => {
    post_steady(10, [("bore", 65_000), ("trunk", 60_000), ("taps", 60_000)])
    report_fault("trunk", march(9), march(10))
    expect rows(period())[1] == "east+station unknown 10000 6500"

    report_fault("trunk", march(8), march(10))
    reply = period()
    expect rows(reply)
      == ["station loss 35000 22750", "east+station loss 15000 9750", "east balanced 0 21000"]
    expect [0, 1, 2].map(row => day_counts(reply, row)) == ["7 0 0 0", "3 0 0 0", "7 0 0 0"]
    expect reply.int_at("areas.1.inflow_liters") == 195_000
  })
}

test "losses add up though sound days part them, and a row names the idle meters of its loss days" {
  since_march(line_camp(), () => {
    post_march("bore", List.filled_by(10, at => if at + 1 is 3 | 6 | 9 { 60_000 } else { 90_000 }))
    post_march("trunk", [60_000; 10])
    post_march("taps", List.filled_by(10, at => if at + 1 is 4 | 5 { 0 } else { 60_000 }))

    reply = period()
    expect rows(reply) == ["station loss 210000 40500", "east loss 120000 30000"]
    expect [0, 1].map(row => day_counts(reply, row)) == ["3 7 0 0", "8 2 0 0"]
    expect [0, 1].map(row => reply.json_at("areas.{row}.idle_meters")) == ["[]", `["taps"]`]
    expect suspects(reply) == ["[]", "[]"]
  })
}

// The ids of a report's districts, in its order.
fn district_ids(reply: Reply) -> List<Text> {
  List.filled_by(reply.int_at("districts.size"), at => reply.text_at("districts.{at}.id"))
}

test "a district's days each go by their own network, and only measured ones are averaged" {
  since_march(line_camp(), () => {
    post_march("bore", [60_000, 100_000, 60_000, 60_000, 75_000])
    post_march("trunk", [60_000, 100_000, 60_000, 60_000, 60_000])
    post_march("taps", [60_000, 100_000, 60_000, 90_000, 60_000])

    report_fault("taps", march(3), march(3))
    var grown = line_camp()
    grown.districts = [
      District { id: "d0", population: 100 },
      District { id: "d1", population: 3000 },
    ]
    put_network(march(5), grown)
    post_truck("t-1", "station", "d1", 15_000, march(5), loaded_on: march(5))

    reply = period(1, 5)
    expect district_ids(reply) == ["d1", "d0"]
    expect reply.int_at("camp.supply_liters") == 355_000
    expect reply.json_at("districts.0")
      == json.object()
        .put("id", "d1")
        .put("piped_liters", 310_000)
        .put("trucked_liters", 15_000)
        .put("doubtful_liters", 30_000)
        .put("days_met", 1)
        .put("days_below", 2)
        .put("days_unknown", 2)
        .put("shortfall_liters", 40_000)
        .put("days_measured", 3)
        .put("liters_per_person", 33.5)
        .finish()

    fields = ["days_below", "shortfall_liters", "days_measured", "liters_per_person"]
    expect figures(reply, "districts.1", fields) == "1 3500 1 0.0"

    unmeasured = period(3, 4)
    expect district_ids(unmeasured) == ["d1"]
    expect unmeasured.int_at("districts.0.shortfall_liters") == 0
    expect not unmeasured.contains("liters_per_person")
  })
}

test "a day that's short even with its doubtful liters lacks only what they leave" {
  since_march(line_camp(), () => {
    post_steady(1, [("bore", 40_000), ("trunk", 40_000), ("taps", 60_000)])
    fields = ["doubtful_liters", "days_below", "shortfall_liters", "days_measured"]
    expect figures(period(1, 1), "districts.0", fields) == "20000 1 10000 0"
  })
}

test "districts go by their days below target, then their unknown days, then their ids" {
  var camp = line_camp()
  camp.districts =
    ["met-2", "met-10", "silent", "d1"].map(id => District { id: Id(id), population: 1 })
  camp.meters =
    ["met-2", "met-10", "silent"].map(id => Meter { id: Id(id), from: "well", to: Id(id) })
  since_march(camp, () => {
    post_steady(10, [("met-2", 60_000), ("met-10", 60_000)])
    expect district_ids(period()) == ["d1", "silent", "met-10", "met-2"]
  })
}

test "a load that's on the road as a period ends isn't lost, and hasn't arrived" {
  since_march(line_camp(), () => {
    post_march("bore", List.filled(9, 60_000) + [68_000, 60_000])
    post_steady(11, [("trunk", 60_000), ("taps", 60_000)])
    post_truck("t-1", "station", "d1", 8_000, march(11), loaded_on: march(10))

    fields = ["supply_liters", "on_trucks_change_liters", "unexplained_liters"]
    expect figures(period(1, 10), "camp", fields) == "608000 8000 0"
    expect period(1, 10).int_at("districts.0.trucked_liters") == 0
    expect figures(period(1, 11), "camp", fields) == "668000 0 0"
    expect figures(period(1, 11), "districts.0", ["trucked_liters", "shortfall_liters"])
      == "8000 102000"
  })
}

test "a period has 1 to 366 days that have ended, and a network on the first" {
  since_march(line_camp(), () => {
    scenarios.wait(48h)  // It's now day 368.
    omar = key_holder(`{"name":"omar","role":"coordinator"}`)
    expect omar.get("/period?from={march(1)}&to={march(1)}").int_at("camp.days_incomplete") == 1
    expect period(1, 366).int_at("camp.days_incomplete") == 366
    expect period(2, 367, "&percent=100").status() == 200
    expect period(0, 10).status() == 404

    refused = [
      ("to={march(10)}", "from"),
      ("from=&to={march(10)}", "from"),
      ("from=2026-02-30&to={march(10)}", "from"),
      ("from={march(2)}&to={march(1)}", "from"),
      ("from={march(1)}&to={march(367)}", "from"),
      ("from={march(1)}", "to"),
      ("from={march(360)}&to={march(368)}", "to"),
      ("from={march(1)}&to=2999-12-31", "to"),
      ("from=2999-12-31&to=2999-01-01", "to"),
      ("from={march(1)}&to={march(10)}&percent=101", "percent"),
      ("from={march(1)}&to={march(10)}&percent=-1", "percent"),
      ("from={march(1)}&to={march(10)}&percent=2.5", "percent"),
      ("from={march(1)}&to={march(10)}&percent=", "percent"),
    ]

    for (query, field) in refused {
      reply = omar.get("/period?{query}")
      expect (reply.status(), reply.text_at("field")) == (400, field)
    }
  })
}
