// Scenes for what /districts says that each district still needed. Day 1 is 2026-03-01.
import json
import server/scenarios { Reply }
import /src/fixtures { march }
import /src/network { District, Meter, Network }
import /src/scenes { engineer, post_steady, post_truck, put_network, report_fault, since_march }

with scenarios

//   well --bore--> station --taps-1--> d1, whose target is 70,000 liters a day
//                     '------taps-2--> d2, whose target is 20,000
fn camp() -> Network {
  Network {
    sources: ["well"],
    zones: ["station"],
    districts: [
      District { id: "d1", population: 2_000 },
      District { id: "d2", population: 1_000, target_liters_per_person: 20 },
    ],
    meters: [
      Meter { id: "bore", from: "well", to: "station" },
      Meter { id: "taps-1", from: "station", to: "d1" },
      Meter { id: "taps-2", from: "station", to: "d2" },
    ],
  }
}

// Posts the same counts for days 1 and 2. The overcount is what the taps count beyond the bore.
fn post_counts(taps_1: Int = 60_000, taps_2: Int = 20_000, overcount: Int = 0) {
  post_steady(2, [("bore", taps_1 + taps_2 - overcount), ("taps-1", taps_1), ("taps-2", taps_2)])
}

fn report(day: Int = 1, query: Str = "") -> Reply {
  engineer().get("/districts?date={march(day)}{query}")
}

// Shows a field that's left out as "?".
fn figure(view: json.Node, field: Str) -> Text {
  if view.at(field).opt_int() is some(number) { "{number}" } else { "?" }
}

// Each district's needed liters and loads, by id, and then the camp's order.
fn needs(day: Int = 1, query: Str = "") -> Text {
  reply = json.parse(report(day, query).body)
  lines = reply.at("districts").items().map(view => {
    "{view.at("id").text()} {figure(view, "needed_liters")} {figure(view, "needed_loads")}"
  })

  left_out = if reply.at("districts_unknown").opt_int() is some(count) {
    " without {count}"
  } else {
    ""
  }

  "{lines.sorted().join(", ")}, camp {reply.at("needed_loads").int()}{left_out}"
}

test "a district needs what its liters leave of its target" {
  since_march(camp(), () => {
    post_counts()
    expect needs() == "d1 10000 2, d2 0 0, camp 2"
  })
}

test "loads are rounded up, and a truck holds 1 to 100,000 liters" {
  since_march(camp(), () => {
    post_counts()
    for (size, loads) in [(10_000, 1), (9_999, 2), (1, 10_000), (100_000, 1)] {
      expect needs(query: "&truck_liters={size}") == "d1 10000 {loads}, d2 0 0, camp {loads}"
    }

    for size in ["0", "100001", "-1", "2.5", "big", ""] {
      reply = report(query: "&truck_liters={size}")
      expect reply.status() == 400 and reply.text_at("field") == "truck_liters"
    }

    stray = engineer().get("/balance?truck_liters=big")
    expect stray.status() == 400 and stray.text_at("field") == "truck_liters"
  })
}

test "a truck holds 8,000 liters unless another size is given" {
  since_march(camp(), () => {
    post_counts(62_000, 11_999)
    expect needs() == "d1 8000 1, d2 8001 2, camp 3"
  })
}

test "each district that's one liter short needs a load of its own" {
  since_march(camp(), () => {
    post_counts(69_999, 19_999)
    expect needs() == "d1 1 1, d2 1 1, camp 2"
  })
}

test "one district's spare water doesn't help another" {
  since_march(camp(), () => {
    post_counts(taps_2: 50_000)
    expect needs() == "d1 10000 2, d2 0 0, camp 2"
  })
}

test "a load lessens the need of the day that it arrives, unless it's void" {
  since_march(camp(), () => {
    post_counts()
    post_truck("same-day", "well", "d1", 8_000, march(1))
    expect needs() == "d1 2000 1, d2 0 0, camp 1"
    expect engineer().delete("/deliveries/same-day").status() == 204
    expect needs() == "d1 10000 2, d2 0 0, camp 2"

    post_truck("overnight", "well", "d1", 8_000, march(2), loaded_on: march(1))
    expect needs(day: 1) == "d1 10000 2, d2 0 0, camp 2"
    expect needs(day: 2) == "d1 2000 1, d2 0 0, camp 1"
  })
}

test "each day's need goes by its own districts and populations" {
  var grown = camp()
  grown.districts[0].population = 3_000
  grown.districts.push(District { id: "d3", population: 100 })
  since_march(camp(), () => {
    post_counts()
    put_network(march(2), grown)
    expect needs(day: 2) == "d1 45000 6, d2 0 0, d3 3500 1, camp 7"
    expect needs(day: 1) == "d1 10000 2, d2 0 0, camp 2"
  })
}

test "the largest need is counted in the smallest loads" {
  districts = List.filled_by(200, at => {
    District { id: "d{at}", population: 10_000_000, target_liters_per_person: 10_000 }
  })

  since_march(Network { sources: [], zones: [], districts, meters: [] }, () => {
    expect report(query: "&truck_liters=1").int_at("needed_loads") == 20_000_000_000_000
  })
}

test "a failed meter leaves a district's need untold, unless the rest was enough" {
  since_march(camp(), () => {
    post_counts(taps_2: 19_000)
    expect needs(day: 3) == "d1 ? ?, d2 ? ?, camp 0 without 2"

    report_fault("taps-1", march(1), last_day: none)
    post_truck("nearly", "well", "d1", 69_999, march(1))
    expect needs() == "d1 ? ?, d2 1000 1, camp 1 without 1"
    post_truck("enough", "well", "d1", 1, march(1))
    expect needs() == "d1 0 0, d2 1000 1, camp 1"
  })
}

test "doubtful liters never bring a district's need down to nothing" {
  since_march(camp(), () => {
    post_counts(taps_2: 40_000, overcount: 20_000)
    expect report().int_at("districts.0.doubtful_liters") == 20_000
    expect needs() == "d1 10000 2, d2 0 0, camp 2"

    post_truck("as-counted", "well", "d1", 10_000, march(1))
    expect needs() == "d1 ? ?, d2 0 0, camp 0 without 1"
    post_truck("for-the-doubt", "well", "d1", 20_000, march(1))
    expect needs() == "d1 0 0, d2 0 0, camp 0"
  })
}
