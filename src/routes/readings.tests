import tasks
import server/scenarios { Reply, TestClient, power_loss, start }
import /src/fixtures { direct_camp, moment }
import /src/scenes { engineer, key_holder, post_daily_flows, since_march, with_small_camp }

with scenarios

// Each pair is a count of seconds into 2027-02-10, and a total.
fn post_bore(totals: [(Int, Int)], client: TestClient = engineer()) -> Reply {
  readings = totals.map(((seconds, total_liters)) => {
    Total { at: moment("2027-02-10T00:00") + 1s * seconds, total_liters }
  })

  client.post("/meters/bore/readings", json.encode(Totals { readings }))
}

fn stored_totals() -> List<Int> {
  reply = engineer().get("/meters/bore/readings?date=2027-02-10")
  json.decode<Totals>(reply.body).readings.map(total => Int(total.total_liters))
}

test "readings may come late, out of order or twice, and outlast a power failure" {
  with_small_camp(() => {
    expect post_bore([(120, 30), (0, 10)]).body == `{"added":2,"repeated":0}`
    expect post_bore([(60, 20), (120, 30), (-1, 5)]).body == `{"added":2,"repeated":1}`
    power_loss()
    start([])
    expect stored_totals() == [10, 20, 30]
  })
}

test "a conflict refuses the whole batch, until an engineer removes the wrong reading" {
  with_small_camp(() => {
    expect post_bore([(0, 99)]).status() == 200
    expect post_bore([(60, 20), (0, 10)]).text_at("error") == "conflicting_reading"
    expect stored_totals() == [99]

    expect engineer().delete("/meters/bore/readings/2027-02-10T00:00:00+03:00").status() == 204
    expect engineer().delete("/meters/bore/readings/2027-02-10T00:00:00+03:00").status() == 404
    expect post_bore([(60, 20), (0, 10)]).status() == 200
    expect stored_totals() == [10, 20]
  })
}

test "a removed reading comes back if it's sent again" {
  since_march(direct_camp(), () => {
    (first, last) = (moment("2026-03-01T00:00"), moment("2026-03-02T00:00"))
    readings = [Total { at: first, total_liters: 0 }, Total { at: last, total_liters: 600_000 }]
    batch = json.encode(Totals { readings })
    expect engineer().post("/meters/taps/readings", batch).status() == 200
    expect engineer().delete("/meters/taps/readings/{last}").status() == 204
    expect engineer().get("/districts?date=2026-03-01").text_at("districts.0.standing") == "unknown"

    expect engineer().post("/meters/taps/readings", batch).body == `{"added":1,"repeated":1}`
    report = engineer().get("/districts?date=2026-03-01")
    expect report.text_at("districts.0.standing") == "met"
    expect report.int_at("districts.0.piped_liters") == 600_000
  })
}

test "a reading needs a known sensor and a believable clock" {
  with_small_camp(() => {
    expect engineer().post("/meters/other/readings", `{"readings":[]}`).status() == 404
    expect engineer().post("/meters/tower/readings", `{"readings":[]}`).status() == 404
    for at in ["2027-03-01T13:00:00+03:00", "1970-01-01T00:00:00Z", "9999-12-31T23:59:59Z"] {
      level = Level { at: time.parse(at) else panic("not a time"), level_mm: 5 }
      reply = engineer().post("/tanks/tower/readings", json.encode(Levels { readings: [level] }))
      expect reply.text_at("error") == "wrong_clock"
    }
  })
}

test "a total has to fit on a meter's dial" {
  with_small_camp(() => {
    for (total, status) in [(-1, 400), (1_000_000_000_001, 400), (1_000_000_000_000, 200)] {
      batch = `{"readings":[{"at":"2027-02-10T05:00:00Z","total_liters":` + "{total}}]}"
      expect engineer().post("/meters/bore/readings", batch).status() == status
    }
  })
}

test "a sensor's key posts only for the sensors that it names" {
  with_small_camp(() => {
    logger = key_holder(`{"name":"logger","role":"sensor","sensors":["bore","tower"]}`)
    level = `{"readings":[{"at":"2027-02-10T05:00:00Z","level_mm":7}]}`
    expect post_bore([(0, 1)], logger).status() == 200
    expect logger.post("/tanks/tower/readings", level).status() == 200
    expect engineer().get("/tanks/tower/readings?date=2027-02-10").int_at("readings.0.level_mm")
      == 7

    expect logger.post("/meters/trunk/readings", `{"readings":[]}`).status() == 403
    expect post_bore([], key_holder(`{"name":"bore","role":"coordinator"}`)).status() == 403
  })
}

test "a day's readings have a quota" {
  with_small_camp(() => {
    expect post_bore(List.filled_by(3_000, at => (at, at))).status() == 200
    expect post_bore([(3_000, 3_000)]).text_at("error") == "too_many_readings"
    expect post_bore(List.filled_by(5_001, at => (at * 60, at))).status() == 413
  })
}

test "a small batch can't make the server rewrite any number of full days" {
  set_time_limit(120s)
  with_small_camp(() => {
    day = 86_400
    for age in 0..35 {
      expect post_bore(List.filled_by(2_880, at => (at * 30 - age * day, 0))).status() == 200
    }

    // Repeats cost as much as new readings do.
    for second in [0, 1] {
      expect post_bore(List.filled_by(35, age => (second - age * day, 0))).status() == 413
    }

    // A logger can still fill a gap in each day of a month, and a logbook fits in the largest
    // batch.
    expect post_bore(List.filled_by(31, age => (1 - age * day, 0))).int_at("added") == 31
    expect post_bore(List.filled_by(5_000, age => (-(35 + age) * day, 0))).int_at("added") == 5_000
  })
}

test "batches that arrive together are all kept" {
  with_small_camp(() => {
    added = simulate(only: [], () => {
      tasks.map_index(3, at => post_bore([(at, at), (9, 9)]).int_at("added"))
    })

    expect added.sum() == 4
    expect stored_totals() == [0, 1, 2, 9]
  })
}

test "a total that fell during a long silence fails its meter, until that reading is removed" {
  with_small_camp(() => {
    day = 86_400
    far = each([(-9 * day, 5_000), (-5 * day, 5_000)], [(9 * day, 0), (5 * day, 0)])
    expect post_bore([(0, 100), (day, 900), far[0], far[1]]).status() == 200

    // The meter that's stored next to this one has a lower total, which is no fall.
    post_daily_flows("taps-1", [0])
    for (seconds, _) in far.reversed() {
      expect bore_on_the_tenth() == `{"id":"bore","failure":"ran_backward"}`
      at = moment("2027-02-10T00:00") + 1s * seconds
      expect engineer().delete("/meters/bore/readings/{at}").status() == 204
    }

    expect bore_on_the_tenth() == `{"id":"bore","liters":800}`
  })
}

fn bore_on_the_tenth() -> Text {
  engineer().get("/balance?date=2027-02-10").json_at("meters.0")
}

test "whatever fails, a batch that spans days is saved whole or not at all, and kept if accepted" {
  with_small_camp(() => {
    batch = [(-1, 5), (0, 10), (86_400, 20)]
    first = simulate(() => post_bore(batch))
    repeated = post_bore(batch).int_at("repeated")
    expect repeated == 3 or (repeated == 0 and first.end is not :status(200))
    expect stored_totals() == [10]
  })
}

// Three sensors, and four moments at the ends of 2027-02-10, so that drawn steps often meet.
table Poster | path: Str                | field: Str {
  bore       | "/meters/bore/readings"  | "total_liters"
  trunk      | "/meters/trunk/readings" | "total_liters"
  tower      | "/tanks/tower/readings"  | "level_mm"
}

table Instant | day: Str     | clock: Str {
  eve         | "2027-02-09" | "23:59"
  first       | "2027-02-10" | "00:00"
  last        | "2027-02-10" | "23:59"
  morrow      | "2027-02-11" | "00:00"
}

fn Instant.at(self) -> Moment { moment("{@day}T{@clock}") }

type Value = Int where 0 <= it <= 1
type Batch = List<(Instant, Value)> where it.size <= 3
type Step = post(Poster, Batch) | remove(Poster, Instant) | cut_power
type Steps = List<Step> where it.size <= 12
type Kept = Map<(Poster, Instant), Value>

fn body_of(poster: Poster, batch: [(Instant, Value)]) -> Text {
  readings = batch.map(
    ((instant, value)) => json.object().put("at", instant.at()).put(poster.field, value).finish()
  )
  `{"readings":[` + readings.join(",") + "]}"
}

fn take_step(edit kept: Kept, step: Step) {
  match step {
    :post(poster, batch) => {
      reply = engineer().post(poster.path, body_of(poster, batch))
      var after = copy kept
      for (instant, value) in batch {
        if after.get_or_insert((poster, instant), value) != value {
          expect reply.status() == 409
          return
        }
      }

      added = after.size - kept.size
      expect (reply.int_at("added"), reply.int_at("repeated")) == (added, batch.size - added)
      kept = after
    }
    :remove(poster, instant) => {
      status = engineer().delete("{poster.path}/{instant.at()}").status()
      expect status == if kept.swap_remove((poster, instant)) is none { 404 } else { 204 }
    }
    :cut_power => {
      power_loss()
      start([])
    }
  }
}

test "the stored readings are those of a plain map" (steps: Steps) {
  set_time_limit(120s)
  with_small_camp(() => {
    var kept: Kept = Map()
    for step in steps { take_step(edit kept, step) }
    for poster in Poster.all {
      for day in ["2027-02-09", "2027-02-10", "2027-02-11"] {
        of_day = Instant.all
          .filter(instant => instant.day == day)
          .filter_map(instant => kept.get((poster, instant)).map(value => (instant, value)))
        expect engineer().get("{poster.path}?date={day}").body == body_of(poster, of_day)
      }
    }
  })
}
