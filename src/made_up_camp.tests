// Makes up a week of what really happened in a camp, and posts what its sensors and drivers would
// have. Every meter that works is right, and none is idle, so the cross-check has nothing to find.
import json
import random { Rng }
import ./fixtures { march, moment }
import ./network { District, LossRule, Mark, Meter, Network, Tank }
import ./scenes { engineer, report_fault }

// A `day` here is a position in a week's lists, so its date is `march(day + 1)`.
pub const day_count = 7
pub const zone_ids: List<Text> = ["a", "b", "c"]

fn midnight(day: Int) -> Moment { moment("2026-03-01T00:00") + 24h * day }

// A sensor may post nothing around the start of one day, and be reported faulty for one.
pub data Sensor { id: Text, silent_midnight: Int, faulty_day: Int }

pub data Pipe { meter: Sensor, from: Text, to: Text, daily: List<Int> }
pub data Zone { id: Text, tank: Sensor, daily_leak: List<Int> }

pub data Load {
  from: Text,
  to: Text,
  liters: Int,
  loaded_on: Int,
  delivered_on: Int,
  is_void: Bool,
}

pub data Camp { zones: List<Zone>, pipes: List<Pipe>, loads: List<Load>, rule: LossRule }

// Amounts are in tens of liters, since a tank's millimeter holds ten.
fn draw_liters(edit rng: Rng) -> Int { 10 * (1 + rng.below(100)) }

// Most of the days that are drawn are past the week's end, and the more so the higher `rarity` is.
fn draw_sensor(edit rng: Rng, id: Str, rarity: Int) -> Sensor {
  span = day_count * rarity
  Sensor { id, silent_midnight: rng.below(span), faulty_day: rng.below(span * 2) }
}

fn draw_route(edit rng: Rng) -> (Text, Text) {
  (["well", "a", "b", "c"][rng.below(4)], ["a", "b", "c", "d1", "d2", "hospital"][rng.below(6)])
}

pub fn Camp.draw(seed: u64) -> Camp {
  var rng = random.new(seed)
  rule = LossRule { percent: rng.below(30), liters: 10 * rng.below(30), days: 1 + rng.below(3) }
  var camp = Camp { zones: [], pipes: [], loads: [], rule }
  for id in zone_ids {
    daily_leak =
      List.filled_by(day_count, _ => if rng.below(5) == 0 { 0 } else { draw_liters(edit rng) })
    camp.zones.push(Zone { id, tank: draw_sensor(edit rng, "tank-{id}", rarity: 8), daily_leak })
  }

  var routes: List<(Text, Text)> = [("well", "a"), ("a", "b"), ("b", "c"), ("c", "d1")]
  for _ in 0..rng.below(6) { routes.push(draw_route(edit rng)) }
  for at, (from, to) in routes {
    if from == to { continue }

    rarity = if zone_ids.has(from) and zone_ids.has(to) { 2 } else { 6 }
    daily = List.filled_by(day_count, _ => draw_liters(edit rng))
    camp.pipes.push(Pipe { meter: draw_sensor(edit rng, "meter-{at}", rarity), from, to, daily })
  }

  for _ in 0..rng.below(16) {
    (from, to) = draw_route(edit rng)
    loaded_on = rng.below(day_count)
    delivered_on = loaded_on + [0, 0, 1, 2][rng.below(4)]
    liters = draw_liters(edit rng)
    camp.loads.push(Load { from, to, liters, loaded_on, delivered_on, is_void: rng.below(5) == 0 })
  }

  camp
}

// The liters of the loads that really went, among those that are asked for.
pub fn Camp.trucked(self, is_wanted: fn(Load) -> Bool) -> Int {
  @loads.sum(load => if is_wanted(load) and not load.is_void { load.liters } else { 0 })
}

// What a zone's tank held as a day began. It takes up whatever the zone doesn't pass on or leak.
pub fn Camp.contents(self, zone: Zone, day: Int) -> Int {
  5_000_000
    + @pipes.filter(pipe => pipe.to == zone.id).sum(pipe => pipe.daily[..day].sum())
    - @pipes.filter(pipe => pipe.from == zone.id).sum(pipe => pipe.daily[..day].sum())
    + @trucked(load => load.to == zone.id and load.delivered_on < day)
    - @trucked(load => load.from == zone.id and load.loaded_on < day)
    - zone.daily_leak[..day].sum()
}

pub fn Camp.network(self) -> Network {
  calibration = [Mark { level_mm: 0, liters: 0 }, Mark { level_mm: 1_000_000, liters: 10_000_000 }]
  Network {
    sources: ["well"],
    zones: ["a", "b", "c"],
    districts: [
      District { id: "d1", population: 25 },
      District { id: "d2", population: 20, target_liters_per_person: 20 },
    ],
    outlets: ["hospital"],
    meters: @pipes.map(pipe => Meter { id: pipe.meter.id, from: pipe.from, to: pipe.to }),
    tanks: @zones.map(zone => Tank { id: zone.tank.id, zone: zone.id, calibration }),
    loss_rule: @rule,
  }
}

// Everything is sent twice, as it would be if replies were lost.
pub fn Camp.post(self) {
  for is_repeat in [false, true] {
    for pipe in @pipes {
      pipe.meter.post("meters", "total_liters", day => 99 + pipe.daily[..day].sum())
    }

    for zone in @zones {
      zone.tank.post("tanks", "level_mm", day => @contents(zone, day) / 10)
    }

    for at, load in @loads { load.post("t-{at}", is_repeat) }
  }
}

// It's read two hours before each midnight and one hour after, and sends the latest first.
fn Sensor.post(self, kind: Str, field: Str, value_at: fn(Int) -> Int) {
  var readings = List<Text>()
  for day in reverse 0..day_count + 1 {
    if day == @silent_midnight { continue }

    for hours in [1, -2] {
      reading =
        json.object().put("at", midnight(day) + 1h * hours).put(field, value_at(day) + hours)
      readings.push(reading.finish())
    }
  }

  body = `{"readings":[` + readings.join(",") + "]}"
  expect engineer().post("/{kind}/{@id}/readings", body).status() == 200
  if @faulty_day <= day_count {
    report_fault(@id, march(@faulty_day + 1), march(@faulty_day + 1))
  }
}

// A trip starts in the first moment of one day, and ends in the last of the same day or a later
// one.
fn Load.post(self, ticket: Str, is_repeat: Bool) {
  body = json.object()
    .put("ticket", ticket)
    .put("truck", "blue")
    .put("from", @from)
    .put("to", @to)
    .put("liters", @liters)
    .put("loaded_at", midnight(@loaded_on))
    .put("delivered_at", midnight(@delivered_on + 1) - 1ms)
  expect engineer().post("/deliveries", body.finish()).status() == if is_repeat { 200 } else { 201 }
  if @is_void and not is_repeat {
    expect engineer().delete("/deliveries/{ticket}").status() == 204
  }
}
