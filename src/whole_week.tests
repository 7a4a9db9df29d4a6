// Posts a made-up week to the server, and compares its replies with what really happened. Nothing
// here calls the program's rules. A difference is expected to be the water that leaked, plus what
// failed sensors missed, and isn't worked out from the other figures.
import json
import server/scenarios { power_loss, start }
import ./districts { Tenths }
import ./fixtures { march }
import ./made_up_camp { Camp, Pipe, Sensor, day_count, zone_ids }
import ./plain_losses { plain_runs }
import ./scenes { engineer, since_march }

with scenarios

// Readings are taken on both sides of midnight, so a fault reaches the days next to it.
fn Sensor.failure(self, day: Int) -> Text? {
  if day == @faulty_day { return "reported_faulty" }
  if day <= @silent_midnight <= day + 1 { return "silent" }

  if (day - @faulty_day).abs() == 1 { "reported_faulty" } else { none }
}

fn Sensor.works(self, day: Int) -> Bool { @failure(day) is none }

// An area is the letters of its zones, such as "ac".
fn holds(area: Str, place: Str) -> Bool { place.size == 1 and area.contains(place) }

fn zones_in(area: Str) -> List<Text> { zone_ids.filter(zone => holds(area, zone)) }

// Each zone's area is the smallest set of zones that no failed meter joins to another zone.
fn Camp.areas(self, day: Int) -> List<Text> {
  failed = @pipes.filter(
    pipe => zone_ids.has(pipe.from) and zone_ids.has(pipe.to) and not pipe.meter.works(day)
  )
  var found = List<Text>()
  for area in ["a", "b", "c", "ab", "ac", "bc", "abc"] {
    is_apart = failed.all(pipe => holds(area, pipe.from) == holds(area, pipe.to))
    if is_apart and zones_in(area).all(zone => not holds(found.join(""), zone)) { found.push(area) }
  }

  found.sorted()
}

data Account {
  inflow: Int = 0,
  outflow: Int = 0,
  storage_change: Int = 0,
  missing: Int = 0,
  is_complete: Bool = true,
}

fn Camp.account(self, area: Str, day: Int) -> Account {
  var account = Account {}
  for pipe in @pipes {
    is_inward = holds(area, pipe.to)
    if is_inward == holds(area, pipe.from) { continue }

    liters = pipe.daily[day]
    if not pipe.meter.works(day) {
      account.is_complete = false
      account.missing += if is_inward { -liters } else { liters }
    } else if is_inward {
      account.inflow += liters
    } else {
      account.outflow += liters
    }
  }

  for load in @loads {
    leaves = holds(area, load.from) and load.loaded_on == day
    arrives = holds(area, load.to) and load.delivered_on == day
    if load.is_void or leaves == arrives { continue }

    if arrives { account.inflow += load.liters } else { account.outflow += load.liters }
  }

  for zone in @zones {
    if not holds(area, zone.id) { continue }

    account.missing += zone.daily_leak[day]
    rise = @contents(zone, day + 1) - @contents(zone, day)
    if zone.tank.works(day) {
      account.storage_change += rise
    } else {
      account.is_complete = false
      account.missing += rise
    }
  }

  account
}

fn Account.water(self) -> Int { @inflow - min(@storage_change, 0) }

fn Camp.verdict(self, account: Account) -> Text {
  if not account.is_complete { return "unknown" }

  is_large =
    account.missing > @rule.liters and account.missing * 100 > account.water() * @rule.percent
  if is_large { "loss" } else { "balanced" }
}

fn Camp.is_dry(self, account: Account) -> Bool {
  @verdict(account) == "balanced" and account.water() <= @rule.liters
}

fn Camp.counted(self, day: Int, is_wanted: fn(Pipe) -> Bool) -> Int {
  @pipes.sum(pipe => if is_wanted(pipe) and pipe.meter.works(day) { pipe.daily[day] } else { 0 })
}

fn Camp.supply(self, day: Int) -> Int {
  @counted(day, pipe => pipe.from == "well")
    + @trucked(load => load.from == "well" and load.loaded_on == day)
}

fn Camp.received(self, place: Str, day: Int) -> Int {
  @counted(day, pipe => pipe.to == place)
    + @trucked(load => load.to == place and load.delivered_on == day)
}

fn Camp.on_trucks(self, day: Int) -> Int {
  @trucked(load => load.loaded_on < day <= load.delivered_on)
}

fn Camp.check_balance(self, day: Int) {
  reply = engineer().get("/balance?date={march(day + 1)}")
  whole = @account("abc", day)
  bypasses = @pipes.filter(pipe => pipe.from == "well" and not zone_ids.has(pipe.to))
  expect reply.json_at("camp")
    == json.object()
      .put("supply_liters", @supply(day))
      .put("to_districts_liters", @received("d1", day) + @received("d2", day))
      .put("to_outlets_liters", @received("hospital", day))
      .put("on_trucks_change_liters", @on_trucks(day + 1) - @on_trucks(day))
      .put("storage_change_liters", whole.storage_change)
      .put("unexplained_liters", whole.missing)
      .put("is_complete", whole.is_complete and bypasses.all(pipe => pipe.meter.works(day)))
      .finish()

  expect reply.json_at("areas") == json_list(@areas(day).map(area => {
    account = @account(area, day)
    json.object()
      .put("zones", zones_in(area))
      .put("inflow_liters", account.inflow)
      .put("outflow_liters", account.outflow)
      .put("storage_change_liters", account.storage_change)
      .put("unexplained_liters", account.missing)
      .put("verdict", @verdict(account))
      .finish()
  }))

  expect reply.json_at("meters")
    == json_list(@pipes.map(pipe => pipe.meter.view(day, [("liters", pipe.daily[day])])))
  expect reply.json_at("tanks") == json_list(@zones.map(zone => {
    (opening, closing) = (@contents(zone, day), @contents(zone, day + 1))
    zone.tank.view(day, [("opening_liters", opening), ("closing_liters", closing)])
  }))
}

fn Sensor.view(self, day: Int, figures: [(Str, Int)]) -> Text {
  var view = json.object().put("id", @id)
  if @failure(day) is some(why) { return view.put("failure", why).finish() }

  for (name, liters) in figures { view = view.put(name, liters) }
  view.finish()
}

fn json_list(items: [Text]) -> Text { "[{items.join(",")}]" }

// Spells a day as plain_losses.tests reads it.
fn Camp.spelled(self, day: Int) -> Text {
  words = @areas(day).map(area => {
    account = @account(area, day)
    area + match @verdict(account)[..] {
      "unknown" => "?"
      "loss" => "!"
      _ if @is_dry(account) => "_"
      else => if account.missing > 0 { "~" } else { "=" }
    }
  })

  words.join(" ")
}

fn Camp.verdict_at(self, place: Str, day: Int) -> Text? {
  @verdict(@account(try @areas(day).first_where(area => holds(area, place)), day))
}

// Here no meter is idle and no judged area has water to spare, so only an unknown one leaves a
// meter unchecked.
fn Camp.unchecked_meters(self, zones: Str, day: Int) -> List<Text> {
  @pipes.filter_map(pipe => {
    is_unchecked = [(pipe.from, pipe.to), (pipe.to, pipe.from)].any(((inside, outside)) => {
      holds(zones, inside)
        and not holds(zones, outside)
        and @verdict_at(inside, day) == "loss"
        and @verdict_at(outside, day) == "unknown"
    })

    if is_unchecked and pipe.meter.works(day) { some(copy pipe.meter.id) } else { none }
  })
}

fn Camp.check_losses(self, day: Int, period: Int) {
  reply = engineer().get("/losses?date={march(day + 1)}&days={period}")
  history = List.filled_by(min(period, day + 1), age => @spelled(day - age))
  views = plain_runs(history, @rule.days).map(run => {
    days = run.losses.map(loss => day - loss.age).sorted()
    liters = run.losses.sum(loss => @account(loss.zones, day - loss.age).missing)
    view = json.object()
      .put("zones", zones_in(run.zones))
      .put("days_with_loss", run.day_count())
      .put("first_day", march(days[0] + 1))
      .put("last_day", march(days[days.size - 1] + 1))
      .put("unexplained_liters", liters)
      .put("idle_meters", List<Text>())
      .put("unchecked_meters", @unchecked_meters(run.zones, days[days.size - 1]))
    (liters, view.finish())
  })

  largest_first = views.sorted_by(((liters, _)) => -liters).map(((_, view)) => copy view)
  expect reply.json_at("losses") == json_list(largest_first)

  unjudged = @areas(day).filter(area => {
    account = @account(area, day)
    not account.is_complete or @is_dry(account)
  })

  expect reply.json_at("unjudged_zones") == json.encode(unjudged.flat_map(area => zones_in(area)))
}

// shortfalls.tests has the standings and their runs.
fn Camp.check_districts(self, day: Int) {
  report = json.parse(engineer().get("/districts?date={march(day + 1)}").body)
  expect report.at("districts").items().count() == 2
  for view in report.at("districts").items() {
    id = view.at("id").text()
    piped = @counted(day, pipe => pipe.to == id)
    expect view.at("piped_liters").int() == piped
    expect view.at("trucked_liters").int() == @received(id, day) - piped

    has_share = @supply(day) > 0
      and @pipes.all(pipe => pipe.meter.works(day) or (pipe.to != id and pipe.from != "well"))
    share = view.at("percent_of_supply")
    expect (share.opt_float() is not none) == has_share
    if not has_share { continue }

    // It's the nearest tenth of a percent.
    error = share.decode<Tenths>().units * @supply(day) - 1_000 * @received(id, day)
    expect 2 * error.abs() <= @supply(day)
  }
}

test "the reports on a made-up week say what really happened" (seed: u64) {
  set_time_limit(120s)
  camp = Camp.draw(seed)
  since_march(camp.network(), () => {
    camp.post()
    power_loss()
    start([])
    for day in 0..day_count {
      camp.check_balance(day)
      camp.check_districts(day)
      for period in [3, 30] { camp.check_losses(day, period) }
    }
  })
}
