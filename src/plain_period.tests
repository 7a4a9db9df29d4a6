// A plain version of /period. It adds up the daily replies as a coordinator would by hand, and
// calls none of the program's rules.
import json { Json }
import time
import ./districts { Tenths }
import ./network { Meter, Network }
import ./scenes { engineer }

data DailyArea {
  zones: List<Text>,
  inflow_liters: Int,
  outflow_liters: Int,
  storage_change_liters: Int,
  unexplained_liters: Int,
  verdict: Text,
}

data DailyMeter { id: Text, liters: Int? }
data DailyBalance is Json { camp: json.RawJson, areas: List<DailyArea>, meters: List<DailyMeter> }

data DailyDistrict {
  id: Text,
  population: Int,
  target_liters_per_person: Int,
  piped_liters: Int,
  trucked_liters: Int,
  doubtful_liters: Int,
  is_complete: Bool,
  standing: Text,
}

data DailyDistricts is Json { districts: List<DailyDistrict> }

pub type Daily { network: Network, balance: DailyBalance, districts: List<DailyDistrict> }

pub fn Daily.fetch(date: time.Date) -> Daily {
  Daily {
    network: json.decode<Network>(engineer().get("/networks/{date}").body),
    balance: json.decode<DailyBalance>(engineer().get("/balance?date={date}").body),
    districts: json.decode<DailyDistricts>(engineer().get("/districts?date={date}").body).districts,
  }
}

pub fn plain_camp(days: [Daily]) -> Text {
  camps = days.map(day => json.parse(day.balance.camp.text()))
  var view = json.object()
  for figure in [
    "supply", "to_districts", "to_outlets", "on_trucks_change", "storage_change", "unexplained",
  ] {
    view = view.put("{figure}_liters", camps.sum(camp => camp.at("{figure}_liters").int()))
  }

  view.put("days_incomplete", camps.count(camp => not camp.at("is_complete").bool())).finish()
}

pub fn plain_districts(days: [Daily]) -> Text {
  listed = days.flat_map(day => day.districts)
  var views = List<(Int, Int, Text, Text)>()
  for id in Set.of(listed.map(each => copy each.id)) {
    own = listed.filter(each => each.id == id)
    below = own.filter(each => each.standing == "below")
    unknown = own.count(each => each.standing == "unknown")
    measured = own.filter(each => each.is_complete and each.doubtful_liters == 0)
    needed = below.sum(each => each.population * each.target_liters_per_person)
    var view = json.object()
      .put("id", id)
      .put("piped_liters", own.sum(each => each.piped_liters))
      .put("trucked_liters", own.sum(each => each.trucked_liters))
      .put("doubtful_liters", own.sum(each => each.doubtful_liters))
      .put("days_met", own.size - below.size - unknown)
      .put("days_below", below.size)
      .put("days_unknown", unknown)
      .put("shortfall_liters", needed - received(below))
      .put("days_measured", measured.size)
    if measured.size > 0 {
      tenths = 10 * received(measured) / measured.sum(each => each.population)
      view = view.put("liters_per_person", Tenths.units(tenths))
    }

    views.push((-below.size, -unknown, id, view.finish()))
  }

  "[{views.sorted().map(each => copy each.3).join(",")}]"
}

fn received(days: [DailyDistrict]) -> Int { days.sum(day => day.piped_liters + day.trucked_liters) }

fn Daily.area_at(self, place: Str) -> DailyArea? {
  @balance.areas.filter(area => area.zones.any(zone => zone == place)).pop()
}

fn Daily.meter(self, id: Str) -> Meter? { @network.meters.filter(meter => meter.id == id).pop() }

fn Daily.counted_nothing(self, id: Str) -> Bool {
  @balance.meters.any(meter => meter.id == id and meter.liters == some(0))
}

fn Daily.is_idle_out_of(self, own: DailyArea, id: Str) -> Bool {
  meter = @meter(id) else return false
  @area_at(meter.from) == some(own) and @area_at(meter.to) != some(own) and @counted_nothing(id)
}

fn Daily.to_spare(self, own: DailyArea, id: Str) -> Int {
  meter = @meter(id) else return 0
  (upstream, downstream) = (@area_at(meter.from) else return 0, @area_at(meter.to) else return 0)
  if (upstream == own) == (downstream == own) { return 0 }
  if downstream == own and @counted_nothing(id) { return 0 }

  beyond = if upstream == own { downstream } else { upstream }
  if beyond.verdict == "unknown" { own.unexplained_liters } else { -beyond.unexplained_liters }
}

pub fn plain_areas(days: [Daily], percent: Int) -> Text {
  sets = Set.of(days.flat_map(day => day.balance.areas.map(area => area.zones.sorted())))
  "[{sets.map(zones => plain_row(days, zones, percent)).sorted().map(each => copy each.2).join(",")}]"
}

// Returns the row's JSON, after what it's sorted by.
fn plain_row(days: [Daily], zones: List<Text>, percent: Int) -> (Int, List<Text>, Text) {
  var own = List<(Daily, DailyArea)>()
  for day in days {
    if day.area_at(zones[0]) is some(area) and area.zones.sorted() == zones {
      own.push((day, area))
    }
  }

  judged = own.filter(((_, area)) => area.verdict == "balanced" or area.verdict == "loss")
  inflow = judged.sum(((_, area)) => area.inflow_liters)
  drawn = judged.sum(((_, area)) => -min(area.storage_change_liters, 0))
  missing = judged.sum(((_, area)) => area.unexplained_liters)
  excess = own.sum(((_, area)) => if area.verdict == "surplus" {
    area.unexplained_liters.abs()
  } else {
    0
  })

  rule = days[days.size - 1].network.loss_rule
  allowed = max((inflow + drawn) * percent / 100, rule.liters * judged.size)

  ids = Set.of(days.flat_map(day => day.balance.meters.map(meter => copy meter.id))).keys().sorted()
  idle = ids.filter(
    id => own.any(((day, area)) => area.verdict == "loss" and day.is_idle_out_of(area, id))
  )
  suspects = ids.filter(id => {
    judged.size >= rule.days
      and missing > allowed
      and missing - judged.sum(((day, area)) => day.to_spare(area, id)) <= allowed
  })

  verdicts = [
    ("unknown", judged.size < rule.days),
    ("balanced", -allowed <= missing <= allowed),
    ("surplus", missing < 0),
    ("doubtful", suspects.size > 0 or missing - excess <= allowed),
  ]

  var view = json.object().put("zones", zones)
  for verdict in ["balanced", "loss", "surplus", "unknown"] {
    view = view.put("days_{verdict}", own.count(((_, area)) => area.verdict == verdict))
  }

  view = view
    .put("inflow_liters", inflow)
    .put("outflow_liters", judged.sum(((_, area)) => area.outflow_liters))
    .put("storage_change_liters", judged.sum(((_, area)) => area.storage_change_liters))
    .put("unexplained_liters", missing)
    .put("surplus_liters", excess)
    .put("allowed_liters", allowed)
    .put("idle_meters", idle)
    .put("suspect_meters", suspects)
    .put("verdict", verdicts.first_where(((_, fits)) => fits)?.0 else "loss")
  (-missing, zones, view.finish())
}
