// Draws each day of two districts, and compares the runs and needs that /districts reports with a
// plain count.
import json
import server/scenarios
import /src/fixtures { march }
import /src/network { District, LossRule, Meter, Network }
import /src/scenes { engineer, post_march, put_network, report_fault, since_march }

with scenarios

// On each day, a district's population is also the liters that it needs.
type Population = Int where 1 <= it <= 3
type Count = Int where 0 <= it <= 3
type Event = Int where 0 <= it < 8
data DistrictDay { population: Population, liters: Count, event: Event }
type Days = List<[DistrictDay; 2]> where 6 <= it.size <= 10

fn DistrictDay.is_meter_faulty(self) -> Bool { @event == 4 }

fn DistrictDay.is_in_network(self) -> Bool { @event != 5 }

fn DistrictDay.counted(self) -> Int {
  @liters + if @event == 6 { 2 } else { 0 }
}

fn DistrictDay.standing(self) -> Str {
  if @is_meter_faulty() { return "unknown" }
  if @liters >= @population { return "met" }

  if @counted() < @population { "below" } else { "unknown" }
}

//   well --inlet-N--> zone-N --tap-N--> district-N
fn network_of(day: [DistrictDay; 2]) -> Network {
  loss_rule = LossRule { percent: 0, liters: 0 }
  var camp = Network { sources: ["well"], zones: [], districts: [], meters: [], loss_rule }
  for number, own in day {
    if not own.is_in_network() { continue }

    (zone, id) = ("zone-{number}", "district-{number}")
    camp.zones.push(zone)
    camp.districts.push(District { id, population: own.population, target_liters_per_person: 1 })
    camp.meters.push(Meter { id: "inlet-{number}", from: "well", to: zone })
    camp.meters.push(Meter { id: "tap-{number}", from: zone, to: id })
  }

  camp
}

fn post(days: Days) {
  for at, day in days {
    date = march(at + 1)
    put_network(date, network_of(day))
    for number, own in day {
      if own.is_meter_faulty() { report_fault("tap-{number}", date, date) }
    }
  }

  for number in 0..2 {
    if not days.any(day => day[number].is_in_network()) { continue }

    post_march("inlet-{number}", days.map(day => Int(day[number].liters)))
    post_march("tap-{number}", days.map(day => day[number].counted()))
  }
}

data Row is json.Json {
  id: Text,
  standing: Text = "",
  consecutive_days_below_target: Int = 0,
  days_unknown: Int = 0,
  needed_liters: Int? = none,
  needed_loads: Int? = none,
}

const truck_liters = 2

// The server counts back from a report's day, and this counts forward from the first.
fn Row.add_day(edit self, day: DistrictDay) {
  @standing = day.standing()
  if @standing == "met" or not day.is_in_network() {
    @consecutive_days_below_target = 0
    @days_unknown = 0
  } else if @standing == "below" {
    @consecutive_days_below_target += 1
  } else if @consecutive_days_below_target > 0 {
    @days_unknown += 1
  }

  var liters = 0, loads = 0
  while day.counted() + liters < day.population { liters += 1 }
  while loads * truck_liters < liters { loads += 1 }
  @needed_liters = if @standing == "unknown" { none } else { liters }
  @needed_loads = if @standing == "unknown" { none } else { loads }
}

test "each district's run of days below target is what counting day by day gives" (days: Days) {
  set_time_limit(120s)
  since_march(network_of(days[0]), () => {
    post(days)
    var rows = [Row { id: "district-0" }, Row { id: "district-1" }]
    for at, day in days {
      for number, own in day { rows[number].add_day(own) }

      worst_first = [0, 1].filter(number => day[number].is_in_network()).sorted_by(number => {
        own = day[number]
        tenths = if own.is_meter_faulty() { 0 } else { own.counted() * 10 / own.population }
        (-rows[number].consecutive_days_below_target, tenths)
      })

      expected = worst_first.map(number => copy rows[number])
      reply = engineer().get("/districts?date={march(at + 1)}&truck_liters={truck_liters}")
      expect json.decode<List<Row>>(reply.json_at("districts")) == expected
      expect reply.int_at("needed_loads") == expected.sum(row => row.needed_loads else 0)
    }
  })
}
