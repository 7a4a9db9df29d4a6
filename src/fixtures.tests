// Values that several test files use.
import json
import time
import ./alignment { Rise, Storage }
import ./areas
import ./calendar
import ./network { District, Id, Liters, Meter, Network, SensorKind, Tank }
import ./series { Reading }
import ./state { State }
import ./survey { MeterDay, Survey, TankDay }

pub fn date(text: Str) -> time.Date { time.Date.parse(text) else panic("not a date") }

// A day of March 2026, counting from 1. Other numbers run on into the months around it.
pub fn march(day: Int) -> time.Date { calendar.plus_days(date("2026-03-01"), day - 1) }

// Reads a camp time, such as "2027-02-10T06:30".
pub fn moment(text: Str) -> Moment { time.parse("{text}:00+03:00") else panic("not a time") }

//   well --bore--> station --trunk--> east --taps-2--> district-2
//                     '--taps-1--> district-1
pub const small_camp_json = `
  {
    "sources": ["well"],
    "zones": ["station", "east"],
    "districts": [{"id": "district-1", "population": 1000}, {"id": "district-2", "population": 2000}],
    "outlets": ["hospital"],
    "meters": [
      {"id": "bore", "from": "well", "to": "station"},
      {"id": "trunk", "from": "station", "to": "east"},
      {"id": "taps-1", "from": "station", "to": "district-1"},
      {"id": "taps-2", "from": "east", "to": "district-2"}
    ],
    "tanks": [{"id": "tower", "zone": "station", "calibration": [
      {"level_mm": 0, "liters": 0}, {"level_mm": 4000, "liters": 200000}
    ]}]
  }
  `

pub fn small_camp() -> Network { json.decode<Network>(small_camp_json) }

// The small camp's tank, in any zone. It holds 50 liters for each millimeter.
pub fn tower_in(zone: Id) -> Tank { Tank { ..small_camp().tanks[0], zone } }

//   well --bore--> station --trunk--> east --taps--> d1, which needs 70,000 liters a day
pub fn line_camp() -> Network {
  Network {
    sources: ["well"],
    zones: ["station", "east"],
    districts: [District { id: "d1", population: 2000 }],
    meters: [
      Meter { id: "bore", from: "well", to: "station" },
      Meter { id: "trunk", from: "station", to: "east" },
      Meter { id: "taps", from: "east", to: "d1" },
    ],
  }
}

//   well --bore--> station --trunk--> east --taps-1--> d1
//                     '--taps-2--> d2
pub fn forked_camp() -> Network {
  var camp = line_camp()
  camp.districts.push(District { id: "d2", population: 2000 })
  camp.meters[2].id = "taps-1"
  camp.meters.push(Meter { id: "taps-2", from: "station", to: "d2" })
  camp
}

//   well --bore--> east --taps--> d1
pub fn one_zone_camp() -> Network {
  meters = [
    Meter { id: "bore", from: "well", to: "east" },
    Meter { id: "taps", from: "east", to: "d1" },
  ]

  Network { ..line_camp(), zones: ["east"], meters }
}

//   well --taps--> d1
pub fn direct_camp() -> Network {
  Network { ..line_camp(), zones: [], meters: [Meter { id: "taps", from: "well", to: "d1" }] }
}

// Takes the liters that bore, trunk, taps-1 and taps-2 counted, with none for a silent one.
pub fn small_survey(counts: [Liters?]) -> Survey {
  network = small_camp()
  places = network.places()
  meters = List.filled_by(counts.size, at => {
    meter = network.meters[at]
    MeterDay {
      id: meter.id,
      from: places.get(meter.from) else panic("no such place"),
      to: places.get(meter.to) else panic("no such place"),
      flow: if counts[at] is some(liters) { :known(liters) } else { :failed(:silent) },
    }
  })

  tower = TankDay {
    id: "tower",
    zone: "station",
    storage: :known(Storage { opening: 9, closing: 9 }),
  }

  Survey { network, meters, tanks: [tower], trucked: [] }
}

pub fn summary(survey: Survey) -> Text {
  areas.balance(survey)
    .map(area => "{area.zones.join("+")} {area.verdict.name} {area.balance.unexplained()}")
    .join(", ")
}

// Each pair is a count of minutes from the start of 2027-02-10, and a value.
pub fn readings_of(pairs: [(Int, Int)]) -> List<Reading> {
  pairs.map(((minutes, value)) => Reading { at: moment("2027-02-10T00:00") + 1m * minutes, value })
}

// For a meter that isn't a coarse dial. Looking up a leap for it would only slow the reports.
pub fn no_leap() -> Rise { panic("only a coarse dial needs its leap") }

pub fn put_readings(edit state: State, kind: SensorKind, id: Id, readings: [Reading]) {
  for reading in readings {
    day = calendar.day_of(reading.at)
    var series = state.series(kind, id, day)
    _ = series.add(reading)
    state.put_series(kind, id, day, series)
  }
}
