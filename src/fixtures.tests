// Values that several test files use.
import json
import time
import ./network { Network }

pub fn date(text: Str) -> time.Date { time.Date.parse(text) else panic("not a date") }

// Reads a camp time, such as "2027-02-10T06:30".
pub fn moment(text: Str) -> Moment { time.parse("{text}:00+03:00") else panic("not a time") }

//   well --bore--> station --trunk--> east --taps-2--> district-2
//                     '--taps-1--> district-1
pub const small_camp_json = `
  {
    "sources": ["well"],
    "zones": ["station", "east"],
    "districts": [{"id": "district-1", "population": 1000}, {"id": "district-2", "population": 2000}],
    "outlets": ["hospital"],
    "meters": [
      {"id": "bore", "from": "well", "to": "station"},
      {"id": "trunk", "from": "station", "to": "east"},
      {"id": "taps-1", "from": "station", "to": "district-1"},
      {"id": "taps-2", "from": "east", "to": "district-2"}
    ],
    "tanks": [{"id": "tower", "zone": "station", "calibration": [
      {"level_mm": 0, "liters": 0}, {"level_mm": 4000, "liters": 200000}
    ]}]
  }
  `

pub fn small_camp() -> Network { json.decode<Network>(small_camp_json) }
