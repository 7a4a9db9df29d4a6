// The water network, as engineers describe it.
import json { Json }

pub type Id = Text where is_id(it), "must be 1 to 64 lower-case letters, digits, - or _"

fn is_id(text: Str) -> Bool {
  1 <= text.size <= 64 and text.bytes.all(byte => byte is 'a'..='z' | '0'..='9' | '-' | '_')
}

// A meter's dial has at most nine digits of cubic meters.
pub type Liters = Int where 0 <= it <= 1_000_000_000_000
pub type Millimeters = Int where 0 <= it <= 1_000_000
pub type Population = Int where 1 <= it <= 10_000_000
pub type Target = Int where 1 <= it <= 10_000
pub type GapMinutes = Int where 1 <= it <= 2_880
pub type PauseMinutes = Int where 0 <= it <= 120
pub type Percent = Int where 0 <= it <= 100
pub type PersistentDays = Int where 1 <= it <= 30

// New water comes from a source, passes through zones, and ends in a district, where people live,
// or at an outlet, such as a hospital. Only zones are balanced. The road is where a load is at
// midnight, if its truck hasn't arrived yet.
pub type Place = source(Id) | zone(Id) | district(Id) | outlet(Id) | road

pub fn Place.id(self) -> Str {
  match self {
    :source(id) | :zone(id) | :district(id) | :outlet(id) => id
    :road => "(road)"
  }
}

pub spec fn Place.is_among(self, zones: [Id]) -> Bool { self is :zone(id) and zones.has(id) }

pub fn Place.can_give(self) -> Bool { self is :source(_) | :zone(_) }

pub fn Place.can_receive(self) -> Bool { self is :zone(_) | :district(_) | :outlet(_) }

pub data District { id: Id, population: Population, target_liters_per_person: Target = 35 }

pub type SensorKind = meter | tank

pub data Meter {
  id: Id,
  from: Id,
  to: Id,
  max_gap_minutes: GapMinutes = 360,
  max_liters_per_hour: Liters? = none,
  max_pause_minutes: PauseMinutes = 0,
}

// Whether its total rises by whole units, so that one rise can hold water that flowed well before
// it.
pub fn Meter.is_coarse(self) -> Bool { @max_pause_minutes > 0 }

// How much a tank holds at one level.
pub data Mark { level_mm: Millimeters, liters: Liters }

pub type Calibration = List<Mark> where 2 <= it.size <= 100

pub data Tank { id: Id, zone: Id, calibration: Calibration, max_gap_minutes: GapMinutes = 360 }

pub data LossRule { percent: Percent = 10, liters: Liters = 500, days: PersistentDays = 3 }

pub type Ids = List<Id> where it.size <= 200
pub type Districts = List<District> where it.size <= 200
pub type Meters = List<Meter> where it.size <= 1_000
pub type Tanks = List<Tank> where it.size <= 500

pub data Network {
  sources: Ids,
  zones: Ids,
  districts: Districts,
  outlets: Ids = [],
  meters: Meters,
  tanks: Tanks = [],
  loss_rule: LossRule = LossRule {},
}

pub Network is Json

pub fn Network.places(self) -> Map<Id, Place> {
  var places = Map<Id, Place>()
  for id in @sources { places[id] = :source(id) }
  for id in @zones { places[id] = :zone(id) }
  for district in @districts { places[district.id] = :district(district.id) }
  for id in @outlets { places[id] = :outlet(id) }
  places
}

pub type FlawKind =
  | repeated_id
  | not_a_source_or_zone
  | not_a_destination
  | not_a_zone
  | calibration_not_rising

pub data Flaw { kind: FlawKind, field: Text }

// Returns the first thing that would keep this network from being balanced.
pub fn Network.flaw(self) -> Flaw? {
  place_ids = [
    ("sources", @sources.map(id => copy id)),
    ("zones", @zones.map(id => copy id)),
    ("districts", @districts.map(district => copy district.id)),
    ("outlets", @outlets.map(id => copy id)),
  ]
  sensor_ids = [
    ("meters", @meters.map(meter => copy meter.id)),
    ("tanks", @tanks.map(tank => copy tank.id)),
  ]

  first_repeat(place_ids) else first_repeat(sensor_ids) else @meter_flaw() else @tank_flaw()
}

fn first_repeat(lists: [(Str, List<Id>)]) -> Flaw? {
  var seen = Set<Id>()
  for (name, ids) in lists {
    for at, id in ids {
      if seen.has(id) { return Flaw { kind: :repeated_id, field: "{name}[{at}]" } }
      seen.add(id)
    }
  }

  none
}

fn Network.meter_flaw(self) -> Flaw? {
  places = @places()
  for at, meter in @meters {
    if not (places.get(meter.from) is some(from) and from.can_give()) {
      return Flaw { kind: :not_a_source_or_zone, field: "meters[{at}].from" }
    }

    if not (places.get(meter.to) is some(to) and to.can_receive()) or meter.to == meter.from {
      return Flaw { kind: :not_a_destination, field: "meters[{at}].to" }
    }
  }

  none
}

fn Network.tank_flaw(self) -> Flaw? {
  for at, tank in @tanks {
    if not @zones.has(tank.zone) { return Flaw { kind: :not_a_zone, field: "tanks[{at}].zone" } }
    if not is_rising(tank.calibration) {
      return Flaw { kind: :calibration_not_rising, field: "tanks[{at}].calibration" }
    }
  }

  none
}

fn is_rising(marks: [Mark]) -> Bool {
  every at in 1..marks.size {
    marks[at - 1].level_mm < marks[at].level_mm and marks[at - 1].liters < marks[at].liters
  }
}
