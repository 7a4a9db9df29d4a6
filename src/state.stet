// The stored data, and the rules that every change to it follows.
import error
import time
import server/rules
import server/saved_state { Tx }
import server/store
import ./alignment { Rise }
import ./calendar
import ./delivery { Delivery, Trip }
import ./network { Id, Network, Place, SensorKind }
import ./series { Reading, Series }

// Every other writer waits for a change, so this is the most that one may rewrite. It's over a
// month of readings taken every 30 seconds.
pub const max_readings_per_change = 100_000

pub type Role = coordinator | driver | sensor

// `sensors` are the meters and tanks whose readings this key may post.
pub data AccessKey { hash: Text, role: Role, sensors: List<Id> }
pub data KeyIndexes { hash: store.Index<Text> }

KeyIndexes is store.Indexes<Id, AccessKey> {
  fn add_keys(edit self, _name: Id, key: AccessKey) { @hash.add_unique(key.hash) }
}

pub data NetworkIndexes { sensor: store.Index<(Text, Id)> }

NetworkIndexes is store.Indexes<time.Date, Network> {
  fn add_keys(edit self, _day: time.Date, network: Network) {
    for meter in network.meters { @sensor.add((SensorKind.meter.name, meter.id)) }
    for tank in network.tanks { @sensor.add((SensorKind.tank.name, tank.id)) }
  }
}

// A stop is a place that a truck loaded or unloaded at, and the day that it did. A void delivery is
// found only by `day`.
pub data DeliveryIndexes {
  day: store.Index<time.Date>,
  counted_day: store.Index<time.Date>,
  stop: store.Index<(Text, time.Date)>,
}

DeliveryIndexes is store.Indexes<Id, Delivery> {
  fn add_keys(edit self, _ticket: Id, delivery: Delivery) {
    trip = delivery.trip
    (loaded, delivered) = (calendar.day_of(trip.loaded_at), calendar.day_of(trip.delivered_at))
    @day.add(loaded)
    if delivered != loaded { @day.add(delivered) }
    if delivery.is_void { return }

    @counted_day.add(loaded)
    if delivered != loaded { @counted_day.add(delivered) }
    @stop.add((trip.from.id(), loaded))
    @stop.add((trip.to.id(), delivered))
  }
}

pub type Note = Text where it.size <= 1_000

// A fault with no last day hasn't been mended yet.
pub data Fault { last_day: time.Date?, note: Note }

pub type State {
  // Each is in effect from its day until the next one's.
  pub networks: store.Table<time.Date, Network, store.InMemory, NetworkIndexes> = store.Table(),

  // By the sensor's kind, its id and the day, so that a report reads few rows.
  readings: store.Table<(Text, Id, time.Date), Series, store.OnDisk> = store.Table(),

  // The few of each of those rows' readings that a day's balance needs.
  outlines: store.Table<(Text, Id, time.Date), List<Reading>, store.OnDisk> = store.Table(),

  // What a coarse dial needs beside its outline. Every row has one, since a later network may say
  // that its meter was coarse.
  leaps: store.Table<(Text, Id, time.Date), Rise, store.OnDisk> = store.Table(),

  // By the sensor's id and the fault's first day.
  pub faults: store.Table<(Id, time.Date), Fault> = store.Table(),

  // By ticket.
  pub deliveries: store.Table<Id, Delivery, store.OnDisk, DeliveryIndexes> = store.Table(),

  // By the holder's name.
  pub keys: store.Table<Id, AccessKey, store.InMemory, KeyIndexes> = store.Table(),
}

pub State is store.Tables

pub fn State.new() -> State { State {} }

pub const database = saved_state.Database<State>.new()

pub fn State.network_on(self, day: time.Date) -> Network? {
  @networks.all().through(day).reversed().limit(1).values().pop()
}

pub fn State.places_on(self, day: time.Date) -> Map<Id, Place> {
  @network_on(day)?.places() else Map()
}

// Returns those that were loaded or delivered on the day, with their tickets.
pub fn State.deliveries_on(self, day: time.Date) -> List<(Id, Delivery)> {
  @deliveries.all_with_key(it => it.day, day).to_list()
}

// Returns the trips of those that aren't void.
pub fn State.trips_on(self, day: time.Date) -> List<Trip> {
  @deliveries.all_with_key(it => it.counted_day, day).values().map(delivery => copy delivery.trip)
}

// A sensor of any network counts, since a day's balance needs readings from the days around it.
pub fn State.has_sensor(self, kind: SensorKind, id: Id) -> Bool {
  @networks.count_by(it => it.sensor, (kind.name, id)) > 0
}

pub fn State.is_faulty(self, sensor: Id, day: time.Date) -> Bool {
  begun = @faults.all().under(sensor).through((sensor, day)).values()
  begun.any(fault => if fault.last_day is some(last_day) { day <= last_day } else { true })
}

pub fn State.series(self, kind: SensorKind, id: Id, day: time.Date) -> Series {
  @readings.get((kind.name, id, day)) else Series()
}

// A day that an earlier build saved has no outline until the background task below reaches it.
pub fn State.outline(self, kind: SensorKind, id: Id, day: time.Date) -> List<Reading> {
  @outlines.get((kind.name, id, day)) else alignment.outline(@series(kind, id, day).readings)
}

// The same goes for its leap.
pub fn State.steepest_leap(self, meter: Id, day: time.Date) -> Rise {
  @leaps.get((SensorKind.meter.name, meter, day))
    else alignment.steepest_leap(@series(:meter, meter, day).readings)
}

// Returns a sensor's last reading from any earlier day. A day's row is empty if its readings were
// all removed.
pub fn State.reading_before(self, kind: SensorKind, id: Id, day: time.Date) -> Reading? {
  for row in @readings.all().under((kind.name, id)).before((kind.name, id, day)).reversed() {
    if row.value().readings.last() is some(reading) { return reading }
  }

  none
}

// Returns its first reading from any later day.
pub fn State.reading_after(self, kind: SensorKind, id: Id, day: time.Date) -> Reading? {
  for row in @readings.all().under((kind.name, id)).after((kind.name, id, day)) {
    if row.value().readings.first() is some(reading) { return reading }
  }

  none
}

pub fn State.put_series(edit self, kind: SensorKind, id: Id, day: time.Date, take series: Series) {
  @put_outline_and_leap((kind.name, id, day), series)
  @readings.put((kind.name, id, day), series)
}

fn State.put_outline_and_leap(edit self, key: (Text, Id, time.Date), series: Series) {
  @outlines.put(key, alignment.outline(series.readings))
  @leaps.put(key, alignment.steepest_leap(series.readings))
}

// Gives an outline and a leap to the days that an earlier build saved, a few in each change.
pub fn add_missing_outlines_and_leaps() {
  parts = store.read_state(database.state(), state => {
    done = min(state.outlines.size(), state.leaps.size())
    if done < state.readings.size() { state.readings.split(:all, 100) } else { [] }
  })

  for days in parts {
    database.change(rules.no_caller(), (state, _) => state.save_outlines_and_leaps(days))
  }
}

fn State.save_outlines_and_leaps(edit self, days: store.Range<(Text, Id, time.Date)>) {
  for key in @readings.keys_in(days) {
    series = @readings.get(key) else panic("a key that was just listed has a row")
    @put_outline_and_leap(key, series)
  }
}

pub State is saved_state.Stored {
  fn check_caller(self, user: saved_state.AppUser, _now: Moment) {
    hash = user.key_hash else return
    if @keys.find(it => it.hash, hash) is none { fail error.new(401, code: "key_revoked") }
  }

  fn rules(before: State, after: State, edit tx: Tx) {
    State { networks, readings, outlines, leaps, deliveries, faults: _, keys: _ } = after

    are_sound = networks.all_changes(before.networks, (_, _, saved) => saved?.flaw() is none)
    tx.guard_rule("a saved network has no flaw", are_sound)

    are_filed_by_day = readings.all_changes(before.readings, ((_, _, day), _, saved) => {
      series = saved else return true
      series.readings.all(reading => calendar.day_of(reading.at) == day)
    })

    tx.guard_rule("a reading is filed under its own day", are_filed_by_day)

    are_outlined = readings.all_changes(before.readings, (key, _, saved) => {
      outlines.get(key) == saved.map(series => alignment.outline(series.readings))
        and leaps.get(key) == saved.map(series => alignment.steepest_leap(series.readings))
    })

    tx.guard_rule("a day's outline changes with its readings", are_outlined)

    var rewritten = 0
    is_brief = readings.all_changes(before.readings, (_, _, saved) => {
      rewritten += saved?.readings.size else 0
      rewritten <= max_readings_per_change
    })

    tx.guard_rule("a change rewrites a limited number of readings", is_brief)

    are_final = deliveries.all_changes(before.deliveries, (_, former, saved) => {
      was = former else return true
      saved == former or saved == some(Delivery { ..was, is_void: true })
    })

    kept_final = tx.keeps_rule("a delivery changes only by being voided", are_final)
    proved require kept_final
  }
}
