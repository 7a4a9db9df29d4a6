// Gathers what was measured on a day from the store.
import time
import ./alignment { Failure }
import ./calendar
import ./cross_check
import ./network { GapMinutes, Id, Meter, Place, SensorKind, Tank }
import ./series { Reading }
import ./state { State }
import ./survey { Measured, MeterDay, Survey, TankDay }

// Returns none for a day before the first network.
pub fn survey_on(state: State, day: time.Date) -> Survey? {
  network = try state.network_on(day)
  places = network.places()
  meters = network.meters.map(meter => read_meter(state, meter, places, day))
  tanks = network.tanks.map(tank => read_tank(state, tank, day))
  trucked = state.trips_on(day).filter_map(trip => trip.transfer_on(day))

  cross_check.apply(Survey { network, meters, tanks, trucked })
}

fn read_meter(state: State, meter: Meter, places: Map<Id, Place>, day: time.Date) -> MeterDay {
  flow = measure(state, :meter, meter.id, meter.max_gap_minutes, day, totals => {
    alignment.metered_liters(meter, totals, day, () => state.steepest_leap(meter.id, day))
  })

  MeterDay {
    id: meter.id,
    from: places.get(meter.from) else panic("a saved network has no flaw"),
    to: places.get(meter.to) else panic("a saved network has no flaw"),
    flow,
  }
}

fn read_tank(state: State, tank: Tank, day: time.Date) -> TankDay {
  storage = measure(state, :tank, tank.id, tank.max_gap_minutes, day, levels => {
    alignment.storage(tank, levels, day)
  })

  TankDay { id: tank.id, zone: tank.zone, storage }
}

// A report may survey every sensor for a year, so its work mustn't grow with how often they post.
type FewReadings = List<Reading> where it.size <= 12

fn measure<T: Owned>(
  state: State,
  kind: SensorKind,
  id: Id,
  max_gap_minutes: GapMinutes,
  day: time.Date,
  align: fn([Reading]) -> T fails Failure,
) -> Measured<T> {
  if state.is_faulty(id, day) { return :failed(:reported_faulty) }

  readings: FewReadings = with_neighbors(state, kind, id, day, state.outline(kind, id, day))
  value = align(readings) catch why { return :failed(why) }

  // This comes after aligning, so that a sensor that fails by its own readings keeps that reason.
  used = alignment.interpolated_from(readings, day, max_gap_minutes) catch _ {
    panic("a sensor that was aligned has readings around both midnights")
  }

  for reading in used {
    taken_on = calendar.day_of(reading.at)
    if taken_on != day and state.is_faulty(id, taken_on) { return :failed(:reported_faulty) }
  }

  :known(value)
}

// Adds up to two readings on each side of a day's own, which is all that alignment needs.
fn with_neighbors(
  state: State,
  kind: SensorKind,
  id: Id,
  day: time.Date,
  own: [Reading],
) -> List<Reading> {
  var earlier = List<Reading>(), later = List<Reading>()
  for distance in 1..=2 {
    if earlier.size < 2 {
      outline = state.outline(kind, id, calendar.plus_days(day, -distance))
      earlier = outline.last_items(2 - earlier.size) + earlier
    }

    if later.size < 2 {
      outline = state.outline(kind, id, calendar.plus_days(day, distance))
      later.extend(outline.first_items(2 - later.size))
    }
  }

  // No gap may be over two days long, so no value comes from further off. But a total may fall
  // during a longer silence. Searching is several times slower than the lookups above, so it's left
  // out for a sensor that's silent as the day ends.
  if not later.is_empty() {
    if earlier.size < 2
        and state.reading_before(kind, id, calendar.plus_days(day, -2)) is some(far) {
      earlier.insert(0, far)
    }

    if later.size < 2 and state.reading_after(kind, id, calendar.plus_days(day, 2)) is some(far) {
      later.push(far)
    }
  }

  earlier + own + later
}

// Returns the readings that a meter's hours of supply on a day go by. A pause may reach into the
// day on either side, and the rise beyond it may be from or to a reading that's further off still.
pub fn readings_for_hours(state: State, meter: Meter, day: time.Date) -> List<Reading> {
  id = meter.id
  if meter.max_pause_minutes == 0 {
    return with_neighbors(state, :meter, id, day, state.series(:meter, id, day).readings)
  }

  (previous, next) = (calendar.plus_days(day, -1), calendar.plus_days(day, 1))
  var readings = List<Reading>()
  if state.reading_before(:meter, id, previous) is some(far) { readings.push(far) }
  for near in [previous, day, next] { readings.extend(state.series(:meter, id, near).readings) }
  if state.reading_after(:meter, id, next) is some(far) { readings.push(far) }
  readings
}
