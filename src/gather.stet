// Gathers what was measured on a day from the store.
import time
import ./alignment
import ./calendar
import ./cross_check
import ./network
import ./series
import ./state
import ./survey

// Returns none for a day before the first network.
pub fn survey_on(state: state.State, day: time.Date) -> survey.Survey? {
  network = try state.network_on(day)
  places = network.places()
  meters = network.meters.map(meter => read_meter(state, meter, places, day))
  tanks = network.tanks.map(tank => read_tank(state, tank, day))
  trucked = state.deliveries_on(day).filter_map(((_, delivery)) => {
    if delivery.is_void { none } else { delivery.trip.transfer_on(day) }
  })

  cross_check.apply(survey.Survey { network, meters, tanks, trucked })
}

fn read_meter(
  state: state.State,
  meter: network.Meter,
  places: Map<network.Id, network.Place>,
  day: time.Date,
) -> survey.MeterDay {
  flow =
    measure(state, :meter, meter.id, day, totals => alignment.metered_liters(meter, totals, day))
  survey.MeterDay {
    id: meter.id,
    from: places.get(meter.from) else panic("a saved network has no flaw"),
    to: places.get(meter.to) else panic("a saved network has no flaw"),
    flow,
  }
}

fn read_tank(state: state.State, tank: network.Tank, day: time.Date) -> survey.TankDay {
  storage = measure(state, :tank, tank.id, day, levels => alignment.storage(tank, levels, day))
  survey.TankDay { id: tank.id, zone: tank.zone, storage }
}

fn measure<T: Owned>(
  state: state.State,
  kind: network.SensorKind,
  id: network.Id,
  day: time.Date,
  align: fn([series.Reading]) -> T fails alignment.Failure,
) -> survey.Measured<T> {
  if state.is_faulty(id, day) { return :failed(:reported_faulty) }

  readings = readings_around(state, kind, id, day)
  :known(align(readings) catch why { return :failed(why) })
}

// Returns the day's readings and two more on each side, which is all that alignment looks at. No
// gap may be over two days long, so it doesn't search further than that.
fn readings_around(
  state: state.State,
  kind: network.SensorKind,
  id: network.Id,
  day: time.Date,
) -> List<series.Reading> {
  var earlier = List<series.Reading>(), later = List<series.Reading>()
  for distance in 1..=2 {
    if earlier.size < 2 {
      series = state.series(kind, id, calendar.plus_days(day, -distance))
      earlier = series.readings.last_items(2 - earlier.size) + earlier
    }

    if later.size < 2 {
      series = state.series(kind, id, calendar.plus_days(day, distance))
      later.extend(series.readings.first_items(2 - later.size))
    }
  }

  earlier + state.series(kind, id, day).readings + later
}
