// All that was measured on one day.
import time
import ./alignment { Failure, Storage }
import ./calendar
import ./cross_check
import ./ledger { Stock, Transfer }
import ./network { Id, Liters, Meter, Network, Place, SensorKind, Tank }
import ./series { Reading }
import ./state { State }

pub type Measured<T> = known(T) | failed(Failure)

pub fn Measured.value<T: Copy>(self) -> T? {
  if self is :known(value) { value } else { none }
}

pub fn Measured.failure(self) -> Failure? {
  if self is :failed(why) { why } else { none }
}

pub data MeterDay { id: Id, from: Place, to: Place, flow: Measured<Liters> }
pub data TankDay { id: Id, zone: Id, storage: Measured<Storage> }

pub data Survey {
  network: Network,
  meters: List<MeterDay>,
  tanks: List<TankDay>,
  trucked: List<Transfer>,
}

// The water that's known to have moved.
pub fn Survey.transfers(self) -> List<Transfer> {
  piped = @meters.filter_map(meter => {
    :known(liters) = meter.flow else return none
    Transfer { from: meter.from, to: meter.to, liters }
  })

  piped + @trucked
}

// The water that's known to have been stored.
pub fn Survey.stocks(self) -> List<Stock> {
  @tanks.filter_map(tank => {
    :known(storage) = tank.storage else return none
    Stock { zone: tank.zone, storage }
  })
}

// Whether the camp's totals are whole. A meter between two zones plays no part in them.
pub fn Survey.covers_camp(self) -> Bool {
  @meters.all(meter => meter.flow is :known(_) or (meter.from is :zone(_) and meter.to is :zone(_)))
    and @tanks.all(tank => tank.storage is :known(_))
}

// Returns none for a day before the first network.
pub fn of_day(state: State, day: time.Date) -> Survey? {
  network = try state.network_on(day)
  places = network.places()
  meters = network.meters.map(meter => read_meter(state, meter, places, day))
  tanks = network.tanks.map(tank => read_tank(state, tank, day))
  trucked = state.deliveries_on(day).filter_map(((_, delivery)) => {
    if delivery.is_void { none } else { delivery.trip.transfer_on(day) }
  })

  cross_check.apply(Survey { network, meters, tanks, trucked })
}

fn read_meter(state: State, meter: Meter, places: Map<Id, Place>, day: time.Date) -> MeterDay {
  flow =
    measure(state, :meter, meter.id, day, totals => alignment.metered_liters(meter, totals, day))
  MeterDay {
    id: meter.id,
    from: places.get(meter.from) else panic("a saved network has no flaw"),
    to: places.get(meter.to) else panic("a saved network has no flaw"),
    flow,
  }
}

fn read_tank(state: State, tank: Tank, day: time.Date) -> TankDay {
  storage = measure(state, :tank, tank.id, day, levels => alignment.storage(tank, levels, day))
  TankDay { id: tank.id, zone: tank.zone, storage }
}

fn measure<T: Owned>(
  state: State,
  kind: SensorKind,
  id: Id,
  day: time.Date,
  align: fn([Reading]) -> T fails Failure,
) -> Measured<T> {
  if state.is_faulty(id, day) { return :failed(:reported_faulty) }

  readings = readings_around(state, kind, id, day)
  :known(align(readings) catch why { return :failed(why) })
}

// Returns the day's readings and two more on each side, which is all that alignment looks at. No
// gap may be over two days long, so it doesn't search further than that.
fn readings_around(state: State, kind: SensorKind, id: Id, day: time.Date) -> List<Reading> {
  var earlier = List<Reading>(), later = List<Reading>()
  for distance in 1..=2 {
    if earlier.size < 2 {
      series = state.series(kind, id, calendar.plus_days(day, -distance))
      earlier = series.readings.last_items(2 - earlier.size) + earlier
    }

    if later.size < 2 {
      series = state.series(kind, id, calendar.plus_days(day, distance))
      later.extend(series.readings.first_items(2 - later.size))
    }
  }

  earlier + state.series(kind, id, day).readings + later
}
