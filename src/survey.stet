// All that was measured on one day.
import ./alignment { Failure, Storage }
import ./ledger { Stock, Transfer }
import ./network { Id, Liters, Network, Place }

pub type Measured<T> = known(T) | failed(Failure)

pub fn Measured.value<T: Copy>(self) -> T? {
  if self is :known(value) { value } else { none }
}

pub fn Measured.failure(self) -> Failure? {
  if self is :failed(why) { why } else { none }
}

pub data MeterDay { id: Id, from: Place, to: Place, flow: Measured<Liters> }
pub data TankDay { id: Id, zone: Id, storage: Measured<Storage> }

pub data Survey {
  network: Network,
  meters: List<MeterDay>,
  tanks: List<TankDay>,
  trucked: List<Transfer>,
}

// The water that's known to have moved.
pub fn Survey.transfers(self) -> List<Transfer> {
  piped = @meters.filter_map(meter => {
    :known(liters) = meter.flow else return none
    Transfer { from: meter.from, to: meter.to, liters }
  })

  piped + @trucked
}

// The water that's known to have been stored.
pub fn Survey.stocks(self) -> List<Stock> {
  @tanks.filter_map(tank => {
    :known(storage) = tank.storage else return none
    Stock { zone: tank.zone, storage }
  })
}

// Whether the camp's totals are whole. A meter between two zones plays no part in them.
pub fn Survey.covers_camp(self) -> Bool {
  @meters.all(meter => meter.flow is :known(_) or (meter.from is :zone(_) and meter.to is :zone(_)))
    and @tanks.all(tank => tank.storage is :known(_))
}

// The camp's new water, or none if a meter from a source has failed.
pub fn Survey.known_supply(self) -> Int? {
  if @meters.any(meter => meter.from is :source(_) and meter.flow is :failed(_)) { return none }

  ledger.totals(@transfers(), []).supply
}
