// All that was measured on one day.
import ./alignment { Failure, Storage }
import ./ledger { Stock, Transfer, enters }
import ./network { Id, Liters, Network, Place }

pub type Measured<T> = known(T) | failed(Failure)

pub fn Measured.value<T: Copy>(self) -> T? {
  if self is :known(value) { value } else { none }
}

pub fn Measured.failure(self) -> Failure? {
  if self is :failed(why) { why } else { none }
}

pub data MeterDay { id: Id, from: Place, to: Place, flow: Measured<Liters> }
pub data TankDay { id: Id, zone: Id, storage: Measured<Storage> }

pub data Survey {
  network: Network,
  meters: List<MeterDay>,
  tanks: List<TankDay>,
  trucked: List<Transfer>,
}

// The spec functions below say what the readings mean for any set of zones. They don't go through
// `transfers`, `stocks` or the ledger's bookkeeping, since those are what they check.

// A failed meter counts nothing, so a claim that uses this also has to say what that leaves
// unknown.
pub spec fn MeterDay.counted(self) -> Int {
  if @flow is :known(liters) { liters } else { 0 }
}

pub spec fn MeterDay.joins_zones(self) -> Bool { @from is :zone(_) and @to is :zone(_) }

pub spec fn TankDay.rise(self) -> Int {
  if @storage is :known(storage) { storage.closing - storage.opening } else { 0 }
}

// The liters that were counted or trucked on these routes, each from one place to another.
pub spec fn Survey.moved(self, is_route: fn(Place, Place) -> Bool) -> Int {
  @meters.sum(meter => if is_route(meter.from, meter.to) { meter.counted() } else { 0 })
    + @trucked.sum(load => if is_route(load.from, load.to) { load.liters } else { 0 })
}

pub spec fn Survey.inflow(self, zones: [Id]) -> Int {
  @moved((from, to) => enters(from, to, zones))
}

pub spec fn Survey.outflow(self, zones: [Id]) -> Int {
  @moved((from, to) => enters(to, from, zones))
}

pub spec fn Survey.storage_change(self, zones: [Id]) -> Int {
  @tanks.sum(tank => if zones.has(tank.zone) { tank.rise() } else { 0 })
}

// The water that's known to have moved.
pub fn Survey.transfers(self) -> List<Transfer> {
  claim every zones: List<Id> {
    ledger.inflow(result, zones) == @inflow(zones)
      and ledger.outflow(result, zones) == @outflow(zones)
  }

  claim ledger.moved(result, (from, _) => from is :source(_))
    == @moved((from, _) => from is :source(_))
  claim ledger.moved(result, (_, to) => to is :district(_)) == @moved((_, to) => to is :district(_))
  claim ledger.moved(result, (_, to) => to is :outlet(_)) == @moved((_, to) => to is :outlet(_))
  claim ledger.moved(result, (from, _) => from is :road) == @moved((from, _) => from is :road)
  claim ledger.moved(result, (_, to) => to is :road) == @moved((_, to) => to is :road)

  piped = @meters.filter_map(meter => {
    :known(liters) = meter.flow else return none
    Transfer { from: meter.from, to: meter.to, liters }
  })

  piped + @trucked
}

// The water that's known to have been stored.
pub fn Survey.stocks(self) -> List<Stock> {
  claim every zones: List<Id> {
    ledger.storage_change(result, zones) == @storage_change(zones)
  }

  claim result.sum(stock => stock.storage.closing - stock.storage.opening)
    == @tanks.sum(tank => tank.rise())

  @tanks.filter_map(tank => {
    :known(storage) = tank.storage else return none
    Stock { zone: tank.zone, storage }
  })
}

// The meters that lead out of these zones and counted nothing. A district has no balance to check
// its meter against, so someone has to go and look.
pub fn idle_out_of(meters: [MeterDay], zones: [Id]) -> List<Id> {
  meters
    .filter(meter => meter.flow is :known(0))
    .filter(meter => meter.from is :zone(zone) and zones.has(zone))
    .filter(meter => not (meter.to is :zone(zone) and zones.has(zone)))
    .map(meter => copy meter.id)
}

// Whether the camp's totals are whole. A meter between two zones plays no part in them.
pub fn Survey.covers_camp(self) -> Bool {
  @meters.all(meter => meter.flow is :known(_) or (meter.from is :zone(_) and meter.to is :zone(_)))
    and @tanks.all(tank => tank.storage is :known(_))
}

// The camp's new water, or none if a meter from a source has failed.
pub fn Survey.known_supply(self) -> Int? {
  claim if result is some(supply) { supply == @moved((from, _) => from is :source(_)) }

  if @meters.any(meter => meter.from is :source(_) and meter.flow is :failed(_)) { return none }

  ledger.totals(@transfers(), []).supply
}
