// One day's bookkeeping, in whole liters.
import time
import ./alignment { Storage }
import ./delivery { Trip }
import ./grouping { Grouping }
import ./network { Id, Liters, Place }

// Water that moved, by pipe or by truck.
pub data Transfer { from: Place, to: Place, liters: Liters }

// Water that stood in one of a zone's tanks.
pub data Stock { zone: Id, storage: Storage }

fn Stock.change(self) -> Int { @storage.closing - @storage.opening }

pub data Balance { inflow: Int = 0, outflow: Int = 0, storage_change: Int = 0 }

// This is positive if water went missing, and negative if more left than can be accounted for.
pub fn Balance.unexplained(self) -> Int { @inflow - @outflow - @storage_change }

// What came in, and what was drawn from the tanks.
pub fn Balance.water(self) -> Int { @inflow + max(-@storage_change, 0) }

// What a transfer adds to the water in all zones together.
spec fn Transfer.gain(self) -> Int {
  (if @to is :zone(_) { @liters } else { 0 }) - (if @from is :zone(_) { @liters } else { 0 })
}

pub spec fn enters(from: Place, to: Place, zones: [Id]) -> Bool {
  to.is_among(zones) and not from.is_among(zones)
}

pub spec fn moved(transfers: [Transfer], is_route: fn(Place, Place) -> Bool) -> Int {
  transfers.sum(each => if is_route(each.from, each.to) { each.liters } else { 0 })
}

pub spec fn inflow(transfers: [Transfer], zones: [Id]) -> Int {
  moved(transfers, (from, to) => enters(from, to, zones))
}

pub spec fn outflow(transfers: [Transfer], zones: [Id]) -> Int {
  moved(transfers, (from, to) => enters(to, from, zones))
}

pub spec fn storage_change(stocks: [Stock], zones: [Id]) -> Int {
  stocks.sum(each => if zones.has(each.zone) { each.change() } else { 0 })
}

// Restates what `balances` claims of an area's number in terms of that area's zones.
pub proof fn by_zones(
  areas: Grouping,
  area: Int,
  zones: [Id],
  transfers: [Transfer],
  stocks: [Stock],
) {
  require areas.is_made_of(area, zones)
  claim transfers.sum(each => each.into(areas, area)) == inflow(transfers, zones)
  claim transfers.sum(each => each.out_of(areas, area)) == outflow(transfers, zones)
  claim stocks.sum(each => each.change_in(areas, area)) == storage_change(stocks, zones)
}

spec fn is_in(place: Place, areas: Grouping, area: Int) -> Bool {
  place is :zone(id) and areas.find(id) is some(found) and found == area
}

spec fn Transfer.into(self, areas: Grouping, area: Int) -> Int {
  if is_in(@to, areas, area) and not is_in(@from, areas, area) { @liters } else { 0 }
}

spec fn Transfer.out_of(self, areas: Grouping, area: Int) -> Int {
  if is_in(@from, areas, area) and not is_in(@to, areas, area) { @liters } else { 0 }
}

spec fn Stock.change_in(self, areas: Grouping, area: Int) -> Int {
  if areas.find(@zone) is some(found) and found == area { @change() } else { 0 }
}

// Returns the balance of each area, by its number. Water that stays inside an area isn't counted.
pub fn balances(areas: Grouping, transfers: [Transfer], stocks: [Stock]) -> List<Balance> {
  // An area's flows are the water that crossed its edge, and its storage is its own tanks'.
  claim every area, account in result {
    account.inflow == transfers.sum(each => each.into(areas, area))
      and account.outflow == transfers.sum(each => each.out_of(areas, area))
      and account.storage_change == stocks.sum(each => each.change_in(areas, area))
  }

  // However the zones are merged, the bookkeeping makes and loses no water.
  claim result.sum(each => each.inflow - each.outflow) == transfers.sum(each => each.gain())
  claim result.sum(each => each.storage_change) == stocks.sum(each => each.change())

  var accounts = List.filled(areas.count, Balance {})
  for transfer in transfers {
    (giver, receiver) = (areas.area_around(transfer.from), areas.area_around(transfer.to))
    if giver == receiver { continue }

    if giver is some(area) { accounts[area].outflow += transfer.liters }
    if receiver is some(area) { accounts[area].inflow += transfer.liters }
  }

  for stock in stocks {
    accounts[areas.area_of(stock.zone)].storage_change += stock.change()
  }

  accounts
}

// Where the whole camp's new water went.
pub data Totals {
  supply: Int,
  to_districts: Int,
  to_outlets: Int,
  on_trucks_change: Int,
  storage_change: Int,
}

pub fn Totals.unexplained(self) -> Int {
  @supply - @to_districts - @to_outlets - @on_trucks_change - @storage_change
}

pub fn totals(transfers: [Transfer], stocks: [Stock]) -> Totals {
  // Only water from a source is supply.
  claim result.supply
    == transfers.filter(each => each.from is :source(_)).sum(each => Int(each.liters))

  loaded = liters_where(transfers, transfer => transfer.to is :road)
  unloaded = liters_where(transfers, transfer => transfer.from is :road)
  Totals {
    supply: liters_where(transfers, transfer => transfer.from is :source(_)),
    to_districts: liters_where(transfers, transfer => transfer.to is :district(_)),
    to_outlets: liters_where(transfers, transfer => transfer.to is :outlet(_)),
    on_trucks_change: loaded - unloaded,
    storage_change: stocks.sum(stock => stock.change()),
  }
}

inline fn liters_where(transfers: [Transfer], is_counted: pure fn(Transfer) -> Bool) -> Int {
  transfers.sum(transfer => if is_counted(transfer) { Int(transfer.liters) } else { 0 })
}

// Adding a trip from a zone leaves every day's supply as it was.
pub proof fn trucking_adds_no_supply(
  others: [Transfer],
  all: [Transfer],
  trip: Trip,
  day: time.Date,
) {
  require trip.from is :zone(_)
  require trip.transfer_on(day) is some(load) and all == others + [load]
  claim totals(all, []).supply == totals(others, []).supply
}
