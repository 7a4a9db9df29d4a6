// One day's bookkeeping, in whole liters.
import ./alignment { Storage }
import ./grouping { Grouping }
import ./network { Id, Liters, Place }

// Water that moved, by pipe or by truck.
pub data Transfer { from: Place, to: Place, liters: Liters }

// Water that stood in one of a zone's tanks.
pub data Stock { zone: Id, storage: Storage }

fn Stock.change(self) -> Int { @storage.closing - @storage.opening }

pub data Balance { inflow: Int = 0, outflow: Int = 0, storage_change: Int = 0 }

// This is positive if water went missing, and negative if more left than can be accounted for.
pub fn Balance.unexplained(self) -> Int { @inflow - @outflow - @storage_change }

// Returns the balance of each area, by its number. Water that stays inside an area isn't counted.
pub fn balances(areas: Grouping, transfers: [Transfer], stocks: [Stock]) -> List<Balance> {
  var accounts = List.filled(areas.count, Balance {})
  for transfer in transfers {
    (giver, receiver) = (areas.area_around(transfer.from), areas.area_around(transfer.to))
    if giver == receiver { continue }

    if giver is some(area) { accounts[area].outflow += transfer.liters }
    if receiver is some(area) { accounts[area].inflow += transfer.liters }
  }

  for stock in stocks {
    accounts[areas.area_of(stock.zone)].storage_change += stock.change()
  }

  accounts
}

// Where the whole camp's new water went.
pub data Totals {
  supply: Int,
  to_districts: Int,
  to_outlets: Int,
  on_trucks_change: Int,
  storage_change: Int,
}

pub fn Totals.unexplained(self) -> Int {
  @supply - @to_districts - @to_outlets - @on_trucks_change - @storage_change
}

pub fn totals(transfers: [Transfer], stocks: [Stock]) -> Totals {
  loaded = liters_where(transfers, transfer => transfer.to is :road)
  unloaded = liters_where(transfers, transfer => transfer.from is :road)
  Totals {
    supply: liters_where(transfers, transfer => transfer.from is :source(_)),
    to_districts: liters_where(transfers, transfer => transfer.to is :district(_)),
    to_outlets: liters_where(transfers, transfer => transfer.to is :outlet(_)),
    on_trucks_change: loaded - unloaded,
    storage_change: stocks.sum(stock => stock.change()),
  }
}

inline fn liters_where(transfers: [Transfer], is_counted: pure fn(Transfer) -> Bool) -> Int {
  transfers.sum(transfer => if is_counted(transfer) { Int(transfer.liters) } else { 0 })
}
