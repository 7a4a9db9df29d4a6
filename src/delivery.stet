// A tanker's trip with one load.
import time
import ./calendar
import ./ledger { Transfer }
import ./network { Id, Place }

// This is several times what the largest tanker carries.
pub type Load = Int where 1 <= it <= 100_000

pub data Trip {
  truck: Id,
  from: Place,
  to: Place,
  liters: Load,
  loaded_at: Moment,
  delivered_at: Moment,
} where from.can_give() and to.can_receive() and loaded_at <= delivered_at

// A load leaves its origin on the day that it's loaded, and arrives on the day that it's delivered.
pub fn Trip.transfer_on(self, day: time.Date) -> Transfer? {
  // A load comes from a source only if it was loaded at one, and then only on that one day.
  claim (result?.from is some(:source(_)))
    == (@from is :source(_) and day == calendar.day_of(@loaded_at))
  claim if result is some(transfer) { transfer.liters == @liters }

  // No other place gives or gets the load, and neither end does on any other day.
  claim (result?.from == some(@from)) == (day == calendar.day_of(@loaded_at))
  claim (result?.to == some(@to)) == (day == calendar.day_of(@delivered_at))
  claim if result is some(transfer) {
    (transfer.from == @from or transfer.from is :road)
      and (transfer.to == @to or transfer.to is :road)
  }

  leaves = calendar.day_of(@loaded_at) == day
  arrives = calendar.day_of(@delivered_at) == day
  if not leaves and not arrives { return none }

  Transfer {
    from: if leaves { @from } else { :road },
    to: if arrives { @to } else { :road },
    liters: @liters,
  }
}

// A void delivery is kept, so that a late repeat of it isn't counted afresh.
pub data Delivery { trip: Trip, posted_by: Text, is_void: Bool = false }
