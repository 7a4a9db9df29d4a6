// A tanker's trip with one load.
import ./network { Id, Place }

// This is several times what the largest tanker carries.
pub type Load = Int where 1 <= it <= 100_000

pub data Trip {
  truck: Id,
  from: Place,
  to: Place,
  liters: Load,
  loaded_at: Moment,
  delivered_at: Moment,
} where from.can_give() and to.can_receive() and loaded_at <= delivered_at

// A void delivery is kept, so that a late repeat of it isn't counted afresh.
pub data Delivery { trip: Trip, posted_by: Text, is_void: Bool = false }
