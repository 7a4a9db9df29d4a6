// Balances each area over a period. That shows a leak which is within each day's tolerance.
import ./areas { Area, Verdict }
import ./ledger { Balance, enters }
import ./losses { BalancedDay }
import ./miscounts
import ./network { Id, LossRule, Percent }
import ./survey { MeterDay }

// What a period needs of one area's day. A year of whole surveys would take much memory.
pub data AreaDay { balance: Balance, verdict: Verdict, idle_meters: List<Id>, spares: List<Spare> }

// How much of an area's missing water may have turned up beyond one meter, if that one miscounts.
pub data Spare { meter: Id, liters: Int }

// A dry day is judged here, since its liters add to a row like any others. /losses lists its zones
// as unjudged, since it can't show that a leak has ended.
fn AreaDay.is_judged(self) -> Bool { @verdict is :balanced | :loss }

// The days on which each set of zones was one area, by those zones in sorted order.
pub type Rows = Map<List<Id>, List<AreaDay>>

spec fn days_with(rows: Rows, zone: Id) -> Int {
  rows.entry_list().sum(row => if row.key.has(zone) { row.value.size } else { 0 })
}

pub fn add_day(edit rows: Rows, day: BalancedDay) {
  // The day goes into one row for each area, so a zone that's in one area gets it just once.
  claim every zone: Id {
    days_with(rows, zone)
      == days_with(old rows, zone) + day.areas.count(area => area.zones.has(zone))
  }

  // With the claim on `largest_first`, this says that one wrong meter never makes a row a loss.
  claim every wrong in day.meters {
    every flowed: Int {
      if is_only_fault(wrong, flowed, day) and are_explained_by(old rows, wrong.id) {
        are_explained_by(rows, wrong.id)
      }
    }
  }

  for area in day.areas {
    rows.get_or_insert(area.zones.sorted(), []).push(area_day(area, day))
  }
}

fn area_day(area: Area, day: BalancedDay) -> AreaDay {
  claim result.balance == area.balance and result.verdict == area.verdict
  claim every id: Id {
    spare_of(result.spares, id)
      == day.meters.sum(meter => if meter.id == id { to_spare(meter, area, day) } else { 0 })
  }

  claim every wrong in day.meters {
    every flowed: Int {
      if day.areas.has(area) and is_only_fault(wrong, flowed, day) {
        result.is_explained_by(wrong.id)
      }
    }
  } by {
    sum_of_one(day.meters, wrong, meter => to_spare(meter, area, day))
    prove if day.areas.has(area) and is_only_fault(wrong, flowed, day) {
      area.verdict is :unknown or missing(area.balance) <= to_spare(wrong, area, day)
    }
  }

  var spares = List<Spare>()
  for at, meter in day.meters {
    invariant every id: Id {
      spare_of(spares, id)
        == day.meters[..at].sum(done => if done.id == id { to_spare(done, area, day) } else { 0 })
    }

    if spare_beyond(meter, area, day) is some(liters) {
      spares.push(Spare { meter: meter.id, liters })
    }
  }

  idle_meters = if area.verdict is :loss { survey.idle_out_of(day.meters, area.zones) } else { [] }
  AreaDay { balance: area.balance, verdict: area.verdict, idle_meters, spares }
}

spec fn to_spare(meter: MeterDay, area: Area, day: BalancedDay) -> Int {
  leads_in = enters(meter.from, meter.to, area.zones)
  leads_out = enters(meter.to, meter.from, area.zones)
  if meter.joins_zones()
      and meter.flow is :known(liters)
      and (leads_out or (leads_in and liters > 0))
      and (if leads_in { meter.from } else { meter.to }) is :zone(far)
      and day.area_of(far) is some(beyond) {
    if beyond.verdict is :unknown { missing(area.balance) } else { -missing(beyond.balance) }
  } else {
    0
  }
}

// Returns none unless the meter joins the area to another zone, and could have made a loss in it.
fn spare_beyond(meter: MeterDay, area: Area, day: BalancedDay) -> Int? {
  claim (result else 0) == to_spare(meter, area, day)

  ends = try miscounts.ends_of(meter, area.zones)
  beyond = day.area_of(ends.outside) else panic("every zone is in an area")
  miscounts.spare_liters(area, beyond)
}

// A doubtful row is missing too much water, but a wrong measurement could account for that.
pub type RowVerdict = unknown | balanced | surplus | doubtful | loss

pub data AreaTotal {
  zones: List<Id>,
  days_balanced: Int,
  days_loss: Int,
  days_surplus: Int,
  days_unknown: Int,
  inflow_liters: Int,
  outflow_liters: Int,
  storage_change_liters: Int,
  unexplained_liters: Int,
  surplus_liters: Int,
  allowed_liters: Int,
  idle_meters: List<Id>,
  suspect_meters: List<Id>,
  verdict: RowVerdict,
}

// A period has its own percentage, so the rule's isn't used.
pub fn largest_first(rows: Rows, percent: Percent, rule: LossRule) -> List<AreaTotal> {
  claim result.size == rows.size
  claim every zones, days in rows { result.has(total(zones, days, percent, rule)) }
  claim every meter: Id {
    if are_explained_by(rows, meter) {
      every row in result { row.verdict is not :loss }
    }
  }

  rows
    .map((zones, days) => total(zones, days, percent, rule))
    .sorted_by(row => (-row.unexplained_liters, row.zones[..]))
}

spec fn spare_of(spares: [Spare], meter: Id) -> Int {
  spares.sum(spare => if spare.meter == meter { spare.liters } else { 0 })
}

fn total(zones: [Id], days: [AreaDay], percent: Percent, rule: LossRule) -> AreaTotal {
  claim result.zones == zones
  claim result.days_balanced + result.days_loss + result.days_surplus + result.days_unknown
    == days.size
  claim result.inflow_liters
    == result.outflow_liters + result.storage_change_liters + result.unexplained_liters

  // No figure takes anything from an unknown day.
  spec judged_days = days.filter(day => day.verdict is :balanced | :loss)
  claim result.days_balanced + result.days_loss == judged_days.size
  claim result.inflow_liters == judged_days.sum(day => day.balance.inflow)
  claim result.outflow_liters == judged_days.sum(day => day.balance.outflow)
  claim result.storage_change_liters == judged_days.sum(day => day.balance.storage_change)
  claim result.surplus_liters == days
    .filter(day => day.verdict is :surplus)
    .sum(day => day.balance.outflow + day.balance.storage_change - day.balance.inflow)

  spec water = judged_days.sum(day => day.balance.inflow - min(day.balance.storage_change, 0))
  claim result.allowed_liters
    == max((water * percent).floor_div(100), rule.liters * judged_days.size)

  // Only a row that's missing more than its allowance, over enough days, has suspects.
  claim every meter: Id {
    result.suspect_meters.has(meter)
      == (judged_days.size >= rule.days
        and result.unexplained_liters > result.allowed_liters
        and result.unexplained_liters - judged_days.sum(day => spare_of(day.spares, meter))
          <= result.allowed_liters)
  }

  claim (result.verdict is :unknown) == (judged_days.size < rule.days)
  claim if judged_days.size >= rule.days {
    (lost, limit) = (result.unexplained_liters, result.allowed_liters)
    (result.verdict is :balanced) == (-limit <= lost <= limit)
      and (result.verdict is :surplus) == (lost < -limit)
      and (result.verdict is :loss)
        == (lost > limit
          and lost - result.surplus_liters > limit
          and result.suspect_meters.is_empty())
  }

  claim every meter: Id {
    if days.all(day => day.is_explained_by(meter)) { result.verdict is not :loss }
  }

  judged = days.filter(day => day.is_judged())
  unexplained = judged.sum(day => day.balance.unexplained())
  surplus = days.sum(day => if day.verdict is :surplus { -day.balance.unexplained() } else { 0 })
  allowed = allowance(judged, percent, rule)
  prove every meter: Id {
    if days.all(day => day.is_explained_by(meter)) {
      unexplained <= judged.sum(day => spare_of(day.spares, meter))
    }
  }

  var suspect_meters = List<Id>()
  verdict: RowVerdict = if judged.size < rule.days {
    :unknown
  } else if unexplained.abs() <= allowed {
    :balanced
  } else if unexplained < 0 {
    :surplus
  } else {
    excess = unexplained - allowed
    suspect_meters = meters_with_spare(judged, at_least: excess)
    if suspect_meters.is_empty() and surplus < excess { :loss } else { :doubtful }
  }

  AreaTotal {
    zones,
    days_balanced: days.count(day => day.verdict is :balanced),
    days_loss: days.count(day => day.verdict is :loss),
    days_surplus: days.count(day => day.verdict is :surplus),
    days_unknown: days.count(day => day.verdict is :unknown),
    inflow_liters: judged.sum(day => day.balance.inflow),
    outflow_liters: judged.sum(day => day.balance.outflow),
    storage_change_liters: judged.sum(day => day.balance.storage_change),
    unexplained_liters: unexplained,
    surplus_liters: surplus,
    allowed_liters: allowed,
    idle_meters: Set.of(days.flat_map(day => day.idle_meters)).keys().sorted(),
    suspect_meters,
    verdict,
  }
}

fn meters_with_spare(judged: [AreaDay], at_least: Int) -> List<Id> {
  require at_least > 0
  claim every meter: Id {
    result.has(meter) == (judged.sum(day => spare_of(day.spares, meter)) >= at_least)
  }

  var sums = Map<Id, Int>()
  for age, day in judged {
    invariant every meter: Id {
      (sums.get(meter) else 0) == judged[..age].sum(done => spare_of(done.spares, meter))
    }

    for at, spare in day.spares {
      invariant every meter: Id {
        (sums.get(meter) else 0)
          == judged[..age].sum(done => spare_of(done.spares, meter))
            + spare_of(day.spares[..at], meter)
      }

      sums.get_or_insert(spare.meter, 0) += spare.liters
    }
  }

  sums.retain((_, liters) => liters >= at_least)
  sums.keys().sorted()
}

fn allowance(judged: [AreaDay], percent: Percent, rule: LossRule) -> Int {
  // A year's water fits in an Int, but a hundred times as much may not.
  water = judged.sum(day => day.balance.water())
  share = water.mul_div(percent, 100, :floor) else panic("a share of an Int fits")
  max(share, rule.liters * judged.size)
}

// The rest is for the claims that one wrong meter never makes a row a loss.

// Whether nothing leaked on this day, and no meter but this one was wrong. All that's unexplained
// is then what it counted beyond what flowed. If it failed, its two zones are in one area.
spec fn is_only_fault(wrong: MeterDay, flowed: Int, day: BalancedDay) -> Bool {
  error = wrong.counted() - flowed
  wrong.joins_zones()
    and flowed >= 0
    and day.meters.count(meter => meter.id == wrong.id) == 1
    and every area in day.areas {
      (leads_in, leads_out) =
        (enters(wrong.from, wrong.to, area.zones), enters(wrong.to, wrong.from, area.zones))
      area.verdict is :unknown
        or (missing(area.balance) == (if leads_in { error } else if leads_out { -error } else { 0 })
          and (wrong.flow is :known(_) or not (leads_in or leads_out)))
    }
}

spec fn missing(account: Balance) -> Int {
  account.inflow - account.outflow - account.storage_change
}

// Whether all that's missing may have turned up beyond this meter.
spec fn AreaDay.is_explained_by(self, meter: Id) -> Bool {
  @verdict is :unknown or missing(@balance) <= spare_of(@spares, meter)
}

spec fn are_explained_by(rows: Rows, meter: Id) -> Bool {
  every _, days in rows {
    every day in days { day.is_explained_by(meter) }
  }
}

proof fn sum_of_one(meters: [MeterDay], one: MeterDay, liters: fn(MeterDay) -> Int) {
  claim if meters.has(one) and meters.count(meter => meter.id == one.id) == 1 {
    meters.sum(meter => if meter.id == one.id { liters(meter) } else { 0 }) == liters(one)
  }

  if meters.size > 0 { sum_of_one(meters[..meters.size - 1], one, liters) }
}
