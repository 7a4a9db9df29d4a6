// Finds the meters on a loss's edge that the area beyond them couldn't check. If one miscounts, the
// readings are the same as for a real leak, so the loss stands, and the meter is named with it.
import ./areas { Area }
import ./losses { BalancedDay }
import ./miscounts
import ./network { Id, Place }
import ./survey { MeterDay }

// Whether water that's missing at one place, among these zones, may have turned up unnoticed at
// another, beyond them.
spec fn may_turn_up(inside: Place, outside: Place, zones: [Id], balanced: [Area]) -> Bool {
  inside.is_among(zones) and not outside.is_among(zones) and any near in balanced {
    any far in balanced {
      missing = near.balance.inflow - near.balance.outflow - near.balance.storage_change
      spare = far.balance.outflow + far.balance.storage_change - far.balance.inflow
      inside.is_among(near.zones)
        and outside.is_among(far.zones)
        and near.verdict is :loss
        and (far.verdict is :unknown or spare >= missing)
    }
  }
}

spec fn is_unchecked(meter: MeterDay, zones: [Id], balanced: [Area]) -> Bool {
  meter.flow is :known(liters)
    and (may_turn_up(meter.from, meter.to, zones, balanced)
      or (liters > 0 and may_turn_up(meter.to, meter.from, zones, balanced)))
}

pub fn meter_ids(zones: [Id], day: BalancedDay) -> List<Id> {
  claim result
    == day.meters.filter(meter => is_unchecked(meter, zones, day.areas)).map(meter => meter.id)

  day.meters.filter(meter => could_explain_loss(meter, zones, day)).map(meter => copy meter.id)
}

fn could_explain_loss(meter: MeterDay, zones: [Id], day: BalancedDay) -> Bool {
  claim result == is_unchecked(meter, zones, day.areas)

  ends = miscounts.ends_of(meter, zones) else return false
  inside = day.area_of(ends.inside) else panic("every zone is in an area")
  outside = day.area_of(ends.outside) else panic("every zone is in an area")
  inside.verdict is :loss
    and miscounts.spare_liters(inside, outside) >= inside.balance.unexplained()
}
