// Balances a day's zones, merging those that no working meter tells apart.
import ./grouping { Grouping, Link }
import ./ledger { Balance }
import ./network { Id, LossRule, Place }
import ./survey { MeterDay, Survey }

// A surplus is more water out than in, so some measurement is wrong. An area is unknown if one of
// its tanks, or a meter on its edge, has failed, since what that missed is in its difference too.
pub type Verdict = balanced | loss | surplus | unknown

pub data Area { zones: List<Id>, balance: Balance, verdict: Verdict }

spec fn Area.holds(self, place: Place) -> Bool { place is :zone(id) and @zones.has(id) }

pub fn balance(survey: Survey) -> List<Area> {
  // No area ends at a failed meter between two of the network's zones.
  claim every area in result {
    every meter in survey.meters {
      if meter.flow is :failed(_)
          and meter.from is :zone(from)
          and meter.to is :zone(to)
          and survey.network.zones.has(from)
          and survey.network.zones.has(to) {
        area.zones.has(from) == area.zones.has(to)
      }
    }
  }

  // An area isn't judged if a failed meter joins it to anything but a zone, or its tank has failed.
  claim every area in result {
    every meter in survey.meters {
      if meter.flow is :failed(_) and (area.holds(meter.from) or area.holds(meter.to)) {
        area.verdict is :unknown or (meter.from is :zone(_) and meter.to is :zone(_))
      }
    }
  }

  claim every area in result {
    every tank in survey.tanks {
      if tank.storage is :failed(_) and area.zones.has(tank.zone) { area.verdict is :unknown }
    }
  }

  merged = merge_across_failures(survey)
  balances = ledger.balances(merged, survey.transfers(), survey.stocks())
  unmeasured = unmeasured_areas(survey, merged)
  survey.network.zones.group_by(zone => merged.area_of(zone)).map((number, zones) => {
    account = balances[number]
    verdict: Verdict = if unmeasured.has(number) {
      :unknown
    } else {
      judge(account, survey.network.loss_rule)
    }

    Area { zones, balance: account, verdict }
  })
}

// Says where in the list each zone's area is.
pub fn positions_by_zone(balanced: [Area]) -> Map<Id, Size> {
  var positions = Map<Id, Size>()
  for position, area in balanced {
    for zone in area.zones { positions[zone] = position }
  }

  positions
}

fn merge_across_failures(survey: Survey) -> Grouping {
  links = survey.meters.filter_map(meter => match (meter.flow, meter.from, meter.to) {
    (:failed(_), :zone(from), :zone(to)) => some(Link { from, to })
    else => none
  })

  grouping.merge(survey.network.zones, links)
}

fn unmeasured_areas(survey: Survey, merged: Grouping) -> Set<Size> {
  claim every meter in survey.meters {
    if failed_edge(meter) is some(zone) { merged.find(zone) is some(area) and result.has(area) }
  }

  claim every tank in survey.tanks {
    if tank.storage is :failed(_) { merged.find(tank.zone) is some(area) and result.has(area) }
  }

  var numbers = Set<Size>()
  for meter in survey.meters {
    if failed_edge(meter) is some(zone) { numbers.add(merged.area_of(zone)) }
  }

  for tank in survey.tanks {
    if tank.storage is :failed(_) { numbers.add(merged.area_of(tank.zone)) }
  }

  numbers
}

// Returns the zone of a meter that has failed and has no zone on its other side to merge with.
fn failed_edge(meter: MeterDay) -> Id? {
  match (meter.flow, meter.from, meter.to) {
    (:known(_), _, _) | (_, :zone(_), :zone(_)) => none
    (_, :zone(zone), _) | (_, _, :zone(zone)) => zone
    else => none
  }
}

fn judge(account: Balance, rule: LossRule) -> Verdict {
  // A loss is water that went missing, by more than both of the rule's limits.
  claim if account.inflow >= 0 {
    (result is :loss)
      == (account.unexplained() > rule.liters
        and account.unexplained() * 100
          > max(account.inflow, account.inflow - account.storage_change) * rule.percent)
  }

  allowed = tolerance(account, rule)
  if account.unexplained() > allowed { return :loss }

  if account.unexplained() < -allowed { :surplus } else { :balanced }
}

// The difference that's put down to imprecise sensors. It's a share of the area's water, which is
// what came in and what was drawn from its tanks.
pub fn tolerance(account: Balance, rule: LossRule) -> Int {
  water = account.inflow + max(-account.storage_change, 0)
  max(water * rule.percent / 100, rule.liters)
}
