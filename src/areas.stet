// Balances a day's zones, merging those that no working meter tells apart.
import ./grouping { Grouping, Link }
import ./ledger { Balance }
import ./network { Id, LossRule }
import ./survey { MeterDay, Survey }

// A surplus is more water out than in, so some measurement is wrong. An area is unknown if one of
// its tanks, or a meter on its edge, has failed, since what that missed is in its difference too.
pub type Verdict = balanced | loss | surplus | unknown

// A dry area is balanced, but had too little water to show a loss, so it may leak all the same.
pub data Area { zones: List<Id>, balance: Balance, verdict: Verdict, is_dry: Bool }

// Whether these zones have a failed tank, or a failed meter to or from anything but a zone.
pub spec fn is_unmeasured(survey: Survey, zones: [Id]) -> Bool {
  survey.tanks.any(tank => tank.storage is :failed(_) and zones.has(tank.zone))
    or survey.meters.any(meter => {
      meter.flow is :failed(_)
        and (meter.from.is_among(zones) or meter.to.is_among(zones))
        and not meter.joins_zones()
    })
}

// Whether every meter between one of these zones and any other works.
spec fn is_told_apart(survey: Survey, side: [Id]) -> Bool {
  every meter in survey.meters {
    if meter.flow is :failed(_) and meter.from is :zone(from) and meter.to is :zone(to) {
      side.has(from) == side.has(to)
    }
  }
}

// A difference counts if it's more than both of the rule's limits. It's a loss if water went
// missing, and a surplus if more left than there was.
pub spec fn verdict_by(rule: LossRule, inflow: Int, outflow: Int, storage_change: Int) -> Verdict {
  missing = inflow - outflow - storage_change
  size = max(missing, -missing)
  water = max(inflow, inflow - storage_change)
  if size <= rule.liters or size * 100 <= water * rule.percent { return :balanced }

  if missing > 0 { :loss } else { :surplus }
}

pub fn balance(survey: Survey) -> List<Area> {
  // Each of the network's zones is in just one area, and the areas hold nothing else.
  claim every zone: Id {
    result.count(area => area.zones.has(zone)) == if survey.network.zones.has(zone) { 1 } else { 0 }
  }

  claim every area in result { area.zones.size > 0 }

  // An area has its own zones' balance.
  claim every area in result {
    area.balance.inflow == survey.inflow(area.zones)
      and area.balance.outflow == survey.outflow(area.zones)
      and area.balance.storage_change == survey.storage_change(area.zones)
  }

  // It's unknown just when that balance is incomplete, and is otherwise judged by it.
  claim every area in result {
    (area.verdict is :unknown) == is_unmeasured(survey, area.zones)
  }

  claim every area in result {
    Balance { inflow, outflow, storage_change } = area.balance
    area.verdict is :unknown
      or area.verdict == verdict_by(survey.network.loss_rule, inflow, outflow, storage_change)
  }

  claim every area in result {
    water = area.balance.inflow - min(area.balance.storage_change, 0)
    area.is_dry == (area.verdict is :balanced and water <= survey.network.loss_rule.liters)
  }

  // No area passes for sound if it could have lost every liter and still been balanced, unless the
  // rule allows that of any amount.
  claim every area in result {
    rule = survey.network.loss_rule
    if area.verdict is :balanced and not area.is_dry and rule.percent < 100 {
      verdict_by(rule, area.balance.inflow, 0, min(area.balance.storage_change, 0)) is :loss
    }
  }

  // No area ends at a failed meter between two of the network's zones.
  claim every area in result {
    every meter in survey.meters {
      if meter.flow is :failed(_)
          and meter.from is :zone(from)
          and meter.to is :zone(to)
          and survey.network.zones.has(from)
          and survey.network.zones.has(to) {
        area.zones.has(from) == area.zones.has(to)
      }
    }
  }

  // Nor is more merged than that takes: no area crosses a line on which every meter works.
  claim every side: List<Id> {
    if is_told_apart(survey, side) {
      every area in result {
        every a in area.zones {
          every b in area.zones { side.has(a) == side.has(b) }
        }
      }
    }
  }

  merged = merge_across_failures(survey)
  balances = ledger.balances(merged, survey.transfers(), survey.stocks())
  unmeasured = unmeasured_areas(survey, merged)
  merged.members(survey.network.zones).map((number, zones) => {
    proof ledger.by_zones(merged, number, zones, survey.transfers(), survey.stocks())
    account = balances[number]
    verdict: Verdict = if unmeasured.has(number) {
      :unknown
    } else {
      judge(account, survey.network.loss_rule)
    }

    is_dry = verdict is :balanced and account.water() <= survey.network.loss_rule.liters
    Area { zones, balance: account, verdict, is_dry }
  })
}

// Says where in the list each zone's area is.
pub fn positions_by_zone(balanced: [Area]) -> Map<Id, Size> {
  claim every zone, position in result {
    position < balanced.size and balanced[position].zones.has(zone)
  }

  claim every position, area in balanced {
    every zone in area.zones {
      if balanced.count(each => each.zones.has(zone)) <= 1 { result.get(zone) == some(position) }
    }
  }

  var positions = Map<Id, Size>()
  for position, area in balanced {
    for zone in area.zones { positions[zone] = position }
  }

  positions
}

fn merge_across_failures(survey: Survey) -> Grouping {
  links = survey.meters.filter_map(meter => match (meter.flow, meter.from, meter.to) {
    (:failed(_), :zone(from), :zone(to)) => some(Link { from, to })
    else => none
  })

  grouping.merge(survey.network.zones, links)
}

fn unmeasured_areas(survey: Survey, merged: Grouping) -> Set<Size> {
  claim every meter in survey.meters {
    if failed_edge(meter) is some(zone) { merged.find(zone) is some(area) and result.has(area) }
  }

  claim every tank in survey.tanks {
    if tank.storage is :failed(_) { merged.find(tank.zone) is some(area) and result.has(area) }
  }

  claim every area in result {
    survey.meters.any(meter => failed_edge(meter) is some(zone) and merged.find(zone) == some(area))
      or survey.tanks.any(
        tank => tank.storage is :failed(_) and merged.find(tank.zone) == some(area)
      )
  }

  var numbers = Set<Size>()
  for meter in survey.meters {
    if failed_edge(meter) is some(zone) { numbers.add(merged.area_of(zone)) }
  }

  for tank in survey.tanks {
    if tank.storage is :failed(_) { numbers.add(merged.area_of(tank.zone)) }
  }

  numbers
}

// Returns the zone of a meter that has failed and has no zone on its other side to merge with.
fn failed_edge(meter: MeterDay) -> Id? {
  match (meter.flow, meter.from, meter.to) {
    (:known(_), _, _) | (_, :zone(_), :zone(_)) => none
    (_, :zone(zone), _) | (_, _, :zone(zone)) => zone
    else => none
  }
}

fn judge(account: Balance, rule: LossRule) -> Verdict {
  claim result == verdict_by(rule, account.inflow, account.outflow, account.storage_change)

  allowed = tolerance(account, rule)
  if account.unexplained() > allowed { return :loss }

  if account.unexplained() < -allowed { :surplus } else { :balanced }
}

// The difference that's put down to imprecise sensors.
pub fn tolerance(account: Balance, rule: LossRule) -> Int {
  max(account.water() * rule.percent / 100, rule.liters)
}
