// Balances a day's zones, merging those that no working meter tells apart.
import ./grouping { Grouping, Link }
import ./ledger { Balance }
import ./network { Id, LossRule }
import ./survey { Survey }

// A surplus is more water out than in, so some measurement is wrong. An area is unknown if one of
// its tanks, or a meter on its edge, has failed, since what that missed is in its difference too.
pub type Verdict = balanced | loss | surplus | unknown

pub data Area { zones: List<Id>, balance: Balance, verdict: Verdict }

pub fn balance(survey: Survey) -> List<Area> {
  merged = merge_across_failures(survey)
  balances = ledger.balances(merged, survey.transfers(), survey.stocks())
  unmeasured = unmeasured_areas(survey, merged)
  survey.network.zones.group_by(zone => merged.area_of(zone)).map((number, zones) => {
    account = balances[number]
    verdict: Verdict = if unmeasured.has(number) {
      :unknown
    } else {
      judge(account, survey.network.loss_rule)
    }

    Area { zones, balance: account, verdict }
  })
}

// Says where in the list each zone's area is.
pub fn positions_by_zone(balanced: [Area]) -> Map<Id, Size> {
  var positions = Map<Id, Size>()
  for position, area in balanced {
    for zone in area.zones { positions[zone] = position }
  }

  positions
}

fn merge_across_failures(survey: Survey) -> Grouping {
  links = survey.meters.filter_map(meter => match (meter.flow, meter.from, meter.to) {
    (:failed(_), :zone(from), :zone(to)) => some(Link { from, to })
    else => none
  })

  grouping.merge(survey.network.zones, links)
}

fn unmeasured_areas(survey: Survey, merged: Grouping) -> Set<Size> {
  var numbers = Set<Size>()
  for meter in survey.meters {
    if meter.flow is :known(_) { continue }

    match (meter.from, meter.to) {
      (:zone(_), :zone(_)) => {}  // Its two sides have been merged.
      (:zone(zone), _) | (_, :zone(zone)) => numbers.add(merged.area_of(zone))
      else => {}
    }
  }

  for tank in survey.tanks {
    if tank.storage is :failed(_) { numbers.add(merged.area_of(tank.zone)) }
  }

  numbers
}

fn judge(account: Balance, rule: LossRule) -> Verdict {
  allowed = tolerance(account, rule)
  if account.unexplained() > allowed { return :loss }

  if account.unexplained() < -allowed { :surplus } else { :balanced }
}

// The difference that's put down to imprecise sensors. It's a share of the area's water, which is
// what came in and what was drawn from its tanks.
pub fn tolerance(account: Balance, rule: LossRule) -> Int {
  water = account.inflow + max(-account.storage_change, 0)
  max(water * rule.percent / 100, rule.liters)
}
