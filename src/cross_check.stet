// Finds meters between zones that keep posting, but that the balances on their two sides show to be
// wrong. Believing one would put a loss on one side, and the same water as a surplus on the other.
import ./alignment { Failure }
import ./areas { Area }
import ./ledger
import ./network { Id, LossRule }
import ./survey { MeterDay, Survey }

// Whether the only change is that some meters between zones have failed.
spec fn only_doubts_meters(before: Survey, after: Survey) -> Bool {
  after.network == before.network
    and after.tanks == before.tanks
    and after.trucked == before.trucked
    and after.meters.size == before.meters.size
    and every at, meter in after.meters {
      was = before.meters[at]
      (meter.id, meter.from, meter.to) == (was.id, was.from, was.to)
        and (meter.flow == was.flow or (meter.flow is :failed(_) and was.joins_zones()))
    }
}

spec fn has_idle_inlet(area: Area, meters: [MeterDay]) -> Bool {
  any meter in meters {
    meter.flow is :known(0)
      and meter.joins_zones()
      and ledger.enters(meter.from, meter.to, area.zones)
  }
}

// Whether one area can't have sent most of the other's surplus through a meter that counted
// nothing.
spec fn rules_out_flow(upstream: Area, downstream: Area, meters: [MeterDay]) -> Bool {
  downstream.verdict is :surplus
    and upstream.verdict is :balanced
    and 2 * upstream.balance.unexplained() < -downstream.balance.unexplained()
    and not has_idle_inlet(upstream, meters)
}

// False for a working meter between a loss and a surplus, and for an idle one into an area that has
// a surplus which it may have carried, or into an unknown one from an area that has no surplus.
spec fn is_borne_out(meter: MeterDay, meters: [MeterDay], balanced: [Area]) -> Bool {
  every up, upstream in balanced {
    every down, downstream in balanced {
      if up != down
          and meter.flow is :known(liters)
          and meter.from.is_among(upstream.zones)
          and meter.to.is_among(downstream.zones) {
        (upstream.verdict, downstream.verdict) is not (:loss, :surplus) | (:surplus, :loss)
          and (liters > 0
            or downstream.verdict is :balanced | :loss
            or rules_out_flow(upstream, downstream, meters)
            or (upstream.verdict, downstream.verdict) is (:surplus, :unknown))
      }
    }
  }
}

// Whether this area lost water, and enough turned up in the other to account for much of that.
spec fn has_turned_up(loser: Area, neighbor: Area) -> Bool {
  loser.verdict is :loss
    and (neighbor.verdict is :surplus
      or (neighbor.verdict is :balanced
        and -2 * neighbor.balance.unexplained() >= loser.balance.unexplained()))
}

// Whether the areas on a meter's two sides give a reason to fail it. A merge can hide a leak, so
// none is made without one.
spec fn has_grounds(meter: MeterDay, why: Failure, meters: [MeterDay], balanced: [Area]) -> Bool {
  any upstream in balanced {
    any downstream in balanced {
      meter.from.is_among(upstream.zones)
        and meter.to.is_among(downstream.zones)
        and if why is :contradicted {
          has_turned_up(upstream, downstream) or has_turned_up(downstream, upstream)
        } else {
          meter.flow is :known(0)
            and downstream.verdict is :surplus | :unknown
            and not rules_out_flow(upstream, downstream, meters)
        }
    }
  }
}

// Returns the survey with those meters marked as failed.
pub fn apply(take survey: Survey) -> Survey {
  claim only_doubts_meters(old survey, result)

  // No loss is left to rest on a meter that the area on its other side speaks against.
  claim if areas.balance(result) returns balanced {
    every meter in result.meters { is_borne_out(meter, result.meters, balanced) }
  }

  // Each merge can show up another meter, as when two in a row are stuck.
  loop {
    invariant only_doubts_meters(old survey, survey)

    suspects = find_suspects(survey, areas.balance(survey))
    if suspects.is_empty() { return survey }

    // Stuck meters go first, since the surplus that one makes would contradict sound meters too.
    stuck = suspects.filter(((_, why)) => why is :possibly_stuck)
    failed = if stuck.is_empty() { suspects } else { stuck }
    for (position, why) in failed { survey.meters[position].flow = :failed(why) }
  }
}

fn find_suspects(survey: Survey, balanced: [Area]) -> List<(Size, Failure)> {
  proved require every zone: Id { balanced.count(area => area.zones.has(zone)) <= 1 }
  claim every suspect in result {
    suspect.0 < survey.meters.size and survey.meters[suspect.0].joins_zones()
  }

  claim every suspect in result {
    has_grounds(survey.meters[suspect.0], suspect.1, survey.meters, balanced)
  }

  claim if result.is_empty() {
    every meter in survey.meters { is_borne_out(meter, survey.meters, balanced) }
  }

  positions = areas.positions_by_zone(balanced)
  idly_fed = Set.of(survey.meters.filter_map(meter => {
    if meter.flow is :known(0) { crossing_of(meter, positions)?.downstream } else { none }
  }))

  prove every at, area in balanced {
    every meter in survey.meters {
      (meter.flow is :known(0) and crossing_of(meter, positions)?.downstream == some(at))
        == (meter.flow is :known(0)
          and meter.joins_zones()
          and ledger.enters(meter.from, meter.to, area.zones))
    }
  }

  prove every at, area in balanced { idly_fed.has(at) == has_idle_inlet(area, survey.meters) }

  rule = survey.network.loss_rule
  var suspects = List<(Size, Failure)>()
  for position, meter in survey.meters {
    invariant if suspects.is_empty() {
      every done in survey.meters[..position] { is_borne_out(done, survey.meters, balanced) }
    }

    invariant every suspect in suspects {
      suspect.0 < position
        and has_grounds(survey.meters[suspect.0], suspect.1, survey.meters, balanced)
    }

    Crossing { liters, upstream, downstream } = crossing_of(meter, positions) else continue
    if doubt(liters, balanced[upstream], balanced[downstream], idly_fed.has(upstream), rule)
        is some(why) {
      suspects.push((position, why))
    }
  }

  suspects
}

// What a working meter counted from one area into another, and the positions of those areas.
data Crossing { liters: Int, upstream: Size, downstream: Size }

fn crossing_of(meter: MeterDay, positions: Map<Id, Size>) -> Crossing? {
  (:known(liters), :zone(from), :zone(to)) = (meter.flow, meter.from, meter.to) else return none
  upstream = positions.get(from) else panic("every zone is in an area")
  downstream = positions.get(to) else panic("every zone is in an area")
  if upstream == downstream { none } else { Crossing { liters, upstream, downstream } }
}

// Returns why a meter between two areas is failed, or none if it's believed. An area is idly fed if
// a meter into it, from another area, counted nothing.
fn doubt(
  liters: Int,
  upstream: Area,
  downstream: Area,
  is_upstream_idly_fed: Bool,
  rule: LossRule,
) -> Failure? {
  // A stuck meter reads as a closed valve does. But water that passed it uncounted would be missing
  // from the area before it, unless a meter into that area is stuck too.
  if liters == 0 and downstream.verdict is :surplus {
    is_closed_valve = upstream.verdict is :balanced
      and 2 * upstream.balance.unexplained() < -downstream.balance.unexplained()
      and not is_upstream_idly_fed
    return if is_closed_valve { none } else { :possibly_stuck }
  }

  // Water that left uncounted can't explain a surplus, and merging would hide that surplus.
  if liters == 0 and downstream.verdict is :unknown and upstream.verdict is not :surplus {
    return :possibly_stuck
  }

  if offsets(upstream, downstream, rule) or offsets(downstream, upstream, rule) {
    return :contradicted
  }

  none
}

// Whether one area's loss may just be water that turned up in its neighbor. A large neighbor can
// take that in without showing a surplus, so it also counts if the two differences cancel. A loss
// that's just over the tolerance would cancel against next to nothing, so half of it has to turn
// up.
fn offsets(loser: Area, neighbor: Area, rule: LossRule) -> Bool {
  (lost, spare) = (loser.balance.unexplained(), -neighbor.balance.unexplained())
  cancel = neighbor.verdict is :balanced
    and (lost - spare).abs() <= areas.tolerance(loser.balance, rule)
    and 2 * spare >= lost
  loser.verdict is :loss and (neighbor.verdict is :surplus or cancel)
}
