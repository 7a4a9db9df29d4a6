// Finds meters between zones that keep posting, but that the balances on their two sides show to be
// wrong. Believing one would put a loss on one side, and the same water as a surplus on the other.
import ./alignment { Failure }
import ./areas { Area }
import ./network { Id, LossRule }
import ./survey { Survey }

// Returns the survey with those meters marked as failed.
pub fn apply(take survey: Survey) -> Survey {
  // Each merge can show up another meter, as when two in a row are stuck.
  loop {
    suspects = find_suspects(survey)
    if suspects.is_empty() { return survey }

    // Stuck meters go first, since the surplus that one makes would contradict sound meters too.
    stuck = suspects.filter(((_, why)) => why is :possibly_stuck)
    failed = if stuck.is_empty() { suspects } else { stuck }
    for (position, why) in failed { survey.meters[position].flow = :failed(why) }
  }
}

fn find_suspects(survey: Survey) -> List<(Size, Failure)> {
  balanced = areas.balance(survey)
  positions = areas.positions_by_zone(balanced)

  var suspects = List<(Size, Failure)>()
  for position, meter in survey.meters {
    (:known(liters), :zone(from), :zone(to)) = (meter.flow, meter.from, meter.to) else continue
    upstream = positions.get(from) else panic("every zone is in an area")
    downstream = positions.get(to) else panic("every zone is in an area")
    if upstream == downstream { continue }

    if doubt(liters, balanced[upstream], balanced[downstream], survey.network.loss_rule)
        is some(why) {
      suspects.push((position, why))
    }
  }

  suspects
}

fn doubt(liters: Int, upstream: Area, downstream: Area, rule: LossRule) -> Failure? {
  // A stuck meter reads as a closed valve does. Only the balance beyond it can tell them apart.
  if liters == 0 and downstream.verdict is :surplus | :unknown { return :possibly_stuck }

  if offsets(upstream, downstream, rule) or offsets(downstream, upstream, rule) {
    return :contradicted
  }

  none
}

// Whether one area's loss may just be water that turned up in its neighbor. A large neighbor can
// take that in without showing a surplus, so it also counts if the two differences cancel.
fn offsets(loser: Area, neighbor: Area, rule: LossRule) -> Bool {
  together = loser.balance.unexplained() + neighbor.balance.unexplained()
  cancel = neighbor.verdict is :balanced and together.abs() <= areas.tolerance(loser.balance, rule)
  loser.verdict is :loss and (neighbor.verdict is :surplus or cancel)
}
