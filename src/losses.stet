// Finds the areas whose loss persists, though zones may be merged differently from day to day. Only
// a sound day, on which an area was balanced and not dry, can end a run of losses.
import time
import ./areas { Area }
import ./network { Id }
import ./survey { MeterDay }

// One day's areas, and the meters that a report may name with them. Those have to include each one
// that's idle or between zones.
pub type BalancedDay {
  pub readonly date: time.Date,
  pub readonly areas: List<Area>,
  pub readonly meters: List<MeterDay>,
  positions: Map<Id, Size>,
}
  claim every zone, position in @positions {
    position < @areas.size and @areas[position].zones.has(zone)
  }

  claim every position, area in @areas {
    every zone in area.zones { @positions.get(zone) == some(position) }
  }

pub fn BalancedDay.new(
  date: time.Date,
  take balanced: List<Area>,
  take meters: List<MeterDay>,
) -> BalancedDay {
  proved require every zone: Id { balanced.count(area => area.zones.has(zone)) <= 1 }

  positions = areas.positions_by_zone(balanced)
  BalancedDay { date, areas: balanced, meters, positions }
}

pub fn BalancedDay.area_of(self, zone: Id) -> read Area? { @areas[try @positions.get(zone)] }

// The areas that have any of these zones. A zone may not have existed on this day.
fn BalancedDay.touching(self, zones: [Id]) -> List<Area> {
  claim every area in result {
    @areas.has(area) and any zone in zones { area.zones.has(zone) }
  }

  claim every area in @areas {
    every zone in zones {
      if area.zones.has(zone) { result.has(area) }
    }
  }

  Set.of(zones.filter_map(zone => @positions.get(zone))).map(position => copy @areas[position])
}

pub data LossDay { date: time.Date, area: Area }

spec fn LossDay.is_from(self, history: [BalancedDay]) -> Bool {
  any day in history { day.date == @date and day.areas.has(@area) }
}

spec fn LossDay.is_loss_within(self, zones: [Id]) -> Bool {
  @area.verdict is :loss and every zone in @area.zones { zones.has(zone) }
}

// Whether the zone may have leaked on this day: its area lost water, was dry, was measured wrongly
// or couldn't be judged, or it shared a difference with other zones, whose tolerance could hide a
// leak.
spec fn BalancedDay.leaves_in_doubt(self, zone: Id) -> Bool {
  any area in @areas {
    area.zones.has(zone)
      and (area.verdict is :loss | :surplus | :unknown
        or area.is_dry
        or (area.balance.inflow > area.balance.outflow + area.balance.storage_change
          and any other in area.zones { other != zone }))
  }
}

// Whether one of its zones has been in doubt on every day since.
spec fn LossDay.may_go_on(self, history: [BalancedDay]) -> Bool {
  any age, day in history {
    day.date == @date and any zone in @area.zones {
      every later in 0..age { history[later].leaves_in_doubt(zone) }
    }
  }
}

// Whether the zone was in the network on each of the latest days, and was either dry or not
// balanced on each.
spec fn is_never_sound(zone: Id, history: [BalancedDay], day_count: Int) -> Bool {
  every age, day in history {
    if age < day_count {
      any area in day.areas {
        area.zones.has(zone) and (area.verdict is not :balanced or area.is_dry)
      }
    }
  }
}

// Whether the run has each of one day's losses within these zones, unless all of that loss's zones
// have since been found sound or left the network.
spec fn has_lasting_losses(run: [LossDay], zones: [Id], history: [BalancedDay], age: Int) -> Bool {
  history.get(age) is some(day) and every area in day.areas {
    loss = LossDay { date: day.date, area }
    every zone in area.zones {
      if loss.is_loss_within(zones) and is_never_sound(zone, history, age) { run.has(loss) }
    }
  }
}

// The days are latest first. One may come twice, if two parts of the area each lost water.
pub data PersistentLoss { zones: List<Id>, days: List<LossDay> }

pub fn PersistentLoss.day_count(self) -> Int { Set.of(@days.map(day => day.date)).size }

pub fn PersistentLoss.liters(self) -> Int { @days.sum(day => day.area.balance.unexplained()) }

// Takes the days latest first. Each candidate only gets the losses that earlier ones didn't, so no
// liter is reported twice.
pub fn find(history: [BalancedDay], min_days: Int) -> List<PersistentLoss> {
  // Each loss that's put on some zones was measured on those zones or fewer.
  claim every loss in result {
    every day in loss.days { day.is_from(history) and day.is_loss_within(loss.zones) }
  }

  // A loss is never reported once each of its zones has been found sound.
  claim every loss in result {
    every day in loss.days { day.may_go_on(history) }
  }

  // No day's loss is in two of them.
  claim every at, loss in result {
    every earlier in 0..at {
      every day in loss.days { not result[earlier].days.has(day) }
    }
  }

  var found = List<PersistentLoss>(), reported = Set<(time.Date, List<Id>)>()
  for Candidate { zones, ties } in candidates(history, min_days) {
    invariant every earlier in found { all_reported(earlier.days, reported) }

    days = current_run(history, zones).filter(day => not reported.has((day.date, day.area.zones)))
    loss = PersistentLoss { zones, days }
    if loss.day_count() < min_days or not ties.all(tie => loss.days.has(tie)) { continue }

    for at, day in loss.days {
      invariant every earlier in found { all_reported(earlier.days, reported) }
      invariant all_reported(loss.days[..at], reported)

      reported.add((day.date, day.area.zones))
    }

    found.push(loss)
  }

  found
}

spec fn all_reported(days: [LossDay], reported: Set<(time.Date, List<Id>)>) -> Bool {
  every day in days { reported.has((day.date, day.area.zones)) }
}

// Zones that may share a persistent loss. They do only while the losses that tie them together are
// in their run, or else a long-mended leak would add up two unrelated ones.
data Candidate { zones: List<Id>, ties: List<LossDay> }

fn Candidate.new(take ties: List<LossDay>) -> Candidate {
  Candidate { zones: Set.of(ties.flat_map(tie => tie.area.zones)).keys().sorted(), ties }
}

// Each area that showed a loss comes first. A leaking zone may be merged differently each day, so
// the areas of each zone's latest losses are then tried together. Both kinds go smallest first.
fn candidates(history: [BalancedDay], min_days: Int) -> List<Candidate> {
  var by_area = Map<List<Id>, LossDay>(), by_zone = Map<Id, List<LossDay>>()
  for day in history {
    for area in day.areas {
      if area.verdict is not :loss { continue }

      loss = LossDay { date: day.date, area }
      _ = by_area.get_or_insert(area.zones.sorted(), loss)
      for zone in area.zones {
        edit latest = by_zone.get_or_insert(zone, [])
        if latest.size < min_days { latest.push(loss) }
      }
    }
  }

  whole = by_area.map((_, latest) => Candidate([latest]))
  shifting =
    by_zone.values().filter(latest => latest.size == min_days).map(latest => Candidate(latest))
  whole.sorted_by(each => each.zones.size) + shifting.sorted_by(each => each.zones.size)
}

// The losses that lay wholly within these zones, and that have a zone which no later day cleared.
fn current_run(history: [BalancedDay], zones: [Id]) -> List<LossDay> {
  claim every day in result {
    day.is_from(history) and day.is_loss_within(zones) and day.may_go_on(history)
  }

  // Only a balanced day ends a run. One that's dry, is unknown or has a surplus never does.
  claim every age in 0..history.size { has_lasting_losses(result, zones, history, age) }

  inside = Set.of(zones)
  var run = List<LossDay>(), suspects = copy zones
  for age, day in history {
    invariant every kept in run {
      kept.is_from(history) and kept.is_loss_within(zones) and kept.may_go_on(history)
    }

    invariant every zone in suspects {
      zones.has(zone) and every later in 0..age { history[later].leaves_in_doubt(zone) }
    }

    invariant every zone in zones {
      if is_never_sound(zone, history, age) { suspects.has(zone) }
    }

    invariant every done in 0..age { has_lasting_losses(run, zones, history, done) }

    suspects.retain(zone => day.area_of(zone) is some(area) and not clears(area, inside))
    prove every zone in zones {
      every older in age..history.size {
        if older > age and is_never_sound(zone, history, older) { suspects.has(zone) }
      }
    }

    prove every area in day.areas {
      every zone in area.zones {
        if area.verdict is :loss and zones.has(zone) and is_never_sound(zone, history, age) {
          suspects.has(zone)
        }
      }
    }

    if suspects.is_empty() { break }

    spec before = run
    touched = day.touching(suspects)
    for at, area in touched {
      invariant every kept in before { run.has(kept) }
      invariant every done in touched[..at] {
        loss = LossDay { date: day.date, area: done }
        if loss.is_loss_within(zones) { run.has(loss) }
      }

      if area.verdict is :loss and is_within(area, inside) {
        run.push(LossDay { date: day.date, area })
      }
    }

    prove has_lasting_losses(run, zones, history, age)
  }

  run
}

fn is_within(area: Area, zones: Set<Id>) -> Bool { area.zones.all(zone => zones.has(zone)) }

// A larger area's tolerance can hide a small zone's leak, so it only clears one if nothing is
// missing.
fn clears(area: Area, zones: Set<Id>) -> Bool {
  area.verdict is :balanced
    and not area.is_dry
    and (is_within(area, zones) or area.balance.unexplained() <= 0)
}
