import ./alignment { Storage }
import ./fixtures { small_camp, small_survey, summary }
import ./ledger { Transfer }
import ./network { Liters, Network, Percent, Place }
import ./survey { MeterDay, TankDay }

fn checked(counts: [Liters?]) -> (Text, Failure?) {
  survey = apply(small_survey(counts))
  (summary(survey), survey.meters[1].flow.failure())
}

test "a stuck meter merges its zones, and a closed valve doesn't" {
  expect checked([100_000, 0, 40_000, 60_000]) == ("station+east balanced 0", :possibly_stuck)
  expect checked([100_000, 0, 40_000, none]) == ("station+east unknown 60000", :possibly_stuck)
  expect checked([100_000, 0, 40_000, 0]) == ("station loss 60000, east balanced 0", none)
}

test "a meter that counts too little or too much merges its zones" {
  expect checked([100_000, 30_000, 40_000, 60_000]) == ("station+east balanced 0", :contradicted)
  expect checked([100_000, 90_000, 40_000, 45_000]) == ("station+east loss 15000", :contradicted)
  expect checked([100_000, 9_000, 95_000, 5_000]) == ("station+east balanced 0", :contradicted)
}

test "a large zone's noise doesn't hide a small neighbor's leak" {
  expect checked([100_000, 9_000, 92_000, 5_000])
    == ("station balanced -1000, east loss 4000", none)
}

// The tests below make up what really happened, and see what's concluded from the readings.
type ZoneNumber = Int where 0 <= it < 5
type Carrier = working_meter | broken_meter | truck
data Movement { from: ZoneNumber?, to: ZoneNumber?, liters: u16, carrier: Carrier }

// Each zone's tank takes up whatever its movements and its leak leave over.
fn survey_of(movements: [Movement], leaks: [u16; 5], are_stuck: Bool) -> Survey {
  zones = List<Id>.filled_by(5, number => "{number}")
  network = Network { ..small_camp(), zones, loss_rule: LossRule { percent: 0, liters: 0 } }
  var survey = Survey { network, meters: [], tanks: [], trucked: [] }
  for Movement { from: giver, to: receiver, liters, carrier } in movements {
    from: Place = if giver is some(number) { :zone(zones[number]) } else { :source("well") }
    to: Place = if receiver is some(number) {
      :zone(zones[number])
    } else {
      :district("district-1")
    }

    var meter = MeterDay { id: "meter", from, to, flow: :known(liters) }
    if carrier is :broken_meter {
      meter.flow = if are_stuck and giver is not none and receiver is not none {
        :known(0)
      } else {
        :failed(:silent)
      }
    }

    if carrier is :truck {
      survey.trucked.push(Transfer { from, to, liters })
    } else {
      survey.meters.push(meter)
    }
  }

  for number, zone in zones {
    received = movements.filter(each => each.to == some(number)).sum(each => Int(each.liters))
    given = movements.filter(each => each.from == some(number)).sum(each => Int(each.liters))
    storage = Storage { opening: 1 << 35, closing: (1 << 35) + received - given - leaks[number] }
    survey.tanks.push(TankDay { id: zone, zone, storage: :known(storage) })
  }

  survey
}

test "an area that's judged shows exactly its own zones' leaks" (
  movements: List<Movement>,
  leaks: [u16; 5],
) {
  balanced = areas.balance(apply(survey_of(movements, leaks, are_stuck: false)))
  expect balanced.flat_map(area => area.zones).sorted() == ["0", "1", "2", "3", "4"]
  for area in balanced {
    if area.verdict is :unknown { continue }

    leaked = area.zones.sum(zone => Int(leaks[zone.to_int() else panic("not a number")]))
    expect area.balance.unexplained() == leaked
    expect (area.verdict is :loss) == (leaked > 0)
  }
}

test "stuck meters between zones never make a loss where nothing leaks" (
  movements: List<Movement>,
) {
  balanced = areas.balance(apply(survey_of(movements, [0; 5], are_stuck: true)))
  expect balanced.all(area => area.verdict is not :loss)
}

test "a stuck meter casts no doubt on the next one, so a leak beyond that is still placed" {
  movements = [
    Movement { from: 0, to: 1, liters: 900, carrier: :broken_meter },
    Movement { from: 1, to: 2, liters: 500, carrier: :working_meter },
  ]

  expect summary(apply(survey_of(movements, [0, 0, 70, 0, 0], are_stuck: true)))
    == "0+1 balanced 0, 2 loss 70, 3 balanced 0, 4 balanced 0"
}

// The tests below add a tolerance, failed tanks, and meters between zones that count wrongly.
type Share = Int where 0 <= it <= 200
data Miscount { from: ZoneNumber, to: ZoneNumber, liters: u16, percent_counted: Share }

fn Miscount.counted(self) -> Int { Int(@liters) * @percent_counted / 100 }

// Short lists keep most zones apart, and most areas judged.
type Movements = List<Movement> where it.size <= 8
type FailedTanks = List<ZoneNumber> where it.size <= 2
type Miscounts = List<Miscount> where it.size <= 4
data Camp { movements: Movements, failed_tanks: FailedTanks, percent: Percent, liters: u8 }

fn Camp.survey(self, leaks: [u16; 5], miscounts: [Miscount]) -> Survey {
  miscounted = miscounts.map(each => {
    Movement { from: each.from, to: each.to, liters: each.liters, carrier: :working_meter }
  })

  var survey = survey_of(miscounted + @movements, leaks, are_stuck: false)
  survey.network.loss_rule = LossRule { percent: @percent, liters: @liters }
  for at, each in miscounts { survey.meters[at].flow = :known(each.counted()) }
  for zone in @failed_tanks { survey.tanks[zone].storage = :failed(:silent) }
  survey
}

fn holds(area: Area, zone: Int) -> Bool { area.zones.has("{zone}") }

test "an area that's judged shows its own leaks, and the errors of the meters on its edge" (
  camp: Camp,
  leaks: [u16; 5],
  miscounts: Miscounts,
) {
  for area in areas.balance(apply(camp.survey(leaks, miscounts))) {
    if camp.failed_tanks.any(zone => holds(area, zone)) { expect area.verdict == :unknown }
    if area.verdict is :unknown { continue }

    var missing = 0
    for zone, leak in leaks {
      if holds(area, zone) { missing += leak }
    }

    for each in miscounts {
      if holds(area, each.to) { missing += each.counted() - each.liters }
      if holds(area, each.from) { missing -= each.counted() - each.liters }
    }

    expect area.balance.unexplained() == missing
  }
}

test "one wrong meter makes no loss where nothing leaks, if both its sides can be judged" (
  camp: Camp,
  wrong: Miscount,
) {
  balanced = areas.balance(apply(camp.survey([0; 5], [wrong])))
  sides = balanced.filter(area => holds(area, wrong.from) or holds(area, wrong.to))

  // A meter that counts nothing makes no loss even if they can't.
  if wrong.counted() == 0 or sides.all(area => area.verdict is not :unknown) {
    expect balanced.all(area => area.verdict is not :loss)
  }

  expect balanced.all(area => area.verdict is not :loss or sides.has(area))
}

test "stuck meters next to failed tanks never make a loss where nothing leaks" (
  movements: List<Movement>,
  failed_tanks: FailedTanks,
) {
  var survey = survey_of(movements, [0; 5], are_stuck: true)
  for zone in failed_tanks { survey.tanks[zone].storage = :failed(:silent) }
  expect areas.balance(apply(survey)).all(area => area.verdict is not :loss)
}

test "while no meter miscounts, only an idle one into an unknown area is doubted" (
  camp: Camp,
  leaks: [u16; 5],
) {
  survey = camp.survey(leaks, [])
  doubted = apply(survey)
  unknown = areas.balance(doubted).filter(area => area.verdict is :unknown)
  for at, meter in survey.meters {
    if doubted.meters[at] == meter { continue }

    expect meter.flow == :known(0) and doubted.meters[at].flow == :failed(:possibly_stuck)
    expect unknown.any(area => meter.to is :zone(zone) and area.zones.has(zone))
  }
}

// Zone 0 takes in 1,000 liters and leaks more than its tolerance. Its neighbors are large, and
// their tanks' gauges may read a little high.
type Leak = u16 where 112 <= it <= 200
type Spare = Int where 0 <= it <= 100
data Neighbor { spare: Spare, is_upstream: Bool }

test "a leak stays on its zone unless a neighbor has half of it to spare" (
  leak: Leak,
  neighbors: [Neighbor; 2],
) {
  var movements = List<Movement>()
  for at, neighbor in neighbors {
    zone = ZoneNumber(at + 1)
    (from, to) = if neighbor.is_upstream { (zone, ZoneNumber(0)) } else { (ZoneNumber(0), zone) }
    movements.push(Movement { from, to, liters: 500, carrier: :working_meter })
    movements.push(Movement { from: none, to: zone, liters: 60_000, carrier: :truck })
    if not neighbor.is_upstream {
      movements.push(Movement { from: none, to: 0, liters: 500, carrier: :truck })
    }
  }

  camp = Camp { movements, failed_tanks: [], percent: 10, liters: 0 }
  var survey = camp.survey([leak, 0, 0, 0, 0], [])
  for at, neighbor in neighbors {
    storage = survey.tanks[at + 1].storage.value() else panic("the tank failed")
    survey.tanks[at + 1].storage =
      :known(Storage { ..storage, closing: storage.closing + neighbor.spare })
  }

  expect summary(apply(survey)).starts_with("0 loss {leak}, ")
    == neighbors.all(neighbor => 2 * neighbor.spare < leak)
}

// Zone 0 gives out more than it had, and feeds the others, through valves that may be closed.
type Feeds = List<(ZoneNumber, u8?)> where it.size <= 4

test "nothing that fails beyond a zone's working meters hides its surplus" (
  camp: Camp,
  feeds: Feeds,
) {
  fed = feeds.map(((to, liters)) => {
    Movement { from: 0, to, liters: liters else 0, carrier: :working_meter }
  })

  beyond = camp.movements.filter(each => each.from != some(0) and each.to != some(0))
  failed_tanks = camp.failed_tanks.filter(zone => zone != 0)
  movements = copy (fed + beyond).first_items(8)
  var survey = Camp { ..camp, movements, failed_tanks }.survey([0; 5], [])
  survey.meters.push(MeterDay {
    id: "taps",
    from: :zone("0"),
    to: :district("district-1"),
    flow: :known(9_000),
  })

  expect summary(apply(survey)).starts_with("0 surplus -9000, ")
}

test "a closed valve from a zone that's missing nothing is believed, if its far side is judged" (
  camp: Camp,
  leaks: [u16; 5],
  miscounts: Miscounts,
  overcounts: [u16; 5],
  beyond: ZoneNumber,
) {
  var survey = camp.survey(leaks, miscounts)
  for zone, liters in overcounts {
    survey.meters.push(MeterDay {
      id: "taps",
      from: :zone("{zone}"),
      to: :district("district-1"),
      flow: :known(liters),
    })
  }

  without = summary(apply(survey))
  survey.network.zones.push("sound")
  for (from, to, liters) in [
    (Place.source("well"), Place.zone("sound"), 400_000),
    (Place.zone("sound"), Place.district("district-2"), 400_000),
    (Place.zone("sound"), Place.zone("{beyond}"), 0),
  ] {
    survey.meters.push(MeterDay { id: "meter", from, to, flow: :known(liters) })
  }

  doubted = apply(survey)
  fed = areas.balance(doubted).first_where(area => holds(area, beyond)) else panic("no area")
  if fed.verdict is :unknown { return }

  found = summary(doubted)
  expect found.ends_with(", sound balanced 0")

  // Nor does it change the other areas, unless it's now the first of two idle meters in a row.
  is_followed = survey.meters.any(meter => {
    (meter.flow, meter.from, meter.to) is (:known(0), :zone(from), :zone(_)) and fed.zones.has(from)
  })

  if not is_followed { expect found == "{without}, sound balanced 0" }
}

// These are the limits that README.md gives. The far side is unknown, leaks as much, passes the
// error on, or shares it within the tolerance. Each time, a leak in zone 0 fits the readings too.
test "a miscount that the zone beyond doesn't show is taken for a leak" {
  quiet = Camp { movements: [], failed_tanks: [], percent: 10, liters: 0 }
  half = Miscount { from: 0, to: 1, liters: 1_000, percent_counted: 50 }
  busy = [1, 2].map(zone => Movement { from: none, to: zone, liters: 9_000, carrier: :truck })
  stuck = [1, 2].map(zone => Miscount { from: 0, to: zone, liters: 250, percent_counted: 0 })
  survey = each(
    Camp { ..quiet, failed_tanks: [1] }.survey([0; 5], [half]),
    quiet.survey([0, 500, 0, 0, 0], [half]),
    quiet.survey([0; 5], [half, Miscount { ..half, from: 1, to: 2 }]),
    Camp { ..quiet, movements: busy }.survey([0; 5], stuck),
  )

  expect summary(apply(survey)).starts_with("0 loss 500, 1 ")
}
