import ./alignment { Storage }
import ./fixtures { small_camp, small_survey, summary }
import ./ledger { Transfer }
import ./network { Liters, Network, Place }
import ./survey { MeterDay, TankDay }

fn checked(counts: [Liters?]) -> (Text, Failure?) {
  survey = apply(small_survey(counts))
  (summary(survey), survey.meters[1].flow.failure())
}

test "a stuck meter merges its zones, and a closed valve doesn't" {
  expect checked([100_000, 0, 40_000, 60_000]) == ("station+east balanced 0", :possibly_stuck)
  expect checked([100_000, 0, 40_000, none]) == ("station+east unknown 60000", :possibly_stuck)
  expect checked([100_000, 0, 40_000, 0]) == ("station loss 60000, east balanced 0", none)
}

test "a meter that counts too little or too much merges its zones" {
  expect checked([100_000, 30_000, 40_000, 60_000]) == ("station+east balanced 0", :contradicted)
  expect checked([100_000, 90_000, 40_000, 45_000]) == ("station+east loss 15000", :contradicted)
  expect checked([100_000, 9_000, 95_000, 5_000]) == ("station+east balanced 0", :contradicted)
}

test "a large zone's noise doesn't hide a small neighbor's leak" {
  expect checked([100_000, 9_000, 92_000, 5_000])
    == ("station balanced -1000, east loss 4000", none)
}

// The tests below make up what really happened, and see what's concluded from the readings.
type ZoneNumber = Int where 0 <= it < 5
type Carrier = working_meter | broken_meter | truck
data Movement { from: ZoneNumber?, to: ZoneNumber?, liters: u16, carrier: Carrier }

// Each zone's tank takes up whatever its movements and its leak leave over.
fn survey_of(movements: [Movement], leaks: [u16; 5], are_stuck: Bool) -> Survey {
  zones = List<Id>.filled_by(5, number => "{number}")
  network = Network { ..small_camp(), zones, loss_rule: LossRule { percent: 0, liters: 0 } }
  var survey = Survey { network, meters: [], tanks: [], trucked: [] }
  for Movement { from: giver, to: receiver, liters, carrier } in movements {
    from: Place = if giver is some(number) { :zone(zones[number]) } else { :source("well") }
    to: Place = if receiver is some(number) {
      :zone(zones[number])
    } else {
      :district("district-1")
    }

    var meter = MeterDay { id: "meter", from, to, flow: :known(liters) }
    if carrier is :broken_meter {
      meter.flow = if are_stuck and giver is not none and receiver is not none {
        :known(0)
      } else {
        :failed(:silent)
      }
    }

    if carrier is :truck {
      survey.trucked.push(Transfer { from, to, liters })
    } else {
      survey.meters.push(meter)
    }
  }

  for number, zone in zones {
    received = movements.filter(each => each.to == some(number)).sum(each => Int(each.liters))
    given = movements.filter(each => each.from == some(number)).sum(each => Int(each.liters))
    storage = Storage { opening: 1 << 35, closing: (1 << 35) + received - given - leaks[number] }
    survey.tanks.push(TankDay { id: zone, zone, storage: :known(storage) })
  }

  survey
}

test "an area that's judged shows exactly its own zones' leaks" (
  movements: List<Movement>,
  leaks: [u16; 5],
) {
  balanced = areas.balance(apply(survey_of(movements, leaks, are_stuck: false)))
  expect balanced.flat_map(area => area.zones).sorted() == ["0", "1", "2", "3", "4"]
  for area in balanced {
    if area.verdict is :unknown { continue }

    leaked = area.zones.sum(zone => Int(leaks[zone.to_int() else panic("not a number")]))
    expect area.balance.unexplained() == leaked
    expect (area.verdict is :loss) == (leaked > 0)
  }
}

test "stuck meters between zones never make a loss where nothing leaks" (
  movements: List<Movement>,
) {
  balanced = areas.balance(apply(survey_of(movements, [0; 5], are_stuck: true)))
  expect balanced.all(area => area.verdict is not :loss)
}

test "a stuck meter casts no doubt on the next one, so a leak beyond that is still placed" {
  movements = [
    Movement { from: 0, to: 1, liters: 900, carrier: :broken_meter },
    Movement { from: 1, to: 2, liters: 500, carrier: :working_meter },
  ]

  expect summary(apply(survey_of(movements, [0, 0, 70, 0, 0], are_stuck: true)))
    == "0+1 balanced 0, 2 loss 70, 3 balanced 0, 4 balanced 0"
}
