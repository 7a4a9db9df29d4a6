// Asks /period about made-up weeks in which some meters count too much, too little or nothing.
import json
import random { Rng }
import server/scenarios
import ./fixtures { march }
import ./made_up_camp { Camp, day_count }
import ./network { District, Id, LossRule, Network }
import ./plain_period { Daily, plain_areas, plain_camp, plain_districts }
import ./scenes { engineer, post_march, put_network, since_march }

with scenarios

// Puts wrong meters in place of those on these pipes, and returns the network that has them.
fn Camp.miscount(self, pipes: [Int], edit rng: Rng) -> Network {
  var network = @network()
  for at in pipes { network.meters[at].id = Id("wrong-{at}") }
  put_network(march(1), network)

  for at in pipes {
    usual_percent = 60 + rng.below(80)
    counts = @pipes[at].daily.map(liters => match rng.below(6) {
      0 => 0
      1 => liters * rng.below(300) / 100
      else => liters * usual_percent / 100
    })

    post_march("wrong-{at}", counts)
  }

  network
}

// Changes the loss rule, the districts and the zones' order from a day in the week.
fn change_network(take network: Network, edit rng: Rng) {
  network.loss_rule = LossRule {
    percent: rng.below(60),
    liters: rng.below(100),
    days: 1 + rng.below(3),
  }

  network.districts[0].population = 1 + rng.below(50)
  network.districts.push(District { id: "d0", population: 3 })
  network.zones.reverse()
  put_network(march(2 + rng.below(day_count - 1)), network)
}

fn Camp.mend(edit self, zone: Int) { @zones[zone].daily_leak = List.filled(day_count, 0) }

// Asks for every period in the week, each with a percentage of its own.
fn for_each_period(edit rng: Rng, check: fn(Int, Int, Int, scenarios.Reply)) {
  for first in 0..day_count {
    for last in first..day_count {
      percent = [0, 5, rng.below(101)][rng.below(3)]
      query = "from={march(first + 1)}&to={march(last + 1)}&percent={percent}"
      check(first, last, percent, engineer().get("/period?{query}"))
    }
  }
}

test "a period says what its days' reports add up to" (seed: u64) {
  set_time_limit(120s)
  var camp = Camp.draw(seed), rng = random.new(~seed)
  for zone in 0..camp.zones.size {
    if rng.below(3) > 0 { camp.mend(zone) }
  }

  since_march(camp.network(), () => {
    camp.post()
    wrong = List.filled_by(camp.pipes.size, at => at).filter(_ => rng.below(3) == 0)
    change_network(camp.miscount(wrong, edit rng), edit rng)

    week = List.filled_by(day_count, day => Daily.fetch(march(day + 1)))
    for_each_period(edit rng, (first, last, percent, reply) => {
      days = week[first..last + 1]
      expect reply.json_at("camp") == plain_camp(days)
      expect reply.json_at("districts") == plain_districts(days)
      expect reply.json_at("areas") == plain_areas(days, percent)
    })
  })
}

test "where nothing leaks, one wrong meter between zones never makes a row a loss" (seed: u64) {
  set_time_limit(120s)
  var camp = Camp.draw(seed), rng = random.new(~seed)
  for zone in 0..camp.zones.size { camp.mend(zone) }

  since_march(camp.network(), () => {
    camp.post()

    // Every camp's second and third pipes are between zones.
    change_network(camp.miscount([1 + rng.below(2)], edit rng), edit rng)
    for_each_period(edit rng, (_, _, _, reply) => {
      verdicts = json.parse(reply.body).at("areas").items().map(row => row.at("verdict").text())
      expect verdicts.size > 0 and not verdicts.has("loss")
    })
  })
}
