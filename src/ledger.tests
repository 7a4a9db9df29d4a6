import ./delivery { Trip }
import ./fixtures { date, moment }
import ./grouping { Link }

fn piped() -> List<Transfer> {
  [
    Transfer { from: :source("well"), to: :zone("a"), liters: 1000 },
    Transfer { from: :zone("a"), to: :zone("b"), liters: 700 },
    Transfer { from: :zone("b"), to: :district("d"), liters: 450 },
    Transfer { from: :zone("b"), to: :outlet("hospital"), liters: 50 },
  ]
}

fn stocks() -> List<Stock> {
  [Stock { zone: "a", storage: Storage { opening: 100, closing: 390 } }]
}

test "each zone has its own balance, and merged zones share one" {
  expect balances(grouping.merge(["a", "b"], []), piped(), stocks()) == [
    Balance { inflow: 1000, outflow: 700, storage_change: 290 },
    Balance { inflow: 700, outflow: 500 },
  ]

  merged = grouping.merge(["a", "b"], [Link { from: "a", to: "b" }])
  expect balances(merged, piped(), stocks())[0]
    == Balance { inflow: 1000, outflow: 500, storage_change: 290 }
  expect totals(piped(), stocks()).unexplained() == 210
}

fn trucked_totals(from: Place, delivered: Str, day: Str) -> Totals {
  (loaded_at, delivered_at) = (moment("2027-02-10T23:00"), moment(delivered))
  trip = Trip { truck: "blue", from, to: :zone("b"), liters: 80, loaded_at, delivered_at }
  totals([trip].filter_map(each => each.transfer_on(date(day))), [])
}

test "a load from a zone is never supply, even if it spends nights on the road" {
  delivered = each("2027-02-10T23:59", "2027-02-11T00:00", "2027-02-12T08:00")
  trucked = trucked_totals(:zone("a"), delivered, each("2027-02-10", "2027-02-11", "2027-02-12"))
  expect trucked.supply == 0

  // No tank gave or took this load, so it's unexplained just while it's put on or off the road.
  expect trucked.unexplained() == -trucked.on_trucks_change
}

test "a load from a source is supply once, on the day that it's loaded" {
  days = ["2027-02-09", "2027-02-10", "2027-02-11", "2027-02-12"].map(
    day => trucked_totals(:source("well"), "2027-02-12T08:00", day)
  )
  expect days.map(day => day.supply) == [0, 80, 0, 0]
  expect days.map(day => day.on_trucks_change) == [0, 80, 0, -80]
}
