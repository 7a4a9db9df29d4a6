import ./fixtures { small_survey }
import ./ledger { Transfer }
import ./network { Liters }
import ./survey { Measured }

// District 1 has 1,000 people, and a target of 35.
fn first_district(piped: Liters?, trucked: Liters) -> Text {
  var survey = small_survey([500_000, 300_000, piped, none])
  survey.trucked = [
    Transfer { from: :zone("east"), to: :district("district-1"), liters: trucked },
    Transfer { from: :source("well"), to: :district("district-2"), liters: 9_000 },
  ]

  received = supply(survey, areas.balance(survey), survey.network.districts[0])
  "{received.liters_per_person()} {received.standing().name}"
}

test "a district is below its target if it's one liter short" {
  expect first_district(30_000, 5_000) == "35.0 met"
  expect first_district(30_000, 4_999) == "34.9 below"
  expect first_district(0, 0) == "0.0 below"
}

test "a failed meter leaves the standing unknown, unless the rest was enough" {
  expect first_district(none, 34_999) == "34.9 unknown"
  expect first_district(none, 35_000) == "35.0 met"
}

// Adds a meter into district 2, and returns that district's doubtful liters.
fn doubtful_with(counts: [Liters?], from: Place, flow: Measured<Liters>) -> Int {
  var survey = small_survey(counts)
  survey.meters.push(MeterDay { id: "extra", from, to: :district("district-2"), flow })
  supply(survey, areas.balance(survey), survey.network.districts[1]).doubtful
}

test "each area's surplus puts in doubt at most what that area's meters counted" {
  // Station's surplus is 30,000 and east's is 20,000.
  expect doubtful_with([100_000, 60_000, 65_000, 80_000], :zone("station"), :known(5_000)) == 25_000
  expect doubtful_with([60_000, 60_000, 0, 80_000], :source("well"), :known(9_000)) == 20_000
  expect doubtful_with([60_000, 60_000, 30_000, 60_000], :source("well"), :known(9_000)) == 0
}

test "a surplus counts once, however many of its area's meters and zones feed the district" {
  expect doubtful_with([60_000, 60_000, 0, 50_000], :zone("east"), :known(30_000)) == 20_000
  expect doubtful_with([60_000, none, 0, 50_000], :zone("station"), :known(30_000)) == 20_000
}

test "an area that's unknown puts nothing in doubt, and leaves another's doubt as it is" {
  expect doubtful_with([60_000, 60_000, 0, 80_000], :zone("east"), :failed(:silent)) == 0
  expect doubtful_with([60_000, 60_000, 0, 80_000], :zone("station"), :failed(:silent)) == 20_000
}

test "only a day that met the target ends a shortfall" {
  expect shortfall([]) == Shortfall { days_below: 0, days_unknown: 0 }
  expect shortfall([:unknown, :met, :below]) == Shortfall { days_below: 0, days_unknown: 0 }
  expect shortfall([:below, :below]) == Shortfall { days_below: 2, days_unknown: 0 }
  expect shortfall([:unknown, :below, :unknown, :below, :unknown, :met, :below])
    == Shortfall { days_below: 2, days_unknown: 2 }
}
