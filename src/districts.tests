import ./fixtures { small_survey }
import ./ledger { Transfer }
import ./network { Liters }

// District 1 has 1,000 people, and a target of 35.
fn first_district(piped: Liters?, trucked: Liters) -> Text {
  var survey = small_survey([500_000, 300_000, piped, none])
  survey.trucked = [
    Transfer { from: :zone("east"), to: :district("district-1"), liters: trucked },
    Transfer { from: :source("well"), to: :district("district-2"), liters: 9_000 },
  ]

  received = supply(survey, survey.network.districts[0])
  "{received.liters_per_person()} {received.standing().name}"
}

test "a district is below its target if it's one liter short" {
  expect first_district(30_000, 5_000) == "35.0 met"
  expect first_district(30_000, 4_999) == "34.9 below"
  expect first_district(0, 0) == "0.0 below"
}

test "a failed meter leaves the standing unknown, unless the rest was enough" {
  expect first_district(none, 34_999) == "34.9 unknown"
  expect first_district(none, 35_000) == "35.0 met"
}

test "only a day that met the target ends a shortfall" {
  expect shortfall([]) == Shortfall { days_below: 0, days_unknown: 0 }
  expect shortfall([:unknown, :met, :below]) == Shortfall { days_below: 0, days_unknown: 0 }
  expect shortfall([:below, :below]) == Shortfall { days_below: 2, days_unknown: 0 }
  expect shortfall([:unknown, :below, :unknown, :below, :unknown, :met, :below])
    == Shortfall { days_below: 2, days_unknown: 2 }
}
