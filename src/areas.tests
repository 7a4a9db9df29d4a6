import ./fixtures { small_survey, summary }

test "a loss is found in its own zone while the meters work" {
  expect summary(small_survey([100_000, 60_000, 40_000, 40_000]))
    == "station balanced 0, east loss 20000"
}

test "zones merge when the meter between them fails" {
  expect summary(small_survey([100_000, none, 40_000, 40_000])) == "station+east loss 20000"
}

test "what a failed meter on the edge missed isn't called a loss or a surplus" {
  expect summary(small_survey([100_000, 60_000, 40_000, none]))
    == "station balanced 0, east unknown 60000"
  expect summary(small_survey([none, 60_000, 40_000, 60_000]))
    == "station unknown -100000, east balanced 0"
}

test "what went into a failed tank isn't called a loss" {
  var survey = small_survey([150_000, 60_000, 40_000, 60_000])
  survey.tanks[0].storage = :failed(:silent)
  expect summary(survey) == "station unknown 50000, east balanced 0"
}

test "a difference counts only above both the share and the liters" {
  rule = LossRule {}
  expect judge(Balance { inflow: 10_000, outflow: 9_000 }, rule) == :balanced
  expect judge(Balance { inflow: 10_000, outflow: 8_999 }, rule) == :loss
  expect judge(Balance { inflow: 10_000, outflow: 11_000 }, rule) == :balanced
  expect judge(Balance { inflow: 10_000, outflow: 11_001 }, rule) == :surplus
  expect judge(Balance { inflow: 500 }, rule) == :balanced
  expect judge(Balance { storage_change: -501 }, rule) == :loss
  expect judge(Balance { outflow: 9_000, storage_change: -10_000 }, rule) == :balanced
}
