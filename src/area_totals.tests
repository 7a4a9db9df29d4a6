fn passing(inflow: Int, outflow: Int, verdict: Verdict) -> AreaDay {
  AreaDay { balance: Balance { inflow, outflow }, verdict, idle_meters: [], spares: [] }
}

test "a row is doubtful if its surplus days leave just its allowance" {
  (excess, verdict) = each((7_500, RowVerdict.doubtful), (7_499, RowVerdict.loss))
  days = List.filled(3, passing(10_000, 7_000, :loss)) + [passing(0, excess, :surplus)]
  row = total(["a"], days, 5, LossRule {})
  expect (row.unexplained_liters, row.allowed_liters, row.verdict) == (9_000, 1_500, verdict)
}

test "a year in which a thousand meters each count a whole dial a day has an exact allowance" {
  daily = 1_000 * 1_000_000_000_000
  row = total(["a"], List.filled(366, passing(daily, 0, :loss)), 99, LossRule {})
  expect row.allowed_liters == 366 * 99 * (daily / 100)
  expect row.verdict == :loss
}
