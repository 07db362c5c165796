import ./samples { school }

expect day_prices(40_000, 2) == [20_000, 20_000]
expect day_prices(101, 3) == [34, 34, 33]
expect day_prices(1, 3) == [1, 0, 0]
expect day_prices(Int.max_value(), 1) == [Int.max_value()]

test "a day is repaid as its policy says" {
  thaw = Cause.cancellation(school().cancellation_policies[0])
  road = Cause.cancellation(school().cancellation_policies[1])
  ill = Cause.absence(school().absence_policies[0])
  no_show = Cause.absence(school().absence_policies[1])
  expect repay(999, thaw) == Repayment { credit_cents: 999 }
  expect repay(999, road) == Repayment { cash_cents: 999 }
  expect repay(999, ill) == Repayment { credit_cents: 750, penalty_cents: 249 }
  expect repay(Int.max_value(), no_show) == Repayment { penalty_cents: Int.max_value() }
  expect repay(999, :not_booked) == Repayment { cash_cents: 999 }
}
