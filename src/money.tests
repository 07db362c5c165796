import ./samples { school }

expect day_prices(40_000, [none, none]) == [20_000, 20_000]
expect day_prices(101, [none, none, none]) == [34, 34, 33]
expect day_prices(1, [none, none, none]) == [1, 0, 0]
expect day_prices(Int.max_value(), [none]) == [Int.max_value()]
expect day_prices(101, [none, 50, none]) == [26, 50, 25]
expect day_prices(101, [51, 50]) == [51, 50]
expect day_prices(101, [50, 50]) is none
expect day_prices(101, [Int.max_value(), Int.max_value(), none]) is none

test "fixing some days at their prices changes no other price" (paid: Cents, is_fixed: List<Bool>) {
  prices =
    day_prices(paid, List<Cents?>.filled(is_fixed.size + 1, none)) else panic("there's a day")
  var fixed = List<Cents?>.filled(prices.size, none)
  for at, fixes in is_fixed {
    if fixes { fixed[at] = prices[at] }
  }

  expect day_prices(paid, fixed) == prices
}

test "a day is repaid as its policy says" {
  thaw = Cause.cancellation(school().cancellation_policies[0])
  road = Cause.cancellation(school().cancellation_policies[1])
  ill = Cause.absence(school().absence_policies[0])
  no_show = Cause.absence(school().absence_policies[1])
  expect repay(999, 0, thaw) == Repayment { credit_cents: 999 }
  expect repay(999, 0, road) == Repayment { cash_cents: 999 }
  expect repay(999, 0, ill) == Repayment { credit_cents: 750, penalty_cents: 249 }
  expect repay(Int.max_value(), 0, no_show) == Repayment { penalty_cents: Int.max_value() }
  expect repay(999, 0, :not_booked) == Repayment { cash_cents: 999 }
}
