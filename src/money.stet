// What each day of a booking is worth, and how that's repaid.
import ./cause { Cause }
import ./season { Cents, Percent }

// The penalty is what the school keeps of a day that it didn't deliver.
pub data Repayment { cash_cents: Cents = 0, credit_cents: Cents = 0, penalty_cents: Cents = 0 }

pub spec fn Repayment.whole(self) -> Int { @cash_cents + @credit_cents + @penalty_cents }

pub spec fn adds_up(sum: Repayment, parts: [Repayment]) -> Bool {
  sum.cash_cents == parts.sum(part => part.cash_cents)
    and sum.credit_cents == parts.sum(part => part.credit_cents)
    and sum.penalty_cents == parts.sum(part => part.penalty_cents)
}

pub fn total(parts: [Repayment]) -> Repayment {
  claim adds_up(result, parts)

  Repayment {
    cash_cents: parts.sum(part => Int(part.cash_cents)),
    credit_cents: parts.sum(part => Int(part.credit_cents)),
    penalty_cents: parts.sum(part => Int(part.penalty_cents)),
  }
}

// Days share an amount equally. The earliest get any odd cents.
spec fn share_of(cents: Int, day_count: Int, at: Int) -> Int {
  if day_count <= 0 { 0 } else { cents / day_count + Int(at < cents % day_count) }
}

fn equal_shares(cents: Cents, day_count: Size) -> List<Cents> {
  require day_count > 0
  claim result.size == day_count and result.sum() == cents
  claim every at, price in result { price == share_of(cents, day_count, at) }

  share = cents / day_count
  odd_cents = cents % day_count
  var prices = List<Cents>()
  for at in 0..day_count {
    invariant prices.sum() == share * at + min(at, odd_cents)

    prices.push(if at < odd_cents { share + 1 } else { share })
  }

  prices
}

// A day whose price is fixed keeps it, and the others share the rest of the payment.
pub spec fn price_of(paid: Cents, fixed: [Cents?], at: Int) -> Int {
  if not 0 <= at < fixed.size { return 0 }
  if fixed[at] is some(price) { return price }
  share_of(
    paid - fixed.sum(price => price else 0),
    fixed.count(price => price is none),
    fixed[..at].count(price => price is none),
  )
}

// Returns none if the fixed prices are above the payment, or leave some of it to no day.
pub fn day_prices(paid: Cents, fixed: [Cents?]) -> List<Cents>? {
  spec rest = paid - fixed.sum(price => price else 0)

  claim (result is none) == (rest < 0 or (rest > 0 and fixed.count(price => price is none) == 0))
  claim if result is some(prices) {
    prices.size == fixed.size
      and prices.sum() == paid
      and every at, price in prices { price == price_of(paid, fixed, at) }
  }

  left = try Cents.of(paid - fixed.sum(price => i128(price else 0)))
  open_count = fixed.count(price => price is none)
  if open_count == 0 and left > 0 { return none }
  shares: List<Cents> = if open_count == 0 { [] } else { equal_shares(left, open_count) }
  var prices = List<Cents>(), used = 0
  for at, known in fixed {
    invariant used == fixed[..at].count(price => price is none)
    invariant prices.sum() == fixed[..at].sum(price => price else 0) + shares[..used].sum()

    prices.push(known else shares[used])
    if known is none { used += 1 }
  }

  prices
}

// A percentage of the price, rounded down, or the minimum if that's larger. The school can't keep
// more than the day's price, whatever the minimum.
pub spec fn penalty_due(price: Cents, minimum: Int, percent: Percent) -> Int {
  if minimum >= price { price } else { max(price * percent / 100, minimum) }
}

// A missed day is repaid in the tender that its cause's policy names, less only the penalty for an
// absence.
pub spec fn follows_policy(amount: Repayment, price: Cents, minimum: Int, cause: Cause) -> Bool {
  amount.whole() == price and match cause {
    :cancellation(policy) => price == match policy.repay_in {
      :cash => amount.cash_cents
      :credit => amount.credit_cents
    }
    :absence(policy) => amount.penalty_cents == penalty_due(price, minimum, policy.penalty_percent)
      and 0 == match policy.repay_in {
        :cash => amount.credit_cents
        :credit => amount.cash_cents
      }
    :not_booked => amount.cash_cents == price
  }
}

pub fn penalty(price: Cents, minimum: Cents, cause: Cause) -> Cents {
  claim result == match cause {
    :absence(policy) => penalty_due(price, minimum, policy.penalty_percent)
    :cancellation(_) | :not_booked => 0
  }

  // Missing a day never costs me more than I paid for it.
  claim result <= price

  :absence(policy) = cause else return 0
  share = price.mul_div(policy.penalty_percent, 100, :floor) else never
  max(share, min(minimum, price))
}

pub fn repay(price: Cents, minimum: Cents, cause: Cause) -> Repayment {
  claim follows_policy(result, price, minimum, cause)

  penalty_cents = penalty(price, minimum, cause)
  match cause.tender() {
    :cash => Repayment { cash_cents: price - penalty_cents, penalty_cents }
    :credit => Repayment { credit_cents: price - penalty_cents, penalty_cents }
  }
}
