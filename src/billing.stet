// Turns what becomes of each booked day into money.
import time { Date }
import ./facts
import ./fates { Fate }
import ./money { Repayment }
import ./risk { Gap }
import ./season { Booking, Cents, DayPrice }
import ./settlement { Outcome, Repaid, SettledBooking, SettledDay, Status }

pub data PlannedDay { date: Date, module: Text?, gaps: List<Gap>, fate: Fate }

// The rules about money, as a student would put them. `minimum` is the course's minimum penalty.
pub spec fn is_fair(booking: Booking, minimum: Int, settled: SettledBooking) -> Bool {
  paid = booking.paid_cents
  settled.paid_cents == paid
    and are_priced(booking, settled.days)
    and every day in settled.days { is_settled_once(day) and has_no_unfair_penalty(day) }
    and money.adds_up(settled.total, settled.days.map(day => day.repayment()))
    // I never get back more than I paid, counting what I've had already.
    and repaid_cents(booking) + settled.total.whole() <= paid
    // If a cancellation costs me the whole booking, I get every cent that's left back in cash.
    and if is_lost_to_the_school(settled.days) {
      settled.total.cash_cents == paid - settled.days.sum(day => earlier_cents(day))
    } else {
      every day in settled.days { is_repaid_by_policy(day, minimum) }
    }
}

// What earlier settlements are on record as having returned, or kept as a penalty.
pub spec fn repaid_cents(booking: Booking) -> Int {
  booking.repaid_prices.sum(price => price.cents)
}

// A repaid day keeps the price that it had then, and the other days share the rest.
spec fn are_priced(booking: Booking, days: [SettledDay]) -> Bool {
  fixed = days.map(day => repaid_price(booking, day.date)?.cents)
  days.sum(day => day.price_cents) == booking.paid_cents
    and every at, day in days {
      day.price_cents == money.price_of(booking.paid_cents, fixed, at)
    }
    and repaid_cents(booking) <= days.sum(day => earlier_cents(day))
    // A day that was added after a full repayment is worth nothing.
    and every day in days { booking.repaid.has(day.date) or earlier_cents(day) == 0 }
}

spec fn is_repaid_by_policy(day: SettledDay, minimum: Int) -> Bool {
  if day.outcome is :repaid(repaid) {
    money.follows_policy(repaid.amount, day.price_cents, minimum, repaid.cause)
  }
}

pub spec fn earlier_cents(day: SettledDay) -> Int {
  if day.outcome is :repaid_earlier { day.price_cents } else { 0 }
}

// A day that I miss is settled at just its price, now or earlier. One that's delivered isn't
// repaid.
spec fn is_settled_once(day: SettledDay) -> Bool {
  day.repayment().whole() + earlier_cents(day)
    == if day.is_delivered() { 0 } else { day.price_cents }
}

spec fn has_no_unfair_penalty(day: SettledDay) -> Bool {
  if is_repaid_for_cancellation(day) { day.repayment().penalty_cents == 0 }
}

spec fn is_lost_to_the_school(days: [SettledDay]) -> Bool {
  days.all(day => not day.is_delivered()) and days.any(day => is_repaid_for_cancellation(day))
}

spec fn is_repaid_for_cancellation(day: SettledDay) -> Bool {
  day.outcome is :repaid(repaid) and repaid.cause is :cancellation(_)
}

// Pricing a day doesn't change what becomes of it.
pub spec fn shows(day: SettledDay, date: Date, module: Text?, fate: Fate) -> Bool {
  day.date == date and day.module == module and match day.outcome {
    :attended => fate is :attended
    :going_ahead => fate is :going_ahead
    :made_up(made_up) => fate == :made_up(made_up)
    :transferred(moved) => fate == :transferred(moved)
    :repaid(repaid) => fate == :given_up(repaid.cause) and has_no_unfair_penalty(day)
    :repaid_earlier => fate is :repaid_earlier
  }
}

spec fn show(days: [SettledDay], planned: [PlannedDay]) -> Bool {
  days.size == planned.size
    and every at, day in planned { shows(days[at], day.date, day.module, day.fate) }
}

pub fn settle_booking(
  booking: Booking,
  prices: [Cents],
  minimum: Cents,
  planned: [PlannedDay],
) -> SettledBooking {
  proved require are_prices_of(booking, planned.map(day => day.date), prices)
  proved require every day in planned {
    (day.fate is :repaid_earlier)
      == (booking.repaid.has(day.date) or facts.is_fully_repaid(booking))
  }

  claim is_fair(booking, minimum, result)
  claim result.course == booking.course and show(result.days, planned)
  claim result.days.map(day => day.price_cents) == prices

  days = settle_days(prices, minimum, planned)
  prove are_priced(booking, days)
  prove days.sum(day => earlier_cents(day)) + days.sum(day => day.repayment().whole())
    <= booking.paid_cents
  prove if is_lost_to_the_school(days) {
    days.sum(day => day.repayment().cash_cents)
      == days.sum(day => day.price_cents) - days.sum(day => earlier_cents(day))
  }

  endangered_by = distinct_gaps(planned)
  SettledBooking {
    course: booking.course,
    status: status_of(days, is_endangered: not endangered_by.is_empty()),
    endangered_by,
    paid_cents: booking.paid_cents,
    total: money.total(days.map(day => day.repayment())),
    days,
  }
}

pub spec fn are_prices_of(booking: Booking, dates: [Date], prices: [Cents]) -> Bool {
  fixed = dates.map(date => repaid_price(booking, date)?.cents)
  prices.size == dates.size
    and prices.sum() == booking.paid_cents
    and every at, price in prices { price == money.price_of(booking.paid_cents, fixed, at) }
    and repaid_cents(booking) == dates.sum(date => repaid_price(booking, date)?.cents else 0)
    and every date in dates {
      booking.repaid.has(date) or repaid_price(booking, date) is none
    }
}

// Prices the booking's day on each date. Returns none if its repaid prices can't be right.
pub fn prices_of(booking: Booking, dates: [Date]) -> List<Cents>? {
  claim if result is some(prices) { are_prices_of(booking, dates, prices) }

  // The cents of a price that matched no repaid day could be paid out again.
  priced = dates.filter(date => repaid_price(booking, date) is not none)
  if priced.any(date => not booking.repaid.has(date)) { return none }
  if dates.filter_map(date => repaid_price(booking, date)) != booking.repaid_prices { return none }

  proof matched_prices_add_up(booking, dates)
  money.day_prices(booking.paid_cents, dates.map(date => repaid_price(booking, date)?.cents))
}

proof fn matched_prices_add_up(booking: Booking, dates: [Date]) {
  claim dates.filter_map(date => repaid_price(booking, date)).sum(price => price.cents)
    == dates.sum(date => repaid_price(booking, date)?.cents else 0)

  if dates.size > 0 { matched_prices_add_up(booking, dates[..dates.size - 1]) }
}

fn repaid_price(booking: Booking, date: Date) -> DayPrice? {
  booking.repaid_prices.first_where(price => price.date == date)
}

fn settle_days(prices: [Cents], minimum: Cents, planned: [PlannedDay]) -> List<SettledDay> {
  proved require prices.size == planned.size
  claim show(result, planned)
  claim result.map(day => day.price_cents) == prices
  claim every day in result { is_settled_once(day) and has_no_unfair_penalty(day) }
  claim if is_lost_to_the_school(result) {
    every day in result {
      day.repayment().cash_cents == day.price_cents - earlier_cents(day)
    }
  } else {
    every day in result { is_repaid_by_policy(day, minimum) }
  }

  refunds_all = is_lost_through_cancellation(planned)
  List.filled_by(planned.size, at => {
    day = planned[at]
    outcome = outcome_of(day.fate, prices[at], minimum, refunds_all)
    SettledDay { date: day.date, module: day.module, price_cents: prices[at], outcome }
  })
}

fn distinct_gaps(planned: [PlannedDay]) -> List<Gap> {
  var gaps = List<Gap>()
  for day in planned {
    for gap in day.gaps { gaps.push_unique(gap) }
  }

  gaps
}

fn is_lost_through_cancellation(planned: [PlannedDay]) -> Bool {
  planned.all(day => day.fate is :given_up(_) | :repaid_earlier)
    and planned.any(day => day.fate is :given_up(:cancellation(_)))
}

// Credit in place of a whole booking would be a penalty of a kind, so `refunds_all` pays cash.
fn outcome_of(fate: Fate, price: Cents, minimum: Cents, refunds_all: Bool) -> Outcome {
  match fate {
    :attended => :attended
    :going_ahead => :going_ahead
    :repaid_earlier => :repaid_earlier
    :made_up(made_up) => :made_up(made_up)
    :transferred(moved) => :transferred(moved)
    :given_up(cause) => {
      amount = if refunds_all {
        Repayment { cash_cents: price }
      } else {
        money.repay(price, minimum, cause)
      }

      :repaid(Repaid { amount, cause })
    }
  }
}

fn status_of(days: [SettledDay], is_endangered: Bool) -> Status {
  if days.any(day => day.outcome is :transferred(_)) { return :transferred }
  delivered = days.count(day => day.is_delivered())
  if delivered == 0 { return :lost }
  if delivered < days.size { return :partly_delivered }
  if is_endangered { return :rescued }
  if days.any(day => day.outcome is :made_up(_)) { :made_up } else { :unchanged }
}
