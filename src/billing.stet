// Turns what becomes of each booked day into money.
import time { Date }
import ./cause { Cause }
import ./money { Repayment }
import ./risk { Gap }
import ./season { Booking, Cents }
import ./settlement { MadeUp, Outcome, Repaid, SettledBooking, SettledDay, Status }

pub type Fate = attended | going_ahead | made_up(MadeUp) | given_up(Cause) | repaid_earlier

pub fn Fate.offers_make_up(self) -> Bool { self is :given_up(cause) and cause.offers_make_up() }

pub data PlannedDay { date: Date, module: Text?, gaps: List<Gap>, fate: Fate }

// The rules about money, as a student would put them.
pub spec fn is_fair(paid: Cents, settled: SettledBooking) -> Bool {
  settled.paid_cents == paid
    and are_priced(paid, settled.days)
    and every day in settled.days { is_settled_once(day) and has_no_unfair_penalty(day) }
    and money.adds_up(settled.total, settled.days.map(day => day.repayment()))
    // I never get back more than I paid.
    and settled.total.whole() <= paid
    // If a cancellation costs me the whole booking, I get every cent that's left back in cash.
    and if is_lost_to_the_school(settled.days) {
      settled.total.cash_cents == paid - settled.days.sum(day => earlier_cents(day))
    } else {
      every day in settled.days { is_repaid_by_policy(day) }
    }
}

// A day's price is the same in every settlement.
spec fn are_priced(paid: Cents, days: [SettledDay]) -> Bool {
  days.sum(day => day.price_cents) == paid
    and every at, day in days { day.price_cents == money.price_of(paid, days.size, at) }
}

spec fn is_repaid_by_policy(day: SettledDay) -> Bool {
  if day.outcome is :repaid(repaid) {
    money.follows_policy(repaid.amount, day.price_cents, repaid.cause)
  }
}

pub spec fn earlier_cents(day: SettledDay) -> Int {
  if day.outcome is :repaid_earlier { day.price_cents } else { 0 }
}

// A day that I miss is settled at just its price, now or earlier. One that's delivered isn't
// repaid.
spec fn is_settled_once(day: SettledDay) -> Bool {
  day.repayment().whole() + earlier_cents(day)
    == if day.is_delivered() { 0 } else { day.price_cents }
}

spec fn has_no_unfair_penalty(day: SettledDay) -> Bool {
  if is_repaid_for_cancellation(day) { day.repayment().penalty_cents == 0 }
}

spec fn is_lost_to_the_school(days: [SettledDay]) -> Bool {
  days.all(day => not day.is_delivered()) and days.any(day => is_repaid_for_cancellation(day))
}

spec fn is_repaid_for_cancellation(day: SettledDay) -> Bool {
  day.outcome is :repaid(repaid) and repaid.cause is :cancellation(_)
}

// Pricing a day doesn't change what becomes of it.
pub spec fn shows(day: SettledDay, date: Date, module: Text?, fate: Fate) -> Bool {
  day.date == date and day.module == module and match day.outcome {
    :attended => fate is :attended
    :going_ahead => fate is :going_ahead
    :made_up(made_up) => fate == :made_up(made_up)
    :repaid(repaid) => fate == :given_up(repaid.cause) and has_no_unfair_penalty(day)
    :repaid_earlier => fate is :repaid_earlier
  }
}

spec fn show(days: [SettledDay], planned: [PlannedDay]) -> Bool {
  days.size == planned.size
    and every at, day in planned { shows(days[at], day.date, day.module, day.fate) }
}

pub fn settle_booking(booking: Booking, planned: [PlannedDay]) -> SettledBooking {
  require planned.size > 0
  claim is_fair(booking.paid_cents, result)
  claim result.course == booking.course and show(result.days, planned)

  days = settle_days(booking.paid_cents, planned)
  endangered_by = distinct_gaps(planned)
  SettledBooking {
    course: booking.course,
    status: status_of(days, is_endangered: not endangered_by.is_empty()),
    endangered_by,
    paid_cents: booking.paid_cents,
    total: money.total(days.map(day => day.repayment())),
    days,
  }
}

fn settle_days(paid: Cents, planned: [PlannedDay]) -> List<SettledDay> {
  require planned.size > 0
  claim show(result, planned)
  claim are_priced(paid, result)
  claim every day in result { is_settled_once(day) and has_no_unfair_penalty(day) }
  claim if is_lost_to_the_school(result) {
    every day in result {
      day.repayment().cash_cents == day.price_cents - earlier_cents(day)
    }
  } else {
    every day in result { is_repaid_by_policy(day) }
  }

  prices = money.day_prices(paid, planned.size)
  refunds_all = is_lost_through_cancellation(planned)
  List.filled_by(planned.size, at => {
    day = planned[at]
    outcome = outcome_of(day.fate, prices[at], refunds_all)
    SettledDay { date: day.date, module: day.module, price_cents: prices[at], outcome }
  })
}

fn distinct_gaps(planned: [PlannedDay]) -> List<Gap> {
  var gaps = List<Gap>()
  for day in planned {
    for gap in day.gaps { gaps.push_unique(gap) }
  }

  gaps
}

fn is_lost_through_cancellation(planned: [PlannedDay]) -> Bool {
  planned.all(day => day.fate is :given_up(_) | :repaid_earlier)
    and planned.any(day => day.fate is :given_up(:cancellation(_)))
}

// Credit in place of a whole booking would be a penalty of a kind, so `refunds_all` pays cash.
fn outcome_of(fate: Fate, price: Cents, refunds_all: Bool) -> Outcome {
  match fate {
    :attended => :attended
    :going_ahead => :going_ahead
    :repaid_earlier => :repaid_earlier
    :made_up(made_up) => :made_up(made_up)
    :given_up(cause) => {
      amount = if refunds_all { Repayment { cash_cents: price } } else { money.repay(price, cause) }
      :repaid(Repaid { amount, cause })
    }
  }
}

fn status_of(days: [SettledDay], is_endangered: Bool) -> Status {
  delivered = days.count(day => day.is_delivered())
  if delivered == 0 { return :lost }
  if delivered < days.size { return :partly_delivered }
  if is_endangered { return :rescued }
  if days.any(day => day.outcome is :made_up(_)) { :made_up } else { :unchanged }
}
