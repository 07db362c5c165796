// What follows from the claims of `settle` and `record`, over any number of thaws.
import ./billing
import ./facts
import ./money
import ./recording
import ./rules
import ./season { Booking, Season }
import ./settlement { SettledBooking }

// The price of the days that a booking has on record as repaid.
pub spec fn repaid_cents(season: Season, booking: Booking) -> Int {
  days = facts.days_of(season, booking)
  range_list(0, days.size).sum(at => {
    if days.get(at) is some(booked) and booked.was_repaid() {
      money.price_of(booking.paid_cents, days.size, at)
    } else {
      0
    }
  })
}

// Recording a settlement raises that price by at least the settlement's cash, credit and penalty,
// and never takes it above the payment. So all of a booking's settlements together stay within it.
pub proof fn repayments_stay_within_payment(
  season: Season,
  booking: Booking,
  settled: SettledBooking,
  recorded: Booking,
  later_season: Season,
) {
  // These are claims of `settle` and `record`.
  require billing.is_fair(booking.paid_cents, settled)
  require rules.keeps_history(season, booking, settled)
  require recording.has_days_recorded(booking, settled.days, recorded)

  claim 0 <= repaid_cents(season, booking)
  claim repaid_cents(season, booking) + settled.total.whole() <= repaid_cents(season, recorded)
  claim repaid_cents(season, recorded) <= booking.paid_cents

  // The next settlement counts all of that as gone, whatever has happened to the course.
  claim repaid_cents(later_season, recorded) == repaid_cents(season, recorded)

  spec days = settled.days
  spec after = days.sum(day => if recorded.repaid.has(day.date) { day.price_cents } else { 0 })
  prove repaid_cents(season, booking) == days.sum(day => billing.earlier_cents(day))
  prove repaid_cents(season, recorded) == after
  prove settled.total.whole() == days.sum(day => day.repayment().whole())
  prove every day in days {
    if not day.is_delivered() { recorded.repaid.has(day.date) }
  }

  prove days.sum(day => billing.earlier_cents(day) + day.repayment().whole()) <= after
}

// A day that one settlement repays is neither repaid nor made up by a later one, whatever else has
// changed in the season, as long as the booking keeps its repaid dates.
pub proof fn no_day_is_repaid_twice(
  booking: Booking,
  settled: SettledBooking,
  recorded: Booking,
  later_season: Season,
  later_booking: Booking,
  later_settled: SettledBooking,
) {
  require recording.has_days_recorded(booking, settled.days, recorded)
  require every date in recorded.repaid { later_booking.repaid.has(date) }
  require rules.keeps_history(later_season, later_booking, later_settled)

  claim every day in settled.days {
    every later in later_settled.days {
      if day.outcome is :repaid(_) and later.date == day.date { later.outcome is :repaid_earlier }
    }
  }
}
