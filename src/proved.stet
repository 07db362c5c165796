// What follows from the claims of `settle` and `record`, over any number of thaws.
import ./billing
import ./recording
import ./rules
import ./season { Booking, Season }
import ./settlement { SettledBooking }

// Recording a settlement raises a booking's repaid cents by at least the settlement's cash, credit
// and penalty, and never takes them above the payment. So all of a booking's settlements together
// stay within it, whatever happens to its course between them.
pub proof fn repayments_stay_within_payment(
  booking: Booking,
  minimum: Int,
  settled: SettledBooking,
  recorded: Booking,
) {
  // These are claims of `settle` and `record`.
  require billing.is_fair(booking, minimum, settled)
  require recording.has_days_recorded(booking, settled.days, recorded)

  claim 0 <= billing.repaid_cents(booking)
  claim billing.repaid_cents(booking) + settled.total.whole() <= billing.repaid_cents(recorded)
  claim billing.repaid_cents(recorded) <= booking.paid_cents

  spec days = settled.days
  prove settled.total.whole() == days.sum(day => day.repayment().whole())
  prove billing.repaid_cents(recorded)
    == days.sum(day => billing.earlier_cents(day) + day.repayment().whole())
}

// A day that one settlement repays is neither repaid nor made up by a later one, whatever else has
// changed in the season, as long as the booking keeps its repaid dates.
pub proof fn no_day_is_repaid_twice(
  booking: Booking,
  settled: SettledBooking,
  recorded: Booking,
  later_season: Season,
  later_booking: Booking,
  later_settled: SettledBooking,
) {
  require recording.has_days_recorded(booking, settled.days, recorded)
  require every date in recorded.repaid { later_booking.repaid.has(date) }
  require rules.keeps_history(later_season, later_booking, later_settled)

  claim every day in settled.days {
    every later in later_settled.days {
      if day.outcome is :repaid(_) and later.date == day.date { later.outcome is :repaid_earlier }
    }
  }
}

// Once my whole booking is repaid and recorded, I'm on none of its days unless I pay again, and no
// money moves, whatever days its course has by then.
pub proof fn a_repaid_booking_stays_repaid(
  booking: Booking,
  minimum: Int,
  settled: SettledBooking,
  recorded: Booking,
  later_season: Season,
  later_settled: SettledBooking,
) {
  require billing.is_fair(booking, minimum, settled)
  require every day in settled.days { not day.is_delivered() }
  require recording.has_days_recorded(booking, settled.days, recorded)
  require rules.keeps_history(later_season, recorded, later_settled)

  claim every day in later_settled.days { day.outcome is :repaid_earlier }
}
