// The rules of NOTES.md that tie a settlement to its season. Those about money alone are in
// billing.stet.
import ./facts { BookedDay }
import ./season { Booking, Season }
import ./settlement { SettledBooking, SettledDay }

// A booking has its course's days, and what has been delivered or repaid stays that way.
pub spec fn keeps_history(season: Season, booking: Booking, settled: SettledBooking) -> Bool {
  days = facts.days_of(season, booking)
  settled.course == booking.course
    and settled.days.size == days.size
    and every at, booked in days { keeps_history_of(booked, settled.days[at]) }
}

pub spec fn keeps_history_of(booked: BookedDay, day: SettledDay) -> Bool {
  day.date == booked.day.date
    and day.module == booked.day.module
    and (day.outcome is :attended) == booked.was_attended()
    and (day.outcome is :repaid_earlier) == booked.was_repaid()
    and if booked.was_made_up() { day.outcome is :made_up(made_up) and made_up.cause is none }
}
