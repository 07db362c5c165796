// Writes a student's program into their bookings, for the next settlement to start from.
import time { Date }
import ./season { Booking, DayPrice, Finding, MakeUpDay, Promise, Student }
import ./settlement { Program, SettledBooking, SettledDay }

pub spec fn is_recorded(before: Student, program: Program, after: Student) -> Bool {
  after.id == before.id
    and after.has == before.has
    and every date in before.away { after.away.has(date) }
    and after.bookings.size == before.bookings.size
    and program.bookings.size == before.bookings.size
    and every at, booking in before.bookings {
      has_days_recorded(booking, program.bookings[at].days, after.bookings[at])
    }
}

pub spec fn has_days_recorded(before: Booking, days: [SettledDay], after: Booking) -> Bool {
  after.course == before.course
    and after.paid_cents == before.paid_cents
    and after.attendance == before.attendance
    // No repayment is forgotten, and none is invented.
    and after.repaid
      == before.repaid + days.filter(day => day.outcome is :repaid(_)).map(day => day.date)
    and after.repaid_prices == days
      .filter(day => not day.is_delivered())
      .map(day => DayPrice { date: day.date, cents: day.price_cents })
    and has_promises_recorded(before.promises, days, after.promises)
    and has_findings_recorded(before.findings, days, after.findings)
}

// A promise stands until its day is settled afresh, and there's a new one for each new place.
spec fn has_promises_recorded(before: [Promise], days: [SettledDay], after: [Promise]) -> Bool {
  every promise in before { is_replaced(promise, days) or after.has(promise) }
    and every promise in after {
      (before.has(promise) and not is_replaced(promise, days))
        or any day in days { new_promise(day) == promise }
    }
    and every at, day in days {
      if new_promise(day) is some(promise) {
        after.has(promise) or any later in at + 1..days.size { days[later].date == day.date }
      }
    }
}

spec fn is_replaced(promise: Promise, days: [SettledDay]) -> Bool {
  any day in days { day.date == promise.missed and day.cause() is not none }
}

spec fn new_promise(day: SettledDay) -> Promise? {
  if day.outcome is :made_up(made_up) and made_up.cause is not none {
    return Promise { missed: day.date, make_up_day: made_up.make_up_day }
  }

  none
}

// The school's part in a loss is never forgotten.
spec fn has_findings_recorded(before: [Finding], days: [SettledDay], after: [Finding]) -> Bool {
  every finding in before { after.has(finding) } and every day in days {
    if day.cause() is some(:cancellation(_)) {
      any finding in after {
        finding.date == day.date and finding.cause is :cancellation(_)
      }
    }
  }
}

pub fn record_program(edit student: Student, program: Program, make_up_days: [MakeUpDay]) {
  require program.bookings.size == student.bookings.size
  claim is_recorded(old student, program, student)

  keep_declined_dates(edit student.away, student.bookings, make_up_days)
  for at, booking in program.bookings { record_booking(edit student.bookings[at], booking) }
}

// A promise that the student declined is about to be replaced, but they still can't come that day.
fn keep_declined_dates(edit away: List<Date>, bookings: [Booking], make_up_days: [MakeUpDay]) {
  claim every date in old away { away.has(date) }

  for booking in bookings {
    for promise in booking.promises {
      if promise.attended == false
          and make_up_days.first_where(day => day.id == promise.make_up_day) is some(declined) {
        away.push_unique(declined.date)
      }
    }
  }
}

fn record_booking(edit booking: Booking, settled: SettledBooking) {
  require settled.course == booking.course
  claim has_days_recorded(old booking, settled.days, booking)

  booking.repaid += settled.days.filter(day => day.outcome is :repaid(_)).map(day => day.date)
  booking.repaid_prices = settled.days
    .filter(day => not day.is_delivered())
    .map(day => DayPrice { date: day.date, cents: day.price_cents })
  record_promises(edit booking.promises, settled.days)
  record_findings(edit booking.findings, settled.days)
}

fn record_promises(edit promises: List<Promise>, days: [SettledDay]) {
  claim has_promises_recorded(old promises, days, promises)

  for at, day in days {
    invariant has_promises_recorded(old promises, days[..at], promises)

    if day.cause() is none { continue }
    promises.retain(promise => promise.missed != day.date)
    if day.outcome is :made_up(made_up) {
      promises.push(Promise { missed: day.date, make_up_day: made_up.make_up_day })
    }
  }
}

fn record_findings(edit findings: List<Finding>, days: [SettledDay]) {
  claim has_findings_recorded(old findings, days, findings)

  for day in days {
    cause = day.cause()?.policy_name() else continue
    promised_for: Date? = if day.outcome is :made_up(made_up) { made_up.date } else { none }
    findings.push_unique(Finding { date: day.date, cause, promised_for })
  }
}
