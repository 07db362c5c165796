// Writes a student's program into their bookings, for the next settlement to start from.
import time { Date }
import ./season { Booking, DayPrice, Finding, MakeUpDay, Promise, Student }
import ./settlement { Program, SettledBooking, SettledDay }

pub spec fn is_recorded(before: Student, program: Program, after: Student) -> Bool {
  after.id == before.id
    and after.has == before.has
    and every date in before.away { after.away.has(date) }
    and after.bookings.size == before.bookings.size
    and program.bookings.size == before.bookings.size
    and every at, booking in before.bookings {
      has_days_recorded(booking, program.bookings[at].days, after.bookings[at])
        and has_absences_kept(booking, program.bookings[at].days, after.away)
    }
}

pub spec fn has_days_recorded(before: Booking, days: [SettledDay], after: Booking) -> Bool {
  after.paid_cents == before.paid_cents
    // No repayment is forgotten, and none is invented.
    and after.repaid
      == before.repaid + days.filter(day => day.outcome is :repaid(_)).map(day => day.date)
    and after.repaid_prices == days
      .filter(day => is_paid_back(before, day))
      .map(day => DayPrice { date: day.date, cents: day.price_cents })
    and (after.fully_repaid == true) == every day in days { not day.is_delivered() }
    and has_promises_recorded(before.promises, days, after.promises)
    and if new_running(days) is some(course) {
      after.course == course
        and after.transferred_from == before.course
        and after.attendance.is_empty()
        and has_findings_carried(before.findings, days, after.findings)
    } else {
      after.course == before.course
        and after.transferred_from == before.transferred_from
        and after.attendance == before.attendance
        and has_findings_recorded(before.findings, days, after.findings)
    }
}

// A day that was added after a full repayment isn't listed, so that paying again still buys it.
fn is_paid_back(booking: Booking, day: SettledDay) -> Bool {
  day.outcome is :repaid(_) or (day.outcome is :repaid_earlier and booking.repaid.has(day.date))
}

// A transfer clears the booking's attendance, but the student still can't come on those dates.
spec fn has_absences_kept(booking: Booking, days: [SettledDay], away: [Date]) -> Bool {
  new_running(days) is none
    or every record in booking.attendance { record.absent is none or away.has(record.date) }
}

// A promise stands until its day is settled afresh, and there's a new one for each new place.
spec fn has_promises_recorded(before: [Promise], days: [SettledDay], after: [Promise]) -> Bool {
  every promise in before { is_replaced(promise, days) or after.has(promise) }
    and every promise in after {
      (before.has(promise) and not is_replaced(promise, days))
        or any day in days { new_promise(day) == promise }
    }
    and every at, day in days {
      if new_promise(day) is some(promise) {
        after.has(promise) or any later in at + 1..days.size { days[later].date == day.date }
      }
    }
}

spec fn is_replaced(promise: Promise, days: [SettledDay]) -> Bool {
  any day in days { day.date == promise.missed and day.cause() is not none }
}

spec fn new_promise(day: SettledDay) -> Promise? {
  if day.outcome is :made_up(made_up) and made_up.cause is not none {
    return Promise { missed: day.date, make_up_day: made_up.make_up_day }
  }

  none
}

// The school's part in a loss is never forgotten.
spec fn has_findings_recorded(before: [Finding], days: [SettledDay], after: [Finding]) -> Bool {
  every finding in before { after.has(finding) } and every day in days {
    if day.cause() is some(:cancellation(_)) {
      any finding in after {
        finding.date == day.date and finding.cause is :cancellation(_)
      }
    }
  }
}

// Each new day has just the cancellations of the day that it stands for, and none of its absences.
spec fn has_findings_carried(before: [Finding], days: [SettledDay], after: [Finding]) -> Bool {
  every finding: Finding {
    after.has(finding) == any day in days { is_carried(finding, before, day) }
  }
}

spec fn is_carried(finding: Finding, before: [Finding], day: SettledDay) -> Bool {
  day.outcome is :transferred(moved)
    and finding.date == moved.date
    and finding.promised_for is none
    and finding.cause is :cancellation(name)
    and ((moved.cause is :cancellation(policy) and policy.cause == name)
      or any earlier in before { earlier.date == day.date and earlier.cause == finding.cause })
}

pub fn record_program(edit student: Student, program: Program, make_up_days: [MakeUpDay]) {
  require program.bookings.size == student.bookings.size
  claim is_recorded(old student, program, student)

  keep_declined_dates(edit student.away, student.bookings, make_up_days)
  for at, booking in program.bookings {
    if new_running(booking.days) is not none {
      keep_absences(edit student.away, student.bookings[at])
    }

    record_booking(edit student.bookings[at], booking)
  }
}

// A booking moves whole, so its first day says where to.
fn new_running(days: [SettledDay]) -> Text? { days.first()?.transfer()?.course }

fn keep_absences(edit away: List<Date>, booking: Booking) {
  claim every date in old away { away.has(date) }
  claim every record in booking.attendance { record.absent is none or away.has(record.date) }

  for record in booking.attendance {
    if record.absent is not none { away.push_unique(record.date) }
  }
}

// A promise that the student declined is about to be replaced, but they still can't come that day.
fn keep_declined_dates(edit away: List<Date>, bookings: [Booking], make_up_days: [MakeUpDay]) {
  claim every date in old away { away.has(date) }

  for booking in bookings {
    for promise in booking.promises {
      if promise.attended == false
          and make_up_days.first_where(day => day.id == promise.make_up_day) is some(declined) {
        away.push_unique(declined.date)
      }
    }
  }
}

fn record_booking(edit booking: Booking, settled: SettledBooking) {
  require settled.course == booking.course
  claim has_days_recorded(old booking, settled.days, booking)

  booking.repaid_prices = settled.days
    .filter(day => is_paid_back(booking, day))
    .map(day => DayPrice { date: day.date, cents: day.price_cents })
  booking.repaid += settled.days.filter(day => day.outcome is :repaid(_)).map(day => day.date)
  booking.fully_repaid = if settled.days.any(day => day.is_delivered()) { none } else { true }
  record_promises(edit booking.promises, settled.days)
  if new_running(settled.days) is some(course) {
    booking.transferred_from = replace(edit booking.course, course)
    booking.attendance.clear()
    booking.findings = carried_findings(booking.findings, settled.days)
  } else {
    record_findings(edit booking.findings, settled.days)
  }
}

fn record_promises(edit promises: List<Promise>, days: [SettledDay]) {
  claim has_promises_recorded(old promises, days, promises)

  for day in days {
    if day.cause() is none { continue }
    promises.retain(promise => promise.missed != day.date)
    if day.outcome is :made_up(made_up) {
      promises.push(Promise { missed: day.date, make_up_day: made_up.make_up_day })
    }
  }
}

fn record_findings(edit findings: List<Finding>, days: [SettledDay]) {
  claim has_findings_recorded(old findings, days, findings)

  for day in days {
    cause = day.cause()?.policy_name() else continue
    promised_for: Date? = if day.outcome is :made_up(made_up) { made_up.date } else { none }
    findings.push_unique(Finding { date: day.date, cause, promised_for })
  }
}

fn carried_findings(findings: [Finding], days: [SettledDay]) -> List<Finding> {
  claim has_findings_carried(findings, days, result)

  var carried = List<Finding>()
  for day in days { carried += findings_carried_by(day, findings) }

  carried
}

// Its older cancellations stay ahead of its new one, since the first is the one that applies.
fn findings_carried_by(day: SettledDay, findings: [Finding]) -> List<Finding> {
  claim every finding: Finding { result.has(finding) == is_carried(finding, findings, day) }

  moved = day.transfer() else return []
  var carried = findings
    .filter(finding => finding.date == day.date and finding.cause is :cancellation(_))
    .map(finding => Finding { date: moved.date, cause: finding.cause })
  if moved.cause is :cancellation(policy) {
    carried.push_unique(Finding { date: moved.date, cause: :cancellation(policy.cause) })
  }

  carried
}
