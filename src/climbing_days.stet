// The library's entry point. It uses no files and no clock.
import time { Date }
import ./audit
import ./billing { Fate, PlannedDay }
import ./money
import ./planner
import ./risk { Risk, trace_risks }
import ./roster { Climber, Roster }
import ./season { Booking, Finding, MakeUpDay, Promise, Season, Student }
import ./settlement { Program, SettledBooking, Settlement }

// The money in a student's program follows the rules, for what that student paid.
pub spec fn is_fair_to(student: Student, program: Program) -> Bool {
  program.student == student.id
    and program.bookings.size == student.bookings.size
    and every at, booking in student.bookings {
      billing.is_fair(booking.paid_cents, program.bookings[at])
    }
    and money.adds_up(program.total, program.bookings.map(booking => booking.total))
}

// Returns each student's revised program. Fails with `invalid.Invalid` if the season contradicts
// itself or leaves something out.
pub fn settle(season: Season) -> Settlement {
  claim if succeeds {
    result.programs.size == season.students.size
      and every at, student in season.students { is_fair_to(student, result.programs[at]) }
      and money.adds_up(result.total, result.programs.map(program => program.total))
  }

  claim if succeeds { audit.first_breach(season, result) is none }

  roster = Roster.of(season)
  risks = roster.climbers.map(trace_risks)
  fates = planner.plan(roster, risks)
  var programs = List<Program>()
  for at, student in season.students {
    programs.push(program_of(student, by_booking(roster.climbers[at], risks[at], fates[at])))
  }

  settled = Settlement { total: money.total(programs.map(program => program.total)), programs }
  if audit.first_breach(season, settled) is some(breach) { panic("an unsafe program: {breach}") }
  settled
}

// Returns the season with its settlement written into the bookings. Once the settlement has been
// acted on, keep this in place of the old season, so that the next one repays nothing twice.
pub fn record(take season: Season, settled: Settlement) -> Season {
  require settled.programs.map(program => program.student)
    == season.students.map(student => student.id)

  for at, program in settled.programs {
    keep_declined_dates(edit season.students[at], season.make_up_days)
    for booking_at, booking in program.bookings {
      record_booking(edit season.students[at].bookings[booking_at], booking)
    }
  }

  season
}

// A promise that the student declined is about to be replaced, but they still can't come that day.
fn keep_declined_dates(edit student: Student, make_up_days: [MakeUpDay]) {
  for booking in student.bookings {
    for promise in booking.promises {
      if promise.attended == false
          and make_up_days.first_where(day => day.id == promise.make_up_day) is some(declined) {
        student.away.push_unique(declined.date)
      }
    }
  }
}

fn record_booking(edit booking: Booking, settled: SettledBooking) {
  require settled.course == booking.course

  for day in settled.days {
    cause = day.cause() else continue
    if cause.policy_name() is some(name) {
      promised_for: Date? = if day.outcome is :made_up(made_up) { made_up.date } else { none }
      booking.findings.push_unique(Finding { date: day.date, cause: name, promised_for })
    }

    booking.promises.retain(promise => promise.missed != day.date)
    if day.outcome is :made_up(made_up) {
      booking.promises.push(Promise { missed: day.date, make_up_day: made_up.make_up_day })
    } else {
      booking.repaid.push(day.date)
    }
  }
}

fn by_booking(climber: Climber, risks: [Risk?], fates: [Fate]) -> List<List<PlannedDay>> {
  var bookings = List.filled(climber.student.bookings.size, List<PlannedDay>())
  for at, lesson in climber.lessons {
    // A day that's missed in any case isn't endangered.
    gaps = if lesson.state is :expected and risks[at] is some(risk) { risk.gaps } else { [] }
    day = PlannedDay { date: lesson.booked_for, module: lesson.module, gaps, fate: fates[at] }
    bookings[lesson.booking].push(day)
  }

  bookings
}

fn program_of(student: Student, planned: [List<PlannedDay>]) -> Program {
  claim is_fair_to(student, result)

  var bookings = List<SettledBooking>()
  for at, booking in student.bookings {
    bookings.push(billing.settle_booking(booking, planned[at]))
  }

  total = money.total(bookings.map(booking => booking.total))
  Program { student: student.id, bookings, total }
}
