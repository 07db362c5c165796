// The library's entry point. It uses no files and no clock.
import ./audit
import ./billing { Fate, PlannedDay }
import ./money
import ./planner
import ./recording
import ./risk { Risk, trace_risks }
import ./roster { Climber, Roster }
import ./season { Season, Student }
import ./settlement { Program, SettledBooking, Settlement }

// The money in a student's program follows the rules, for what that student paid.
pub spec fn is_fair_to(student: Student, program: Program) -> Bool {
  program.student == student.id
    and program.bookings.size == student.bookings.size
    and every at, booking in student.bookings {
      billing.is_fair(booking.paid_cents, program.bookings[at])
    }
    and money.adds_up(program.total, program.bookings.map(booking => booking.total))
}

// Returns each student's revised program. Fails with `invalid.Invalid` if the season contradicts
// itself or leaves something out.
pub fn settle(season: Season) -> Settlement {
  claim if succeeds {
    result.programs.size == season.students.size
      and every at, student in season.students { is_fair_to(student, result.programs[at]) }
      and money.adds_up(result.total, result.programs.map(program => program.total))
  }

  claim if succeeds { audit.first_breach(season, result) is none }

  roster = Roster.of(season)
  risks = roster.climbers.map(trace_risks)
  fates = planner.plan(roster, risks)
  var programs = List<Program>()
  for at, student in season.students {
    programs.push(program_of(student, by_booking(roster.climbers[at], risks[at], fates[at])))
  }

  settled = Settlement { total: money.total(programs.map(program => program.total)), programs }
  if audit.first_breach(season, settled) is some(breach) { panic("an unsafe program: {breach}") }
  settled
}

// Returns the season with its settlement written into the bookings. Once the settlement has been
// acted on, keep this in place of the old season, so that the next one repays nothing twice.
pub fn record(take season: Season, settled: Settlement) -> Season {
  require settled.programs.map(program => program.student)
    == season.students.map(student => student.id)

  claim result == Season { ..old season, students: result.students }
  claim result.students.size == (old season).students.size
  claim every at, student in (old season).students {
    recording.is_recorded(student, settled.programs[at], result.students[at])
  }

  for at, program in settled.programs {
    recording.record_program(edit season.students[at], program, season.make_up_days)
  }

  season
}

fn by_booking(climber: Climber, risks: [Risk?], fates: [Fate]) -> List<List<PlannedDay>> {
  var bookings = List.filled(climber.student.bookings.size, List<PlannedDay>())
  for at, lesson in climber.lessons {
    // A day that's missed in any case isn't endangered.
    gaps = if lesson.state is :expected and risks[at] is some(risk) { risk.gaps } else { [] }
    day = PlannedDay { date: lesson.booked_for, module: lesson.module, gaps, fate: fates[at] }
    bookings[lesson.booking].push(day)
  }

  bookings
}

fn program_of(student: Student, planned: [List<PlannedDay>]) -> Program {
  claim is_fair_to(student, result)

  var bookings = List<SettledBooking>()
  for at, booking in student.bookings {
    bookings.push(billing.settle_booking(booking, planned[at]))
  }

  total = money.total(bookings.map(booking => booking.total))
  Program { student: student.id, bookings, total }
}
