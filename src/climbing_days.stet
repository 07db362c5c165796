// The library's entry point. It uses no files and no clock.
import ./audit
import ./billing { Fate, PlannedDay }
import ./catalog { Catalog }
import ./facts
import ./money
import ./planner
import ./recording
import ./risk { Risk, trace_risks }
import ./roster { Climber, Lesson, Roster }
import ./rules
import ./season { Season, Student }
import ./settlement { Program, SettledBooking, Settlement }

// The money in a student's program follows the rules, for what they paid and were repaid.
pub spec fn is_fair_to(season: Season, student: Student, program: Program) -> Bool {
  program.student == student.id
    and program.bookings.size == student.bookings.size
    and every at, booking in student.bookings {
      billing.is_fair(booking.paid_cents, program.bookings[at])
        and rules.keeps_history(season, booking, program.bookings[at])
    }
    and money.adds_up(program.total, program.bookings.map(booking => booking.total))
}

// Returns each student's revised program. Fails with `invalid.Invalid` if the season contradicts
// itself or leaves something out.
pub fn settle(season: Season) -> Settlement {
  claim if succeeds {
    result.programs.size == season.students.size
      and every at, student in season.students { is_fair_to(season, student, result.programs[at]) }
      and money.adds_up(result.total, result.programs.map(program => program.total))
  }

  claim if succeeds { audit.first_breach(season, result) is none }

  roster = Roster.of(season)
  risks = roster.climbers.map(trace_risks)
  fates = planner.plan(roster, risks)
  var programs = List<Program>()
  for at, climber in roster.climbers {
    programs.push(program_of(roster.catalog, climber, risks[at], fates[at]))
  }

  settled = Settlement { total: money.total(programs.map(program => program.total)), programs }
  if audit.first_breach(season, settled) is some(breach) { panic("an unsafe program: {breach}") }
  settled
}

// Returns the season with its settlement written into the bookings. Once the settlement has been
// acted on, keep this in place of the old season, so that the next one repays nothing twice.
pub fn record(take season: Season, settled: Settlement) -> Season {
  require settled.programs.map(program => program.student)
    == season.students.map(student => student.id)

  claim result == Season { ..old season, students: result.students }
  claim result.students.size == (old season).students.size
  claim every at, student in (old season).students {
    recording.is_recorded(student, settled.programs[at], result.students[at])
  }

  for at, program in settled.programs {
    recording.record_program(edit season.students[at], program, season.make_up_days)
  }

  season
}

fn planned_days(lessons: [Lesson], risks: [Risk?], fates: [Fate]) -> List<PlannedDay> {
  claim result.size == lessons.size and every at, day in result {
    day.date == lessons[at].booked_for
      and day.module == lessons[at].module
      and day.fate == fates.get(at)
  }

  List.filled_by(lessons.size, at => {
    lesson = lessons[at]

    // A day that's missed in any case isn't endangered.
    gaps = if lesson.state is :expected and risks[at] is some(found) { found.gaps } else { [] }
    PlannedDay { date: lesson.booked_for, module: lesson.module, gaps, fate: fates[at] }
  })
}

fn program_of(catalog: Catalog, climber: Climber, risks: [Risk?], fates: [Fate]) -> Program {
  proved require climber.describes(catalog.source, climber.student)
  proved require risk.are_traced(climber, risks) and planner.are_possible(climber, risks, fates)
  claim is_fair_to(catalog.source, climber.student, result)

  student = climber.student
  planned = planned_days(climber.lessons, risks, fates)
  var bookings = List<SettledBooking>(), start = 0
  for at, booking in student.bookings {
    invariant start == facts.booked_days(catalog.source, student.bookings[..at]).size
    invariant bookings.size == at and every done in 0..at {
      rules.keeps_history(catalog.source, student.bookings[done], bookings[done])
    }

    invariant every done in 0..at {
      billing.is_fair(student.bookings[done].paid_cents, bookings[done])
    }

    proof facts.days_are_in_place(catalog.source, student.bookings, at)
    end = start + catalog.courses[booking.course].days.size
    bookings.push(billing.settle_booking(booking, planned[start..end]))
    start = end
  }

  total = money.total(bookings.map(booking => booking.total))
  Program { student: student.id, bookings, total }
}
