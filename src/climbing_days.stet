// The library's entry point. It uses no files and no clock.
import ./audit
import ./drafting
import ./recording
import ./rules
import ./season { Season }
import ./settlement { Settlement }

// Returns each student's revised program. Fails with `invalid.Invalid` if the season contradicts
// itself or leaves something out.
pub fn settle(season: Season) -> Settlement {
  claim if succeeds { rules.are_kept(season, result) }
  claim if succeeds { audit.first_breach(season, result) is none }

  settled = drafting.draft(season)
  if audit.first_breach(season, settled) is some(breach) { panic("an unsafe program: {breach}") }
  settled
}

// Returns the season with its settlement written into the bookings. Once the settlement has been
// acted on, keep this in place of the old season, so that the next one repays nothing twice.
pub fn record(take season: Season, settled: Settlement) -> Season {
  require settled.programs.map(program => program.student)
    == season.students.map(student => student.id)

  claim result == Season { ..old season, students: result.students }
  claim result.students.size == (old season).students.size
  claim every at, student in (old season).students {
    recording.is_recorded(student, settled.programs[at], result.students[at])
  }

  for at, program in settled.programs {
    recording.record_program(edit season.students[at], program, season.make_up_days)
  }

  season
}
