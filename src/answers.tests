// Short ways to settle a season and read the answer, for the tests of every module.
import ./climbing_days { record, settle }
import ./money { Repayment }
import ./report
import ./season { Cents, Season }
import ./settlement { Program, Status }

// The season to start from once its settlement has been acted on.
pub fn recorded(given: Season) -> Season { record(given, settle(given)) }

// A line for each student, with the status of each booking and where each of its days has moved to.
pub fn outline(given: Season) -> List<Text> {
  settle(given).programs.map(program => {
    program.bookings
      .map(booking => {
        moves = booking.days.map(settled => match settled.outcome {
          :made_up(place) => " on {place.make_up_day}"
          :transferred(moved) => " to {moved.course} {moved.date}"
          else => ""
        })

        "{booking.status.words}{moves.join("")}"
      })
      .join(", ")
  })
}

pub fn statuses(program: Program) -> List<Status> {
  program.bookings.map(booking => booking.status)
}

// What the report says of each day of the first student's booking of a course.
pub fn reading(given: Season, course: Str) -> List<Text> {
  var settled = settle(given)
  settled.programs.truncate(1)
  settled.programs[0].bookings.retain(booking => booking.course == course)
  report.text_of(settled).lines().filter_map(row => {
    if not row.starts_with("    2027-") { return none }
    last_column = row.split_text("  ").last() else panic("the row isn't empty")
    "{last_column.trim()}"
  })
}

// What each student gets.
pub fn student_totals(given: Season) -> List<Repayment> {
  settle(given).programs.map(program => program.total)
}

// What the first student gets for each of their bookings.
pub fn booking_totals(given: Season) -> List<Repayment> {
  settle(given).programs[0].bookings.map(booking => booking.total)
}

pub fn cash(cash_cents: Cents, penalty_cents: Cents = 0) -> Repayment {
  Repayment { cash_cents, penalty_cents }
}

pub fn credit(credit_cents: Cents, penalty_cents: Cents = 0) -> Repayment {
  Repayment { credit_cents, penalty_cents }
}
