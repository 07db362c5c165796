// Students who turn out to be ready for a day after their rescue was refused.
import ./answers { outline }
import ./climbing_days { settle }
import ./money { Repayment }
import ./samples { book, book_wall, day, jan, make_up, wall_school }
import ./season { Booking, Course, Promise, Season, Student }
import ./settlement { Status }

// A thaw took all of the intro course from Ann, Bo and Cy, and the wall needs two of its modules.
// Cy is refused those at first, and gets them when the leftovers are shared.
fn three_for_the_wall() -> Season {
  var given = wall_school(
    [11, 12, 13].map(date => make_up("anchors", date, guide: "mara"))
      + [11, 12, 13].map(date => make_up("rappel", date))
  )
  days = [day(8, "anchors", "thaw"), day(9, "rappel", "thaw"), day(10, "knots", "thaw")]
  book(edit given, "intro", 63_000, days)
  book_wall(edit given, ["anchors", "rappel"])
  given.students.push(Student { ..given.students[0], id: "bo", away: [jan(13)] })
  given.students.push(Student { ..given.students[0], id: "cy", away: [jan(11)] })
  given
}

fn statuses_of(given: Season, course: Str) -> List<Status> {
  bookings = settle(given).programs.flat_map(program => program.bookings)
  bookings.filter(booking => booking.course == course).map(booking => booking.status)
}

// Sells a trip on the 30th to the student who's listed last.
fn sell_ridge(edit given: Season, requires: Text) {
  given.courses.push(Course { id: "ridge", requires: [requires], days: [day(30)] })
  given.students[given.students.size - 1].bookings.push(Booking { course: "ridge", paid_cents: 0 })
}

test "a student who'll have a trip's prerequisites isn't sent to a make-up day on its date" {
  var given = three_for_the_wall()
  given.make_up_days.push(make_up("knots", 23))
  if each(false, true) { sell_ridge(edit given, requires: "knots") }
  expect statuses_of(given, "wall") == [:rescued, :rescued, :rescued]
  expect settle(given).programs.all(program => program.total == Repayment { credit_cents: 21_000 })
}

// In place of the wall, Cy has been promised the one place for leading. Dee is ready for it too.
fn contested_promise() -> Season {
  var given = three_for_the_wall()
  _ = given.courses[0].days.pop()
  given.modules[1].requires = ["anchors", "rappel"]
  given.courses.push(Course { id: "lead", days: [day(10, "leading", "thaw")] })
  given.make_up_days.push(make_up("leading", 23))
  lead = Booking { course: "lead", paid_cents: 30_000 }
  promise = Promise { missed: jan(10), make_up_day: "leading-23" }
  given.students[2].bookings[1] = Booking { ..lead, promises: [promise] }
  given.students.push(Student { id: "dee", has: ["anchors", "rappel"], bookings: [lead] })
  given
}

test "a student who'll have a promised day's prerequisites keeps the place" {
  var given = contested_promise()
  if each(false, true) { sell_ridge(edit given, requires: "leading") }
  expect statuses_of(given, "lead") == [:rescued, :lost]
  expect settle(given).programs[2].bookings[1].days[0].cause() is none
  expect settle(given).total == Repayment { cash_cents: 30_000 }
}

test "a student who would have taken that place gets the next one" {
  var given = contested_promise()
  sell_ridge(edit given, requires: "leading")
  given.make_up_days.push(make_up("leading", 25))
  expect outline(given)[3] == "made up on leading-25, rescued"
  expect settle(given).programs[2].bookings[1].days[0].cause() is none
}
