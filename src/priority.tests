// Which missed day a make-up day stands for is mostly tested through `settle`.
import ./answers { recorded }
import ./climbing_days { settle }
import ./money { Repayment }
import ./risk
import ./roster { Roster }
import ./samples { absent, attended, book, day, jan, make_up, solo_school }
import ./season { Booking, Cents, Course, DayPrice, Module, Season, Student }
import ./settlement { Program }

// Books a one-day course in anchors, which Ann misses through a thaw or an absence.
fn miss(edit given: Season, id: Text, date: Int, cents: Cents, cause: Text, requires: [Text] = []) {
  if cause == "thaw" {
    book(edit given, id, cents, [day(date, "anchors", cancelled: cause)], [], requires)
  } else {
    book(edit given, id, cents, [day(date, "anchors")], [absent(date, cause)], requires)
  }
}

// Ann has missed anchors on the 3rd and on the 10th, and there's one make-up day.
fn missed_twice(a_cents: Cents, a_cause: Text, b_cents: Cents, b_cause: Text) -> Season {
  var given = solo_school([("anchors", 16)])
  miss(edit given, "A", 3, a_cents, a_cause)
  miss(edit given, "B", 10, b_cents, b_cause)
  given
}

fn in_either_order(take given: Season) -> Program {
  if each(false, true) { given.students[0].bookings.reverse() }
  settle(given).programs[0]
}

fn made_up(program: Program) -> List<Text> {
  program.bookings
    .flat_map(booking => booking.days.filter_map(settled => {
      :made_up(place) = settled.outcome else return none
      "{booking.course} on {place.make_up_day}"
    }))
    .sorted()
}

test "a day that was missed through illness is made up ahead of a thawed one" {
  ann = in_either_order(missed_twice(21_000, "ill", 21_000, "thaw"))
  expect made_up(ann) == ["A on anchors-16"]
  expect ann.total == Repayment { cash_cents: 21_000 }
}

test "the same day is made up when that rescues a trip" {
  var given = missed_twice(21_000, "ill", 21_000, "thaw")
  book(edit given, "trip", 55_000, [day(23)], requires: ["anchors"])
  ann = in_either_order(given)
  expect made_up(ann) == ["A on anchors-16"]
  expect ann.total == Repayment { cash_cents: 21_000 }
  expect ann.bookings.first_where(booking => booking.course == "trip")?.status == :rescued
}

test "penalties are compared in cents, and not as percentages" {
  ann = in_either_order(missed_twice(10_000, "work", 40_000, "ill"))
  expect made_up(ann) == ["B on anchors-16"]
  expect ann.total == Repayment { credit_cents: 5_000, penalty_cents: 5_000 }
}

test "a penalty includes its course's minimum" {
  var given = missed_twice(40_000, "ill", 21_000, "ill")
  if each(false, true) {
    book(edit given, "trip", 55_000, [day(23)], requires: ["anchors"])
  }

  (minimum, course) = each((10_000, "A"), (10_001, "B"))
  given.courses[1].minimum_penalty_cents = minimum
  ann = in_either_order(given)
  expect made_up(ann) == ["{course} on anchors-16"] and ann.total.penalty_cents == 10_000
}

test "a minimum counts only up to its day's price, and not at all for a cancelled day" {
  (cents, cause) = each((5_000, "ill"), (21_000, "thaw"))
  var given = missed_twice(cents, cause, 40_000, "ill")
  given.courses[0].minimum_penalty_cents = 15_000
  expect made_up(in_either_order(given)) == ["B on anchors-16"]
}

test "a day whose policy offers no make-up day isn't a candidate" {
  ann = in_either_order(missed_twice(21_000, "no-show", 21_000, "thaw"))
  expect made_up(ann) == ["B on anchors-16"]
  expect ann.total == Repayment { penalty_cents: 21_000 }
}

test "of two days with no penalty, the earlier is made up" {
  ann = in_either_order(missed_twice(20_000, "thaw", 30_000, "thaw"))
  expect made_up(ann) == ["A on anchors-16"]
  expect ann.total == Repayment { cash_cents: 30_000 }
}

test "penalties are rounded down before they're compared" {
  (cents, course) = each((403, "A"), (404, "B"))
  expect made_up(in_either_order(missed_twice(200, "work", cents, "ill")))
    == ["{course} on anchors-16"]
}

test "of two days with the same penalty and date, the one that's listed first is made up" {
  var given = solo_school([("anchors", 16)])
  miss(edit given, "A", 3, 20_000, "thaw")
  miss(edit given, "B", 3, 30_000, "thaw")
  ann = in_either_order(given)
  expect made_up(ann) == ["{ann.bookings[0].course} on anchors-16"]
}

test "a penalty is on the day's own price, which is a share of what hasn't been repaid" {
  var given = solo_school([("anchors", 16)])
  miss(edit given, "A", 3, 20_000, "ill")
  days = [day(8, cancelled: "thaw"), day(9), day(10, "anchors")]
  book(edit given, "B", 60_000, days, [attended(9), absent(10, "ill")])
  (cents, course) = each((20_000, "A"), (10_000, "B"))
  given.students[0].bookings[1].repaid = [jan(8)]
  given.students[0].bookings[1].repaid_prices = [DayPrice { date: jan(8), cents }]
  expect made_up(in_either_order(given)) == ["{course} on anchors-16"]
}

test "a day is only a candidate if its course's prerequisites are met by the make-up day" {
  var given = solo_school([("anchors", 16)])
  given.modules.push(Module { id: "rescue" })
  (date, course) = each((15, "B"), (17, "A"))
  book(edit given, "aid", 0, [day(date, "rescue")])
  miss(edit given, "A", 3, 21_000, "thaw")
  miss(edit given, "B", 25, 21_000, "ill", requires: ["rescue"])
  expect made_up(in_either_order(given)) == ["{course} on anchors-16"]
}

test "a day that's lost for lack of a prerequisite is a candidate too" {
  var given = solo_school([("anchors", 14), ("leading", 16)])
  miss(edit given, "A", 3, 21_000, "ill")
  book(edit given, "cheap", 10_000, [day(4, "leading")], [absent(4, "ill")])
  book(edit given, "dear", 40_000, [day(12, "leading")])
  book(edit given, "trip", 55_000, [day(23)], requires: ["leading"])
  ann = in_either_order(given)
  expect made_up(ann) == ["A on anchors-14", "dear on leading-16"]
  expect ann.total == Repayment { credit_cents: 7_500, penalty_cents: 2_500 }
}

test "a promise is never moved to a day with a larger penalty, but is once it has fallen through" {
  var first = solo_school([("anchors", 16), ("anchors", 18)])
  miss(edit first, "A", 3, 21_000, "thaw")
  var second = recorded(first)
  miss(edit second, "B", 25, 21_000, "ill")
  stands = each(true, false)
  if not stands { second.make_up_days[0].cancelled = "thaw" }
  expect made_up(in_either_order(second))
    == [if stands { "A on anchors-16" } else { "B on anchors-18" }]
}

// Only B's course requires rescue, and one of rescue's two places is in time for it. Bo can use
// either.
test "the order of bookings doesn't decide who gets the prerequisite of the day that ranks first" {
  var given = solo_school([("anchors", 16)])
  given.modules.push(Module { id: "rescue" })
  given.make_up_days += [12, 19].map(date => make_up("rescue", date, 1, "mara"))
  book(edit given, "aid", 0, [day(2, "rescue")], [absent(2, "ill")])
  miss(edit given, "A", 3, 21_000, "thaw")
  miss(edit given, "B", 25, 21_000, "ill", requires: ["rescue"])
  book(edit given, "trip", 55_000, [day(20)], requires: ["anchors"])
  given.courses.push(Course { id: "patrol", requires: ["rescue"], days: [day(22)] })
  bookings: List<Booking> = [
    given.students[0].bookings[0],
    Booking { course: "patrol", paid_cents: 0 },
  ]
  given.students.push(Student { id: "bo", bookings })
  ann = in_either_order(given)
  expect made_up(ann) == ["B on anchors-16", "aid on rescue-12"]
  expect ann.total == Repayment { cash_cents: 21_000 }
}

test "a make-up day that was found for the wrong day is handed to the right one" {
  climber = Roster.of(missed_twice(21_000, "ill", 21_000, "thaw")).climbers[0]
  risks = risk.trace_risks(climber)
  [ill, thaw] = risks.filter_map(found => found?.cause) else panic("Ann missed two days")
  place = MadeUp { make_up_day: "anchors-16", date: jan(16), guide: "mara", cause: thaw }
  ranks = ranks_of(climber.lessons, risks, [21_000, 21_000])
  expect reassign(climber, ranks, [:given_up(ill), :made_up(place)])
    == [:made_up(MadeUp { ..place, cause: ill }), :given_up(thaw)]
}
