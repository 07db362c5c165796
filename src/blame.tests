// When a cancellation waives a penalty, over several settlements. risk.tests has the tracing of
// causes itself.
import ./answers { recorded }
import ./climbing_days { settle }
import ./money { Repayment }
import ./samples { absent, attended, book, day, jan, make_up, school_with, solo_school }
import ./season { Booking, Course, Promise, Season }

// Ann was ill for anchors, and the school has cancelled the make-up day that she was promised.
fn season_with_cancelled_promise(cause: Text) -> Season {
  var first = school_with(["ann"], [make_up("anchors", 15)])
  first.courses[0].days[1].cancelled = none
  first.students[0].bookings[0].attendance.push(absent(10, "ill"))
  var second = recorded(first)
  second.make_up_days[0].cancelled = cause
  second
}

test "a cancelled make-up day still waives the penalty after it has been replaced" {
  var second = season_with_cancelled_promise("thaw")
  second.make_up_days.push(make_up("anchors", 17))
  var third = recorded(second)
  third.students[0].away = [jan(17)]
  expect settle(third).total == Repayment { cash_cents: 120_000, credit_cents: 20_000 }
}

test "a cancelled make-up day still waives the penalty after it has been repaid" {
  second = season_with_cancelled_promise("road")
  var third = recorded(second)
  third.courses.push(Course { id: "late", requires: ["anchors"], days: [day(30)] })
  third.students[0].bookings.push(Booking { course: "late", paid_cents: 100 })
  expect settle(third).total == Repayment { cash_cents: 100 }
}

test "a lesson that was moved for lack of a prerequisite passes on the cause of that" {
  first = school_with(["ann"], [make_up("anchors", 21), make_up("leading", 24)])
  var second = recorded(first)
  second.courses.push(Course { id: "late", requires: ["leading"], days: [day(23)] })
  second.students[0].bookings.push(Booking { course: "late", paid_cents: 100 })
  gaps = settle(second).programs[0].bookings[3].endangered_by
  expect gaps.map(gap => gap.cause.name()) == ["thaw"]
}

// Ann was ill for anchors, and will be for a later course in it. She was promised that one early,
// on January 15, and her lead course depends on it. Then the road closes.
fn season_with_cancelled_early_promise() -> Season {
  var first = school_with(["ann"], [make_up("anchors", 15)])
  first.courses[0].days[1].cancelled = none
  first.courses.push(Course { id: "again", days: [day(25, "anchors")] })
  edit bookings = first.students[0].bookings
  bookings[0].attendance.push(absent(10, "ill"))
  bookings[0].repaid = [jan(10)]
  bookings.push(Booking { course: "again", paid_cents: 0, attendance: [absent(25, "ill")] })
  var second = recorded(first)
  second.make_up_days[0].cancelled = "road"
  second
}

test "a cancelled make-up day waives the penalty even if it was ahead of the missed day" {
  var given = season_with_cancelled_early_promise()
  if each(false, true) { given.students[0].bookings[3].findings.clear() }
  expect settle(given).total == Repayment { cash_cents: 120_000 }
}

test "the date of a cancelled make-up day is remembered once the missed day is repaid" {
  var second = season_with_cancelled_early_promise()
  second.courses.push(Course { id: "clinic", days: [day(18, "anchors")] })
  second.students[0].bookings.push(Booking { course: "clinic", paid_cents: 0 })
  var third = recorded(second)
  third.students[0].bookings[4].attendance = [absent(18, "ill")]
  expect settle(third).total == Repayment { cash_cents: 120_000 }
}

// Ann was ill for the intro course. She was to learn movement at a clinic, and then make up anchors
// on January 15. But a thaw has cancelled the clinic.
fn season_with_unreachable_promise() -> Season {
  var first = school_with(["ann"], [make_up("anchors", 15)])
  first.courses[0].days[1].cancelled = none
  first.courses.push(Course { id: "clinic", days: [day(14, "movement")] })
  first.students[0].bookings[0].attendance = [absent(9, "ill"), absent(10, "ill")]
  first.students[0].bookings.push(Booking { course: "clinic", paid_cents: 0 })
  var second = recorded(first)
  second.courses[3].days[0].cancelled = "thaw"
  second
}

test "there's no penalty for missing a make-up day that a cancellation left out of reach" {
  var given = season_with_unreachable_promise()
  match each(0..4) {
    0 => {}
    1 => given.students[0].away = [jan(15)]
    step => {
      given.students[0].bookings[0].promises[0].attended = false
      if step == 3 { given.as_of = jan(15) }
    }
  }

  expect settle(given).total == Repayment { cash_cents: 140_000 }
}

test "a student who could have taken their make-up day still pays for the absence" {
  var given = season_with_unreachable_promise()
  given.courses[3].days[0].cancelled = none
  given.students[0].bookings[0].promises[0].attended = false
  expect settle(given).total == Repayment { credit_cents: 105_000, penalty_cents: 35_000 }
}

test "a make-up day that was out of reach waives the penalty even if it was ahead of the missed day" {
  var given = season_with_unreachable_promise()
  given.courses.push(Course { id: "again", days: [day(25, "anchors")] })
  edit bookings = given.students[0].bookings
  bookings[0].promises.clear()
  bookings[0].repaid.push(jan(10))
  promise = Promise { missed: jan(25), make_up_day: "anchors-15", attended: false }
  bookings.push(Booking {
    course: "again",
    paid_cents: 0,
    attendance: [absent(25, "ill")],
    promises: [promise],
  })

  expect settle(given).total == Repayment { cash_cents: 120_000 }
}

test "a thaw that comes after a trip isn't blamed for losing it" {
  var given = solo_school([])
  book(edit given, "A", 21_000, [day(3, "anchors")], [absent(3, "ill")])
  book(edit given, "trip", 55_000, [day(23)], requires: ["anchors"])
  book(edit given, "B", 21_000, [day(30, "anchors", cancelled: "thaw")])
  ann = settle(given).programs[0]
  expect ann.bookings[1].total == Repayment { credit_cents: 41_250, penalty_cents: 13_750 }
  expect ann.total == Repayment { cash_cents: 21_000, credit_cents: 57_000, penalty_cents: 19_000 }
}

test "the cancellation of a module that was already taken doesn't excuse a missed make-up day" {
  var first = solo_school([("leading", 16)])
  days = [day(2, "anchors"), day(3, "leading")]
  book(edit first, "A", 42_000, days, [attended(2), absent(3, "ill")])
  book(edit first, "B", 21_000, [day(10, "anchors", cancelled: "thaw")])
  expect settle(first).total == Repayment { cash_cents: 21_000 }

  var second = recorded(first)
  edit promises = second.students[0].bookings[0].promises
  expect promises == [Promise { missed: jan(3), make_up_day: "leading-16" }]
  promises[0].attended = false
  second.as_of = jan(17)
  expect settle(second).total == Repayment { credit_cents: 15_750, penalty_cents: 5_250 }
}
