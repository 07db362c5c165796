import ./answers { recorded }
import ./invalid { Invalid }
import ./money { Repayment }
import ./samples {
  absent, attended, book, day, jan, make_up, school, school_with, solo_school, student,
}
import ./season { Booking, Course, DayPrice, Promise }
import ./settlement { Program, Status }

fn program_after(change: fn(edit Season)) -> Program {
  var changed = school_with(["ann"])
  change(edit changed)
  settle(changed).programs[0]
}

fn statuses(program: Program) -> List<Status> { program.bookings.map(booking => booking.status) }

test "a season with no students owes nothing" {
  expect settle(school()) == Settlement { programs: [], total: Repayment {} }
}

test "with no make-up day, the missed module is credited and the lost bookings are refunded" {
  settlement = settle(school_with(["ann", "bo"]))
  ann = settlement.programs[0]
  expect statuses(ann) == [:partly_delivered, :lost, :lost]
  expect ann.bookings.map(booking => booking.endangered_by.map(gap => gap.module))
    == [[], ["anchors"], ["leading"]]
  expect ann.total == Repayment { cash_cents: 120_000, credit_cents: 20_000 }
  expect settlement.total == Repayment { cash_cents: 240_000, credit_cents: 40_000 }
}

test "bookings that don't need the missed module are left alone" {
  ann = program_after(s => s.students[0].has = ["anchors"])
  expect statuses(ann) == [:partly_delivered, :unchanged, :unchanged]
  expect ann.total == Repayment { credit_cents: 20_000 }
}

test "a booking that's lost through the student's absence carries that policy's penalty" {
  ann = program_after(s => {
    s.courses[0].days[1].cancelled = none
    s.students[0].bookings[0].attendance.push(absent(10, "ill"))
  })

  expect ann.total == Repayment { credit_cents: 105_000, penalty_cents: 35_000 }
}

test "a booking that needs both an absence and a cancellation carries no penalty" {
  ann = program_after(s => {
    s.students[0].bookings[0].attendance = [absent(9, "no-show")]
    s.courses[2].requires = ["movement", "anchors"]
  })

  expect ann.bookings[2].total == Repayment { cash_cents: 90_000 }
}

test "a course that's cancelled outright is refunded in cash" {
  ann = program_after(s => {
    s.students[0].has = ["anchors"]
    s.courses[2].days = [day(27, cancelled: "thaw"), day(28, cancelled: "thaw")]
  })

  expect ann.bookings[2].status == :lost
  expect ann.bookings[2].total == Repayment { cash_cents: 90_000 }
}

test "a trip that the student could never have joined is refunded in cash" {
  ann = program_after(s => s.courses[2].requires = ["rescue"])
  expect ann.bookings[2].endangered_by.map(gap => gap.cause) == [:not_booked]
  expect ann.bookings[2].total == Repayment { cash_cents: 90_000 }
}

test "a day that was repaid earlier is neither repaid again nor made up" {
  ann = program_after(s => {
    s.make_up_days = [make_up("anchors", 15)]
    s.students[0].bookings[0].repaid = [jan(10)]
    s.students[0].bookings[2].repaid = [jan(27)]
  })

  expect ann.bookings[0].days[1].outcome == :repaid_earlier
  expect statuses(ann) == [:partly_delivered, :lost, :lost]
  expect ann.total == Repayment { cash_cents: 75_000 }
}

// Ann has been promised the one place on January 15, and there's none on January 17 yet.
fn season_with_promise() -> Season {
  first = school_with(["ann"], [make_up("anchors", 15), make_up("anchors", 17, places: 0)])
  recorded(first)
}

fn anchors_day(program: Program) -> Text? {
  if program.bookings[0].days[1].outcome is :made_up(made_up) { made_up.make_up_day } else { none }
}

test "a recorded settlement isn't paid again" {
  first = school_with(["ann"])
  second = recorded(first)
  expect second.students[0].bookings.map(booking => booking.repaid)
    == [[jan(10)], [jan(20)], [jan(27), jan(28)]]
  expect settle(second).total == Repayment {}
}

test "a promised place is kept, even from a student who now comes first" {
  var given = season_with_promise()
  given.students.insert(0, student("bo"))
  expect settle(given).programs.map(anchors_day) == [none, "anchors-15"]
}

test "a make-up day that was attended counts, and isn't repaid" {
  var given = season_with_promise()
  given.as_of = jan(20)
  given.students[0].bookings[0].promises[0].attended = true
  given.students[0].bookings[1].attendance = [attended(20)]
  settled = settle(given)
  expect statuses(settled.programs[0]) == [:made_up, :unchanged, :unchanged]
  expect settled.total == Repayment {} and record(given, settled) == given
}

test "a promise that falls through is settled afresh, with no penalty" {
  var given = season_with_promise()
  match each(0..4) {
    0 => given.make_up_days[0].cancelled = "road"
    1 => given.students[0].away = [jan(15)]
    step => {
      given.students[0].bookings[0].promises[0].attended = false
      if step == 3 { given.as_of = jan(15) }
    }
  }

  expect settle(given).total == Repayment { cash_cents: 120_000, credit_cents: 20_000 }
  given.make_up_days[1].spare_places = 1
  expect recorded(given).students[0].bookings[0].promises
    == [Promise { missed: jan(10), make_up_day: "anchors-17" }]
}

test "a student who was ill pays no penalty if the school cancels their make-up day" {
  var given = season_with_promise()
  given.courses[0].days[1].cancelled = none
  given.students[0].bookings[0].attendance.push(absent(10, "ill"))
  given.make_up_days[0].cancelled = "road"
  expect settle(given).total == Repayment { cash_cents: 140_000 }
}

test "a promise is withdrawn when its own prerequisite falls through" {
  first = school_with(["ann"], [make_up("anchors", 21), make_up("leading", 22)])
  var second = recorded(first)
  second.make_up_days[0].cancelled = "thaw"
  expect statuses(settle(second).programs[0]) == [:partly_delivered, :lost, :lost]
  expect settle(second).total == Repayment { cash_cents: 120_000, credit_cents: 20_000 }
}

test "a promise falls through if the student gives notice of absence for its date" {
  var given = season_with_promise()
  given.make_up_days[1].spare_places = 1
  given.courses.push(Course { id: "hike", days: [day(15)] })
  hike = Booking { course: "hike", paid_cents: 0, attendance: [absent(15, "ill")] }
  given.students[0].bookings.push(hike)
  expect anchors_day(settle(given).programs[0]) == "anchors-17"
}

test "a date that the student declined isn't offered again after the next thaw" {
  var second = season_with_promise()
  second.make_up_days.append([make_up("anchors", 12), make_up("leading", 15, guide: "mara")])
  second.students[0].bookings[0].promises[0].attended = false
  var third = recorded(second)
  third.courses[1].days[0].cancelled = "thaw"
  expect statuses(settle(third).programs[0]) == [:made_up, :lost, :lost]
}

// Ann was ill for anchors, and the school has cancelled the make-up day that she was promised.
fn season_with_cancelled_promise(cause: Text) -> Season {
  var first = school_with(["ann"], [make_up("anchors", 15)])
  first.courses[0].days[1].cancelled = none
  first.students[0].bookings[0].attendance.push(absent(10, "ill"))
  var second = recorded(first)
  second.make_up_days[0].cancelled = cause
  second
}

test "a cancelled make-up day still waives the penalty after it has been replaced" {
  var second = season_with_cancelled_promise("thaw")
  second.make_up_days.push(make_up("anchors", 17))
  var third = recorded(second)
  third.students[0].away = [jan(17)]
  expect settle(third).total == Repayment { cash_cents: 120_000, credit_cents: 20_000 }
}

test "a cancelled make-up day still waives the penalty after it has been repaid" {
  second = season_with_cancelled_promise("road")
  var third = recorded(second)
  third.courses.push(Course { id: "late", requires: ["anchors"], days: [day(30)] })
  third.students[0].bookings.push(Booking { course: "late", paid_cents: 100 })
  expect settle(third).total == Repayment { cash_cents: 100 }
}

test "a lesson that was moved for lack of a prerequisite passes on the cause of that" {
  first = school_with(["ann"], [make_up("anchors", 21), make_up("leading", 24)])
  var second = recorded(first)
  second.courses.push(Course { id: "late", requires: ["leading"], days: [day(23)] })
  second.students[0].bookings.push(Booking { course: "late", paid_cents: 100 })
  gaps = settle(second).programs[0].bookings[3].endangered_by
  expect gaps.map(gap => gap.cause.name()) == ["thaw"]
}

// Ann was ill for anchors, and will be for a later course in it. She was promised that one early,
// on January 15, and her lead course depends on it. Then the road closes.
fn season_with_cancelled_early_promise() -> Season {
  var first = school_with(["ann"], [make_up("anchors", 15)])
  first.courses[0].days[1].cancelled = none
  first.courses.push(Course { id: "again", days: [day(25, "anchors")] })
  edit bookings = first.students[0].bookings
  bookings[0].attendance.push(absent(10, "ill"))
  bookings[0].repaid = [jan(10)]
  bookings.push(Booking { course: "again", paid_cents: 0, attendance: [absent(25, "ill")] })
  var second = recorded(first)
  second.make_up_days[0].cancelled = "road"
  second
}

test "a cancelled make-up day waives the penalty even if it was ahead of the missed day" {
  var given = season_with_cancelled_early_promise()
  if each(false, true) { given.students[0].bookings[3].findings.clear() }
  expect settle(given).total == Repayment { cash_cents: 120_000 }
}

test "the date of a cancelled make-up day is remembered once the missed day is repaid" {
  var second = season_with_cancelled_early_promise()
  second.courses.push(Course { id: "clinic", days: [day(18, "anchors")] })
  second.students[0].bookings.push(Booking { course: "clinic", paid_cents: 0 })
  var third = recorded(second)
  third.students[0].bookings[4].attendance = [absent(18, "ill")]
  expect settle(third).total == Repayment { cash_cents: 120_000 }
}

// Ann paid $420 for a two-day trip, and has been credited $210 for its first day.
fn season_with_credit() -> Season {
  var first = school_with(["ann"])
  first.courses = [Course { id: "trip", days: [day(20, cancelled: "thaw"), day(21)] }]
  first.students[0].bookings = [Booking { course: "trip", paid_cents: 42_000 }]
  recorded(first)
}

test "a day that's added to a course can't take its repayments above what was paid" {
  var given = season_with_credit()
  given.courses[0].days = [20, 21, 22].map(date => day(date, cancelled: "thaw"))
  expect settle(given).total == Repayment { cash_cents: 21_000 }
}

test "a corrected payment changes only the days that haven't been repaid" {
  var given = season_with_credit()
  given.students[0].bookings[0].paid_cents = 30_000
  given.courses[0].days[1].cancelled = "thaw"
  expect settle(given).total == Repayment { cash_cents: 9_000 }
}

test "a repaid day with no price on record takes an equal share, which is then recorded" {
  var given = season_with_credit()
  given.students[0].bookings[0].repaid_prices.clear()
  expect recorded(given) == season_with_credit()
}

test "repaid prices have to fit the repaid days and the payment" {
  var given = season_with_credit()
  edit booking = given.students[0].bookings[0]
  match each(0..3) {
    0 => booking.paid_cents = 20_999
    1 => booking.repaid_prices.push(DayPrice { date: jan(each(20, 21, 22)), cents: 1 })
    else => given.courses[0].days.truncate(1)
  }

  expect settle(given) fails Invalid {
    place: "student ann, course trip",
    flaw: :wrong_repaid_prices,
  }
}

// Ann was ill for the intro course. She was to learn movement at a clinic, and then make up anchors
// on January 15. But a thaw has cancelled the clinic.
fn season_with_unreachable_promise() -> Season {
  var first = school_with(["ann"], [make_up("anchors", 15)])
  first.courses[0].days[1].cancelled = none
  first.courses.push(Course { id: "clinic", days: [day(14, "movement")] })
  first.students[0].bookings[0].attendance = [absent(9, "ill"), absent(10, "ill")]
  first.students[0].bookings.push(Booking { course: "clinic", paid_cents: 0 })
  var second = recorded(first)
  second.courses[3].days[0].cancelled = "thaw"
  second
}

test "there's no penalty for missing a make-up day that a cancellation left out of reach" {
  var given = season_with_unreachable_promise()
  match each(0..4) {
    0 => {}
    1 => given.students[0].away = [jan(15)]
    step => {
      given.students[0].bookings[0].promises[0].attended = false
      if step == 3 { given.as_of = jan(15) }
    }
  }

  expect settle(given).total == Repayment { cash_cents: 140_000 }
}

test "a student who could have taken their make-up day still pays for the absence" {
  var given = season_with_unreachable_promise()
  given.courses[3].days[0].cancelled = none
  given.students[0].bookings[0].promises[0].attended = false
  expect settle(given).total == Repayment { credit_cents: 105_000, penalty_cents: 35_000 }
}

test "a make-up day that was out of reach waives the penalty even if it was ahead of the missed day" {
  var given = season_with_unreachable_promise()
  given.courses.push(Course { id: "again", days: [day(25, "anchors")] })
  edit bookings = given.students[0].bookings
  bookings[0].promises.clear()
  bookings[0].repaid.push(jan(10))
  promise = Promise { missed: jan(25), make_up_day: "anchors-15", attended: false }
  bookings.push(Booking {
    course: "again",
    paid_cents: 0,
    attendance: [absent(25, "ill")],
    promises: [promise],
  })

  expect settle(given).total == Repayment { cash_cents: 120_000 }
}

test "a thaw that comes after a trip isn't blamed for losing it" {
  var given = solo_school([])
  book(edit given, "A", 21_000, [day(3, "anchors")], [absent(3, "ill")])
  book(edit given, "trip", 55_000, [day(23)], requires: ["anchors"])
  book(edit given, "B", 21_000, [day(30, "anchors", cancelled: "thaw")])
  ann = settle(given).programs[0]
  expect ann.bookings[1].total == Repayment { credit_cents: 41_250, penalty_cents: 13_750 }
  expect ann.total == Repayment { cash_cents: 21_000, credit_cents: 57_000, penalty_cents: 19_000 }
}

test "the cancellation of a module that was already taken doesn't excuse a missed make-up day" {
  var first = solo_school([("leading", 16)])
  days = [day(2, "anchors"), day(3, "leading")]
  book(edit first, "A", 42_000, days, [attended(2), absent(3, "ill")])
  book(edit first, "B", 21_000, [day(10, "anchors", cancelled: "thaw")])
  expect settle(first).total == Repayment { cash_cents: 21_000 }

  var second = recorded(first)
  edit promises = second.students[0].bookings[0].promises
  expect promises == [Promise { missed: jan(3), make_up_day: "leading-16" }]
  promises[0].attended = false
  second.as_of = jan(17)
  expect settle(second).total == Repayment { credit_cents: 15_750, penalty_cents: 5_250 }
}
