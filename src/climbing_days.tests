// A first settlement, from end to end. Later ones are in promises.tests, prices.tests and
// blame.tests.
import ./answers { recorded, statuses }
import ./money { Repayment }
import ./samples { absent, day, jan, make_up, school, school_with }
import ./settlement { Program }

fn program_after(change: fn(edit Season)) -> Program {
  var changed = school_with(["ann"])
  change(edit changed)
  settle(changed).programs[0]
}

test "a season with no students owes nothing" {
  expect settle(school()) == Settlement { programs: [], total: Repayment {} }
}

test "with no make-up day, the missed module is credited and the lost bookings are refunded" {
  settlement = settle(school_with(["ann", "bo"]))
  ann = settlement.programs[0]
  expect statuses(ann) == [:partly_delivered, :lost, :lost]
  expect ann.bookings.map(booking => booking.endangered_by.map(gap => gap.module))
    == [[], ["anchors"], ["leading"]]
  expect ann.total == Repayment { cash_cents: 120_000, credit_cents: 20_000 }
  expect settlement.total == Repayment { cash_cents: 240_000, credit_cents: 40_000 }
}

test "bookings that don't need the missed module are left alone" {
  ann = program_after(s => s.students[0].has = ["anchors"])
  expect statuses(ann) == [:partly_delivered, :unchanged, :unchanged]
  expect ann.total == Repayment { credit_cents: 20_000 }
}

test "a booking that's lost through the student's absence carries that policy's penalty" {
  ann = program_after(s => {
    s.courses[0].days[1].cancelled = none
    s.students[0].bookings[0].attendance.push(absent(10, "ill"))
  })

  expect ann.total == Repayment { credit_cents: 105_000, penalty_cents: 35_000 }
}

test "a booking that needs both an absence and a cancellation carries no penalty" {
  ann = program_after(s => {
    s.students[0].bookings[0].attendance = [absent(9, "no-show")]
    s.courses[2].requires = ["movement", "anchors"]
  })

  expect ann.bookings[2].total == Repayment { cash_cents: 90_000 }
}

test "a course that's cancelled outright is refunded in cash" {
  ann = program_after(s => {
    s.students[0].has = ["anchors"]
    s.courses[2].days = [day(27, cancelled: "thaw"), day(28, cancelled: "thaw")]
  })

  expect ann.bookings[2].status == :lost
  expect ann.bookings[2].total == Repayment { cash_cents: 90_000 }
}

test "a trip that the student could never have joined is refunded in cash" {
  ann = program_after(s => s.courses[2].requires = ["rescue"])
  expect ann.bookings[2].endangered_by.map(gap => gap.cause) == [:not_booked]
  expect ann.bookings[2].total == Repayment { cash_cents: 90_000 }
}

test "a day that was repaid earlier is neither repaid again nor made up" {
  ann = program_after(s => {
    s.make_up_days = [make_up("anchors", 15)]
    s.students[0].bookings[0].repaid = [jan(10)]
    s.students[0].bookings[2].repaid = [jan(27)]
  })

  expect ann.bookings[0].days[1].outcome == :repaid_earlier
  expect statuses(ann) == [:partly_delivered, :lost, :lost]
  expect ann.total == Repayment { cash_cents: 75_000 }
}

test "a recorded settlement isn't paid again" {
  first = school_with(["ann"])
  second = recorded(first)
  expect second.students[0].bookings.map(booking => booking.repaid)
    == [[jan(10)], [jan(20)], [jan(27), jan(28)]]
  expect settle(second).total == Repayment {}
}
