import ./answers { reading, recorded }
import ./climbing_days { settle }
import ./money { Repayment }
import ./roster { Roster }
import ./samples {
  absent, attended, book, book_wall, cancel, day, jan, make_up, school_with, wall_school,
}
import ./season { AbsencePolicy, Season }

// Describes each of Ann's days after a change: its cause, and then what she lacks for it.
fn traced(change: fn(edit Season)) -> List<Text> {
  var changed = school_with(["ann"])
  change(edit changed)
  trace_risks(Roster.of(changed).climbers[0]).map(found => {
    risk = found else return "ok"
    ([risk.cause.name()] + risk.gaps.map(gap => gap.module)).join(" ")
  })
}

test "a cancelled module endangers the bookings that depend on it, however far away" {
  expect traced(_ => {}) == ["ok", "thaw", "thaw anchors", "thaw leading", "thaw leading"]
}

test "bookings are traced by date, whatever order they're listed in" {
  expect traced(s => s.students[0].bookings.reverse())
    == ["thaw leading", "thaw leading", "thaw anchors", "ok", "thaw"]
}

test "a student who already has the module isn't endangered" {
  expect traced(s => s.students[0].has = ["anchors"]) == ["ok", "thaw", "ok", "ok", "ok"]
}

test "a module counts only from the next day" {
  expect traced(s => {
    s.students[0].has = ["anchors"]
    s.as_of = jan(20)
    s.students[0].bookings[1].attendance = [attended(20)]
    s.courses[2].days = [day(20), day(21)]
    s.students[0].bookings[2].attendance = [absent(20, "ill")]
  }) == ["ok", "thaw", "ok", "not booked leading", "not booked leading"]
}

test "a trip's prerequisites are due on the first of its days that runs" {
  first_day_runs = each(true, false)
  expect traced(s => {
    s.students[0].has = ["anchors"]
    s.courses[2].days = [day(19, cancelled: if first_day_runs { none } else { "road" }), day(21)]
  })[4] == if first_day_runs { "not booked leading" } else { "ok" }
}

test "the student's own absence is passed on too" {
  expect traced(s => {
    s.courses[0].days[1].cancelled = none
    s.students[0].bookings[0].attendance.push(absent(10, "ill"))
  }) == ["ok", "ill", "ill anchors", "ill leading", "ill leading"]
}

test "the school's cancellation outweighs an absence" {
  expect traced(s => {
    s.students[0].bookings[0].attendance = [absent(9, "no-show")]
    s.students[0].bookings[1].attendance = [absent(20, "no-show")]
  }) == ["no-show", "thaw movement", "thaw anchors", "thaw leading", "thaw leading"]
}

test "of two absences, the one with the smaller penalty applies" {
  (first, second) = each(("ill", "no-show"), ("no-show", "ill"))
  expect traced(s => {
    s.courses[0].days[1].cancelled = none
    s.students[0].bookings[0].attendance = [absent(9, first), absent(10, second)]
  })[3] == "ill leading"
}

// Ann has booked anchors, and is absent for leading on the 15th. She's been promised the 25th.
fn promised_late(absent_for: Text = "injury", anchors_on: Int = 12) -> Season {
  var first = wall_school([make_up("leading", 25)])
  book(edit first, "intro", 21_000, [day(anchors_on, "anchors")])
  book(edit first, "lead", 30_000, [day(15, "leading")], [absent(15, absent_for)])
  recorded(first)
}

// Why she loses the wall if she buys it now, and what she gets for it.
fn wall_loss(take given: Season) -> (Text?, Repayment) {
  book_wall(edit given, ["leading"])
  wall = settle(given).programs[0].bookings[2]
  (wall.days[0].cause()?.name(), wall.total)
}

const in_full = Repayment { cash_cents: 55_000 }
const less_minimum = Repayment { cash_cents: 40_000, penalty_cents: 15_000 }

test "a thaw is passed on by a lesson that was promised for after the trip" {
  var given = promised_late()
  expect wall_loss(given) == ("injury", less_minimum)

  cancel(edit given, "intro")
  expect wall_loss(given) == ("thaw", in_full)
  book_wall(edit given, ["leading"])
  expect settle(given).total == Repayment { cash_cents: 106_000 }
}

test "a thaw is passed on if it ruled out the booked day, though the promised one is safe" {
  var given = promised_late()
  cancel(edit given, "intro")
  given.make_up_days.push(make_up("anchors", 20))
  if each(false, true) { given = recorded(given) }
  expect wall_loss(given) == ("thaw", in_full)
}

test "a thaw is still passed on once the promised day has been attended" {
  var given = promised_late()
  cancel(edit given, "intro")
  book_wall(edit given, ["leading"])
  given.as_of = jan(25)
  given.students[0].bookings[1].promises[0].attended = true
  given.students[0].bookings[2].attendance = [absent(23, "injury")]
  expect settle(given).programs[0].bookings[2].total == in_full
}

test "a thaw that was made good before the booked day isn't passed on" {
  var given = promised_late()
  cancel(edit given, "intro")
  given.make_up_days.push(make_up("anchors", 14))
  expect wall_loss(recorded(given)) == ("injury", less_minimum)
}

test "a prerequisite that was booked too late is passed on by a promised lesson" {
  expect wall_loss(promised_late(anchors_on: each(20, 24))) == ("not booked", in_full)
}

test "an absence with a smaller percentage is passed on by a promised lesson" {
  var given = promised_late("ill")
  given.students[0].bookings[0].attendance = [absent(12, "injury")]
  expect wall_loss(given) == ("injury", less_minimum)
}

test "of two absences with one percentage, that of the first prerequisite applies" {
  var given = wall_school([])
  given.absence_policies[2] = AbsencePolicy {
    cause: "work",
    offers_make_up: true,
    repay_in: :cash,
    penalty_percent: 25,
  }

  book(edit given, "intro", 0, [day(9, "anchors")], [absent(9, "ill")])
  book(edit given, "descent", 0, [day(10, "rappel")], [absent(10, "work")])
  (first, second, expected) = each(
    ("anchors", "rappel", "credit $400.00, penalty $150.00 (ill)"),
    ("rappel", "anchors", "cash $400.00, penalty $150.00 (work)"),
  )
  book_wall(edit given, [first, second])
  if each(false, true) { given.students[0].bookings.reverse() }
  expect reading(given, "wall") == [expected]
}
