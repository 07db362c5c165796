// A course's minimum penalty is tested through `settle` and `record`.
import ./answers { booking_totals, cash, credit, recorded }
import ./climbing_days { settle }
import ./report
import ./samples {
  absent, attended, book, book_wall, cancel, day, feb, make_up, running, solo_school, wall_school,
}
import ./season { Attendance, Course, Module, Season }

// Ann has anchors, and has booked the wall, which requires it.
fn wall(absent_for: Text?) -> Season {
  var given = wall_school([])
  book_wall(edit given, ["anchors"])
  edit ann = given.students[0]
  ann.has = ["anchors"]
  if absent_for is some(cause) { ann.bookings[0].attendance = [absent(23, cause)] }
  given
}

test "a minimum is shown as any other penalty is" {
  expect report.text_of(settle(wall("ill"))) == """
    ann: cash $0.00, credit $400.00, penalty $150.00
      wall, paid $550.00: lost
        2027-01-23  trip day  credit $400.00, penalty $150.00 (ill)

    In all: cash $0.00, credit $400.00, penalty $150.00

    """
}

test "the penalty is the percentage or the minimum, whichever is larger" {
  var given = wall("ill")
  given.courses[0].minimum_penalty_cents = each(none, 0, 10_000, 13_750)
  expect booking_totals(given) == [credit(41_250, 13_750)]
  given.courses[0].minimum_penalty_cents = 13_751
  expect booking_totals(given) == [credit(41_249, 13_751)]
}

test "the minimum applies at 0%, and adds nothing at 100%" {
  expect booking_totals(wall("injury")) == [cash(40_000, 15_000)]
  expect booking_totals(wall("no-show")) == [cash(0, 55_000)]
}

test "a minimum never keeps more than was paid" {
  var given = wall(each("ill", "injury"))
  paid = each(0, 10_000, 15_000)
  given.students[0].bookings[0].paid_cents = paid
  given.courses[0].minimum_penalty_cents = each(15_000, Int.max_value())
  expect booking_totals(given) == [Repayment { penalty_cents: paid }]
}

// Ann has paid $600.01 for two days on the ridge.
fn ridge(ill_on: [Int], minimum: Cents = 9_000) -> Season {
  var given = solo_school([])
  book(edit given, "ridge", 60_001, [day(26), day(27)], ill_on.map(date => absent(date, "ill")))
  given.courses[0].minimum_penalty_cents = minimum
  given
}

test "the minimum is for each day that's missed" {
  expect booking_totals(ridge([26, 27])) == [credit(42_001, 18_000)]
  expect booking_totals(ridge([27])) == [credit(21_000, 9_000)]
  expect settle(ridge([27])).programs[0].bookings[0].days[0].outcome is :going_ahead
}

test "a day that can't cover its minimum takes nothing from one that's attended" {
  var given = ridge([27], minimum: 40_000)
  given.as_of = feb(1)
  given.students[0].bookings[0].attendance.push(attended(26))
  expect booking_totals(given) == [credit(0, 30_000)]
}

// Ann has missed the $210 course that was to teach her anchors for the wall. It has no minimum.
fn intro_missed(cause: Text, wall_absent_for: Text? = none) -> Season {
  var given = wall(wall_absent_for)
  given.students[0].has = []
  book(edit given, "intro", 21_000, [day(10, "anchors")], [absent(10, cause)])
  given
}

test "a later day that's lost through an absence has its own course's minimum" {
  var given = intro_missed("ill")
  expect booking_totals(given) == [credit(40_000, 15_000), credit(15_750, 5_250)]
  given.courses[0].minimum_penalty_cents = none
  given.courses[1].minimum_penalty_cents = 20_000
  expect booking_totals(given) == [credit(41_250, 13_750), credit(1_000, 20_000)]
}

test "a day that's made up or rescued costs no minimum" {
  var given = intro_missed("ill")
  given.make_up_days = [make_up("anchors", 16, guide: "mara")]
  given.courses[1].minimum_penalty_cents = each(none, 6_000)
  expect settle(given).programs[0].bookings.map(booking => booking.status) == [:rescued, :made_up]
  expect settle(given).total == Repayment {}
}

test "of two absences, the smaller percentage applies even if the minimum is above both" {
  (first, second) = each(("ill", "injury"), ("injury", "ill"))
  expect booking_totals(intro_missed(first, second))[0] == cash(40_000, 15_000)
}

test "there's no minimum where a cancellation has a part in the loss" {
  var given = intro_missed("ill", "ill")
  cancel(edit given, each("wall", "intro"))
  expect booking_totals(given)[0] == cash(55_000)
}

test "a cancelled day has no minimum, and nor has the rest of a booking that's wholly lost" {
  is_ill = each(false, true)
  var given = if is_ill { ridge([27]) } else { ridge([]) }
  given.courses[0].days[0].cancelled = "thaw"
  expect booking_totals(given) == [if is_ill { cash(60_001) } else { credit(30_001) }]
}

// The wall runs again on 6 February, with a minimum of $200.
fn with_later_running(take given: Season) -> Season {
  given.cancellation_policies[0].offers_transfer = true
  given.absence_policies[0].offers_transfer = true
  given.courses[0].series = "wall"
  var later = Course { ..running("wall-feb", [feb(6)], ["anchors"]), minimum_penalty_cents: 20_000 }
  later.days[0].guide = "mara"
  given.courses.push(later)
  given
}

fn ill_after_transfer(first: Season) -> Season {
  var second = Season { ..recorded(first), as_of: feb(7) }
  second.students[0].bookings[0].attendance = [Attendance { date: feb(6), absent: "ill" }]
  second
}

test "a transfer costs no minimum, and the booking then has that of its new running" {
  first = with_later_running(wall("ill"))
  expect booking_totals(first) == [Repayment {}]
  expect recorded(first).students[0].bookings[0].course == "wall-feb"
  expect booking_totals(ill_after_transfer(first)) == [credit(35_000, 20_000)]
}

test "missing a trip that was moved for a thaw costs no minimum" {
  var first = with_later_running(wall(none))
  cancel(edit first, "wall")
  expect booking_totals(ill_after_transfer(first)) == [cash(55_000)]
}

test "raising the minimum doesn't reopen a day that was repaid" {
  var second = recorded(wall("ill"))
  second.courses[0].minimum_penalty_cents = 20_000
  expect settle(second).programs[0].bookings[0].days[0].outcome is :repaid_earlier
  expect booking_totals(second) == [Repayment {}]
}

fn causes(given: Season) -> List<Text?> {
  settle(given).programs[0].bookings.map(booking => booking.days[0].cause()?.name())
}

test "an absence costs no minimum on a day that the student could never have joined" {
  var given = wall(each("ill", "injury"))
  given.students[0].has = []
  expect booking_totals(given) == [cash(55_000)] and causes(given) == ["not booked"]
}

test "with no minimum, an absence at 0% is still the cause of such a day" {
  var given = wall("injury")
  given.students[0].has = []
  given.courses[0].minimum_penalty_cents = each(none, 0)
  expect booking_totals(given) == [cash(55_000)] and causes(given) == ["injury"]
}

test "a prerequisite that was never booked waives the minimum from however far back" {
  var given = intro_missed("injury")
  given.modules.push(Module { id: "movement" })
  given.courses[1].requires = ["movement"]
  given.courses[0].requires = ["leading"]
  book(edit given, "lead", 30_000, [day(20, "leading")])
  expect causes(given) == ["not booked", "injury", "injury"]
  expect booking_totals(given) == [cash(55_000), cash(21_000), cash(30_000)]

  given.students[0].has = ["movement"]
  expect booking_totals(given)[0] == cash(40_000, 15_000)
}
