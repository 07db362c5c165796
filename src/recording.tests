// What a full repayment means for days that are added later is tested through `settle` and
// `record`.
import ./answers { reading, recorded }
import ./climbing_days { settle }
import ./money { Repayment }
import ./report
import ./samples { absent, book, book_wall, buyer, cancel, day, jan, wall_school }
import ./season { Cents, Season }
import ./settlement { Outcome }

// Ann's refund for a thawed wall has been recorded.
fn refunded_wall(paid_cents: Cents = 55_000) -> Season {
  var given = wall_school([])
  book_wall(edit given, [])
  given.students[0].bookings[0].paid_cents = paid_cents
  cancel(edit given, "wall")
  recorded(given)
}

// The wall has since gained a day on the 30th.
fn replaced_wall(paid_cents: Cents = 55_000) -> Season {
  var given = refunded_wall(paid_cents)
  given.courses[0].days.push(day(30))
  given
}

fn outcomes(given: Season) -> List<Outcome> {
  days = settle(given).programs[0].bookings.flat_map(booking => booking.days)
  days.map(settled => settled.outcome)
}

test "a day that's added to a fully repaid booking counts as repaid earlier" {
  expect report.text_of(settle(replaced_wall())) == """
    ann: cash $0.00, credit $0.00
      wall, paid $550.00: lost
        2027-01-23  trip day  repaid earlier
        2027-01-30  trip day  repaid earlier

    In all: cash $0.00, credit $0.00

    """
}

test "such a day takes no place and needs no attendance, even if the booking was free" {
  var given = replaced_wall(each(55_000, 0))
  match each(0..4) {
    0 => {}
    1 => given.students += List.filled_by(6, at => buyer("{at}", ["wall"]))
    2 => given.as_of = jan(31)
    else => given = recorded(given)
  }

  expect outcomes(given) == [:repaid_earlier, :repaid_earlier]
}

test "such a day leaves its date free" {
  var given = replaced_wall()
  book(edit given, "ridge", 60_000, [day(30)])
  expect outcomes(given) == [:repaid_earlier, :repaid_earlier, :going_ahead]
}

test "such a day teaches nothing, and excuses nothing" {
  var given = replaced_wall()
  given.courses[0].days[1] = day(30, "anchors", cancelled: each(none, "thaw"))
  book(edit given, "intro", 21_000, [day(9, "anchors")], [absent(9, "ill")])
  book(edit given, "ridge", 60_000, [day(31)], requires: ["anchors"])
  expect settle(given).programs[0].bookings[2].total
    == Repayment { credit_cents: 45_000, penalty_cents: 15_000 }
}

test "a student who pays again is on the added day, even after another settlement" {
  var given = replaced_wall()
  if each(false, true) { given = recorded(given) }
  given.students[0].bookings[0].paid_cents = each(55_001, 110_000)
  expect outcomes(given) == [:repaid_earlier, :going_ahead]
}

test "a student who pays again needs attendance for an added day that has passed" {
  var given = replaced_wall()
  given.students[0].bookings[0].paid_cents = 110_000
  given.as_of = jan(31)
  expect (report.text_of(settle(given)) catch e { "{e}" })
    == "student ann, course wall: 2027-01-30 has passed, and is marked neither attended nor absent"
}

test "an older season has to be recorded again before a day is added" {
  var given = refunded_wall()
  given.students[0].bookings[0].fully_repaid = none
  is_recorded_again = each(false, true)
  if is_recorded_again { given = recorded(given) }
  given.courses[0].days.push(day(30))
  expect reading(given, "wall")
    == ["repaid earlier", if is_recorded_again { "repaid earlier" } else { "going ahead" }]
}

test "a booking is fully repaid again once its second payment is repaid" {
  var given = replaced_wall()
  given.students[0].bookings[0].paid_cents = 110_000
  cancel(edit given, "wall")
  expect settle(given).total == Repayment { cash_cents: 55_000 }

  given = recorded(given)
  given.courses[0].days.push(day(31))
  expect outcomes(given) == [:repaid_earlier, :repaid_earlier, :repaid_earlier]
}

test "a student who was only partly repaid is on the added day, however little she paid" {
  var given = wall_school([])
  book(edit given, "ridge", each(60_000, 1, 0), [day(26, cancelled: "thaw"), day(27)])
  given = recorded(given)
  given.courses[0].days.push(day(30))
  expect outcomes(given) == [:repaid_earlier, :going_ahead, :going_ahead]
}
