// What a booking's days are worth once some of them have been repaid.
import ./answers { recorded }
import ./climbing_days { settle }
import ./invalid { Invalid }
import ./money { Repayment }
import ./samples { day, jan, school_with }
import ./season { Booking, Course, DayPrice, Season }

// Ann paid $420 for a two-day trip, and has been credited $210 for its first day.
fn season_with_credit() -> Season {
  var first = school_with(["ann"])
  first.courses = [Course { id: "trip", days: [day(20, cancelled: "thaw"), day(21)] }]
  first.students[0].bookings = [Booking { course: "trip", paid_cents: 42_000 }]
  recorded(first)
}

test "a day that's added to a course can't take its repayments above what was paid" {
  var given = season_with_credit()
  given.courses[0].days = [20, 21, 22].map(date => day(date, cancelled: "thaw"))
  expect settle(given).total == Repayment { cash_cents: 21_000 }
}

test "a corrected payment changes only the days that haven't been repaid" {
  var given = season_with_credit()
  given.students[0].bookings[0].paid_cents = 30_000
  given.courses[0].days[1].cancelled = "thaw"
  expect settle(given).total == Repayment { cash_cents: 9_000 }
}

test "a repaid day with no price on record takes an equal share, which is then recorded" {
  var given = season_with_credit()
  given.students[0].bookings[0].repaid_prices.clear()
  expect recorded(given) == season_with_credit()
}

test "repaid prices have to fit the repaid days and the payment" {
  var given = season_with_credit()
  edit booking = given.students[0].bookings[0]
  match each(0..3) {
    0 => booking.paid_cents = 20_999
    1 => booking.repaid_prices.push(DayPrice { date: jan(each(20, 21, 22)), cents: 1 })
    else => given.courses[0].days.truncate(1)
  }

  expect settle(given) fails Invalid {
    place: "student ann, course trip",
    flaw: :wrong_repaid_prices,
  }
}
