// Which missed day a make-up day stands for is tested through `settle`.
import ./climbing_days { settle }
import ./money { Repayment }
import ./samples { absent, book, day, solo_school }
import ./season { Cents, Season }
import ./settlement { Program }

// Books a one-day course in anchors, which Ann misses through a thaw or an absence.
fn miss(edit given: Season, id: Text, date: Int, cents: Cents, cause: Text, requires: [Text] = []) {
  if cause == "thaw" {
    book(edit given, id, cents, [day(date, "anchors", cancelled: cause)], [], requires)
  } else {
    book(edit given, id, cents, [day(date, "anchors")], [absent(date, cause)], requires)
  }
}

// Ann has missed anchors on the 3rd and on the 10th, and there's one make-up day.
fn missed_twice(a_cents: Cents, a_cause: Text, b_cents: Cents, b_cause: Text) -> Season {
  var given = solo_school([("anchors", 16)])
  miss(edit given, "A", 3, a_cents, a_cause)
  miss(edit given, "B", 10, b_cents, b_cause)
  given
}

fn in_either_order(take given: Season) -> Program {
  if each(false, true) { given.students[0].bookings.reverse() }
  settle(given).programs[0]
}

fn made_up(program: Program) -> List<Text> {
  program.bookings
    .flat_map(booking => booking.days.filter_map(settled => {
      :made_up(place) = settled.outcome else return none
      "{booking.course} on {place.make_up_day}"
    }))
    .sorted()
}

test "a day that was missed through illness is made up ahead of a thawed one" {
  ann = in_either_order(missed_twice(21_000, "ill", 21_000, "thaw"))
  expect made_up(ann) == ["A on anchors-16"]
  expect ann.total == Repayment { cash_cents: 21_000 }
}

test "the same day is made up when that rescues a trip" {
  var given = missed_twice(21_000, "ill", 21_000, "thaw")
  book(edit given, "trip", 55_000, [day(23)], requires: ["anchors"])
  ann = in_either_order(given)
  expect made_up(ann) == ["A on anchors-16"]
  expect ann.total == Repayment { cash_cents: 21_000 }
  expect ann.bookings.first_where(booking => booking.course == "trip")?.status == :rescued
}

test "penalties are compared in cents, and not as percentages" {
  ann = in_either_order(missed_twice(10_000, "work", 40_000, "ill"))
  expect made_up(ann) == ["B on anchors-16"]
  expect ann.total == Repayment { credit_cents: 5_000, penalty_cents: 5_000 }
}

test "a day whose policy offers no make-up day isn't a candidate" {
  ann = in_either_order(missed_twice(21_000, "no-show", 21_000, "thaw"))
  expect made_up(ann) == ["B on anchors-16"]
  expect ann.total == Repayment { penalty_cents: 21_000 }
}

test "of two days with no penalty, the earlier is made up" {
  ann = in_either_order(missed_twice(20_000, "thaw", 30_000, "thaw"))
  expect made_up(ann) == ["A on anchors-16"]
  expect ann.total == Repayment { cash_cents: 30_000 }
}
