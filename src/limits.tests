// The limits that README.md tells the office about, and the way round each.
import ./answers { outline, reading, recorded }
import ./climbing_days { settle }
import ./money { Repayment }
import ./samples { absent, book, book_wall, day, jan, make_up, wall_school }
import ./season { Attendance, Season }

const less_minimum = "credit $400.00, penalty $150.00 (ill)"

// Ann was ill for anchors, and there's one make-up day for it.
fn ill_for_intro(make_up_date: Int) -> Season {
  var given = wall_school([make_up("anchors", make_up_date)])
  book(edit given, "intro", 21_000, [day(10, "anchors")], [absent(10, "ill")])
  given
}

// She has been promised the 16th, which rescues the wall.
fn promised_in_time() -> Season {
  var given = ill_for_intro(16)
  book_wall(edit given, ["anchors"])
  expect outline(given) == ["made up on anchors-16, rescued"]
  recorded(given)
}

test "changing the date of a promised make-up day can cost a penalty" {
  var given = promised_in_time()
  given.make_up_days[0].date = jan(30)
  expect reading(given, "wall") == [less_minimum]
  expect reading(given, "intro") == ["make-up day on 2027-01-30 with jo (promised earlier)"]
}

test "cancelling a promised make-up day and adding another costs none" {
  var given = promised_in_time()
  given.make_up_days[0].cancelled = "thaw"
  given.make_up_days.push(make_up("anchors", 30))
  expect reading(given, "wall") == ["cash $550.00 (thaw)"]
  expect reading(given, "intro") == ["make-up day on 2027-01-30 with jo (thaw)"]
}

test "a promise isn't moved to save a trip that's bought later, unless its date is listed as away" {
  var given = recorded(ill_for_intro(30))
  book_wall(edit given, ["anchors"])
  given.make_up_days.push(make_up("anchors", 16))
  expect outline(given) == ["made up on anchors-30, lost"]
  expect reading(given, "wall") == [less_minimum]

  given.students[0].away = [jan(30)]
  expect outline(given) == ["made up on anchors-16, rescued"]
  expect settle(given).total == Repayment {}
}

test "a course's trip day can't require a module of that course" {
  var given = wall_school([])
  book(edit given, "weekend", 42_000, [day(15, "anchors"), day(16)], requires: ["anchors"])
  expect reading(given, "weekend") == ["cash $210.00 (not booked)", "cash $210.00 (not booked)"]

  given.courses[0].requires = []
  given.courses[0].days[0].cancelled = "thaw"
  expect reading(given, "weekend") == ["credit $210.00 (thaw)", "going ahead"]
}

test "a climb that's a course of its own can require that module" {
  var given = wall_school([])
  book(edit given, "lesson", 21_000, [day(15, "anchors")])
  book(edit given, "climb", 21_000, [day(16)], requires: ["anchors"])
  expect outline(given) == ["unchanged, unchanged"]

  given.courses[0].days[0].cancelled = "thaw"
  expect reading(given, "climb") == ["cash $210.00 (thaw)"]
}

test "only `absent` is notice for a booked day" {
  var given = wall_school([])
  book_wall(edit given, [])
  if each(false, true) {
    given.students[0].away = [jan(23)]
  } else {
    given.students[0].bookings[0].attendance = [Attendance { date: jan(23), attended: false }]
  }

  expect outline(given) == ["unchanged"] and reading(given, "wall") == ["going ahead"]
  expect settle(given).total == Repayment {}

  given.students[0].bookings[0].attendance = [absent(23, "ill")]
  expect reading(given, "wall") == [less_minimum]
}
