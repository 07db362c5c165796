// Endangered lessons that are made up on another date, to save a booking.
import ./answers { outline }
import ./climbing_days { settle }
import ./money { Repayment }
import ./samples { absent, book, book_wall, day, jan, make_up, running, wall_school }
import ./season { Booking, Course, Promise, Season, Student }

// A thaw took anchors and rappel, which endangers Ann's leading on the 15th. The wall needs leading
// and rappel. Each make-up day is with Jo, unless she has another on that date.
fn crowded_week(make_up_days: [(Str, Int)]) -> Season {
  var given = wall_school([])
  for (module, date) in make_up_days {
    is_taken = given.make_up_days.any(other => other.date == jan(date))
    given.make_up_days.push(make_up(module, date, guide: if is_taken { "mara" } else { "jo" }))
  }

  days = [day(9, "anchors", "thaw"), day(10, "rappel", "thaw"), day(15, "leading")]
  book(edit given, "intro", 63_000, days)
  book_wall(edit given, ["leading", "rappel"])
  given
}

fn one_date_short() -> Season {
  crowded_week([("anchors", 14), ("anchors", 16), ("rappel", 14), ("leading", 18)])
}

const postponed = "rescued on anchors-16 on rappel-14 on leading-18, rescued"
const not_postponed = "partly delivered on anchors-14, lost"

test "an endangered lesson is made up later if that saves a trip" {
  var given = one_date_short()
  if each(false, true) {
    for edit missed in given.courses[0].days { missed.cancelled = none }
    given.students[0].bookings[0].attendance = [absent(9, "ill"), absent(10, "ill")]
  }

  expect outline(given) == [postponed] and settle(given).total == Repayment {}
}

test "a postponed lesson's date and room can go to the module that the trip needs" {
  var given = one_date_short()
  given.make_up_days[2] = make_up("rappel", 15, guide: each("jo", "mara"))
  given.guides[0].group_limit = 1
  expect outline(given) == ["rescued on anchors-14 on rappel-15 on leading-18, rescued"]
  expect settle(given).total == Repayment {}
}

test "a lesson is never given up altogether for a trip" {
  var given = one_date_short()
  _ = given.make_up_days.pop()
  if each(false, true) { given.courses[1].requires = ["rappel"] }
  expect outline(given) == [not_postponed]
  expect settle(given).total == Repayment { cash_cents: 55_000, credit_cents: 21_000 }
}

test "a lesson keeps its date if its make-up day would go to a day with a larger penalty" {
  var given = one_date_short()
  book(edit given, "lead", 30_000, [day(5, "leading")], [absent(5, "ill")])
  book(edit given, "basics", 0, [day(4, "anchors")], [absent(4, "no-show")])
  expect outline(given) == ["{not_postponed}, lost, lost"]

  // She couldn't have joined that course, so its day can't be made up.
  given.courses[2].requires = ["anchors"]
  expect outline(given) == ["{postponed}, lost, lost"]
}

test "a lesson is made up later even if the student has its module" {
  var given = one_date_short()
  given.students[0].has = ["leading"]
  expect outline(given) == [postponed]
}

test "a lesson keeps its date if no booking is at stake" {
  var given = one_date_short()
  _ = given.students[0].bookings.pop()
  expect outline(given) == ["partly delivered on anchors-14"]
}

test "a lesson is made up later for a missed day that's a whole booking" {
  var given = one_date_short()
  _ = given.students[0].bookings.pop()
  rappel = given.courses[0].days.remove(1)
  book(edit given, "descent", 21_000, [rappel])
  expect outline(given) == ["rescued on anchors-16 on leading-18, made up on rappel-14"]
}

test "a lesson that isn't endangered keeps its date" {
  var given = crowded_week([("rappel", 15), ("leading", 18)])
  given.students[0].has = ["anchors"]
  expect outline(given) == ["partly delivered, lost"]
}

test "a promise isn't moved to save a trip" {
  var given = one_date_short()
  given.make_up_days.push(make_up("leading", 15))
  given.courses[0].days[2].cancelled = "thaw"
  given.students[0].bookings[0].promises = [Promise { missed: jan(15), make_up_day: "leading-15" }]
  expect outline(given) == ["partly delivered on anchors-14 on leading-15, lost"]
}

test "only the lessons that have to move are made up later" {
  var given = one_date_short()
  given.modules[3].requires = ["anchors"]
  given.make_up_days.push(make_up("knots", each(17, 21)))
  book(edit given, "ropes", 21_000, [day(20, "knots")])
  expect outline(given) == ["{postponed}, rescued"]
}

test "the student's own leftover gives way to the trip, but only if it has to" {
  var given = one_date_short()
  date = each(18, 19, 23)
  given.make_up_days.push(make_up("knots", date, guide: "mara"))
  given.guides[0].group_limit = 1
  book(edit given, "ropes", 21_000, [day(8, "knots", "thaw")])
  ropes = if date == 19 { "made up on knots-19" } else { "lost" }
  expect outline(given) == ["{postponed}, {ropes}"]
}

// Adds Bo, who lost a one-day course in each of these modules to the thaw.
fn add_bo(edit given: Season, modules: [Text], away: [Int] = []) {
  for at, id in modules {
    given.courses.push(Course { id, days: [day(1 + at, id, "thaw")] })
  }

  bookings = modules.map(course => Booking { course, paid_cents: 100 })
  given.students.push(Student { id: "bo", away: away.map(jan), bookings })
}

test "making a lesson up later costs nobody else a day" {
  var given = one_date_short()
  add_bo(edit given, ["rappel"])
  expect outline(given) == [not_postponed, "made up on rappel-14"]
}

test "postponing takes no promised place from a student whom it would leave ready for it" {
  var given = one_date_short()
  add_bo(edit given, ["anchors", "leading"], away: [16])
  given.students[1].bookings[1].promises = [Promise { missed: jan(2), make_up_day: "leading-18" }]
  expect outline(given) == [not_postponed, "lost, lost"]
}

test "a trip that a later lesson can save isn't transferred, and a transfer doesn't undo that" {
  var given = one_date_short()
  given.cancellation_policies[0].offers_transfer = true
  given.courses[1].series = "wall"
  given.courses[1].requires = ["rappel"]
  given.courses.append([running("wall-late", [jan(30)]), running("ridge-late", [jan(18)])])
  book(edit given, "ridge", 60_000, [day(11, cancelled: "thaw")])
  given.courses[4].series = "ridge"
  expect outline(given) == ["{postponed}, lost"]
}

// Ann has also been promised knots on the 17th, which needs rappel.
fn promise_knots(edit given: Season) {
  given.modules[3].requires = ["rappel"]
  given.make_up_days.push(make_up("knots", 17, guide: "mara"))
  book(edit given, "ropes", 21_000, [day(8, "knots", "thaw")])
  given.students[0].bookings[2].promises = [Promise { missed: jan(8), make_up_day: "knots-17" }]
}

test "a promise that was out of reach is taken up again, if the trip needs that too" {
  var given = one_date_short()
  promise_knots(edit given)
  given.courses[1].requires = ["knots"]
  given.make_up_days.append([make_up("rappel", 24), make_up("knots", 25)])
  expect outline(given) == ["{postponed}, rescued on knots-17"]
}

test "a lesson keeps its date if moving it would leave the student ready for a day that she loses" {
  var given = crowded_week([("anchors", 14), ("anchors", 17), ("rappel", 14), ("leading", 18)])
  promise_knots(edit given)
  expect outline(given) == ["{not_postponed}, lost"]
}

test "a transfer that comes to nothing doesn't trade a leftover for a postponed lesson's date" {
  var given = crowded_week([("anchors", 14), ("rappel", 15), ("rappel", 16), ("leading", 18)])
  _ = given.students[0].bookings.pop()
  rappel = given.courses[0].days.remove(1)
  book(edit given, "descent", 21_000, [rappel])
  add_bo(edit given, ["rappel"], away: [15])
  book(edit given, "ridge", 60_000, [day(11, cancelled: "thaw")])
  given.courses[4].series = "ridge"
  given.cancellation_policies[0].offers_transfer = each(false, true)
  expect outline(given)
    == ["rescued on anchors-14 on leading-18, made up on rappel-15, lost", "made up on rappel-16"]
}
