// What becomes of a promised make-up place in later settlements.
import ./answers { recorded, statuses }
import ./climbing_days { record, settle }
import ./money { Repayment }
import ./samples { absent, attended, day, jan, make_up, school_with, student }
import ./season { Booking, Course, Promise, Season }
import ./settlement { Program }

// Ann has been promised the one place on January 15, and there's none on January 17 yet.
fn season_with_promise() -> Season {
  first = school_with(["ann"], [make_up("anchors", 15), make_up("anchors", 17, places: 0)])
  recorded(first)
}

fn anchors_day(program: Program) -> Text? {
  if program.bookings[0].days[1].outcome is :made_up(made_up) { made_up.make_up_day } else { none }
}

test "a promised place is kept, even from a student who now comes first" {
  var given = season_with_promise()
  given.students.insert(0, student("bo"))
  expect settle(given).programs.map(anchors_day) == [none, "anchors-15"]
}

test "a make-up day that was attended counts, and isn't repaid" {
  var given = season_with_promise()
  given.as_of = jan(20)
  given.students[0].bookings[0].promises[0].attended = true
  given.students[0].bookings[1].attendance = [attended(20)]
  settled = settle(given)
  expect statuses(settled.programs[0]) == [:made_up, :unchanged, :unchanged]
  expect settled.total == Repayment {} and record(given, settled) == given
}

test "a promise that falls through is settled afresh, with no penalty" {
  var given = season_with_promise()
  match each(0..4) {
    0 => given.make_up_days[0].cancelled = "road"
    1 => given.students[0].away = [jan(15)]
    step => {
      given.students[0].bookings[0].promises[0].attended = false
      if step == 3 { given.as_of = jan(15) }
    }
  }

  expect settle(given).total == Repayment { cash_cents: 120_000, credit_cents: 20_000 }
  given.make_up_days[1].spare_places = 1
  expect recorded(given).students[0].bookings[0].promises
    == [Promise { missed: jan(10), make_up_day: "anchors-17" }]
}

test "a student who was ill pays no penalty if the school cancels their make-up day" {
  var given = season_with_promise()
  given.courses[0].days[1].cancelled = none
  given.students[0].bookings[0].attendance.push(absent(10, "ill"))
  given.make_up_days[0].cancelled = "road"
  expect settle(given).total == Repayment { cash_cents: 140_000 }
}

test "a promise is withdrawn when its own prerequisite falls through" {
  first = school_with(["ann"], [make_up("anchors", 21), make_up("leading", 22)])
  var second = recorded(first)
  second.make_up_days[0].cancelled = "thaw"
  expect statuses(settle(second).programs[0]) == [:partly_delivered, :lost, :lost]
  expect settle(second).total == Repayment { cash_cents: 120_000, credit_cents: 20_000 }
}

test "a promise falls through if the student gives notice of absence for its date" {
  var given = season_with_promise()
  given.make_up_days[1].spare_places = 1
  given.courses.push(Course { id: "hike", days: [day(15)] })
  hike = Booking { course: "hike", paid_cents: 0, attendance: [absent(15, "ill")] }
  given.students[0].bookings.push(hike)
  expect anchors_day(settle(given).programs[0]) == "anchors-17"
}

test "a date that the student declined isn't offered again after the next thaw" {
  var second = season_with_promise()
  second.make_up_days.append([make_up("anchors", 12), make_up("leading", 15, guide: "mara")])
  second.students[0].bookings[0].promises[0].attended = false
  var third = recorded(second)
  third.courses[1].days[0].cancelled = "thaw"
  expect statuses(settle(third).programs[0]) == [:made_up, :lost, :lost]
}
