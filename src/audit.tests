// Each test spoils a sound settlement, or the season under it, and expects the audit to notice.
import ./answers { recorded }
import ./climbing_days { settle }
import ./money { Repayment }
import ./samples { absent, buyer, cancel, day, feb, jan, make_up, school_with, series_school }
import ./season { Promise }
import ./settlement { Repaid }

// Ann and Bo both make up anchors on January 15.
fn breach_after(spoil: fn(edit Season, edit Program)) -> Breach? {
  var given = school_with(["ann", "bo"], [make_up("anchors", 15, places: 2)])
  var settled = settle(given)
  spoil(edit given, edit settled.programs[0])
  first_breach(given, settled)
}

fn repaid() -> Outcome { :repaid(Repaid { amount: Repayment {}, cause: :not_booked }) }

// Offers another make-up day, and puts Ann on it.
fn move_make_up(edit given: Season, edit ann: Program, offered: MakeUpDay) {
  given.make_up_days.push(offered)
  ann.bookings[0].days[1].outcome = :made_up(MadeUp {
    make_up_day: offered.id,
    date: offered.date,
    guide: offered.guide,
    cause: :cancellation(given.cancellation_policies[0]),
  })
}

test "a sound settlement passes" {
  expect breach_after((_, _) => {}) is none
  expect breach_after((s, ann) => move_make_up(edit s, edit ann, make_up("anchors", 19))) is none
}

test "a day before its prerequisites is caught" {
  expect breach_after((_, ann) => ann.bookings[1].days[0].outcome = repaid())
    == :lacks_prerequisite("ann", jan(27))
  expect breach_after((s, ann) => move_make_up(edit s, edit ann, make_up("anchors", 21)))
    == :lacks_prerequisite("ann", jan(20))
  expect breach_after((s, _) => s.modules[1].requires = ["rescue"])
    == :lacks_prerequisite("ann", jan(15))
}

test "two places on one date are caught" {
  expect breach_after((s, ann) => move_make_up(edit s, edit ann, make_up("anchors", 20)))
    == :in_two_places("ann", jan(20))
}

test "a group that's too large is caught" {
  expect breach_after((s, _) => s.make_up_days[0].spare_places = 1)
    == :over_spare_places("anchors-15")
  expect breach_after((s, _) => s.make_up_days[0].other_students = 2) is none
  expect breach_after((s, _) => s.make_up_days[0].other_students = 3)
    == :over_group_limit("jo", jan(15))
  expect breach_after((s, _) => s.guides[0].group_limit = 1) == :over_group_limit("mara", jan(20))
}

test "an outcome that the records rule out is caught" {
  expect breach_after((_, ann) => ann.bookings[0].days[0].outcome = repaid())
    == :contradicts_records("ann", jan(9))
  expect breach_after((s, _) => s.courses[1].days[0].cancelled = "thaw")
    == :contradicts_records("ann", jan(20))
  expect breach_after((s, _) => s.students[0].bookings[1].attendance = [absent(20, "ill")])
    == :contradicts_records("ann", jan(20))

  expect breach_after((s, ann) => match each(0..12) {
    0 => ann.bookings[0].days[1].outcome = :attended
    1 => ann.bookings[0].days[1].outcome = :going_ahead
    2 => ann.bookings[0].days[1].outcome = repaid()  // This doesn't blame the cancellation.
    3 => s.make_up_days[0].cancelled = "thaw"
    4 => s.make_up_days[0].module = "rescue"
    5 => s.make_up_days[0].date = jan(16)
    6 => s.make_up_days.clear()
    7 => s.students[0].away = [jan(15)]
    8 => s.students[0].bookings[0].repaid = [jan(10)]
    9 => ann.bookings[0].days[1].outcome = :repaid_earlier
    10 => {
      s.make_up_days.push(make_up("anchors", 8))
      s.students[0].bookings[0].promises = [
        Promise { missed: jan(10), make_up_day: "anchors-8", attended: true },
      ]
    }
    else => move_make_up(edit s, edit ann, make_up("anchors", 10))
  }) == :contradicts_records("ann", jan(10))
}

test "a course's own prerequisite that comes after its first day is caught" {
  // The trip starts before the lead course, and Ann joins it for its second day.
  first_day_runs = each(true, false)
  expect breach_after((s, ann) => {
    s.students.truncate(1)
    s.courses[2].days[0] = day(19, cancelled: if first_day_runs { none } else { "thaw" })
    s.students[0].bookings[2].repaid = [jan(19)]
    ann.bookings[2].days[0].outcome = :repaid_earlier
  }) == if first_day_runs { :lacks_prerequisite("ann", jan(28)) } else { none }
}

test "a make-up day on a date of absence is caught" {
  expect breach_after((s, _) => if each(true, false) {
    s.courses[1].days[0].date = jan(15)
    s.students[0].bookings[1].attendance = [absent(15, "ill")]
  } else {
    declined = Promise { missed: jan(10), make_up_day: "anchors-15", attended: false }
    s.students[0].bookings[0].promises = [declined]
  }) == :contradicts_records("ann", jan(10))
}

test "a make-up day that no policy offers and nobody promised is caught" {
  expect breach_after((s, ann) => if edit ann.bookings[0].days[1].outcome is :made_up(moved) {
    match each(0..5) {
      0 => s.cancellation_policies[0].offers_make_up = false
      1 => s.courses[0].days[1].cancelled = "road"
      2 => {
        s.courses[0].days[1].cancelled = "road"
        moved.cause = :cancellation(s.cancellation_policies[1])
      }
      3 => moved.cause = :not_booked
      else => moved.cause = none
    }
  }) == :contradicts_records("ann", jan(10))
}

// Settles the season, and then puts the last day of one of Ann's bookings down to illness.
fn breach_after_blaming(given: Season, booking: Int) -> Breach? {
  var settled = settle(given)
  edit days = settled.programs[0].bookings[booking].days
  ill = Repaid { amount: Repayment {}, cause: :absence(given.absence_policies[0]) }
  days[days.size - 1].outcome = :repaid(ill)
  first_breach(given, settled)
}

test "a later booking that's lost through a thaw, but blamed on an absence, is caught" {
  var given = school_with(["ann"])
  expect breach_after_blaming(given, 1) == :hides_cancellation("ann", jan(20))
  expect breach_after_blaming(given, 2) == :hides_cancellation("ann", jan(28))

  // Now the settlement names no cause for the days that lead to the trip.
  given.students[0].bookings[0].repaid = [jan(10)]
  given.students[0].bookings[1].repaid = [jan(20)]
  expect breach_after_blaming(given, 2) == :hides_cancellation("ann", jan(28))
}

test "a cancelled make-up day that's blamed on an absence is caught, even once it's replaced" {
  var given = school_with(["ann"], [make_up("anchors", 15), make_up("anchors", 17)])
  given.courses[0].days[1].cancelled = none
  given.students[0].bookings[0].attendance.push(absent(10, "ill"))
  given = recorded(given)
  given.make_up_days[0].cancelled = "thaw"
  if each(false, true) { given = recorded(given) }
  given.students[0].away = [jan(17)]
  expect breach_after_blaming(given, 0) == :hides_cancellation("ann", jan(10))
  expect breach_after_blaming(given, 2) == :hides_cancellation("ann", jan(28))
}

test "an absence may be blamed when the thaw cost the student no prerequisite" {
  var given = school_with(["ann"])
  given.students[0].has = ["anchors"]
  given.students[0].bookings[1].attendance = [absent(20, "ill")]
  expect breach_after_blaming(given, 2) is none
}

// Ann and Bo are both transferred from ridge-jan to ridge-feb, which is the last course.
fn breach_after_transfer(spoil: fn(edit Season, edit Program)) -> Breach? {
  var given = series_school([buyer("ann", ["ridge-jan"]), buyer("bo", ["ridge-jan"])])
  cancel(edit given, "ridge-jan")
  var settled = settle(given)
  spoil(edit given, edit settled.programs[0])
  first_breach(given, settled)
}

test "an unsafe transfer is caught" {
  expect breach_after_transfer((_, _) => {}) is none
  expect breach_after_transfer((s, _) => s.courses[5].requires = ["anchors"])
    == :lacks_prerequisite("ann", feb(13))
  expect breach_after_transfer((s, _) => s.guides[1].group_limit = 1)
    == :over_group_limit("jo", feb(13))
}

test "a transfer that the records rule out is caught" {
  expect breach_after_transfer((s, ann) => match each(0..8) {
    0 => s.courses[5].series = "wall"
    1 => s.courses[5].days[1].cancelled = "thaw"
    2 => s.courses[5].days[1].guide = "mara"
    3 => s.as_of = feb(13)
    4 => s.students[0].away = [feb(13)]
    5 => s.students[0] = buyer("ann", ["ridge-jan", "ridge-feb"])
    6 => s.cancellation_policies[0].offers_transfer = false
    else => ann.bookings[0].days[1].outcome = repaid()
  }) == :contradicts_records("ann", jan(26))
}
