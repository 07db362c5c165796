import ./samples { absent, attended, jan, make_up, school_with, student }

// Returns the message with which Ann's season is refused after a change, or "" if it isn't.
fn refusal(change: fn(edit Season)) -> Text {
  var changed = school_with(["ann"])
  change(edit changed)
  _ = Roster.of(changed) catch e { return "{e}" }
  ""
}

fn intro_refusal(attendance: [Attendance]) -> Text {
  refusal(s => s.students[0].bookings[0].attendance = attendance)
    .trim_prefix("student ann, course intro: ")
}

test "each booked day is attended, missed or expected" {
  var given = school_with(["ann"])
  given.students[0].bookings[0].attendance.push(absent(10, "no-show"))
  given.students[0].bookings[2].attendance.push(absent(28, "ill"))
  lessons = Roster.of(given).climbers[0].lessons
  expect lessons.map(lesson => lesson.state) == [:attended, :missed, :expected, :expected, :missed]
  expect lessons.map(lesson => lesson.cause) == [
    none,
    :cancellation(given.cancellation_policies[0]),  // The school's cause comes first.
    none,
    none,
    :absence(given.absence_policies[0]),
  ]
}

test "a student's ids have to name something, once" {
  expect refusal(s => s.students.push(student("ann"))) == "season: student ann is listed twice"
  expect refusal(s => s.students[0].has = ["x"]) == "student ann: there's no module x"
  expect refusal(s => s.students[0].bookings[1].course = "x") == "student ann: there's no course x"
  expect refusal(s => s.students[0].bookings[1].course = "trip")
    == "student ann: course trip is listed twice"
}

test "attendance is never guessed" {
  expect intro_refusal([]) == "2027-01-09 has passed, and is marked neither attended nor absent"
  expect intro_refusal([attended(9), attended(9)]) == "day 2027-01-09 is listed twice"
  expect intro_refusal([attended(9), attended(11)]) == "there's no day 2027-01-11"
  expect intro_refusal([absent(9, "thaw")]) == "there's no absence policy thaw"
}

test "a day that was missed or is still to come can't have been attended" {
  impossible = "is marked attended, but it was missed or is still to come"
  expect intro_refusal([attended(9), attended(10)]) == "2027-01-10 {impossible}"
  expect intro_refusal([Attendance { ..attended(9), absent: "ill" }]) == "2027-01-09 {impossible}"
  expect refusal(s => s.as_of = jan(8)) == "student ann, course intro: 2027-01-09 {impossible}"
}

test "a student can't be expected in two places" {
  expect refusal(s => s.courses[1].days[0].date = jan(27))
    == "student ann: they're booked twice on 2027-01-27"
}

test "a guide's group counts everyone who's with them on that date" {
  over = "guide mara: their group on 2027-01-20 is already over its limit"
  expect refusal(s => s.guides[0].group_limit = 1) == ""
  expect refusal(s => s.guides[0].group_limit = 0) == over

  others = each(3, 4, Int.max_value())
  shared_day = season.MakeUpDay { ..make_up("rescue", 20, guide: "mara"), other_students: others }
  expect refusal(s => s.make_up_days = [shared_day]) == if others == 3 { "" } else { over }
}

test "payments that can't be added up are refused" {
  expect refusal(s => s.students[0].bookings[0].paid_cents = Int.max_value() - 120_000) == ""
  expect refusal(s => s.students[0].bookings[0].paid_cents = Int.max_value() - 119_999)
    == "season: the payments add up to more than 9223372036854775807 cents"
}

test "a repaid day has to be one of the course's, which wasn't attended" {
  place = "student ann, course intro"
  expect refusal(s => s.students[0].bookings[0].repaid = [jan(11)])
    == "{place}: there's no day 2027-01-11"
  expect refusal(s => s.students[0].bookings[0].repaid = [jan(10), jan(10)])
    == "{place}: settled day 2027-01-10 is listed twice"
  expect refusal(s => s.students[0].bookings[0].repaid = [jan(9)])
    == "{place}: 2027-01-09 is marked attended, but it was missed or is still to come"
}

test "a promise has to fit its make-up day" {
  place = "student ann, course intro"
  promised = Promise { missed: jan(10), make_up_day: "anchors-15" }
  (change, message) = each(
    (0, ""),
    (1, "{place}: there's no make-up day anchors-15"),
    (2, "{place}: make-up day anchors-15 doesn't teach the module that was missed"),
    (3, "make-up day anchors-15: more places are promised than it has"),
    (4, "{place}: 2027-01-15 has passed, and is marked neither attended nor absent"),
    (5, "{place}: settled day 2027-01-10 is listed twice"),
    (6, "{place}: 2027-01-15 is marked attended, but it was missed or is still to come"),
  )
  expect message == refusal(s => {
    s.make_up_days = [make_up("anchors", 15)]
    s.students[0].bookings[0].promises = [promised]
    match change {
      1 => s.make_up_days.clear()
      2 => s.make_up_days[0].module = "rescue"
      3 => s.make_up_days[0].spare_places = 0
      4 => s.as_of = jan(15)
      5 => s.students[0].bookings[0].repaid = [jan(10)]
      6 => s.students[0].bookings[0].promises[0].attended = true
      else => {}
    }
  })
}

test "a finding has to name a policy, and a day that was settled" {
  place = "student ann, course intro"
  (date, cause, message) = each(
    (10, PolicyName.cancellation("thaw"), ""),
    (10, PolicyName.cancellation("ill"), "{place}: there's no cancellation policy ill"),
    (10, PolicyName.absence("thaw"), "{place}: there's no absence policy thaw"),
    (9, PolicyName.absence("ill"), "{place}: there's no settled day 2027-01-09"),
  )
  expect message == refusal(s => {
    s.students[0].bookings[0].repaid = [jan(10)]
    s.students[0].bookings[0].findings = [season.Finding { date: jan(date), cause }]
  })
}
