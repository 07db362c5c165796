// Rescues and leftovers. The planner is tested through `settle`, whose programs are easier to read
// than its own answer. Each of its later stages has its tests beside it.
import ./answers { outline, recorded }
import ./climbing_days { settle }
import ./money { Repayment }
import ./samples { absent, day, enrol, jan, make_up, school_with, student, tight_season }
import ./season { Attendance, Booking, Course, Student }
import ./settlement { Status }

const unrescued = "partly delivered, lost, lost"

fn rescued_by(id: Str) -> Text { "made up on {id}, rescued, rescued" }

test "one make-up day rescues a chain of bookings, and nothing is repaid" {
  given = school_with(["ann"], [make_up("anchors", 15)])
  expect outline(given) == [rescued_by("anchors-15")]
  expect settle(given).total == Repayment {}
}

test "a make-up day that's too late still replaces the missed day, and frees the lost one's date" {
  date = each(20, 21)
  given = school_with(["ann"], [make_up("anchors", date)])
  expect outline(given) == ["made up on anchors-{date}, lost, lost"]
  expect settle(given).total == Repayment { cash_cents: 120_000 }
}

test "a lesson that comes too soon is made up in its turn, which saves the trip" {
  expect outline(school_with(["ann"], [make_up("anchors", 21), make_up("leading", 22)]))
    == ["made up on anchors-21, rescued on leading-22, rescued"]
}

test "nobody joins a trip partway" {
  var given = school_with(["ann"], [make_up("anchors", 21), make_up("leading", 27)])
  expect outline(given) == ["made up on anchors-21, rescued on leading-27, lost"]
}

test "a course that a student can't start is refunded, and not made up" {
  var given = school_with(["ann"], [make_up("anchors", 21), make_up("leading", 22)])
  given.courses[1].requires = ["anchors"]
  expect outline(given) == ["made up on anchors-21, lost, lost"]
}

test "a make-up day that's past, cancelled, full or on a date away is no use" {
  var given = school_with(["ann"], [make_up("anchors", 15)])
  match each(0..4) {
    0 => given.make_up_days[0].date = jan(10)
    1 => given.make_up_days[0].cancelled = "thaw"
    2 => given.make_up_days[0].spare_places = 0
    else => given.students[0].away = [jan(15)]
  }

  expect outline(given) == [unrescued]
}

test "a make-up day can't clash with a booked day, or with notice of absence" {
  var given = school_with(["ann"], [make_up("anchors", 15)])
  given.courses.push(Course { id: "hike", days: [day(15)] })
  is_absent = each(false, true)
  attendance: List<Attendance> = if is_absent { [absent(15, "ill")] } else { [] }
  given.students[0].bookings.push(Booking { course: "hike", paid_cents: 1, attendance })
  expect outline(given) == ["{unrescued}, {if is_absent { "lost" } else { "unchanged" }}"]
}

test "a policy may offer no make-up day" {
  var given = school_with(["ann"], [make_up("anchors", 15), make_up("leading", 22)])
  given.courses[0].days[1].cancelled = "road"
  expect outline(given) == [unrescued]
  expect settle(given).total == Repayment { cash_cents: 140_000 }
}

test "a module that the student has anyway is repaid, and not made up" {
  var given = school_with(["ann"], [make_up("anchors", 15)])
  given.students[0].has = ["anchors"]
  expect outline(given) == ["partly delivered, unchanged, unchanged"]
}

test "spare places never take a group over its guide's limit" {
  var given = school_with(["ann", "bo", "cy"], [make_up("anchors", 15, places: 9)])
  given.make_up_days[0].other_students = 2
  expect outline(given) == [rescued_by("anchors-15"), rescued_by("anchors-15"), unrescued]
}

test "a make-up day shares its guide's limit with a course on the same date" {
  var given = school_with(["ann", "bo"], [make_up("anchors", 15, places: 9, guide: "mara")])
  given.courses.push(Course { id: "hike", days: [day(15)] })
  for id in ["x", "y", "z"] {
    given.students.push(Student { id, bookings: [Booking { course: "hike", paid_cents: 1 }] })
  }

  expect outline(given)[..2] == [rescued_by("anchors-15"), unrescued]
}

test "a place goes to the earliest endangered booking, ahead of a student with none" {
  var given = school_with(["ann", "bo", "cy"], [make_up("anchors", 15)])
  given.students[0].bookings.truncate(1)
  given.courses.push(Course { id: "early", requires: ["anchors"], days: [day(18)] })
  given.students[2].bookings[2].course = "early"
  expect outline(given) == ["partly delivered", unrescued, rescued_by("anchors-15")]
}

test "a rescue that needs two make-up days takes both or neither" {
  var given = school_with(["ann", "bo"], [make_up("anchors", 15)])
  given.courses.push(Course { id: "early", requires: ["anchors", "rescue"], days: [day(18)] })
  given.courses.push(Course { id: "aid", days: [day(8, "rescue", cancelled: "thaw")] })
  given.students[0].bookings[1].course = "aid"
  given.students[0].bookings[2].course = "early"
  expect outline(given) == [unrescued, rescued_by("anchors-15")]

  given.make_up_days.push(make_up("rescue", 16))
  expect outline(given) == ["made up on anchors-15, made up on rescue-16, rescued", unrescued]
}

test "a student who can come on another day gives way to one who can't" {
  var given = school_with(["ann", "bo"], [make_up("anchors", 15), make_up("anchors", 16)])
  given.students[1].away = [jan(16)]
  expect outline(given) == [rescued_by("anchors-16"), rescued_by("anchors-15")]
}

test "several students move along to make room" {
  var given = school_with(["ann", "bo", "cy"], [15, 16, 17].map(date => make_up("anchors", date)))
  given.students[0].away = [jan(17)]
  given.students[2].away = [jan(16), jan(17)]
  expect outline(given)
    == [rescued_by("anchors-16"), rescued_by("anchors-17"), rescued_by("anchors-15")]
}

test "nobody is moved to a day that would cost them a booking" {
  var given = school_with(["ann", "bo"], [make_up("anchors", 15), make_up("anchors", 21)])
  given.students[1].away = [jan(21)]
  expect outline(given) == [rescued_by("anchors-15"), unrescued]
}

test "a guide whose lesson can't go ahead has room to teach the missed module that day" {
  var given = school_with(["ann"], [make_up("anchors", 20, guide: "mara"), make_up("leading", 22)])
  given.guides[0].group_limit = 1
  expect outline(given) == ["made up on anchors-20, rescued on leading-22, rescued"]
}

test "a promised place that can't be used goes to someone else" {
  first = school_with(["ann"], [make_up("anchors", 21), make_up("leading", 22)])
  var second = recorded(first)
  second.make_up_days[0].cancelled = "thaw"
  second.courses[1].days[0].cancelled = "thaw"
  second.students.push(Student { ..student("bo"), has: ["anchors"] })
  expect outline(second) == [unrescued, "partly delivered, made up on leading-22, rescued"]
}

test "a trip isn't lost if its student ends up with every make-up day that it needs" {
  expect settle(tight_season()).programs
      .map(program => program.bookings.map(booking => booking.status))
    == List<List<Status>>.filled(3, [:made_up, :made_up, :rescued])
}

test "a make-up day only gets the room on a trip that its own students don't need" {
  var given = tight_season()
  given.make_up_days.push(make_up("c", 20, guide: "mara"))
  enrol(edit given, ["c"], trip_date: 21)
  limit = each(3, 4)
  given.guides[3].group_limit = limit
  expect outline(given).count(line => line.ends_with("rescued")) == limit
  expect outline(given)[2].ends_with("rescued")
}
