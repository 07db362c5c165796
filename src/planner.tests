// The planner is tested through `settle`, whose programs are easier to read than its own answer.
import ./answers { outline, recorded }
import ./climbing_days { settle }
import ./money { Repayment }
import ./samples {
  absent, book, book_wall, day, enrol, jan, make_trips_private, make_up, running, school_with,
  student, thawed_school, wall_school,
}
import ./season { Attendance, Booking, Course, Guide, Promise, Season, Student }
import ./settlement { Status }

const unrescued = "partly delivered, lost, lost"

fn rescued_by(id: Str) -> Text { "made up on {id}, rescued, rescued" }

test "one make-up day rescues a chain of bookings, and nothing is repaid" {
  given = school_with(["ann"], [make_up("anchors", 15)])
  expect outline(given) == [rescued_by("anchors-15")]
  expect settle(given).total == Repayment {}
}

test "a make-up day that's too late still replaces the missed day, and frees the lost one's date" {
  date = each(20, 21)
  given = school_with(["ann"], [make_up("anchors", date)])
  expect outline(given) == ["made up on anchors-{date}, lost, lost"]
  expect settle(given).total == Repayment { cash_cents: 120_000 }
}

test "a lesson that comes too soon is made up in its turn, which saves the trip" {
  expect outline(school_with(["ann"], [make_up("anchors", 21), make_up("leading", 22)]))
    == ["made up on anchors-21, rescued on leading-22, rescued"]
}

test "nobody joins a trip partway" {
  var given = school_with(["ann"], [make_up("anchors", 21), make_up("leading", 27)])
  expect outline(given) == ["made up on anchors-21, rescued on leading-27, lost"]
}

test "a course that a student can't start is refunded, and not made up" {
  var given = school_with(["ann"], [make_up("anchors", 21), make_up("leading", 22)])
  given.courses[1].requires = ["anchors"]
  expect outline(given) == ["made up on anchors-21, lost, lost"]
}

test "a make-up day that's past, cancelled, full or on a date away is no use" {
  var given = school_with(["ann"], [make_up("anchors", 15)])
  match each(0..4) {
    0 => given.make_up_days[0].date = jan(10)
    1 => given.make_up_days[0].cancelled = "thaw"
    2 => given.make_up_days[0].spare_places = 0
    else => given.students[0].away = [jan(15)]
  }

  expect outline(given) == [unrescued]
}

test "a make-up day can't clash with a booked day, or with notice of absence" {
  var given = school_with(["ann"], [make_up("anchors", 15)])
  given.courses.push(Course { id: "hike", days: [day(15)] })
  is_absent = each(false, true)
  attendance: List<Attendance> = if is_absent { [absent(15, "ill")] } else { [] }
  given.students[0].bookings.push(Booking { course: "hike", paid_cents: 1, attendance })
  expect outline(given) == ["{unrescued}, {if is_absent { "lost" } else { "unchanged" }}"]
}

test "a policy may offer no make-up day" {
  var given = school_with(["ann"], [make_up("anchors", 15), make_up("leading", 22)])
  given.courses[0].days[1].cancelled = "road"
  expect outline(given) == [unrescued]
  expect settle(given).total == Repayment { cash_cents: 140_000 }
}

test "a module that the student has anyway is repaid, and not made up" {
  var given = school_with(["ann"], [make_up("anchors", 15)])
  given.students[0].has = ["anchors"]
  expect outline(given) == ["partly delivered, unchanged, unchanged"]
}

test "spare places never take a group over its guide's limit" {
  var given = school_with(["ann", "bo", "cy"], [make_up("anchors", 15, places: 9)])
  given.make_up_days[0].other_students = 2
  expect outline(given) == [rescued_by("anchors-15"), rescued_by("anchors-15"), unrescued]
}

test "a make-up day shares its guide's limit with a course on the same date" {
  var given = school_with(["ann", "bo"], [make_up("anchors", 15, places: 9, guide: "mara")])
  given.courses.push(Course { id: "hike", days: [day(15)] })
  for id in ["x", "y", "z"] {
    given.students.push(Student { id, bookings: [Booking { course: "hike", paid_cents: 1 }] })
  }

  expect outline(given)[..2] == [rescued_by("anchors-15"), unrescued]
}

test "a place goes to the earliest endangered booking, ahead of a student with none" {
  var given = school_with(["ann", "bo", "cy"], [make_up("anchors", 15)])
  given.students[0].bookings.truncate(1)
  given.courses.push(Course { id: "early", requires: ["anchors"], days: [day(18)] })
  given.students[2].bookings[2].course = "early"
  expect outline(given) == ["partly delivered", unrescued, rescued_by("anchors-15")]
}

test "a rescue that needs two make-up days takes both or neither" {
  var given = school_with(["ann", "bo"], [make_up("anchors", 15)])
  given.courses.push(Course { id: "early", requires: ["anchors", "rescue"], days: [day(18)] })
  given.courses.push(Course { id: "aid", days: [day(8, "rescue", cancelled: "thaw")] })
  given.students[0].bookings[1].course = "aid"
  given.students[0].bookings[2].course = "early"
  expect outline(given) == [unrescued, rescued_by("anchors-15")]

  given.make_up_days.push(make_up("rescue", 16))
  expect outline(given) == ["made up on anchors-15, made up on rescue-16, rescued", unrescued]
}

test "a student who can come on another day gives way to one who can't" {
  var given = school_with(["ann", "bo"], [make_up("anchors", 15), make_up("anchors", 16)])
  given.students[1].away = [jan(16)]
  expect outline(given) == [rescued_by("anchors-16"), rescued_by("anchors-15")]
}

test "several students move along to make room" {
  var given = school_with(["ann", "bo", "cy"], [15, 16, 17].map(date => make_up("anchors", date)))
  given.students[0].away = [jan(17)]
  given.students[2].away = [jan(16), jan(17)]
  expect outline(given)
    == [rescued_by("anchors-16"), rescued_by("anchors-17"), rescued_by("anchors-15")]
}

test "nobody is moved to a day that would cost them a booking" {
  var given = school_with(["ann", "bo"], [make_up("anchors", 15), make_up("anchors", 21)])
  given.students[1].away = [jan(21)]
  expect outline(given) == [rescued_by("anchors-15"), unrescued]
}

test "a guide whose lesson can't go ahead has room to teach the missed module that day" {
  var given = school_with(["ann"], [make_up("anchors", 20, guide: "mara"), make_up("leading", 22)])
  given.guides[0].group_limit = 1
  expect outline(given) == ["made up on anchors-20, rescued on leading-22, rescued"]
}

test "a promised place that can't be used goes to someone else" {
  first = school_with(["ann"], [make_up("anchors", 21), make_up("leading", 22)])
  var second = recorded(first)
  second.make_up_days[0].cancelled = "thaw"
  second.courses[1].days[0].cancelled = "thaw"
  second.students.push(Student { ..student("bo"), has: ["anchors"] })
  expect outline(second) == [unrescued, "partly delivered, made up on leading-22, rescued"]
}

// The third student is refused at first, and later moves open the places that they needed.
fn tight_season() -> Season {
  var given = thawed_school([("a", 11), ("a", 12), ("a", 13), ("b", 11), ("b", 12), ("b", 13)])
  enrol(edit given, ["a", "b"])
  enrol(edit given, ["a", "b"], away: [13])
  enrol(edit given, ["a", "b"], away: [11])
  given
}

test "a trip isn't lost if its student ends up with every make-up day that it needs" {
  expect settle(tight_season()).programs
      .map(program => program.bookings.map(booking => booking.status))
    == List<List<Status>>.filled(3, [:made_up, :made_up, :rescued])
}

test "a make-up day only gets the room on a trip that its own students don't need" {
  var given = tight_season()
  given.make_up_days.push(make_up("c", 20, guide: "mara"))
  enrol(edit given, ["c"], trip_date: 21)
  limit = each(3, 4)
  given.guides[3].group_limit = limit
  expect outline(given).count(line => line.ends_with("rescued")) == limit
  expect outline(given)[2].ends_with("rescued")
}

test "a trip that later moves can save isn't transferred" {
  var given = tight_season()
  given.cancellation_policies[0].offers_transfer = true
  given.guides.push(Guide { id: "jo", group_limit: 9 })
  for edit trip in given.courses[3..] { trip.series = "wall" }
  given.courses.push(running("wall-late", [jan(30)], ["a", "b"]))
  expect outline(given) == outline(tight_season())

  // A fourth student's transfer would need the places that save it.
  enrol(edit given, ["a", "b"], trip_date: 11)
  given.courses[7].series = "wall"
  expect outline(given) == outline(tight_season()) + ["lost, lost, lost"]
}

// The modules that a student missed, the dates that they're away, and the date of their trip.
type Entrant = (List<Text>, List<Int>, Int)

// Modules a and b have one place on each of these dates, and every trip runs again on the 20th and
// the 30th.
fn contest(a_dates: [Int], b_dates: [Int], entrants: [Entrant]) -> Season {
  var given = thawed_school([])
  given.make_up_days = a_dates.map(date => make_up("a", date, guide: "a"))
    + b_dates.map(date => make_up("b", date, guide: "b"))
  given.cancellation_policies[0].offers_transfer = true
  for at, (modules, away, date) in entrants {
    enrol(edit given, modules, away, date)
    given.courses[given.courses.size - 1].series = "{at}"
    for later in [20, 30] {
      given.courses.push(Course {
        id: "{at}-{later}",
        series: "{at}",
        requires: modules,
        days: [day(later)],
      })
    }
  }

  given
}

// The date on which each student climbs their trip.
fn trip_dates(given: Season) -> List<Int?> {
  settle(given).programs.map(program => {
    trip = program.bookings[program.bookings.size - 1].days[0]
    if trip.is_delivered() { some(Int((trip.transfer()?.date else trip.date).day)) } else { none }
  })
}

// In each of these seasons a request is refused at first, and a later move opens its places.
test "a place that's taken back goes to a rescue before a transfer" {
  given = contest(
    [12, 13, 14],
    [11, 13, 14],
    [
      (["a", "b"], [], 15),
      (["a"], [], 11),
      (["a", "b"], [14], 15),
      (["a", "b"], [12], 15),
      (["a", "b"], [13], 11),
    ],
  )
  expect trip_dates(given) == [15, none, 15, 15, none]
}

test "a transfer that was refused is tried again before the leftovers are shared" {
  given = contest(
    [11, 12, 13, 14],
    [11, 12, 14, 21],
    [
      (["a", "b"], [11, 13], 11),
      (["a", "b"], [14], 15),
      (["a"], [14], 11),
      (["a", "b"], [11], 15),
      (["a", "b"], [11], 15),
    ],
  )
  expect trip_dates(given) == [20, 15, 20, 15, none]
}

test "a transfer that was refused is tried again after the leftovers are shared" {
  given =
    contest([11, 12], [12, 13, 21], [(["a", "b"], [], 15), (["a", "b"], [12], 15), (["b"], [], 25)])
  expect trip_dates(given) == [15, 30, 25]
}

test "a transfer moves up to an earlier running that comes within reach" {
  given = contest(
    [11, 12, 14, 21, 22],
    [11, 12, 13],
    [(["a"], [], 25), (["a", "b"], [], 11), (["a", "b"], [12], 15), (["a", "b"], [11], 11)],
  )
  expect trip_dates(given) == [25, 20, 15, 20]
}

test "a transfer is given up if the trip can be rescued after all" {
  given = contest(
    [12, 13, 21, 22],
    [11, 12, 13, 21, 22],
    [(["b"], [], 15), (["a", "b"], [], 15), (["a", "b"], [13], 15)],
  )
  expect trip_dates(given) == [15, 15, 15]
}

test "a transfer gives way if the student whose place it took can be rescued after all" {
  var given = contest(
    [12, 13, 21, 22],
    [11, 12, 13, 21, 22],
    [(["b"], [], 15), (["a", "b"], [], 15), (["a", "b"], [13], 15)],
  )
  given.courses.push(Course { id: "early", series: "2", days: [day(11, cancelled: "thaw")] })
  bookings: List<Booking> = [Booking { course: "early", paid_cents: 100 }]
  given.students.push(Student { id: "ann", has: ["a", "b"], bookings })
  make_trips_private(edit given)
  expect trip_dates(given) == [15, 15, 15, 20]
}

// A thaw took all of the intro course from Ann, Bo and Cy, and the wall needs two of its modules.
// Cy is refused those at first, and gets them when the leftovers are shared.
fn three_for_the_wall() -> Season {
  var given = wall_school(
    [11, 12, 13].map(date => make_up("anchors", date, guide: "mara"))
      + [11, 12, 13].map(date => make_up("rappel", date))
  )
  days = [day(8, "anchors", "thaw"), day(9, "rappel", "thaw"), day(10, "knots", "thaw")]
  book(edit given, "intro", 63_000, days)
  book_wall(edit given, ["anchors", "rappel"])
  given.students.push(Student { ..given.students[0], id: "bo", away: [jan(13)] })
  given.students.push(Student { ..given.students[0], id: "cy", away: [jan(11)] })
  given
}

fn statuses_of(given: Season, course: Str) -> List<Status> {
  bookings = settle(given).programs.flat_map(program => program.bookings)
  bookings.filter(booking => booking.course == course).map(booking => booking.status)
}

// Sells a trip on the 30th to the student who's listed last.
fn sell_ridge(edit given: Season, requires: Text) {
  given.courses.push(Course { id: "ridge", requires: [requires], days: [day(30)] })
  given.students[given.students.size - 1].bookings.push(Booking { course: "ridge", paid_cents: 0 })
}

test "a student who'll have a trip's prerequisites isn't sent to a make-up day on its date" {
  var given = three_for_the_wall()
  given.make_up_days.push(make_up("knots", 23))
  if each(false, true) { sell_ridge(edit given, requires: "knots") }
  expect statuses_of(given, "wall") == [:rescued, :rescued, :rescued]
  expect settle(given).programs.all(program => program.total == Repayment { credit_cents: 21_000 })
}

// In place of the wall, Cy has been promised the one place for leading. Dee is ready for it too.
fn contested_promise() -> Season {
  var given = three_for_the_wall()
  _ = given.courses[0].days.pop()
  given.modules[1].requires = ["anchors", "rappel"]
  given.courses.push(Course { id: "lead", days: [day(10, "leading", "thaw")] })
  given.make_up_days.push(make_up("leading", 23))
  lead = Booking { course: "lead", paid_cents: 30_000 }
  promise = Promise { missed: jan(10), make_up_day: "leading-23" }
  given.students[2].bookings[1] = Booking { ..lead, promises: [promise] }
  given.students.push(Student { id: "dee", has: ["anchors", "rappel"], bookings: [lead] })
  given
}

test "a student who'll have a promised day's prerequisites keeps the place" {
  var given = contested_promise()
  if each(false, true) { sell_ridge(edit given, requires: "leading") }
  expect statuses_of(given, "lead") == [:rescued, :lost]
  expect settle(given).programs[2].bookings[1].days[0].cause() is none
  expect settle(given).total == Repayment { cash_cents: 30_000 }
}

test "a student who would have taken that place gets the next one" {
  var given = contested_promise()
  sell_ridge(edit given, requires: "leading")
  given.make_up_days.push(make_up("leading", 25))
  expect outline(given)[3] == "made up on leading-25, rescued"
  expect settle(given).programs[2].bookings[1].days[0].cause() is none
}

// A thaw took anchors and rappel, which endangers Ann's leading on the 15th. The wall needs leading
// and rappel. Each make-up day is with Jo, unless she has another on that date.
fn crowded_week(make_up_days: [(Str, Int)]) -> Season {
  var given = wall_school([])
  for (module, date) in make_up_days {
    is_taken = given.make_up_days.any(other => other.date == jan(date))
    given.make_up_days.push(make_up(module, date, guide: if is_taken { "mara" } else { "jo" }))
  }

  days = [day(9, "anchors", "thaw"), day(10, "rappel", "thaw"), day(15, "leading")]
  book(edit given, "intro", 63_000, days)
  book_wall(edit given, ["leading", "rappel"])
  given
}

fn one_date_short() -> Season {
  crowded_week([("anchors", 14), ("anchors", 16), ("rappel", 14), ("leading", 18)])
}

const postponed = "rescued on anchors-16 on rappel-14 on leading-18, rescued"
const not_postponed = "partly delivered on anchors-14, lost"

test "an endangered lesson is made up later if that saves a trip" {
  var given = one_date_short()
  if each(false, true) {
    for edit missed in given.courses[0].days { missed.cancelled = none }
    given.students[0].bookings[0].attendance = [absent(9, "ill"), absent(10, "ill")]
  }

  expect outline(given) == [postponed] and settle(given).total == Repayment {}
}

test "its date and its room can go to the module that the trip needs" {
  var given = one_date_short()
  given.make_up_days[2] = make_up("rappel", 15, guide: each("jo", "mara"))
  given.guides[0].group_limit = 1
  expect outline(given) == ["rescued on anchors-14 on rappel-15 on leading-18, rescued"]
  expect settle(given).total == Repayment {}
}

test "it's never given up altogether for a trip" {
  var given = one_date_short()
  _ = given.make_up_days.pop()
  if each(false, true) { given.courses[1].requires = ["rappel"] }
  expect outline(given) == [not_postponed]
  expect settle(given).total == Repayment { cash_cents: 55_000, credit_cents: 21_000 }
}

test "it keeps its date if its make-up day would go to a day with a larger penalty" {
  var given = one_date_short()
  book(edit given, "lead", 30_000, [day(5, "leading")], [absent(5, "ill")])
  book(edit given, "basics", 0, [day(4, "anchors")], [absent(4, "no-show")])
  expect outline(given) == ["{not_postponed}, lost, lost"]

  // She couldn't have joined that course, so its day can't be made up.
  given.courses[2].requires = ["anchors"]
  expect outline(given) == ["{postponed}, lost, lost"]
}

test "it's made up later even if the student has its module" {
  var given = one_date_short()
  given.students[0].has = ["leading"]
  expect outline(given) == [postponed]
}

test "it keeps its date if no booking is at stake" {
  var given = one_date_short()
  _ = given.students[0].bookings.pop()
  expect outline(given) == ["partly delivered on anchors-14"]
}

test "it's made up later for a missed day that's a whole booking" {
  var given = one_date_short()
  _ = given.students[0].bookings.pop()
  rappel = given.courses[0].days.remove(1)
  book(edit given, "descent", 21_000, [rappel])
  expect outline(given) == ["rescued on anchors-16 on leading-18, made up on rappel-14"]
}

test "a lesson that isn't endangered keeps its date" {
  var given = crowded_week([("rappel", 15), ("leading", 18)])
  given.students[0].has = ["anchors"]
  expect outline(given) == ["partly delivered, lost"]
}

test "a promise isn't moved to save a trip" {
  var given = one_date_short()
  given.make_up_days.push(make_up("leading", 15))
  given.courses[0].days[2].cancelled = "thaw"
  given.students[0].bookings[0].promises = [Promise { missed: jan(15), make_up_day: "leading-15" }]
  expect outline(given) == ["partly delivered on anchors-14 on leading-15, lost"]
}

test "only the lessons that have to move are made up later" {
  var given = one_date_short()
  given.modules[3].requires = ["anchors"]
  given.make_up_days.push(make_up("knots", each(17, 21)))
  book(edit given, "ropes", 21_000, [day(20, "knots")])
  expect outline(given) == ["{postponed}, rescued"]
}

test "the student's own leftover gives way to the trip, but only if it has to" {
  var given = one_date_short()
  date = each(18, 19, 23)
  given.make_up_days.push(make_up("knots", date, guide: "mara"))
  given.guides[0].group_limit = 1
  book(edit given, "ropes", 21_000, [day(8, "knots", "thaw")])
  ropes = if date == 19 { "made up on knots-19" } else { "lost" }
  expect outline(given) == ["{postponed}, {ropes}"]
}

// Adds Bo, who lost a one-day course in each of these modules to the thaw.
fn add_bo(edit given: Season, modules: [Text], away: [Int] = []) {
  for at, id in modules {
    given.courses.push(Course { id, days: [day(1 + at, id, "thaw")] })
  }

  bookings = modules.map(course => Booking { course, paid_cents: 100 })
  given.students.push(Student { id: "bo", away: away.map(jan), bookings })
}

test "making a lesson up later costs nobody else a day" {
  var given = one_date_short()
  add_bo(edit given, ["rappel"])
  expect outline(given) == [not_postponed, "made up on rappel-14"]
}

test "nor does it take a promised place from a student whom it would leave ready for it" {
  var given = one_date_short()
  add_bo(edit given, ["anchors", "leading"], away: [16])
  given.students[1].bookings[1].promises = [Promise { missed: jan(2), make_up_day: "leading-18" }]
  expect outline(given) == [not_postponed, "lost, lost"]
}

test "a trip that a later lesson can save isn't transferred, and a transfer doesn't undo that" {
  var given = one_date_short()
  given.cancellation_policies[0].offers_transfer = true
  given.courses[1].series = "wall"
  given.courses[1].requires = ["rappel"]
  given.courses.append([running("wall-late", [jan(30)]), running("ridge-late", [jan(18)])])
  book(edit given, "ridge", 60_000, [day(11, cancelled: "thaw")])
  given.courses[4].series = "ridge"
  expect outline(given) == ["{postponed}, lost"]
}

// Ann has also been promised knots on the 17th, which needs rappel.
fn promise_knots(edit given: Season) {
  given.modules[3].requires = ["rappel"]
  given.make_up_days.push(make_up("knots", 17, guide: "mara"))
  book(edit given, "ropes", 21_000, [day(8, "knots", "thaw")])
  given.students[0].bookings[2].promises = [Promise { missed: jan(8), make_up_day: "knots-17" }]
}

test "a promise that was out of reach is taken up again, if the trip needs that too" {
  var given = one_date_short()
  promise_knots(edit given)
  given.courses[1].requires = ["knots"]
  given.make_up_days.append([make_up("rappel", 24), make_up("knots", 25)])
  expect outline(given) == ["{postponed}, rescued on knots-17"]
}

test "a lesson keeps its date if moving it would leave the student ready for a day that she loses" {
  var given = crowded_week([("anchors", 14), ("anchors", 17), ("rappel", 14), ("leading", 18)])
  promise_knots(edit given)
  expect outline(given) == ["{not_postponed}, lost"]
}

test "a transfer that comes to nothing doesn't trade a leftover for a postponed lesson's date" {
  var given = crowded_week([("anchors", 14), ("rappel", 15), ("rappel", 16), ("leading", 18)])
  _ = given.students[0].bookings.pop()
  rappel = given.courses[0].days.remove(1)
  book(edit given, "descent", 21_000, [rappel])
  add_bo(edit given, ["rappel"], away: [15])
  book(edit given, "ridge", 60_000, [day(11, cancelled: "thaw")])
  given.courses[4].series = "ridge"
  given.cancellation_policies[0].offers_transfer = each(false, true)
  expect outline(given)
    == ["rescued on anchors-14 on leading-18, made up on rappel-15, lost", "made up on rappel-16"]
}
