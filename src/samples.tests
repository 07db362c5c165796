// A small school, and short ways to change it, for the tests of every module.
import time { Date }
import ./season {
  AbsencePolicy, Attendance, Booking, Student, CancellationPolicy, Cents, Course, CourseDay, Guide,
  MakeUpDay, Module, Season,
}

pub fn jan(day: Int) -> Date { Date.of(2027, 1, day) else panic("January has that day") }

pub fn day(date: Int, module: Text? = none, cancelled: Text? = none) -> CourseDay {
  CourseDay { date: jan(date), guide: "mara", module, cancelled }
}

pub fn make_up(module: Str, date: Int, places: Size = 1, guide: Str = "jo") -> MakeUpDay {
  MakeUpDay { id: "{module}-{date}", date: jan(date), guide, module, spare_places: places }
}

// It's January 10, and a thaw has cancelled the second day of the intro course. That day taught
// anchors, which the lead course needs, and the lead course is the way to the trip.
pub fn school() -> Season {
  Season {
    as_of: jan(10),
    modules: [
      Module { id: "movement" },
      Module { id: "anchors", requires: ["movement"] },
      Module { id: "leading", requires: ["anchors"] },
      Module { id: "rescue" },
    ],
    guides: [Guide { id: "mara", group_limit: 4 }, Guide { id: "jo", group_limit: 4 }],
    cancellation_policies: [
      CancellationPolicy { cause: "thaw", offers_make_up: true, repay_in: :credit },
      CancellationPolicy { cause: "road", offers_make_up: false, repay_in: :cash },
    ],
    absence_policies: [
      AbsencePolicy { cause: "ill", offers_make_up: true, repay_in: :credit, penalty_percent: 25 },
      AbsencePolicy {
        cause: "no-show",
        offers_make_up: false,
        repay_in: :cash,
        penalty_percent: 100,
      },
    ],
    courses: [
      Course { id: "intro", days: [day(9, "movement"), day(10, "anchors", cancelled: "thaw")] },
      Course { id: "lead", days: [day(20, "leading")] },
      Course { id: "trip", requires: ["leading"], days: [day(27), day(28)] },
    ],
  }
}

pub fn attended(date: Int) -> Attendance { Attendance { date: jan(date), attended: true } }

pub fn absent(date: Int, cause: Str) -> Attendance { Attendance { date: jan(date), absent: cause } }

// Has climbed the first day of the intro course, and has bought the lead course and the trip.
pub fn student(id: Str) -> Student {
  Student {
    id,
    bookings: [
      Booking { course: "intro", paid_cents: 40_000, attendance: [attended(9)] },
      Booking { course: "lead", paid_cents: 30_000 },
      Booking { course: "trip", paid_cents: 90_000 },
    ],
  }
}

pub fn school_with(ids: [Str], make_up_days: [MakeUpDay] = []) -> Season {
  Season { ..school(), students: ids.map(id => student(id)), make_up_days }
}

// A thaw has cancelled three one-day courses, which taught modules a, b and c.
pub fn thawed_school(make_up_days: [(Str, Int)]) -> Season {
  ids: List<Text> = ["a", "b", "c"]
  Season {
    ..school(),
    modules: ids.map(id => Module { id }),
    guides: (ids + ["mara"]).map(id => Guide { id, group_limit: 9 }),
    courses: List.filled_by(3, at => Course {
      id: ids[at],
      days: [day(1 + at, ids[at], cancelled: "thaw")],
    }),
    make_up_days: make_up_days.map(((module, date)) => make_up(module, date, guide: module)),
  }
}

// Adds a student who has missed these modules at the thawed school, and has a trip that needs them.
pub fn enrol(edit thawed: Season, modules: [Text], away: [Int] = [], trip_date: Int = 20) {
  id = "{thawed.students.size}"
  thawed.courses.push(Course { id, requires: modules, days: [day(trip_date)] })
  bookings = (modules + [id]).map(course => Booking { course, paid_cents: 100 })
  thawed.students.push(Student { id, away: away.map(jan), bookings })
}

// The third student is refused at first, and later moves open the places that they needed.
pub fn tight_season() -> Season {
  var given = thawed_school([("a", 11), ("a", 12), ("a", 13), ("b", 11), ("b", 12), ("b", 13)])
  enrol(edit given, ["a", "b"])
  enrol(edit given, ["a", "b"], away: [13])
  enrol(edit given, ["a", "b"], away: [11])
  given
}

// Gives each running a guide of its own, who takes one student.
pub fn make_trips_private(edit season: Season) {
  for edit trip in season.courses {
    if trip.series is none { continue }
    season.guides.push(Guide { id: trip.id, group_limit: 1 })
    for edit led in trip.days { led.guide = trip.id }
  }
}

// Ann is the only student, and has booked nothing yet. Leading requires anchors, one guide does all
// the teaching, and each make-up day has three places.
pub fn solo_school(make_up_days: [(Str, Int)]) -> Season {
  work = AbsencePolicy {
    cause: "work",
    offers_make_up: true,
    repay_in: :credit,
    penalty_percent: 50,
  }

  Season {
    ..school(),
    modules: [Module { id: "anchors" }, Module { id: "leading", requires: ["anchors"] }],
    guides: [Guide { id: "mara", group_limit: 6 }],
    absence_policies: school().absence_policies + [work],
    courses: [],
    make_up_days: make_up_days.map(((module, date)) => make_up(module, date, 3, "mara")),
    students: [Student { id: "ann", bookings: [] }],
  }
}

// Adds a course, and the first student's booking of it.
pub fn book(
  edit season: Season,
  id: Text,
  paid_cents: Cents,
  days: [CourseDay],
  attendance: [Attendance] = [],
  requires: [Text] = [],
) {
  season.courses.push(Course { id, requires, days })
  season.students[0].bookings.push(Booking { course: id, paid_cents, attendance })
}

pub fn feb(day: Int) -> Date { Date.of(2027, 2, day) else panic("February has that day") }

pub fn mar(day: Int) -> Date { Date.of(2027, 3, day) else panic("March has that day") }

// A trip with Jo, whose series is the part of its id before the hyphen.
pub fn running(id: Text, dates: [Date], requires: [Text] = []) -> Course {
  days = dates.map(date => CourseDay { date, guide: "jo" })
  Course { id, series: id.cut('-').0, requires, days }
}

pub fn anchors_on(date: Date, guide: Text = "mara") -> MakeUpDay {
  MakeUpDay { id: "{date}", date, guide, module: "anchors", spare_places: 1 }
}

// A thaw and an illness each offer a transfer. A thaw has cancelled the intro course, and its one
// make-up place is too late for the first running of the wall.
pub fn series_school(students: [Student]) -> Season {
  var season = Season {
    ..school(),
    modules: [Module { id: "anchors" }],
    guides: [Guide { id: "mara", group_limit: 6 }, Guide { id: "jo", group_limit: 2 }],
    courses: [
      Course { id: "intro", days: [day(10, "anchors", cancelled: "thaw")] },
      running("wall-jan", [jan(23)], ["anchors"]),
      running("wall-feb", [feb(6)], ["anchors"]),
      running("wall-mar", [mar(6)], ["anchors"]),
      running("ridge-jan", [jan(26), jan(27)]),
      running("ridge-feb", [feb(13), feb(14)]),
    ],
    make_up_days: [anchors_on(jan(30))],
    students,
  }

  season.cancellation_policies[0].offers_transfer = true
  season.absence_policies[0].offers_transfer = true
  season
}

// Has paid $210 for the intro course, $550 for the wall, and $600 for anything else.
pub fn buyer(id: Text, courses: [Text], has: [Text] = []) -> Student {
  bookings = courses.map(course => {
    paid_cents = match course.cut('-').0 {
      "intro" => 21_000
      "wall" => 55_000
      else => 60_000
    }

    Booking { course, paid_cents }
  })

  Student { id, has, bookings }
}

pub fn cancel(edit season: Season, id: Str, cause: Text = "thaw") {
  edit course = season.courses.first_where(each => each.id == id) else panic("it names a course")
  for edit cancelled in course.days { cancelled.cancelled = cause }
}

// Ann has booked nothing yet, and an injury is repaid in cash with a penalty of 0%. Mara leads the
// courses, and each guide takes six.
pub fn wall_school(make_up_days: [MakeUpDay]) -> Season {
  var season = Season { ..solo_school([]), make_up_days }
  season.modules.append([Module { id: "rappel" }, Module { id: "knots" }])
  season.guides.push(Guide { id: "jo", group_limit: 6 })
  season.absence_policies.push(AbsencePolicy {
    cause: "injury",
    offers_make_up: true,
    repay_in: :cash,
    penalty_percent: 0,
  })

  season
}

// The wall is a trip on the 23rd that costs $550, and has a minimum penalty of $150.
pub fn book_wall(edit season: Season, requires: [Text]) {
  book(edit season, "wall", 55_000, [day(23)], requires: requires)
  season.courses[season.courses.size - 1].minimum_penalty_cents = 15_000
}
