// Small, crowded seasons that are drawn from a seed, and in which time can pass.
import random { Rng }
import time { Date }
import ./samples { enrol, jan, make_up, school, solo_school, thawed_school }
import ./season {
  Attendance, Booking, Course, CourseDay, Guide, MakeUpDay, Module, Promise, Season, Student,
}

const module_ids: List<Text> = ["a", "b", "c", "d"]
const guide_ids: List<Text> = ["mara", "jo", "kit"]

fn some_of(edit rng: Rng, ids: [Text], chance: F64) -> List<Text> {
  ids.filter(_ => rng.chance(chance))
}

fn one_of(edit rng: Rng, ids: [Text]) -> Text { ids[rng.below(ids.size)] }

fn draw_cancellation(edit rng: Rng) -> Text {
  if rng.chance(0.9) { "thaw" } else { "road" }
}

// Nothing has run yet, and nothing is cancelled.
pub fn draw_season(edit rng: Rng) -> Season {
  var drawn = Season { ..school(), as_of: jan(1), modules: [], courses: [] }
  for at, id in module_ids {
    drawn.modules.push(Module { id, requires: some_of(edit rng, module_ids[..at], 0.3) })
  }

  drawn.courses = List.filled_by(5, at => draw_course(edit rng, at))
  drawn.students =
    List.filled_by(rng.between(1, 4), at => draw_student(edit rng, at, drawn.courses))
  drawn.guides = guide_ids.map(id => Guide { id, group_limit: drawn.students.size })
  for _ in 0..rng.below(14) { offer_make_up_day(edit rng, edit drawn) }
  drawn
}

// The first two courses teach the modules between them. Later ones are mostly trips.
fn draw_course(edit rng: Rng, at: Int) -> Course {
  is_basic = at < 2
  start = if is_basic { 2 + 2 * at } else { rng.between(7, 14) }
  modules = if is_basic {
    copy module_ids[2 * at..2 * at + 2]
  } else {
    some_of(edit rng, module_ids, 0.15)
  }

  Course {
    id: "c{at}",
    requires: some_of(edit rng, module_ids, if is_basic { 0.05 } else { 0.4 }),
    days: List.filled_by(max(modules.size, rng.between(1, 2)), day => CourseDay {
      date: jan(start + day),
      guide: one_of(edit rng, guide_ids),
      module: modules.get(day),
    }),
  }
}

fn draw_student(edit rng: Rng, at: Int, courses: [Course]) -> Student {
  var bookings = List<Booking>(), dates = List<Date>()
  for course in courses {
    if rng.chance(0.15) or course.days.any(day => dates.has(day.date)) { continue }
    dates += course.days.map(day => day.date)
    bookings.push(Booking { course: course.id, paid_cents: rng.below(1000) })
  }

  rng.shuffle(edit bookings)
  away = List.filled_by(rng.below(3), _ => jan(rng.between(4, 13)))
  Student { id: "s{at}", has: some_of(edit rng, module_ids, 0.1), away, bookings }
}

// Several students compete for several modules at once, on a few dates.
pub fn draw_crowd(edit rng: Rng) -> Season {
  var days = List<(Str, Int)>()
  for date in 11..15 {
    for module in ["a", "b", "c"] {
      if rng.chance(0.8) { days.push((module, date)) }
    }
  }

  var drawn = thawed_school(days)
  for at, edit module in drawn.modules {
    module.requires = some_of(edit rng, module_ids[..at], 0.1)
  }

  for _ in 0..rng.between(3, 6) {
    away = [11, 12, 13, 14].filter(_ => rng.chance(0.25))
    modules = some_of(edit rng, module_ids[..3], 0.7)
    enrol(edit drawn, modules, away, trip_date: rng.between(14, 20))
  }

  drawn
}

// A thaw took modules a and b. Students are booked or promised c and d soon after, and then a trip.
// Make-up days fall on all of those dates, with the same guides.
pub fn draw_week(edit rng: Rng) -> Season {
  var days = List<(Str, Int)>()
  for date in 11..19 {
    for module in ["a", "b", "c", "d"] {
      if rng.chance(if (date < 15) == (module < "c") { 0.6 } else { 0.3 }) {
        days.push((module, date))
      }
    }
  }

  var drawn = thawed_school(days)
  drawn.modules[2].requires = some_of(edit rng, module_ids[..2], 0.6)
  drawn.modules.push(Module { id: "d", requires: some_of(edit rng, module_ids[..3], 0.4) })
  count = rng.between(1, 3)
  drawn.guides = (module_ids + ["mara"]).map(id => Guide { id, group_limit: count })
  for at in 0..count {
    away = [11, 12, 13, 14].filter(_ => rng.chance(0.25))
    enrol(edit drawn, module_ids[..2], away, trip_date: rng.between(17, 19))
    drawn.courses[drawn.courses.size - 1].requires = some_of(edit rng, module_ids, 0.6)
    book_lesson(edit rng, edit drawn, at, "c", jan(rng.between(12, 14)))
    book_lesson(edit rng, edit drawn, at, "d", jan(rng.between(15, 16)))
  }

  drawn
}

// The lesson may be cancelled. If so, the student may have been promised it on that date.
fn book_lesson(edit rng: Rng, edit world: Season, student_at: Int, module: Text, date: Date) {
  var booking = Booking { course: "{module}{student_at}", paid_cents: 100 }
  var day = CourseDay { date, guide: one_of(edit rng, module_ids), module }
  if rng.chance(0.3) {
    day = CourseDay { ..day, date: jan(9), cancelled: "thaw" }
    promise = Promise { missed: day.date, make_up_day: make_up(module, date.day).id }
    is_taken =
      world.students.any(student => student.bookings.any(other => other.promises.has(promise)))
    if not is_taken and world.make_up_days.any(offered => offered.id == promise.make_up_day) {
      booking.promises.push(promise)
    }
  }

  world.courses.push(Course { id: booking.course, days: [day] })
  world.students[student_at].bookings.push(booking)
}

// Students miss the same two modules in several courses, some of which have prerequisites of their
// own. No two courses share a date, and prices are small, so that penalties often tie.
pub fn draw_repeats(edit rng: Rng) -> Season {
  ids = module_ids[..2]
  var drawn = Season { ..solo_school([]), modules: ids.map(id => Module { id }), students: [] }
  for at, start in [1, 3, 5, 7, 17, 19, 21, 23] {
    modules = some_of(edit rng, ids, 0.5)
    days = List.filled_by(max(modules.size, 1), day_at => CourseDay {
      date: jan(start + day_at),
      guide: "mara",
      module: modules.get(day_at),
      cancelled: if rng.chance(0.2) { "thaw" } else { none },
    })

    requires = some_of(edit rng, ids.filter(id => not modules.has(id)), 0.4)
    drawn.courses.push(Course { id: "c{at}", requires, days })
  }

  for date in [11, 12, 13, 14, 15, 16, 18, 20] {
    if rng.chance(0.6) {
      drawn.make_up_days.push(make_up(one_of(edit rng, ids), date, 1, "jo"))
    }
  }

  drawn.guides.push(Guide { id: "jo", group_limit: 1 })
  for at in 0..rng.between(1, 3) {
    bookings = drawn.courses
      .filter(_ => rng.chance(0.6))
      .map(course => draw_absences(edit rng, course, drawn.as_of))
    drawn.students.push(Student { id: "s{at}", bookings })
  }

  change_minimums(edit rng, edit drawn, below: 20)
  drawn
}

fn draw_absences(edit rng: Rng, course: Course, as_of: Date) -> Booking {
  var booking = Booking { course: course.id, paid_cents: rng.below(40) }
  for day in course.days {
    if day.cancelled is not none { continue }
    if rng.chance(if day.date <= as_of { 0.9 } else { 0.6 }) {
      cause = one_of(edit rng, ["ill", "ill", "work", "work", "no-show"])
      booking.attendance.push(Attendance { date: day.date, absent: cause })
    } else if day.date <= as_of {
      booking.attendance.push(Attendance { date: day.date, attended: true })
    }
  }

  booking
}

// Puts each trip in one of two series, and adds runnings that nobody has booked. Lee's groups are
// small, and the other guides also lead make-up days.
pub fn offer_transfers(edit rng: Rng, edit world: Season) {
  for edit policy in world.cancellation_policies { policy.offers_transfer = rng.chance(0.9) }
  for edit policy in world.absence_policies { policy.offers_transfer = rng.chance(0.7) }
  guides = world.guides.map(guide => guide.id)
  modules = world.modules.map(module => module.id)
  world.guides.push(Guide { id: "lee", group_limit: rng.between(1, 2) })

  var runnings = List<Course>()
  for edit trip in world.courses {
    if trip.days.any(day => day.module is not none) { continue }
    trip.series = one_of(edit rng, ["wall", "ridge"])
    for _ in 0..rng.below(5) {
      start = trip.days[0].date.day + rng.between(-1, 7)
      days = List.filled_by(trip.days.size, at => CourseDay {
        date: jan(start + at),
        guide: if rng.chance(0.4) { "lee" } else { one_of(edit rng, guides) },
      })

      requires = if rng.chance(0.8) { trip.requires } else { some_of(edit rng, modules, 0.4) }
      runnings.push(Course { id: "r{runnings.size}", series: trip.series, requires, days })
    }
  }

  world.courses += runnings
}

// Gives some courses a new minimum penalty, which may be above a day's price.
pub fn change_minimums(edit rng: Rng, edit world: Season, below: Size) {
  chance = if rng.chance(0.5) { 0.6 } else { 0.0 }
  for edit course in world.courses {
    if rng.chance(chance) { course.minimum_penalty_cents = rng.below(below) }
  }
}

// Moves on to a later date. Some days are cancelled, up to two days ahead, and attendance is taken.
pub fn pass_time(edit rng: Rng, edit world: Season, until: Int) {
  (from, to) = (world.as_of, jan(until))
  world.as_of = to
  for edit course in world.courses {
    for edit day in course.days {
      if from < day.date <= jan(until + 2) and day.cancelled is none and rng.chance(0.35) {
        day.cancelled = draw_cancellation(edit rng)
      }
    }
  }

  thaw_chance = if rng.chance(0.3) { 0.3 } else { 0.05 }
  for edit day in world.make_up_days {
    if from < day.date and day.cancelled is none and rng.chance(thaw_chance) {
      day.cancelled = draw_cancellation(edit rng)
    }
  }

  for edit student in world.students {
    for edit booking in student.bookings {
      for day in copy course_of(world.courses, booking).days {
        is_settled = booking.repaid.has(day.date)
          or booking.promises.any(promise => promise.missed == day.date)
        if is_settled or has_record(booking, day.date) { continue }
        if from < day.date <= to and day.cancelled is none {
          absent: Text? = if rng.chance(0.15) {
            one_of(edit rng, ["ill", "ill", "no-show"])
          } else {
            none
          }

          booking.attendance.push(Attendance { date: day.date, attended: absent is none, absent })
        }
      }

      for edit promise in booking.promises {
        day = world.make_up_days.first_where(day => day.id == promise.make_up_day)
          else panic("a promise names a make-up day")
        if from < day.date <= to and day.cancelled is none and promise.attended is none {
          promise.attended = rng.chance(0.8)
        }
      }
    }
  }
}

// What else reaches the office between two settlements: more make-up days, climbers from outside,
// late bookings, notices of absence, places that are declined and courses that change their length.
pub fn hear_news(edit rng: Rng, edit world: Season) {
  hear_of_places(edit rng, edit world)
  if world.as_of < jan(16) and rng.chance(0.3) { sell_late_trip(edit rng, edit world) }
  if rng.chance(0.3) { add_or_drop_extra_day(edit rng, edit world) }
}

// The news that leaves the courses as they are.
pub fn hear_of_places(edit rng: Rng, edit world: Season) {
  for _ in 0..rng.below(5) { offer_make_up_day(edit rng, edit world) }
  for at in 0..world.make_up_days.size {
    if rng.chance(0.1) { fill_group(edit rng, edit world, at) }
  }

  for edit student in world.students {
    if rng.chance(0.1) { student.away.push(jan(rng.between(4, 13))) }
    for edit booking in student.bookings {
      for day in copy course_of(world.courses, booking).days {
        if day.date > world.as_of and not has_record(booking, day.date) and rng.chance(0.04) {
          booking.attendance.push(Attendance { date: day.date, absent: "ill" })
        }
      }

      for edit promise in booking.promises {
        if promise.attended is none and rng.chance(0.1) { promise.attended = false }
      }
    }
  }
}

// Each of the first five courses has its own date for one, after the last settlement.
fn add_or_drop_extra_day(edit rng: Rng, edit world: Season) {
  at = rng.below(5)
  date = jan(26 + at)
  edit days = world.courses[at].days
  if days.all(day => day.date < date) {
    days.push(CourseDay { date, guide: "mara" })
    return
  }

  // A season is refused if it drops a day that's on record, or the last that a booking is owed.
  is_needed = world.students.flat_map(student => student.bookings).any(booking => {
    booking.course == "c{at}"
      and (booking.repaid.has(date)
        or has_record(booking, date)
        or booking.repaid.size == days.size - 1)
  })

  if not is_needed { _ = days.pop() }
}

fn offer_make_up_day(edit rng: Rng, edit world: Season) {
  date = jan(rng.between(4, 13))
  guide = one_of(edit rng, guide_ids)
  if world.make_up_days.any(day => day.date == date and day.guide == guide) { return }
  id = "m{world.make_up_days.size}"
  module = one_of(edit rng, module_ids)
  world.make_up_days.push(MakeUpDay { id, date, guide, module, spare_places: rng.between(1, 2) })
}

// Adds outsiders to a make-up day's group, until it has room for one more at most.
fn fill_group(edit rng: Rng, edit world: Season, at: Int) {
  offered = world.make_up_days[at]
  booked = world.students.count(student => student.bookings.any(booking => {
    booking.promises.any(promise => promise.make_up_day == offered.id)
      or course_of(world.courses, booking).days
        .any(day => (day.date, day.guide) == (offered.date, offered.guide))
  }))

  world.make_up_days[at].other_students = max(0, world.students.size - booked - rng.below(2))
}

// Everyone books one more trip, on a date after all the other courses.
fn sell_late_trip(edit rng: Rng, edit world: Season) {
  id = "c{world.courses.size}"
  day = CourseDay { date: jan(14 + world.courses.size), guide: "mara" }
  world.courses.push(Course { id, requires: some_of(edit rng, module_ids, 0.4), days: [day] })
  for edit student in world.students {
    student.bookings.push(Booking { course: id, paid_cents: rng.below(1000) })
  }
}

fn has_record(booking: Booking, date: Date) -> Bool {
  booking.attendance.any(record => record.date == date)
}

pub fn course_of(courses: [Course], booking: Booking) -> read Course {
  courses.first_where(course => course.id == booking.course) else panic("a booking names a course")
}
