// A booked trip, and its move to a later running of its series.
import time { Date }
import ./catalog { Catalog, is_in_order }
import ./facts { Group }
import ./fates { Fate }
import ./season { Course, CourseDay, Season, Student }
import ./skills { Need }

// `booking` and `first_lesson` are positions among the student's own.
pub data Trip { booking: Size, first_lesson: Size, course: Course }

pub data Transfer { trip: Trip, running: Course }

pub spec fn Trip.is_booked_by(self, season: Season, student: Student) -> Bool {
  @booking < student.bookings.size
    and facts.course_named(season, student.bookings[@booking].course) == @course
    and @first_lesson == facts.booked_days(season, student.bookings[..@booking]).size
}

pub spec fn Transfer.is_allowed(self, season: Season, student: Student) -> Bool {
  @trip.is_booked_by(season, student)
    and facts.is_later_running(season, student, @trip.course, @running)
    and is_in_order(@running)
}

// Each of the trip's lessons has moved to its own day of the running.
pub spec fn Transfer.is_shown_in(self, fates: [Fate]) -> Bool {
  every at, day in @running.days {
    @trip.first_lesson + at < fates.size
      and fates[@trip.first_lesson + at] is :transferred(moved)
      and moved.course == @running.id
      and moved.date == day.date
      and moved.guide == day.guide
  }
}

// The student's bookings that have a series.
pub fn trips_of(catalog: Catalog, student: Student) -> List<Trip> {
  claim every trip in result { trip.is_booked_by(catalog.source, student) }

  var trips = List<Trip>(), first_lesson = 0
  for at, booking in student.bookings {
    invariant first_lesson == facts.booked_days(catalog.source, student.bookings[..at]).size

    course = catalog.courses[booking.course]
    if course.series is not none { trips.push(Trip { booking: at, first_lesson, course }) }
    first_lesson += course.days.size
  }

  trips
}

pub fn Trip.has_lesson(self, at: Int) -> Bool {
  @first_lesson <= at < @first_lesson + @course.days.size
}

pub spec fn Trip.is_wholly_lost(self, fates: [Fate]) -> Bool {
  @first_lesson + @course.days.size <= fates.size and every at, fate in fates {
    if @has_lesson(at) { fate.offers_transfer() }
  }
}

pub fn Trip.is_owed_a_transfer(self, fates: [Fate]) -> Bool {
  claim result == @is_wholly_lost(fates)

  fates[@first_lesson..@first_lesson + @course.days.size].all(fate => fate.offers_transfer())
}

// Whether an open running of its series could stand in for it, if the student is free and ready.
pub fn Trip.can_move_to(self, running: Course, student: Student) -> Bool {
  running.days.size == @course.days.size
    and running.days[0].date > @course.days[0].date
    and student.bookings.all(booking => booking.course != running.id)
}

pub fn Transfer.is_on(self, date: Date) -> Bool { @running.days.any(day => day.date == date) }

pub fn Transfer.start(self) -> Date? { @running.days.first()?.date }

pub fn Transfer.needs(self) -> List<Need> {
  @running.requires.map(module => Need { module, before: @start() })
}

pub fn whole_group(day: CourseDay) -> Group {
  Group { guide: day.guide, date: day.date, is_make_up_only: false }
}

// No lesson belongs to two bookings.
pub proof fn bookings_are_apart(
  season: Season,
  student: Student,
  trip: Trip,
  booking: Int,
  at: Int,
) {
  require trip.is_booked_by(season, student) and 0 <= booking < student.bookings.size
  require trip.first_lesson <= at < trip.first_lesson + trip.course.days.size

  spec start = facts.booked_days(season, student.bookings[..booking]).size

  require start <= at < start + facts.days_of(season, student.bookings[booking]).size

  claim trip.booking == booking
}
