// A booked trip, and its move to a later running of its series.
import time { Date }
import ./billing { Fate }
import ./catalog { Catalog }
import ./facts { Group }
import ./season { Course, CourseDay, Student }
import ./skills { Need }

// `booking` and `first_lesson` are positions among the student's own.
pub data Trip { booking: Size, first_lesson: Size, course: Course }

pub data Transfer { trip: Trip, running: Course }

// The student's bookings that have a series.
pub fn trips_of(catalog: Catalog, student: Student) -> List<Trip> {
  var trips = List<Trip>(), first_lesson = 0
  for at, booking in student.bookings {
    course = catalog.courses[booking.course]
    if course.series is not none { trips.push(Trip { booking: at, first_lesson, course }) }
    first_lesson += course.days.size
  }

  trips
}

pub fn Trip.has_lesson(self, at: Int) -> Bool {
  @first_lesson <= at < @first_lesson + @course.days.size
}

pub fn Trip.is_owed_a_transfer(self, fates: [Fate]) -> Bool {
  fates[@first_lesson..@first_lesson + @course.days.size].all(fate => fate.offers_transfer())
}

// Whether an open running of its series could stand in for it, if the student is free and ready.
pub fn Trip.can_move_to(self, running: Course, student: Student) -> Bool {
  running.days.size == @course.days.size
    and running.days[0].date > @course.days[0].date
    and student.bookings.all(booking => booking.course != running.id)
}

pub fn Transfer.is_on(self, date: Date) -> Bool { @running.days.any(day => day.date == date) }

pub fn Transfer.needs(self) -> List<Need> {
  @running.requires.map(module => Need { module, before: @running.days.first()?.date })
}

pub fn whole_group(day: CourseDay) -> Group {
  Group { guide: day.guide, date: day.date, is_make_up_only: false }
}
