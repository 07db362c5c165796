// What a season's records say, in the plainest terms. Claims are stated in these, so that they rely
// on none of the code that indexes the records.
import ./season { Booking, Course, CourseDay, MakeUpDay, Promise, Season }

pub spec fn course_named(season: Season, id: Str) -> Course? {
  season.courses.first_where(course => course.id == id)
}

pub spec fn make_up_day_named(season: Season, id: Str) -> MakeUpDay? {
  season.make_up_days.first_where(day => day.id == id)
}

// One day of one booking.
pub spec data BookedDay { booking: Booking, course: Course, day: CourseDay }

pub spec fn days_of(season: Season, booking: Booking) -> List<BookedDay> {
  course = course_named(season, booking.course) else return []
  course.days.map(day => BookedDay { booking, course, day })
}

pub spec fn booked_days(season: Season, bookings: [Booking]) -> [BookedDay] {
  bookings.flat_map(booking => days_of(season, booking))
}

// Each booking's days come after those of the bookings before it.
pub proof fn days_are_in_place(season: Season, bookings: [Booking], at: Int) {
  require 0 <= at < bookings.size

  spec earlier = booked_days(season, bookings[..at])
  spec own = days_of(season, bookings[at])
  spec all = booked_days(season, bookings)

  claim booked_days(season, bookings[..at + 1]).size == earlier.size + own.size <= all.size
  claim every day_at, day in own { all[earlier.size + day_at] == day }

  prove bookings == bookings[..at + 1] + bookings[at + 1..]
  flat_map_join(bookings[..at + 1], bookings[at + 1..], booking => days_of(season, booking))
  prove booked_days(season, bookings[..at + 1]) == earlier + own
}

pub spec fn BookedDay.was_attended(self) -> Bool {
  @booking.attendance.first_where(record => record.date == @day.date) is some(record)
    and record.attended
}

pub spec fn BookedDay.was_repaid(self) -> Bool { @booking.repaid.has(@day.date) }

// A season in which a day is both repaid and promised is refused.
pub spec fn BookedDay.promise(self) -> Promise? {
  if @was_repaid() { return none }
  @booking.promises.first_where(promise => promise.missed == @day.date)
}

pub spec fn BookedDay.was_made_up(self) -> Bool {
  @promise() is some(promise) and promise.attended == true
}
