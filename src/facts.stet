// What a season's records say, in the plainest terms. Claims are stated in these, so that they rely
// on none of the code that indexes the records.
import time { Date }
import ./cause { Cause }
import ./season { Booking, Course, CourseDay, MakeUpDay, Module, Promise, Season, Student }
import ./skills { Need }

// A number that's smaller for an earlier date, to show that going back through the days ends.
pub spec fn ordinal(date: Date) -> Int { 10_000 * date.year + 100 * date.month + date.day }

pub spec fn course_named(season: Season, id: Str) -> Course? {
  season.courses.first_where(course => course.id == id)
}

pub spec fn make_up_day_named(season: Season, id: Str) -> MakeUpDay? {
  season.make_up_days.first_where(day => day.id == id)
}

pub spec fn module_named(season: Season, id: Str) -> Module? {
  season.modules.first_where(module => module.id == id)
}

// Whether this is one of the season's make-up days, and is still to run.
pub spec fn is_on_offer(season: Season, day: MakeUpDay) -> Bool {
  make_up_day_named(season, day.id) == day and day.cancelled is none and day.date > season.as_of
}

// Whether this is one of the season's courses, and all of it is still to run.
pub spec fn is_open(season: Season, course: Course) -> Bool {
  course_named(season, course.id) == course
    and course.days.first() is some(first)
    and first.date > season.as_of
    and every day in course.days { day.cancelled is none }
}

// Whether the records let the student's trip move to this running, if they're free and ready for
// it.
pub spec fn is_later_running(
  season: Season,
  student: Student,
  trip: Course,
  running: Course,
) -> Bool {
  is_open(season, running)
    and trip.series is not none
    and running.series == trip.series
    and running.days.size == trip.days.size
    and running.days[0].date > trip.days[0].date
    and every booking in student.bookings { booking.course != running.id }
}

// The minimum penalty of the course that the booking is now for.
pub spec fn minimum_of(season: Season, booking: Booking) -> Int {
  course_named(season, booking.course)?.minimum_penalty_cents else 0
}

// Whether the cause's policy is one of the season's, word for word.
pub spec fn has_policy(season: Season, cause: Cause) -> Bool {
  match cause {
    :cancellation(policy) => season.cancellation_policies.has(policy)
    :absence(policy) => season.absence_policies.has(policy)
    :not_booked => true
  }
}

pub spec fn is_away(season: Season, student: Student, date: Date) -> Bool {
  student.away.has(date) or any booking in student.bookings { has_absence(season, booking, date) }
}

pub spec fn has_absence(season: Season, booking: Booking, date: Date) -> Bool {
  any record in booking.attendance { record.absent is not none and record.date == date }
    or any promise in booking.promises {
      promise.attended == false and make_up_day_named(season, promise.make_up_day)?.date == date
    }
}

// One day of one booking.
pub spec data BookedDay { booking: Booking, course: Course, day: CourseDay }

pub spec fn days_of(season: Season, booking: Booking) -> List<BookedDay> {
  course = course_named(season, booking.course) else return []
  course.days.map(day => BookedDay { booking, course, day })
}

pub spec fn booked_days(season: Season, bookings: [Booking]) -> [BookedDay] {
  bookings.flat_map(booking => days_of(season, booking))
}

// Each booking's days come after those of the bookings before it.
pub proof fn days_are_in_place(season: Season, bookings: [Booking], at: Int) {
  require 0 <= at < bookings.size

  spec earlier = booked_days(season, bookings[..at])
  spec own = days_of(season, bookings[at])
  spec all = booked_days(season, bookings)

  claim booked_days(season, bookings[..at + 1]).size == earlier.size + own.size <= all.size
  claim every day_at, day in own { all[earlier.size + day_at] == day }
}

pub spec fn BookedDay.minimum(self) -> Int { @course.minimum_penalty_cents else 0 }

pub spec fn BookedDay.was_attended(self) -> Bool {
  @booking.attendance.first_where(record => record.date == @day.date) is some(record)
    and record.attended
}

pub spec fn BookedDay.can_go_ahead(self, season: Season) -> Bool {
  @day.date > season.as_of
    and @day.cancelled is none
    and @booking.attendance.first_where(record => record.date == @day.date)?.absent is none
    and @promise() is none
}

// season.stet explains full repayment.
pub spec fn is_fully_repaid(booking: Booking) -> Bool {
  booking.fully_repaid == true
    and booking.paid_cents <= booking.repaid_prices.sum(price => price.cents)
}

pub spec fn BookedDay.was_repaid(self) -> Bool {
  @booking.repaid.has(@day.date) or is_fully_repaid(@booking)
}

pub spec fn BookedDay.is_added_after_full_repayment(self) -> Bool {
  is_fully_repaid(@booking) and not @booking.repaid.has(@day.date)
}

// A season in which a day is both repaid and promised is refused.
pub spec fn BookedDay.promise(self) -> Promise? {
  if @was_repaid() { return none }
  @booking.promises.first_where(promise => promise.missed == @day.date)
}

pub spec fn BookedDay.was_made_up(self) -> Bool {
  @promise() is some(promise) and promise.attended == true
}

pub spec fn BookedDay.was_taken(self) -> Bool { @was_attended() or @was_made_up() }

pub spec fn BookedDay.promised_day(self, season: Season) -> MakeUpDay? {
  promise = @promise() else return none
  make_up_day_named(season, promise.make_up_day)
}

// The make-up day that it has been moved to, unless that has fallen through.
pub spec fn BookedDay.moved_to(self, season: Season, student: Student) -> MakeUpDay? {
  day = @promised_day(season) else return none
  is_coming = @promise()?.attended else (not is_away(season, student, day.date))
  if day.cancelled is none and is_coming { day } else { none }
}

// Whether the student has a place for it that they can come to, as booked or as promised.
pub spec fn BookedDay.is_expected(self, season: Season, student: Student) -> Bool {
  not @was_repaid() and (@can_go_ahead(season) or @moved_to(season, student) is not none)
}

pub spec fn BookedDay.due_on(self, season: Season, student: Student) -> Date {
  @moved_to(season, student)?.date else @day.date
}

// A student has to be ready for a promised day too, whether or not they came to it. If that's later
// than the booked day, they missed the booked one, even if they've since made it up.
pub spec fn BookedDay.dates_due(self, season: Season, student: Student) -> [Date] {
  due = @due_on(season, student)
  if not @was_taken() {
    return [due, @promised_day(season)?.date else due, min(@day.date, due)]
  }

  if @day.date < due { return [@day.date] }
  []
}

// Whether the school cancelled it or its promised day, or an earlier settlement blamed the school.
pub spec fn BookedDay.is_cancelled(self, season: Season) -> Bool {
  @day.cancelled is not none
    or @promised_day(season)?.cancelled is not none
    or any finding in @booking.findings {
      finding.date == @day.date and finding.cause is :cancellation(_)
    }
}

pub spec fn BookedDay.is_cancelled_by(self, season: Season, cause: Text) -> Bool {
  @day.cancelled == cause
    or @promised_day(season)?.cancelled == cause
    or any finding in @booking.findings {
      finding.date == @day.date and finding.cause == :cancellation(cause)
    }
}

// The length of a chain of prerequisites. Unlike an Int of its own, it has no limit.
pub spec data Chain { links: Int }

// Whether it was ever booked or promised for an earlier date than `deadline`.
pub spec fn BookedDay.was_offered_before(self, season: Season, deadline: Date) -> Bool {
  @day.date < deadline
    or (@promised_day(season) is some(promised) and promised.date < deadline)
    or any finding in @booking.findings {
      finding.date == @day.date and finding.promised_for is some(date) and date < deadline
    }
}

// The course's prerequisites, which are due by its first day that runs, and then the module's.
pub spec fn needs_of(season: Season, course: Course, day: CourseDay) -> [Need] {
  start = course.days.first_where(each_day => each_day.cancelled is none)?.date
  of_course = course.requires.map(module => Need { module, before: start })
  if day.module is some(id) and module_named(season, id) is some(taught) {
    return of_course + taught.requires.map(module => Need { module, before: none })
  }

  of_course
}

// Everyone who's with a guide on a date, or just those of them who are on the make-up day.
pub data Group { guide: Text, date: Date, is_make_up_only: Bool }

pub spec fn group_on(day: MakeUpDay, is_make_up_only: Bool) -> Group {
  Group { guide: day.guide, date: day.date, is_make_up_only }
}

pub spec fn group_limit(season: Season, id: Text) -> Int {
  season.guides.first_where(guide => guide.id == id)?.group_limit else 0
}

pub spec fn runs_with(day: MakeUpDay, as_of: Date, guide: Text, date: Date) -> Bool {
  day.guide == guide and day.date == date and day.date > as_of and day.cancelled is none
}

// Those who'll be with the guide that day, but have no booking here.
pub spec fn outsiders(days: [MakeUpDay], as_of: Date, guide: Text, date: Date) -> Int {
  days.sum(day => if runs_with(day, as_of, guide, date) { day.other_students } else { 0 })
}

// Whether the group has room for this many of the season's students.
pub spec fn has_room(season: Season, group: Group, count: Int) -> Bool {
  if group.is_make_up_only {
    every day in season.make_up_days {
      if is_on_offer(season, day) and group_on(day, true) == group { count <= day.spare_places }
    }
  } else {
    count + outsiders(season.make_up_days, season.as_of, group.guide, group.date)
      <= group_limit(season, group.guide)
  }
}
