// The students' side of a season: each booking is spread out into its days, with their attendance.
import time { Date }
import ./catalog { Catalog, by_id, find }
import ./cause { Cause, kinder }
import ./facts { BookedDay }
import ./headcounts { Headcounts, Room }
import ./invalid { Invalid }
import ./season {
  Attendance, Booking, Cents, Course, CourseDay, Finding, Headcount, MakeUpDay, PolicyName, Promise,
  Season, Student,
}
import ./skills { Need }

pub type Roster {
  pub readonly catalog: Catalog,
  pub readonly climbers: List<Climber>,  // One for each of the season's students, in order.
  headcounts: Headcounts,
}
  claim @catalog.has_one_make_up_per_group() and @catalog.has_days_in_order()
  claim @headcounts.cover(@catalog, @climbers)

pub data Climber {
  student: Student,
  lessons: List<Lesson>,  // In order of their bookings, and then of the course's days.
  away: Set<Date>,        // The dates that they can't come, including those of their absences.
}

// One day of one booking. While a promise stands, `date`, `guide` and `state` are about the
// promised make-up day.
pub data Lesson {
  course: Text,
  booked_for: Date,
  first_offered: Date,  // The earliest date that it was ever booked or promised for.
  promised_for: Date?,  // The date of its promise, whether that stands or has fallen through.
  moved_to: Text?,      // The id of its promised make-up day, only while that promise stands.
  date: Date,
  guide: Text,
  module: Text?,
  needs: List<Need>,
  minimum_penalty: Cents,  // That of its course.
  is_added_after_full_repayment: Bool,
  state: State,
  // The lesson's own cause, as opposed to one that a missing prerequisite passes on. In a Roster,
  // it's the kindest that's on record for the course's day, its promised day or in its findings.
  // `risk.trace_risks` works on a copy, in which a promised lesson's excuse takes its place.
  cause: Cause?,
}

pub type State = attended | expected | missed | repaid_earlier

// What the student needs in order to take it on that date.
pub fn Lesson.needs_on(self, date: Date) -> List<Need> {
  @needs.map(need => Need { ..need, before: need.deadline(date) })
}

// The lesson says of its day what the records do.
pub spec fn Lesson.has_history_of(self, booked: BookedDay) -> Bool {
  @booked_for == booked.day.date
    and @module == booked.day.module
    and @minimum_penalty == booked.minimum()
    and (@state is :attended and @moved_to is none) == booked.was_attended()
    and (@state is :attended and @moved_to is not none) == booked.was_made_up()
    and (@state is :repaid_earlier) == booked.was_repaid()
    and @is_added_after_full_repayment == booked.is_added_after_full_repayment()
}

pub spec fn Lesson.has_place_of(self, season: Season, student: Student, booked: BookedDay) -> Bool {
  moved = booked.moved_to(season, student)
  @date == booked.due_on(season, student)
    and @guide == (moved?.guide else booked.day.guide)
    and @moved_to == moved?.id
    and @promised_for == booked.promised_day(season)?.date
    and @needs == facts.needs_of(season, booked.course, booked.day)
}

pub spec fn Lesson.has_state_of(self, season: Season, student: Student, booked: BookedDay) -> Bool {
  if @state is :attended { return @date <= season.as_of }
  if @state is :repaid_earlier { return true }
  if @state is :missed { return not booked.is_expected(season, student) }
  moved = booked.moved_to(season, student) else return booked.can_go_ahead(season)
  facts.is_on_offer(season, moved)
    and @module == moved.module
    and not facts.is_away(season, student, moved.date)
}

pub spec fn Lesson.has_cause_of(self, season: Season, booked: BookedDay) -> Bool {
  booked.is_cancelled(season) == (@cause is some(:cancellation(_)))
    and is_cause_for(season, booked.day, @cause)
    and (if @cause is some(:cancellation(policy)) { booked.is_cancelled_by(season, policy.cause) })
    and every deadline: Date {
      booked.was_offered_before(season, deadline) == (@first_offered < deadline)
    }
}

// The cause is one of the season's, and that of a cancelled day is its own cancellation.
pub spec fn is_cause_for(season: Season, day: CourseDay, cause: Cause?) -> Bool {
  (if cause is some(known) { facts.has_policy(season, known) })
    and (day.cancelled is none
      or (cause is some(:cancellation(policy)) and policy.cause == day.cancelled))
}

pub spec fn Lesson.describes(self, season: Season, student: Student, booked: BookedDay) -> Bool {
  @has_history_of(booked)
    and @has_place_of(season, student, booked)
    and @has_state_of(season, student, booked)
    and @has_cause_of(season, booked)
}

pub spec fn describe(
  lessons: [Lesson],
  season: Season,
  student: Student,
  days: [BookedDay],
) -> Bool {
  lessons.size == days.size
    and every at, lesson in lessons { lesson.describes(season, student, days[at]) }
}

pub spec fn Climber.has_no_clash(self) -> Bool { have_no_clash(@lessons) }

pub spec fn have_no_clash(lessons: [Lesson]) -> Bool {
  every at, lesson in lessons {
    every other_at, other in lessons {
      if other_at != at and lesson.state is :expected and other.state is :expected {
        lesson.date != other.date
      }
    }
  }
}

pub spec fn Climber.describes(self, season: Season, student: Student) -> Bool {
  @student == student
    and @has_no_clash()
    and are_dates_away(season, student, @away)
    and describe(@lessons, season, student, facts.booked_days(season, student.bookings))
}

pub fn Roster.of(season: Season) -> Roster {
  claim if succeeds {
    result.catalog.source == season
      and result.climbers.size == season.students.size
      and every at, student in season.students { result.climbers[at].describes(season, student) }
  }

  catalog = Catalog.of(season)
  _ = by_id(season.students, "season", "student", student => student.id)
  check_payments(season.students)
  climbers = season.students.map(student => climber_of(catalog, student))
  prove every at, climber in climbers { climber.describes(season, season.students[at]) }
  prove every at, climber in climbers { headcounts.name_their_days(climber.lessons, season) } by {
    promises_name_their_days(catalog, climber, season.students[at])
  }

  Roster { headcounts: Headcounts.of(catalog, season.make_up_days, climbers), catalog, climbers }
}

proof fn promises_name_their_days(catalog: Catalog, climber: Climber, student: Student) {
  require catalog.has_one_make_up_per_group() and climber.describes(catalog.source, student)
  claim headcounts.name_their_days(climber.lessons, catalog.source)
}

pub fn Roster.open_make_up_days(self) -> List<MakeUpDay> {
  claim every day in result { facts.is_on_offer(@catalog.source, day) }
  claim result.all_distinct(day => facts.group_on(day, false))

  @catalog.make_up_days.values().filter(day => @catalog.is_open(day))
}

pub fn Roster.room_on(self, day: MakeUpDay) -> Room {
  claim if facts.is_on_offer(@catalog.source, day) {
    result.is_really_on(day, @catalog.source, @climbers)
  }

  @headcounts.room_on(@catalog, day)
}

// How many more the guide could take, on each day of each trip that has a series.
pub fn Roster.trip_rooms(self) -> Map<(Text, Date), Headcount> {
  claim every (guide, date), room in result {
    headcounts.has_room_for(room, guide, date, @catalog.source, @climbers)
  }

  var rooms = Map<(Text, Date), Headcount>()
  for _, course in @catalog.courses {
    if course.series is none { continue }
    for day in course.days {
      rooms[(day.guide, day.date)] = @room_with(day.guide, day.date)
    }
  }

  rooms
}

fn Roster.room_with(self, guide: Text, date: Date) -> Headcount {
  claim headcounts.has_room_for(result, guide, date, @catalog.source, @climbers)

  @headcounts.room_with(@catalog, guide, date)
}

pub proof fn no_group_starts_overfull(roster: Roster, group: facts.Group) {
  claim facts.has_room(roster.catalog.source, group, headcounts.expected_in(group, roster.climbers))
}

// No repayment is above its payment, so after this check no total can overflow.
fn check_payments(students: [Student]) {
  var total = 0
  for student in students {
    for booking in student.bookings {
      total = total.checked_add(booking.paid_cents)
        else fail Invalid { place: "season", flaw: :too_many_cents }
    }
  }
}

fn climber_of(catalog: Catalog, student: Student) -> Climber {
  claim if succeeds { result.describes(catalog.source, student) }

  place = "student {student.id}"
  catalog.check_modules(place, student.has)
  _ = by_id(student.bookings, place, "course", booking => booking.course)

  away = dates_away(catalog, student)
  var lessons = List<Lesson>()
  for at, booking in student.bookings {
    invariant describe(
      lessons,
      catalog.source,
      student,
      facts.booked_days(catalog.source, student.bookings[..at]),
    )

    lessons.append(lessons_of(catalog, student, booking, away))
  }

  check_clashes(place, lessons)
  Climber { student, lessons, away }
}

fn check_clashes(place: Str, lessons: [Lesson]) {
  claim if succeeds { have_no_clash(lessons) }

  var dates = Set<Date>()
  for at, lesson in lessons {
    invariant every done in lessons[..at] {
      if done.state is :expected { dates.has(done.date) }
    }

    if lesson.state is :expected and not dates.add(lesson.date) {
      fail Invalid { place, flaw: :double_booked(lesson.date) }
    }
  }
}

pub spec fn are_dates_away(season: Season, student: Student, away: Set<Date>) -> Bool {
  every date: Date { away.has(date) == facts.is_away(season, student, date) }
}

fn dates_away(catalog: Catalog, student: Student) -> Set<Date> {
  claim are_dates_away(catalog.source, student, result)

  var away = Set.of(student.away)
  for booking in student.bookings { add_absences(catalog, booking, edit away) }

  away
}

fn add_absences(catalog: Catalog, booking: Booking, edit away: Set<Date>) {
  claim every date: Date {
    away.has(date) == ((old away).has(date) or facts.has_absence(catalog.source, booking, date))
  }

  for record in booking.attendance {
    if record.absent is not none { away.add(record.date) }
  }

  // A promise of an unknown day is refused later, with its booking.
  for promise in booking.promises {
    if promise.attended == false and catalog.make_up_days.get(promise.make_up_day) is some(day) {
      away.add(day.date)
    }
  }
}

fn lessons_of(
  catalog: Catalog,
  student: Student,
  booking: Booking,
  away: Set<Date>,
) -> List<Lesson> {
  proved require are_dates_away(catalog.source, student, away)
  claim if succeeds {
    describe(result, catalog.source, student, facts.days_of(catalog.source, booking))
  }

  course = find(catalog.courses, "student {student.id}", "course", booking.course)
  place = "student {student.id}, course {course.id}"
  if booking.transferred_from is some(id) { _ = find(catalog.courses, place, "course", id) }
  added =
    course.days.map(day => day.date).filter(date => booking.is_added_after_full_repayment(date))
  settled_dates = booking.repaid + added + booking.promises.map(promise => promise.missed)
  check_dates(course, place, "day", booking.attendance.map(record => record.date))
  check_dates(course, place, "settled day", settled_dates)
  for finding in booking.findings {
    is_carried_over = booking.transferred_from is not none
      and finding.cause is :cancellation(_)
      and course.days.any(day => day.date == finding.date)
    if not settled_dates.has(finding.date) and not is_carried_over {
      fail Invalid { place, flaw: :unknown("settled day {finding.date}") }
    }
  }

  course.days.map(day => lesson_of(catalog, place, student, booking, course, day, away))
}

fn lesson_of(
  catalog: Catalog,
  place: Str,
  student: Student,
  booking: Booking,
  course: Course,
  day: CourseDay,
  away: Set<Date>,
) -> Lesson {
  spec booked = BookedDay { booking, course, day }

  proved require are_dates_away(catalog.source, student, away)
  claim if succeeds { result.has_history_of(booked) }
  claim if succeeds { result.has_place_of(catalog.source, student, booked) }
  claim if succeeds { result.has_state_of(catalog.source, student, booked) }
  claim if succeeds { result.has_cause_of(catalog.source, booked) }

  record = booking.attendance.first_where(each_record => each_record.date == day.date)
    else Attendance { date: day.date }
  promise = booking.promises.first_where(each_promise => each_promise.missed == day.date)
  is_added_after_full_repayment = booking.is_added_after_full_repayment(day.date)
  is_repaid = booking.repaid.has(day.date) or is_added_after_full_repayment
  cause = cause_on_record(catalog, place, day, record)
  is_missed = cause is not none or is_repaid or promise is not none
  var lesson = Lesson {
    course: course.id,
    booked_for: day.date,
    first_offered: day.date,
    promised_for: none,
    moved_to: none,
    date: day.date,
    guide: day.guide,
    module: day.module,
    needs: needs_of(catalog, course, day),
    minimum_penalty: course.minimum_penalty(),
    is_added_after_full_repayment,
    state: state_of(catalog, place, day.date, record.attended, is_missed),
    cause,
  }

  if is_repaid {
    lesson.state = :repaid_earlier
  } else if promise is some(given) {
    lesson.follow(given, catalog, place, away)
  }

  lesson.recall(booking.findings, catalog, place)
  lesson
}

// Adds what earlier settlements found about this lesson.
fn Lesson.recall(edit self, findings: [Finding], catalog: Catalog, place: Str) {
  claim self == Lesson { ..old self, cause: @cause, first_offered: @first_offered }
  claim @cause == old @cause
    or (old @cause is not some(:cancellation(_))
      and @cause is some(cause)
      and facts.has_policy(catalog.source, cause))
  claim if @cause != old @cause and @cause is some(:cancellation(policy)) {
    any finding in findings {
      finding.date == @booked_for and finding.cause == :cancellation(policy.cause)
    }
  }

  claim @first_offered <= old @first_offered
  claim @first_offered == old @first_offered
    or @first_offered == @booked_for
    or any finding in findings {
      finding.date == @booked_for and finding.promised_for == @first_offered
    }

  claim if succeeds {
    (@cause is some(:cancellation(_)))
      == (old @cause is some(:cancellation(_)) or any finding in findings {
        finding.date == @booked_for and finding.cause is :cancellation(_)
      })
  }

  claim if succeeds {
    every finding in findings {
      if finding.date == @booked_for and finding.promised_for is some(date) {
        @first_offered <= date
      }
    }
  }

  for finding in findings {
    if finding.date == @booked_for {
      @cause = kinder(@cause, cause_named(catalog, place, finding.cause))
      @first_offered = min(@first_offered, finding.promised_for else @booked_for)
    }
  }
}

fn check_dates(course: Course, place: Str, kind: Str, dates: [Date]) {
  _ = by_id(dates, place, kind, date => "{date}")
  for date in dates {
    if not course.days.any(day => day.date == date) {
      fail Invalid { place, flaw: :unknown("day {date}") }
    }
  }
}

// Moves a missed lesson to its promised make-up day. If that has fallen through, the lesson stays
// missed, and is settled afresh.
fn Lesson.follow(edit self, promise: Promise, catalog: Catalog, place: Str, away: Set<Date>) {
  day = find(catalog.make_up_days, place, "make-up day", promise.make_up_day)
  if @module != day.module { fail Invalid { place, flaw: :wrong_module(day.id) } }
  @promised_for = day.date
  @first_offered = min(@first_offered, day.date)
  if day.cancelled is some(id) {
    @cause = kinder(@cause, :cancellation(catalog.cancellation_policies[id]))
  }

  is_coming = promise.attended else (not away.has(day.date))
  is_missed = day.cancelled is not none or not is_coming
  @state = state_of(catalog, place, day.date, promise.attended == true, is_missed)
  if is_missed { return }
  @moved_to = day.id
  @date = day.date
  @guide = day.guide
}

// The course's own prerequisites are due on the first day that runs, so nobody joins it partway.
fn needs_of(catalog: Catalog, course: Course, day: CourseDay) -> List<Need> {
  claim result == facts.needs_of(catalog.source, course, day)

  start = course.days.first_where(each_day => each_day.cancelled is none)?.date
  var needs = course.requires.map(module => Need { module, before: start })
  if day.module is some(id) {
    for module in catalog.modules[id].requires { needs.push(Need { module, before: none }) }
  }

  needs
}

fn cause_on_record(catalog: Catalog, place: Str, day: CourseDay, record: Attendance) -> Cause? {
  claim if succeeds {
    is_cause_for(catalog.source, day, result)
      and (result is some(:cancellation(_))) == (day.cancelled is not none)
  }

  var cause: Cause? = none
  if day.cancelled is some(id) { cause = :cancellation(catalog.cancellation_policies[id]) }
  if record.absent is some(id) {
    cause = kinder(cause, cause_named(catalog, place, :absence(id)))
  }

  cause
}

fn cause_named(catalog: Catalog, place: Str, name: PolicyName) -> Cause {
  match name {
    :cancellation(id) =>
      :cancellation(find(catalog.cancellation_policies, place, "cancellation policy", id))
    :absence(id) => :absence(find(catalog.absence_policies, place, "absence policy", id))
  }
}

fn state_of(catalog: Catalog, place: Str, date: Date, is_attended: Bool, is_missed: Bool) -> State {
  is_past = date <= catalog.as_of
  if is_attended {
    if is_past and not is_missed { return :attended }
    fail Invalid { place, flaw: :could_not_have_attended(date) }
  }

  if is_missed { return :missed }
  if is_past { fail Invalid { place, flaw: :no_attendance(date) } }
  :expected
}
