// Checks that revised programs are safe to follow, and blame no student for a cancellation. It
// reads only the school's own records, and shares no code with the planner, so that one slip can't
// fool both.
import time { Date }
import ./cause { Cause }
import ./season { Attendance, Booking, Course, CourseDay, MakeUpDay, Season, Student }
import ./settlement { MadeUp, Outcome, Program, SettledDay, Settlement }

pub type Breach =
  | contradicts_records(student: Text, date: Date)
  | lacks_prerequisite(student: Text, date: Date)
  | in_two_places(student: Text, date: Date)
  | hides_cancellation(student: Text, date: Date)
  | over_group_limit(guide: Text, date: Date)
  | over_spare_places(make_up_day: Text)

// A day that a student has spent with a guide, or will.
data Outing { date: Date, guide: Text, teaches: Text?, requires: List<Due>, make_up_day: Text? }

data Due { module: Text, before: Date }

data Records {
  as_of: Date,
  requires: Map<Text, List<Text>>,
  courses: Map<Text, Course>,
  make_up_days: Map<Text, MakeUpDay>,
  causes_with_make_up: List<Cause>,
  causes_with_transfer: List<Cause>,
}

// The season has to be one that `settle` accepts, and the settlement has to have its days.
pub fn first_breach(season: Season, settlement: Settlement) -> Breach? {
  check(season, settlement) catch breach { return breach }
  none
}

fn check(season: Season, settlement: Settlement) {
  records = Records {
    as_of: season.as_of,
    requires: Map.of(season.modules, module => (module.id, module.requires)),
    courses: Map.of(season.courses, course => (course.id, course)),
    make_up_days: Map.of(season.make_up_days, day => (day.id, day)),
    causes_with_make_up: causes_with_make_up(season),
    causes_with_transfer: causes_with_transfer(season),
  }

  var to_come = List<Outing>()
  for at, student in season.students {
    outings = outings_of(records, student, settlement.programs[at])
    check_student(season.as_of, student, outings)
    check_causes(student, losses_of(records, student, settlement.programs[at]), outings)
    to_come.append(outings.filter(outing => outing.date > season.as_of))
  }

  check_groups(season, to_come)
}

fn causes_with_make_up(season: Season) -> List<Cause> {
  cancellations = season.cancellation_policies.filter(policy => policy.offers_make_up)
  absences = season.absence_policies.filter(policy => policy.offers_make_up)
  cancellations.map(policy => Cause.cancellation(policy))
    + absences.map(policy => Cause.absence(policy))
}

fn causes_with_transfer(season: Season) -> List<Cause> {
  cancellations = season.cancellation_policies.filter(policy => policy.offers_transfer)
  absences = season.absence_policies.filter(policy => policy.offers_transfer)
  cancellations.map(policy => Cause.cancellation(policy))
    + absences.map(policy => Cause.absence(policy))
}

// What a student needs in order to take this day of a course on `date`.
fn prerequisites(records: Records, course: Course, day: CourseDay, date: Date) -> List<Due> {
  start = course.days.first_where(each_day => each_day.cancelled is none)?.date else date
  var dues = course.requires.map(module => Due { module, before: min(start, date) })
  if day.module is some(taught) {
    dues += records.requires[taught].map(module => Due { module, before: date })
  }

  dues
}

fn outings_of(records: Records, student: Student, program: Program) -> List<Outing> {
  var outings = List<Outing>()
  for booking_at, booking in student.bookings {
    course = records.courses[booking.course]
    for day_at, day in course.days {
      outcome = program.bookings[booking_at].days[day_at].outcome
      if not agrees_with_records(records, student, booking, day, outcome) {
        fail Breach.contradicts_records(student.id, day.date)
      }

      if outcome is :repaid(_) | :repaid_earlier { continue }
      if outcome is :transferred(new) {
        running = records.courses[new.course]
        if not moves_whole(program.bookings[booking_at].days, running) {
          fail Breach.contradicts_records(student.id, day.date)
        }

        requires = prerequisites(records, running, running.days[day_at], new.date)
        outings.push(Outing {
          date: new.date,
          guide: new.guide,
          teaches: none,
          requires,
          make_up_day: none,
        })

        continue
      }

      moved: MadeUp? = if outcome is :made_up(made_up) { made_up } else { none }
      date = moved?.date else day.date
      outings.push(Outing {
        date,
        guide: moved?.guide else day.guide,
        teaches: day.module,
        requires: prerequisites(records, course, day, date),
        make_up_day: moved?.make_up_day,
      })
    }
  }

  outings
}

fn agrees_with_records(
  records: Records,
  student: Student,
  booking: Booking,
  day: CourseDay,
  outcome: Outcome,
) -> Bool {
  record = booking.attendance.first_where(each_record => each_record.date == day.date)
    else Attendance { date: day.date }
  promise = booking.promises.first_where(each_promise => each_promise.missed == day.date)

  // What has been delivered or repaid stays that way.
  if record.attended { return outcome is :attended }
  if booking.repaid.has(day.date) or is_added_after_full_repayment(booking, day) {
    return outcome is :repaid_earlier
  }

  if promise is some(kept) and kept.attended == true {
    return outcome is :made_up(moved) and is_on(moved, records.make_up_days[kept.make_up_day])
  }

  match outcome {
    :attended | :repaid_earlier => false
    :going_ahead => day.date > records.as_of
      and day.cancelled is none
      and record.absent is none
      and promise is none
    :made_up(moved) => records.make_up_days.get(moved.make_up_day) is some(offered)
      and is_on(moved, offered)
      and day.module == offered.module
      and offered.cancelled is none
      and offered.date > records.as_of
      and can_come(records, student, offered.date)
      and match moved.cause {
        some(cause) => records.causes_with_make_up.has(cause) and fits_day(cause, day)
        none => promise?.make_up_day == offered.id
      }
    :transferred(new) => records.courses.get(new.course) is some(running)
      and is_later_running(records.as_of, records.courses[booking.course], running)
      and not student.bookings.any(other => other.course == new.course)
      and can_come(records, student, new.date)
      and records.causes_with_transfer.has(new.cause)
      and fits_day(new.cause, day)
    :repaid(repaid) => fits_day(repaid.cause, day)
  }
}

fn is_added_after_full_repayment(booking: Booking, day: CourseDay) -> Bool {
  booking.fully_repaid == true
    and not booking.repaid.has(day.date)
    and booking.repaid_prices.sum(price => Int(price.cents)) == booking.paid_cents
}

fn is_later_running(as_of: Date, trip: Course, running: Course) -> Bool {
  trip.series is not none
    and running.series == trip.series
    and running.days[0].date > max(as_of, trip.days[0].date)
    and running.days.all(day => day.cancelled is none)
}

// The booking's days go to the running's, one for one and in order.
fn moves_whole(days: [SettledDay], running: Course) -> Bool {
  places = days.filter_map(day => {
    :transferred(new) = day.outcome else return none
    (new.course, new.date, new.guide)
  })

  places.size == days.size and places == running.days.map(day => (running.id, day.date, day.guide))
}

// A cancelled day is settled by its own cancellation's policy.
fn fits_day(cause: Cause, day: CourseDay) -> Bool {
  day.cancelled is none or (cause is :cancellation(policy) and policy.cause == day.cancelled)
}

fn can_come(records: Records, student: Student, date: Date) -> Bool {
  not student.away.has(date) and not student.bookings.any(booking => {
    booking.attendance.any(record => record.date == date and record.absent is not none)
      or booking.promises.any(
        promise => promise.attended == false
          and records.make_up_days[promise.make_up_day].date == date
      )
  })
}

fn is_on(moved: MadeUp, day: MakeUpDay) -> Bool {
  (moved.make_up_day, moved.date, moved.guide) == (day.id, day.date, day.guide)
}

fn check_student(as_of: Date, student: Student, outings: [Outing]) {
  for outing in outings {
    if outing.date <= as_of { continue }
    if outings.count(other => other.date == outing.date) > 1 {
      fail Breach.in_two_places(student.id, outing.date)
    }

    if not outing.requires.all(due => is_met(due, student, outings)) {
      fail Breach.lacks_prerequisite(student.id, outing.date)
    }
  }
}

fn is_met(due: Due, student: Student, outings: [Outing]) -> Bool {
  student.has.has(due.module)
    or outings.any(outing => outing.date < due.before and outing.teaches == due.module)
}

// A day that the student doesn't climb as they booked it.
data Loss {
  date: Date,           // That of its promised place, if that still stands.
  first_offered: Date,  // The earliest that it could have been taken, but for a cancellation.
  teaches: Text?,
  requires: List<Due>,
  is_cancelled: Bool,  // Whether the records show a cancellation of it, or of its promised place.
  named_cause: Cause?,
}

fn losses_of(records: Records, student: Student, program: Program) -> List<Loss> {
  var losses = List<Loss>()
  for booking_at, booking in student.bookings {
    for day_at, day in records.courses[booking.course].days {
      settled = program.bookings[booking_at].days[day_at]
      if not is_added_after_full_repayment(booking, day)
          and settled.outcome is not :attended | :going_ahead {
        losses.push(loss_of(records, student, booking, day, settled.cause()))
      }
    }
  }

  losses.sorted_by(loss => loss.date)
}

fn loss_of(
  records: Records,
  student: Student,
  booking: Booking,
  day: CourseDay,
  named_cause: Cause?,
) -> Loss {
  findings = booking.findings.filter(finding => finding.date == day.date)
  var is_cancelled =
    day.cancelled is not none or findings.any(finding => finding.cause is :cancellation(_))
  var date = day.date
  var first_offered = findings.filter_map(finding => finding.promised_for).min() else date
  if booking.promises.first_where(promise => promise.missed == day.date) is some(promise) {
    promised = records.make_up_days[promise.make_up_day]
    first_offered = min(first_offered, promised.date)
    if promised.cancelled is not none {
      is_cancelled = true
    } else if promise.attended == true or can_come(records, student, promised.date) {
      date = promised.date
    }
  }

  Loss {
    date,
    first_offered: if is_cancelled { min(first_offered, day.date) } else { date },
    teaches: day.module,
    requires: prerequisites(records, records.courses[booking.course], day, date),
    is_cancelled,
    named_cause,
  }
}

// Follows each cancellation on record through the prerequisites that the student ends up without.
// It takes none of the settlement's causes on trust. The losses are in date order.
fn check_causes(student: Student, losses: [Loss], outings: [Outing]) {
  var by_school = losses.filter(loss => loss.is_cancelled)
  for loss in losses {
    if not loss.is_cancelled {
      is_knock_on = loss.requires.any(due => {
        not is_met(due, student, outings)
          and by_school.any(
            other => other.teaches == due.module and other.first_offered < due.before
          )
      })

      if not is_knock_on { continue }
      by_school.push(loss)
    }

    if loss.named_cause is some(:absence(_) | :not_booked) {
      fail Breach.hides_cancellation(student.id, loss.date)
    }
  }
}

fn check_groups(season: Season, to_come: [Outing]) {
  var groups = Map<(Text, Date), Int>(), places_given = Map<Text, Int>()
  for outing in to_come {
    groups.increment((outing.guide, outing.date))
    if outing.make_up_day is some(id) { places_given.increment(id) }
  }

  for day in season.make_up_days {
    if places_given.get(day.id) is some(count) and count > day.spare_places {
      fail Breach.over_spare_places(day.id)
    }

    if day.cancelled is none and day.date > season.as_of {
      groups.get_or_insert((day.guide, day.date), 0) += day.other_students
    }
  }

  limits = Map.of(season.guides, guide => (guide.id, guide.group_limit))
  for (guide, date), size in groups {
    if size > limits[guide] { fail Breach.over_group_limit(guide, date) }
  }
}
