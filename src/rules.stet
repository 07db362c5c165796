// The rules of NOTES.md that tie a settlement to its season. Those about money alone are in
// billing.stet.
import time { Date }
import ./billing
import ./facts { BookedDay, Chain, Group }
import ./money
import ./season { Booking, Course, Season, Student }
import ./settlement { MadeUp, Program, SettledBooking, SettledDay, Settlement, Transferred }
import ./skills { Need }

pub spec fn are_kept(season: Season, settled: Settlement) -> Bool {
  settled.programs.size == season.students.size
    and every at, student in season.students { are_kept_for(season, student, settled.programs[at]) }
    and money.adds_up(settled.total, settled.programs.map(program => program.total))
    // No guide is over their group limit, and no make-up day is over its spare places.
    and every group: Group {
      facts.has_room(season, group, headcount(group, season, settled.programs))
    }
}

pub spec fn are_kept_for(season: Season, student: Student, program: Program) -> Bool {
  opaque
  calendar = calendar_of(season, student, program)
  is_fair_to(season, student, program)
    and move_whole(season, student, student.bookings, program.bookings)
    and calendar.keeps_prerequisites()
    and calendar.has_one_place_per_date()
    and calendar.has_only_real_places()
    and calendar.makes_up_the_right_days()
    and calendar.spares_unaffected_days()
    and calendar.keeps_days_that_are_in_reach()
    and calendar.blames_cancellations()
    and calendar.blames_no_other_cancellation()
    and calendar.applies_true_policies()
}

// The money in a student's program follows the rules, for what they paid and were repaid.
pub spec fn is_fair_to(season: Season, student: Student, program: Program) -> Bool {
  program.student == student.id
    and are_fair(season, student.bookings, program.bookings)
    and money.adds_up(program.total, program.bookings.map(booking => booking.total))
}

pub spec fn are_fair(season: Season, bookings: [Booking], settled: [SettledBooking]) -> Bool {
  settled.size == bookings.size and every at, booking in bookings {
    billing.is_fair(booking, facts.minimum_of(season, booking), settled[at])
      and keeps_history(season, booking, settled[at])
  }
}

// A booking has its course's days, and what has been delivered or repaid stays that way.
pub spec fn keeps_history(season: Season, booking: Booking, settled: SettledBooking) -> Bool {
  days = facts.days_of(season, booking)
  settled.course == booking.course
    and settled.days.size == days.size
    and every at, booked in days { keeps_history_of(booked, settled.days[at]) }
}

pub spec fn keeps_history_of(booked: BookedDay, day: SettledDay) -> Bool {
  day.date == booked.day.date
    and day.module == booked.day.module
    and (day.outcome is :attended) == booked.was_attended()
    and (day.outcome is :repaid_earlier) == booked.was_repaid()
    and if booked.was_made_up() { day.outcome is :made_up(made_up) and made_up.cause is none }
}

pub spec fn move_whole(
  season: Season,
  student: Student,
  bookings: [Booking],
  settled: [SettledBooking],
) -> Bool {
  settled.size == bookings.size
    and every at, booking in bookings { moves_whole(season, student, booking, settled[at].days) }
}

// If any day of my trip is transferred, they all are, to one later running. So none is repaid, now
// or earlier.
pub spec fn moves_whole(
  season: Season,
  student: Student,
  booking: Booking,
  days: [SettledDay],
) -> Bool {
  opaque
  every day in days {
    if day.outcome is :transferred(moved) {
      facts.course_named(season, booking.course) is some(trip)
        and facts.course_named(season, moved.course) is some(running)
        and facts.is_later_running(season, student, trip, running)
        and pair_up(days, running)
    }
  }
}

pub spec fn pair_up(days: [SettledDay], running: Course) -> Bool {
  days.size == running.days.size and every at, new in running.days {
    days[at].outcome is :transferred(moved)
      and moved.course == running.id
      and moved.date == new.date
      and moved.guide == new.guide
  }
}

// All of a student's booked days, each beside what their revised program makes of it.
pub spec data Calendar { season: Season, student: Student, entries: List<Entry> }

pub spec data Entry { booked: BookedDay, settled: SettledDay }

pub spec fn settled_days(bookings: [SettledBooking]) -> [SettledDay] {
  bookings.flat_map(booking => booking.days)
}

// By `keeps_history`, the two lists are the same size.
pub spec fn calendar_of(season: Season, student: Student, program: Program) -> Calendar {
  booked = facts.booked_days(season, student.bookings)
  settled = settled_days(program.bookings)
  entries = List.filled_by(min(booked.size, settled.size), at => Entry {
    booked: booked[at],
    settled: settled[at],
  })

  Calendar { season, student, entries }
}

pub spec fn Entry.climbed_on(self) -> Date? {
  match @settled.outcome {
    :attended | :going_ahead => @booked.day.date
    :made_up(made_up) => made_up.date
    :transferred(moved) => moved.date
    :repaid(_) | :repaid_earlier => none
  }
}

pub spec fn Calendar.needs_of(self, entry: Entry) -> [Need] {
  facts.needs_of(@season, entry.booked.course, entry.booked.day)
}

pub spec fn deadline_of(need: Need, date: Date) -> Date {
  if need.before is some(start) and start < date { start } else { date }
}

// Only a trip is transferred, so such a day never counts as a lesson.
pub spec fn Calendar.has_before(self, module: Text, deadline: Date) -> Bool {
  @student.has.has(module) or any entry in @entries {
    entry.booked.day.module == module
      and entry.settled.outcome is not :transferred(_)
      and entry.climbed_on() is some(date)
      and date < deadline
  }
}

pub spec fn Calendar.to_come(self, entry: Entry) -> Date? {
  if entry.climbed_on() is some(date) and date > @season.as_of { date } else { none }
}

// I'm never put on a trip or a lesson before I have its prerequisites.
pub spec fn Calendar.keeps_prerequisites(self) -> Bool {
  every entry in @entries {
    if entry.settled.outcome is :transferred(moved) {
      @is_ready_for(moved)
    } else if @to_come(entry) is some(date) {
      every need in @needs_of(entry) { @has_before(need.module, deadline_of(need, date)) }
    }
  }
}

pub spec fn Calendar.is_ready_for(self, moved: Transferred) -> Bool {
  facts.course_named(@season, moved.course) is some(running)
    and running.days.first() is some(first)
    and first.date <= moved.date
    and every module in running.requires { @has_before(module, first.date) }
}

pub spec fn Calendar.has_one_place_per_date(self) -> Bool {
  every at, entry in @entries {
    every other_at, other in @entries {
      other_at == at or @to_come(entry) is none or @to_come(entry) != @to_come(other)
    }
  }
}

// Each day to come is running, and I can come to it. A make-up day teaches the module that I
// missed, and either its cause's policy offers one or I was promised it. A transfer is one that its
// cause's policy offers.
pub spec fn Calendar.has_only_real_places(self) -> Bool {
  every entry in @entries {
    match entry.settled.outcome {
      :going_ahead => entry.booked.can_go_ahead(@season)
      :made_up(made_up) => @is_real_place(entry.booked, made_up)
      :transferred(moved) => moved.date > @season.as_of
        and not facts.is_away(@season, @student, moved.date)
        and match moved.cause {
          :cancellation(policy) => policy.offers_transfer
          :absence(policy) => policy.offers_transfer
          :not_booked => false
        }
      else => true
    }
  }
}

pub spec fn Calendar.is_real_place(self, booked: BookedDay, made_up: MadeUp) -> Bool {
  day = facts.make_up_day_named(@season, made_up.make_up_day) else return false
  if made_up.date != day.date or made_up.guide != day.guide { return false }
  if booked.was_made_up() { return booked.promised_day(@season) == day }
  facts.is_on_offer(@season, day)
    and booked.day.module == day.module
    and not facts.is_away(@season, @student, day.date)
    and match made_up.cause {
      some(:cancellation(policy)) => policy.offers_make_up
      some(:absence(policy)) => policy.offers_make_up
      some(:not_booked) => false
      none => booked.promised_day(@season) == day
    }
}

// Of the days that a new make-up day could stand for, it goes to the one with the largest penalty,
// then to the earliest, and then to that of the booking that's listed first.
pub spec fn Calendar.makes_up_the_right_days(self) -> Bool {
  every at, entry in @entries {
    every other_at, other in @entries {
      if @could_take_place_of(other, entry) {
        entry.penalty() >= other.penalty()
          and if entry.penalty() == other.penalty() {
            entry.booked.day.date < other.booked.day.date
              or (entry.booked.day.date == other.booked.day.date and at < other_at)
          }
      }
    }
  }
}

pub spec fn Calendar.could_take_place_of(self, other: Entry, entry: Entry) -> Bool {
  entry.settled.outcome is :made_up(made_up)
    and made_up.cause is not none
    and other.settled.outcome is :repaid(repaid)
    and repaid.cause.offers_make_up()
    and other.booked.day.module == entry.booked.day.module
    and every need in @needs_of(other) { @has_before(need.module, deadline_of(need, made_up.date)) }
}

// What its cause's policy and its course's minimum would keep of its price.
pub spec fn Entry.penalty(self) -> Int {
  if @settled.cause() is some(:absence(policy)) {
    money.penalty_due(@settled.price_cents, @booked.minimum(), policy.penalty_percent)
  } else {
    0
  }
}

// I'm not taken off a day that's running, if I can come and am on track for its prerequisites.
// Without this, repaying every day would keep all the other rules.
pub spec fn Calendar.spares_unaffected_days(self) -> Bool {
  every entry in @entries {
    if entry.booked.can_go_ahead(@season) and @is_on_track(entry) {
      entry.settled.outcome is :going_ahead
    }
  }
}

// I never lose a day or a promised place for lack of modules that I'll have in time.
pub spec fn Calendar.keeps_days_that_are_in_reach(self) -> Bool {
  every entry in @entries {
    date = entry.booked.due_on(@season, @student)
    if entry.booked.is_expected(@season, @student)
        and every need in @needs_of(entry) { @has_before(need.module, deadline_of(need, date)) } {
      match entry.settled.outcome {
        :going_ahead => true
        :made_up(made_up) => made_up.cause is none or entry.booked.promise() is none
        else => false
      }
    }
  }
}

// By the records alone, I've taken this day, or I can take it with no new make-up day.
pub spec fn Calendar.is_on_track(self, entry: Entry) -> Bool {
  decreases (facts.ordinal(entry.booked.due_on(@season, @student)), 1)

  date = entry.booked.due_on(@season, @student)
  entry.booked.was_taken()
    or (entry.booked.is_expected(@season, @student)
      and every need in @needs_of(entry) { @is_on_track_for(need.module, deadline_of(need, date)) })
}

pub spec fn Calendar.is_on_track_for(self, module: Text, deadline: Date) -> Bool {
  decreases (facts.ordinal(deadline), 0)

  @student.has.has(module) or any entry in @entries {
    entry.booked.day.module == module
      and entry.booked.due_on(@season, @student) < deadline
      and @is_on_track(entry)
  }
}

pub spec fn Calendar.puts_in(self, group: Group, entry: Entry) -> Bool {
  @to_come(entry) == group.date and match entry.settled.outcome {
    :made_up(made_up) => made_up.guide == group.guide
    :transferred(moved) => moved.guide == group.guide and not group.is_make_up_only
    else => entry.booked.day.guide == group.guide and not group.is_make_up_only
  }
}

pub spec fn is_in(group: Group, season: Season, student: Student, program: Program) -> Bool {
  opaque
  calendar = calendar_of(season, student, program)
  any entry in calendar.entries { calendar.puts_in(group, entry) }
}

pub spec fn headcount(group: Group, season: Season, programs: [Program]) -> Int {
  range_list(0, programs.size).count(at => {
    0 <= at < min(programs.size, season.students.size)
      and is_in(group, season, season.students[at], programs[at])
  })
}

// Whether a chain of at most `links` missing prerequisites leads from this day back to a
// cancellation. It looks at none of the causes that the settlement names.
pub spec fn Calendar.is_hit_by_cancellation(self, entry: Entry, links: Int) -> Bool {
  decreases links

  if entry.booked.is_cancelled(@season) { return true }
  links > 0 and any date in entry.booked.dates_due(@season, @student) {
    any need in @needs_of(entry) {
      deadline = deadline_of(need, date)
      not @has_before(need.module, deadline) and any earlier in @entries {
        @should_have_taught(earlier.booked, need.module, deadline)
          and @is_hit_by_cancellation(earlier, links - 1)
      }
    }
  }
}

pub spec fn Calendar.should_have_taught(
  self,
  booked: BookedDay,
  module: Text,
  deadline: Date,
) -> Bool {
  booked.day.module == module
    and not booked.is_added_after_full_repayment()
    and if booked.is_cancelled(@season) {
      booked.was_offered_before(@season, deadline)
    } else {
      booked.day.date < deadline or booked.due_on(@season, @student) < deadline
    }
}

// A day that I lose through a cancellation, however far back that was, is put down to one, and
// costs me no penalty.
pub spec fn Calendar.blames_cancellations(self) -> Bool {
  every entry in @entries {
    every links: Size {
      if @is_hit_by_cancellation(entry, links) and entry.settled.cause() is some(cause) {
        cause is :cancellation(_) and entry.settled.repayment().penalty_cents == 0
      }
    }
  }
}

// Whether a chain of at most `links` prerequisites leads from this day back to a cancellation with
// this cause. At each link I wasn't on track for a module, and the day before was to teach it in
// time.
pub spec fn Calendar.leads_back_to(self, entry: Entry, cause: Text, links: Int) -> Bool {
  decreases links

  if entry.booked.is_cancelled_by(@season, cause) { return true }
  links > 0 and any date in entry.booked.dates_due(@season, @student) {
    any need in @needs_of(entry) {
      deadline = deadline_of(need, date)
      not @is_on_track_for(need.module, deadline) and any earlier in @entries {
        earlier.booked.day.module == need.module
          and not earlier.booked.is_added_after_full_repayment()
          and earlier.booked.was_offered_before(@season, deadline)
          and @leads_back_to(earlier, cause, links - 1)
      }
    }
  }
}

// A day is only put down to a cancellation that had a part in its loss.
pub spec fn Calendar.blames_no_other_cancellation(self) -> Bool {
  every entry in @entries {
    if entry.settled.cause() is some(:cancellation(policy)) {
      any chain: Chain { @leads_back_to(entry, policy.cause, chain.links) }
    }
  }
}

// Each policy that's applied is the season's, and a cancelled day gets that of its own cause.
pub spec fn Calendar.applies_true_policies(self) -> Bool {
  every entry in @entries {
    if entry.settled.cause() is some(cause) {
      facts.has_policy(@season, cause)
        and if entry.booked.day.cancelled is some(id) {
          cause is :cancellation(policy) and policy.cause == id
        }
    }
  }
}
