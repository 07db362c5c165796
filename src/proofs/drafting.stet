// Why what's proved of a student's lessons holds of their calendar too.
part of drafting

// Each stage of the work on one student's program.
spec data Work {
  calendar: Calendar,
  climber: Climber,
  risks: List<Risk?>,
  fates: List<Fate>,
  open_days: List<MakeUpDay>,
}

spec fn Work.agrees(self) -> Bool {
  @climber.student == @calendar.student
    and roster.are_dates_away(@calendar.season, @calendar.student, @climber.away)
    and risk.are_traced(@climber, @risks)
    and risk.are_promises_traced(@climber, @risks)
    and risk.are_fairly_blamed(@climber, @risks)
    and planner.are_possible(@climber, @risks, @fates)
    and planner.are_safe(@climber, @fates, @open_days)
    and planner.are_safely_transferred(@calendar.season, @climber, @fates)
    and every day in @open_days { facts.is_on_offer(@calendar.season, day) }
    and @calendar.entries.size == @climber.lessons.size
    and every at, entry in @calendar.entries {
      lesson = @climber.lessons[at]
      lesson.describes(@calendar.season, @calendar.student, entry.booked)
        and billing.shows(entry.settled, lesson.booked_for, lesson.module, @fates[at])
    }
}

spec fn are_priced(season: Season, bookings: [Booking], prices: [List<Cents>]) -> Bool {
  prices.size == bookings.size and every at, booking in bookings {
    dates = facts.days_of(season, booking).map(booked => booked.day.date)
    billing.are_prices_of(booking, dates, prices[at])
  }
}

// The days are those of the first `count` lessons.
spec fn show_fates(days: [SettledDay], lessons: [Lesson], fates: [Fate], count: Int) -> Bool {
  days.size == count <= lessons.size == fates.size and every at, day in days {
    billing.shows(day, lessons[at].booked_for, lessons[at].module, fates[at])
  }
}

proof fn history_is_kept(
  climber: Climber,
  risks: [Risk?],
  fates: [Fate],
  at: Int,
  booked: facts.BookedDay,
  day: SettledDay,
) {
  require risk.are_traced(climber, risks) and planner.are_possible(climber, risks, fates)
  require 0 <= at < fates.size and climber.lessons[at].has_history_of(booked)
  require billing.shows(day, climber.lessons[at].booked_for, climber.lessons[at].module, fates[at])
  claim rules.keeps_history_of(booked, day)
}

proof fn booking_moves_whole(
  season: Season,
  student: Student,
  at: Int,
  fates: [Fate],
  days: [SettledDay],
) {
  require planner.move_whole(season, student, fates) and 0 <= at < student.bookings.size

  spec booking = student.bookings[at]
  spec start = facts.booked_days(season, student.bookings[..at]).size

  require days.size == facts.days_of(season, booking).size and start + days.size <= fates.size
  require every day_at, day in days {
    billing.shows(day, day.date, day.module, fates[start + day_at])
  }

  claim rules.moves_whole(season, student, booking, days)

  prove every day_at in 0..days.size {
    every given: Transfer {
      if given.is_allowed(season, student) and given.trip.has_lesson(start + day_at) {
        given.trip.booking == at
      }
    }
  } by {
    // A transfer that moves one of these days can only be this booking's own.
    transfer.bookings_are_apart(season, student, given.trip, at, start + day_at)
  }
}

proof fn dates_agree(work: Work) {
  require work.agrees()
  claim every at, entry in work.calendar.entries {
    if work.fates[at] is :transferred(moved) {
      entry.settled.outcome == :transferred(moved)
    } else {
      entry.settled.outcome is not :transferred(_)
        and entry.climbed_on() == taken_on(work.climber.lessons[at], work.fates[at])
    }
  }

  claim every at, entry in work.calendar.entries {
    (work.calendar.to_come(entry) is not none)
      == (is_to_come(work.climber.lessons[at], work.fates[at]) or work.fates[at] is :transferred(_))
  }

  prove planner.use_open_days(work.climber, work.fates, work.open_days)
}

proof fn prerequisites_are_kept(work: Work) {
  require work.agrees()
  claim work.calendar.keeps_prerequisites()
  claim work.calendar.has_one_place_per_date()

  dates_agree(work)
  prove planner.are_on_separate_dates(work.climber, work.fates)
  prove every module: Text {
    every deadline: Date {
      if is_taught(work.climber, work.fates, module, deadline) {
        work.calendar.has_before(module, deadline)
      }
    }
  }
}

proof fn places_are_real(work: Work) {
  require work.agrees()
  claim work.calendar.has_only_real_places()

  prove planner.use_open_days(work.climber, work.fates, work.open_days)
}

proof fn right_days_are_made_up(work: Work, prices: [Cents], ranks: [Rank]) {
  spec entries = work.calendar.entries

  require work.agrees() and prices.size == entries.size
  require every at, entry in entries { entry.settled.price_cents == prices[at] }
  require priority.are_ranks_of(work.climber.lessons, work.risks, prices, ranks)
  require priority.are_in_rank_order(work.climber, ranks, work.fates)

  claim work.calendar.makes_up_the_right_days()

  prove every module: Text {
    every deadline: Date {
      if work.calendar.has_before(module, deadline) {
        is_taught(work.climber, work.fates, module, deadline)
      }
    }
  }

  prove every at, entry in entries {
    ranks[at].booked_for == entry.booked.day.date
      and if entry.settled.cause() is not none { entry.penalty() == -ranks[at].minus_penalty }
  }

  prove every at, entry in entries {
    every other_at, other in entries {
      if work.calendar.could_take_place_of(other, entry) {
        priority.could_replace(work.climber, work.fates, other_at, at)
      }
    }
  }
}

proof fn tracks_agree(work: Work, at: Int) {
  spec entries = work.calendar.entries

  require work.agrees() and 0 <= at < entries.size

  spec date = work.climber.lessons[at].date

  claim work.calendar.is_on_track(entries[at])
    == risk.is_on_track(work.climber, work.climber.lessons[at])

  decreases facts.ordinal(date)

  prove every earlier, lesson in work.climber.lessons {
    if lesson.date < date {
      work.calendar.is_on_track(entries[earlier]) == risk.is_on_track(work.climber, lesson)
    }
  } by {
    tracks_agree(work, earlier)
  }

  prove every module: Text {
    every deadline: Date {
      if deadline <= date {
        work.calendar.is_on_track_for(module, deadline)
          == risk.is_on_track_for(work.climber, module, deadline)
      }
    }
  }
}

proof fn unaffected_days_are_spared(work: Work) {
  require work.agrees()
  claim work.calendar.spares_unaffected_days()

  prove every at, entry in work.calendar.entries {
    work.calendar.is_on_track(entry) == risk.is_on_track(work.climber, work.climber.lessons[at])
  } by {
    tracks_agree(work, at)
  }
}

proof fn days_in_reach_are_kept(work: Work) {
  require work.agrees() and planner.strand_nothing(work.climber, work.fates)
  claim work.calendar.keeps_days_that_are_in_reach()

  prove every module: Text {
    every deadline: Date {
      if work.calendar.has_before(module, deadline) {
        is_taught(work.climber, work.fates, module, deadline)
      }
    }
  }
}

spec fn has_planned_groups(
  season: Season,
  climber: Climber,
  fates: [Fate],
  program: Program,
) -> Bool {
  opaque
  every group: Group {
    rules.is_in(group, season, climber.student, program) == planner.joins(group, climber, fates)
  }
}

proof fn groups_agree(work: Work) {
  require work.agrees()
  claim every group: Group {
    every at, entry in work.calendar.entries {
      work.calendar.puts_in(group, entry)
        == planner.puts_in(group, work.climber.lessons[at], work.fates[at])
    }
  }

  dates_agree(work)
}

proof fn headcounts_agree(
  group: Group,
  season: Season,
  climbers: [Climber],
  fates: [List<Fate>],
  programs: [Program],
) {
  require season.students.size == climbers.size == fates.size == programs.size
  require every at, climber in climbers {
    climber.student == season.students[at]
      and has_planned_groups(season, climber, fates[at], programs[at])
  }

  claim rules.headcount(group, season, programs) == planner.planned_in(group, climbers, fates)
}

proof fn dates_due_agree(work: Work, at: Int) {
  require work.agrees() and 0 <= at < work.calendar.entries.size
  claim risk.dates_due(work.climber.lessons[at])
    == work.calendar.entries[at].booked.dates_due(work.calendar.season, work.calendar.student)
}

proof fn safe_lessons_are_climbed(work: Work) {
  require work.agrees()
  claim every at, entry in work.calendar.entries {
    if work.risks[at] is none { entry.climbed_on() == work.climber.lessons[at].date }
  }
}

spec fn Work.blames_school(self, excused: Climber, at: Int) -> Bool {
  0 <= at < min(excused.lessons.size, @risks.size)
    and risk.blames_school(excused.lessons[at], @risks[at])
}

// One link of a chain: the lesson at `earlier` should have met a need of the one at `at`.
proof fn blame_is_passed_on(
  work: Work,
  excused: Climber,
  at: Int,
  date: Date,
  need: Need,
  earlier: Int,
) {
  spec entries = work.calendar.entries

  require work.agrees() and 0 <= at < entries.size and 0 <= earlier < entries.size
  require risk.has_every_excuse(work.climber, excused, work.risks)

  spec deadline = rules.deadline_of(need, date)

  require entries[at].booked.dates_due(work.calendar.season, work.calendar.student).has(date)
  require work.climber.lessons[at].needs.has(need)
  require not work.calendar.has_before(need.module, deadline)
  require work.calendar.should_have_taught(entries[earlier].booked, need.module, deadline)
  require work.blames_school(excused, earlier)

  claim work.blames_school(excused, at)

  safe_lessons_are_climbed(work)
  prove not risk.is_safely_taught(excused, work.risks, need.module, deadline)
  prove risk.takes_away(excused.lessons[earlier], work.risks[earlier], need.module, deadline)
  dates_due_agree(work, at)
  risk.gaps_are_blamed(excused, work.risks, at, date, need)
}

proof fn chains_are_traced(work: Work, excused: Climber, at: Int, links: Int) {
  spec calendar = work.calendar

  require work.agrees() and 0 <= at < calendar.entries.size
  require risk.has_every_excuse(work.climber, excused, work.risks)
  require calendar.is_hit_by_cancellation(calendar.entries[at], links)

  claim work.blames_school(excused, at)

  decreases links

  if not calendar.entries[at].booked.is_cancelled(calendar.season) {
    spec lesson = work.climber.lessons[at]
    prove every date in calendar.entries[at].booked.dates_due(calendar.season, calendar.student) {
      every need in lesson.needs {
        every earlier, entry in calendar.entries {
          if not calendar.has_before(need.module, rules.deadline_of(need, date))
              and calendar.should_have_taught(
                entry.booked,
                need.module,
                rules.deadline_of(need, date),
              )
              and calendar.is_hit_by_cancellation(entry, links - 1) {
            work.blames_school(excused, at)
          }
        }
      }
    } by {
      chains_are_traced(work, excused, earlier, links - 1)
      blame_is_passed_on(work, excused, at, date, need, earlier)
    }
  }
}

proof fn cancellations_are_blamed(work: Work) {
  require work.agrees()
  claim work.calendar.blames_cancellations()

  prove every excused: Climber {
    if risk.has_every_excuse(work.climber, excused, work.risks) {
      work.calendar.blames_cancellations()
    }
  } by {
    prove every at, entry in work.calendar.entries {
      every links: Size {
        if work.calendar.is_hit_by_cancellation(entry, links) { work.blames_school(excused, at) }
      }
    } by {
      chains_are_traced(work, excused, at, links)
    }
  }
}

proof fn chains_are_on_record(work: Work, at: Int, policy: CancellationPolicy, links: Int) {
  spec calendar = work.calendar

  require work.agrees() and 0 <= at < calendar.entries.size
  require risk.leads_back_to(work.climber, work.climber.lessons[at], :cancellation(policy), links)

  claim calendar.leads_back_to(calendar.entries[at], policy.cause, links)

  decreases links

  if links > 0 {
    dates_due_agree(work, at)
    prove every earlier, lesson in work.climber.lessons {
      if risk.leads_back_to(work.climber, lesson, :cancellation(policy), links - 1) {
        calendar.leads_back_to(calendar.entries[earlier], policy.cause, links - 1)
      }
    } by {
      chains_are_on_record(work, earlier, policy, links - 1)
    }

    prove every other_at, entry in calendar.entries {
      calendar.is_on_track(entry) == risk.is_on_track(work.climber, work.climber.lessons[other_at])
    } by {
      tracks_agree(work, other_at)
    }

    prove every module: Text {
      every deadline: Date {
        if calendar.is_on_track_for(module, deadline) {
          risk.is_on_track_for(work.climber, module, deadline)
        }
      }
    }
  }
}

proof fn no_other_cancellation_is_blamed(work: Work) {
  require work.agrees()
  claim work.calendar.blames_no_other_cancellation()

  prove every at, entry in work.calendar.entries {
    every policy: CancellationPolicy {
      every chain: Chain {
        if risk.leads_back_to(
          work.climber,
          work.climber.lessons[at],
          :cancellation(policy),
          chain.links,
        ) {
          work.calendar.leads_back_to(entry, policy.cause, chain.links)
        }
      }
    }
  } by {
    chains_are_on_record(work, at, policy, chain.links)
  }
}

proof fn policies_are_true(work: Work) {
  require work.agrees()
  claim work.calendar.applies_true_policies()
}
