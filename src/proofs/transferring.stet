// Why each transfer is safe, and harms none of the student's other days.
part of planner

// Each transfer is of a trip that's still lost, and has its dates to itself.
spec fn may_transfer(season: Season, diary: Diary, climber: Climber, fates: [Fate]) -> Bool {
  opaque
  has_real_transfers(season, diary, climber)
    and every given in diary.transfers { given.trip.is_wholly_lost(fates) }
}

spec fn has_real_transfers(season: Season, diary: Diary, climber: Climber) -> Bool {
  every given in diary.transfers {
    given.is_allowed(season, climber.student) and every day in given.running.days {
      not diary.booked.has(day.date)
        and not diary.away.has(day.date)
        and every other in diary.transfers { other == given or not other.is_on(day.date) }
    }
  }
}

spec fn have_same_transfers(before: [Diary], after: [Diary]) -> Bool {
  after.size == before.size and every at, diary in after { diary.transfers == before[at].transfers }
}

spec fn LostTrip.is_in(self, roster: Roster) -> Bool {
  @student < roster.climbers.size
    and @trip.is_booked_by(roster.catalog.source, roster.climbers[@student].student)
}

proof fn deadlines_stay_consistent(before: Sharing, after: Seating, problem: Problem) {
  require before.is_consistent(problem) and after.serves_everyone(problem.offers)
  require after.diaries.size == before.seating.diaries.size
  require every at, diary in after.diaries { diary.keeps_deadlines_of(before.seating.diaries[at]) }
  claim Sharing { ..before, seating: after }.is_consistent(problem)
}

proof fn withdrawals_stay_consistent(
  before: Sharing,
  after: Seating,
  problem: Problem,
  case: Case,
) {
  require before.is_consistent(problem) and case.student < before.fates.size

  spec climber = problem.roster.climbers[case.student]
  spec fates = before.fates[case.student]

  require case.lesson < min(climber.lessons.size, fates.size)
  require has_lost_place(climber.lessons[case.lesson], fates[case.lesson])
  require after.places == before.seating.places and after.changes_only(before.seating, case.student)

  spec diary = after.diaries[case.student]

  require diary.is_freed_from(
    before.seating.diaries[case.student],
    climber.lessons[case.lesson].date,
  )

  claim Sharing { ..before, seating: after }.is_consistent(problem)

  prove tracks(diary, climber, fates)
  prove may_transfer(problem.roster.catalog.source, diary, climber, fates)
  prove diary.allows(problem.offers, after.places[case.student])
}

proof fn another_transfer_fits(
  season: Season,
  before: Diary,
  after: Diary,
  wanted: Transfer,
  climber: Climber,
  fates: [Fate],
) {
  require may_transfer(season, before, climber, fates)
  require wanted.is_allowed(season, climber.student) and wanted.trip.is_wholly_lost(fates)
  require every day in wanted.running.days { before.is_free_on(day.date) }
  require identical(after, Diary { ..before, transfers: after.transfers })
  require after.transfers == before.transfers + [wanted]
  claim may_transfer(season, after, climber, fates)
}

proof fn transfers_change_nothing_else(
  before: Sharing,
  after: Seating,
  problem: Problem,
  student: Size,
) {
  require before.is_consistent(problem) and student < before.fates.size
  require after.serves_everyone(problem.offers) and after.changes_only(before.seating, student)
  require after.has_capacity_of(before.seating, problem.offers)

  spec diary = after.diaries[student]
  spec climber = problem.roster.climbers[student]

  require identical(diary, Diary { ..before.seating.diaries[student], transfers: diary.transfers })
  require may_transfer(problem.roster.catalog.source, diary, climber, before.fates[student])

  claim Sharing { ..before, seating: after }.follows_from(before, problem)

  prove tracks(diary, climber, before.fates[student])
  same_dates_invent_no_room(before.seating, after, problem.offers, problem.roster.climbers)
}

spec fn are_transferred(before: [Fate], after: [Fate], transfers: [Transfer]) -> Bool {
  after.size == before.size and every at, fate in after {
    if transfer_of(transfers, at) is some(given) {
      given.running.days.get(at - given.trip.first_lesson) is some(day)
        and before[at] is :given_up(cause)
        and fate == :transferred(Transferred {
          course: given.running.id,
          date: day.date,
          guide: day.guide,
          cause,
        })
    } else {
      fate == before[at]
    }
  }
}

// One student's side of the planner, just before and after their transfers are written into fates.
spec data Moving {
  season: Season,
  climber: Climber,
  diary: Diary,
  places: List<Place>,
  offers: Offers,
  before: List<Fate>,
  after: List<Fate>,
}

spec fn Moving.is_sound(self) -> Bool {
  @before.size == @climber.lessons.size
    and are_transferred(@before, @after, @diary.transfers)
    and has_real_transfers(@season, @diary, @climber)
    and every fate in @before { fate is not :transferred(_) }
    and every given in @diary.transfers {
      given.trip.first_lesson + given.trip.course.days.size <= @before.size
    }
}

proof fn other_days_are_kept(step: Moving) {
  require step.is_sound()
  claim every at, fate in step.after {
    fate == step.before[at]
      or (fate is :transferred(moved) and step.before[at] == :given_up(moved.cause))
  }

  claim every module: Text {
    every deadline: Date {
      is_taught(step.climber, step.after, module, deadline)
        == is_taught(step.climber, step.before, module, deadline)
    }
  }
}

proof fn other_days_are_unharmed(step: Moving, ranks: [Rank]) {
  require step.is_sound() and are_safe(step.climber, step.before, step.offers.days)
  require priority.are_in_rank_order(step.climber, ranks, step.before)
  claim are_safe(step.climber, step.after, step.offers.days)
  claim priority.are_in_rank_order(step.climber, ranks, step.after)
  claim every risks: List<Risk?> {
    if are_possible(step.climber, risks, step.before) {
      are_possible(step.climber, risks, step.after)
    }
  }

  other_days_are_kept(step)
}

proof fn other_days_keep_clear(step: Moving, at: Int) {
  require step.is_sound()
    and 0 <= at < step.before.size
    and step.diary.allows(step.offers, step.places)
  require is_counted(
    step.climber,
    step.before,
    Diary { ..step.diary, transfers: [] },
    step.places,
    step.offers,
  )

  spec lesson = step.climber.lessons[at]
  spec fate = step.before[at]

  claim if is_to_come(lesson, fate) and taken_on(lesson, fate) is some(date) {
    every given in step.diary.transfers { not given.is_on(date) }
  }

  if is_to_come(lesson, fate) and taken_on(lesson, fate) is some(date) {
    spec group = Group {
      guide: new_place(fate)?.guide else lesson.guide,
      date,
      is_make_up_only: false,
    }

    prove joins(group, step.climber, step.before)
  }
}

proof fn transfers_are_safe(step: Moving) {
  require step.is_sound() and step.diary.allows(step.offers, step.places)
  require identical(step.diary.away, step.climber.away)
  require is_counted(
    step.climber,
    step.before,
    Diary { ..step.diary, transfers: [] },
    step.places,
    step.offers,
  )
  require teaches_what_is_known(step.climber, step.before, step.diary, step.places)
  require every fate in step.after {
    if fate is :transferred(moved) { moved.cause.offers_transfer() }
  }

  claim are_safely_transferred(step.season, step.climber, step.after)

  other_days_are_kept(step)
  prove every fate in step.after {
    if fate is :transferred(moved) { can_take(step.season, step.climber, step.after, moved) }
  }

  prove every at, lesson in step.climber.lessons {
    if is_to_come(lesson, step.before[at]) and taken_on(lesson, step.before[at]) is some(date) {
      every given in step.diary.transfers { not given.is_on(date) }
    }
  } by {
    other_days_keep_clear(step, at)
  }

  prove every at, fate in step.after {
    if fate is :transferred(moved) {
      has_nothing_else_on(step.climber, step.after, moved.date, at)
    }
  }
}

proof fn transfers_are_counted(step: Moving) {
  require step.is_sound()
  require is_counted(
    step.climber,
    step.before,
    Diary { ..step.diary, transfers: [] },
    step.places,
    step.offers,
  )
  claim is_counted(step.climber, step.after, step.diary, step.places, step.offers)
}

proof fn trip_moves_whole(step: Moving, at: Size, given: Transfer) {
  require step.is_sound() and transfer_of(step.diary.transfers, at) == given
  claim given.is_shown_in(step.after)

  prove every other in step.diary.transfers {
    every lesson: Size {
      if given.trip.has_lesson(lesson) and other.trip.has_lesson(lesson) {
        other.trip == given.trip
      }
    }
  } by {
    bookings_are_apart(step.season, step.climber.student, other.trip, given.trip.booking, lesson)
  }
}

proof fn trips_move_whole(step: Moving) {
  require step.is_sound()
  claim move_whole(step.season, step.climber.student, step.after)

  prove every at in 0..step.after.size {
    every given in step.diary.transfers {
      if transfer_of(step.diary.transfers, at) == given { given.is_shown_in(step.after) }
    }
  } by {
    trip_moves_whole(step, at, given)
  }
}
