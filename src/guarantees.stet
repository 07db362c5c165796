// What the planner needs, and what it guarantees of the fates that it returns. These are only
// specifications. The reasons that they hold are in proofs/.
part of planner

// The fates that a lesson can have.
pub spec fn is_possible(lesson: Lesson, found: Risk?, fate: Fate) -> Bool {
  if lesson.state is :repaid_earlier { return fate is :repaid_earlier }
  if fate == delivered(lesson) { return lesson.state is not :missed }
  found is some(traced) and match fate {
    :given_up(cause) => cause == traced.cause
    :made_up(made_up) => made_up.cause == traced.cause
    :transferred(moved) => moved.cause == traced.cause
    else => false
  }
}

pub spec fn are_possible(climber: Climber, risks: [Risk?], fates: [Fate]) -> Bool {
  risks.size == climber.lessons.size
    and fates.size == climber.lessons.size
    and every at, lesson in climber.lessons { is_possible(lesson, risks[at], fates[at]) }
}

pub spec fn are_safe(climber: Climber, fates: [Fate], open_days: [MakeUpDay]) -> Bool {
  opaque
  have_prerequisites(climber, fates)
    and are_on_separate_dates(climber, fates)
    and use_open_days(climber, fates, open_days)
}

pub spec fn have_prerequisites(climber: Climber, fates: [Fate]) -> Bool {
  fates.size == climber.lessons.size and every at, lesson in climber.lessons {
    if is_to_come(lesson, fates[at]) and taken_on(lesson, fates[at]) is some(date) {
      every need in lesson.needs { is_taught(climber, fates, need.module, need.deadline(date)) }
    }
  }
}

pub spec fn are_on_separate_dates(climber: Climber, fates: [Fate]) -> Bool {
  fates.size == climber.lessons.size and every at, lesson in climber.lessons {
    every other_at, other in climber.lessons {
      if other_at != at and is_to_come(lesson, fates[at]) and is_to_come(other, fates[other_at]) {
        taken_on(lesson, fates[at]) != taken_on(other, fates[other_at])
      }
    }
  }
}

pub spec fn use_open_days(climber: Climber, fates: [Fate], open_days: [MakeUpDay]) -> Bool {
  fates.size == climber.lessons.size and every at, lesson in climber.lessons {
    if new_place(fates[at]) is some(made_up) {
      not climber.away.has(made_up.date)
        and any day in open_days { is_place_on(made_up, day, lesson) }
    }
  }
}

pub spec fn is_place_on(made_up: MadeUp, day: MakeUpDay, lesson: Lesson) -> Bool {
  made_up.make_up_day == day.id
    and made_up.date == day.date
    and made_up.guide == day.guide
    and lesson.module == day.module
    and made_up.cause is some(cause)
    and cause.offers_make_up()
}

// `are_safe` is about the days that aren't transferred, and this is about the rest.
pub spec fn are_safely_transferred(season: Season, climber: Climber, fates: [Fate]) -> Bool {
  opaque
  fates.size == climber.lessons.size and every at, fate in fates {
    if fate is :transferred(moved) {
      can_take(season, climber, fates, moved)
        and has_nothing_else_on(climber, fates, moved.date, at)
    }
  }
}

pub spec fn can_take(season: Season, climber: Climber, fates: [Fate], moved: Transferred) -> Bool {
  moved.cause.offers_transfer()
    and not climber.away.has(moved.date)
    and facts.course_named(season, moved.course) is some(running)
    and running.days.first() is some(first)
    and season.as_of < first.date <= moved.date
    and every module in running.requires { is_taught(climber, fates, module, first.date) }
}

pub spec fn has_nothing_else_on(climber: Climber, fates: [Fate], date: Date, at: Int) -> Bool {
  every other_at, other in climber.lessons {
    if other_at != at and other_at < fates.size {
      not (fates[other_at] is :transferred(moved) and moved.date == date)
        and not (is_to_come(other, fates[other_at]) and taken_on(other, fates[other_at]) == date)
    }
  }
}

// A lesson only moves along with the rest of its trip.
pub spec fn move_whole(season: Season, student: Student, fates: [Fate]) -> Bool {
  opaque
  every at, fate in fates {
    if fate is :transferred(_) {
      any given: Transfer {
        given.is_allowed(season, student) and given.trip.has_lesson(at) and given.is_shown_in(fates)
      }
    }
  }
}

pub spec fn joins(group: Group, climber: Climber, fates: [Fate]) -> Bool {
  opaque
  any at, lesson in climber.lessons { at < fates.size and puts_in(group, lesson, fates[at]) }
}

pub spec fn puts_in(group: Group, lesson: Lesson, fate: Fate) -> Bool {
  (fate == delivered(lesson) and is_expected(lesson, group))
    or (new_place(fate) is some(place) and place.guide == group.guide and place.date == group.date)
    or (fate is :transferred(moved)
      and group == Group { guide: moved.guide, date: moved.date, is_make_up_only: false })
}

pub spec fn planned_in(group: Group, climbers: [Climber], fates: [List<Fate>]) -> Int {
  range_list(0, climbers.size)
    .count(at => 0 <= at < min(climbers.size, fates.size) and joins(group, climbers[at], fates[at]))
}

pub spec fn can_be_planned(
  roster: Roster,
  offers: Offers,
  risks: [List<Risk?>],
  ranks: [List<Rank>],
) -> Bool {
  risks.size == roster.climbers.size == ranks.size
    and every at, climber in roster.climbers { ranks[at].size == climber.lessons.size }
    and every at, climber in roster.climbers { risk.are_traced(climber, risks[at]) }
    and every climber in roster.climbers { climber.has_no_clash() }
    and every day in offers.days { facts.is_on_offer(roster.catalog.source, day) }
    and offers.days.all_distinct(day => group_on(day, false))
}

pub spec fn can_be_followed(
  roster: Roster,
  offers: Offers,
  risks: [List<Risk?>],
  ranks: [List<Rank>],
  fates: [List<Fate>],
) -> Bool {
  fates.size == risks.size == ranks.size == roster.climbers.size
    and every at, climber in roster.climbers {
      are_possible(climber, risks[at], fates[at])
        and are_safe(climber, fates[at], offers.days)
        and are_safely_transferred(roster.catalog.source, climber, fates[at])
        and move_whole(roster.catalog.source, climber.student, fates[at])
        and priority.are_in_rank_order(climber, ranks[at], fates[at])
    }
}

pub spec fn overfill_no_group(roster: Roster, fates: [List<Fate>]) -> Bool {
  every group: Group {
    facts.has_room(roster.catalog.source, group, planned_in(group, roster.climbers, fates))
  }
}
