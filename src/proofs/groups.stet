// Why the planner overfills no group. A group's capacity only grows when someone leaves it, and
// make-up places and transfers together stay within that.
part of planner

spec fn stays(group: Group, climbers: [Climber], diaries: [Diary], at: Int) -> Bool {
  0 <= at < min(climbers.size, diaries.size)
    and expects(group, climbers[at].lessons)
    and diaries[at].booked.has(group.date)
}

// The students who were expected in the group, and haven't been taken off it.
spec fn staying_in(group: Group, climbers: [Climber], diaries: [Diary]) -> Int {
  opaque
  range_list(0, climbers.size).count(at => stays(group, climbers, diaries, at))
}

spec fn invents_no_room(
  before: Seating,
  after: Seating,
  offers: Offers,
  climbers: [Climber],
) -> Bool {
  every group: Group {
    if offers.limits(group) {
      after.capacity_of(offers, group) + staying_in(group, climbers, after.diaries)
        <= before.capacity_of(offers, group) + staying_in(group, climbers, before.diaries)
    }
  }
}

// Either the student keeps all their dates, or they give up this lesson's and its place is freed.
spec fn frees_at_most(
  before: Seating,
  after: Seating,
  offers: Offers,
  student: Size,
  lesson: Lesson,
) -> Bool {
  earlier = before.diaries.get(student) else return false
  diary = after.diaries.get(student) else return false
  (diary.has_dates_of(earlier) and after.has_capacity_of(before, offers))
    or (after.has_freed(lesson, before, offers) and every date: Date {
      diary.booked.has(date) == (earlier.booked.has(date) and date != lesson.date)
    })
}

proof fn decisions_invent_no_room(
  before: Seating,
  after: Seating,
  offers: Offers,
  climbers: [Climber],
  case: Case,
) {
  require case.student < climbers.size == before.diaries.size
    and after.changes_only(before, case.student)
  require case.lesson < climbers[case.student].lessons.size

  spec lesson = climbers[case.student].lessons[case.lesson]

  require lesson.state is :expected and before.diaries[case.student].booked.has(lesson.date)
  require frees_at_most(before, after, offers, case.student, lesson)

  claim invents_no_room(before, after, offers, climbers)

  others_stay(before, after, climbers, case.student)
}

proof fn readmissions_invent_no_room(
  before: Seating,
  after: Seating,
  problem: Problem,
  student: Size,
  lessons: [Lesson],
) {
  spec climbers = problem.roster.climbers

  require student < climbers.size == before.diaries.size and after.changes_only(before, student)
  require every lesson in lessons {
    climbers[student].lessons.has(lesson) and lesson.state is :expected
  }

  require after.has_room_taken_for(lessons, student, before, problem.offers)
  require every date: Date {
    after.diaries[student].booked.has(date)
      == (before.diaries[student].booked.has(date) or any lesson in lessons { lesson.date == date })
  }

  claim invents_no_room(before, after, problem.offers, climbers)

  others_stay(before, after, climbers, student)

  // The student has no other lesson on those days, so these are the only groups that they rejoin.
  prove every lesson in lessons {
    every group: Group {
      if group.date == lesson.date and expects(group, climbers[student].lessons) {
        is_expected(lesson, group)
      }
    }
  }
}

proof fn same_dates_invent_no_room(
  before: Seating,
  after: Seating,
  offers: Offers,
  climbers: [Climber],
) {
  require after.has_capacity_of(before, offers) and after.diaries.size == before.diaries.size
  require every at, diary in after.diaries { identical(diary.booked, before.diaries[at].booked) }
  claim invents_no_room(before, after, offers, climbers)
}

proof fn others_stay(before: Seating, after: Seating, climbers: [Climber], student: Size) {
  require student < climbers.size == before.diaries.size and after.changes_only(before, student)

  claim every group: Group {
    staying_in(group, climbers, after.diaries) - Int(stays(group, climbers, after.diaries, student))
      == staying_in(group, climbers, before.diaries)
        - Int(stays(group, climbers, before.diaries, student))
  } by {
    count_differs_at(
      range_list(0, climbers.size),
      student,
      at => stays(group, climbers, after.diaries, at),
      at => stays(group, climbers, before.diaries, at),
    )
  }
}

// The student is only in a group by staying in it, by a transfer, or by holding a place on its
// make-up day.
spec fn is_counted(
  climber: Climber,
  fates: [Fate],
  diary: Diary,
  places: [Place],
  offers: Offers,
) -> Bool {
  opaque
  every group: Group {
    if joins(group, climber, fates) {
      (expects(group, climber.lessons) and diary.booked.has(group.date))
        or diary.joins(group)
        or any place in places { is_offer_of(group, offers, place.offer) }
    }
  }
}

spec fn is_offer_of(group: Group, offers: Offers, offer: Int) -> Bool {
  0 <= offer < offers.days.size
    and offers.days[offer].guide == group.guide
    and offers.days[offer].date == group.date
}

spec fn has_real_capacity(seating: Seating, offers: Offers, roster: Roster) -> Bool {
  opaque
  every group: Group {
    if offers.limits(group) {
      most = expected_in(group, roster.climbers) + seating.capacity_of(offers, group)
      facts.has_room(roster.catalog.source, group, most)
    }
  }
}

proof fn first_capacity_is_real(seating: Seating, offers: Offers, roster: Roster) {
  require seating.rooms.size == offers.days.size and every offer, day in offers.days {
    seating.rooms[offer].is_really_on(day, roster.catalog.source, roster.climbers)
  }

  require every (guide, date), room in seating.trip_rooms {
    headcounts.has_room_for(room, guide, date, roster.catalog.source, roster.climbers)
  }

  require every diary in seating.diaries { diary.transfers.is_empty() }
  claim has_real_capacity(seating, offers, roster)

  prove every group: Group { transferred_into(group, seating.diaries) == 0 }
  prove every group: Group {
    facts.has_room(roster.catalog.source, group, expected_in(group, roster.climbers))
  } by {
    no_group_starts_overfull(roster, group)
  }
}

// The whole of the planner's work, from its first seating to its answer.
spec data Planning {
  roster: Roster,
  offers: Offers,
  first: Seating,
  last: Seating,
  fates: List<List<Fate>>,
}

spec fn Planning.is_sound(self) -> Bool {
  climbers = @roster.climbers
  climbers.size == @fates.size == @last.diaries.size == @last.places.size
    and @offers.days.all_distinct(day => group_on(day, false))
    and has_real_capacity(@first, @offers, @roster)
    and invents_no_room(@first, @last, @offers, climbers)
    and every at, climber in climbers {
      is_counted(climber, @fates[at], @last.diaries[at], @last.places[at], @offers)
    }
}

proof fn every_group_has_room(work: Planning) {
  require work.is_sound()
  claim every group: Group {
    facts.has_room(
      work.roster.catalog.source,
      group,
      planned_in(group, work.roster.climbers, work.fates),
    )
  } by {
    group_has_room(work, group)
  }
}

proof fn group_has_room(work: Planning, group: Group) {
  spec climbers = work.roster.climbers
  spec planned = planned_in(group, climbers, work.fates)

  require work.is_sound()

  claim facts.has_room(work.roster.catalog.source, group, planned)

  spec staying = staying_in(group, climbers, work.last.diaries)
  spec expected = expected_in(group, climbers)
  no_group_starts_overfull(work.roster, group)
  prove staying <= expected
  prove staying_in(group, climbers, work.first.diaries) <= expected
  spec transferred = transferred_into(group, work.last.diaries)
  if work.offers.led_by(group.guide, group.date) is some(offer) {
    prove every other: Int {
      if is_offer_of(group, work.offers, other) { other == offer }
    }

    prove every at, climber in climbers {
      if joins(group, climber, work.fates[at]) {
        stays(group, climbers, work.last.diaries, at)
          or work.last.diaries[at].joins(group)
          or has_place_on(work.last.places[at], offer)
      }
    }

    prove planned <= staying + transferred + seated(work.last.places, offer)
    prove seated(work.last.places, offer) <= work.last.room_in(work.offers, group)
    prove planned <= expected + work.first.capacity_of(work.offers, group)
  } else {
    prove every at, climber in climbers {
      if joins(group, climber, work.fates[at]) {
        stays(group, climbers, work.last.diaries, at) or work.last.diaries[at].joins(group)
      }
    }

    prove planned <= staying + transferred
    if group.is_make_up_only {
      prove transferred == 0
    } else {
      prove planned <= expected + work.first.capacity_of(work.offers, group)
    }
  }
}
