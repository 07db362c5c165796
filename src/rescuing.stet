// Gives each endangered day, and then each other missed module, its first turn at the places.
part of planner

fn rescue_endangered(
  edit seating: Seating,
  edit fates: List<List<Fate>>,
  offers: Offers,
  climbers: [Climber],
  cases: [Case],
  holds: Map<Case, Hold>,
) {
  proved require seating.serves_everyone(offers) and all_track(seating.diaries, climbers, fates)
  proved require every climber in climbers { climber.has_no_clash() }
  proved require are_distinct(cases)
  proved require every case in cases { case.is_waiting(seating.diaries, climbers, fates) }
  claim seating.serves_everyone(offers) and all_track(seating.diaries, climbers, fates)
  claim every at, climber in climbers { are_rescued_from(climber, old fates[at], fates[at]) }
  claim invents_no_room(old seating, seating, offers, climbers)
  claim have_same_transfers((old seating).diaries, seating.diaries)

  for step, case in cases {
    invariant seating.serves_everyone(offers) and all_track(seating.diaries, climbers, fates)
    invariant every later in step..cases.size {
      cases[later].is_waiting(seating.diaries, climbers, fates)
    }

    climber = climbers[case.student]
    if climber.lessons[case.lesson].state is :expected {
      spec before = seating
      decide(edit seating, edit fates[case.student], offers, climber, case, holds.has(case))
      proof decisions_invent_no_room(before, seating, offers, climbers, case)
    }
  }
}

fn decide(
  edit seating: Seating,
  edit fates: List<Fate>,
  offers: Offers,
  climber: Climber,
  case: Case,
  is_held: Bool,
) {
  proved require case.student < seating.diaries.size
    and case.lesson < climber.lessons.size == fates.size

  spec lesson_at = case.lesson
  spec endangered = climber.lessons[lesson_at]

  proved require seating.serves_everyone(offers)
    and tracks(seating.diaries[case.student], climber, fates)
  proved require climber.has_no_clash()
    and endangered.state is :expected
    and fates[lesson_at] is :given_up(_)
  proved require seating.diaries[case.student].booked.has(endangered.date)
  proved require not owes(seating.diaries[case.student], lesson_at)
  claim every other: Size {
    if other != lesson_at and owes(seating.diaries[case.student], other) {
      owes((old seating).diaries[case.student], other)
    }
  }

  claim seating.serves_everyone(offers) and seating.changes_only(old seating, case.student)
  claim tracks(seating.diaries[case.student], climber, fates)
  claim fates == old fates or fates == (old fates).with_item_at(lesson_at, delivered(endangered))
  claim frees_at_most(old seating, seating, offers, case.student, endangered)
  claim have_same_transfers((old seating).diaries, seating.diaries)

  spec before = seating.diaries[case.student]
  lesson = climber.lessons[case.lesson]
  if rescue(edit seating, offers, case, lesson, fates[case.lesson].offers_make_up(), is_held) {
    proof rescue_is_tracked(before, seating.diaries[case.student], climber, fates, case.lesson)
    fates[case.lesson] = delivered(lesson)
  }
}

// Tries to keep the student on an endangered lesson. Otherwise its date is freed, unless it's held,
// and the lesson itself may be made up later.
fn rescue(
  edit seating: Seating,
  offers: Offers,
  case: Case,
  lesson: Lesson,
  offers_make_up: Bool,
  is_held: Bool,
) -> Bool {
  proved require seating.serves_everyone(offers) and case.student < seating.diaries.size
  claim seating.serves_everyone(offers) and seating.changes_only(old seating, case.student)
  claim frees_at_most(old seating, seating, offers, case.student, lesson)
  claim have_same_transfers((old seating).diaries, seating.diaries)
  claim if result {
    is_after_rescue((old seating).diaries[case.student], seating.diaries[case.student], lesson)
  } else {
    is_after_loss(
      (old seating).diaries[case.student],
      seating.diaries[case.student],
      case.lesson,
      lesson,
      offers_make_up,
    )
  }

  if seating.provide(offers, case.student, lesson.needs_on(lesson.date)) {
    seating.diaries[case.student].skills.learn(lesson.module, lesson.date)
    proof same_transfers_keep_capacity(old seating, seating, offers)
    return true
  }

  proof same_transfers_keep_capacity(old seating, seating, offers)
  if not is_held { seating.withdraw(offers, case.student, lesson) }
  if offers_make_up {
    seating.diaries[case.student].allow_make_up(case.lesson, lesson)
  }

  false
}

fn share_leftovers(
  edit seating: Seating,
  fates: [List<Fate>],
  offers: Offers,
  climbers: [Climber],
  cases: [Case],
) {
  proved require seating.serves_everyone(offers) and all_track(seating.diaries, climbers, fates)
  claim seating.serves_everyone(offers) and all_track(seating.diaries, climbers, fates)
  claim invents_no_room(old seating, seating, offers, climbers)
  claim every at, diary in seating.diaries { diary.has_more_needs_than((old seating).diaries[at]) }

  for case in cases {
    invariant every at, diary in seating.diaries {
      diary.has_more_needs_than((old seating).diaries[at])
    }

    lesson = climbers[case.student].lessons[case.lesson]
    if fates[case.student][case.lesson].offers_make_up() and lesson.module is some(module) {
      _ = seating.provide(offers, case.student, [Need { module, before: none }])
    }
  }

  prove every at, diary in seating.diaries { tracks(diary, climbers[at], fates[at]) } by {
    more_needs_are_tracked((old seating).diaries[at], diary, climbers[at], fates[at])
  }

  proof same_transfers_keep_capacity(old seating, seating, offers)
}
