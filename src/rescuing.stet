// Gives each endangered day, and then each other missed module, its first turn at the places.
part of planner

// Each endangered day is rescued or given up, and the most urgent has first call on the places.
fn Sharing.rescue_endangered(edit self, problem: Problem, holds: Map<Case, Hold>) {
  spec climbers = problem.roster.climbers

  proved require @is_consistent(problem)
  proved require every diary in @seating.diaries { diary.transfers.is_empty() }
  proved require every case in problem.cases { case.is_waiting(@seating.diaries, climbers, @fates) }
  claim @follows_from(old self, problem)
  claim are_all_rescued_from(climbers, old @fates, @fates)
  claim have_same_transfers((old self).seating.diaries, @seating.diaries)

  for step, case in problem.cases {
    invariant @seating.serves_everyone(problem.offers)
      and all_track(@seating.diaries, climbers, @fates)
    invariant every later in step..problem.cases.size {
      problem.cases[later].is_waiting(@seating.diaries, climbers, @fates)
    }

    if problem.lesson_of(case).state is :expected {
      spec before = @seating
      decide(edit @seating, edit @fates[case.student], problem, case, holds.has(case))
      proof decisions_invent_no_room(before, @seating, problem.offers, climbers, case)
    }
  }
}

fn decide(
  edit seating: Seating,
  edit fates: List<Fate>,
  problem: Problem,
  case: Case,
  is_held: Bool,
) {
  proved require case.student < seating.diaries.size == problem.roster.climbers.size

  spec offers = problem.offers
  spec climber = problem.roster.climbers[case.student]

  proved require case.lesson < climber.lessons.size == fates.size

  spec lesson_at = case.lesson
  spec endangered = climber.lessons[lesson_at]

  proved require seating.serves_everyone(offers)
    and tracks(seating.diaries[case.student], climber, fates)
  proved require climber.has_no_clash()
    and endangered.state is :expected
    and fates[lesson_at] is :given_up(_)
  proved require seating.diaries[case.student].booked.has(endangered.date)
  proved require not owes(seating.diaries[case.student], lesson_at)
  claim every other: Size {
    if other != lesson_at and owes(seating.diaries[case.student], other) {
      owes((old seating).diaries[case.student], other)
    }
  }

  claim seating.serves_everyone(offers) and seating.changes_only(old seating, case.student)
  claim tracks(seating.diaries[case.student], climber, fates)
  claim fates == old fates or fates == (old fates).with_item_at(lesson_at, delivered(endangered))
  claim frees_at_most(old seating, seating, offers, case.student, endangered)
  claim have_same_transfers((old seating).diaries, seating.diaries)

  spec before = seating.diaries[case.student]
  lesson = problem.lesson_of(case)
  if rescue(edit seating, problem, case, lesson, fates[case.lesson].offers_make_up(), is_held) {
    proof rescue_is_tracked(before, seating.diaries[case.student], climber, fates, case.lesson)
    fates[case.lesson] = delivered(lesson)
  }
}

// Tries to keep the student on an endangered lesson. Otherwise its date is freed, unless it's held,
// and the lesson itself may be made up later.
fn rescue(
  edit seating: Seating,
  problem: Problem,
  case: Case,
  lesson: Lesson,
  offers_make_up: Bool,
  is_held: Bool,
) -> Bool {
  proved require seating.serves_everyone(problem.offers) and case.student < seating.diaries.size
  claim seating.serves_everyone(problem.offers) and seating.changes_only(old seating, case.student)
  claim frees_at_most(old seating, seating, problem.offers, case.student, lesson)
  claim have_same_transfers((old seating).diaries, seating.diaries)
  claim if result {
    is_after_rescue((old seating).diaries[case.student], seating.diaries[case.student], lesson)
  } else {
    is_after_loss(
      (old seating).diaries[case.student],
      seating.diaries[case.student],
      case.lesson,
      lesson,
      offers_make_up,
    )
  }

  if seating.provide(problem.offers, case.student, lesson.needs_on(lesson.date)) {
    seating.diaries[case.student].skills.learn(lesson.module, lesson.date)
    proof same_transfers_keep_capacity(old seating, seating, problem.offers)
    return true
  }

  if is_held {
    seating.diaries[case.student].hold(lesson.date)
    proof same_transfers_keep_capacity(old seating, seating, problem.offers)
  } else {
    proof same_transfers_keep_capacity(old seating, seating, problem.offers)
    seating.withdraw(problem.offers, case.student, lesson)
  }

  if offers_make_up {
    rank = problem.ranks[case.student][case.lesson]
    seating.diaries[case.student].allow_make_up(case.lesson, lesson, rank)
  }

  false
}

// The places that are left go to the missed modules that no kept day depends on.
fn Sharing.share_leftovers(edit self, problem: Problem) {
  proved require @is_consistent(problem)
  claim @follows_from(old self, problem)
  claim every at, diary in @seating.diaries {
    diary.has_more_needs_than((old self).seating.diaries[at])
  }

  for case in problem.cases {
    lesson = problem.lesson_of(case)
    if @fates[case.student][case.lesson].offers_make_up() and lesson.module is some(module) {
      _ = @seating.provide(problem.offers, case.student, [Need { module, before: none }])
    }
  }

  proof deadlines_stay_consistent(old self, @seating, problem)
  proof same_transfers_keep_capacity((old self).seating, @seating, problem.offers)
}
