// Tries again what was refused, since moving students about can open a place afterwards.
part of planner

// What a place can be wanted for, most urgent first.
type Tier = rescues | transfers | leftovers

// Retries every tier as far down as `down_to`, until nothing more is gained by a student's own
// places and the empty ones. For a lost trip, an earlier running is a gain too.
fn Sharing.retry_losses(edit self, problem: Problem, down_to: Tier) {
  proved require @is_consistent(problem)
  claim @follows_from(old self, problem)
  claim are_all_rescued_from(problem.roster.climbers, old @fates, @fates)

  may_make_up = down_to is :leftovers
  var has_gained = true
  while has_gained {
    invariant @follows_from(old self, problem)
    invariant are_all_rescued_from(problem.roster.climbers, old @fates, @fates)

    has_gained = false
    for case in problem.cases {
      if retry(edit @seating, edit @fates[case.student], problem, case, may_make_up) {
        has_gained = true
      }
    }

    if down_to is not :rescues and @move_trips(problem, may_move_others: false) {
      has_gained = true
    }
  }
}

// Tries to put the student back on a lost lesson, or else to make it up. Nobody else is moved.
fn retry(
  edit seating: Seating,
  edit fates: List<Fate>,
  problem: Problem,
  case: Case,
  may_make_up: Bool,
) -> Bool {
  spec climbers = problem.roster.climbers

  proved require case.student < climbers.size == seating.diaries.size
  proved require seating.serves_everyone(problem.offers)
    and are_consistent(seating.diaries[case.student], fates, problem, case.student)
  claim changes_one_diary(old seating, seating, problem, case.student)
  claim are_consistent(seating.diaries[case.student], fates, problem, case.student)
  claim are_rescued_from(climbers[case.student], old fates, fates)

  spec before = seating
  Problem { roster, offers, .. } = problem
  lesson = problem.lesson_of(case)
  if fates[case.lesson] is not :given_up(_) { return false }

  // A postponed lesson isn't lost, so it has no call on places ahead of the leftovers.
  if not may_make_up and seating.diaries[case.student].assured.has(case.lesson) { return false }
  if lesson.state is :expected {
    diary = rebooked(seating.diaries[case.student], roster.climbers[case.student], case.lesson)
    if seating.readmit(offers, case.student, [lesson], diary) {
      proof readmissions_invent_no_room(before, seating, problem, case.student, [lesson])
      fates[case.lesson] = delivered(lesson)
      return true
    }
  }

  if not may_make_up { return false }
  need = Need { module: lesson.module else return false, before: none }
  if not fates[case.lesson].offers_make_up() or seating.diaries[case.student].needs.has(need) {
    return false
  }

  var asking = copy seating.diaries[case.student]
  asking.add_needs([need])
  is_served = seating.rebook(offers, case.student, asking, may_move_others: false)
  proof same_dates_invent_no_room(before, seating, offers, climbers)
  is_served
}

// The diary with a lesson put back, and asking for all that it needs. It gives up any transfer of
// that lesson, or onto its date.
fn rebooked(diary: Diary, climber: Climber, at: Size) -> Diary {
  proved require at < climber.lessons.size and climber.lessons[at].state is :expected
  proved require climber.has_no_clash()
  claim every date: Date {
    result.booked.has(date) == (diary.booked.has(date) or date == climber.lessons[at].date)
  }

  claim every fates: List<Fate> {
    if tracks(diary, climber, fates) {
      tracks(result, climber, fates.with_item_at(at, delivered(climber.lessons[at])))
    }
  }

  claim every season: Season {
    every fates: List<Fate> {
      if at < fates.size and may_transfer(season, diary, climber, fates) {
        may_transfer(
          season,
          result,
          climber,
          fates.with_item_at(at, delivered(climber.lessons[at])),
        )
      }
    }
  }

  lesson = climber.lessons[at]
  var changed = copy diary
  changed.owed.retain(owed => owed.lesson != at)
  changed.assured.retain(other => other != at)
  changed.transfers.retain(given => not given.trip.has_lesson(at) and not given.is_on(lesson.date))
  changed.booked[lesson.date] = :climbing
  changed.skills.learn(lesson.module, lesson.date)
  changed.add_needs(lesson.needs_on(lesson.date))
  changed
}
