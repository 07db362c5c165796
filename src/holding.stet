// Holds a student's date and place for them after their rescue was refused.
//
// Later moves can get them the modules after all, and by then someone may have the place. That's
// rare, and holding every place would waste many, so the places are then shared again from the
// start.
part of planner

// A student who's stranded again after the shorter hold gets the longer one.
type Hold = until_leftovers_are_shared | for_good

// The student will be ready for the lesson, and yet has lost it or its promised place.
spec fn is_stranded(climber: Climber, fates: [Fate], lesson: Lesson, fate: Fate) -> Bool {
  has_lost_place(lesson, fate) and every need in lesson.needs {
    is_taught(climber, fates, need.module, need.deadline(lesson.date))
  }
}

pub spec fn strand_nothing(climber: Climber, fates: [Fate]) -> Bool {
  opaque
  every at, lesson in climber.lessons {
    at < fates.size and not is_stranded(climber, fates, lesson, fates[at])
  }
}

fn has_lost_place(lesson: Lesson, fate: Fate) -> Bool {
  lesson.state is :expected
    and fate != delivered(lesson)
    and (lesson.moved_to is not none or new_place(fate) is none)
}

fn stranded_lessons(climber: Climber, fates: [Fate]) -> List<Size> {
  require fates.size == climber.lessons.size
  claim if result.is_empty() { strand_nothing(climber, fates) }

  learned = skills_with(climber, fates)
  var stranded = List<Size>()
  for at, lesson in climber.lessons {
    invariant if stranded.is_empty() {
      every done in 0..at {
        not is_stranded(climber, fates, climber.lessons[done], fates[done])
      }
    }

    if has_lost_place(lesson, fates[at])
        and lesson.needs.all(need => learned.has(need.module, need.deadline(lesson.date))) {
      stranded.push(at)
    }
  }

  stranded
}

fn stranded_cases(climbers: [Climber], fates: [List<Fate>]) -> List<Case> {
  proved require fates.size == climbers.size
  claim if result.is_empty() {
    every at, climber in climbers { strand_nothing(climber, fates[at]) }
  }

  var cases = List<Case>()
  for student, climber in climbers {
    cases += stranded_lessons(climber, fates[student]).map(lesson => Case { student, lesson })
  }

  cases
}

// The same, if the sharing stopped here.
fn Sharing.stranded(self, problem: Problem) -> List<Case> {
  proved require @is_consistent(problem)

  climbers = problem.roster.climbers
  placed = List.filled_by(@fates.size, at => {
    diary = @seating.diaries[at]
    places = @seating.places[at]
    with_places(climbers[at], @fates[at], problem.ranks[at], diary, places, problem.offers)
  })

  stranded_cases(climbers, placed)
}

fn longer_hold(hold: Hold?) -> Hold {
  match hold {
    none => :until_leftovers_are_shared
    some(:until_leftovers_are_shared) => :for_good
    some(:for_good) => panic("a student who's ready is put back on a place that's held for them")
  }
}

// Frees the places that were held in vain, and returns whether there were any.
fn Sharing.end_holds(edit self, problem: Problem, holds: Map<Case, Hold>) -> Bool {
  proved require @is_consistent(problem)
  claim @follows_from(old self, problem)

  var has_freed = false
  for case, hold in holds {
    invariant @follows_from(old self, problem)

    lesson = problem.lesson_of(case)
    if hold is :until_leftovers_are_shared
        and has_lost_place(lesson, @fates[case.student][case.lesson])
        and @seating.diaries[case.student].is_held(lesson.date) {
      spec before = self
      @seating.withdraw(problem.offers, case.student, lesson)
      proof withdrawals_stay_consistent(before, @seating, problem, case)
      proof decisions_invent_no_room(
        before.seating, @seating, problem.offers, problem.roster.climbers, case,
      )
      has_freed = true
    }
  }

  has_freed
}
