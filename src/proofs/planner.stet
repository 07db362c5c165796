// What stays true while the planner works, and why that makes its answer safe.
part of planner

// One student's diary and fates agree with each other and with the problem, and their places and
// transfers haven't been written into those fates yet.
spec fn are_consistent(diary: Diary, fates: [Fate], problem: Problem, student: Int) -> Bool {
  climber = problem.roster.climbers.get(student) else return false
  risks = problem.risks.get(student) else return false
  tracks(diary, climber, fates)
    and may_transfer(problem.roster.catalog.source, diary, climber, fates)
    and are_possible(climber, risks, fates)
    and has_no_new_place(fates)
}

// That's so of everyone, and their places serve their diaries. Every stage starts from this.
spec fn Sharing.is_consistent(self, problem: Problem) -> Bool {
  @seating.serves_everyone(problem.offers)
    and @seating.diaries.size == problem.roster.climbers.size == @fates.size
    and every at, diary in @seating.diaries { are_consistent(diary, @fates[at], problem, at) }
    and every lost in @trips { lost.is_in(problem.roster) }
}

// Every stage ends with this: it's still consistent, and no group has gained room from nowhere.
spec fn Sharing.follows_from(self, before: Sharing, problem: Problem) -> Bool {
  @is_consistent(problem)
    and invents_no_room(before.seating, @seating, problem.offers, problem.roster.climbers)
}

// What a step for one student does to the seating. Other students may have moved.
spec fn changes_one_diary(
  before: Seating,
  after: Seating,
  problem: Problem,
  student: Size,
) -> Bool {
  after.serves_everyone(problem.offers)
    and after.changes_only(before, student)
    and invents_no_room(before, after, problem.offers, problem.roster.climbers)
}

spec fn are_unhelped(climber: Climber, risks: [Risk?], fates: [Fate]) -> Bool {
  fates.size == risks.size == climber.lessons.size
    and every at, lesson in climber.lessons { fates[at] == fate_without_help(lesson, risks[at]) }
}

// The only change is that some endangered lessons go ahead.
spec fn are_rescued_from(climber: Climber, before: [Fate], after: [Fate]) -> Bool {
  after.size == before.size and every at, fate in after {
    fate == before[at]
      or (climber.lessons.get(at) is some(lesson)
        and lesson.state is :expected
        and fate == delivered(lesson))
  }
}

spec fn are_all_rescued_from(
  climbers: [Climber],
  before: [List<Fate>],
  after: [List<Fate>],
) -> Bool {
  before.size == climbers.size == after.size
    and every at, climber in climbers { are_rescued_from(climber, before[at], after[at]) }
}

// Each place makes up the lesson that it's for, and nothing else changes.
spec fn are_given(
  before: [Fate],
  after: [Fate],
  diary: Diary,
  places: [Place],
  offers: Offers,
) -> Bool {
  after.size == before.size
    and every place in places {
      diary.owed.get(place.owed) is some(owed)
        and offers.days.get(place.offer) is some(day)
        and before.get(owed.lesson) is some(:given_up(cause))
        and after[owed.lesson]
          == :made_up(MadeUp { make_up_day: day.id, date: day.date, guide: day.guide, cause })
    }
    and every at, fate in after {
      fate == before[at] or any place in places {
        diary.owed.get(place.owed) is some(owed) and owed.lesson == at
      }
    }
}

// The diary assumes only lessons that are kept, and asks for all that those lessons need.
spec fn tracks(diary: Diary, climber: Climber, fates: [Fate]) -> Bool {
  opaque
  fates.size == climber.lessons.size
    and identical(diary.away, climber.away)
    and are_earned(diary.skills, climber, fates)
    and every owed in diary.owed { is_owed(owed, climber, fates) }
    and every at, lesson in climber.lessons {
      if lesson.state is :expected and fates[at] == delivered(lesson) { protects(diary, lesson) }
    }
}

spec fn are_earned(skills: Skills, climber: Climber, fates: [Fate]) -> Bool {
  every module: Text {
    every deadline: Date {
      if skills.has(module, deadline) {
        climber.student.has.has(module) or any at, lesson in climber.lessons {
          lesson.module == module
            and lesson.date < deadline
            and at < fates.size
            and fates[at] == delivered(lesson)
        }
      }
    }
  }
}

spec fn is_owed(owed: Owed, climber: Climber, fates: [Fate]) -> Bool {
  owed.lesson < min(climber.lessons.size, fates.size)
    and climber.lessons[owed.lesson].module == owed.module
    and climber.lessons[owed.lesson].needs == owed.needs
    and fates[owed.lesson].offers_make_up()
}

spec fn owes(diary: Diary, lesson: Size) -> Bool {
  any owed in diary.owed { owed.lesson == lesson }
}

spec fn protects(diary: Diary, lesson: Lesson) -> Bool {
  diary.booked.has(lesson.date) and asks_for(diary, lesson)
}

spec fn asks_for(diary: Diary, lesson: Lesson) -> Bool {
  every need in lesson.needs {
    deadline = need.deadline(lesson.date)
    diary.skills.has(need.module, deadline)
      or diary.needs.has(Need { module: need.module, before: deadline })
  }
}

spec fn all_track(diaries: [Diary], climbers: [Climber], fates: [List<Fate>]) -> Bool {
  diaries.size == climbers.size == fates.size
    and every at, climber in climbers { tracks(diaries[at], climber, fates[at]) }
}

spec fn is_after_rescue(before: Diary, after: Diary, lesson: Lesson) -> Bool {
  identical(after, Diary { ..before, skills: after.skills, needs: after.needs })
    and before.needs.is_prefix_of(after.needs)
    and asks_for(after, lesson)
    and every module: Text {
      every deadline: Date {
        after.skills.has(module, deadline)
          == (before.skills.has(module, deadline)
            or (lesson.module == module and lesson.date < deadline))
      }
    }
}

spec fn is_after_loss(
  before: Diary,
  after: Diary,
  at: Size,
  lesson: Lesson,
  offers_make_up: Bool,
) -> Bool {
  identical(after.skills, before.skills)
    and identical(after.away, before.away)
    and before.needs.is_prefix_of(after.needs)
    and every date: Date {
      date == lesson.date or after.booked.has(date) == before.booked.has(date)
    }
    and every owed in after.owed {
      before.owed.has(owed)
        or (offers_make_up
          and owed.lesson == at
          and lesson.module == owed.module
          and owed.needs == lesson.needs)
    }
}

proof fn rescue_is_tracked(before: Diary, after: Diary, climber: Climber, fates: [Fate], at: Size) {
  require tracks(before, climber, fates) and at < climber.lessons.size == fates.size
  require climber.lessons[at].state is :expected and before.booked.has(climber.lessons[at].date)
  require not owes(before, at)
  claim if is_after_rescue(before, after, climber.lessons[at]) {
    tracks(after, climber, fates.with_item_at(at, delivered(climber.lessons[at])))
  }
}

spec fn Case.is_at_risk(self, climbers: [Climber], risks: [List<Risk?>]) -> Bool {
  @student < min(climbers.size, risks.size)
    and risks[@student].get(@lesson) is some(some(_))
    and climbers[@student].lessons.get(@lesson) is some(lesson)
    and lesson.state is not :repaid_earlier
}

spec fn Case.is_given_up(self, fates: [List<Fate>]) -> Bool {
  @student < fates.size
    and @lesson < fates[@student].size
    and fates[@student][@lesson] is :given_up(_)
}

// Nothing has been decided about this lesson yet, so its date is still held for it.
spec fn Case.is_waiting(self, diaries: [Diary], climbers: [Climber], fates: [List<Fate>]) -> Bool {
  @is_given_up(fates)
    and @student < min(diaries.size, climbers.size)
    and climbers[@student].lessons.get(@lesson) is some(lesson)
    and if lesson.state is :expected {
      diaries[@student].booked.has(lesson.date) and not owes(diaries[@student], @lesson)
    }
}

spec fn are_distinct(cases: [Case]) -> Bool { cases.all_distinct(case => case) }

spec fn has_no_new_place(fates: [Fate]) -> Bool {
  every fate in fates { new_place(fate) is none and fate is not :transferred(_) }
}

spec fn is_date_of(date: Date, lessons: [Lesson], positions: [Size]) -> Bool {
  any at in positions { at < lessons.size and lessons[at].date == date }
}

// Each of these lessons was to come, on a booked date of its own.
spec fn were_booked(diary: Diary, lessons: [Lesson], positions: [Size]) -> Bool {
  every step, at in positions {
    at < lessons.size
      and lessons[at].state is :expected
      and diary.booked.has(lessons[at].date)
      and not is_date_of(lessons[at].date, lessons, positions[..step])
  }
}

spec fn has_given_up(before: Diary, after: Diary, lessons: [Lesson], positions: [Size]) -> Bool {
  every date: Date {
    after.booked.has(date) == (before.booked.has(date) and not is_date_of(date, lessons, positions))
  }
}

spec fn Trade.rejoins_lessons_to_come(self, problem: Problem) -> Bool {
  climber = problem.roster.climbers.get(@student) else return false
  every at in @restored { climber.lessons.get(at)?.state is some(:expected) }
    and if @keeps_date { climber.lessons.get(@saved)?.state is some(:expected) }
}

spec fn lists_needs(needs: [Need], lesson: Lesson, fate: Fate) -> Bool {
  if lesson.state is :expected and fate == delivered(lesson) {
    every need in lesson.needs {
      needs.has(Need { module: need.module, before: need.deadline(lesson.date) })
    }
  }
}

// One student's side of the planner, just before and after their places are written into fates.
spec data Handover {
  climber: Climber,
  diary: Diary,
  places: List<Place>,
  offers: Offers,
  before: List<Fate>,
  after: List<Fate>,
}

spec fn Handover.is_sound(self) -> Bool {
  tracks(@diary, @climber, @before)
    and @before.size == @climber.lessons.size
    and @climber.has_no_clash()
    and has_no_new_place(@before)
    and @diary.allows(@offers, @places)
    and are_given(@before, @after, @diary, @places, @offers)
}

// The lesson at `at` is the one that this place makes up.
spec fn Handover.gives(self, place: Place, at: Int) -> Bool {
  0 <= at < min(@after.size, @climber.lessons.size)
    and @diary.fits(@offers, place)
    and @diary.owed[place.owed].lesson == at
    and @diary.owed[place.owed].needs == @climber.lessons[at].needs
    and new_place(@after[at]) is some(made_up)
    and is_place_on(made_up, @offers.days[place.offer], @climber.lessons[at])
}

proof fn fates_are_kept_or_given(step: Handover) {
  require step.is_sound()
  claim every at, lesson in step.climber.lessons {
    if step.before[at] == delivered(lesson) { step.after[at] == delivered(lesson) }
  }

  claim every place in step.places { step.gives(place, step.diary.owed[place.owed].lesson) }
  claim every at, lesson in step.climber.lessons {
    if is_to_come(lesson, step.after[at]) {
      (step.after[at] == delivered(lesson) and protects(step.diary, lesson))
        or any place in step.places { step.gives(place, at) }
    }
  }
}

spec fn teaches_what_is_known(
  climber: Climber,
  fates: [Fate],
  diary: Diary,
  places: [Place],
) -> Bool {
  every module: Text {
    every deadline: Date {
      if diary.knows(places, module, deadline) { is_taught(climber, fates, module, deadline) }
    }
  }
}

proof fn what_is_known_is_taught(step: Handover) {
  require step.is_sound()
  claim teaches_what_is_known(step.climber, step.after, step.diary, step.places)
}

proof fn given_places_are_safe(step: Handover) {
  require step.is_sound()
  claim are_safe(step.climber, step.after, step.offers.days)

  fates_are_kept_or_given(step)
  prove have_prerequisites(step.climber, step.after) by { what_is_known_is_taught(step) }
}
