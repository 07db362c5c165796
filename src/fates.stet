// What becomes of each of a student's lessons, and what the student learns as a result.
import time { Date }
import ./cause { Cause }
import ./roster { Climber, Lesson }
import ./settlement { MadeUp, Transferred }
import ./skills { Skills }

pub type Fate =
  | attended
  | going_ahead
  | made_up(MadeUp)
  | transferred(Transferred)
  | given_up(Cause)
  | repaid_earlier

pub fn Fate.offers_make_up(self) -> Bool { self is :given_up(cause) and cause.offers_make_up() }

pub fn Fate.offers_transfer(self) -> Bool { self is :given_up(cause) and cause.offers_transfer() }

// The fate of a lesson that's taken as it was booked or promised.
pub fn delivered(lesson: Lesson) -> Fate {
  if lesson.moved_to is some(id) {
    return :made_up(MadeUp { make_up_day: id, date: lesson.date, guide: lesson.guide, cause: none })
  }

  if lesson.state is :attended { :attended } else { :going_ahead }
}

// The make-up place that this settlement gives, as opposed to one that was promised.
pub fn new_place(fate: Fate) -> MadeUp? {
  if fate is :made_up(made_up) and made_up.cause is not none { made_up } else { none }
}

pub fn taken_on(lesson: Lesson, fate: Fate) -> Date? {
  if fate == delivered(lesson) { lesson.date } else { new_place(fate)?.date }
}

pub spec fn is_to_come(lesson: Lesson, fate: Fate) -> Bool {
  (lesson.state is :expected and fate == delivered(lesson)) or new_place(fate) is not none
}

pub spec fn is_taught(climber: Climber, fates: [Fate], module: Text, deadline: Date) -> Bool {
  climber.student.has.has(module) or any at, lesson in climber.lessons {
    lesson.module == module
      and at < fates.size
      and taken_on(lesson, fates[at]) is some(date)
      and date < deadline
  }
}

// The modules that the student will have, and since when.
pub fn skills_with(climber: Climber, fates: [Fate]) -> Skills {
  proved require fates.size == climber.lessons.size
  claim every module: Text {
    every deadline: Date {
      result.has(module, deadline) == is_taught(climber, fates, module, deadline)
    }
  }

  var learned = Skills.new(climber.student.has)
  for at, lesson in climber.lessons {
    if taken_on(lesson, fates[at]) is some(date) { learned.learn(lesson.module, date) }
  }

  learned
}

// A day that's given up may gain a make-up place or lose one, but its cause stays the same.
// No other day changes.
pub spec fn keep_causes(before: [Fate], after: [Fate]) -> Bool {
  after.size == before.size and every at, fate in after {
    cause_of(fate) == cause_of(before[at]) and (fate == before[at] or cause_of(fate) is not none)
  }
}

pub spec fn cause_of(fate: Fate) -> Cause? {
  if fate is :given_up(cause) { cause } else { new_place(fate)?.cause }
}
