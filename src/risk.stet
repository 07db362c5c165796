// Traces each missed module into the later days that depend on it. This finds what a student stands
// to lose if no make-up day is arranged, and whose doing that is.
import time { Date }
import ./cause { Cause, kinder }
import ./roster { Climber, Lesson }
import ./skills { Skills }

// A prerequisite that the student won't have in time, and why.
pub data Gap { module: Text, cause: Cause }

// Why a lesson was missed, or will be unless its gaps are filled.
pub data Risk { cause: Cause, gaps: List<Gap> }

pub spec fn are_traced(climber: Climber, risks: [Risk?]) -> Bool {
  risks.size == climber.lessons.size and every at, lesson in climber.lessons {
    if lesson.state is :attended { risks[at] is none }
  }
}

// Returns an entry for each lesson, which is none if it was attended or can go ahead as it is.
pub fn trace_risks(climber: Climber) -> List<Risk?> {
  claim are_traced(climber, result)

  var risks = List<Risk?>.filled(climber.lessons.size, none)
  var learned = Skills.new(climber.student.has)
  var in_date_order = List.filled_by(climber.lessons.size, at => at)
  in_date_order.sort_by(at => climber.lessons[at].date)

  for at in in_date_order {
    lesson = climber.lessons[at]
    if lesson.state is not :attended {
      risks[at] = risk_of(lesson, gaps_of(lesson, learned, climber.lessons, risks))
    }

    if risks[at] is none { learned.learn(lesson.module, lesson.date) }
  }

  risks
}

// The school's cancellation is the cause whenever it has any part in the loss. That includes an
// absence from a day which the student couldn't have joined anyway.
fn risk_of(lesson: Lesson, take gaps: List<Gap>) -> Risk? {
  claim (result is none) == (lesson.state is :expected and (old gaps).is_empty())
  claim if result is some(risk)
      and (lesson.cause is some(:cancellation(_))
        or (old gaps).any(gap => gap.cause is :cancellation(_))) {
    risk.cause is :cancellation(_)
  }

  if lesson.state is :expected and gaps.is_empty() { return none }
  var found = lesson.cause
  for gap in gaps { found = kinder(found, gap.cause) }
  Risk { cause: found else :not_booked, gaps }
}

fn gaps_of(lesson: Lesson, learned: Skills, lessons: [Lesson], risks: [Risk?]) -> List<Gap> {
  var gaps = List<Gap>()
  for need in lesson.needs {
    deadline = need.deadline(lesson.date)
    if not learned.has(need.module, deadline) {
      gaps.push(Gap {
        module: need.module,
        cause: why_lacking(need.module, deadline, lessons, risks),
      })
    }
  }

  gaps
}

// Passes on the cause of the lessons that should have taught the module in time.
fn why_lacking(module: Text, deadline: Date, lessons: [Lesson], risks: [Risk?]) -> Cause {
  var found: Cause? = none
  for at, lesson in lessons {
    if lesson.module != module or not was_due_before(lesson, deadline) { continue }

    // One that has been moved past the deadline isn't traced yet.
    cause = risks[at]?.cause else lesson.cause
    if cause is some(known) { found = kinder(found, known) }
  }

  found else :not_booked
}

// A promise that has fallen through still counts against the school, but not against the student.
fn was_due_before(lesson: Lesson, deadline: Date) -> Bool {
  min(lesson.booked_for, lesson.date) < deadline
    or (lesson.cause is some(:cancellation(_)) and lesson.first_offered < deadline)
}
