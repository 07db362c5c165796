// Traces each missed module into the later days that depend on it. This finds what a student stands
// to lose if no make-up day is arranged, and whose doing that is.
part proofs/risk

import time { Date }
import ./cause { Cause, kinder }
import ./facts { Chain }
import ./roster { Climber, Lesson }
import ./skills { Need, Skills }

// A prerequisite that the student won't have in time, and why.
pub data Gap { module: Text, cause: Cause }

// Why a lesson was missed, or will be unless its gaps are filled.
pub data Risk {
  cause: Cause,
  gaps: List<Gap>,
  // The answer of `has_unbooked_part`, kept for the later days that need this one.
  is_unbooked: Bool,
}

pub spec fn are_traced(climber: Climber, risks: [Risk?]) -> Bool {
  risks.size == climber.lessons.size and every at, lesson in climber.lessons {
    is_traced(climber, risks, lesson, risks[at])
      and has_a_true_cause(climber.lessons, lesson, risks[at])
      and if is_on_track(climber, lesson) { risks[at] is none }
  }
}

// The lesson has been taken, or it's to come and needs no new make-up day.
pub spec fn is_on_track(climber: Climber, lesson: Lesson) -> Bool {
  opaque

  decreases (facts.ordinal(lesson.date), 1)

  lesson.state is :attended
    or (lesson.state is :expected and every need in lesson.needs {
      is_on_track_for(climber, need.module, need.deadline(lesson.date))
    })
}

pub spec fn is_on_track_for(climber: Climber, module: Text, deadline: Date) -> Bool {
  decreases (facts.ordinal(deadline), 0)

  climber.student.has.has(module) or any lesson in climber.lessons {
    lesson.module == module and lesson.date < deadline and is_on_track(climber, lesson)
  }
}

// A lesson is only safe if it has every prerequisite, and if a cancellation took one of them away,
// then a cancellation is its cause.
pub spec fn is_traced(climber: Climber, risks: [Risk?], lesson: Lesson, found: Risk?) -> Bool {
  if lesson.state is :attended { return found is none }
  (found is not none or lesson.state is :expected) and every need in lesson.needs {
    deadline = need.deadline(lesson.date)
    is_safely_taught(climber, risks, need.module, deadline)
      or (found is some(risk)
        and (risk.cause is :cancellation(_)
          or not is_taken_away(climber.lessons, risks, need.module, deadline)))
  }
}

pub spec fn is_safely_taught(
  climber: Climber,
  risks: [Risk?],
  module: Text,
  deadline: Date,
) -> Bool {
  climber.student.has.has(module) or any at, lesson in climber.lessons {
    lesson.module == module and lesson.date < deadline and at < risks.size and risks[at] is none
  }
}

// Whether a cancellation has cost the student a lesson that would have taught the module in time.
pub spec fn is_taken_away(lessons: [Lesson], risks: [Risk?], module: Text, deadline: Date) -> Bool {
  any at, lesson in lessons {
    at < risks.size and takes_away(lesson, risks[at], module, deadline)
  }
}

pub spec fn takes_away(lesson: Lesson, found: Risk?, module: Text, deadline: Date) -> Bool {
  lesson.module == module
    and not lesson.is_added_after_full_repayment
    and ((lesson.cause is some(:cancellation(_)) and lesson.first_offered < deadline)
      or (lesson.date < deadline and found is some(risk) and risk.cause is :cancellation(_)))
}

// No cause is invented, and nothing outweighs a lesson's own cancellation.
pub spec fn has_a_true_cause(lessons: [Lesson], lesson: Lesson, found: Risk?) -> Bool {
  if found is some(risk) {
    is_on_record(lessons, risk.cause)
      and if lesson.cause is some(:cancellation(_)) { lesson.cause == risk.cause }
  }
}

pub spec fn is_on_record(lessons: [Lesson], cause: Cause) -> Bool {
  cause is :not_booked or any lesson in lessons { lesson.cause == cause }
}

// A cancellation is only the cause of a lesson whose loss it had a part in.
pub spec fn are_fairly_blamed(climber: Climber, risks: [Risk?]) -> Bool {
  opaque
  every at, lesson in climber.lessons {
    if risks.get(at) is some(some(risk)) { is_fairly_blamed(climber, lesson, risk.cause) }
  }
}

pub spec fn is_fairly_blamed(climber: Climber, lesson: Lesson, cause: Cause) -> Bool {
  opaque
  if cause is :cancellation(_) {
    any chain: Chain { leads_back_to(climber, lesson, cause, chain.links) }
  }
}

pub spec fn leads_back_to(climber: Climber, lesson: Lesson, cause: Cause, links: Int) -> Bool {
  decreases links

  if lesson.cause == cause { return true }
  links > 0 and any date in dates_due(lesson) {
    any need in lesson.needs {
      any earlier in climber.lessons {
        depends_on(climber, need, date, earlier)
          and leads_back_to(climber, earlier, cause, links - 1)
      }
    }
  }
}

pub spec fn dates_due(lesson: Lesson) -> [Date] {
  if lesson.state is not :attended {
    return [lesson.date, lesson.promised_for else lesson.date, min(lesson.booked_for, lesson.date)]
  }

  if lesson.booked_for < lesson.date { return [lesson.booked_for] }
  []
}

pub spec fn depends_on(climber: Climber, need: Need, date: Date, earlier: Lesson) -> Bool {
  not is_on_track_for(climber, need.module, need.deadline(date))
    and should_have_taught(earlier, need.module, need.deadline(date))
}

spec fn should_have_taught(lesson: Lesson, module: Text, deadline: Date) -> Bool {
  lesson.module == module
    and not lesson.is_added_after_full_repayment
    and (lesson.first_offered < deadline or lesson.booked_for < deadline or lesson.date < deadline)
}

spec fn lacks_something(learned: Skills, needs: [Need], date: Date) -> Bool {
  any need in needs { not learned.has(need.module, need.deadline(date)) }
}

spec fn have_true_causes(lessons: [Lesson], risks: [Risk?]) -> Bool {
  risks.size == lessons.size
    and every at, lesson in lessons { has_a_true_cause(lessons, lesson, risks[at]) }
}

// Returns an entry for each lesson, which is none if it was attended or can go ahead as it is.
//
// One pass in date order can't see all that a promise does. One that fell through can depend on
// later days, and one that stands can put its lesson after the days that needed it. So such a
// lesson takes the cause behind it, its excuse, as its own. That's done in a copy of the climber,
// whose days are then traced again.
pub fn trace_risks(climber: Climber) -> List<Risk?> {
  claim are_traced(climber, result) and are_promises_traced(climber, result)
  claim are_fairly_blamed(climber, result)

  var excused = copy climber
  loop {
    invariant has_only_excuses_added(climber, excused) and has_fair_excuses(climber, excused)

    risks = trace_in_date_order(excused)
    excuse = next_excuse(excused, risks) else return risks

    proof blame_needs_no_excuse(climber, excused, excuse.lesson, excuse.cause)
    excused.lessons[excuse.lesson].cause = excuse.cause
  }
}

// If a cancellation left the student unready for a promised lesson, then a cancellation is to
// blame.
pub spec fn are_promises_traced(climber: Climber, risks: [Risk?]) -> Bool {
  opaque
  any excused: Climber { has_every_excuse(climber, excused, risks) }
}

pub spec fn has_every_excuse(climber: Climber, excused: Climber, risks: [Risk?]) -> Bool {
  has_only_excuses_added(climber, excused)
    and are_traced(excused, risks)
    and needs_no_excuse(excused, risks)
}

spec fn needs_no_excuse(climber: Climber, risks: [Risk?]) -> Bool {
  every lesson in climber.lessons {
    lesson.cause is some(:cancellation(_)) or every date in dates_out_of_turn(lesson) {
      not is_out_of_reach(climber, risks, lesson.needs, date)
    }
  }
}

spec fn is_out_of_reach(climber: Climber, risks: [Risk?], needs: [Need], date: Date) -> Bool {
  any need in needs {
    not is_safely_taught(climber, risks, need.module, need.deadline(date))
      and is_taken_away(climber.lessons, risks, need.module, need.deadline(date))
  }
}

spec fn has_only_excuses_added(climber: Climber, excused: Climber) -> Bool {
  excused.student == climber.student
    and excused.lessons.size == climber.lessons.size
    and every at, lesson in climber.lessons {
      cause = excused.lessons[at].cause
      excused.lessons[at] == Lesson { ..lesson, cause }
        and (cause == lesson.cause
          or (lesson.cause is not some(:cancellation(_))
            and cause is some(excuse)
            and is_on_record(climber.lessons, excuse)))
    }
}

// What left the student unready for a promised lesson.
data Excuse { lesson: Size, cause: Cause }

fn next_excuse(climber: Climber, risks: [Risk?]) -> Excuse? {
  proved require are_traced(climber, risks) and are_fairly_blamed(climber, risks)
  claim if result is some(excuse) {
    climber.lessons.get(excuse.lesson) is some(lesson)
      and lesson.cause is not some(:cancellation(_))
      and is_on_record(climber.lessons, excuse.cause)
      and is_fairly_blamed(climber, lesson, excuse.cause)
  } else {
    needs_no_excuse(climber, risks)
  }

  learned = safe_skills(climber, risks)
  for at, lesson in climber.lessons {
    if lesson.cause is some(:cancellation(_)) { continue }
    for date in dates_out_of_turn(lesson) {
      gaps = gaps_of(lesson.needs, date, learned, climber.lessons, risks)
      if gaps.first_where(gap => excuses(gap.cause, lesson)) is some(gap) {
        proof gaps_blame_fairly(climber, risks, learned, lesson, date, gap.cause)
        return Excuse { lesson: at, cause: kinder(risks[at]?.cause, gap.cause) }
      }
    }
  }

  none
}

// The dates that a lesson was due on, whose gaps a pass in date order finds too late or not at all.
fn dates_out_of_turn(lesson: Lesson) -> List<Date> {
  is_moved_later = lesson.booked_for < lesson.date
  if lesson.state is :attended {
    return if is_moved_later { [lesson.booked_for] } else { [] }
  }

  if is_moved_later { return [lesson.date, lesson.booked_for] }
  if lesson.promised_for is some(date) and date != lesson.date { [date] } else { [] }
}

// Whether the cause of a gap should become the lesson's own. A cancellation always should. An
// absence should if the promise still stands, and its percentage is smaller than the lesson's own
// cause's. "Not booked" never does, since `has_unbooked_part` looks behind a promise for that.
fn excuses(cause: Cause, lesson: Lesson) -> Bool {
  match cause {
    :cancellation(_) => true
    :absence(policy) => lesson.moved_to is not none
      and lesson.cause is some(own)
      and policy.penalty_percent < own.penalty_percent()
    :not_booked => false
  }
}

// What the student will have if no make-up day is arranged.
pub fn safe_skills(climber: Climber, risks: [Risk?]) -> Skills {
  proved require risks.size == climber.lessons.size
  claim every module: Text {
    every deadline: Date {
      result.has(module, deadline) == is_safely_taught(climber, risks, module, deadline)
    }
  }

  var learned = Skills.new(climber.student.has)
  for at, lesson in climber.lessons {
    if risks[at] is none { learned.learn(lesson.module, lesson.date) }
  }

  learned
}

fn trace_in_date_order(climber: Climber) -> List<Risk?> {
  claim are_traced(climber, result) and are_fairly_blamed(climber, result)

  var risks = List<Risk?>.filled(climber.lessons.size, none)
  var learned = Skills.new(climber.student.has)
  order = in_date_order(climber.lessons)

  for step, at in order {
    invariant have_true_causes(climber.lessons, risks) and are_fairly_blamed(climber, risks)
    invariant every done in 0..step {
      is_traced(climber, risks, climber.lessons[order[done]], risks[order[done]])
    }

    invariant every module: Text {
      every deadline: Date {
        if learned.has(module, deadline) {
          climber.student.has.has(module) or any done in 0..step {
            taught = climber.lessons[order[done]]
            taught.module == module and taught.date < deadline and risks[order[done]] is none
          }
        }
      }
    }

    invariant every done in 0..step {
      if is_on_track(climber, climber.lessons[order[done]]) { risks[order[done]] is none }
    }

    invariant every done in 0..step { is_credited(climber, learned, climber.lessons[order[done]]) }

    lesson = climber.lessons[at]
    prove every other_at, other in climber.lessons {
      if other.date < lesson.date { is_credited(climber, learned, other) }
    } by {
      prove order.has(other_at)
    }

    prove if is_on_track(climber, lesson) and lesson.state is :expected {
      every need in lesson.needs { learned.has(need.module, need.deadline(lesson.date)) }
    }

    prove knows_what_is_on_track(climber, learned, lesson.date)
    found = trace_lesson(climber, risks, learned, lesson)

    proof later_days_change_nothing(climber, risks, lesson, found, at, found)
    if found is none { learned.learn(lesson.module, lesson.date) }
    risks[at] = found
  }

  risks
}

spec fn is_credited(climber: Climber, learned: Skills, lesson: Lesson) -> Bool {
  if is_on_track(climber, lesson) and lesson.module is some(module) {
    every deadline: Date {
      if lesson.date < deadline { learned.has(module, deadline) }
    }
  }
}

proof fn later_days_change_nothing(
  climber: Climber,
  risks: [Risk?],
  lesson: Lesson,
  found: Risk?,
  later: Int,
  changed: Risk?,
) {
  require 0 <= later < risks.size and risks.size == climber.lessons.size
  require lesson.date <= climber.lessons[later].date
  require is_traced(climber, risks, lesson, found)
  claim is_traced(climber, risks.with_item_at(later, changed), lesson, found)
}

// The position of each lesson, once.
fn in_date_order(lessons: [Lesson]) -> List<Int> {
  claim every at in result { 0 <= at < lessons.size }
  claim every at in 0..lessons.size { result.has(at) }
  claim every later, at in result {
    every earlier in 0..later {
      result[earlier] != at and lessons[result[earlier]].date <= lessons[at].date
    }
  }

  var order = List<Int>.filled_by(lessons.size, at => at)
  order.sort_by(at => lessons[at].date)
  order
}

// `risks` and `learned` cover the lessons before this one.
fn trace_lesson(climber: Climber, risks: [Risk?], learned: Skills, lesson: Lesson) -> Risk? {
  proved require have_true_causes(climber.lessons, risks) and climber.lessons.has(lesson)
  proved require are_fairly_blamed(climber, risks)
    and knows_what_is_on_track(climber, learned, lesson.date)
  proved require every need in lesson.needs {
    deadline = need.deadline(lesson.date)
    if learned.has(need.module, deadline) {
      is_safely_taught(climber, risks, need.module, deadline)
    }
  }

  claim is_traced(climber, risks, lesson, result)
  claim has_a_true_cause(climber.lessons, lesson, result)
  claim if result is some(risk) { is_fairly_blamed(climber, lesson, risk.cause) }
  claim result is none
    or lesson.state is not :expected
    or lacks_something(learned, lesson.needs, lesson.date)

  if lesson.state is :attended { return none }
  gaps = gaps_of(lesson.needs, lesson.date, learned, climber.lessons, risks)
  if lesson.state is :expected and gaps.is_empty() { return none }
  prove every gap in gaps { is_fairly_blamed(climber, lesson, gap.cause) } by {
    gaps_blame_fairly(climber, risks, learned, lesson, lesson.date, gap.cause)
  }

  var cause = kindest_cause(lesson, gaps)
  is_unbooked = has_unbooked_part(lesson, cause, learned, climber.lessons, risks)

  // With a minimum even an absence at 0% has a penalty, so it gives way as any other would.
  if is_unbooked and cause is :absence(_) and lesson.minimum_penalty > 0 { cause = :not_booked }
  Risk { cause, gaps, is_unbooked }
}

// The school's cancellation is the cause whenever it has any part in the loss. That includes an
// absence from a day which the student couldn't have joined anyway. On a tie, the lesson's own
// cause comes first, and then its gaps in the order of its prerequisites.
fn kindest_cause(lesson: Lesson, gaps: [Gap]) -> Cause {
  claim if lesson.cause is some(:cancellation(_))
      or gaps.any(gap => gap.cause is :cancellation(_)) {
    result is :cancellation(_)
  }

  claim if lesson.cause is some(:cancellation(_)) {
    lesson.cause == result
  } else {
    lesson.cause == result or result is :not_booked or any gap in gaps { gap.cause == result }
  }

  var found = lesson.cause
  for gap in gaps { found = kinder(found, gap.cause) }
  found else :not_booked
}

// Whether a prerequisite that was never booked has a part in the loss, however far back.
fn has_unbooked_part(
  lesson: Lesson,
  cause: Cause,
  learned: Skills,
  lessons: [Lesson],
  risks: [Risk?],
) -> Bool {
  proved require have_true_causes(lessons, risks)

  if cause is :not_booked { return true }
  var wanted = copy lesson.needs, seen = Set<Size>()
  while wanted.pop() is some(need) {
    deadline = need.deadline(lesson.date)
    if learned.has(need.module, deadline) { continue }
    lack = why_lacking(need.module, deadline, lessons, risks)
    if lack.is_unbooked { return true }
    for at in lack.moved_later {
      if seen.add(at) { wanted.append(lessons[at].needs_on(lessons[at].booked_for)) }
    }
  }

  false
}

fn gaps_of(
  needs: [Need],
  date: Date,
  learned: Skills,
  lessons: [Lesson],
  risks: [Risk?],
) -> List<Gap> {
  proved require have_true_causes(lessons, risks)
  claim result.is_empty() or lacks_something(learned, needs, date)
  claim every gap in result { is_on_record(lessons, gap.cause) }
  claim every gap in result {
    is_behind_a_gap(needs, date, learned, lessons, risks, gap.cause)
  }

  claim every need in needs {
    deadline = need.deadline(date)
    learned.has(need.module, deadline) or any gap in result {
      gap.cause is :cancellation(_) or not is_taken_away(lessons, risks, need.module, deadline)
    }
  }

  var gaps = List<Gap>()
  for need in needs {
    deadline = need.deadline(date)
    if not learned.has(need.module, deadline) {
      gaps.push(Gap {
        module: need.module,
        cause: why_lacking(need.module, deadline, lessons, risks).cause,
      })
    }
  }

  gaps
}

// What's passed on by the lessons that should have taught a module in time.
data Lack {
  cause: Cause,
  is_unbooked: Bool,
  // Those that a promise has moved past the deadline. Whatever they lacked on their booked dates is
  // missing from `is_unbooked`.
  moved_later: List<Size>,
}

// Lessons are traced in the order of their current dates, so one that's now after the deadline may
// have no risk yet. It passes on its own cause instead, which `trace_risks` keeps up to date.
fn why_lacking(module: Text, deadline: Date, lessons: [Lesson], risks: [Risk?]) -> Lack {
  proved require have_true_causes(lessons, risks)
  claim is_on_record(lessons, result.cause)
  claim result.cause is :not_booked or is_passed_on(lessons, risks, module, deadline, result.cause)
  claim if is_taken_away(lessons, risks, module, deadline) { result.cause is :cancellation(_) }

  var found: Cause? = none, is_unbooked = false, moved_later = List<Size>()
  for at, lesson in lessons {
    // Once a cancellation has been found, no later cause displaces it.
    invariant found is some(:cancellation(_))
      or every done in 0..at { not takes_away(lessons[done], risks[done], module, deadline) }

    if lesson.module != module or not was_due_before(lesson, deadline) { continue }
    passed_on = risks[at]?.cause else lesson.cause
    if passed_on is some(known) { found = kinder(found, known) }
    if risks[at] is some(traced) and traced.is_unbooked { is_unbooked = true }
    if lesson.booked_for < deadline <= lesson.date { moved_later.push(at) }
  }

  cause = found else :not_booked
  Lack { cause, is_unbooked: is_unbooked or cause is :not_booked, moved_later }
}

// A promise that has fallen through still counts against the school, but not against the student.
fn was_due_before(lesson: Lesson, deadline: Date) -> Bool {
  if lesson.is_added_after_full_repayment { return false }
  min(lesson.booked_for, lesson.date) < deadline
    or (lesson.cause is some(:cancellation(_)) and lesson.first_offered < deadline)
}
