// Why a cancellation is blamed for just the losses that it had a part in.
part of risk

// It's the cause of a lesson that should have taught the module in time.
spec fn is_passed_on(
  lessons: [Lesson],
  risks: [Risk?],
  module: Text,
  deadline: Date,
  cause: Cause,
) -> Bool {
  any at, lesson in lessons {
    should_have_taught(lesson, module, deadline)
      and (lesson.cause == cause or (risks.get(at) is some(some(risk)) and risk.cause == cause))
  }
}

spec fn is_behind_a_gap(
  needs: [Need],
  date: Date,
  learned: Skills,
  lessons: [Lesson],
  risks: [Risk?],
  cause: Cause,
) -> Bool {
  cause is :not_booked or any need in needs {
    not learned.has(need.module, need.deadline(date))
      and is_passed_on(lessons, risks, need.module, need.deadline(date), cause)
  }
}

spec fn knows_what_is_on_track(climber: Climber, learned: Skills, until: Date) -> Bool {
  every module: Text {
    every deadline: Date {
      if deadline <= until and is_on_track_for(climber, module, deadline) {
        learned.has(module, deadline)
      }
    }
  }
}

proof fn chain_is_fair(climber: Climber, lesson: Lesson, cause: Cause, chain: Chain) {
  require leads_back_to(climber, lesson, cause, chain.links)
  claim is_fairly_blamed(climber, lesson, cause)
}

proof fn chain_grows(
  climber: Climber,
  lesson: Lesson,
  need: Need,
  date: Date,
  earlier: Lesson,
  cause: Cause,
) {
  require dates_due(lesson).has(date)
  require lesson.needs.has(need) and climber.lessons.has(earlier)
  require depends_on(climber, need, date, earlier) and is_fairly_blamed(climber, earlier, cause)
  claim is_fairly_blamed(climber, lesson, cause)

  prove every chain: Chain {
    if leads_back_to(climber, earlier, cause, chain.links) {
      is_fairly_blamed(climber, lesson, cause)
    }
  } by {
    chain_is_fair(climber, lesson, cause, Chain { links: max(chain.links, 0) + 1 })
  }
}

proof fn gaps_blame_fairly(
  climber: Climber,
  risks: [Risk?],
  learned: Skills,
  lesson: Lesson,
  date: Date,
  cause: Cause,
) {
  require dates_due(lesson).has(date)
  require are_fairly_blamed(climber, risks) and knows_what_is_on_track(climber, learned, date)
  require is_behind_a_gap(lesson.needs, date, learned, climber.lessons, risks, cause)
  claim is_fairly_blamed(climber, lesson, cause)

  prove every need in lesson.needs {
    every earlier in climber.lessons {
      if depends_on(climber, need, date, earlier) and is_fairly_blamed(climber, earlier, cause) {
        is_fairly_blamed(climber, lesson, cause)
      }
    }
  } by {
    chain_grows(climber, lesson, need, date, earlier, cause)
  }
}

spec fn has_fair_excuses(climber: Climber, excused: Climber) -> Bool {
  every at, lesson in climber.lessons {
    if excused.lessons.get(at)?.cause is some(cause) and lesson.cause != cause {
      is_fairly_blamed(climber, lesson, cause)
    }
  }
}

proof fn excuses_keep_track(climber: Climber, excused: Climber, at: Int) {
  require has_only_excuses_added(climber, excused) and 0 <= at < climber.lessons.size

  spec date = climber.lessons[at].date

  claim is_on_track(excused, excused.lessons[at]) == is_on_track(climber, climber.lessons[at])

  decreases facts.ordinal(date)

  prove every earlier, lesson in climber.lessons {
    if lesson.date < date {
      is_on_track(excused, excused.lessons[earlier]) == is_on_track(climber, lesson)
    }
  } by {
    excuses_keep_track(climber, excused, earlier)
  }
}

// A chain that ends at an excuse goes on from there to the cancellation behind it.
proof fn chains_go_past_excuses(
  climber: Climber,
  excused: Climber,
  at: Int,
  cause: Cause,
  links: Int,
) {
  require has_only_excuses_added(climber, excused) and has_fair_excuses(climber, excused)
  require 0 <= at < climber.lessons.size
    and leads_back_to(excused, excused.lessons[at], cause, links)
  claim is_fairly_blamed(climber, climber.lessons[at], cause)

  decreases links

  spec lesson = climber.lessons[at]
  if excused.lessons[at].cause != cause {
    prove every other_at, other in climber.lessons {
      is_on_track(excused, excused.lessons[other_at]) == is_on_track(climber, other)
    } by {
      excuses_keep_track(climber, excused, other_at)
    }

    prove every date in dates_due(lesson) {
      every need in lesson.needs {
        every earlier_at, earlier in excused.lessons {
          if depends_on(excused, need, date, earlier)
              and leads_back_to(excused, earlier, cause, links - 1) {
            is_fairly_blamed(climber, lesson, cause)
          }
        }
      }
    } by {
      chains_go_past_excuses(climber, excused, earlier_at, cause, links - 1)
      chain_grows(climber, lesson, need, date, climber.lessons[earlier_at], cause)
    }
  }
}

proof fn blame_needs_no_excuse(climber: Climber, excused: Climber, at: Int, cause: Cause) {
  require has_only_excuses_added(climber, excused) and has_fair_excuses(climber, excused)
  require 0 <= at < climber.lessons.size and is_fairly_blamed(excused, excused.lessons[at], cause)
  claim is_fairly_blamed(climber, climber.lessons[at], cause)

  prove every chain: Chain {
    if leads_back_to(excused, excused.lessons[at], cause, chain.links) {
      is_fairly_blamed(climber, climber.lessons[at], cause)
    }
  } by {
    chains_go_past_excuses(climber, excused, at, cause, chain.links)
  }
}

// A cancellation is the lesson's own cause or its excuse, or else it was traced in time to pass on.
pub spec fn blames_school(lesson: Lesson, found: Risk?) -> Bool {
  lesson.cause is some(:cancellation(_))
    or (lesson.date <= lesson.booked_for and found is some(risk) and risk.cause is :cancellation(_))
}

pub proof fn gaps_are_blamed(climber: Climber, risks: [Risk?], at: Int, date: Date, need: Need) {
  require are_traced(climber, risks) and needs_no_excuse(climber, risks) and 0 <= at < risks.size

  spec lesson = climber.lessons[at]

  require lesson.date == lesson.booked_for or lesson.date == lesson.promised_for
  require dates_due(lesson).has(date) and lesson.needs.has(need)
  require not is_safely_taught(climber, risks, need.module, need.deadline(date))
  require is_taken_away(climber.lessons, risks, need.module, need.deadline(date))

  claim blames_school(lesson, risks[at])

  prove is_out_of_reach(climber, risks, lesson.needs, date)
}
