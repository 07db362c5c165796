// Decides which day a make-up day stands for, when a student has missed its module more than once.
import time { Date }
import ./facts { Group }
import ./fates { Fate, is_taught, keep_causes, new_place, skills_with }
import ./money
import ./planner { are_possible, are_safe, joins }
import ./risk { Risk }
import ./roster { Climber, Lesson }
import ./season { Cents, MakeUpDay }
import ./settlement { MadeUp }

// The lesson with the lowest rank comes first. That's the one with the largest penalty, then the
// earliest, and then that of the booking that's listed first.
pub data Rank { minus_penalty: Int, booked_for: Date, lesson: Int }

pub Rank is Ordered

pub spec fn are_ranks_of(
  lessons: [Lesson],
  risks: [Risk?],
  prices: [Cents],
  ranks: [Rank],
) -> Bool {
  ranks.size == lessons.size and every at, rank in ranks {
    rank.lesson == at
      and rank.booked_for == lessons[at].booked_for
      and if risks.get(at) is some(some(found)) {
        prices.get(at) is some(price)
          and -rank.minus_penalty == money.penalty(price, lessons[at].minimum_penalty, found.cause)
      }
  }
}

pub fn ranks_of(lessons: [Lesson], risks: [Risk?], prices: [Cents]) -> List<Rank> {
  claim are_ranks_of(lessons, risks, prices, result)

  List.filled_by(lessons.size, at => {
    penalty = if risks[at] is some(found) {
      money.penalty(prices[at], lessons[at].minimum_penalty, found.cause)
    } else {
      0
    }

    Rank { minus_penalty: -penalty, booked_for: lessons[at].booked_for, lesson: at }
  })
}

// The student could take this lesson in place of that one, on the make-up day that it has been
// given.
pub spec fn could_replace(climber: Climber, fates: [Fate], other: Int, at: Int) -> Bool {
  0 <= at < min(fates.size, climber.lessons.size)
    and 0 <= other < min(fates.size, climber.lessons.size)
    and new_place(fates[at]) is some(place)
    and fates[other].offers_make_up()
    and climber.lessons[other].module == climber.lessons[at].module
    and every need in climber.lessons[other].needs {
      is_taught(climber, fates, need.module, need.deadline(place.date))
    }
}

pub spec fn are_in_rank_order(climber: Climber, ranks: [Rank], fates: [Fate]) -> Bool {
  opaque
  every at, rank in ranks {
    every other, other_rank in ranks {
      if could_replace(climber, fates, other, at) { rank <= other_rank }
    }
  }
}

// Gives each new make-up day to the first lesson that it could stand for. The student climbs on the
// same dates, and learns the same things.
//
// This changes no known season, since the search already tries lessons in rank order. Keep it
// anyway: the proof of rule 5 in NOTES.md, `makes_up_the_right_days`, rests on this alone. Nothing
// is proved about the search's choice, which depends on when each student's places were last found.
pub fn reassign(climber: Climber, ranks: [Rank], take fates: List<Fate>) -> List<Fate> {
  proved require fates.size == climber.lessons.size == ranks.size
  claim are_in_rank_order(climber, ranks, result)
  claim are_equivalent(climber, old fates, result)

  while next_swap(climber, ranks, fates) is some((from, to)) {
    spec before = fates
    place = new_place(fates[from]) else never
    :given_up(cause) = fates[to] else never
    fates[to] = :made_up(MadeUp { ..place, cause })
    fates[from] = :given_up(place.cause else never)
    proof swaps_are_harmless(climber, before, fates, from, to)
  }

  fates
}

// A lesson that has a new make-up day, and the one that should have it instead.
fn next_swap(climber: Climber, ranks: [Rank], fates: [Fate]) -> (Int, Int)? {
  proved require fates.size == climber.lessons.size == ranks.size
  claim if result is some((from, to)) {
    could_replace(climber, fates, to, from)
  } else {
    are_in_rank_order(climber, ranks, fates)
  }

  learned = skills_with(climber, fates)
  for at, lesson in climber.lessons {
    invariant every done in 0..at {
      every other, other_rank in ranks {
        if could_replace(climber, fates, other, done) { ranks[done] <= other_rank }
      }
    }

    place = new_place(fates[at]) else continue
    var first = at
    for other_at, other in climber.lessons {
      invariant if first == at {
        every done in 0..other_at {
          if could_replace(climber, fates, done, at) { ranks[at] <= ranks[done] }
        }
      }

      if other.module == lesson.module
          and ranks[other_at] < ranks[first]
          and fates[other_at].offers_make_up()
          and other.needs.all(need => learned.has(need.module, need.deadline(place.date))) {
        first = other_at
      }
    }

    if first != at { return (at, first) }
  }

  none
}

// All that the planner proves of the first fates holds of the second too.
pub spec fn are_equivalent(climber: Climber, before: [Fate], after: [Fate]) -> Bool {
  keep_causes(before, after)
    and every module: Text {
      every deadline: Date {
        is_taught(climber, after, module, deadline) == is_taught(climber, before, module, deadline)
      }
    }
    and every risks: List<Risk?> {
      if are_possible(climber, risks, before) { are_possible(climber, risks, after) }
    }
    and every open_days: List<MakeUpDay> {
      if are_safe(climber, before, open_days) { are_safe(climber, after, open_days) }
    }
    and every group: Group {
      joins(group, climber, after) == joins(group, climber, before)
    }
}

proof fn swaps_are_harmless(climber: Climber, before: [Fate], after: [Fate], from: Int, to: Int) {
  require before.size == climber.lessons.size and could_replace(climber, before, to, from)
  require before[from] is :made_up(place)
    and place.cause is some(own)
    and before[to] is :given_up(cause)
    and after == before
      .with_item_at(to, :made_up(MadeUp { ..place, cause }))
      .with_item_at(from, :given_up(own))
  claim are_equivalent(climber, before, after)

  prove every module: Text {
    every deadline: Date {
      is_taught(climber, after, module, deadline) == is_taught(climber, before, module, deadline)
    }
  }
}
