// Shares the make-up places, and the room on later runnings, among the students.
//
// `share_places` goes through these stages, and each has a file of its own:
// 1. rescuing: endangered days are rescued or given up, in date order. The places that are left go
//    to the other missed modules, which are called leftovers.
// 2. retrying: what was refused is tried again. Each later stage does that too, after its changes.
// 3. holding: places that were held in vain are freed.
// 4. postponing: a rescued lesson is made up on another date, if that saves a booking.
// 5. transferring: trips that are still lost move to later runnings.
// 6. revising: the places and transfers are written into each student's fates.
//
// A student who was refused a day can end up ready for it, after its date or its room has gone to
// something else. They're then stranded. `plan` starts the sharing again, and this time holds that
// date and room for them, until nobody is stranded. guarantees.stet says what's true of its answer.
part guarantees, rescuing, retrying, holding, postponing, transferring, revising
part proofs/planner, proofs/groups, proofs/transferring

import time { Date }
import ./catalog { Catalog }
import ./diary { Diary, Offers, Owed, Place, is_too_late }
import ./facts { Group, group_on }
import ./fates {
  Fate, delivered, is_taught, is_to_come, keep_causes, new_place, skills_with, taken_on,
}
import ./headcounts { expected_in, expects, is_expected }
import ./priority { Rank }
import ./risk { Risk }
import ./roster { Climber, Lesson, Roster, no_group_starts_overfull }
import ./season { MakeUpDay, Season, Student }
import ./seating { Seating, has_place_on, same_transfers_keep_capacity, seated, transferred_into }
import ./settlement { MadeUp, Transferred }
import ./skills { Need, Skills }
import ./transfer { Transfer, Trip, bookings_are_apart, trips_of }

// A lesson that's missed or endangered, by its student's position and its own.
data Case { student: Size, lesson: Size }

// What every stage reads, and none changes.
type Problem {
  roster: read Roster,
  offers: read Offers,
  risks: [List<Risk?>],  // For each lesson of each student.
  ranks: [List<Rank>],   // The same.
  cases: List<Case>,     // In date order.
}
  claim can_be_planned(@roster, @offers, @risks, @ranks)
  claim are_distinct(@cases) and every case in @cases { case.is_at_risk(@roster.climbers, @risks) }

fn Problem.lesson_of(self, case: Case) -> read Lesson {
  @roster.climbers[case.student].lessons[case.lesson]
}

// What the stages have decided so far. Its fates only say which lessons are kept on their dates,
// and why the others aren't. Places and transfers are still in the seating, where they can move.
data Sharing {
  seating: Seating,
  fates: List<List<Fate>>,
  trips: List<LostTrip> = [],  // Those to transfer. There are none until that stage begins.
}

// Returns the fate of each lesson of each student. `risks` and `ranks` have the same shape.
pub fn plan(
  roster: Roster,
  offers: Offers,
  risks: [List<Risk?>],
  ranks: [List<Rank>],
) -> List<List<Fate>> {
  proved require can_be_planned(roster, offers, risks, ranks)
  claim can_be_followed(roster, offers, risks, ranks, result) and overfill_no_group(roster, result)
  claim every at, climber in roster.climbers { strand_nothing(climber, result[at]) }

  problem = Problem { roster, offers, risks, ranks, cases: cases_by_date(roster.climbers, risks) }
  var holds = Map<Case, Hold>()
  loop {
    fates = share_places(problem, holds)
    stranded = stranded_cases(roster.climbers, fates)
    if stranded.is_empty() { return fates }
    for case in stranded { holds[case] = longer_hold(holds.get(case)) }
  }
}

fn share_places(problem: Problem, holds: Map<Case, Hold>) -> List<List<Fate>> {
  spec roster = problem.roster
  spec offers = problem.offers

  claim can_be_followed(roster, offers, problem.risks, problem.ranks, result)
    and overfill_no_group(roster, result)

  var sharing = Sharing.new(problem)
  spec first = sharing.seating
  sharing.rescue_endangered(problem, holds)
  sharing.share_leftovers(problem)
  sharing.retry_losses(problem, down_to: :leftovers)
  if sharing.end_holds(problem, holds) {
    // Everyone's booked days have first call on the places that were freed. One pass would let an
    // earlier leftover take them.
    sharing.retry_losses(problem, down_to: :rescues)
    sharing.retry_losses(problem, down_to: :leftovers)
  }

  // If anyone is stranded, `plan` is about to start again with a hold for them. Waiting for that
  // means that each of these stages starts from what the ones before it would have given alone.
  if sharing.stranded(problem).is_empty() { sharing.save_bookings(problem) }
  sharing.trips = lost_trips(problem.roster, sharing.fates)
  if not sharing.trips.is_empty() and sharing.stranded(problem).is_empty() {
    sharing.transfer_lost_trips(problem)
  }

  fates = sharing.revised_fates(problem)
  proof every_group_has_room(Planning { roster, offers, first, last: sharing.seating, fates })
  fates
}

// Nobody has a new place yet, and each endangered lesson still has its date and its room.
fn Sharing.new(problem: Problem) -> Sharing {
  claim result.is_consistent(problem)
  claim every diary in result.seating.diaries { diary.transfers.is_empty() }
  claim has_real_capacity(result.seating, problem.offers, problem.roster)
  claim every case in problem.cases {
    case.is_waiting(result.seating.diaries, problem.roster.climbers, result.fates)
  }

  Problem { roster, offers, risks, ranks, .. } = problem
  fates = List.filled_by(risks.size, at => fates_without_help(roster.climbers[at], risks[at]))
  seating = Seating.new(
    diaries: List.filled_by(
      risks.size,
      at => diary_of(roster.climbers[at], risks[at], ranks[at], fates[at]),
    ),
    rooms: offers.days.map(day => roster.room_on(day)),
    trip_rooms: roster.trip_rooms(),
  )

  proof first_capacity_is_real(seating, offers, roster)
  Sharing { seating, fates }
}

fn fates_without_help(climber: Climber, risks: [Risk?]) -> List<Fate> {
  proved require risk.are_traced(climber, risks)
  claim are_unhelped(climber, risks, result)
    and has_no_new_place(result)
    and are_possible(climber, risks, result)

  List.filled_by(risks.size, at => fate_without_help(climber.lessons[at], risks[at]))
}

fn fate_without_help(lesson: Lesson, found: Risk?) -> Fate {
  if lesson.state is :repaid_earlier { return :repaid_earlier }
  if found is some(traced) { :given_up(traced.cause) } else { delivered(lesson) }
}

// On one date, the student who's listed first comes first.
fn cases_by_date(climbers: [Climber], risks: [List<Risk?>]) -> List<Case> {
  claim are_distinct(result) and every case in result { case.is_at_risk(climbers, risks) }

  var cases = List<Case>()
  for student, climber in climbers {
    invariant are_distinct(cases)
      and every case in cases { case.is_at_risk(climbers, risks) and case.student < student }

    for at, lesson in climber.lessons {
      if risks[student][at] is not none and lesson.state is not :repaid_earlier {
        cases.push(Case { student, lesson: at })
      }
    }
  }

  cases.sorted_by(case => climbers[case.student].lessons[case.lesson].date)
}

fn diary_of(climber: Climber, risks: [Risk?], ranks: [Rank], fates: [Fate]) -> Diary {
  proved require risk.are_traced(climber, risks) and are_unhelped(climber, risks, fates)
  claim tracks(result, climber, fates) and result.needs.is_empty() and result.transfers.is_empty()
  claim every lesson in climber.lessons {
    if lesson.state is :expected { result.booked.has(lesson.date) }
  }

  claim every owed in result.owed { climber.lessons.get(owed.lesson)?.state is some(:missed) }

  var diary = Diary { skills: risk.safe_skills(climber, risks), booked: Map(), away: climber.away }

  spec safe = diary.skills
  for at, lesson in climber.lessons {
    invariant identical(diary.away, climber.away) and diary.needs.is_empty()
    invariant identical(diary.skills, safe)

    if lesson.state is :expected { diary.booked[lesson.date] = :climbing }
    if lesson.state is :missed and fates[at].offers_make_up() {
      diary.allow_make_up(at, lesson, ranks[at])
    }
  }

  diary
}
