// Shares the make-up places among the students.
//
// Endangered days are taken in date order, so the most urgent has first call on the places. Each is
// rescued or given up. Places that are left then go to the other missed modules. Next, what was
// given up is tried again, since moving students about can open a place after it was refused, and
// so can postponing a rescued lesson. Last, trips that are still lost are transferred.
part guarantees, rescuing, retrying, holding, postponing, transferring, revising
part proofs/planner, proofs/groups, proofs/transferring

import time { Date }
import ./catalog { Catalog }
import ./diary { Diary, Offers, Owed, Place, is_too_late }
import ./facts { Group, group_on }
import ./fates {
  Fate, delivered, is_taught, is_to_come, keep_causes, new_place, skills_with, taken_on,
}
import ./headcounts { expected_in, expects, is_expected }
import ./priority { Rank }
import ./risk { Risk }
import ./roster { Climber, Lesson, Roster, no_group_starts_overfull }
import ./season { MakeUpDay, Season, Student }
import ./seating { Seating, holds, same_transfers_keep_capacity, seated, transferred_into }
import ./settlement { MadeUp, Transferred }
import ./skills { Need, Skills }
import ./transfer { Transfer, Trip, bookings_are_apart, trips_of }

// A lesson that's missed or endangered, by its student's position and its own.
data Case { student: Size, lesson: Size }

// Returns the fate of each lesson of each student. `risks` and `ranks` have the same shape.
pub fn plan(
  roster: Roster,
  offers: Offers,
  risks: [List<Risk?>],
  ranks: [List<Rank>],
) -> List<List<Fate>> {
  proved require can_be_planned(roster, offers, risks, ranks)
  claim can_be_followed(roster, offers, risks, ranks, result) and overfill_no_group(roster, result)
  claim every at, climber in roster.climbers { strand_nothing(climber, result[at]) }

  var holds = Map<Case, Hold>()
  loop {
    fates = share_places(roster, offers, risks, ranks, holds)
    stranded = stranded_cases(roster.climbers, fates)
    if stranded.is_empty() { return fates }
    for case in stranded { holds[case] = longer_hold(holds.get(case)) }
  }
}

fn share_places(
  roster: Roster,
  offers: Offers,
  risks: [List<Risk?>],
  ranks: [List<Rank>],
  holds: Map<Case, Hold>,
) -> List<List<Fate>> {
  proved require can_be_planned(roster, offers, risks, ranks)
  claim can_be_followed(roster, offers, risks, ranks, result) and overfill_no_group(roster, result)

  climbers = roster.climbers
  var fates = List.filled_by(risks.size, at => fates_without_help(climbers[at], risks[at]))
  var seating = Seating.new(
    diaries: List.filled_by(
      risks.size,
      at => diary_of(climbers[at], risks[at], ranks[at], fates[at]),
    ),
    rooms: offers.days.map(day => roster.room_on(day)),
    trip_rooms: roster.trip_rooms(),
  )
  cases = cases_by_date(climbers, fates)

  spec first = seating
  proof first_capacity_is_real(first, offers, roster)
  rescue_endangered(edit seating, edit fates, offers, climbers, cases, holds)
  share_leftovers(edit seating, fates, offers, climbers, cases)
  prove await_places(climbers, risks, fates)
  retry_losses(edit seating, edit fates, offers, roster, cases, trips: [], with_leftovers: true)
  if end_holds(edit seating, fates, offers, roster, holds) {
    retry_losses(edit seating, edit fates, offers, roster, cases, trips: [], with_leftovers: false)
    retry_losses(edit seating, edit fates, offers, roster, cases, trips: [], with_leftovers: true)
  }

  // Each stage waits for the holds that the one before needs, so that it starts from what that
  // stage would have given alone.
  if stranded_in(seating, fates, offers, roster).is_empty() {
    save_bookings(edit seating, edit fates, offers, roster, risks, cases, trips: [])
  }

  trips = lost_trips(roster, fates)
  if not trips.is_empty() and stranded_in(seating, fates, offers, roster).is_empty() {
    transfer_lost_trips(edit seating, edit fates, offers, roster, risks, cases, trips)
  }

  revised = revise_all(seating, fates, offers, roster, proof_only(risks), ranks)
  proof every_group_has_room(Sharing { roster, offers, first, last: seating, fates: revised })
  revised
}

fn fates_without_help(climber: Climber, risks: [Risk?]) -> List<Fate> {
  proved require risk.are_traced(climber, risks)
  claim are_unhelped(climber, risks, result)
    and has_no_new_place(result)
    and are_possible(climber, risks, result)

  List.filled_by(risks.size, at => fate_without_help(climber.lessons[at], risks[at]))
}

fn fate_without_help(lesson: Lesson, found: Risk?) -> Fate {
  if lesson.state is :repaid_earlier { return :repaid_earlier }
  if found is some(traced) { :given_up(traced.cause) } else { delivered(lesson) }
}

// On one date, the student who's listed first comes first.
fn cases_by_date(climbers: [Climber], fates: [List<Fate>]) -> List<Case> {
  claim are_distinct(result) and every case in result { case.is_given_up(fates) }

  var cases = List<Case>()
  for student, own_fates in fates {
    invariant are_distinct(cases)
      and every case in cases { case.is_given_up(fates) and case.student < student }

    for lesson, fate in own_fates {
      if fate is :given_up(_) { cases.push(Case { student, lesson }) }
    }
  }

  cases.sorted_by(case => climbers[case.student].lessons[case.lesson].date)
}

fn diary_of(climber: Climber, risks: [Risk?], ranks: [Rank], fates: [Fate]) -> Diary {
  proved require risk.are_traced(climber, risks) and are_unhelped(climber, risks, fates)
  claim tracks(result, climber, fates) and result.needs.is_empty() and result.transfers.is_empty()
  claim every lesson in climber.lessons {
    if lesson.state is :expected { result.booked.has(lesson.date) }
  }

  claim every owed in result.owed { climber.lessons.get(owed.lesson)?.state is some(:missed) }

  var diary = Diary {
    skills: risk.safe_skills(climber, risks),
    booked: Set(),
    away: climber.away,
    ranks,
  }

  for at, lesson in climber.lessons {
    invariant identical(diary.away, climber.away) and diary.needs.is_empty()

    if lesson.state is :expected { diary.booked.add(lesson.date) }
    if lesson.state is :missed and fates[at].offers_make_up() { diary.allow_make_up(at, lesson) }
  }

  diary
}
