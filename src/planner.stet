// Shares the make-up places among the students.
//
// Endangered days are taken in date order, so the most urgent has first call on the places. Each is
// rescued or given up. Places that are left then go to the other missed modules. Next, what was
// given up is tried again, since moving students about can open a place after it was refused, and
// so can postponing a rescued lesson. Last, trips that are still lost are transferred.
part holding, postponing, transferring, proofs/planner, proofs/groups, proofs/transferring

import time { Date }
import ./catalog { Catalog }
import ./diary { Diary, Offers, Owed, Place, is_too_late }
import ./facts { Group, group_on }
import ./fates {
  Fate, delivered, is_taught, is_to_come, keep_causes, new_place, skills_with, taken_on,
}
import ./headcounts { expected_in, expects, is_expected }
import ./priority { Rank }
import ./risk { Risk }
import ./roster { Climber, Lesson, Roster, no_group_starts_overfull }
import ./season { MakeUpDay, Season, Student }
import ./seating { Seating, holds, same_transfers_keep_capacity, seated, transferred_into }
import ./settlement { MadeUp, Transferred }
import ./skills { Need, Skills }
import ./transfer { Transfer, Trip, bookings_are_apart, trips_of }

// A lesson that's missed or endangered, by its student's position and its own.
data Case { student: Size, lesson: Size }

// The fates that a lesson can have.
pub spec fn is_possible(lesson: Lesson, found: Risk?, fate: Fate) -> Bool {
  if lesson.state is :repaid_earlier { return fate is :repaid_earlier }
  if fate == delivered(lesson) { return lesson.state is not :missed }
  found is some(traced) and match fate {
    :given_up(cause) => cause == traced.cause
    :made_up(made_up) => made_up.cause == traced.cause
    :transferred(moved) => moved.cause == traced.cause
    else => false
  }
}

pub spec fn are_possible(climber: Climber, risks: [Risk?], fates: [Fate]) -> Bool {
  risks.size == climber.lessons.size
    and fates.size == climber.lessons.size
    and every at, lesson in climber.lessons { is_possible(lesson, risks[at], fates[at]) }
}

pub spec fn are_safe(climber: Climber, fates: [Fate], open_days: [MakeUpDay]) -> Bool {
  opaque
  have_prerequisites(climber, fates)
    and are_on_separate_dates(climber, fates)
    and use_open_days(climber, fates, open_days)
}

pub spec fn have_prerequisites(climber: Climber, fates: [Fate]) -> Bool {
  fates.size == climber.lessons.size and every at, lesson in climber.lessons {
    if is_to_come(lesson, fates[at]) and taken_on(lesson, fates[at]) is some(date) {
      every need in lesson.needs { is_taught(climber, fates, need.module, need.deadline(date)) }
    }
  }
}

pub spec fn are_on_separate_dates(climber: Climber, fates: [Fate]) -> Bool {
  fates.size == climber.lessons.size and every at, lesson in climber.lessons {
    every other_at, other in climber.lessons {
      if other_at != at and is_to_come(lesson, fates[at]) and is_to_come(other, fates[other_at]) {
        taken_on(lesson, fates[at]) != taken_on(other, fates[other_at])
      }
    }
  }
}

pub spec fn use_open_days(climber: Climber, fates: [Fate], open_days: [MakeUpDay]) -> Bool {
  fates.size == climber.lessons.size and every at, lesson in climber.lessons {
    if new_place(fates[at]) is some(made_up) {
      not climber.away.has(made_up.date)
        and any day in open_days { is_place_on(made_up, day, lesson) }
    }
  }
}

pub spec fn is_place_on(made_up: MadeUp, day: MakeUpDay, lesson: Lesson) -> Bool {
  made_up.make_up_day == day.id
    and made_up.date == day.date
    and made_up.guide == day.guide
    and lesson.module == day.module
    and made_up.cause is some(cause)
    and cause.offers_make_up()
}

// `are_safe` is about the days that aren't transferred, and this is about the rest.
pub spec fn are_safely_transferred(season: Season, climber: Climber, fates: [Fate]) -> Bool {
  opaque
  fates.size == climber.lessons.size and every at, fate in fates {
    if fate is :transferred(moved) {
      can_take(season, climber, fates, moved)
        and has_nothing_else_on(climber, fates, moved.date, at)
    }
  }
}

pub spec fn can_take(season: Season, climber: Climber, fates: [Fate], moved: Transferred) -> Bool {
  moved.cause.offers_transfer()
    and not climber.away.has(moved.date)
    and facts.course_named(season, moved.course) is some(running)
    and running.days.first() is some(first)
    and season.as_of < first.date <= moved.date
    and every module in running.requires { is_taught(climber, fates, module, first.date) }
}

pub spec fn has_nothing_else_on(climber: Climber, fates: [Fate], date: Date, at: Int) -> Bool {
  every other_at, other in climber.lessons {
    if other_at != at and other_at < fates.size {
      not (fates[other_at] is :transferred(moved) and moved.date == date)
        and not (is_to_come(other, fates[other_at]) and taken_on(other, fates[other_at]) == date)
    }
  }
}

// A lesson only moves along with the rest of its trip.
pub spec fn move_whole(season: Season, student: Student, fates: [Fate]) -> Bool {
  opaque
  every at, fate in fates {
    if fate is :transferred(_) {
      any given: Transfer {
        given.is_allowed(season, student) and given.trip.has_lesson(at) and given.is_shown_in(fates)
      }
    }
  }
}

pub spec fn joins(group: Group, climber: Climber, fates: [Fate]) -> Bool {
  opaque
  any at, lesson in climber.lessons { at < fates.size and puts_in(group, lesson, fates[at]) }
}

pub spec fn puts_in(group: Group, lesson: Lesson, fate: Fate) -> Bool {
  (fate == delivered(lesson) and is_expected(lesson, group))
    or (new_place(fate) is some(place) and place.guide == group.guide and place.date == group.date)
    or (fate is :transferred(moved)
      and group == Group { guide: moved.guide, date: moved.date, is_make_up_only: false })
}

pub spec fn planned_in(group: Group, climbers: [Climber], fates: [List<Fate>]) -> Int {
  range_list(0, climbers.size)
    .count(at => 0 <= at < min(climbers.size, fates.size) and joins(group, climbers[at], fates[at]))
}

pub spec fn can_be_planned(
  roster: Roster,
  offers: Offers,
  risks: [List<Risk?>],
  ranks: [List<Rank>],
) -> Bool {
  risks.size == roster.climbers.size == ranks.size
    and every at, climber in roster.climbers { ranks[at].size == climber.lessons.size }
    and every at, climber in roster.climbers { risk.are_traced(climber, risks[at]) }
    and every climber in roster.climbers { climber.has_no_clash() }
    and every day in offers.days { facts.is_on_offer(roster.catalog.source, day) }
    and offers.days.all_distinct(day => group_on(day, false))
}

pub spec fn can_be_followed(
  roster: Roster,
  offers: Offers,
  risks: [List<Risk?>],
  ranks: [List<Rank>],
  fates: [List<Fate>],
) -> Bool {
  fates.size == risks.size == ranks.size == roster.climbers.size
    and every at, climber in roster.climbers {
      are_possible(climber, risks[at], fates[at])
        and are_safe(climber, fates[at], offers.days)
        and are_safely_transferred(roster.catalog.source, climber, fates[at])
        and move_whole(roster.catalog.source, climber.student, fates[at])
        and priority.are_in_rank_order(climber, ranks[at], fates[at])
    }
}

pub spec fn overfill_no_group(roster: Roster, fates: [List<Fate>]) -> Bool {
  every group: Group {
    facts.has_room(roster.catalog.source, group, planned_in(group, roster.climbers, fates))
  }
}

// Returns the fate of each lesson of each student. `risks` and `ranks` have the same shape.
pub fn plan(
  roster: Roster,
  offers: Offers,
  risks: [List<Risk?>],
  ranks: [List<Rank>],
) -> List<List<Fate>> {
  proved require can_be_planned(roster, offers, risks, ranks)
  claim can_be_followed(roster, offers, risks, ranks, result) and overfill_no_group(roster, result)
  claim every at, climber in roster.climbers { strand_nothing(climber, result[at]) }

  var holds = Map<Case, Hold>()
  loop {
    fates = share_places(roster, offers, risks, ranks, holds)
    stranded = stranded_cases(roster.climbers, fates)
    if stranded.is_empty() { return fates }
    for case in stranded { holds[case] = longer_hold(holds.get(case)) }
  }
}

fn share_places(
  roster: Roster,
  offers: Offers,
  risks: [List<Risk?>],
  ranks: [List<Rank>],
  holds: Map<Case, Hold>,
) -> List<List<Fate>> {
  proved require can_be_planned(roster, offers, risks, ranks)
  claim can_be_followed(roster, offers, risks, ranks, result) and overfill_no_group(roster, result)

  climbers = roster.climbers
  var fates = List.filled_by(risks.size, at => fates_without_help(climbers[at], risks[at]))
  var seating = Seating.new(
    diaries: List.filled_by(
      risks.size,
      at => diary_of(climbers[at], risks[at], ranks[at], fates[at]),
    ),
    rooms: offers.days.map(day => roster.room_on(day)),
    trip_rooms: roster.trip_rooms(),
  )
  cases = cases_by_date(climbers, fates)

  spec first = seating
  proof first_capacity_is_real(first, offers, roster)
  rescue_endangered(edit seating, edit fates, offers, climbers, cases, holds)
  share_leftovers(edit seating, fates, offers, climbers, cases)
  prove await_places(climbers, risks, fates)
  retry_losses(edit seating, edit fates, offers, roster, cases, trips: [], with_leftovers: true)
  if end_holds(edit seating, fates, offers, roster, holds) {
    retry_losses(edit seating, edit fates, offers, roster, cases, trips: [], with_leftovers: false)
    retry_losses(edit seating, edit fates, offers, roster, cases, trips: [], with_leftovers: true)
  }

  // Each stage waits for the holds that the one before needs, so that it starts from what that
  // stage would have given alone.
  if stranded_in(seating, fates, offers, roster).is_empty() {
    save_bookings(edit seating, edit fates, offers, roster, risks, cases, trips: [])
  }

  trips = lost_trips(roster, fates)
  if not trips.is_empty() and stranded_in(seating, fates, offers, roster).is_empty() {
    transfer_lost_trips(edit seating, edit fates, offers, roster, risks, cases, trips)
  }

  revised = revise_all(seating, fates, offers, roster, proof_only(risks), ranks)
  proof every_group_has_room(Sharing { roster, offers, first, last: seating, fates: revised })
  revised
}

fn revise_all(
  seating: Seating,
  fates: [List<Fate>],
  offers: Offers,
  roster: Roster,
  risks: ProofOnly<List<List<Risk?>>>,
  ranks: [List<Rank>],
) -> List<List<Fate>> {
  proved require can_be_planned(roster, offers, risks, ranks)
  proved require is_in_step(seating, fates, offers, roster)
    and await_places(roster.climbers, risks, fates)
  claim can_be_followed(roster, offers, risks, ranks, result)
  claim every at, climber in roster.climbers {
    is_counted(climber, result[at], seating.diaries[at], seating.places[at], offers)
  }

  List.filled_by(fates.size, at => {
    revised_fates(
      roster.catalog,
      roster.climbers[at],
      fates[at],
      ranks[at],
      seating.diaries[at],
      seating.places[at],
      offers,
    )
  })
}

fn rescue_endangered(
  edit seating: Seating,
  edit fates: List<List<Fate>>,
  offers: Offers,
  climbers: [Climber],
  cases: [Case],
  holds: Map<Case, Hold>,
) {
  proved require seating.serves_everyone(offers) and all_track(seating.diaries, climbers, fates)
  proved require every climber in climbers { climber.has_no_clash() }
  proved require are_distinct(cases)
  proved require every case in cases { case.is_waiting(seating.diaries, climbers, fates) }
  claim seating.serves_everyone(offers) and all_track(seating.diaries, climbers, fates)
  claim every at, climber in climbers { are_rescued_from(climber, old fates[at], fates[at]) }
  claim invents_no_room(old seating, seating, offers, climbers)
  claim have_same_transfers((old seating).diaries, seating.diaries)

  for step, case in cases {
    invariant seating.serves_everyone(offers) and all_track(seating.diaries, climbers, fates)
    invariant every later in step..cases.size {
      cases[later].is_waiting(seating.diaries, climbers, fates)
    }

    climber = climbers[case.student]
    if climber.lessons[case.lesson].state is :expected {
      spec before = seating
      decide(edit seating, edit fates[case.student], offers, climber, case, holds.has(case))
      proof decisions_invent_no_room(before, seating, offers, climbers, case)
    }
  }
}

fn decide(
  edit seating: Seating,
  edit fates: List<Fate>,
  offers: Offers,
  climber: Climber,
  case: Case,
  is_held: Bool,
) {
  proved require case.student < seating.diaries.size
    and case.lesson < climber.lessons.size == fates.size

  spec lesson_at = case.lesson
  spec endangered = climber.lessons[lesson_at]

  proved require seating.serves_everyone(offers)
    and tracks(seating.diaries[case.student], climber, fates)
  proved require climber.has_no_clash()
    and endangered.state is :expected
    and fates[lesson_at] is :given_up(_)
  proved require seating.diaries[case.student].booked.has(endangered.date)
  proved require not owes(seating.diaries[case.student], lesson_at)
  claim every other: Size {
    if other != lesson_at and owes(seating.diaries[case.student], other) {
      owes((old seating).diaries[case.student], other)
    }
  }

  claim seating.serves_everyone(offers) and seating.changes_only(old seating, case.student)
  claim tracks(seating.diaries[case.student], climber, fates)
  claim fates == old fates or fates == (old fates).with_item_at(lesson_at, delivered(endangered))
  claim frees_at_most(old seating, seating, offers, case.student, endangered)
  claim have_same_transfers((old seating).diaries, seating.diaries)

  spec before = seating.diaries[case.student]
  lesson = climber.lessons[case.lesson]
  if rescue(edit seating, offers, case, lesson, fates[case.lesson].offers_make_up(), is_held) {
    proof rescue_is_tracked(before, seating.diaries[case.student], climber, fates, case.lesson)
    fates[case.lesson] = delivered(lesson)
  }
}

fn share_leftovers(
  edit seating: Seating,
  fates: [List<Fate>],
  offers: Offers,
  climbers: [Climber],
  cases: [Case],
) {
  proved require seating.serves_everyone(offers) and all_track(seating.diaries, climbers, fates)
  claim seating.serves_everyone(offers) and all_track(seating.diaries, climbers, fates)
  claim invents_no_room(old seating, seating, offers, climbers)
  claim every at, diary in seating.diaries { diary.has_more_needs_than((old seating).diaries[at]) }

  for case in cases {
    invariant every at, diary in seating.diaries {
      diary.has_more_needs_than((old seating).diaries[at])
    }

    lesson = climbers[case.student].lessons[case.lesson]
    if fates[case.student][case.lesson].offers_make_up() and lesson.module is some(module) {
      _ = seating.provide(offers, case.student, [Need { module, before: none }])
    }
  }

  prove every at, diary in seating.diaries { tracks(diary, climbers[at], fates[at]) } by {
    more_needs_are_tracked((old seating).diaries[at], diary, climbers[at], fates[at])
  }

  proof same_transfers_keep_capacity(old seating, seating, offers)
}

// Goes on until no lost day can be saved, and none of `trips` can get a running or an earlier one,
// by its student's own places and the empty ones.
fn retry_losses(
  edit seating: Seating,
  edit fates: List<List<Fate>>,
  offers: Offers,
  roster: Roster,
  cases: [Case],
  trips: [LostTrip],
  with_leftovers: Bool,
) {
  proved require is_in_step(seating, fates, offers, roster)
  proved require every lost in trips { lost.is_in(roster) }
  claim is_in_step(seating, fates, offers, roster)
  claim are_all_rescued_from(roster.climbers, old fates, fates)
  claim invents_no_room(old seating, seating, offers, roster.climbers)

  var has_gained = true
  while has_gained {
    invariant is_in_step(seating, fates, offers, roster)
    invariant are_all_rescued_from(roster.climbers, old fates, fates)

    has_gained = false
    for case in cases {
      if retry(edit seating, edit fates[case.student], offers, roster, case, with_leftovers) {
        has_gained = true
      }
    }

    if move_trips(edit seating, fates, offers, roster, trips, may_move_others: false) {
      has_gained = true
    }
  }
}

// Tries to put the student back on a lost lesson, or else to make it up. Nobody else is moved.
fn retry(
  edit seating: Seating,
  edit fates: List<Fate>,
  offers: Offers,
  roster: Roster,
  case: Case,
  may_make_up: Bool,
) -> Bool {
  spec climbers = roster.climbers

  proved require case.student < climbers.size == seating.diaries.size

  spec climber = climbers[case.student]

  proved require seating.serves_everyone(offers)
    and tracks(seating.diaries[case.student], climber, fates)
  proved require climber.has_no_clash()
  proved require may_transfer(roster.catalog.source, seating.diaries[case.student], climber, fates)
  claim may_transfer(roster.catalog.source, seating.diaries[case.student], climber, fates)
  claim seating.serves_everyone(offers) and seating.changes_only(old seating, case.student)
  claim tracks(seating.diaries[case.student], climber, fates)
  claim are_rescued_from(climber, old fates, fates)
  claim invents_no_room(old seating, seating, offers, climbers)

  spec before = seating
  lesson = roster.climbers[case.student].lessons[case.lesson]
  if fates[case.lesson] is not :given_up(_) { return false }

  // A postponed lesson isn't lost, so it has no call on places ahead of the leftovers.
  if not may_make_up and seating.diaries[case.student].assured.has(case.lesson) { return false }
  if lesson.state is :expected {
    diary = rebooked(seating.diaries[case.student], roster.climbers[case.student], case.lesson)
    if seating.readmit(offers, case.student, lesson, diary) {
      proof readmissions_invent_no_room(before, seating, offers, climbers, case)
      fates[case.lesson] = delivered(lesson)
      return true
    }
  }

  if not may_make_up { return false }
  need = Need { module: lesson.module else return false, before: none }
  var asking = copy seating.diaries[case.student]
  if not fates[case.lesson].offers_make_up() or asking.needs.has(need) { return false }
  asking.add_needs([need])
  spec unserved = seating
  is_served = seating.adopt(offers, case.student, asking)
  proof same_transfers_keep_capacity(unserved, seating, offers)
  proof same_dates_invent_no_room(before, seating, offers, climbers)
  is_served
}

// The diary with a lesson put back, and asking for all that it needs. It gives up any transfer of
// that lesson, or onto its date.
fn rebooked(diary: Diary, climber: Climber, at: Size) -> Diary {
  require at < climber.lessons.size and climber.lessons[at].state is :expected
  proved require climber.has_no_clash()
  claim every date: Date {
    result.booked.has(date) == (diary.booked.has(date) or date == climber.lessons[at].date)
  }

  claim every fates: List<Fate> {
    if tracks(diary, climber, fates) {
      tracks(result, climber, fates.with_item_at(at, delivered(climber.lessons[at])))
    }
  }

  claim every season: Season {
    every fates: List<Fate> {
      if at < fates.size and may_transfer(season, diary, climber, fates) {
        may_transfer(
          season,
          result,
          climber,
          fates.with_item_at(at, delivered(climber.lessons[at])),
        )
      }
    }
  }

  lesson = climber.lessons[at]
  var changed = copy diary
  changed.owed.retain(owed => owed.lesson != at)
  changed.assured.retain(other => other != at)
  changed.transfers.retain(given => not given.trip.has_lesson(at) and not given.is_on(lesson.date))
  changed.booked.add(lesson.date)
  changed.skills.learn(lesson.module, lesson.date)
  changed.add_needs(lesson.needs_on(lesson.date))
  changed
}

fn revised_fates(
  catalog: Catalog,
  climber: Climber,
  fates: [Fate],
  ranks: [Rank],
  diary: Diary,
  places: [Place],
  offers: Offers,
) -> List<Fate> {
  spec season = catalog.source

  proved require climber.has_no_clash() and ranks.size == climber.lessons.size
  proved require tracks(diary, climber, fates) and may_transfer(season, diary, climber, fates)
  proved require has_no_new_place(fates) and diary.allows(offers, places)
  claim every risks: List<Risk?> {
    if are_possible(climber, risks, fates) { are_possible(climber, risks, result) }
  }

  claim priority.are_in_rank_order(climber, ranks, result)
  claim are_safe(climber, result, offers.days)
  claim are_safely_transferred(season, climber, result)
    and move_whole(season, climber.student, result)
  claim is_counted(climber, result, diary, places, offers)

  placed = with_places(climber, fates, ranks, diary, places, offers)
  revised = with_transfers(placed, diary.transfers)

  spec step = Moving { season, climber, diary, places, offers, before: placed, after: revised }
  proof other_days_are_unharmed(step, ranks)
  proof transfers_are_safe(step)
  proof transfers_are_counted(step)
  proof trips_move_whole(step)
  revised
}

fn with_places(
  climber: Climber,
  fates: [Fate],
  ranks: [Rank],
  diary: Diary,
  places: [Place],
  offers: Offers,
) -> List<Fate> {
  require ranks.size == climber.lessons.size
  proved require climber.has_no_clash()
  proved require tracks(diary, climber, fates)
    and has_no_new_place(fates)
    and diary.allows(offers, places)
  claim every risks: List<Risk?> {
    if are_possible(climber, risks, fates) { are_possible(climber, risks, result) }
  }

  claim priority.are_in_rank_order(climber, ranks, result)
  claim are_safe(climber, result, offers.days)
  claim is_counted(climber, result, Diary { ..diary, transfers: [] }, places, offers)
  claim teaches_what_is_known(climber, result, diary, places)
  claim keep_causes(fates, result)

  var revised = copy fates
  for done, place in places {
    invariant are_given(fates, revised, diary, places[..done], offers)

    edit fate = revised[diary.owed[place.owed].lesson]
    fate = made_up_on(offers.days[place.offer], fate)
  }

  spec step = Handover { climber, diary, places, offers, before: fates, after: revised }
  proof given_places_are_safe(step)
  proof what_is_known_is_taught(step)
  priority.reassign(climber, ranks, revised)
}

fn fates_without_help(climber: Climber, risks: [Risk?]) -> List<Fate> {
  proved require risk.are_traced(climber, risks)
  claim are_unhelped(climber, risks, result)
    and has_no_new_place(result)
    and are_possible(climber, risks, result)

  List.filled_by(risks.size, at => fate_without_help(climber.lessons[at], risks[at]))
}

fn fate_without_help(lesson: Lesson, found: Risk?) -> Fate {
  if lesson.state is :repaid_earlier { return :repaid_earlier }
  if found is some(traced) { :given_up(traced.cause) } else { delivered(lesson) }
}

// On one date, the student who's listed first comes first.
fn cases_by_date(climbers: [Climber], fates: [List<Fate>]) -> List<Case> {
  claim are_distinct(result) and every case in result { case.is_given_up(fates) }

  var cases = List<Case>()
  for student, own_fates in fates {
    invariant are_distinct(cases)
      and every case in cases { case.is_given_up(fates) and case.student < student }

    for lesson, fate in own_fates {
      if fate is :given_up(_) { cases.push(Case { student, lesson }) }
    }
  }

  cases.sorted_by(case => climbers[case.student].lessons[case.lesson].date)
}

fn diary_of(climber: Climber, risks: [Risk?], ranks: [Rank], fates: [Fate]) -> Diary {
  proved require risk.are_traced(climber, risks) and are_unhelped(climber, risks, fates)
  claim tracks(result, climber, fates) and result.needs.is_empty() and result.transfers.is_empty()
  claim every lesson in climber.lessons {
    if lesson.state is :expected { result.booked.has(lesson.date) }
  }

  claim every owed in result.owed { climber.lessons.get(owed.lesson)?.state is some(:missed) }

  var diary = Diary {
    skills: risk.safe_skills(climber, risks),
    booked: Set(),
    away: climber.away,
    ranks,
  }

  for at, lesson in climber.lessons {
    invariant identical(diary.away, climber.away) and diary.needs.is_empty()

    if lesson.state is :expected { diary.booked.add(lesson.date) }
    if lesson.state is :missed and fates[at].offers_make_up() { diary.allow_make_up(at, lesson) }
  }

  diary
}

fn made_up_on(day: MakeUpDay, fate: Fate) -> Fate {
  proved require fate is :given_up(_)

  :given_up(cause) = fate else panic("only a missed lesson gets a place, and it gets just one")
  :made_up(MadeUp { make_up_day: day.id, date: day.date, guide: day.guide, cause })
}

// Tries to keep the student on an endangered lesson. Otherwise its date is freed, unless it's held,
// and the lesson itself may be made up later.
fn rescue(
  edit seating: Seating,
  offers: Offers,
  case: Case,
  lesson: Lesson,
  offers_make_up: Bool,
  is_held: Bool,
) -> Bool {
  proved require seating.serves_everyone(offers) and case.student < seating.diaries.size
  claim seating.serves_everyone(offers) and seating.changes_only(old seating, case.student)
  claim frees_at_most(old seating, seating, offers, case.student, lesson)
  claim have_same_transfers((old seating).diaries, seating.diaries)
  claim if result {
    is_after_rescue((old seating).diaries[case.student], seating.diaries[case.student], lesson)
  } else {
    is_after_loss(
      (old seating).diaries[case.student],
      seating.diaries[case.student],
      case.lesson,
      lesson,
      offers_make_up,
    )
  }

  if seating.provide(offers, case.student, lesson.needs_on(lesson.date)) {
    seating.diaries[case.student].skills.learn(lesson.module, lesson.date)
    proof same_transfers_keep_capacity(old seating, seating, offers)
    return true
  }

  proof same_transfers_keep_capacity(old seating, seating, offers)
  if not is_held { seating.withdraw(offers, case.student, lesson) }
  if offers_make_up {
    seating.diaries[case.student].allow_make_up(case.lesson, lesson)
  }

  false
}
