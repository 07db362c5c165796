// Tries again what was refused, since moving students about can open a place afterwards.
part of planner

// Goes on until no lost day can be saved, and none of `trips` can get a running or an earlier one,
// by its student's own places and the empty ones.
fn retry_losses(
  edit seating: Seating,
  edit fates: List<List<Fate>>,
  offers: Offers,
  roster: Roster,
  cases: [Case],
  trips: [LostTrip],
  with_leftovers: Bool,
) {
  proved require is_in_step(seating, fates, offers, roster)
  proved require every lost in trips { lost.is_in(roster) }
  claim is_in_step(seating, fates, offers, roster)
  claim are_all_rescued_from(roster.climbers, old fates, fates)
  claim invents_no_room(old seating, seating, offers, roster.climbers)

  var has_gained = true
  while has_gained {
    invariant is_in_step(seating, fates, offers, roster)
    invariant are_all_rescued_from(roster.climbers, old fates, fates)

    has_gained = false
    for case in cases {
      if retry(edit seating, edit fates[case.student], offers, roster, case, with_leftovers) {
        has_gained = true
      }
    }

    if move_trips(edit seating, fates, offers, roster, trips, may_move_others: false) {
      has_gained = true
    }
  }
}

// Tries to put the student back on a lost lesson, or else to make it up. Nobody else is moved.
fn retry(
  edit seating: Seating,
  edit fates: List<Fate>,
  offers: Offers,
  roster: Roster,
  case: Case,
  may_make_up: Bool,
) -> Bool {
  spec climbers = roster.climbers

  proved require case.student < climbers.size == seating.diaries.size

  spec climber = climbers[case.student]

  proved require seating.serves_everyone(offers)
    and tracks(seating.diaries[case.student], climber, fates)
  proved require climber.has_no_clash()
  proved require may_transfer(roster.catalog.source, seating.diaries[case.student], climber, fates)
  claim may_transfer(roster.catalog.source, seating.diaries[case.student], climber, fates)
  claim seating.serves_everyone(offers) and seating.changes_only(old seating, case.student)
  claim tracks(seating.diaries[case.student], climber, fates)
  claim are_rescued_from(climber, old fates, fates)
  claim invents_no_room(old seating, seating, offers, climbers)

  spec before = seating
  lesson = roster.climbers[case.student].lessons[case.lesson]
  if fates[case.lesson] is not :given_up(_) { return false }

  // A postponed lesson isn't lost, so it has no call on places ahead of the leftovers.
  if not may_make_up and seating.diaries[case.student].assured.has(case.lesson) { return false }
  if lesson.state is :expected {
    diary = rebooked(seating.diaries[case.student], roster.climbers[case.student], case.lesson)
    if seating.readmit(offers, case.student, lesson, diary) {
      proof readmissions_invent_no_room(before, seating, offers, climbers, case)
      fates[case.lesson] = delivered(lesson)
      return true
    }
  }

  if not may_make_up { return false }
  need = Need { module: lesson.module else return false, before: none }
  var asking = copy seating.diaries[case.student]
  if not fates[case.lesson].offers_make_up() or asking.needs.has(need) { return false }
  asking.add_needs([need])
  spec unserved = seating
  is_served = seating.adopt(offers, case.student, asking)
  proof same_transfers_keep_capacity(unserved, seating, offers)
  proof same_dates_invent_no_room(before, seating, offers, climbers)
  is_served
}

// The diary with a lesson put back, and asking for all that it needs. It gives up any transfer of
// that lesson, or onto its date.
fn rebooked(diary: Diary, climber: Climber, at: Size) -> Diary {
  require at < climber.lessons.size and climber.lessons[at].state is :expected
  proved require climber.has_no_clash()
  claim every date: Date {
    result.booked.has(date) == (diary.booked.has(date) or date == climber.lessons[at].date)
  }

  claim every fates: List<Fate> {
    if tracks(diary, climber, fates) {
      tracks(result, climber, fates.with_item_at(at, delivered(climber.lessons[at])))
    }
  }

  claim every season: Season {
    every fates: List<Fate> {
      if at < fates.size and may_transfer(season, diary, climber, fates) {
        may_transfer(
          season,
          result,
          climber,
          fates.with_item_at(at, delivered(climber.lessons[at])),
        )
      }
    }
  }

  lesson = climber.lessons[at]
  var changed = copy diary
  changed.owed.retain(owed => owed.lesson != at)
  changed.assured.retain(other => other != at)
  changed.transfers.retain(given => not given.trip.has_lesson(at) and not given.is_on(lesson.date))
  changed.booked.add(lesson.date)
  changed.skills.learn(lesson.module, lesson.date)
  changed.add_needs(lesson.needs_on(lesson.date))
  changed
}
