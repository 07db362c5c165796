// Writes the places and transfers that students have ended up with into their fates. It decides
// nothing about who gets a place.
part of planner

fn Sharing.revised_fates(self, problem: Problem) -> List<List<Fate>> {
  proved require @is_consistent(problem)
  claim can_be_followed(problem.roster, problem.offers, problem.risks, problem.ranks, result)
  claim every at, climber in problem.roster.climbers {
    is_counted(climber, result[at], @seating.diaries[at], @seating.places[at], problem.offers)
  }

  List.filled_by(@fates.size, at => {
    with_places_and_transfers(
      problem.roster.catalog,
      problem.roster.climbers[at],
      @fates[at],
      problem.ranks[at],
      @seating.diaries[at],
      @seating.places[at],
      problem.offers,
    )
  })
}

fn with_places_and_transfers(
  catalog: Catalog,
  climber: Climber,
  fates: [Fate],
  ranks: [Rank],
  diary: Diary,
  places: [Place],
  offers: Offers,
) -> List<Fate> {
  spec season = catalog.source

  proved require climber.has_no_clash() and ranks.size == climber.lessons.size
  proved require tracks(diary, climber, fates) and may_transfer(season, diary, climber, fates)
  proved require has_no_new_place(fates) and diary.allows(offers, places)
  claim every risks: List<Risk?> {
    if are_possible(climber, risks, fates) { are_possible(climber, risks, result) }
  }

  claim priority.are_in_rank_order(climber, ranks, result)
  claim are_safe(climber, result, offers.days)
  claim are_safely_transferred(season, climber, result)
    and move_whole(season, climber.student, result)
  claim is_counted(climber, result, diary, places, offers)

  placed = with_places(climber, fates, ranks, diary, places, offers)
  revised = with_transfers(placed, diary.transfers)

  spec step = Moving { season, climber, diary, places, offers, before: placed, after: revised }
  proof other_days_are_unharmed(step, ranks)
  proof transfers_are_safe(step)
  proof transfers_are_counted(step)
  proof trips_move_whole(step)
  revised
}

fn with_places(
  climber: Climber,
  fates: [Fate],
  ranks: [Rank],
  diary: Diary,
  places: [Place],
  offers: Offers,
) -> List<Fate> {
  proved require climber.has_no_clash() and ranks.size == climber.lessons.size
  proved require tracks(diary, climber, fates)
    and has_no_new_place(fates)
    and diary.allows(offers, places)
  claim every risks: List<Risk?> {
    if are_possible(climber, risks, fates) { are_possible(climber, risks, result) }
  }

  claim priority.are_in_rank_order(climber, ranks, result)
  claim are_safe(climber, result, offers.days)
  claim is_counted(climber, result, Diary { ..diary, transfers: [] }, places, offers)
  claim teaches_what_is_known(climber, result, diary, places)
  claim keep_causes(fates, result)

  var revised = copy fates
  for done, place in places {
    invariant are_given(fates, revised, diary, places[..done], offers)

    edit fate = revised[diary.owed[place.owed].lesson]
    fate = made_up_on(offers.days[place.offer], fate)
  }

  spec step = Handover { climber, diary, places, offers, before: fates, after: revised }
  proof given_places_are_safe(step)
  proof what_is_known_is_taught(step)
  priority.reassign(climber, ranks, revised)
}

fn made_up_on(day: MakeUpDay, fate: Fate) -> Fate {
  proved require fate is :given_up(_)

  :given_up(cause) = fate else panic("only a missed lesson gets a place, and it gets just one")
  :made_up(MadeUp { make_up_day: day.id, date: day.date, guide: day.guide, cause })
}

// Old and new days pair up in order.
fn with_transfers(fates: [Fate], transfers: [Transfer]) -> List<Fate> {
  claim are_transferred(fates, result, transfers)

  List.filled_by(fates.size, at => {
    given = transfer_of(transfers, at) else return fates[at]
    day = given.running.days[at - given.trip.first_lesson]
    :given_up(cause) = fates[at] else panic("only a trip that's wholly lost is transferred")
    :transferred(Transferred { course: given.running.id, date: day.date, guide: day.guide, cause })
  })
}

fn transfer_of(transfers: [Transfer], lesson: Int) -> Transfer? {
  transfers.first_where(given => given.trip.has_lesson(lesson))
}
