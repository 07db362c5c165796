// Moves lost trips to later runnings.
part of planner

data LostTrip { student: Size, trip: Trip }

// A transfer comes ahead of a missed module that endangers nothing. Those have already had their
// turn, though, since the moves that they set off can save a booked day, and no transfer may cost
// anyone that. So their places are taken back, and what's left is shared again.
fn transfer_lost_trips(
  edit seating: Seating,
  edit fates: List<List<Fate>>,
  offers: Offers,
  roster: Roster,
  risks: [List<Risk?>],
  cases: [Case],
  trips: [LostTrip],
) {
  proved require is_in_step(seating, fates, offers, roster)
  proved require every lost in trips { lost.is_in(roster) }
  proved require await_places(roster.climbers, risks, fates)
  claim is_in_step(seating, fates, offers, roster) and await_places(roster.climbers, risks, fates)
  claim invents_no_room(old seating, seating, offers, roster.climbers)

  (first_seating, first_fates) = (seating, fates)
  _ = put_rescues_first(edit seating, edit fates, offers, roster, cases)
  loop {
    _ = move_trips(edit seating, fates, offers, roster, trips, may_move_others: true)
    retry_losses(edit seating, edit fates, offers, roster, cases, trips, with_leftovers: false)
    if fates == first_fates and seating.diaries.all(diary => diary.transfers.is_empty()) {
      // Nobody's make-up day changes for the sake of transfers that came to nothing.
      seating = copy first_seating
    } else {
      spec before = seating
      share_leftovers(edit seating, fates, offers, roster.climbers, cases)
      proof deadlines_keep_step(before, seating, fates, offers, roster)
    }

    retry_losses(edit seating, edit fates, offers, roster, cases, trips, with_leftovers: true)
    save_bookings(edit seating, edit fates, offers, roster, risks, cases, trips)

    // If these moves have brought a booked day within reach, no transfer may stand in its way.
    var freed = copy seating
    if not put_rescues_first(edit freed, edit fates, offers, roster, cases) { return }
    seating = freed
  }
}

// Takes back every transfer and leftover place, and returns whether that saves any booked day.
fn put_rescues_first(
  edit seating: Seating,
  edit fates: List<List<Fate>>,
  offers: Offers,
  roster: Roster,
  cases: [Case],
) -> Bool {
  proved require is_in_step(seating, fates, offers, roster)
  claim is_in_step(seating, fates, offers, roster)
  claim are_all_rescued_from(roster.climbers, old fates, fates) and (result or fates == old fates)
  claim invents_no_room(old seating, seating, offers, roster.climbers)

  earlier = copy fates
  seating.keep_only_rescues(offers)
  proof deadlines_keep_step(old seating, seating, fates, offers, roster)
  proof same_dates_invent_no_room(old seating, seating, offers, roster.climbers)
  retry_losses(edit seating, edit fates, offers, roster, cases, trips: [], with_leftovers: false)
  fates != earlier
}

// The trips that are owed a transfer, earliest first. On one date, the student who's listed first
// comes first.
fn lost_trips(roster: Roster, fates: [List<Fate>]) -> List<LostTrip> {
  claim every lost in result { lost.is_in(roster) }

  var trips = List<LostTrip>()
  for student, climber in roster.climbers {
    for trip in trips_of(roster.catalog, climber.student) {
      if trip.is_owed_a_transfer(fates[student]) { trips.push(LostTrip { student, trip }) }
    }
  }

  trips.sorted_by(lost => lost.trip.course.days[0].date)
}

// Returns whether any of them moved.
fn move_trips(
  edit seating: Seating,
  fates: [List<Fate>],
  offers: Offers,
  roster: Roster,
  trips: [LostTrip],
  may_move_others: Bool,
) -> Bool {
  proved require is_in_step(seating, fates, offers, roster)
  proved require every lost in trips { lost.is_in(roster) }
  claim is_in_step(seating, fates, offers, roster)
  claim invents_no_room(old seating, seating, offers, roster.climbers)

  var has_moved = false
  for lost in trips {
    if move_trip(edit seating, fates, offers, roster, lost, may_move_others) { has_moved = true }
  }

  has_moved
}

// Tries to move a trip to the earliest running that will take it, if that's ahead of any that it
// has.
fn move_trip(
  edit seating: Seating,
  fates: [List<Fate>],
  offers: Offers,
  roster: Roster,
  lost: LostTrip,
  may_move_others: Bool,
) -> Bool {
  proved require is_in_step(seating, fates, offers, roster) and lost.is_in(roster)
  claim is_in_step(seating, fates, offers, roster)
  claim invents_no_room(old seating, seating, offers, roster.climbers)

  LostTrip { student, trip } = lost
  if not trip.is_owed_a_transfer(fates[student]) { return false }
  var own = copy seating.diaries[student]
  current = own.transfers.first_where(given => given.trip == trip)?.running.id
  own.transfers.retain(given => given.trip != trip)
  prove may_transfer(roster.catalog.source, own, roster.climbers[student], fates[student])
  var is_in_reach = Map<List<Text>, Bool>()
  for running in roster.catalog.open_runnings_of(trip.course) {
    invariant seating.serves_everyone(offers) and seating.has_capacity_of(old seating, offers)
    invariant identical(seating.diaries, (old seating).diaries)

    if running.id == current { break }
    if not trip.can_move_to(running, roster.climbers[student].student) { continue }
    if not running.days.all(day => own.is_free_on(day.date)) { continue }

    // Runnings tend to need the same modules, so one search can rule them all out.
    is_worth_trying = is_in_reach.get_or_insert_by(running.requires, () => {
      seating.might_teach(offers, student, copy own, running.requires, may_move_others)
    })

    if not is_worth_trying { continue }
    asking = Diary { ..own, transfers: own.transfers + [Transfer { trip, running }] }
    proof another_transfer_fits(
      roster.catalog.source,
      own,
      asking,
      Transfer { trip, running },
      roster.climbers[student],
      fates[student],
    )
    if seating.rebook(offers, student, asking, may_move_others) {
      proof transfers_change_nothing_else(old seating, seating, student, fates, offers, roster)
      return true
    }
  }

  false
}
