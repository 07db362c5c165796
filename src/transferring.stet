// Moves lost trips to later runnings.
part of planner

data LostTrip { student: Size, trip: Trip }

// Whether it has been transferred, or rescued after all.
fn LostTrip.is_saved(self, diary: Diary, fates: [Fate]) -> Bool {
  diary.transfers.any(given => given.trip == @trip) or not @trip.is_owed_a_transfer(fates)
}

// A transfer comes ahead of a missed module that endangers nothing. Those have already had their
// turn, though, since the moves that they set off can save a booked day, and no transfer may cost
// anyone that. So their places are taken back, and what's left is shared again.
fn transfer_lost_trips(
  edit seating: Seating,
  edit fates: List<List<Fate>>,
  offers: Offers,
  roster: Roster,
  cases: [Case],
) {
  trips = lost_trips(roster, fates)
  if trips.is_empty() { return }
  untouched = (seating, fates)
  seating.release_leftovers(offers)
  retry_losses(edit seating, edit fates, offers, roster, cases, trips: [], with_leftovers: false)
  for lost in trips {
    _ = move_trip(edit seating, fates[lost.student], offers, roster, lost, may_move_others: true)
  }

  retry_losses(edit seating, edit fates, offers, roster, cases, trips, with_leftovers: false)
  if trips.any(lost => lost.is_saved(seating.diaries[lost.student], fates[lost.student])) {
    share_leftovers(edit seating, fates, offers, roster.climbers, cases)
  } else {
    // Nobody's make-up day changes for the sake of transfers that came to nothing.
    (seating, fates) = untouched
  }

  retry_losses(edit seating, edit fates, offers, roster, cases, trips, with_leftovers: true)
}

// The trips that are owed a transfer, earliest first. On one date, the student who's listed first
// comes first.
fn lost_trips(roster: Roster, fates: [List<Fate>]) -> List<LostTrip> {
  var trips = List<LostTrip>()
  for student, climber in roster.climbers {
    for trip in trips_of(roster.catalog, climber.student) {
      if trip.is_owed_a_transfer(fates[student]) { trips.push(LostTrip { student, trip }) }
    }
  }

  trips.sorted_by(lost => lost.trip.course.days[0].date)
}

// Tries to move a trip to the earliest running that will take it, if that's ahead of any that it
// has.
fn move_trip(
  edit seating: Seating,
  fates: [Fate],
  offers: Offers,
  roster: Roster,
  lost: LostTrip,
  may_move_others: Bool,
) -> Bool {
  LostTrip { student, trip } = lost
  if not trip.is_owed_a_transfer(fates) { return false }
  var own = copy seating.diaries[student]
  current = own.transfers.first_where(given => given.trip == trip)?.running.id
  own.transfers.retain(given => given.trip != trip)
  var is_in_reach = Map<List<Text>, Bool>()
  for running in roster.catalog.open_runnings_of(trip.course) {
    if running.id == current { break }
    if not trip.can_move_to(running, roster.climbers[student].student) { continue }
    if not running.days.all(day => own.is_free_on(day.date)) { continue }

    // Runnings tend to need the same modules, so one search can rule them all out.
    is_worth_trying = is_in_reach.get_or_insert_by(running.requires, () => {
      seating.might_teach(offers, student, copy own, running.requires, may_move_others)
    })

    if not is_worth_trying { continue }
    asking = Diary { ..own, transfers: own.transfers + [Transfer { trip, running }] }
    if seating.rebook(offers, student, asking, may_move_others) { return true }
  }

  false
}

// Old and new days pair up in order.
fn with_transfers(fates: [Fate], transfers: [Transfer]) -> List<Fate> {
  List.filled_by(fates.size, at => {
    given = transfers.first_where(each => each.trip.has_lesson(at)) else return fates[at]
    day = given.running.days[at - given.trip.first_lesson]
    :given_up(cause) = fates[at] else panic("only a trip that's wholly lost is transferred")
    :transferred(Transferred { course: given.running.id, date: day.date, guide: day.guide, cause })
  })
}
