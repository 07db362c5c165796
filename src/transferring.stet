// Moves lost trips to later runnings.
part of planner

data LostTrip { student: Size, trip: Trip }

// A transfer comes ahead of a missed module that endangers nothing. Those have already had their
// turn, though, since the moves that they set off can save a booked day, and no transfer may cost
// anyone that. So their places are taken back, and what's left is shared again.
fn Sharing.transfer_lost_trips(edit self, problem: Problem) {
  proved require @is_consistent(problem)
  claim @follows_from(old self, problem)

  (first_seating, first_fates) = (@seating, @fates)
  _ = @put_rescues_first(problem)
  loop {
    invariant @follows_from(old self, problem)

    _ = @move_trips(problem, may_move_others: true)
    @retry_losses(problem, down_to: :transfers)
    if @fates == first_fates and @seating.diaries.all(diary => diary.transfers.is_empty()) {
      // Nobody's make-up day changes for the sake of transfers that came to nothing.
      @seating = copy first_seating
    } else {
      @share_leftovers(problem)
    }

    @retry_losses(problem, down_to: :leftovers)
    @save_bookings(problem)

    // If these moves have brought a booked day within reach, no transfer may stand in its way.
    transferred = copy @seating
    if not @put_rescues_first(problem) {
      @seating = transferred
      return
    }
  }
}

// Takes back every transfer and leftover place, and returns whether that saves any booked day.
fn Sharing.put_rescues_first(edit self, problem: Problem) -> Bool {
  spec climbers = problem.roster.climbers

  proved require @is_consistent(problem)
  claim @follows_from(old self, problem)
  claim are_all_rescued_from(climbers, old @fates, @fates) and (result or @fates == old @fates)

  earlier = copy @fates
  @seating.keep_only_rescues(problem.offers)
  proof deadlines_stay_consistent(old self, @seating, problem)
  proof same_dates_invent_no_room((old self).seating, @seating, problem.offers, climbers)
  @retry_losses(problem, down_to: :rescues)
  @fates != earlier
}

// The trips that are owed a transfer, earliest first. On one date, the student who's listed first
// comes first.
fn lost_trips(roster: Roster, fates: [List<Fate>]) -> List<LostTrip> {
  claim every lost in result { lost.is_in(roster) }

  var trips = List<LostTrip>()
  for student, climber in roster.climbers {
    for trip in trips_of(roster.catalog, climber.student) {
      if trip.is_owed_a_transfer(fates[student]) { trips.push(LostTrip { student, trip }) }
    }
  }

  trips.sorted_by(lost => lost.trip.course.days[0].date)
}

// Returns whether any of them moved.
fn Sharing.move_trips(edit self, problem: Problem, may_move_others: Bool) -> Bool {
  proved require @is_consistent(problem)
  claim @follows_from(old self, problem)

  var has_moved = false
  for at in 0..@trips.size {
    if @move_trip(problem, at, may_move_others) { has_moved = true }
  }

  has_moved
}

// Tries to move a trip to the earliest running that will take it, if that's ahead of any that it
// has.
fn Sharing.move_trip(edit self, problem: Problem, at: Size, may_move_others: Bool) -> Bool {
  proved require @is_consistent(problem) and at < @trips.size
  claim @follows_from(old self, problem)

  Problem { roster, offers, .. } = problem
  LostTrip { student, trip } = @trips[at]
  if not trip.is_owed_a_transfer(@fates[student]) { return false }
  var own = copy @seating.diaries[student]
  current = own.transfers.first_where(given => given.trip == trip)?.running.id
  own.transfers.retain(given => given.trip != trip)
  prove may_transfer(roster.catalog.source, own, roster.climbers[student], @fates[student])
  var is_in_reach = Map<List<Text>, Bool>()
  for running in roster.catalog.open_runnings_of(trip.course) {
    invariant @seating.serves_everyone(offers)
      and @seating.has_capacity_of((old self).seating, offers)
    invariant identical(@seating.diaries, (old self).seating.diaries)

    if running.id == current { break }
    if not trip.can_move_to(running, roster.climbers[student].student) { continue }
    if not running.days.all(day => own.is_free_on(day.date)) { continue }

    // Runnings tend to need the same modules, so one search can rule them all out.
    is_worth_trying = is_in_reach.get_or_insert_by(running.requires, () => {
      @seating.might_teach(offers, student, copy own, running.requires, may_move_others)
    })

    if not is_worth_trying { continue }
    asking = Diary { ..own, transfers: own.transfers + [Transfer { trip, running }] }
    proof another_transfer_fits(
      roster.catalog.source,
      own,
      asking,
      Transfer { trip, running },
      roster.climbers[student],
      @fates[student],
    )
    if @seating.rebook(offers, student, asking, may_move_others) {
      proof transfers_change_nothing_else(old self, @seating, problem, student)
      return true
    }
  }

  false
}
