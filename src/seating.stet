// Who holds which make-up place. To find one student a place, others may be moved to another day,
// but never to one that fails a need of theirs.
import ./diary { Diary, Offers, Place }
import ./roster { Lesson, Room }
import ./skills { Need }

// `diaries` and `places` have an entry for each student, and the others have one for each offer.
pub type Seating {
  pub diaries: List<Diary>,
  pub readonly places: List<List<Place>>,
  rooms: List<Room>,
  holders: List<List<Size>>,
  // Offers that a failed request couldn't open. Needs are only ever added, so these aren't tried
  // again until their holders change. Otherwise each refusal would ask every holder to move.
  stuck: Set<Size> = Set(),
}

// The state of one request for places, which may set off a chain of moves.
data Attempt {
  tried: Set<Size> = Set(),   // The full offers that it has tried to open. Each is tried just once.
  waiting: List<Size> = [],   // The students along the chain.
  reserved: List<Size> = [],  // The offers that have been opened for those students.
}

pub fn Seating.new(take diaries: List<Diary>, take rooms: List<Room>) -> Seating {
  places = List.filled(diaries.size, List<Place>())
  holders = List.filled(rooms.size, List<Size>())
  Seating { diaries, places, rooms, holders }
}

// Takes a student off a lesson, which leaves room on any make-up day that shares its group.
pub fn Seating.withdraw(edit self, offers: Offers, student: Size, lesson: Lesson) {
  _ = @diaries[student].booked.swap_remove(lesson.date)
  offer = offers.led_by(lesson.guide, lesson.date) else return
  @rooms[offer].in_group += 1
  if lesson.promised_day is not none { @rooms[offer].spare_places += 1 }
}

// Tries to meet more of a student's needs, as well as all those that were met before.
pub fn Seating.provide(edit self, offers: Offers, student: Size, needs: [Need]) -> Bool {
  earlier_count = @diaries[student].needs.size
  for need in needs { @diaries[student].needs.push_unique(need) }
  if @diaries[student].is_served_by(@places[student]) { return true }

  var attempt = Attempt { tried: @stuck }
  if @arrange(offers, student, leaving: none, edit attempt) { return true }
  @diaries[student].needs.truncate(earlier_count)
  @stuck = attempt.tried
  false
}

// Gives the student places that meet their needs, on any offers but `leaving`. If it fails, they
// keep the places that they had. Any moves that it made can stay, since each met the mover's needs.
fn Seating.arrange(
  edit self,
  offers: Offers,
  student: Size,
  leaving: Size?,
  edit attempt: Attempt,
) -> Bool {
  reserved_for_others = copy attempt.reserved
  attempt.waiting.push(student)
  var found: List<Place>? = none
  loop {
    found = @diaries[student].find_places(
      offers,
      offer => @is_free(offer, student, leaving, reserved_for_others),
    )
    if found is not none { break }

    // Choose a full offer that would help, and try to open a place on it.
    hoped_for = @diaries[student].find_places(offers, offer => {
      not attempt.tried.has(offer) or @is_free(offer, student, leaving, reserved_for_others)
    }) else break

    full = hoped_for.first_where(
      place => not @is_free(place.offer, student, leaving, reserved_for_others)
    ) else panic("the free places alone weren't enough")
    @open_place(offers, full.offer, edit attempt)
  }

  _ = attempt.waiting.pop()
  attempt.reserved = reserved_for_others
  @move_to(student, found else return false)
  true
}

fn Seating.open_place(edit self, offers: Offers, offer: Size, edit attempt: Attempt) {
  attempt.tried.add(offer)
  for holder in copy @holders[offer] {
    if not attempt.waiting.has(holder) and @arrange(offers, holder, leaving: offer, edit attempt) {
      attempt.reserved.push(offer)
      return
    }
  }
}

fn Seating.is_free(self, offer: Size, student: Size, leaving: Size?, reserved: [Size]) -> Bool {
  if offer == leaving { return false }
  if @places[student].any(place => place.offer == offer) { return true }
  room = @rooms[offer]
  @holders[offer].size < min(room.spare_places, room.in_group) and not reserved.has(offer)
}

fn Seating.move_to(edit self, student: Size, take places: List<Place>) {
  for place in @places[student] { @holders[place.offer].retain(holder => holder != student) }
  for place in places {
    @holders[place.offer].push(student)
    _ = @stuck.swap_remove(place.offer)
  }

  @places[student] = places
}
