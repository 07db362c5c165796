// Who has which make-up place, and what room that leaves for transfers. To find one student a
// place, others may be moved to another day, but never to one that fails a need of theirs.
import time { Date }
import ./diary { Diary, Offers, Place }
import ./facts { Group }
import ./headcounts { Room }
import ./roster { Lesson }
import ./season { Headcount }
import ./skills { Need }

// `diaries` and `places` have an entry for each student, and the other lists have one for each
// offer.
pub type Seating {
  pub diaries: List<Diary>,
  pub readonly places: List<List<Place>>,
  pub readonly rooms: List<Room>,
  holders: List<List<Size>>,
  // The room with a guide on a date when they lead no make-up day. When they do, it's in `rooms`.
  pub readonly trip_rooms: Map<(Text, Date), Headcount>,
  // Offers that a failed request couldn't open. A later one seldom could, so these aren't tried
  // again until their holders change. Otherwise each refusal would ask every holder to move.
  stuck: Set<Size> = Set(),
}
  claim @holders.size == @rooms.size and lists_holders(@holders, @places)
  // No make-up day is ever overfilled, even in the middle of a chain of moves.
  claim every offer, room in @rooms {
    seated(@places, offer) <= min(room.spare_places, room.in_group)
  }

pub spec fn has_place_on(own: [Place], offer: Int) -> Bool {
  any place in own { place.offer == offer }
}

pub spec fn seated(places: [List<Place>], offer: Int) -> Int {
  places.count(own => has_place_on(own, offer))
}

spec fn lists_holders(holders: [List<Size>], places: [List<Place>]) -> Bool {
  every student, own in places {
    every place in own {
      place.offer < holders.size and any holder in holders[place.offer] { holder == student }
    }
  }
}

pub spec fn Seating.serves_everyone(self, offers: Offers) -> Bool {
  @places.size == @diaries.size
    and every student, diary in @diaries { diary.allows(offers, @places[student]) }
}

spec fn Seating.serves(self, offers: Offers, student: Int) -> Bool {
  0 <= student < min(@diaries.size, @places.size)
    and @diaries[student].allows(offers, @places[student])
}

// What a group has for new make-up places, including those that have been given.
pub spec fn Seating.room_in(self, offers: Offers, group: Group) -> Int {
  offer = offers.led_by(group.guide, group.date)
    else return @trip_rooms.get((group.guide, group.date)) else 0
  if offer < @rooms.size { @rooms[offer].left(group.is_make_up_only) } else { 0 }
}

pub spec fn transferred_into(group: Group, diaries: [Diary]) -> Int {
  diaries.count(diary => diary.joins(group))
}

// What it has for those and for transfers.
pub spec fn Seating.capacity_of(self, offers: Offers, group: Group) -> Int {
  opaque
  @room_in(offers, group) + transferred_into(group, @diaries)
}

pub spec fn Seating.has_capacity_of(self, other: Seating, offers: Offers) -> Bool {
  every group: Group {
    if offers.limits(group) {
      @capacity_of(offers, group) == other.capacity_of(offers, group)
    }
  }
}

// The only extra capacity is what this lesson takes up.
pub spec fn Seating.has_freed(self, lesson: Lesson, other: Seating, offers: Offers) -> Bool {
  every group: Group {
    if offers.limits(group) {
      @capacity_of(offers, group)
        == other.capacity_of(offers, group) + Int(is_within(group_of(lesson), group))
    }
  }
}

// The only capacity that has gone is what these lessons take up, unless they were held.
pub spec fn Seating.has_room_taken_for(
  self,
  lessons: [Lesson],
  student: Size,
  before: Seating,
  offers: Offers,
) -> Bool {
  diary = before.diaries.get(student) else return false
  every group: Group {
    if offers.limits(group) {
      before.capacity_of(offers, group) - @capacity_of(offers, group) == lessons.count(
        lesson => not diary.is_held(lesson.date) and is_within(group_of(lesson), group)
      )
    }
  }
}

pub spec fn is_within(part: Group, group: Group) -> Bool {
  part.guide == group.guide
    and part.date == group.date
    and (part.is_make_up_only or not group.is_make_up_only)
}

pub spec fn Seating.has_rooms_of(self, other: Seating) -> Bool {
  @rooms == other.rooms and identical(@trip_rooms, other.trip_rooms)
}

// Nobody else's diary has changed.
pub spec fn Seating.changes_only(self, before: Seating, student: Size) -> Bool {
  @diaries.size == before.diaries.size
    and every at, diary in @diaries { at == student or identical(diary, before.diaries[at]) }
}

// All that has changed is that some students have moved to places that serve them.
spec fn Seating.is_rearranged_from(self, before: Seating, offers: Offers) -> Bool {
  identical(@diaries, before.diaries)
    and @has_rooms_of(before)
    and @places.size == before.places.size
    and every student, own in @places { own == before.places[student] or @serves(offers, student) }
}

// The state of one request for places, which may set off a chain of moves.
data Attempt {
  tried: Set<Size> = Set(),   // The full offers that it has tried to open. Each is tried just once.
  waiting: List<Size> = [],   // The students along the chain.
  reserved: List<Size> = [],  // The offers that have been opened for those students.
}

pub fn Seating.new(
  take diaries: List<Diary>,
  take rooms: List<Room>,
  take trip_rooms: Map<(Text, Date), Headcount>,
) -> Seating {
  claim identical(result.diaries, old diaries) and result.rooms == old rooms
  claim identical(result.trip_rooms, old trip_rooms)
  claim result.places.size == result.diaries.size and every own in result.places { own.is_empty() }

  places = List.filled(diaries.size, List<Place>())
  holders = List.filled(rooms.size, List<Size>())
  Seating { diaries, places, rooms, holders, trip_rooms }
}

// Takes a student off a lesson, which leaves room in its group.
pub fn Seating.withdraw(edit self, offers: Offers, student: Size, lesson: Lesson) {
  claim @places == old @places and @changes_only(old self, student)
  claim student < @diaries.size
    and @diaries[student].is_freed_from(old @diaries[student], lesson.date)
  claim @has_freed(lesson, old self, offers)

  _ = @diaries[student].booked.swap_remove(lesson.date)
  @free_room(offers, group_of(lesson))
}

// Puts a student back on these lessons, if their groups still have room and the student's own
// places and the empty ones can serve `diary`.
pub fn Seating.readmit(
  edit self,
  offers: Offers,
  student: Size,
  lessons: [Lesson],
  take diary: Diary,
) -> Bool {
  proved require @serves_everyone(offers) and student < @diaries.size
  claim @serves_everyone(offers) and @changes_only(old self, student)
  claim if result {
    identical(@diaries[student], old diary)
      and @has_room_taken_for(lessons, student, old self, offers)
  } else {
    identical(@diaries, old @diaries) and @has_capacity_of(old self, offers)
  }

  if not lessons.all(lesson => @could_readmit(offers, student, lesson)) { return false }
  has_room_already = lessons.map(lesson => @diaries[student].is_held(lesson.date))
  if not @rebook(offers, student, diary, may_move_others: false) { return false }
  for at, lesson in lessons {
    invariant @has_room_taken_for(lessons[..at], student, old self, offers)

    if not has_room_already[at] and not @take_room(offers, group_of(lesson)) {
      panic("the group had room, or the student has just left it")
    }
  }

  true
}

// Whether the lesson is to come and has room for the student, counting any that's held for them or
// that their own make-up place takes up.
pub fn Seating.could_readmit(self, offers: Offers, student: Size, lesson: Lesson) -> Bool {
  if lesson.state is not :expected { return false }
  @diaries[student].is_held(lesson.date)
    or @has_room(offers, group_of(lesson))
    or @places[student].any(place => place.offer == offers.led_by(lesson.guide, lesson.date))
}

// Whether the student could have a place, after leaving the booked groups of the `vacated` offers.
pub fn Seating.would_be_free(self, offer: Size, student: Size, vacated: [Size]) -> Bool {
  @is_free(offer, student, none, [])
    or (vacated.has(offer) and @holders[offer].size < @rooms[offer].spare_places)
}

// Replaces a student's diary, if its transfers have room and there are places to serve it. Their
// places are found afresh.
pub fn Seating.rebook(
  edit self,
  offers: Offers,
  student: Size,
  take diary: Diary,
  may_move_others: Bool,
) -> Bool {
  proved require @serves_everyone(offers) and student < @diaries.size
  claim @serves_everyone(offers) and @changes_only(old self, student)
  claim @has_capacity_of(old self, offers)
  claim if result {
    identical(@diaries[student], old diary)
  } else {
    identical(@diaries, old @diaries)
  }

  (joined, wanted) = (@diaries[student].joined_groups(), diary.joined_groups())
  joining = wanted.difference(joined)
  if not @join(offers, joining, may_move_others) { return false }
  earlier = replace(edit @diaries[student], diary)
  is_served = @request(offers, student, may_move_others)
  if not is_served { @diaries[student] = earlier }
  @leave(offers, if is_served { joined.difference(wanted) } else { joining })
  proof others_are_still_counted(old self, self, student)
  is_served
}

// Adds to a student's needs, if there are places to meet them all. Unlike `rebook`, it leaves them
// on the places that they have if those are enough. Other students may be moved.
pub fn Seating.provide(edit self, offers: Offers, student: Size, needs: [Need]) -> Bool {
  claim if (old self).serves_everyone(offers) { @serves_everyone(offers) }
  claim @has_rooms_of(old self) and @changes_only(old self, student)
  claim every at, diary in @diaries { diary.has_more_needs_than(old @diaries[at]) }
  claim if result {
    every need in needs { @diaries[student].needs.has(need) }
  }

  earlier_count = @diaries[student].needs.size
  @diaries[student].add_needs(needs)
  if @diaries[student].is_served_by(@places[student]) { return true }
  if @request(offers, student, may_move_others: true) { return true }
  @diaries[student].needs.truncate(earlier_count)
  false
}

// Whether there's any hope of places that serve `diary`, and teach these modules too at some time.
pub fn Seating.might_teach(
  self,
  offers: Offers,
  student: Size,
  take diary: Diary,
  modules: [Text],
  may_move_others: Bool,
) -> Bool {
  diary.add_needs(modules.map(module => Need { module, before: none }))
  places = diary.find_places(offers, offer => {
    @is_free(offer, student, none, []) or (may_move_others and not @stuck.has(offer))
  })

  places is not none
}

// Takes room for one in all of these groups, or in none.
fn Seating.join(edit self, offers: Offers, groups: Set<Group>, may_move_others: Bool) -> Bool {
  proved require @serves_everyone(offers) and every group in groups { not group.is_make_up_only }
  claim @serves_everyone(offers) and identical(@diaries, old @diaries)
  claim every group: Group {
    if offers.limits(group) {
      @room_in(offers, group)
        == (old self).room_in(offers, group) - Int(result and groups.has(group))
    }
  }

  var joined = Set<Group>()
  for group in groups {
    invariant @serves_everyone(offers) and identical(@diaries, old @diaries)
    invariant every other: Group {
      joined.has(other) == (groups.has(other) and not _rest.has(other))
    }

    invariant every other: Group {
      if offers.limits(other) {
        @room_in(offers, other) == (old self).room_in(offers, other) - Int(joined.has(other))
      }
    }

    if may_move_others { @open_room(offers, group) }
    if not @take_room(offers, group) {
      @leave(offers, joined)
      return false
    }

    joined.add(group)
  }

  true
}

fn Seating.leave(edit self, offers: Offers, groups: Set<Group>) {
  proved require every group in groups { not group.is_make_up_only }
  claim @places == old @places and identical(@diaries, old @diaries)
  claim every group: Group {
    if offers.limits(group) {
      @room_in(offers, group) == (old self).room_in(offers, group) + Int(groups.has(group))
    }
  }

  for group in groups { @free_room(offers, group) }
}

// A promised place takes up one of its make-up day's spare places, as well as room with its guide.
pub fn group_of(lesson: Lesson) -> Group {
  Group { guide: lesson.guide, date: lesson.date, is_make_up_only: lesson.moved_to is not none }
}

fn Seating.has_room(self, offers: Offers, group: Group) -> Bool {
  offer = offers.led_by(group.guide, group.date)
    else return @trip_rooms.get((group.guide, group.date)) is some(left) and left > 0
  (room, taken) = (@rooms[offer], @holders[offer].size)
  taken < room.in_group and (taken < room.spare_places or not group.is_make_up_only)
}

// If the group is full, tries to move someone off its make-up day.
fn Seating.open_room(edit self, offers: Offers, group: Group) {
  claim @is_rearranged_from(old self, offers)

  offer = offers.led_by(group.guide, group.date) else return
  if @has_room(offers, group) or @stuck.has(offer) { return }
  var attempt = Attempt { tried: @stuck }
  @open_place(offers, offer, edit attempt)
  if not @has_room(offers, group) { @stuck = attempt.tried }
}

fn Seating.take_room(edit self, offers: Offers, group: Group) -> Bool {
  claim @places == old @places and identical(@diaries, old @diaries)
  claim every other: Group {
    if offers.limits(other) {
      @room_in(offers, other)
        == (old self).room_in(offers, other) - Int(result and is_within(group, other))
    }
  }

  if not @has_room(offers, group) { return false }
  if offers.led_by(group.guide, group.date) is some(offer) {
    proof seated_are_listed(@places, offer, @holders[offer])
    @rooms[offer].in_group -= 1
    if group.is_make_up_only { @rooms[offer].spare_places -= 1 }
  } else {
    @trip_rooms[(group.guide, group.date)] -= 1
  }

  true
}

fn Seating.free_room(edit self, offers: Offers, group: Group) {
  claim @places == old @places and identical(@diaries, old @diaries)
  claim every other: Group {
    if offers.limits(other) {
      @room_in(offers, other) == (old self).room_in(offers, other) + Int(is_within(group, other))
    }
  }

  if offers.led_by(group.guide, group.date) is some(offer) {
    @rooms[offer].in_group += 1
    if group.is_make_up_only { @rooms[offer].spare_places += 1 }
  } else {
    @trip_rooms.get_or_insert((group.guide, group.date), 0) += 1
  }
}

// Takes back every transfer, and each place that no booked or promised day depends on.
pub fn Seating.keep_only_rescues(edit self, offers: Offers) {
  proved require @serves_everyone(offers)
  claim @serves_everyone(offers) and @has_capacity_of(old self, offers)
  claim @diaries.size == old @diaries.size
    and every at, diary in @diaries { diary.keeps_deadlines_of(old @diaries[at]) }

  for student in 0..@diaries.size {
    var diary = copy @diaries[student]
    diary.transfers.clear()
    diary.needs.retain(need => need.before is not none)
    _ = @rebook(offers, student, diary, may_move_others: false)  // Their own places are enough.
  }

  @stuck.clear()
}

// Moves the student to places that serve their diary. Without `may_move_others`, those have to be
// their own or empty.
fn Seating.request(edit self, offers: Offers, student: Size, may_move_others: Bool) -> Bool {
  claim @is_rearranged_from(old self, offers)
  claim if result {
    @serves(offers, student)
  } else {
    @places.get(student) == (old @places).get(student)
      and (may_move_others or identical(self, old self))
  }

  if not may_move_others {
    places = @diaries[student].find_places(offers, offer => @is_free(offer, student, none, []))
    @move_to(student, places else return false)
    return true
  }

  var attempt = Attempt { tried: @stuck }
  if @arrange(offers, student, leaving: none, edit attempt) { return true }
  @stuck = attempt.tried
  false
}

// Gives the student places that meet their needs, on any offers but `leaving`. If it fails, they
// keep the places that they had. Any moves that it made can stay, since each met the mover's needs.
fn Seating.arrange(
  edit self,
  offers: Offers,
  student: Size,
  leaving: Size?,
  edit attempt: Attempt,
) -> Bool {
  claim @is_rearranged_from(old self, offers)
  claim if result {
    @serves(offers, student)
  } else {
    @places.get(student) == (old @places).get(student)
  }

  claim attempt.waiting == old attempt.waiting
  claim every other in attempt.waiting {
    other == student or @places.get(other) == (old @places).get(other)
  }

  reserved_for_others = copy attempt.reserved
  attempt.waiting.push(student)
  var found: List<Place>? = none
  loop {
    found = @diaries[student].find_places(
      offers,
      offer => @is_free(offer, student, leaving, reserved_for_others),
    )
    if found is not none { break }

    // Choose a full offer that would help, and try to open a place on it.
    hoped_for = @diaries[student].find_places(offers, offer => {
      not attempt.tried.has(offer) or @is_free(offer, student, leaving, reserved_for_others)
    }) else break

    full = hoped_for.first_where(
      place => not @is_free(place.offer, student, leaving, reserved_for_others)
    ) else panic("the free places alone weren't enough")
    @open_place(offers, full.offer, edit attempt)
  }

  _ = attempt.waiting.pop()
  attempt.reserved = reserved_for_others
  @move_to(student, found else return false)
  true
}

fn Seating.open_place(edit self, offers: Offers, offer: Size, edit attempt: Attempt) {
  claim @is_rearranged_from(old self, offers)
  claim attempt.waiting == old attempt.waiting
  claim every other in attempt.waiting { @places.get(other) == (old @places).get(other) }

  attempt.tried.add(offer)
  for holder in copy @holders[offer] {
    if not attempt.waiting.has(holder) and @arrange(offers, holder, leaving: offer, edit attempt) {
      attempt.reserved.push(offer)
      return
    }
  }
}

fn Seating.is_free(self, offer: Size, student: Size, leaving: Size?, reserved: [Size]) -> Bool {
  if offer == leaving { return false }
  if @places[student].any(place => place.offer == offer) { return true }
  room = @rooms[offer]
  @holders[offer].size < min(room.spare_places, room.in_group) and not reserved.has(offer)
}

fn Seating.move_to(edit self, student: Size, take places: List<Place>) {
  proved require student >= @places.size or every place in places {
    place.offer < @rooms.size
      and (has_place_on(@places[student], place.offer)
        or @holders[place.offer].size
          < min(@rooms[place.offer].spare_places, @rooms[place.offer].in_group))
  }

  claim identical(@diaries, old @diaries) and @has_rooms_of(old self)
  claim @places == (old @places).with_item_at(student, old places)

  prove every offer, listed in @holders { seated(@places, offer) <= listed.size } by {
    seated_are_listed(@places, offer, listed)
  }

  for place in @places[student] {
    invariant @holders.size == @rooms.size
      and lists_holders(@holders, @places.with_item_at(student, []))

    @holders[place.offer].retain(holder => holder != student)
  }

  for place in places {
    @holders[place.offer].push(student)
    _ = @stuck.swap_remove(place.offer)
  }

  @places[student] = places
}

proof fn seated_are_listed(places: [List<Place>], offer: Int, listed: [Size]) {
  require every student, own in places {
    if has_place_on(own, offer) {
      any holder in listed { holder == student }
    }
  }

  claim seated(places, offer) <= listed.count(holder => holder < places.size)
  decreases places.size

  if places.size > 0 { seated_are_listed(places[..places.size - 1], offer, listed) }
}

proof fn others_are_still_counted(before: Seating, after: Seating, student: Size) {
  require student < before.diaries.size and after.changes_only(before, student)

  claim every group: Group {
    transferred_into(group, after.diaries) - Int(after.diaries[student].joins(group))
      == transferred_into(group, before.diaries) - Int(before.diaries[student].joins(group))
  }
}

pub proof fn same_transfers_keep_capacity(before: Seating, after: Seating, offers: Offers) {
  require after.has_rooms_of(before) and after.diaries.size == before.diaries.size
  require every at, diary in after.diaries { diary.transfers == before.diaries[at].transfers }
  claim after.has_capacity_of(before, offers)
}
