// Holds `settle` to the rules in NOTES.md on drawn seasons, by slow and obvious means.
import json
import random
import time { Date }
import ./cause { Cause }
import ./climbing_days { record, settle }
import ./money { Repayment }
import ./samples { day, enrol, jan, make_trips_private, make_up, school_with, thawed_school }
import ./season { Booking, Course, CourseDay, MakeUpDay, Promise, Season, Student }
import ./settlement { Outcome, Program, SettledBooking, SettledDay, Settlement }
import ./worlds {
  change_minimums, course_of, draw_crowd, draw_repeats, draw_season, draw_week, hear_news,
  hear_of_places, offer_transfers, pass_time,
}

// A booked day. `on` is the date that the student climbs it, if they do.
data Entry { course: Course, day: CourseDay, outcome: Outcome, on: Date? }

fn entries_of(world: Season, student: Student, program: Program) -> List<Entry> {
  var entries = List<Entry>()
  for at, booking in student.bookings {
    course = course_of(world.courses, booking)
    for day_at, booked in course.days {
      outcome = program.bookings[at].days[day_at].outcome
      on: Date? = match outcome {
        :attended | :going_ahead => booked.date
        :made_up(made_up) => made_up.date
        :transferred(moved) => {
          running = course_of(world.courses, Booking { ..booking, course: moved.course })
          entries.push(Entry {
            course: running,
            day: running.days[day_at],
            outcome,
            on: moved.date,
          })

          continue
        }
        :repaid(_) | :repaid_earlier => none
      }

      entries.push(Entry { course, day: booked, outcome, on })
    }
  }

  entries
}

fn is_qualified(world: Season, student: Student, entries: [Entry], entry: Entry, on: Date) -> Bool {
  start = entry.course.days.first_where(booked => booked.cancelled is none)?.date else on
  for module in world.modules {
    if student.has.has(module.id) { continue }
    dates = entries.filter(other => other.day.module == module.id).filter_map(other => other.on)
    is_for_lesson =
      world.modules.any(own => entry.day.module == own.id and own.requires.has(module.id))
    if is_for_lesson and not dates.any(date => date < on) { return false }
    if entry.course.requires.has(module.id) and not dates.any(date => date < min(on, start)) {
      return false
    }
  }

  true
}

fn is_possible(world: Season, student: Student, entries: [Entry]) -> Bool {
  entries.all(entry => {
    on = entry.on else return true
    on <= world.as_of
      or (entries.count(other => other.on == on) == 1
        and is_qualified(world, student, entries, entry, on))
  })
}

// The days that students spend with a guide on a date.
fn group_with(world: Season, settled: Settlement, guide: Text, date: Date) -> List<Entry> {
  var group = List<Entry>()
  for at, student in world.students {
    for entry in entries_of(world, student, settled.programs[at]) {
      leader = if entry.outcome is :made_up(made_up) { made_up.guide } else { entry.day.guide }
      if entry.on == date and leader == guide { group.push(entry) }
    }
  }

  group
}

fn room_with(world: Season, settled: Settlement, id: Text, date: Date) -> Int {
  limit = world.guides.sum(guide => if guide.id == id { Int(guide.group_limit) } else { 0 })
  outsiders = world.make_up_days
    .filter(offered => offered.guide == id and offered.date == date and offered.cancelled is none)
    .sum(offered => Int(offered.other_students))
  limit - outsiders - group_with(world, settled, id, date).size
}

fn empty_places(world: Season, settled: Settlement, offered: MakeUpDay) -> Int {
  given = group_with(world, settled, offered.guide, offered.date)
    .count(entry => entry.outcome is :made_up(made_up) and made_up.make_up_day == offered.id)
  min(offered.spare_places - given, room_with(world, settled, offered.guide, offered.date))
}

// One settlement of a season. It has the earlier ones, and the season as each so far found it, so
// that the model doesn't depend on what `record` keeps.
data Round { world: Season, settled: Settlement, earlier: List<Settlement>, history: List<Season> }

fn rounds_of(seed: u64, has_transfers: Bool = false) -> List<Round> {
  var rng = random.new(seed)
  var world = draw_season(edit rng), rounds = List<Round>()
  if has_transfers { offer_transfers(edit rng, edit world) }
  if rng.chance(0.3) { world.absence_policies[0].penalty_percent = 0 }
  for until in [rng.between(2, 5), 5, 6, 8, 11, 25] {
    pass_time(edit rng, edit world, until)
    change_minimums(edit rng, edit world, below: 400)

    // A late booking or an extra day could fall on the date of a transfer, and so be refused.
    if has_transfers {
      hear_of_places(edit rng, edit world)
    } else {
      hear_news(edit rng, edit world)
    }

    settled = settle(world)
    earlier = rounds.map(round => round.settled)
    history = rounds.map(round => round.world) + [world]
    rounds.push(Round { world, settled, earlier, history })
    world = record(world, settled)
  }

  rounds
}

// Why an earlier settlement repaid this day, if one did. That was tested in its own round.
fn earlier_cause(round: Round, student_at: Int, entry: Entry) -> Cause? {
  for settled in round.earlier {
    for booking in settled.programs[student_at].bookings {
      if booking.course != entry.course.id { continue }
      for booked in booking.days {
        if booked.date == entry.day.date and booked.outcome is :repaid(repaid) {
          return repaid.cause
        }
      }
    }
  }

  none
}

// A make-up place that a student was given at some time, for the day of `course` on `missed`.
data Given { course: Text, missed: Date, on: Date, attended: Bool? }

fn places_given(round: Round, student_at: Int) -> List<Given> {
  var given = List<Given>()
  for world in round.history {
    for booking in world.students[student_at].bookings {
      for promise in booking.promises {
        offered = world.make_up_days.first_where(offered => offered.id == promise.make_up_day)
          else panic("a promise names a make-up day")
        given.push(Given {
          course: booking.course,
          missed: promise.missed,
          on: offered.date,
          attended: promise.attended,
        })
      }
    }
  }

  given
}

fn is_absent(student: Student, date: Date) -> Bool {
  student.bookings.any(
    booking => booking.attendance.any(kept => kept.date == date and not kept.attended)
  )
}

fn can_come(student: Student, given: [Given], date: Date) -> Bool {
  not student.away.has(date)
    and not is_absent(student, date)
    and not given.any(place => place.on == date and place.attended == false)
}

// Tries every way to put the repaid lessons from `from` on into `open` make-up days.
fn can_be_completed(
  world: Season,
  student: Student,
  entries: [Entry],
  open: [MakeUpDay],
  from: Int,
) -> Bool {
  if from == entries.size { return is_possible(world, student, entries) }
  entry = entries[from]
  if entry.on is none and entry.outcome is :repaid(repaid) and repaid.cause.offers_make_up() {
    for offered in open {
      if entry.day.module != offered.module { continue }
      var changed = copy entries
      changed[from].on = offered.date
      if can_be_completed(world, student, changed, open, from + 1) { return true }
    }
  }

  can_be_completed(world, student, entries, open, from + 1)
}

// The days that a student would have climbed had nothing been cancelled, if they came for each on
// the dates that `comes` allows.
fn without_cancellations(
  world: Season,
  student: Student,
  entries: [Entry],
  comes: fn(Entry, Date) -> Bool,
) -> List<Entry> {
  var imagined = entries.map(entry => Entry { ..entry, on: none })
  for date in jan(1).through(jan(31)) {
    for at, entry in entries {
      if imagined[at].on is not none { continue }
      if (entry.on == date and date <= world.as_of)
          or (comes(entry, date) and is_qualified(world, student, imagined, entry, date)) {
        imagined[at].on = date
      }
    }
  }

  imagined
}

fn expect_safe(round: Round) {
  Round { world, settled, .. } = round
  for at, student in world.students {
    entries = entries_of(world, student, settled.programs[at])
    expect is_possible(world, student, entries)
    for entry in entries {
      if entry.outcome is :made_up(made_up) and made_up.date > world.as_of {
        expect can_come(student, places_given(round, at), made_up.date)
      }
    }
  }

  for offered in world.make_up_days {
    if offered.date > world.as_of { expect empty_places(world, settled, offered) >= 0 }
  }
}

test "every program can be followed, and no make-up day is overfilled" (seed: u64) {
  for round in rounds_of(seed) { expect_safe(round) }
}

fn days_with_places(world: Season, settled: Settlement) -> List<MakeUpDay> {
  world.make_up_days.filter(offered => {
    offered.date > world.as_of
      and offered.cancelled is none
      and empty_places(world, settled, offered) > 0
  })
}

fn expect_no_place_wasted(round: Round) {
  Round { world, settled, .. } = round
  open = days_with_places(world, settled)
  for student_at, student in world.students {
    entries = entries_of(world, student, settled.programs[student_at])
    given = places_given(round, student_at)
    usable = open.filter(offered => can_come(student, given, offered.date))
    for at, entry in entries {
      if entry.outcome is not :repaid(_) { continue }
      for date in chances_for(world, student, entries, entry, given, usable) {
        var with_day = copy entries
        with_day[at].on = date
        expect not can_be_completed(world, student, with_day, usable, 0)
      }
    }
  }
}

// The dates on which a repaid day had a place: its own, a promised one, or one that's still empty.
fn chances_for(
  world: Season,
  student: Student,
  entries: [Entry],
  entry: Entry,
  given: [Given],
  usable: [MakeUpDay],
) -> List<Date> {
  var dates = List<Date>()

  // A student who was moved to a make-up day has given up their place on the booked one.
  was_moved = given.any(place => place.is_for(entry))
  if entry.day.cancelled is none and not is_absent(student, entry.day.date) and not was_moved {
    dates.push(entry.day.date)
  }

  promises = student.bookings
    .filter(booking => booking.course == entry.course.id)
    .flat_map(booking => booking.promises)
  for offered in world.make_up_days {
    is_promised = promises.has(Promise { missed: entry.day.date, make_up_day: offered.id })
    if is_promised and offered.cancelled is none and can_come(student, given, offered.date) {
      dates.push(offered.date)
    }
  }

  if entry.day.module is some(module)
      and entry.outcome is :repaid(repaid)
      and repaid.cause.offers_make_up()
      and not student.has.has(module)
      and not entries.any(other => other.day.module == module and other.on is not none) {
    dates += usable.filter(offered => offered.module == module).map(offered => offered.date)
  }

  dates.filter(date => date > world.as_of)
}

fn Given.is_for(self, entry: Entry) -> Bool {
  @course == entry.course.id and @missed == entry.day.date
}

test "no day is lost while the places that would save it stand empty" (seed: u64) {
  for round in rounds_of(seed) { expect_no_place_wasted(round) }
}

fn expect_well_shared(world: Season) {
  round = Round { world, settled: settle(world), earlier: [], history: [world] }
  expect_safe(round)
  expect_no_place_wasted(round)
}

test "no three students who compete for two modules lose a day that could be saved" {
  wants: List<List<Text>> = [["a"], ["b"], ["a", "b"]]
  var worlds: List<Season> = [
    thawed_school([("a", 11), ("a", 12), ("a", 13), ("b", 11), ("b", 12), ("b", 13)]),
  ]
  for _ in 0..3 {
    for world in replace(edit worlds, []) {
      for modules in wants {
        for away in 11..=14 {
          var larger = copy world
          enrol(edit larger, modules, [away])
          worlds.push(larger)
        }
      }
    }
  }

  for world in worlds { expect_well_shared(world) }
}

test "nobody in a crowd loses a day that could be saved" (seed: u64) {
  var rng = random.new(seed)
  for _ in 0..20 { expect_well_shared(draw_crowd(edit rng)) }
}

// Every way to give the entries from `from` on one of their dates, where none is to lose it.
fn arrangements(
  world: Season,
  student: Student,
  take entries: List<Entry>,
  choices: [List<Date?>],
  from: Int,
) -> List<List<Entry>> {
  if from == entries.size {
    return if is_possible(world, student, entries) { [entries] } else { [] }
  }

  var found = List<List<Entry>>()
  for on in choices[from] {
    if on is not none and entries[..from].any(other => other.on == on) { continue }
    entries[from].on = on
    found += arrangements(world, student, entries, choices, from + 1)
  }

  found
}

// Whether the student would be ready for a booked day that they lose, or a promise that they don't
// keep.
fn is_ready_in_vain(world: Season, student: Student, entries: [Entry]) -> Bool {
  for at, entry in entries {
    var dates = world.make_up_days
      .filter(
        offered => student.bookings[at].promises.any(promise => promise.make_up_day == offered.id)
      )
      .map(offered => offered.date)
      .filter(date => entry.on != date and not student.away.has(date))
    if entry.day.cancelled is none and entry.on is none { dates.push(entry.day.date) }
    if dates.any(date => is_qualified(world, student, entries, entry, date)) { return true }
  }

  false
}

// In NOTES.md, rule 7 gives way to rule 6.
fn expect_no_way(world: Season, student: Student, entries: [Entry], choices: [List<Date?>]) {
  if choices.any(dates => dates.is_empty()) { return }
  found = arrangements(world, student, entries, choices, 0)
  expect found.is_empty() or found.any(way => is_ready_in_vain(world, student, way))
}

// Where each of a student's days could go, by their own places and the empty ones. A promise and a
// day that isn't endangered stay put, and no lesson that's still running is given up.
fn choices_for(
  world: Season,
  student: Student,
  entries: [Entry],
  empty: [MakeUpDay],
) -> List<List<Date?>> {
  own = entries.filter_map(entry => {
    :made_up(place) = entry.outcome else return none
    place.make_up_day
  })

  usable = world.make_up_days.filter(
    offered => (own.has(offered.id) or empty.has(offered)) and not student.away.has(offered.date)
  )
  is_kept = entries.map(
    entry => entry.outcome is :going_ahead
      or (entry.outcome is :made_up(place) and place.cause is none)
  )
  unhelped = without_cancellations(
    world,
    student,
    entries,
    (entry, date) => entry.on == date
      and is_kept[entries.find(entry) else panic("it's one of them")],
  )

  List.filled_by(entries.size, at => {
    entry = entries[at]
    var dates: List<Date?> = [entry.on]
    if is_kept[at] and (entry.outcome is :made_up(_) or unhelped[at].on is not none) {
      return dates
    }

    for offered in usable {
      if entry.day.module == offered.module { dates.push_unique(offered.date) }
    }

    dates
  })
}

// Each booking in a drawn week is one day, and each cause offers a make-up day.
fn expect_no_booking_wasted(world: Season, settled: Settlement) {
  empty = days_with_places(world, settled)
  for student_at, student in world.students {
    entries = entries_of(world, student, settled.programs[student_at])
    for at, lost in entries {
      if lost.on is not none { continue }
      var choices = choices_for(world, student, entries, empty)
      choices[at].retain(date => date is not none)
      expect_no_way(world, student, entries, choices)

      // To keep its own date, it may also take the place of a module that endangers nothing.
      if lost.day.cancelled is not none
          or room_with(world, settled, lost.day.guide, lost.day.date) == 0 {
        continue
      }

      choices[at] = [lost.day.date]
      for other_at, other in entries {
        if other.day.cancelled is not none and student.bookings[other_at].promises.is_empty() {
          choices[other_at].push_unique(none)
        }
      }

      expect_no_way(world, student, entries, choices)
    }
  }
}

test "no booking is lost that some order of a student's own places and the empty ones would save" (
  seed: u64,
) {
  var rng = random.new(seed)
  for _ in 0..10 {
    world = draw_week(edit rng)
    expect_well_shared(world)
    expect_no_booking_wasted(world, settle(world))
  }
}

fn penalty_of(missed: SettledDay, course: Course) -> Int {
  some(:absence(policy)) = missed.cause() else return 0
  var cents: Int = missed.price_cents * policy.penalty_percent / 100
  while cents < (course.minimum_penalty_cents else 0) and cents < missed.price_cents { cents += 1 }
  cents
}

fn expect_right_days_made_up(world: Season, settled: Settlement) {
  for student_at, student in world.students {
    entries = entries_of(world, student, settled.programs[student_at])
    days = settled.programs[student_at].bookings.flat_map(booking => booking.days)
    penalties = List.filled_by(days.size, at => penalty_of(days[at], entries[at].course))
    for at, entry in entries {
      :made_up(place) = entry.outcome else continue
      if place.cause is none { continue }
      for other_at, other in entries {
        :repaid(repaid) = other.outcome else continue
        if other.day.module != entry.day.module or not repaid.cause.offers_make_up() { continue }
        var swapped = copy entries
        swapped[at].on = none
        swapped[other_at].on = place.date
        if is_possible(world, student, swapped) {
          expect (penalties[at], other.day.date, other_at)
            > (penalties[other_at], entry.day.date, at)
        }
      }
    }
  }
}

test "a make-up day goes to the day with the largest penalty, and then the earliest" (seed: u64) {
  for round in rounds_of(seed) { expect_right_days_made_up(round.world, round.settled) }
  var rng = random.new(seed)
  for _ in 0..20 {
    world = draw_repeats(edit rng)
    expect_right_days_made_up(world, settle(world))
  }
}

test "the order of a student's bookings changes none of their days or amounts" (seed: u64) {
  var rng = random.new(seed)
  for _ in 0..20 {
    world = draw_repeats(edit rng)
    var shuffled = copy world
    for edit student in shuffled.students { rng.shuffle(edit student.bookings) }
    var settled = settle(shuffled)
    for edit program in settled.programs { program.bookings.sort_by(booking => booking.course) }
    expect settled == settle(world)
  }
}

fn expect_fair_penalties(round: Round) {
  Round { world, settled, .. } = round
  for student_at, student in world.students {
    entries = entries_of(world, student, settled.programs[student_at])
    given = places_given(round, student_at)
    imagined = without_cancellations(world, student, entries, (entry, date) => {
      if earlier_cause(round, student_at, entry) is some(:absence(_) | :not_booked) { return false }
      (entry.day.date == date and not is_absent(student, date))
        or (given.any(place => place.is_for(entry) and place.on == date)
          and can_come(student, given, date))
    })

    for at, entry in entries {
      if entry.outcome is :repaid(repaid)
          and (repaid.cause is :absence(_) or repaid.amount.penalty_cents > 0) {
        expect entry.day.cancelled is none and imagined[at].on is none
      }
    }
  }
}

test "a penalty is only ever for a day that the student's own absence cost them" (seed: u64) {
  for round in rounds_of(seed) { expect_fair_penalties(round) }
}

// Books each student on a cancelled day of each module. It's on the date that they took that
// module, or else after all their other days, so it can't have cost them anything.
fn expect_needless_days_to_excuse_nothing(round: Round) {
  var world = copy round.world
  for student_at, student in round.world.students {
    entries = entries_of(round.world, student, round.settled.programs[student_at])
    for module in round.world.modules {
      taken = entries
        .filter(entry => entry.day.module == module.id)
        .filter_map(entry => entry.on)
        .first_where(date => date <= world.as_of)
      id = "{student.id} {module.id}"
      needless = CourseDay { ..day(31, module.id, cancelled: "road"), date: taken else jan(31) }
      world.courses.push(Course { id, days: [needless] })
      world.students[student_at].bookings.push(Booking { course: id, paid_cents: 0 })
    }
  }

  for at, program in settle(world).programs {
    before = round.settled.programs[at]
    expect program.bookings[..before.bookings.size] == before.bookings
  }
}

test "cancelling a day that a student had no use for changes nothing else" (seed: u64) {
  for round in rounds_of(seed) { expect_needless_days_to_excuse_nothing(round) }
}

fn expect_really_not_booked(round: Round) {
  Round { world, settled, .. } = round
  for student_at, student in world.students {
    entries = entries_of(world, student, settled.programs[student_at])
    as_booked = without_cancellations(world, student, entries, (entry, date) => {
      entry.day.date == date and earlier_cause(round, student_at, entry) != :not_booked
    })

    if entries.any(entry => entry.outcome is :repaid(repaid) and repaid.cause is :not_booked) {
      expect as_booked.any(entry => entry.on is none)
    }
  }
}

test "a loss is only called not booked if the student booked a day that they couldn't reach" (
  seed: u64,
) {
  for round in rounds_of(seed) { expect_really_not_booked(round) }
}

// What a booking has had back so far, and the days that it still has, add up to its payment. A
// booking keeps its position when it's transferred.
fn expect_every_cent_accounted_for(rounds: [Round]) {
  var unreturned = Map<(Int, Int), Int>()
  for round in rounds {
    for student_at, program in round.settled.programs {
      for at, booking in program.bookings {
        paid = round.world.students[student_at].bookings[at].paid_cents
        expect booking.paid_cents == paid

        edit left = unreturned.get_or_insert((student_at, at), paid)
        left -= booking.total.cash_cents + booking.total.credit_cents + booking.total.penalty_cents
        delivered =
          booking.days.filter(each_day => each_day.outcome is not :repaid(_) | :repaid_earlier)
        expect left == delivered.sum(each_day => Int(each_day.price_cents))
      }
    }

    // Settling again, with nothing new, changes nothing.
    world = record(round.world, round.settled)
    expect settle(world).total == Repayment {} and record(world, settle(world)) == world
    expect json.decode_strict<Season>(json.encode(world)) == world
  }
}

test "over a season of settlements, each day is delivered or repaid just once" (seed: u64) {
  rounds = rounds_of(seed)
  expect_every_cent_accounted_for(rounds)
  for round in rounds {
    bookings = round.settled.programs.flat_map(program => program.bookings)
    expect bookings.all(booking => booking.days.all(each_day => each_day.transfer() is none))
  }
}

test "a recorded season reads back from JSON as it was written" (seed: u64) {
  for round in rounds_of(seed) {
    expect json.decode_strict<Season>(json.encode(round.world)) == round.world
  }
}

// The most students that can each be given one of the dates that they can use.
fn most_seated(usable: [List<Int>], room: [Int]) -> Int {
  [dates, ..] = usable else return 0
  var best = most_seated(usable[1..], room)
  for date in dates {
    if room[date] == 0 { continue }
    var left = copy room
    left[date] -= 1
    best = max(best, 1 + most_seated(usable[1..], left))
  }

  best
}

test "when everyone missed one module, as many are rescued as could be" (seed: u64) {
  var rng = random.new(seed)
  room = List.filled_by(4, _ => rng.below(3))
  days = List.filled_by(4, at => make_up("anchors", 11 + 2 * at, places: room[at]))
  var world = school_with(["a", "b", "c", "d"], days), usable = List<List<Int>>()
  for at, edit student in world.students {
    start = 12 + 2 * rng.below(4)
    world.courses.push(Course { id: "{at}", requires: ["anchors"], days: [day(start)] })
    student.bookings.truncate(2)
    student.bookings[1].course = "{at}"
    student.away = days.map(offered => offered.date).filter(_ => rng.chance(0.3))
    usable.push(
      [0, 1, 2, 3].filter(
        date => days[date].date < jan(start) and not student.away.has(days[date].date)
      )
    )
  }

  rescued = settle(world).programs.count(program => program.bookings[1].status is :rescued)
  expect rescued == most_seated(usable, room)
}

// A season's six settlements, and the first of several crowds', all with transfers on offer.
fn transfer_rounds(seed: u64) -> List<Round> {
  var rng = random.new(seed), rounds = rounds_of(seed, has_transfers: true)
  for _ in 0..10 {
    var world = draw_crowd(edit rng)
    offer_transfers(edit rng, edit world)
    if rng.chance(0.5) { make_trips_private(edit world) }
    rounds.push(Round { world, settled: settle(world), earlier: [], history: [world] })
  }

  rounds
}

test "programs with transfers can be followed, and waste no place" (seed: u64) {
  for round in transfer_rounds(seed) {
    expect_safe(round)
    expect_no_place_wasted(round)
    expect_right_days_made_up(round.world, round.settled)
  }
}

fn is_owed_a_transfer(booking: SettledBooking) -> Bool {
  booking.days.all(
    lost => lost.outcome is :repaid(_) | :transferred(_) and match lost.cause() {
      some(:cancellation(policy)) => policy.offers_transfer
      some(:absence(policy)) => policy.offers_transfer
      else => false
    }
  )
}

// Whether the student can come, going by all that the office has ever heard from them.
fn is_available(round: Round, student_at: Int, date: Date) -> Bool {
  given = places_given(round, student_at)
  round.history.all(world => can_come(world.students[student_at], given, date))
}

// The runnings that the records alone allow for a trip, in the order that they're to be tried.
fn later_runnings(round: Round, student_at: Int, trip: Course) -> List<Course> {
  allowed = round.world.courses.filter(running => {
    trip.series is not none
      and running.series == trip.series
      and running.days[0].date > max(round.world.as_of, trip.days[0].date)
      and running.days.size == trip.days.size
      and running.days.all(
        new => new.cancelled is none and is_available(round, student_at, new.date)
      )
      and not round.world.students[student_at].bookings.any(booking => booking.course == running.id)
  })

  allowed.sorted_by(running => running.days[0].date)
}

fn expect_earliest_running(round: Round, open: [MakeUpDay], student_at: Int, at: Int) {
  (world, student) = (round.world, round.world.students[student_at])
  booking = round.settled.programs[student_at].bookings[at]
  moves = booking.days.filter_map(lost => lost.transfer())
  expect (booking.status is :transferred) == not moves.is_empty()
  trip = course_of(world.courses, student.bookings[at])
  if trip.series is none or not is_owed_a_transfer(booking) {
    expect moves.is_empty()
    return
  }

  // What would be empty if this booking held nothing.
  var without = copy round.settled
  for edit lost in without.programs[student_at].bookings[at].days { lost.outcome = :repaid_earlier }
  usable = open.filter(offered => is_available(round, student_at, offered.date))

  for booked in trip.days {
    if booked.cancelled is none and not is_absent(student, booked.date) {
      expect not could_join(world, without, student_at, trip, [booked], usable)
    }
  }

  for running in later_runnings(round, student_at, trip) {
    is_open = could_join(world, without, student_at, running, running.days, usable)
    expect is_open == (moves.first()?.course == running.id)
    if is_open {
      expect moves.map(moved => (moved.course, moved.date, moved.guide))
        == running.days.map(new => (running.id, new.date, new.guide))
      expect booking.total == Repayment {}
      return
    }
  }

  expect moves.is_empty()
}

fn could_join(
  world: Season,
  settled: Settlement,
  student_at: Int,
  course: Course,
  days: [CourseDay],
  usable: [MakeUpDay],
) -> Bool {
  student = world.students[student_at]
  entries = entries_of(world, student, settled.programs[student_at])
    + days.map(new => Entry { course, day: new, outcome: :going_ahead, on: new.date })
  days.all(new => room_with(world, settled, new.guide, new.date) > 0)
    and can_be_completed(world, student, entries, usable, 0)
}

fn expect_earliest_runnings(round: Round) {
  open = days_with_places(round.world, round.settled)
  for student_at, student in round.world.students {
    for at in 0..student.bookings.size { expect_earliest_running(round, open, student_at, at) }
  }
}

test "a trip that can't be rescued goes to the earliest running that could take it" (seed: u64) {
  for round in transfer_rounds(seed) { expect_earliest_runnings(round) }
}

fn expect_nothing_lost_to_transfers(round: Round) {
  var plain = copy round.world
  for edit course in plain.courses { course.series = none }
  before = settle(plain).programs.flat_map(program => program.bookings)
  after = round.settled.programs.flat_map(program => program.bookings)
  var is_any_saved = false
  for at, booking in before {
    for day_at, plain_day in booking.days {
      revised = after[at].days[day_at]
      if plain_day.cause() is none {
        expect revised == plain_day
      } else if revised.cause() is none or revised.outcome is :transferred(_) {
        is_any_saved = true
      }
    }
  }

  expect is_any_saved or after == before
}

test "transfers cost nobody a booked day or a promised place, and change nothing if all fail" (
  seed: u64,
) {
  for round in transfer_rounds(seed) { expect_nothing_lost_to_transfers(round) }
}

// A booking and its days keep their positions as they move.
fn expect_cancellations_carried_over(rounds: [Round]) {
  var excused = Set<(Text, Int, Int)>()
  for round in rounds {
    for program in round.settled.programs {
      for at, booking in program.bookings {
        for day_at, missed in booking.days {
          cause = missed.cause() else continue
          key = (program.student, at, day_at)
          if excused.has(key) {
            expect cause is :cancellation(_) and missed.repayment().penalty_cents == 0
          }

          if missed.outcome is :transferred(_) and cause is :cancellation(_) { excused.add(key) }
        }
      }
    }
  }
}

test "however often a trip moves, it's repaid at most once, and keeps its cancellations" (
  seed: u64,
) {
  rounds = rounds_of(seed, has_transfers: true)
  expect_every_cent_accounted_for(rounds)
  expect_cancellations_carried_over(rounds)
}

fn expect_right_penalties(world: Season, booking: SettledBooking) {
  course = course_of(world.courses, Booking { course: booking.course, paid_cents: 0 })
  is_waived =
    booking.status is :lost and booking.days.any(missed => missed.cause() is some(:cancellation(_)))
  due = booking.days
    .filter(missed => missed.outcome is :repaid(_) and not is_waived)
    .sum(missed => penalty_of(missed, course))
  expect booking.total.penalty_cents == due
}

test "only a repaid absence has a penalty, the larger of its percentage and its minimum" (
  seed: u64,
) {
  for round in rounds_of(seed) + rounds_of(seed, has_transfers: true) {
    for program in round.settled.programs {
      for booking in program.bookings { expect_right_penalties(round.world, booking) }
    }
  }
}

fn days_with_illness_at(take world: Season, percent: Size) -> List<SettledDay> {
  world.absence_policies[0].penalty_percent = percent
  settle(world).programs.flat_map(program => program.bookings).flat_map(booking => booking.days)
}

test "no day has a penalty at 0% that would be put down to something else at 25%" (seed: u64) {
  var rng = random.new(seed)
  repeats = List.filled_by(10, _ => draw_repeats(edit rng))
  for world in rounds_of(seed).map(round => round.world) + repeats {
    stricter = days_with_illness_at(world, 25)
    for at, missed in days_with_illness_at(world, 0) {
      if stricter[at].cause() is some(:not_booked | :cancellation(_)) {
        expect missed.repayment().penalty_cents == 0
      }
    }
  }
}
