// Holds `settle` to the rules in NOTES.md on drawn seasons, by slow and obvious means.
import random
import time { Date }
import ./climbing_days { record, settle }
import ./money { Repayment }
import ./samples { day, jan, make_up, school_with }
import ./season { Course, CourseDay, MakeUpDay, Season, Student }
import ./settlement { Outcome, Program, Settlement }
import ./worlds { course_of, draw_season, pass_time }

// A booked day. `on` is the date that the student climbs it, if they do.
data Entry { course: Course, day: CourseDay, outcome: Outcome, on: Date? }

fn entries_of(world: Season, student: Student, program: Program) -> List<Entry> {
  var entries = List<Entry>()
  for at, booking in student.bookings {
    course = course_of(world.courses, booking)
    for day_at, booked in course.days {
      outcome = program.bookings[at].days[day_at].outcome
      on: Date? = match outcome {
        :attended | :going_ahead => booked.date
        :made_up(made_up) => made_up.date
        :repaid(_) | :repaid_earlier => none
      }

      entries.push(Entry { course, day: booked, outcome, on })
    }
  }

  entries
}

fn is_qualified(world: Season, student: Student, entries: [Entry], entry: Entry, on: Date) -> Bool {
  start = entry.course.days.first_where(booked => booked.cancelled is none)?.date else on
  for module in world.modules {
    if student.has.has(module.id) { continue }
    dates = entries.filter(other => other.day.module == module.id).filter_map(other => other.on)
    is_for_lesson =
      world.modules.any(own => entry.day.module == own.id and own.requires.has(module.id))
    if is_for_lesson and not dates.any(date => date < on) { return false }
    if entry.course.requires.has(module.id) and not dates.any(date => date < min(on, start)) {
      return false
    }
  }

  true
}

fn is_possible(world: Season, student: Student, entries: [Entry]) -> Bool {
  entries.all(entry => {
    on = entry.on else return true
    on <= world.as_of
      or (entries.count(other => other.on == on) == 1
        and is_qualified(world, student, entries, entry, on))
  })
}

fn empty_places(world: Season, settled: Settlement, offered: MakeUpDay) -> Int {
  var given = 0, group = offered.other_students
  for at, student in world.students {
    for entry in entries_of(world, student, settled.programs[at]) {
      if entry.on != offered.date { continue }
      guide = if entry.outcome is :made_up(made_up) { made_up.guide } else { entry.day.guide }
      if guide == offered.guide { group += 1 }
      if entry.outcome is :made_up(made_up) and made_up.make_up_day == offered.id { given += 1 }
    }
  }

  limit =
    world.guides.sum(guide => if guide.id == offered.guide { Int(guide.group_limit) } else { 0 })
  min(offered.spare_places - given, limit - group)
}

// Tries every way to put the repaid lessons from `from` on into `open` make-up days.
fn can_be_completed(
  world: Season,
  student: Student,
  entries: [Entry],
  open: [MakeUpDay],
  from: Int,
) -> Bool {
  if from == entries.size { return is_possible(world, student, entries) }
  entry = entries[from]
  if entry.on is none and entry.outcome is :repaid(repaid) and repaid.cause.offers_make_up() {
    for offered in open {
      if entry.day.module != offered.module or student.away.has(offered.date) { continue }
      if is_absent(student, offered.date) { continue }
      var changed = copy entries
      changed[from].on = offered.date
      if can_be_completed(world, student, changed, open, from + 1) { return true }
    }
  }

  can_be_completed(world, student, entries, open, from + 1)
}

fn is_absent(student: Student, date: Date) -> Bool {
  student.bookings.any(
    booking => booking.attendance.any(kept => kept.date == date and not kept.attended)
  )
}

// Whether the student's own absences would cost them this day, had nothing been cancelled.
fn is_own_doing(world: Season, student: Student, entries: [Entry], at: Int) -> Bool {
  var imagined = entries.map(entry => Entry { ..entry, on: none })
  for date in jan(1).through(jan(31)) {
    for other, entry in entries {
      if entry.day.date != date or is_absent(student, date) { continue }
      if entry.outcome is :attended or is_qualified(world, student, imagined, entry, date) {
        imagined[other].on = date
      }
    }
  }

  imagined[at].on is none
}

fn world_after_thaw(seed: u64) -> Season {
  var rng = random.new(seed)
  var world = draw_season(edit rng)
  pass_time(edit rng, edit world, rng.between(2, 5))
  world
}

test "every program can be followed, and no make-up day is overfilled" (seed: u64) {
  world = world_after_thaw(seed)
  settled = settle(world)
  for at, student in world.students {
    expect is_possible(world, student, entries_of(world, student, settled.programs[at]))
  }

  for offered in world.make_up_days {
    if offered.date > world.as_of { expect empty_places(world, settled, offered) >= 0 }
  }
}

test "no day is lost while the places that would save it stand empty" (seed: u64) {
  world = world_after_thaw(seed)
  settled = settle(world)
  open = world.make_up_days.filter(offered => {
    offered.date > world.as_of
      and offered.cancelled is none
      and empty_places(world, settled, offered) > 0
  })

  for student_at, student in world.students {
    entries = entries_of(world, student, settled.programs[student_at])
    for at, entry in entries {
      if entry.on is not none or entry.day.date <= world.as_of or entry.day.cancelled is not none {
        continue
      }

      var with_day = copy entries
      with_day[at].on = entry.day.date
      expect not can_be_completed(world, student, with_day, open, 0)
    }
  }
}

test "a penalty is only ever for a day that the student's own absence cost them" (seed: u64) {
  world = world_after_thaw(seed)
  settled = settle(world)
  for student_at, student in world.students {
    entries = entries_of(world, student, settled.programs[student_at])
    for at, entry in entries {
      if entry.outcome is :repaid(repaid) and repaid.amount.penalty_cents > 0 {
        expect entry.day.cancelled is none and is_own_doing(world, student, entries, at)
      }
    }
  }
}

test "over a season of settlements, each day is delivered or repaid just once" (seed: u64) {
  var rng = random.new(seed)
  var world = draw_season(edit rng)
  var returned = Map<(Text, Text), Int>()
  for until in [3, 5, 8, 11, 20] {
    pass_time(edit rng, edit world, until)
    settled = settle(world)
    for program in settled.programs {
      for booking in program.bookings {
        total = booking.total
        edit so_far = returned.get_or_insert((program.student, booking.course), 0)
        so_far += total.cash_cents + total.credit_cents + total.penalty_cents
        delivered = booking.days.filter(
          each_day => each_day.outcome is :attended | :going_ahead | :made_up(_)
        )
        expect so_far + delivered.sum(each_day => Int(each_day.price_cents)) == booking.paid_cents
      }
    }

    // Settling again, with nothing new, changes nothing.
    world = record(world, settled)
    expect settle(world).total == Repayment {} and record(world, settle(world)) == world
  }
}

// The most students that can each be given one of the dates that they can use.
fn most_seated(usable: [List<Int>], room: [Int]) -> Int {
  [dates, ..] = usable else return 0
  var best = most_seated(usable[1..], room)
  for date in dates {
    if room[date] == 0 { continue }
    var left = copy room
    left[date] -= 1
    best = max(best, 1 + most_seated(usable[1..], left))
  }

  best
}

test "when everyone missed one module, as many are rescued as could be" (seed: u64) {
  var rng = random.new(seed)
  room = List.filled_by(4, _ => rng.below(3))
  days = List.filled_by(4, at => make_up("anchors", 11 + 2 * at, places: room[at]))
  var world = school_with(["a", "b", "c", "d"], days), usable = List<List<Int>>()
  for at, edit student in world.students {
    start = 12 + 2 * rng.below(4)
    world.courses.push(Course { id: "{at}", requires: ["anchors"], days: [day(start)] })
    student.bookings.truncate(2)
    student.bookings[1].course = "{at}"
    student.away = days.map(offered => offered.date).filter(_ => rng.chance(0.3))
    usable.push(
      [0, 1, 2, 3].filter(
        date => days[date].date < jan(start) and not student.away.has(days[date].date)
      )
    )
  }

  rescued = settle(world).programs.count(program => program.bookings[1].status is :rescued)
  expect rescued == most_seated(usable, room)
}
