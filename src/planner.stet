// Shares the make-up places among the students.
//
// Endangered days are taken in date order, so the most urgent has first call on the places. Each is
// rescued or given up for good. Places that are left then go to the other missed modules.
import ./billing { Fate }
import ./diary { Diary, Offers, Place }
import ./risk { Risk }
import ./roster { Climber, Lesson, Roster }
import ./season { MakeUpDay }
import ./seating { Seating }
import ./settlement { MadeUp }
import ./skills { Need, Skills }

// A lesson that's missed or endangered, by its student's position and its own.
data Case { student: Size, lesson: Size }

// The fates that a lesson can have.
pub spec fn is_possible(lesson: Lesson, found: Risk?, fate: Fate) -> Bool {
  if lesson.state is :repaid_earlier { return fate is :repaid_earlier }
  if fate == delivered(lesson) { return true }
  found is some(traced) and match fate {
    :given_up(cause) => cause == traced.cause
    :made_up(made_up) => made_up.cause == traced.cause
    else => false
  }
}

pub spec fn are_possible(climber: Climber, risks: [Risk?], fates: [Fate]) -> Bool {
  risks.size == climber.lessons.size
    and fates.size == climber.lessons.size
    and every at, lesson in climber.lessons { is_possible(lesson, risks[at], fates[at]) }
}

// Returns the fate of each lesson of each student. `risks` has the same shape.
pub fn plan(roster: Roster, risks: [List<Risk?>]) -> List<List<Fate>> {
  proved require risks.size == roster.climbers.size
  proved require every at, climber in roster.climbers { risk.are_traced(climber, risks[at]) }
  claim result.size == risks.size
  claim every at, climber in roster.climbers { are_possible(climber, risks[at], result[at]) }

  offers = Offers.new(roster.open_make_up_days())
  var seating = Seating.new(
    diaries: List.filled_by(risks.size, at => diary_of(roster.climbers[at], risks[at])),
    rooms: offers.days.map(day => roster.room_on(day)),
  )
  var fates = List.filled_by(risks.size, at => fates_without_help(roster.climbers[at], risks[at]))
  cases = cases_by_date(roster.climbers, fates)

  rescue_endangered(edit seating, edit fates, offers, roster.climbers, cases)
  share_leftovers(edit seating, fates, offers, roster.climbers, cases)
  List.filled_by(
    fates.size,
    at => with_places(fates[at], seating.diaries[at], seating.places[at], offers),
  )
}

// The only change is that some endangered lessons go ahead.
spec fn are_rescued_from(climber: Climber, before: [Fate], after: [Fate]) -> Bool {
  after.size == before.size and every at, fate in after {
    fate == before[at]
      or (climber.lessons.get(at) is some(lesson)
        and lesson.state is :expected
        and fate == delivered(lesson))
  }
}

fn rescue_endangered(
  edit seating: Seating,
  edit fates: List<List<Fate>>,
  offers: Offers,
  climbers: [Climber],
  cases: [Case],
) {
  proved require fates.size == climbers.size
  claim fates.size == climbers.size
  claim every at, climber in climbers { are_rescued_from(climber, old fates[at], fates[at]) }

  for case in cases {
    lesson = climbers[case.student].lessons[case.lesson]
    edit fate = fates[case.student][case.lesson]
    if lesson.state is :expected
        and rescue(edit seating, offers, case, lesson, fate.offers_make_up()) {
      fate = delivered(lesson)
    }
  }
}

fn share_leftovers(
  edit seating: Seating,
  fates: [List<Fate>],
  offers: Offers,
  climbers: [Climber],
  cases: [Case],
) {
  for case in cases {
    lesson = climbers[case.student].lessons[case.lesson]
    if fates[case.student][case.lesson].offers_make_up() and lesson.module is some(module) {
      _ = seating.provide(offers, case.student, [Need { module, before: none }])
    }
  }
}

fn with_places(fates: [Fate], diary: Diary, places: [Place], offers: Offers) -> List<Fate> {
  claim are_given(fates, result, diary, places, offers)

  var revised = copy fates
  for done, place in places {
    invariant are_given(fates, revised, diary, places[..done], offers)

    edit fate = revised[diary.owed[place.owed].lesson]
    fate = made_up_on(offers.days[place.offer], fate)
  }

  revised
}

// Each place makes up the lesson that it's for, and nothing else changes.
spec fn are_given(
  before: [Fate],
  after: [Fate],
  diary: Diary,
  places: [Place],
  offers: Offers,
) -> Bool {
  after.size == before.size
    and every place in places {
      diary.owed.get(place.owed) is some(owed)
        and offers.days.get(place.offer) is some(day)
        and before.get(owed.lesson) is some(:given_up(cause))
        and after[owed.lesson]
          == :made_up(MadeUp { make_up_day: day.id, date: day.date, guide: day.guide, cause })
    }
    and every at, fate in after {
      fate == before[at] or any place in places {
        diary.owed.get(place.owed) is some(owed) and owed.lesson == at
      }
    }
}

fn fates_without_help(climber: Climber, risks: [Risk?]) -> List<Fate> {
  List.filled_by(risks.size, at => {
    lesson = climber.lessons[at]
    if lesson.state is :repaid_earlier { return Fate.repaid_earlier }
    if risks[at] is some(risk) { :given_up(risk.cause) } else { delivered(lesson) }
  })
}

fn delivered(lesson: Lesson) -> Fate {
  if lesson.promised_day is some(id) {
    return :made_up(MadeUp { make_up_day: id, date: lesson.date, guide: lesson.guide, cause: none })
  }

  if lesson.state is :attended { :attended } else { :going_ahead }
}

// On one date, the student who's listed first comes first.
fn cases_by_date(climbers: [Climber], fates: [List<Fate>]) -> List<Case> {
  var cases = List<Case>()
  for student, own_fates in fates {
    for lesson, fate in own_fates {
      if fate is :given_up(_) { cases.push(Case { student, lesson }) }
    }
  }

  cases.sorted_by(case => climbers[case.student].lessons[case.lesson].date)
}

fn diary_of(climber: Climber, risks: [Risk?]) -> Diary {
  var diary = Diary { skills: Skills.new(climber.student.has), booked: Set(), away: climber.away }
  for at, lesson in climber.lessons {
    if risks[at] is none { diary.skills.learn(lesson.module, lesson.date) }
    if lesson.state is :expected { diary.booked.add(lesson.date) }
    if lesson.state is :missed and risks[at] is some(risk) and risk.cause.offers_make_up() {
      diary.allow_make_up(at, lesson)
    }
  }

  diary
}

fn made_up_on(day: MakeUpDay, fate: Fate) -> Fate {
  :given_up(cause) = fate else panic("only a missed lesson gets a place, and it gets just one")
  :made_up(MadeUp { make_up_day: day.id, date: day.date, guide: day.guide, cause })
}

// Tries to keep the student on an endangered lesson. Otherwise its date is freed, and the lesson
// itself may be made up later.
fn rescue(
  edit seating: Seating,
  offers: Offers,
  case: Case,
  lesson: Lesson,
  offers_make_up: Bool,
) -> Bool {
  needs = lesson.needs.map(need => Need { ..need, before: need.deadline(lesson.date) })
  if seating.provide(offers, case.student, needs) {
    seating.diaries[case.student].skills.learn(lesson.module, lesson.date)
    return true
  }

  seating.withdraw(offers, case.student, lesson)
  if offers_make_up {
    seating.diaries[case.student].allow_make_up(case.lesson, lesson)
  }

  false
}
