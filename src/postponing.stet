// Saves a booking by making the student's endangered lessons up on other dates.
//
// This comes after everyone's other chances, and uses only the student's own places and the empty
// ones, so it costs nobody else a day.
part of planner

// What a student changes to save the lesson at `saved`.
data Trade {
  student: Size,
  saved: Size,
  keeps_date: Bool,       // Otherwise that lesson is made up.
  postponed: List<Size>,  // Lessons that were rescued, and are to be made up instead.
  restored: List<Size>,   // Lessons that were to be made up, and get their own dates back.
  // Missed modules that endanger nothing, and are to be repaid after all.
  dropped: List<Text> = [],
}

// Makes every trade that saves a booking, unless it strands its student. A trade teaches them more,
// which can leave them ready for a lost day whose date or room is taken. In NOTES.md, rule 6
// forbids that, and outranks rule 7.
//
// That only shows once all the trades and retries are done, since a retry may yet put the student
// back on that day. By then others may have the places that the trade freed, so it can't be undone
// alone. The stage starts again instead, without that student's last trade. Each start bars at
// least one more case, so this ends.
fn Sharing.save_bookings(edit self, problem: Problem) {
  proved require @is_consistent(problem)
  claim @follows_from(old self, problem)

  // Most seasons have no trade, and needn't pay for the copy.
  if problem.cases.all(case => @find_trade(problem, case) is none) { return }
  before_trades = copy self
  var barred = Set<Case>()
  loop {
    var last_trades = Map<Size, Case>()
    allowed = problem.cases.filter(case => not barred.has(case))
    while @make_trades(problem, allowed, edit last_trades) {
      @retry_losses(problem, down_to: :leftovers)
    }

    // A stranded student who made no trade is left for `plan`, which gives them a hold.
    harmful = @stranded(problem).filter_map(case => last_trades.get(case.student))
    if harmful.is_empty() { return }
    barred.extend(harmful)
    self = copy before_trades
  }
}

// Returns whether there were any, and notes the case of each student's last one.
fn Sharing.make_trades(
  edit self,
  problem: Problem,
  cases: [Case],
  edit last_trades: Map<Size, Case>,
) -> Bool {
  proved require @is_consistent(problem)
  claim @follows_from(old self, problem)

  var has_traded = false
  for case in cases {
    invariant @follows_from(old self, problem)

    trade = @find_trade(problem, case) else continue
    make_trade(edit @seating, edit @fates[trade.student], problem, trade)
    last_trades[case.student] = case
    has_traded = true
  }

  has_traded
}

// Starts by changing all that may be changed, and then leaves out whatever doesn't have to be.
fn Sharing.find_trade(self, problem: Problem, case: Case) -> Trade? {
  proved require @is_consistent(problem)
  claim if result is some(trade) { trade.rejoins_lessons_to_come(problem) }

  for largest in @largest_trades(problem, case) {
    if @would_work(problem, largest) { return @pared_down(problem, largest) }
  }

  none
}

fn Sharing.pared_down(self, problem: Problem, take trade: Trade) -> Trade {
  proved require @is_consistent(problem) and trade.rejoins_lessons_to_come(problem)
  claim result.rejoins_lessons_to_come(problem)

  for module in copy trade.dropped {
    smaller = Trade { ..trade, dropped: trade.dropped.filter(other => other != module) }
    if @would_work(problem, smaller) { trade = smaller }
  }

  for at in trade.postponed + trade.restored {
    smaller = Trade {
      ..trade,
      postponed: trade.postponed.filter(other => other != at),
      restored: trade.restored.filter(other => other != at),
    }

    if @would_work(problem, smaller) { trade = smaller }
  }

  trade
}

// An endangered day is worth a trade. One that's missed in any case is only worth postponing for,
// and only if its booking would be wholly lost.
fn Sharing.largest_trades(self, problem: Problem, case: Case) -> List<Trade> {
  claim every trade in result { trade.rejoins_lessons_to_come(problem) }

  Case { student, lesson: saved } = case
  climber = problem.roster.climbers[student]
  diary = @seating.diaries[student]
  fates = @fates[student]
  made_up = @seating.places[student].map(place => diary.owed[place.owed].lesson)
  if fates[saved] is not :given_up(_) or made_up.has(saved) { return [] }

  lesson = climber.lessons[saved]
  postponed = @movable_lessons(problem, student, made_up)
  restored =
    made_up.filter(at => @seating.could_readmit(problem.offers, student, climber.lessons[at]))
  trade = Trade { student, saved, keeps_date: false, postponed, restored }
  dropped = leftover_modules(climber, made_up)
  var trades = List<Trade>()
  if postponed.size + dropped.size > 0 and @seating.could_readmit(problem.offers, student, lesson) {
    trades.push(Trade { ..trade, keeps_date: true, dropped })
  }

  if not postponed.is_empty()
      and fates[saved].offers_make_up()
      and lesson.module is some(module)
      and not diary.skills.has(module, none)
      and made_up.all(other => climber.lessons[other].module != module)
      and (lesson.state is :expected or is_booking_lost(climber, fates, made_up, lesson.course))
      and @comes_first(problem, student, saved) {
    trades.push(trade)
  }

  trades
}

// The rescued lessons that could be made up instead, earliest first. A student has just one new
// make-up day for a module, and a promise is never moved.
fn Sharing.movable_lessons(self, problem: Problem, student: Size, made_up: [Size]) -> List<Size> {
  climber = problem.roster.climbers[student]
  var movable = List<Size>()
  for at, lesson in climber.lessons {
    if @fates[student][at] is :going_ahead
        and problem.risks[student][at] is some(found)
        and found.cause.offers_make_up()
        and lesson.module is not none
        and made_up.all(other => climber.lessons[other].module != lesson.module)
        and @comes_first(problem, student, at) {
      movable.push(at)
    }
  }

  movable.sort_by(at => climber.lessons[at].date)
  movable.group_by(at => climber.lessons[at].module).values().map(same => same[0])
}

// Whether a make-up day for the lesson's module is sure to go to it, and not to another lost day.
fn Sharing.comes_first(self, problem: Problem, student: Size, at: Size) -> Bool {
  lessons = problem.roster.climbers[student].lessons
  ranks = problem.ranks[student]
  skills = @seating.diaries[student].skills
  for other_at, other in lessons {
    if other.module != lessons[at].module or not @fates[student][other_at].offers_make_up() {
      continue
    }

    is_ruled_out = other.needs.any(need => is_too_late(need, problem.roster.catalog.as_of, skills))
    if ranks[other_at] < ranks[at] and not is_ruled_out { return false }
  }

  true
}

// The modules of the missed days that are to be made up, oldest first. Dropping one has no effect
// if a booked day needs it.
fn leftover_modules(climber: Climber, made_up: [Size]) -> List<Text> {
  made_up
    .filter(at => climber.lessons[at].state is :missed)
    .sorted_by(at => climber.lessons[at].date)
    .filter_map(at => climber.lessons[at].module)
}

fn is_booking_lost(climber: Climber, fates: [Fate], made_up: [Size], course: Str) -> Bool {
  for at, lesson in climber.lessons {
    if lesson.course == course
        and (made_up.has(at) or fates[at] is not :given_up(_) | :repaid_earlier) {
      return false
    }
  }

  true
}

// Whether there are places for the trade, if each lesson that it postpones or restores may be
// either on its own date or made up. So one search covers every choice of them.
fn Sharing.would_work(self, problem: Problem, trade: Trade) -> Bool {
  proved require @is_consistent(problem) and trade.rejoins_lessons_to_come(problem)

  Trade { student, postponed, restored, .. } = trade
  lessons = problem.roster.climbers[student].lessons

  // The search can only choose a date for a lesson that's owed, so none is restored yet.
  var diary = copy @seating.diaries[student], fates = copy @fates[student]
  Trade { ..trade, restored: [] }.apply(edit diary, edit fates, problem)

  own_dates = Map.of(postponed + restored, at => (at, lessons[at].date))
  vacated = postponed.filter_map(at => problem.offers.led_by(lessons[at].guide, lessons[at].date))
  diary.could_be_served(
    problem.offers,
    own_dates,
    offer => @seating.would_be_free(offer, student, vacated),
  )
}

fn make_trade(edit seating: Seating, edit fates: List<Fate>, problem: Problem, trade: Trade) {
  spec climbers = problem.roster.climbers

  proved require trade.student < climbers.size == seating.diaries.size
    and seating.serves_everyone(problem.offers)
  proved require are_consistent(seating.diaries[trade.student], fates, problem, trade.student)
  proved require trade.rejoins_lessons_to_come(problem)
  claim changes_one_diary(old seating, seating, problem, trade.student)
  claim are_consistent(seating.diaries[trade.student], fates, problem, trade.student)

  student = trade.student
  lessons = problem.roster.climbers[student].lessons
  var diary = copy seating.diaries[student]
  trade.apply(edit diary, edit fates, problem)
  for step, at in trade.postponed {
    invariant changes_one_diary(old seating, seating, problem, student)
    invariant has_given_up(
      (old seating).diaries[student],
      seating.diaries[student],
      lessons,
      trade.postponed[..step],
    )

    spec before = seating
    seating.withdraw(problem.offers, student, lessons[at])
    proof decisions_invent_no_room(before, seating, problem.offers, climbers, Case {
      student,
      lesson: at,
    })
  }

  spec before = seating
  rejoined = trade.rejoined().map(at => lessons[at])
  if not seating.readmit(problem.offers, student, rejoined, diary) {
    panic("the trade's groups had room, and its places were free")
  }

  proof readmissions_invent_no_room(before, seating, problem, student, rejoined)
}

// The lessons that the student gets back on their own dates.
fn Trade.rejoined(self) -> List<Size> {
  if @keeps_date { @restored + [@saved] } else { copy @restored }
}

// Changes the student's diary and fates, but finds no places for them.
fn Trade.apply(self, edit diary: Diary, edit fates: List<Fate>, problem: Problem) {
  proved require are_consistent(diary, fates, problem, @student)
    and @rejoins_lessons_to_come(problem)

  spec lessons = problem.roster.climbers[@student].lessons

  claim are_consistent(diary, fates, problem, @student)
  claim were_booked(old diary, lessons, @postponed)
  claim every date: Date {
    diary.booked.has(date)
      == (((old diary).booked.has(date) and not is_date_of(date, lessons, @postponed))
        or is_date_of(date, lessons, @rejoined()))
  }

  diary.needs.retain(need => need.before is not none or not @dropped.has(need.module))
  if not @keeps_date { diary.assured.push(@saved) }
  for step, at in @postponed {
    invariant are_consistent(diary, fates, problem, @student)
    invariant were_booked(old diary, lessons, @postponed[..step])
    invariant has_given_up(old diary, diary, lessons, @postponed[..step])

    postpone(edit diary, edit fates, problem, Case { student: @student, lesson: at })
  }

  spec postponing = diary
  climber = problem.roster.climbers[@student]
  rejoined = @rejoined()
  for step, at in rejoined {
    invariant every date: Date {
      diary.booked.has(date)
        == (postponing.booked.has(date) or is_date_of(date, lessons, rejoined[..step]))
    }

    diary = rebooked(diary, climber, at)
    fates[at] = delivered(climber.lessons[at])
  }
}

// Takes the student off a rescued lesson, and insists on a make-up day for it.
fn postpone(edit diary: Diary, edit fates: List<Fate>, problem: Problem, case: Case) {
  require case.student < problem.roster.climbers.size
    and case.lesson < fates.size == problem.roster.climbers[case.student].lessons.size
  require problem.lesson_of(case).state is :expected
    and fates[case.lesson] == delivered(problem.lesson_of(case))
  require problem.risks[case.student][case.lesson]?.cause.offers_make_up() == true

  spec own_date = problem.lesson_of(case).date

  claim if are_consistent(old diary, old fates, problem, case.student) {
    are_consistent(diary, fates, problem, case.student) and (old diary).booked.has(own_date)
  }

  claim every date: Date {
    diary.booked.has(date) == ((old diary).booked.has(date) and date != own_date)
  }

  Case { student, lesson: at } = case
  climber = problem.roster.climbers[student]
  fates[at] = :given_up(problem.risks[student][at]?.cause else never)
  _ = diary.booked.swap_remove(climber.lessons[at].date)
  diary.skills = skills_with(climber, fates)
  diary.needs.retain(need => need.before is none)
  diary.add_needs(needs_of_kept(climber, fates))
  diary.allow_make_up(at, climber.lessons[at], problem.ranks[student][at])
  diary.assured.push(at)
}

fn needs_of_kept(climber: Climber, fates: [Fate]) -> List<Need> {
  proved require fates.size == climber.lessons.size
  claim every at, lesson in climber.lessons { lists_needs(result, lesson, fates[at]) }

  var needs = List<Need>()
  for at, lesson in climber.lessons {
    if lesson.state is :expected and fates[at] == delivered(lesson) {
      needs += lesson.needs_on(lesson.date)
    }
  }

  needs
}
