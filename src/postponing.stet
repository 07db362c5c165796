// Saves a booking by making the student's endangered lessons up on other dates.
//
// This comes after everyone's other chances, and uses only the student's own places and the empty
// ones, so it costs nobody else a day.
part of planner

// What a student changes to save the lesson at `saved`.
data Trade {
  student: Size,
  saved: Size,
  keeps_date: Bool,       // Otherwise that lesson is made up.
  postponed: List<Size>,  // Lessons that were rescued, and are to be made up instead.
  restored: List<Size>,   // Lessons that were to be made up, and get their own dates back.
  // Missed modules that endanger nothing, and are to be repaid after all.
  dropped: List<Text> = [],
}

// Makes every trade that saves a booking, unless it would leave its student ready for a day that
// they can't be put back on.
fn Sharing.save_bookings(edit self, problem: Problem) {
  proved require @is_consistent(problem)
  claim @follows_from(old self, problem)

  if problem.cases.all(case => @find_trade(problem, case) is none) { return }
  first = copy self
  var barred = Set<Case>()
  loop {
    invariant @follows_from(old self, problem)

    var last_trades = Map<Size, Case>()
    allowed = problem.cases.filter(case => not barred.has(case))
    while @make_trades(problem, allowed, edit last_trades) {
      invariant @follows_from(old self, problem)

      @retry_losses(problem, down_to: :leftovers)
    }

    harmful = @stranded(problem).filter_map(case => last_trades.get(case.student))
    if harmful.is_empty() { return }
    barred.extend(harmful)
    self = copy first
  }
}

// Returns whether there were any, and notes the case of each student's last one.
fn Sharing.make_trades(
  edit self,
  problem: Problem,
  cases: [Case],
  edit last_trades: Map<Size, Case>,
) -> Bool {
  proved require @is_consistent(problem)
  claim @follows_from(old self, problem)

  var has_traded = false
  for case in cases {
    invariant @follows_from(old self, problem)

    trade = @find_trade(problem, case) else continue
    make_trade(edit @seating, edit @fates[trade.student], problem, trade)
    last_trades[case.student] = case
    has_traded = true
  }

  has_traded
}

// Starts by changing all that may be changed, and then leaves out whatever doesn't have to be.
fn Sharing.find_trade(self, problem: Problem, case: Case) -> Trade? {
  for largest in @largest_trades(problem, case) {
    found = smallest_of(largest, trade => @would_work(problem, trade))
    if found is not none { return found }
  }

  none
}

fn smallest_of(take trade: Trade, works: fn(Trade) -> Bool) -> Trade? {
  if not works(trade) { return none }
  for module in copy trade.dropped {
    smaller = Trade { ..trade, dropped: trade.dropped.filter(other => other != module) }
    if works(smaller) { trade = smaller }
  }

  for at in trade.postponed + trade.restored {
    smaller = Trade {
      ..trade,
      postponed: trade.postponed.filter(other => other != at),
      restored: trade.restored.filter(other => other != at),
    }

    if works(smaller) { trade = smaller }
  }

  trade
}

// An endangered day is worth a trade. One that's missed in any case is only worth postponing for,
// and only if its booking would be wholly lost.
fn Sharing.largest_trades(self, problem: Problem, case: Case) -> List<Trade> {
  Case { student, lesson: saved } = case
  climber = problem.roster.climbers[student]
  diary = @seating.diaries[student]
  fates = @fates[student]
  made_up = @seating.places[student].map(place => diary.owed[place.owed].lesson)
  if fates[saved] is not :given_up(_) or made_up.has(saved) { return [] }

  lesson = climber.lessons[saved]
  postponed = @movable_lessons(problem, student, made_up)
  restored =
    made_up.filter(at => @seating.could_readmit(problem.offers, student, climber.lessons[at]))
  trade = Trade { student, saved, keeps_date: false, postponed, restored }
  dropped = leftover_modules(climber, made_up)
  var trades = List<Trade>()
  if postponed.size + dropped.size > 0 and @seating.could_readmit(problem.offers, student, lesson) {
    trades.push(Trade { ..trade, keeps_date: true, dropped })
  }

  if not postponed.is_empty()
      and fates[saved].offers_make_up()
      and lesson.module is some(module)
      and not diary.skills.has(module, none)
      and made_up.all(other => climber.lessons[other].module != module)
      and (lesson.state is :expected or is_booking_lost(climber, fates, made_up, lesson.course))
      and @comes_first(problem, student, saved) {
    trades.push(trade)
  }

  trades
}

// The rescued lessons that could be made up instead, earliest first. A student has just one new
// make-up day for a module, and a promise is never moved.
fn Sharing.movable_lessons(self, problem: Problem, student: Size, made_up: [Size]) -> List<Size> {
  climber = problem.roster.climbers[student]
  var movable = List<Size>()
  for at, lesson in climber.lessons {
    if @fates[student][at] is :going_ahead
        and problem.risks[student][at] is some(found)
        and found.cause.offers_make_up()
        and lesson.module is not none
        and made_up.all(other => climber.lessons[other].module != lesson.module)
        and @comes_first(problem, student, at) {
      movable.push(at)
    }
  }

  movable.sort_by(at => climber.lessons[at].date)
  movable.group_by(at => climber.lessons[at].module).values().map(same => same[0])
}

// Whether a make-up day for the lesson's module is sure to go to it, and not to another lost day.
fn Sharing.comes_first(self, problem: Problem, student: Size, at: Size) -> Bool {
  lessons = problem.roster.climbers[student].lessons
  ranks = problem.ranks[student]
  skills = @seating.diaries[student].skills
  for other_at, other in lessons {
    if other.module != lessons[at].module or not @fates[student][other_at].offers_make_up() {
      continue
    }

    is_ruled_out = other.needs.any(need => is_too_late(need, problem.roster.catalog.as_of, skills))
    if ranks[other_at] < ranks[at] and not is_ruled_out { return false }
  }

  true
}

// The modules of the missed days that are to be made up, oldest first. Dropping one has no effect
// if a booked day needs it.
fn leftover_modules(climber: Climber, made_up: [Size]) -> List<Text> {
  made_up
    .filter(at => climber.lessons[at].state is :missed)
    .sorted_by(at => climber.lessons[at].date)
    .filter_map(at => climber.lessons[at].module)
}

fn is_booking_lost(climber: Climber, fates: [Fate], made_up: [Size], course: Str) -> Bool {
  for at, lesson in climber.lessons {
    if lesson.course == course
        and (made_up.has(at) or fates[at] is not :given_up(_) | :repaid_earlier) {
      return false
    }
  }

  true
}

// Whether there are places for the trade, if each lesson that it postpones or restores may be
// either on its own date or made up. So one search covers every choice of them.
fn Sharing.would_work(self, problem: Problem, trade: Trade) -> Bool {
  offers = problem.offers
  climber = problem.roster.climbers[trade.student]
  lessons = climber.lessons
  var diary = asking_for(trade, @seating.diaries[trade.student])
  var changed = copy @fates[trade.student]
  for at in trade.postponed {
    postpone(edit diary, edit changed, problem, trade.student, at)
  }

  if trade.keeps_date { diary = rebooked(diary, climber, trade.saved) }
  own_dates = Map.of(trade.postponed + trade.restored, at => (at, lessons[at].date))
  vacated = trade.postponed.filter_map(at => offers.led_by(lessons[at].guide, lessons[at].date))
  diary.could_be_served(
    offers,
    own_dates,
    offer => @seating.would_be_free(offer, trade.student, vacated),
  )
}

fn asking_for(trade: Trade, take diary: Diary) -> Diary {
  diary.needs.retain(need => need.before is not none or not trade.dropped.has(need.module))
  if not trade.keeps_date { diary.assured.push(trade.saved) }
  diary
}

fn make_trade(edit seating: Seating, edit fates: List<Fate>, problem: Problem, trade: Trade) {
  spec climbers = problem.roster.climbers

  proved require trade.student < climbers.size == seating.diaries.size
    and seating.serves_everyone(problem.offers)
  proved require are_consistent(seating.diaries[trade.student], fates, problem, trade.student)
  claim changes_one_diary(old seating, seating, problem, trade.student)
  claim are_consistent(seating.diaries[trade.student], fates, problem, trade.student)

  offers = problem.offers
  student = trade.student
  climber = problem.roster.climbers[student]
  var diary = asking_for(trade, seating.diaries[student])
  for at in trade.postponed {
    invariant changes_one_diary(old seating, seating, problem, student)
    invariant are_consistent(diary, fates, problem, student)
    invariant diary.has_dates_of(seating.diaries[student])

    spec before = seating
    postpone(edit diary, edit fates, problem, student, at)
    seating.withdraw(offers, student, climber.lessons[at])
    proof decisions_invent_no_room(before, seating, offers, climbers, Case { student, lesson: at })
  }

  var rejoined = copy trade.restored
  if trade.keeps_date { rejoined.push(trade.saved) }
  for at in rejoined {
    invariant diary.has_dates_of(seating.diaries[student])

    spec before = seating
    diary = rebooked(diary, climber, at)
    fates[at] = delivered(climber.lessons[at])

    // The needs may only be met once the student is back on all of these.
    undemanding = Diary { ..diary, needs: [], assured: [], transfers: [] }
    if not seating.readmit(offers, student, climber.lessons[at], undemanding) {
      panic("the trade's groups had room")
    }

    proof readmissions_invent_no_room(before, seating, offers, climbers, Case {
      student,
      lesson: at,
    })
  }

  spec unserved = seating
  if not seating.rebook(offers, student, diary, may_move_others: false) {
    panic("the trade's places were free")
  }

  proof others_stay(unserved, seating, climbers, student)
}

// Takes the student off a rescued lesson, and insists on a make-up day for it.
fn postpone(edit diary: Diary, edit fates: List<Fate>, problem: Problem, student: Size, at: Size) {
  require student < problem.roster.climbers.size
  require at < fates.size == problem.roster.climbers[student].lessons.size
  require problem.roster.climbers[student].lessons[at].state is :expected
    and fates[at] == delivered(problem.roster.climbers[student].lessons[at])
  require problem.risks[student].get(at) is some(some(found)) and found.cause.offers_make_up()

  spec own_date = problem.roster.climbers[student].lessons[at].date

  claim if are_consistent(old diary, old fates, problem, student) {
    are_consistent(diary, fates, problem, student) and (old diary).booked.has(own_date)
  }

  claim every date: Date {
    diary.booked.has(date) == ((old diary).booked.has(date) and date != own_date)
  }

  climber = problem.roster.climbers[student]
  fates[at] = :given_up(problem.risks[student][at]?.cause else never)
  _ = diary.booked.swap_remove(climber.lessons[at].date)
  diary.skills = skills_with(climber, fates)
  diary.needs.retain(need => need.before is none)
  diary.add_needs(needs_of_kept(climber, fates))
  diary.allow_make_up(at, climber.lessons[at], problem.ranks[student][at])
  diary.assured.push(at)
}

fn needs_of_kept(climber: Climber, fates: [Fate]) -> List<Need> {
  proved require fates.size == climber.lessons.size
  claim every at, lesson in climber.lessons { lists_needs(result, lesson, fates[at]) }

  var needs = List<Need>()
  for at, lesson in climber.lessons {
    if lesson.state is :expected and fates[at] == delivered(lesson) {
      needs += lesson.needs_on(lesson.date)
    }
  }

  needs
}
