// Works out a settlement. Its claims are proved without the audit, which only comes afterwards.
part proofs/drafting

import time { Date }
import ./billing { PlannedDay }
import ./catalog { Catalog }
import ./diary { Offers }
import ./facts { Chain, Group }
import ./fates { Fate, is_taught, is_to_come, taken_on }
import ./invalid { Invalid }
import ./money
import ./planner
import ./priority { Rank }
import ./risk { Risk, trace_risks }
import ./roster { Climber, Lesson, Roster }
import ./rules { Calendar }
import ./season { Booking, CancellationPolicy, Cents, MakeUpDay, Season, Student }
import ./settlement { Program, SettledBooking, SettledDay, Settlement }
import ./skills { Need }
import ./transfer { Transfer }

pub fn draft(season: Season) -> Settlement {
  claim if succeeds { rules.are_kept(season, result) }

  roster = Roster.of(season)
  risks = roster.climbers.map(trace_risks)
  prices = roster.climbers.map(climber => price_bookings(roster.catalog, climber.student))
  ranks = List.filled_by(risks.size, at => {
    priority.ranks_of(roster.climbers[at].lessons, risks[at], prices[at].flat_map(own => own))
  })

  offers = Offers.new(roster.open_make_up_days())
  fates = planner.plan(roster, offers, risks, ranks)
  var programs = List<Program>()
  for at, climber in roster.climbers {
    invariant programs.size == at and every done, program in programs {
      rules.are_kept_for(season, season.students[done], program)
        and has_planned_groups(season, roster.climbers[done], fates[done], program)
    }

    programs.push(
      program_of(
        roster.catalog,
        proof_only(offers),
        proof_only(ranks[at]),
        climber,
        prices[at],
        risks[at],
        fates[at],
      )
    )
  }

  prove every group: Group {
    rules.headcount(group, season, programs) == planner.planned_in(group, roster.climbers, fates)
  } by {
    headcounts_agree(group, season, roster.climbers, fates, programs)
  }

  Settlement { total: money.total(programs.map(program => program.total)), programs }
}

// The price of each day of each booking.
fn price_bookings(catalog: Catalog, student: Student) -> List<List<Cents>> {
  claim if succeeds { are_priced(catalog.source, student.bookings, result) }

  student.bookings.map(booking => {
    dates = catalog.courses[booking.course].days.map(day => day.date)
    billing.prices_of(booking, dates) else fail Invalid {
      place: "student {student.id}, course {booking.course}",
      flaw: :wrong_repaid_prices,
    }
  })
}

fn program_of(
  catalog: Catalog,
  offers: ProofOnly<Offers>,
  ranks: ProofOnly<List<Rank>>,
  climber: Climber,
  prices: [List<Cents>],
  risks: [Risk?],
  fates: [Fate],
) -> Program {
  proved require climber.describes(catalog.source, climber.student)
  proved require risk.are_traced(climber, risks) and planner.are_possible(climber, risks, fates)
  proved require are_priced(catalog.source, climber.student.bookings, prices)
  proved require risk.are_promises_traced(climber, risks) and risk.are_fairly_blamed(climber, risks)
  proved require priority.are_ranks_of(climber.lessons, risks, prices.flat_map(own => own), ranks)
  proved require priority.are_in_rank_order(climber, ranks, fates)
  proved require planner.are_safe(climber, fates, offers.days)
    and planner.strand_nothing(climber, fates)
  proved require planner.are_safely_transferred(catalog.source, climber, fates)
  proved require planner.move_whole(catalog.source, climber.student, fates)
  proved require every day in offers.days { facts.is_on_offer(catalog.source, day) }
  claim rules.are_kept_for(catalog.source, climber.student, result)
  claim has_planned_groups(catalog.source, climber, fates, result)

  bookings = settle_bookings(catalog, climber, prices, risks, fates)
  total = money.total(bookings.map(booking => booking.total))
  program = Program { student: climber.student.id, bookings, total }

  spec calendar = rules.calendar_of(catalog.source, climber.student, program)
  spec work = Work { calendar, climber, risks, fates, open_days: offers.days }

  // The calendar has an entry for each lesson, so what's proved of the lessons carries over.
  prove work.agrees()
  proof prerequisites_are_kept(work)
  proof places_are_real(work)
  proof right_days_are_made_up(work, prices.flat_map(own => own), ranks)
  proof unaffected_days_are_spared(work)
  proof days_in_reach_are_kept(work)
  proof groups_agree(work)
  proof cancellations_are_blamed(work)
  proof no_other_cancellation_is_blamed(work)
  proof policies_are_true(work)
  program
}

// Gives each booking its own run of the student's lessons.
fn settle_bookings(
  catalog: Catalog,
  climber: Climber,
  prices: [List<Cents>],
  risks: [Risk?],
  fates: [Fate],
) -> List<SettledBooking> {
  spec season = catalog.source

  proved require climber.describes(season, climber.student)
  proved require risk.are_traced(climber, risks) and planner.are_possible(climber, risks, fates)
  proved require are_priced(season, climber.student.bookings, prices)
  proved require planner.move_whole(season, climber.student, fates)
  claim rules.are_fair(season, climber.student.bookings, result)
  claim rules.move_whole(season, climber.student, climber.student.bookings, result)
  claim show_fates(rules.settled_days(result), climber.lessons, fates, climber.lessons.size)
  claim rules.settled_days(result).map(day => day.price_cents) == prices.flat_map(own => own)

  bookings = climber.student.bookings
  planned = planned_days(climber.lessons, risks, fates)
  var settled = List<SettledBooking>(), start = 0
  for at, booking in bookings {
    invariant start == facts.booked_days(season, bookings[..at]).size
    invariant rules.are_fair(season, bookings[..at], settled)
    invariant rules.move_whole(season, climber.student, bookings[..at], settled)
    invariant show_fates(rules.settled_days(settled), climber.lessons, fates, start)
    invariant rules.settled_days(settled).map(day => day.price_cents)
      == prices[..at].flat_map(own => own)

    proof facts.days_are_in_place(season, bookings, at)
    end = start + prices[at].size
    prove planned[start..end].map(day => day.date)
      == facts.days_of(season, booking).map(booked => booked.day.date)
    minimum = catalog.courses[booking.course].minimum_penalty()
    next = billing.settle_booking(booking, prices[at], minimum, planned[start..end])

    prove every day_at, booked in facts.days_of(season, booking) {
      rules.keeps_history_of(booked, next.days[day_at])
    } by {
      history_is_kept(climber, risks, fates, start + day_at, booked, next.days[day_at])
    }

    proof booking_moves_whole(season, climber.student, at, fates, next.days)
    prove rules.settled_days(settled + [next]) == rules.settled_days(settled) + next.days
    settled.push(next)
    start = end
  }

  settled
}

fn planned_days(lessons: [Lesson], risks: [Risk?], fates: [Fate]) -> List<PlannedDay> {
  claim result.size == lessons.size and every at, day in result {
    day.date == lessons[at].booked_for
      and day.module == lessons[at].module
      and day.fate == fates.get(at)
  }

  List.filled_by(lessons.size, at => {
    lesson = lessons[at]

    // A day that's missed in any case isn't endangered.
    gaps = if lesson.state is :expected and risks[at] is some(found) { found.gaps } else { [] }
    PlannedDay { date: lesson.booked_for, module: lesson.module, gaps, fate: fates[at] }
  })
}
