// Works out a settlement. Its claims are proved without the audit, which only comes afterwards.
part proofs/drafting

import time { Date }
import ./billing { Fate, PlannedDay }
import ./catalog { Catalog }
import ./diary { Offers }
import ./facts { Group }
import ./invalid { Invalid }
import ./money
import ./planner
import ./risk { Risk, trace_risks }
import ./roster { Climber, Lesson, Roster }
import ./rules { Calendar }
import ./season { MakeUpDay, Season }
import ./settlement { Program, SettledBooking, SettledDay, Settlement }
import ./skills { Need }

pub fn draft(season: Season) -> Settlement {
  claim if succeeds { rules.are_kept(season, result) }

  roster = Roster.of(season)
  risks = roster.climbers.map(trace_risks)
  offers = Offers.new(roster.open_make_up_days())
  fates = planner.plan(roster, offers, risks)
  var programs = List<Program>()
  for at, climber in roster.climbers {
    invariant programs.size == at and every done, program in programs {
      rules.are_kept_for(season, season.students[done], program)
        and has_planned_groups(season, roster.climbers[done], fates[done], program)
    }

    programs.push(program_of(roster.catalog, proof_only(offers), climber, risks[at], fates[at]))
  }

  prove every group: Group {
    rules.headcount(group, season, programs) == planner.planned_in(group, roster.climbers, fates)
  } by {
    headcounts_agree(group, season, roster.climbers, fates, programs)
  }

  Settlement { total: money.total(programs.map(program => program.total)), programs }
}

fn program_of(
  catalog: Catalog,
  offers: ProofOnly<Offers>,
  climber: Climber,
  risks: [Risk?],
  fates: [Fate],
) -> Program {
  proved require climber.describes(catalog.source, climber.student)
  proved require risk.are_traced(climber, risks) and planner.are_possible(climber, risks, fates)
  proved require risk.are_promises_traced(climber, risks)
  proved require planner.are_safe(climber, fates, offers.days)
  proved require every day in offers.days { facts.is_on_offer(catalog.source, day) }
  claim if succeeds { rules.are_kept_for(catalog.source, climber.student, result) }
  claim if succeeds { has_planned_groups(catalog.source, climber, fates, result) }

  bookings = settle_bookings(catalog, climber, risks, fates)
  total = money.total(bookings.map(booking => booking.total))
  program = Program { student: climber.student.id, bookings, total }

  spec calendar = rules.calendar_of(catalog.source, climber.student, program)
  spec work = Work { calendar, climber, risks, fates, open_days: offers.days }

  // The calendar has an entry for each lesson, so what's proved of the lessons carries over.
  prove work.agrees()
  proof prerequisites_are_kept(work)
  proof places_are_real(work)
  proof unaffected_days_are_spared(work)
  proof groups_agree(work)
  proof cancellations_are_blamed(work)
  proof policies_are_true(work)
  program
}

// Gives each booking its own run of the student's lessons.
fn settle_bookings(
  catalog: Catalog,
  climber: Climber,
  risks: [Risk?],
  fates: [Fate],
) -> List<SettledBooking> {
  proved require climber.describes(catalog.source, climber.student)
  proved require risk.are_traced(climber, risks) and planner.are_possible(climber, risks, fates)
  claim if succeeds {
    rules.are_fair(catalog.source, climber.student.bookings, result)
  }

  claim if succeeds {
    show_fates(rules.settled_days(result), climber.lessons, fates, climber.lessons.size)
  }

  bookings = climber.student.bookings
  planned = planned_days(climber.lessons, risks, fates)
  var settled = List<SettledBooking>(), start = 0
  for at, booking in bookings {
    invariant start == facts.booked_days(catalog.source, bookings[..at]).size
    invariant rules.are_fair(catalog.source, bookings[..at], settled)
    invariant show_fates(rules.settled_days(settled), climber.lessons, fates, start)

    proof facts.days_are_in_place(catalog.source, bookings, at)
    end = start + catalog.courses[booking.course].days.size
    next = billing.settle_booking(booking, planned[start..end]) else fail Invalid {
      place: "student {climber.student.id}, course {booking.course}",
      flaw: :wrong_repaid_prices,
    }

    prove every day_at, booked in facts.days_of(catalog.source, booking) {
      rules.keeps_history_of(booked, next.days[day_at])
    } by {
      history_is_kept(climber, risks, fates, start + day_at, booked, next.days[day_at])
    }

    prove rules.settled_days(settled + [next]) == rules.settled_days(settled) + next.days
    settled.push(next)
    start = end
  }

  settled
}

fn planned_days(lessons: [Lesson], risks: [Risk?], fates: [Fate]) -> List<PlannedDay> {
  claim result.size == lessons.size and every at, day in result {
    day.date == lessons[at].booked_for
      and day.module == lessons[at].module
      and day.fate == fates.get(at)
  }

  List.filled_by(lessons.size, at => {
    lesson = lessons[at]

    // A day that's missed in any case isn't endangered.
    gaps = if lesson.state is :expected and risks[at] is some(found) { found.gaps } else { [] }
    PlannedDay { date: lesson.booked_for, module: lesson.module, gaps, fate: fates[at] }
  })
}
