// What the library returns: each student's revised program, and what they're owed.
import json { Json }
import time { Date }
import ./cause { Cause }
import ./money { Repayment }
import ./risk { Gap }
import ./season { Cents }

// Programs, bookings and days are in the same order as the season's.
pub data Settlement { programs: List<Program>, total: Repayment }

pub data Program { student: Text, bookings: List<SettledBooking>, total: Repayment }

pub data SettledBooking {
  course: Text,
  status: Status,
  endangered_by: List<Gap>,  // What it would lack if no make-up day were arranged.
  paid_cents: Cents,
  days: List<SettledDay>,
  total: Repayment,
}

pub table Status   | words: Str {
  unchanged        | "unchanged"
  made_up          | "made up"      // Every day is delivered, and some of them on make-up days.
  rescued          | "rescued"      // It was endangered, but every day is delivered.
  transferred      | "transferred"  // Every day is moved to a later running of the trip.
  partly_delivered | "partly delivered"
  lost             | "lost"  // No day is delivered.
}

pub data SettledDay { date: Date, module: Text?, price_cents: Cents, outcome: Outcome }

// A day has just one outcome, so one that's made up or transferred can't be repaid too.
pub type Outcome =
  | attended
  | going_ahead
  | made_up(MadeUp)
  | transferred(Transferred)
  | repaid(Repaid)
  | repaid_earlier

// There's no cause if an earlier settlement promised the place.
pub data MadeUp { make_up_day: Text, date: Date, guide: Text, cause: Cause? }

// The new running, and its day that stands for this one.
pub data Transferred { course: Text, date: Date, guide: Text, cause: Cause }

pub data Repaid { amount: Repayment, cause: Cause }

pub Settlement is Json
pub Outcome is Json { tag = :member("type") }

pub fn SettledDay.is_delivered(self) -> Bool { @outcome is not :repaid(_) | :repaid_earlier }

pub fn SettledDay.repayment(self) -> Repayment {
  if @outcome is :repaid(repaid) { repaid.amount } else { Repayment {} }
}

pub fn SettledDay.transfer(self) -> Transferred? {
  if @outcome is :transferred(moved) { moved } else { none }
}

// Why the day is repaid, made up or transferred, if it's this settlement that does so.
pub fn SettledDay.cause(self) -> Cause? {
  match @outcome {
    :repaid(repaid) => repaid.cause
    :made_up(made_up) => made_up.cause
    :transferred(moved) => moved.cause
    :attended | :going_ahead | :repaid_earlier => none
  }
}
