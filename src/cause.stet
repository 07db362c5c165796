// Why a student misses a day, which decides what they're owed for it.
import json { Json }
import ./season { AbsencePolicy, CancellationPolicy, Percent, PolicyName, Tender }

pub type Cause =
  | cancellation(CancellationPolicy)
  | absence(AbsencePolicy)
  | not_booked  // None of the student's bookings would have taught a prerequisite in time.

pub Cause is Json { tag = :member("type") }

pub fn Cause.name(self) -> Text {
  match self {
    :cancellation(policy) => policy.cause
    :absence(policy) => policy.cause
    :not_booked => "not booked"
  }
}

pub fn Cause.policy_name(self) -> PolicyName? {
  match self {
    :cancellation(policy) => :cancellation(policy.cause)
    :absence(policy) => :absence(policy.cause)
    :not_booked => none
  }
}

pub fn Cause.penalty_percent(self) -> Percent {
  if self is :absence(policy) { policy.penalty_percent } else { 0 }
}

pub fn Cause.offers_make_up(self) -> Bool {
  match self {
    :cancellation(policy) => policy.offers_make_up
    :absence(policy) => policy.offers_make_up
    :not_booked => false
  }
}

pub fn Cause.offers_transfer(self) -> Bool {
  match self {
    :cancellation(policy) => policy.offers_transfer
    :absence(policy) => policy.offers_transfer
    :not_booked => false
  }
}

pub fn Cause.tender(self) -> Tender {
  match self {
    :cancellation(policy) => policy.repay_in
    :absence(policy) => policy.repay_in
    :not_booked => :cash
  }
}

// Chooses between two causes of one loss, in the student's favour. The first wins a tie.
pub fn kinder(first: Cause?, second: Cause) -> Cause {
  claim result == first or result == second
  claim if first is some(:cancellation(_)) { result == first }
  claim if first is some(:cancellation(_)) or second is :cancellation(_) {
    result is :cancellation(_)
  }

  claim result.penalty_percent() <= second.penalty_percent()
  claim if first is some(other) { result.penalty_percent() <= other.penalty_percent() }

  earlier = first else return second
  if earlier is :cancellation(_) { return earlier }
  if second is :cancellation(_) or second.penalty_percent() < earlier.penalty_percent() {
    return second
  }

  earlier
}
