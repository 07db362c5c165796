// What the school supplies. These are plain records, which refer to each other by id.
import json { Json }
import time { Date }

pub type Cents = Int where 0 <= it
pub type Headcount = Int where 0 <= it
pub type Percent = Int where 0 <= it <= 100

pub data Season {
  as_of: Date,  // Days up to and including this one are history, and later ones are still to come.
  modules: List<Module> = [],
  guides: List<Guide> = [],
  cancellation_policies: List<CancellationPolicy> = [],
  absence_policies: List<AbsencePolicy> = [],
  courses: List<Course> = [],
  make_up_days: List<MakeUpDay> = [],
  students: List<Student> = [],
}

pub Season is Json

// One day's teaching. A student has the module from the day after they take it.
pub data Module { id: Text, requires: List<Text> = [] }

pub data Guide { id: Text, group_limit: Headcount }

pub type Tender = cash | credit

// There's no penalty here, so no policy can charge a student for the school's cancellation.
pub data CancellationPolicy {
  cause: Text,
  offers_make_up: Bool,
  offers_transfer: Bool = false,
  repay_in: Tender,
}

pub data AbsencePolicy {
  cause: Text,
  offers_make_up: Bool,
  offers_transfer: Bool = false,
  repay_in: Tender,
  penalty_percent: Percent,
}

// A school that offers no transfers sees no mention of them in what's printed.
pub CancellationPolicy is Json { omits_defaults = true }
pub AbsencePolicy is Json { omits_defaults = true }

// Anything that can be booked. A trip is a course whose days teach no module.
pub data Course {
  id: Text,
  series: Text? = none,       // Trips with the same series are runnings of one trip.
  requires: List<Text> = [],  // The modules that a student needs before the course starts.
  days: List<CourseDay>,
  // The least that's kept of each day that's repaid for an absence. It's optional so that a course
  // without one is printed without one.
  minimum_penalty_cents: Cents? = none,
}

pub fn Course.minimum_penalty(self) -> Cents { @minimum_penalty_cents else 0 }

pub data CourseDay {
  date: Date,
  guide: Text,
  module: Text? = none,
  cancelled: Text? = none,  // The cause, which names a cancellation policy.
}

pub data MakeUpDay {
  id: Text,
  date: Date,
  guide: Text,
  module: Text,
  spare_places: Headcount,        // This includes any that have been promised.
  other_students: Headcount = 0,  // Those with this guide that day who have no booking here.
  cancelled: Text? = none,
}

pub data Student {
  id: Text,
  has: List<Text> = [],   // The modules that they took before this season.
  away: List<Date> = [],  // The dates on which they can't take a make-up day or a transfer.
  bookings: List<Booking>,
}

pub data Booking {
  course: Text,
  paid_cents: Cents,
  attendance: List<Attendance> = [],
  repaid: List<Date> = [],             // The course's days that an earlier settlement repaid.
  repaid_prices: List<DayPrice> = [],  // What those days were worth then, in date order.
  // See `is_added_after_full_repayment`. It's optional so that other bookings are printed without
  // it.
  fully_repaid: Bool? = none,
  promises: List<Promise> = [],
  findings: List<Finding> = [],
  transferred_from: Text? = none,  // The running that an earlier settlement last moved it from.
}

// A booking is fully repaid if `record` found all of its days repaid, and marked it `fully_repaid`,
// and the student hasn't paid again since. Any other day that its course has was added after that
// full repayment, and isn't the student's. It counts as repaid earlier at $0, so it takes no place,
// teaches nothing and excuses nothing.
pub fn Booking.is_added_after_full_repayment(self, date: Date) -> Bool {
  @fully_repaid == true
    and not @repaid.has(date)
    and @paid_cents <= @repaid_prices.sum(price => i128(price.cents))
}

pub data DayPrice { date: Date, cents: Cents }

// What an earlier settlement found to be the cause of missing the course's day on `date`. Once a
// promise has been replaced, nothing else may show that a cancellation had a part in it. A day that
// was transferred for a cancellation has one under its new date.
pub data Finding {
  date: Date,
  cause: PolicyName,
  promised_for: Date? = none,  // The date of the make-up day, if that settlement gave one.
}

pub type PolicyName = cancellation(Text) | absence(Text)

// A make-up place that an earlier settlement gave, for the course's day on `missed`. Once the
// make-up day has run, `attended` has to say whether the student came.
pub data Promise { missed: Date, make_up_day: Text, attended: Bool? = none }

// What's on record for the course's day on `date`. Each past day that ran needs a record.
pub data Attendance {
  date: Date,
  attended: Bool = false,
  // The cause, which names an absence policy. It may be notice of a later day.
  absent: Text? = none,
}
