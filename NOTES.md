# Notes

## Open questions
- **Does a make-up day that was too late to help have a part in a loss?** It's taken to, though rule 9
  can be read the other way. Say that Ann was ill for anchors on the 3rd, is promised the 30th, and then
  books a $550 trip on the 23rd. She loses it with a $137.50 penalty. But if a thaw has cancelled the
  30th, she gets $550 in cash, since that counts as a cancellation of the day that she missed.
- **Should the order of bookings break any other tie?** It still does. If a thaw and a closed
  road each cancelled the same prerequisite, a later day gets the policy of the booking that's listed
  first, which can be credit or cash. The same goes for two absences with equal percentages. And of two
  different modules that were missed on one date, the first listed has first call on a free date.
- **Should a penalty that wouldn't be charged count in choosing a day?** It does. Say that Ann was ill
  for anchors in a $200 course, and in a $600 one whose other day thawed. The dearer day is made up,
  and she pays $50 on the other. The other way round, the $600 would be wholly lost to the thaw, and
  she'd pay nothing.

## Rules that must always hold
1. I'm never put on a trip or a lesson before I have its prerequisites.
2. My guide never has more students than their group limit, and no make-up day gives out more
   places than it has.
3. If I lose a booking because the school cancelled something, I pay no penalty.
4. Each module that I miss is made up or repaid, once, and never both.
5. I never get back more than the cents that I paid, and every cent is accounted for.
6. I'm never expected in two places on one date.
7. I don't lose a booking while the make-up places that would save it stand empty.
8. A make-up day that could stand for either of two days that I missed goes to the one with the
   larger penalty, however my bookings are listed.
9. A cancellation waives my penalty only if it had a part in my loss.

## Other rules
Prerequisites
- A module counts from the day after it's taken. Attendance is believed, even without prerequisites.
- A course's own prerequisites are due on its first day that isn't cancelled. A student who lacks
  them then can't join later, or make up its days.
- A day whose module lacks a prerequisite is missed too, for the same cause, and may be made up.
- A day whose prerequisite the student never booked in time is refunded in cash, with no penalty.
  That cause outweighs an absence that has a penalty.

Make-up days
- A make-up day is given in place of repayment if the cause's policy offers one. A student declines
  it by listing its date as `away`.
- It's on any date after `as_of`, even one before the missed day, but not on a date that the student
  is climbing, away or absent.
- A module that the student has, or gets from another booking in time, is repaid and not made up.
  A trip day is never made up.
- Of several missed days of one module, the search starts with the one that README.md puts first. So a
  prerequisite of that day's course may be made up early for its sake.
- A rescue that needs several make-up days takes all of them or none.
- A scarce place goes to the student whose endangered day is earliest, and on a tie, to the one who's
  listed first. Missed modules that endanger nothing get what's left, oldest first.
- Students are moved to make room, but never swapped, and the sharing needn't be the best possible. So
  a less urgent student can end up with a place that was refused to a more urgent one.
- Everyone who's with a guide on a date is one group. A student who's taken off a day leaves room in it.
- A promised place is never moved. If its day is cancelled, or the student can't come or lacks a
  prerequisite, the missed day is settled afresh. They don't get their place on the booked day back.

Money
- A booking's days share its payment equally, and the earliest get any odd cents. A repaid day keeps
  its price. If the course's days or the payment change afterwards, the other days share what's left.
- A booking that's wholly lost to a cancellation is refunded in cash, whatever the policy says, apart
  from what an earlier settlement repaid. That's when none of it is delivered, and a cancellation has
  one of its days repaid now. A partly delivered booking follows the policy.
- A settlement is final. Its credit and penalties are never reopened, so timing can matter.
- A day's cause is fixed before make-up days are arranged, and still counts once its module is made up.
- There's no penalty where the cancellation of a day that the student booked or was promised has any
  part in a loss. Nor is there for missing the make-up day of a cancelled module, or one that a
  cancellation left them unqualified for.
- Only an absence policy has a penalty, which is rounded down. It also applies to later days that are
  lost through that absence alone.
- An absence from a day that the student wasn't on track to qualify for takes the cause of that gap,
  if its penalty is smaller.
- Of several absences, the one with the smallest penalty applies. Of several cancellations, the day's
  own applies, then its promised day's, then one that was recorded, and then that of its first
  missing prerequisite.

Recording
- The cause of each day that's repaid or promised is kept in its booking's `findings`, and counts as
  one of that day's own causes from then on.
- The price of each repaid day is kept in its booking's `repaid_prices`. One that has none there takes
  an equal share, so record an older season once before changing its courses.
- The date of a promised place that the student missed or declined is added to their `away`.

A season is refused whole, with the record named, if:
- an id is unknown or repeated, prerequisites form a circle, or a field is misspelled;
- a course has no days, has them out of order, or teaches a module twice;
- a guide has two make-up days on a date, or a group or a make-up day is already overfull;
- a student books a course twice, or is booked twice on a date to come;
- a past day that ran has no attendance, or a day is marked attended that couldn't have been;
- a promise is for another module, or a finding is for a day that's neither repaid nor promised;
- a booking's repaid prices aren't for its repaid days in order, are above its payment, or leave some
  of the payment with no day;
- the payments don't add up within a 64-bit number.
