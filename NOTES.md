# Notes

## Rules that must always hold
1. I'm never put on a day before I have its prerequisites, in two places on one date, or in a group
   that's over its guide's limit, whether that day is booked, made up or transferred. No make-up day
   gives out more places than it has.
2. Each day that I miss is made up, transferred or repaid: just one of those, and just once. However
   often my booking is settled or moved, I never get back more than I paid, and every cent is
   accounted for.
3. If a cancellation has a part in my loss, I pay no penalty, whatever I was promised and whenever I
   booked. A cancellation that had no part in it waives nothing.
4. I only pay a penalty for a day that's repaid for an absence. It's the percentage or the minimum,
   never both, and I pay it once. It stops at the day's price, and the rest of the minimum is neither
   billed nor taken from my other days. I pay no minimum for a day whose prerequisite I never booked in
   time, however far back that was.
5. A make-up day that could stand for either of two days that I missed goes to the one with the larger
   penalty, however my bookings are listed.
6. I never lose a day or a promised place for lack of modules that I'll have in time.
7. I don't lose a booking, and I'm not refused a transfer, while the places that I need for it stand
   empty. That gives way to a promise, which is never moved, and to rule 6:
   - No lesson is postponed if that would leave me ready for a day that I can't be on. Say that the
     only way to make up my rappel would leave me ready for a trip, but busy on its date. The rappel
     place then stays empty.
   - Rarely, a place is held for a student who doesn't end up ready for it, because giving it away
     would set off the moves that make her ready.
8. No transfer costs me a booked day or a promised place that I'd keep with no transfers. The places
   that transfers free may let one of my lessons be postponed, to save another of my bookings.
9. Once my booking is fully repaid, I'm expected on none of its days unless I pay again.

## Other rules
These are the ones that neither SPEC.md nor README.md gives.

Prerequisites
- A module counts from the day after it's taken. Attendance is believed, even without prerequisites.
- A student who lacks a course's own prerequisites on its first day that isn't cancelled can't join
  later, or make up its days.
- A day whose module lacks a prerequisite is missed too, for the same cause, and may be made up.

Make-up days
- A make-up day may be on any date after `as_of` on which the student is free, even one before the
  missed day.
- A module that the student has, or gets from another booking in time, is repaid and not made up.
  A trip day is never made up.
- Of several missed days of one module, the search starts with the one that README.md puts first. So a
  prerequisite of that day's course may be made up early for its sake. In that order, a penalty counts
  even if it wouldn't be charged.
- A rescue or a transfer that needs several make-up days takes all of them or none.
- Of two rescues or two transfers, the earlier endangered day or lost trip comes first, and on a tie,
  the student and then the booking that's listed first. Missed modules that endanger nothing are taken
  oldest first.
- A place that hasn't been promised may be moved to another day to make room for a rescue, a transfer
  or another missed module. Students are never swapped, so a less urgent one can end up with a place
  that was refused to a more urgent one.
- Everyone who's with a guide on a date is one group. A student who's taken off a day leaves room in it.
- If a promised day is cancelled, or the student can't come or lacks a prerequisite, the missed day is
  settled afresh. They don't get their place on the booked day back.

Postponing
- Saving a booking means keeping or making up an endangered day, or making up a day of a booking that
  would be wholly lost. No lesson is postponed just to make up a missed day of a booking that's partly
  delivered anyway, nor for a transfer.
- Nobody else is moved for it, or loses a make-up day, even one that endangers nothing. So if Bo has
  the only rappel place, Ann still loses her trip. Her own such make-up day does give way to an
  endangered day, and is repaid.
- A lesson keeps its date if its cause offers no make-up day, or if another missed day of its module
  has that make-up day or could claim it by rule 5.
- Only the lessons that have to move do, and earlier ones keep their dates first. Of two endangered
  lessons in one module, only the earlier may move. Its new date is usually later, but needn't be.
- A postponed lesson's place and the day that it saved come ahead of transfers.

Transfers
- Of two runnings that start on one date, the one that's listed first is chosen.
- A transferred trip's causes carry over day by day. If a thaw took day one and illness day two, missing
  just the new day two has a penalty.

Causes
- A day's cause is fixed before make-up days are arranged, and still counts once its module is made up.
- A day whose prerequisite the student never booked in time is put down to "not booked", and refunded
  in cash. That outweighs an absence that would have a penalty.
- An absence is also the cause of the later days that are lost through it alone, and each has its own
  course's minimum.
- There's no penalty for missing the make-up day of a cancelled module, or one that a cancellation left
  the student unqualified for.
- Cancelling a promised make-up day counts as cancelling the missed day, whatever its date.
- A lesson that's promised for a later date still passes its cause on to the days that needed it as
  booked. That's the kindest of its own cause and those of its gaps, on its booked and promised dates.
- Of several absences, the one with the smallest percentage applies. That includes an absence from a
  day that the student wasn't on track to qualify for, and the one behind that gap.
- Of several cancellations, the day's own applies, then its promised day's, and then one that was
  recorded.
- On any other tie, the day's own cause applies, and then that of its first missing prerequisite, in
  the order of its course's `requires` and then its module's. So that order can decide between cash
  and credit. If two days were to teach that prerequisite, the booking that's listed first decides.

Money
- A booking's days share its payment equally, and the earliest get any odd cents. A repaid day keeps
  its price. If the course's days or the payment change afterwards, the other days share what's left.
- A settlement is final. Its credit and penalties are never reopened, so timing can matter.

Recording
- The cause of each day that's repaid or promised is kept in its booking's `findings`, and counts as
  one of that day's own causes from then on.
- The price of each repaid day is kept in its booking's `repaid_prices`. One that has none there takes
  an equal share, so record an older season once before changing its courses.
- A day that's added to a fully repaid booking isn't listed in its `repaid`. Cancelling it waives none
  of that student's penalties. Paying again puts them on every added day, so one that has passed then
  needs attendance, or else has to be listed as repaid at $0.
- The date of a promised place that the student missed or declined is added to their `away`.
- A transferred booking starts with no attendance, and its `transferred_from` names the running that it
  last left.
- A day that's transferred for a cancellation keeps that in `findings`, under its new date. If the
  school moves or drops that day, the season is refused until its finding is changed too.

A season is refused whole, with the record named, if:
- an id is unknown or repeated, prerequisites form a circle, or a field is misspelled;
- a course has no days, has them out of order, or teaches a module twice;
- a course that teaches a module has a series, or a course's minimum penalty is negative;
- a guide has two make-up days on a date, or a group or a make-up day is already overfull;
- a student books a course twice, or is booked twice on a date to come;
- a past day that ran has no attendance, or a day is marked attended that couldn't have been;
- a promise is for another module, or a finding is for a day that wasn't repaid, promised or transferred;
- a booking's repaid prices aren't for its repaid days in order, are above its payment, or leave some
  of the payment with no day;
- the payments don't add up within a 64-bit number.
