# Notes

## Open questions
- **Should postponing a lesson come ahead of someone else's make-up day that endangers nothing?** It
  doesn't, as it has to cost nobody a day. If Bo has the only rappel place, Ann still loses her trip. Her
  own such make-up day does give way to an endangered day, and is repaid.
- **What counts as saving a booking?** Keeping or making up an endangered day does, and so does making
  up a day of a booking that would be wholly lost. No lesson is postponed just to make up a missed day
  of a booking that's partly delivered anyway.
- **What if rules 7 and 18 can't both hold?** Rule 18 wins. Say that the only way to make up Ann's
  rappel would leave her ready for a trip, but busy on its date. No lesson is postponed for that, and
  the place stays empty. Rarely, a place is also held for a student who doesn't end up ready for it,
  because giving it away would set off the moves that make her ready.

## Rules that must always hold
1. I'm never put on a trip or a lesson before I have its prerequisites.
2. My guide never has more students than their group limit, and no make-up day gives out more
   places than it has.
3. If a cancellation has a part in my loss, I pay no penalty, whatever I was promised and whenever I
   booked.
4. Each module that I miss is made up or repaid, once, and never both.
5. I never get back more than the cents that I paid, and every cent is accounted for.
6. I'm never expected in two places on one date.
7. I don't lose a booking while the make-up places that would save it stand empty. A promise still
   isn't moved for that.
8. A make-up day that could stand for either of two days that I missed goes to the one with the
   larger penalty, however my bookings are listed.
9. A cancellation waives my penalty only if it had a part in my loss.
10. A transfer never puts me on a trip before its prerequisites, in two places on one date, or in a
    group that's over its guide's limit.
11. A settlement transfers my trip or repays it, never both. However often it moves, I never get back
    more than I paid.
12. No transfer costs me a booked day or a promised place, and I'm not refused a transfer while the
    places that it needs stand empty.
13. For one day I pay the percentage or the minimum, never both, and only once, however often the
    season is settled.
14. Attending a day, making it up or being transferred never costs me the minimum.
15. A penalty stops at the day's price. The rest of the minimum is neither billed nor taken from my
    other days.
16. I pay no minimum for a day whose prerequisite I never booked in time.
17. Once my whole booking is repaid, I'm expected on none of its days unless I pay again.
18. I never lose a day or a promised place for lack of modules that I'll have in time.

## Other rules
Prerequisites
- A module counts from the day after it's taken. Attendance is believed, even without prerequisites.
- A course's own prerequisites are due on its first day that isn't cancelled. A student who lacks
  them then can't join later, or make up its days.
- A day whose module lacks a prerequisite is missed too, for the same cause, and may be made up.
- A day whose prerequisite the student never booked in time is refunded in cash, with no penalty.
  That cause outweighs an absence that has a penalty.

Make-up days
- A make-up day is given in place of repayment if the cause's policy offers one. A student declines
  it by listing its date as `away`.
- It's on any date after `as_of`, even one before the missed day, but not on a date that the student
  is climbing, away or absent.
- A module that the student has, or gets from another booking in time, is repaid and not made up.
  A trip day is never made up.
- Of several missed days of one module, the search starts with the one that README.md puts first. So a
  prerequisite of that day's course may be made up early for its sake.
- In choosing which day to make up, a penalty includes its minimum, and counts even if it wouldn't
  be charged.
- A rescue that needs several make-up days takes all of them or none.
- A scarce place goes to the student whose endangered day is earliest, and on a tie, to the one who's
  listed first. Transfers come next. Missed modules that endanger nothing get what's left, oldest first.
- Students are moved to make room, but never swapped, and the sharing needn't be the best possible. So
  a less urgent student can end up with a place that was refused to a more urgent one.
- Everyone who's with a guide on a date is one group. A student who's taken off a day leaves room in it.
- A promised place is never moved. If its day is cancelled, or the student can't come or lacks a
  prerequisite, the missed day is settled afresh. They don't get their place on the booked day back.

Postponing
- An endangered lesson is made up on another date, usually a later one, if that saves one of the
  student's bookings with their own places and the empty ones. Nobody else is moved for it.
- It's never given up for that. So it keeps its date if its cause offers no make-up day, or if another
  missed day of its module has that make-up day or could claim it by rule 8.
- Only the lessons that have to move do, and earlier ones keep their dates first. Of two endangered
  lessons in one module, only the earlier may move.
- A postponed lesson's place and the day that it saved come ahead of transfers. No lesson is postponed
  for a transfer.

Transfers
- A booking is transferred, in place of repayment, when none of its days would be delivered, none was
  repaid earlier, and the cause of each offers a transfer. It moves whole, and no money moves.
- It goes to the earliest running of its series, or on a tie the first listed, that:
  - starts after `as_of`, and after the first day of the running that it's on;
  - has as many days, with none cancelled, and isn't one that the student has booked;
  - has no day on which the student is climbing, away or absent;
  - has room in its guide's group on every day;
  - starts after the student will have its prerequisites. They get all the make-up days for that, or none.
- Of two lost trips, the one that starts earlier comes first, and then the student who's listed first.
- Every booked day or promised place that would be kept with no transfers is kept with them, though
  the places that they free may let a lesson be postponed to save another of its student's bookings.
- A make-up place that hasn't been promised may be moved to another day to let a transfer in, whether
  it's the student's own or someone else's.
- Once a transfer is recorded, listing its date as `away` doesn't decline it.
- A transferred trip's causes carry over day by day. If a thaw took day one and illness day two, missing
  just the new day two has a penalty.

Money
- A booking's days share its payment equally, and the earliest get any odd cents. A repaid day keeps
  its price. If the course's days or the payment change afterwards, the other days share what's left.
- A booking that's wholly lost to a cancellation is refunded in cash, whatever the policy says, apart
  from what an earlier settlement repaid. That's when none of it is delivered, and a cancellation has
  one of its days repaid now. A partly delivered booking follows the policy.
- A settlement is final. Its credit and penalties are never reopened, so timing can matter.
- A day's cause is fixed before make-up days are arranged, and still counts once its module is made up.
- There's no penalty where the cancellation of a day that the student booked or was promised has any
  part in a loss. Nor is there for missing the make-up day of a cancelled module, or one that a
  cancellation left them unqualified for.
- Cancelling a promised make-up day counts as cancelling the missed day, whatever its date.
- A lesson that's promised for a later date still passes its cause on to the days that needed it as
  booked. That's the kindest of its own cause and those of its gaps, on its booked and promised dates.
- Only an absence has a penalty. It's the policy's percentage of the day's price, rounded down, or the
  course's `minimum_penalty_cents` if that's larger, even at 0%. It's never above the day's price.
- The penalty also applies to later days that are lost through that absence alone, each with its own
  course's minimum. A transferred booking has the minimum of the running that it's now on.
- An absence from a day that the student wasn't on track to qualify for takes the cause of that gap,
  if its percentage is smaller.
- A day that has a minimum is put down to no absence if a prerequisite that was never booked also has a
  part in its loss, however far back.
- Of several absences, the one with the smallest percentage applies. Of several cancellations, the day's
  own applies, then its promised day's, then one that was recorded, and then that of its first
  missing prerequisite.
- The order of bookings breaks the remaining ties.

Recording
- The cause of each day that's repaid or promised is kept in its booking's `findings`, and counts as
  one of that day's own causes from then on.
- The price of each repaid day is kept in its booking's `repaid_prices`. One that has none there takes
  an equal share, so record an older season once before changing its courses.
- A day that's added to a fully repaid booking isn't listed in its `repaid`. Cancelling it waives none
  of that student's penalties. Paying again puts them on every added day, so one that has passed then
  needs attendance, or else has to be listed as repaid at $0.
- The date of a promised place that the student missed or declined is added to their `away`.
- A transferred booking becomes one for the new running, with the same payment and no attendance. Its
  `transferred_from` names the running that it last left. Its dates of absence are added to `away`.
- A day that's transferred for a cancellation keeps that in `findings`, under its new date, however
  often it moves. So missing it carries no penalty. An absence isn't carried over. If the school moves
  or drops that day, the season is refused until its finding is changed too.

A season is refused whole, with the record named, if:
- an id is unknown or repeated, prerequisites form a circle, or a field is misspelled;
- a course has no days, has them out of order, or teaches a module twice;
- a course that teaches a module has a series, or a course's minimum penalty is negative;
- a guide has two make-up days on a date, or a group or a make-up day is already overfull;
- a student books a course twice, or is booked twice on a date to come;
- a past day that ran has no attendance, or a day is marked attended that couldn't have been;
- a promise is for another module, or a finding is for a day that wasn't repaid, promised or transferred;
- a booking's repaid prices aren't for its repaid days in order, are above its payment, or leave some
  of the payment with no day;
- the payments don't add up within a 64-bit number.
