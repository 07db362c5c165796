# Reviews

## 2027-01-08, at 8706452

Tried, with the built command:
- Minimums from -1 to the largest number, and at the edges of the percentage and the price. Files that
  are cut short, doubled, linked or piped back in, misspelled fields, and ids with control characters.
- 65,000 drawn seasons of five settlements each, with minimums, transfers and late bookings, against a
  separate brute-force check. None panicked, was refused, lost a cent or changed when settled again.
  None lost a day or a transfer that the student's own places and the empty ones could have saved.
- Promises, minimums and causes that meet, by hand, and seasons of up to 10,000 students.

### Bugs

Both need a trip that's booked for a date before the make-up day that was promised for its prerequisite.
Both start from this season. Leading was promised for the 25th, and Ann has since bought the wall.

```json
{"as_of": "2027-01-10",
 "modules": [{"id": "anchors"}, {"id": "leading", "requires": ["anchors"]}],
 "guides": [{"id": "jo", "group_limit": 6}],
 "cancellation_policies": [{"cause": "thaw", "offers_make_up": true, "repay_in": "credit"}],
 "absence_policies": [
  {"cause": "injury", "offers_make_up": true, "repay_in": "cash", "penalty_percent": 0}],
 "courses": [
  {"id": "intro", "days": [
   {"date": "2027-01-12", "guide": "jo", "module": "anchors", "cancelled": "thaw"}]},
  {"id": "lead", "days": [{"date": "2027-01-15", "guide": "jo", "module": "leading"}]},
  {"id": "wall", "requires": ["leading"], "minimum_penalty_cents": 15000,
   "days": [{"date": "2027-01-23", "guide": "jo"}]}],
 "make_up_days": [
  {"id": "m", "date": "2027-01-25", "guide": "jo", "module": "leading", "spare_places": 1}],
 "students": [{"id": "ann", "bookings": [
  {"course": "intro", "paid_cents": 21000},
  {"course": "lead", "paid_cents": 30000,
   "attendance": [{"date": "2027-01-15", "absent": "injury"}],
   "promises": [{"missed": "2027-01-15", "make_up_day": "m"}],
   "findings": [{"date": "2027-01-15", "cause": {"absence": "injury"}, "promised_for": "2027-01-25"}]},
  {"course": "wall", "paid_cents": 55000}]}]}
```

**1. A trip has a penalty, though the lesson that it needs was lost to a thaw.**
- Input: the season above. The thaw came after the promise was recorded.
- Right answer: wall gives $550.00 in cash (thaw). NOTES.md says that an absence from a day that the
  student wasn't on track to qualify for takes the cause of that gap, and that there's no penalty where
  a cancellation has any part in a loss. The injury alone would also have cost her the wall, but those
  rules still put the thaw first. The program gives $550.00 if lead has no promise, and also if the
  thaw is recorded before the wall is added.
- What it did: it put leading down to the thaw, and then charged her for lacking it.

      lead, paid $300.00: lost
        endangered for lack of anchors (thaw)
        2027-01-15  leading  cash $300.00 (thaw)
      wall, paid $550.00: lost
        endangered for lack of leading (injury)
        2027-01-23  trip day  cash $400.00, penalty $150.00 (injury)

**2. The minimum is charged, though a prerequisite that wasn't booked in time has a part in the loss.**
- Input: the same season, with intro on 20 January and not cancelled. So Ann couldn't have joined lead
  on the 15th. The promise is the one that the program gives before she buys the wall.
- Right answer: wall gives $550.00 in cash (not booked). NOTES.md says that a day with a minimum is put
  down to no absence in that case, "however far back". The program gives $550.00 if lead has no
  promise yet, and also if she was a no-show for lead.
- What it did: `cash $400.00, penalty $150.00 (injury)`.

### For the owner to decide

The notes allow each of these, or are silent, but someone could be hurt. Unless it's stated, the prices
and policies are those of the ticket about minimums.
1. **Postponing a make-up day charges the student.** Ann was ill for anchors, and a promise for the 16th
   rescued her wall. Change that day's date to the 30th, and she loses the wall with a $150 penalty and
   no warning. Cancel it and add another on the 30th, and she gets $550 in cash.
2. **A make-up day can bring on another day's minimum.** Ann is ill for two days of a $600 course whose
   minimum is $150, and a thaw takes the third. She gets $600 in cash. Give her a make-up day for the
   first, and the other two give $250 of credit, with a $150 penalty. The ticket says that making a day
   up never costs the minimum, which holds only of that day.
3. **A promise can cost a trip while a place stands empty,** against rule 7. Ann was ill, is promised
   anchors on the 30th, and buys the wall. A new make-up day on the 16th stays empty, since a promise is
   never moved, and she pays $150.
4. **A minimum of one cent can cost a rescue** (the second open question). Ann is injured for leading on
   the 15th, and has anchors on the 20th. A make-up day on the 25th rescues her trip on the 30th. Give
   lead any minimum, and she loses both, the place stays empty and the school pays out $850.
5. **Some no-shows cost nothing.** A no-show gets $550 in cash on a trip whose prerequisite was never
   booked, or on one that they were transferred to for a thaw. The school bears its $150.
6. **A 0% policy can keep everything** (the first open question). An injured student who paid $100 for
   the wall gets nothing back.
7. **The order of a course's `requires` can decide cash or credit.** With two absences at 25%, one repaid
   in each tender, the wall's $400 follows the one whose module is listed first. NOTES.md says that the
   order of bookings breaks such ties.
8. **Moving a course by a day can shift a repayment, with no warning.** Repay the 27th of a trip on the
   26th and 27th, and move it to the 27th and 28th. Its first day now reads "repaid earlier". README.md
   says not to do that, but the season isn't refused.
9. **A few hundred students can be slow.** 300 who each missed 8 to 12 modules took up to 5 s, and 16
   modules took 33 s.

## 2027-01-08, second review, at 0ef2da2

The code is as it was, so the two bugs above still stand. This review looked at how places are shared.
Tried, with the built command:
- One student's rescues that compete with each other, and rescues that only open up after others move.
- 40,000 drawn seasons with scarce places, half with transfers, against a brute-force check that lets a
  student give up a module that endangers nothing. One showed bug 2. None panicked or missed a transfer.
- 240 seasons of up to 300 students, five missed modules and 1,650 make-up days. The slowest took 7 s.
- Repeated keys, nulls, fractions of cents, odd dates, a byte order mark, and module names that are
  empty, wide or have line breaks. Each was read or refused properly.

### Bugs

**1. The only student loses her trip, while the three places that would save it stand empty.**
- Input:

```json
{"as_of": "2027-01-10",
 "modules": [{"id": "anchors"}, {"id": "rappel"}, {"id": "leading", "requires": ["anchors"]}],
 "guides": [{"id": "jo", "group_limit": 6}, {"id": "mara", "group_limit": 6}],
 "cancellation_policies": [{"cause": "thaw", "offers_make_up": true, "repay_in": "credit"}],
 "courses": [
  {"id": "intro", "days": [
   {"date": "2027-01-09", "guide": "jo", "module": "anchors", "cancelled": "thaw"},
   {"date": "2027-01-10", "guide": "jo", "module": "rappel", "cancelled": "thaw"},
   {"date": "2027-01-15", "guide": "jo", "module": "leading"}]},
  {"id": "wall", "requires": ["leading", "rappel"], "days": [{"date": "2027-01-23", "guide": "jo"}]}],
 "make_up_days": [
  {"id": "a14", "date": "2027-01-14", "guide": "jo", "module": "anchors", "spare_places": 1},
  {"id": "r14", "date": "2027-01-14", "guide": "mara", "module": "rappel", "spare_places": 1},
  {"id": "a16", "date": "2027-01-16", "guide": "jo", "module": "anchors", "spare_places": 1},
  {"id": "l18", "date": "2027-01-18", "guide": "jo", "module": "leading", "spare_places": 1}],
 "students": [{"id": "ann", "bookings": [
  {"course": "intro", "paid_cents": 63000}, {"course": "wall", "paid_cents": 55000}]}]}
```

- Right answer: rappel on the 14th, anchors on the 16th and leading on the 18th. Every day of both
  bookings is delivered, and no money moves. Rule 7 in NOTES.md says that no booking is lost while the
  places that would save it stand empty, and README.md says so too. Neither puts a lesson's booked date
  ahead of that. The program gives this very answer if a14 is deleted, so adding a make-up day costs
  Ann her trip.
- What it did: it kept leading on the 15th, and left r14, a16 and l18 empty.

      intro, paid $630.00: partly delivered
        endangered for lack of anchors (thaw)
        2027-01-09  anchors  make-up day on 2027-01-14 with jo (thaw)
        2027-01-10  rappel   credit $210.00 (thaw)
        2027-01-15  leading  going ahead
      wall, paid $550.00: lost
        endangered for lack of leading (thaw), rappel (thaw)
        2027-01-23  trip day  cash $550.00 (thaw)

- It does the same with r14 on the 15th. If she missed the two days through illness, at 25%, and the
  wall has a $150 minimum, she also pays $202.50 in penalties.

**2. A student who has every prerequisite in time loses her trip to a module that endangers nothing.**
- Input:

```json
{"as_of": "2027-01-10",
 "modules": [{"id": "anchors"}, {"id": "rappel"}, {"id": "knots"}],
 "guides": [{"id": "jo", "group_limit": 6}, {"id": "mara", "group_limit": 6}],
 "cancellation_policies": [{"cause": "thaw", "offers_make_up": true, "repay_in": "credit"}],
 "courses": [
  {"id": "intro", "days": [
   {"date": "2027-01-08", "guide": "jo", "module": "anchors", "cancelled": "thaw"},
   {"date": "2027-01-09", "guide": "jo", "module": "rappel", "cancelled": "thaw"},
   {"date": "2027-01-10", "guide": "jo", "module": "knots", "cancelled": "thaw"}]},
  {"id": "wall", "requires": ["anchors", "rappel"], "days": [{"date": "2027-01-23", "guide": "jo"}]}],
 "make_up_days": [
  {"id": "a11", "date": "2027-01-11", "guide": "jo", "module": "anchors", "spare_places": 1},
  {"id": "a12", "date": "2027-01-12", "guide": "jo", "module": "anchors", "spare_places": 1},
  {"id": "a13", "date": "2027-01-13", "guide": "jo", "module": "anchors", "spare_places": 1},
  {"id": "r11", "date": "2027-01-11", "guide": "mara", "module": "rappel", "spare_places": 1},
  {"id": "r12", "date": "2027-01-12", "guide": "mara", "module": "rappel", "spare_places": 1},
  {"id": "r13", "date": "2027-01-13", "guide": "mara", "module": "rappel", "spare_places": 1},
  {"id": "k23", "date": "2027-01-23", "guide": "mara", "module": "knots", "spare_places": 1}],
 "students": [
  {"id": "ann", "bookings": [
   {"course": "intro", "paid_cents": 63000}, {"course": "wall", "paid_cents": 55000}]},
  {"id": "bo", "away": ["2027-01-13"], "bookings": [
   {"course": "intro", "paid_cents": 63000}, {"course": "wall", "paid_cents": 55000}]},
  {"id": "cy", "away": ["2027-01-11"], "bookings": [
   {"course": "intro", "paid_cents": 63000}, {"course": "wall", "paid_cents": 55000}]}]}
```

- Right answer: Cy's wall is rescued, and she gets $210 of credit for knots, as Ann and Bo do. README.md
  says that no day is lost while the places that would save it are the student's own. NOTES.md says that
  modules that endanger nothing get what's left. The program gives this answer if k23 is deleted, and
  also if the wall has a series and the thaw offers a transfer, though there's no later running.
- What it did: it gave Cy both prerequisites ten days ahead, refunded the wall for lack of them, and
  sent her to knots on its date. The wall's guide has four places free.

      intro, paid $630.00: made up
        2027-01-08  anchors  make-up day on 2027-01-13 with jo (thaw)
        2027-01-09  rappel   make-up day on 2027-01-12 with mara (thaw)
        2027-01-10  knots    make-up day on 2027-01-23 with mara (thaw)
      wall, paid $550.00: lost
        endangered for lack of anchors (thaw), rappel (thaw)
        2027-01-23  trip day  cash $550.00 (thaw)

**3. A promised place is given to someone else, though its student has every prerequisite in time.**
- Input: bug 2's season, without the knots day and k23, and with these changes:
  - Add a module, leading, that requires anchors and rappel. A course, lead, teaches it on the 10th with
    jo, cancelled by the thaw. Its make-up day, l23, is on the 23rd with mara, and has one place.
  - In place of Cy's wall, put `{"course": "lead", "paid_cents": 30000, "promises": [{"missed":
    "2027-01-10", "make_up_day": "l23"}]}`.
  - Add Dee last, who has anchors and rappel, and has booked only lead, with no promise.
- Right answer: Cy keeps l23, and Dee is refunded. NOTES.md ends a promise only if its day is cancelled,
  or the student can't come or lacks a prerequisite. README.md says that it's honoured if it can be.
  Without Dee, Cy keeps it.
- What it did: Cy gets anchors on the 13th and rappel on the 12th, but her lead is lost for lack of
  them, with `cash $300.00 (thaw)`. Dee gets l23.

### For the owner to decide

1. **A student who was fully refunded is put back on a trip for free.** A thaw cancels the wall, and
   Ann's $550 refund is recorded. Add a replacement day to that course, and she's "going ahead" on it at
   $0. If she has since booked something else on that date, the whole season is refused.
2. **Notice of a no-show costs $0 or $550, by when it's given.** Ann's anchors day was thawed, and she
   gets a make-up day a week before the wall. If her notice for the wall is in that settlement, she gets
   $550 in cash (thaw). If it's in the next, she gets nothing. The notes fix a cause before make-up days
   are arranged, but that sits badly with rule 9.
3. **A course's own trip day can't require the module that it teaches.** With anchors on day one and a
   climb on day two, a thaw on day one leaves Ann on the climb without anchors. Put anchors in the
   course's `requires`, and the season is accepted, but she's refunded both days as "not booked", even
   with no thaw.
4. **A scarce place can rescue a trip that its student is away for.** Ann lists the wall's date as
   `away`, and still gets the only place, so Bo loses his trip.
5. **`"attended": false` declines a promise, but does nothing on a booked day to come.** With no `absent`
   beside it, the student is "going ahead", with no warning.
