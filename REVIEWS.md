# Reviews

## 2027-01-08, at 8706452

Tried, with the built command:
- Minimums from -1 to the largest number, and at the edges of the percentage and the price. Files that
  are cut short, doubled, linked or piped back in, misspelled fields, and ids with control characters.
- 65,000 drawn seasons of five settlements each, with minimums, transfers and late bookings, against a
  separate brute-force check. None panicked, was refused, lost a cent or changed when settled again.
  None lost a day or a transfer that the student's own places and the empty ones could have saved.
- Promises, minimums and causes that meet, by hand, and seasons of up to 10,000 students.

### Bugs

Both need a trip that's booked for a date before the make-up day that was promised for its prerequisite.
Both start from this season. Leading was promised for the 25th, and Ann has since bought the wall.

```json
{"as_of": "2027-01-10",
 "modules": [{"id": "anchors"}, {"id": "leading", "requires": ["anchors"]}],
 "guides": [{"id": "jo", "group_limit": 6}],
 "cancellation_policies": [{"cause": "thaw", "offers_make_up": true, "repay_in": "credit"}],
 "absence_policies": [
  {"cause": "injury", "offers_make_up": true, "repay_in": "cash", "penalty_percent": 0}],
 "courses": [
  {"id": "intro", "days": [
   {"date": "2027-01-12", "guide": "jo", "module": "anchors", "cancelled": "thaw"}]},
  {"id": "lead", "days": [{"date": "2027-01-15", "guide": "jo", "module": "leading"}]},
  {"id": "wall", "requires": ["leading"], "minimum_penalty_cents": 15000,
   "days": [{"date": "2027-01-23", "guide": "jo"}]}],
 "make_up_days": [
  {"id": "m", "date": "2027-01-25", "guide": "jo", "module": "leading", "spare_places": 1}],
 "students": [{"id": "ann", "bookings": [
  {"course": "intro", "paid_cents": 21000},
  {"course": "lead", "paid_cents": 30000,
   "attendance": [{"date": "2027-01-15", "absent": "injury"}],
   "promises": [{"missed": "2027-01-15", "make_up_day": "m"}],
   "findings": [{"date": "2027-01-15", "cause": {"absence": "injury"}, "promised_for": "2027-01-25"}]},
  {"course": "wall", "paid_cents": 55000}]}]}
```

**1. A trip has a penalty, though the lesson that it needs was lost to a thaw.**
- Input: the season above. The thaw came after the promise was recorded.
- Right answer: wall gives $550.00 in cash (thaw). NOTES.md says that an absence from a day that the
  student wasn't on track to qualify for takes the cause of that gap, and that there's no penalty where
  a cancellation has any part in a loss. The injury alone would also have cost her the wall, but those
  rules still put the thaw first. The program gives $550.00 if lead has no promise, and also if the
  thaw is recorded before the wall is added.
- What it did: it put leading down to the thaw, and then charged her for lacking it.

      lead, paid $300.00: lost
        endangered for lack of anchors (thaw)
        2027-01-15  leading  cash $300.00 (thaw)
      wall, paid $550.00: lost
        endangered for lack of leading (injury)
        2027-01-23  trip day  cash $400.00, penalty $150.00 (injury)

**2. The minimum is charged, though a prerequisite that wasn't booked in time has a part in the loss.**
- Input: the same season, with intro on 20 January and not cancelled. So Ann couldn't have joined lead
  on the 15th. The promise is the one that the program gives before she buys the wall.
- Right answer: wall gives $550.00 in cash (not booked). NOTES.md says that a day with a minimum is put
  down to no absence in that case, "however far back". The program gives $550.00 if lead has no
  promise yet, and also if she was a no-show for lead.
- What it did: `cash $400.00, penalty $150.00 (injury)`.

### For the owner to decide

The notes allow each of these, or are silent, but someone could be hurt. Unless it's stated, the prices
and policies are those of the ticket about minimums.
1. **Postponing a make-up day charges the student.** Ann was ill for anchors, and a promise for the 16th
   rescued her wall. Change that day's date to the 30th, and she loses the wall with a $150 penalty and
   no warning. Cancel it and add another on the 30th, and she gets $550 in cash.
2. **A make-up day can bring on another day's minimum.** Ann is ill for two days of a $600 course whose
   minimum is $150, and a thaw takes the third. She gets $600 in cash. Give her a make-up day for the
   first, and the other two give $250 of credit, with a $150 penalty. The ticket says that making a day
   up never costs the minimum, which holds only of that day.
3. **A promise can cost a trip while a place stands empty,** against rule 7. Ann was ill, is promised
   anchors on the 30th, and buys the wall. A new make-up day on the 16th stays empty, since a promise is
   never moved, and she pays $150.
4. **A minimum of one cent can cost a rescue** (the second open question). Ann is injured for leading on
   the 15th, and has anchors on the 20th. A make-up day on the 25th rescues her trip on the 30th. Give
   lead any minimum, and she loses both, the place stays empty and the school pays out $850.
5. **Some no-shows cost nothing.** A no-show gets $550 in cash on a trip whose prerequisite was never
   booked, or on one that they were transferred to for a thaw. The school bears its $150.
6. **A 0% policy can keep everything** (the first open question). An injured student who paid $100 for
   the wall gets nothing back.
7. **The order of a course's `requires` can decide cash or credit.** With two absences at 25%, one repaid
   in each tender, the wall's $400 follows the one whose module is listed first. NOTES.md says that the
   order of bookings breaks such ties.
8. **Moving a course by a day can shift a repayment, with no warning.** Repay the 27th of a trip on the
   26th and 27th, and move it to the 27th and 28th. Its first day now reads "repaid earlier". README.md
   says not to do that, but the season isn't refused.
9. **A few hundred students can be slow.** 300 who each missed 8 to 12 modules took up to 5 s, and 16
   modules took 33 s.
