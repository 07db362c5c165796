# Climbing days lost to weather

When a thaw cancels a day of an ice climbing course, students miss a skill that they need for trips
that they've already bought. This program works out what the school's office should do about it. It
finds the endangered bookings, rescues them with make-up days where it can, and transfers lost trips to
later dates. It then gives each student's revised program, with cash refunds and credits shown
separately. It's a library, with a small command that drives it.

## The office's routine

The office keeps the whole season in one JSON file. Build the command with `stet build`, and then do
this whenever a day is cancelled or missed:

1. **Settle.** Run the command on the season, and read the report.

       tmp/main examples/thaw.json

2. **Act.** Tell the students about their new days, and pay the refunds and credits. If someone can't
   come on a new date, add it to their `away` and settle again before you pay anything.
3. **Record.** Print the season with that settlement written into it, and keep the new file in place
   of the old one. It says what was repaid, promised and transferred, and why. Don't print it over the
   file that's being read.

       tmp/main examples/thaw.json --print season > tmp/next.json

4. **Settle again after the next thaw.** In the new file, move `as_of` on, mark the cancelled days, and
   fill in attendance, including each promise's `attended`. The next report pays only for what's new.

       tmp/main tmp/next.json

`--print json` gives the report as JSON, in cents. With no file, the command reads standard input. It
exits with 1 if the season is malformed or contradicts itself, with 2 for a wrong option or a file that
can't be read, and with 3 if its output couldn't all be written.

## A small season

This is examples/thaw.json. A *module* is one day's teaching, and a *trip* is a course whose days teach
none. Days up to `as_of` are history. A thaw has cancelled the anchors day, which Ann and Bo both need
for the wall. Jo takes four and already has three others, so her make-up day has room for one.

    {
      "as_of": "2027-01-10",
      "modules": [
        {"id": "movement"},
        {"id": "anchors", "requires": ["movement"]}
      ],
      "guides": [{"id": "mara", "group_limit": 6}, {"id": "jo", "group_limit": 4}],
      "cancellation_policies": [{"cause": "thaw", "offers_make_up": true, "repay_in": "credit"}],
      "absence_policies": [
        {"cause": "illness", "offers_make_up": true, "repay_in": "credit", "penalty_percent": 25}
      ],
      "courses": [
        {"id": "intro-ice", "days": [
          {"date": "2027-01-09", "guide": "mara", "module": "movement"},
          {"date": "2027-01-10", "guide": "mara", "module": "anchors", "cancelled": "thaw"}
        ]},
        {"id": "weeping-wall", "requires": ["anchors"], "days": [{"date": "2027-01-23", "guide": "jo"}]}
      ],
      "make_up_days": [
        {"id": "haffner", "date": "2027-01-16", "guide": "jo", "module": "anchors",
         "spare_places": 2, "other_students": 3}
      ],
      "students": [
        {"id": "ann", "bookings": [
          {"course": "intro-ice", "paid_cents": 42000,
           "attendance": [{"date": "2027-01-09", "attended": true}]},
          {"course": "weeping-wall", "paid_cents": 55000}
        ]},
        {"id": "bo", "bookings": [
          {"course": "intro-ice", "paid_cents": 42000,
           "attendance": [{"date": "2027-01-09", "attended": true}]},
          {"course": "weeping-wall", "paid_cents": 55000}
        ]}
      ]
    }

Ann is listed first, so she gets the place, and Bo is repaid:

    ann: cash $0.00, credit $0.00
      intro-ice, paid $420.00: made up
        2027-01-09  movement  attended
        2027-01-10  anchors   make-up day on 2027-01-16 with jo (thaw)
      weeping-wall, paid $550.00: rescued
        endangered for lack of anchors (thaw)
        2027-01-23  trip day  going ahead

    bo: cash $550.00, credit $210.00
      intro-ice, paid $420.00: partly delivered
        2027-01-09  movement  attended
        2027-01-10  anchors   credit $210.00 (thaw)
      weeping-wall, paid $550.00: lost
        endangered for lack of anchors (thaw)
        2027-01-23  trip day  cash $550.00 (thaw)

    In all: cash $550.00, credit $210.00

Once that's recorded, Ann's place is a *promise*. src/season.stet describes every field of a season.

## Limits to work around

- **Changing the date of a promised make-up day can cost the student a penalty,** because a new date
  isn't a cancellation. Mark the day as cancelled, and add another on the new date.
- **A promise isn't moved to save a trip that's bought later,** even if an earlier place is empty. List
  the promised date in the student's `away`, and the missed day is settled afresh.
- **A course's trip day can't require a module of that course.** A course's `requires` is due on its
  first day, so the course would be refunded as "not booked". Without it, the climb goes ahead even if
  the lesson is lost. Make the climb a course of its own.
- **Only `absent` is notice for a booked day.** Neither `away` nor `"attended": false` is, and the day
  still goes ahead. Give the booking an attendance record for that date, with the cause in `absent`.
- **A day is known by its date.** Don't move or drop a course's day that has been repaid or promised, or
  that someone was transferred to.
- **A season that was recorded before there was `fully_repaid` has to be recorded again before you add a
  day.** Run it through `--print season` once. If you've already added the day, mark the booking by hand.

## What it decides

Each cause of a cancellation or an absence has a policy, which says whether it offers a make-up day or a
transfer, and whether it repays in cash or credit. A missed day is only repaid if it gets neither. Scarce
places go to rescues first, then to transfers, and then to other missed modules. NOTES.md has the rules
that must always hold, and the finer ones that aren't here.

### Refunds and penalties

If none of a booking is delivered, and a cancellation has one of its days repaid now, all that wasn't
repaid earlier comes back in cash. Otherwise each repaid day follows the policy of its cause.

A day that's repaid for an absence has a penalty. It's the policy's percentage of the day's price,
rounded down, or the course's `minimum_penalty_cents` if that's larger, even at 0%. The minimum is for
each day, and is 0 if it's left out. With 25% for illness and a minimum of $150, the report reads:

      wall, paid $550.00: lost
        2027-01-23  trip day  credit $400.00, penalty $150.00 (illness)

A penalty is never above the day's price. There's none where a cancellation has a part in the loss, or
a prerequisite that the student never booked does.

### Which day is made up

A student may have missed the same module in several bookings. Its make-up day then goes to the day
with the largest penalty in cents, including its course's minimum. On a tie it goes to the earliest day,
and then to the booking that's listed first. The others are repaid. That's so whether or not the make-up
day rescues a later day.

A day is only a candidate if its cause's policy offers a make-up day, and the student would have its
prerequisites in time, including those of its course. A promise that still stands is never moved.

### Postponing a lesson

An endangered lesson keeps its booked date if it can, unless making it up later saves a booking. Here
the 14th is the only date for rappel, so anchors can't come in time for leading:

      intro, paid $630.00: rescued
        endangered for lack of anchors (thaw)
        2027-01-09  anchors  make-up day on 2027-01-16 with jo (thaw)
        2027-01-10  rappel   make-up day on 2027-01-14 with mara (thaw)
        2027-01-15  leading  make-up day on 2027-01-18 with jo (thaw)
      wall, paid $550.00: rescued

That uses only the student's own places and empty ones. The lesson is never given up for it, and neither
a promise nor a lesson that isn't endangered is moved.

### Transfers

Give the runnings of a trip the same `series`, and set `offers_transfer` on the policies that allow it.
A trip is transferred if none of its days would be delivered, none was repaid earlier, and the cause of
each offers a transfer. It moves whole, and no money moves. In examples/transfer.json, the make-up day is
a week too late:

      wall-jan, paid $550.00: transferred
        endangered for lack of anchors (thaw)
        2027-01-23  trip day  transferred to wall-feb on 2027-02-06 with jo (thaw)

It goes to the earliest running that starts later and after `as_of`, has as many days with none
cancelled, and has room on each. The student has to be free and ready for it, and not have booked it.

A student declines a running by listing one of its dates as `away`, but only before the settlement is
recorded. After that their booking is for the new running, and has its minimum penalty. Take attendance
there, but keep the old running in the season.

### Adding a day to a fully repaid booking

Once every day of a booking is repaid, recording marks it `"fully_repaid": true`. A day that's then added
to its course reads "repaid earlier", at $0. It takes no place, leaves the date free, needs no attendance
and teaches nothing. Raise `paid_cents` above what the repaid days were worth, and the student is on the
added days. So is one who was only partly repaid.

## The library

Import src/climbing_days.stet. It uses no files and no clock.

    import json
    import /src/climbing_days
    import /src/season { Season }

    fn print_refunds(text: Str) -> Season {
      given = json.decode_strict<Season>(text)
      settled = climbing_days.settle(given)  // Fails with an Invalid that names the bad record.
      for program in settled.programs { Console.print("{program.student} {program.total.cash_cents}") }
      climbing_days.record(given, settled)  // The season to start from next time.
    }

src/settlement.stet describes the answer. To read the code, start at src/drafting.stet, which checks the
season (roster.stet), traces what's endangered (risk.stet), shares the places (planner.stet) and works
out the money (billing.stet).

## How sure it is

A rule that's *proved* holds for every season that gets a settlement. One that's *only tested* has held
for the seasons that were tried. `stet prove` checks the proofs, and `stet test --scripts` runs the tests.

### Proved of every settlement

src/rules.stet states these rules in terms of the season's own records.

**Every revised program is safe to follow.**
- Nobody is on a day to come before its prerequisites, or in two places on one date. A course's own
  prerequisites are met by its first day that runs. For a transfer, they're the new running's.
- No group to come is over its guide's limit, counting those who are transferred into it. No make-up day
  to come is over its spare places.
- A make-up day to come is one of the school's, isn't cancelled, and teaches the missed module. The
  student isn't away or absent on its date. Either it was promised, or its cause's policy offers one.
- A new make-up day goes to the day that "Which day is made up" says, of those that it could stand for
  in the revised program.
- A transferred trip moves whole, day for day, and none of it is repaid. The new running is of the same
  series, starts later and after `as_of`, has no cancelled day, and isn't one that the student has
  booked. They aren't away or absent on any of its days, and each day's cause offers a transfer.

**Nobody loses a day that they're ready for.** These rules are about a booked day that's still to run,
unless the student is absent from it, or it was repaid or moved earlier.
- If the student will have its prerequisites with no new make-up day, it goes ahead.
- If the revised program gives them its prerequisites in time, it goes ahead or is made up. It's never
  repaid or transferred.
- Likewise, they keep a promised place that's running, if they can come and will be ready in time.

**The school's cancellations cost students no penalty.**
- A cancelled day has no penalty. A day also counts as cancelled if its promised make-up day was, or if
  its booking's `findings` say so.
- Nor does a day that's lost through a cancellation, however long the chain of missing prerequisites
  between them. The chain may go through a promised make-up day's prerequisites, and through a lesson
  that was booked in time but has since been promised for a later date.
- A day is only put down to a cancellation if it was cancelled, or such a chain leads back to that
  cancellation. Each link is a module that the student booked or was promised in time, but wouldn't have
  in time without a new make-up day.

**The money adds up.**
- A booking that's wholly lost to a cancellation is refunded in cash. Any other repaid day has the cash,
  credit and penalty that "Refunds and penalties" gives for the cause that the settlement names.
- That cause's policy is the season's, and a cancelled day gets that of its own cancellation. Where no
  cancellation is to blame, it's only tested that the right absence is named, or "not booked".
- Only a day that's repaid now for an absence has a penalty.
- The prices of a booking's days add up to what was paid for it. A day that's delivered isn't repaid.
  One that's repaid now is split into cash, credit and penalty that add up to just its price. Every
  total is the sum of its parts.
- A day that's on record as attended, made up or repaid isn't made up or repaid again.

### Proved of recording

- Recording adds just the days that were repaid. It keeps each promise until its day is settled afresh,
  and forgets no cancellation that a settlement named.
- A transferred booking is for the new running, with the same payment. Its dates of absence go into
  `away`, and each day keeps its cancellations and none of its absences.
- A booking that's recorded as fully repaid, and left as it is, has every day repaid earlier, whatever
  days its course gains.
- No day is repaid twice, and all of a booking's settlements together stay within what was paid, however
  often it's transferred. That supposes that you record each settlement, start the next from that
  season, leave the booking's `repaid` and `repaid_prices` alone, and don't move or drop a repaid day.

src/recording.stet and src/proved.stet state these.

### Checked on every call

src/audit.stet checks the prerequisites, limits, places and blame for cancellations again, in separate
code that the proofs above don't rely on. If it found a breach, the program would panic and give no
settlement. It doesn't look at the prerequisites of a promise that has fallen through, or of one that's
too late for a later day.

### Only tested

These are tested by examples, and most of them also against a slow model on randomly drawn seasons.
- Every sound season gets a settlement. It isn't proved that the program never refuses one, or never
  panics, as it would if the audit raised a false alarm.
- A penalty is only for a day that the student's own absence cost them. A prerequisite that was never
  booked waives the minimum, even for an absence at 0%.
- No day is lost while the places that would save it are the student's own or stand empty, apart from
  the exceptions in rule 7 of NOTES.md.
- When everyone missed the same one module and has one day that needs it, a first settlement rescues as
  many students as could be. Otherwise another sharing of the places may rescue more.
- No booking is lost that postponing a lesson would save, apart from the cases in NOTES.md. The model
  tries every order of a student's days, on first settlements with one lesson in each module.
- A trip gets the earliest running that it could with the student's own places and the empty ones, and
  is only repaid if there's none.
- Transfers cost nobody a booked day or a promised place. One that would be kept without them is still
  delivered with them, though a lesson may then be postponed to save another of its student's bookings.
- The order of a student's bookings changes no day or amount, apart from ties. That's tested on first
  settlements in which students miss a module in several courses.
- A date that a student declined isn't offered to them in a later settlement.

These are tested by examples alone:
- Which policy applies to a day that wasn't itself cancelled, and who comes first for a transfer's places.
- That a postponed lesson is always made up, and costs nobody else a day.
- Reading and printing, a booking's status and `endangered_by`, and which seasons are refused.

### Speed

No time limit is proved, and the time depends on the season's shape.

| Season | Time |
|-|-|
| A few hundred students who each missed a few modules | under a second |
| 300 who each missed 16 modules | up to half a minute |
| 300 who each have 16 endangered lessons | a few seconds more, to look for ones to postpone |
| 10,000 who compete for two modules | a few seconds |
| The same, if thousands need make-up days for transfers | can be over a minute |
| 10,000 who compete for three or four modules | up to a few minutes |
| 10,000 who all postpone one lesson | about a minute |
| One student who missed 60 modules | can be under a second |
| One student who missed 20 that are all offered on the same dates | can be minutes |
