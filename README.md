# Climbing days lost to weather

A library, with a small command, that settles partly delivered ice climbing courses. It traces each
missed module into the later bookings that need it, rescues those with make-up days where it can,
and returns each student's revised program, with cash refunds and credits shown separately.

## The command

    stet build
    tmp/main examples/thaw.json

In that example a thaw cancels day two of a course, and the make-up day's guide has room for one:

    ann: cash $0.00, credit $0.00
      intro-ice, paid $420.00: made up
        2027-01-09  movement  attended
        2027-01-10  anchors   make-up day on 2027-01-16 with jo (thaw)
      weeping-wall, paid $550.00: rescued
        endangered for lack of anchors (thaw)
        2027-01-23  trip day  going ahead

    bo: cash $550.00, credit $210.00
      intro-ice, paid $420.00: partly delivered
        2027-01-09  movement  attended
        2027-01-10  anchors   credit $210.00 (thaw)
      weeping-wall, paid $550.00: lost
        endangered for lack of anchors (thaw)
        2027-01-23  trip day  cash $550.00 (thaw)

    In all: cash $550.00, credit $210.00

`--print json` gives the same as JSON, in cents. Once you've acted on a settlement, keep the season
that `--print season` gives in place of the old one. It records what was repaid and promised, so the
next thaw's settlement pays only for what's new:

    tmp/main examples/thaw.json --print season > tmp/next.json
    tmp/main tmp/next.json

With no file, it reads standard input. It exits with 1 if the season is malformed or contradicts
itself, with 2 for a wrong option or a file that can't be read, and with 3 if output was lost.

## The library

Import src/climbing_days.stet. It uses no files and no clock.

    import json
    import /src/climbing_days
    import /src/season { Season }

    fn print_refunds(text: Str) -> Season {
      given = json.decode_strict<Season>(text)
      settled = climbing_days.settle(given)  // Fails with an Invalid that names the bad record.
      for program in settled.programs { Console.print("{program.student} {program.total.cash_cents}") }
      climbing_days.record(given, settled)  // The season to start from next time.
    }

src/season.stet describes every field of the input, which has the same names in JSON, and
src/settlement.stet describes the answer. A module is one day's teaching, and a trip is a course whose
days teach none. NOTES.md has the rules that were chosen where SPEC.md is silent.

## How sure it is

**Proved,** for every settlement that `settle` returns:
- The prices of a booking's days add up to what was paid for it. A day that's delivered isn't repaid.
  One that's repaid now is split into cash, credit and penalty that add up to just its price.
- No booking's cash, credit and penalty come to more than was paid, and every total is the sum of its
  parts.
- A day that's repaid because of a cancellation has no penalty. If none of that booking is delivered,
  all that wasn't repaid earlier comes back in cash. Tracing a loss to its cause is only tested.

**Checked on every call,** against the school's own records, by src/audit.stet. A breach would be a
panic, and no settlement. The check itself is tested.
- Nobody is on a day to come before its prerequisites, or in two places on one date.
- No group to come is over its guide's limit, and no make-up day is over its spare places.
- A day that's on record as attended, made up or repaid isn't made up or repaid again.

**Only tested,** by examples, and on drawn seasons against a slow model:
- A penalty is only for a day that the student's own absence cost them.
- No day is lost while the places that would save it stand empty. When everyone missed the same one
  module, as many students are rescued as could be. When they need several, the planner goes by
  urgency, and another sharing of the places may rescue more.
- Over a season of recorded settlements, every cent is delivered or settled once.

Reading and printing, and which seasons are refused, are tested by examples. A season of 10,000
students who all compete for places takes a few seconds, and a student who has missed 60 modules
takes under one. The search for one student's days is exhaustive, so it has no proved time limit.
