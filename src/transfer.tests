// Transfers are tested through `settle` and `record`.
import json
import time { Date }
import ./answers { cash, outline, recorded, student_totals }
import ./climbing_days { settle }
import ./invalid { Invalid }
import ./money { Repayment }
import ./report
import ./samples {
  absent, anchors_on, buyer, cancel, day, feb, jan, make_up, mar, running, series_school,
}
import ./season { Attendance, Booking, Course, Finding, Module, Season }

const made_up = "made up on 2027-01-30"
const to_feb = "transferred to wall-feb 2027-02-06"
const to_mar = "transferred to wall-mar 2027-03-06"
const to_ridge = "transferred to ridge-feb 2027-02-13 to ridge-feb 2027-02-14"

// Ann's make-up day comes a week too late for her trip.
fn too_late() -> Season { series_school([buyer("ann", ["intro", "wall-jan"])]) }

// These students have anchors, and a thaw has cancelled their trip.
fn thawed(course: Text, ids: [Text] = ["ann"]) -> Season {
  var given = series_school(ids.map(id => buyer(id, [course], has: ["anchors"])))
  cancel(edit given, course)
  given
}

test "a trip that a make-up day is too late for is transferred, and no money moves" {
  expect report.text_of(settle(too_late())) == """
    ann: cash $0.00, credit $0.00
      intro, paid $210.00: made up
        2027-01-10  anchors  make-up day on 2027-01-30 with mara (thaw)
      wall-jan, paid $550.00: transferred
        endangered for lack of anchors (thaw)
        2027-01-23  trip day  transferred to wall-feb on 2027-02-06 with jo (thaw)

    In all: cash $0.00, credit $0.00

    """
}

test "a trip that can be rescued doesn't move" {
  given = Season { ..too_late(), make_up_days: [anchors_on(jan(16))] }
  expect outline(given) == ["made up on 2027-01-16, rescued"] and student_totals(given) == [cash(0)]
}

test "a trip is repaid if no make-up day teaches what the later runnings need" {
  given = Season { ..too_late(), make_up_days: [] }
  expect outline(given) == ["lost, lost"] and student_totals(given) == [cash(76_000)]
}

test "a trip is repaid if its policy offers no transfer, it has no series or the student declines" {
  var given = too_late()
  match each(0..3) {
    0 => given.cancellation_policies[0].offers_transfer = false
    1 => for edit course in given.courses { course.series = none }
    else => given.students[0].away = [feb(6), mar(6)]
  }

  expect outline(given) == ["{made_up}, lost"] and student_totals(given) == [cash(55_000)]
}

test "a running is passed over if it doesn't suit" {
  var given = too_late()
  match each(0..5) {
    0 => given.students[0].away = [feb(6)]
    1 => cancel(edit given, "wall-feb")
    2 => given.make_up_days = [anchors_on(feb(6))]
    3 => given.courses[2] = running("wall-feb", [feb(6), feb(7)])
    else => given.courses[2].series = "ridge"
  }

  expect outline(given) == ["made up on {given.make_up_days[0].date}, {to_mar}"]
  expect student_totals(given) == [cash(0)]
}

test "a running has to start after today, and after the trip's own first day" {
  var given = thawed("wall-jan")
  given.courses.push(running("wall-early", [jan(each(22, 23))]))
  expect outline(given) == [to_feb]
  given.as_of = feb(6)
  expect outline(given) == [to_mar]
}

test "the earliest running is chosen, and on a tie the one that's listed first" {
  var given = thawed("wall-jan")
  given.courses.reverse()
  given.courses.push(running("wall-also", [feb(6)]))
  expect outline(given) == [to_feb]
}

test "a running is passed over if the student has booked it, or is climbing or absent that day" {
  var given = thawed("wall-jan")
  given.courses.push(running("hike", [feb(6)]))
  given.students = [buyer("ann", ["wall-jan", each("wall-feb", "hike")], has: ["anchors"])]
  edit other = given.students[0].bookings[1]
  step = each(0..3)
  if step == 1 {
    other.attendance = [Attendance { date: feb(6), absent: "no-show" }]
  }

  if step == 2 { other.repaid = [feb(6)] }
  moved = if step == 2 and other.course == "hike" { to_feb } else { to_mar }
  expect outline(given) == ["{moved}, {if step == 0 { "unchanged" } else { "lost" }}"]
}

test "two of a student's trips aren't moved to one date" {
  var given = series_school([buyer("ann", ["ridge-jan", "wall-jan"], has: ["anchors"])])
  given.courses[5] = running("ridge-feb", [feb(5), feb(6)])
  for id in ["ridge-jan", "wall-jan"] { cancel(edit given, id) }
  expect outline(given) == ["lost, {to_feb}"]
}

test "it's the new running's prerequisites that count" {
  var given = Season { ..too_late(), make_up_days: [] }
  given.courses[3].requires = []
  expect outline(given) == ["lost, {to_mar}"] and student_totals(given) == [cash(21_000)]
}

test "a booked student keeps their place, and the first listed gets the last one" {
  var given = thawed("wall-jan", ["ann", "bo"])
  given.students.push(buyer("cy", ["wall-feb"], has: ["anchors"]))
  expect outline(given) == [to_feb, to_mar, "unchanged"] and settle(given).total == cash(0)

  // Without anchors, Cy is taken off the trip, which leaves room on it.
  given.students[2].has = []
  expect outline(given) == [to_feb, to_feb, "lost"]
}

test "a running shares its guide's limit with a make-up day" {
  var given = thawed("wall-jan", ["ann", "bo"])
  given.make_up_days = [anchors_on(feb(6), "jo")]
  given.make_up_days[0].other_students = 1
  given.make_up_days[0].spare_places = each(0, 1)
  expect outline(given) == [to_feb, to_mar]
}

test "a trip of several days moves whole, and its days pair up in order" {
  expect outline(thawed("ridge-jan")) == [to_ridge]
    and student_totals(thawed("ridge-jan")) == [cash(0)]
}

test "a partly delivered trip isn't transferred" {
  var given = thawed("ridge-jan")
  given.courses[4].days[1].cancelled = none
  expect settle(given).programs[0].bookings[0].days[1].outcome == :going_ahead
  expect student_totals(given) == [Repayment { credit_cents: 30_000 }]
}

test "a trip isn't transferred if a day was repaid, or has a cause that offers no transfer" {
  var given = thawed("ridge-jan")
  was_repaid = each(false, true)
  if was_repaid {
    given.students[0].bookings[0].repaid = [jan(each(26, 27))]
  } else {
    given.courses[4].days[each(0, 1)].cancelled = "road"
  }

  expect outline(given) == ["lost"]
    and student_totals(given) == [cash(if was_repaid { 30_000 } else { 60_000 })]
}

test "a running needs room on every day, and a refusal takes up none" {
  var given = thawed("ridge-jan")
  given.courses += [running("hike", [feb(14)]), running("pitch-jan", [jan(28)])]
  given.students += [buyer("bo", ["hike"]), buyer("cy", ["hike"])]
  expect student_totals(given) == [cash(60_000), cash(0), cash(0)]

  given.courses.push(running("pitch-feb", [feb(13)]))
  given.students += [buyer("di", ["pitch-jan"]), buyer("ed", ["pitch-jan"])]
  cancel(edit given, "pitch-jan")
  expect outline(given)[3..].all(line => line == "transferred to pitch-feb 2027-02-13")
}

test "notice of illness gets a transfer with no penalty, and a no-show gets none" {
  var given = series_school([buyer("ann", ["wall-jan"], has: ["anchors"])])
  given.students[0].bookings[0].attendance = [absent(23, "ill")]
  expect outline(given) == [to_feb] and student_totals(given) == [cash(0)]
  expect settle(given).programs[0].bookings[0].days[0].cause()?.name() == "ill"
  given.students[0].bookings[0].attendance = [absent(23, "no-show")]
  expect student_totals(given) == [Repayment { penalty_cents: 55_000 }]
}

test "a scarce place goes to a rescue, then to a transfer, and then to any other missed module" {
  var given = series_school([buyer("di", ["intro"]), buyer("ann", ["intro", "wall-jan"])])
  expect outline(given) == ["lost", "{made_up}, {to_feb}"]
  expect student_totals(given) == [cash(21_000), cash(0)]

  given.students.push(buyer("bo", ["intro", "wall-feb"]))
  expect outline(given) == ["lost", "lost, lost", "{made_up}, rescued"]
  expect student_totals(given) == [cash(21_000), cash(76_000), cash(0)]
}

test "of two transfers, the trip that starts earlier comes first" {
  var given = series_school([buyer("bo", ["intro", "wall-feb"]), too_late().students[0]])
  cancel(edit given, "wall-feb")
  expect outline(given) == ["lost, lost", "{made_up}, {to_mar}"]
}

test "a transfer that needs two make-up days takes both or neither" {
  var given = series_school([buyer("di", ["intro"]), buyer("ann", ["intro", "wall-jan", "aid"])])
  given.modules.push(Module { id: "rescue" })
  given.courses.push(Course { id: "aid", days: [day(9, "rescue", cancelled: "thaw")] })
  for edit course in given.courses[2..4] { course.requires.push("rescue") }
  expect outline(given) == [made_up, "lost, lost, lost"]

  given.make_up_days.push(make_up("rescue", 31))
  expect outline(given) == ["lost", "{made_up}, {to_feb}, made up on rescue-31"]
}

test "a student who can be rescued on another day gives way to a transfer" {
  var given = too_late()
  given.students.push(buyer("bo", ["intro", "wall-mar"]))
  given.make_up_days.push(anchors_on(feb(20)))
  expect outline(given) == ["{made_up}, {to_feb}", "made up on 2027-02-20, rescued"]

  // That's so even if someone with no trip would otherwise have had the other day.
  given.students.insert(0, buyer("di", ["intro"]))
  expect outline(given) == ["lost", "{made_up}, {to_feb}", "made up on 2027-02-20, rescued"]
}

test "room with a guide goes to a rescue, then to a transfer, and then to any other missed module" {
  var given = thawed("wall-jan")
  given.guides[1].group_limit = 1
  given.courses[3].days[0].guide = "mara"
  given.make_up_days = [anchors_on(feb(6), "jo")]
  given.students.insert(0, buyer("di", ["intro"]))
  expect outline(given) == ["lost", to_feb]

  given.students[0] = buyer("di", ["intro", "wall-mar"])
  expect outline(given) == ["made up on 2027-02-06, rescued", to_mar]
  given.make_up_days.push(anchors_on(feb(20)))
  expect outline(given) == ["made up on 2027-02-20, rescued", to_feb]
}

test "a student's own make-up day moves for a transfer, unless it's promised or that loses a trip" {
  var given = series_school([buyer("ann", ["intro", "wall-mar", "ridge-jan"])])
  step = each(0..3)
  given.make_up_days = [anchors_on(feb(13)), anchors_on(if step == 1 { mar(7) } else { feb(20) })]
  if step == 2 { given = recorded(given) }
  cancel(edit given, "ridge-jan")
  expect outline(given)[0] == match step {
    0 => "made up on 2027-02-20, rescued, {to_ridge}"
    1 => "made up on 2027-02-13, rescued, lost"
    else => "made up on 2027-02-13, unchanged, lost"
  }
}

// Moves on to the day after `date`. Ann came to any make-up day, but not to her last booking.
fn miss_trip(edit given: Season, date: Date) {
  given.as_of = date.plus_days(1) else panic("the date is in 2027")
  edit bookings = given.students[0].bookings
  for edit promise in bookings[0].promises { promise.attended = true }
  bookings[bookings.size - 1].attendance.push(Attendance { date, absent: "no-show" })
}

test "a recorded transfer is a booking of the new running, which goes ahead" {
  second = recorded(too_late())
  expect second.students[0].bookings[1] == Booking {
    course: "wall-feb",
    paid_cents: 55_000,
    findings: [Finding { date: feb(6), cause: :cancellation("thaw") }],
    transferred_from: "wall-jan",
  }

  expect outline(second) == ["{made_up}, unchanged"] and recorded(second) == second
}

test "listing the date of a recorded transfer as away doesn't decline it" {
  var second = recorded(too_late())
  second.students[0].away.push(feb(6))
  expect outline(second) == ["{made_up}, unchanged"]
}

test "a recorded transfer holds its new place, and frees its old one" {
  var second = recorded(too_late())
  for id in ["cy", "bo"] {
    second.students.insert(0, buyer(id, ["wall-jan"], has: ["anchors"]))
  }

  expect outline(second) == ["unchanged", "unchanged", "{made_up}, unchanged"]
  cancel(edit second, "wall-jan")
  expect outline(second) == [to_feb, to_mar, "{made_up}, unchanged"]
}

test "missing a trip that was moved for a thaw has no penalty, however often it moves" {
  var second = recorded(too_late())
  miss_trip(edit second, feb(6))
  expect outline(second) == ["{made_up}, {to_mar}"] and student_totals(second) == [cash(0)]
  expect settle(second).programs[0].bookings[1].days[0].cause()?.name() == "thaw"

  var third = recorded(second)
  miss_trip(edit third, mar(6))
  expect student_totals(third) == [cash(55_000)] and student_totals(recorded(third)) == [cash(0)]

  second.students[0].away.push(mar(6))
  expect student_totals(second) == [cash(55_000)]
}

test "a transferred trip can be endangered, and then repaid, rescued or transferred again" {
  var second = recorded(too_late())
  second.make_up_days[0].cancelled = "thaw"
  expect student_totals(second) == [cash(76_000)]
  second.make_up_days.push(anchors_on(feb(20)))
  expect outline(second) == ["made up on 2027-02-20, {to_mar}"]
    and student_totals(second) == [cash(0)]
  second.make_up_days.push(anchors_on(feb(5)))
  expect outline(second) == ["made up on 2027-02-05, rescued"]
}

fn recorded_after_illness() -> Season {
  var first = series_school([buyer("ann", ["wall-jan"], has: ["anchors"])])
  first.students[0].bookings[0].attendance = [absent(23, "ill")]
  recorded(first)
}

test "an absence isn't carried over as a cause" {
  var second = recorded_after_illness()
  miss_trip(edit second, feb(6))
  expect outline(second) == ["lost"]
    and student_totals(second) == [Repayment { penalty_cents: 55_000 }]
}

test "a date of absence still isn't offered once its trip has moved" {
  var second = recorded_after_illness()
  second.students[0].bookings += buyer("ann", ["intro"]).bookings
  second.students[0].has = []
  second.make_up_days.push(anchors_on(jan(23)))
  expect outline(second) == ["rescued, {made_up}"]
}

test "each day carries only its own cancellation" {
  var first = thawed("ridge-jan")
  first.courses[4].days[1].cancelled = none
  first.students[0].bookings[0].attendance = [absent(27, "ill")]
  expect outline(first) == [to_ridge]

  var second = recorded(first)
  (missed, climbed, total) = each(
    (13, 14, Repayment { credit_cents: 30_000 }),
    (14, 13, Repayment { penalty_cents: 30_000 }),
  )
  miss_trip(edit second, feb(missed))
  second.students[0].bookings[0].attendance.push(Attendance { date: feb(climbed), attended: true })
  expect student_totals(second) == [total]
}

test "the new running's own cancellation decides whether the trip moves again" {
  var second = recorded(thawed("wall-jan"))
  cancel(edit second, "wall-feb", "road")
  expect student_totals(second) == [cash(55_000)]
  second.cancellation_policies[1].offers_transfer = true
  expect recorded(second).students[0].bookings[0].findings
    == ["thaw", "road"].map(cause => Finding { date: mar(6), cause: :cancellation(cause) })
}

test "only a transferred day's cancellation can be on record before the day is settled" {
  var second = recorded(thawed("wall-jan"))
  edit booking = second.students[0].bookings[0]
  match each(0..3) {
    0 => booking.transferred_from = none
    1 => booking.findings[0].cause = :absence("ill")
    else => second.courses[2].days[0].date = feb(7)
  }

  expect settle(second) fails Invalid {
    place: "student ann, course wall-feb",
    flaw: :unknown("settled day 2027-02-06"),
  }
}

test "a booking can't have been transferred from a course that isn't there" {
  var given = too_late()
  given.students[0].bookings[1].transferred_from = "nope"
  expect settle(given) fails Invalid {
    place: "student ann, course wall-jan",
    flaw: :unknown("course nope"),
  }
}

test "a recorded season is refused if any one mention of an id is misspelled" {
  var first = too_late()
  first.students.push(buyer("bo", ["ridge-jan"], has: ["anchors"]))
  first.students[1].bookings[0].attendance = [absent(27, "ill")]
  season = recorded(first)
  ids = season.modules.map(module => module.id)
    + season.guides.map(guide => guide.id)
    + season.courses.map(course => course.id)
    + ["thaw", "ill"]

  parts = json.encode(season).split('"').map(part => "{part}")
  for at, part in parts {
    if not ids.has(part) or parts[at - 2] == "id" { continue }
    var misspelled = copy parts
    misspelled[at] = "nope"
    expect settle(json.decode<Season>(misspelled.join(`"`))) fails Invalid { flaw: :unknown(_), .. }
  }
}
