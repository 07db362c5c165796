import ./roster { Roster }
import ./samples { absent, attended, day, jan, school_with }
import ./season { Season }

// Describes each of Ann's days after a change: its cause, and then what she lacks for it.
fn traced(change: fn(edit Season)) -> List<Text> {
  var changed = school_with(["ann"])
  change(edit changed)
  trace_risks(Roster.of(changed).climbers[0]).map(found => {
    risk = found else return "ok"
    ([risk.cause.name()] + risk.gaps.map(gap => gap.module)).join(" ")
  })
}

test "a cancelled module endangers the bookings that depend on it, however far away" {
  expect traced(_ => {}) == ["ok", "thaw", "thaw anchors", "thaw leading", "thaw leading"]
}

test "bookings are traced by date, whatever order they're listed in" {
  expect traced(s => s.students[0].bookings.reverse())
    == ["thaw leading", "thaw leading", "thaw anchors", "ok", "thaw"]
}

test "a student who already has the module isn't endangered" {
  expect traced(s => s.students[0].has = ["anchors"]) == ["ok", "thaw", "ok", "ok", "ok"]
}

test "a module counts only from the next day" {
  expect traced(s => {
    s.students[0].has = ["anchors"]
    s.as_of = jan(20)
    s.students[0].bookings[1].attendance = [attended(20)]
    s.courses[2].days = [day(20), day(21)]
    s.students[0].bookings[2].attendance = [absent(20, "ill")]
  }) == ["ok", "thaw", "ok", "not booked leading", "not booked leading"]
}

test "a trip's prerequisites are due on the first of its days that runs" {
  first_day_runs = each(true, false)
  expect traced(s => {
    s.students[0].has = ["anchors"]
    s.courses[2].days = [day(19, cancelled: if first_day_runs { none } else { "road" }), day(21)]
  })[4] == if first_day_runs { "not booked leading" } else { "ok" }
}

test "the student's own absence is passed on too" {
  expect traced(s => {
    s.courses[0].days[1].cancelled = none
    s.students[0].bookings[0].attendance.push(absent(10, "ill"))
  }) == ["ok", "ill", "ill anchors", "ill leading", "ill leading"]
}

test "the school's cancellation outweighs an absence" {
  expect traced(s => {
    s.students[0].bookings[0].attendance = [absent(9, "no-show")]
    s.students[0].bookings[1].attendance = [absent(20, "no-show")]
  }) == ["no-show", "thaw movement", "thaw anchors", "thaw leading", "thaw leading"]
}

test "of two absences, the one with the smaller penalty applies" {
  (first, second) = each(("ill", "no-show"), ("no-show", "ill"))
  expect traced(s => {
    s.courses[0].days[1].cancelled = none
    s.students[0].bookings[0].attendance = [absent(9, first), absent(10, second)]
  })[3] == "ill leading"
}
