import ./samples { day, make_up, school }

// Returns the message with which the school is refused after a change, or "" if it isn't.
fn refusal(change: fn(edit Season)) -> Text {
  var changed = school()
  change(edit changed)
  _ = Catalog.of(changed) catch e { return "{e}" }
  ""
}

test "a sound school is accepted" {
  expect refusal(_ => {}) == ""
}

test "an id can be used only once" {
  expect refusal(s => s.modules.push(s.modules[0])) == "season: module movement is listed twice"
  expect refusal(s => s.guides.push(s.guides[0])) == "season: guide mara is listed twice"
  expect refusal(s => s.courses.push(s.courses[0])) == "season: course intro is listed twice"
  expect refusal(s => s.cancellation_policies[1].cause = "thaw")
    == "season: cancellation policy thaw is listed twice"
  expect refusal(s => s.absence_policies[1].cause = "ill")
    == "season: absence policy ill is listed twice"
  expect refusal(s => s.make_up_days = [make_up("anchors", 15), make_up("anchors", 15)])
    == "season: make-up day anchors-15 is listed twice"
}

test "every id has to name something" {
  expect refusal(s => s.modules[0].requires = ["x"]) == "module movement: there's no module x"
  expect refusal(s => s.courses[1].requires = ["x"]) == "course lead: there's no module x"
  expect refusal(s => s.courses[1].days[0].module = "x") == "course lead: there's no module x"
  expect refusal(s => s.courses[1].days[0].guide = "x") == "course lead: there's no guide x"
  expect refusal(s => s.courses[1].days[0].cancelled = "ill")
    == "course lead: there's no cancellation policy ill"
  expect refusal(s => s.make_up_days = [make_up("x", 15)])
    == "make-up day x-15: there's no module x"
}

test "prerequisites can't form a circle" {
  expect refusal(s => s.modules[3].requires = ["rescue"])
    == "season: prerequisites form a circle: rescue"
  expect refusal(s => s.modules[0].requires = ["leading"])
    == "season: prerequisites form a circle: movement, leading, anchors"
}

test "a course has days, in order, and teaches a module once" {
  expect refusal(s => s.courses[1].days = []) == "course lead: it has no days"
  expect refusal(s => s.courses[1].days.push(day(each(19, 20))))
    == "course lead: each day has to be later than the one before"
  expect refusal(s => s.courses[1].days.push(day(21, "leading")))
    == "course lead: module leading is listed twice"
}

test "a guide runs one make-up day on a date" {
  days = [make_up("anchors", 15), make_up("rescue", 15)]
  expect refusal(s => s.make_up_days = [days[0], days[1]])
    == "make-up day rescue-15: its guide has another make-up day on that date"
  expect refusal(s => s.make_up_days = [MakeUpDay { ..days[0], cancelled: "thaw" }, days[1]]) == ""
}

test "only a trip can have a series" {
  expect refusal(s => s.courses[2].series = "wall") == ""
  expect refusal(s => {
    s.courses[1].series = "wall"
    if each(false, true) { s.courses[1].days.insert(0, day(19)) }
  }) == "course lead: it teaches a module, so it can't have a series"
}
