// These tests run the real main on a simulated machine.
import server/scenarios { CommandResult, run_command }
import ./samples { buyer, school_with, series_school }
import ./settlement { Settlement }

fn with_tool(scene: fn()) {
  scenarios.run(
    main,
    autostart: false,
    files: [("school.json", json.encode(school_with(["ann"])))],
    scene,
  )
}

fn refused(message: Str) -> CommandResult {
  CommandResult { exit_code: 1, stderr: "climbing-days: {message}\n" }
}

test "the settlement is printed as JSON" with scenarios {
  with_tool(() => {
    printed = json.decode_strict<Settlement>(run_command("school.json --print json").stdout)
    expect printed == climbing_days.settle(school_with(["ann"]))
  })
}

test "the season that's printed has nothing left to repay" with scenarios {
  with_tool(() => {
    expect run_command("school.json").stdout.ends_with("In all: cash $1,200.00, credit $200.00\n")
    next = run_command("school.json --print season").stdout
    expect run_command("", input: next).stdout.ends_with("In all: cash $0.00, credit $0.00\n")
  })
}

test "a negative payment, or a penalty for a cancellation, can't be read" with scenarios {
  valid = json.encode(school_with(["ann"]))
  with_tool(() => {
    expect run_command("", input: valid.replace("40000", "-1"))
      == refused(`"students[0].bookings[0].paid_cents": must be at least 0`)
    policy = `{"penalty_percent": 5, "cause": "thaw", "offers_make_up": true, "repay_in": "cash"}`
    expect run_command("", input: `{"cancellation_policies": [` + policy + "]\}")
      == refused(`"cancellation_policies[0]": line 1: the name at column 29 isn't allowed here`)
  })
}

test "a season that can't be settled exits with 1" with scenarios {
  with_tool(() => {
    expect run_command("", input: `{"as_of": "2027-01-10", "courses": [{"id": "a", "days": []}]}`)
      == refused("course a: it has no days")
    expect run_command("", input: `{"as_of": "2027-01-10", "corses": []}`)
      == refused("line 1: corses isn't allowed here. Did you mean courses?")
  })
}

test "a file that can't be read exits with 2" with scenarios {
  with_tool(() => {
    expect run_command("x")
      == CommandResult { exit_code: 2, stderr: "climbing-days: \"x\": no such file or folder\n" }
  })
}

test "a wrong option exits with 2, and prints nothing on standard output" with scenarios {
  with_tool(() => {
    ended = run_command("school.json --print xml")
    expect ended.exit_code == 2 and ended.stdout == "" and ended.stderr.contains("--print")
  })
}

test "a season without transfers is printed with none of their fields" with scenarios {
  with_tool(() => {
    printed = run_command("school.json --print {each("json", "season")}").stdout
    expect printed.contains("offers_make_up")
    expect not printed.contains("transfer") and not printed.contains("series")
  })
}

test "a transfer is printed as JSON, and the season that's printed has the new booking"
    with scenarios {
  input = json.encode(series_school([buyer("ann", ["wall-jan", "intro"])]))
  with_tool(() => {
    printed = json.parse(run_command("--print json", input: input).stdout)
    trip = printed.at("programs").item(0).at("bookings").item(0)
    expect trip.at("status").text() == "transferred"
    outcome = trip.at("days").item(0).at("outcome")
    expect ["type", "course", "date", "guide"].map(name => outcome.at(name).text())
      == ["transferred", "wall-feb", "2027-02-06", "jo"]
    expect outcome.at("cause").at("cause").text() == "thaw"

    next = run_command("--print season", input: input).stdout
    expect run_command("", input: next).stdout.contains("  wall-feb, paid $550.00: unchanged\n")
  })
}

fn input_with_minimum() -> Text {
  var given = school_with(["ann"])
  given.courses[2].minimum_penalty_cents = 15_001
  json.encode(given)
}

test "the season that's printed keeps each minimum, and adds none" with scenarios {
  with_tool(() => {
    next = run_command("--print season", input: input_with_minimum()).stdout
    expect json.decode_strict<Season>(next).courses.map(course => course.minimum_penalty_cents)
      == [none, none, 15_001]
    printed = run_command("school.json --print {each("json", "season")}").stdout
    expect printed.contains("intro") and not printed.contains("minimum")
  })
}

test "a negative minimum is refused by name" with scenarios {
  with_tool(() => {
    expect run_command("", input: input_with_minimum().replace("15001", "-1"))
      == refused(`"courses[2].minimum_penalty_cents": must be at least 0`)
  })
}
