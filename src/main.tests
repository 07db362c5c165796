// These tests run the real main on a simulated machine.
import server/scenarios { CommandResult, run_command }
import ./samples { school_with }
import ./settlement { Settlement }

fn with_tool(scene: fn()) {
  scenarios.run(
    main,
    autostart: false,
    files: [("school.json", json.encode(school_with(["ann"])))],
    scene,
  )
}

fn refused(message: Str) -> CommandResult {
  CommandResult { exit_code: 1, stderr: "climbing-days: {message}\n" }
}

test "the settlement is printed as JSON" with scenarios {
  with_tool(() => {
    printed = json.decode_strict<Settlement>(run_command("school.json").stdout)
    expect printed == climbing_days.settle(school_with(["ann"]))
  })
}

test "a season that can't be settled exits with 1" with scenarios {
  with_tool(() => {
    expect run_command("", input: `{"as_of": "2027-01-10", "courses": [{"id": "a", "days": []}]}`)
      == refused("course a: it has no days")
    expect run_command("", input: `{"as_of": "2027-01-10", "corses": []}`)
      == refused("line 1: corses isn't allowed here. Did you mean courses?")
  })
}

test "a file that can't be read exits with 2" with scenarios {
  with_tool(() => {
    expect run_command("x")
      == CommandResult { exit_code: 2, stderr: "climbing-days: \"x\": no such file or folder\n" }
  })
}
