// These tests run the real main on a simulated machine.
import server/scenarios {
  CommandResult, check_all_or_nothing, check_concurrent, read_file, run_command, write_file,
}

// Runs a scene on a machine whose lot has lanes A and B, of 150 and 220 ft.
fn with_lot(scene: fn()) {
  scenarios.run(main, autostart: false, settings: ["NOSETAIL_LOT=lot", "TZ=UTC"], () => {
    expect ok("add-lane a 150") == "Added lane A, of 150 ft.\n"
    _ = ok("add-lane B 220")
    scene()
  })
}

// Runs a command that has to succeed, and returns what it printed.
fn ok(arguments: Str) -> Text {
  outcome = run_command(arguments)
  expect (outcome.exit_code, outcome.stderr) == (0, "")
  outcome.stdout
}

fn failure(exit_code: Int, message: Str) -> CommandResult {
  CommandResult { exit_code, stderr: "nosetail: {message}\n" }
}

test "lanes are added, listed and removed" with scenarios {
  with_lot(() => {
    expect run_command("add-lane A 90") == failure(1, "there's already a lane A")
    expect ok("remove-lane B") == "Removed lane B.\n"
    expect run_command("remove-lane B") == failure(1, "there's no lane B")
    _ = ok("add-lane 10 80") + ok("add-lane 2 90")
    expect ok("show")
      == "Lane 2: 90 of 90 ft free\nLane A: 150 of 150 ft free\nLane 10: 80 of 80 ft free\n"
  })
}

test "a wrong command line is refused" with scenarios {
  with_lot(() => {
    expect run_command(each("", "add-lane C 0", "add-lane ../C 90", "add-lane C")).exit_code == 2
  })
}

test "the lot's folder has to be named, and has to exist" with scenarios {
  scenarios.run(main, autostart: false, () => {
    expect run_command("show") == failure(2, "name the lot's folder, by --lot or NOSETAIL_LOT")
    expect run_command("--lot typo show") == failure(3, "\"typo/\": no such file or folder")
  })
}

test "a damaged lane file stops every command, and is left alone" with scenarios {
  with_lot(() => {
    truck = `{"name":"X","length":151,"departs":"2027-01-09T06:00:00Z"}`
    contents =
      each("", `{"name":"B","length":150}`, `{"name":"A","length":150,"parked":[` + truck + "]}")
    write_file("lot/A.lane", contents)
    outcome = run_command(each("show", "add-lane A 150"))
    expect outcome.exit_code == 3 and outcome.stderr.starts_with("nosetail: A.lane is damaged: ")
    expect read_file("lot/A.lane") == contents
  })
}

table Action  | arguments: Str {
  add_lane    | "add-lane C 90"
  remove_lane | "remove-lane B"
  show        | "show"
}

test "two gates at once act as if they took turns" with scenarios {
  first = each(Action.all)
  second = each(Action.all)

  // If one is paused for longer than the other will wait, the other gives up and is run again.
  with_lot(() => check_concurrent(first.arguments, second.arguments, reads: ["show"], busy: [
    "still locked",
  ]))
}

test "whatever fails, a command does all of its work or none" with scenarios {
  action = each(Action.all)
  with_lot(() => check_all_or_nothing(action.arguments, reads: ["show"]))
}
