// Tests of the command line, and the helpers by which those in end_to_end/ run the real main on a
// simulated machine.
import time
import server/scenarios { CommandResult, move_clock, read_file, run_command }

// Runs a scene on a machine whose NOSETAIL_LOT is lot/, which has no lanes yet.
pub fn with_machine(scene: fn()) {
  scenarios.run(main, autostart: false, settings: ["NOSETAIL_LOT=lot", "TZ=UTC"], scene)
}

// Runs a scene on a machine whose lot has lanes A and B, of 150 and 220 ft, at 21:00.
pub fn with_lot(scene: fn()) {
  with_machine(() => {
    evening = time.parse("2027-01-08T21:00:01Z") else panic("that's a time")
    move_clock(evening - Clock.now())
    expect ok("add-lane a 150") == "Added lane A, of 150 ft.\n"
    _ = ok("add-lane B 220")
    scene()
  })
}

// Runs a command that has to succeed, and returns what it printed.
pub fn ok(arguments: Str) -> Text {
  outcome = run_command(arguments)
  expect (outcome.exit_code, outcome.stderr) == (0, "")
  outcome.stdout
}

pub fn failure(exit_code: Int, message: Str) -> CommandResult {
  CommandResult { exit_code, stderr: "nosetail: {message}\n" }
}

// Runs a command that has to fail with this message, and leave the lane files as they were.
pub fn expect_failure(arguments: Str, exit_code: Int, message: Str) {
  files = ["lot/A.lane", "lot/B.lane", "lot/pending.json"]
  before = files.map(file => read_file(file))
  expect run_command(arguments) == failure(exit_code, message)
  expect files.map(file => read_file(file)) == before
}

pub const has_expired = "Its hold has expired. Use `hold` for a new one.\n"

test "lanes are added, listed and removed" with scenarios {
  with_lot(() => {
    expect run_command("add-lane A 90") == failure(1, "there's already a lane A")
    expect ok("remove-lane B") == "Removed lane B.\n"
    expect run_command("remove-lane B") == failure(1, "there's no lane B")
    _ = ok("add-lane 10 80") + ok("add-lane 2 90")
    expect ok("show")
      == "Lane 2: 90 of 90 ft free\nLane A: 150 of 150 ft free\nLane 10: 80 of 80 ft free\n"
  })
}

test "a lot with no lanes says so, and takes no trucks" with scenarios {
  with_lot(() => {
    _ = ok("remove-lane A") + ok("remove-lane B")
    expect ok("show") == "There are no lanes yet.\n"
    expect run_command("hold X 70 06:00") == failure(1, "no lane has 70 ft free for X")
    expect run_command(each("pull-up A", "park X A", "found X A"))
      == failure(1, "there's no lane A")
  })
}

test "a wrong command line is refused" with scenarios {
  with_lot(() => {
    expect run_command(each("", "add-lane C 0", "add-lane ../C 90", "add-lane C")).exit_code == 2
  })
}

test "the help lists the commands" with scenarios {
  with_lot(() => {
    expect ok("--help").contains(each("hold TRUCK FEET DEPARTURE", "found TRUCK LANE"))
    expect ok("hold --help").contains(each("--make-room", "--lane LANE"))
    expect ok("replan --help").contains("when its live hold expires")
  })
}

test "the lot's folder has to be named, and has to exist" with scenarios {
  scenarios.run(main, autostart: false, () => {
    expect run_command("show") == failure(2, "name the lot's folder, by --lot or NOSETAIL_LOT")
    expect run_command("--lot typo show") == failure(3, "\"typo/\": no such file or folder")
  })
}

test "--lot names the folder, even if NOSETAIL_LOT names another" with scenarios {
  with_lot(() => {
    _ = ok("--lot annex add-lane C 90") + ok("--lot annex found X C --feet 70 --leaves 06:00")
    expect ok("--lot annex show")
      == "Lane C: 20 of 90 ft free\n  X  70 ft  leaves 2027-01-09 06:00 UTC  parked\n"
    expect ok(each("show", "--lot lot show"))
      == "Lane A: 150 of 150 ft free\nLane B: 220 of 220 ft free\n"
  })
}

test "an offset that takes a time past the year 9999 is refused, wherever it's typed"
    with scenarios {
  with_lot(() => {
    _ = ok("hold X 70 06:00")
    command = each(
      "hold Q 70",
      "hold Q 70 06:00 --until",
      "found Q A --feet 70 --leaves",
      "replan X",
      "replan X 06:00 --until",
      "reroute X --until",
    )
    expect_failure("{command} 9999-12-31T23:59-12:00", 2, "that time is after the year 9999")
  })
}
