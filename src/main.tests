// Tests of the command line, and the helpers by which those in end_to_end/ run the real main on a
// simulated machine.
import time
import server/scenarios { CommandResult, move_clock, read_file, run_command }
import ./end_to_end/lane_files { overdue_truck, truck, write_lane }

// Runs a scene on a machine whose NOSETAIL_LOT is lot/, which has no lanes yet.
pub fn with_machine(scene: fn()) {
  scenarios.run(main, autostart: false, settings: ["NOSETAIL_LOT=lot", "TZ=UTC"], scene)
}

// Runs a scene on a machine whose lot has lanes A and B, of 150 and 220 ft, at 21:00.
pub fn with_lot(scene: fn()) {
  with_machine(() => {
    evening = time.parse("2027-01-08T21:00:01Z") else panic("that's a time")
    move_clock(evening - Clock.now())
    expect ok("add-lane a 150") == "Added lane A, of 150 ft.\n"
    _ = ok("add-lane B 220")
    scene()
  })
}

// Runs a command that has to succeed, and returns what it printed.
pub fn ok(arguments: Str) -> Text {
  outcome = run_command(arguments)
  expect (outcome.exit_code, outcome.stderr) == (0, "")
  outcome.stdout
}

pub fn failure(exit_code: Int, message: Str) -> CommandResult {
  CommandResult { exit_code, stderr: "nosetail: {message}\n" }
}

// Runs a command that has to fail with this message, and leave the lane files as they were.
pub fn expect_failure(arguments: Str, exit_code: Int, message: Str) {
  files = ["lot/A.lane", "lot/B.lane", "lot/pending.json"]
  before = files.map(file => read_file(file))
  expect run_command(arguments) == failure(exit_code, message)
  expect files.map(file => read_file(file)) == before
}

pub const has_expired = "Its hold has expired. Use `hold` for a new one.\n"

test "lanes are added, listed and removed" with scenarios {
  with_lot(() => {
    expect run_command("add-lane A 90") == failure(1, "there's already a lane A")
    expect ok("remove-lane B") == "Removed lane B.\n"
    expect run_command("remove-lane B") == failure(1, "there's no lane B")
    _ = ok("add-lane 10 80") + ok("add-lane 2 90")
    expect ok("show")
      == "Lane 2: 90 of 90 ft free\nLane A: 150 of 150 ft free\nLane 10: 80 of 80 ft free\n"
  })
}

test "a lot with no lanes says so, and takes no trucks" with scenarios {
  with_lot(() => {
    _ = ok("remove-lane A") + ok("remove-lane B")
    expect ok("show") == "There are no lanes yet.\n"
    expect run_command("hold X 70 06:00") == failure(1, "no lane has 70 ft free for X")
    expect run_command(each("pull-up A", "park X A", "found X A"))
      == failure(1, "there's no lane A")
  })
}

test "a wrong command line is refused" with scenarios {
  with_lot(() => {
    expect run_command(each("", "add-lane C 0", "add-lane ../C 90", "add-lane C")).exit_code == 2
  })
}

test "the help lists the commands" with scenarios {
  with_lot(() => {
    expect ok("--help").contains(each("hold TRUCK FEET DEPARTURE", "found TRUCK LANE"))
    expect ok("hold --help").contains(each("--make-room", "--lane LANE"))
    expect ok("replan --help").contains("when its live hold expires")
  })
}

test "the lot's folder has to be named, and has to exist" with scenarios {
  scenarios.run(main, autostart: false, () => {
    expect run_command("show") == failure(2, "name the lot's folder, by --lot or NOSETAIL_LOT")
    expect run_command("--lot typo show") == failure(3, "\"typo/\": no such file or folder")
  })
}

test "--lot names the folder, even if NOSETAIL_LOT names another" with scenarios {
  with_lot(() => {
    _ = ok("--lot annex add-lane C 90") + ok("--lot annex found X C --feet 70 --leaves 06:00")
    expect ok("--lot annex show")
      == "Lane C: 20 of 90 ft free\n  X  70 ft  leaves 2027-01-09 06:00 UTC  parked\n"
    expect ok(each("show", "--lot lot show"))
      == "Lane A: 150 of 150 ft free\nLane B: 220 of 220 ft free\n"
  })
}

test "a truck is held, and then parked" with scenarios {
  with_lot(() => {
    expect ok("hold ab-123 70 06:30") == """
      Send AB123 to lane A. It leaves 2027-01-09 06:30 UTC.
      The place is held until 2027-01-08 21:15 UTC.

      """
    expect ok("park AB123 a") == "AB123 is parked in lane A.\n"
    _ = ok("hold C4 8 10h --until 5m")
    expect ok("show") == """
      Lane A: 72 of 150 ft free
        AB123  70 ft  leaves 2027-01-09 06:30 UTC  parked
        C4      8 ft  leaves 2027-01-09 07:00 UTC  held until 2027-01-08 21:05 UTC
      Lane B: 220 of 220 ft free

      """
  })
}

test "what can't be held or parked is refused" with scenarios {
  with_lot(() => {
    _ = ok("hold X 70 06:00")
    expect run_command("hold X 70 06:00") == failure(1, "X already has a hold in lane A")
    expect run_command("hold Y 221 06:00") == failure(1, "no lane has 221 ft free for Y")
    expect run_command("hold Y 70 2027-01-08T20:00") == failure(2, "that departure is in the past")
    expect run_command("hold Y 70 06:00 --until 9000y")
      == failure(2, "that time is after the year 9999")
    expect run_command("hold Y 70 06:00 --until 0s")
      == failure(2, "the hold would already have expired")
    expect run_command("park X B") == failure(
      1,
      "X's hold is in lane A, so it has to park there. "
        + "If it's standing in lane B, use `found X B`",
    )
    expect run_command("remove-lane A")
      == failure(1, "lane A has trucks in it or on their way to it")
    _ = ok("park X A")
    expect run_command(each("park X A", "hold X 70 06:00"))
      == failure(1, "X is already parked in lane A")
    expect run_command("park X B")
      == failure(1, "X is already parked in lane A. If it's standing in lane B, use `found X B`")
  })
}

test "an offset that takes a time past the year 9999 is refused, wherever it's typed"
    with scenarios {
  with_lot(() => {
    _ = ok("hold X 70 06:00")
    command = each(
      "hold Q 70",
      "hold Q 70 06:00 --until",
      "found Q A --feet 70 --leaves",
      "replan X",
      "replan X 06:00 --until",
      "reroute X --until",
    )
    expect_failure("{command} 9999-12-31T23:59-12:00", 2, "that time is after the year 9999")
  })
}

test "a late driver can park only if the place is still free" with scenarios {
  with_lot(() => {
    _ = ok("hold LOSES 150 06:00") + ok("hold KEEPS 220 06:00")
    expect run_command("hold NEXT 150 06:00").exit_code == 1
    move_clock(16m)
    expect ok("show").count("hold expired 2027-01-08 21:15 UTC") == 2
    expect ok("hold NEXT 150 06:00").starts_with("Send NEXT to lane A.")

    // Setting the clock back doesn't revive the hold.
    move_clock(each(0s, -16m))
    no_hold = "LOSES has no hold. If one expired, its place has gone, so it needs a new one"
    advice = "If it's standing in lane A, use `found LOSES A` with --feet and --leaves"
    expect run_command("park LOSES A") == failure(1, "{no_hold}. {advice}")
    expect run_command("cancel LOSES") == failure(1, no_hold)
    expect ok("park KEEPS B") == "KEEPS is parked in lane B.\n"
  })
}

test "trucks that arrive out of order, or have no suitable lane, lead to wake calls"
    with scenarios {
  with_lot(() => {
    _ = ok("hold EARLY 70 05:00") + ok("hold LATER 70 06:00")
    expect ok("wake") == "Nobody needs to be woken.\n"
    expect ok("park LATER A")
      .contains("By 2027-01-09 05:00 UTC, in lane A, wake LATER to let out EARLY (on its way).\n")
    _ = ok("park EARLY A") + ok("hold LONG 100 09:00") + ok("park LONG B")
    expect ok("hold SHORT 100 04:00")
      .contains("in lane B, wake LONG to let out SHORT (on its way).")
    _ = ok("park SHORT B")
    expect ok("wake") == """
      By 2027-01-09 04:00 UTC, in lane B, wake LONG to let out SHORT.
      By 2027-01-09 05:00 UTC, in lane A, wake LATER to let out EARLY.

      """
  })
}

test "a new hold replaces an expired one, in the same lane or another" with scenarios {
  with_lot(() => {
    _ = ok("hold LATE 70 06:00")
    move_clock(16m)
    expect ok("hold LATE 70 06:00").starts_with("Send LATE to lane A.")
    move_clock(16m)
    expect ok("hold LATE 200 06:00").starts_with("Send LATE to lane B.")
    expect ok("show").count("LATE") == 1
    expect run_command("park LATE A").exit_code == 1
  })
}

test "a canceled hold frees its room" with scenarios {
  with_lot(() => {
    _ = ok("hold X 220 05:00")
    expect run_command("leave X") == failure(1, "X isn't parked here")
    expect ok("cancel X") == "X no longer has a hold in lane B.\n"
    expect run_command(each("cancel X", "park X B")).exit_code == 1
    _ = ok("hold Y 220 05:00") + ok("park Y B")
    expect run_command("cancel Y") == failure(1, "Y is already parked in lane B")
  })
}

test "trucks leave from the front, or after those ahead are woken" with scenarios {
  with_lot(() => {
    for name in ["W", "X", "Y", "Z"] { _ = ok("hold {name} 35 05:00") + ok("park {name} A") }
    expect run_command("leave Y")
      == failure(1, "Y isn't at the front. Wake W, X, and add --woken once it's out")
    expect ok("leave Y --woken") == "Y has left lane A.\n"
    _ = ok("leave W")
    expect ok("show")
      .starts_with("Lane A: 10 of 150 ft free, and 70 ft more if its drivers pull up\n")
    expect ok("pull-up A") == "Lane A: 80 of 150 ft free\n"
  })
}

test "a truck gets the lane that wastes least, and another when it has to leave earlier"
    with scenarios {
  with_lot(() => {
    write_lane("A", 220, [truck("P", 70, 9)])
    write_lane("B", 150, [truck("Q", 70, 5)])
    write_lane("C", 140, [truck("R", 70, 11)])
    write_lane("D", 300)
    expect ok("hold X 70 2099-01-09T10:00Z --until 2099-01-08T22:00Z") == """
      Send X to lane B. It leaves 2099-01-09 10:00 UTC.
      The place is held until 2099-01-08 22:00 UTC.

      """
    expect ok("replan X 2099-01-09T04:00Z --until 2099-01-08T22:00Z") == """
      X has to change lanes.
      Send X to lane D. It leaves 2099-01-09 04:00 UTC.
      The place is held until 2099-01-08 22:00 UTC.

      """
    expect ok("park X D") == "X is parked in lane D.\n"
  })
}

test "the earliest wake call is first, and a truck that's let out strands its room" with scenarios {
  with_lot(() => {
    write_lane("A", 220, [truck("P", 70, 9), truck("Q", 70, 7), truck("R", 70, 10)])
    write_lane("B", 150, [overdue_truck("S", 70, 6), truck("T", 70, 5)])
    expect ok("wake") == """
      By 2099-01-09 05:00 UTC, in lane B, wake S (due out) to let out T.
      By 2099-01-09 07:00 UTC, in lane A, wake P to let out Q.

      """
    expect_failure("leave Q", 1, "Q isn't at the front. Wake P, and add --woken once it's out")
    expect ok("leave Q --woken") == "Q has left lane A.\n"
    expect ok("show") == """
      Lane A: 10 of 220 ft free, and 70 ft more if its drivers pull up
        P  70 ft  leaves 2099-01-09 09:00 UTC  parked
        R  70 ft  leaves 2099-01-09 10:00 UTC  parked
      Lane B: 10 of 150 ft free
        S  70 ft  leaves 2026-01-09 06:00 UTC  parked
        T  70 ft  leaves 2099-01-09 05:00 UTC  parked

      """
  })
}
