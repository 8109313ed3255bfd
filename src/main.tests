// Tests of the command line, and the helpers by which those in end_to_end/ run the real main on a
// simulated machine.
import time
import server/scenarios { CommandResult, move_clock, read_file, run_command }
import ./end_to_end/lane_files { held, overdue_truck, truck, waiting, write_lane }

// Runs a scene on a machine whose NOSETAIL_LOT is lot/, which has no lanes yet.
pub fn with_machine(scene: fn()) {
  scenarios.run(main, autostart: false, settings: ["NOSETAIL_LOT=lot", "TZ=UTC"], scene)
}

// Runs a scene on a machine whose lot has lanes A and B, of 150 and 220 ft, at 21:00.
pub fn with_lot(scene: fn()) {
  with_machine(() => {
    evening = time.parse("2027-01-08T21:00:01Z") else panic("that's a time")
    move_clock(evening - Clock.now())
    expect ok("add-lane a 150") == "Added lane A, of 150 ft.\n"
    _ = ok("add-lane B 220")
    scene()
  })
}

// Runs a command that has to succeed, and returns what it printed.
pub fn ok(arguments: Str) -> Text {
  outcome = run_command(arguments)
  expect (outcome.exit_code, outcome.stderr) == (0, "")
  outcome.stdout
}

pub fn failure(exit_code: Int, message: Str) -> CommandResult {
  CommandResult { exit_code, stderr: "nosetail: {message}\n" }
}

// Runs a command that has to fail with this message, and leave the lane files as they were.
pub fn expect_failure(arguments: Str, exit_code: Int, message: Str) {
  files = ["lot/A.lane", "lot/B.lane", "lot/pending.json"]
  before = files.map(file => read_file(file))
  expect run_command(arguments) == failure(exit_code, message)
  expect files.map(file => read_file(file)) == before
}

pub const has_expired = "Its hold has expired. Use `hold` for a new one.\n"

test "lanes are added, listed and removed" with scenarios {
  with_lot(() => {
    expect run_command("add-lane A 90") == failure(1, "there's already a lane A")
    expect ok("remove-lane B") == "Removed lane B.\n"
    expect run_command("remove-lane B") == failure(1, "there's no lane B")
    _ = ok("add-lane 10 80") + ok("add-lane 2 90")
    expect ok("show")
      == "Lane 2: 90 of 90 ft free\nLane A: 150 of 150 ft free\nLane 10: 80 of 80 ft free\n"
  })
}

test "a lot with no lanes says so, and takes no trucks" with scenarios {
  with_lot(() => {
    _ = ok("remove-lane A") + ok("remove-lane B")
    expect ok("show") == "There are no lanes yet.\n"
    expect run_command("hold X 70 06:00") == failure(1, "no lane has 70 ft free for X")
    expect run_command(each("pull-up A", "park X A", "found X A"))
      == failure(1, "there's no lane A")
  })
}

test "a wrong command line is refused" with scenarios {
  with_lot(() => {
    expect run_command(each("", "add-lane C 0", "add-lane ../C 90", "add-lane C")).exit_code == 2
  })
}

test "the help lists the commands" with scenarios {
  with_lot(() => {
    expect ok("--help").contains(each("hold TRUCK FEET DEPARTURE", "found TRUCK LANE"))
    expect ok("hold --help").contains(each("--make-room", "--lane LANE"))
    expect ok("replan --help").contains("when its live hold expires")
  })
}

test "the lot's folder has to be named, and has to exist" with scenarios {
  scenarios.run(main, autostart: false, () => {
    expect run_command("show") == failure(2, "name the lot's folder, by --lot or NOSETAIL_LOT")
    expect run_command("--lot typo show") == failure(3, "\"typo/\": no such file or folder")
  })
}

test "--lot names the folder, even if NOSETAIL_LOT names another" with scenarios {
  with_lot(() => {
    _ = ok("--lot annex add-lane C 90") + ok("--lot annex found X C --feet 70 --leaves 06:00")
    expect ok("--lot annex show")
      == "Lane C: 20 of 90 ft free\n  X  70 ft  leaves 2027-01-09 06:00 UTC  parked\n"
    expect ok(each("show", "--lot lot show"))
      == "Lane A: 150 of 150 ft free\nLane B: 220 of 220 ft free\n"
  })
}

test "a truck is held, and then parked" with scenarios {
  with_lot(() => {
    expect ok("hold ab-123 70 06:30") == """
      Send AB123 to lane A. It leaves 2027-01-09 06:30 UTC.
      The place is held until 2027-01-08 21:15 UTC.

      """
    expect ok("park AB123 a") == "AB123 is parked in lane A.\n"
    _ = ok("hold C4 8 10h --until 5m")
    expect ok("show") == """
      Lane A: 72 of 150 ft free
        AB123  70 ft  leaves 2027-01-09 06:30 UTC  parked
        C4      8 ft  leaves 2027-01-09 07:00 UTC  held until 2027-01-08 21:05 UTC
      Lane B: 220 of 220 ft free

      """
  })
}

test "what can't be held or parked is refused" with scenarios {
  with_lot(() => {
    _ = ok("hold X 70 06:00")
    expect run_command("hold X 70 06:00") == failure(1, "X already has a hold in lane A")
    expect run_command("hold Y 221 06:00") == failure(1, "no lane has 221 ft free for Y")
    expect run_command("hold Y 70 2027-01-08T20:00") == failure(2, "that departure is in the past")
    expect run_command("hold Y 70 06:00 --until 9000y")
      == failure(2, "that time is after the year 9999")
    expect run_command("hold Y 70 06:00 --until 0s")
      == failure(2, "the hold would already have expired")
    expect run_command("park X B") == failure(
      1,
      "X's hold is in lane A, so it has to park there. "
        + "If it's standing in lane B, use `found X B`",
    )
    expect run_command("remove-lane A")
      == failure(1, "lane A has trucks in it or on their way to it")
    _ = ok("park X A")
    expect run_command(each("park X A", "hold X 70 06:00"))
      == failure(1, "X is already parked in lane A")
    expect run_command("park X B")
      == failure(1, "X is already parked in lane A. If it's standing in lane B, use `found X B`")
  })
}

test "an offset that takes a time past the year 9999 is refused, wherever it's typed"
    with scenarios {
  with_lot(() => {
    _ = ok("hold X 70 06:00")
    command = each(
      "hold Q 70",
      "hold Q 70 06:00 --until",
      "found Q A --feet 70 --leaves",
      "replan X",
      "replan X 06:00 --until",
      "reroute X --until",
    )
    expect_failure("{command} 9999-12-31T23:59-12:00", 2, "that time is after the year 9999")
  })
}

test "a late driver can park only if the place is still free" with scenarios {
  with_lot(() => {
    _ = ok("hold LOSES 150 06:00") + ok("hold KEEPS 220 06:00")
    expect run_command("hold NEXT 150 06:00").exit_code == 1
    move_clock(16m)
    expect ok("show").count("hold expired 2027-01-08 21:15 UTC") == 2
    expect ok("hold NEXT 150 06:00").starts_with("Send NEXT to lane A.")

    // Setting the clock back doesn't revive the hold.
    move_clock(each(0s, -16m))
    no_hold = "LOSES has no hold. If one expired, its place has gone, so it needs a new one"
    advice = "If it's standing in lane A, use `found LOSES A` with --feet and --leaves"
    expect run_command("park LOSES A") == failure(1, "{no_hold}. {advice}")
    expect run_command("cancel LOSES") == failure(1, no_hold)
    expect ok("park KEEPS B") == "KEEPS is parked in lane B.\n"
  })
}

test "trucks that arrive out of order, or have no suitable lane, lead to wake calls"
    with scenarios {
  with_lot(() => {
    _ = ok("hold EARLY 70 05:00") + ok("hold LATER 70 06:00")
    expect ok("wake") == "Nobody needs to be woken.\n"
    expect ok("park LATER A")
      .contains("By 2027-01-09 05:00 UTC, in lane A, wake LATER to let out EARLY (on its way).\n")
    _ = ok("park EARLY A") + ok("hold LONG 100 09:00") + ok("park LONG B")
    expect ok("hold SHORT 100 04:00")
      .contains("in lane B, wake LONG to let out SHORT (on its way).")
    _ = ok("park SHORT B")
    expect ok("wake") == """
      By 2027-01-09 04:00 UTC, in lane B, wake LONG to let out SHORT.
      By 2027-01-09 05:00 UTC, in lane A, wake LATER to let out EARLY.

      """
  })
}

test "a new hold replaces an expired one, in the same lane or another" with scenarios {
  with_lot(() => {
    _ = ok("hold LATE 70 06:00")
    move_clock(16m)
    expect ok("hold LATE 70 06:00").starts_with("Send LATE to lane A.")
    move_clock(16m)
    expect ok("hold LATE 200 06:00").starts_with("Send LATE to lane B.")
    expect ok("show").count("LATE") == 1
    expect run_command("park LATE A").exit_code == 1
  })
}

test "a parked truck's new plan lists who must be woken" with scenarios {
  with_lot(() => {
    _ = ok("hold X 70 05:00") + ok("park X A") + ok("hold Y 70 06:00") + ok("park Y A")
    expect ok("replan X 07:00") == """
      X now leaves 2027-01-09 07:00 UTC.
      By 2027-01-09 06:00 UTC, in lane A, wake X to let out Y.

      """
    expect ok("replan Y 07:00") == "Y now leaves 2027-01-09 07:00 UTC.\n"
    expect run_command("replan Z 07:00") == failure(1, "Z isn't parked here, and has no hold")
  })
}

test "a driver whose own new plan spoils their place is sent to a suitable lane" with scenarios {
  with_lot(() => {
    _ = ok("hold X 70 05:00") + ok("hold Y 70 06:00")
    expect ok("replan Y 05:30") == "Y now leaves 2027-01-09 05:30 UTC.\n"
    expect ok("replan Y 04:00").starts_with("Y has to change lanes.\nSend Y to lane B.")
    expect ok("wake") == "Nobody needs to be woken.\n"
  })
}

test "a new plan moves nobody else, and no driver who has no suitable lane" with scenarios {
  with_lot(() => {
    _ = ok("hold X 70 05:00 --until 1h") + ok("hold Y 70 06:00")
    expect ok("replan X 07:00") == """
      X now leaves 2027-01-09 07:00 UTC.
      By 2027-01-09 06:00 UTC, in lane A, wake X (on its way) to let out Y (on its way).
      Lane B would suit Y. If you can reach the driver, use `reroute Y`.

      """
    _ = ok("hold Z 200 09:00 --until 20m")
    expect ok("replan Y 04:00") == """
      Y now leaves 2027-01-09 04:00 UTC.
      By 2027-01-09 04:00 UTC, in lane A, wake X (on its way) to let out Y (on its way).

      """
    move_clock(16m)
    expect ok("replan Y 03:00") == "Y now leaves 2027-01-09 03:00 UTC.\n" + has_expired

    // Lane B suits Y once Z's hold has expired too.
    move_clock(5m)
    expect ok("replan Y 03:00").starts_with("Y has to change lanes.\nSend Y to lane B.")
  })
}

test "a driver who phones ahead keeps the place until the time that's given" with scenarios {
  with_lot(() => {
    _ = ok("remove-lane B") + ok("hold X 150 06:00")
    expect ok("replan X 9h --until 2h")
      == "X now leaves 2027-01-09 06:00 UTC.\nThe place is held until 2027-01-08 23:00 UTC.\n"
    expect ok("replan X 07:00") == "X now leaves 2027-01-09 07:00 UTC.\n"
    move_clock(1h)
    expect_failure("hold NEXT 70 06:00", 1, "no lane has 70 ft free for NEXT")

    // An earlier time counts too.
    expect ok("replan X 07:00 --until 5m").ends_with("is held until 2027-01-08 22:05 UTC.\n")
    move_clock(6m)
    _ = ok("hold NEXT 70 06:00") + ok("park NEXT A")
    expect ok("replan NEXT 07:00 --until 2h") == "NEXT now leaves 2027-01-09 07:00 UTC.\n"
  })
}

test "a replanned hold that stays is renewed if it's live, and else said to have expired"
    with scenarios {
  with_lot(() => {
    _ = ok("remove-lane B")
    holds = [held(truck("Y", 70, 11), :expired), held(truck("X", 70, 12))]
    write_lane("A", 220, [truck("P", 70, 10)], holds)
    expect ok("replan X 2099-01-09T09:00Z --until 2099-01-08T23:30Z") == """
      X now leaves 2099-01-09 09:00 UTC.
      The place is held until 2099-01-08 23:30 UTC.
      By 2099-01-09 09:00 UTC, in lane A, wake P to let out X (on its way).

      """
    expect ok("replan Y 2099-01-09T13:00Z {each("--until 2099-01-08T23:30Z", "")}") == """
      Y now leaves 2099-01-09 13:00 UTC.
      Its hold has expired. Use `hold` for a new one.
      By 2099-01-09 09:00 UTC, in lane A, wake P to let out X (on its way).

      """
    expect ok("show") == """
      Lane A: 80 of 220 ft free
        P  70 ft  leaves 2099-01-09 10:00 UTC  parked
        Y  70 ft  leaves 2099-01-09 13:00 UTC  hold expired 2026-01-08 22:00 UTC
        X  70 ft  leaves 2099-01-09 09:00 UTC  held until 2099-01-08 23:30 UTC

      """
  })
}

test "a renewed hold keeps its position, and still waits" with scenarios {
  with_lot(() => {
    _ = ok("remove-lane B")
    holds = ["X", "Y"].map(name => waiting(truck(name, 40, 6)))
    write_lane("A", 150, [truck("P", 40, 5)], holds, stranded: 100)
    _ = ok("replan X 2099-01-09T06:00 --until 2h")
    expect ok("show") == """
      Lane A: 0 of 150 ft free, and 30 ft more if its drivers pull up
        P  40 ft  leaves 2099-01-09 05:00 UTC  parked
        X  40 ft  leaves 2099-01-09 06:00 UTC  waiting until 2027-01-08 23:00 UTC
        Y  40 ft  leaves 2099-01-09 06:00 UTC  waiting until 2099-01-08 22:00 UTC

      """
  })
}

test "a driver who has been overtaken is rerouted only when a gate asks" with scenarios {
  with_lot(() => {
    _ = ok("hold X 70 05:00") + ok("hold Y 70 06:00")
    expect run_command("reroute X")
      == failure(1, "X isn't on its way to a place that another lane would improve on")
    expect ok("park Y A")
      .ends_with("Lane B would suit X. If you can reach the driver, use `reroute X`.\n")
    expect ok("reroute X").starts_with("Send X to lane B.")
    expect ok("wake") == "Nobody needs to be woken.\n"
    expect ok("show").starts_with("Lane A: 80 of 150 ft free")
  })
}

test "a late driver whose new plan spoils their place is sent to a suitable lane" with scenarios {
  with_lot(() => {
    _ = ok("hold X 70 05:00") + ok("park X A") + ok("hold LATE 70 06:00")
    move_clock(16m)
    expect ok("replan LATE 05:00") == "LATE now leaves 2027-01-09 05:00 UTC.\n" + has_expired
    expect ok("replan LATE 04:00") == """
      LATE has to change lanes.
      Send LATE to lane B. It leaves 2027-01-09 04:00 UTC.
      The place is held until 2027-01-08 21:31 UTC.

      """
    expect run_command("park LATE A").exit_code == 1
    expect ok("park LATE B") == "LATE is parked in lane B.\n"
  })
}

test "a driver who is reached only after their hold has expired can still be rerouted"
    with scenarios {
  with_lot(() => {
    _ = ok("hold LATE 70 05:00") + ok("hold Y 70 06:00")
    expect ok("park Y A").ends_with("use `reroute LATE`.\n")
    move_clock(16m)

    // The driver may never come, so the wake list no longer asks for this.
    expect ok("wake") == "Nobody needs to be woken.\n"
    expect ok("reroute LATE").starts_with("Send LATE to lane B.")
    expect ok("show").count("LATE") == 1
  })
}

test "a canceled hold frees its room" with scenarios {
  with_lot(() => {
    _ = ok("hold X 220 05:00")
    expect run_command("leave X") == failure(1, "X isn't parked here")
    expect ok("cancel X") == "X no longer has a hold in lane B.\n"
    expect run_command(each("cancel X", "park X B")).exit_code == 1
    _ = ok("hold Y 220 05:00") + ok("park Y B")
    expect run_command("cancel Y") == failure(1, "Y is already parked in lane B")
  })
}

test "trucks leave from the front, or after those ahead are woken" with scenarios {
  with_lot(() => {
    for name in ["W", "X", "Y", "Z"] { _ = ok("hold {name} 35 05:00") + ok("park {name} A") }
    expect run_command("leave Y")
      == failure(1, "Y isn't at the front. Wake W, X, and add --woken once it's out")
    expect ok("leave Y --woken") == "Y has left lane A.\n"
    _ = ok("leave W")
    expect ok("show")
      .starts_with("Lane A: 10 of 150 ft free, and 70 ft more if its drivers pull up\n")
    expect ok("pull-up A") == "Lane A: 80 of 150 ft free\n"
  })
}

test "a truck gets the lane that it asks for, even if another would waste less" with scenarios {
  with_lot(() => {
    write_lane("A", 225, [truck("P", 70, 6)])
    write_lane("B", 300)
    write_lane("C", 173, [truck("R", 70, 5)], stranded: 60)
    until = "--until 2099-01-08T22:00Z"
    expect ok("hold X 70 2099-01-09T08:00Z {until} --lane B") == """
      Send X to lane B. It leaves 2099-01-09 08:00 UTC.
      The place is held until 2099-01-08 22:00 UTC.

      """
    expect_failure(
      "hold Y 70 2099-01-09T09:00Z {until} --lane C",
      1,
      "Y needs 70 ft, but lane C has 43 ft free, and 60 ft more if its drivers pull up",
    )
    outcome = run_command("hold Y 70 2099-01-09T09:00Z {until} --lane A --make-room")
    expect (outcome.exit_code, outcome.stdout) == (2, "")
    expect outcome.stderr.contains("--lane and --make-room can't be given together")
    expect ok("show") == """
      Lane A: 155 of 225 ft free
        P  70 ft  leaves 2099-01-09 06:00 UTC  parked
      Lane B: 230 of 300 ft free
        X  70 ft  leaves 2099-01-09 08:00 UTC  held until 2099-01-08 22:00 UTC
      Lane C: 43 of 173 ft free, and 60 ft more if its drivers pull up
        R  70 ft  leaves 2099-01-09 05:00 UTC  parked

      """
  })
}

test "asking for a lane ends its expired holds, and the truck's own" with scenarios {
  with_lot(() => {
    write_lane("A", 150, [truck("P", 70, 6)], [held(truck("L", 70, 7), :expired)])
    write_lane("B", 150, [truck("R", 70, 7)], [held(truck("N", 80, 8), :expired)])
    expect ok("hold N 80 2099-01-09T08:00Z --until 2099-01-08T22:00Z --lane a") == """
      Send N to lane A. It leaves 2099-01-09 08:00 UTC.
      The place is held until 2099-01-08 22:00 UTC.

      """
    expect ok("show") == """
      Lane A: 0 of 150 ft free
        P  70 ft  leaves 2099-01-09 06:00 UTC  parked
        N  80 ft  leaves 2099-01-09 08:00 UTC  held until 2099-01-08 22:00 UTC
      Lane B: 80 of 150 ft free
        R  70 ft  leaves 2099-01-09 07:00 UTC  parked

      """
  })
}

test "if no lane is suitable, a truck gets the one it asks for, and isn't tied to it"
    with scenarios {
  with_lot(() => {
    write_lane("A", 300, [truck("P", 70, 12), truck("Q", 70, 13)])
    write_lane("B", 150, [truck("R", 70, 12)])
    expect ok("hold X 70 2099-01-09T08:00Z --until 2099-01-08T22:00Z --lane A") == """
      Send X to lane A. It leaves 2099-01-09 08:00 UTC.
      The place is held until 2099-01-08 22:00 UTC.
      By 2099-01-09 08:00 UTC, in lane A, wake P, Q to let out X (on its way).

      """
    _ = ok("leave R")
    expect ok(each("reroute X", "replan X 2099-01-09T09:00")).contains("Send X to lane B.")
  })
}

test "asking can't put a truck behind a later one while another lane is suitable" with scenarios {
  with_lot(() => {
    _ = ok("hold P 70 08:00 --lane B")
    if each(false, true) { _ = ok("park P B") }
    expect_failure(
      "hold X 70 07:59 --lane B",
      1,
      "in lane B, X would be behind a truck that leaves later. Lane A would suit it",
    )

    // A truck that leaves in the same minute isn't later, and a lane that's too short doesn't suit.
    expect ok("hold X 10 08:00 --lane B").starts_with("Send X to lane B.")
    _ = ok("hold Q 100 05:00 --lane A")
    expect ok("hold Y 51 07:00 --lane B").starts_with("Send Y to lane B.")
  })
}

test "a later truck whose hold has expired doesn't stand in the way of a request" with scenarios {
  with_lot(() => {
    _ = ok("hold {each("X", "LATE")} 200 09:00")
    move_clock(16m)
    expect ok("hold X 70 06:00 --lane B") == """
      Send X to lane B. It leaves 2027-01-09 06:00 UTC.
      The place is held until 2027-01-08 21:31 UTC.

      """
  })
}

test "a request that can't be met is refused, and leaves expired holds alone" with scenarios {
  with_lot(() => {
    write_lane("A", 150, [truck("P", 40, 5)], [waiting(truck("W", 70, 6))], stranded: 60)
    holds = [held(truck("H", 70, 6)), held(truck("LATE", 70, 7), :expired)]
    write_lane("B", 220, holds: holds)
    (arguments, message) = each(
      ("LATE 10 06:00 --lane C", "there's no lane C"),
      ("P 10 06:00 --lane B", "P is already parked in lane A"),
      ("W 10 06:00 --lane B", "W already has a hold in lane A"),
      ("H 10 06:00 --lane B", "H already has a hold in lane B"),
      (
        "N 151 06:00 --lane B",
        "N needs 151 ft, but lane B has 150 ft free. Room there is held for H",
      ),
      (
        "LATE 10 06:00 --lane A",
        "LATE needs 10 ft, but lane A has 0 ft free, and 40 ft more if its drivers pull up. "
          + "Room there is held for W",
      ),
    )
    expect_failure("hold {arguments}", 1, message)
  })
}

test "a truck gets the lane that wastes least, and another when it has to leave earlier"
    with scenarios {
  with_lot(() => {
    write_lane("A", 220, [truck("P", 70, 9)])
    write_lane("B", 150, [truck("Q", 70, 5)])
    write_lane("C", 140, [truck("R", 70, 11)])
    write_lane("D", 300)
    expect ok("hold X 70 2099-01-09T10:00Z --until 2099-01-08T22:00Z") == """
      Send X to lane B. It leaves 2099-01-09 10:00 UTC.
      The place is held until 2099-01-08 22:00 UTC.

      """
    expect ok("replan X 2099-01-09T04:00Z --until 2099-01-08T22:00Z") == """
      X has to change lanes.
      Send X to lane D. It leaves 2099-01-09 04:00 UTC.
      The place is held until 2099-01-08 22:00 UTC.

      """
    expect ok("park X D") == "X is parked in lane D.\n"
  })
}

test "the earliest wake call is first, and a truck that's let out strands its room" with scenarios {
  with_lot(() => {
    write_lane("A", 220, [truck("P", 70, 9), truck("Q", 70, 7), truck("R", 70, 10)])
    write_lane("B", 150, [overdue_truck("S", 70, 6), truck("T", 70, 5)])
    expect ok("wake") == """
      By 2099-01-09 05:00 UTC, in lane B, wake S (due out) to let out T.
      By 2099-01-09 07:00 UTC, in lane A, wake P to let out Q.

      """
    expect_failure("leave Q", 1, "Q isn't at the front. Wake P, and add --woken once it's out")
    expect ok("leave Q --woken") == "Q has left lane A.\n"
    expect ok("show") == """
      Lane A: 10 of 220 ft free, and 70 ft more if its drivers pull up
        P  70 ft  leaves 2099-01-09 09:00 UTC  parked
        R  70 ft  leaves 2099-01-09 10:00 UTC  parked
      Lane B: 10 of 150 ft free
        S  70 ft  leaves 2026-01-09 06:00 UTC  parked
        T  70 ft  leaves 2099-01-09 05:00 UTC  parked

      """
  })
}
