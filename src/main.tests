// Tests of the command line, and the helpers by which those in end_to_end/ run the real main on a
// simulated machine.
import time
import server/scenarios { CommandResult, move_clock, read_file, run_command }
import ./end_to_end/lane_files { held, overdue_truck, truck, waiting, write_lane }

// Runs a scene on a machine whose NOSETAIL_LOT is lot/, which has no lanes yet.
pub fn with_machine(scene: fn()) {
  scenarios.run(main, autostart: false, settings: ["NOSETAIL_LOT=lot", "TZ=UTC"], scene)
}

// Runs a scene on a machine whose lot has lanes A and B, of 150 and 220 ft, at 21:00.
pub fn with_lot(scene: fn()) {
  with_machine(() => {
    evening = time.parse("2027-01-08T21:00:01Z") else panic("that's a time")
    move_clock(evening - Clock.now())
    expect ok("add-lane a 150") == "Added lane A, of 150 ft.\n"
    _ = ok("add-lane B 220")
    scene()
  })
}

// Runs a command that has to succeed, and returns what it printed.
pub fn ok(arguments: Str) -> Text {
  outcome = run_command(arguments)
  expect (outcome.exit_code, outcome.stderr) == (0, "")
  outcome.stdout
}

pub fn failure(exit_code: Int, message: Str) -> CommandResult {
  CommandResult { exit_code, stderr: "nosetail: {message}\n" }
}

// Runs a command that has to fail with this message, and leave the lane files as they were.
pub fn expect_failure(arguments: Str, exit_code: Int, message: Str) {
  files = ["lot/A.lane", "lot/B.lane", "lot/pending.json"]
  before = files.map(file => read_file(file))
  expect run_command(arguments) == failure(exit_code, message)
  expect files.map(file => read_file(file)) == before
}

pub const has_expired = "Its hold has expired. Use `hold` for a new one.\n"

test "lanes are added, listed and removed" with scenarios {
  with_lot(() => {
    expect run_command("add-lane A 90") == failure(1, "there's already a lane A")
    expect ok("remove-lane B") == "Removed lane B.\n"
    expect run_command("remove-lane B") == failure(1, "there's no lane B")
    _ = ok("add-lane 10 80") + ok("add-lane 2 90")
    expect ok("show")
      == "Lane 2: 90 of 90 ft free\nLane A: 150 of 150 ft free\nLane 10: 80 of 80 ft free\n"
  })
}

test "a lot with no lanes says so, and takes no trucks" with scenarios {
  with_lot(() => {
    _ = ok("remove-lane A") + ok("remove-lane B")
    expect ok("show") == "There are no lanes yet.\n"
    expect run_command("hold X 70 06:00") == failure(1, "no lane has 70 ft free for X")
    expect run_command(each("pull-up A", "park X A", "found X A"))
      == failure(1, "there's no lane A")
  })
}

test "a wrong command line is refused" with scenarios {
  with_lot(() => {
    expect run_command(each("", "add-lane C 0", "add-lane ../C 90", "add-lane C")).exit_code == 2
  })
}

test "the help lists the commands" with scenarios {
  with_lot(() => {
    expect ok("--help").contains(each("hold TRUCK FEET DEPARTURE", "found TRUCK LANE"))
    expect ok("hold --help").contains(each("--make-room", "--lane LANE"))
    expect ok("replan --help").contains("when its live hold expires")
  })
}

test "the lot's folder has to be named, and has to exist" with scenarios {
  scenarios.run(main, autostart: false, () => {
    expect run_command("show") == failure(2, "name the lot's folder, by --lot or NOSETAIL_LOT")
    expect run_command("--lot typo show") == failure(3, "\"typo/\": no such file or folder")
  })
}

test "--lot names the folder, even if NOSETAIL_LOT names another" with scenarios {
  with_lot(() => {
    _ = ok("--lot annex add-lane C 90") + ok("--lot annex found X C --feet 70 --leaves 06:00")
    expect ok("--lot annex show")
      == "Lane C: 20 of 90 ft free\n  X  70 ft  leaves 2027-01-09 06:00 UTC  parked\n"
    expect ok(each("show", "--lot lot show"))
      == "Lane A: 150 of 150 ft free\nLane B: 220 of 220 ft free\n"
  })
}

test "a truck is held, and then parked" with scenarios {
  with_lot(() => {
    expect ok("hold ab-123 70 06:30") == """
      Send AB123 to lane A. It leaves 2027-01-09 06:30 UTC.
      The place is held until 2027-01-08 21:15 UTC.

      """
    expect ok("park AB123 a") == "AB123 is parked in lane A.\n"
    _ = ok("hold C4 8 10h --until 5m")
    expect ok("show") == """
      Lane A: 72 of 150 ft free
        AB123  70 ft  leaves 2027-01-09 06:30 UTC  parked
        C4      8 ft  leaves 2027-01-09 07:00 UTC  held until 2027-01-08 21:05 UTC
      Lane B: 220 of 220 ft free

      """
  })
}

test "what can't be held or parked is refused" with scenarios {
  with_lot(() => {
    _ = ok("hold X 70 06:00")
    expect run_command("hold X 70 06:00") == failure(1, "X already has a hold in lane A")
    expect run_command("hold Y 221 06:00") == failure(1, "no lane has 221 ft free for Y")
    expect run_command("hold Y 70 2027-01-08T20:00") == failure(2, "that departure is in the past")
    expect run_command("hold Y 70 06:00 --until 9000y")
      == failure(2, "that time is after the year 9999")
    expect run_command("hold Y 70 06:00 --until 0s")
      == failure(2, "the hold would already have expired")
    expect run_command("park X B") == failure(
      1,
      "X's hold is in lane A, so it has to park there. "
        + "If it's standing in lane B, use `found X B`",
    )
    expect run_command("remove-lane A")
      == failure(1, "lane A has trucks in it or on their way to it")
    _ = ok("park X A")
    expect run_command(each("park X A", "hold X 70 06:00"))
      == failure(1, "X is already parked in lane A")
    expect run_command("park X B")
      == failure(1, "X is already parked in lane A. If it's standing in lane B, use `found X B`")
  })
}

test "an offset that takes a time past the year 9999 is refused, wherever it's typed"
    with scenarios {
  with_lot(() => {
    _ = ok("hold X 70 06:00")
    command = each(
      "hold Q 70",
      "hold Q 70 06:00 --until",
      "found Q A --feet 70 --leaves",
      "replan X",
      "replan X 06:00 --until",
      "reroute X --until",
    )
    expect_failure("{command} 9999-12-31T23:59-12:00", 2, "that time is after the year 9999")
  })
}

test "a late driver can park only if the place is still free" with scenarios {
  with_lot(() => {
    _ = ok("hold LOSES 150 06:00") + ok("hold KEEPS 220 06:00")
    expect run_command("hold NEXT 150 06:00").exit_code == 1
    move_clock(16m)
    expect ok("show").count("hold expired 2027-01-08 21:15 UTC") == 2
    expect ok("hold NEXT 150 06:00").starts_with("Send NEXT to lane A.")

    // Setting the clock back doesn't revive the hold.
    move_clock(each(0s, -16m))
    no_hold = "LOSES has no hold. If one expired, its place has gone, so it needs a new one"
    advice = "If it's standing in lane A, use `found LOSES A` with --feet and --leaves"
    expect run_command("park LOSES A") == failure(1, "{no_hold}. {advice}")
    expect run_command("cancel LOSES") == failure(1, no_hold)
    expect ok("park KEEPS B") == "KEEPS is parked in lane B.\n"
  })
}

test "trucks that arrive out of order, or have no suitable lane, lead to wake calls"
    with scenarios {
  with_lot(() => {
    _ = ok("hold EARLY 70 05:00") + ok("hold LATER 70 06:00")
    expect ok("wake") == "Nobody needs to be woken.\n"
    expect ok("park LATER A")
      .contains("By 2027-01-09 05:00 UTC, in lane A, wake LATER to let out EARLY (on its way).\n")
    _ = ok("park EARLY A") + ok("hold LONG 100 09:00") + ok("park LONG B")
    expect ok("hold SHORT 100 04:00")
      .contains("in lane B, wake LONG to let out SHORT (on its way).")
    _ = ok("park SHORT B")
    expect ok("wake") == """
      By 2027-01-09 04:00 UTC, in lane B, wake LONG to let out SHORT.
      By 2027-01-09 05:00 UTC, in lane A, wake LATER to let out EARLY.

      """
  })
}

test "a new hold replaces an expired one, in the same lane or another" with scenarios {
  with_lot(() => {
    _ = ok("hold LATE 70 06:00")
    move_clock(16m)
    expect ok("hold LATE 70 06:00").starts_with("Send LATE to lane A.")
    move_clock(16m)
    expect ok("hold LATE 200 06:00").starts_with("Send LATE to lane B.")
    expect ok("show").count("LATE") == 1
    expect run_command("park LATE A").exit_code == 1
  })
}

test "a parked truck's new plan lists who must be woken" with scenarios {
  with_lot(() => {
    _ = ok("hold X 70 05:00") + ok("park X A") + ok("hold Y 70 06:00") + ok("park Y A")
    expect ok("replan X 07:00") == """
      X now leaves 2027-01-09 07:00 UTC.
      By 2027-01-09 06:00 UTC, in lane A, wake X to let out Y.

      """
    expect ok("replan Y 07:00") == "Y now leaves 2027-01-09 07:00 UTC.\n"
    expect run_command("replan Z 07:00") == failure(1, "Z isn't parked here, and has no hold")
  })
}

test "a driver whose own new plan spoils their place is sent to a suitable lane" with scenarios {
  with_lot(() => {
    _ = ok("hold X 70 05:00") + ok("hold Y 70 06:00")
    expect ok("replan Y 05:30") == "Y now leaves 2027-01-09 05:30 UTC.\n"
    expect ok("replan Y 04:00").starts_with("Y has to change lanes.\nSend Y to lane B.")
    expect ok("wake") == "Nobody needs to be woken.\n"
  })
}

test "a new plan moves nobody else, and no driver who has no suitable lane" with scenarios {
  with_lot(() => {
    _ = ok("hold X 70 05:00 --until 1h") + ok("hold Y 70 06:00")
    expect ok("replan X 07:00") == """
      X now leaves 2027-01-09 07:00 UTC.
      By 2027-01-09 06:00 UTC, in lane A, wake X (on its way) to let out Y (on its way).
      Lane B would suit Y. If you can reach the driver, use `reroute Y`.

      """
    _ = ok("hold Z 200 09:00 --until 20m")
    expect ok("replan Y 04:00") == """
      Y now leaves 2027-01-09 04:00 UTC.
      By 2027-01-09 04:00 UTC, in lane A, wake X (on its way) to let out Y (on its way).

      """
    move_clock(16m)
    expect ok("replan Y 03:00") == "Y now leaves 2027-01-09 03:00 UTC.\n" + has_expired

    // Lane B suits Y once Z's hold has expired too.
    move_clock(5m)
    expect ok("replan Y 03:00").starts_with("Y has to change lanes.\nSend Y to lane B.")
  })
}

test "a driver who phones ahead keeps the place until the time that's given" with scenarios {
  with_lot(() => {
    _ = ok("remove-lane B") + ok("hold X 150 06:00")
    expect ok("replan X 9h --until 2h")
      == "X now leaves 2027-01-09 06:00 UTC.\nThe place is held until 2027-01-08 23:00 UTC.\n"
    expect ok("replan X 07:00") == "X now leaves 2027-01-09 07:00 UTC.\n"
    move_clock(1h)
    expect_failure("hold NEXT 70 06:00", 1, "no lane has 70 ft free for NEXT")

    // An earlier time counts too.
    expect ok("replan X 07:00 --until 5m").ends_with("is held until 2027-01-08 22:05 UTC.\n")
    move_clock(6m)
    _ = ok("hold NEXT 70 06:00") + ok("park NEXT A")
    expect ok("replan NEXT 07:00 --until 2h") == "NEXT now leaves 2027-01-09 07:00 UTC.\n"
  })
}

test "a replanned hold that stays is renewed if it's live, and else said to have expired"
    with scenarios {
  with_lot(() => {
    _ = ok("remove-lane B")
    holds = [held(truck("Y", 70, 11), :expired), held(truck("X", 70, 12))]
    write_lane("A", 220, [truck("P", 70, 10)], holds)
    expect ok("replan X 2099-01-09T09:00Z --until 2099-01-08T23:30Z") == """
      X now leaves 2099-01-09 09:00 UTC.
      The place is held until 2099-01-08 23:30 UTC.
      By 2099-01-09 09:00 UTC, in lane A, wake P to let out X (on its way).

      """
    expect ok("replan Y 2099-01-09T13:00Z {each("--until 2099-01-08T23:30Z", "")}") == """
      Y now leaves 2099-01-09 13:00 UTC.
      Its hold has expired. Use `hold` for a new one.
      By 2099-01-09 09:00 UTC, in lane A, wake P to let out X (on its way).

      """
    expect ok("show") == """
      Lane A: 80 of 220 ft free
        P  70 ft  leaves 2099-01-09 10:00 UTC  parked
        Y  70 ft  leaves 2099-01-09 13:00 UTC  hold expired 2026-01-08 22:00 UTC
        X  70 ft  leaves 2099-01-09 09:00 UTC  held until 2099-01-08 23:30 UTC

      """
  })
}

test "a renewed hold keeps its position, and still waits" with scenarios {
  with_lot(() => {
    _ = ok("remove-lane B")
    holds = ["X", "Y"].map(name => waiting(truck(name, 40, 6)))
    write_lane("A", 150, [truck("P", 40, 5)], holds, stranded: 100)
    _ = ok("replan X 2099-01-09T06:00 --until 2h")
    expect ok("show") == """
      Lane A: 0 of 150 ft free, and 30 ft more if its drivers pull up
        P  40 ft  leaves 2099-01-09 05:00 UTC  parked
        X  40 ft  leaves 2099-01-09 06:00 UTC  waiting until 2027-01-08 23:00 UTC
        Y  40 ft  leaves 2099-01-09 06:00 UTC  waiting until 2099-01-08 22:00 UTC

      """
  })
}

test "a driver who has been overtaken is rerouted only when a gate asks" with scenarios {
  with_lot(() => {
    _ = ok("hold X 70 05:00") + ok("hold Y 70 06:00")
    expect run_command("reroute X")
      == failure(1, "X isn't on its way to a place that another lane would improve on")
    expect ok("park Y A")
      .ends_with("Lane B would suit X. If you can reach the driver, use `reroute X`.\n")
    expect ok("reroute X").starts_with("Send X to lane B.")
    expect ok("wake") == "Nobody needs to be woken.\n"
    expect ok("show").starts_with("Lane A: 80 of 150 ft free")
  })
}

test "a late driver whose new plan spoils their place is sent to a suitable lane" with scenarios {
  with_lot(() => {
    _ = ok("hold X 70 05:00") + ok("park X A") + ok("hold LATE 70 06:00")
    move_clock(16m)
    expect ok("replan LATE 05:00") == "LATE now leaves 2027-01-09 05:00 UTC.\n" + has_expired
    expect ok("replan LATE 04:00") == """
      LATE has to change lanes.
      Send LATE to lane B. It leaves 2027-01-09 04:00 UTC.
      The place is held until 2027-01-08 21:31 UTC.

      """
    expect run_command("park LATE A").exit_code == 1
    expect ok("park LATE B") == "LATE is parked in lane B.\n"
  })
}

test "a driver who is reached only after their hold has expired can still be rerouted"
    with scenarios {
  with_lot(() => {
    _ = ok("hold LATE 70 05:00") + ok("hold Y 70 06:00")
    expect ok("park Y A").ends_with("use `reroute LATE`.\n")
    move_clock(16m)

    // The driver may never come, so the wake list no longer asks for this.
    expect ok("wake") == "Nobody needs to be woken.\n"
    expect ok("reroute LATE").starts_with("Send LATE to lane B.")
    expect ok("show").count("LATE") == 1
  })
}

test "a canceled hold frees its room" with scenarios {
  with_lot(() => {
    _ = ok("hold X 220 05:00")
    expect run_command("leave X") == failure(1, "X isn't parked here")
    expect ok("cancel X") == "X no longer has a hold in lane B.\n"
    expect run_command(each("cancel X", "park X B")).exit_code == 1
    _ = ok("hold Y 220 05:00") + ok("park Y B")
    expect run_command("cancel Y") == failure(1, "Y is already parked in lane B")
  })
}

test "trucks leave from the front, or after those ahead are woken" with scenarios {
  with_lot(() => {
    for name in ["W", "X", "Y", "Z"] { _ = ok("hold {name} 35 05:00") + ok("park {name} A") }
    expect run_command("leave Y")
      == failure(1, "Y isn't at the front. Wake W, X, and add --woken once it's out")
    expect ok("leave Y --woken") == "Y has left lane A.\n"
    _ = ok("leave W")
    expect ok("show")
      .starts_with("Lane A: 10 of 150 ft free, and 70 ft more if its drivers pull up\n")
    expect ok("pull-up A") == "Lane A: 80 of 150 ft free\n"
  })
}

test "a lane that a live hold waits for has no free feet" with scenarios {
  with_lot(() => {
    write_lane("A", 150, [truck("P", 40, 5)], [waiting(truck("X", 70, 6))], stranded: 60)
    write_lane("B", 110, [truck("Q", 40, 5)], [waiting(truck("Y", 70, 6))], stranded: 60)
    write_lane("C", 150, [truck("R", 40, 5)], [waiting(truck("Z", 70, 6), :expired)], stranded: 60)
    expect ok("show") == """
      Lane A: 0 of 150 ft free, and 40 ft more if its drivers pull up
        P  40 ft  leaves 2099-01-09 05:00 UTC  parked
        X  70 ft  leaves 2099-01-09 06:00 UTC  waiting until 2099-01-08 22:00 UTC
      Lane B: 0 of 110 ft free
        Q  40 ft  leaves 2099-01-09 05:00 UTC  parked
        Y  70 ft  leaves 2099-01-09 06:00 UTC  waiting until 2099-01-08 22:00 UTC
      Lane C: 50 of 150 ft free, and 60 ft more if its drivers pull up
        R  40 ft  leaves 2099-01-09 05:00 UTC  parked
        Z  70 ft  leaves 2099-01-09 06:00 UTC  hold expired 2026-01-08 22:00 UTC

      """
    expect_failure(
      "found N A --feet 10 --leaves 06:00",
      1,
      "N needs 10 ft, but lane A has 0 ft free, and 40 ft more if its drivers pull up. "
        + "Room there is held for X",
    )
    expect ok("hold N 10 06:00").starts_with("Send N to lane C.")
  })
}

test "a waiting hold isn't confirmed in its lane, even once those ahead have gone" with scenarios {
  with_lot(() => {
    holds = [held(truck("H", 20, 5)), waiting(truck("X", 70, 6), each(:live, :expired))]
    write_lane("A", 150, [truck("P", 40, 5)], holds, stranded: 60)
    if each(false, true) { _ = ok("cancel H") + ok("leave P") }
    expect_failure(
      each("park X A", "found X A", "found X A --ahead-of P"),
      1,
      "X has to wait for room in lane A. Once its drivers have closed up to the front, "
        + "use `pull-up A`",
    )
  })
}

test "a pull-up lets in the trucks that wait, and gives each at least 15 minutes" with scenarios {
  with_lot(() => {
    holds = [
      held(truck("H", 20, 9), :in_five_minutes),
      waiting(truck("X", 20, 6)),
      waiting(truck("LATE", 20, 6), :expired),
      waiting(truck("Y", 20, 7), :in_five_minutes),
    ]
    write_lane("A", 150, [truck("P", 40, 5)], holds, stranded: 80)
    expect ok("pull-up A") == """
      Lane A: 50 of 150 ft free
      Send X to lane A. It leaves 2099-01-09 06:00 UTC.
      The place is held until 2099-01-08 22:00 UTC.
      Send Y to lane A. It leaves 2099-01-09 07:00 UTC.
      The place is held until 2027-01-08 21:15 UTC.
      By 2099-01-09 06:00 UTC, in lane A, wake H (on its way) to let out X (on its way).
      By 2099-01-09 07:00 UTC, in lane A, wake H (on its way) to let out Y (on its way).
      Lane B would suit X. If you can reach the driver, use `reroute X`.
      Lane B would suit Y. If you can reach the driver, use `reroute Y`.

      """
    expect ok("show").cut_text("Lane B").0 == """
      Lane A: 50 of 150 ft free
        P     40 ft  leaves 2099-01-09 05:00 UTC  parked
        H     20 ft  leaves 2099-01-09 09:00 UTC  held until 2027-01-08 21:05 UTC
        X     20 ft  leaves 2099-01-09 06:00 UTC  held until 2099-01-08 22:00 UTC
        LATE  20 ft  leaves 2099-01-09 06:00 UTC  hold expired 2026-01-08 22:00 UTC
        Y     20 ft  leaves 2099-01-09 07:00 UTC  held until 2027-01-08 21:15 UTC

      """
    expect ok("pull-up A") == "Lane A: 50 of 150 ft free\n"
    _ = ok("park LATE A") + ok("park X A") + ok("found Y A")
  })
}

test "a pull-up that lets a truck in ends with the wake list of that lane alone" with scenarios {
  with_lot(() => {
    write_lane("A", 150, [truck("P", 70, 12)], [waiting(truck("X", 70, 8))], stranded: 75)
    write_lane("B", 150, [truck("Q", 70, 12), truck("R", 70, 6)])
    expect ok("pull-up A") == """
      Lane A: 10 of 150 ft free
      Send X to lane A. It leaves 2099-01-09 08:00 UTC.
      The place is held until 2099-01-08 22:00 UTC.
      By 2099-01-09 08:00 UTC, in lane A, wake P to let out X (on its way).

      """
  })
}

test "a pull-up that lets nobody in prints no wake list" with scenarios {
  with_lot(() => {
    late = truck("LATE", 40, 8)
    hold = each(held(late, :expired), waiting(late, :expired))
    write_lane("A", 150, [truck("P", 40, 12), truck("Q", 40, 6)], [hold], stranded: 30)
    expect ok("pull-up A") == "Lane A: 70 of 150 ft free\n"
  })
}

test "a waiting hold makes a departing truck strand its room" with scenarios {
  with_lot(() => {
    parked = [truck("P", 40, 7), truck("Q", 30, 5)]
    write_lane("A", 150, parked, [waiting(truck("X", 70, 8))], stranded: 60)
    _ = ok("leave Q --woken") + ok("cancel X")
    expect ok("show")
      .starts_with("Lane A: 20 of 150 ft free, and 90 ft more if its drivers pull up\n")
  })
}

test "a wake list begins with the pull-ups that live holds wait for" with scenarios {
  with_lot(() => {
    parked = [overdue_truck("DUE", 20, 5), truck("P", 20, 5)]
    holds = [
      held(truck("GONE", 20, 5), :expired),
      held(truck("H", 20, 5)),
      waiting(truck("X", 20, 7)),
      waiting(truck("LATE", 20, 6), :expired),
      waiting(truck("Y", 20, 6)),
    ]
    write_lane("A", 150, parked, holds, stranded: 70)
    write_lane("B", 150, holds: [waiting(truck("Z", 70, 6))], stranded: 100)
    write_lane(
      "10",
      150,
      [truck("Q", 40, 5)],
      [waiting(truck("W", 70, 6), :expired)],
      stranded: 100,
    )
    expect ok("wake") == """
      Now, in lane A, wake DUE (due out), P, H (on its way) to pull up and let in X, Y.
      Now, in lane B, use `pull-up B` to let in Z.
      By 2099-01-09 05:00 UTC, in lane A, wake DUE (due out) to let out P.
      By 2099-01-09 05:00 UTC, in lane A, wake DUE (due out) to let out H (on its way).
      By 2099-01-09 06:00 UTC, in lane A, wake DUE (due out), X (on its way) to let out Y (on its way).
      By 2099-01-09 07:00 UTC, in lane A, wake DUE (due out) to let out X (on its way).

      """
    expect ok("replan Z 06:00")
      == "Z now leaves 2027-01-09 06:00 UTC.\nNow, in lane B, use `pull-up B` to let in Z.\n"
  })
}

test "a waiting truck is moved to a suitable lane, though it's behind nobody later" with scenarios {
  with_lot(() => {
    write_lane("A", 150, [truck("P", 40, 5)], [waiting(truck("X", 70, 6))], stranded: 60)
    expect ok("wake") == """
      Now, in lane A, wake P to pull up and let in X.
      Lane B would suit X. If you can reach the driver, use `reroute X`.

      """
    expect ok(each("reroute X", "replan X 2099-01-09T06:00")).ends_with("""
      Send X to lane B. It leaves 2099-01-09 06:00 UTC.
      The place is held until 2027-01-08 21:15 UTC.

      """)
    expect ok("show").starts_with("Lane A: 50 of 150 ft free, and 60 ft more")
    expect ok("park X B") == "X is parked in lane B.\n"
  })
}

test "no truck is moved to a lane that's unsuitable, or where it would have to wait"
    with scenarios {
  with_lot(() => {
    hold = each(waiting(truck("X", 70, 6)), held(truck("X", 70, 6)))
    write_lane("A", 150, [truck("P", 40, 7)], [hold], stranded: 40)
    write_lane("B", 220, [truck("Q", 40, 5)], stranded: 150)
    write_lane("C", 220, [truck("R", 40, 7)])
    shown = ok("show")
    expect_failure(
      "reroute X",
      1,
      "X isn't on its way to a place that another lane would improve on",
    )
    expect ok("replan X 2099-01-09T06:00").starts_with("X now leaves")
    expect ok("show") == shown
  })
}

test "an expired waiting hold is only moved from behind a later truck" with scenarios {
  with_lot(() => {
    write_lane("A", 150, [truck("P", 40, 5)], [waiting(truck("X", 70, 6), :expired)], stranded: 60)
    expect run_command("reroute X").exit_code == 1
    expect ok("replan X 2099-01-09T05:00") == "X now leaves 2099-01-09 05:00 UTC.\n" + has_expired
    expect ok("replan X 2099-01-09T04:00").starts_with("X has to change lanes.\nSend X to lane B.")
  })
}

test "a waiting hold is given up by `cancel`, or when its truck is found elsewhere" with scenarios {
  with_lot(() => {
    write_lane("A", 150, [truck("P", 40, 5)], [waiting(truck("X", 70, 6))], stranded: 60)
    _ = ok(each("cancel X", "found X B"))
    expect ok("show").cut_text("Lane B").0 == """
      Lane A: 50 of 150 ft free, and 60 ft more if its drivers pull up
        P  40 ft  leaves 2099-01-09 05:00 UTC  parked

      """
  })
}

test "room is made when the lot only looks full" with scenarios {
  with_lot(() => {
    write_lane("A", 285, [truck("P", 70, 6), truck("Q", 70, 7)], stranded: 140)
    write_lane("B", 375, [truck("R", 70, 9)], stranded: 300)
    until = "--until 2099-01-08T22:00Z"
    expect_failure(
      "hold Y 70 2099-01-09T10:00Z {until}",
      1,
      "no lane has 70 ft free for Y. With --make-room, it can wait for lane B, if you wake R to pull up",
    )
    expect ok("hold Y 70 2099-01-09T10:00Z {until} --make-room") == """
      Y waits for lane B. It leaves 2099-01-09 10:00 UTC.
      The place is held until 2099-01-08 22:00 UTC.
      Now, in lane B, wake R to pull up and let in Y.

      """
    expect ok("hold X 75 2099-01-09T08:00Z {until} --make-room") == """
      X waits for lane A. It leaves 2099-01-09 08:00 UTC.
      The place is held until 2099-01-08 22:00 UTC.
      Now, in lane A, wake P, Q to pull up and let in X.

      """
    outcome = run_command("park X A")
    expect (outcome.exit_code, outcome.stdout) == (1, "") and outcome.stderr.contains("pull-up")
    expect ok("show") == """
      Lane A: 0 of 285 ft free, and 70 ft more if its drivers pull up
        P  70 ft  leaves 2099-01-09 06:00 UTC  parked
        Q  70 ft  leaves 2099-01-09 07:00 UTC  parked
        X  75 ft  leaves 2099-01-09 08:00 UTC  waiting until 2099-01-08 22:00 UTC
      Lane B: 0 of 375 ft free, and 235 ft more if its drivers pull up
        R  70 ft  leaves 2099-01-09 09:00 UTC  parked
        Y  70 ft  leaves 2099-01-09 10:00 UTC  waiting until 2099-01-08 22:00 UTC

      """
    expect ok("pull-up A") == """
      Lane A: 70 of 285 ft free
      Send X to lane A. It leaves 2099-01-09 08:00 UTC.
      The place is held until 2099-01-08 22:00 UTC.

      """
    expect ok("reroute Y {until}") == """
      Send Y to lane A. It leaves 2099-01-09 10:00 UTC.
      The place is held until 2099-01-08 22:00 UTC.

      """
  })
}

test "a waiting hold joins the back of its lane, and ends the expired holds there" with scenarios {
  with_lot(() => {
    _ = ok("remove-lane B")
    holds = [held(truck("H", 70, 13)), held(truck("L", 70, 14), :expired)]
    write_lane("A", 300, [truck("P", 70, 12)], holds, stranded: 75)
    expect ok("hold N 160 2099-01-09T08:00Z --until 2099-01-08T22:00Z --make-room") == """
      N waits for lane A. It leaves 2099-01-09 08:00 UTC.
      The place is held until 2099-01-08 22:00 UTC.
      Now, in lane A, wake P, H (on its way) to pull up and let in N.
      By 2099-01-09 08:00 UTC, in lane A, wake P, H (on its way) to let out N (on its way).

      """
    expect run_command("park L A").exit_code == 1
    _ = ok("park H A")
  })
}

test "--make-room makes no difference if any lane has the free feet, even an unsuitable one"
    with scenarios {
  with_lot(() => {
    write_lane("A", 150, [truck("P", 40, 5)], stranded: 100)
    write_lane("B", 220, [truck("Q", 40, 9)], stranded: 110)
    expect ok("hold X 70 2099-01-09T06:00 {each("", "--make-room")}") == """
      Send X to lane B. It leaves 2099-01-09 06:00 UTC.
      The place is held until 2027-01-08 21:15 UTC.
      By 2099-01-09 06:00 UTC, in lane B, wake Q to let out X (on its way).

      """
  })
}

test "a truck waits for 30 minutes, and only --make-room adds another behind it" with scenarios {
  with_lot(() => {
    _ = ok("remove-lane B")
    write_lane("A", 150, [truck("P", 40, 5)], stranded: 60)
    expect ok("hold X 70 06:00 --make-room").contains("is held until 2027-01-08 21:30 UTC.")
    expect_failure("hold X 10 06:00 --make-room", 1, "X already has a hold in lane A")
    expect_failure("hold P 10 06:00 --make-room", 1, "P is already parked in lane A")
    expect_failure("hold Y 41 06:00 {each("", "--make-room")}", 1, "no lane has 41 ft free for Y")
    advice = "no lane has 40 ft free for Y. With --make-room, it can wait for lane A"
    expect_failure("hold Y 40 06:00", 1, "{advice}, if you wake P to pull up")
    _ = ok("leave P")
    expect_failure("hold Y 40 06:00", 1, "{advice}, with nobody to wake")
    expect ok("hold Y 40 06:00 --make-room").ends_with("use `pull-up A` to let in X, Y.\n")
    move_clock(31m)
    expect ok("hold X 150 06:00").starts_with("Send X to lane A.")
  })
}

test "a truck gets the lane that it asks for, even if another would waste less" with scenarios {
  with_lot(() => {
    write_lane("A", 225, [truck("P", 70, 6)])
    write_lane("B", 300)
    write_lane("C", 173, [truck("R", 70, 5)], stranded: 60)
    until = "--until 2099-01-08T22:00Z"
    expect ok("hold X 70 2099-01-09T08:00Z {until} --lane B") == """
      Send X to lane B. It leaves 2099-01-09 08:00 UTC.
      The place is held until 2099-01-08 22:00 UTC.

      """
    expect_failure(
      "hold Y 70 2099-01-09T09:00Z {until} --lane C",
      1,
      "Y needs 70 ft, but lane C has 43 ft free, and 60 ft more if its drivers pull up",
    )
    outcome = run_command("hold Y 70 2099-01-09T09:00Z {until} --lane A --make-room")
    expect (outcome.exit_code, outcome.stdout) == (2, "")
    expect outcome.stderr.contains("--lane and --make-room can't be given together")
    expect ok("show") == """
      Lane A: 155 of 225 ft free
        P  70 ft  leaves 2099-01-09 06:00 UTC  parked
      Lane B: 230 of 300 ft free
        X  70 ft  leaves 2099-01-09 08:00 UTC  held until 2099-01-08 22:00 UTC
      Lane C: 43 of 173 ft free, and 60 ft more if its drivers pull up
        R  70 ft  leaves 2099-01-09 05:00 UTC  parked

      """
  })
}

test "asking for a lane ends its expired holds, and the truck's own" with scenarios {
  with_lot(() => {
    write_lane("A", 150, [truck("P", 70, 6)], [held(truck("L", 70, 7), :expired)])
    write_lane("B", 150, [truck("R", 70, 7)], [held(truck("N", 80, 8), :expired)])
    expect ok("hold N 80 2099-01-09T08:00Z --until 2099-01-08T22:00Z --lane a") == """
      Send N to lane A. It leaves 2099-01-09 08:00 UTC.
      The place is held until 2099-01-08 22:00 UTC.

      """
    expect ok("show") == """
      Lane A: 0 of 150 ft free
        P  70 ft  leaves 2099-01-09 06:00 UTC  parked
        N  80 ft  leaves 2099-01-09 08:00 UTC  held until 2099-01-08 22:00 UTC
      Lane B: 80 of 150 ft free
        R  70 ft  leaves 2099-01-09 07:00 UTC  parked

      """
  })
}

test "if no lane is suitable, a truck gets the one it asks for, and isn't tied to it"
    with scenarios {
  with_lot(() => {
    write_lane("A", 300, [truck("P", 70, 12), truck("Q", 70, 13)])
    write_lane("B", 150, [truck("R", 70, 12)])
    expect ok("hold X 70 2099-01-09T08:00Z --until 2099-01-08T22:00Z --lane A") == """
      Send X to lane A. It leaves 2099-01-09 08:00 UTC.
      The place is held until 2099-01-08 22:00 UTC.
      By 2099-01-09 08:00 UTC, in lane A, wake P, Q to let out X (on its way).

      """
    _ = ok("leave R")
    expect ok(each("reroute X", "replan X 2099-01-09T09:00")).contains("Send X to lane B.")
  })
}

test "asking can't put a truck behind a later one while another lane is suitable" with scenarios {
  with_lot(() => {
    _ = ok("hold P 70 08:00 --lane B")
    if each(false, true) { _ = ok("park P B") }
    expect_failure(
      "hold X 70 07:59 --lane B",
      1,
      "in lane B, X would be behind a truck that leaves later. Lane A would suit it",
    )

    // A truck that leaves in the same minute isn't later, and a lane that's too short doesn't suit.
    expect ok("hold X 10 08:00 --lane B").starts_with("Send X to lane B.")
    _ = ok("hold Q 100 05:00 --lane A")
    expect ok("hold Y 51 07:00 --lane B").starts_with("Send Y to lane B.")
  })
}

test "a later truck whose hold has expired doesn't stand in the way of a request" with scenarios {
  with_lot(() => {
    _ = ok("hold {each("X", "LATE")} 200 09:00")
    move_clock(16m)
    expect ok("hold X 70 06:00 --lane B") == """
      Send X to lane B. It leaves 2027-01-09 06:00 UTC.
      The place is held until 2027-01-08 21:31 UTC.

      """
  })
}

test "a request that can't be met is refused, and leaves expired holds alone" with scenarios {
  with_lot(() => {
    write_lane("A", 150, [truck("P", 40, 5)], [waiting(truck("W", 70, 6))], stranded: 60)
    holds = [held(truck("H", 70, 6)), held(truck("LATE", 70, 7), :expired)]
    write_lane("B", 220, holds: holds)
    (arguments, message) = each(
      ("LATE 10 06:00 --lane C", "there's no lane C"),
      ("P 10 06:00 --lane B", "P is already parked in lane A"),
      ("W 10 06:00 --lane B", "W already has a hold in lane A"),
      ("H 10 06:00 --lane B", "H already has a hold in lane B"),
      (
        "N 151 06:00 --lane B",
        "N needs 151 ft, but lane B has 150 ft free. Room there is held for H",
      ),
      (
        "LATE 10 06:00 --lane A",
        "LATE needs 10 ft, but lane A has 0 ft free, and 40 ft more if its drivers pull up. "
          + "Room there is held for W",
      ),
    )
    expect_failure("hold {arguments}", 1, message)
  })
}

test "a truck gets the lane that wastes least, and another when it has to leave earlier"
    with scenarios {
  with_lot(() => {
    write_lane("A", 220, [truck("P", 70, 9)])
    write_lane("B", 150, [truck("Q", 70, 5)])
    write_lane("C", 140, [truck("R", 70, 11)])
    write_lane("D", 300)
    expect ok("hold X 70 2099-01-09T10:00Z --until 2099-01-08T22:00Z") == """
      Send X to lane B. It leaves 2099-01-09 10:00 UTC.
      The place is held until 2099-01-08 22:00 UTC.

      """
    expect ok("replan X 2099-01-09T04:00Z --until 2099-01-08T22:00Z") == """
      X has to change lanes.
      Send X to lane D. It leaves 2099-01-09 04:00 UTC.
      The place is held until 2099-01-08 22:00 UTC.

      """
    expect ok("park X D") == "X is parked in lane D.\n"
  })
}

test "the earliest wake call is first, and a truck that's let out strands its room" with scenarios {
  with_lot(() => {
    write_lane("A", 220, [truck("P", 70, 9), truck("Q", 70, 7), truck("R", 70, 10)])
    write_lane("B", 150, [overdue_truck("S", 70, 6), truck("T", 70, 5)])
    expect ok("wake") == """
      By 2099-01-09 05:00 UTC, in lane B, wake S (due out) to let out T.
      By 2099-01-09 07:00 UTC, in lane A, wake P to let out Q.

      """
    expect_failure("leave Q", 1, "Q isn't at the front. Wake P, and add --woken once it's out")
    expect ok("leave Q --woken") == "Q has left lane A.\n"
    expect ok("show") == """
      Lane A: 10 of 220 ft free, and 70 ft more if its drivers pull up
        P  70 ft  leaves 2099-01-09 09:00 UTC  parked
        R  70 ft  leaves 2099-01-09 10:00 UTC  parked
      Lane B: 10 of 150 ft free
        S  70 ft  leaves 2026-01-09 06:00 UTC  parked
        T  70 ft  leaves 2099-01-09 05:00 UTC  parked

      """
  })
}
