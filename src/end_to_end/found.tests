// `found`, which records a truck where it really stands.
import server/scenarios { move_clock, run_command }
import ../main { expect_failure, ok, with_lot }
import ./lane_files { held, overdue_truck, truck, waiting, write_lane }

test "a truck that pulled into the wrong lane is recorded there, and gives up its hold"
    with scenarios {
  with_lot(() => {
    write_lane("A", 150, holds: [held(truck("X", 70, 5), each(:live, :expired))])
    write_lane("B", 150, parked: [truck("P", 70, 7)])
    expect ok("found X B") == """
      X is parked in lane B.
      By 2099-01-09 05:00 UTC, in lane B, wake P to let out X.

      """
    expect ok("show") == """
      Lane A: 150 of 150 ft free
      Lane B: 10 of 150 ft free
        P  70 ft  leaves 2099-01-09 07:00 UTC  parked
        X  70 ft  leaves 2099-01-09 05:00 UTC  parked

      """
  })
}

test "a found truck keeps an overdue departure" with scenarios {
  with_lot(() => {
    _ = ok("hold X 70 22:00") + ok("park X A")
    move_clock(2h)
    expect ok("found X B") == "X is parked in lane B.\n"
    expect ok("show") == """
      Lane A: 150 of 150 ft free
      Lane B: 150 of 220 ft free
        X  70 ft  leaves 2027-01-08 22:00 UTC  parked

      """
  })
}

test "a truck that's found in its own lane needs no room, and ends nobody's hold" with scenarios {
  with_lot(() => {
    holds = [held(truck("X", 40, 6), each(:live, :expired)), held(truck("LATE", 30, 9), :expired)]
    write_lane("A", 150, [truck("P", 40, 7), truck("Q", 30, 5)], holds, stranded: 10)
    _ = ok("found X A")

    // This is the README's way to move a truck to the back.
    _ = ok("found P A --ahead-of X") + ok("found X A --ahead-of P")
    expect ok("show") == """
      Lane A: 30 of 150 ft free, and 10 ft more if its drivers pull up
        Q     30 ft  leaves 2099-01-09 05:00 UTC  parked
        X     40 ft  leaves 2099-01-09 06:00 UTC  parked
        P     40 ft  leaves 2099-01-09 07:00 UTC  parked
        LATE  30 ft  leaves 2099-01-09 09:00 UTC  hold expired 2026-01-08 22:00 UTC
      Lane B: 220 of 220 ft free

      """
  })
}

test "a found truck that doesn't fit is refused, with what takes up the room" with scenarios {
  with_lot(() => {
    write_lane("A", 150, parked: [truck("X", 70, 5)])
    holds = [
      held(truck("H1", 40, 8)),
      held(truck("LATE", 40, 8), :expired),
      held(truck("H2", 40, 8)),
    ]
    write_lane("B", 220, [truck("P", 60, 4)], holds, stranded: 20)
    expect_failure(
      "found X B",
      1,
      "X needs 70 ft, but lane B has 60 ft free, and 20 ft more if its drivers pull up. "
        + "Room there is held for H1, H2",
    )
    _ = ok(each("cancel H1", "pull-up B"))
    expect ok("found X B").starts_with("X is parked in lane B.\n")
    expect run_command("park LATE B").exit_code == 1
  })
}

test "stranded room doesn't count against a found truck once the lane is unused" with scenarios {
  with_lot(() => {
    write_lane("A", 150, holds: [held(truck("LATE", 70, 8), :expired)], stranded: 70)
    write_lane("B", 400, parked: [truck("LONG", 151, 5), truck("X", 150, 6)])
    expect_failure("found LONG A", 1, "LONG needs 151 ft, but lane A has 150 ft free")
    _ = ok("found X A")
    expect ok("show").starts_with("Lane A: 0 of 150 ft free\n")
  })
}

test "a late driver who stands in a lane after their hold has gone can be recorded" with scenarios {
  with_lot(() => {
    _ = ok("hold LATE 70 06:00")
    move_clock(16m)
    _ = ok("hold NEXT 70 07:00")
    expect_failure("found LATE A", 1, "LATE isn't on record, so give its --feet and --leaves")
    expect ok("found la-te a --feet 70 --leaves 06:00") == "LATE is parked in lane A.\n"
    expect ok("show") == """
      Lane A: 10 of 150 ft free
        LATE  70 ft  leaves 2027-01-09 06:00 UTC  parked
        NEXT  70 ft  leaves 2027-01-09 07:00 UTC  held until 2027-01-08 21:31 UTC
      Lane B: 220 of 220 ft free

      """
  })
}

test "a length and a departure are refused for a truck that's parked or has a live hold"
    with scenarios {
  with_lot(() => {
    write_lane(
      "A",
      150,
      [truck("P", 40, 5)],
      [held(truck("LIVE", 40, 6)), held(truck("LATE", 40, 7), :expired)],
    )
    name = each("P", "LIVE")
    expect_failure(
      "found {name} {each("A", "B")} --feet 40 --leaves 06:00",
      1,
      "{name} is on record already, so leave out --feet and --leaves",
    )
  })
}

test "a truck with only an expired hold is recorded as typed" with scenarios {
  with_lot(() => {
    _ = ok("remove-lane B")
    old_truck = overdue_truck("L", 40, 6)
    write_lane("A", 150, holds: [each(held(old_truck, :expired), waiting(old_truck, :expired))])
    expect ok("found L A --feet 75 --leaves 2099-01-09T10:00Z") == "L is parked in lane A.\n"
    expect ok("show")
      == "Lane A: 75 of 150 ft free\n  L  75 ft  leaves 2099-01-09 10:00 UTC  parked\n"
    expect_failure("hold NEXT 110 06:00", 1, "no lane has 110 ft free for NEXT")
  })
}

test "a truck that's typed in afresh needs room, even in its expired hold's lane" with scenarios {
  with_lot(() => {
    holds = ["L", "LATE"].map(name => held(truck(name, 40, 6), :expired))
    write_lane("A", 150, [truck("P", 70, 5)], holds)
    write_lane("B", 150, [truck("Q", 70, 5)])
    lane = each("A", "B")
    expect_failure(
      "found L {lane} --feet 81 --leaves 2099-01-09T10:00Z",
      1,
      "L needs 81 ft, but lane {lane} has 80 ft free",
    )
    _ = ok("found L {lane} --feet 80 --leaves 2099-01-09T10:00Z")
    shown = ok("show")
    expect shown.contains("Lane {lane}: 0 of 150 ft free\n") and shown.count("  L ") == 1
    expect shown.contains("LATE") == (lane == "B")
  })
}

test "a found truck's length and departure come together, and are read as `hold` reads them"
    with scenarios {
  with_lot(() => {
    options = each("--feet 70", "--leaves 06:00", "--feet 0 --leaves 06:00", "--feet 70 --leaves x")
    expect run_command("found N A {options}").exit_code == 2
    expect_failure(
      "found N A --feet 70 --leaves 2027-01-08T20:00",
      2,
      "that departure is in the past",
    )
    expect_failure("found N C --feet 70 --leaves 06:00", 1, "there's no lane C")
    _ = ok("found N A --feet 70 --leaves now")
    expect ok("show").contains("N  70 ft  leaves 2027-01-08 21:00 UTC  parked")
  })
}

test "a stranger can't take the room of a driver who is on the way" with scenarios {
  with_lot(() => {
    write_lane("A", 220, [truck("P", 70, 6)], [held(truck("COMING1", 100, 8))])
    expect_failure(
      "found N A --feet 51 --leaves 2099-01-09T07:00Z",
      1,
      "N needs 51 ft, but lane A has 50 ft free. Room there is held for COMING1",
    )
    expect ok("found N A --feet 50 --leaves 2099-01-09T07:00Z") == "N is parked in lane A.\n"
  })
}

test "a truck is recorded between two others, and a late driver's place goes" with scenarios {
  with_lot(() => {
    parked = [truck("P", 70, 6), truck("Q", 70, 8)]
    write_lane("A", 220, parked, [held(truck("LATE", 70, 9), :expired)])
    expect ok("found N A --feet 80 --leaves 2099-01-09T07:00Z --ahead-of Q")
      == "N is parked in lane A.\n"

    // Setting the clock back doesn't revive the hold.
    move_clock(each(0s, -24h * 400))
    outcome = run_command("park LATE A")
    expect (outcome.exit_code, outcome.stdout) == (1, "") and outcome.stderr.contains("found")
  })
}

test "a lane's order is corrected, and a parked truck that's found elsewhere strands its room"
    with scenarios {
  with_lot(() => {
    write_lane("A", 220, [truck("P", 70, 8), truck("Q", 70, 6), truck("R", 70, 9)])
    write_lane("B", 150, holds: [held(truck("H", 70, 7))])
    write_lane("C", 75)
    expect ok("found Q A --ahead-of P") == "Q is parked in lane A.\n"
    expect ok("found P B") == """
      P is parked in lane B.
      By 2099-01-09 07:00 UTC, in lane B, wake P to let out H (on its way).
      Lane C would suit H. If you can reach the driver, use `reroute H`.

      """
    expect ok("show") == """
      Lane A: 10 of 220 ft free, and 70 ft more if its drivers pull up
        Q  70 ft  leaves 2099-01-09 06:00 UTC  parked
        R  70 ft  leaves 2099-01-09 09:00 UTC  parked
      Lane B: 10 of 150 ft free
        P  70 ft  leaves 2099-01-09 08:00 UTC  parked
        H  70 ft  leaves 2099-01-09 07:00 UTC  held until 2099-01-08 22:00 UTC
      Lane C: 75 of 75 ft free

      """
  })
}

test "a truck goes directly ahead of the one that's named, wherever it was" with scenarios {
  with_lot(() => {
    parked = ["P", "Q", "R"].map(name => truck(name, 20, 6))
    write_lane("A", 150, parked, [held(truck("H", 20, 6))])
    write_lane("B", 150, [truck("X", 20, 6)])
    (name, other, order) = each(
      ("P", "R", "QPRH"),
      ("P", "Q", "PQRH"),
      ("R", "P", "RPQH"),
      ("H", "Q", "PHQR"),
      ("X", "P", "XPQRH"),
    )
    _ = ok("found {name} A --ahead-of {other}")
    rows = ok("show").cut_text("Lane B").0.lines()[1..].map(row => "{row.trim().cut(' ').0}")
    expect rows.join("") == order
  })
}

test "seeing a truck where it's parked doesn't move it, or lose a wake call" with scenarios {
  with_lot(() => {
    write_lane("A", 220, [truck("P", 70, 1), truck("Q", 70, 9), truck("R", 70, 5)])
    for (name, behind) in [("Q", "R"), ("P", "Q, R")] {
      expect_failure(
        "found {name} A",
        1,
        "{name} is already parked in lane A, ahead of {behind}. "
          + "To change the order, use --ahead-of",
      )
    }

    call = "By 2099-01-09 05:00 UTC, in lane A, wake Q to let out R.\n"
    expect ok("found R A") == "R is parked in lane A.\n{call}"
    expect ok("found Q A --ahead-of R") == "Q is parked in lane A.\n{call}"
    expect ok("wake") == call
  })
}

test "--ahead-of has to name another truck that's parked in that lane" with scenarios {
  with_lot(() => {
    write_lane("A", 150, [truck("P", 20, 6)], [held(truck("H", 20, 6))])
    write_lane("B", 150, [truck("X", 20, 6)])
    (name, other) = each(("P", "P"), ("H", "H"), ("X", "X"), ("X", "H"), ("H", "X"), ("H", "Z"))
    message = "{other} isn't another truck that's parked in lane A"
    expect_failure("found {name} A --ahead-of {other}", 1, message)
  })
}

test "a truck that has backed into stranded room is recorded there" with scenarios {
  with_lot(() => {
    _ = ok("remove-lane B")
    write_lane("A", 290, [truck("R", 70, 8), truck("S", 70, 9)], stranded: 140)
    expect ok("found N A --ahead-of R --feet 70 --leaves 2099-01-09T05:00Z")
      == "N is parked in lane A.\n"
    expect ok("show") == """
      Lane A: 0 of 290 ft free, and 80 ft more if its drivers pull up
        N  70 ft  leaves 2099-01-09 05:00 UTC  parked
        R  70 ft  leaves 2099-01-09 08:00 UTC  parked
        S  70 ft  leaves 2099-01-09 09:00 UTC  parked

      """
    expect run_command("hold NEXT 1 06:00").exit_code == 1
  })
}

test "a truck that's found ahead of another takes the free feet first, and no live hold's"
    with scenarios {
  with_lot(() => {
    holds = [held(truck("H", 40, 9)), waiting(truck("LATE", 40, 9), :expired)]
    write_lane("A", 220, [truck("R", 70, 8)], holds, stranded: 80)
    room = "lane A has 30 ft free, and 80 ft more if its drivers pull up. Room there is held for H"
    expect_failure("found N A --feet 31 --leaves 5h", 1, "N needs 31 ft, but {room}")
    expect_failure("found N A --feet 111 --leaves 5h --ahead-of R", 1, "N needs 111 ft, but {room}")
    (feet, heading) = each(
      (20, "10 of 220 ft free, and 80 ft more if its drivers pull up"),
      (31, "0 of 220 ft free, and 79 ft more if its drivers pull up"),
      (110, "0 of 220 ft free"),
    )
    if each(false, true) {
      write_lane("B", 220, [truck("N", feet, 5)])
      _ = ok("found N A --ahead-of R")
    } else {
      _ = ok("found N A --ahead-of R --feet {feet} --leaves 5h")
    }

    shown = ok("show")
    expect shown.starts_with("Lane A: {heading}\n") and not shown.contains("LATE")
    _ = ok("park H A")
  })
}

test "a found truck can't have stranded room while a live hold waits for the lane" with scenarios {
  with_lot(() => {
    write_lane("A", 290, [truck("R", 70, 8)], [waiting(truck("X", 70, 9))], stranded: 210)
    expect_failure(
      "found N A --ahead-of R --feet 70 --leaves 5h",
      1,
      "N needs 70 ft, but lane A has 0 ft free, and 150 ft more if its drivers pull up. "
        + "Room there is held for X",
    )
  })
}
