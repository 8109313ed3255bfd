// Waiting holds, from `hold --make-room` until `pull-up`.
import server/scenarios { move_clock, run_command }
import ../main { expect_failure, has_expired, ok, with_lot }
import ./lane_files { held, overdue_truck, truck, waiting, write_lane }

test "room is made when the lot only looks full" with scenarios {
  with_lot(() => {
    write_lane("A", 285, [truck("P", 70, 6), truck("Q", 70, 7)], stranded: 140)
    write_lane("B", 375, [truck("R", 70, 9)], stranded: 300)
    until = "--until 2099-01-08T22:00Z"
    expect_failure(
      "hold Y 70 2099-01-09T10:00Z {until}",
      1,
      "no lane has 70 ft free for Y. With --make-room, it can wait for lane B, if you wake R to pull up",
    )
    expect ok("hold Y 70 2099-01-09T10:00Z {until} --make-room") == """
      Y waits for lane B. It leaves 2099-01-09 10:00 UTC.
      The place is held until 2099-01-08 22:00 UTC.
      Now, in lane B, wake R to pull up and let in Y.

      """
    expect ok("hold X 75 2099-01-09T08:00Z {until} --make-room") == """
      X waits for lane A. It leaves 2099-01-09 08:00 UTC.
      The place is held until 2099-01-08 22:00 UTC.
      Now, in lane A, wake P, Q to pull up and let in X.

      """
    outcome = run_command("park X A")
    expect (outcome.exit_code, outcome.stdout) == (1, "") and outcome.stderr.contains("pull-up")
    expect ok("show") == """
      Lane A: 0 of 285 ft free, and 70 ft more if its drivers pull up
        P  70 ft  leaves 2099-01-09 06:00 UTC  parked
        Q  70 ft  leaves 2099-01-09 07:00 UTC  parked
        X  75 ft  leaves 2099-01-09 08:00 UTC  waiting until 2099-01-08 22:00 UTC
      Lane B: 0 of 375 ft free, and 235 ft more if its drivers pull up
        R  70 ft  leaves 2099-01-09 09:00 UTC  parked
        Y  70 ft  leaves 2099-01-09 10:00 UTC  waiting until 2099-01-08 22:00 UTC

      """
    expect ok("pull-up A") == """
      Lane A: 70 of 285 ft free
      Send X to lane A. It leaves 2099-01-09 08:00 UTC.
      The place is held until 2099-01-08 22:00 UTC.

      """
    expect ok("reroute Y {until}") == """
      Send Y to lane A. It leaves 2099-01-09 10:00 UTC.
      The place is held until 2099-01-08 22:00 UTC.

      """
  })
}

test "a waiting hold joins the back of its lane, and ends the expired holds there" with scenarios {
  with_lot(() => {
    _ = ok("remove-lane B")
    holds = [held(truck("H", 70, 13)), held(truck("L", 70, 14), :expired)]
    write_lane("A", 300, [truck("P", 70, 12)], holds, stranded: 75)
    expect ok("hold N 160 2099-01-09T08:00Z --until 2099-01-08T22:00Z --make-room") == """
      N waits for lane A. It leaves 2099-01-09 08:00 UTC.
      The place is held until 2099-01-08 22:00 UTC.
      Now, in lane A, wake P, H (on its way) to pull up and let in N.
      By 2099-01-09 08:00 UTC, in lane A, wake P, H (on its way) to let out N (on its way).

      """
    expect run_command("park L A").exit_code == 1
    _ = ok("park H A")
  })
}

test "--make-room makes no difference if any lane has the free feet, even an unsuitable one"
    with scenarios {
  with_lot(() => {
    write_lane("A", 150, [truck("P", 40, 5)], stranded: 100)
    write_lane("B", 220, [truck("Q", 40, 9)], stranded: 110)
    expect ok("hold X 70 2099-01-09T06:00 {each("", "--make-room")}") == """
      Send X to lane B. It leaves 2099-01-09 06:00 UTC.
      The place is held until 2027-01-08 21:15 UTC.
      By 2099-01-09 06:00 UTC, in lane B, wake Q to let out X (on its way).

      """
  })
}

test "a truck waits for 30 minutes, and only --make-room adds another behind it" with scenarios {
  with_lot(() => {
    _ = ok("remove-lane B")
    write_lane("A", 150, [truck("P", 40, 5)], stranded: 60)
    expect ok("hold X 70 06:00 --make-room").contains("is held until 2027-01-08 21:30 UTC.")
    expect_failure("hold X 10 06:00 --make-room", 1, "X already has a hold in lane A")
    expect_failure("hold P 10 06:00 --make-room", 1, "P is already parked in lane A")
    expect_failure("hold Y 41 06:00 {each("", "--make-room")}", 1, "no lane has 41 ft free for Y")
    advice = "no lane has 40 ft free for Y. With --make-room, it can wait for lane A"
    expect_failure("hold Y 40 06:00", 1, "{advice}, if you wake P to pull up")
    _ = ok("leave P")
    expect_failure("hold Y 40 06:00", 1, "{advice}, with nobody to wake")
    expect ok("hold Y 40 06:00 --make-room").ends_with("use `pull-up A` to let in X, Y.\n")
    move_clock(31m)
    expect ok("hold X 150 06:00").starts_with("Send X to lane A.")
  })
}

test "a lane that a live hold waits for has no free feet" with scenarios {
  with_lot(() => {
    write_lane("A", 150, [truck("P", 40, 5)], [waiting(truck("X", 70, 6))], stranded: 60)
    write_lane("B", 110, [truck("Q", 40, 5)], [waiting(truck("Y", 70, 6))], stranded: 60)
    write_lane("C", 150, [truck("R", 40, 5)], [waiting(truck("Z", 70, 6), :expired)], stranded: 60)
    expect ok("show") == """
      Lane A: 0 of 150 ft free, and 40 ft more if its drivers pull up
        P  40 ft  leaves 2099-01-09 05:00 UTC  parked
        X  70 ft  leaves 2099-01-09 06:00 UTC  waiting until 2099-01-08 22:00 UTC
      Lane B: 0 of 110 ft free
        Q  40 ft  leaves 2099-01-09 05:00 UTC  parked
        Y  70 ft  leaves 2099-01-09 06:00 UTC  waiting until 2099-01-08 22:00 UTC
      Lane C: 50 of 150 ft free, and 60 ft more if its drivers pull up
        R  40 ft  leaves 2099-01-09 05:00 UTC  parked
        Z  70 ft  leaves 2099-01-09 06:00 UTC  hold expired 2026-01-08 22:00 UTC

      """
    expect_failure(
      "found N A --feet 10 --leaves 06:00",
      1,
      "N needs 10 ft, but lane A has 0 ft free, and 40 ft more if its drivers pull up. "
        + "Room there is held for X",
    )
    expect ok("hold N 10 06:00").starts_with("Send N to lane C.")
  })
}

test "a waiting hold isn't confirmed in its lane, even once those ahead have gone" with scenarios {
  with_lot(() => {
    holds = [held(truck("H", 20, 5)), waiting(truck("X", 70, 6), each(:live, :expired))]
    write_lane("A", 150, [truck("P", 40, 5)], holds, stranded: 60)
    if each(false, true) { _ = ok("cancel H") + ok("leave P") }
    expect_failure(
      each("park X A", "found X A", "found X A --ahead-of P"),
      1,
      "X has to wait for room in lane A. Once its drivers have closed up to the front, "
        + "use `pull-up A`",
    )
  })
}

test "a pull-up lets in the trucks that wait, and gives each at least 15 minutes" with scenarios {
  with_lot(() => {
    holds = [
      held(truck("H", 20, 9), :in_five_minutes),
      waiting(truck("X", 20, 6)),
      waiting(truck("LATE", 20, 6), :expired),
      waiting(truck("Y", 20, 7), :in_five_minutes),
    ]
    write_lane("A", 150, [truck("P", 40, 5)], holds, stranded: 80)
    expect ok("pull-up A") == """
      Lane A: 50 of 150 ft free
      Send X to lane A. It leaves 2099-01-09 06:00 UTC.
      The place is held until 2099-01-08 22:00 UTC.
      Send Y to lane A. It leaves 2099-01-09 07:00 UTC.
      The place is held until 2027-01-08 21:15 UTC.
      By 2099-01-09 06:00 UTC, in lane A, wake H (on its way) to let out X (on its way).
      By 2099-01-09 07:00 UTC, in lane A, wake H (on its way) to let out Y (on its way).
      Lane B would suit X. If you can reach the driver, use `reroute X`.
      Lane B would suit Y. If you can reach the driver, use `reroute Y`.

      """
    expect ok("show").cut_text("Lane B").0 == """
      Lane A: 50 of 150 ft free
        P     40 ft  leaves 2099-01-09 05:00 UTC  parked
        H     20 ft  leaves 2099-01-09 09:00 UTC  held until 2027-01-08 21:05 UTC
        X     20 ft  leaves 2099-01-09 06:00 UTC  held until 2099-01-08 22:00 UTC
        LATE  20 ft  leaves 2099-01-09 06:00 UTC  hold expired 2026-01-08 22:00 UTC
        Y     20 ft  leaves 2099-01-09 07:00 UTC  held until 2027-01-08 21:15 UTC

      """
    expect ok("pull-up A") == "Lane A: 50 of 150 ft free\n"
    _ = ok("park LATE A") + ok("park X A") + ok("found Y A")
  })
}

test "a pull-up that lets a truck in ends with the wake list of that lane alone" with scenarios {
  with_lot(() => {
    write_lane("A", 150, [truck("P", 70, 12)], [waiting(truck("X", 70, 8))], stranded: 75)
    write_lane("B", 150, [truck("Q", 70, 12), truck("R", 70, 6)])
    expect ok("pull-up A") == """
      Lane A: 10 of 150 ft free
      Send X to lane A. It leaves 2099-01-09 08:00 UTC.
      The place is held until 2099-01-08 22:00 UTC.
      By 2099-01-09 08:00 UTC, in lane A, wake P to let out X (on its way).

      """
  })
}

test "a pull-up that lets nobody in prints no wake list" with scenarios {
  with_lot(() => {
    late = truck("LATE", 40, 8)
    hold = each(held(late, :expired), waiting(late, :expired))
    write_lane("A", 150, [truck("P", 40, 12), truck("Q", 40, 6)], [hold], stranded: 30)
    expect ok("pull-up A") == "Lane A: 70 of 150 ft free\n"
  })
}

test "a waiting hold makes a departing truck strand its room" with scenarios {
  with_lot(() => {
    parked = [truck("P", 40, 7), truck("Q", 30, 5)]
    write_lane("A", 150, parked, [waiting(truck("X", 70, 8))], stranded: 60)
    _ = ok("leave Q --woken") + ok("cancel X")
    expect ok("show")
      .starts_with("Lane A: 20 of 150 ft free, and 90 ft more if its drivers pull up\n")
  })
}

test "a wake list begins with the pull-ups that live holds wait for" with scenarios {
  with_lot(() => {
    parked = [overdue_truck("DUE", 20, 5), truck("P", 20, 5)]
    holds = [
      held(truck("GONE", 20, 5), :expired),
      held(truck("H", 20, 5)),
      waiting(truck("X", 20, 7)),
      waiting(truck("LATE", 20, 6), :expired),
      waiting(truck("Y", 20, 6)),
    ]
    write_lane("A", 150, parked, holds, stranded: 70)
    write_lane("B", 150, holds: [waiting(truck("Z", 70, 6))], stranded: 100)
    write_lane(
      "10",
      150,
      [truck("Q", 40, 5)],
      [waiting(truck("W", 70, 6), :expired)],
      stranded: 100,
    )
    expect ok("wake") == """
      Now, in lane A, wake DUE (due out), P, H (on its way) to pull up and let in X, Y.
      Now, in lane B, use `pull-up B` to let in Z.
      By 2099-01-09 05:00 UTC, in lane A, wake DUE (due out) to let out P.
      By 2099-01-09 05:00 UTC, in lane A, wake DUE (due out) to let out H (on its way).
      By 2099-01-09 06:00 UTC, in lane A, wake DUE (due out), X (on its way) to let out Y (on its way).
      By 2099-01-09 07:00 UTC, in lane A, wake DUE (due out) to let out X (on its way).

      """
    expect ok("replan Z 06:00")
      == "Z now leaves 2027-01-09 06:00 UTC.\nNow, in lane B, use `pull-up B` to let in Z.\n"
  })
}

test "a waiting truck is moved to a suitable lane, though it's behind nobody later" with scenarios {
  with_lot(() => {
    write_lane("A", 150, [truck("P", 40, 5)], [waiting(truck("X", 70, 6))], stranded: 60)
    expect ok("wake") == """
      Now, in lane A, wake P to pull up and let in X.
      Lane B would suit X. If you can reach the driver, use `reroute X`.

      """
    expect ok(each("reroute X", "replan X 2099-01-09T06:00")).ends_with("""
      Send X to lane B. It leaves 2099-01-09 06:00 UTC.
      The place is held until 2027-01-08 21:15 UTC.

      """)
    expect ok("show").starts_with("Lane A: 50 of 150 ft free, and 60 ft more")
    expect ok("park X B") == "X is parked in lane B.\n"
  })
}

test "no truck is moved to a lane that's unsuitable, or where it would have to wait"
    with scenarios {
  with_lot(() => {
    hold = each(waiting(truck("X", 70, 6)), held(truck("X", 70, 6)))
    write_lane("A", 150, [truck("P", 40, 7)], [hold], stranded: 40)
    write_lane("B", 220, [truck("Q", 40, 5)], stranded: 150)
    write_lane("C", 220, [truck("R", 40, 7)])
    shown = ok("show")
    expect_failure(
      "reroute X",
      1,
      "X isn't on its way to a place that another lane would improve on",
    )
    expect ok("replan X 2099-01-09T06:00").starts_with("X now leaves")
    expect ok("show") == shown
  })
}

test "an expired waiting hold is only moved from behind a later truck" with scenarios {
  with_lot(() => {
    write_lane("A", 150, [truck("P", 40, 5)], [waiting(truck("X", 70, 6), :expired)], stranded: 60)
    expect run_command("reroute X").exit_code == 1
    expect ok("replan X 2099-01-09T05:00") == "X now leaves 2099-01-09 05:00 UTC.\n" + has_expired
    expect ok("replan X 2099-01-09T04:00").starts_with("X has to change lanes.\nSend X to lane B.")
  })
}

test "a waiting hold is given up by `cancel`, or when its truck is found elsewhere" with scenarios {
  with_lot(() => {
    write_lane("A", 150, [truck("P", 40, 5)], [waiting(truck("X", 70, 6))], stranded: 60)
    _ = ok(each("cancel X", "found X B"))
    expect ok("show").cut_text("Lane B").0 == """
      Lane A: 50 of 150 ft free, and 60 ft more if its drivers pull up
        P  40 ft  leaves 2099-01-09 05:00 UTC  parked

      """
  })
}
