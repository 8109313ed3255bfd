// `replan` and `reroute`, which change a departure, or move or renew a hold.
import server/scenarios { move_clock, run_command }
import ../main { expect_failure, failure, has_expired, ok, with_lot }
import ./lane_files { held, truck, waiting, write_lane }

test "a parked truck's new plan lists who must be woken" with scenarios {
  with_lot(() => {
    _ = ok("hold X 70 05:00") + ok("park X A") + ok("hold Y 70 06:00") + ok("park Y A")
    expect ok("replan X 07:00") == """
      X now leaves 2027-01-09 07:00 UTC.
      By 2027-01-09 06:00 UTC, in lane A, wake X to let out Y.

      """
    expect ok("replan Y 07:00") == "Y now leaves 2027-01-09 07:00 UTC.\n"
    expect run_command("replan Z 07:00") == failure(1, "Z isn't parked here, and has no hold")
  })
}

test "a driver whose own new plan spoils their place is sent to a suitable lane" with scenarios {
  with_lot(() => {
    _ = ok("hold X 70 05:00") + ok("hold Y 70 06:00")
    expect ok("replan Y 05:30") == "Y now leaves 2027-01-09 05:30 UTC.\n"
    expect ok("replan Y 04:00").starts_with("Y has to change lanes.\nSend Y to lane B.")
    expect ok("wake") == "Nobody needs to be woken.\n"
  })
}

test "a new plan moves nobody else, and no driver who has no suitable lane" with scenarios {
  with_lot(() => {
    _ = ok("hold X 70 05:00 --until 1h") + ok("hold Y 70 06:00")
    expect ok("replan X 07:00") == """
      X now leaves 2027-01-09 07:00 UTC.
      By 2027-01-09 06:00 UTC, in lane A, wake X (on its way) to let out Y (on its way).
      Lane B would suit Y. If you can reach the driver, use `reroute Y`.

      """
    _ = ok("hold Z 200 09:00 --until 20m")
    expect ok("replan Y 04:00") == """
      Y now leaves 2027-01-09 04:00 UTC.
      By 2027-01-09 04:00 UTC, in lane A, wake X (on its way) to let out Y (on its way).

      """
    move_clock(16m)
    expect ok("replan Y 03:00") == "Y now leaves 2027-01-09 03:00 UTC.\n" + has_expired

    // Lane B suits Y once Z's hold has expired too.
    move_clock(5m)
    expect ok("replan Y 03:00").starts_with("Y has to change lanes.\nSend Y to lane B.")
  })
}

test "a driver who phones ahead keeps the place until the time that's given" with scenarios {
  with_lot(() => {
    _ = ok("remove-lane B") + ok("hold X 150 06:00")
    expect ok("replan X 9h --until 2h")
      == "X now leaves 2027-01-09 06:00 UTC.\nThe place is held until 2027-01-08 23:00 UTC.\n"
    expect ok("replan X 07:00") == "X now leaves 2027-01-09 07:00 UTC.\n"
    move_clock(1h)
    expect_failure("hold NEXT 70 06:00", 1, "no lane has 70 ft free for NEXT")

    // An earlier time counts too.
    expect ok("replan X 07:00 --until 5m").ends_with("is held until 2027-01-08 22:05 UTC.\n")
    move_clock(6m)
    _ = ok("hold NEXT 70 06:00") + ok("park NEXT A")
    expect ok("replan NEXT 07:00 --until 2h") == "NEXT now leaves 2027-01-09 07:00 UTC.\n"
  })
}

test "a replanned hold that stays is renewed if it's live, and else said to have expired"
    with scenarios {
  with_lot(() => {
    _ = ok("remove-lane B")
    holds = [held(truck("Y", 70, 11), :expired), held(truck("X", 70, 12))]
    write_lane("A", 220, [truck("P", 70, 10)], holds)
    expect ok("replan X 2099-01-09T09:00Z --until 2099-01-08T23:30Z") == """
      X now leaves 2099-01-09 09:00 UTC.
      The place is held until 2099-01-08 23:30 UTC.
      By 2099-01-09 09:00 UTC, in lane A, wake P to let out X (on its way).

      """
    expect ok("replan Y 2099-01-09T13:00Z {each("--until 2099-01-08T23:30Z", "")}") == """
      Y now leaves 2099-01-09 13:00 UTC.
      Its hold has expired. Use `hold` for a new one.
      By 2099-01-09 09:00 UTC, in lane A, wake P to let out X (on its way).

      """
    expect ok("show") == """
      Lane A: 80 of 220 ft free
        P  70 ft  leaves 2099-01-09 10:00 UTC  parked
        Y  70 ft  leaves 2099-01-09 13:00 UTC  hold expired 2026-01-08 22:00 UTC
        X  70 ft  leaves 2099-01-09 09:00 UTC  held until 2099-01-08 23:30 UTC

      """
  })
}

test "a renewed hold keeps its position, and still waits" with scenarios {
  with_lot(() => {
    _ = ok("remove-lane B")
    holds = ["X", "Y"].map(name => waiting(truck(name, 40, 6)))
    write_lane("A", 150, [truck("P", 40, 5)], holds, stranded: 100)
    _ = ok("replan X 2099-01-09T06:00 --until 2h")
    expect ok("show") == """
      Lane A: 0 of 150 ft free, and 30 ft more if its drivers pull up
        P  40 ft  leaves 2099-01-09 05:00 UTC  parked
        X  40 ft  leaves 2099-01-09 06:00 UTC  waiting until 2027-01-08 23:00 UTC
        Y  40 ft  leaves 2099-01-09 06:00 UTC  waiting until 2099-01-08 22:00 UTC

      """
  })
}

test "a driver who has been overtaken is rerouted only when a gate asks" with scenarios {
  with_lot(() => {
    _ = ok("hold X 70 05:00") + ok("hold Y 70 06:00")
    expect run_command("reroute X")
      == failure(1, "X isn't on its way to a place that another lane would improve on")
    expect ok("park Y A")
      .ends_with("Lane B would suit X. If you can reach the driver, use `reroute X`.\n")
    expect ok("reroute X").starts_with("Send X to lane B.")
    expect ok("wake") == "Nobody needs to be woken.\n"
    expect ok("show").starts_with("Lane A: 80 of 150 ft free")
  })
}

test "a late driver whose new plan spoils their place is sent to a suitable lane" with scenarios {
  with_lot(() => {
    _ = ok("hold X 70 05:00") + ok("park X A") + ok("hold LATE 70 06:00")
    move_clock(16m)
    expect ok("replan LATE 05:00") == "LATE now leaves 2027-01-09 05:00 UTC.\n" + has_expired
    expect ok("replan LATE 04:00") == """
      LATE has to change lanes.
      Send LATE to lane B. It leaves 2027-01-09 04:00 UTC.
      The place is held until 2027-01-08 21:31 UTC.

      """
    expect run_command("park LATE A").exit_code == 1
    expect ok("park LATE B") == "LATE is parked in lane B.\n"
  })
}

test "a driver who is reached only after their hold has expired can still be rerouted"
    with scenarios {
  with_lot(() => {
    _ = ok("hold LATE 70 05:00") + ok("hold Y 70 06:00")
    expect ok("park Y A").ends_with("use `reroute LATE`.\n")
    move_clock(16m)

    // The driver may never come, so the wake list no longer asks for this.
    expect ok("wake") == "Nobody needs to be woken.\n"
    expect ok("reroute LATE").starts_with("Send LATE to lane B.")
    expect ok("show").count("LATE") == 1
  })
}
