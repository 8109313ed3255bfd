// `hold`, `park` and `cancel`, as a truck arrives.
import server/scenarios { move_clock, run_command }
import ../main { failure, ok, with_lot }
import ./lane_files { truck, write_lane }

test "a truck is held, and then parked" with scenarios {
  with_lot(() => {
    expect ok("hold ab-123 70 06:30") == """
      Send AB123 to lane A. It leaves 2027-01-09 06:30 UTC.
      The place is held until 2027-01-08 21:15 UTC.

      """
    expect ok("park AB123 a") == "AB123 is parked in lane A.\n"
    _ = ok("hold C4 8 10h --until 5m")
    expect ok("show") == """
      Lane A: 72 of 150 ft free
        AB123  70 ft  leaves 2027-01-09 06:30 UTC  parked
        C4      8 ft  leaves 2027-01-09 07:00 UTC  held until 2027-01-08 21:05 UTC
      Lane B: 220 of 220 ft free

      """
  })
}

test "a truck gets the lane that wastes least, and another when it has to leave earlier"
    with scenarios {
  with_lot(() => {
    write_lane("A", 220, [truck("P", 70, 9)])
    write_lane("B", 150, [truck("Q", 70, 5)])
    write_lane("C", 140, [truck("R", 70, 11)])
    write_lane("D", 300)
    expect ok("hold X 70 2099-01-09T10:00Z --until 2099-01-08T22:00Z") == """
      Send X to lane B. It leaves 2099-01-09 10:00 UTC.
      The place is held until 2099-01-08 22:00 UTC.

      """
    expect ok("replan X 2099-01-09T04:00Z --until 2099-01-08T22:00Z") == """
      X has to change lanes.
      Send X to lane D. It leaves 2099-01-09 04:00 UTC.
      The place is held until 2099-01-08 22:00 UTC.

      """
    expect ok("park X D") == "X is parked in lane D.\n"
  })
}

test "what can't be held or parked is refused" with scenarios {
  with_lot(() => {
    _ = ok("hold X 70 06:00")
    expect run_command("hold X 70 06:00") == failure(1, "X already has a hold in lane A")
    expect run_command("hold Y 221 06:00") == failure(1, "no lane has 221 ft free for Y")
    expect run_command("hold Y 70 2027-01-08T20:00") == failure(2, "that departure is in the past")
    expect run_command("hold Y 70 06:00 --until 9000y")
      == failure(2, "that time is after the year 9999")
    expect run_command("hold Y 70 06:00 --until 0s")
      == failure(2, "the hold would already have expired")
    expect run_command("park X B") == failure(
      1,
      "X's hold is in lane A, so it has to park there. "
        + "If it's standing in lane B, use `found X B`",
    )
    expect run_command("remove-lane A")
      == failure(1, "lane A has trucks in it or on their way to it")
    _ = ok("park X A")
    expect run_command(each("park X A", "hold X 70 06:00"))
      == failure(1, "X is already parked in lane A")
    expect run_command("park X B")
      == failure(1, "X is already parked in lane A. If it's standing in lane B, use `found X B`")
  })
}

test "a late driver can park only if the place is still free" with scenarios {
  with_lot(() => {
    _ = ok("hold LOSES 150 06:00") + ok("hold KEEPS 220 06:00")
    expect run_command("hold NEXT 150 06:00").exit_code == 1
    move_clock(16m)
    expect ok("show").count("hold expired 2027-01-08 21:15 UTC") == 2
    expect ok("hold NEXT 150 06:00").starts_with("Send NEXT to lane A.")

    // Setting the clock back doesn't revive the hold.
    move_clock(each(0s, -16m))
    no_hold = "LOSES has no hold. If one expired, its place has gone, so it needs a new one"
    advice = "If it's standing in lane A, use `found LOSES A` with --feet and --leaves"
    expect run_command("park LOSES A") == failure(1, "{no_hold}. {advice}")
    expect run_command("cancel LOSES") == failure(1, no_hold)
    expect ok("park KEEPS B") == "KEEPS is parked in lane B.\n"
  })
}

test "a new hold replaces an expired one, in the same lane or another" with scenarios {
  with_lot(() => {
    _ = ok("hold LATE 70 06:00")
    move_clock(16m)
    expect ok("hold LATE 70 06:00").starts_with("Send LATE to lane A.")
    move_clock(16m)
    expect ok("hold LATE 200 06:00").starts_with("Send LATE to lane B.")
    expect ok("show").count("LATE") == 1
    expect run_command("park LATE A").exit_code == 1
  })
}

test "a canceled hold frees its room" with scenarios {
  with_lot(() => {
    _ = ok("hold X 220 05:00")
    expect run_command("leave X") == failure(1, "X isn't parked here")
    expect ok("cancel X") == "X no longer has a hold in lane B.\n"
    expect run_command(each("cancel X", "park X B")).exit_code == 1
    _ = ok("hold Y 220 05:00") + ok("park Y B")
    expect run_command("cancel Y") == failure(1, "Y is already parked in lane B")
  })
}
