// `hold --lane`, by which a driver asks for a lane.
import server/scenarios { move_clock, run_command }
import ../main { expect_failure, ok, with_lot }
import ./lane_files { held, truck, waiting, write_lane }

test "a truck gets the lane that it asks for, even if another would waste less" with scenarios {
  with_lot(() => {
    write_lane("A", 225, [truck("P", 70, 6)])
    write_lane("B", 300)
    write_lane("C", 173, [truck("R", 70, 5)], stranded: 60)
    until = "--until 2099-01-08T22:00Z"
    expect ok("hold X 70 2099-01-09T08:00Z {until} --lane B") == """
      Send X to lane B. It leaves 2099-01-09 08:00 UTC.
      The place is held until 2099-01-08 22:00 UTC.

      """
    expect_failure(
      "hold Y 70 2099-01-09T09:00Z {until} --lane C",
      1,
      "Y needs 70 ft, but lane C has 43 ft free, and 60 ft more if its drivers pull up",
    )
    outcome = run_command("hold Y 70 2099-01-09T09:00Z {until} --lane A --make-room")
    expect (outcome.exit_code, outcome.stdout) == (2, "")
    expect outcome.stderr.contains("--lane and --make-room can't be given together")
    expect ok("show") == """
      Lane A: 155 of 225 ft free
        P  70 ft  leaves 2099-01-09 06:00 UTC  parked
      Lane B: 230 of 300 ft free
        X  70 ft  leaves 2099-01-09 08:00 UTC  held until 2099-01-08 22:00 UTC
      Lane C: 43 of 173 ft free, and 60 ft more if its drivers pull up
        R  70 ft  leaves 2099-01-09 05:00 UTC  parked

      """
  })
}

test "asking for a lane ends its expired holds, and the truck's own" with scenarios {
  with_lot(() => {
    write_lane("A", 150, [truck("P", 70, 6)], [held(truck("L", 70, 7), :expired)])
    write_lane("B", 150, [truck("R", 70, 7)], [held(truck("N", 80, 8), :expired)])
    expect ok("hold N 80 2099-01-09T08:00Z --until 2099-01-08T22:00Z --lane a") == """
      Send N to lane A. It leaves 2099-01-09 08:00 UTC.
      The place is held until 2099-01-08 22:00 UTC.

      """
    expect ok("show") == """
      Lane A: 0 of 150 ft free
        P  70 ft  leaves 2099-01-09 06:00 UTC  parked
        N  80 ft  leaves 2099-01-09 08:00 UTC  held until 2099-01-08 22:00 UTC
      Lane B: 80 of 150 ft free
        R  70 ft  leaves 2099-01-09 07:00 UTC  parked

      """
  })
}

test "if no lane is suitable, a truck gets the one it asks for, and isn't tied to it"
    with scenarios {
  with_lot(() => {
    write_lane("A", 300, [truck("P", 70, 12), truck("Q", 70, 13)])
    write_lane("B", 150, [truck("R", 70, 12)])
    expect ok("hold X 70 2099-01-09T08:00Z --until 2099-01-08T22:00Z --lane A") == """
      Send X to lane A. It leaves 2099-01-09 08:00 UTC.
      The place is held until 2099-01-08 22:00 UTC.
      By 2099-01-09 08:00 UTC, in lane A, wake P, Q to let out X (on its way).

      """
    _ = ok("leave R")
    expect ok(each("reroute X", "replan X 2099-01-09T09:00")).contains("Send X to lane B.")
  })
}

test "asking can't put a truck behind a later one while another lane is suitable" with scenarios {
  with_lot(() => {
    _ = ok("hold P 70 08:00 --lane B")
    if each(false, true) { _ = ok("park P B") }
    expect_failure(
      "hold X 70 07:59 --lane B",
      1,
      "in lane B, X would be behind a truck that leaves later. Lane A would suit it",
    )

    // A truck that leaves in the same minute isn't later, and a lane that's too short doesn't suit.
    expect ok("hold X 10 08:00 --lane B").starts_with("Send X to lane B.")
    _ = ok("hold Q 100 05:00 --lane A")
    expect ok("hold Y 51 07:00 --lane B").starts_with("Send Y to lane B.")
  })
}

test "a later truck whose hold has expired doesn't stand in the way of a request" with scenarios {
  with_lot(() => {
    _ = ok("hold {each("X", "LATE")} 200 09:00")
    move_clock(16m)
    expect ok("hold X 70 06:00 --lane B") == """
      Send X to lane B. It leaves 2027-01-09 06:00 UTC.
      The place is held until 2027-01-08 21:31 UTC.

      """
  })
}

test "a request that can't be met is refused, and leaves expired holds alone" with scenarios {
  with_lot(() => {
    write_lane("A", 150, [truck("P", 40, 5)], [waiting(truck("W", 70, 6))], stranded: 60)
    holds = [held(truck("H", 70, 6)), held(truck("LATE", 70, 7), :expired)]
    write_lane("B", 220, holds: holds)
    (arguments, message) = each(
      ("LATE 10 06:00 --lane C", "there's no lane C"),
      ("P 10 06:00 --lane B", "P is already parked in lane A"),
      ("W 10 06:00 --lane B", "W already has a hold in lane A"),
      ("H 10 06:00 --lane B", "H already has a hold in lane B"),
      (
        "N 151 06:00 --lane B",
        "N needs 151 ft, but lane B has 150 ft free. Room there is held for H",
      ),
      (
        "LATE 10 06:00 --lane A",
        "LATE needs 10 ft, but lane A has 0 ft free, and 40 ft more if its drivers pull up. "
          + "Room there is held for W",
      ),
    )
    expect_failure("hold {arguments}", 1, message)
  })
}
