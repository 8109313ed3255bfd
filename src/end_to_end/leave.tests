// `wake` and `leave`, as trucks go.
import server/scenarios { run_command }
import ../main { expect_failure, failure, ok, with_lot }
import ./lane_files { overdue_truck, truck, write_lane }

test "trucks that arrive out of order, or have no suitable lane, lead to wake calls"
    with scenarios {
  with_lot(() => {
    _ = ok("hold EARLY 70 05:00") + ok("hold LATER 70 06:00")
    expect ok("wake") == "Nobody needs to be woken.\n"
    expect ok("park LATER A")
      .contains("By 2027-01-09 05:00 UTC, in lane A, wake LATER to let out EARLY (on its way).\n")
    _ = ok("park EARLY A") + ok("hold LONG 100 09:00") + ok("park LONG B")
    expect ok("hold SHORT 100 04:00")
      .contains("in lane B, wake LONG to let out SHORT (on its way).")
    _ = ok("park SHORT B")
    expect ok("wake") == """
      By 2027-01-09 04:00 UTC, in lane B, wake LONG to let out SHORT.
      By 2027-01-09 05:00 UTC, in lane A, wake LATER to let out EARLY.

      """
  })
}

test "the earliest wake call is first, and a truck that's let out strands its room" with scenarios {
  with_lot(() => {
    write_lane("A", 220, [truck("P", 70, 9), truck("Q", 70, 7), truck("R", 70, 10)])
    write_lane("B", 150, [overdue_truck("S", 70, 6), truck("T", 70, 5)])
    expect ok("wake") == """
      By 2099-01-09 05:00 UTC, in lane B, wake S (due out) to let out T.
      By 2099-01-09 07:00 UTC, in lane A, wake P to let out Q.

      """
    expect_failure("leave Q", 1, "Q isn't at the front. Wake P, and add --woken once it's out")
    expect ok("leave Q --woken") == "Q has left lane A.\n"
    expect ok("show") == """
      Lane A: 10 of 220 ft free, and 70 ft more if its drivers pull up
        P  70 ft  leaves 2099-01-09 09:00 UTC  parked
        R  70 ft  leaves 2099-01-09 10:00 UTC  parked
      Lane B: 10 of 150 ft free
        S  70 ft  leaves 2026-01-09 06:00 UTC  parked
        T  70 ft  leaves 2099-01-09 05:00 UTC  parked

      """
  })
}

test "trucks leave from the front, or after those ahead are woken" with scenarios {
  with_lot(() => {
    for name in ["W", "X", "Y", "Z"] { _ = ok("hold {name} 35 05:00") + ok("park {name} A") }
    expect run_command("leave Y")
      == failure(1, "Y isn't at the front. Wake W, X, and add --woken once it's out")
    expect ok("leave Y --woken") == "Y has left lane A.\n"
    _ = ok("leave W")
    expect ok("show")
      .starts_with("Lane A: 10 of 150 ft free, and 70 ft more if its drivers pull up\n")
    expect ok("pull-up A") == "Lane A: 80 of 150 ft free\n"
  })
}
