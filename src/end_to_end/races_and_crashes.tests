// Two gates at once, and a kill, a power cut or a failing disk at each file operation.
import server/scenarios {
  CommandResult, check_all_or_nothing, check_concurrent, move_clock, power_loss, run_command,
  set_disk_fault,
}
import ../main { ok, with_lot }
import ./lane_files { held, truck, waiting, write_lane }

// Runs the second command in each pause of the first. If the first is paused for longer than the
// second will wait, the second gives up and is run again.
fn check_interrupting(first: Str, second: Str) {
  check_concurrent(first, second, reads: ["show"], busy: ["still locked"])
}

// Lets each of two commands interrupt the other.
fn check_race(command: Str, rival: Str) {
  (first, second) = each((command, rival), (rival, command))
  check_interrupting(first, second)
}

// A lot that's in use. LATE's hold in lane A has expired, and its place is still free.
fn with_busy_lot(scene: fn()) {
  with_lot(() => {
    _ = ok("hold LATE 150 06:00 --until 1m") + ok("hold FRONT 70 05:00") + ok("park FRONT B")
    move_clock(2m)
    scene()
  })
}

// A hold's expiry is fixed here, so that a second try a minute later has the same result.
table Action  | arguments: Str {
  add_lane    | "add-lane C 90"
  remove_lane | "remove-lane A"
  hold        | "hold NEW 100 04:00 --until 22:00"
  hold_rival  | "hold RIVAL 100 04:00 --until 22:00"
  move_late   | "hold LATE 150 05:00 --until 22:00"
  leave       | "leave FRONT"
  park_late   | "park LATE A"
  show        | "show"
}

test "two gates at once act as if they took turns" with scenarios {
  first = each(Action.all)
  second = each(Action.all)
  with_busy_lot(() => check_interrupting(first.arguments, second.arguments))
}

test "whatever fails, a command does all of its work or none" with scenarios {
  action = each(Action.all)
  with_busy_lot(() => check_all_or_nothing(action.arguments, reads: ["show"]))
}

test "whatever fails, a rerouted truck keeps exactly one hold" with scenarios {
  with_lot(() => {
    _ = ok("hold X 70 05:00 --until 22:00") + ok("hold Y 70 06:00") + ok("park Y A")
    arguments = each("reroute X", "replan X 04:00")
    check_all_or_nothing("{arguments} --until 23:00", reads: ["show"])
  })
}

test "a hold that `show` lists after a failed save survives a power cut" with scenarios {
  with_lot(() => {
    set_disk_fault(:error_after(each(0..12)), optional: true)
    _ = run_command("hold X 70 05:00 --until 22:00")
    set_disk_fault(:ok)
    shown = ok("show")
    power_loss()
    expect ok("show") == shown
  })
}

test "the lanes and the wake list can still be read on a failing disk, with a warning"
    with scenarios {
  with_busy_lot(() => {
    arguments = each("show", "wake")
    stdout = ok(arguments)
    set_disk_fault(:error)
    stderr =
      "nosetail: \"lot\": the system reported an error. A power cut may undo the latest change\n"
    expect run_command(arguments) == CommandResult { stdout, stderr }
  })
}

// P is parked in lane A, and X is held there. Lane B has room for one more, and LATE's expired
// hold.
fn with_mixed_up_lot(scene: fn()) {
  with_lot(() => {
    _ = ok("hold P 70 05:00") + ok("park P A") + ok("hold X 70 06:00 --until 22:00")
    _ = ok("hold Q 140 05:00") + ok("park Q B") + ok("hold LATE 70 07:00 --until 1m")
    move_clock(2m)
    scene()
  })
}

test "a hold is renewed while another gate wants that truck" with scenarios {
  renewal = "replan X 07:00 --until 23:00"
  rival = each("replan X 08:00 --until 22:30", "cancel X", "park X A")
  with_mixed_up_lot(() => check_race(renewal, rival))
}

table Finding | arguments: Str {
  held        | "found X B"
  parked      | "found P B --ahead-of Q"
  stranger    | "found N B --feet 70 --leaves 08:00"
  afresh      | "found LATE A --feet 10 --leaves 08:00"
}

test "a truck is found while another gate wants that truck or its room" with scenarios {
  finding = each(Finding.all).arguments
  rival = each("found X A", "found X B", "park LATE B", "hold N 70 08:00 --until 22:00")
  with_mixed_up_lot(() => check_race(finding, rival))
}

test "whatever fails, a found truck has its old place or its new one" with scenarios {
  finding = each(Finding.all)
  with_mixed_up_lot(() => check_all_or_nothing(finding.arguments, reads: ["show"]))
}

// X waits for lane A, which would have 40 ft to spare after a pull-up. LATE's hold in lane B has
// expired, and only a pull-up would make room there for more than 30 ft.
fn with_stranded_lot(scene: fn()) {
  with_lot(() => {
    write_lane("A", 150, [truck("P", 40, 5)], [waiting(truck("X", 70, 6))], stranded: 60)
    write_lane("B", 220, [truck("Q", 90, 5)], [held(truck("LATE", 30, 6), :expired)], stranded: 100)
    scene()
  })
}

table Making | arguments: Str {
  wait       | "hold N 100 06:00 --until 22:00 --make-room"
  wait_again | "hold LATE 40 2099-01-09T06:00 --until 22:00 --make-room"
  pull_up    | "pull-up A"
}

test "room is made while another gate wants it" with scenarios {
  making = each(Making.all).arguments
  rival = each(
    "hold R 100 06:00 --until 22:00 --make-room",
    "hold R 40 06:00 --until 22:00",
    "park X A",
    "park LATE B",
  )
  with_stranded_lot(() => check_race(making, rival))
}

test "whatever fails, a truck starts or stops waiting wholly or not at all" with scenarios {
  arguments = each(Making.all.map(making => making.arguments) + ["reroute X --until 22:00"])
  with_stranded_lot(() => {
    if arguments.starts_with("reroute") { _ = ok("pull-up B") }
    check_all_or_nothing(arguments, reads: ["show"])
  })
}

const backing_in = "found LATE B --ahead-of Q --feet 100 --leaves 06:00"

test "a truck is found in stranded room while another gate wants it" with scenarios {
  rival = each("hold R 100 06:00 --until 22:00 --make-room", "pull-up B", "park LATE B")
  with_stranded_lot(() => check_race(backing_in, rival))
}

test "whatever fails, a truck is recorded in stranded room wholly or not at all" with scenarios {
  with_stranded_lot(() => check_all_or_nothing("found P B --ahead-of Q", reads: ["show"]))
}

// On the mixed-up lot, this moves LATE's expired hold to another lane.
const request = "hold LATE 10 07:00 --until 22:00 --lane A"

test "a lane is asked for while another gate wants that truck or its room" with scenarios {
  rival = each(
    "hold N 10 08:00 --until 22:00 --lane A",
    "hold LATE 10 07:00 --until 22:00 --lane B",
    "replan X 08:00 --until 22:00",
    "park LATE B",
  )
  with_mixed_up_lot(() => check_race(request, rival))
}

test "whatever fails, a truck that asks for a lane has its old hold or its new one" with scenarios {
  with_mixed_up_lot(() => {
    check_all_or_nothing(request, reads: ["show"])
    expect ok("show").starts_with("Lane A: 0 of 150 ft free\n")
  })
}
