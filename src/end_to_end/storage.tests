// Lane files that are damaged, or left pending, or that an older release has to read.
import server/scenarios { read_file, run_command, write_file }
import ../main { failure, ok, with_lot }
import ./lane_files { held, lane_json, truck, waiting, write_lane, write_pending }

test "a damaged lane file stops every command, and is left alone" with scenarios {
  with_lot(() => {
    write_lane("A", 150, [truck("X", 150, 6)])
    expect ok("show").starts_with("Lane A: 0 of 150 ft free")

    huge = truck("X", Int.max_value(), 6)
    contents = each(
      "",
      lane_json("B", 150),
      lane_json("A", 150, [truck("X", 151, 6)]),
      lane_json("A", 150, [huge, huge]),
    )
    write_file("lot/A.lane", contents)
    outcome = run_command(each("show", "add-lane A 150", "hold Y 70 06:00"))
    expect outcome.exit_code == 3 and outcome.stderr.starts_with("nosetail: A.lane is damaged: ")
    expect read_file("lot/A.lane") == contents
  })
}

test "an overfull lane file stops a hold, though another lane has room" with scenarios {
  with_lot(() => {
    write_lane("A", 139, [truck("P", 70, 5), truck("Q", 70, 6)])
    write_lane("B", 300)
    outcome = run_command("hold X 70 2099-01-09T10:00Z --until 2099-01-08T22:00Z")
    expect (outcome.exit_code, outcome.stdout) == (3, "")
    expect outcome.stderr.starts_with("nosetail: A.lane is damaged: ")
  })
}

test "a lane file can't promise stranded room to an ordinary hold, or too much to a waiting one"
    with scenarios {
  with_lot(() => {
    hold = each(held(truck("X", 51, 6)), waiting(truck("X", 111, 6)))
    write_lane("A", 150, [truck("P", 40, 5)], [hold], stranded: 60)
    outcome = run_command("show")
    expect outcome.exit_code == 3 and outcome.stderr.starts_with("nosetail: A.lane is damaged: ")
  })
}

test "a truck that's in two lane files is reported" with scenarios {
  with_lot(() => {
    write_lane("A", 150, [truck("X", 70, 6)])
    write_lane("B", 150, [truck("X", 70, 6)])
    expect run_command("show") == failure(3, "a lane file is damaged: X has two places")
  })
}

test "an ordinary hold is saved as it was before holds could wait" with scenarios {
  with_lot(() => {
    _ = ok("hold X 70 06:00")
    expect read_file("lot/A.lane") is some(saved) and not saved.contains("waiting")
  })
}

test "a change that a dead gate left pending is seen, and is finished before the next"
    with scenarios {
  with_lot(() => {
    write_pending([lane_json("A", 150, [truck("X", 70, 6)]), lane_json("B", 150)])
    expect ok("show").starts_with("Lane A: 80 of 150 ft free")
    _ = ok("leave X")
    expect ok("show") == "Lane A: 150 of 150 ft free\nLane B: 150 of 150 ft free\n"
    expect read_file("lot/pending.json") is none
  })
}

test "a pending change isn't finished over a damaged file, or if it gives a truck two places"
    with scenarios {
  with_lot(() => {
    (damaged, contents) =
      each(("lot/A.lane", "not a lane"), ("lot/B.lane", lane_json("B", 150, [truck("X", 70, 6)])))
    write_file(damaged, contents)
    write_pending([lane_json("A", 150, [truck("X", 70, 6)])])
    files = ["lot/A.lane", "lot/B.lane", "lot/pending.json"]
    before = files.map(file => read_file(file))
    expect run_command("hold Y 70 06:00").exit_code == 3
    expect files.map(file => read_file(file)) == before
  })
}
