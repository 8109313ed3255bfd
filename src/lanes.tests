import ./samples { hour, lane_of, named, rig }

test "a hold takes room until the instant that it expires" {
  lane = lane_of("A", 200, parked: [rig("P", 70, 8)], held: [rig("H", 60, 9)])
  expect lane.room(hour(1) - 1us) == 70
  expect lane.room(hour(1)) == 130
}

test "trucks stand in the order in which they parked" {
  var lane = lane_of("A", 200, held: [rig("FIRST", 70, 8), rig("SECOND", 60, 9)])
  expect lane.confirm(named("SECOND"))
  expect lane.line(hour(0)) == [rig("SECOND", 60, 9), rig("FIRST", 70, 8)]
  expect not lane.confirm(named("SECOND"))
}

test "an expired hold can be confirmed only until the lane is offered to someone else" {
  var kept = lane_of("A", 200, held: [rig("LATE", 70, 8)]), given = copy kept
  expect kept.confirm(named("LATE"))

  given.promise(Hold { truck: rig("NEXT", 70, 9), expires: hour(3) }, hour(2))
  expect not given.confirm(named("LATE"))
}
