import ./samples { hour, lane_of, named, rig }

test "a hold takes room until the instant that it expires" {
  lane = lane_of("A", 200, parked: [rig("P", 70, 8)], held: [rig("H", 60, 9)])
  expect lane.free_feet(hour(1) - 1us) == 70
  expect lane.free_feet(hour(1)) == 130
}

test "trucks stand in the order in which they parked" {
  var lane = lane_of("A", 200, held: [rig("FIRST", 70, 8), rig("SECOND", 60, 9)])
  expect lane.confirm(named("SECOND"))
  expect lane.expected_order(hour(0)) == [rig("SECOND", 60, 9), rig("FIRST", 70, 8)]
  expect not lane.confirm(named("SECOND"))
}

test "an expired hold can be confirmed only until the lane is offered to someone else" {
  var kept = lane_of("A", 200, held: [rig("LATE", 70, 8)]), given = copy kept
  expect kept.confirm(named("LATE"))

  given.promise(Hold { truck: rig("NEXT", 70, 9), expires: hour(3) }, hour(2))
  expect not given.confirm(named("LATE"))
}

test "room that's left ahead of a sleeping driver is stranded until they pull up" {
  var lane = lane_of("A", 150, parked: [rig("X", 70, 5), rig("Y", 70, 6)])
  lane.depart(0)
  expect lane.free_feet(hour(5)) == 10
  _ = lane.pull_up(hour(6), hour(5))
  expect lane.free_feet(hour(5)) == 80
}

test "a lane that has emptied is whole again" {
  var lane = lane_of("A", 150, parked: [rig("X", 70, 5), rig("Y", 70, 6)])
  lane.depart(0)
  lane.depart(0)
  expect lane.free_feet(hour(6)) == 150
  lane.promise(Hold { truck: rig("Z", 100, 9), expires: hour(7) }, hour(6))
  expect lane.free_feet(hour(6)) == 50
}

test "the last truck's room can be used again at once" {
  var lane = lane_of("A", 150, parked: [rig("X", 70, 5), rig("Y", 70, 6)])
  lane.depart(1)
  expect lane.free_feet(hour(0)) == 80
}

test "a driver who isn't confirmed yet may be behind a truck that leaves" {
  var lane = lane_of("A", 150, parked: [rig("X", 70, 5)], held: [rig("Y", 70, 6)])
  lane.depart(0)
  expect lane.free_feet(hour(0)) == 10
  expect lane.free_feet(hour(1)) == 150
}
