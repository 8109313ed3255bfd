import ./samples { hour, lane_of, rig }

test "nobody is woken if trucks leave in order, or together" {
  lane = lane_of("A", 300, parked: [rig("X", 70, 5), rig("Y", 70, 5)], held: [rig("Z", 70, 6)])
  expect calls(lane, hour(0)).is_empty()
}

test "every later truck ahead is woken, and not just the nearest" {
  (late, early, later, last) = (rig("W", 70, 8), rig("X", 70, 4), rig("Y", 70, 9), rig("Z", 70, 6))
  expect calls(lane_of("A", 300, parked: [late, early, later, last]), hour(0)) == [
    WakeCall { leaving: early, in_the_way: [late] },
    WakeCall { leaving: last, in_the_way: [late, later] },
  ]
}

test "a truck that's on its way counts until its hold expires" {
  lane = lane_of("A", 300, parked: [rig("X", 70, 8)], held: [rig("Y", 70, 5)])
  expect calls(lane, hour(0)).size == 1
  expect calls(lane, hour(1)).is_empty()
}

test "a driver who has overslept is in the way" {
  lane = lane_of("A", 300, parked: [rig("X", 70, 5), rig("Y", 70, 6)])
  expect calls(lane, hour(5) - 1s).is_empty()
  expect calls(lane, hour(5))
    == [WakeCall { leaving: rig("Y", 70, 6), in_the_way: [rig("X", 70, 5)] }]
}
