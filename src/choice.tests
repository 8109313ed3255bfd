import ./lanes { Feet, Hold }
import ./samples { hour, lane_of, rig }

// The lane for a 70 ft truck that leaves at hour 10.
fn chosen(lanes: [Lane], now: Moment = hour(0)) -> Text? {
  lanes[try Survey(lanes, now).best_lane(rig("NEW", 70, 10))].name.text()
}

fn lane_with(name: Str, room: Int, last_departure: Int) -> Lane {
  lane_of(name, 50 + room, parked: [rig("IN{name}", 50, last_departure)])
}

test "no lane is chosen if none has room" {
  expect chosen([]) is none
  expect chosen([lane_of("A", 69), lane_with("B", 69, 5)]) is none
}

test "with equal room, the closest earlier departure wins, and an empty lane is kept free" {
  expect chosen([lane_of("A", 150), lane_with("B", 150, 5), lane_with("C", 150, 9)]) == "C"
}

test "with equal departures, the tightest fit wins" {
  last = each(9, 10)
  expect chosen([lane_with("A", 150, last), lane_with("B", 80, last)]) == "B"
}

test "room is weighed against flexibility" {
  // 100 ft for one hour, against 10 or 30 ft for five hours.
  expect chosen([lane_with("A", 170, 9), lane_with("B", 80, 5)]) == "B"
  expect chosen([lane_with("A", 170, 9), lane_with("B", 100, 5)]) == "A"
}

test "a tie goes to the closest departure, and then to the first lane" {
  expect chosen([lane_with("A", 70, 5), lane_with("B", 70, 9), lane_with("C", 70, 9)]) == "B"
}

test "a driver who is on the way counts until the hold expires" {
  lanes = [lane_of("A", 140, held: [rig("SLOW", 70, 11)]), lane_of("B", 900)]
  expect chosen(lanes) == "B"
  expect chosen(lanes, now: hour(1)) == "A"
}

test "if no lane is suitable, the fewest drivers are woken" {
  two_later = lane_of("A", 170, parked: [rig("X", 50, 11), rig("Y", 50, 12)])
  expect chosen([two_later, lane_with("B", 500, 20), lane_of("C", 69)]) == "B"
}

test "the longest lane and the latest departure don't overflow" {
  lanes = [lane_of("A", Int.max_value()), lane_of("B", Int.max_value() - 1)]
  expect Survey(lanes, hour(0)).best_lane(rig("NEW", 1, 100_000_000)) == 1
}

// A lane that has no free feet, but would have this many after a pull-up. Its trucks are 10 ft
// long.
fn stranded_lane(name: Str, room: Feet, departures: [Int]) -> Lane {
  parked = departures.map(departs => rig("{name}{departs}", 10, departs))
  var lane = lane_of(name, room + 10 * parked.size, [rig("GONE", room, 0)] + parked)
  lane.depart(0)
  lane
}

// The lane that a 70 ft truck waits for, if it leaves at hour 10.
fn awaited(lanes: [Lane], now: Moment = hour(0)) -> Text? {
  lanes[try lane_to_wait_for(lanes, rig("NEW", 70, 10), now)].name.text()
}

test "a truck only waits for a lane that would fit it" {
  expect awaited([]) is none
  expect awaited([stranded_lane("A", 69, [5])]) is none
  expect awaited([stranded_lane("A", 69, [5]), stranded_lane("B", 70, [11, 12])]) == "B"
}

test "it waits behind the fewest later trucks, then wakes the fewest, and then wastes least" {
  expect awaited([stranded_lane("A", 70, [11]), stranded_lane("B", 200, [4, 5, 10])]) == "B"
  expect awaited([stranded_lane("A", 70, [9, 10]), stranded_lane("B", 200, [5])]) == "B"
  expect awaited([stranded_lane("A", 170, [9]), stranded_lane("B", 80, [5])]) == "B"
  expect awaited([stranded_lane("A", 100, [5]), stranded_lane("B", 170, [9])]) == "B"
}

test "a tie in waiting goes to the tightest fit, the closest departure, and the first lane" {
  expect awaited([stranded_lane("A", 90, [10]), stranded_lane("B", 80, [10])]) == "B"
  lanes = [stranded_lane("A", 70, [5]), stranded_lane("B", 70, [9]), stranded_lane("C", 70, [9])]
  expect awaited(lanes) == "B"
}

test "drivers who have to pull up anyway count as none, while a live hold waits for them" {
  var crowded = stranded_lane("B", 200, [4, 5, 6])
  departs = each(7, 11)
  hold = Hold { truck: rig("FIRST", 70, departs), expires: hour(1), waiting: true }
  if crowded.feet_after_pull_up(hour(0)) >= 70 { crowded.promise(hold, hour(0)) }
  lanes = [stranded_lane("A", 70, [9]), crowded]
  expect awaited(lanes) == if departs == 7 { "B" } else { "A" }
  expect awaited(lanes, now: hour(1)) == "A"
}
