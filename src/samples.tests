// Short ways for tests to make names, times, trucks and lanes.
import ./lanes { Feet, Hold, Lane, Truck }
import ./names { Name }

pub fn named(text: Str) -> Name { Name.read(text) else panic("a test's name is valid") }

pub fn hour(count: Int) -> Moment { Moment.epoch() + 1h * count }

pub fn rig(name: Str, length: Feet, departs: Int) -> Truck {
  Truck { name: named(name), length, departs: hour(departs) }
}

// A lane in which these trucks are parked, and others are held from hour 0 to hour 1.
pub fn lane_of(name: Str, length: Feet, parked: [Truck] = [], held: [Truck] = []) -> Lane {
  var lane = Lane(named(name), length)
  for truck in parked + held {
    if truck.length > lane.free_feet(hour(0)) { panic("a test's trucks fit in its lane") }
    lane.promise(Hold { truck, expires: hour(1) }, hour(0))
  }

  for truck in parked { expect lane.confirm(truck.name) }
  lane
}
