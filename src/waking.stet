// Who has to be woken, so that each truck can leave on time.
import ./lanes { Lane, Truck }

// The drivers who have to make way when one truck leaves, from the front of the lane.
pub data WakeCall { leaving: Truck, in_the_way: List<Truck> }

// A truck that's still here after its departure can't be counted on to go by itself.
fn is_in_the_way(ahead: Truck, leaving: Truck, now: Moment) -> Bool {
  ahead.departs > leaving.departs or ahead.departs <= now
}

// Trucks that are on their way are expected to park in the order in which they were sent.
pub fn calls(lane: Lane, now: Moment) -> List<WakeCall> {
  line = lane.line(now)
  var found = List<WakeCall>()
  for at, leaving in line {
    in_the_way = line[..at].filter(ahead => is_in_the_way(ahead, leaving, now))
    if not in_the_way.is_empty() { found.push(WakeCall { leaving, in_the_way }) }
  }

  found
}
