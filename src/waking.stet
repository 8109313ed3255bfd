// Who has to be woken, so that each truck can leave on time.
import ./lanes { Lane, Truck }

// The drivers who have to make way when one truck leaves, from the front of the lane.
pub data WakeCall { leaving: Truck, in_the_way: List<Truck> }

// A truck that's still here after its departure can't be counted on to go by itself.
fn is_in_the_way(ahead: Truck, leaving: Truck, now: Moment) -> Bool {
  ahead.departs > leaving.departs or ahead.departs <= now
}

// Trucks that are on their way are expected to park in the order in which they were sent.
pub fn calls(lane: Lane, now: Moment) -> List<WakeCall> {
  // Nobody is left stuck behind a truck that leaves later.
  claim every behind, leaving in lane.line(now) {
    every ahead in lane.line(now)[..behind] {
      if ahead.departs > leaving.departs {
        any call in result { call.leaving == leaving and call.in_the_way.has(ahead) }
      }
    }
  }

  // Nobody is woken who would have left in time anyway.
  claim every call in result {
    every ahead in call.in_the_way { not (now < ahead.departs <= call.leaving.departs) }
  }

  line = lane.line(now)
  var found = List<WakeCall>()
  for at, leaving in line {
    in_the_way = line[..at].filter(ahead => is_in_the_way(ahead, leaving, now))
    if not in_the_way.is_empty() { found.push(WakeCall { leaving, in_the_way }) }
  }

  found
}
