// Who has to be woken, so that each truck can leave on time, and those that wait can get in.
import ./lanes { Lane, Truck }

// The drivers who have to make way when one truck leaves, from the front of the lane.
pub data WakeCall { leaving: Truck, in_the_way: List<Truck> }

// The trucks ahead of this position that leave later, or are due out, from the front.
pub spec fn blockers(order: [Truck], at: Int, now: Moment) -> [Truck] {
  if not (0 <= at < order.size) { return [] }
  order[..at].filter(ahead => not (now < ahead.departs <= order[at].departs))
}

// A truck that's still here after its departure can't be counted on to go by itself.
fn is_in_the_way(ahead: Truck, leaving: Truck, now: Moment) -> Bool {
  ahead.departs > leaving.departs or ahead.departs <= now
}

// Trucks that are on their way are expected to park in the order in which they were sent.
pub fn calls(lane: Lane, now: Moment) -> List<WakeCall> {
  spec order = lane.expected_order_spec(now)

  // There's one call for each truck that has blockers, and it lists exactly those.
  spec blocked = range_list(0, order.size).filter(at => not blockers(order, at, now).is_empty())
  claim result.size == blocked.size
  claim every number, at in blocked {
    result[number].leaving == order[at] and result[number].in_the_way == blockers(order, at, now)
  }

  // Nobody is left stuck behind a truck that leaves later, or whose driver has overslept.
  claim every behind, leaving in order {
    every ahead in order[..behind] {
      if ahead.departs > leaving.departs or ahead.departs <= now {
        any call in result { call.leaving == leaving and call.in_the_way.has(ahead) }
      }
    }
  }

  // Nobody is woken who would have left in time anyway.
  claim every call in result {
    every ahead in call.in_the_way { not (now < ahead.departs <= call.leaving.departs) }
  }

  // Nobody is woken for a truck that's ahead of them, or that isn't in the lane.
  claim every call in result {
    any behind, leaving in order {
      call.leaving == leaving and every ahead in call.in_the_way { order[..behind].has(ahead) }
    }
  }

  trucks = lane.expected_order(now)
  var found = List<WakeCall>()
  for at, leaving in trucks {
    in_the_way = trucks[..at].filter(ahead => is_in_the_way(ahead, leaving, now))
    if not in_the_way.is_empty() { found.push(WakeCall { leaving, in_the_way }) }
  }

  found
}

// The drivers who have to move in a pull-up, from the front. A waiting truck is still at the gate.
pub fn to_pull_up(lane: Lane, now: Moment) -> List<Truck> {
  claim result
    == lane.parked
      + lane.holds.filter(hold => now < hold.expires and not hold.waiting).map(hold => hold.truck)

  coming = lane.holds.filter(hold => hold.is_live(now) and not hold.waiting)
  lane.parked + coming.map(hold => hold.truck)
}

// The trucks that a pull-up would let in, from the front.
pub fn to_let_in(lane: Lane, now: Moment) -> List<Truck> {
  claim result == lane.live_waiting_holds(now).map(hold => hold.truck)

  lane.holds.filter(hold => hold.is_live_and_waiting(now)).map(hold => hold.truck)
}
