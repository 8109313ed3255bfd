// The terms that claims about the choice of a lane use.
part of choice

// The lane has room, and nobody who is in it or on the way to it leaves after this truck.
pub spec fn is_suitable(lane: Lane, truck: Truck, now: Moment) -> Bool {
  truck.length <= lane.free_feet_spec(now)
    and (every other in lane.parked { other.departs <= truck.departs })
    and (every hold in lane.holds { hold.expires <= now or hold.truck.departs <= truck.departs })
}

// With a lane's hold, the truck is kept waiting or would end up behind one that leaves later,
// though a lane suits it.
pub spec fn should_move(lanes: [Lane], at: Int, index: Int, truck: Truck, now: Moment) -> Bool {
  0 <= at < lanes.size
    and 0 <= index < lanes[at].holds.size
    and ((lanes[at].holds[index].waiting and now < lanes[at].holds[index].expires)
      or lanes[at].is_behind_later_spec(index, truck.departs, now))
    and any lane in lanes { is_suitable(lane, truck, now) }
}

// How many drivers would have to be woken, if the truck joined this lane.
spec fn wakings(lane: Lane, truck: Truck, now: Moment) -> Int {
  opaque

  claim result >= 0
  claim if truck.length <= lane.free_feet_spec(now) {
    (result == 0) == is_suitable(lane, truck, now)
  }

  lane.parked.count(other => other.departs > truck.departs)
    + lane.holds.count(hold => now < hold.expires and hold.truck.departs > truck.departs)
}

// A lane only suits trucks that leave after its last departure, or any truck if that has passed.
spec fn open_from(lane: Lane, now: Moment) -> Moment { latest(lane.expected_order_spec(now), now) }

spec fn latest(trucks: [Truck], now: Moment) -> Moment {
  claim result >= now and every truck in trucks { result >= truck.departs }
  claim result == now or any truck in trucks { result == truck.departs }

  last = trucks.last() else return now
  max(latest(trucks[..trucks.size - 1], now), last.departs)
}

// The room that's left behind the truck, times how long that room is closed to other trucks.
// Nothing is wasted if the truck fills the lane, or leaves with the one ahead of it.
spec fn waste(lane: Lane, truck: Truck, now: Moment) -> Int {
  opaque

  (lane.free_feet_spec(now) - truck.length) * max(truck.departs - open_from(lane, now), 0s).micros()
}

// The lane at this position has room. If any lane is suitable then it is, and wastes the least of
// those. No lane with room wakes fewer drivers.
pub spec fn is_best(lanes: [Lane], at: Int, truck: Truck, now: Moment) -> Bool {
  0 <= at < lanes.size
    and truck.length <= lanes[at].free_feet_spec(now)
    and (every lane in lanes {
      if is_suitable(lane, truck, now) {
        is_suitable(lanes[at], truck, now)
          and waste(lanes[at], truck, now) <= waste(lane, truck, now)
      }
    })
    and (every lane in lanes {
      if truck.length <= lane.free_feet_spec(now) {
        wakings(lanes[at], truck, now) <= wakings(lane, truck, now)
      }
    })
}

spec fn Opening.describes(self, lane: Lane, now: Moment) -> Bool {
  opaque

  @free_feet == lane.free_feet_spec(now)
    and @departures == lane.expected_order_spec(now).map(truck => truck.departs)
    and @open_from == open_from(lane, now)
}

// How many more drivers would have to be woken to pull up, if a truck waited for this lane.
spec fn pull_up_wakings(lane: Lane, now: Moment) -> Int {
  if lane.is_awaited_spec(now) { return 0 }
  lane.parked.size + lane.on_the_way(now).size
}

spec fn waste_after_pull_up(lane: Lane, truck: Truck, now: Moment) -> Int {
  opaque

  (lane.feet_after_pull_up_spec(now) - truck.length)
    * max(truck.departs - open_from(lane, now), 0s).micros()
}

// The lane at this position would fit the truck after a pull-up. Of those that would, it has the
// fewest trucks that leave later, then the fewest drivers to wake, and then the least waste.
pub spec fn is_best_to_wait_for(lanes: [Lane], at: Int, truck: Truck, now: Moment) -> Bool {
  0 <= at < lanes.size
    and truck.length <= lanes[at].feet_after_pull_up_spec(now)
    and every lane in lanes {
      if truck.length <= lane.feet_after_pull_up_spec(now) {
        is_no_worse_to_wait_for(lanes[at], lane, truck, now)
      }
    }
}

spec fn is_no_worse_to_wait_for(lane: Lane, other: Lane, truck: Truck, now: Moment) -> Bool {
  if wakings(lane, truck, now) != wakings(other, truck, now) {
    wakings(lane, truck, now) < wakings(other, truck, now)
  } else if pull_up_wakings(lane, now) != pull_up_wakings(other, now) {
    pull_up_wakings(lane, now) < pull_up_wakings(other, now)
  } else {
    waste_after_pull_up(lane, truck, now) <= waste_after_pull_up(other, truck, now)
  }
}
