// Chooses the lane for a truck.
import ./lanes { Lane, Truck }

// How well a lane would do for a truck. The lowest rank is the best, and ranks are compared field
// by field, so this is the order of preference. Of equal lanes, the first wins.
data Rank {
  is_too_short: Bool,
  later_trucks: Int,        // those ahead that leave later, whose drivers would have to be woken
  drivers_to_pull_up: Int,  // those who would be woken to let it in, if it has to wait
  waste: i128,              // the feet left behind it, times `lost_flexibility`
  free_feet: Int,           // so that the tightest fit wins
  lost_flexibility: Int,    // how many microseconds later the lane's last departure becomes
}

Rank is Ordered

// The lane has room, and nobody who is in it or on the way to it leaves after this truck.
pub spec fn is_suitable(lane: Lane, truck: Truck, now: Moment) -> Bool {
  truck.length <= lane.free_feet_spec(now)
    and (every other in lane.parked { other.departs <= truck.departs })
    and (every hold in lane.holds { hold.expires <= now or hold.truck.departs <= truck.departs })
}

// With a lane's hold, the truck is kept waiting or would end up behind one that leaves later,
// though a lane suits it.
pub spec fn should_move(lanes: [Lane], at: Int, index: Int, truck: Truck, now: Moment) -> Bool {
  0 <= at < lanes.size
    and 0 <= index < lanes[at].holds.size
    and ((lanes[at].holds[index].waiting and now < lanes[at].holds[index].expires)
      or lanes[at].is_behind_later_spec(index, truck.departs, now))
    and any lane in lanes { is_suitable(lane, truck, now) }
}

// How many drivers would have to be woken, if the truck joined this lane.
spec fn wakings(lane: Lane, truck: Truck, now: Moment) -> Int {
  opaque

  claim result >= 0
  claim if truck.length <= lane.free_feet_spec(now) {
    (result == 0) == is_suitable(lane, truck, now)
  }

  lane.parked.count(other => other.departs > truck.departs)
    + lane.holds.count(hold => now < hold.expires and hold.truck.departs > truck.departs)
}

// A lane only suits trucks that leave after its last departure, or any truck if that has passed.
spec fn open_from(lane: Lane, now: Moment) -> Moment { latest(lane.expected_order_spec(now), now) }

spec fn latest(trucks: [Truck], now: Moment) -> Moment {
  claim result >= now and every truck in trucks { result >= truck.departs }
  claim result == now or any truck in trucks { result == truck.departs }

  last = trucks.last() else return now
  max(latest(trucks[..trucks.size - 1], now), last.departs)
}

// The room that's left behind the truck, times how long that room is closed to other trucks.
// Nothing is wasted if the truck fills the lane, or leaves with the one ahead of it.
spec fn waste(lane: Lane, truck: Truck, now: Moment) -> Int {
  opaque

  (lane.free_feet_spec(now) - truck.length) * max(truck.departs - open_from(lane, now), 0s).micros()
}

// The lane at this position has room. If any lane is suitable then it is, and wastes the least of
// those. No lane with room wakes fewer drivers.
pub spec fn is_best(lanes: [Lane], at: Int, truck: Truck, now: Moment) -> Bool {
  0 <= at < lanes.size
    and truck.length <= lanes[at].free_feet_spec(now)
    and (every lane in lanes {
      if is_suitable(lane, truck, now) {
        is_suitable(lanes[at], truck, now)
          and waste(lanes[at], truck, now) <= waste(lane, truck, now)
      }
    })
    and (every lane in lanes {
      if truck.length <= lane.free_feet_spec(now) {
        wakings(lanes[at], truck, now) <= wakings(lane, truck, now)
      }
    })
}

// All that the choice needs to know about one lane.
data Opening { free_feet: Int, departures: List<Moment>, open_from: Moment }

spec fn Opening.describes(self, lane: Lane, now: Moment) -> Bool {
  opaque

  @free_feet == lane.free_feet_spec(now)
    and @departures == lane.expected_order_spec(now).map(truck => truck.departs)
    and @open_from == open_from(lane, now)
}

fn Opening.new(lane: Lane, now: Moment) -> Opening {
  claim result.describes(lane, now)

  departures = lane.expected_order(now).map(truck => truck.departs)
  last = departures.max() else now
  Opening { free_feet: lane.free_feet(now), departures, open_from: max(last, now) }
}

fn Opening.wakings(self, truck: Truck) -> Int { @departures.count(other => other > truck.departs) }

fn Opening.rank(self, truck: Truck) -> Rank {
  lost_flexibility = max(truck.departs - @open_from, 0s).micros()
  Rank {
    is_too_short: @free_feet < truck.length,
    later_trucks: @wakings(truck),
    drivers_to_pull_up: 0,
    waste: (i128(@free_feet) - truck.length) * lost_flexibility,
    free_feet: @free_feet,
    lost_flexibility,
  }
}

proof fn rank_follows_the_rules(opening: Opening, lane: Lane, truck: Truck, now: Moment) {
  require opening.describes(lane, now)
  claim opening.free_feet == lane.free_feet_spec(now)
  claim opening.wakings(truck) == wakings(lane, truck, now)
  claim opening.rank(truck).is_too_short == (lane.free_feet_spec(now) < truck.length)
  claim opening.rank(truck).later_trucks == wakings(lane, truck, now)
  claim opening.rank(truck).waste == waste(lane, truck, now)

  live = lane.on_the_way(now)
  prove opening.wakings(truck)
    == lane.expected_order_spec(now).count(other => other.departs > truck.departs)
  prove live.count(hold => hold.truck.departs > truck.departs)
    == lane.holds.count(hold => now < hold.expires and hold.truck.departs > truck.departs)
}

// How many more drivers would have to be woken to pull up, if a truck waited for this lane.
spec fn pull_up_wakings(lane: Lane, now: Moment) -> Int {
  if lane.is_awaited_spec(now) { return 0 }
  lane.parked.size + lane.on_the_way(now).size
}

spec fn waste_after_pull_up(lane: Lane, truck: Truck, now: Moment) -> Int {
  opaque

  (lane.feet_after_pull_up_spec(now) - truck.length)
    * max(truck.departs - open_from(lane, now), 0s).micros()
}

// The lane at this position would fit the truck after a pull-up. Of those that would, it has the
// fewest trucks that leave later, then the fewest drivers to wake, and then the least waste.
pub spec fn is_best_to_wait_for(lanes: [Lane], at: Int, truck: Truck, now: Moment) -> Bool {
  0 <= at < lanes.size
    and truck.length <= lanes[at].feet_after_pull_up_spec(now)
    and every lane in lanes {
      if truck.length <= lane.feet_after_pull_up_spec(now) {
        is_no_worse_to_wait_for(lanes[at], lane, truck, now)
      }
    }
}

spec fn is_no_worse_to_wait_for(lane: Lane, other: Lane, truck: Truck, now: Moment) -> Bool {
  if wakings(lane, truck, now) != wakings(other, truck, now) {
    wakings(lane, truck, now) < wakings(other, truck, now)
  } else if pull_up_wakings(lane, now) != pull_up_wakings(other, now) {
    pull_up_wakings(lane, now) < pull_up_wakings(other, now)
  } else {
    waste_after_pull_up(lane, truck, now) <= waste_after_pull_up(other, truck, now)
  }
}

// The lane's rank as it would be after a pull-up.
fn waiting_rank(lane: Lane, truck: Truck, now: Moment) -> Rank {
  claim result.is_too_short == (lane.feet_after_pull_up_spec(now) < truck.length)
  claim result.later_trucks == wakings(lane, truck, now)
  claim result.drivers_to_pull_up == pull_up_wakings(lane, now)
  claim result.waste == waste_after_pull_up(lane, truck, now)

  opening = Opening { ..Opening(lane, now), free_feet: lane.feet_after_pull_up(now) }
  drivers_to_pull_up = if lane.is_awaited(now) { 0 } else { opening.departures.size }
  Rank { ..opening.rank(truck), drivers_to_pull_up }
}

// Returns the position of the best lane to wait for, or none if no pull-up would make room.
pub fn lane_to_wait_for(lanes: [Lane], truck: Truck, now: Moment) -> Int? {
  claim (result is none) == every lane in lanes { lane.feet_after_pull_up_spec(now) < truck.length }
  claim if result is some(at) { is_best_to_wait_for(lanes, at, truck, now) }

  at = try lanes.find_min_by(lane => waiting_rank(lane, truck, now))
  if truck.length <= lanes[at].feet_after_pull_up(now) { at } else { none }
}

// The lanes at one moment. A wake list may choose for thousands of trucks, so each lane is only
// measured once. A survey borrows its lanes, so it can't go out of date.
pub type Survey { pub readonly lanes: [Lane], pub readonly now: Moment, openings: List<Opening> }
  claim @openings.size == @lanes.size
  claim every at, lane in @lanes { @openings[at].describes(lane, @now) }

pub fn Survey.new(lanes: [Lane], now: Moment) -> Survey {
  claim result.lanes == lanes and result.now == now

  Survey { lanes, now, openings: lanes.map(lane => Opening(lane, now)) }
}

// Returns the position of the best lane, or none if no lane has room.
pub fn Survey.best_lane(self, truck: Truck) -> Int? {
  claim (result is none) == every lane in @lanes { lane.free_feet_spec(@now) < truck.length }
  claim if result is some(at) { is_best(@lanes, at, truck, @now) }

  at = try @openings.find_min_by(opening => opening.rank(truck))
  proof rank_follows_the_rules(@openings[at], @lanes[at], truck, @now)
  prove every other, lane in @lanes {
    if truck.length <= lane.free_feet_spec(@now) {
      truck.length <= @lanes[at].free_feet_spec(@now)
        and wakings(@lanes[at], truck, @now) <= wakings(lane, truck, @now)
        and (wakings(@lanes[at], truck, @now) < wakings(lane, truck, @now)
          or waste(@lanes[at], truck, @now) <= waste(lane, truck, @now))
    }
  } by {
    rank_follows_the_rules(@openings[other], lane, truck, @now)
  }

  if truck.length <= @openings[at].free_feet { at } else { none }
}

// Returns the position of the best lane, or none if no lane is suitable.
pub fn Survey.suitable_lane(self, truck: Truck) -> Int? {
  claim (result is not none) == any lane in @lanes { is_suitable(lane, truck, @now) }
  claim if result is some(best) {
    is_best(@lanes, best, truck, @now) and is_suitable(@lanes[best], truck, @now)
  }

  best = try @best_lane(truck)
  proof rank_follows_the_rules(@openings[best], @lanes[best], truck, @now)
  if @openings[best].wakings(truck) == 0 { best } else { none }
}

// If a lane's hold is live and waiting, or for a place behind a truck that leaves later, and some
// lane is suitable, returns the best such lane's position.
pub fn Survey.better_lane(self, at: Int, index: Int) -> Int? {
  require 0 <= at < @lanes.size and 0 <= index < @lanes[at].holds.size
  spec held = @lanes[at].holds[index].truck
  claim (result is not none) == should_move(@lanes, at, index, held, @now)
  claim if result is some(best) {
    is_best(@lanes, best, held, @now) and is_suitable(@lanes[best], held, @now) and best != at
  }

  hold = @lanes[at].holds[index]
  if not (hold.is_live_and_waiting(@now) or @lanes[at].is_behind_later(index, @now)) { return none }
  @suitable_lane(hold.truck)
}
