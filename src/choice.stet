// Chooses the lane for a truck. choice/specs.stet defines the terms that its claims use.
import ./lanes { Lane, Truck }

part choice/specs, choice/proofs

// How well a lane would do for a truck. The lowest rank is the best, and ranks are compared field
// by field, so this is the order of preference. Of equal lanes, the first wins.
data Rank {
  is_too_short: Bool,
  later_trucks: Int,        // those ahead that leave later, whose drivers would have to be woken
  drivers_to_pull_up: Int,  // those who would be woken to let it in, if it has to wait
  waste: i128,              // the feet left behind it, times `lost_flexibility`
  free_feet: Int,           // so that the tightest fit wins
  lost_flexibility: Int,    // how many microseconds later the lane's last departure becomes
}

Rank is Ordered

// All that the choice needs to know about one lane.
data Opening { free_feet: Int, departures: List<Moment>, open_from: Moment }

fn Opening.new(lane: Lane, now: Moment) -> Opening {
  claim result.describes(lane, now)

  departures = lane.expected_order(now).map(truck => truck.departs)
  last = departures.max() else now
  Opening { free_feet: lane.free_feet(now), departures, open_from: max(last, now) }
}

fn Opening.wakings(self, truck: Truck) -> Int { @departures.count(other => other > truck.departs) }

fn Opening.rank(self, truck: Truck) -> Rank {
  lost_flexibility = max(truck.departs - @open_from, 0s).micros()
  Rank {
    is_too_short: @free_feet < truck.length,
    later_trucks: @wakings(truck),
    drivers_to_pull_up: 0,
    waste: (i128(@free_feet) - truck.length) * lost_flexibility,
    free_feet: @free_feet,
    lost_flexibility,
  }
}

// The lane's rank as it would be after a pull-up.
fn waiting_rank(lane: Lane, truck: Truck, now: Moment) -> Rank {
  claim result.is_too_short == (lane.feet_after_pull_up_spec(now) < truck.length)
  claim result.later_trucks == wakings(lane, truck, now)
  claim result.drivers_to_pull_up == pull_up_wakings(lane, now)
  claim result.waste == waste_after_pull_up(lane, truck, now)

  opening = Opening { ..Opening(lane, now), free_feet: lane.feet_after_pull_up(now) }
  drivers_to_pull_up = if lane.is_awaited(now) { 0 } else { opening.departures.size }
  Rank { ..opening.rank(truck), drivers_to_pull_up }
}

// Returns the position of the best lane to wait for, or none if no pull-up would make room.
pub fn lane_to_wait_for(lanes: [Lane], truck: Truck, now: Moment) -> Int? {
  claim (result is none) == every lane in lanes { lane.feet_after_pull_up_spec(now) < truck.length }
  claim if result is some(at) { is_best_to_wait_for(lanes, at, truck, now) }

  at = try lanes.find_min_by(lane => waiting_rank(lane, truck, now))
  if truck.length <= lanes[at].feet_after_pull_up(now) { at } else { none }
}

// The lanes at one moment. A wake list may choose for thousands of trucks, so each lane is only
// measured once. A survey borrows its lanes, so it can't go out of date.
pub type Survey { pub readonly lanes: [Lane], pub readonly now: Moment, openings: List<Opening> }
  claim @openings.size == @lanes.size
  claim every at, lane in @lanes { @openings[at].describes(lane, @now) }

pub fn Survey.new(lanes: [Lane], now: Moment) -> Survey {
  claim result.lanes == lanes and result.now == now

  Survey { lanes, now, openings: lanes.map(lane => Opening(lane, now)) }
}

// Returns the position of the best lane, or none if no lane has room.
pub fn Survey.best_lane(self, truck: Truck) -> Int? {
  claim (result is none) == every lane in @lanes { lane.free_feet_spec(@now) < truck.length }
  claim if result is some(at) { is_best(@lanes, at, truck, @now) }

  at = try @openings.find_min_by(opening => opening.rank(truck))
  proof rank_follows_the_rules(@openings[at], @lanes[at], truck, @now)
  prove every other, lane in @lanes {
    if truck.length <= lane.free_feet_spec(@now) {
      truck.length <= @lanes[at].free_feet_spec(@now)
        and wakings(@lanes[at], truck, @now) <= wakings(lane, truck, @now)
        and (wakings(@lanes[at], truck, @now) < wakings(lane, truck, @now)
          or waste(@lanes[at], truck, @now) <= waste(lane, truck, @now))
    }
  } by {
    rank_follows_the_rules(@openings[other], lane, truck, @now)
  }

  if truck.length <= @openings[at].free_feet { at } else { none }
}

// Returns the position of the best lane, or none if no lane is suitable.
pub fn Survey.suitable_lane(self, truck: Truck) -> Int? {
  claim (result is not none) == any lane in @lanes { is_suitable(lane, truck, @now) }
  claim if result is some(best) {
    is_best(@lanes, best, truck, @now) and is_suitable(@lanes[best], truck, @now)
  }

  best = try @best_lane(truck)
  proof rank_follows_the_rules(@openings[best], @lanes[best], truck, @now)
  if @openings[best].wakings(truck) == 0 { best } else { none }
}

// If a lane's hold is live and waiting, or for a place behind a truck that leaves later, and some
// lane is suitable, returns the best such lane's position.
pub fn Survey.better_lane(self, at: Int, index: Int) -> Int? {
  require 0 <= at < @lanes.size and 0 <= index < @lanes[at].holds.size
  spec held = @lanes[at].holds[index].truck
  claim (result is not none) == should_move(@lanes, at, index, held, @now)
  claim if result is some(best) {
    is_best(@lanes, best, held, @now) and is_suitable(@lanes[best], held, @now) and best != at
  }

  hold = @lanes[at].holds[index]
  if not (hold.is_live_and_waiting(@now) or @lanes[at].is_behind_later(index, @now)) { return none }
  @suitable_lane(hold.truck)
}
