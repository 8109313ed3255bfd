// Chooses the lane for a truck.
import ./lanes { Lane, Truck }

// The lane has room, and nobody who is in it or on the way to it leaves after this truck.
pub spec fn is_suitable(lane: Lane, truck: Truck, now: Moment) -> Bool {
  truck.length <= lane.room(now)
    and (every other in lane.parked { other.departs <= truck.departs })
    and (every hold in lane.holds { hold.expires <= now or hold.truck.departs <= truck.departs })
}

// How many drivers would have to be woken, if the truck joined this lane.
pub fn wakings(lane: Lane, truck: Truck, now: Moment) -> Int {
  claim if truck.length <= lane.room(now) { (result == 0) == is_suitable(lane, truck, now) }

  lane.line(now).count(other => other.departs > truck.departs)
}

// A lane only suits trucks that leave after its last departure, or any truck if that has passed.
// This is how much later the truck would make that, in microseconds.
fn lost_flexibility(lane: Lane, truck: Truck, now: Moment) -> Int {
  var open_from = now
  for other in lane.line(now) { open_from = max(open_from, other.departs) }
  max(truck.departs - open_from, 0s).micros()
}

// The room that's left behind the truck, times how long that room is closed to other trucks.
// Nothing is wasted if the truck fills the lane, or leaves with the one ahead of it.
pub fn waste(lane: Lane, truck: Truck, now: Moment) -> i128 {
  (i128(lane.room(now)) - truck.length) * lost_flexibility(lane, truck, now)
}

// Returns the position of the best lane, or none if no lane has room.
pub fn best_lane(lanes: [Lane], truck: Truck, now: Moment) -> Int? {
  claim (result is none) == every lane in lanes { lane.room(now) < truck.length }
  claim if result is some(at) { 0 <= at < lanes.size and truck.length <= lanes[at].room(now) }
  claim if result is some(at) {
    every lane in lanes {
      if is_suitable(lane, truck, now) {
        is_suitable(lanes[at], truck, now)
          and waste(lanes[at], truck, now) <= waste(lane, truck, now)
      }
    }
  }

  claim if result is some(at) {
    every lane in lanes {
      if truck.length <= lane.room(now) {
        wakings(lanes[at], truck, now) <= wakings(lane, truck, now)
      }
    }
  }

  at = try lanes.find_min_by(
    lane => (
      lane.room(now) < truck.length,
      wakings(lane, truck, now),
      waste(lane, truck, now),
      lane.room(now),
      lost_flexibility(lane, truck, now),
    )
  )
  if truck.length <= lanes[at].room(now) { at } else { none }
}
