// A lemma that ties a lane's rank to the terms of the claims.
part of choice

proof fn rank_follows_the_rules(opening: Opening, lane: Lane, truck: Truck, now: Moment) {
  require opening.describes(lane, now)
  claim opening.free_feet == lane.free_feet_spec(now)
  claim opening.wakings(truck) == wakings(lane, truck, now)
  claim opening.rank(truck).is_too_short == (lane.free_feet_spec(now) < truck.length)
  claim opening.rank(truck).later_trucks == wakings(lane, truck, now)
  claim opening.rank(truck).waste == waste(lane, truck, now)

  live = lane.on_the_way(now)
  prove opening.wakings(truck)
    == lane.expected_order_spec(now).count(other => other.departs > truck.departs)
  prove live.count(hold => hold.truck.departs > truck.departs)
    == lane.holds.count(hold => now < hold.expires and hold.truck.departs > truck.departs)
}
