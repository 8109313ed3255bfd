// All of a truck stop's lanes, and what a gate can do with them. The time is always passed in.
// lots/specs.stet defines the terms that its claims use.
import ./choice { Survey, is_best, is_best_to_wait_for, is_suitable, lane_to_wait_for, should_move }
import ./lanes { Feet, Hold, Lane, Truck, pulled_up }
import ./names { Name }
import ./refusals { Refusal }

part lots/specs, lots/proofs

// Where a truck is, or is going: a position in the lot's lanes, and one in that lane's list.
pub type Place = parked(lane: Int, index: Int) | held(lane: Int, index: Int) | nowhere

// Where a truck goes after its departure has changed, by its lane's position.
pub type Replanned =
  | stays(lane: Int)                     // It's parked, or its live hold ends when it did.
  | renewed(lane: Int, expires: Moment)  // Its live hold now ends at the time that was given.
  | expired(lane: Int)                   // Its hold had expired, and still has.
  | moves(lane: Int, hold: Hold)

// What a gate says about a truck that isn't on record, or only by an expired hold.
pub data Details { length: Feet, departs: Moment }

// What a found truck is to the lane where it stands, with any position in that lane's list.
type Relation = parked_here(index: Int) | held_here(index: Int) | newcomer

// No command gives a truck two places, but restoring one old lane file could.
pub data TwoPlaces { truck: Name }

pub type Lot { pub readonly lanes: List<Lane> }
  // No truck has two places.
  claim every name: Name { places(@lanes, name) <= 1 }
  // Only `leave` and `found` take a parked truck from its place.
  claim every method except [leave, found, bring] {
    every was in old @lanes {
      was.parked.is_empty()
        or any lane in @lanes { lane.name == was.name and lane.keeps_parked(was) }
    }
  }

pub fn Lot.new(take lanes: List<Lane>) -> Lot {
  claim fails == any name: Name { places(old lanes, name) > 1 }
  claim if succeeds { is_permutation(result.lanes, old lanes) }

  if truck_in_two_places(lanes) is some(truck) { fail TwoPlaces { truck } }
  put_in_order(edit lanes)
  Lot { lanes }
}

// Lanes are kept in order of name, with 2 before 10.
fn put_in_order(edit lanes: List<Lane>) {
  lanes.sort_by(lane => (lane.name.text().size, lane.name.text()))
}

fn truck_in_two_places(lanes: [Lane]) -> Name? {
  claim if result is some(name) {
    places(lanes, name) > 1
  } else {
    every name: Name { places(lanes, name) <= 1 }
  }

  var seen = Set<Name>()
  for at, lane in lanes {
    invariant every name: Name { places(lanes[..at], name) == Int(seen.has(name)) }

    names = lane.truck_names()
    for index, truck in names {
      invariant every name: Name {
        places(lanes[..at], name) + names[..index].count_of(name) == Int(seen.has(name))
      }

      if seen.has(truck) { return truck }
      seen.add(truck)
    }
  }

  none
}

pub fn Lot.find_lane(self, name: Name) -> Int? {
  claim if result is some(at) {
    0 <= at < @lanes.size and @lanes[at].name == name
  } else {
    every lane in @lanes { lane.name != name }
  }

  @lanes.find_where(lane => lane.name == name)
}

pub fn Lot.place_of(self, name: Name) -> Place {
  claim match result {
    :parked(at, index) => @is_parked(name, at, index)
    :held(at, index) => @is_held(name, at, index)
    :nowhere => places(@lanes, name) == 0
  }

  // There's no other place to find.
  claim every at, lane in @lanes {
    (every index, truck in lane.parked { truck.name != name or result == :parked(at, index) })
      and every index, hold in lane.holds { hold.truck.name != name or result == :held(at, index) }
  }

  for at, lane in @lanes {
    if lane.find_parked(name) is some(index) { return :parked(at, index) }
    if lane.find_hold(name) is some(index) { return :held(at, index) }
  }

  :nowhere
}

pub fn Lot.add_lane(edit self, name: Name, length: Feet) {
  claim fails == any lane in old @lanes { lane.name == name }
  claim if fails { self == old self }
  claim if succeeds { is_permutation(@lanes, old @lanes + [Lane(name, length)]) }

  if @find_lane(name) is not none { fail Refusal.lane_exists(name) }
  @lanes.push(Lane(name, length))
  put_in_order(edit @lanes)
}

pub fn Lot.remove_lane(edit self, name: Name, now: Moment) {
  claim if (old self).find_lane(name) is some(at) and (old @lanes)[at].is_unused(now) {
    succeeds and @lanes == (old @lanes).without(at)
  } else {
    fails and self == old self
  }

  at = @find_lane(name) else fail Refusal.no_such_lane(name)
  if not @lanes[at].expected_order(now).is_empty() { fail Refusal.lane_in_use(name) }
  _ = @lanes.remove(at)
}

// Holds a place in the best lane, and returns that lane's position and the hold. It replaces the
// truck's expired hold, if it has one. If no lane has the free feet, and `waits_until` is given,
// the truck waits for a pull-up instead.
pub fn Lot.hold(
  edit self,
  truck: Truck,
  expires: Moment,
  waits_until: Moment?,
  now: Moment,
) -> (Int, Hold) {
  spec is_full = every lane in old @lanes { lane.free_feet_spec(now) < truck.length }
  claim if fails { self == old self }
  claim if succeeds { @is_after_sending(old self, result.1, result.0, now) }
  claim @keeps_others(old self, truck.name, now)
  claim @lets_nobody_cut_in(old self, now)
  claim if succeeds and not is_full {
    result.1 == Hold { truck, expires } and is_best(old @lanes, result.0, truck, now)
  }

  claim if succeeds and is_full {
    waits_until is some(until)
      and result.1 == Hold { truck, expires: until, waiting: true }
      and is_best_to_wait_for(old @lanes, result.0, truck, now)
  }

  claim if succeeds and (any lane in old @lanes { is_suitable(lane, truck, now) }) {
    is_suitable((old @lanes)[result.0], truck, now)
  }

  spec no_pull_up_helps = every lane in old @lanes {
    lane.feet_after_pull_up_spec(now) < truck.length
  }

  claim fails
    == ((is_full and (waits_until is none or no_pull_up_helps))
      or (old self).has_live_place(truck.name, now))

  @refuse_second_place(truck.name, now)
  (to, hold) = if Survey(@lanes, now).best_lane(truck) is some(best) {
    (best, Hold { truck, expires })
  } else {
    best = lane_to_wait_for(@lanes, truck, now) else fail Refusal.no_room(truck.name, truck.length)
    until = waits_until else fail Refusal.only_by_waiting(truck, @lanes[best], now)
    (best, Hold { truck, expires: until, waiting: true })
  }

  @send(hold, to, now)
  (to, hold)
}

// Holds a place in the lane that was asked for, and returns that lane's position and the hold. It
// replaces the truck's expired hold, if it has one. Asking may waste room, but it can't put the
// truck behind one that leaves later while another lane is suitable.
pub fn Lot.hold_in(
  edit self,
  lane: Name,
  truck: Truck,
  expires: Moment,
  now: Moment,
) -> (Int, Hold) {
  spec none_suits = every other in old @lanes { not is_suitable(other, truck, now) }
  claim succeeds
    == ((old self).find_lane(lane) is some(at)
      and not (old self).has_live_place(truck.name, now)
      and truck.length <= (old @lanes)[at].free_feet_spec(now)
      and (is_suitable((old @lanes)[at], truck, now) or none_suits))

  // The truck gets an ordinary hold in that very lane, or nothing changes.
  claim if fails { self == old self }
  claim if succeeds {
    result.1 == Hold { truck, expires }
      and @is_after_sending(old self, result.1, result.0, now)
      and @lanes[result.0].name == lane
  }

  // Asking costs nobody else their place or their turn, and doesn't get the driver boxed in while a
  // lane would suit them.
  claim @keeps_others(old self, truck.name, now)
  claim @lets_nobody_cut_in(old self, now)
  claim if succeeds { not @is_misdirected(truck.name, now) }

  to = @find_lane(lane) else fail Refusal.no_such_lane(lane)
  @refuse_second_place(truck.name, now)
  if truck.length > @lanes[to].free_feet(now) { fail Refusal.does_not_fit(truck, @lanes[to], now) }
  if @lanes[to].expected_order(now).any(ahead => ahead.departs > truck.departs)
      and Survey(@lanes, now).suitable_lane(truck) is some(other) {
    fail Refusal.behind_later(truck.name, lane, @lanes[other].name)
  }

  hold = Hold { truck, expires }
  spec was = @lanes
  @send(hold, to, now)

  // No lane has come to suit the truck, since it has given up nothing but an expired hold.
  prove every at, other in @lanes {
    if is_suitable(other, truck, now) { is_suitable(was[at], truck, now) }
  }

  (to, hold)
}

fn Lot.refuse_second_place(self, name: Name, now: Moment) {
  claim fails == @has_live_place(name, now)

  match @place_of(name) {
    :parked(at, _) => fail Refusal.already_parked(name, @lanes[at].name)
    :held(at, index) => if @lanes[at].holds[index].is_live(now) {
      fail Refusal.already_held(name, @lanes[at].name)
    }
    :nowhere => {}
  }
}

// Gives a truck a hold in one lane, in place of any that it had.
fn Lot.send(edit self, hold: Hold, to: Int, now: Moment) {
  proved require 0 <= to < @lanes.size and @lanes[to].can_promise(hold, now)
  proved require @place_of(hold.truck.name) is not :parked(..)
  proved require every other in @lanes[to].on_the_way(now) { other.truck.name != hold.truck.name }
  claim @is_after_sending(old self, hold, to, now)
  claim @keeps_others(old self, hold.truck.name, now)
  claim @lets_nobody_cut_in(old self, now)

  spec was = @lanes
  if @place_of(hold.truck.name) is :held(at, index) { @lanes[at].release(index) }
  prove places(@lanes, hold.truck.name) == 0
  prove @lanes[to].on_the_way(now) == was[to].on_the_way(now)
  @lanes[to].promise(hold, now)
  proof sending_lets_nobody_cut_in(old self, self, hold, to, now)
}

// Confirms that a truck has parked, and returns its lane's position. The gate names the lane, since
// a driver whose first hold ran out may still have gone there.
pub fn Lot.park(edit self, name: Name, lane: Name) -> Int {
  claim succeeds
    == ((old self).find_lane(lane) is some(at)
      and (old @lanes)[at].holds.any(hold => hold.truck.name == name and not hold.waiting))
  claim if fails { self == old self }
  claim if succeeds {
    @differs_only_at(old self, result)
      and @lanes[result].name == lane
      and (old self).place_of(name) is :held(at, index)
      and at == result
      and @lanes[at].is_after_parking((old @lanes)[at], index)
  }

  at = @find_lane(lane) else fail Refusal.no_such_lane(lane)
  if @lanes[at].confirm(name) { return at }
  match @place_of(name) {
    :parked(same, _) if same == at => fail Refusal.already_parked(name, lane)
    :parked(other, _) => fail Refusal.parked_elsewhere(name, @lanes[other].name, lane)
    :held(same, _) if same == at => fail Refusal.still_waiting(name, lane)
    :held(other, _) => fail Refusal.held_elsewhere(name, @lanes[other].name, lane)
    :nowhere => fail Refusal.nothing_to_confirm(name, lane)
  }
}

// Records that a truck is parked in a lane, directly ahead of another or else behind them all, and
// returns that lane's position. Nothing is chosen, since the truck is there already.
pub fn Lot.found(
  edit self,
  name: Name,
  lane: Name,
  details: Details?,
  ahead_of: Name?,
  now: Moment,
) -> Int {
  spec is_new = details is not none
    or ((old self).find_lane(lane) is some(at) and (old @lanes)[at].places(name) == 0)
  claim succeeds
    == ((old self).find_lane(lane) is some(at)
      and (old self).truck_meant(name, details, now) is some(meant)
      and (if is_new {
        meant.length <= (old @lanes)[at].feet_to_stand_in_spec(ahead_of, now)
      } else {
        every hold in (old @lanes)[at].holds { hold.truck.name != name or not hold.waiting }
      })
      and if ahead_of is some(next) {
        next != name and (old @lanes)[at].parked.any(other => other.name == next)
      } else {
        every index, other in (old @lanes)[at].parked {
          other.name != name or index == (old @lanes)[at].parked.size - 1
        }
      })

  claim if fails { self == old self }
  claim if succeeds {
    (old self).find_lane(lane) == result
      and @is_after_moving(old self, name, result)
      and (old self).truck_meant(name, details, now) is some(meant)
      and @lanes[result].is_after_finding((old @lanes)[result], meant, is_new, now)
  }

  // The truck has one place, where the gate said.
  claim if succeeds {
    places(@lanes, name) == 1
      and (old self).truck_meant(name, details, now) is some(meant)
      and @lanes[result].has_standing(meant, ahead_of)
  }

  // Nobody else loses their place or their turn.
  claim @keeps_order_of_others(old self, name, now)
  claim @lets_nobody_cut_in(old self, now)

  // Without `ahead_of`, every truck that was parked in the lane stands where it did.
  claim if succeeds and ahead_of is none { @lanes[result].keeps_parked((old @lanes)[result]) }

  // Recording a truck offers the next one no room behind it that wasn't on offer before.
  claim if succeeds and not (old @lanes)[result].is_unused(now) {
    @lanes[result].free_feet_spec(now) <= (old @lanes)[result].free_feet_spec(now)
  }

  // If it took room, no late driver is left with a hold to confirm there.
  claim if succeeds and is_new {
    every hold in @lanes[result].holds { now < hold.expires }
  }

  to = @find_lane(lane) else fail Refusal.no_such_lane(lane)
  (truck, relation) = @identify(name, details, to, now)
  if relation is :held_here(index) and @lanes[to].holds[index].waiting {
    fail Refusal.still_waiting(name, lane)
  }

  if ahead_of is some(next) and (next == name or @lanes[to].find_parked(next) is none) {
    fail Refusal.not_a_neighbor(next, lane)
  }

  match relation {
    :parked_here(index) => if ahead_of is none {
      behind = @lanes[to].parked[index + 1..].map(other => other.name)
      if not behind.is_empty() { fail Refusal.not_last(name, lane, behind) }
    }
    :held_here(_) => _ = @lanes[to].confirm(name)  // Its hold isn't waiting, so this succeeds.
    :newcomer => {
      feet = @lanes[to].feet_to_stand_in(ahead_of, now)
      if truck.length > feet { fail Refusal.does_not_fit(truck, @lanes[to], now) }
      @bring(truck, to, now)
    }
  }

  spec was = (old @lanes)[to]
  prove was.is_unused(now) or @lanes[to].free_feet_spec(now) <= was.free_feet_spec(now)
  if ahead_of is some(next) { @lanes[to].reorder(truck, next) }
  to
}

// Returns the truck that's been found in lane `to`, and what it is to that lane. Its length and
// departure come from the gate or from the record, and never both.
fn Lot.identify(self, name: Name, details: Details?, to: Int, now: Moment) -> (Truck, Relation) {
  proved require 0 <= to < @lanes.size
  claim if succeeds {
    @truck_meant(name, details, now) == result.0 and result.0.name == name
  } else {
    @truck_meant(name, details, now) is none
  }

  claim if succeeds {
    match result.1 {
      :parked_here(index) => details is none and @place_of(name) == :parked(to, index)
      :held_here(index) => details is none and @place_of(name) == :held(to, index)
      :newcomer => details is not none or @lanes[to].places(name) == 0
    }
  }

  place = @place_of(name)

  // A truck that's typed in afresh is a newcomer, even if its expired hold is in this lane.
  if details is some(given) {
    if place is :parked(..)
        or (place is :held(at, index) and @lanes[at].holds[index].is_live(now)) {
      fail Refusal.on_record(name)
    }

    return (Truck { name, length: given.length, departs: given.departs }, :newcomer)
  }

  match place {
    :parked(at, index) if at == to => (@lanes[at].parked[index], :parked_here(index))
    :held(at, index) if at == to => (@lanes[at].holds[index].truck, :held_here(index))
    :parked(at, index) => (@lanes[at].parked[index], :newcomer)
    :held(at, index) => (@lanes[at].holds[index].truck, :newcomer)
    :nowhere => fail Refusal.needs_details(name)
  }
}

// Parks a truck at the back of a lane where it has at most an expired hold, and gives up any place
// that it had.
fn Lot.bring(edit self, truck: Truck, to: Int, now: Moment) {
  proved require 0 <= to < @lanes.size and @lanes[to].can_admit(truck, now)
  proved require every other in @lanes[to].expected_order_spec(now) { other.name != truck.name }
  claim @is_after_moving(old self, truck.name, to)
  claim @lanes[to].is_after_admitting((old @lanes)[to], truck, now)
  claim @keeps_order_of_others(old self, truck.name, now)
  claim @lets_nobody_cut_in(old self, now)

  spec was = @lanes
  match @place_of(truck.name) {
    :parked(at, index) => @lanes[at].depart(index)
    :held(at, index) => @lanes[at].release(index)
    :nowhere => {}
  }

  // It has no place now, so the next is its only one.
  prove places(@lanes, truck.name) == 0
  prove @lanes[to].on_the_way(now) == was[to].on_the_way(now)
  @lanes[to].admit(truck, now)
}

// Changes a truck's departure. Its driver has just been heard from, so if they're on their way and
// there's now a better lane, they're sent there. If `until` is given, that's when the new hold
// expires, or a live one that stays. Otherwise a new hold lasts until `default_expiry`.
pub fn Lot.replan(
  edit self,
  name: Name,
  departs: Moment,
  until: Moment?,
  default_expiry: Moment,
  now: Moment,
) -> Replanned {
  require now < (until else default_expiry)
  claim if fails { self == old self }
  claim match (old self).place_of(name) {
    :nowhere => fails
    :parked(at, _) => succeeds and result == :stays(at)
    :held(at, index) => {
      truck = Truck { ..(old @lanes)[at].holds[index].truck, departs }
      if should_move(old @lanes, at, index, truck, now) {
        succeeds
          and result is :moves(_, hold)
          and hold == Hold { truck, expires: until else default_expiry }
      } else if (old @lanes)[at].holds[index].expires <= now {
        succeeds and result == :expired(at)
      } else {
        succeeds and result == if until is some(given) { :renewed(at, given) } else { :stays(at) }
      }
    }
  }

  claim if succeeds and result is :stays(at) | :expired(at) {
    @differs_only_at(old self, at)
      and @lanes[at].is_after_replanning((old @lanes)[at], name, departs)
  }

  claim if succeeds and result is :renewed(at, expires) {
    @differs_only_at(old self, at)
      and (old self).place_of(name) is :held(same, index)
      and same == at
      and {
        earlier = (old @lanes)[at].holds[index]
        renewed = Hold { ..earlier, truck: Truck { ..earlier.truck, departs }, expires }
        @lanes[at].is_after_amending((old @lanes)[at], index, renewed)
      }
  }

  claim if succeeds and result is :moves(to, hold) {
    @is_after_sending(old self, hold, to, now) and is_suitable((old @lanes)[to], hold.truck, now)
  }

  claim if succeeds and result is :moves(to, hold) { is_best(old @lanes, to, hold.truck, now) }
  claim @keeps_others(old self, name, now)
  claim @lets_nobody_cut_in(old self, now)

  // The driver isn't left heading for a place behind a later truck while a lane would suit them.
  claim not @is_misdirected(name, now)

  // Unless the gate learns that the hold has expired, the driver has a place for as long as it
  // asked.
  claim if succeeds and until is some(given) and result is not :expired(_) {
    every moment: Moment { moment >= given or @has_live_place(name, moment) }
  }

  place = @place_of(name)
  at = match place {
    :parked(lane, _) | :held(lane, _) => lane
    :nowhere => fail Refusal.unknown_truck(name)
  }

  spec was = self
  @lanes[at].replan(name, departs)
  :held(_, index) = place else return :stays(at)

  // Whether the truck should move doesn't depend on the departure that its hold used to have.
  spec changed = Truck { ..was.lanes[at].holds[index].truck, departs }
  prove @lanes[at].holds[index].truck == changed
  prove should_move(@lanes, at, index, changed, now)
    == should_move(was.lanes, at, index, changed, now)

  if Survey(@lanes, now).better_lane(at, index) is some(to) {
    hold = Hold { truck: @lanes[at].holds[index].truck, expires: until else default_expiry }
    spec replanned = self
    @send(hold, to, now)
    proof move_erases_replanning(was, replanned, self, hold, at, to, now)
    :moves(to, hold)
  } else if not @lanes[at].holds[index].is_live(now) {
    :expired(at)
  } else if until is some(expires) {
    @lanes[at].renew(index, expires)
    :renewed(at, expires)
  } else {
    :stays(at)
  }
}

// If a truck is waiting, or on its way to a place behind one that leaves later, moves its hold to
// the best suitable lane. Returns that lane's position and the new hold.
pub fn Lot.reroute(edit self, name: Name, expires: Moment, now: Moment) -> (Int, Hold) {
  claim if fails { self == old self }
  claim if (old self).place_of(name) is :held(at, index) {
    truck = (old @lanes)[at].holds[index].truck
    succeeds == should_move(old @lanes, at, index, truck, now)
      and if succeeds { result.1 == Hold { truck, expires } }
  } else {
    fails
  }

  claim if succeeds { @is_after_sending(old self, result.1, result.0, now) }
  claim if succeeds { is_suitable((old @lanes)[result.0], result.1.truck, now) }
  claim if succeeds { is_best(old @lanes, result.0, result.1.truck, now) }
  claim @keeps_others(old self, name, now)
  claim @lets_nobody_cut_in(old self, now)
  claim not @is_misdirected(name, now)

  :held(at, index) = @place_of(name) else fail Refusal.no_better_lane(name)
  best = Survey(@lanes, now).better_lane(at, index) else fail Refusal.no_better_lane(name)
  hold = Hold { truck: @lanes[at].holds[index].truck, expires, waiting: false }
  @send(hold, best, now)
  (best, hold)
}

// Gives up a truck's hold, and returns its lane's position.
pub fn Lot.cancel(edit self, name: Name) -> Int {
  claim if (old self).place_of(name) is :held(at, index) {
    succeeds
      and result == at
      and @differs_only_at(old self, at)
      and @lanes[at].is_after_releasing((old @lanes)[at], index)
  } else {
    fails and self == old self
  }

  match @place_of(name) {
    :parked(at, _) => fail Refusal.already_parked(name, @lanes[at].name)
    :nowhere => fail Refusal.no_hold(name)
    :held(at, index) => {
      @lanes[at].release(index)
      at
    }
  }
}

// Records that a truck has left, and returns its lane's position. Only the front truck can leave,
// unless the drivers ahead of it have made way.
pub fn Lot.leave(edit self, name: Name, others_made_way: Bool) -> Int {
  claim if (old self).place_of(name) is :parked(at, index) and (index == 0 or others_made_way) {
    succeeds
      and result == at
      and @differs_only_at(old self, at)
      and @lanes[at].is_after_leaving((old @lanes)[at], index)
  } else {
    fails and self == old self
  }

  // The gate is told to wake everyone who's ahead, and nobody else.
  claim if (old self).place_of(name) is :parked(at, index) and index > 0 and not others_made_way {
    fails Refusal.blocked(_, ahead)
      and ahead == (old @lanes)[at].parked[..index].map(truck => truck.name)
  }

  :parked(at, index) = @place_of(name) else fail Refusal.not_parked(name)
  if index > 0 and not others_made_way {
    fail Refusal.blocked(name, @lanes[at].parked[..index].map(truck => truck.name))
  }

  @lanes[at].depart(index)
  at
}

// Records a pull-up. Returns the lane's position, and the holds of the trucks that it lets in,
// which last at least until `expires`.
pub fn Lot.pull_up(edit self, lane: Name, expires: Moment, now: Moment) -> (Int, List<Hold>) {
  claim if (old self).find_lane(lane) is some(at) {
    succeeds
      and result.0 == at
      and result.1
        == (old @lanes)[at].live_waiting_holds(now).map(hold => pulled_up(hold, expires, now))
      and @differs_only_at(old self, at)
      and @lanes[at].is_after_pulling_up((old @lanes)[at], expires, now)
  } else {
    fails and self == old self
  }

  at = @find_lane(lane) else fail Refusal.no_such_lane(lane)
  let_in = @lanes[at].pull_up(expires, now)
  (at, let_in)
}
