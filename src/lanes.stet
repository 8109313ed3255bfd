// One single-file lane. Trucks drive in at the back, and leave from the front.
// lanes/specs.stet defines the terms that its claims use.
import json { Json }
import ./names { Name }

part lanes/specs, lanes/proofs

pub type Feet = Int where it > 0

pub data Truck { name: Name, length: Feet, departs: Moment }

// A place that's kept for a driver who is on the way to it. If it's waiting, the truck stays at the
// gate until the lane's next pull-up.
pub data Hold { truck: Truck, expires: Moment, waiting: Bool = false }

pub Hold is Json { omits_defaults = true }

pub fn Hold.is_live(self, now: Moment) -> Bool {
  claim result == (now < @expires)

  now < @expires
}

pub fn Hold.is_live_and_waiting(self, now: Moment) -> Bool { @waiting and @is_live(now) }

pub type Lane {
  pub readonly name: Name,
  pub readonly length: Feet,
  pub readonly parked: List<Truck>,  // The front one is first.
  pub readonly holds: List<Hold>,    // The oldest is first, and is expected first.
  // Feet that trucks have left ahead of others. Sleeping drivers don't roll forward, so a newcomer
  // can't reach them.
  pub readonly stranded: Int,
}
  claim @stranded >= 0
  // Expired holds count too, for as long as they can be confirmed. So this doesn't depend on the
  // clock, which may be set back.
  claim @parked.sum(truck => truck.length) + @holds.sum(hold => hold.truck.length) <= @length
  // Only a waiting hold can count on stranded room.
  claim @stranded
      + @parked.sum(truck => truck.length)
      + @holds.sum(hold => if hold.waiting { 0 } else { hold.truck.length })
    <= @length
  // A lane is never made longer.
  claim every method { @name == old @name and @length == old @length }
  // A parked truck isn't forgotten, shortened or overtaken, unless it leaves or a gate corrects the
  // order.
  claim every method except [depart, reorder] { @keeps_parked(old self) }
  // The ground up to the last parked truck's tail isn't offered again unless some truck has moved.
  claim every method except [depart, pull_up] {
    (old @parked).is_empty() or @occupied_feet() >= (old self).occupied_feet()
  }
  // No hold starts waiting once it's been given, and only a pull-up ends its wait.
  claim every method except [promise, pull_up] {
    every hold in @holds {
      any was in old @holds {
        was.truck.name == hold.truck.name and was.waiting == hold.waiting
      }
    }
  }

pub Lane is Json { is_saved = true }

pub fn Lane.new(name: Name, length: Feet) -> Lane {
  claim result.name == name and result.length == length
  claim result.parked.is_empty() and result.holds.is_empty() and result.stranded == 0

  Lane { name, length, parked: [], holds: [], stranded: 0 }
}

// The trucks that a newcomer would be behind: those that are parked, and then those on their way.
pub fn Lane.expected_order(self, now: Moment) -> List<Truck> {
  claim result == @expected_order_spec(now)

  @parked + @holds.filter(hold => hold.is_live(now)).map(hold => hold.truck)
}

// Every truck that has a place here.
pub fn Lane.truck_names(self) -> List<Name> {
  claim every name: Name { result.count_of(name) == @places(name) }

  @parked.map(truck => truck.name) + @holds.map(hold => hold.truck.name)
}

pub fn Lane.find_parked(self, name: Name) -> Int? {
  @parked.find_where(truck => truck.name == name)
}

pub fn Lane.find_hold(self, name: Name) -> Int? {
  @holds.find_where(hold => hold.truck.name == name)
}

// A live hold waits for this lane to pull up.
pub fn Lane.is_awaited(self, now: Moment) -> Bool {
  claim result == @is_awaited_spec(now)

  @holds.any(hold => hold.is_live_and_waiting(now))
}

// The hold at this position is for a place behind a truck that leaves later.
pub fn Lane.is_behind_later(self, index: Int, now: Moment) -> Bool {
  require 0 <= index < @holds.size
  claim result == @is_behind_later_spec(index, @holds[index].truck.departs, now)

  departs = @holds[index].truck.departs
  @parked.any(ahead => ahead.departs > departs)
    or @holds[..index].any(ahead => ahead.is_live(now) and ahead.truck.departs > departs)
}

// How many feet can still be promised without a pull-up.
pub fn Lane.free_feet(self, now: Moment) -> Int {
  claim 0 <= result <= @length
  claim result == @free_feet_spec(now)

  if @is_awaited(now) { return 0 }
  order = @expected_order(now)
  if order.is_empty() { @length } else { @length - @stranded - order.sum(truck => truck.length) }
}

pub fn Lane.feet_after_pull_up(self, now: Moment) -> Int {
  claim @free_feet_spec(now) <= result <= @length
  claim result == @feet_after_pull_up_spec(now)

  @length - @expected_order(now).sum(truck => truck.length)
}

// How long a newcomer can be, if it's found ahead of the named truck or else behind them all.
pub fn Lane.feet_to_stand_in(self, ahead_of: Name?, now: Moment) -> Int {
  claim if ahead_of is none or not @parked.is_empty() {
    result == @feet_to_stand_in_spec(ahead_of, now)
  }

  if ahead_of is none or @is_awaited(now) { @free_feet(now) } else { @feet_after_pull_up(now) }
}

// Holds the next place. That gives away the places of all the expired holds.
pub fn Lane.promise(edit self, hold: Hold, now: Moment) {
  proved require @can_promise(hold, now)
  claim @is_after_promising(old self, hold, now)
  claim every name: Name {
    @places(name) <= (old self).places(name) + Int(name == hold.truck.name)
  }

  @clear_for_newcomer(now)
  @holds.push(hold)
}

// Ends the expired holds, whose room a newcomer may take. A lane that nobody is using has no
// stranded room either.
fn Lane.clear_for_newcomer(edit self, now: Moment) {
  if @expected_order(now).is_empty() { @stranded = 0 }
  @holds.retain(hold => hold.is_live(now))
}

// Records that a truck has parked, behind those that got there before it. Returns false if the lane
// has no ordinary hold for it. An expired one will do, since it's only here if its place is still
// free.
pub fn Lane.confirm(edit self, name: Name) -> Bool {
  claim result == (old @holds).any(hold => hold.truck.name == name and not hold.waiting)
  claim result or self == old self
  claim @only_adds_waiting(old self)
  claim @parked_besides(name) == (old self).parked_besides(name)
  claim every now: Moment {
    @coming_besides(name, now) == (old self).coming_besides(name, now)
  }

  claim if result {
    any at, hold in old @holds { hold.truck.name == name and @is_after_parking(old self, at) }
  }

  claim if result and (old self).places(name) == 1 {
    @holds == (old @holds).filter(hold => hold.truck.name != name)
  }

  at = @holds.find_where(hold => hold.truck.name == name and not hold.waiting) else return false
  @parked.push(@holds.remove(at).truck)
  true
}

// Records a truck that has parked without a hold, which ends the expired holds. If the free feet
// are too few, the rest of it stands in stranded room.
pub fn Lane.admit(edit self, truck: Truck, now: Moment) {
  proved require @can_admit(truck, now)
  claim @is_after_admitting(old self, truck, now)
  claim @parked_besides(truck.name) == (old self).parked_besides(truck.name)
  claim @coming_besides(truck.name, now) == (old self).coming_besides(truck.name, now)
  claim every name: Name {
    @places(name) <= (old self).places(name) + Int(name == truck.name)
  }

  spec was = self
  shortfall = max(truck.length - @free_feet(now), 0)
  @clear_for_newcomer(now)
  @stranded -= shortfall
  @parked.push(truck)
  prove @holds == was.on_the_way(now)
  prove @on_the_way(now) == was.on_the_way(now)
}

// Puts a parked truck directly ahead of another.
pub fn Lane.reorder(edit self, truck: Truck, ahead_of: Name) {
  proved require @parked.has(truck)
  proved require ahead_of != truck.name and @parked.any(other => other.name == ahead_of)
  claim @has_standing(truck, ahead_of)
  claim @parked_besides(truck.name) == (old self).parked_besides(truck.name)
  claim @holds == old @holds and @stranded == old @stranded
  claim every other in @parked { (old @parked).has(other) }
  claim every name: Name { @places(name) == (old self).places(name) }

  spec was = self
  from = @parked.find(truck) else panic("it's parked here")
  _ = @parked.remove(from)
  spec others = @parked
  to = @find_parked(ahead_of) else panic("the truck behind is parked here")
  @parked.insert(to, truck)
  prove @parked.without(to) == others
  proof filter_skips(was.parked, from, other => other.name != truck.name)
  proof filter_skips(@parked, to, other => other.name != truck.name)
}

// Gives up a hold, live or expired.
pub fn Lane.release(edit self, at: Int) {
  require 0 <= at < @holds.size
  claim @is_after_releasing(old self, at)
  spec name = (old @holds)[at].truck.name
  claim every now: Moment {
    @coming_besides(name, now) == (old self).coming_besides(name, now)
  }

  _ = @holds.remove(at)
}

// Records that a parked truck has left, and that any ahead of it are back where they were.
pub fn Lane.depart(edit self, at: Int) {
  require 0 <= at < @parked.size
  claim @is_after_leaving(old self, at)
  spec name = (old @parked)[at].name
  claim @parked_besides(name) == (old self).parked_besides(name)

  // A driver who is, or may be, behind it hasn't moved, so no more room is offered behind them.
  claim if @parked.size > at or not @holds.is_empty() {
    @occupied_feet() == (old self).occupied_feet()
  }

  // A truck that's only held may have stopped behind this one already, and not been confirmed yet.
  has_follower = at < @parked.size - 1 or not @holds.is_empty()
  truck = @parked.remove(at)
  if has_follower { @stranded += truck.length }
}

// Records that the drivers have closed up to the front of the lane, which ends all waiting. Returns
// the live holds that were waiting, which now last at least until `expires`.
pub fn Lane.pull_up(edit self, expires: Moment, now: Moment) -> List<Hold> {
  claim @is_after_pulling_up(old self, expires, now)
  claim result == (old self).live_waiting_holds(now).map(hold => pulled_up(hold, expires, now))

  var let_in = List<Hold>()
  for edit hold in @holds {
    if not hold.waiting { continue }
    hold.waiting = false
    if hold.is_live(now) {
      hold.expires = max(hold.expires, expires)
      let_in.push(hold)
    }
  }

  @stranded = 0
  let_in
}

// Changes a truck's departure, whether it's parked or held.
pub fn Lane.replan(edit self, name: Name, departs: Moment) {
  claim if (old self).places(name) <= 1 { @is_after_replanning(old self, name, departs) }

  if @find_parked(name) is some(at) { @parked[at].departs = departs }
  if @find_hold(name) is some(at) { @holds[at].truck.departs = departs }
}

// Changes when a hold expires. It keeps its position, and waits if it did.
pub fn Lane.renew(edit self, at: Int, expires: Moment) {
  require 0 <= at < @holds.size
  claim @is_after_amending(old self, at, Hold { ..(old @holds)[at], expires })

  @holds[at].expires = expires
}
