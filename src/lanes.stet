// One single-file lane. Trucks drive in at the back, and leave from the front.
import json { Json }
import ./names { Name }

pub type Feet = Int where it > 0

pub data Truck { name: Name, length: Feet, departs: Moment }

// A place that's kept for a driver who is on the way to it. If it's waiting, the truck stays at the
// gate until the lane's next pull-up.
pub data Hold { truck: Truck, expires: Moment, waiting: Bool = false }

pub Hold is Json { omits_defaults = true }

pub fn Hold.is_live(self, now: Moment) -> Bool {
  claim result == (now < @expires)

  now < @expires
}

pub fn Hold.is_live_and_waiting(self, now: Moment) -> Bool { @waiting and @is_live(now) }

pub type Lane {
  pub readonly name: Name,
  pub readonly length: Feet,
  pub readonly parked: List<Truck>,  // The front one is first.
  pub readonly holds: List<Hold>,    // The oldest is first, and is expected first.
  // Feet that trucks have left ahead of others. Sleeping drivers don't roll forward, so a newcomer
  // can't reach them.
  pub readonly stranded: Int,
}
  claim @stranded >= 0
  // Expired holds count too, for as long as they can be confirmed. So this doesn't depend on the
  // clock, which may be set back.
  claim @parked.sum(truck => truck.length) + @holds.sum(hold => hold.truck.length) <= @length
  // Only a waiting hold can count on stranded room.
  claim @stranded
      + @parked.sum(truck => truck.length)
      + @holds.sum(hold => if hold.waiting { 0 } else { hold.truck.length })
    <= @length
  // A lane is never made longer.
  claim every method { @name == old @name and @length == old @length }
  // A parked truck isn't forgotten, shortened or overtaken, unless it leaves or a gate corrects the
  // order.
  claim every method except [depart, reorder] { @keeps_parked(old self) }
  // The ground up to the last parked truck's tail isn't offered again unless some truck has moved.
  claim every method except [depart, pull_up] {
    (old @parked).is_empty() or @occupied_feet() >= (old self).occupied_feet()
  }
  // No hold starts waiting once it's been given, and only a pull-up ends its wait.
  claim every method except [promise, pull_up] {
    every hold in @holds {
      any was in old @holds {
        was.truck.name == hold.truck.name and was.waiting == hold.waiting
      }
    }
  }

pub Lane is Json { is_saved = true }

pub fn Lane.new(name: Name, length: Feet) -> Lane {
  claim result.name == name and result.length == length
  claim result.parked.is_empty() and result.holds.is_empty() and result.stranded == 0

  Lane { name, length, parked: [], holds: [], stranded: 0 }
}

// The terms that claims use. They share no code with what they judge. One that's named `x_spec`
// says what the method `x` has to return.
pub spec fn Lane.on_the_way(self, now: Moment) -> [Hold] {
  @holds.filter(hold => now < hold.expires)
}

pub spec fn Lane.is_unused(self, now: Moment) -> Bool {
  @parked.is_empty() and @on_the_way(now).is_empty()
}

pub spec fn Lane.is_awaited_spec(self, now: Moment) -> Bool {
  any hold in @holds { hold.waiting and now < hold.expires }
}

pub spec fn Lane.live_waiting_holds(self, now: Moment) -> [Hold] {
  @holds.filter(hold => hold.waiting and now < hold.expires)
}

pub spec fn Lane.expected_order_spec(self, now: Moment) -> [Truck] {
  @parked + @on_the_way(now).map(hold => hold.truck)
}

// How many places a truck has here. An expired hold counts, since it may still be confirmed.
pub spec fn Lane.places(self, name: Name) -> Int {
  @parked.count(truck => truck.name == name) + @holds.count(hold => hold.truck.name == name)
}

pub spec fn Lane.keeps_parked(self, was: Lane) -> Bool {
  was.parked.size <= @parked.size and every at, truck in was.parked {
    @parked[at].name == truck.name and @parked[at].length == truck.length
  }
}

pub spec fn Lane.has_truck(self, name: Name) -> Bool {
  (any truck in @parked { truck.name == name }) or any hold in @holds { hold.truck.name == name }
}

// Any truck that's new here is waiting.
pub spec fn Lane.only_adds_waiting(self, was: Lane) -> Bool {
  (every truck in @parked { was.has_truck(truck.name) })
    and every hold in @holds { hold.waiting or was.has_truck(hold.truck.name) }
}

pub spec fn Lane.parked_besides(self, name: Name) -> [Truck] {
  @parked.filter(truck => truck.name != name)
}

pub spec fn Lane.coming_besides(self, name: Name, now: Moment) -> [Hold] {
  @on_the_way(now).filter(hold => hold.truck.name != name)
}

// How far from the front the last parked truck may end.
pub spec fn Lane.occupied_feet(self) -> Int { @stranded + @parked.sum(truck => truck.length) }

pub spec fn Lane.free_feet_spec(self, now: Moment) -> Int {
  if @is_unused(now) { return @length }
  if @is_awaited_spec(now) { return 0 }
  @length - @occupied_feet() - @on_the_way(now).sum(hold => hold.truck.length)
}

pub spec fn Lane.feet_after_pull_up_spec(self, now: Moment) -> Int {
  @length - @parked.sum(truck => truck.length) - @on_the_way(now).sum(hold => hold.truck.length)
}

// The feet that a newcomer may be found in. One that's ahead of another truck may have backed into
// stranded room.
pub spec fn Lane.feet_to_stand_in_spec(self, ahead_of: Name?, now: Moment) -> Int {
  if ahead_of is none or @is_awaited_spec(now) {
    @free_feet_spec(now)
  } else {
    @free_feet_spec(now) + @stranded
  }
}

// A newcomer takes the free feet first, and the rest from the stranded ones.
pub spec fn Lane.stranded_beside(self, truck: Truck, now: Moment) -> Int {
  if @is_unused(now) { 0 } else { @stranded - max(truck.length - @free_feet_spec(now), 0) }
}

pub spec fn Lane.can_promise(self, hold: Hold, now: Moment) -> Bool {
  hold.truck.length
    <= if hold.waiting { @feet_after_pull_up_spec(now) } else { @free_feet_spec(now) }
}

pub spec fn Lane.can_admit(self, truck: Truck, now: Moment) -> Bool {
  not @is_awaited_spec(now) and truck.length <= @feet_after_pull_up_spec(now)
}

// The trucks that a newcomer would be behind: those that are parked, and then those on their way.
pub fn Lane.expected_order(self, now: Moment) -> List<Truck> {
  claim result == @expected_order_spec(now)

  @parked + @holds.filter(hold => hold.is_live(now)).map(hold => hold.truck)
}

// Every truck that has a place here.
pub fn Lane.truck_names(self) -> List<Name> {
  claim every name: Name { result.count_of(name) == @places(name) }

  @parked.map(truck => truck.name) + @holds.map(hold => hold.truck.name)
}

pub fn Lane.find_parked(self, name: Name) -> Int? {
  @parked.find_where(truck => truck.name == name)
}

pub fn Lane.find_hold(self, name: Name) -> Int? {
  @holds.find_where(hold => hold.truck.name == name)
}

// A live hold waits for this lane to pull up.
pub fn Lane.is_awaited(self, now: Moment) -> Bool {
  claim result == @is_awaited_spec(now)

  @holds.any(hold => hold.is_live_and_waiting(now))
}

// The hold at this position is for a place behind a truck that leaves after `departs`. That's so
// even if it has expired, since it can still be confirmed.
pub spec fn Lane.is_behind_later_spec(self, at: Int, departs: Moment, now: Moment) -> Bool {
  0 <= at < @holds.size
    and ((any ahead in @parked { ahead.departs > departs }) or any earlier in 0..at {
      now < @holds[earlier].expires and @holds[earlier].truck.departs > departs
    })
}

// The hold at this position is for a place behind a truck that leaves later.
pub fn Lane.is_behind_later(self, index: Int, now: Moment) -> Bool {
  require 0 <= index < @holds.size
  claim result == @is_behind_later_spec(index, @holds[index].truck.departs, now)

  departs = @holds[index].truck.departs
  @parked.any(ahead => ahead.departs > departs)
    or @holds[..index].any(ahead => ahead.is_live(now) and ahead.truck.departs > departs)
}

// How many feet can still be promised without a pull-up.
pub fn Lane.free_feet(self, now: Moment) -> Int {
  claim 0 <= result <= @length
  claim result == @free_feet_spec(now)

  if @is_awaited(now) { return 0 }
  order = @expected_order(now)
  if order.is_empty() { @length } else { @length - @stranded - order.sum(truck => truck.length) }
}

pub fn Lane.feet_after_pull_up(self, now: Moment) -> Int {
  claim @free_feet_spec(now) <= result <= @length
  claim result == @feet_after_pull_up_spec(now)

  @length - @expected_order(now).sum(truck => truck.length)
}

// How long a newcomer can be, if it's found ahead of the named truck or else behind them all.
pub fn Lane.feet_to_stand_in(self, ahead_of: Name?, now: Moment) -> Int {
  claim if ahead_of is none or not @parked.is_empty() {
    result == @feet_to_stand_in_spec(ahead_of, now)
  }

  if ahead_of is none or @is_awaited(now) { @free_feet(now) } else { @feet_after_pull_up(now) }
}

// The hold is behind the live ones, and the expired ones are gone. Stranded room only comes back if
// the lane was unused.
pub spec fn Lane.is_after_promising(self, was: Lane, hold: Hold, now: Moment) -> Bool {
  @parked == was.parked
    and @holds == was.on_the_way(now) + [hold]
    and @stranded == if was.is_unused(now) { 0 } else { was.stranded }
}

// Holds the next place. That gives away the places of all the expired holds.
pub fn Lane.promise(edit self, hold: Hold, now: Moment) {
  proved require @can_promise(hold, now)
  claim @is_after_promising(old self, hold, now)
  claim every name: Name {
    @places(name) <= (old self).places(name) + Int(name == hold.truck.name)
  }

  @clear_for_newcomer(now)
  @holds.push(hold)
}

// Ends the expired holds, whose room a newcomer may take. A lane that nobody is using has no
// stranded room either.
fn Lane.clear_for_newcomer(edit self, now: Moment) {
  if @expected_order(now).is_empty() { @stranded = 0 }
  @holds.retain(hold => hold.is_live(now))
}

// The truck of the hold at this position has parked at the back, and nothing else has changed.
pub spec fn Lane.is_after_parking(self, was: Lane, at: Int) -> Bool {
  0 <= at < was.holds.size
    and @parked == was.parked + [was.holds[at].truck]
    and @holds == was.holds.without(at)
    and @stranded == was.stranded
}

// Records that a truck has parked, behind those that got there before it. Returns false if the lane
// has no ordinary hold for it. An expired one will do, since it's only here if its place is still
// free.
pub fn Lane.confirm(edit self, name: Name) -> Bool {
  claim result == (old @holds).any(hold => hold.truck.name == name and not hold.waiting)
  claim result or self == old self
  claim @only_adds_waiting(old self)
  claim @parked_besides(name) == (old self).parked_besides(name)
  claim every now: Moment {
    @coming_besides(name, now) == (old self).coming_besides(name, now)
  }

  claim if result {
    any at, hold in old @holds { hold.truck.name == name and @is_after_parking(old self, at) }
  }

  claim if result and (old self).places(name) == 1 {
    @holds == (old @holds).filter(hold => hold.truck.name != name)
  }

  at = @holds.find_where(hold => hold.truck.name == name and not hold.waiting) else return false
  @parked.push(@holds.remove(at).truck)
  true
}

// The truck is the last that's parked, and the expired holds are gone.
pub spec fn Lane.is_after_admitting(self, was: Lane, truck: Truck, now: Moment) -> Bool {
  @parked == was.parked + [truck]
    and @holds == was.on_the_way(now)
    and @stranded == was.stranded_beside(truck, now)
}

// Records a truck that has parked without a hold, which ends the expired holds. If the free feet
// are too few, the rest of it stands in stranded room.
pub fn Lane.admit(edit self, truck: Truck, now: Moment) {
  proved require @can_admit(truck, now)
  claim @is_after_admitting(old self, truck, now)
  claim @parked_besides(truck.name) == (old self).parked_besides(truck.name)
  claim @coming_besides(truck.name, now) == (old self).coming_besides(truck.name, now)
  claim every name: Name {
    @places(name) <= (old self).places(name) + Int(name == truck.name)
  }

  spec was = self
  shortfall = max(truck.length - @free_feet(now), 0)
  @clear_for_newcomer(now)
  @stranded -= shortfall
  @parked.push(truck)
  prove @holds == was.on_the_way(now)
  prove @on_the_way(now) == was.on_the_way(now)
}

// The truck is parked directly ahead of the named one, or else behind all the others.
pub spec fn Lane.has_standing(self, truck: Truck, ahead_of: Name?) -> Bool {
  any at, parked in @parked {
    parked == truck
      and if ahead_of is some(next) {
        at + 1 < @parked.size and @parked[at + 1].name == next
      } else {
        at + 1 == @parked.size
      }
  }
}

// Puts a parked truck directly ahead of another.
pub fn Lane.reorder(edit self, truck: Truck, ahead_of: Name) {
  proved require @parked.has(truck)
  proved require ahead_of != truck.name and @parked.any(other => other.name == ahead_of)
  claim @has_standing(truck, ahead_of)
  claim @parked_besides(truck.name) == (old self).parked_besides(truck.name)
  claim @holds == old @holds and @stranded == old @stranded
  claim every other in @parked { (old @parked).has(other) }
  claim every name: Name { @places(name) == (old self).places(name) }

  spec was = self
  from = @parked.find(truck) else panic("it's parked here")
  _ = @parked.remove(from)
  spec others = @parked
  to = @find_parked(ahead_of) else panic("the truck behind is parked here")
  @parked.insert(to, truck)
  prove @parked.without(to) == others
  proof filter_skips(was.parked, from, other => other.name != truck.name)
  proof filter_skips(@parked, to, other => other.name != truck.name)
}

proof fn filter_skips<T: Exact>(items: [T], at: Int, keeps: fn(T) -> Bool) {
  require 0 <= at < items.size and not keeps(items[at])
  claim items.without(at).filter(keeps) == items.filter(keeps)
}

pub spec fn Lane.is_after_releasing(self, was: Lane, at: Int) -> Bool {
  0 <= at < was.holds.size
    and @parked == was.parked
    and @holds == was.holds.without(at)
    and @stranded == was.stranded
}

// Gives up a hold, live or expired.
pub fn Lane.release(edit self, at: Int) {
  require 0 <= at < @holds.size
  claim @is_after_releasing(old self, at)
  spec name = (old @holds)[at].truck.name
  claim every now: Moment {
    @coming_besides(name, now) == (old self).coming_besides(name, now)
  }

  _ = @holds.remove(at)
}

// The parked truck at this position has gone. Its room is stranded, unless it was at the very back.
pub spec fn Lane.is_after_leaving(self, was: Lane, at: Int) -> Bool {
  was_last = at == was.parked.size - 1 and was.holds.is_empty()
  0 <= at < was.parked.size
    and @parked == was.parked.without(at)
    and @holds == was.holds
    and @stranded == was.stranded + if was_last { 0 } else { was.parked[at].length }
}

// Records that a parked truck has left, and that any ahead of it are back where they were.
pub fn Lane.depart(edit self, at: Int) {
  require 0 <= at < @parked.size
  claim @is_after_leaving(old self, at)
  spec name = (old @parked)[at].name
  claim @parked_besides(name) == (old self).parked_besides(name)

  // A driver who is, or may be, behind it hasn't moved, so no more room is offered behind them.
  claim if @parked.size > at or not @holds.is_empty() {
    @occupied_feet() == (old self).occupied_feet()
  }

  // A truck that's only held may have stopped behind this one already, and not been confirmed yet.
  has_follower = at < @parked.size - 1 or not @holds.is_empty()
  truck = @parked.remove(at)
  if has_follower { @stranded += truck.length }
}

// What a truck that's found here does to the holds and the stranded room.
pub spec fn Lane.is_after_finding(
  self,
  was: Lane,
  truck: Truck,
  is_new: Bool,
  now: Moment,
) -> Bool {
  if is_new {
    @holds == was.on_the_way(now) and @stranded == was.stranded_beside(truck, now)
  } else {
    @holds == was.holds.filter(hold => hold.truck.name != truck.name) and @stranded == was.stranded
  }
}

// The truck has left, or given up its hold. If it had no place here, nothing has changed.
pub spec fn Lane.is_after_losing(self, was: Lane, name: Name) -> Bool {
  if was.parked.find_where(truck => truck.name == name) is some(at) {
    @is_after_leaving(was, at)
  } else if was.holds.find_where(hold => hold.truck.name == name) is some(at) {
    @is_after_releasing(was, at)
  } else {
    self == was
  }
}

// The hold is ordinary now. If it was waiting and live, it lasts at least until `expires`.
pub spec fn pulled_up(hold: Hold, expires: Moment, now: Moment) -> Hold {
  is_extended = hold.waiting and now < hold.expires < expires
  Hold {
    truck: hold.truck,
    expires: if is_extended { expires } else { hold.expires },
    waiting: false,
  }
}

pub spec fn Lane.is_after_pulling_up(self, was: Lane, expires: Moment, now: Moment) -> Bool {
  @parked == was.parked
    and @holds == was.holds.map(hold => pulled_up(hold, expires, now))
    and @stranded == 0
}

// Records that the drivers have closed up to the front of the lane, which ends all waiting. Returns
// the live holds that were waiting, which now last at least until `expires`.
pub fn Lane.pull_up(edit self, expires: Moment, now: Moment) -> List<Hold> {
  claim @is_after_pulling_up(old self, expires, now)
  claim result == (old self).live_waiting_holds(now).map(hold => pulled_up(hold, expires, now))

  var let_in = List<Hold>()
  for edit hold in @holds {
    if not hold.waiting { continue }
    hold.waiting = false
    if hold.is_live(now) {
      hold.expires = max(hold.expires, expires)
      let_in.push(hold)
    }
  }

  @stranded = 0
  let_in
}

// The named truck has this departure, if it's here. Nothing else has changed.
pub spec fn Lane.is_after_replanning(self, was: Lane, name: Name, departs: Moment) -> Bool {
  @stranded == was.stranded
    and @parked.size == was.parked.size
    and @holds.size == was.holds.size
    and (every at, truck in was.parked { @parked[at] == replanned(truck, name, departs) })
    and every at, hold in was.holds {
      @holds[at] == Hold { ..hold, truck: replanned(hold.truck, name, departs) }
    }
}

pub spec fn replanned(truck: Truck, name: Name, departs: Moment) -> Truck {
  if truck.name == name { Truck { ..truck, departs } } else { truck }
}

// Changes a truck's departure, whether it's parked or held.
pub fn Lane.replan(edit self, name: Name, departs: Moment) {
  claim if (old self).places(name) <= 1 { @is_after_replanning(old self, name, departs) }

  if @find_parked(name) is some(at) { @parked[at].departs = departs }
  if @find_hold(name) is some(at) { @holds[at].truck.departs = departs }
}

// This is now the hold at this position. Nothing else has changed.
pub spec fn Lane.is_after_amending(self, was: Lane, at: Int, hold: Hold) -> Bool {
  @parked == was.parked
    and @stranded == was.stranded
    and @holds.size == was.holds.size
    and every index, earlier in was.holds {
      @holds[index] == if index == at { hold } else { earlier }
    }
}

// Changes when a hold expires. It keeps its position, and waits if it did.
pub fn Lane.renew(edit self, at: Int, expires: Moment) {
  require 0 <= at < @holds.size
  claim @is_after_amending(old self, at, Hold { ..(old @holds)[at], expires })

  @holds[at].expires = expires
}

// Once a lane has been offered to someone else, a driver whose hold had expired can't be confirmed
// in it. `confirm` isn't given the time, so no setting of the clock can change that.
pub fn late_driver_is_refused(take lane: Lane, late: Name, newcomer: Hold, now: Moment) -> Bool {
  require every hold in lane.holds { hold.truck.name != late or hold.expires <= now }
  require newcomer.truck.name != late
  require newcomer.truck.length
    <= if newcomer.waiting { lane.feet_after_pull_up(now) } else { lane.free_feet(now) }
  claim result

  lane.promise(newcomer, now)
  not lane.confirm(late)
}

// A truck that waits can't be confirmed before a pull-up, and can be after one, whatever the time.
pub fn waiting_truck_gets_in(take lane: Lane, name: Name, expires: Moment, now: Moment) -> Bool {
  require lane.holds.any(hold => hold.truck.name == name)
  require every hold in lane.holds { hold.truck.name != name or hold.waiting }
  claim result

  if lane.confirm(name) { return false }
  _ = lane.pull_up(expires, now)
  lane.confirm(name)
}
