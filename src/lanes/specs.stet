// The terms that claims about a lane use. They share no code with what they judge. One that's named
// `x_spec` says what the method `x` has to return.
part of lanes

pub spec fn Lane.on_the_way(self, now: Moment) -> [Hold] {
  @holds.filter(hold => now < hold.expires)
}

pub spec fn Lane.is_unused(self, now: Moment) -> Bool {
  @parked.is_empty() and @on_the_way(now).is_empty()
}

pub spec fn Lane.is_awaited_spec(self, now: Moment) -> Bool {
  any hold in @holds { hold.waiting and now < hold.expires }
}

pub spec fn Lane.live_waiting_holds(self, now: Moment) -> [Hold] {
  @holds.filter(hold => hold.waiting and now < hold.expires)
}

pub spec fn Lane.expected_order_spec(self, now: Moment) -> [Truck] {
  @parked + @on_the_way(now).map(hold => hold.truck)
}

// How many places a truck has here. An expired hold counts, since it may still be confirmed.
pub spec fn Lane.places(self, name: Name) -> Int {
  @parked.count(truck => truck.name == name) + @holds.count(hold => hold.truck.name == name)
}

pub spec fn Lane.keeps_parked(self, was: Lane) -> Bool {
  was.parked.size <= @parked.size and every at, truck in was.parked {
    @parked[at].name == truck.name and @parked[at].length == truck.length
  }
}

pub spec fn Lane.has_truck(self, name: Name) -> Bool {
  (any truck in @parked { truck.name == name }) or any hold in @holds { hold.truck.name == name }
}

// Any truck that's new here is waiting.
pub spec fn Lane.only_adds_waiting(self, was: Lane) -> Bool {
  (every truck in @parked { was.has_truck(truck.name) })
    and every hold in @holds { hold.waiting or was.has_truck(hold.truck.name) }
}

pub spec fn Lane.parked_besides(self, name: Name) -> [Truck] {
  @parked.filter(truck => truck.name != name)
}

pub spec fn Lane.coming_besides(self, name: Name, now: Moment) -> [Hold] {
  @on_the_way(now).filter(hold => hold.truck.name != name)
}

// How far from the front the last parked truck may end.
pub spec fn Lane.occupied_feet(self) -> Int { @stranded + @parked.sum(truck => truck.length) }

pub spec fn Lane.free_feet_spec(self, now: Moment) -> Int {
  if @is_unused(now) { return @length }
  if @is_awaited_spec(now) { return 0 }
  @length - @occupied_feet() - @on_the_way(now).sum(hold => hold.truck.length)
}

pub spec fn Lane.feet_after_pull_up_spec(self, now: Moment) -> Int {
  @length - @parked.sum(truck => truck.length) - @on_the_way(now).sum(hold => hold.truck.length)
}

// The feet that a newcomer may be found in. One that's ahead of another truck may have backed into
// stranded room.
pub spec fn Lane.feet_to_stand_in_spec(self, ahead_of: Name?, now: Moment) -> Int {
  if ahead_of is none or @is_awaited_spec(now) {
    @free_feet_spec(now)
  } else {
    @free_feet_spec(now) + @stranded
  }
}

// A newcomer takes the free feet first, and the rest from the stranded ones.
pub spec fn Lane.stranded_beside(self, truck: Truck, now: Moment) -> Int {
  if @is_unused(now) { 0 } else { @stranded - max(truck.length - @free_feet_spec(now), 0) }
}

pub spec fn Lane.can_promise(self, hold: Hold, now: Moment) -> Bool {
  hold.truck.length
    <= if hold.waiting { @feet_after_pull_up_spec(now) } else { @free_feet_spec(now) }
}

pub spec fn Lane.can_admit(self, truck: Truck, now: Moment) -> Bool {
  not @is_awaited_spec(now) and truck.length <= @feet_after_pull_up_spec(now)
}

// The hold at this position is for a place behind a truck that leaves after `departs`. That's so
// even if it has expired, since it can still be confirmed.
pub spec fn Lane.is_behind_later_spec(self, at: Int, departs: Moment, now: Moment) -> Bool {
  0 <= at < @holds.size
    and ((any ahead in @parked { ahead.departs > departs }) or any earlier in 0..at {
      now < @holds[earlier].expires and @holds[earlier].truck.departs > departs
    })
}

// The hold is behind the live ones, and the expired ones are gone. Stranded room only comes back if
// the lane was unused.
pub spec fn Lane.is_after_promising(self, was: Lane, hold: Hold, now: Moment) -> Bool {
  @parked == was.parked
    and @holds == was.on_the_way(now) + [hold]
    and @stranded == if was.is_unused(now) { 0 } else { was.stranded }
}

// The truck of the hold at this position has parked at the back, and nothing else has changed.
pub spec fn Lane.is_after_parking(self, was: Lane, at: Int) -> Bool {
  0 <= at < was.holds.size
    and @parked == was.parked + [was.holds[at].truck]
    and @holds == was.holds.without(at)
    and @stranded == was.stranded
}

// The truck is the last that's parked, and the expired holds are gone.
pub spec fn Lane.is_after_admitting(self, was: Lane, truck: Truck, now: Moment) -> Bool {
  @parked == was.parked + [truck]
    and @holds == was.on_the_way(now)
    and @stranded == was.stranded_beside(truck, now)
}

// The truck is parked directly ahead of the named one, or else behind all the others.
pub spec fn Lane.has_standing(self, truck: Truck, ahead_of: Name?) -> Bool {
  any at, parked in @parked {
    parked == truck
      and if ahead_of is some(next) {
        at + 1 < @parked.size and @parked[at + 1].name == next
      } else {
        at + 1 == @parked.size
      }
  }
}

pub spec fn Lane.is_after_releasing(self, was: Lane, at: Int) -> Bool {
  0 <= at < was.holds.size
    and @parked == was.parked
    and @holds == was.holds.without(at)
    and @stranded == was.stranded
}

// The parked truck at this position has gone. Its room is stranded, unless it was at the very back.
pub spec fn Lane.is_after_leaving(self, was: Lane, at: Int) -> Bool {
  was_last = at == was.parked.size - 1 and was.holds.is_empty()
  0 <= at < was.parked.size
    and @parked == was.parked.without(at)
    and @holds == was.holds
    and @stranded == was.stranded + if was_last { 0 } else { was.parked[at].length }
}

// What a truck that's found here does to the holds and the stranded room.
pub spec fn Lane.is_after_finding(
  self,
  was: Lane,
  truck: Truck,
  is_new: Bool,
  now: Moment,
) -> Bool {
  if is_new {
    @holds == was.on_the_way(now) and @stranded == was.stranded_beside(truck, now)
  } else {
    @holds == was.holds.filter(hold => hold.truck.name != truck.name) and @stranded == was.stranded
  }
}

// The truck has left, or given up its hold. If it had no place here, nothing has changed.
pub spec fn Lane.is_after_losing(self, was: Lane, name: Name) -> Bool {
  if was.parked.find_where(truck => truck.name == name) is some(at) {
    @is_after_leaving(was, at)
  } else if was.holds.find_where(hold => hold.truck.name == name) is some(at) {
    @is_after_releasing(was, at)
  } else {
    self == was
  }
}

// The hold is ordinary now. If it was waiting and live, it lasts at least until `expires`.
pub spec fn pulled_up(hold: Hold, expires: Moment, now: Moment) -> Hold {
  is_extended = hold.waiting and now < hold.expires < expires
  Hold {
    truck: hold.truck,
    expires: if is_extended { expires } else { hold.expires },
    waiting: false,
  }
}

pub spec fn Lane.is_after_pulling_up(self, was: Lane, expires: Moment, now: Moment) -> Bool {
  @parked == was.parked
    and @holds == was.holds.map(hold => pulled_up(hold, expires, now))
    and @stranded == 0
}

// The named truck has this departure, if it's here. Nothing else has changed.
pub spec fn Lane.is_after_replanning(self, was: Lane, name: Name, departs: Moment) -> Bool {
  @stranded == was.stranded
    and @parked.size == was.parked.size
    and @holds.size == was.holds.size
    and (every at, truck in was.parked { @parked[at] == replanned(truck, name, departs) })
    and every at, hold in was.holds {
      @holds[at] == Hold { ..hold, truck: replanned(hold.truck, name, departs) }
    }
}

pub spec fn replanned(truck: Truck, name: Name, departs: Moment) -> Truck {
  if truck.name == name { Truck { ..truck, departs } } else { truck }
}

// This is now the hold at this position. Nothing else has changed.
pub spec fn Lane.is_after_amending(self, was: Lane, at: Int, hold: Hold) -> Bool {
  @parked == was.parked
    and @stranded == was.stranded
    and @holds.size == was.holds.size
    and every index, earlier in was.holds {
      @holds[index] == if index == at { hold } else { earlier }
    }
}
