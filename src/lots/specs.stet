// The terms that claims about a lot use.
part of lots

pub spec fn places(lanes: [Lane], name: Name) -> Int { lanes.sum(lane => lane.places(name)) }

pub spec fn Lot.is_parked(self, name: Name, at: Int, index: Int) -> Bool {
  0 <= at < @lanes.size
    and 0 <= index < @lanes[at].parked.size
    and @lanes[at].parked[index].name == name
}

pub spec fn Lot.is_held(self, name: Name, at: Int, index: Int) -> Bool {
  0 <= at < @lanes.size
    and 0 <= index < @lanes[at].holds.size
    and @lanes[at].holds[index].truck.name == name
}

pub spec fn Lot.differs_only_at(self, was: Lot, at: Int) -> Bool {
  0 <= at < was.lanes.size
    and @lanes.size == was.lanes.size
    and @lanes[at].name == was.lanes[at].name
    and @lanes[at].length == was.lanes[at].length
    and every other, lane in was.lanes { other == at or @lanes[other] == lane }
}

// The truck's one place is this hold, at the back of lane `to`. All that any other lane has lost is
// the truck's earlier hold.
pub spec fn Lot.is_after_sending(self, was: Lot, hold: Hold, to: Int, now: Moment) -> Bool {
  0 <= to < was.lanes.size
    and @lanes.size == was.lanes.size
    and @lanes[to].is_after_promising(was.lanes[to], hold, now)
    and (every at, lane in was.lanes {
      @lanes[at].name == lane.name and @lanes[at].length == lane.length
    })
    and every at, lane in was.lanes {
      if at != to {
        if lane.holds.find_where(other => other.truck.name == hold.truck.name) is some(index) {
          @lanes[at].is_after_releasing(lane, index)
        } else {
          @lanes[at] == lane
        }
      }
    }
}

// Every other truck that's parked, or has a live hold, still has that place.
pub spec fn Lot.keeps_others(self, was: Lot, name: Name, now: Moment) -> Bool {
  @lanes.size == was.lanes.size and every at, lane in was.lanes {
    @lanes[at].keeps_parked(lane) and every hold in lane.holds {
      hold.truck.name == name or hold.expires <= now or @lanes[at].holds.has(hold)
    }
  }
}

// A truck that's new to a lane that a live hold waits for can only be waiting too.
pub spec fn Lot.lets_nobody_cut_in(self, was: Lot, now: Moment) -> Bool {
  @lanes.size == was.lanes.size and every at, lane in was.lanes {
    if lane.is_awaited_spec(now) { @lanes[at].only_adds_waiting(lane) }
  }
}

// The harm that NOTES.md's rule 2 forbids: `park` would take this truck's hold, and it would then
// stand behind a truck that leaves later, though some lane suits it.
pub spec fn Lot.is_misdirected(self, name: Name, now: Moment) -> Bool {
  any lane in @lanes {
    any index, hold in lane.holds {
      hold.truck.name == name
        and (any other in @lanes { is_suitable(other, hold.truck, now) })
        and ((any ahead in lane.parked { ahead.departs > hold.truck.departs })
          or any earlier in 0..index {
            now < lane.holds[earlier].expires
              and lane.holds[earlier].truck.departs > hold.truck.departs
          })
    }
  }
}

// The truck is parked, or has a live hold.
pub spec fn Lot.has_live_place(self, name: Name, now: Moment) -> Bool {
  match @place_of(name) {
    :parked(..) => true
    :held(at, index) => now < @lanes[at].holds[index].expires
    :nowhere => false
  }
}

// The truck that a gate means, or none if it said too much or too little. An expired hold may be
// from an earlier visit, so what the gate says outranks it.
pub spec fn Lot.truck_meant(self, name: Name, details: Details?, now: Moment) -> Truck? {
  if details is some(given) {
    if @has_live_place(name, now) { return none }
    return Truck { name, length: given.length, departs: given.departs }
  }

  match @place_of(name) {
    :parked(at, index) => @lanes[at].parked[index]
    :held(at, index) => @lanes[at].holds[index].truck
    :nowhere => none
  }
}

// All that any lane but `to` has lost is the truck's place.
pub spec fn Lot.is_after_moving(self, was: Lot, name: Name, to: Int) -> Bool {
  @lanes.size == was.lanes.size and every at, lane in was.lanes {
    @lanes[at].name == lane.name
      and @lanes[at].length == lane.length
      and (at == to or @lanes[at].is_after_losing(lane, name))
  }
}

// Every other parked truck and live hold is as it was, and in the same order.
pub spec fn Lot.keeps_order_of_others(self, was: Lot, name: Name, now: Moment) -> Bool {
  @lanes.size == was.lanes.size and every at, lane in was.lanes {
    @lanes[at].parked_besides(name) == lane.parked_besides(name)
      and @lanes[at].coming_besides(name, now) == lane.coming_besides(name, now)
  }
}
