// Rules that span several of a lane's methods, and a lemma.
//
// Nothing calls the two public functions, which are here to be proved. A claim can't call a method
// that edits its lane, so each makes the calls itself, and claims to return true for every lane.
// README.md's "Late drivers" and "Waiting" rest on them.
part of lanes

// Once a lane has been offered to someone else, a driver whose hold had expired can't be confirmed
// in it. `confirm` isn't given the time, so no setting of the clock can change that.
pub fn late_driver_is_refused(take lane: Lane, late: Name, newcomer: Hold, now: Moment) -> Bool {
  require every hold in lane.holds { hold.truck.name != late or hold.expires <= now }
  require newcomer.truck.name != late
  require newcomer.truck.length
    <= if newcomer.waiting { lane.feet_after_pull_up(now) } else { lane.free_feet(now) }
  claim result

  lane.promise(newcomer, now)
  not lane.confirm(late)
}

// A truck that waits can't be confirmed before a pull-up, and can be after one, whatever the time.
pub fn waiting_truck_gets_in(take lane: Lane, name: Name, expires: Moment, now: Moment) -> Bool {
  require lane.holds.any(hold => hold.truck.name == name)
  require every hold in lane.holds { hold.truck.name != name or hold.waiting }
  claim result

  if lane.confirm(name) { return false }
  _ = lane.pull_up(expires, now)
  lane.confirm(name)
}

proof fn filter_skips<T: Exact>(items: [T], at: Int, keeps: fn(T) -> Bool) {
  require 0 <= at < items.size and not keeps(items[at])
  claim items.without(at).filter(keeps) == items.filter(keeps)
}
