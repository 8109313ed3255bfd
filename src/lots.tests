// Compares a Lot with a plain model of the asphalt, over many random nights.
import ./lanes { Truck }
import ./samples { hour, named }
import ./waking

type Plate = a | b | c | d | e | f
type Tens = Int where 3 <= it <= 8  // a truck's length, in tens of feet
type Stay = Int where 1 <= it <= 6  // hours
type LaneNumber = Int where 0 <= it <= 2

type Step =
  | hold(Plate, Tens, Stay)
  | hold_and_park(Plate, Tens, Stay)
  | park(Plate, LaneNumber)
  | replan(Plate, Stay)
  | reroute(Plate)
  | cancel(Plate)
  | leave(Plate, Bool)
  | pull_up(LaneNumber)
  | wait_an_hour

const lane_feet = [100, 150, 220]
const hold_hours = 2

// `tail` is how far from the lane's front the truck really ends, or none until it has parked.
data Rig { name: Name, lane: Int, feet: Int, leaves: Int, expires: Int, tail: Int? = none }

data Model {
  now: Int = 0,
  rigs: List<Rig> = [],         // in the order in which they were last held or parked
  used: List<Int> = [0, 0, 0],  // how far back each lane is taken to be occupied
}

fn Model.find(self, name: Name) -> Int? { @rigs.find_where(rig => rig.name == name) }

fn Model.parked(self, lane: Int) -> List<Rig> {
  @rigs.filter(rig => rig.lane == lane and rig.tail is not none)
}

fn Model.coming(self, lane: Int) -> List<Rig> {
  @rigs.filter(rig => rig.lane == lane and rig.tail is none and rig.expires > @now)
}

fn Model.queue(self, lane: Int) -> List<Rig> { @parked(lane) + @coming(lane) }

fn Model.free(self, lane: Int) -> Int {
  if @queue(lane).is_empty() { return lane_feet[lane] }
  lane_feet[lane] - @used[lane] - @coming(lane).sum(rig => rig.feet)
}

// Returns how many drivers the best lane would wake, and that lane.
fn Model.best(self, feet: Int, leaves: Int) -> (Int, Int)? {
  var ranks = List<(Int, Int, Int, Int, Int)>()
  for lane in 0..3 {
    left = @free(lane) - feet
    departures = @queue(lane).map(rig => rig.leaves)
    gap = (departures + [@now]).map(other => max(leaves - other, 0)).min() else panic("not empty")
    if left >= 0 {
      ranks.push((departures.count(other => other > leaves), left * gap, left, gap, lane))
    }
  }

  rank = try ranks.min()
  (rank.0, rank.4)
}

fn Model.send(edit self, name: Name, lane: Int, feet: Int, leaves: Int) {
  if @queue(lane).is_empty() { @used[lane] = 0 }
  now = @now
  @rigs.retain(rig => rig.name != name)
  @rigs.retain(rig => rig.lane != lane or rig.tail is not none or rig.expires > now)
  @rigs.push(Rig { name, lane, feet, leaves, expires: now + hold_hours })
}

// Each of these returns whether the step is allowed.
fn Model.hold(edit self, name: Name, feet: Int, leaves: Int) -> Bool {
  if any lane in 0..3 { @queue(lane).any(rig => rig.name == name) } { return false }
  (_, lane) = @best(feet, leaves) else return false
  @send(name, lane, feet, leaves)
  true
}

fn Model.park(edit self, name: Name, lane: Int) -> Bool {
  at = @find(name) else return false
  if @rigs[at].lane != lane or @rigs[at].tail is not none { return false }
  rig = @rigs.remove(at)
  ahead = @parked(lane).last()?.tail else 0
  @rigs.push(Rig { ..rig, tail: ahead + rig.feet })
  @used[lane] += rig.feet
  true
}

fn Model.better_lane(self, rig: Rig) -> Int? {
  if not @coming(rig.lane).has(rig) { return none }
  is_blocked = @blockers(rig).any(other => other.leaves > rig.leaves)
  (woken, lane) = try @best(rig.feet, rig.leaves)
  if is_blocked and woken == 0 { lane } else { none }
}

fn Model.reroute(edit self, name: Name) -> Bool {
  rig = @rigs[@find(name) else return false]
  lane = @better_lane(rig) else return false
  @send(name, lane, rig.feet, rig.leaves)
  true
}

fn Model.replan(edit self, name: Name, leaves: Int) -> Bool {
  at = @find(name) else return false
  @rigs[at].leaves = leaves
  _ = @reroute(name)
  true
}

fn Model.leave(edit self, name: Name, woken: Bool) -> Bool {
  at = @find(name) else return false
  rig = @rigs[at]
  if rig.tail is none or (@parked(rig.lane).first() != rig and not woken) { return false }
  has_holds = @rigs.any(other => other.lane == rig.lane and other.tail is none)
  if @parked(rig.lane).last() == rig and not has_holds { @used[rig.lane] -= rig.feet }
  _ = @rigs.remove(at)
  true
}

fn Model.pull_up(edit self, lane: Int) {
  var tail = 0
  for edit rig in @rigs {
    if rig.lane != lane or rig.tail is none { continue }
    tail += rig.feet
    rig.tail = tail
  }

  @used[lane] = tail
}

fn Model.blockers(self, rig: Rig) -> List<Rig> {
  queue = @queue(rig.lane)
  position = queue.find(rig) else panic("it's in the queue")
  queue[..position].filter(other => not (@now < other.leaves <= rig.leaves))
}

fn is_allowed(action: fn() fails Refusal) -> Bool {
  action() catch _ { return false }
  true
}

// Takes the step in both, which have to agree on whether it's allowed.
fn take_step(edit lot: Lot, edit model: Model, step: Step) {
  now = hour(model.now)
  expires = hour(model.now + hold_hours)
  match step {
    :hold(plate, tens, stay) => {
      name = named(plate.name)
      truck = Truck { name, length: tens * 10, departs: hour(model.now + stay) }
      expect is_allowed(() => { _ = lot.hold(Hold { truck, expires }, now) })
        == model.hold(name, tens * 10, model.now + stay)
    }
    :hold_and_park(plate, tens, stay) => {
      take_step(edit lot, edit model, :hold(plate, tens, stay))
      for lane in 0..3 { take_step(edit lot, edit model, :park(plate, lane)) }
    }
    :park(plate, lane) => {
      expect is_allowed(() => { _ = lot.park(named(plate.name), named("{lane}")) })
        == model.park(named(plate.name), lane)
    }
    :replan(plate, stay) => {
      expect is_allowed(() => {
        _ = lot.replan(named(plate.name), now + 1h * stay, expires, now)
      }) == model.replan(named(plate.name), model.now + stay)
    }
    :reroute(plate) => {
      expect is_allowed(() => { _ = lot.reroute(named(plate.name), expires, now) })
        == model.reroute(named(plate.name))
    }
    :cancel(plate) => {
      at = model.rigs.find_where(rig => rig.name == named(plate.name) and rig.tail is none)
      expect is_allowed(() => { _ = lot.cancel(named(plate.name)) }) == (at is not none)
      if at is some(found) { _ = model.rigs.remove(found) }
    }
    :leave(plate, woken) => {
      expect is_allowed(() => { _ = lot.leave(named(plate.name), woken) })
        == model.leave(named(plate.name), woken)
    }
    :pull_up(lane) => {
      _ = lot.pull_up(named("{lane}"))
      model.pull_up(lane)
    }
    :wait_an_hour => model.now += 1
  }
}

fn expect_agreement(lot: Lot, model: Model) {
  now = hour(model.now)
  expect truck_in_two_places(lot.lanes) is none
  survey = Survey(lot.lanes, now)
  for at, lane in lot.lanes {
    queue = model.queue(at)
    expect lane.room(now) == model.free(at)
    expect lane.line(now).map(truck => (truck.name, truck.departs))
      == queue.map(rig => (rig.name, hour(rig.leaves)))
    expect waking.calls(lane, now)
        .flat_map(call => call.in_the_way.map(truck => (call.leaving.name, truck.name)))
      == queue.flat_map(rig => model.blockers(rig).map(other => (rig.name, other.name)))
    holders = model.rigs.filter(rig => rig.lane == at and rig.tail is none)
    expect lane.holds.map(hold => hold.truck.name) == holders.map(rig => rig.name)
    for index, rig in holders {
      expect survey.better_lane(at, index) == model.better_lane(rig)
    }

    // If every driver with a hold turned up, even the late ones, nobody would stick out of the
    // lane.
    tail = model.parked(at).last()?.tail else 0
    expect tail + lane.holds.sum(hold => hold.truck.length) <= lane_feet[at]
  }
}

test "a lot agrees with the model" (evening: [Step; 40], rest: List<Step>) {
  var lot = Lot([]), model = Model {}
  for at, feet in lane_feet { lot.add_lane(named("{at}"), feet) }
  for step in evening[..] + rest {
    take_step(edit lot, edit model, step)
    expect_agreement(lot, model)
  }
}
