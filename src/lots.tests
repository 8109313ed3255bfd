// Compares a Lot with a plain model of the asphalt, over many random nights.
import ./model { Event, Model, Plate, Stay, Step, Tens, crowded_night, hold_hours, lane_feet }
import ./samples { hour, named }
import ./waking

fn is_allowed(action: fn() fails Refusal) -> Bool {
  action() catch _ { return false }
  true
}

fn take_step(edit lot: Lot, step: Step, now: Moment) {
  expires = now + 1h * hold_hours
  match step {
    :hold(plate, tens, stay) | :make_room(plate, tens, stay) => {
      truck = Truck { name: named(plate.name), length: tens * 10, departs: now + 1h * stay }
      _ = lot.hold(truck, expires, if step is :make_room(..) { expires } else { none }, now)
    }
    :ask(plate, tens, stay, lane) => {
      truck = Truck { name: named(plate.name), length: tens * 10, departs: now + 1h * stay }
      _ = lot.hold_in(named("{lane}"), truck, expires, now)
    }
    :park(plate, lane) => _ = lot.park(named(plate.name), named("{lane}"))
    :found(plate, lane, given, ahead_of) => {
      details = given.map(((tens, stay)) => Details { length: tens * 10, departs: now + 1h * stay })
      next = ahead_of.map(other => named(other.name))
      _ = lot.found(named(plate.name), named("{lane}"), details, next, now)
    }
    :replan(plate, stay, until) => {
      ends = until.map(hours => now + 1h * hours)
      _ = lot.replan(named(plate.name), now + 1h * stay, ends, now + 1h, now)
    }
    :reroute(plate) => _ = lot.reroute(named(plate.name), expires, now)
    :cancel(plate) => _ = lot.cancel(named(plate.name))
    :leave(plate, woken) => _ = lot.leave(named(plate.name), woken)
    :pull_up(lane) => _ = lot.pull_up(named("{lane}"), now + 15m, now)
    :wait_an_hour => {}
  }
}

fn expect_agreement(lot: Lot, model: Model) {
  now = hour(model.now)
  expect truck_in_two_places(lot.lanes) is none
  survey = Survey(lot.lanes, now)
  for at, lane in lot.lanes {
    queue = model.queue(at)
    expect lane.free_feet(now) == model.free(at)
    expect lane.feet_after_pull_up(now) == model.free_after_pull_up(at)
    expect lane.expected_order(now).map(truck => (truck.name, truck.departs))
      == queue.map(rig => (rig.name, hour(rig.leaves)))
    expect waking.calls(lane, now)
        .flat_map(call => call.in_the_way.map(truck => (call.leaving.name, truck.name)))
      == queue.flat_map(rig => model.blockers(rig).map(other => (rig.name, other.name)))
    holders = model.holders(at)
    expect lane.holds.map(hold => (hold.truck.name, hold.waiting, hold.expires))
      == holders.map(rig => (rig.name, rig.at_gate, hour(rig.expires)))
    for index, rig in holders {
      expect survey.better_lane(at, index) == model.better_lane(rig)
    }

    // If every driver with a hold turned up, even the late ones, nobody would stick out of the
    // lane. Those who wait can only turn up after a pull-up.
    tail = model.parked(at).last()?.tail else 0
    expect tail + lane.holds.filter(hold => not hold.waiting).sum(hold => hold.truck.length)
      <= lane_feet[at]
    expect model.parked(at).sum(rig => rig.feet) + lane.holds.sum(hold => hold.truck.length)
      <= lane_feet[at]
  }
}

// The trucks that stay parked in a lane are in the same order.
fn expect_same_order(before: Lot, after: Lot) {
  for at, lane in after.lanes {
    was = before.lanes[at].parked.map(truck => truck.name)
    now = lane.parked.map(truck => truck.name)
    expect now.filter(name => was.has(name)) == was.filter(name => now.has(name))
  }
}

fn compare_with_model(night: [Step]) {
  var lot = Lot([]), model = Model {}
  for at, feet in lane_feet { lot.add_lane(named("{at}"), feet) }
  for step in night {
    before = lot
    outcome = is_allowed(() => take_step(edit lot, step, hour(model.now)))
    if step is not :found(_, _, _, some(_)) { expect_same_order(before, lot) }
    expect outcome == model.apply(step)
    expect_agreement(lot, model)
  }
}

test "a lot agrees with the model" (evening: [Event; 40], rest: List<Event>) {
  compare_with_model((evening[..] + rest).flat_map(event => event.steps()))
}

test "a lot that only looks full agrees with the model" (
  arrivals: [(Plate, Tens, Stay); 5],
  events: [Event; 25],
) {
  compare_with_model(crowded_night(arrivals, events))
}
