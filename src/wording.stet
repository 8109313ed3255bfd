// What a gate's screen says when a command is carried out, or refused.
import unicode
import zone { Zone }
import ./choice { Survey }
import ./lanes { Feet, Hold, Lane, Truck }
import ./lots { Lot, Replanned }
import ./names { Name }
import ./refusals { Refusal }
import ./times
import ./waking { WakeCall }

pub fn sent(at: Int, hold: Hold, lot: Lot, now: Moment, local: Zone) -> Text {
  directions(hold, lot.lanes[at], local) + wake_list(lot, at, now, local)
}

pub fn parked(at: Int, truck: Name, lot: Lot, now: Moment, local: Zone) -> Text {
  "{truck} is parked in lane {lot.lanes[at].name}.\n" + wake_list(lot, at, now, local)
}

pub fn replanned(
  outcome: Replanned,
  truck: Name,
  departs: Moment,
  lot: Lot,
  now: Moment,
  local: Zone,
) -> Text {
  (at, status) = match outcome {
    :moves(to, hold) => return "{truck} has to change lanes.\n" + sent(to, hold, lot, now, local)
    :stays(at) => (at, "")
    :renewed(at, expires) => (at, held_until(expires, local))
    :expired(at) => (at, "Its hold has expired. Use `hold` for a new one.\n")
  }

  "{truck} now leaves {times.show(departs, local)}.\n{status}" + wake_list(lot, at, now, local)
}

pub fn canceled(truck: Name, lane: Lane) -> Text {
  "{truck} no longer has a hold in lane {lane.name}.\n"
}

pub fn left(truck: Name, lane: Lane) -> Text { "{truck} has left lane {lane.name}.\n" }

pub fn pulled_up(at: Int, let_in: [Hold], lot: Lot, now: Moment, local: Zone) -> Text {
  lane = lot.lanes[at]
  if let_in.is_empty() { return heading(lane, now) }
  heading(lane, now)
    + let_in.map(hold => directions(hold, lane, local)).join("")
    + wake_list(lot, at, now, local)
}

pub fn all_wake_calls(lot: Lot, now: Moment, local: Zone) -> Text {
  list = wake_list(lot, none, now, local)
  if list.is_empty() { "Nobody needs to be woken.\n" } else { list }
}

pub fn lane_added(lane: Name, length: Feet) -> Text { "Added lane {lane}, of {length} ft.\n" }

pub fn lane_removed(lane: Name) -> Text { "Removed lane {lane}.\n" }

pub fn refusal(reason: Refusal) -> Text {
  match reason {
    :no_such_lane(lane) => "there's no lane {lane}"
    :lane_exists(lane) => "there's already a lane {lane}"
    :lane_in_use(lane) => "lane {lane} has trucks in it or on their way to it"

    :already_parked(truck, lane) => "{truck} is already parked in lane {lane}"
    :already_held(truck, lane) => "{truck} already has a hold in lane {lane}"

    :unknown_truck(truck) => "{truck} isn't parked here, and has no hold"
    :no_hold(truck) =>
      "{truck} has no hold. If one expired, its place has gone, so it needs a new one"
    :not_parked(truck) => "{truck} isn't parked here"

    :no_room(truck, length) => "no lane has {length} ft free for {truck}"
    :only_by_waiting(truck, lane, now) =>
      "{refusal(:no_room(truck.name, truck.length))}. {suggest_waiting(lane, now)}"
    :does_not_fit(truck, lane, now) => shortage(truck, lane, now)

    :behind_later(truck, asked, suitable) =>
      "in lane {asked}, {truck} would be behind a truck that leaves later. "
        + "Lane {suitable} would suit it"
    :no_better_lane(truck) =>
      "{truck} isn't on its way to a place that another lane would improve on"
    :blocked(truck, ahead) => {
      drivers = ahead.map(name => name.text()).join(", ")
      "{truck} isn't at the front. Wake {drivers}, and add --woken once it's out"
    }

    :held_elsewhere(truck, lane, asked) =>
      "{truck}'s hold is in lane {lane}, so it has to park there. {suggest_found(truck, asked)}"
    :parked_elsewhere(truck, lane, asked) =>
      "{refusal(:already_parked(truck, lane))}. {suggest_found(truck, asked)}"
    :nothing_to_confirm(truck, asked) =>
      "{refusal(:no_hold(truck))}. {suggest_found(truck, asked)} with --feet and --leaves"
    :still_waiting(truck, lane) =>
      "{truck} has to wait for room in lane {lane}. Once its drivers have closed up to the front, "
        + "use `pull-up {lane}`"

    :needs_details(truck) => "{truck} isn't on record, so give its --feet and --leaves"
    :on_record(truck) => "{truck} is on record already, so leave out --feet and --leaves"
    :not_a_neighbor(other, lane) => "{other} isn't another truck that's parked in lane {lane}"
    :not_last(truck, lane, behind) => {
      others = behind.map(name => name.text()).join(", ")
      "{refusal(:already_parked(truck, lane))}, ahead of {others}. "
        + "To change the order, use --ahead-of"
    }
  }
}

fn suggest_found(truck: Name, lane: Name) -> Text {
  "If it's standing in lane {lane}, use `found {truck} {lane}`"
}

fn suggest_waiting(lane: Lane, now: Moment) -> Text {
  drivers = mentions(waking.to_pull_up(lane, now), lane, now)
  waking_them = if drivers.is_empty() {
    "with nobody to wake"
  } else {
    "if you wake {drivers} to pull up"
  }

  "With --make-room, it can wait for lane {lane.name}, {waking_them}"
}

// Says what takes up the lane's room, so that the gate can free some.
fn shortage(truck: Truck, lane: Lane, now: Moment) -> Text {
  var text =
    "{truck.name} needs {truck.length} ft, but lane {lane.name} has {lane.free_feet(now)} ft free"
  text += stranded_room(lane, now)
  holders = lane.holds.filter(hold => hold.is_live(now)).map(hold => hold.truck.name.text())
  if not holders.is_empty() { text += ". Room there is held for {holders.join(", ")}" }
  text
}

fn directions(hold: Hold, lane: Lane, local: Zone) -> Text {
  truck = hold.truck
  order = if hold.waiting { "{truck.name} waits for" } else { "Send {truck.name} to" }
  "{order} lane {lane.name}. It leaves {times.show(truck.departs, local)}.\n"
    + held_until(hold.expires, local)
}

fn held_until(expires: Moment, local: Zone) -> Text {
  "The place is held until {times.show(expires, local)}.\n"
}

// The wake calls for one lane, or for all of them, and the ones that can still be avoided.
fn wake_list(lot: Lot, only: Int?, now: Moment, local: Zone) -> Text {
  (first, end) = if only is some(at) { (at, at + 1) } else { (0, lot.lanes.size) }
  var text = lot.lanes[first..end].filter_map(lane => pull_up_line(lane, now)).join("")
  text += wake_lines(lot.lanes[first..end], now, local)
  survey = Survey(lot.lanes, now)
  for at in first..end {
    for index, hold in lot.lanes[at].holds {
      if not hold.is_live(now) { continue }  // Its driver may never come.
      name = hold.truck.name
      better = survey.better_lane(at, index) else continue
      text += "Lane {lot.lanes[better].name} would suit {name}. "
      text += "If you can reach the driver, use `reroute {name}`.\n"
    }
  }

  text
}

fn pull_up_line(lane: Lane, now: Moment) -> Text? {
  if not lane.is_awaited(now) { return none }
  waiting = waking.to_let_in(lane, now).map(truck => truck.name.text()).join(", ")
  drivers = mentions(waking.to_pull_up(lane, now), lane, now)
  if drivers.is_empty() {
    "Now, in lane {lane.name}, use `pull-up {lane.name}` to let in {waiting}.\n"
  } else {
    "Now, in lane {lane.name}, wake {drivers} to pull up and let in {waiting}.\n"
  }
}

// The earliest is first.
fn wake_lines(lanes: [Lane], now: Moment, local: Zone) -> Text {
  var lines = List<(Moment, Text)>()
  for lane in lanes {
    for call in waking.calls(lane, now) {
      lines.push((call.leaving.departs, wake_line(call, lane, now, local)))
    }
  }

  lines.sort_by(line => line.0)
  lines.map(line => line.1).join("")
}

fn wake_line(call: WakeCall, lane: Lane, now: Moment, local: Zone) -> Text {
  due = times.show(call.leaving.departs, local)
  drivers = mentions(call.in_the_way, lane, now)
  "By {due}, in lane {lane.name}, wake {drivers} to let out {mention(call.leaving, lane, now)}.\n"
}

fn mentions(trucks: [Truck], lane: Lane, now: Moment) -> Text {
  trucks.map(truck => mention(truck, lane, now)).join(", ")
}

fn mention(truck: Truck, lane: Lane, now: Moment) -> Text {
  if lane.find_hold(truck.name) is not none { return "{truck.name} (on its way)" }
  if truck.departs <= now { "{truck.name} (due out)" } else { "{truck.name}" }
}

pub fn overview(lot: Lot, now: Moment, local: Zone) -> Text {
  if lot.lanes.is_empty() { return "There are no lanes yet.\n" }
  lot.lanes.map(lane => heading(lane, now) + trucks_in(lane, now, local)).join("")
}

fn heading(lane: Lane, now: Moment) -> Text {
  "Lane {lane.name}: {lane.free_feet(now)} of {lane.length} ft free{stranded_room(lane, now)}\n"
}

fn stranded_room(lane: Lane, now: Moment) -> Text {
  more = lane.feet_after_pull_up(now) - lane.free_feet(now)
  if more == 0 { "" } else { ", and {more} ft more if its drivers pull up" }
}

// One line for each truck, from the front.
fn trucks_in(lane: Lane, now: Moment, local: Zone) -> Text {
  var rows = lane.parked.map(truck => row(truck, "parked", local))
  for hold in lane.holds {
    until = times.show(hold.expires, local)
    kept = if hold.waiting { "waiting" } else { "held" }
    status = if hold.is_live(now) { "{kept} until {until}" } else { "hold expired {until}" }
    rows.push(row(hold.truck, status, local))
  }

  unicode.format_table(rows, [:left, :right])
}

fn row(truck: Truck, status: Str, local: Zone) -> List<Text> {
  ["  {truck.name}", "{truck.length} ft", "leaves {times.show(truck.departs, local)}", status]
}
