// Types the steps of random nights as commands, and compares what they print with the model.
import time
import server/scenarios { move_clock, run_command }
import ../main { has_expired, ok, with_machine }
import ../model {
  Event, Model, Plate, Stay, Step, Tens, clock_at, crowded_night, hold_hours, lane_feet,
}
import ../names { Name }

// What an attendant types for a step, or none if it only lets time pass.
fn typed(step: Step, now: Int) -> Text? {
  until = "--until {clock_at(now + hold_hours)}"
  match step {
    :hold(plate, tens, stay) => "hold {plate} {tens * 10} {stay}h {until}"
    :make_room(plate, tens, stay) => "hold {plate} {tens * 10} {stay}h {until} --make-room"
    :ask(plate, tens, stay, lane) => "hold {plate} {tens * 10} {stay}h {until} --lane {lane}"
    :park(plate, lane) => "park {plate} {lane}"
    :found(plate, lane, given, ahead_of) => {
      var arguments = "found {plate} {lane}"
      if given is some((tens, stay)) { arguments += " --feet {tens * 10} --leaves {stay}h" }
      if ahead_of is some(other) { arguments += " --ahead-of {other}" }
      arguments
    }
    :replan(plate, stay, none) => "replan {plate} {clock_at(now + stay)}"
    :replan(plate, stay, some(hours)) =>
      "replan {plate} {clock_at(now + stay)} --until {clock_at(now + hours)}"
    :reroute(plate) => "reroute {plate} {until}"
    :cancel(plate) => "cancel {plate}"
    :leave(plate, woken) => if woken { "leave {plate} --woken" } else { "leave {plate}" }
    :pull_up(lane) => "pull-up {lane}"
    :wait_an_hour => none
  }
}

// A driver is told the lane that's on record, and the gate sees that lane's wake calls.
fn expect_reply(reply: Str, step: Step, before: Model, model: Model) {
  if step is :pull_up(lane) {
    let_in = before.waiting(lane)
    calls = if let_in.is_empty() { "" } else { model.wake_list([lane]) }

    // The heading and two lines for each truck come first.
    expect reply.lines()[1 + 2 * let_in.size..] == calls.lines()
  }

  plate = match step {
    :hold(plate, _, _) | :park(plate, _) | :replan(plate, _, _) | :reroute(plate) => plate
    :found(plate, _, _, _) | :make_room(plate, _, _) | :ask(plate, _, _, _) => plate
    else => return
  }

  rig = model.rigs.first_where(rig => rig.name == Name.read(plate.name)) else panic("it's here")
  if step is :make_room(..) and rig.at_gate {
    expect reply.starts_with("{rig.name} waits for lane {rig.lane}.")
  } else if step is :hold(..) | :make_room(..) | :ask(..) | :reroute(_) or reply.contains("Send") {
    expect reply.contains("Send {rig.name} to lane {rig.lane}.")
  }

  // A gate that asks for a time, or is dealing with a late driver, is told how the hold stands.
  if step is :replan(_, _, until) and before.holders(rig.lane).any(was => was.name == rig.name) {
    status: Text = if rig.expires <= model.now {
      has_expired
    } else if until is not none {
      "The place is held until {clock_at(rig.expires, " ")} UTC.\n"
    } else {
      ""
    }

    expect reply.cut('\n').1 == status + model.wake_list([rig.lane])
  }

  if step is :park(..) | :found(..) {
    expect reply.starts_with("{rig.name} is parked in lane {rig.lane}.\n")
  }

  calls =
    reply.lines().filter(line => ["Now, ", "By ", "Lane "].any(word => line.starts_with(word)))
  expect calls == model.wake_list([rig.lane]).lines()
}

fn compare_with_model(night: [Step]) {
  with_machine(() => {
    midnight = time.parse("{clock_at(0)}:01Z") else panic("that's a time")
    move_clock(midnight - Clock.now())
    for lane, feet in lane_feet { _ = ok("add-lane {lane} {feet}") }

    var model = Model {}
    for step in night {
      before = model
      is_allowed = model.apply(step)
      if typed(step, model.now) is some(arguments) {
        outcome = run_command(arguments)
        expect outcome.exit_code == if is_allowed { 0 } else { 1 }
        if not is_allowed { continue }
        expect_reply(outcome.stdout, step, before, model)
      } else {
        move_clock(midnight + 1h * model.now - Clock.now())
      }

      calls = model.wake_list([0, 1, 2])
      expect ok("wake") == if calls.is_empty() { "Nobody needs to be woken.\n" } else { calls }
      shown = ok("show")
      for lane, feet in lane_feet {
        more = model.free_after_pull_up(lane) - model.free(lane)
        rest = if more == 0 { "" } else { ", and {more} ft more if its drivers pull up" }
        expect shown.contains("Lane {lane}: {model.free(lane)} of {feet} ft free{rest}\n")
      }
    }
  })
}

test "the commands and their files agree with the model" (night: [Event; 30]) with scenarios {
  set_time_limit(120s)
  compare_with_model(night.flat_map(event => event.steps()))
}

test "the commands agree with the model when the lot only looks full" (
  arrivals: [(Plate, Tens, Stay); 5],
  events: [Event; 12],
) with scenarios {
  set_time_limit(120s)
  compare_with_model(crowded_night(arrivals, events))
}

// Random steps seldom replan a truck that has a hold, so here every driver phones, some too late.
test "the commands agree with the model when drivers phone ahead" (
  arrivals: [(Plate, Tens, Stay); 5],
  calls: [(Bool, Stay, Stay?); 5],
) with scenarios {
  set_time_limit(120s)
  var night = crowded_night(arrivals, [])
  for at, (is_later, stay, until) in calls {
    if is_later { night.push(:wait_an_hour) }
    night.push(:replan(arrivals[at].0, stay, until))
  }

  compare_with_model(night)
}
