// nosetail: the command that each gate of a truck stop runs.
import cli
import io
import settings
import system
import zone { Zone }
import ./lanes { Feet, Truck }
import ./lots { Details }
import ./names { Name }
import ./refusals { Refusal }
import ./storage
import ./times
import ./wording

// The lane files are only written by a change that holds the lock.
claim never uses storage.save_lane except [storage.change]

// Whatever the command, the lot is synced before a gate sees the answer.
claim before io.write_stdout(_) { io.sync called }

const hold_time = "15m"
const waiting_time = "30m"

// Parks trucks nose to tail, by departure time, in lanes that several gates share.
data Options {
  lot: cli.File?,  // the folder of lane files, if it isn't the one in NOSETAIL_LOT
  command: Command,
}

type Command =
  // hold a place in the best lane or a given --lane, or --make-room
  | hold(truck: Name, feet: Feet, departure: Text, HoldOptions)
  | park(truck: Name, lane: Name)                 // confirm that a truck has parked
  | found(truck: Name, lane: Name, FoundOptions)  // record a truck where it really stands
  // change a truck's departure, and when its hold ends
  | replan(truck: Name, departure: Text, ReplanOptions)
  // move a hold that waits, or is behind a truck that leaves later
  | reroute(truck: Name, RerouteOptions)
  | cancel(truck: Name)  // give up a hold
  | leave(truck: Name, LeaveOptions)  // record that a truck has left
  | pull_up(lane: Name)  // record that a lane's drivers have closed up, and let waiting trucks in
  | wake  // list the drivers who must be woken, and when
  | add_lane(lane: Name, feet: Feet)  // add an empty lane
  | remove_lane(lane: Name)  // remove an empty lane
  | show  // list the lanes and their trucks

data HoldOptions {
  until: Text?,  // when the hold expires (15m by default, or 30m if the truck has to wait)
  make_room: Bool,  // if no lane has the free feet, wait at the gate for one to pull up
  lane: Name?,  // use this lane, unless it has a truck that leaves later and another is suitable
} where lane is none or not make_room, "--lane and --make-room can't be given together"

data ReplanOptions {
  until: Text?,  // when its live hold expires, or its new one if it moves (then 15m by default)
}

data RerouteOptions {
  until: Text = hold_time,  // when a new hold expires
}

data FoundOptions {
  ahead_of: Name?,  // the parked truck that's directly behind it, if there is one
  feet: Feet?,      // its length, unless it's parked or has a live hold
  leaves: Text?,    // its departure, unless it's parked or has a live hold
} where (feet is none) == (leaves is none), "--feet and --leaves have to be given together"

data LeaveOptions {
  woken: Bool,  // the drivers ahead have let it out, and are back in their places
}

Options is cli.Cli { lot as "--lot FOLDER", command as "COMMAND" }
HoldOptions is cli.Cli { until as "--until TIME", lane as "--lane LANE" }
ReplanOptions is cli.Cli { until as "--until TIME" }
RerouteOptions is cli.Cli { until as "--until TIME" }

FoundOptions is cli.Cli {
  ahead_of as "--ahead-of OTHER", feet as "--feet FEET", leaves as "--leaves TIME"
}

LeaveOptions is cli.Cli

table Exit    | code: u8 {
  refused     | 1
  bad_usage   | 2
  bad_files   | 3
  output_lost | 4
}

// Carries out the command, and returns what to print.
fn run(command: Command, folder: Path, local: Zone) -> Text {
  match command {
    :hold(name, length, departure, options) => storage.change(folder, (edit lot, now) => {
      truck = Truck { name, length, departs: times.departure(departure, now, local) }
      expires = times.expiry(options.until else hold_time, now, local)
      (at, hold) = if options.lane is some(lane) {
        lot.hold_in(lane, truck, expires, now)
      } else {
        lot.hold(truck, expires, options.waits_until(now, local), now)
      }

      wording.sent(at, hold, lot, now, local)
    })
    :park(truck, lane) => storage.change(folder, (edit lot, now) => {
      at = lot.park(truck, lane)
      wording.parked(at, truck, lot, now, local)
    })
    :found(truck, lane, options) => storage.change(folder, (edit lot, now) => {
      at = lot.found(truck, lane, options.details(now, local), options.ahead_of, now)
      wording.parked(at, truck, lot, now, local)
    })
    :replan(truck, departure, options) => storage.change(folder, (edit lot, now) => {
      departs = times.departure(departure, now, local)
      until = options.until.map(typed => times.expiry(typed, now, local))
      default_expiry = times.expiry(hold_time, now, local)
      outcome = lot.replan(truck, departs, until, default_expiry, now)
      wording.replanned(outcome, truck, departs, lot, now, local)
    })
    :reroute(truck, options) => storage.change(folder, (edit lot, now) => {
      (at, hold) = lot.reroute(truck, times.expiry(options.until, now, local), now)
      wording.sent(at, hold, lot, now, local)
    })
    :cancel(truck) => storage.change(folder, (edit lot, _) => {
      at = lot.cancel(truck)
      wording.canceled(truck, lot.lanes[at])
    })
    :leave(truck, options) => storage.change(folder, (edit lot, _) => {
      at = lot.leave(truck, options.woken)
      wording.left(truck, lot.lanes[at])
    })
    :pull_up(lane) => storage.change(folder, (edit lot, now) => {
      (at, let_in) = lot.pull_up(lane, times.expiry(hold_time, now, local), now)
      wording.pulled_up(at, let_in, lot, now, local)
    })
    :wake => wording.all_wake_calls(storage.view(folder), Clock.now(), local)
    :add_lane(lane, feet) => {
      storage.create(folder)
      storage.change(folder, (edit lot, _) => {
        lot.add_lane(lane, feet)
        wording.lane_added(lane, feet)
      })
    }
    :remove_lane(lane) => storage.change(folder, (edit lot, now) => {
      lot.remove_lane(lane, now)
      wording.lane_removed(lane)
    })
    :show => wording.overview(storage.view(folder), Clock.now(), local)
  }
}

fn HoldOptions.waits_until(self, now: Moment, local: Zone) -> Moment? {
  if @make_room { times.expiry(@until else waiting_time, now, local) } else { none }
}

fn FoundOptions.details(self, now: Moment, local: Zone) -> Details? {
  Details { length: try @feet, departs: times.departure(try @leaves, now, local) }
}

fn stop(exit: Exit, message: Str) -> u8 {
  io.report(exit.code, "nosetail: {system.unquoted_line(message)}")
}

fn main() -> u8 {
  options = cli.read<Options>("nosetail") catch e { return cli.report(e) }

  // There's no default, which could quietly give each gate a lot of its own.
  chosen = (options.lot?.path() else settings.path("NOSETAIL_LOT")) catch e {
    return stop(:bad_usage, "{e}")
  }

  folder = chosen else return stop(:bad_usage, "name the lot's folder, by --lot or NOSETAIL_LOT")
  local = zone.local(system.time_zone()) catch e { return stop(:bad_usage, "{e}") }

  output = run(options.command, folder, local) catch e {
    return match e {
      Refusal(reason) => stop(:refused, wording.refusal(reason))
      times.Problem(problem) => stop(:bad_usage, problem.message)
      io.Error { reason: :busy, .. } => stop(:bad_files, "the lanes are still locked, so try again")
      io.Error(cause) => stop(:bad_files, "{cause}")
      storage.Damaged(damage) => stop(:bad_files, "{damage.file} is damaged: {damage.why}")
      storage.NotSaved(failure) =>
        stop(:bad_files, "{failure.cause}. The change may not be saved, so check with `show`")
    }
  }

  io.write_stdout(output) catch e {
    return stop(:output_lost, "the command was carried out, but its output was lost: {e}")
  }

  0
}
