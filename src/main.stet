// nosetail: the command that each gate of a truck stop runs.
import cli
import io
import settings
import system
import ./lanes { Feet }
import ./lots { Refusal }
import ./names { Name }
import ./storage
import ./wording

// Parks trucks nose to tail, by departure time, in lanes that several gates share.
data Options {
  lot: cli.File?,  // the folder of lane files, if it isn't the one in NOSETAIL_LOT
  command: Command,
}

type Command =
  | add_lane(lane: Name, feet: Feet)  // add an empty lane
  | remove_lane(lane: Name)           // remove an empty lane
  | show                              // list the lanes

Options is cli.Cli { lot as "--lot FOLDER", command as "COMMAND" }

table Exit    | code: u8 {
  refused     | 1
  bad_usage   | 2
  bad_files   | 3
  output_lost | 4
}

// Carries out the command, and returns what to print.
fn run(command: Command, folder: Path) -> Text {
  match command {
    :add_lane(lane, feet) => {
      storage.create(folder)
      storage.change(folder, (edit lot, _) => {
        lot.add_lane(lane, feet)
        "Added lane {lane}, of {feet} ft.\n"
      })
    }
    :remove_lane(lane) => storage.change(folder, (edit lot, now) => {
      lot.remove_lane(lane, now)
      "Removed lane {lane}.\n"
    })
    :show => wording.overview(storage.view(folder), Clock.now())
  }
}

fn stop(exit: Exit, message: Str) -> u8 {
  io.report(exit.code, "nosetail: {system.unquoted_line(message)}")
}

fn main() -> u8 {
  options = cli.read<Options>("nosetail") catch e { return cli.report(e) }

  // There's no default, which could quietly give each gate a lot of its own.
  chosen = (options.lot?.path() else settings.path("NOSETAIL_LOT")) catch e {
    return stop(:bad_usage, "{e}")
  }

  folder = chosen else return stop(:bad_usage, "name the lot's folder, by --lot or NOSETAIL_LOT")

  output = run(options.command, folder) catch e {
    return match e {
      Refusal(reason) => stop(:refused, wording.refusal(reason))
      io.Error { reason: :busy, .. } => stop(:bad_files, "the lanes are still locked, so try again")
      io.Error(cause) => stop(:bad_files, "{cause}")
      storage.Damaged(damage) => stop(:bad_files, "{damage.file} is damaged: {damage.why}")
      storage.NotSaved(failure) =>
        stop(:bad_files, "{failure.cause}. The change may not be saved, so check with `show`")
    }
  }

  io.write_stdout(output) catch e {
    return stop(:output_lost, "the command was carried out, but its output was lost: {e}")
  }

  0
}
