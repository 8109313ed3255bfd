// The lot's folder, which all the gates share. Each lane is a file, such as A.lane.
//
// One lock, an flock on the folder, covers every lane file, because choosing a lane compares them
// all. The kernel releases it if a gate dies.
import io
import json
import ./lanes { Lane }
import ./lots { Lot }

const lock_wait = 10s

pub data Damaged { file: Text, why: Text }

// The change may or may not have been made.
pub data NotSaved { cause: io.Error }

pub fn create(folder: Path) { io.make_folders(folder) }

pub fn view(folder: Path) -> Lot {
  _lock = io.lock("{folder}/", lock_wait, shared: true)
  load(folder)
}

// Every change goes through here. Nothing is saved if `apply` fails. It returns the message for the
// gate, which is printed once the lock is free, so that a stuck terminal holds up nobody else.
pub fn change<E>(folder: Path, apply: fn(edit Lot, Moment) -> Text fails E) -> Text {
  _lock = io.lock("{folder}/", lock_wait)

  // A gate that was killed may have left a change that can be seen, but isn't on the disk yet.
  io.sync(folder)
  before = load(folder)
  var lot = copy before

  // The clock is read under the lock, since a hold may expire while this gate waits for it.
  message = apply(edit lot, Clock.now())
  save(folder, before, lot) catch cause { fail NotSaved { cause } }
  message
}

fn file_of(lane: Lane) -> Text { "{lane.name}.lane" }

fn load(folder: Path) -> Lot {
  var lanes = List<Lane>()
  for file in io.list_names(folder) {
    if file.starts_with(".") or not file.ends_with(".lane") { continue }
    contents = io.read("{folder}/{file}")
    lane = json.decode_saved<Lane>(contents) catch e { fail Damaged { file, why: "{e}" } }
    if file_of(lane) != file { fail Damaged { file, why: "it describes lane {lane.name}" } }
    lanes.push(lane)
  }

  Lot(lanes)
}

fn save(folder: Path, before: Lot, after: Lot) {
  for lane in after.lanes {
    if not before.lanes.has(lane) { save_lane(folder, lane) }
  }

  for lane in before.lanes {
    if after.find_lane(lane.name) is none { io.remove("{folder}/{file_of(lane)}") }
  }
}

fn save_lane(folder: Path, lane: Lane) {
  io.save("{folder}/{file_of(lane)}", "{json.pretty(json.encode(lane))}\n")
}
