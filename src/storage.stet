// The lot's folder, which all the gates share. Each lane is a file, such as A.lane.
//
// One lock, an flock on the folder, covers every lane file, because choosing a lane compares them
// all. The kernel releases it if a gate dies.
import io
import json { Json }
import ./lanes { Lane }
import ./lots { Lot }

const lock_wait = 10s
const pending_file = "pending.json"

// A change to several lanes is first saved whole in the pending file, and counts from then on. If
// its gate dies before the lane files are written, the next gate that makes a change writes them.
data Pending { lanes: List<Lane> }

Pending is Json { is_saved = true }

pub data Damaged { file: Text, why: Text }

// The change may or may not have been made.
pub data NotSaved { cause: io.Error }

pub fn create(folder: Path) { io.make_folders(folder) }

pub fn view(folder: Path) -> Lot {
  claim before load(_) { io.lock returned _ }
  claim after load(_) returned _ { io.sync called }

  lock = io.lock("{folder}/", lock_wait, shared: true)
  lot = load(folder)
  _ = take lock

  // A save that failed or was killed may have left a change that can be seen, but isn't on the disk
  // yet. If this fails too, drivers still have to be woken, so it only gets a warning.
  io.sync(folder) catch e {
    Log.line("nosetail: {e}. A power cut may undo the latest change")
  }

  lot
}

// Every change goes through here. Nothing is saved if `apply` fails. It returns the message for the
// gate, which is printed once the lock is free, so that a stuck terminal holds up nobody else.
pub fn change<E>(folder: Path, apply: fn(edit Lot, Moment) -> Text fails E) -> Text {
  claim before load(_) { io.lock(shared: false) returned _ } except [apply]
  claim before load(_) { io.sync returned _ } except [apply]
  claim before Clock.now() { io.lock returned _ } except [apply]
  claim before save_lane(_, _) { load returned _ } except [apply]
  claim if succeeds { save returned _ }

  _lock = io.lock("{folder}/", lock_wait)

  // A gate that was killed may have left a change that can be seen, but isn't on the disk yet.
  io.sync(folder)

  // Loading comes first, so that nothing is written while any file is damaged.
  before = load(folder)
  if load_pending(folder) is some(pending) { finish(folder, pending) }
  var lot = copy before

  // The clock is read under the lock, since a hold may expire while this gate waits for it.
  message = apply(edit lot, Clock.now())
  save(folder, before, lot) catch cause { fail NotSaved { cause } }
  message
}

fn file_of(lane: Lane) -> Text { "{lane.name}.lane" }

fn load(folder: Path) -> Lot {
  var lanes = load_pending(folder)?.lanes else []
  for file in io.list_names(folder) {
    if file.starts_with(".") or not file.ends_with(".lane") { continue }
    lane = decode<Lane>(file, io.read("{folder}/{file}"))
    if file_of(lane) != file { fail Damaged { file, why: "it describes lane {lane.name}" } }
    if not lanes.any(newer => newer.name == lane.name) { lanes.push(lane) }
  }

  Lot(lanes) catch e {
    fail Damaged { file: "a lane file", why: "{e.truck} has two places" }
  }
}

fn load_pending(folder: Path) -> Pending? {
  contents = io.read("{folder}/{pending_file}") catch io.Error { reason: :missing, .. } {
    return none
  }

  decode<Pending>(pending_file, contents)
}

fn decode<T: Json + Owned>(file: Str, contents: [u8]) -> T {
  json.decode_saved<T>(contents) catch e { fail Damaged { file, why: "{e}" } }
}

fn save(folder: Path, before: Lot, after: Lot) {
  claim if succeeds {
    every changed in after.lanes {
      before.lanes.has(changed) or save_lane(lane: changed) returned _
    }
  }

  changed = after.lanes.filter(lane => not before.lanes.has(lane))
  spec unsaved = changed
  if changed.size > 1 {
    pending = Pending { lanes: changed }
    io.save("{folder}/{pending_file}", json.encode(pending))
    finish(folder, pending)
  } else if changed is [lane] {
    save_lane(folder, lane)
  }

  prove every written in unsaved { save_lane(lane: written) returned _ }

  // The command that removes a lane changes nothing else, so this needs no pending file.
  for lane in before.lanes {
    if after.find_lane(lane.name) is none { io.remove("{folder}/{file_of(lane)}") }
  }
}

fn finish(folder: Path, pending: Pending) {
  claim before io.remove(_, _) {
    every changed in pending.lanes { save_lane(lane: changed) returned _ }
  }

  for lane in pending.lanes { save_lane(folder, lane) }
  io.remove("{folder}/{pending_file}")
}

fn save_lane(folder: Path, lane: Lane) {
  io.save("{folder}/{file_of(lane)}", "{json.pretty(json.encode(lane))}\n")
}
