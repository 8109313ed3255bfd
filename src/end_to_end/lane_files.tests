// Lane files as someone might write them by hand. These types share nothing with the program's, so
// a change to its format fails the tests.
import json { Json }
import server/scenarios { write_file }

pub data TruckEntry { name: Text, length: Int, departs: Text }
pub data HoldEntry { truck: TruckEntry, expires: Text, waiting: Bool = false }

data LaneFile {
  name: Text,
  length: Int,
  parked: List<TruckEntry>,
  holds: List<HoldEntry>,
  stranded: Int,
}

pub TruckEntry is Json
pub HoldEntry is Json { omits_defaults = true }
LaneFile is Json

// When a hold ends, for a test that begins at 21:00 on 2027-01-08.
pub table Expiry  | moment: Str {
  live            | "2099-01-08T22:00:00.000Z"
  in_five_minutes | "2027-01-08T21:05:00.000Z"
  expired         | "2026-01-08T22:00:00.000Z"
}

// A truck that leaves at this hour on 2099-01-09.
pub fn truck(name: Str, feet: Int, hour: Int) -> TruckEntry {
  TruckEntry { name, length: feet, departs: "2099-01-09T{hour.zero_pad(2)}:00:00.000Z" }
}

// A truck that should have left at this hour on 2026-01-09.
pub fn overdue_truck(name: Str, feet: Int, hour: Int) -> TruckEntry {
  TruckEntry { name, length: feet, departs: "2026-01-09T{hour.zero_pad(2)}:00:00.000Z" }
}

pub fn held(entry: TruckEntry, expiry: Expiry = :live) -> HoldEntry {
  HoldEntry { truck: entry, expires: expiry.moment }
}

pub fn waiting(entry: TruckEntry, expiry: Expiry = :live) -> HoldEntry {
  HoldEntry { ..held(entry, expiry), waiting: true }
}

pub fn lane_json(
  name: Str,
  feet: Int,
  parked: [TruckEntry] = [],
  holds: [HoldEntry] = [],
  stranded: Int = 0,
) -> Text {
  json.encode(LaneFile { name, length: feet, parked, holds, stranded })
}

pub fn write_lane(
  name: Str,
  feet: Int,
  parked: [TruckEntry] = [],
  holds: [HoldEntry] = [],
  stranded: Int = 0,
) {
  write_file("lot/{name}.lane", lane_json(name, feet, parked, holds, stranded))
}

// What a gate leaves behind if it dies as it changes these lanes.
pub fn write_pending(lanes: [Text]) {
  write_file("lot/pending.json", `{"lanes":[` + lanes.join(",") + "]}")
}
