// What a gate's screen says.
import ./lanes { Lane }
import ./lots { Lot, Refusal }

pub fn refusal(reason: Refusal) -> Text {
  match reason {
    :lane_exists(lane) => "there's already a lane {lane}"
    :no_such_lane(lane) => "there's no lane {lane}"
    :lane_in_use(lane) => "lane {lane} has trucks in it or on their way to it"
  }
}

pub fn overview(lot: Lot, now: Moment) -> Text {
  if lot.lanes.is_empty() { return "There are no lanes yet.\n" }
  lot.lanes.map(lane => heading(lane, now)).join("")
}

fn heading(lane: Lane, now: Moment) -> Text {
  "Lane {lane.name}: {lane.room(now)} of {lane.length} ft free\n"
}
