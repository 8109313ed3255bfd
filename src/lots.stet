// All of a truck stop's lanes, and what a gate can do with them. The time is always passed in.
import ./lanes { Feet, Lane }
import ./names { Name }

pub type Refusal = lane_exists(lane: Name) | no_such_lane(lane: Name) | lane_in_use(lane: Name)

pub type Lot { pub readonly lanes: List<Lane> = [] }

// Lanes are kept in order of name, with 2 before 10.
pub fn Lot.new(take lanes: List<Lane>) -> Lot {
  lanes.sort_by(lane => (lane.name.text().size, lane.name.text()))
  Lot { lanes }
}

pub fn Lot.find_lane(self, name: Name) -> Int? { @lanes.find_where(lane => lane.name == name) }

pub fn Lot.add_lane(edit self, name: Name, length: Feet) {
  if @find_lane(name) is not none { fail Refusal.lane_exists(name) }
  self = Lot(@lanes + [Lane(name, length)])
}

pub fn Lot.remove_lane(edit self, name: Name, now: Moment) {
  at = @find_lane(name) else fail Refusal.no_such_lane(name)
  if not @lanes[at].line(now).is_empty() { fail Refusal.lane_in_use(name) }
  _ = @lanes.remove(at)
}
