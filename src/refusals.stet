// Why a lot refuses a command. src/wording.stet has the message for each reason.
import ./lanes { Feet, Lane, Truck }
import ./names { Name }

pub type Refusal =
  // A lane can't be found, added or removed.
  | no_such_lane(lane: Name)
  | lane_exists(lane: Name)
  | lane_in_use(lane: Name)

  // The truck has a place already.
  | already_parked(truck: Name, lane: Name)
  | already_held(truck: Name, lane: Name)

  // The truck hasn't the place that the command needs.
  | unknown_truck(truck: Name)
  | no_hold(truck: Name)
  | not_parked(truck: Name)

  // There isn't room for the truck.
  | no_room(truck: Name, length: Feet)
  | only_by_waiting(truck: Truck, lane: Lane, now: Moment)
  | does_not_fit(truck: Truck, lane: Lane, now: Moment)

  // The order of departures rules out the lane, the move or the departure.
  | behind_later(truck: Name, asked: Name, suitable: Name)
  | no_better_lane(truck: Name)
  | blocked(truck: Name, ahead: List<Name>)

  // The truck has no ordinary hold to confirm in that lane.
  | held_elsewhere(truck: Name, lane: Name, asked: Name)
  | parked_elsewhere(truck: Name, lane: Name, asked: Name)
  | nothing_to_confirm(truck: Name, asked: Name)
  | still_waiting(truck: Name, lane: Name)

  // What `found` was told doesn't agree with the record.
  | needs_details(truck: Name)
  | on_record(truck: Name)
  | not_a_neighbor(other: Name, lane: Name)
  | not_last(truck: Name, lane: Name, behind: List<Name>)
