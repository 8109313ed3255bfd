// A plain model of the asphalt, and the steps of a random night. It shares no code with Lot.
import ./names { Name }
import ./samples { named }

pub type Plate = a | b | c | d | e | f
pub type Tens = Int where 3 <= it <= 8  // a truck's length, in tens of feet
pub type Stay = Int where 1 <= it <= 6  // hours
pub type LaneNumber = Int where 0 <= it <= 2

pub type Step =
  | hold(Plate, Tens, Stay)
  | make_room(Plate, Tens, Stay)
  | ask(Plate, Tens, Stay, LaneNumber)
  | park(Plate, LaneNumber)
  | found(Plate, LaneNumber, (Tens, Stay)?, ahead_of: Plate?)
  | replan(Plate, Stay, until: Stay?)
  | reroute(Plate)
  | cancel(Plate)
  | leave(Plate, Bool)
  | pull_up(LaneNumber)
  | wait_an_hour

pub const lane_feet = [100, 150, 220]
pub const hold_hours = 2

// `tail` is how far from the lane's front the truck really ends, or none until it has parked.
pub data Rig {
  name: Name,
  lane: Int,
  feet: Int,
  leaves: Int,
  expires: Int,
  tail: Int? = none,
  at_gate: Bool = false,
}

pub data Model {
  now: Int = 0,
  rigs: List<Rig> = [],         // a lane's parked ones from the front, and its held ones by age
  used: List<Int> = [0, 0, 0],  // how far back each lane is taken to be occupied
}

fn Model.find(self, name: Name) -> Int? { @rigs.find_where(rig => rig.name == name) }

pub fn Model.parked(self, lane: Int) -> List<Rig> {
  @rigs.filter(rig => rig.lane == lane and rig.tail is not none)
}

pub fn Model.coming(self, lane: Int) -> List<Rig> {
  @rigs.filter(rig => rig.lane == lane and rig.tail is none and rig.expires > @now)
}

pub fn Model.queue(self, lane: Int) -> List<Rig> { @parked(lane) + @coming(lane) }

pub fn Model.waiting(self, lane: Int) -> List<Rig> { @coming(lane).filter(rig => rig.at_gate) }

fn Model.pulling_up(self, lane: Int) -> List<Rig> { @queue(lane).filter(rig => not rig.at_gate) }

pub fn Model.free_after_pull_up(self, lane: Int) -> Int {
  var after = copy self
  after.pull_up(lane)
  after.free(lane)
}

pub fn Model.free(self, lane: Int) -> Int {
  if @queue(lane).is_empty() { return lane_feet[lane] }
  if not @waiting(lane).is_empty() { return 0 }
  lane_feet[lane] - @used[lane] - @coming(lane).sum(rig => rig.feet)
}

// Returns how many drivers the best lane would wake, and that lane.
fn Model.best(self, feet: Int, leaves: Int) -> (Int, Int)? {
  var ranks = List<(Int, Int, Int, Int, Int)>()
  for lane in 0..3 {
    left = @free(lane) - feet
    departures = @queue(lane).map(rig => rig.leaves)
    gap = (departures + [@now]).map(other => max(leaves - other, 0)).min() else panic("not empty")
    if left >= 0 {
      ranks.push((departures.count(other => other > leaves), left * gap, left, gap, lane))
    }
  }

  rank = try ranks.min()
  (rank.0, rank.4)
}

fn Model.best_to_wait_for(self, feet: Int, leaves: Int) -> Int? {
  var ranks = List<(Int, Int, Int, Int, Int, Int)>()
  for lane in 0..3 {
    left = @free_after_pull_up(lane) - feet
    departures = @queue(lane).map(rig => rig.leaves)
    gap = (departures + [@now]).map(other => max(leaves - other, 0)).min() else panic("not empty")
    drivers = if @waiting(lane).is_empty() { @pulling_up(lane).size } else { 0 }
    if left >= 0 {
      ranks.push((departures.count(other => other > leaves), drivers, left * gap, left, gap, lane))
    }
  }

  (try ranks.min()).5
}

fn Model.send(edit self, name: Name, lane: Int, feet: Int, leaves: Int, at_gate: Bool = false) {
  if @queue(lane).is_empty() { @used[lane] = 0 }
  now = @now
  @rigs.retain(rig => rig.name != name)
  @rigs.retain(rig => rig.lane != lane or rig.tail is not none or rig.expires > now)
  @rigs.push(Rig { name, lane, feet, leaves, expires: now + hold_hours, at_gate })
}

// Each of these returns whether the step is allowed.
fn Model.hold(edit self, name: Name, feet: Int, leaves: Int, may_wait: Bool) -> Bool {
  if any lane in 0..3 { @queue(lane).any(rig => rig.name == name) } { return false }
  if @best(feet, leaves) is some((_, lane)) {
    @send(name, lane, feet, leaves)
  } else if may_wait and @best_to_wait_for(feet, leaves) is some(lane) {
    @send(name, lane, feet, leaves, at_gate: true)
  } else {
    return false
  }

  true
}

fn Model.ask(edit self, name: Name, feet: Int, leaves: Int, asked: Int) -> Bool {
  if any lane in 0..3 { @queue(lane).any(rig => rig.name == name) } { return false }
  if feet > @free(asked) { return false }
  suitable =
    [0, 1, 2].filter(lane => feet <= @free(lane) and @queue(lane).all(rig => rig.leaves <= leaves))
  if not (suitable.is_empty() or suitable.has(asked)) { return false }
  @send(name, asked, feet, leaves)
  true
}

fn Model.park(edit self, name: Name, lane: Int) -> Bool {
  at = @find(name) else return false
  if @rigs[at].lane != lane or @rigs[at].tail is not none or @rigs[at].at_gate { return false }
  rig = @rigs.remove(at)
  ahead = @parked(lane).last()?.tail else 0
  @rigs.push(Rig { ..rig, tail: ahead + rig.feet })
  @used[lane] += rig.feet
  true
}

fn Model.found(edit self, name: Name, lane: Int, given: (Tens, Stay)?, next: Name?) -> Bool {
  if next is some(other) and (other == name or @parked(lane).all(rig => rig.name != other)) {
    return false
  }

  // Given a length and a departure, a truck with only an expired hold counts as not on record.
  known =
    @rigs.first_where(rig => rig.name == name and (given is none or @queue(rig.lane).has(rig)))
  (feet, leaves) = match (known, given) {
    (some(rig), none) => (rig.feet, rig.leaves)
    (none, some((tens, stay))) => (tens * 10, @now + stay)
    else => return false
  }

  if known is some(rig) and rig.lane == lane and rig.at_gate { return false }
  if next is none and @parked(lane).reversed().find_where(rig => rig.name == name) is some(behind) {
    if behind > 0 { return false }
  }

  if known?.lane != lane {
    may_be_in_a_gap = next is not none and @waiting(lane).is_empty()
    gaps = if may_be_in_a_gap { @used[lane] - @parked(lane).sum(rig => rig.feet) } else { 0 }
    if feet > @free(lane) + gaps { return false }
    @fill_gaps(lane, max(feet - @free(lane), 0))
    _ = @leave(name, woken: true)
    @send(name, lane, feet, leaves)
  }

  _ = @park(name, lane)
  @restand(name, next)
  true
}

// A newcomer stands in this many feet of the lane's gaps, so it pushes nobody back by those.
fn Model.fill_gaps(edit self, lane: Int, feet: Int) {
  @used[lane] -= feet
  var limit = @used[lane]
  for at in reverse 0..@rigs.size {
    edit rig = @rigs[at]
    if rig.lane == lane and rig.tail is some(tail) {
      rig.tail = min(tail, limit)
      limit = min(tail, limit) - rig.feet
    }
  }
}

// The record had a parked truck in the wrong spot, so those around it were misplaced by its length.
fn Model.restand(edit self, name: Name, next: Name?) {
  at = @find(name) else panic("it's parked")
  rig = @rigs.remove(at)
  @shift(at, rig.lane, -rig.feet)
  to = @rigs.find_where(other => other.name == next) else @rigs.size
  ahead = @rigs[..to].last_where(other => other.lane == rig.lane and other.tail is not none)
  tail = (ahead?.tail else 0) + rig.feet
  @shift(to, rig.lane, rig.feet)
  @rigs.insert(to, Rig { ..rig, tail })
}

// Moves a lane's parked trucks back, from this position in `rigs` on.
fn Model.shift(edit self, from: Int, lane: Int, feet: Int) {
  for edit rig in @rigs[from..] {
    if rig.lane == lane and rig.tail is some(tail) { rig.tail = tail + feet }
  }
}

pub fn Model.better_lane(self, rig: Rig) -> Int? {
  holders = @holders(rig.lane)
  sent_earlier = holders[..try holders.find(rig)].filter(other => other.expires > @now)
  is_blocked = (@parked(rig.lane) + sent_earlier).any(other => other.leaves > rig.leaves)
  (woken, lane) = try @best(rig.feet, rig.leaves)
  if (is_blocked or @waiting(rig.lane).has(rig)) and woken == 0 { lane } else { none }
}

fn Model.reroute(edit self, name: Name) -> Bool {
  rig = @rigs[@find(name) else return false]
  lane = @better_lane(rig) else return false
  @send(name, lane, rig.feet, rig.leaves)
  true
}

// Without `until`, a new hold lasts 15 minutes, so it has expired by the next hour.
fn Model.replan(edit self, name: Name, leaves: Int, until: Stay?) -> Bool {
  at = @find(name) else return false
  @rigs[at].leaves = leaves
  is_coming = @coming(@rigs[at].lane).any(rig => rig.name == name)
  if @reroute(name) {
    @rigs[@rigs.size - 1].expires = @now + (until else 1)
  } else if is_coming and until is some(hours) {
    @rigs[at].expires = @now + hours
  }

  true
}

fn Model.leave(edit self, name: Name, woken: Bool) -> Bool {
  at = @find(name) else return false
  rig = @rigs[at]
  if rig.tail is none or (@parked(rig.lane).first() != rig and not woken) { return false }
  has_holds = @rigs.any(other => other.lane == rig.lane and other.tail is none)
  if @parked(rig.lane).last() == rig and not has_holds { @used[rig.lane] -= rig.feet }
  _ = @rigs.remove(at)
  true
}

// A live waiting hold has about an hour left at least, so none has to be made longer.
fn Model.pull_up(edit self, lane: Int) {
  var tail = 0
  for edit rig in @rigs {
    if rig.lane != lane { continue }
    rig.at_gate = false
    if rig.tail is none { continue }
    tail += rig.feet
    rig.tail = tail
  }

  @used[lane] = tail
}

pub fn Model.blockers(self, rig: Rig) -> List<Rig> {
  queue = @queue(rig.lane)
  position = queue.find(rig) else panic("it's in the queue")
  queue[..position].filter(other => not (@now < other.leaves <= rig.leaves))
}

fn Model.cancel(edit self, name: Name) -> Bool {
  at = @rigs.find_where(rig => rig.name == name and rig.tail is none) else return false
  _ = @rigs.remove(at)
  true
}

// The trucks with a hold in this lane, live or expired.
pub fn Model.holders(self, lane: Int) -> List<Rig> {
  @rigs.filter(rig => rig.lane == lane and rig.tail is none)
}

// Takes the step if it's allowed, and returns whether it was.
pub fn Model.apply(edit self, step: Step) -> Bool {
  match step {
    :hold(plate, tens, stay) => return @hold(named(plate.name), tens * 10, @now + stay, false)
    :make_room(plate, tens, stay) => return @hold(named(plate.name), tens * 10, @now + stay, true)
    :ask(plate, tens, stay, lane) => return @ask(named(plate.name), tens * 10, @now + stay, lane)
    :park(plate, lane) => return @park(named(plate.name), lane)
    :found(plate, lane, given, ahead_of) =>
      return @found(named(plate.name), lane, given, ahead_of.map(other => named(other.name)))
    :replan(plate, stay, until) => return @replan(named(plate.name), @now + stay, until)
    :reroute(plate) => return @reroute(named(plate.name))
    :cancel(plate) => return @cancel(named(plate.name))
    :leave(plate, woken) => return @leave(named(plate.name), woken)
    :pull_up(lane) => @pull_up(lane)
    :wait_an_hour => @now += 1
  }

  true
}

// A model's hours, counted from the start of a day. A test stays within the month.
pub fn clock_at(hour: Int, between: Str = "T") -> Text {
  "2027-01-{(1 + hour / 24).zero_pad(2)}{between}{(hour % 24).zero_pad(2)}:00"
}

fn Model.mention(self, rig: Rig) -> Text {
  if rig.tail is none { return "{rig.name} (on its way)" }
  if rig.leaves <= @now { "{rig.name} (due out)" } else { "{rig.name}" }
}

// What `wake` should print for these lanes, if anybody has to be woken.
pub fn Model.wake_list(self, lanes: [Int]) -> Text {
  var text = ""
  for lane in lanes {
    waiting = @waiting(lane).map(rig => "{rig.name}").join(", ")
    if waiting.is_empty() { continue }
    drivers = @pulling_up(lane).map(rig => @mention(rig)).join(", ")
    task = if drivers.is_empty() {
      "use `pull-up {lane}` to"
    } else {
      "wake {drivers} to pull up and"
    }

    text += "Now, in lane {lane}, {task} let in {waiting}.\n"
  }

  for rig in lanes.flat_map(lane => @queue(lane)).sorted_by(rig => rig.leaves) {
    drivers = @blockers(rig).map(other => @mention(other)).join(", ")
    if drivers.is_empty() { continue }
    due = clock_at(rig.leaves, " ")
    text += "By {due} UTC, in lane {rig.lane}, wake {drivers} to let out {@mention(rig)}.\n"
  }

  for rig in lanes.flat_map(lane => @coming(lane)) {
    better = @better_lane(rig) else continue
    text += "Lane {better} would suit {rig.name}. "
    text += "If you can reach the driver, use `reroute {rig.name}`.\n"
  }

  text
}

// Steps that are drawn one at a time would seldom park a truck, or find one ahead of another.
pub type Event =
  | step(Step)
  | hold_and_park(Plate, Tens, Stay)
  | find_ahead(Plate, (Tens, Stay)?, Plate)

pub fn Event.steps(self) -> List<Step> {
  match self {
    :step(step) => [step]
    :hold_and_park(plate, tens, stay) => [
      :hold(plate, tens, stay),
      :park(plate, 0),
      :park(plate, 1),
      :park(plate, 2),
    ]
    :find_ahead(plate, given, other) => [
      :found(plate, 0, given, other),
      :found(plate, 1, given, other),
      :found(plate, 2, given, other),
    ]
  }
}

// Trucks seldom have to wait on a night that begins with empty lanes. These steps leave one truck
// at the back of each lane, and at most 30 ft free behind it.
const stranding: List<Step> = [
  :found(:a, 0, (6, 1), none),
  :found(:b, 0, (3, 4), none),
  :leave(:a, false),
  :found(:a, 1, (8, 1), none),
  :found(:c, 1, (4, 2), none),
  :leave(:a, false),
  :found(:a, 2, (8, 1), none),
  :found(:e, 2, (8, 1), none),
  :found(:d, 2, (3, 3), none),
  :leave(:a, false),
  :leave(:e, false),
]

pub fn crowded_night(arrivals: [(Plate, Tens, Stay)], events: [Event]) -> List<Step> {
  stranding
    + arrivals.map(((plate, tens, stay)) => Step.make_room(plate, tens, stay))
    + events.flat_map(event => event.steps())
}
