// Times as an attendant types and reads them, in the truck stop's time zone.
import time
import zone { LocalResult, LocalTime, ParsedTime, Zone }

// A time as it was typed. What it means depends on the moment at which it's entered.
type When = after(Duration) | next(time.TimeOfDay) | on(ParsedTime)

pub table Problem | message: Str {
  unreadable      | "a time looks like 06:30, 10h, 9h30m, now or 2027-01-09T06:30"
  past            | "that departure is in the past"
  expired         | "the hold would already have expired"
  too_far         | "that time is after the year 9999"
  skipped         | "the clocks skip that time, as they go forward"
  ambiguous       | "the clocks show that time twice, so add an offset, as in 2027-11-07T01:30-05:00"
}

fn parse(text: Str) -> When? {
  if text == "now" { return :after(0s) }
  time_of_day = time.TimeOfDay.parse(text) else time.TimeOfDay.parse("0{text}")
  if time_of_day is some(clock) { return :next(clock) }
  if time.parse_duration(text) is some(stay) { return :after(stay) }

  // A date alone would be read as midnight, which is unlikely to be what the driver said.
  if not text.contains(":") { return none }
  :on(try zone.parse_iso8601(text))
}

fn resolve(text: Str, now: Moment, local: Zone) -> Moment {
  moment = match parse(text) else fail Problem.unreadable {
    :after(stay) => now + stay
    :next(clock) => next_showing(clock, now.round_down(1m), local)
    :on(dated) => only_moment(dated.moment_in(local))
  }

  // A lane file can't hold a later time.
  if moment.ms() > time.max_millis { fail Problem.too_far }
  moment
}

// Departures are whole minutes, so two that look the same on a screen are the same.
pub fn departure(text: Str, now: Moment, local: Zone) -> Moment {
  moment = resolve(text, now, local)
  if moment < now.round_down(1m) { fail Problem.past }
  moment.round_down(1m)
}

pub fn expiry(text: Str, now: Moment, local: Zone) -> Moment {
  moment = resolve(text, now, local)
  if moment <= now { fail Problem.expired }
  moment
}

fn only_moment(found: LocalResult) -> Moment {
  match found {
    :unique(moment) => moment
    :ambiguous(_, _) => fail Problem.ambiguous
    :skipped(_, _) => fail Problem.skipped
  }
}

// When the wall clock next shows this time. It's today's, unless that is certainly over.
fn next_showing(clock: time.TimeOfDay, from: Moment, local: Zone) -> Moment {
  today = local.to_local(from).date
  found = local.to_moment(LocalTime { date: today, time: clock })
  latest = match found {
    :unique(moment) => moment
    :ambiguous(first, second) | :skipped(first, second) => max(first, second)
  }

  if latest >= from { return only_moment(found) }
  tomorrow = today.plus_days(1) else fail Problem.too_far
  only_moment(local.to_moment(LocalTime { date: tomorrow, time: clock }))
}

// The zone is shown, so that a gate whose zone is set wrongly gets noticed.
pub fn show(moment: Moment, local: Zone) -> Text { local.format("%Y-%m-%d %H:%M %Z", moment) }
