// What a gate in Chicago makes of the text, at the given time.
fn entered(text: Str, at: Str = "2027-01-08T21:15:40-06:00") -> Text {
  chicago = zone.parse_posix("CST6CDT,M3.2.0,M11.1.0") else panic("that's a zone")
  now = time.parse(at) else panic("that's a time")
  show(departure(text, now, chicago), chicago)
}

test "a time of day is the next one" {
  expect entered("23:00") == "2027-01-08 23:00 CST"
  expect entered(each("06:30", "6:30")) == "2027-01-09 06:30 CST"
  expect entered("21:14") == "2027-01-09 21:14 CST"
}

test "the current minute isn't in the past" {
  expect entered(each("now", "21:15", "2027-01-08T21:15")) == "2027-01-08 21:15 CST"
  expect entered(each("2027-01-08T21:14", "-5m")) fails Problem.past
}

test "a stay, a date and an offset" {
  expect entered("9h30m") == "2027-01-09 06:45 CST"
  expect entered(each("2027-01-11T06:30", "2027-01-11 06:30", "2027-01-11T12:30Z"))
    == "2027-01-11 06:30 CST"
}

test "departures in one minute are equal" {
  utc = Zone.new_utc()
  expect departure("1h", Moment.from_seconds(59), utc) == departure("01:00", Moment.epoch(), utc)
}

test "nothing is guessed" {
  expect entered(
    each("", "10", "630", ":30", "25:00", "6:30pm", "2027-01-11")
  ) fails Problem.unreadable
  expect entered("9000y") fails Problem.too_far
}

test "the night when the clocks go forward" {
  evening = "2027-03-13T22:00:00-06:00"
  expect entered("10h", evening) == "2027-03-14 09:00 CDT"
  expect entered("06:00", evening) == "2027-03-14 06:00 CDT"
  expect entered("02:30", evening) fails Problem.skipped
  expect entered("02:30", "2027-03-14T20:00:00-05:00") == "2027-03-15 02:30 CDT"
}

test "the night when the clocks go back" {
  evening = "2027-11-06T22:00:00-05:00"
  expect entered(each("01:30", "2027-11-07T01:30"), evening) fails Problem.ambiguous
  expect entered("2027-11-07T01:30-05:00", evening) == "2027-11-07 01:30 CDT"
  expect entered("01:30", "2027-11-07T20:00:00-06:00") == "2027-11-08 01:30 CST"
}

type MinuteOfDay = Int where 0 <= it <= 24 * 60
type OffsetMinutes = Int where -24 * 60 < it < 24 * 60

fn hours_and_minutes(minutes: Int) -> Text {
  "{(minutes / 60).zero_pad(2)}:{(minutes % 60).zero_pad(2)}"
}

test "a time with an offset is that very moment in any zone, or is refused" (
  minute: MinuteOfDay,
  offset: OffsetMinutes,
) {
  day = each("0000-01-01", "2027-03-14", "2027-11-07", "9999-12-31")
  local = zone.parse_posix(each("UTC0", "CST6CDT,M3.2.0,M11.1.0", "JST-9")) else panic("a zone")
  sign = if offset < 0 { "-" } else { "+" }
  text = "{day}T{hours_and_minutes(minute)}{sign}{hours_and_minutes(offset.abs())}"
  midnight = time.parse("{day}T00:00:00Z") else panic("that's a time")
  meant = midnight + 1m * (minute - offset)
  now = Moment.epoch()
  if meant < now {
    expect departure(text, now, local) fails Problem.past
    expect expiry(text, now, local) fails Problem.expired
  } else if meant.seconds() >= 253_402_300_800 {  // That's when the year 10000 begins.
    expect departure(text, now, local) fails Problem.too_far
    expect expiry(text, now, local) fails Problem.too_far
  } else {
    expect departure(text, now, local) == meant and expiry(text, now, local) == meant
  }
}

test "the year 9999 ends at midnight UTC" {
  expect entered(each("9999-12-31T23:59Z", "9999-12-31T11:59-12:00")) == "9999-12-31 17:59 CST"
  expect entered(
    each("9999-12-31T24:00Z", "9999-12-31T23:59:60Z", "9999-12-31T12:00-12:00")
  ) fails Problem.too_far
}

test "any text gives a departure that isn't past, or is refused" (text: Text, seconds: u32) {
  now = Moment.from_seconds(seconds)
  moment = departure(text, now, Zone.new_utc()) catch _ { return }
  expect moment > now - 1m
}
