const sample = Calendar([:steady, :forward, :back, :steady])

pub fn rostered(minute: Int) -> RosterTime { RosterTime { minute } }

fn real_hours(from_hour: Int, to_hour: Int) -> Int {
  sample.real_span(rostered(from_hour * hour), rostered(to_hour * hour)).length() / hour
}

test "a night from 23:00 to 06:00 is as long as it really was" {
  expect real_hours(23, 24 + 6) == 6
  expect real_hours(24 + 23, 48 + 6) == 8
  expect real_hours(48 + 23, 72 + 6) == 7
}

test "a duty in the skipped hour takes no time, and one across the repeated hour takes it twice" {
  expect real_hours(24 + 2, 24 + 3) == 0
  expect real_hours(48 + 1, 48 + 2) == 2
}

test "time before or after the voyage is left out" {
  expect real_hours(-3, 2) == 2
  expect real_hours(72 + 22, 96 + 5) == 2
}

test "the clocks never make a later time come first" (from: u16, length: u8) {
  start = Int(from) % (5 * full_day) - 600
  expect sample.real_span(rostered(start), rostered(start + length)).length() <= Int(length) + hour
}

test "moments are written as the ship's clocks showed them" {
  expect sample.moment_text(1440 + 119) == "Day 2, 01:59"
  expect sample.moment_text(1440 + 120) == "Day 2, 03:00"
  expect sample.moment_text(2820) == "Day 3, 00:00"
  expect sample.moment_text(2820 + 120) == "Day 3, 01:00 again"
  expect sample.moment_text(2820 + 180) == "Day 3, 02:00"
  expect sample.moment_text(sample.end()) == "Day 4, 24:00"
}

expect sample.without_change_on(1).end() == 4 * full_day + hour

fn real_minute_in(calendar: Calendar, time: RosterTime) -> Int {
  calendar.real_span(rostered(-1), time).to
}

test "every real minute has a time on the roster that leads back to it, even in the repeated hour" {
  for minute in 0..sample.end() {
    expect real_minute_in(sample, sample.roster_time(minute)) == minute
  }

  times = [119, 120, 179, 180].map(elapsed => sample.roster_time(2820 + elapsed))
  expect times.map(time => (time.minute, time.again))
    == [(2880 + 119, 0), (2880 + 119, 1), (2880 + 119, 60), (2880 + 120, 0)]
  expect sample.roster_time(1440 + 120) == rostered(1440 + 180)
}

test "with the clocks left alone, a time in the repeated hour is at 02:00" {
  steady = sample.without_change_on(2)
  for elapsed in 120..=180 {
    expect steady.moment_text(real_minute_in(steady, sample.roster_time(2820 + elapsed)))
      == "Day 3, 02:00"
  }
}
