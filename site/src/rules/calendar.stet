// Converts between what the ship's clocks show and real time. Rosters are written by the clocks,
// and rest is measured in real minutes, so every duty passes through here once.
import ./limits { full_day, hour }
import ./spans { Span }

// The clocks are changed at 02:00, to 03:00 or to 01:00.
const change_time = 2 * hour

pub table ClockChange | minutes: Int {
  steady              | 0
  forward             | 60
  back                | -60
}

pub type TimeOfDay = Int where 0 <= it < full_day

// A day runs from one of the ship's midnights to the next.
pub type Day { pub readonly span: Span, pub readonly change: ClockChange }
  claim @span.to - @span.from == full_day - @change.minutes

// Returns the first minute at which the clocks show `time` or later. So a time that was skipped is
// the moment of the change, and a time that came twice is the first of the two.
pub fn Day.real_minute(self, time: TimeOfDay) -> Int {
  claim @span.from <= result < @span.to
  claim @clock_time(result) >= time
  claim every earlier in @span.from..result { @clock_time(earlier) < time }

  @span.from + if time < change_time { time } else { max(change_time, time - @change.minutes) }
}

pub fn Day.clock_time(self, minute: Int) -> Int {
  elapsed = minute - @span.from
  if elapsed < change_time { elapsed } else { elapsed + @change.minutes }
}

pub fn Day.change_minute(self) -> Int { @span.from + change_time }

// Each day begins as the last one ends, so every real minute is in exactly one day.
pub type Calendar { pub readonly days: List<Day> }
  claim @days.size >= 1 and @days[0].span.from == 0
  claim every index in 1..@days.size { @days[index].span.from == @days[index - 1].span.to }

pub fn Calendar.new(changes: [ClockChange]) -> Calendar {
  require changes.size >= 1
  claim result.days.map(day => day.change) == changes

  var days = List<Day>(), from = 0
  for change in changes {
    to = from + full_day - change.minutes
    days.push(Day { span: Span { from, to }, change })
    from = to
  }

  Calendar { days }
}

pub fn Calendar.end(self) -> Int { @days[@days.size - 1].span.to }

// Returns the real time between two times on the ship's clocks, leaving out any that's before or
// after the voyage. Both count from the first midnight, as if every day had 24 hours.
pub fn Calendar.real_span(self, from: Int, to: Int) -> Span {
  Span { from: @real_minute(from), to: @real_minute(to) }
}

fn Calendar.real_minute(self, ship_time: Int) -> Int {
  if ship_time < 0 { return 0 }
  day = @days.get(ship_time / full_day) else return @end()
  day.real_minute(ship_time % full_day)
}

// Returns the index of the day that has `minute`. The voyage's very end counts as its last day.
pub fn Calendar.day_at(self, minute: Int) -> Int {
  min(@days.partition_point(day => day.span.to <= minute), @days.size - 1)
}

// Writes minutes past midnight as a time such as "07:30".
pub fn clock_text(time: Int) -> Text { "{(time / hour).zero_pad(2)}:{(time % hour).zero_pad(2)}" }

// The hour that the clocks repeat is marked, so that no two minutes read the same.
pub fn Calendar.time_text(self, minute: Int) -> Text {
  day = @days[@day_at(minute)]
  is_repeat = day.change == :back and 0 <= minute - day.change_minute() < hour
  "{clock_text(day.clock_time(minute))}{if is_repeat { " again" } else { "" }}"
}

// Returns a moment such as "Day 3, 07:30".
pub fn Calendar.moment_text(self, minute: Int) -> Text {
  "Day {@day_at(minute) + 1}, {@time_text(minute)}"
}

// Returns the calendar that there'd be if the clocks had been left alone on one day.
pub fn Calendar.without_change_on(self, index: Int) -> Calendar {
  var changes = @days.map(day => day.change)
  changes[index] = :steady
  Calendar(changes)
}
