// Converts between what the ship's clocks show and real time. Rosters are written by the clocks,
// and rest is measured in real minutes, so every duty passes through here once.
import ./limits { full_day, hour }
import ./spans { Span, is_in }

// The clocks are changed at 02:00, to 03:00 or to 01:00.
const change_time = 2 * hour

pub table ClockChange | minutes: Int {
  steady              | 0
  forward             | 60
  back                | -60
}

pub type TimeOfDay = Int where 0 <= it < full_day

// A time on the roster. `minute` counts from the first midnight, as if every day had 24 hours. The
// hour that the clocks repeat belongs to whatever was going on at 01:59, so that minute comes again
// sixty times. `again` counts them, which lets a duty be divided there: it's 1 at "01:00 again", 60
// at "01:59 again", and 0 outside that hour.
pub data RosterTime { minute: Int, again: u8 = 0 }

RosterTime is Ordered

pub fn RosterTime.plus(self, minutes: Int) -> RosterTime {
  RosterTime { ..self, minute: @minute + minutes }
}

// A day runs from one of the ship's midnights to the next.
pub type Day { pub readonly span: Span, pub readonly change: ClockChange }
  claim @span.to - @span.from == full_day - @change.minutes

// This is what the clocks show at a real minute: they run from midnight, and jump after two hours.
spec fn time_shown(day: Day, minute: Int) -> Int {
  elapsed = minute - day.span.from
  match day.change {
    :forward if elapsed >= 120 => elapsed + 60
    :back if elapsed >= 120 => elapsed - 60
    else => elapsed
  }
}

// Returns the first minute at which the clocks show `time` or later. So a time that was skipped is
// the moment of the change, and a time that came twice is the first of the two.
fn Day.first_minute_showing(self, time: TimeOfDay) -> Int {
  claim @span.from <= result < @span.to
  claim time_shown(self, result) >= time
  claim every earlier in @span.from..result { time_shown(self, earlier) < time }

  @span.from + if time < change_time { time } else { max(change_time, time - @change.minutes) }
}

pub fn Day.clock_time(self, minute: Int) -> Int {
  claim result == time_shown(self, minute)

  elapsed = minute - @span.from
  if elapsed < change_time { elapsed } else { elapsed + @change.minutes }
}

pub fn Day.change_minute(self) -> Int { @span.from + change_time }

// This is the hour after the clocks go back, and is empty on any other day.
pub fn Day.repeated_hour(self) -> Span {
  Span { from: @change_minute(), to: @change_minute() + if @change == :back { hour } else { 0 } }
}

// Each day begins as the last one ends, so every real minute is in exactly one day.
pub type Calendar { pub readonly days: List<Day> }
  claim @days.size >= 1 and @days[0].span.from == 0
  claim every index in 1..@days.size { @days[index].span.from == @days[index - 1].span.to }
  claim every later in 0..@days.size {
    every earlier in 0..later { @days[earlier].span.to <= @days[later].span.from }
  }

pub fn Calendar.new(changes: [ClockChange]) -> Calendar {
  require changes.size >= 1
  claim result.days.map(day => day.change) == changes

  var days = List<Day>(), from = 0
  for change in changes {
    to = from + full_day - change.minutes
    days.push(Day { span: Span { from, to }, change })
    from = to
  }

  Calendar { days }
}

pub fn Calendar.end(self) -> Int { @days[@days.size - 1].span.to }

// This is the minute on the roster at a real minute of the day at `index`. It's what the clocks
// show, except that it stays at 01:59 through the hour which they repeat.
spec fn roster_minute(index: Int, day: Day, minute: Int) -> Int {
  index * 1440 + if times_again(day, minute) > 0 { 119 } else { time_shown(day, minute) }
}

spec fn times_again(day: Day, minute: Int) -> Int {
  elapsed = minute - day.span.from
  if day.change == :back and 120 <= elapsed < 180 { elapsed - 119 } else { 0 }
}

// A mark is a RosterTime for claims, whose numbers have no limit. Each real minute has its own, and
// they're in order.
pub spec fn roster_mark(index: Int, day: Day, minute: Int) -> (Int, Int) {
  (roster_minute(index, day, minute), times_again(day, minute))
}

pub spec fn mark_of(time: RosterTime) -> (Int, Int) { (time.minute, Int(time.again)) }

pub fn Calendar.roster_time(self, minute: Int) -> RosterTime {
  require 0 <= minute < @end()
  claim @real_minute(result) == minute

  index = @day_at(minute)
  (day, midnight) = (@days[index], index * full_day)
  repeated = day.repeated_hour()
  if repeated.has(minute) {
    return RosterTime { minute: midnight + change_time - 1, again: u8(minute - repeated.from + 1) }
  }

  RosterTime { minute: midnight + day.clock_time(minute) }
}

// Returns the real time between two times on the roster, leaving out any that's before or after the
// voyage.
pub fn Calendar.real_span(self, from: RosterTime, to: RosterTime) -> Span {
  require from <= to
  claim never panics
  claim 0 <= result.from and result.to <= @end()
  claim every index, day in @days {
    every minute in day.span.from..day.span.to {
      is_in(result, minute) == (mark_of(from) <= roster_mark(index, day, minute) < mark_of(to))
    }
  }

  Span { from: @real_minute(from), to: @real_minute(to) }
}

// If the time's minute doesn't come again that often, as when the clocks are left alone, this is
// the start of the next.
fn Calendar.real_minute(self, time: RosterTime) -> Int {
  claim 0 <= result <= @end()
  claim every index, day in @days {
    every minute in day.span.from..day.span.to {
      (result <= minute) == (mark_of(time) <= roster_mark(index, day, minute))
    }
  }

  first = @first_minute_reaching(time.minute)
  if time.again == 0 or first == @end() { return first }
  first + min(Int(time.again), @first_minute_reaching(time.minute + 1) - first)
}

// Returns the first real minute at which the roster has come to this minute of its own.
fn Calendar.first_minute_reaching(self, rostered: Int) -> Int {
  claim 0 <= result <= @end()
  claim every index, day in @days {
    every minute in day.span.from..day.span.to {
      (result <= minute) == (rostered <= roster_minute(index, day, minute))
    }
  }

  if rostered < 0 { return 0 }
  day = @days.get(rostered / full_day) else return @end()
  day.first_minute_showing(rostered % full_day)
}

// Returns the index of the day that has `minute`. The voyage's very end counts as its last day.
pub fn Calendar.day_at(self, minute: Int) -> Int {
  claim 0 <= result < @days.size
  claim if 0 <= minute < @end() { is_in(@days[result].span, minute) }
  claim if minute >= @end() { result == @days.size - 1 }

  min(@days.partition_point(day => day.span.to <= minute), @days.size - 1)
}

// Writes minutes past midnight as a time such as "07:30".
pub fn clock_text(time: Int) -> Text { "{(time / hour).zero_pad(2)}:{(time % hour).zero_pad(2)}" }

// The hour that the clocks repeat is marked, so that no two minutes read the same.
pub fn Calendar.time_text(self, minute: Int) -> Text {
  day = @days[@day_at(minute)]
  is_repeat = day.repeated_hour().has(minute)
  "{clock_text(day.clock_time(minute))}{if is_repeat { " again" } else { "" }}"
}

// Returns a moment such as "Day 3, 07:30".
pub fn Calendar.moment_text(self, minute: Int) -> Text {
  "Day {@day_at(minute) + 1}, {@time_text(minute)}"
}

// Returns the calendar that there'd be if the clocks had been left alone on one day.
pub fn Calendar.without_change_on(self, index: Int) -> Calendar {
  claim result.days.size == @days.size
  claim every at, day in result.days {
    day.change == if at == index { :steady } else { @days[at].change }
  }

  var changes = @days.map(day => day.change)
  changes[index] = :steady
  Calendar(changes)
}

// A clock change never makes up rest between two duties that are back to back on the roster.
pub proof fn back_to_back_duties_leave_no_gap(
  calendar: Calendar,
  from: RosterTime,
  handover: RosterTime,
  to: RosterTime,
) {
  require from <= handover <= to
  claim calendar.real_span(from, handover).to == calendar.real_span(handover, to).from
}

// A duty through midnight that starts and ends at 03:00 or later lasts as long as the roster says,
// less what the clocks gained that night.
pub proof fn a_night_is_as_long_as_it_really_was(
  calendar: Calendar,
  index: Int,
  evening: TimeOfDay,
  morning: TimeOfDay,
) {
  require 1 <= index < calendar.days.size and evening >= 180 and morning >= 180

  spec from = RosterTime { minute: (index - 1) * 1440 + evening }
  spec to = RosterTime { minute: index * 1440 + morning }
  claim calendar.real_span(from, to).length()
    == 1440 - evening + morning - calendar.days[index].change.minutes
}
