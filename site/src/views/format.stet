// How things are written, placed and colored.
import ../findings/selection { Group }
import ../rules/calendar { Calendar }
import ../rules/limits { hour }
import ../rules/spans { Span }

// Returns a length such as "45 min", "10 h" or "9 h 05". Nothing is rounded, so rest that's under a
// limit never reads as if it met it. Its spaces are no-break spaces, which keep it on one line.
pub fn length_text(minutes: Int) -> Text {
  (hours, left_over) = (minutes / hour, minutes % hour)
  whole_hours = "{hours.with_commas()}\u{a0}h"
  if left_over == 0 { return whole_hours }
  if hours == 0 { "{left_over}\u{a0}min" } else { "{whole_hours}\u{a0}{left_over.zero_pad(2)}" }
}

// Returns a total to the nearest hour, unless it's less than one.
pub fn total_text(minutes: Int) -> Text {
  length_text(if minutes < hour { minutes } else { (minutes + hour / 2) / hour * hour })
}

// Says what a clock change's balance comes to. A saving is negative.
pub fn balance_text(minutes: Int) -> Text {
  verb = if minutes < 0 { "saved" } else { "cost" }
  outcome = if minutes == 0 { "made no difference" } else { "{verb} {total_text(minutes.abs())}" }
  "On balance it {outcome} over the whole voyage."
}

// Says what a change would do, to the minute. A cost is negative.
pub fn effect_text(saving: Int) -> Text {
  if saving == 0 { return "no change" }
  "{if saving > 0 { "saves" } else { "costs" }} {length_text(saving.abs())}"
}

pub fn span_text(span: Span, calendar: Calendar) -> Text {
  "{calendar.moment_text(span.from)} to {calendar.moment_text(span.to)}"
}

// Returns a duty's day and times, such as "Day 8, 22:30 to 01:30".
pub fn duty_times_text(span: Span, calendar: Calendar) -> Text {
  "{calendar.moment_text(span.from)} to {calendar.time_text(span.to)}"
}

pub fn percent(part: Int, whole: Int) -> F64 {
  if whole == 0 { 0.0 } else { 100.0 * F64(part) / F64(whole) }
}

// Returns how far `minute` is across a chart that shows `range`, in percent.
pub fn across(minute: Int, range: Span) -> F64 { percent(minute - range.from, range.length()) }

// Returns the classes that give a group its color. A role has a shade of its department's.
pub fn tone_of(group: Group) -> HtmlName {
  match group {
    :everyone => "tone-plain"
    :department(department) => "tone-{department.name}"
    :role(role) => {
      shade = group.parent().subgroups().find(group) else panic("a role is in its department")
      "tone-{role.department.name} shade-{shade}"
    }
  }
}

expect [0, 45, 600, 545].map(length_text)
  == ["0\u{a0}h", "45\u{a0}min", "10\u{a0}h", "9\u{a0}h\u{a0}05"]

expect [59, 89, 90, 72_000].map(total_text)
  == ["59\u{a0}min", "1\u{a0}h", "2\u{a0}h", "1,200\u{a0}h"]

expect [-64, 0, 1].map(effect_text) == ["costs 1\u{a0}h\u{a0}04", "no change", "saves 1\u{a0}min"]

expect [-90, -1, 0, 89].map(balance_text) == [
  "On balance it saved 2\u{a0}h over the whole voyage.",
  "On balance it saved 1\u{a0}min over the whole voyage.",
  "On balance it made no difference over the whole voyage.",
  "On balance it cost 1\u{a0}h over the whole voyage.",
]
