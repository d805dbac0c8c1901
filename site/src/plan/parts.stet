// Divides a duty into the part that's handed over and the remainder.
import json { Json }
import ../rules/calendar { Calendar }
import ../rules/limits { full_day }
import ../rules/spans { Span }
import ../ship/crew { Duty }

// The minutes are real ones, whatever the clocks do in them.
pub table Part    | title: Str        | is_first: Bool | minutes: Int {
  first_hour      | "First hour"      | true           | 60
  last_hour       | "Last hour"       | false          | 60
  first_two_hours | "First two hours" | true           | 120
  last_two_hours  | "Last two hours"  | false          | 120
}

pub Part is Json

pub fn Part.span_in(self, whole: Span) -> Span {
  from = if @is_first { whole.from } else { whole.to - @minutes }
  Span { from, to: from + @minutes }
}

// `kept` has the remainder, or nothing if the whole duty is given.
pub data Pieces { given: Duty, kept: List<Duty> }

// With no `part`, the whole duty is given. Returns none if the duty has no such part.
pub fn divide(duty: Duty, part: Part?, calendar: Calendar) -> Pieces? {
  chosen = part else return Pieces { given: duty, kept: [] }
  whole = duty.span(calendar)
  runs_over = duty.from < 0 or duty.to > calendar.days.size * full_day
  if duty.job.kind == :drill or runs_over or whole.length() <= chosen.minutes { return none }

  span = chosen.span_in(whole)
  (cut, again) = calendar.mark_at(if chosen.is_first { span.to } else { span.from })
  start = Duty { ..duty, to: cut, to_again: again }
  end = Duty { ..duty, from: cut, from_again: again }
  if chosen.is_first {
    Pieces { given: start, kept: [end] }
  } else {
    Pieces { given: end, kept: [start] }
  }
}
