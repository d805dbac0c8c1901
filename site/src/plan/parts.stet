// Divides a duty into the part that's handed over and the remainder.
import json { Json }
import ../rules/calendar { Calendar }
import ../rules/spans { Span }
import ../ship/crew { Duty, is_rostered, is_within_voyage }

// The minutes are real ones, whatever the clocks do in them.
pub table Part    | title: Str        | is_first: Bool | minutes: Int {
  first_hour      | "First hour"      | true           | 60
  last_hour       | "Last hour"       | false          | 60
  first_two_hours | "First two hours" | true           | 120
  last_two_hours  | "Last two hours"  | false          | 120
}

pub Part is Json

pub fn Part.span_in(self, whole: Span) -> Span {
  from = if @is_first { whole.from } else { whole.to - @minutes }
  Span { from, to: from + @minutes }
}

// `kept` has the remainder, or nothing if the whole duty is given.
pub data Pieces { given: Duty, kept: List<Duty> }

spec fn has_part(duty: Duty, part: Part, calendar: Calendar) -> Bool {
  duty.job.kind != :drill
    and is_within_voyage(duty, calendar)
    and duty.span(calendar).to - duty.span(calendar).from > part.minutes
}

// The part is that many real minutes at its end of the duty, and the remainder is all the others.
spec fn is_cut(whole: Span, part: Part, given: Span, kept: Span) -> Bool {
  (earlier, later) = if part.is_first { (given, kept) } else { (kept, given) }
  given.to - given.from == part.minutes
    and earlier.from == whole.from
    and earlier.to == later.from
    and later.to == whole.to
}

// Each minute of the duty is in just one piece, under its name and cause, and no other minute is in
// any. That's said of the roster, so it holds with any day's clocks left alone too.
spec fn is_shared_out(duty: Duty, pieces: Pieces) -> Bool {
  all = [pieces.given] + pieces.kept
  all.all(piece => piece.job == duty.job and piece.cause == duty.cause) and every mark: (Int, Int) {
    all.count(piece => is_rostered(piece, mark)) == if is_rostered(duty, mark) { 1 } else { 0 }
  }
}

// With no `part`, the whole duty is given. Returns none if the duty has no such part.
pub fn divide(duty: Duty, part: Part?, calendar: Calendar) -> Pieces? {
  claim (result is none) == (part is some(wanted) and not has_part(duty, wanted, calendar))
  claim if result is some(pieces) { is_shared_out(duty, pieces) }
  claim if result is some(pieces) {
    match part {
      none => pieces.given == duty and pieces.kept.is_empty()
      some(wanted) => pieces.kept.size == 1
        and is_cut(
          duty.span(calendar),
          wanted,
          pieces.given.span(calendar),
          pieces.kept[0].span(calendar),
        )
    }
  }

  chosen = part else return Pieces { given: duty, kept: [] }
  whole = duty.span(calendar)
  if duty.job.kind == :drill or duty.runs_over(calendar) { return none }
  if whole.length() <= chosen.minutes { return none }

  span = chosen.span_in(whole)
  cut = calendar.roster_time(if chosen.is_first { span.to } else { span.from })
  (start, end) = (Duty { ..duty, to: cut }, Duty { ..duty, from: cut })
  if chosen.is_first {
    Pieces { given: start, kept: [end] }
  } else {
    Pieces { given: end, kept: [start] }
  }
}
