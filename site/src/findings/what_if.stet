// Finds what an event cost someone, by checking their voyage again as if it hadn't happened. This
// works on a copy of the roster, and never changes the rest that the page reports.
import ../rules/calendar { Calendar, Day }
import ../rules/limits { Limits, hour }
import ../rules/shortfalls { short_minutes }
import ../rules/spans { Span, merge }
import ../ship/crew { Person }
import ../ship/itinerary { Event, Itinerary }

// A shortfall that there would still have been. `parts` are where it would lie on the real voyage.
data Remaining { length: Int, parts: List<Span> }

// What would be left of a person's shortfalls without the event.
pub type Relief { pub readonly event: Event, remaining: List<Remaining> }

// Returns the parts of a real shortfall that would go. Leaving the clocks alone can move a
// shortfall without shortening it, so these never add up to more than it would shrink by.
pub fn Relief.spared(self, shortfall: Span) -> List<Span> {
  left = @remaining.filter(one => one.parts.any(part => part.overlaps(shortfall)))
  rested = merge(left.flat_map(one => one.parts)).gaps(shortfall.to).parts_in(shortfall)
  first_minutes(rested, shortfall.length() - left.sum(one => one.length))
}

fn first_minutes(spans: [Span], count: Int) -> List<Span> {
  var taken = List<Span>(), wanted = count
  for span in spans {
    if wanted <= 0 { break }
    taken.push(Span { from: span.from, to: min(span.to, span.from + wanted) })
    wanted -= span.length()
  }

  taken
}

// Returns a Relief for each event that could bear on `windows`, which are those that fell short.
pub fn reliefs(
  person: Person,
  windows: [Span],
  itinerary: Itinerary,
  limits: Limits,
) -> List<Relief> {
  // Checking again is slow, so events that are too far away to matter are skipped. A duty just
  // outside a window can still matter, by cutting short a sleep that reaches into it.
  margin = limits.unbroken + hour
  reach = merge(windows.map(window => Span { from: window.from - margin, to: window.to + margin }))
  calendar = itinerary.calendar
  nearby = person.duties.filter(duty => reach.overlaps(duty.span(calendar)))
  itinerary.events().filter_map(event => {
    remaining = match event {
      :clock_change(day) if reach.overlaps(calendar.days[day].span) =>
        remaining_if_unchanged(day, person, calendar, limits)
      _ if nearby.any(duty => duty.cause == event) =>
        remaining_if_excused(event, person, calendar, limits)
      else => return none
    }

    Relief { event, remaining }
  })
}

fn remaining_if_excused(
  event: Event,
  person: Person,
  calendar: Calendar,
  limits: Limits,
) -> List<Remaining> {
  kept = person.duties.filter(duty => duty.cause != event)
  short = short_minutes(kept.map(duty => duty.span(calendar)), limits, calendar.end())
  short.spans.map(span => Remaining { length: span.length(), parts: [span] })
}

fn remaining_if_unchanged(
  index: Int,
  person: Person,
  calendar: Calendar,
  limits: Limits,
) -> List<Remaining> {
  unchanged = calendar.without_change_on(index)
  short = short_minutes(person.spans(unchanged), limits, unchanged.end())
  short.spans.map(span => Remaining {
    length: span.length(),
    parts: on_real_voyage(span, calendar.days[index]),
  })
}

// Without the change, everything after it would have happened an hour earlier or later. This moves
// a span to where the same times on the clocks really fell, so that the two can be compared.
fn on_real_voyage(span: Span, day: Day) -> List<Span> {
  (change, shift) = (day.change_minute(), day.change.minutes)
  before = (span.from, min(span.to, change))
  after = (max(span.from - shift, change + max(0, -shift)), span.to - shift)
  [before, after].filter(((from, to)) => from < to).map(((from, to)) => Span { from, to })
}
