// Finds what an event cost someone, by checking their voyage again as if it hadn't happened. This
// works on a copy of the roster, and never changes the rest that the page reports.
import ../rules/calendar { Calendar, Day }
import ../rules/limits { Limits, hour }
import ../rules/shortfalls { short_minutes }
import ../rules/spans { Span, Stretches, merge }
import ../ship/crew { Person }
import ../ship/itinerary { Event, Itinerary }

// `rested` has the minutes at which the person would have met every limit without the event.
pub data Relief { event: Event, rested: Stretches }

// Returns a Relief for each event that could bear on `windows`, which are those that fell short.
pub fn reliefs(
  person: Person,
  windows: [Span],
  itinerary: Itinerary,
  limits: Limits,
) -> List<Relief> {
  // Checking again is slow, so events that are too far away to matter are skipped. A duty just
  // outside a window can still matter, by cutting short a sleep that reaches into it.
  margin = limits.unbroken + hour
  reach = merge(windows.map(window => Span { from: window.from - margin, to: window.to + margin }))
  calendar = itinerary.calendar
  nearby = person.duties.filter(duty => reach.overlaps(duty.span(calendar)))
  itinerary.events().filter_map(event => {
    short = match event {
      :clock_change(day) if reach.overlaps(calendar.days[day].span) =>
        short_with_clocks_left(day, person, calendar, limits)
      _ if nearby.any(duty => duty.cause == event) =>
        short_if_excused(event, person, calendar, limits)
      else => return none
    }

    Relief { event, rested: short.gaps(calendar.end()) }
  })
}

fn short_if_excused(event: Event, person: Person, calendar: Calendar, limits: Limits) -> Stretches {
  kept = person.duties.filter(duty => duty.cause != event)
  short_minutes(kept.map(duty => duty.span(calendar)), limits, calendar.end())
}

fn short_with_clocks_left(
  index: Int,
  person: Person,
  calendar: Calendar,
  limits: Limits,
) -> Stretches {
  unchanged = calendar.without_change_on(index)
  day = calendar.days[index]
  short = short_minutes(person.spans(unchanged), limits, unchanged.end())
  merge(short.spans.map(span => Span {
    from: on_real_voyage(span.from, day),
    to: on_real_voyage(span.to, day),
  }))
}

// Without the change, everything after it would have happened an hour earlier or later. This moves
// a minute back to where the same time on the clocks really fell, so that the two can be compared.
fn on_real_voyage(minute: Int, day: Day) -> Int {
  change = day.change_minute()
  if minute < change { minute } else { max(change, minute - day.change.minutes) }
}
