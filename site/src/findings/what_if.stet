// Finds what an event cost someone, by checking their voyage again as if it hadn't happened. This
// works on a copy of the roster, and never changes the rest that the page reports.
import ../rules/calendar { Calendar, Day }
import ../rules/limits { Limits }
import ../rules/shortfalls { short_minutes }
import ../rules/spans { Span, Stretches, merge }
import ../ship/crew { Person }
import ../ship/itinerary { Event, Itinerary }

// `rested` has the minutes at which the person would have met every limit without the event.
pub data Relief { event: Event, rested: Stretches }

// Returns a Relief for each event that the person had a part in.
pub fn reliefs(person: Person, itinerary: Itinerary, limits: Limits) -> List<Relief> {
  calendar = itinerary.calendar
  itinerary.events().filter_map(event => {
    short = match event {
      :clock_change(day) => short_with_clocks_left(day, person, calendar, limits)
      :port_call(_) | :drill(_) => try short_if_excused(event, person, calendar, limits)
    }

    Relief { event, rested: short.gaps(calendar.end()) }
  })
}

fn short_if_excused(
  event: Event,
  person: Person,
  calendar: Calendar,
  limits: Limits,
) -> Stretches? {
  kept = person.duties.filter(duty => duty.cause != event)
  if kept.size == person.duties.size { return none }
  short_minutes(kept.map(duty => duty.span(calendar)), limits, calendar.end())
}

fn short_with_clocks_left(
  index: Int,
  person: Person,
  calendar: Calendar,
  limits: Limits,
) -> Stretches {
  unchanged = calendar.without_change_on(index)
  day = calendar.days[index]
  short = short_minutes(person.spans(unchanged), limits, unchanged.end())
  merge(short.spans.map(span => Span {
    from: on_real_voyage(span.from, day),
    to: on_real_voyage(span.to, day),
  }))
}

// Without the change, everything after it would have happened an hour earlier or later. This moves
// a minute back to where the same time on the clocks really fell, so that the two can be compared.
fn on_real_voyage(minute: Int, day: Day) -> Int {
  change = day.change_minute()
  if minute < change { minute } else { max(change, minute - day.change.minutes) }
}
