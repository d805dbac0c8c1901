// Finds what an event cost someone, by checking their voyage again as if it hadn't happened. This
// works on a copy of the roster, and never changes the rest that the page reports.
import ../rules/calendar { Calendar }
import ../rules/limits { Limits }
import ../rules/shortfalls { RestCurves, is_short }
import ../rules/spans { Span, Stretches, covers, merge }
import ../ship/crew { Person }
import ../ship/itinerary { Event, Itinerary }
import ./clock_cost { spared_if_unchanged }

// `spared` has the short minutes that would go without the event: all of a person's, or just those
// in one incident.
pub data Cause { event: Event, spared: Stretches }

pub fn Cause.minutes(self) -> Int { @spared.total_length() }

// This is whether someone would be short at `minute` if they'd been let off an event's duties.
pub spec fn is_short_without(
  event: Event,
  person: Person,
  calendar: Calendar,
  limits: Limits,
  minute: Int,
) -> Bool {
  opaque
  kept = person.duties.filter(duty => duty.cause != event)
  is_short(kept.map(duty => duty.span(calendar)), limits, calendar.end(), minute)
}

// Returns a Cause for each event that could bear on `windows`, which are those that fell short.
// `short` is all the time that the person really was short. If there are `suspects`, no other event
// is tried.
pub fn find_causes(
  person: Person,
  short: Stretches,
  windows: [Span],
  itinerary: Itinerary,
  limits: Limits,
  suspects: [Event]? = none,
) -> List<Cause> {
  claim every cause in result {
    if cause.event is not :clock_change(_) {
      is_excused_time(cause.spared, cause.event, person, short, itinerary.calendar, limits)
    }
  }

  // Checking again is slow, so events outside the windows are skipped. That loses no broken sleep,
  // since the windows that lack one run from the end of one good sleep to the start of the next.
  reach = merge(windows)
  calendar = itinerary.calendar
  nearby = person.duties.filter(duty => reach.overlaps(duty.span(calendar)))
  itinerary.events().filter_map(event => {
    if suspects is some(only) and not only.has(event) { return none }
    spared = match event {
      :clock_change(day) if reach.overlaps(calendar.days[day].span) =>
        spared_if_unchanged(day, person, short, calendar, limits)
      _ if nearby.any(duty => duty.cause == event) =>
        spared_if_excused(event, person, short, calendar, limits)
      else => return none
    }

    Cause { event, spared }
  })
}

pub spec fn is_excused_time(
  spared: Stretches,
  event: Event,
  person: Person,
  short: Stretches,
  calendar: Calendar,
  limits: Limits,
) -> Bool {
  every minute in 0..calendar.end() {
    covers(spared.spans, minute)
      == (covers(short.spans, minute)
        and not is_short_without(event, person, calendar, limits, minute))
  }
}

fn spared_if_excused(
  event: Event,
  person: Person,
  short: Stretches,
  calendar: Calendar,
  limits: Limits,
) -> Stretches {
  claim is_excused_time(result, event, person, short, calendar, limits)

  kept = person.duties.filter(duty => duty.cause != event)
  rest = RestCurves(kept.map(duty => duty.span(calendar)), calendar.end())
  short.without(rest.short_minutes(limits), calendar.end())
}
