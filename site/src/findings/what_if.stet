// Finds what an event cost someone, by checking their voyage again as if it hadn't happened. This
// works on a copy of the roster, and never changes the rest that the page reports.
import ../rules/calendar { Calendar, Day }
import ../rules/limits { Limits }
import ../rules/shortfalls { RestCurves, is_short }
import ../rules/spans { Span, Stretches, covers, merge }
import ../ship/crew { Person }
import ../ship/itinerary { Event, Itinerary }

// `spared` has the parts of a person's shortfalls that would go without the event.
pub data Relief { event: Event, spared: Stretches }

// This is whether someone would be short at `minute` if they'd been let off an event's duties.
pub spec fn is_short_without(
  event: Event,
  person: Person,
  calendar: Calendar,
  limits: Limits,
  minute: Int,
) -> Bool {
  opaque
  kept = person.duties.filter(duty => duty.cause != event)
  is_short(kept.map(duty => duty.span(calendar)), limits, calendar.end(), minute)
}

// Returns a Relief for each event that could bear on `windows`, which are those that fell short.
// `short` is all the time that the person really was short. If there are `suspects`, no other event
// is tried.
pub fn reliefs(
  person: Person,
  short: Stretches,
  windows: [Span],
  itinerary: Itinerary,
  limits: Limits,
  suspects: [Event]? = none,
) -> List<Relief> {
  claim every relief in result {
    if relief.event is not :clock_change(_) {
      is_excused_time(relief.spared, relief.event, person, short, itinerary.calendar, limits)
    }
  }

  // Checking again is slow, so events outside the windows are skipped. That loses no broken sleep,
  // since the windows that lack one run from the end of one good sleep to the start of the next.
  reach = merge(windows)
  calendar = itinerary.calendar
  nearby = person.duties.filter(duty => reach.overlaps(duty.span(calendar)))
  itinerary.events().filter_map(event => {
    if suspects is some(only) and not only.has(event) { return none }
    spared = match event {
      :clock_change(day) if reach.overlaps(calendar.days[day].span) =>
        spared_if_unchanged(day, person, short, calendar, limits)
      _ if nearby.any(duty => duty.cause == event) =>
        spared_if_excused(event, person, short, calendar, limits)
      else => return none
    }

    Relief { event, spared }
  })
}

pub spec fn is_excused_time(
  spared: Stretches,
  event: Event,
  person: Person,
  short: Stretches,
  calendar: Calendar,
  limits: Limits,
) -> Bool {
  every minute in 0..calendar.end() {
    covers(spared.spans, minute)
      == (covers(short.spans, minute)
        and not is_short_without(event, person, calendar, limits, minute))
  }
}

fn spared_if_excused(
  event: Event,
  person: Person,
  short: Stretches,
  calendar: Calendar,
  limits: Limits,
) -> Stretches {
  claim is_excused_time(result, event, person, short, calendar, limits)

  kept = person.duties.filter(duty => duty.cause != event)
  rest = RestCurves(kept.map(duty => duty.span(calendar)), calendar.end())
  short.without(rest.short_minutes(limits), calendar.end())
}

// Leaving the clocks alone can move a shortfall without shortening it, or join two into one. So
// those that run into each other are taken together, and spared no more than they'd shrink by.
fn spared_if_unchanged(
  index: Int,
  person: Person,
  short: Stretches,
  calendar: Calendar,
  limits: Limits,
) -> Stretches {
  (day, unchanged) = (calendar.days[index], calendar.without_change_on(index))
  remaining = person.rest(unchanged).short_minutes(limits).spans
  moved = merge(remaining.map(span => on_real_voyage(span, day)))

  // An hour that the clocks repeated wouldn't have happened at all.
  rested =
    short.without(moved.without(merge([day.repeated_hour()]), calendar.end()), calendar.end())
  both = short.spans.map(span => Compared { span, on_roster: span, happened: true })
    + remaining.map(span => Compared {
      span,
      on_roster: on_real_voyage(span, day),
      happened: false,
    })

  merge(groups_of(both).flat_map(group => {
    actual = merge(group.filter(one => one.happened).map(one => one.span))
    left = group.filter(one => not one.happened).sum(one => one.span.length())
    first_minutes(
      actual.spans.flat_map(span => rested.parts_in(span)),
      actual.total_length() - left,
    )
  }))
}

// A shortfall that happened, or one that would have with the clocks left alone. `span` is in real
// minutes since its own voyage began, and `on_roster` is where the same clock times really fell.
data Compared { span: Span, on_roster: Span, happened: Bool }

// One that's set by a duty's times keeps its place on the roster, and one that's set by a window's
// length keeps its real minutes. So they can meet in either way.
fn Compared.runs_into(self, other: Compared) -> Bool {
  meet(@on_roster, other.on_roster) or meet(@span, other.span)
}

fn meet(one: Span, other: Span) -> Bool { one.from <= other.to and other.from <= one.to }

// Puts together those that run into each other, even by way of others.
fn groups_of(shortfalls: [Compared]) -> List<List<Compared>> {
  var groups = List<List<Compared>>()
  for one in shortfalls {
    met = groups.filter(group => group.any(other => one.runs_into(other)))
    groups.retain(group => not met.has(group))
    groups.push(met.flat_map(group => group) + [one])
  }

  groups
}

// Without the change, everything after it would have happened an hour earlier or later. This moves
// a span to where the same times on the clocks really fell, so that the two can be compared.
fn on_real_voyage(span: Span, day: Day) -> Span {
  Span { from: real_minute(span.from, day), to: real_minute(span.to, day) }
}

fn real_minute(minute: Int, day: Day) -> Int {
  change = day.change_minute()
  if minute < change { minute } else { max(change, minute - day.change.minutes) }
}

fn first_minutes(spans: [Span], count: Int) -> List<Span> {
  var taken = List<Span>(), wanted = count
  for span in spans {
    if wanted <= 0 { break }
    taken.push(Span { from: span.from, to: min(span.to, span.from + wanted) })
    wanted -= span.length()
  }

  taken
}
