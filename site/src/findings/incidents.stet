// Checks a whole crew, and notes what lay behind each incident.
import ../rules/calendar { Calendar }
import ../rules/limits { Limits }
import ../rules/rest { rest_in }
import ../rules/shortfalls { Breach, Shortfall, has_right_breaches, is_short }
import ../rules/spans { Span, Stretches, covers, is_in, merge }
import ../ship/crew { Job, Person, Role, work_of }
import ../ship/itinerary { Event, Itinerary }
import ../ship/routes { DayKind }
import ../ship/voyage { Voyage }
import ./what_if { Cause, is_short_without }

pub type Incident {
  pub readonly person: Int,
  pub readonly role: Role,
  pub readonly span: Span,
  pub readonly breaches: List<Breach>,
  pub readonly day_kinds: List<DayKind>,
  // Each job that was worked in a window that fell short is here once.
  pub readonly jobs: List<Job>,
  pub readonly causes: List<Cause>,
  // Each calendar day that those windows touch has enough rest in total, so a timesheet would pass.
  pub readonly is_missed_by_daily_totals: Bool,
}
  claim @breaches.size >= 1 and every breach in @breaches { breach.worst.rest >= 0 }
  // An incident with no kind of day would drop out of the page, even with no filter chosen.
  claim @day_kinds.size >= 1

pub fn Incident.id(self) -> Text { "{@person}-{@span.from}" }

pub fn Incident.deepest_breach(self, limits: Limits) -> Breach {
  claim never panics
  claim @breaches.has(result)
  claim every breach in @breaches { breach.depth(limits) <= result.depth(limits) }

  @breaches.max_by(breach => breach.depth(limits)) else panic("an incident breaks some limit")
}

pub fn Incident.cause(self, event: Event) -> Cause? {
  @causes.first_where(cause => cause.event == event)
}

// One of the person's incidents is going on at `minute`.
pub spec fn is_listed(incidents: [Incident], person: Int, minute: Int) -> Bool {
  incidents.any(incident => incident.person == person and is_in(incident.span, minute))
}

// No two of one person's incidents overlap or even touch, so none is repeated or split in two.
pub spec fn are_apart(incidents: [Incident]) -> Bool {
  every later in 0..incidents.size {
    every earlier in 0..later { is_apart(incidents[earlier], incidents[later]) }
  }
}

spec fn is_apart(one: Incident, other: Incident) -> Bool {
  one.person != other.person or one.span.to < other.span.from or other.span.to < one.span.from
}

pub spec fn is_short_on(calendar: Calendar, person: Person, limits: Limits, minute: Int) -> Bool {
  opaque
  is_short(work_of(person, calendar), limits, calendar.end(), minute)
}

spec fn is_about(incident: Incident, person: Person, calendar: Calendar, limits: Limits) -> Bool {
  incident.person == person.id
    and incident.role == person.role
    and incident.span.from < incident.span.to
    and has_right_breaches(
      incident.breaches,
      incident.span,
      work_of(person, calendar),
      limits,
      calendar.end(),
    )
    and every cause in incident.causes { is_fair(cause, incident.span, person, calendar, limits) }
}

// No event is charged with time outside the incident. A port call or a drill is charged with just
// the minutes at which the person wouldn't have been short without its duties.
spec fn is_fair(
  cause: Cause,
  span: Span,
  person: Person,
  calendar: Calendar,
  limits: Limits,
) -> Bool {
  every minute: Int {
    if cause.event is :clock_change(_) {
      is_in(span, minute) or not covers(cause.spared.spans, minute)
    } else {
      covers(cause.spared.spans, minute)
        == (is_in(span, minute)
          and not is_short_without(cause.event, person, calendar, limits, minute))
    }
  }
}

// Each cause has the part that's in `span` of one of the person's causes over the whole voyage.
spec fn are_cut_from(causes: [Cause], all_causes: [Cause], span: Span) -> Bool {
  every cause in causes {
    any whole in all_causes {
      whole.event == cause.event and every minute: Int {
        covers(cause.spared.spans, minute)
          == (covers(whole.spared.spans, minute) and is_in(span, minute))
      }
    }
  }
}

// Returns every incident, in the order that they began. Finding causes is the slow part, so a
// caller that only needs some can name them as `suspects`.
pub fn find(voyage: Voyage, limits: Limits, suspects: [Event]? = none) -> List<Incident> {
  spec calendar = voyage.itinerary.calendar
  claim every person in voyage.crew {
    every minute: Int {
      is_listed(result, person.id, minute) == is_short_on(calendar, person, limits, minute)
    }
  }

  claim are_apart(result)
  claim every incident in result {
    0 <= incident.person < voyage.crew.size
      and is_about(incident, voyage.crew[incident.person], calendar, limits)
  }

  claim every index in 1..result.size { result[index - 1].span.from <= result[index].span.from }

  var found = List<Incident>()
  for at, person in voyage.crew {
    invariant every incident in found {
      0 <= incident.person < at
        and is_about(incident, voyage.crew[incident.person], calendar, limits)
    }

    // The next person's incidents are apart from these, since they're someone else's.
    invariant are_apart(found)

    // Adding one person's incidents leaves everyone else's as they were.
    invariant every done in 0..at {
      every minute: Int {
        is_listed(found, done, minute) == is_short_on(calendar, voyage.crew[done], limits, minute)
      }
    }

    found.append(incidents_of(person, voyage.itinerary, limits, suspects))
  }

  found.sorted_by(incident => incident.span.from)
}

fn incidents_of(
  person: Person,
  itinerary: Itinerary,
  limits: Limits,
  suspects: [Event]?,
) -> List<Incident> {
  claim every minute: Int {
    is_listed(result, person.id, minute) == is_short_on(itinerary.calendar, person, limits, minute)
  }

  claim are_apart(result)
  claim every incident in result { is_about(incident, person, itinerary.calendar, limits) }

  calendar = itinerary.calendar
  duties = person.spans(calendar)
  found = shortfalls.find(duties, limits, calendar.end())
  if found.is_empty() { return [] }

  work = merge(duties)
  all_windows = found.flat_map(shortfall => shortfall.windows())
  short = merge(found.map(shortfall => shortfall.span))
  all_causes =
    what_if.find_causes(person, short, all_windows, itinerary, limits, suspects: suspects)
  found.map(shortfall => incident_for(shortfall, person, work, all_causes, itinerary, limits))
}

fn incident_for(
  shortfall: Shortfall,
  person: Person,
  work: Stretches,
  all_causes: [Cause],
  itinerary: Itinerary,
  limits: Limits,
) -> Incident {
  claim result.person == person.id and result.role == person.role
  claim result.span == shortfall.span and identical(result.breaches, shortfall.breaches)
  claim are_cut_from(result.causes, all_causes, shortfall.span)

  calendar = itinerary.calendar
  windows = merge(shortfall.windows())
  causes = causes_in(shortfall.span, all_causes)
  Incident {
    person: person.id,
    role: person.role,
    span: shortfall.span,
    breaches: shortfall.breaches,
    day_kinds: day_kinds_of(shortfall.span, causes, itinerary),
    jobs: jobs_in(windows, person, calendar),
    causes,
    is_missed_by_daily_totals: calendar.days.all(day => {
      not windows.overlaps(day.span) or rest_in(work, day.span) >= limits.daily
    }),
  }
}

// A late night in port is often paid for the next morning. So an incident counts for the day on
// which it began, and also for the day of any port call that caused some of it.
fn day_kinds_of(span: Span, causes: [Cause], itinerary: Itinerary) -> List<DayKind> {
  claim result.size >= 1

  port_days = causes.filter(cause => cause.event is :port_call(_)).map(cause => cause.event.day())
  days = port_days + [itinerary.calendar.day_at(span.from)]
  DayKind.all.filter(kind => days.any(day => itinerary.plans[day].kind == kind))
}

fn jobs_in(windows: Stretches, person: Person, calendar: Calendar) -> List<Job> {
  worked = person.duties.filter(duty => windows.overlaps(duty.span(calendar)))
  Job.all.filter(job => worked.any(duty => duty.job == job))
}

fn causes_in(span: Span, all_causes: [Cause]) -> List<Cause> {
  claim are_cut_from(result, all_causes, span)

  all_causes
    .map(whole => Cause { event: whole.event, spared: merge(whole.spared.parts_in(span)) })
    .filter(cause => not cause.spared.spans.is_empty())
    .sorted_by(cause => -cause.minutes())
}
