// Checks a whole crew, and notes what lay behind each incident.
import ../rules/calendar { Calendar }
import ../rules/limits { Limits }
import ../rules/rest { rest_in }
import ../rules/shortfalls { Breach, Shortfall }
import ../rules/spans { Span, Stretches, merge }
import ../ship/crew { Job, Person, Role }
import ../ship/itinerary { Event, Itinerary }
import ../ship/routes { DayKind }
import ../ship/voyage { Voyage }
import ./what_if

// `spared` has the parts of an incident that wouldn't have been short without this event.
pub data Cause { event: Event, spared: List<Span> }

pub fn Cause.minutes(self) -> Int { @spared.sum(span => span.length()) }

pub data Incident {
  person: Int,
  role: Role,
  span: Span,
  breaches: List<Breach>,
  day_kinds: List<DayKind>,
  // Each job that was worked in a window that fell short is here once.
  jobs: List<Job>,
  causes: List<Cause>,
  // This is true if each calendar day that those windows touch has enough rest in total.
  is_fine_by_calendar: Bool,
}

pub fn Incident.id(self) -> Text { "{@person}-{@span.from}" }

pub fn Incident.deepest_breach(self, limits: Limits) -> Breach {
  @breaches.max_by(breach => breach.depth(limits)) else panic("an incident breaks some limit")
}

pub fn Incident.cause(self, event: Event) -> Cause? {
  @causes.first_where(cause => cause.event == event)
}

// Returns every incident, in the order that they began.
pub fn find(voyage: Voyage, limits: Limits) -> List<Incident> {
  voyage.crew
    .flat_map(person => incidents_of(person, voyage.itinerary, limits))
    .sorted_by(incident => incident.span.from)
}

fn incidents_of(person: Person, itinerary: Itinerary, limits: Limits) -> List<Incident> {
  calendar = itinerary.calendar
  duties = person.spans(calendar)
  found = shortfalls.find(duties, limits, calendar.end())
  if found.is_empty() { return [] }

  work = merge(duties)
  all_windows = found.flat_map(shortfall => shortfall.windows())
  reliefs = what_if.reliefs(person, all_windows, itinerary, limits)
  found.map(shortfall => {
    windows = merge(shortfall.windows())
    causes = causes_of(shortfall.span, reliefs)
    Incident {
      person: person.id,
      role: person.role,
      span: shortfall.span,
      breaches: shortfall.breaches,
      day_kinds: day_kinds_of(shortfall.span, causes, itinerary),
      jobs: jobs_in(windows, person, calendar),
      causes,
      is_fine_by_calendar: calendar.days.all(day => {
        not windows.overlaps(day.span) or rest_in(work, day.span) >= limits.daily
      }),
    }
  })
}

// A late night in port is often paid for the next morning. So an incident counts for the day on
// which it began, and also for the day of any port call that caused some of it.
fn day_kinds_of(span: Span, causes: [Cause], itinerary: Itinerary) -> List<DayKind> {
  port_days = causes.filter(cause => cause.event is :port_call(_)).map(cause => cause.event.day())
  days = port_days + [itinerary.calendar.day_at(span.from)]
  DayKind.all.filter(kind => days.any(day => itinerary.plans[day].kind == kind))
}

fn jobs_in(windows: Stretches, person: Person, calendar: Calendar) -> List<Job> {
  worked = person.duties.filter(duty => windows.overlaps(duty.span(calendar)))
  Job.all.filter(job => worked.any(duty => duty.job == job))
}

fn causes_of(span: Span, reliefs: [what_if.Relief]) -> List<Cause> {
  reliefs
    .map(relief => Cause { event: relief.event, spared: relief.spared(span) })
    .filter(cause => not cause.spared.is_empty())
    .sorted_by(cause => -cause.minutes())
}
