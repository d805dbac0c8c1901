// Adds up incidents, for the figures and the timeline.
import ../rules/limits { Limits }
import ../rules/spans { Span }
import ./incidents { Incident }

pub data Totals { incidents: Int, people: Int, minutes: Int, fine_by_calendar: Int }

pub fn totals_of(incidents: [Incident]) -> Totals {
  Totals {
    incidents: incidents.size,
    people: Set.of(incidents.map(incident => incident.person)).size,
    minutes: incidents.sum(incident => incident.span.length()),
    fine_by_calendar: incidents.count(incident => incident.is_fine_by_calendar),
  }
}

// Of the incidents that look fine by calendar day, returns the one that fell furthest under a
// limit.
pub fn worst_missed(incidents: [Incident], limits: Limits) -> Incident? {
  incidents
    .filter(incident => incident.is_fine_by_calendar)
    .max_by(incident => incident.deepest_breach(limits).depth(limits))
}

// From `minute` until the next step, this many people are short of rest.
pub data Step { minute: Int, count: Int }

// One person's incidents never overlap, so counting incidents at a minute counts people.
pub fn headcount(spans: [Span]) -> List<Step> {
  edges = Set.of(spans.flat_map(span => [span.from, span.to]))
  var steps = List<Step>()
  for minute in edges {
    steps.push(Step { minute, count: spans.count(span => span.has(minute)) })
  }

  steps.sorted_by(step => step.minute)
}

pub fn peak(spans: [Span]) -> Int { headcount(spans).map(step => step.count).max() else 0 }
