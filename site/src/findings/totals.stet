// Adds up incidents, for the figures.
import ../rules/limits { Limits }
import ./incidents { Incident }

pub data Totals { incidents: Int, people: Int, minutes: Int, fine_by_calendar: Int }

pub fn totals_of(incidents: [Incident]) -> Totals {
  Totals {
    incidents: incidents.size,
    people: Set.of(incidents.map(incident => incident.person)).size,
    minutes: incidents.sum(incident => incident.span.length()),
    fine_by_calendar: incidents.count(incident => incident.is_fine_by_calendar),
  }
}

// Of the incidents that daily totals miss, returns the one that fell furthest under a limit.
pub fn worst_missed(incidents: [Incident], limits: Limits) -> Incident? {
  incidents
    .filter(incident => incident.is_fine_by_calendar)
    .max_by(incident => incident.deepest_breach(limits).depth(limits))
}
