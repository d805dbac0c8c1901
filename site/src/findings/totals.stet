// Adds up incidents, for the figures.
import ../rules/limits { Limits }
import ../ship/voyage { Voyage }
import ./incidents { Incident }
import ./selection { Selection }

pub data Totals { incidents: Int, people: Int, minutes: Int, missed_by_daily_totals: Int }

pub fn totals_of(incidents: [Incident]) -> Totals {
  Totals {
    incidents: incidents.size,
    people: Set.of(incidents.map(incident => incident.person)).size,
    minutes: incidents.sum(incident => incident.span.length()),
    missed_by_daily_totals: incidents.count(incident => incident.is_missed_by_daily_totals),
  }
}

// Returns the figures for a voyage that isn't drawn. The only causes that bear on them are the
// chosen kind of day's port calls, and leaving out the rest keeps a moving limit smooth.
pub fn totals_for(voyage: Voyage, chosen: Selection, limits: Limits) -> Totals {
  suspects = voyage.itinerary.events().filter(
    event => event is :port_call(day) and chosen.day_kind == voyage.itinerary.plans[day].kind
  )

  totals_of(chosen.pick(incidents.find(voyage, limits, suspects: suspects)))
}

// Of the incidents that daily totals miss, returns the one that fell furthest under a limit.
pub fn worst_missed(incidents: [Incident], limits: Limits) -> Incident? {
  incidents
    .filter(incident => incident.is_missed_by_daily_totals)
    .max_by(incident => incident.deepest_breach(limits).depth(limits))
}
