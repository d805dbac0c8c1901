// Ranks the events and the duties that lie behind some incidents.
import ../rules/limits { full_day }
import ../rules/spans { Span }
import ../ship/crew { DutyKind, Job, Person }
import ../ship/itinerary { Event }
import ./incidents { Incident }

pub data EventCost { key event: Event, minutes: Int, incidents: Int }

pub fn cost_of(event: Event, incidents: [Incident]) -> EventCost {
  causes = incidents.filter_map(incident => incident.cause(event))
  EventCost { event, minutes: causes.sum(cause => cause.minutes()), incidents: causes.size }
}

// Returns the events that cost anything, with the costliest first.
pub fn rank_events(events: [Event], incidents: [Incident]) -> List<EventCost> {
  claim every index in 1..result.size { result[index - 1].minutes >= result[index].minutes }

  events
    .map(event => cost_of(event, incidents))
    .filter(cost => cost.minutes > 0)
    .sorted_by(cost => -cost.minutes)
}

// A job recurs if it's begun on more than one day of the voyage.
pub fn recurring_jobs(crew: [Person]) -> List<Job> {
  var days = Map<Job, Set<Int>>()
  for person in crew {
    for duty in person.duties {
      _ = days.get_or_insert(duty.job, Set<Int>()).add(duty.from.minute.floor_div(full_day))
    }
  }

  Job.all.filter(job => (days.get(job)?.size else 0) > 1)
}

pub data JobCount { key job: Job, incidents: Int }

spec fn appearances(job: Job, incidents: [Incident]) -> Int {
  incidents.count(incident => incident.jobs.has(job))
}

// Ranks `jobs` by how many incidents each appears in. Hiding a kind of duty takes its rows out of
// the list, and leaves every other count as it was.
pub fn rank_jobs(jobs: [Job], incidents: [Incident], hidden: [DutyKind]) -> List<JobCount> {
  claim every row in result { row.incidents == appearances(row.job, incidents) }
  claim every job: Job {
    result.any(row => row.job == job)
      == (jobs.has(job) and not hidden.has(job.kind) and appearances(job, incidents) > 0)
  }

  claim every index in 1..result.size { result[index - 1].incidents >= result[index].incidents }

  var rows = List<JobCount>()
  for job in jobs {
    count = incidents.count(incident => incident.jobs.has(job))
    if count > 0 and not hidden.has(job.kind) { rows.push(JobCount { job, incidents: count }) }
  }

  rows.sort_by(row => -row.incidents)
  rows
}

// An event or a job whose share of the shortfalls is picked out on the timeline.
pub type Spotlight = event(Event) | job(Job)

pub fn Spotlight.parts_of(self, incident: Incident) -> List<Span> {
  match self {
    :event(event) => incident.cause(event)?.spared.spans else []
    :job(job) => if incident.jobs.has(job) { [incident.span] } else { [] }
  }
}
