import ../model { broken_limits, expected_charges, expected_incidents, roster_times, work_minutes }
import ../ship/sample { random_voyage, sample_voyage }

pub fn sample_incidents() -> List<Incident> { find(sample_voyage(), Limits {}) }

fn incident_of(person: Int) -> Incident {
  sample_incidents().first_where(incident => incident.person == person) else panic("they have none")
}

fn costs(incident: Incident) -> List<(Event, Int)> {
  incident.causes.map(cause => (cause.event, cause.minutes()))
}

test "each incident is listed once, in the order that they began" {
  calendar = sample_voyage().itinerary.calendar
  listed = sample_incidents().map(incident => {
    (
      incident.person,
      calendar.moment_text(incident.span.from),
      calendar.moment_text(incident.span.to),
    )
  })

  expect listed == [
    (2, "Day 2, 22:00", "Day 3, 16:59"),
    (0, "Day 3, 08:00", "Day 3, 22:59"),
    (1, "Day 4, 05:59", "Day 4, 23:00"),
  ]
}

test "an incident counts for the day on which it began, and for the port calls behind it" {
  expect sample_incidents().map(incident => incident.day_kinds)
    == [[:late], [:tender, :late], [:sea]]
}

test "daily totals miss a late night and an early morning, but catch one long day" {
  expect incident_of(0).is_missed_by_daily_totals
  expect not incident_of(2).is_missed_by_daily_totals
}

test "a job that's worked twice in the short windows appears once" {
  expect incident_of(0).jobs == [:dinner, :early_breakfast, :deck_party, :fire_drill]
  expect incident_of(2).jobs == [:bar, :deep_clean]
}

test "each event is charged with the minutes that wouldn't have been short without it" {
  // Without either port Ana never passes 14 hours. Without the drill she recovers an hour sooner.
  expect costs(incident_of(0)) == [(:port_call(1), 899), (:port_call(2), 899), (:drill(2), 60)]
  expect costs(incident_of(1)) == [(:clock_change(3), 1021)]
  expect costs(incident_of(2)) == []
}

test "an incident's duties, kinds of day and daily totals are the model's, on any voyage" (
  seed: u32,
) {
  (cruise, limits) = random_voyage(seed)
  (found, expected) = (find(cruise, limits), expected_incidents(cruise, limits))
  expect found.map(it => (it.span.from, it.span.to, it.is_missed_by_daily_totals))
    == expected.map(it => (it.from, it.to, it.is_missed_by_daily_totals))

  ports = cruise.itinerary.events().filter(event => event is :port_call(_))
  (charges, times) = (expected_charges(ports, expected, cruise, limits), roster_times(cruise))
  for index, one in expected {
    seen = times[one.seen_from..one.to]
    worked =
      one.person.duties.filter(duty => seen.any(time => duty.from.minute <= time < duty.to.minute))
    expect found[index].jobs == Job.all.filter(job => worked.any(duty => duty.job == job))

    days = charges.filter(charge => charge.one == one).map(charge => charge.event.day()) + [one.day]
    kinds = days.map(day => cruise.itinerary.plans[day].kind)
    expect found[index].day_kinds == DayKind.all.filter(kind => kinds.has(kind))
  }
}

test "a breach's windows run from the first that broke its limit to the last" (seed: u32) {
  (cruise, limits) = random_voyage(seed)
  broken = broken_limits(work_minutes(cruise.crew[0].duties, roster_times(cruise)), limits)
  for incident in find(cruise, limits) {
    for breach in incident.breaches {
      (width, flags) = match breach.rule {
        :daily => (1440, broken.map(it => it.0))
        :weekly => (10_080, broken.map(it => it.1))
        :unbroken => (1440, broken.map(it => it.2))
      }

      from = incident.span.from
      ends =
        List.filled_by(incident.span.length(), at => from + at + 1).filter(end => flags[end - 1])
      expect breach.windows == Span { from: ends[0] - width, to: ends[ends.size - 1] }
    }
  }
}
