// The time that a crew spends short. Balances, savings and losses are all differences in it.
import ../rules/calendar { Calendar }
import ../rules/limits { Limits }
import ../rules/shortfalls { RestCurves, count_short }
import ../ship/crew { Person, Role, work_of }
import ./selection { Group }

// One person's rest. Measuring it is slow, and no limit bears on it, so it's kept as limits move.
pub data Measured { role: Role, rest: RestCurves }

pub spec fn is_measure_of(measured: [Measured], crew: [Person], calendar: Calendar) -> Bool {
  measured.size == crew.size and every index, person in crew {
    measured[index].role == person.role
      and identical(measured[index].rest.duties, work_of(person, calendar))
      and measured[index].rest.end == calendar.end()
  }
}

pub fn measure(crew: [Person], calendar: Calendar) -> List<Measured> {
  claim is_measure_of(result, crew, calendar)

  crew.map(person => Measured { role: person.role, rest: person.rest(calendar) })
}

pub fn time_short(crew: [Measured], group: Group, limits: Limits) -> Int {
  claim result == measured_short(crew, group, limits)

  crew.sum(one => if group.has(one.role) { one.rest.time_short(limits) } else { 0 })
}

pub spec fn measured_short(crew: [Measured], group: Group, limits: Limits) -> Int {
  crew.sum(one => if group.has(one.role) {
    count_short(one.rest.duties, limits, one.rest.end)
  } else {
    0
  })
}

// These are the real minutes that a group's people spend short, on a voyage with this calendar.
pub spec fn really_short(crew: [Person], calendar: Calendar, group: Group, limits: Limits) -> Int {
  crew.sum(person => if group.has(person.role) {
    count_short(work_of(person, calendar), limits, calendar.end())
  } else {
    0
  })
}

pub proof fn measuring_loses_nothing(
  measured: [Measured],
  crew: [Person],
  calendar: Calendar,
  group: Group,
  limits: Limits,
) {
  require is_measure_of(measured, crew, calendar)
  claim measured_short(measured, group, limits) == really_short(crew, calendar, group, limits)

  if not crew.is_empty() {
    last = crew.size - 1
    measuring_loses_nothing(measured[..last], crew[..last], calendar, group, limits)
  }
}
