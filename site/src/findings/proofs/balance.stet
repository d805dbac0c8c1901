part of balance

pub proof fn measuring_loses_nothing(
  measured: [Measured],
  crew: [Person],
  calendar: Calendar,
  group: Group,
  limits: Limits,
) {
  require is_measure_of(measured, crew, calendar)
  claim measured_short(measured, group, limits) == really_short(crew, calendar, group, limits)

  if not crew.is_empty() {
    last = crew.size - 1
    measuring_loses_nothing(measured[..last], crew[..last], calendar, group, limits)
  }
}

proof fn everyone_is_in_one_department(crew: [Person], calendar: Calendar, limits: Limits) {
  claim really_short(crew, calendar, :everyone, limits) == Department.all.sum(
    department => really_short(crew, calendar, :department(department), limits)
  )

  if not crew.is_empty() {
    everyone_is_in_one_department(crew[..crew.size - 1], calendar, limits)
  }
}
