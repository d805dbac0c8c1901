part of balance

proof fn everyone_is_in_one_department(crew: [Person], calendar: Calendar, limits: Limits) {
  claim really_short(crew, calendar, :everyone, limits) == Department.all.sum(
    department => really_short(crew, calendar, :department(department), limits)
  )

  if not crew.is_empty() {
    everyone_is_in_one_department(crew[..crew.size - 1], calendar, limits)
  }
}
