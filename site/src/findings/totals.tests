import ../ship/sample { sample_voyage }

test "the totals count a person once, however many incidents they have" {
  found = incidents.find(sample_voyage(), Limits {})
  expect totals_of(found)
    == Totals { incidents: 3, people: 3, minutes: 1139 + 899 + 1021, fine_by_calendar: 2 }
  expect totals_of(found + found).people == 3
}

test "the worst that daily totals miss is Ana's two hours, and not Ben's one" {
  found = incidents.find(sample_voyage(), Limits {})
  expect worst_missed(found, Limits {})?.person == 0
  expect worst_missed(found.filter(incident => incident.person == 2), Limits {}) is none
}
