import ../rules/spans { spans_of }
import ../ship/sample { sample_voyage }

test "the totals count a person once, however many incidents they have" {
  found = incidents.find(sample_voyage(), Limits {})
  expect totals_of(found)
    == Totals { incidents: 3, people: 3, minutes: 1139 + 899 + 1021, fine_by_calendar: 2 }
  expect totals_of(found + found).people == 3
}

test "one shortfall that ends as another begins isn't two at once" {
  spans = spans_of([(20, 40), (0, 20), (30, 35)])
  steps = headcount(spans).map(step => (step.minute, step.count))
  expect steps == [(0, 1), (20, 1), (30, 2), (35, 1), (40, 0)]
  expect peak(spans) == 2 and peak([]) == 0
}

test "the worst that daily totals miss is Ana's two hours, and not Ben's one" {
  found = incidents.find(sample_voyage(), Limits {})
  expect worst_missed(found, Limits {})?.person == 0
  expect worst_missed(found.filter(incident => incident.person == 2), Limits {}) is none
}
