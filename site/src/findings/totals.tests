import ../ship/routes { DayKind }
import ../ship/voyage
import ./incidents { sample_incidents }
import ./selection { Group }

test "the totals count a person once, however many incidents they have" {
  found = sample_incidents()
  expect totals_of(found)
    == Totals { incidents: 3, people: 3, minutes: 1139 + 899 + 1021, missed_by_daily_totals: 2 }
  expect totals_of(found + found).people == 3
}

test "the worst that daily totals miss is Ana's two hours, and not Ben's one" {
  found = sample_incidents()
  expect worst_missed(found, Limits {})?.person == 0
  expect worst_missed(found.filter(incident => incident.person == 2), Limits {}) is none
}

test "the quick totals are those of the whole check, under every filter" {
  set_time_limit(120s)
  cruise = voyage.invent(each(1, 2, 3))
  limits = each(Limits {}, Limits { daily: 690, weekly: 5280 })
  found = incidents.find(cruise, limits)
  for day_kind in DayKind.all.map(kind => some(kind)) + [none] {
    for group in [Group.everyone, Group.department(:galley)] {
      chosen = Selection { group, day_kind }
      expect totals_for(cruise, chosen, limits) == totals_of(chosen.pick(found))
    }
  }
}
