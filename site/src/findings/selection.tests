import ../ship/itinerary { DayPlan }
import ../ship/sample { sample_voyage }
import ./incidents { sample_incidents }

fn people_picked(selection: Selection) -> List<Int> {
  selection.pick(sample_incidents()).map(incident => incident.person)
}

test "a department has its roles, and a kind of day narrows it further" {
  expect people_picked(Selection {}) == [2, 0, 1]
  expect people_picked(Selection { group: :department(:dining) }) == [2, 0]
  expect people_picked(Selection { group: :role(:waiter) }) == [0]
  expect people_picked(Selection { day_kind: :late }) == [2, 0]
  expect people_picked(Selection { group: :department(:dining), day_kind: :tender }) == [0]
  expect people_picked(Selection { group: :department(:dining), day_kind: :sea }) == []
}

test "each role in a group is in just one of its subgroups" (group: Group, role: Role) {
  expect group.subgroups().count(subgroup => subgroup.has(role))
    == if group.has(role) { 1 } else { 0 }
}

fn days_after(day_kind: DayKind?, kinds: [DayKind]) -> List<Int> {
  sample = sample_voyage().itinerary
  plans = kinds.map(kind => DayPlan { ..sample.plans[0], kind })
  Selection { day_kind }.days_after(Itinerary { ..sample, plans })
}

test "a day after follows the chosen kind of port day, and is of another kind" {
  kinds: List<DayKind> = [:docked, :docked, :sea, :docked, :late]
  expect days_after(:docked, kinds) == [2, 4]
  expect days_after(:late, kinds) == [] and days_after(:tender, kinds) == []
  expect days_after(:sea, kinds) == [] and days_after(none, kinds) == []
}
