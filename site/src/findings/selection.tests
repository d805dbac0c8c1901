import ../rules/limits { Limits }
import ../ship/sample { sample_voyage }

fn people_picked(selection: Selection) -> List<Int> {
  selection.pick(incidents.find(sample_voyage(), Limits {})).map(incident => incident.person)
}

test "a department has its roles, and a kind of day narrows it further" {
  expect people_picked(Selection {}) == [2, 0, 1]
  expect people_picked(Selection { group: :department(:dining) }) == [2, 0]
  expect people_picked(Selection { group: :role(:waiter) }) == [0]
  expect people_picked(Selection { day_kind: :late }) == [2, 0]
  expect people_picked(Selection { group: :department(:dining), day_kind: :tender }) == [0]
  expect people_picked(Selection { group: :department(:dining), day_kind: :sea }) == []
}

test "each role in a group is in just one of its parts" (group: Group, role: Role) {
  expect group.parts().count(part => part.has(role)) == if group.has(role) { 1 } else { 0 }
}
