// Which part of the crew and of the voyage is being looked at. A selection only picks among
// incidents that have already been found, so it can't change anyone's rest.
import ../ship/crew { Department, Role }
import ../ship/itinerary { Itinerary }
import ../ship/routes { DayKind }
import ./incidents { Incident, are_apart }

pub type Group = everyone | department(Department) | role(Role)

pub fn Group.has(self, role: Role) -> Bool {
  match self {
    :everyone => true
    :department(department) => role.department == department
    :role(only) => role == only
  }
}

pub fn Group.title(self) -> Str {
  match self {
    :everyone => "All crew"
    :department(department) => department.title
    :role(role) => role.title
  }
}

pub fn Group.parent(self) -> Group {
  if self is :role(role) { :department(role.department) } else { :everyone }
}

// Returns the groups that this one divides into. A role doesn't divide, so it returns itself.
pub fn Group.subgroups(self) -> List<Group> {
  claim every role: Role { result.any(group => group.has(role)) == @has(role) }

  if self == :everyone {
    return Department.all.map(department => Group.department(department))
  }

  Role.all.filter(role => @has(role)).map(role => Group.role(role))
}

pub data Selection { group: Group = :everyone, day_kind: DayKind? = none }

pub fn Selection.has_day(self, kind: DayKind) -> Bool { @day_kind is none or @day_kind == kind }

pub spec fn is_chosen(selection: Selection, incident: Incident) -> Bool {
  selection.group.has(incident.role) and match selection.day_kind {
    some(kind) => incident.day_kinds.has(kind)
    none => true
  }
}

pub fn Selection.pick(self, incidents: [Incident]) -> List<Incident> {
  claim identical(result, incidents.filter(incident => is_chosen(self, incident)))
  claim if are_apart(incidents) { are_apart(result) }

  incidents.filter(
    incident => @group.has(incident.role) and incident.day_kinds.any(kind => @has_day(kind))
  )
}

// Returns the indexes of the chosen days.
pub fn Selection.days_of(self, itinerary: Itinerary) -> List<Int> {
  List
    .filled_by(itinerary.plans.size, day => day)
    .filter(day => @has_day(itinerary.plans[day].kind))
}

// Returns the indexes of the days that follow the chosen kind of port day, and aren't of that kind.
pub fn Selection.days_after(self, itinerary: Itinerary) -> List<Int> {
  spec stops = itinerary.plans
  claim every day: Int {
    result.has(day)
      == (1 <= day < stops.size
        and @day_kind == stops[day - 1].kind
        and stops[day - 1].kind != :sea
        and stops[day].kind != stops[day - 1].kind)
  }

  kind = @day_kind else return []
  if kind == :sea { return [] }
  plans = itinerary.plans
  var days = List<Int>()
  for day in 1..plans.size {
    if plans[day - 1].kind == kind and plans[day].kind != kind { days.push(day) }
  }

  days
}
