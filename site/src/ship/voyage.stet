// Invents a voyage and its crew's rosters. The same number always gives the same voyage.
import random { Rng }
import ../rules/calendar { RosterTime }
import ../rules/limits { full_day }
import ./crew { Duty, Job, Person, Role }
import ./itinerary { Drill, DrillKind, Event, Itinerary }
import ./routes { routes }
import ./schedules { Call, Shift }

// This is the chance that someone in the right role is picked for a piece of extra work.
const call_chance = 0.5

const given_names: List<Text> = [
  "Amara", "Andrés", "Anika", "Arjun", "Bayu", "Carmen", "Dario", "Dewi", "Elena", "Emeka", "Farah",
  "Goran", "Hana", "Imelda", "Ines", "Jomar", "Kavya", "Lucia", "Luis", "Marisol", "Mateo", "Nadia",
  "Nikos", "Oksana", "Paolo", "Priya", "Rafael", "Sanjay", "Thandi", "Wayan", "Yusuf",
]

const family_names: List<Text> = [
  "Alvarez", "Bautista", "Costa", "Cruz", "Dlamini", "Fernandes", "Haddad", "Horvat", "Kovač",
  "Lim", "Mendoza", "Moreau", "Nair", "Novak", "Okafor", "Pereira", "Popescu", "Putra", "Reyes",
  "Rossi", "Santos", "Sharma", "Silva", "Tan", "Torres", "Varga", "Wijaya", "Yilmaz", "Zuma",
]

pub type Voyage { pub readonly itinerary: Itinerary, pub readonly crew: List<Person> }
  claim every position, person in @crew { person.id == position }

pub fn Voyage.set_duties(edit self, id: Int, take duties: List<Duty>) { @crew[id].duties = duties }

// This only changes the itinerary. Moving everyone's duties to match is up to the caller.
pub fn Voyage.set_drill(edit self, day: Int, drill: Drill) { @itinerary.plans[day].drill = drill }

pub type VoyageNumber = Int where 1 <= it

pub fn invent(number: VoyageNumber) -> Voyage {
  var rng = random.new(number)
  plan = itinerary.invent(routes[(number - 1) % routes.size], edit rng)
  extras = extra_work(plan, edit rng)
  var crew = List<Person>()
  for role in Role.all {
    for seat in 0..role.headcount {
      var duties = routine_duties(role, seat, plan.plans.size, edit rng)
      duties.append(extra_duties(role, extras, edit rng))
      duties.sort_by(duty => duty.from.minute)
      crew.push(Person { id: crew.size, name: unused_name(crew, edit rng), role, duties })
    }
  }

  Voyage { itinerary: plan, crew }
}

fn unused_name(crew: [Person], edit rng: Rng) -> Text {
  loop {
    name = "{given_names[rng.below(given_names.size)]} {family_names[rng.below(family_names.size)]}"
    if crew.all(person => person.name != name) { return name }
  }
}

fn on_day(day: Int, shift: Shift, cause: Event? = none) -> Duty {
  midnight = RosterTime { minute: day * full_day }
  Duty { job: shift.job, from: midnight.plus(shift.from), to: midnight.plus(shift.to), cause }
}

// A watch is relieved on time, but any other shift may run over by up to half an hour.
fn routine_duties(role: Role, seat: Int, day_count: Int, edit rng: Rng) -> List<Duty> {
  var duties = List<Duty>()

  // A night shift from the day before runs on into the voyage's first morning.
  for day in -1..day_count {
    for shift in schedules.routine(role, seat) {
      overrun = if shift.job.kind == :watch { 0 } else { 5 * max(0, rng.between(-4, 6)) }
      duty = on_day(day, Shift { ..shift, to: shift.to + overrun })
      if duty.to.minute > 0 { duties.push(duty) }
    }
  }

  duties
}

// A duty beyond the routine, which each person in one of these roles has this chance of getting.
data Extra { duty: Duty, roles: List<Role>, chance: F64 }

fn extra_work(plan: Itinerary, edit rng: Rng) -> List<Extra> {
  var extras = List<Extra>()
  for day, today in plan.plans {
    for call in schedules.port_calls(today) { extras.push(called(day, call, :port_call(day))) }
    for surprise in schedules.surprises {
      if rng.chance(surprise.chance) { extras.push(called(day, surprise.call, none)) }
    }

    if today.drill is some(drill) {
      shift = Shift {
        job: job_for(drill.kind),
        from: drill.starts,
        to: drill.starts + drill.kind.minutes,
      }

      extras.push(Extra {
        duty: on_day(day, shift, cause: :drill(day)),
        roles: Role.all,
        chance: 1.0,
      })
    }
  }

  extras
}

fn called(day: Int, call: Call, cause: Event?) -> Extra {
  Extra { duty: on_day(day, call.shift, cause: cause), roles: call.roles, chance: call_chance }
}

table job_for(kind: DrillKind) -> Job {
  :fire     => :fire_drill
  :lifeboat => :lifeboat_drill
}

fn extra_duties(role: Role, extras: [Extra], edit rng: Rng) -> List<Duty> {
  extras
    .filter(extra => extra.roles.has(role) and rng.chance(extra.chance))
    .map(extra => extra.duty)
}
