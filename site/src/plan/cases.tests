// Changes to the first voyage, by people's names and the ship's clocks. Days count from 1.
import ../rules/calendar { rostered }
import ../ship/crew { Job, Person }
import ../ship/voyage
import ./changes { Change, DrillMove, DutyName, Handover }
import ./parts { Part }

pub fn named(name: Str) -> Person {
  voyage.invent(1).crew.first_where(person => person.name == name) else panic("nobody is {name}")
}

// Reads a time as it's written on a roster, so 630 is 06:30, and 2530 is 01:30 the next day.
fn minutes_of(time: Int) -> Int { time / 100 * 60 + time % 100 }

pub fn drill_at(day: Int, time: Int) -> Change {
  :drill_move(DrillMove { day: day - 1, starts: minutes_of(time) })
}

// `times` are those of the whole duty or piece that the giver has.
pub fn handing(
  giver: Str,
  job: Job,
  day: Int,
  times: (Int, Int),
  taker: Str,
  part: Part? = none,
) -> Change {
  (midnight, (from, to)) = (rostered((day - 1) * 1440), times)
  duty = DutyName { job, from: midnight.plus(minutes_of(from)), to: midnight.plus(minutes_of(to)) }
  :handover(Handover { giver: named(giver).id, taker: named(taker).id, duty, part })
}

pub fn marisols_hour() -> Change {
  handing("Marisol Torres", :luggage, 1, (2230, 2530), "Dario Yilmaz", part: :last_hour)
}

// The third change is only allowed after the second, which frees Oksana Haddad for that night.
pub fn luggage_plan() -> List<Change> {
  [
    drill_at(18, 800),
    handing("Oksana Haddad", :luggage, 8, (2230, 2530), "Dario Moreau"),
    handing("Ines Alvarez", :luggage, 8, (2230, 2530), "Oksana Haddad"),
  ]
}

// This is how the page lists that plan.
pub const luggage_words: List<Text> = [
  "Fire drill, Day 18, moved from 14:30 to 08:00",
  "Luggage night, Day 8, 22:30 to 01:30, from Oksana Haddad to Dario Moreau",
  "Luggage night, Day 8, 22:30 to 01:30, from Ines Alvarez to Oksana Haddad",
]

// A plan for voyage 12 that a browser may still hold. It's what is suggested with the weekly limit
// at 88 h, and then a patrol that runs four hours over the voyage's end, which isn't allowed.
pub fn plan_past_the_end() -> List<Change> {
  saved: List<(Int, Int, Job, Int, Int)> = [
    (7, 3, :mooring, 11850, 11940),
    (35, 34, :lunch, 6420, 6660),
    (33, 36, :lunch, 12180, 12420),
    (12, 13, :engine_watch, 21600, 21840),
    (0, 1, :bridge_watch, 23760, 24000),
    (44, 42, :luggage, 1350, 1530),
    (45, 43, :luggage, 1350, 1530),
    (33, 34, :lunch, 23700, 23940),
    (35, 33, :early_breakfast, 24900, 25050),
    (8, 10, :disturbance, 14460, 14535),
    (55, 53, :tours, 14820, 14970),
    (6, 4, :mooring, 11850, 11940),
    (59, 58, :deck_party, 25740, 25980),
    (2, 1, :inspections, 19440, 19530),
    (12, 13, :engine_watch, 23040, 23280),
    (0, 2, :inspections, 18240, 18330),
    (54, 52, :tours, 13440, 13590),
    (11, 8, :patrol, 30180, 30480),
  ]

  saved.map(((giver, taker, job, from, to)) => {
    duty = DutyName { job, from: rostered(from), to: rostered(to) }
    Change.handover(Handover { giver, taker, duty })
  })
}
