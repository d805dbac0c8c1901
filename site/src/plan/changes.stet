// The changes that can be made to a voyage's rosters, and when each is allowed.
import json { Json }
import ../rules/calendar { Calendar }
import ../rules/limits { hour }
import ../rules/spans { is_in }
import ../ship/crew { Duty, Job, Person, Role }
import ../ship/itinerary { Itinerary }
import ../ship/voyage { Voyage }

// Says which of someone's duties is meant. Changes are saved, so they may come back with any
// numbers.
pub data DutyName { job: Job, from: Int, to: Int }

// `giver` and `taker` are people's ids.
pub data Handover { giver: Int, taker: Int, duty: DutyName }

// `day` is the index of the drill's day, and `starts` is in minutes past its midnight.
pub data DrillMove { day: Int, starts: Int }

pub type Change = handover(Handover) | drill_move(DrillMove)

pub Change is Json

pub const start_times: List<Int> = List.filled_by(21, step => 8 * hour + 30 * step)

pub fn name_of(duty: Duty) -> DutyName { DutyName { job: duty.job, from: duty.from, to: duty.to } }

// Returns where the duty is in the person's list.
pub fn DutyName.find_in(self, person: Person) -> Int? {
  person.duties.find_where(duty => name_of(duty) == self)
}

pub fn can_take(taker: Person, duty: Duty, giver: Person, calendar: Calendar) -> Bool {
  claim result == may_take(taker, duty, giver, calendar)

  if duty.job.kind == :drill or taker.id == giver.id or taker.role != giver.role { return false }
  span = duty.span(calendar)
  taker.duties.all(own => own.job.kind == :drill or not own.span(calendar).overlaps(span))
}

pub spec fn may_take(taker: Person, duty: Duty, giver: Person, calendar: Calendar) -> Bool {
  duty.job.kind != :drill
    and taker.id != giver.id
    and taker.role == giver.role
    and every own in taker.duties {
      own.job.kind == :drill or not any minute: Int {
        is_in(own.span(calendar), minute) and is_in(duty.span(calendar), minute)
      }
    }
}

pub fn Change.is_allowed(self, voyage: Voyage) -> Bool {
  claim if self is :handover(handover) {
    result
      == (voyage.crew.get(handover.giver) is some(giver)
        and voyage.crew.get(handover.taker) is some(taker)
        and handover.duty.find_in(giver) is some(at)
        and may_take(taker, giver.duties[at], giver, voyage.itinerary.calendar))
  }

  match self {
    :handover(handover) => {
      giver = voyage.crew.get(handover.giver) else return false
      taker = voyage.crew.get(handover.taker) else return false
      at = handover.duty.find_in(giver) else return false
      can_take(taker, giver.duties[at], giver, voyage.itinerary.calendar)
    }
    :drill_move(move) =>
      voyage.itinerary.drill_on(move.day) is not none and start_times.has(move.starts)
  }
}

// The same people are aboard, and each role has the same duties, each as many times. Everyone has
// as many drills, and attends each in full if they did before.
pub spec fn has_same_work(after: Voyage, before: Voyage) -> Bool {
  identical(after.itinerary.calendar, before.itinerary.calendar)
    and after.crew.size == before.crew.size
    and (every role: Role {
      every duty: Duty {
        duty.job.kind == :drill
          or times_worked(duty, role, after.crew) == times_worked(duty, role, before.crew)
      }
    })
    and every id, person in after.crew {
      person.role == before.crew[id].role
        and drill_count(person) == drill_count(before.crew[id])
        and every day: Int {
          times_attended(day, person, after.itinerary)
            == times_attended(day, before.crew[id], before.itinerary)
        }
    }
}

spec fn times_worked(duty: Duty, role: Role, crew: [Person]) -> Int {
  crew.sum(person => if person.role == role { person.duties.count(own => own == duty) } else { 0 })
}

spec fn drill_count(person: Person) -> Int { person.duties.count(duty => duty.job.kind == :drill) }

// This counts the duties that run from the start of that day's drill to its end.
spec fn times_attended(day: Int, person: Person, itinerary: Itinerary) -> Int {
  drill = itinerary.drill_on(day) else return 0
  person.duties.count(duty => {
    duty.job.kind == :drill
      and duty.cause == :drill(day)
      and duty.from == day * 1440 + drill.starts
      and duty.to == duty.from + drill.kind.minutes
  })
}

// The duty has gone from the giver to the taker, and nobody else's roster has changed.
pub spec fn is_handed_over(handover: Handover, after: [Person], before: [Person]) -> Bool {
  (giver, taker) = (before[handover.giver], before[handover.taker])
  handover.duty.find_in(giver) is some(at)
    and after.size == before.size
    and identical(after[giver.id].duties, giver.duties.without(at))
    and identical(after[taker.id].duties, taker.duties + [giver.duties[at]])
    and every id, person in before {
      id == giver.id or id == taker.id or identical(after[id], person)
    }
}

pub fn Change.made_to(self, take voyage: Voyage) -> Voyage {
  require @is_allowed(voyage)
  claim has_same_work(result, old voyage)
  claim if self is :handover(handover) { is_handed_over(handover, result.crew, old voyage.crew) }

  match self {
    :handover(handover) => hand_over(edit voyage, handover)
    :drill_move(move) => move_drill(edit voyage, move)
  }

  voyage
}

fn hand_over(edit voyage: Voyage, handover: Handover) {
  proved require Change.handover(handover).is_allowed(voyage)
  claim has_same_work(voyage, old voyage) and is_handed_over(handover, voyage.crew, old voyage.crew)

  at = handover.duty.find_in(voyage.crew[handover.giver]) else panic("the giver has the duty")
  var kept = voyage.crew[handover.giver].duties
  duty = kept.remove(at)
  voyage.set_duties(handover.giver, kept)
  voyage.set_duties(handover.taker, voyage.crew[handover.taker].duties + [duty])
}

fn move_drill(edit voyage: Voyage, move: DrillMove) {
  claim has_same_work(voyage, old voyage)

  var drill = voyage.itinerary.drill_on(move.day) else panic("that day has a drill")
  delay = move.starts - drill.starts
  for id in 0..voyage.crew.size {
    voyage.set_duties(id, voyage.crew[id].duties.map(duty => delayed(duty, move.day, delay)))
  }

  drill.starts = move.starts
  voyage.set_drill(move.day, drill)
}

fn delayed(duty: Duty, day: Int, delay: Int) -> Duty {
  if duty.job.kind != :drill or duty.cause != :drill(day) { return duty }
  Duty { ..duty, from: duty.from + delay, to: duty.to + delay }
}
