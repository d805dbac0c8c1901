// The changes that can be made to a voyage's rosters, and when each is allowed.
import json { Json }
import ../rules/calendar { Calendar }
import ../rules/limits { hour }
import ../rules/spans { is_in }
import ../ship/crew { Duty, Job, Person }
import ../ship/voyage { Voyage }

// Says which of someone's duties is meant. Changes are saved, so they may come back with any
// numbers.
pub data DutyName { job: Job, from: Int, to: Int }

// `giver` and `taker` are people's ids.
pub data Handover { giver: Int, taker: Int, duty: DutyName }

// `day` is the index of the drill's day, and `starts` is in minutes past its midnight.
pub data DrillMove { day: Int, starts: Int }

pub type Change = handover(Handover) | drill_move(DrillMove)

pub Change is Json

pub const start_times: List<Int> = List.filled_by(21, step => 8 * hour + 30 * step)

pub fn name_of(duty: Duty) -> DutyName { DutyName { job: duty.job, from: duty.from, to: duty.to } }

// Returns where the duty is in the person's list.
pub fn DutyName.find_in(self, person: Person) -> Int? {
  person.duties.find_where(duty => name_of(duty) == self)
}

pub fn can_take(taker: Person, duty: Duty, giver: Person, calendar: Calendar) -> Bool {
  claim result == may_take(taker, duty, giver, calendar)

  if duty.job.kind == :drill or taker.id == giver.id or taker.role != giver.role { return false }
  span = duty.span(calendar)
  taker.duties.all(own => own.job.kind == :drill or not own.span(calendar).overlaps(span))
}

pub spec fn may_take(taker: Person, duty: Duty, giver: Person, calendar: Calendar) -> Bool {
  duty.job.kind != :drill
    and taker.id != giver.id
    and taker.role == giver.role
    and every own in taker.duties {
      own.job.kind == :drill or not any minute: Int {
        is_in(calendar.real_span(own.from, own.to), minute)
          and is_in(calendar.real_span(duty.from, duty.to), minute)
      }
    }
}

pub fn Change.is_allowed(self, voyage: Voyage) -> Bool {
  match self {
    :handover(handover) => {
      giver = voyage.crew.get(handover.giver) else return false
      taker = voyage.crew.get(handover.taker) else return false
      at = handover.duty.find_in(giver) else return false
      can_take(taker, giver.duties[at], giver, voyage.itinerary.calendar)
    }
    :drill_move(move) =>
      voyage.itinerary.drill_on(move.day) is not none and start_times.has(move.starts)
  }
}

pub fn Change.make(self, edit voyage: Voyage) {
  proved require @is_allowed(voyage)

  match self {
    :handover(handover) => hand_over(edit voyage, handover)
    :drill_move(move) => move_drill(edit voyage, move)
  }
}

fn hand_over(edit voyage: Voyage, handover: Handover) {
  at = handover.duty.find_in(voyage.crew[handover.giver]) else panic("the giver has the duty")
  var kept = voyage.crew[handover.giver].duties
  duty = kept.remove(at)
  voyage.set_duties(handover.giver, kept)
  voyage.set_duties(handover.taker, voyage.crew[handover.taker].duties + [duty])
}

fn move_drill(edit voyage: Voyage, move: DrillMove) {
  var drill = voyage.itinerary.drill_on(move.day) else panic("that day has a drill")
  delay = move.starts - drill.starts
  for id in 0..voyage.crew.size {
    voyage.set_duties(id, voyage.crew[id].duties.map(duty => delayed(duty, move.day, delay)))
  }

  drill.starts = move.starts
  voyage.set_drill(move.day, drill)
}

fn delayed(duty: Duty, day: Int, delay: Int) -> Duty {
  if duty.job.kind != :drill or duty.cause != :drill(day) { return duty }
  Duty { ..duty, from: duty.from + delay, to: duty.to + delay }
}
