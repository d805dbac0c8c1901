// The changes that can be made to a voyage's rosters, and when each is allowed.
import json { Json }
import ../rules/calendar { Calendar, RosterTime, roster_mark }
import ../rules/limits { hour }
import ../rules/spans { Span, is_in }
import ../ship/crew { Duty, Job, Person, Role, is_rostered, is_within_voyage }
import ../ship/itinerary { Event, Itinerary }
import ../ship/voyage { Voyage }
import ./parts { Part, divide }

// Says which of someone's duties is meant. Changes are saved, so they may come back with any
// numbers.
pub data DutyName { job: Job, from: RosterTime, to: RosterTime }

// This is how browsers hold a DutyName. Nothing else uses it, and it has to stay as it is.
pub data SavedDutyName { job: Job, from: Int, to: Int, from_again: u8 = 0, to_again: u8 = 0 }

pub DutyName is StandIn {
  fn stand_in(self) -> SavedDutyName {
    SavedDutyName {
      job: @job,
      from: @from.minute,
      to: @to.minute,
      from_again: @from.again,
      to_again: @to.again,
    }
  }

  fn from_stand_in(take saved: SavedDutyName) -> DutyName? {
    DutyName {
      job: saved.job,
      from: RosterTime { minute: saved.from, again: saved.from_again },
      to: RosterTime { minute: saved.to, again: saved.to_again },
    }
  }
}

// `giver` and `taker` are people's ids. With no `part`, the whole duty is given.
pub data Handover { giver: Int, taker: Int, duty: DutyName, part: Part? = none }

// `day` is the index of the drill's day, and `starts` is in minutes past its midnight.
pub data DrillMove { day: Int, starts: Int }

pub type Change = handover(Handover) | drill_move(DrillMove)

pub Change is Json

pub const start_times: List<Int> = List.filled_by(21, step => 8 * hour + 30 * step)

pub fn name_of(duty: Duty) -> DutyName { DutyName { job: duty.job, from: duty.from, to: duty.to } }

// Returns the real time that changes hands.
pub fn Handover.span(self, calendar: Calendar) -> Span {
  whole = Duty { job: @duty.job, from: @duty.from, to: @duty.to }.span(calendar)
  if @part is some(part) { part.span_in(whole) } else { whole }
}

// Returns where the duty is in the person's list.
pub fn DutyName.find_in(self, person: Person) -> Int? {
  person.duties.find_where(duty => name_of(duty) == self)
}

pub fn can_take(taker: Person, duty: Duty, giver: Person, calendar: Calendar) -> Bool {
  claim result == may_take(taker, duty, giver, calendar)

  if duty.job.kind == :drill or taker.id == giver.id or taker.role != giver.role { return false }
  if duty.runs_over(calendar) { return false }
  span = duty.span(calendar)

  // Two spans that overlap share the minute at which the later begins.
  prove every own in taker.duties {
    own.span(calendar).overlaps(span)
      == (is_in(own.span(calendar), max(own.span(calendar).from, span.from))
        and is_in(span, max(own.span(calendar).from, span.from)))
  }

  taker.duties.all(own => own.job.kind == :drill or not own.span(calendar).overlaps(span))
}

pub spec fn may_take(taker: Person, duty: Duty, giver: Person, calendar: Calendar) -> Bool {
  duty.job.kind != :drill
    and is_within_voyage(duty, calendar)
    and taker.id != giver.id
    and taker.role == giver.role
    and every own in taker.duties {
      own.job.kind == :drill or not any minute: Int {
        is_in(own.span(calendar), minute) and is_in(duty.span(calendar), minute)
      }
    }
}

// Nobody is given work that the page can't judge or doesn't show. Each minute that changes hands is
// on one of the voyage's days, and they're just the minutes of the span that the page writes.
spec fn hides_no_work(handover: Handover, voyage: Voyage) -> Bool {
  (calendar, giver) = (voyage.itinerary.calendar, voyage.crew[handover.giver])
  handover.duty.find_in(giver) is some(at)
    and divide(giver.duties[at], handover.part, calendar) is some(pieces)
    and (every time: Int {
      every again in 0..=60 {
        if is_rostered(pieces.given, (time, again)) { 0 <= time < calendar.days.size * 1440 }
      }
    })
    and every index, day in calendar.days {
      every minute in day.span.from..day.span.to {
        is_in(handover.span(calendar), minute)
          == is_rostered(pieces.given, roster_mark(index, day, minute))
      }
    }
}

pub fn Change.is_allowed(self, voyage: Voyage) -> Bool {
  claim if result and self is :handover(handover) { hides_no_work(handover, voyage) }
  claim if self is :handover(handover) {
    result
      == (voyage.crew.get(handover.giver) is some(giver)
        and voyage.crew.get(handover.taker) is some(taker)
        and handover.duty.find_in(giver) is some(at)
        and divide(giver.duties[at], handover.part, voyage.itinerary.calendar) is some(pieces)
        and may_take(taker, pieces.given, giver, voyage.itinerary.calendar))
  }

  match self {
    :handover(handover) => {
      giver = voyage.crew.get(handover.giver) else return false
      taker = voyage.crew.get(handover.taker) else return false
      at = handover.duty.find_in(giver) else return false
      pieces = divide(giver.duties[at], handover.part, voyage.itinerary.calendar) else return false
      can_take(taker, pieces.given, giver, voyage.itinerary.calendar)
    }
    :drill_move(move) =>
      voyage.itinerary.drill_on(move.day) is not none and start_times.has(move.starts)
  }
}

pub fn Change.divides(self) -> Bool { self is :handover(handover) and handover.part is not none }

// One minute of a role's work, under its duty's name and cause.
spec data Work { role: Role, job: Job, cause: Event?, mark: (Int, Int) }

// The same people are aboard, and each minute of a role's work is done as many times. Everyone has
// as many drills, and attends each in full if they did before.
pub spec fn has_same_work(after: Voyage, before: Voyage) -> Bool {
  identical(after.itinerary.calendar, before.itinerary.calendar)
    and after.crew.size == before.crew.size
    and (every work: Work {
      work.job.kind == :drill or times_done(work, after.crew) == times_done(work, before.crew)
    })
    and every id, person in after.crew {
      person.role == before.crew[id].role
        and drill_count(person) == drill_count(before.crew[id])
        and every day: Int {
          times_attended(day, person, after.itinerary)
            == times_attended(day, before.crew[id], before.itinerary)
        }
    }
}

spec fn times_done(work: Work, crew: [Person]) -> Int {
  crew.sum(person => if person.role == work.role {
    person.duties.count(own => is_part_of(work, own))
  } else {
    0
  })
}

spec fn is_part_of(work: Work, duty: Duty) -> Bool {
  duty.job == work.job and duty.cause == work.cause and is_rostered(duty, work.mark)
}

// Nothing has been divided: each role has the very same duties, each as many times.
pub spec fn has_same_duties(after: Voyage, before: Voyage) -> Bool {
  every role: Role {
    every duty: Duty {
      duty.job.kind == :drill
        or times_worked(duty, role, after.crew) == times_worked(duty, role, before.crew)
    }
  }
}

spec fn times_worked(duty: Duty, role: Role, crew: [Person]) -> Int {
  crew.sum(person => if person.role == role { person.duties.count(own => own == duty) } else { 0 })
}

spec fn drill_count(person: Person) -> Int { person.duties.count(duty => duty.job.kind == :drill) }

// This counts the duties that run from the start of that day's drill to its end.
spec fn times_attended(day: Int, person: Person, itinerary: Itinerary) -> Int {
  drill = itinerary.drill_on(day) else return 0
  person.duties.count(duty => {
    duty.job.kind == :drill
      and duty.cause == :drill(day)
      and duty.from.minute == day * 1440 + drill.starts
      and duty.to.minute == duty.from.minute + drill.kind.minutes
  })
}

// The duty or its part has gone to the taker, the giver has any remainder, and nobody else's roster
// has changed.
pub spec fn is_handed_over(handover: Handover, after: [Person], before: Voyage) -> Bool {
  (giver, taker) = (before.crew[handover.giver], before.crew[handover.taker])
  handover.duty.find_in(giver) is some(at)
    and divide(giver.duties[at], handover.part, before.itinerary.calendar) is some(pieces)
    and after.size == before.crew.size
    and identical(after[giver.id].duties, giver.duties.without(at) + pieces.kept)
    and identical(after[taker.id].duties, taker.duties + [pieces.given])
    and every id, person in before.crew {
      id == giver.id or id == taker.id or identical(after[id], person)
    }
}

pub fn Change.made_to(self, take voyage: Voyage) -> Voyage {
  require @is_allowed(voyage)
  claim has_same_work(result, old voyage)
  claim @divides() or has_same_duties(result, old voyage)
  claim if self is :handover(handover) { is_handed_over(handover, result.crew, old voyage) }

  match self {
    :handover(handover) => hand_over(edit voyage, handover)
    :drill_move(move) => move_drill(edit voyage, move)
  }

  voyage
}

fn hand_over(edit voyage: Voyage, handover: Handover) {
  proved require Change.handover(handover).is_allowed(voyage)
  claim has_same_work(voyage, old voyage) and is_handed_over(handover, voyage.crew, old voyage)
  claim handover.part is not none or has_same_duties(voyage, old voyage)

  at = handover.duty.find_in(voyage.crew[handover.giver]) else panic("the giver has the duty")
  var kept = voyage.crew[handover.giver].duties
  pieces = divide(kept.remove(at), handover.part, voyage.itinerary.calendar)
    else panic("the duty has that part")
  voyage.set_duties(handover.giver, kept + pieces.kept)
  voyage.set_duties(handover.taker, voyage.crew[handover.taker].duties + [pieces.given])
}

fn move_drill(edit voyage: Voyage, move: DrillMove) {
  claim has_same_work(voyage, old voyage) and has_same_duties(voyage, old voyage)

  var drill = voyage.itinerary.drill_on(move.day) else panic("that day has a drill")
  delay = move.starts - drill.starts
  for id in 0..voyage.crew.size {
    voyage.set_duties(id, voyage.crew[id].duties.map(duty => delayed(duty, move.day, delay)))
  }

  drill.starts = move.starts
  voyage.set_drill(move.day, drill)
}

fn delayed(duty: Duty, day: Int, delay: Int) -> Duty {
  if duty.job.kind != :drill or duty.cause != :drill(day) { return duty }
  Duty { ..duty, from: duty.from.plus(delay), to: duty.to.plus(delay) }
}
