// A slow, plain model of a plan, from the ticket's words. It shares no code with the rules.
import ../model { roster_times, work_minutes }
import ../ship/crew { Duty, Person }
import ../ship/itinerary { Drill }
import ../ship/voyage { Voyage, voyage_of }
import ./changes { Change }

// Returns the real minutes at which the person has a duty other than a drill.
pub fn busy_minutes(person: Person, times: [Int]) -> List<Bool> {
  work_minutes(person.duties.filter(duty => duty.job.kind != :drill), times)
}

// Returns the first real minute of a duty, and the one after its last.
pub fn real_times(duty: Duty, times: [Int]) -> (Int, Int) {
  (times.partition_point(time => time < duty.from), times.partition_point(time => time < duty.to))
}

// Returns the voyage after a change, or none if that isn't allowed.
pub fn changed(cruise: Voyage, change: Change) -> Voyage? {
  var itinerary = cruise.itinerary, crew = cruise.crew
  match change {
    :handover(wish) => {
      (giver, taker) = (try cruise.crew.get(wish.giver), try cruise.crew.get(wish.taker))
      duty = try giver.duties.first_where(
        own => (own.job, own.from, own.to) == (wish.duty.job, wish.duty.from, wish.duty.to)
      )
      times = roster_times(cruise)
      (from, to) = real_times(duty, times)
      if duty.job.kind == :drill or giver.id == taker.id or giver.role != taker.role { return none }
      if busy_minutes(taker, times)[from..to].has(true) { return none }
      crew[giver.id].duties.retain(own => own != duty)
      crew[taker.id].duties.push(duty)
    }
    :drill_move(wish) => {
      kind = (try (try itinerary.plans.get(wish.day)).drill).kind
      if wish.starts < 480 or wish.starts > 1080 or wish.starts % 30 != 0 { return none }
      itinerary.plans[wish.day].drill = Drill { kind, starts: wish.starts }
      from = wish.day * 1440 + wish.starts
      for edit person in crew {
        for edit duty in person.duties {
          if duty.cause == :drill(wish.day) { duty = Duty { ..duty, from, to: from + kind.minutes } }
        }
      }
    }
  }

  voyage_of(itinerary, crew)
}

pub fn planned(cruise: Voyage, changes: [Change]) -> Voyage? {
  var so_far = cruise
  for change in changes { so_far = try changed(so_far, change) }
  so_far
}
