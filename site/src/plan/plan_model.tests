// A slow, plain model of a plan, as README.md describes one. It shares no code with the rules.
import ../model { broken_limits, real_times, roster_times, short_flags, work_minutes }
import ../rules/calendar { RosterTime }
import ../rules/limits { Limits }
import ../ship/crew { Duty, Person }
import ../ship/itinerary { Drill }
import ../ship/voyage { Voyage, voyage_of }
import ./changes { Change, DutyName, Handover }
import ./parts { Part }

// Returns the real minutes at which the person has a duty other than a drill.
pub fn busy_minutes(person: Person, times: [Int]) -> List<Bool> {
  work_minutes(person.duties.filter(duty => duty.job.kind != :drill), times)
}

fn name_for(duty: Duty) -> DutyName {
  Duty { job, from, to, .. } = duty
  DutyName { job, from, to }
}

// Returns what's given and what's kept, or none if the duty has no such part, or runs over the
// voyage's start or end.
fn pieces_of(duty: Duty, part: Part?, times: [Int]) -> (Duty, List<Duty>)? {
  if duty.from.minute < 0 or duty.to.minute > times[times.size - 1] + 1 { return none }
  chosen = part else return (duty, [])
  (from, to) = real_times(duty, times)
  cut = match chosen {
    :first_hour => from + 60
    :last_hour => to - 60
    :first_two_hours => from + 120
    :last_two_hours => to - 120
  }

  if duty.job.kind == :drill or cut <= from or cut >= to { return none }
  again = u8(cut - times.partition_point(time => time < times[cut]))
  time = RosterTime { minute: times[cut], again }
  (start, end) = (Duty { ..duty, to: time }, Duty { ..duty, from: time })
  if chosen is :first_hour | :first_two_hours { (start, [end]) } else { (end, [start]) }
}

// Returns the voyage after a change, or none if that isn't allowed.
pub fn changed(cruise: Voyage, change: Change) -> Voyage? {
  var itinerary = cruise.itinerary, crew = cruise.crew
  match change {
    :handover(wish) => {
      (giver, taker) = (try cruise.crew.get(wish.giver), try cruise.crew.get(wish.taker))
      duty = try giver.duties.first_where(own => name_for(own) == wish.duty)
      times = roster_times(cruise)
      (given, kept) = try pieces_of(duty, wish.part, times)
      (from, to) = real_times(given, times)
      if duty.job.kind == :drill or giver.id == taker.id or giver.role != taker.role { return none }
      if busy_minutes(taker, times)[from..to].has(true) { return none }
      crew[giver.id].duties.retain(own => own != duty)
      crew[giver.id].duties.append(kept)
      crew[taker.id].duties.push(given)
    }
    :drill_move(wish) => {
      kind = (try (try itinerary.plans.get(wish.day)).drill).kind
      if wish.starts < 480 or wish.starts > 1080 or wish.starts % 30 != 0 { return none }
      itinerary.plans[wish.day].drill = Drill { kind, starts: wish.starts }
      from = RosterTime { minute: wish.day * 1440 + wish.starts }
      to = RosterTime { minute: from.minute + kind.minutes }
      for edit person in crew {
        for edit duty in person.duties {
          if duty.cause == :drill(wish.day) { duty = Duty { ..duty, from, to } }
        }
      }
    }
  }

  voyage_of(itinerary, crew)
}

pub fn planned(cruise: Voyage, changes: [Change]) -> Voyage? {
  var so_far = cruise
  for change in changes { so_far = try changed(so_far, change) }
  so_far
}

pub fn minutes_short(duties: [Duty], times: [Int], limits: Limits) -> Int {
  short_flags(duties, times, limits).count(is_short => is_short)
}

// `freed` has the minutes at which the giver would no longer be short.
pub data Modeled { handover: Handover, saving: Int, added: Int, is_safe: Bool, freed: List<Int> }

// Tries each of the givers' duties on everyone, whole or else in each part, and returns those that
// save time, in order.
pub fn modeled_offers(
  givers: [Person],
  cruise: Voyage,
  limits: Limits,
  in_part: Bool = false,
) -> List<Modeled> {
  parts: List<Part?> = if in_part { Part.all.map(part => some(part)) } else { [none] }
  times = roster_times(cruise)
  var offers = List<(Modeled, Int, Int)>()
  for giver in givers {
    short = short_flags(giver.duties, times, limits)
    if not short.has(true) { continue }
    colleagues = cruise.crew
      .filter(other => other.role == giver.role and other.id != giver.id)
      .map(other => (other, busy_minutes(other, times), minutes_short(other.duties, times, limits)))
    for (duty, part) in giver.duties.flat_map(duty => parts.map(part => (duty, part))) {
      (given, kept) = pieces_of(duty, part, times) else continue
      (from, to) = real_times(given, times)
      free = colleagues.filter(entry => not entry.1[from..to].has(true))
      if duty.job.kind == :drill or free.is_empty() { continue }
      left = short_flags(giver.duties.filter(own => own != duty) + kept, times, limits)
      var freed = List<Int>()
      for minute, was_short in short {
        if was_short and not left[minute] { freed.push(minute) }
      }

      if freed.is_empty() { continue }
      for (taker, _, before) in free {
        broken = broken_limits(work_minutes(taker.duties + [given], times), limits)
        added = broken.count(flags => flags.0 or flags.1 or flags.2) - before
        is_held = broken[from..min(to + 1439, times.size)].any(flags => flags.0 or flags.2)
          or broken[from..min(to + 10_079, times.size)].any(flags => flags.1)
        handover = Handover { giver: giver.id, taker: taker.id, duty: name_for(duty), part }
        saving = freed.size - added
        offer = Modeled { handover, saving, added, is_safe: added == 0 and not is_held, freed }
        if saving > 0 { offers.push((offer, to - from, from)) }
      }
    }
  }

  offers
    .sorted_by(
      ((it, length, from)) => (-it.saving, length, from, it.handover.giver, it.handover.taker)
    )
    .map(entry => entry.0)
}
