// Adds the first safe offer for a group's shortfalls, again and again until none is left.
import ../findings/selection { Group }
import ../rules/calendar { Calendar }
import ../rules/limits { Limits }
import ../rules/shortfalls { RestCurves }
import ../rules/spans { Span, Stretches }
import ../ship/crew { Duty, Person }
import ./changes { Handover, can_take, name_of }
import ./offers { burden, rank, rest_without }
import ./plan { Plan }

// What's known of one person until a handover changes their roster. `gains` has each duty that
// they'd be short for less time without, and how much less.
data Standing { rest: RestCurves, short_windows: Stretches, gains: List<(Duty, Int)> }

// A safe handover adds nothing to the colleague, so its saving is the giver's gain. That lets these
// be put in order before the slow check of whether they are safe.
data Candidate { handover: Handover, span: Span, gain: Int }

// Returns how many handovers were added.
pub fn suggest(edit plan: Plan, group: Group, limits: Limits) -> Int {
  calendar = plan.voyage.itinerary.calendar
  members = plan.voyage.crew.filter(person => group.has(person.role)).map(person => person.id)
  var standings = Map.of(members, id => (id, standing_of(plan.voyage.crew[id], calendar, limits)))
  var waiting = List<Candidate>(), changed = members, count = 0
  loop {
    // A handover only bears on what its own two people can give or take.
    waiting.retain(it => not changed.has(it.handover.giver) and not changed.has(it.handover.taker))
    for giver in members {
      for taker in members {
        if changed.has(giver) or changed.has(taker) {
          crew = plan.voyage.crew
          waiting.append(candidates(crew[giver], crew[taker], standings, calendar))
        }
      }
    }

    waiting.sort_by(it => rank(it.handover, it.span, it.gain))
    at = waiting.find_where(
      it => burden(it.span, standings[it.handover.taker].rest, limits).is_safe
    ) else return count
    handover = waiting[at].handover
    waiting.remove_range(0, at)
    if not plan.add(:handover(handover)) { panic("a candidate is allowed") }
    count += 1
    changed = [handover.giver, handover.taker]
    for id in changed {
      standings[id] = standing_of(plan.voyage.crew[id], calendar, limits)
    }
  }
}

fn standing_of(person: Person, calendar: Calendar, limits: Limits) -> Standing {
  rest = person.rest(calendar)
  (before, short_windows) = (rest.time_short(limits), rest.short_windows(limits))

  // A duty outside the short windows can't be the cause of one, as `what_if.find_causes` explains.
  gains = person.duties
    .filter(duty => short_windows.overlaps(duty.span(calendar)))
    .map(duty => (duty, before - rest_without(name_of(duty), person, calendar).time_short(limits)))
  Standing { rest, short_windows, gains: gains.filter(((_, gain)) => gain > 0) }
}

fn candidates(
  giver: Person,
  taker: Person,
  standings: Map<Int, Standing>,
  calendar: Calendar,
) -> List<Candidate> {
  standings[giver.id].gains.filter_map(((duty, gain)) => {
    span = duty.span(calendar)

    // A window that's short already would still be short with the duty in it.
    if standings[taker.id].short_windows.overlaps(span) { return none }
    if not can_take(taker, duty, giver, calendar) { return none }
    Candidate {
      handover: Handover { giver: giver.id, taker: taker.id, duty: name_of(duty) },
      span,
      gain,
    }
  })
}
