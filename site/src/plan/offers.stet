// The handovers that would help a shortfall, and what each would do.
import ../findings/crew_rest { really_short }
import ../rules/calendar { Calendar }
import ../rules/limits { Limits }
import ../rules/shortfalls { RestCurves, count_short, is_in_short_window }
import ../rules/spans { Span }
import ../ship/crew { Duty, Person, work_of }
import ../ship/voyage { Voyage }
import ./changes { Change, DutyName, Handover, can_take, is_handed_over, name_of }
import ./parts { Part, divide }

part proofs/offers

const most_parts_offered = 5

// `span` is the real time of the duty, or of its part. `added` is what the colleague's time spent
// short would grow by, and `saving` is what's left of the giver's gain after that.
pub data Offer {
  handover: Handover,
  span: Span,
  saving: Int,
  added: Int,
  is_safe: Bool,
  ends_shortfall: Bool,
}

// Offers go in the order of these. People's ids are in the order of their lanes.
pub fn rank(handover: Handover, span: Span, saving: Int) -> (Int, Int, Int, Int, Int) {
  (-saving, span.length(), span.from, handover.giver, handover.taker)
}

// `kept` has any remainder of the duty, which the giver still works.
pub fn rest_without(
  name: DutyName,
  giver: Person,
  calendar: Calendar,
  kept: [Duty] = [],
) -> RestCurves {
  claim name.find_in(giver) is some(at)
    and identical(result.duties, work_left(giver, at, kept, calendar))
  claim result.end == calendar.end()

  var spans = giver.spans(calendar)
  _ = spans.remove(name.find_in(giver) else panic("the giver has the duty"))
  RestCurves(spans + kept.map(piece => piece.span(calendar)), calendar.end())
}

spec fn work_left(giver: Person, at: Int, kept: [Duty], calendar: Calendar) -> [Span] {
  work_of(giver, calendar).without(at) + kept.map(piece => piece.span(calendar))
}

spec fn time_added(duty: Span, work: [Span], limits: Limits, end: Int) -> Int {
  count_short(work + [duty], limits, end) - count_short(work, limits, end)
}

// The duty adds nothing to the colleague's time spent short, and is in none of their short windows.
spec fn is_safe_with(duty: Span, work: [Span], limits: Limits, end: Int) -> Bool {
  time_added(duty, work, limits, end) == 0 and every minute in duty.from..duty.to {
    not is_in_short_window(work + [duty], limits, end, minute)
  }
}

// What taking a duty would do to someone. `added` is what their time spent short would grow by.
pub data Burden { added: Int, is_safe: Bool }

pub fn burden(duty: Span, taker: RestCurves, limits: Limits) -> Burden {
  claim result.added == time_added(duty, taker.duties, limits, taker.end)
  claim result.is_safe == is_safe_with(duty, taker.duties, limits, taker.end)

  after = RestCurves(taker.duties + [duty], taker.end)
  added = after.time_short(limits) - taker.time_short(limits)
  Burden { added, is_safe: added == 0 and not after.short_windows(limits).overlaps(duty) }
}

// The offer is allowed, and its figures are true of its two people's rosters.
spec fn is_true(offer: Offer, voyage: Voyage, limits: Limits) -> Bool {
  if not Change.handover(offer.handover).is_allowed(voyage) { return false }
  (calendar, giver) = (voyage.itinerary.calendar, voyage.crew[offer.handover.giver])
  (given, taken) = (work_of(giver, calendar), work_of(voyage.crew[offer.handover.taker], calendar))
  offer.handover.duty.find_in(giver) is some(at)
    and divide(giver.duties[at], offer.handover.part, calendar) is some(pieces)
    and offer.span == pieces.given.span(calendar)
    and offer.added == time_added(offer.span, taken, limits, calendar.end())
    and offer.is_safe == is_safe_with(offer.span, taken, limits, calendar.end())
    and offer.saving + offer.added
      == count_short(given, limits, calendar.end())
        - count_short(work_left(giver, at, pieces.kept, calendar), limits, calendar.end())
}

// Returns every allowed handover from this person that shortens `shortfall` and saves time, of
// this part of a duty, or of a whole one.
pub fn offers_for(
  shortfall: Span,
  id: Int,
  voyage: Voyage,
  limits: Limits,
  part: Part? = none,
) -> List<Offer> {
  claim every offer in result {
    offer.handover.giver == id
      and offer.handover.part == part
      and offer.saving > 0
      and is_true(offer, voyage, limits)
  }

  claim every index in 1..result.size { result[index - 1].saving >= result[index].saving }

  (giver, calendar) = (voyage.crew[id], voyage.itinerary.calendar)
  before = giver.rest(calendar).time_short(limits)
  var offers = List<Offer>()
  for duty in giver.duties {
    pieces = divide(duty, part, calendar) else continue
    after = rest_without(name_of(duty), giver, calendar, kept: pieces.kept)
    left = after.short_minutes(limits).parts_in(shortfall)
    if left == [shortfall] { continue }

    (span, gain) = (pieces.given.span(calendar), before - after.time_short(limits))
    for taker in voyage.crew {
      if not can_take(taker, pieces.given, giver, calendar) { continue }
      Burden { added, is_safe } = burden(span, taker.rest(calendar), limits)
      if gain <= added { continue }
      offers.push(Offer {
        handover: Handover { giver: id, taker: taker.id, duty: name_of(duty), part },
        span,
        saving: gain - added,
        added,
        is_safe,
        ends_shortfall: left.is_empty(),
      })
    }
  }

  offers.sorted_by(offer => rank(offer.handover, offer.span, offer.saving))
}

spec fn are_safe_parts(offers: [Offer], id: Int, voyage: Voyage, limits: Limits) -> Bool {
  (every offer in offers {
    offer.handover.giver == id
      and offer.handover.part is not none
      and offer.is_safe
      and offer.saving > 0
      and is_true(offer, voyage, limits)
  }) and every index in 1..offers.size { offers[index - 1].saving >= offers[index].saving }
}

// Returns every safe handover of a part that shortens `shortfall`.
fn safe_parts_for(shortfall: Span, id: Int, voyage: Voyage, limits: Limits) -> List<Offer> {
  claim are_safe_parts(result, id, voyage, limits)

  Part.all
    .flat_map(part => offers_for(shortfall, id, voyage, limits, part: part))
    .filter(offer => offer.is_safe)
    .sorted_by(offer => rank(offer.handover, offer.span, offer.saving))
}

pub fn part_offers_for(shortfall: Span, id: Int, voyage: Voyage, limits: Limits) -> List<Offer> {
  claim are_safe_parts(result, id, voyage, limits) and result.size <= 5

  var offers = safe_parts_for(shortfall, id, voyage, limits)
  offers.truncate(most_parts_offered)
  offers
}

// Making the handover saves just what the offer says. Nobody at all pays for one that's called
// safe, or for any part.
spec fn keeps_its_word(offer: Offer, voyage: Voyage, limits: Limits) -> Bool {
  calendar = voyage.itinerary.calendar
  if Change.handover(offer.handover).made_to(voyage) returns after {
    offer.saving
        == really_short(voyage.crew, calendar, :everyone, limits)
          - really_short(after.crew, after.itinerary.calendar, :everyone, limits)
      and if offer.is_safe or offer.handover.part is not none {
        every at, person in voyage.crew {
          time_short_of(after.crew[at], calendar, limits) <= time_short_of(person, calendar, limits)
        }
      }
  }
}

// This makes the calls that the page does, from the rosters to an offer and then to the handover.
pub proof fn an_offers_saving_is_the_fall_in_real_minutes(
  offer: Offer,
  shortfall: Span,
  id: Int,
  voyage: Voyage,
  limits: Limits,
) {
  claim if offers_for(shortfall, id, voyage, limits) returns wholes and wholes.has(offer) {
    keeps_its_word(offer, voyage, limits)
  }

  claim if part_offers_for(shortfall, id, voyage, limits) returns parts and parts.has(offer) {
    keeps_its_word(offer, voyage, limits)
  }

  if is_true(offer, voyage, limits)
      and Change.handover(offer.handover).made_to(voyage) returns after {
    only_two_people_change(offer, after.crew, voyage, limits)
  }
}

spec fn time_short_of(person: Person, calendar: Calendar, limits: Limits) -> Int {
  count_short(work_of(person, calendar), limits, calendar.end())
}
