// The handovers that would help a shortfall, and what each would do.
import ../rules/calendar { Calendar }
import ../rules/limits { Limits }
import ../rules/shortfalls { RestCurves }
import ../rules/spans { Span }
import ../ship/crew { Person }
import ../ship/voyage { Voyage }
import ./changes { DutyName, Handover, can_take, name_of }

// `span` is the duty's real time. `added` is what the colleague's time spent short would grow by,
// and `saving` is what's left of the giver's gain after that.
pub data Offer {
  handover: Handover,
  span: Span,
  saving: Int,
  added: Int,
  is_safe: Bool,
  ends_shortfall: Bool,
}

// Offers go in the order of these. People's ids are in the order of their lanes.
pub fn rank(handover: Handover, span: Span, saving: Int) -> (Int, Int, Int, Int, Int) {
  (-saving, span.length(), span.from, handover.giver, handover.taker)
}

pub fn rest_of(person: Person, calendar: Calendar) -> RestCurves {
  RestCurves(person.spans(calendar), calendar.end())
}

pub fn rest_without(name: DutyName, giver: Person, calendar: Calendar) -> RestCurves {
  var spans = giver.spans(calendar)
  _ = spans.remove(name.find_in(giver) else panic("the giver has the duty"))
  RestCurves(spans, calendar.end())
}

// Returns the time that a duty would add to someone's time spent short, and whether it's safe.
pub fn burden(duty: Span, taker: RestCurves, limits: Limits) -> (Int, Bool) {
  after = RestCurves(taker.duties + [duty], taker.end)
  added = after.time_short(limits) - taker.time_short(limits)
  (added, added == 0 and not after.short_windows(limits).overlaps(duty))
}

// Returns every allowed handover from this person that shortens `shortfall` and saves time.
pub fn offers_for(shortfall: Span, id: Int, voyage: Voyage, limits: Limits) -> List<Offer> {
  (giver, calendar) = (voyage.crew[id], voyage.itinerary.calendar)
  before = rest_of(giver, calendar).time_short(limits)
  var offers = List<Offer>()
  for duty in giver.duties {
    after = rest_without(name_of(duty), giver, calendar)
    left = after.short_minutes(limits).parts_in(shortfall)
    if left == [shortfall] { continue }

    (span, gain) = (duty.span(calendar), before - after.time_short(limits))
    for taker in voyage.crew {
      if not can_take(taker, duty, giver, calendar) { continue }
      (added, is_safe) = burden(span, rest_of(taker, calendar), limits)
      if gain <= added { continue }
      offers.push(Offer {
        handover: Handover { giver: id, taker: taker.id, duty: name_of(duty) },
        span,
        saving: gain - added,
        added,
        is_safe,
        ends_shortfall: left.is_empty(),
      })
    }
  }

  offers.sorted_by(offer => rank(offer.handover, offer.span, offer.saving))
}
