part of offers

proof fn only_two_people_change(offer: Offer, after: [Person], voyage: Voyage, limits: Limits) {
  require is_true(offer, voyage, limits) and is_handed_over(offer.handover, after, voyage)

  spec calendar = voyage.itinerary.calendar
  spec giver = offer.handover.giver
  spec taker = offer.handover.taker
  claim time_short_of(after[giver], calendar, limits)
    == time_short_of(voyage.crew[giver], calendar, limits) - offer.saving - offer.added
  claim time_short_of(after[taker], calendar, limits)
    == time_short_of(voyage.crew[taker], calendar, limits) + offer.added
  claim really_short(after, calendar, :everyone, limits)
    == really_short(voyage.crew, calendar, :everyone, limits) - offer.saving

  prove offer.handover.duty.find_in(voyage.crew[giver]) is some(at)
    and divide(voyage.crew[giver].duties[at], offer.handover.part, calendar) is some(pieces)
    and identical(
      work_of(after[giver], calendar),
      work_left(voyage.crew[giver], at, pieces.kept, calendar),
    )
  prove identical(
    work_of(after[taker], calendar),
    work_of(voyage.crew[taker], calendar) + [offer.span],
  )
}
