import ../rules/shortfalls
import ../ship/voyage

// Returns the parts of the shortfalls that each event accounts for.
fn spared(found: [shortfalls.Shortfall], each_relief: [Relief]) -> List<(Event, List<Span>)> {
  each_relief
    .map(relief => (relief.event, found.flat_map(one => relief.rested.parts_in(one.span))))
    .filter(((_, parts)) => not parts.is_empty())
}

test "skipping the events that are far from a shortfall loses none that mattered" {
  set_time_limit(120s)
  cruise = voyage.invent(each(1, 2, 3))
  limits = each(Limits {}, Limits { daily: 8 * hour, weekly: 60 * hour, unbroken: 7 * hour })
  end = cruise.itinerary.calendar.end()
  for person in cruise.crew {
    found = shortfalls.find(person.spans(cruise.itinerary.calendar), limits, end)
    near = reliefs(person, found.flat_map(one => one.windows()), cruise.itinerary, limits)
    everywhere = reliefs(person, [Span { from: 0, to: end }], cruise.itinerary, limits)
    expect spared(found, near) == spared(found, everywhere)
  }
}
