import ../rules/calendar { ClockChange }
import ../rules/shortfalls
import ../ship/crew { Duty }
import ../ship/sample { duty, sample_voyage }
import ../ship/voyage

// Returns the parts of the shortfalls that each event accounts for.
fn spared(found: [shortfalls.Shortfall], each_relief: [Relief]) -> List<(Event, List<Span>)> {
  each_relief
    .map(relief => (relief.event, found.flat_map(one => relief.spared(one.span))))
    .filter(((_, parts)) => not parts.is_empty())
}

test "skipping the events that are far from a shortfall loses none that mattered" {
  set_time_limit(120s)
  cruise = voyage.invent(each(1, 2, 3))
  limits = each(Limits {}, Limits { daily: 8 * hour, weekly: 60 * hour, unbroken: 7 * hour })
  end = cruise.itinerary.calendar.end()
  for person in cruise.crew {
    found = shortfalls.find(person.spans(cruise.itinerary.calendar), limits, end)
    near = reliefs(person, found.flat_map(one => one.windows()), cruise.itinerary, limits)
    everywhere = reliefs(person, [Span { from: 0, to: end }], cruise.itinerary, limits)
    expect spared(found, near) == spared(found, everywhere)
  }
}

// Returns the minutes that are charged to a clock change early on day 3.
fn cost_of_change(change: ClockChange, duties: List<Duty>) -> Int {
  calendar = Calendar([:steady, :steady, change, :steady, :steady])
  itinerary = Itinerary { ..sample_voyage().itinerary, calendar }
  person = Person { id: 0, name: "Di", role: :cook, duties }
  found = shortfalls.find(person.spans(calendar), Limits {}, calendar.end())
  expect found.size == 1
  [relief] = reliefs(person, found[0].windows(), itinerary, Limits {}) else panic("expected one")
  relief.spared(found[0].span).sum(span => span.length())
}

test "a shortfall that runs through a clock change is charged just the extra hour, if there's one" {
  long_days = List.filled_by(5, index => duty(:dinner, index + 1, 6, 23))
  expect cost_of_change(:back, long_days) == hour
  expect cost_of_change(:forward, long_days) == 0
}

test "a clock change that only moves a shortfall is charged nothing" {
  // The shortfall ends a day after 09:00 on day 2, whatever the clocks then show.
  one_long_day = [duty(:dinner, 2, 8, 23)]
  expect cost_of_change(each(ClockChange.forward, ClockChange.back), one_long_day) == 0
}
