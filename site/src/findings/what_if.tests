import ../model {
  expected_charges, expected_incidents, roster_times, runs_of, short_flags, work_minutes,
}
import ../rules/calendar { ClockChange }
import ../rules/limits { Rule, hour }
import ../rules/shortfalls
import ../ship/crew { Duty }
import ../ship/sample { duty, random_voyage, sample_voyage, strict_limits }
import ../ship/voyage { Voyage }
import ./incidents
import ./rankings { cost_of }

// Returns the parts of the shortfalls that each event accounts for.
fn spared(found: [shortfalls.Shortfall], causes: [Cause]) -> List<(Event, List<Span>)> {
  causes
    .map(cause => (cause.event, found.flat_map(one => cause.spared.parts_in(one.span))))
    .filter(((_, parts)) => not parts.is_empty())
}

test "skipping the events that are far from a shortfall loses none that mattered" {
  set_time_limit(120s)
  cruise = voyage.invent(each(1, 2, 3))
  limits = each(Limits {}, Limits { daily: 8 * hour, weekly: 60 * hour, unbroken: 7 * hour })
  end = cruise.itinerary.calendar.end()
  for person in cruise.crew {
    found = shortfalls.find(person.spans(cruise.itinerary.calendar), limits, end)
    short = merge(found.map(one => one.span))
    near =
      find_causes(person, short, found.flat_map(one => one.windows()), cruise.itinerary, limits)
    everywhere = find_causes(person, short, [Span { from: 0, to: end }], cruise.itinerary, limits)
    expect spared(found, near) == spared(found, everywhere)
  }
}

// Returns the minutes that are charged to a clock change early on day 3.
fn cost_of_change(change: ClockChange, duties: List<Duty>) -> Int {
  calendar = Calendar([:steady, :steady, change, :steady, :steady])
  itinerary = Itinerary { ..sample_voyage().itinerary, calendar }
  person = Person { id: 0, name: "Di", role: :cook, duties }
  found = shortfalls.find(person.spans(calendar), Limits {}, calendar.end())
  expect found.size == 1
  [cause] = find_causes(person, merge([found[0].span]), found[0].windows(), itinerary, Limits {})
    else panic("expected one")
  cause.spared.total_length()
}

test "a shortfall that runs through a clock change is charged just the extra hour, if there's one" {
  long_days = List.filled_by(5, index => duty(:dinner, index + 1, 6, 23))
  expect cost_of_change(:back, long_days) == hour
  expect cost_of_change(:forward, long_days) == 0
}

test "a clock change that only moves a shortfall is charged nothing" {
  // The shortfall ends a day after 09:00 on day 2, whatever the clocks then show.
  one_long_day = [duty(:dinner, 2, 8, 23)]
  expect cost_of_change(each(ClockChange.forward, ClockChange.back), one_long_day) == 0
}

// Expects the very minutes that the model charges to every event, in every incident.
fn expect_charges_as_modeled(cruise: Voyage, limits: Limits) {
  events = cruise.itinerary.events()
  charges = expected_charges(events, expected_incidents(cruise, limits), cruise, limits)
  found = incidents.find(cruise, limits)
  expect found.sum(incident => incident.causes.size) == charges.size
  for incident in found {
    modeled = charges.filter(
      it => it.one.person.id == incident.person and it.one.from == incident.span.from
    )
    for charge in modeled {
      minutes = charge.minutes.map(minute => Span { from: minute, to: minute + 1 })
      expect incident.cause(charge.event)?.spared == merge(minutes)
    }
  }
}

// However shortfalls are matched up, a clock change can't be let off time that it really added.
fn expect_no_clock_change_undercharged(cruise: Voyage, limits: Limits) {
  found = incidents.find(cruise, limits)
  for event in cruise.itinerary.events() {
    :clock_change(day) = event else continue
    steady = roster_times(cruise, steady_day: day)
    for person in cruise.crew {
      theirs = found.filter(incident => incident.person == person.id)
      remaining = short_flags(person.duties, steady, limits).count(is_short => is_short)
      charged = theirs.sum(incident => incident.cause(event)?.minutes() else 0)
      expect charged >= theirs.sum(incident => incident.span.length()) - remaining
    }
  }
}

test "every port call, drill and clock change is charged with the minutes that the model finds" {
  set_time_limit(120s)
  (number, limits) =
    each((1, Limits {}), (2, Limits {}), (3, strict_limits), (8, Limits { weekly: 88 * hour }))
  cruise = voyage.invent(number)
  expect_charges_as_modeled(cruise, limits)
  expect_no_clock_change_undercharged(cruise, limits)

  causes = incidents.find(cruise, limits).flat_map(incident => incident.causes)
  expect causes.any(cause => cause.event is :port_call(_))
  expect causes.any(cause => cause.event is :drill(_))
  expect causes.any(cause => cause.event is :clock_change(_))
}

test "every event's charges are the model's on a short voyage that's made at random" (seed: u32) {
  (cruise, limits) = random_voyage(seed)
  expect_charges_as_modeled(cruise, limits)
  expect_no_clock_change_undercharged(cruise, limits)
}

// A shortfall that would be there for the same real minutes, with no other near it, owes the clock
// change nothing, whatever the clocks would call those minutes.
fn expect_no_clock_change_blamed_for_nothing(cruise: Voyage, limits: Limits) {
  found = incidents.find(cruise, limits)
  for incident in found {
    (from, to) = (incident.span.from, incident.span.to)
    near = Span { from: from - 2 * hour, to: to + 2 * hour }
    if found.count(it => it.person == incident.person and it.span.overlaps(near)) > 1 { continue }
    for cause in incident.causes {
      :clock_change(day) = cause.event else continue
      steady = roster_times(cruise, steady_day: day)
      would_be_short = short_flags(cruise.crew[incident.person].duties, steady, limits)
      expect not runs_of(would_be_short, true).has((from, to))
    }
  }
}

test "every event's charges are the model's when a first window only just misses a limit" (
  seed: u32,
) {
  set_time_limit(240s)
  cruise = random_voyage(seed).0
  work = work_minutes(cruise.crew[0].duties, roster_times(cruise))
  for rule in [Rule.daily, Rule.weekly] {
    if work.size < rule.window { continue }
    rest = work[..rule.window].count(is_working => not is_working)
    for missed_by in [5, 35] {
      var limits = Limits { daily: 1, weekly: 1, unbroken: 1 }
      limits.set(rule, min(rest + missed_by, rule.window))
      expect_no_clock_change_blamed_for_nothing(cruise, limits)
      expect_no_clock_change_undercharged(cruise, limits)
      expect_charges_as_modeled(cruise, limits)
    }
  }
}

test "a shortfall that would join two real ones is set against them once" {
  // Without day 7's lost hour, the weekly check would begin before this cook's 319-minute
  // shortfall ends. That takes back 60 of its minutes, and not all of them.
  found = incidents.find(voyage.invent(3), strict_limits)
  theirs = found.filter(incident => incident.person == 24 and incident.span.from >= 9710)
  expect theirs.map(
    incident => (incident.span.length(), incident.cause(:clock_change(6))?.minutes() else 0)
  ) == [(319, 259), (20_161, 0)]
}

test "under the usual limits, the first twelve voyages' clock changes have the costs that are known" {
  set_time_limit(120s)
  costs: List<List<Int>> = [
    [2512, 3495, 479, 180, 4040],
    [4460, 1226, 0, 1379, 0],
    [2180, 0, 4743, 120],
    [3003, 721, 0, 2100, 2660],
    [4265, 0, 0, 624, 60],
    [1550, 0, 845, 60],
    [2163, 717, 0, 67, 1069],
    [4320, 2804, 0, 1686, 1937],
    [162, 0, 2667, 120],
    [1640, 3422, 0, 2256, 4727],
    [4946, 3038, 0, 983, 76],
    [644, 299, 2834, 60],
  ]

  for index, known in costs {
    cruise = voyage.invent(index + 1)
    changes = cruise.itinerary.events().filter(event => event is :clock_change(_))
    found = incidents.find(cruise, Limits {}, suspects: changes)
    expect changes.map(event => cost_of(event, found).minutes) == known
  }
}
