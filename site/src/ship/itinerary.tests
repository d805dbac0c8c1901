import ./routes { routes }

test "each route has three weeks, every kind of day, five drills and both clock changes" (
  seed: u16,
) {
  var rng = random.new(seed)
  for route in routes {
    made = invent(route, edit rng)
    changes = made.calendar.days.map(day => day.change)
    expect made.plans.size == 21 and changes.size == 21
    expect DayKind.all.all(kind => made.plans.any(plan => plan.kind == kind))
    expect made.events().count(event => event is :drill(_)) == 5
    expect changes.has(:forward) and changes.has(:back)
  }
}

test "the clocks go forward on the night before a port that's further east" {
  var rng = random.new(1)
  made = invent(routes[0], edit rng)
  changes = made.events().filter(event => event is :clock_change(_))
  expect changes.map(event => (event.day(), made.title_of(event))) == [
    (2, "Clocks forward"), (11, "Clocks forward"), (16, "Clocks back"), (18, "Clocks back"),
    (19, "Clocks forward"),
  ]
}
