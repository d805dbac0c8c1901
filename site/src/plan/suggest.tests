import ../rules/limits { hour }
import ../ship/sample { random_crew }
import ../ship/voyage { Voyage }
import ./cases { handing, luggage_plan }
import ./changes { Change }
import ./plan { replay }
import ./plan_model { changed, modeled_offers }

// The model looks at every offer afresh before each handover.
fn expect_suggested_as_modeled(cruise: Voyage, group: Group, limits: Limits) {
  var expected = List<Change>(), so_far = cruise
  loop {
    givers = so_far.crew.filter(person => group.has(person.role))
    first = modeled_offers(givers, so_far, limits).first_where(offer => offer.is_safe) else break
    expected.push(:handover(first.handover))
    so_far = changed(so_far, :handover(first.handover)) else panic("an offer is allowed")
  }

  var plan = replay(cruise, []).plan
  expect suggest(edit plan, group, limits) == expected.size and plan.changes == expected
}

test "the first voyage gets 33 handovers, and then none" {
  var plan = replay(voyage.invent(1), []).plan
  expect suggest(edit plan, :everyone, Limits {}) == 33
  expect plan.changes[0]
    == handing("Thandi Sharma", :early_breakfast, 10, (530, 800), "Hana Alvarez")
  expect suggest(edit plan, :everyone, Limits {}) == 0 and plan.changes.size == 33
}

test "the suggested handovers are the model's, in its order, on each route" {
  set_time_limit(240s)
  (number, group, limits) = each(
    (1, Group.department(:deck), Limits {}),
    (2, Group.department(:housekeeping), Limits { weekly: 88 * hour }),
    (3, Group.role(:host), Limits { daily: 12 * hour, unbroken: 8 * hour }),
  )
  cruise = replay(voyage.invent(number), if number == 1 { luggage_plan() } else { [] }).plan.voyage
  expect_suggested_as_modeled(cruise, group, limits)
}

test "the suggested handovers are the model's on a short voyage that's made at random" (seed: u32) {
  set_time_limit(240s)
  (cruise, limits) = random_crew(seed)
  expect_suggested_as_modeled(cruise, :everyone, limits)
}
