import ../model { expected_incidents }
import ../rules/limits { hour }
import ../ship/sample { random_crew }
import ../ship/voyage
import ./cases { luggage_plan }
import ./plan_model { modeled_offers, planned }

fn expect_offers_as_modeled(cruise: Voyage, givers: [Person], limits: Limits) {
  all = expected_incidents(cruise, limits)
  for giver in givers {
    modeled = modeled_offers([giver], cruise, limits)
    for one in all.filter(it => it.person.id == giver.id) {
      expected = modeled.filter_map(it => {
        freed = it.freed.count(minute => one.from <= minute < one.to)
        if freed == 0 { return none }
        (it.handover, it.saving, it.added, it.is_safe, freed == one.to - one.from)
      })

      offers = offers_for(Span { from: one.from, to: one.to }, giver.id, cruise, limits)
      expect offers.map(it => (it.handover, it.saving, it.added, it.is_safe, it.ends_shortfall))
        == expected
    }
  }
}

test "each shortfall's offers are those that trying every duty on everyone gives" {
  set_time_limit(240s)
  cruise = planned(voyage.invent(1), luggage_plan()) else panic("the plan is allowed")
  expect_offers_as_modeled(cruise, cruise.crew, Limits {})
}

test "so they are on the other routes, where weeks fall short too" {
  set_time_limit(240s)
  cruise = voyage.invent(each(2, 3))
  limits = Limits { daily: 11 * hour, weekly: 90 * hour, unbroken: 5 * hour }
  expect_offers_as_modeled(cruise, cruise.crew.filter(person => person.id % 5 == 0), limits)
}

test "so they are on a short voyage that's made at random" (seed: u32) {
  set_time_limit(240s)
  (cruise, limits) = random_crew(seed)
  expect_offers_as_modeled(cruise, cruise.crew, limits)
}
