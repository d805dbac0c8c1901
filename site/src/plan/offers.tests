import ../model { expected_incidents }
import ../rules/limits { hour }
import ../ship/sample { random_crew }
import ../ship/voyage
import ./cases { luggage_plan, marisols_hour, named }
import ./plan { replay }
import ./plan_model { modeled_offers, planned }
import ./suggest { suggest }

fn expect_offers_as_modeled(
  cruise: Voyage,
  givers: [Person],
  limits: Limits,
  in_part: Bool = false,
) {
  all = expected_incidents(cruise, limits)
  for giver in givers {
    modeled = modeled_offers([giver], cruise, limits, in_part: in_part)
      .filter(it => it.is_safe or not in_part)
    for one in all.filter(it => it.person.id == giver.id) {
      expected = modeled.filter_map(it => {
        freed = it.freed.count(minute => one.from <= minute < one.to)
        if freed == 0 { return none }
        (it.handover, it.saving, it.added, it.is_safe, freed == one.to - one.from)
      })

      shortfall = Span { from: one.from, to: one.to }
      offers = if in_part {
        safe_parts_for(shortfall, giver.id, cruise, limits)
      } else {
        offers_for(shortfall, giver.id, cruise, limits)
      }

      expect offers.map(it => (it.handover, it.saving, it.added, it.is_safe, it.ends_shortfall))
        == expected
    }
  }
}

test "each shortfall's offers are those that trying every duty on everyone gives" {
  set_time_limit(240s)
  cruise = planned(voyage.invent(1), luggage_plan()) else panic("the plan is allowed")
  expect_offers_as_modeled(cruise, cruise.crew, Limits {})
}

test "the offers are the model's on the other routes, where weeks fall short too" {
  set_time_limit(240s)
  cruise = voyage.invent(each(2, 3))
  limits = Limits { daily: 11 * hour, weekly: 90 * hour, unbroken: 5 * hour }
  expect_offers_as_modeled(cruise, cruise.crew.filter(person => person.id % 5 == 0), limits)
}

test "the offers are the model's on a short voyage that's made at random" (seed: u32) {
  set_time_limit(240s)
  (cruise, limits) = random_crew(seed)
  expect_offers_as_modeled(cruise, cruise.crew, limits)
}

test "each shortfall's safe parts are those that trying every part on everyone gives" {
  set_time_limit(240s)
  cruise = planned(voyage.invent(1), [marisols_hour()]) else panic("the plan is allowed")
  third = each(0, 1, 2)
  expect_offers_as_modeled(
    cruise,
    cruise.crew.filter(person => person.id % 3 == third),
    Limits {},
    in_part: true,
  )
}

test "the safe parts are the model's on the other routes, where weeks fall short too" {
  set_time_limit(240s)
  cruise = voyage.invent(each(2, 3))
  limits = Limits { daily: 11 * hour, weekly: 84 * hour, unbroken: 5 * hour }
  expect_offers_as_modeled(
    cruise,
    cruise.crew.filter(person => person.id % 10 == 0),
    limits,
    in_part: true,
  )
}

test "the offers are the model's on a random voyage, as one part after another is chosen" (
  seed: u32,
) {
  set_time_limit(240s)
  (original, limits) = random_crew(seed)
  var plan = replay(original, []).plan
  for _ in 0..2 {
    cruise = copy plan.voyage
    for in_part in [false, true] {
      expect_offers_as_modeled(cruise, cruise.crew, limits, in_part: in_part)
    }

    first = modeled_offers(cruise.crew, cruise, limits, in_part: true).first() else break
    expect plan.add(:handover(first.handover))
  }
}

// Returns how many safe parts each of these people's shortfalls has, by when it begins.
fn part_counts(people: [Person], cruise: Voyage) -> List<(Text, Int)> {
  calendar = cruise.itinerary.calendar
  people.flat_map(person => {
    person.rest(calendar).short_minutes(Limits {}).spans.map(span => {
      (calendar.moment_text(span.from), safe_parts_for(span, person.id, cruise, Limits {}).size)
    })
  })
}

test "Hana Alvarez has eleven safe parts, and after suggesting, 59 of the 71 shortfalls have some" {
  set_time_limit(240s)
  var plan = replay(voyage.invent(1), []).plan
  expect part_counts([named("Hana Alvarez")], plan.voyage).has(("Day 9, 09:59", 11))
  expect suggest(edit plan, :everyone, Limits {}) == 33
  counts = part_counts(plan.voyage.crew, plan.voyage)
  expect (counts.count(it => it.1 > 0), counts.size) == (59, 71)
}
