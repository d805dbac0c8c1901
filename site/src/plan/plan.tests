import random { Rng }
import ../model { real_times, roster_times }
import ../rules/calendar { rostered }
import ../ship/crew { Duty, Job, Role }
import ../ship/itinerary { Event }
import ../ship/sample { random_crew }
import ../ship/voyage
import ./cases { drill_at, handing, luggage_plan, marisols_hour, named }
import ./changes { DutyName, Handover, name_of }
import ./parts { Part }
import ./plan_model { changed, planned }

fn first_plan(changes: [Change]) -> Plan {
  replayed = replay(voyage.invent(1), changes)
  expect replayed.dropped == []
  replayed.plan
}

test "a change can't be taken back while a later one needs it" {
  var plan = first_plan(luggage_plan())
  expect replay(plan.original, luggage_plan()[2..]).dropped == [0]
  expect plan.take_back(1) == 2 and plan == first_plan(luggage_plan())
  for index in [0, 1, 0] { expect plan.take_back(index) is none }
  expect plan.changes == [] and plan.voyage == plan.original
}

test "a duty can be handed on, and back, and then it's the first later change that's named" {
  var plan = first_plan([
    handing("Lucia Reyes", :mooring, 19, (530, 700), "Arjun Horvat"),
    drill_at(3, 800),
    handing("Arjun Horvat", :mooring, 19, (530, 700), "Lucia Reyes"),
    handing("Lucia Reyes", :mooring, 19, (530, 700), "Arjun Horvat"),
  ])
  expect plan.take_back(0) == 2 and plan.take_back(2) == 3 and plan.take_back(3) is none
}

test "moving a drill again replaces its move, and its original time removes it" {
  var plan = first_plan(luggage_plan())
  expect plan.add(drill_at(18, 1800))
  expect plan.changes == [drill_at(18, 1800)] + luggage_plan()[1..]
  for _ in 0..2 {
    expect plan.add(drill_at(18, 1430)) and plan == first_plan(luggage_plan()[1..])
  }
}

test "a drill can't be handed over, or moved outside its hours, and nobody takes their own duty" {
  :handover(mooring) =
    handing("Lucia Reyes", :mooring, 19, (530, 700), "Arjun Horvat") else panic("it's one")
  :handover(drill) =
    handing("Lucia Reyes", :fire_drill, 18, (1430, 1545), "Arjun Horvat") else panic("it's one")
  expect [mooring, drill].all(wish => wish.duty.find_in(named("Lucia Reyes")) is not none)
  wishes: List<Change> = [
    :handover(drill),
    handing("Lucia Reyes", :mooring, 19, (530, 700), "Lucia Reyes"),
    handing("Lucia Reyes", :mooring, 19, (530, 700), "Dario Moreau"),
    :handover(Handover { ..mooring, giver: -1 }),
    :handover(Handover { ..mooring, taker: 60 }),
    :handover(Handover { ..mooring, duty: DutyName { ..mooring.duty, to: rostered(0) } }),
    drill_at(18, 730),
    drill_at(18, 1830),
    drill_at(18, 815),
    drill_at(17, 800),
    drill_at(0, 800),
    drill_at(22, 800),
  ]

  expect replay(voyage.invent(1), wishes)
    == Replayed { plan: first_plan([]), dropped: List.filled_by(12, index => index) }
}

test "a part can't be taken back while either piece has been handed on, and then leaves no trace" {
  first = handing("Oksana Haddad", :luggage, 8, (2230, 2530), "Dario Moreau", part: :last_hour)
  second = each(
    handing("Oksana Haddad", :luggage, 8, (2230, 2430), "Dario Moreau"),
    handing("Oksana Haddad", :luggage, 8, (2230, 2430), "Dario Moreau", part: :first_hour),
    handing("Dario Moreau", :luggage, 9, (30, 130), "Oksana Haddad"),
  )
  var plan = first_plan([first, drill_at(3, 800), second])
  expect plan.take_back(0) == 2 and plan == first_plan([first, drill_at(3, 800), second])
  for index in [2, 0] { expect plan.take_back(index) is none }
  expect plan == first_plan([drill_at(3, 800)])
}

test "only the part has to be clear of the colleague's duties" {
  // Dario Yilmaz takes the last hour, and is then busy for some of the last two, but not the first.
  var plan = first_plan([marisols_hour()])
  for part in [none, some(Part.last_hour), some(Part.last_two_hours)] {
    expect not plan.add(handing("Paolo Tan", :luggage, 1, (2230, 2530), "Dario Yilmaz", part: part))
  }

  expect plan.add(
    handing("Paolo Tan", :luggage, 1, (2230, 2530), "Dario Yilmaz", part: :first_two_hours)
  )
}

// Most of these are among a few people's first duties, so that they bear on one another.
fn random_change(cruise: Voyage, edit rng: Rng) -> Change {
  if rng.chance(0.3) {
    return drill_at(rng.between(2, 7), 50 * rng.between(15, 37) - 20 * rng.below(2))
  }

  (giver, taker) = (cruise.crew[rng.below(4)], rng.below(4))
  early = giver.duties.filter(duty => 1440 <= duty.from.minute < 3 * 1440)
  duty = early.get(rng.below(12)) else giver.duties[0]
  :handover(Handover { giver: giver.id, taker, duty: name_of(duty) })
}

fn work_by_role(cruise: Voyage) -> Map<(Role, Duty), Int> {
  var work = Map<(Role, Duty), Int>()
  for person in cruise.crew {
    for duty in person.duties {
      if duty.job.kind != :drill { work.get_or_insert((person.role, duty), 0) += 1 }
    }
  }

  work
}

// Returns the plan that's left after thirty steps.
fn expect_steps_as_modeled(
  original: Voyage,
  edit rng: Rng,
  next_change: fn(Voyage, edit Rng) -> Change,
) -> Plan {
  var plan = replay(original, []).plan
  for _ in 0..30 {
    if plan.changes.is_empty() or rng.chance(0.85) {
      change = next_change(plan.voyage, edit rng)
      expected = changed(plan.voyage, change)
      expect plan.add(change) == (expected is not none)
      if expected is some(cruise) { expect plan.voyage == cruise }
    } else {
      (index, before) = (rng.below(plan.changes.size), plan.changes)
      others = before[..index] + before[index + 1..]
      match plan.take_back(index) {
        none => expect plan.changes == others and plan.voyage == planned(original, others)
        some(later) => {
          expect plan.changes == before and planned(original, others[..later - 1]) is not none
          expect planned(original, others[..later]) is none
        }
      }
    }

    expect replay(original, plan.changes) == Replayed { plan, dropped: [] }
  }

  plan
}

test "random changes and takings back match the model, lose no work, and replay" (seed: u32) {
  set_time_limit(120s)
  var rng = random.new(seed)
  original = voyage.invent(1 + rng.below(3))
  plan = expect_steps_as_modeled(original, edit rng, random_change)
  expect work_by_role(plan.voyage) == work_by_role(original)
}

// This favors the end of someone's list, where the pieces are.
fn random_handover(cruise: Voyage, edit rng: Rng) -> Change {
  (giver, taker) = (cruise.crew[rng.below(4)], rng.below(4))
  back = rng.below(if rng.chance(0.5) { 2 } else { 30 })
  duty = giver.duties.reversed().get(back % max(1, giver.duties.size))
    else Duty { job: :bar, from: rostered(0), to: rostered(0) }
  :handover(Handover {
    giver: giver.id,
    taker,
    duty: name_of(duty),
    part: Part.all.get(rng.below(5)),
  })
}

fn minutes_by_role(cruise: Voyage, times: [Int]) -> Map<(Role, Job, Event?, Int), Int> {
  var work = Map<(Role, Job, Event?, Int), Int>()
  for person in cruise.crew {
    for duty in person.duties {
      (from, to) = real_times(duty, times)
      for minute in from..to {
        work.get_or_insert((person.role, duty.job, duty.cause, minute), 0) += 1
      }
    }
  }

  work
}

test "random parts among clock changes match the model, and can all be taken back" (seed: u32) {
  set_time_limit(120s)
  var rng = random.new(seed)
  original = random_crew(seed).0
  var plan = expect_steps_as_modeled(original, edit rng, random_handover)
  for steady_day in [none, some(1)] {
    times = roster_times(original, steady_day: steady_day)
    expect minutes_by_role(plan.voyage, times) == minutes_by_role(original, times)
  }

  for index in reverse 0..plan.changes.size { expect plan.take_back(index) is none }
  expect plan.voyage == original
}
