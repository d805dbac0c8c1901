import ../rules/calendar { rostered }
import ../rules/limits { Limits }
import ../rules/shortfalls
import ../rules/spans { Span }

pub fn voyage_of(take itinerary: Itinerary, take crew: List<Person>) -> Voyage {
  Voyage { itinerary, crew }
}

test "a number always gives the same voyage, and the next gives another" {
  expect invent(4) == invent(4)
  expect invent(4).crew != invent(7).crew
  expect [1, 2, 3].map(number => invent(number).itinerary.name)
    == ["Mediterranean", "Baltic", "Caribbean"]
}

test "everyone has their own name, and attends every drill" {
  made = invent(each(1, 2, 3))
  expect made.crew.size == 60
  expect Set.of(made.crew.map(person => person.name)).size == 60
  for id, person in made.crew {
    expect person.id == id
    expect person.duties.count(duty => duty.job.kind == :drill) == 5
  }
}

test "everyone's drills run from the itinerary's start to its end" {
  made = invent(each(1, 2, 3))
  for day, today in made.itinerary.plans {
    drill = today.drill else continue
    from = day * full_day + drill.starts
    expected = Duty {
      job: job_for(drill.kind),
      from: rostered(from),
      to: rostered(from + drill.kind.minutes),
      cause: :drill(day),
    }

    expect made.crew.all(person => person.duties.has(expected))
  }
}

test "just the port work and the drills have a cause" {
  made = invent(each(1, 2, 3))
  events = made.itinerary.events()
  for duty in made.crew.flat_map(person => person.duties) {
    expect (duty.cause is some(:port_call(_))) == (duty.job.kind == :port)
    expect (duty.cause is some(:drill(_))) == (duty.job.kind == :drill)
    if duty.cause is some(cause) { expect events.has(cause) }
  }
}

test "the routine by itself keeps to the usual limits" {
  made = invent(each(1, 2, 3))
  for person in made.crew {
    routine = person.duties.filter(duty => duty.job.kind is :watch | :routine)
    times = routine.map(duty => Span { from: duty.from.minute, to: duty.to.minute })
    expect shortfalls.find(times, Limits {}, 21 * full_day).is_empty()
  }
}
