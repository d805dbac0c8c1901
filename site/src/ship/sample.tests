// A voyage of five days and three people, which is small enough to work out by hand.
import random { Rng }
import ../rules/calendar { Calendar, ClockChange, rostered }
import ../rules/limits { Limits, full_day, hour }
import ./crew { Duty, Job, Person }
import ./itinerary { DayPlan, Drill, Event, Itinerary }
import ./routes { DayKind }
import ./voyage { Voyage, voyage_of }

// These are within the sliders' ranges, and leave many people short for days on end.
pub const strict_limits = Limits { daily: 12 * hour, weekly: 90 * hour, unbroken: 7 * hour }

// Days count from 1 here, as they do on the page.
pub fn duty(job: Job, day: Int, from_hour: Int, to_hour: Int, cause: Event? = none) -> Duty {
  midnight = rostered((day - 1) * full_day)
  Duty { job, from: midnight.plus(from_hour * hour), to: midnight.plus(to_hour * hour), cause }
}

fn daily(job: Job, from_hour: Int, to_hour: Int) -> List<Duty> {
  List.filled_by(5, index => duty(job, index + 1, from_hour, to_hour))
}

fn plan(place: Str, kind: DayKind, drill: Drill? = none) -> DayPlan {
  DayPlan { place, kind, arrives: 7 * hour, departs: 18 * hour, drill }
}

// The clocks go forward early on day 4.
pub fn sample_voyage() -> Voyage {
  plans = [
    plan("At sea", :sea),
    plan("Ibiza", :late),
    plan("Elba", :tender, drill: Drill { kind: :fire, starts: 10 * hour }),
    plan("At sea", :sea),
    plan("At sea", :sea),
  ]

  calendar = Calendar([:steady, :steady, :steady, :forward, :steady])
  voyage_of(Itinerary { name: "Sample", plans, calendar }, [ana(), ben(), cy()])
}

// She works late in Ibiza and early in Elba, though neither day has more than 13 hours of work.
fn ana() -> Person {
  extras = [
    duty(:deck_party, 2, 21, 24, cause: :port_call(1)),
    duty(:early_breakfast, 3, 6, 9, cause: :port_call(2)),
    duty(:fire_drill, 3, 10, 11, cause: :drill(2)),
  ]

  Person { id: 0, name: "Ana", role: :waiter, duties: daily(:dinner, 12, 21) + extras }
}

// He has six hours off each night, until the clocks take one of them.
fn ben() -> Person {
  duties = daily(:breakfast, 5, 10) + daily(:lunch, 12, 14) + daily(:dinner, 18, 23)
  Person { id: 1, name: "Ben", role: :cook, duties }
}

// He works 15 hours on day 2, which any timesheet would show.
fn cy() -> Person {
  Person {
    id: 2,
    name: "Cy",
    role: :bartender,
    duties: daily(:bar, 8, 16) + [duty(:deep_clean, 2, 16, 23)],
  }
}

// This is `random_voyage` with three cooks, who can hand duties to one another, and a host.
pub fn random_crew(seed: u32) -> (Voyage, Limits) {
  (cruise, limits) = random_voyage(seed)
  var rng = random.new(seed +% 1)
  crew = List.filled_by(4, id => Person {
    id,
    name: "Person {id}",
    role: if id == 2 { :host } else { :cook },
    duties: random_duties(cruise.itinerary.plans.size, edit rng),
  })

  (voyage_of(cruise.itinerary, crew), limits)
}

// The invented routes never change the clocks on their first or last day, and few of their duties
// start or stop near a change. This has one person with work at any time, and limits to go with it.
pub fn random_voyage(seed: u32) -> (Voyage, Limits) {
  var rng = random.new(seed)
  day_count = rng.between(2, 9)
  calendar = Calendar(List.filled_by(day_count, _ => ClockChange.all[rng.below(3)]))
  plans = List.filled_by(day_count, _ => plan("Elba", DayKind.all[rng.between(1, 4)]))
  duties = random_duties(day_count, edit rng)
  limits = Limits {
    daily: rng.between(6 * hour, 16 * hour),
    weekly: rng.between(56 * hour, 112 * hour),
    unbroken: rng.between(2 * hour, 10 * hour),
  }

  crew = [Person { id: 0, name: "Di", role: :cook, duties }]
  (voyage_of(Itinerary { name: "Random", plans, calendar }, crew), limits)
}

fn random_duties(day_count: Int, edit rng: Rng) -> List<Duty> {
  var duties = List<Duty>()
  for day in 0..day_count {
    for cause in [none, none, some(Event.port_call(day))] {
      from = rostered(day * full_day + 15 * rng.between(-8, 96))
      job = Job.all[rng.below(Job.all.size)]
      duties.push(Duty { job, from, to: from.plus(15 * rng.below(32)), cause })
    }
  }

  duties
}
