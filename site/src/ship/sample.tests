// A voyage of five days and three people, which is small enough to work out by hand.
import ../rules/calendar { Calendar }
import ../rules/limits { full_day, hour }
import ./crew { Duty, Job, Person }
import ./itinerary { DayPlan, Drill, Event, Itinerary }
import ./routes { DayKind }
import ./voyage { Voyage, voyage_of }

// Days count from 1 here, as they do on the page.
pub fn duty(job: Job, day: Int, from_hour: Int, to_hour: Int, cause: Event? = none) -> Duty {
  midnight = (day - 1) * full_day
  Duty { job, from: midnight + from_hour * hour, to: midnight + to_hour * hour, cause }
}

fn daily(job: Job, from_hour: Int, to_hour: Int) -> List<Duty> {
  List.filled_by(5, index => duty(job, index + 1, from_hour, to_hour))
}

fn plan(place: Str, kind: DayKind, drill: Drill? = none) -> DayPlan {
  DayPlan { place, kind, arrives: 7 * hour, departs: 18 * hour, drill }
}

// The clocks go forward early on day 4.
pub fn sample_voyage() -> Voyage {
  plans = [
    plan("At sea", :sea),
    plan("Ibiza", :late),
    plan("Elba", :tender, drill: Drill { kind: :fire, starts: 10 * hour }),
    plan("At sea", :sea),
    plan("At sea", :sea),
  ]

  calendar = Calendar([:steady, :steady, :steady, :forward, :steady])
  voyage_of(Itinerary { name: "Sample", plans, calendar }, [ana(), ben(), cy()])
}

// She works late in Ibiza and early in Elba, though neither day has more than 13 hours of work.
fn ana() -> Person {
  extras = [
    duty(:deck_party, 2, 21, 24, cause: :port_call(1)),
    duty(:early_breakfast, 3, 6, 9, cause: :port_call(2)),
    duty(:fire_drill, 3, 10, 11, cause: :drill(2)),
  ]

  Person { id: 0, name: "Ana", role: :waiter, duties: daily(:dinner, 12, 21) + extras }
}

// He has six hours off each night, until the clocks take one of them.
fn ben() -> Person {
  duties = daily(:breakfast, 5, 10) + daily(:lunch, 12, 14) + daily(:dinner, 18, 23)
  Person { id: 1, name: "Ben", role: :cook, duties }
}

// He works 15 hours on day 2, which any timesheet would show.
fn cy() -> Person {
  Person {
    id: 2,
    name: "Cy",
    role: :bartender,
    duties: daily(:bar, 8, 16) + [duty(:deep_clean, 2, 16, 23)],
  }
}
