// Invents a voyage's port times and drills, and works out its clock changes.
import random { Rng }
import ../rules/calendar { Calendar, ClockChange, clock_text }
import ../rules/limits { hour }
import ./routes { DayKind, Route, Stop }

const drill_count = 5
const drill_times = [9 * hour + 30, 10 * hour + 30, 14 * hour + 30, 15 * hour + 30]

pub table DrillKind | title: Str       | minutes: Int {
  fire              | "Fire drill"     | 75
  lifeboat          | "Lifeboat drill" | 105
}

pub data Drill { kind: DrillKind, starts: Int }

// Its times are minutes past midnight on the ship's clocks, and a sea day makes no use of them.
pub data DayPlan { place: Text, kind: DayKind, arrives: Int, departs: Int, drill: Drill? = none }

pub data Itinerary { name: Text, plans: List<DayPlan>, calendar: Calendar }

// Something that disturbs the routine. Each holds the index of its day.
pub type Event = port_call(Int) | drill(Int) | clock_change(Int)

pub fn Event.day(self) -> Int {
  match self {
    :port_call(day) | :drill(day) | :clock_change(day) => day
  }
}

pub fn invent(route: Route, edit rng: Rng) -> Itinerary {
  var plans = route.stops.map(stop => plan_for(stop, edit rng))
  days_between_drills = plans.size / drill_count
  for number in 0..drill_count {
    day = 1 + number * days_between_drills + rng.below(days_between_drills - 1)
    kind = DrillKind.all[number % DrillKind.all.size]
    plans[day].drill = Drill { kind, starts: drill_times[rng.below(drill_times.size)] }
  }

  Itinerary { name: route.name, plans, calendar: Calendar(clock_changes(route.stops)) }
}

fn plan_for(stop: Stop, edit rng: Rng) -> DayPlan {
  (arrives, departs) = match stop.kind {
    :turnaround => (5 * hour + 30, 17 * hour)
    :late => (8 * hour, 22 * hour)
    :sea | :docked | :tender => (6 * hour + 30, 17 * hour)
  }

  DayPlan {
    place: stop.place,
    kind: stop.kind,
    arrives: arrives + 30 * rng.below(3),
    departs: departs + 30 * rng.below(3),
  }
}

fn clock_changes(stops: [Stop]) -> List<ClockChange> {
  List.filled_by(stops.size, day => match stops[day].zone - stops[max(day - 1, 0)].zone {
    0 => ClockChange.steady
    1 => ClockChange.forward
    -1 => ClockChange.back
    else => panic("a route crosses at most one time zone in a night")
  })
}

pub fn Itinerary.events(self) -> List<Event> {
  var events = List<Event>()
  for day, plan in @plans {
    if @calendar.days[day].change != :steady { events.push(:clock_change(day)) }
    if plan.kind != :sea { events.push(:port_call(day)) }
    if plan.drill is not none { events.push(:drill(day)) }
  }

  events
}

pub fn Itinerary.drill_on(self, day: Int) -> Drill? { (try @plans.get(day)).drill }

pub fn Itinerary.title_of(self, event: Event) -> Text {
  match event {
    :port_call(day) => @plans[day].place
    :drill(day) => (@plans[day].drill else panic("that day has no drill")).kind.title
    :clock_change(day) => "Clocks {@calendar.days[day].change.name}"
  }
}

// Returns when the event was, and what sort it was if its title doesn't say.
pub fn Itinerary.detail_of(self, event: Event) -> Text {
  plan = @plans[event.day()]
  day = "Day {event.day() + 1}"
  match event {
    :port_call(_) => "{day}, {plan.kind.title.lower_ascii()}"
    :drill(_) if plan.drill is some(drill) => "{day}, {clock_text(drill.starts)}"
    else => day
  }
}

pub fn Itinerary.describe(self, event: Event) -> Text { "{@title_of(event)} ({@detail_of(event)})" }
