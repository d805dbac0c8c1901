// A clock change's balance: the time that people spent short over the whole voyage, less what it
// would be with that day's clocks left alone. A saving is negative.
import ../rules/calendar { Calendar }
import ../rules/limits { Limits }
import ../ship/crew { Department, Person }
import ../ship/voyage { Voyage }
import ./crew_rest {
  Measured, is_measure_of, measure, measured_short, measuring_loses_nothing, really_short,
  time_short,
}
import ./selection { Group }

part proofs/balance

// The crew's rest on the real voyage, and again without each day's clock change. Measuring it is
// the slow part, and is done once for a voyage, so that moving a limit stays smooth.
pub type ClockTrials { real: List<Measured>, without: Map<Int, List<Measured>> }

pub fn ClockTrials.new(voyage: Voyage) -> ClockTrials {
  claim is_measure_of(result.real, voyage.crew, voyage.itinerary.calendar)
  claim every index in 0..voyage.itinerary.calendar.days.size {
    is_tried(index, result.without, voyage)
  }

  calendar = voyage.itinerary.calendar
  var without = Map<Int, List<Measured>>()
  for index, day in calendar.days {
    if day.change != :steady {
      without[index] = measure(voyage.crew, calendar.without_change_on(index))
    }
  }

  ClockTrials { real: measure(voyage.crew, calendar), without }
}

spec fn is_tried(day: Int, without: Map<Int, List<Measured>>, voyage: Voyage) -> Bool {
  calendar = voyage.itinerary.calendar
  if calendar.days[day].change != :steady and calendar.without_change_on(day) returns steady {
    without.get(day) is some(measured) and is_measure_of(measured, voyage.crew, steady)
  }
}

// Everyone in the group counts, since someone who was never short may have the change to thank.
pub fn ClockTrials.balance(self, day: Int, group: Group, limits: Limits) -> Int {
  claim @without.get(day) is some(steady)
    and result == measured_short(@real, group, limits) - measured_short(steady, group, limits)

  steady = @without.get(day) else panic("the clocks didn't change that day")
  time_short(@real, group, limits) - time_short(steady, group, limits)
}

spec fn true_balance(
  crew: [Person],
  real: Calendar,
  steady: Calendar,
  group: Group,
  limits: Limits,
) -> Int {
  really_short(crew, real, group, limits) - really_short(crew, steady, group, limits)
}

// This makes the calls that the page does, from the rosters to a balance.
pub proof fn a_balance_is_the_difference_in_real_minutes(
  voyage: Voyage,
  day: Int,
  group: Group,
  limits: Limits,
) {
  require 0 <= day < voyage.itinerary.calendar.days.size
  require voyage.itinerary.calendar.days[day].change != :steady

  spec calendar = voyage.itinerary.calendar
  claim if ClockTrials(voyage) returns trials
      and trials.balance(day, group, limits) returns balance
      and calendar.without_change_on(day) returns steady {
    balance == true_balance(voyage.crew, calendar, steady, group, limits)
  }

  if ClockTrials(voyage) returns trials
      and calendar.without_change_on(day) returns steady
      and trials.without.get(day) is some(measured) {
    measuring_loses_nothing(trials.real, voyage.crew, calendar, group, limits)
    measuring_loses_nothing(measured, voyage.crew, steady, group, limits)
  }
}

// No minute is lost between the departments, or counted in two of them.
pub proof fn the_departments_add_up_to_the_crew(
  crew: [Person],
  real: Calendar,
  steady: Calendar,
  limits: Limits,
) {
  claim true_balance(crew, real, steady, :everyone, limits) == Department.all.sum(
    department => true_balance(crew, real, steady, :department(department), limits)
  )

  everyone_is_in_one_department(crew, real, limits)

  // And so they are with the clocks left alone.
  everyone_is_in_one_department(crew, steady, limits)
}
