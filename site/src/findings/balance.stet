// A clock change's balance: the time that people spent short over the whole voyage, less what it
// would be with that day's clocks left alone. A saving is negative.
import ../rules/calendar { Calendar }
import ../rules/limits { Limits }
import ../rules/shortfalls { RestCurves }
import ../ship/crew { Person, Role }
import ../ship/voyage { Voyage }
import ./selection { Group }

data Measured { role: Role, rest: RestCurves }

// The crew's rest on the real voyage, and again without each day's clock change. Measuring it is
// the slow part, and is done once for a voyage, so that moving a limit stays smooth.
pub type ClockTrials { real: List<Measured>, without: Map<Int, List<Measured>> }

pub fn ClockTrials.new(voyage: Voyage) -> ClockTrials {
  calendar = voyage.itinerary.calendar
  var without = Map<Int, List<Measured>>()
  for index, day in calendar.days {
    if day.change != :steady {
      without[index] = measure(voyage.crew, calendar.without_change_on(index))
    }
  }

  ClockTrials { real: measure(voyage.crew, calendar), without }
}

fn measure(crew: [Person], calendar: Calendar) -> List<Measured> {
  crew.map(person => Measured {
    role: person.role,
    rest: RestCurves(person.spans(calendar), calendar.end()),
  })
}

pub fn ClockTrials.balance(self, day: Int, group: Group, limits: Limits) -> Int {
  steady = @without.get(day) else panic("the clocks didn't change that day")
  time_short(@real, group, limits) - time_short(steady, group, limits)
}

// Everyone in the group counts, since someone who was never short may have the change to thank.
fn time_short(crew: [Measured], group: Group, limits: Limits) -> Int {
  crew.sum(one => if group.has(one.role) {
    one.rest.short_minutes(limits).total_length()
  } else {
    0
  })
}
