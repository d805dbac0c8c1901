// A clock change's balance: the time that people spent short over the whole voyage, less what it
// would be with that day's clocks left alone. A saving is negative.
import ../rules/calendar { Calendar }
import ../rules/limits { Limits }
import ../rules/shortfalls { short_minutes }
import ../ship/crew { Person }
import ../ship/voyage { Voyage }
import ./selection { Group }

pub fn balance_of(day: Int, voyage: Voyage, group: Group, limits: Limits) -> Int {
  calendar = voyage.itinerary.calendar
  time_short(voyage.crew, calendar, group, limits)
    - time_short(voyage.crew, calendar.without_change_on(day), group, limits)
}

// Everyone in the group counts, since someone who was never short may have the change to thank.
fn time_short(crew: [Person], calendar: Calendar, group: Group, limits: Limits) -> Int {
  crew
    .filter(person => group.has(person.role))
    .sum(person => short_minutes(person.spans(calendar), limits, calendar.end()).total_length())
}
