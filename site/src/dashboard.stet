// What the page is looking at, and all that follows from it.
import ./findings/incidents
import ./rules/limits { Limits }
import ./rules/spans { Span }
import ./ship/voyage

pub live limits = Limits {}
pub live cruise = voyage.invent(1)
pub live calendar = @cruise.itinerary.calendar
pub live shown_incidents = incidents.find(@cruise, @limits)
pub live whole_voyage = Span { from: 0, to: @calendar.end() }
