// Who is aboard, and the jobs that they do.
import json { Json }
import ../rules/calendar { Calendar, RosterTime, mark_of, roster_mark }
import ../rules/limits { full_day }
import ../rules/shortfalls { RestCurves }
import ../rules/spans { Span, covers }
import ./itinerary { Event }

pub table Department | title: Str {
  deck               | "Deck"
  engine             | "Engine"
  galley             | "Galley"
  dining             | "Dining"
  housekeeping       | "Housekeeping"
  guests             | "Guest services"
}

pub table Role | title: Str       | department: Department | headcount: Int {
  officer      | "Bridge officer" | :deck                  | 3
  seafarer     | "Able seafarer"  | :deck                  | 5
  guard        | "Security guard" | :deck                  | 4
  engineer     | "Engineer"       | :engine                | 3
  fitter       | "Fitter"         | :engine                | 4
  cook         | "Cook"           | :galley                | 6
  baker        | "Baker"          | :galley                | 3
  dishwasher   | "Dishwasher"     | :galley                | 4
  waiter       | "Waiter"         | :dining                | 6
  bartender    | "Bartender"      | :dining                | 4
  steward      | "Cabin steward"  | :housekeeping          | 6
  launderer    | "Laundry hand"   | :housekeeping          | 4
  performer    | "Performer"      | :guests                | 4
  host         | "Tour host"      | :guests                | 4
}

pub table DutyKind | title: Str {
  watch            | "Watches"
  routine          | "Routine work"
  port             | "Port work"
  drill            | "Drills"
  call_out         | "Call-outs"
}

pub table Job     | title: Str             | kind: DutyKind {
  bridge_watch    | "Bridge watch"         | :watch
  engine_watch    | "Engine watch"         | :watch
  patrol          | "Security patrol"      | :watch
  inspections     | "Logs and inspections" | :routine
  deck_work       | "Deck work"            | :routine
  repairs         | "Repairs"              | :routine
  breakfast       | "Breakfast service"    | :routine
  lunch           | "Lunch service"        | :routine
  dinner          | "Dinner service"       | :routine
  baking          | "Night baking"         | :routine
  bar             | "Bar shift"            | :routine
  cabins          | "Cabin round"          | :routine
  turndown        | "Evening turndown"     | :routine
  laundry         | "Laundry shift"        | :routine
  rehearsal       | "Rehearsal"            | :routine
  show            | "Evening show"         | :routine
  tour_desk       | "Tour desk"            | :routine
  mooring         | "Mooring stations"     | :port
  standby         | "Engine standby"       | :port
  gangway         | "Gangway checks"       | :port
  early_breakfast | "Early breakfast"      | :port
  tours           | "Tour dispatch"        | :port
  tenders         | "Tender boats"         | :port
  deck_party      | "Deck party"           | :port
  buffet          | "Midnight buffet"      | :port
  luggage         | "Luggage night"        | :port
  changeover      | "Cabin changeover"     | :port
  stores          | "Loading stores"       | :port
  bunkering       | "Bunkering"            | :port
  fire_drill      | "Fire drill"           | :drill
  lifeboat_drill  | "Lifeboat drill"       | :drill
  alarm           | "Engine alarm"         | :call_out
  disturbance     | "Guest disturbance"    | :call_out
  deep_clean      | "Emergency deep clean" | :call_out
}

pub Job is Json

// `cause` is the port call or the drill that the duty is part of.
pub data Duty { job: Job, from: RosterTime, to: RosterTime, cause: Event? = none } where from <= to

pub data Person { key id: Int, name: Text, role: Role, duties: List<Duty> }

pub fn Duty.span(self, calendar: Calendar) -> Span { calendar.real_span(@from, @to) }

// Whether it begins before the voyage or ends after it, so that its span leaves some of it out.
pub fn Duty.runs_over(self, calendar: Calendar) -> Bool {
  claim result == not is_within_voyage(self, calendar)

  @from.minute < 0 or @to > RosterTime { minute: calendar.days.size * full_day }
}

pub spec fn is_within_voyage(duty: Duty, calendar: Calendar) -> Bool {
  0 <= duty.from.minute and mark_of(duty.to) <= (calendar.days.size * 1440, 0)
}

pub spec fn is_rostered(duty: Duty, mark: (Int, Int)) -> Bool {
  mark_of(duty.from) <= mark < mark_of(duty.to)
}

// This is the work that the claims about a person's rest refer to: each real minute at which any of
// their duties is on the roster, whatever its kind.
pub spec fn work_of(person: Person, calendar: Calendar) -> [Span] {
  claim every index, day in calendar.days {
    every minute in day.span.from..day.span.to {
      covers(result, minute)
        == person.duties.any(duty => is_rostered(duty, roster_mark(index, day, minute)))
    }
  }

  person.duties.map(duty => duty.span(calendar))
}

pub fn Person.spans(self, calendar: Calendar) -> List<Span> {
  claim identical(result, work_of(self, calendar))

  @duties.map(duty => duty.span(calendar))
}

pub fn Person.rest(self, calendar: Calendar) -> RestCurves {
  claim identical(result.duties, work_of(self, calendar)) and result.end == calendar.end()

  RestCurves(@spans(calendar), calendar.end())
}
