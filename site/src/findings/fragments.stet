// How rest was broken up: each minute of it is classed by the length of the rest that it was in.
import ../rules/calendar { Calendar, Day }
import ../rules/limits { hour }
import ../rules/rest { rest_between }
import ../rules/spans { Span, covers, merge, overlap_is_a_count }
import ../ship/crew { Person, work_of }

part proofs/fragments

// How long a whole rest was.
pub table LengthBand | title: Str {
  scrap              | "Under 2 h"
  nap                | "2 to 4 h"
  short_sleep        | "4 to 6 h"
  sleep              | "6 to 8 h"
  long_sleep         | "8 h and up"
  // A rest that runs off either end of the record may have been any length.
  cut_off            | "Unknown"
}

fn band_for(rest: Span, end: Int) -> LengthBand {
  length = rest.length()
  if length >= 8 * hour { return :long_sleep }
  if rest.from == 0 or rest.to == end { return :cut_off }
  if length < 2 * hour {
    :scrap
  } else if length < 4 * hour {
    :nap
  } else if length < 6 * hour {
    :short_sleep
  } else {
    :sleep
  }
}

// The minutes of rest in each band, added up over some people's days.
pub type Tally { minutes: List<Int> = List.filled(LengthBand.all.size, 0), person_days: Int = 0 }
  claim @minutes.size == LengthBand.all.size and @person_days >= 0
  claim every amount in @minutes { amount >= 0 }

spec fn total(tally: Tally) -> Int {
  claim result == LengthBand.all.sum(band => tally.minutes[Int(band)])

  tally.minutes.sum()
}

// Returns the minutes that one person spent in rests of these lengths on an average day, to the
// nearest.
pub fn Tally.average(self, bands: [LengthBand]) -> Int {
  spec exact = bands.sum(band => @minutes[Int(band)])
  claim if @person_days > 0 {
    -@person_days <= 2 * (result * @person_days - exact) <= @person_days
  }

  if @person_days == 0 { return 0 }
  (bands.sum(band => @minutes[Int(band)]) + @person_days / 2) / @person_days
}

pub fn combine(tallies: [Tally]) -> Tally {
  claim every band: LengthBand {
    result.minutes[Int(band)] == tallies.sum(tally => tally.minutes[Int(band)])
  }

  claim result.person_days == tallies.sum(tally => tally.person_days)

  Tally {
    minutes: LengthBand.all.map(band => tallies.sum(tally => tally.minutes[Int(band)])),
    person_days: tallies.sum(tally => tally.person_days),
  }
}

spec fn rest_on(day: Day, person: Person, calendar: Calendar) -> Int {
  rest_between(work_of(person, calendar), day.span.from, day.span.to)
}

// Returns a tally for each day. A rest that crosses midnight is classed by its whole length, and
// then each day gets its own share of the minutes.
pub fn tally_days(crew: [Person], calendar: Calendar) -> List<Tally> {
  claim result.size == calendar.days.size
  claim every index, day in calendar.days {
    result[index].person_days == crew.size
      and total(result[index]) == crew.sum(person => rest_on(day, person, calendar))
  }

  var tallies = List.filled(calendar.days.size, Tally { person_days: crew.size })
  for person in crew { add_person(edit tallies, person, calendar) }
  tallies
}

// Each day's bands have grown by `gain` in all, and are still over as many people.
spec fn has_gained(
  after: [Tally],
  before: [Tally],
  calendar: Calendar,
  gain: fn(Day) -> Int,
) -> Bool {
  after.size == before.size == calendar.days.size and every index, day in calendar.days {
    after[index].person_days == before[index].person_days
      and total(after[index]) == total(before[index]) + gain(day)
  }
}

spec fn overlap(one: Span, other: Span) -> Int {
  max(0, min(one.to, other.to) - max(one.from, other.from))
}

fn add_person(edit tallies: List<Tally>, person: Person, calendar: Calendar) {
  proved require tallies.size == calendar.days.size
  claim has_gained(tallies, old tallies, calendar, day => rest_on(day, person, calendar))

  rests = merge(person.spans(calendar)).gaps(calendar.end()).spans
  prove every rest in rests { covers(rests, rest.from) and covers(rests, rest.to - 1) }
  for at, rest in rests {
    invariant has_gained(
      tallies,
      old tallies,
      calendar,
      day => rests[..at].sum(done => overlap(done, day.span)),
    )

    add_rest(edit tallies, rest, calendar)
  }

  prove every day in calendar.days {
    rests.sum(rest => overlap(rest, day.span)) == rest_on(day, person, calendar)
  } by {
    overlaps_add_up(rests, day.span)
  }
}

fn add_rest(edit tallies: List<Tally>, rest: Span, calendar: Calendar) {
  proved require tallies.size == calendar.days.size and 0 <= rest.from < rest.to <= calendar.end()
  claim has_gained(tallies, old tallies, calendar, day => overlap(rest, day.span))

  band = band_for(rest, calendar.end())
  for index in calendar.day_at(rest.from)..calendar.day_at(rest.to - 1) + 1 {
    share = rest.part_in(calendar.days[index].span) else panic("the rest reaches this day")
    tallies[index].minutes[Int(band)] += share.length()
  }
}
