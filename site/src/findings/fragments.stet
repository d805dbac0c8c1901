// How rest was broken up: each minute of it is classed by the length of the rest that it was in.
import ../rules/calendar { Calendar }
import ../rules/limits { hour }
import ../rules/spans { Span, merge }
import ../ship/crew { Person }

pub table Piece | title: Str {
  scrap         | "Under 2 h"
  nap           | "2 to 4 h"
  short_sleep   | "4 to 6 h"
  sleep         | "6 to 8 h"
  long_sleep    | "8 h and up"
  // A rest that runs off either end of the record may have been any length.
  cut_off       | "Unknown"
}

fn piece_for(rest: Span, end: Int) -> Piece {
  length = rest.length()
  if length >= 8 * hour { return :long_sleep }
  if rest.from == 0 or rest.to == end { return :cut_off }
  if length < 2 * hour {
    :scrap
  } else if length < 4 * hour {
    :nap
  } else if length < 6 * hour {
    :short_sleep
  } else {
    :sleep
  }
}

// The minutes of rest in each kind of piece, added up over some people's days.
pub type Tally { minutes: List<Int> = List.filled(Piece.all.size, 0), person_days: Int = 0 }

// Returns the minutes that one person spent in these pieces on an average day, to the nearest.
pub fn Tally.average(self, pieces: [Piece]) -> Int {
  if @person_days == 0 { return 0 }
  (pieces.sum(piece => @minutes[Int(piece)]) + @person_days / 2) / @person_days
}

pub fn combine(tallies: [Tally]) -> Tally {
  Tally {
    minutes: Piece.all.map(piece => tallies.sum(tally => tally.minutes[Int(piece)])),
    person_days: tallies.sum(tally => tally.person_days),
  }
}

// Returns a tally for each day. A rest that crosses midnight is classed by its whole length, and
// then each day gets its own share of the minutes.
pub fn tally_days(crew: [Person], calendar: Calendar) -> List<Tally> {
  var tallies = List.filled(calendar.days.size, Tally { person_days: crew.size })
  for person in crew {
    for rest in merge(person.spans(calendar)).gaps(calendar.end()).spans {
      piece = piece_for(rest, calendar.end())
      for day in calendar.day_at(rest.from)..=calendar.day_at(rest.to - 1) {
        share = rest.part_in(calendar.days[day].span) else panic("the rest reaches this day")
        tallies[day].minutes[Int(piece)] += share.length()
      }
    }
  }

  tallies
}
