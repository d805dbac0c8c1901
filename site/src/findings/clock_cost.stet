// Finds the minutes of someone's shortfalls that a clock change is charged with.
//
// Leaving the clocks alone can move, join or split shortfalls. So those that overlap or touch,
// either on the roster or in real minutes, are compared together, and what they shrink by is
// charged to the earliest minutes that would go.
import ../rules/calendar { Calendar, Day }
import ../rules/limits { Limits }
import ../rules/spans { Span, Stretches, merge }
import ../ship/crew { Person }

// A shortfall that there would be with the clocks left alone. `span` is in real minutes since that
// voyage began, and `on_roster` is where the same times on the roster fell on the real voyage.
data Supposed { span: Span, on_roster: Span }

// Shortfalls that are compared together.
data Comparison { real: List<Span>, supposed: List<Supposed> }

// `index` is that of the change's day. `short` is all the time that the person really was short.
pub fn spared_if_unchanged(
  index: Int,
  person: Person,
  short: Stretches,
  calendar: Calendar,
  limits: Limits,
) -> Stretches {
  supposed = supposed_shortfalls(index, person, calendar, limits)
  would_go = minutes_that_would_go(short, supposed, calendar.days[index], calendar.end())
  merge(compared_together(short, supposed).flat_map(comparison => {
    earliest(comparison.shrinkage(), comparison.parts_of(would_go))
  }))
}

fn supposed_shortfalls(
  index: Int,
  person: Person,
  calendar: Calendar,
  limits: Limits,
) -> List<Supposed> {
  day = calendar.days[index]
  short = person.rest(calendar.without_change_on(index)).short_minutes(limits)
  short.spans.map(span => Supposed {
    span,
    on_roster: Span { from: moved_by_change(span.from, day), to: moved_by_change(span.to, day) },
  })
}

// The change brings everything after it an hour earlier or later. An hour that it skips shrinks to
// the moment of the change.
fn moved_by_change(minute: Int, day: Day) -> Int {
  change = day.change_minute()
  if minute < change { minute } else { max(change, minute - day.change.minutes) }
}

// These are the short minutes whose time on the roster wouldn't be short, and any in an hour that
// the clocks repeated, which wouldn't have happened at all.
fn minutes_that_would_go(short: Stretches, supposed: [Supposed], day: Day, end: Int) -> Stretches {
  would_stay = merge(supposed.map(one => one.on_roster)).without(merge([day.repeated_hour()]), end)
  short.without(would_stay, end)
}

// Each real shortfall starts by itself, and each supposed one joins up all that it runs into.
fn compared_together(short: Stretches, supposed: [Supposed]) -> List<Comparison> {
  var comparisons = short.spans.map(span => Comparison { real: [span], supposed: [] })
  for one in supposed {
    met = comparisons.filter(comparison => one.runs_into(comparison))
    comparisons.retain(comparison => not one.runs_into(comparison))
    comparisons.push(Comparison {
      real: met.flat_map(comparison => comparison.real),
      supposed: met.flat_map(comparison => comparison.supposed) + [one],
    })
  }

  comparisons
}

// A shortfall that's set by a duty's times keeps its place on the roster, and one that's set by a
// window's length keeps its real minutes. Two supposed ones can only meet across a skipped hour.
fn Supposed.runs_into(self, comparison: Comparison) -> Bool {
  comparison.real.any(span => meet(span, @on_roster) or meet(span, @span))
    or comparison.supposed.any(other => meet(other.on_roster, @on_roster))
}

// Whether they overlap or touch.
fn meet(one: Span, other: Span) -> Bool { one.from <= other.to and other.from <= one.to }

// This is negative if they'd grow with the clocks left alone.
fn Comparison.shrinkage(self) -> Int {
  @real.sum(span => span.length()) - @supposed.sum(one => one.span.length())
}

// Returns the parts of `minutes` that are in the real shortfalls, in order.
fn Comparison.parts_of(self, minutes: Stretches) -> List<Span> {
  @real.sorted_by(span => span.from).flat_map(span => minutes.parts_in(span))
}

// Returns the first `count` minutes of `spans`.
fn earliest(count: Int, spans: [Span]) -> List<Span> {
  var taken = List<Span>(), wanted = count
  for span in spans {
    if wanted <= 0 { break }
    taken.push(Span { from: span.from, to: min(span.to, span.from + wanted) })
    wanted -= span.length()
  }

  taken
}
