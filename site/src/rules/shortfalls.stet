// Checks one person's duties against the limits.
import ./curves { Leg, Point }
import ./limits { Limits, Rule }
import ./rest { rolling_curve, rolling_rest, more_work_is_never_more_rest }
import ./sleep { has_sleep, sleep_curve }
import ./spans { Span, Stretches, covers, is_in, merge }

// This is what it means to be short of rest at a minute: a window that ends with that minute breaks
// a limit. A window is only judged if all of it is on record, between 0 and `end`.
spec fn is_short(duties: [Span], limits: Limits, end: Int, minute: Int) -> Bool {
  Rule.all.any(rule => breaks(duties, rule, limits, end, minute))
}

spec fn breaks(duties: [Span], rule: Rule, limits: Limits, end: Int, minute: Int) -> Bool {
  match rule {
    :daily => 1439 <= minute < end and rolling_rest(duties, 1440, minute) < limits.daily
    :weekly => 10_079 <= minute < end and rolling_rest(duties, 10_080, minute) < limits.weekly
    :unbroken => 1439 <= minute < end and not has_sleep(duties, end, 1440, minute, limits.unbroken)
  }
}

pub fn curve_for(work: Stretches, rule: Rule, end: Int) -> List<Leg> {
  match rule {
    :daily | :weekly => rolling_curve(work, rule.window, end)
    :unbroken => sleep_curve(work, rule.window, end)
  }
}

fn minutes_breaking(work: Stretches, rule: Rule, limits: Limits, end: Int) -> Stretches {
  claim every minute: Int {
    covers(result.spans, minute) == breaks(work.spans, rule, limits, end, minute)
  }

  curves.below(curve_for(work, rule, end), limits.least(rule))
}

// Returns each unbroken stretch of time in which the person is short of rest.
pub fn short_minutes(duties: [Span], limits: Limits, end: Int) -> Stretches {
  claim every minute: Int {
    covers(result.spans, minute) == is_short(duties, limits, end, minute)
  }

  work = merge(duties)
  daily = minutes_breaking(work, :daily, limits, end)
  weekly = minutes_breaking(work, :weekly, limits, end)
  unbroken = minutes_breaking(work, :unbroken, limits, end)

  // Merging changes nothing, since each roster has all the work of the other.
  prove every minute: Int {
    is_short(work.spans, limits, end, minute) == is_short(duties, limits, end, minute)
  } by {
    more_work_never_hides_a_shortfall(duties, work.spans, limits, end, minute)
    more_work_never_hides_a_shortfall(work.spans, duties, limits, end, minute)
  }

  merge(daily.spans + weekly.spans + unbroken.spans)
}

// How one limit was broken during a shortfall. `windows` runs from the start of the first window
// that broke it to the end of the last.
pub data Breach { rule: Rule, worst: Point, windows: Span }

// Returns how many minutes of rest the worst window lacked.
pub fn Breach.depth(self, limits: Limits) -> Int { limits.least(@rule) - @worst.rest }

pub data Shortfall { span: Span, breaches: List<Breach> }

pub fn Shortfall.windows(self) -> List<Span> { @breaches.map(breach => breach.windows) }

// Returns one Shortfall for each continuous shortfall, however many windows or limits it breaks.
pub fn find(duties: [Span], limits: Limits, end: Int) -> List<Shortfall> {
  claim every minute: Int {
    result.any(found => is_in(found.span, minute)) == is_short(duties, limits, end, minute)
  }

  claim every found in result { found.span.from < found.span.to }
  claim every later in 0..result.size {
    every earlier in 0..later { result[earlier].span.to < result[later].span.from }
  }

  work = merge(duties)
  by_rule = Rule.all.map(rule => (rule, curve_for(work, rule, end)))
  short_minutes(duties, limits, end).spans.map(span => Shortfall {
    span,
    breaches: by_rule.filter_map(((rule, curve)) => breach_in(span, rule, curve, limits)),
  })
}

fn breach_in(span: Span, rule: Rule, curve: [Leg], limits: Limits) -> Breach? {
  parts = curves.below(curve, limits.least(rule)).spans.filter(part => part.overlaps(span))
  (first, last) = (try parts.first(), try parts.last())
  windows = Span { from: first.from + 1 - rule.window, to: last.to }
  Breach { rule, worst: try curves.lowest(curve, span), windows }
}

// Giving someone more to do can never make the check think that they're rested.
pub proof fn more_work_never_hides_a_shortfall(
  lighter: [Span],
  heavier: [Span],
  limits: Limits,
  end: Int,
  minute: Int,
) {
  require every other: Int {
    if covers(lighter, other) { covers(heavier, other) }
  }

  claim if is_short(lighter, limits, end, minute) { is_short(heavier, limits, end, minute) }

  // It holds for the day's window and for the week's.
  more_work_is_never_more_rest(lighter, heavier, minute + 1 - 1440, minute + 1)
  more_work_is_never_more_rest(lighter, heavier, minute + 1 - 10_080, minute + 1)
}

// Nor can the check tell someone with no duties that they're short of rest.
pub proof fn idle_crew_are_never_short(limits: Limits, end: Int, minute: Int) {
  claim not is_short([], limits, end, minute)

  prove if 1439 <= minute < end { sleep.is_off_duty([], end, minute - 1439, limits.unbroken) }
}
