// Checks one person's duties against the limits.
import ./curves { Leg, Point, height, is_lowest }
import ./limits { Limits, Rule }
import ./rest { rolling_curve, rolling_rest, more_work_is_never_more_rest }
import ./sleep { has_sleep, sleep_curve }
import ./spans { Span, Stretches, covers, is_in, length_is_a_count, merge }

part proofs/shortfalls

// This is what it means to be short of rest at a minute: a window that ends with that minute breaks
// a limit. A window is only judged if all of it is on record, between 0 and `end`.
pub spec fn is_short(duties: [Span], limits: Limits, end: Int, minute: Int) -> Bool {
  Rule.all.any(rule => breaks(duties, rule, limits, end, minute))
}

spec fn breaks(duties: [Span], rule: Rule, limits: Limits, end: Int, minute: Int) -> Bool {
  match rule {
    :daily => 1439 <= minute < end and rolling_rest(duties, 1440, minute) < limits.daily
    :weekly => 10_079 <= minute < end and rolling_rest(duties, 10_080, minute) < limits.weekly
    :unbroken => 1439 <= minute < end and not has_sleep(duties, end, 1440, minute, limits.unbroken)
  }
}

// This is whether the window that ends with `minute` has `amount` of the rest that a rule measures.
spec fn has_rest(duties: [Span], rule: Rule, end: Int, minute: Int, amount: Int) -> Bool {
  match rule {
    :daily => rolling_rest(duties, 1440, minute) >= amount
    :weekly => rolling_rest(duties, 10_080, minute) >= amount
    :unbroken => amount <= 0 or has_sleep(duties, end, 1440, minute, amount)
  }
}

// The curve has a height for each window that's judged, and it's the rest in that window.
spec fn is_curve_for(curve: [Leg], duties: [Span], rule: Rule, end: Int) -> Bool {
  (every minute: Int {
    curve.any(leg => is_in(leg.span, minute)) == (rule.window - 1 <= minute < end)
  })
    and every leg in curve {
      every minute in leg.span.from..leg.span.to {
        every amount: Int {
          has_rest(duties, rule, end, minute, amount) == (height(leg, minute) >= amount)
        }
      }
    }
}

pub fn curve_for(work: Stretches, rule: Rule, end: Int) -> List<Leg> {
  claim is_curve_for(result, work.spans, rule, end)

  match rule {
    :daily | :weekly => rolling_curve(work, rule.window, end)
    :unbroken => sleep_curve(work, rule.window, end)
  }
}

// One person's rest under each rule. No limit bears on it, so it can be kept while the limits move.
pub type RestCurves {
  pub readonly duties: List<Span>,
  pub readonly end: Int,
  daily: List<Leg>,
  weekly: List<Leg>,
  unbroken: List<Leg>,
}
  claim is_curve_for(@daily, @duties, :daily, @end)
  claim is_curve_for(@weekly, @duties, :weekly, @end)
  claim is_curve_for(@unbroken, @duties, :unbroken, @end)

pub fn RestCurves.new(take duties: List<Span>, end: Int) -> RestCurves {
  claim identical(result.duties, old duties) and result.end == end

  work = merge(duties)
  daily = curve_for(work, :daily, end)
  weekly = curve_for(work, :weekly, end)
  unbroken = curve_for(work, :unbroken, end)

  // The curves are drawn from merged duties, which changes nothing. The other two follow likewise.
  proof merging_keeps_the_curve(daily, work.spans, duties, :daily, end)
  RestCurves { duties, end, daily, weekly, unbroken }
}

// This is what time spent short means: the number of real minutes at which someone is short.
pub spec fn count_short(duties: [Span], limits: Limits, end: Int) -> Int {
  opaque
  range_list(0, end).count(minute => is_short(duties, limits, end, minute))
}

pub fn RestCurves.time_short(self, limits: Limits) -> Int {
  claim result == count_short(@duties, limits, @end)

  short = @short_minutes(limits)
  proof length_is_a_count(short.spans, @end)
  short.total_length()
}

// Returns each unbroken stretch of time in which the person is short of rest.
pub fn RestCurves.short_minutes(self, limits: Limits) -> Stretches {
  claim every minute: Int {
    covers(result.spans, minute) == is_short(@duties, limits, @end, minute)
  }

  daily = @minutes_under(@daily, :daily, limits)
  weekly = @minutes_under(@weekly, :weekly, limits)
  unbroken = @minutes_under(@unbroken, :unbroken, limits)
  merge(daily.spans + weekly.spans + unbroken.spans)
}

// This is whether a window that breaks a limit has `minute` in it.
pub spec fn is_in_short_window(duties: [Span], limits: Limits, end: Int, minute: Int) -> Bool {
  Rule.all.any(rule => is_in_window_breaking(duties, rule, limits, end, minute))
}

spec fn is_in_window_breaking(
  duties: [Span],
  rule: Rule,
  limits: Limits,
  end: Int,
  minute: Int,
) -> Bool {
  any last in minute..minute + rule.window { breaks(duties, rule, limits, end, last) }
}

pub fn RestCurves.short_windows(self, limits: Limits) -> Stretches {
  claim every minute: Int {
    covers(result.spans, minute) == is_in_short_window(@duties, limits, @end, minute)
  }

  daily = @windows_under(@daily, :daily, limits)
  weekly = @windows_under(@weekly, :weekly, limits)
  unbroken = @windows_under(@unbroken, :unbroken, limits)
  merge(daily + weekly + unbroken)
}

fn RestCurves.windows_under(self, curve: [Leg], rule: Rule, limits: Limits) -> List<Span> {
  proved require is_curve_for(curve, @duties, rule, @end)
  claim every minute: Int {
    covers(result, minute) == is_in_window_breaking(@duties, rule, limits, @end, minute)
  }

  short = @minutes_under(curve, rule, limits)
  prove every span in short.spans {
    every minute in span.from + 1 - rule.window..span.to {
      breaks(@duties, rule, limits, @end, max(minute, span.from))
    }
  }

  short.spans.map(span => Span { from: span.from + 1 - rule.window, to: span.to })
}

fn RestCurves.minutes_under(self, curve: [Leg], rule: Rule, limits: Limits) -> Stretches {
  proved require is_curve_for(curve, @duties, rule, @end)
  claim every minute: Int {
    covers(result.spans, minute) == breaks(@duties, rule, limits, @end, minute)
  }

  prove every minute: Int {
    breaks(@duties, rule, limits, @end, minute)
      == (rule.window - 1 <= minute < @end
        and not has_rest(@duties, rule, @end, minute, limits.least(rule)))
  }

  curves.below(curve, limits.least(rule))
}

// How one limit was broken during a shortfall. `windows` runs from the start of the first window
// that broke it to the end of the last.
pub data Breach { rule: Rule, worst: Point, windows: Span }

// Returns how many minutes of rest the worst window lacked.
pub fn Breach.depth(self, limits: Limits) -> Int { limits.least(@rule) - @worst.rest }

pub type Shortfall { pub readonly span: Span, pub readonly breaches: List<Breach> }
  claim @breaches.size >= 1 and every breach in @breaches { breach.worst.rest >= 0 }

// There's a breach for just those limits that are broken at some time in `span`.
pub spec fn has_right_breaches(
  breaches: [Breach],
  span: Span,
  duties: [Span],
  limits: Limits,
  end: Int,
) -> Bool {
  (every rule: Rule {
    breaches.any(breach => breach.rule == rule) == is_broken_in(span, duties, rule, limits, end)
  }) and every breach in breaches { is_worst(breach.worst, span, duties, breach.rule, end) }
}

spec fn is_broken_in(span: Span, duties: [Span], rule: Rule, limits: Limits, end: Int) -> Bool {
  any minute in span.from..span.to { breaks(duties, rule, limits, end, minute) }
}

// The window at `worst` has just the rest that it says, and no other that ends in `span` has less.
spec fn is_worst(worst: Point, span: Span, duties: [Span], rule: Rule, end: Int) -> Bool {
  is_in(span, worst.minute)
    and worst.minute >= rule.window - 1
    and worst.rest >= 0
    and (every amount: Int {
      has_rest(duties, rule, end, worst.minute, amount) == (worst.rest >= amount)
    })
    and every minute in max(span.from, rule.window - 1)..min(span.to, end) {
      has_rest(duties, rule, end, minute, worst.rest)
    }
}

pub fn Shortfall.windows(self) -> List<Span> { @breaches.map(breach => breach.windows) }

// Returns one Shortfall for each continuous shortfall, however many windows or limits it breaks.
pub fn find(duties: [Span], limits: Limits, end: Int) -> List<Shortfall> {
  claim every minute: Int {
    result.any(found => is_in(found.span, minute)) == is_short(duties, limits, end, minute)
  }

  claim every found in result { found.span.from < found.span.to }
  claim every later in 0..result.size {
    every earlier in 0..later { result[earlier].span.to < result[later].span.from }
  }

  claim every found in result {
    has_right_breaches(found.breaches, found.span, duties, limits, end)
  }

  rest = RestCurves(duties, end)
  by_rule = [(Rule.daily, rest.daily), (Rule.weekly, rest.weekly), (Rule.unbroken, rest.unbroken)]
  rest.short_minutes(limits).spans.map(span => {
    prove is_short(duties, limits, end, span.from)
    breaches = breaches_in(span, by_rule, limits)
    proof curves_give_right_breaches(breaches, span, by_rule, duties, limits, end)
    Shortfall { span, breaches }
  })
}

spec fn dips_in(span: Span, curve: [Leg], least: Int) -> Bool {
  any minute in span.from..span.to {
    curve.any(leg => is_in(leg.span, minute) and height(leg, minute) < least)
  }
}

// Each curve that dips under its limit has a breach, at its lowest point, and no other curve does.
spec fn are_read_from(
  breaches: [Breach],
  span: Span,
  by_rule: [(Rule, List<Leg>)],
  limits: Limits,
) -> Bool {
  (every entry in by_rule {
    if dips_in(span, entry.1, limits.least(entry.0)) {
      breaches.any(breach => breach.rule == entry.0)
    }
  })
    and every breach in breaches {
      any entry in by_rule {
        entry.0 == breach.rule
          and dips_in(span, entry.1, limits.least(entry.0))
          and is_lowest(breach.worst, entry.1, span)
      }
    }
}

fn breaches_in(span: Span, by_rule: [(Rule, List<Leg>)], limits: Limits) -> List<Breach> {
  claim are_read_from(result, span, by_rule, limits)

  by_rule.filter_map(((rule, curve)) => breach_in(span, rule, curve, limits))
}

fn breach_in(span: Span, rule: Rule, curve: [Leg], limits: Limits) -> Breach? {
  claim (result is not none) == dips_in(span, curve, limits.least(rule))
  claim if result is some(breach) { breach.rule == rule and is_lowest(breach.worst, curve, span) }

  parts = curves.below(curve, limits.least(rule)).spans.filter(part => part.overlaps(span))
  prove every part in parts {
    is_in(part, max(part.from, span.from)) and is_in(span, max(part.from, span.from))
  }

  (first, last) = (try parts.first(), try parts.last())
  windows = Span { from: first.from + 1 - rule.window, to: last.to }
  Breach { rule, worst: try curves.lowest(curve, span), windows }
}

// Giving someone more to do can never make the check think that they're rested.
pub proof fn more_work_never_hides_a_shortfall(
  lighter: [Span],
  heavier: [Span],
  limits: Limits,
  end: Int,
  minute: Int,
) {
  require every other: Int {
    if covers(lighter, other) { covers(heavier, other) }
  }

  claim if is_short(lighter, limits, end, minute) { is_short(heavier, limits, end, minute) }

  // It holds for the day's window and for the week's.
  more_work_is_never_more_rest(lighter, heavier, minute + 1 - 1440, minute + 1)
  more_work_is_never_more_rest(lighter, heavier, minute + 1 - 10_080, minute + 1)
}

// Nor can the check tell someone with no duties that they're short of rest.
pub proof fn idle_crew_are_never_short(limits: Limits, end: Int, minute: Int) {
  claim not is_short([], limits, end, minute)

  prove if 1439 <= minute < end { sleep.is_off_duty([], end, minute - 1439, limits.unbroken) }
}
