// Finds the longest unbroken rest that a sliding window touches. A rest counts in full even if the
// window holds only part of it. Otherwise a window that ended at 3 a.m. would cut two good nights
// in half, and everyone who slept soundly would fall short every night.
import ./curves { Leg }
import ./spans { Span, Stretches, covers, is_in }

// This is what a sleep means: `least` minutes in a row, all on record and none in a duty, of which
// at least one is in the `width` minutes that end with `minute`.
pub spec fn has_sleep(duties: [Span], end: Int, width: Int, minute: Int, least: Int) -> Bool {
  any start: Int {
    is_off_duty(duties, end, start, least) and minute + 1 - width - least < start <= minute
  }
}

pub spec fn is_off_duty(duties: [Span], end: Int, start: Int, length: Int) -> Bool {
  0 <= start
    and start + length <= end
    and every minute in start..start + length { not covers(duties, minute) }
}

spec fn touches(rest: Span, width: Int, minute: Int) -> Bool {
  rest.from <= minute and minute + 1 - width < rest.to
}

spec fn touches_rest(rests: [Span], width: Int, minute: Int, least: Int) -> Bool {
  rests.any(rest => touches(rest, width, minute) and rest.to - rest.from >= least)
}

spec fn shows_longest(leg: Leg, rests: [Span], width: Int) -> Bool {
  leg.slope == 0 and every minute in leg.span.from..leg.span.to {
    every least: Int {
      if least >= 1 {
        touches_rest(rests, width, minute, least) == (leg.first_rest >= least)
      }
    }
  }
}

pub spec fn shows_sleep(leg: Leg, duties: [Span], end: Int, width: Int) -> Bool {
  leg.slope == 0 and every minute in leg.span.from..leg.span.to {
    every least: Int {
      if least >= 1 {
        has_sleep(duties, end, width, minute, least) == (leg.first_rest >= least)
      }
    }
  }
}

// Returns the longest rest that's touched by each window of `width` minutes between 0 and `end`.
pub fn sleep_curve(work: Stretches, width: Size, end: Int) -> List<Leg> {
  require width >= 1
  claim every minute: Int {
    result.any(leg => is_in(leg.span, minute)) == (width - 1 <= minute < end)
  }

  claim every leg in result { shows_sleep(leg, work.spans, end, width) }

  rests = work.gaps(end)
  var curve = List<Leg>(), minute = width - 1
  while minute < end {
    leg = next_leg(rests, width, minute, end)
    proof sleeps_are_rests(leg, work.spans, rests, end, width)
    curve.push(leg)
    minute = leg.span.to
  }

  curve
}

// Follows the window from `minute` until a rest enters it or leaves it.
fn next_leg(rests: Stretches, width: Size, minute: Int, end: Int) -> Leg {
  require minute < end and width >= 1
  claim result.span.from == minute and minute < result.span.to <= end
  claim shows_longest(result, rests.spans, width)

  first = rests.spans.partition_point(rest => rest.to + width - 1 <= minute)
  after = rests.spans.partition_point(rest => rest.from <= minute)
  var longest = 0, to = end
  for index in first..after {
    invariant every done in first..index {
      rests.spans[done].to - rests.spans[done].from <= longest
    }

    invariant longest == 0
      or any done in first..index { rests.spans[done].to - rests.spans[done].from == longest }

    longest = max(longest, rests.spans[index].length())
  }

  if rests.spans.get(first) is some(leaving) { to = min(to, leaving.to + width - 1) }
  if rests.spans.get(after) is some(entering) { to = min(to, entering.from) }

  Leg { span: Span { from: minute, to }, first_rest: longest, slope: 0 }
}

proof fn sleeps_are_rests(leg: Leg, duties: [Span], rests: Stretches, end: Int, width: Int) {
  require width >= 1 and shows_longest(leg, rests.spans, width)
  require every minute: Int {
    covers(rests.spans, minute) == (0 <= minute < end and not covers(duties, minute))
  }

  claim shows_sleep(leg, duties, end, width)

  prove every minute: Int {
    every least: Int {
      if least >= 1 {
        has_sleep(duties, end, width, minute, least)
          == touches_rest(rests.spans, width, minute, least)
      }
    }
  } by {
    sleep_is_a_rest(duties, rests, end, width, minute, least)
  }
}

proof fn sleep_is_a_rest(
  duties: [Span],
  rests: Stretches,
  end: Int,
  width: Int,
  minute: Int,
  least: Int,
) {
  require width >= 1 and least >= 1
  require every other: Int {
    covers(rests.spans, other) == (0 <= other < end and not covers(duties, other))
  }

  claim has_sleep(duties, end, width, minute, least)
    == touches_rest(rests.spans, width, minute, least)

  // A long enough rest has room for a sleep that the window touches.
  prove every rest in rests.spans {
    if touches(rest, width, minute) and rest.to - rest.from >= least {
      is_off_duty(duties, end, min(minute, rest.to - least), least)
    }
  } by {
    prove covers(rests.spans, rest.from) and covers(rests.spans, rest.to - 1)
  }

  // Rests never touch, so a sleep can't run from one into the next.
  prove every rest in rests.spans { not covers(rests.spans, rest.to) }
}
