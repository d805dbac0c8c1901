// Measures rest over a window that slides along the voyage a minute at a time.
import ./curves { Leg, height }
import ./spans { Span, Stretches, covers, is_in }

// This is what rest means: the minutes from `from` up to `to` that are in no duty at all.
pub spec fn rest_between(duties: [Span], from: Int, to: Int) -> Int {
  range_list(from, to).count(minute => not covers(duties, minute))
}

// This is the rest in the `width` minutes that end with `minute`.
pub spec fn rolling_rest(duties: [Span], width: Int, minute: Int) -> Int {
  rest_between(duties, minute + 1 - width, minute + 1)
}

pub fn window_ending_with(minute: Int, width: Size) -> Span {
  Span { from: minute + 1 - width, to: minute + 1 }
}

pub fn rest_in(work: Stretches, window: Span) -> Int {
  claim result == rest_between(work.spans, window.from, window.to)

  var rest = 0, minute = window.from
  while minute < window.to {
    invariant window.from <= minute <= window.to

    (is_working, until) = work.state_from(minute, window.to)
    if not is_working { rest += until - minute }
    minute = until
  }

  rest
}

// Returns the rest in every window of `width` minutes that fits between 0 and `end`.
pub fn rolling_curve(work: Stretches, width: Size, end: Int) -> List<Leg> {
  claim every minute: Int {
    result.any(leg => is_in(leg.span, minute)) == (width - 1 <= minute < end)
  }

  claim every leg in result { is_exact(leg, work.spans, width) }

  var curve = List<Leg>(), minute = width - 1
  var rest = rest_in(work, window_ending_with(minute, width))
  while minute < end {
    // Each leg starts from where the last one ended, so the window is only added up once.
    invariant rest == rolling_rest(work.spans, width, minute)

    leg = next_leg(work, width, minute, rest, end)
    curve.push(leg)
    rest = leg.rest_at(leg.span.to)
    minute = leg.span.to
  }

  curve
}

pub spec fn is_exact(leg: Leg, duties: [Span], width: Int) -> Bool {
  every minute in leg.span.from..=leg.span.to {
    height(leg, minute) == rolling_rest(duties, width, minute)
  }
}

// Follows the window from `minute` until a duty starts or stops at either of its edges.
fn next_leg(work: Stretches, width: Size, minute: Int, rest: Int, end: Int) -> Leg {
  proved require minute < end and rest == rolling_rest(work.spans, width, minute)
  claim result.span.from == minute and minute < result.span.to <= end
  claim is_exact(result, work.spans, width)

  (is_work_entering, entering_until) = work.state_from(minute + 1, end + 1)
  (is_work_leaving, leaving_until) = work.state_from(minute + 1 - width, end + 1 - width)
  to = min(entering_until, leaving_until + width) - 1
  slope = if is_work_entering == is_work_leaving { 0 } else if is_work_entering { -1 } else { 1 }
  Leg { span: Span { from: minute, to }, first_rest: rest, slope }
}

// No duty can ever add to someone's rest. And a roster that covers the same minutes as another,
// however its duties overlap or repeat, leaves the same rest.
pub proof fn more_work_is_never_more_rest(lighter: [Span], heavier: [Span], from: Int, to: Int) {
  require every minute: Int {
    if covers(lighter, minute) { covers(heavier, minute) }
  }

  claim rest_between(heavier, from, to) <= rest_between(lighter, from, to)
}
