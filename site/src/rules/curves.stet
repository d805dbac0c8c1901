// A curve gives a person's rest at every minute of the voyage. Rest only changes course when a
// duty enters or leaves the window, so a few hundred straight legs describe it exactly.
import ./spans { Span, Stretches, covers, is_in, merge }

type Slope = Int where -1 <= it <= 1

pub data Leg { span: Span, first_rest: Int, slope: Slope }

pub fn Leg.rest_at(self, minute: Int) -> Int { @first_rest + @slope * (minute - @span.from) }

// This is `rest_at` for claims, whose numbers have no limit.
pub spec fn height(leg: Leg, minute: Int) -> Int {
  leg.first_rest + leg.slope * (minute - leg.span.from)
}

// Returns the part of the leg in which rest is under `least`, which may be empty.
fn Leg.below(self, least: Int) -> Span {
  claim every minute: Int {
    is_in(result, minute) == (is_in(@span, minute) and height(self, minute) < least)
  }

  Span { from, to } = @span
  spare = @first_rest - least
  match @slope {
    -1 => Span { from: (from + spare + 1).clamp(from, to), to }
    1 => Span { from, to: (from - spare).clamp(from, to) }
    else => Span { from, to: if spare < 0 { to } else { from } }
  }
}

// Returns the minutes at which the curve is under `least`.
pub fn below(curve: [Leg], least: Int) -> Stretches {
  claim every minute: Int {
    covers(result.spans, minute)
      == curve.any(leg => is_in(leg.span, minute) and height(leg, minute) < least)
  }

  var short = List<Span>()
  for leg in curve {
    // Most legs are nowhere near the limit, and this is the quickest way past them.
    if leg.first_rest >= least and leg.rest_at(leg.span.to) >= least { continue }
    part = leg.below(least)
    if part.from < part.to { short.push(part) }
  }

  merge(short)
}

pub data Point { minute: Int, rest: Int }

pub spec fn is_on(curve: [Leg], point: Point) -> Bool {
  curve.any(leg => is_in(leg.span, point.minute) and height(leg, point.minute) == point.rest)
}

// Returns the two ends of each leg's part that's in `span`. Joining them draws the curve.
pub fn corners(curve: [Leg], span: Span) -> List<Point> {
  claim every point in result { is_in(span, point.minute) and is_on(curve, point) }
  claim every leg in curve {
    every minute in span.from..span.to {
      if is_in(leg.span, minute) { result.any(point => point.rest <= height(leg, minute)) }
    }
  }

  var points = List<Point>()
  for leg in curve {
    part = leg.span.part_in(span) else continue
    for minute in [part.from, part.to - 1] {
      points.push(Point { minute, rest: leg.rest_at(minute) })
    }
  }

  points
}

pub spec fn is_lowest(point: Point, curve: [Leg], span: Span) -> Bool {
  is_in(span, point.minute) and is_on(curve, point) and every leg in curve {
    every minute in span.from..span.to {
      if is_in(leg.span, minute) { point.rest <= height(leg, minute) }
    }
  }
}

// Returns the first minute in `span` at which the curve is lowest.
pub fn lowest(curve: [Leg], span: Span) -> Point? {
  claim match result {
    some(point) => is_lowest(point, curve, span)
    none => every minute in span.from..span.to { not curve.any(leg => is_in(leg.span, minute)) }
  }

  corners(curve, span).min_by(point => (point.rest, point.minute))
}
