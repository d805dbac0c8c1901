import ./curves
import ./spans { merge, spans_of }

test "a window that straddles two days finds what neither day shows" {
  // Each day has 14 hours of work, but the first day's come late and the second's come early.
  work = merge(spans_of([(600, 1440), (1680, 2520)]))
  expect rest_in(work, Span { from: 0, to: 1440 }) == 600
  expect rest_in(work, Span { from: 1440, to: 2880 }) == 600

  curve = rolling_curve(work, 1440, 2880)
  worst = curves.lowest(curve, Span { from: 0, to: 2880 })
  expect worst == curves.Point { minute: 2039, rest: 240 }
  expect curves.below(curve, 600).spans == spans_of([(1680, 2879)])
}

test "a record that's shorter than the window has no curve" {
  expect rolling_curve(merge([]), 1440, 1439).is_empty()
  expect rolling_curve(merge([]), 1440, 1440).size == 1
}

test "the lowest point is the one that counting each minute finds" (
  pairs: List<(u8, u8)>,
  from: u8,
) {
  duties = pairs.map(((start, size)) => Span { from: start, to: Int(start) + size / 8 })
  span = Span { from, to: Int(from) + 30 }
  var counted = List<curves.Point>()
  for minute in max(span.from, 39)..min(span.to, 270) {
    var rest = 0
    for earlier in minute - 39..=minute {
      if duties.all(duty => earlier < duty.from or earlier >= duty.to) { rest += 1 }
    }

    counted.push(curves.Point { minute, rest })
  }

  curve = rolling_curve(merge(duties), 40, 270)
  expect curves.lowest(curve, span) == counted.min_by(point => point.rest)
}
