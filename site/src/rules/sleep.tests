import ./curves
import ./spans { merge, spans_of }

test "someone who sleeps soundly through midnight never falls short" {
  // They work from 05:00 to 22:00, so each night has 7 hours.
  work = merge(spans_of([(300, 1320), (1740, 2760), (3180, 4200)]))
  expect curves.below(sleep_curve(work, 1440, 4320), 420).spans.is_empty()
}

test "a call in the night is short from a day after the last sleep until the next" {
  work = merge(spans_of([(420, 1320), (1500, 1530), (1740, 2760), (3180, 4200)]))
  curve = sleep_curve(work, 1440, 4320)
  expect curves.below(curve, 360).spans == spans_of([(1859, 2760)])
  expect curves.lowest(curve, Span { from: 1859, to: 2760 })?.rest == 210
}

test "someone who never stops has no sleep at all" {
  curve = sleep_curve(merge(spans_of([(0, 3000)])), 1440, 3000)
  expect curves.below(curve, 1).spans == spans_of([(1439, 3000)])
}
