import ./limits { full_day }
import ./spans { spans_of }

// Returns the same hours on each of `count` days.
fn each_day(count: Int, from: Int, to: Int) -> List<Span> {
  List.filled_by(count, day => Span { from: day * full_day + from, to: day * full_day + to })
}

test "rest that's exactly at the limit is enough, and a minute less isn't" {
  expect find(each_day(3, 480, 1320), Limits {}, 3 * full_day).is_empty()
  expect find(each_day(3, 480, 1321), Limits {}, 3 * full_day).size == 1
}

test "a duty inside another costs no more rest" {
  duties = each_day(3, 480, 1320) + each_day(3, 600, 660) + each_day(3, 480, 1320)
  expect find(duties, Limits {}, 3 * full_day).is_empty()
}

test "a shortfall that runs over several midnights is one incident" {
  found = find(each_day(5, 420, 1320), Limits {}, 5 * full_day)
  expect found.map(one => one.span) == spans_of([(1439, 7200)])
}

test "days that each pass can add up to a week that doesn't" {
  [found] = find(each_day(8, 480, 1320), Limits {}, 8 * full_day) else panic("expected one")
  expect found.breaches == [
    Breach {
      rule: :weekly,
      worst: Point { minute: 10_079, rest: 4200 },
      windows: Span { from: 0, to: 11_520 },
    },
  ]
}

test "two limits that are broken together are one incident" {
  // The usual day is 08:00 to 21:00, and they're called from 01:00 to 04:00 on the third.
  duties = each_day(5, 480, 1260) + spans_of([(2940, 3120)])
  [found] = find(duties, Limits {}, 5 * full_day) else panic("expected one")
  expect found.span == Span { from: 3000, to: 4499 }
  expect found.breaches.map(breach => (breach.rule, breach.worst.rest))
    == [(:daily, 480), (:unbroken, 240)]
}

test "a recovery between two shortfalls makes them two incidents" {
  duties = each_day(6, 480, 1260) + spans_of([(1260, 1380), (5580, 5700)])
  expect find(duties, Limits {}, 6 * full_day).map(one => one.span)
    == spans_of([(1439, 2759), (5640, 7079)])
}
