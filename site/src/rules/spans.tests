pub fn spans_of(pairs: [(Int, Int)]) -> List<Span> { pairs.map(((from, to)) => Span { from, to }) }

test "spans that overlap, nest or touch are joined, in whatever order they come" {
  merged = merge(spans_of([(50, 60), (0, 10), (5, 30), (8, 9), (30, 35), (36, 40), (45, 45)]))
  expect merged.spans == spans_of([(0, 35), (36, 40), (50, 60)])
}

test "gaps stop at the ends of the record" {
  work = merge(spans_of([(-5, 10), (20, 30), (90, 120)]))
  expect work.gaps(100).spans == spans_of([(10, 20), (30, 90)])
  expect work.gaps(50).spans == spans_of([(10, 20), (30, 50)])
  expect merge([]).gaps(50).spans == spans_of([(0, 50)])
}

test "minutes that two spans share count once" {
  expect merge(spans_of([(0, 60), (30, 90), (30, 90), (100, 101)])).total_length() == 91
}
