import ../rules/spans { spans_of }

test "one shortfall that ends as another begins isn't two at once" {
  spans = spans_of([(20, 40), (0, 20), (30, 35)])
  steps = steps_of(spans).map(step => (step.minute, step.count))
  expect steps == [(0, 1), (20, 1), (30, 2), (35, 1), (40, 0)]
  expect peak(spans) == 2 and peak([]) == 0
}
