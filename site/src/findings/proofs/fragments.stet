// Adding up the parts of separate spans in a window is the same as counting their minutes in it.
part of fragments

proof fn overlaps_add_up(spans: [Span], window: Span) {
  require every later in 0..spans.size {
    every earlier in 0..later { spans[earlier].to <= spans[later].from }
  }

  claim spans.sum(span => overlap(span, window))
    == range_list(window.from, window.to).count(minute => covers(spans, minute))

  if spans.last() is some(last) {
    others = spans[..spans.size - 1]
    overlaps_add_up(others, window)
    overlap_is_a_count(last, window.from, window.to)
  }
}
