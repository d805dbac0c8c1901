// Sets out one person's shortfalls as bars, so that each can be told from the others and pressed.
import ../rules/spans { Span }

// Returns the row for each span's bar, which is the first that has room for it. A bar is drawn at
// least `least` minutes long, and needs `gap` minutes clear on each side.
pub fn rows_for(spans: [Span], least: Size, gap: Size) -> List<Int> {
  claim result.size == spans.size
  claim every later in 0..spans.size {
    every earlier in 0..later {
      result[earlier] != result[later]
        or max(spans[earlier].to, spans[earlier].from + least) + gap <= spans[later].from
    }
  }

  var rows = List<Int>(), free_from = List<Int>()
  for at, span in spans {
    invariant every done in 0..at {
      0 <= rows[done] < free_from.size
        and max(spans[done].to, spans[done].from + least) + gap <= free_from[rows[done]]
    }

    row = free_from.find_where(minute => minute <= span.from) else free_from.size
    if row == free_from.size { free_from.push(0) }
    free_from[row] = max(span.to, span.from + least) + gap
    rows.push(row)
  }

  rows
}

// The second is too near the first's bar, though not its end, and the fourth is only just clear.
expect rows_for([(0, 1), (5, 6), (6, 20), (22, 23)].map(((from, to)) => Span { from, to }), 4, 2)
  == [0, 1, 0, 0]
