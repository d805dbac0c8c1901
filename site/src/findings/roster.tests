import ../rules/curves { Point }
import ../rules/spans { spans_of }
import ../ship/sample { sample_voyage }

test "a hidden duty keeps its time and loses its name" {
  drill = Block { span: Span { from: 0, to: 60 }, job: :fire_drill }
  lunch = Block { span: Span { from: 90, to: 200 }, job: :lunch }
  expect hide([drill, lunch], [:drill]) == [Block { ..drill, job: none }, lunch]
}

test "duties that overlap are drawn in separate rows" {
  blocks =
    spans_of([(0, 100), (50, 150), (60, 70), (100, 200)]).map(span => Block { span, job: none })
  expect rows_of(blocks).map(row => row.map(block => block.span.from)) == [[0, 100], [50], [60]]
}

test "the days around a breach stop at the end of the voyage" {
  calendar = sample_voyage().itinerary.calendar
  around = [1500, 7000].map(minute => {
    breach = Breach {
      rule: :daily,
      worst: Point { minute, rest: 0 },
      windows: Span { from: 0, to: 0 },
    }

    days_around(breach, calendar)
  })

  expect around == spans_of([(0, 4320), (4320, 7140)])
}

test "a job's minutes stop at the window's edges, and hidden duties that overlap count once" {
  jobs: List<Job?> = [:lunch, none, none, :lunch, :bar]
  spans = spans_of([(0, 30), (40, 60), (50, 70), (90, 120), (100, 130)])
  blocks = List.filled_by(5, index => Block { span: spans[index], job: jobs[index] })
  expect minutes_by_job(blocks, Span { from: 10, to: 100 }) == [(some(Job.lunch), 30), (none, 30)]
}
