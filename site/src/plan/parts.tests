import ../rules/calendar { rostered }
import ../ship/sample { duty }

const clocks = Calendar([:steady, :forward, :back, :steady])

// Returns the times of what's given and what's kept, for each part that the duty has.
fn divisions(whole: Duty) -> List<Text> {
  Part.all.filter_map(part => {
    pieces = try divide(whole, part, clocks)
    both = [pieces.given] + pieces.kept
    expect both.all(piece => piece.job == whole.job and piece.cause == whole.cause)
    both.map(piece => times_of(piece.span(clocks))).join(", ")
  })
}

fn times_of(span: Span) -> Text {
  "{clocks.time_text(span.from)} to {clocks.time_text(span.to)}"
}

test "a duty has the four parts that are shorter than it, and both pieces keep its name and cause" {
  expect divisions(duty(:luggage, 1, 22, 25, cause: :port_call(1))) == [
    "22:00 to 23:00, 23:00 to 01:00",
    "00:00 to 01:00, 22:00 to 00:00",
    "22:00 to 00:00, 00:00 to 01:00",
    "23:00 to 01:00, 22:00 to 23:00",
  ]
  expect divisions(duty(:bar, 1, 12, 14))
    == ["12:00 to 13:00, 13:00 to 14:00", "13:00 to 14:00, 12:00 to 13:00"]
  expect divisions(duty(:bar, 1, 12, 13)) == []
}

test "drills, and duties that run over the voyage's start or end, aren't divided" {
  for whole in [duty(:fire_drill, 1, 9, 12), duty(:baking, 1, -1, 5), duty(:baking, 4, 20, 25)] {
    expect divisions(whole) == []
  }

  expect divisions(duty(:baking, 1, 0, 5)).size == 4
  expect divisions(duty(:baking, 4, 20, 24)).size == 4
}

test "a part's hours are real ones when the clocks go forward" {
  expect divisions(duty(:bridge_watch, 2, 0, 4)) == [
    "00:00 to 01:00, 01:00 to 04:00",
    "03:00 to 04:00, 00:00 to 03:00",
    "00:00 to 03:00, 03:00 to 04:00",
    "01:00 to 04:00, 00:00 to 01:00",
  ]
  expect divisions(duty(:alarm, 2, 1, 3)) == []
}

test "a part's hours are real ones when the clocks go back, and a piece cut there divides again" {
  baking = Duty { job: :baking, from: rostered(2880 + 90), to: rostered(2880 + 210) }
  expect divisions(baking) == [
    "01:30 to 01:30 again, 01:30 again to 03:30",
    "02:30 to 03:30, 01:30 to 02:30",
    "01:30 to 02:30, 02:30 to 03:30",
    "01:30 again to 03:30, 01:30 to 01:30 again",
  ]

  remainder = (divide(baking, :first_hour, clocks) else panic("it's long enough")).kept[0]
  expect divisions(remainder)
    == ["01:30 again to 02:30, 02:30 to 03:30", "02:30 to 03:30, 01:30 again to 02:30"]
  expect divisions(duty(:disturbance, 3, 1, 2))[0] == "01:00 to 01:00 again, 01:00 again to 02:00"
}
