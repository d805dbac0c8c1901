import ../ship/sample { sample_voyage }

fn hours_by_day(person: Int) -> List<List<Int>> {
  cruise = sample_voyage()
  tallies = tally_days([cruise.crew[person]], cruise.itinerary.calendar)
  tallies.map(tally => Piece.all.map(piece => tally.average([piece]) / hour))
}

test "a night is classed by its real length, on both sides of midnight" {
  // Ben's breaks are of 2 and 4 hours. His nights are of 6, but 5 when the clocks go forward.
  expect hours_by_day(1) == [
    [0, 2, 4, 1, 0, 5],
    [0, 2, 4, 6, 0, 0],
    [0, 2, 5, 5, 0, 0],
    [0, 2, 8, 1, 0, 0],
    [0, 2, 4, 5, 0, 1],
  ]
}

test "a drill cuts a break into scraps" { expect hours_by_day(0)[2] == [2, 0, 0, 6, 3, 0] }

test "averages are for one person on one day" {
  cruise = sample_voyage()
  tallies = tally_days(cruise.crew, cruise.itinerary.calendar)

  // On the first two days, Ana rests for 15 and 12 hours, Ben for 12 and 12, and Cy for 16 and 9.
  expect combine(tallies[..2]).average(Piece.all) == 76 * hour / 6
  expect combine([]).average(Piece.all) == 0
}
