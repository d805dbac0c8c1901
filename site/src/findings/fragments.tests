import ../model { expected_bands, roster_times }
import ../ship/sample { sample_voyage }
import ../ship/voyage

fn hours_by_day(person: Int) -> List<List<Int>> {
  cruise = sample_voyage()
  tallies = tally_days([cruise.crew[person]], cruise.itinerary.calendar)
  tallies.map(tally => LengthBand.all.map(band => tally.average([band]) / hour))
}

test "a night is classed by its real length, on both sides of midnight" {
  // Ben's breaks are of 2 and 4 hours. His nights are of 6, but 5 when the clocks go forward.
  expect hours_by_day(1) == [
    [0, 2, 4, 1, 0, 5],
    [0, 2, 4, 6, 0, 0],
    [0, 2, 5, 5, 0, 0],
    [0, 2, 8, 1, 0, 0],
    [0, 2, 4, 5, 0, 1],
  ]
}

test "a drill cuts a break into scraps" { expect hours_by_day(0)[2] == [2, 0, 0, 6, 3, 0] }

test "averages are for one person on one day" {
  cruise = sample_voyage()
  tallies = tally_days(cruise.crew, cruise.itinerary.calendar)

  // On the first two days, Ana rests for 15 and 12 hours, Ben for 12 and 12, and Cy for 16 and 9.
  expect combine(tallies[..2]).average(LengthBand.all) == 76 * hour / 6
  expect combine([]).average(LengthBand.all) == 0
}

test "a rest that's a minute under a boundary is in the shorter band" {
  lengths = [1, 119, 120, 239, 240, 359, 360, 479, 480]
  expect lengths.map(length => band_for(Span { from: 1, to: 1 + length }, 1000))
    == [:scrap, :scrap, :nap, :nap, :short_sleep, :short_sleep, :sleep, :sleep, :long_sleep]
  expect band_for(Span { from: 0, to: 479 }, 1000) == :cut_off
  expect band_for(Span { from: 521, to: 1000 }, 1000) == :cut_off
  expect band_for(Span { from: 0, to: 480 }, 1000) == :long_sleep
}

test "every day's bands are those that counting each minute gives" {
  cruise = voyage.invent(each(1, 2, 3))
  expect tally_days(cruise.crew, cruise.itinerary.calendar).map(tally => tally.minutes)
    == expected_bands(cruise.crew, roster_times(cruise))
}
