import test_tabs { css, open_tab }
import ../model { expected_pieces, roster_times, runs_of, work_minutes }
import ../page { minutes_in, percent_of, press_row }
import ../ship/voyage

with test_tabs

// Returns the stewards' average minutes on these days, in rests of 0, 2, 4, 6 and 8 hours and up.
fn stewards_rest(days: [Int]) -> List<Int> {
  cruise = voyage.invent(1)
  times = roster_times(cruise)
  var sums = List.filled(5, 0)
  for person in cruise.crew {
    if person.role != :steward { continue }
    for (from, to) in runs_of(work_minutes(person.duties, times), false) {
      sums[min((to - from) / 120, 4)] += times[from..to].count(time => days.has(time / 1440))
    }
  }

  sums.map(sum => (F64(sum) / F64(6 * days.size)).round().to_int_clamped(0, 1500))
}

test "a role and a kind of day reshape the bars and the key" {
  tab = open_tab("/")
  expect tab.count(css(".day-bar")) == 21 and tab.count(css("#fragments .key li")) == 6
  for title in ["Housekeeping", "Cabin steward", "Turnaround"] { press_row(tab, title) }

  expect tab.texts(css(".day-label")) == ["2", "9", "16"]
  expect tab.texts(css("#fragments .key strong")).map(text => minutes_in(text))
    == stewards_rest([1, 8, 15])

  top = minutes_in(tab.texts(css("#fragments .scale span:last-child"))[0])
  for index, minutes in stewards_rest([8]) {
    height =
      percent_of(tab, css(".day-bar[aria-label^='Day 9,'] > :nth-child({index + 1})"), "height")
    expect (height * F64(top) / 100.0 - F64(minutes)).abs() < 0.01
  }
}

test "the sentence over the chart adds up the same rest" {
  tab = open_tab("/")
  for title in ["Housekeeping", "Cabin steward", "Turnaround"] { press_row(tab, title) }

  rest = stewards_rest([1, 8, 15])
  (all, some(broken)) =
    tab.texts(css("#fragments header p"))[0].cut_text(", and") else panic("no comma")

  // Each of the model's five averages is rounded by itself.
  expect (minutes_in(all) - rest.sum()).abs() <= 2
  expect (minutes_in(broken.cut_text("of it").0) - rest[..3].sum()).abs() <= 1
}

test "the bars of a 23-hour day and a 25-hour day show the rest that there really was" {
  (tab, cruise) = (open_tab("/"), voyage.invent(1))
  times = roster_times(cruise)
  pieces = expected_pieces(cruise.crew, times)
  top = minutes_in(tab.texts(css("#fragments .scale span:last-child"))[0])
  for (day, hours) in [(2, 23), (16, 25)] {
    expect times.count(time => time / 1440 == day) == hours * 60
    bar = ".day-bar[aria-label^='Day {day + 1},']"
    for index, minutes in pieces[day] {
      height = percent_of(tab, css("{bar} > :nth-child({index + 1})"), "height")
      expect (height * F64(top) / 100.0 - F64((minutes + 30) / 60)).abs() < 0.01
    }

    label = (tab.attribute(css(bar), "aria-label") else "").cut(':').1 else ""
    (all, some(broken)) = label.cut_text(" of rest, with ") else panic("it has no amounts")
    expect minutes_in(all) == (pieces[day].sum() + 30) / 60
    expect minutes_in(broken.cut_text(" in pieces").0) == (pieces[day][..3].sum() + 30) / 60
  }
}
