import test_tabs { BrowserTab, css, open_tab }
import ../model { expected_bands, roster_times, runs_of, work_minutes }
import ../page { minutes_in, percent_of, press_row, unbroken }
import ../ship/crew { Department }
import ../ship/routes { DayKind }
import ../ship/voyage

with test_tabs

// Returns the stewards' average minutes on these days, in rests of 0, 2, 4, 6 and 8 hours and up.
fn stewards_rest(days: [Int]) -> List<Int> {
  cruise = voyage.invent(1)
  times = roster_times(cruise)
  var sums = List.filled(5, 0)
  for person in cruise.crew {
    if person.role != :steward { continue }
    for (from, to) in runs_of(work_minutes(person.duties, times), false) {
      sums[min((to - from) / 120, 4)] += times[from..to].count(time => days.has(time / 1440))
    }
  }

  sums.map(sum => (F64(sum) / F64(6 * days.size)).round().to_int_clamped(0, 1500))
}

// Returns the numbers under the chosen days' bars, and under those of the days after.
fn days_drawn(tab: BrowserTab) -> (List<Text>, List<Text>) {
  (tab.texts(css(".day-bar:not(.day-after) .day-label")), tab.texts(css(".day-after .day-label")))
}

test "a role and a kind of day reshape the bars and the key" {
  tab = open_tab("/")
  expect tab.count(css(".day-bar")) == 21 and tab.count(css("#fragments .key li")) == 6
  for title in ["Housekeeping", "Cabin steward", "Turnaround"] { press_row(tab, title) }

  expect days_drawn(tab) == (["2", "9", "16"], ["3", "10", "17"])
  expect tab.texts(css("#fragments .key strong")).map(text => minutes_in(text))
    == stewards_rest([1, 8, 15])

  top = minutes_in(tab.texts(css("#fragments .scale span:last-child"))[0])
  for index, minutes in stewards_rest([8]) {
    height =
      percent_of(tab, css(".day-bar[aria-label^='Day 9,'] > :nth-child({index + 1})"), "height")
    expect (height * F64(top) / 100.0 - F64(minutes)).abs() < 0.01
  }
}

test "the sentence over the chart adds up the same rest" {
  tab = open_tab("/")
  for title in ["Housekeeping", "Cabin steward", "Turnaround"] { press_row(tab, title) }

  rest = stewards_rest([1, 8, 15])
  (all, some(broken)) =
    tab.texts(css("#fragments header p"))[0].cut_text(", and") else panic("no comma")

  // Each of the model's five averages is rounded by itself.
  expect (minutes_in(all) - rest.sum()).abs() <= 2
  expect (minutes_in(broken.cut_text("of it").0) - rest[..3].sum()).abs() <= 1
}

test "the bars of a 23-hour day and a 25-hour day show the rest that there really was" {
  (tab, cruise) = (open_tab("/"), voyage.invent(1))
  times = roster_times(cruise)
  bands = expected_bands(cruise.crew, times)
  top = minutes_in(tab.texts(css("#fragments .scale span:last-child"))[0])
  for (day, hours) in [(2, 23), (16, 25)] {
    expect times.count(time => time / 1440 == day) == hours * 60
    bar = ".day-bar[aria-label^='Day {day + 1},']"
    for index, minutes in bands[day] {
      height = percent_of(tab, css("{bar} > :nth-child({index + 1})"), "height")
      expect (height * F64(top) / 100.0 - F64((minutes + 30) / 60)).abs() < 0.01
    }

    label = (tab.attribute(css(bar), "aria-label") else "").cut(':').1 else ""
    (all, some(broken)) = label.cut_text(" of rest, with ") else panic("it has no amounts")
    expect minutes_in(all) == (bands[day].sum() + 30) / 60
    expect minutes_in(broken.cut_text(" in pieces").0) == (bands[day][..3].sum() + 30) / 60
  }
}

fn sentences(tab: BrowserTab) -> List<Text> { tab.texts(css("#fragments header p")) }

test "the days after a late sailing are drawn too, and are marked and averaged apart" {
  tab = open_tab("/")
  for title in ["Housekeeping", "Late sailing"] { press_row(tab, title) }
  expect days_drawn(tab) == (["6", "14", "18"], ["7", "15", "19"])
  expect tab.texts(css(".day-label")) == ["6", "7", "14", "15", "18", "19"]
  expect tab.texts(css(".day-after .after-label")) == ["after", "after", "after"]
  expect tab.count(css(".after-label")) == 3 and tab.count(css(".day-bar[data-tip*=after]")) == 3
  expect sentences(tab) == [
    "An average day had 13 h 12 of rest, and 2 h 07 of it came in pieces under 6 hours.",
    "An average day after, drawn striped, had 13 h 27 of rest, and 2 h 45 of it came in pieces under 6 hours.",
  ]

  press_row(tab, "Guest services")
  (all, broken) = (unbroken("12 h 34"), unbroken("3 h 58"))
  expect tab.attribute(css(".day-bar[aria-label^='Day 7,']"), "data-tip")
    == "Day 7, Menorca, the day after Ibiza: {all} of rest, with {broken} in pieces under 6 hours"
}

test "a second day in a docked port isn't a day after, and a sea day has none" {
  tab = open_tab("/")
  expect days_drawn(tab).1 == [] and sentences(tab).size == 1
  press_row(tab, "Docked port")
  expect days_drawn(tab) == (["3", "4", "10", "12", "19"], ["5", "11", "13", "20"])
  expect sentences(tab) == [
    "An average day had 13 h 11 of rest, and 2 h 31 of it came in pieces under 6 hours.",
    "An average day after, drawn striped, had 13 h 14 of rest, and 2 h 20 of it came in pieces under 6 hours.",
  ]

  press_row(tab, "Sea day")
  expect days_drawn(tab) == (["1", "5", "8", "11", "15", "17", "21"], [])
  expect sentences(tab).size == 1
}

test "the key leaves out an unknown piece that only a day after has" {
  tab = open_tab("/")
  press_row(tab, "Tender port")
  expect days_drawn(tab).1 == ["8", "14", "21"]
  expect percent_of(tab, css(".day-bar[aria-label^='Day 21,'] > .piece-cut_off"), "height") > 0.0
  expect tab.texts(css("#fragments .key li")) == [
    "Under 2 h 22 min", "2 to 4 h 1 h 23", "4 to 6 h 47 min", "6 to 8 h 2 h 17",
    "8 h and up 8 h 08",
  ]
}

test "on every route, the days after each kind of port day have the model's rest" {
  set_time_limit(120s)
  tab = open_tab("/")
  for number in 1..=3 {
    cruise = voyage.invent(number)
    (plans, bands) = (cruise.itinerary.plans, expected_bands(cruise.crew, roster_times(cruise)))
    for kind in DayKind.all {
      if kind == :sea { continue }
      press_row(tab, kind.title)
      days = List
        .filled_by(20, day => day + 1)
        .filter(day => plans[day - 1].kind == kind and plans[day].kind != kind)
      expect days_drawn(tab).1 == days.map(day => "{day + 1}")

      count = cruise.crew.size * days.size
      (all, some(broken)) = sentences(tab)[1].cut_text(", and") else panic("no comma")
      expect minutes_in(all) == (days.sum(day => bands[day].sum()) + count / 2) / count
      expect minutes_in(broken.cut_text("of it").0)
        == (days.sum(day => bands[day][..3].sum()) + count / 2) / count
    }

    tab.click("Next voyage")
  }
}

test "on a phone, a day after's label is in the chart, however tall its bar" {
  tab = open_tab("/")
  tab.resize(375, 800)
  press_row(tab, "Tender port")
  for department in Department.all {
    press_row(tab, department.title)
    chart = tab.bounding_box(css("#fragments .chart"))
    label = tab.bounding_box(css(".day-bar[aria-label^='Day 21,'] .after-label"))
    expect label.y >= chart.y and not tab.overflows_horizontally(css("#fragments .chart"))
  }
}
