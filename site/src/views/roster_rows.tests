import test_tabs { css, open_tab }
import ../page { open_bar }

with test_tabs

test "the hour marks follow the ship's clocks, and line up with the duties" {
  set_time_limit(120s)
  tab = open_tab("/")
  tab.resize(1280, 900)
  tab.click("See the worst one")

  // The clocks go back on day 19, which is the second day here.
  expect tab.count(css(".hour")) == 49
  mark = tab.bounding_box(css(".hour:nth-child(38)"))
  watch = tab.bounding_boxes(css(".duty[aria-label='Bridge watch, 12:00 to 16:00']"))[1]
  expect tab.texts(css(".hour:nth-child(38)")) == ["12"] and (mark.x - watch.x).abs() < 1.0
  tab.resize(320, 800)
  expect tab.texts(css(".hour span")) == ["00", "06", "12", "18", "00", "06", "12", "18"]
}

test "a day on which the clocks go forward has an hour mark fewer, and its real rest" {
  tab = open_tab("/")
  open_bar(tab, "Dewi Pereira: Day 12, 08:59")
  expect tab.texts(css(".calendar-day .day-name:first-child"))
    == ["Day 11, At sea", "Day 12, Corfu", "Day 13, Santorini"]
  expect tab.texts(css(".calendar-day strong")) == ["13 h 10", "10 h 15", "14 h 30"]

  // Only every third hour has its number showing.
  marks = tab.texts(css(".hour"))
  expect marks.size == 71 and marks[24..27] == ["00", "", "03"]
}
