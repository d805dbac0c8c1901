import test_tabs { BrowserTab, css, open_tab }
import ../model { roster_times }
import ../page { figures }
import ../ship/voyage

with test_tabs

// Returns the real minute at which the timeline draws the left edge of `target`.
fn minute_drawn(tab: BrowserTab, target: Str, voyage_number: Int) -> F64 {
  (plot, box) = (tab.bounding_box(css("#headcount")), tab.bounding_box(css(target)))
  (box.x - plot.x) / plot.width * F64(roster_times(voyage.invent(voyage_number)).size)
}

test "the timeline marks the end of the first 24 and 168 real hours, and says what that means" {
  set_time_limit(120s)
  tab = open_tab("/")
  for index, week_ends in ["Day 8, 01:00", "Day 8, 01:00", "Day 8, 00:00"] {
    expect tab.texts(css(".unjudged"))
      == ["No day is judged before Day 2, 00:00", "No week is judged before {week_ends}"]
    for (period, hours) in [("day", 24), ("week", 168)] {
      line = ".first-check.{period}"
      expect (minute_drawn(tab, line, index + 1) - F64(hours * 60)).abs() < 2.0
      band = tab.bounding_box(css(".unjudged.{period} .band"))
      expect (band.x + band.width - tab.bounding_box(css(line)).x).abs() < 1.5
    }

    tab.click("Next voyage")
  }
}

test "under a strict weekly limit, 18 shortfalls begin in the last minute before the week's mark" {
  tab = open_tab("/")
  tab.type("Rest in any 7 days", "5400")
  expect tab.is_visible("No week is judged before Day 8, 01:00") and figures(tab)[0] == "199"
  expect tab.count(css(".incident[aria-label*=': Day 8, 00:59 to']")) == 18
}

test "the marks' words can be read on a phone without scrolling the chart" {
  tab = open_tab("/")
  for width in [320, 360, 375, 414] {
    tab.resize(width, 800)
    chart = tab.bounding_box(css("#timeline .chart"))
    for period in ["day", "week"] {
      words = tab.bounding_box(css(".unjudged.{period} .words"))
      expect words.x + words.width <= chart.x + chart.width
    }
  }
}
