// How the plan's panel is laid out.
import test_tabs { BrowserTab, css, open_tab }
import ../page { open_with_plan, press_suggest }
import ../plan/cases { luggage_plan }

with test_tabs

test "a long plan and a drill's times fit a phone, a tablet and a laptop" {
  set_time_limit(240s)
  tab = open_with_plan(luggage_plan())
  _ = press_suggest(tab)
  for label in ["Take back change 2", "Fire drill (Day 18, 08:00)"] { tab.click(label) }
  for width in [320, 360, 820, 1024, 1280] {
    tab.resize(width, 800)
    boxes = ["html", "#plan", "#changes", "#refusal", ".unplanned", ".time"]
    expect boxes.filter(box => tab.overflows_horizontally(css(box))) == []
  }
}

fn gap_between(tab: BrowserTab, upper: Str, lower: Str) -> F64 {
  above = tab.bounding_box(css(upper))
  tab.bounding_box(css(lower)).y - (above.y + above.height)
}

test "on a laptop, a long plan leaves no blank above the people who were short" {
  set_time_limit(120s)
  tab = open_tab("/")
  expect press_suggest(tab) == "Added 33 handovers for all crew."
  for width in [1280, 1440, 1920] {
    tab.resize(width, 900)
    usual = gap_between(tab, "#timeline", "#fragments")
    expect usual > 0.0 and (gap_between(tab, "#fragments", "#people") - usual).abs() < 0.5
    expect not tab.bounding_box(css("#people")).overlaps(tab.bounding_box(css(".rankings")))
  }
}
