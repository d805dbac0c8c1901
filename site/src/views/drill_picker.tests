import test_tabs { BrowserTab, css, open_tab }
import ../model { roster_times }
import ../page {
  as_read, caption, choose_time, click_twice, figures, first_figures, listed, press_row,
}
import ../plan/cases { drill_at }
import ../plan/plan_model { changed, minutes_short }
import ../rules/limits { Limits }
import ../ship/voyage

with test_tabs

fn marked(tab: BrowserTab) -> List<Text> { tab.texts(css(".time:has(.mark)")) }

test "a drill offers its 21 times, and the page follows it as it moves, moves again and goes back" {
  set_time_limit(120s)
  tab = open_tab("/")
  tab.click("Fire drill (Day 18, 14:30)")
  expect tab.count(css(".time")) == 21 and caption(tab).contains(" cost 66 h,")
  expect marked(tab) == ["08:00 Best saves 64 h 28", "14:30 Current no change"]

  choose_time(tab, "08:00")
  expect figures(tab) == ["85", "40", "1,271 h", "56"]
  expect caption(tab).starts_with("Fire drill (Day 18, 08:00) cost 1 h,")
  expect marked(tab) == ["08:00 Current no change"]
    and tab.texts(css(".time"))[1] == "08:30 costs 1 h 04"
  tab.click("Clocks back (Day 19)")
  expect caption(tab).ends_with("On balance it saved 65 h over the whole voyage.")
  expect tab.count(css(".time")) == 0

  tab.click("Fire drill (Day 18, 08:00)")
  choose_time(tab, "08:30")
  expect listed(tab) == ["Fire drill, Day 18, moved from 14:30 to 08:30"]
  choose_time(tab, "14:30")
  expect listed(tab) == [] and figures(tab) == first_figures
}

test "the savings follow the limits, and ignore the filters and hidden kinds" {
  set_time_limit(120s)
  (tab, cruise, limits) = (open_tab("/"), voyage.invent(1), Limits { daily: 660 })
  tab.click("Lifeboat drill (Day 6, 10:30)")
  for title in ["Galley", "Tender port"] { press_row(tab, title) }
  tab.click("Drills")
  tab.type("Rest in any 24 hours", "660")

  times = roster_times(cruise)
  before = cruise.crew.sum(person => minutes_short(person.duties, times, limits))
  expect tab.texts(css(".effect")) == List.filled_by(21, step => {
    moved =
      changed(cruise, drill_at(6, 800 + step / 2 * 100 + step % 2 * 30)) else panic("it's allowed")
    after = moved.crew.sum(person => minutes_short(person.duties, times, limits))
    as_read(effect_text(before - after))
  })
}

test "a drill's row leads the keyboard to its times, and a time keeps the focus" {
  set_time_limit(120s)
  tab = open_tab("/")
  tab.press_in(css("#event-ranking .bar-button:has(small)", showing: "Day 18, 14:30"), "enter")
  for key in ["tab", "tab", "enter"] { tab.press(key) }
  expect listed(tab) == ["Fire drill, Day 18, moved from 14:30 to 08:30"]
  expect tab.is_focused(css(".time[aria-pressed=true]"))
}

test "a double-click on a drill's time moves it there, though the page shifts under the pointer" {
  set_time_limit(120s)
  tab = open_tab("/")
  tab.resize(each(1440, 390), 900)
  tab.click("Fire drill (Day 18, 14:30)")
  click_twice(tab, css(".time", showing: "16:00"), 200ms)
  expect listed(tab) == ["Fire drill, Day 18, moved from 14:30 to 16:00"]
}
