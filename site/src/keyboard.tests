// What a mouse can find out on the page, a keyboard can too.
import test_tabs { BrowserTab, css, open_tab, role, wait }

with test_tabs

// Presses Tab until `target` has the focus, and returns the tooltips that show.
fn tip_after_tabbing_to(tab: BrowserTab, target: Str) -> List<Text> {
  for _ in 0..60 {
    tab.press("tab")
    if tab.is_focused(target) { break }
  }

  wait(1s)
  tab.texts(role(:tooltip))
}

test "Tab reaches a duty's times and a rest's, in a close-up" {
  tab = open_tab("/")
  tab.press_in("See the worst one", "enter")
  for words in ["Fire drill, 14:30 to 15:45", "1 h 30 of rest, 22:30 to 00:00"] {
    expect tip_after_tabbing_to(tab, css("[data-tip='{words}']")) == [words]
  }
}

test "Tab reaches a day's amounts of rest, and what an unknown piece is" {
  tab = open_tab("/")
  tab.focus("Trapani (Day 20, tender port)")
  expect tip_after_tabbing_to(tab, css(".day-bar[data-tip^='Day 2,']"))
    == ["Day 2, Lisbon: 12 h 31 of rest, with 3 h 14 in pieces under 6 hours"]
  expect tip_after_tabbing_to(tab, css("li.piece-cut_off"))
    == ["These rests began before the voyage or ended after it."]
}
