// What a mouse can find out on the page, a keyboard can too.
import test_tabs { BrowserTab, css, open_tab, role, wait }
import ./page { as_read, longest_bar, unbroken }
import ./rules/limits { Rule }

with test_tabs

// Presses Tab until `target` has the focus, and returns the tooltips that show.
fn tip_after_tabbing_to(tab: BrowserTab, target: Str) -> List<Text> {
  for _ in 0..60 {
    tab.press("tab")
    if tab.is_focused(target) { break }
  }

  wait(1s)
  tab.texts(role(:tooltip))
}

test "Tab reaches a duty's times and a rest's, in a close-up" {
  tab = open_tab("/")
  tab.press_in("See the worst one", "enter")
  for words in ["Fire drill, 14:30 to 15:45", "{unbroken("1 h 30")} of rest, 22:30 to 00:00"] {
    expect tip_after_tabbing_to(tab, css("[data-tip='{words}']")) == [as_read(words)]
  }
}

test "Tab comes to the slider before the duties and rests" {
  tab = open_tab("/")
  tab.press_in("See the worst one", "enter")
  tab.focus(role(:tabpanel, "Unbroken daily rest"))
  tab.press("tab")
  expect tab.is_focused("Slide the window")
}

test "Tab reaches a day's amounts of rest, and what an unknown piece is" {
  tab = open_tab("/")
  tab.focus("Trapani (Day 20, tender port)")
  expect tip_after_tabbing_to(tab, css(".day-bar[data-tip^='Day 2,']"))
    == ["Day 2, Lisbon: 12 h 31 of rest, with 3 h 14 in pieces under 6 hours"]
  expect tip_after_tabbing_to(tab, css("li.piece-cut_off"))
    == ["These rests began before the voyage or ended after it."]
}

// A lane's name is left out, since each of its bars opens a close-up with that name and role.
fn expect_every_tooltip_on_a_tab_stop(tab: BrowserTab) {
  tips = "[data-tip]:not(.lanes .name)"
  stops = "{tips}:is(button:enabled:not([tabindex]), [tabindex='0'])"
  expect tab.count(css(tips)) > 0 and tab.count(css(stops)) == tab.count(css(tips))
}

test "whatever has a tooltip can be reached by Tab, on the page and in each kind of close-up" {
  tab = open_tab("/")
  expect_every_tooltip_on_a_tab_stop(tab)
  tab.click("As a table")
  expect_every_tooltip_on_a_tab_stop(tab)

  for label in ["By person", "Port work"] { tab.click(label) }
  tab.click(longest_bar())
  for rule in Rule.all {
    tab.click(role(:tab, rule.title))
    expect_every_tooltip_on_a_tab_stop(tab)
  }
}
