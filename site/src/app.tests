import test_tabs { css, open_tab, role }
import ./model { expected_figures, expected_incidents }
import ./page { figures, first_incidents, longest_bar, unbroken }
import ./rules/limits { Limits, Rule }
import ./ship/voyage

with test_tabs

test "the figures are those that counting each minute gives" {
  expect figures(open_tab("/")) == expected_figures(first_incidents())
}

test "the strip names each port, drill and clock change" {
  tab = open_tab("/")
  expect tab.texts(css(".place"))[..3] == ["Lisbon", "Cádiz", "Málaga"]
  expect tab.count(css(".marker.drill")) == 5
  expect tab.texts(css(".marker.clock")) == ["+1h", "+1h", "−1h", "−1h", "+1h"]
}

test "each voyage has its own figures, and the page comes back to the latest" {
  set_time_limit(120s)
  tab = open_tab("/")
  expect tab.is_disabled("Previous voyage")
  for number in 2..=3 {
    tab.click("Next voyage")
    expect figures(tab) == expected_figures(expected_incidents(voyage.invent(number), Limits {}))
  }

  tab.reload()
  expect tab.is_visible("Voyage 3: Caribbean")
  tab.click("Previous voyage")
  expect tab.is_visible("Voyage 2: Baltic")
}

test "the worst shortfall that daily totals miss has days that all pass, and a window that doesn't" {
  tab = open_tab("/")
  tab.click("See the worst one")
  expect tab.has_text(css("dialog h2"), "Lucia Reyes")
  expect tab.has_text(css("#extent"), "from Day 18, 23:59")
  expect tab.texts(css("dialog .badge")) == ["Missed by daily totals"]
  expect tab.count(css("#reading .danger")) == 1
  expect tab.count(css(".calendar-day .success")) == tab.count(css(".calendar-day"))
}

test "the page and a close-up fit a phone, a tablet and a laptop" {
  set_time_limit(120s)
  tab = open_tab("/")
  for width in [360, 820, 1024, 1280] {
    tab.resize(width, 800)
    expect not tab.overflows_horizontally(css("html"))
    tab.click("See the worst one")
    expect not tab.overflows_horizontally(css("dialog")) and tab.is_visible(css("dialog .badge"))
    tab.click("Close")
  }
}

test "on a phone, a week's close-up has room for each day's total" {
  set_time_limit(120s)
  tab = open_tab("/")
  tab.resize(360, 800)
  tab.click(longest_bar())
  tab.click(role(:tab, "Rest in any 7 days"))
  expect tab.texts(css(".calendar-day strong"))[0] == "10 h 30"
  expect not tab.overflows_horizontally(css(".calendar-day"))
}

test "no length of time is cut off at any width, on the page or in any kind of close-up" {
  set_time_limit(480s)
  tab = open_tab("/")
  tab.click(longest_bar())
  for rule in Rule.all {
    tab.click(role(:tab, rule.title))
    for width in 320..=1280 by 30 {
      tab.resize(width, 800)
      boxes = [".figure", ".bar-button", ".key", ".calendar-day", ".rest", "#causes li"]
      expect boxes.filter(box => tab.overflows_horizontally(css(box))) == []
    }
  }
}

test "on a phone, a length of time has no space at which a line could break" {
  tab = open_tab("/")
  tab.resize(390, 800)
  tab.click("See the worst one")
  expect tab.is_visible("That's {unbroken("2 h 20")} short.")
  expect tab.has_text(css("#extent"), unbroken("18 h 41"))
}

test "pressing things at random breaks nothing" {
  set_time_limit(120s)
  open_tab("/").run_random_steps(50)
}
