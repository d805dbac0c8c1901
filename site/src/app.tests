import test_tabs { css, open_tab, role }
import ./model { expected_figures, expected_incidents }
import ./page {
  figures, first_figures, first_incidents, listed, longest_bar, offer_button, offered, open_bar,
  press_suggest, unbroken,
}
import ./rules/limits { Limits, Rule }
import ./ship/voyage

with test_tabs

test "the figures are those that counting each minute gives" {
  expect figures(open_tab("/")) == expected_figures(first_incidents())
}

test "README.md's example runs as it's written" {
  set_time_limit(120s)
  tab = open_tab("/")
  expect figures(tab) == first_figures
  open_bar(tab, "Marisol Torres")
  expect tab.texts(css("#extent"))
    == ["Short of rest for 11 h 01, from Day 2, 06:59 to Day 2, 18:00."]
  expect tab.texts(css(".calendar-day .success"))[..2] == ["12 h 25", "12 h 05"]
  expect tab.texts(css("#reading"))[0].ends_with(" is 5 h 30. That's 30 min short.")
  expect tab.texts(css("#causes .words")) == ["Without Lisbon (Day 2, turnaround): no shortfall"]
  expect offered(tab, :parts)[0]
    == "Luggage night | Last hour | Day 2, 00:30 to 01:30 | Dario Yilmaz | 11 h 01 | Ends it"

  tab.click(offer_button(:parts, 1))
  expect listed(tab).size == 1 and figures(tab) == ["92", "40", "1,325 h", "61"]
  expect tab.is_visible("Nobody is worse off than without the plan.")
  expect press_suggest(tab) == "Added 33 handovers for all crew."
  expect figures(tab) == ["70", "31", "819 h", "50"]
  for label in ["Clear plan", "Clear it"] { tab.click(label) }
  expect figures(tab) == first_figures
}

test "the strip names each port, drill and clock change" {
  tab = open_tab("/")
  expect tab.texts(css(".place"))[..3] == ["Lisbon", "Cádiz", "Málaga"]
  expect tab.count(css(".marker.drill")) == 5
  expect tab.texts(css(".marker.clock")) == ["+1h", "+1h", "−1h", "−1h", "+1h"]
}

test "each voyage has its own figures, and the page comes back to the latest" {
  set_time_limit(120s)
  tab = open_tab("/")
  expect tab.is_disabled("Previous voyage")
  for number in 2..=3 {
    tab.click("Next voyage")
    expect figures(tab) == expected_figures(expected_incidents(voyage.invent(number), Limits {}))
  }

  tab.reload()
  expect tab.is_visible("Voyage 3: Caribbean")
  tab.click("Previous voyage")
  expect tab.is_visible("Voyage 2: Baltic")
}

test "the worst shortfall that daily totals miss has days that all pass, and a window that doesn't" {
  tab = open_tab("/")
  tab.click("See the worst one")
  expect tab.has_text(css("dialog h2"), "Lucia Reyes")
  expect tab.has_text(css("#extent"), "from Day 18, 23:59")
  expect tab.texts(css("dialog .badge")) == ["Missed by daily totals"]
  expect tab.count(css("#reading .danger")) == 1
  expect tab.count(css(".calendar-day .success")) == tab.count(css(".calendar-day"))
}

test "the page and a close-up fit a phone, a tablet and a laptop" {
  set_time_limit(120s)
  tab = open_tab("/")
  for width in [360, 820, 1024, 1280] {
    tab.resize(width, 800)
    expect not tab.overflows_horizontally(css("html"))
    tab.click("See the worst one")
    expect not tab.overflows_horizontally(css("dialog")) and tab.is_visible(css("dialog .badge"))
    tab.click("Close")
  }
}

test "on a phone, a week's close-up has room for each day's total" {
  set_time_limit(120s)
  tab = open_tab("/")
  tab.resize(360, 800)
  tab.click(longest_bar())
  tab.click(role(:tab, "Rest in any 7 days"))
  expect tab.texts(css(".calendar-day strong"))[0] == "10 h 30"
  expect not tab.overflows_horizontally(css(".calendar-day"))
}

test "on a narrow phone, a close-up's tabs scroll to bring the third into sight" {
  set_time_limit(120s)
  tab = open_tab("/")
  tab.resize(390, 800)
  open_bar(tab, "Thandi Sharma: Day 9, 07:30")
  tabs = css("dialog [role=tablist]")
  expect tab.overflows_horizontally(tabs)
  tab.scroll_by(tabs, 400.0, 0.0)
  (frame, third) = (tab.bounding_box(tabs), tab.bounding_box(role(:tab, "Unbroken daily rest")))
  expect frame.x <= third.x and third.x + third.width <= frame.x + frame.width + 1.0
}

test "no length of time is cut off at any width, on the page or in any kind of close-up" {
  set_time_limit(480s)
  tab = open_tab("/")
  tab.click(longest_bar())
  for rule in Rule.all {
    tab.click(role(:tab, rule.title))
    for width in 320..=1280 by 30 {
      tab.resize(width, 800)
      boxes = [".figure", ".bar-button", ".key", ".calendar-day", ".rest", "#causes li"]
      expect boxes.filter(box => tab.overflows_horizontally(css(box))) == []
    }
  }
}

test "on a phone, a length of time has no space at which a line could break" {
  tab = open_tab("/")
  tab.resize(390, 800)
  tab.click("See the worst one")
  expect tab.is_visible("That's {unbroken("2 h 20")} short.")
  expect tab.has_text(css("#extent"), unbroken("18 h 41"))
}

test "pressing things at random breaks nothing" {
  set_time_limit(120s)
  open_tab("/").run_random_steps(50)
}
