import test_tabs { css, open_tab }
import ./model { expected_figures, expected_incidents }
import ./page { figures, first_incidents }
import ./rules/limits { Limits }
import ./ship/voyage

with test_tabs

test "the figures are those that counting each minute gives" {
  expect figures(open_tab("/")) == expected_figures(first_incidents())
}

test "the strip names each port, drill and clock change" {
  tab = open_tab("/")
  expect tab.texts(css(".place"))[..3] == ["Lisbon", "Cádiz", "Málaga"]
  expect tab.count(css(".marker.drill")) == 5
  expect tab.texts(css(".marker.clock")) == ["+1h", "+1h", "−1h", "−1h", "+1h"]
}

test "each voyage has its own figures, and the page comes back to the latest" {
  tab = open_tab("/")
  expect tab.is_disabled("Previous voyage")
  for number in 2..=3 {
    tab.click("Next voyage")
    expect figures(tab) == expected_figures(expected_incidents(voyage.invent(number), Limits {}))
  }

  tab.reload()
  expect tab.is_visible("Voyage 3: Caribbean")
  tab.click("Previous voyage")
  expect tab.is_visible("Voyage 2: Baltic")
}
