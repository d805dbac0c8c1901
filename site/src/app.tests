import test_tabs { css, open_tab }
import ./model { expected_figures, expected_incidents }
import ./rules/limits { Limits }
import ./ship/voyage

with test_tabs

test "the figures are those that counting each minute gives" {
  tab = open_tab("/")
  expect tab.texts(css(".figure"))
    == expected_figures(expected_incidents(voyage.invent(1), Limits {}))
}

test "the strip names each port, drill and clock change" {
  tab = open_tab("/")
  expect tab.texts(css(".place"))[..3] == ["Lisbon", "Cádiz", "Málaga"]
  expect tab.count(css(".marker.drill")) == 5
  expect tab.texts(css(".marker.clock")) == ["+1h", "+1h", "−1h", "−1h", "+1h"]
}
