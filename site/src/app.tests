import test_tabs { css, open_tab }
import ./model { expected_figures }
import ./page { figures, first_incidents }

with test_tabs

test "the figures are those that counting each minute gives" {
  expect figures(open_tab("/")) == expected_figures(first_incidents())
}

test "the strip names each port, drill and clock change" {
  tab = open_tab("/")
  expect tab.texts(css(".place"))[..3] == ["Lisbon", "Cádiz", "Málaga"]
  expect tab.count(css(".marker.drill")) == 5
  expect tab.texts(css(".marker.clock")) == ["+1h", "+1h", "−1h", "−1h", "+1h"]
}
